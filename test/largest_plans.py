#!/usr/bin/env python3
"""Edits and reports on plans that have as many assignments as are allowed, with the longest names.

Each plan is new to Postgres's statistics, as it is while designers are entering it. The gate tries two,
and slow/all_largest_plans.sh tries all four.
"""
import sys

from server import Show, assignment, freeze_statistics, running

MOST_ASSIGNMENTS = 50_000
PER_REQUEST = 12_500
MOST_SECONDS = 12  # A call takes about 2 s at most. One that compares all pairs of rows takes 20.
NAME = "\N{PERFORMING ARTS}" * 200


def try_plan(dee, actor_count, costume_size, stride):
    """In each scene, a garment moves along by `stride` times its place in the costume, plus one."""
    freeze_statistics()
    scene_count = MOST_ASSIGNMENTS // (actor_count * costume_size)
    print(f"{actor_count} actors, in costumes of {costume_size}:")
    show = Show(dee, NAME, MOST_SECONDS)
    actors = [show.add_actor() for _ in range(actor_count)]
    scenes = [show.add_scene(600 * i, 600 * i + 300) for i in range(scene_count)]
    garments = [show.add_garment() for _ in range(actor_count * costume_size)]
    plan = []
    for s, scene in enumerate(scenes):
        for g, garment in enumerate(garments):
            first_wearer, place = divmod(g, costume_size)
            wearer = (first_wearer + s * (stride * place + 1)) % actor_count
            plan.append(assignment(scene, actors[wearer], garment))

    show.send("add", plan, PER_REQUEST)

    one_more = {"add": [assignment(scenes[0], show.add_actor(), show.add_garment(0, 0))]}
    assert show.timed("one too many", 409, "PATCH", "assignments", one_more)["code"] == "too_large"
    show.timed("moving a scene", 204, "PATCH", f"scenes/{scenes[-1]}", {"ends": 604_800})
    show.timed("a late change", 409, "PATCH", f"scenes/{scenes[-2]}", {"ends": 600 * (scene_count - 1)})

    handovers = min(costume_size, actor_count - 1) if stride else 1
    total = (scene_count - 1) * actor_count * (1 + handovers)
    report = show.timed("the report", 200, "GET", "quick-changes")
    assert 0 < len(report["items"]) < total and report["next"].split(".")[0] == str(len(report["items"]))
    show.timed("its second page", 200, "GET", f"quick-changes?after={report['next']}")
    last_page = show.timed("its last page", 200, "GET", f"quick-changes?after={total - 1}")
    assert len(last_page["items"]) == 1 and "next" not in last_page

    for listed in ["scenes", "garments", "assignments", f"assignments?actor_id={actors[-1]}"]:
        show.timed(f"listing {listed}", 200, "GET", listed)

    show.timed("retiming a garment", 204, "PATCH", f"garments/{garments[0]}", {"put_on_seconds": 2})
    show.send("remove", plan[-PER_REQUEST:], PER_REQUEST)
    show.timed("cutting a scene", 204, "DELETE", f"scenes/{scenes[0]}")
    show.timed("cutting a garment", 204, "DELETE", f"garments/{garments[0]}")


with running() as admin:
    designer = admin.hire("designer")
    try_plan(designer, actor_count=250, costume_size=1, stride=0)  # The most changes.
    try_plan(designer, actor_count=50, costume_size=100, stride=1)  # Many handovers at once.
    if "--all" in sys.argv:
        try_plan(designer, actor_count=2, costume_size=100, stride=0)  # The longest report.
        try_plan(designer, actor_count=2, costume_size=25, stride=0)  # Very many scenes.
