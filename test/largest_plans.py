#!/usr/bin/env python3
"""Edits and reports on plans that have as many assignments as are allowed, with the longest names.

Each plan is new to Postgres's statistics, as it is while designers are entering it. The gate tries two,
and slow/all_largest_plans.sh tries all four.
"""
import sys
import time

from server import assignment, freeze_statistics, running

MOST_ASSIGNMENTS = 50_000
PER_REQUEST = 12_500
MOST_SECONDS = 12  # A call takes about 2 s at most. One that compares all pairs of rows takes 20.
NAME = "\N{PERFORMING ARTS}" * 200


def try_plan(dee, actor_count, costume_size, stride):
    """In each scene, a garment moves along by `stride` times its place in the costume, plus one."""
    freeze_statistics()
    scene_count = MOST_ASSIGNMENTS // (actor_count * costume_size)
    show = f"/productions/{dee.add('/productions', name=NAME)}"
    actors = [dee.add("/actors", name=NAME) for _ in range(actor_count)]
    scenes = [
        dee.add(f"{show}/scenes", name=NAME, starts=600 * i, ends=600 * i + 300)
        for i in range(scene_count)
    ]
    garments = [
        dee.add(f"{show}/garments", name=NAME, take_off_seconds=1, put_on_seconds=1)
        for _ in range(actor_count * costume_size)
    ]
    plan = []
    for s, scene in enumerate(scenes):
        for g, garment in enumerate(garments):
            first_wearer, place = divmod(g, costume_size)
            wearer = (first_wearer + s * (stride * place + 1)) % actor_count
            plan.append(assignment(scene, actors[wearer], garment))

    def timed(label, status, method, path, body=None):
        began = time.monotonic()
        answer = dee.expect(status, method, f"{show}/{path}", body)
        seconds = time.monotonic() - began
        print(f"{actor_count} actors in {costume_size}: {label} took {seconds:.2f} s")
        assert seconds < MOST_SECONDS, label
        return answer

    for at in range(0, len(plan), PER_REQUEST):
        timed("adding", 204, "PATCH", "assignments", {"add": plan[at : at + PER_REQUEST]})

    extra = dee.add(f"{show}/garments", name="Pin", take_off_seconds=0, put_on_seconds=0)
    one_more = {"add": [assignment(scenes[0], dee.add("/actors", name="Extra"), extra)]}
    assert timed("one too many", 409, "PATCH", "assignments", one_more)["code"] == "too_large"
    timed("moving a scene", 204, "PATCH", f"scenes/{scenes[-1]}", {"ends": 604_800})
    timed("a late change", 409, "PATCH", f"scenes/{scenes[-2]}", {"ends": 600 * (scene_count - 1)})

    handovers = min(costume_size, actor_count - 1) if stride else 1
    total = (scene_count - 1) * actor_count * (1 + handovers)
    report = timed("the report", 200, "GET", "quick-changes")
    assert 0 < len(report["items"]) < total and report["next"].split(".")[0] == str(len(report["items"]))
    timed("its second page", 200, "GET", f"quick-changes?after={report['next']}")
    last_page = timed("its last page", 200, "GET", f"quick-changes?after={total - 1}")
    assert len(last_page["items"]) == 1 and "next" not in last_page

    for listed in ["scenes", "garments", "assignments", f"assignments?actor_id={actors[-1]}"]:
        timed(f"listing {listed}", 200, "GET", listed)

    timed("retiming a garment", 204, "PATCH", f"garments/{garments[0]}", {"put_on_seconds": 2})
    timed("removing", 204, "PATCH", "assignments", {"remove": plan[-PER_REQUEST:]})
    timed("cutting a scene", 204, "DELETE", f"scenes/{scenes[0]}")
    timed("cutting a garment", 204, "DELETE", f"garments/{garments[0]}")


with running() as admin:
    designer = admin.hire("designer")
    try_plan(designer, actor_count=250, costume_size=1, stride=0)  # The most changes.
    try_plan(designer, actor_count=50, costume_size=100, stride=1)  # Many handovers at once.
    if "--all" in sys.argv:
        try_plan(designer, actor_count=2, costume_size=100, stride=0)  # The longest report.
        try_plan(designer, actor_count=2, costume_size=25, stride=0)  # Very many scenes.
