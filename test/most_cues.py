#!/usr/bin/env python3
"""Edits and reports on plans that have as many cues as are allowed, and as many assignments.

The gate tries one, and slow/all_largest_plans.sh tries all three.
"""
import sys

from server import Show, assignment, cue, freeze_statistics, running

MOST = 50_000
PER_REQUEST = 10_000
MOST_SECONDS = 12


def set_up(dee, actor_count):
    print(f"{actor_count} actors:")
    freeze_statistics()
    show = Show(dee, most_seconds=MOST_SECONDS)
    return show, show.load_actors(actor_count)


def refusal(show, label, path, body, **limit):
    return show.timed(label, 409, "PATCH", path, body, **limit)["code"]


def keys(cues):
    return [{"scene_id": one["scene_id"], "actor_id": one["actor_id"]} for one in cues]


def try_crowd(dee, are_cued_bare):
    """Hats move along a row of actors. The cues are in the same scenes, or in others between them."""
    show, actors = set_up(dee, 1_000)
    hats = [show.add_garment() for _ in actors]
    scenes = [show.add_scene(300 * i, 300 * i + 200) for i in range(2 * MOST // len(actors))]
    dressed, bare = scenes[0::2], scenes[1::2]
    cued = bare if are_cued_bare else dressed
    show.send("add", [
        assignment(scene, actors[(h + s) % len(actors)], hat)
        for s, scene in enumerate(dressed)
        for h, hat in enumerate(hats)
    ], PER_REQUEST)
    cues = [cue(scene, actor, 10, 20) for scene in cued for actor in actors]
    show.send("set_cues", cues, PER_REQUEST)

    # This has no time on stage either.
    one_more = {"set_cues": [cue((dressed if are_cued_bare else bare)[0], actors[0], late=200)]}
    assert refusal(show, "one too many", "assignments", one_more) == "too_large"
    assert refusal(show, "a short scene", f"scenes/{cued[0]}", {"ends": 330 if are_cued_bare else 30}) == "no_time_on_stage"
    show.timed("moving a scene", 204, "PATCH", f"scenes/{cued[-1]}", {"starts": 40_000, "ends": 40_200})

    report = show.timed("the report", 200, "GET", "quick-changes?max_spare_seconds=600")
    assert report["items"][0]["from"]["exits"] == (200 if are_cued_bare else 180)
    show.timed("its second page", 200, "GET", f"quick-changes?max_spare_seconds=600&after={report['next']}")
    page = show.timed("listing", 200, "GET", "cues")
    show.timed("listing on", 200, "GET", f"cues?after={page['next']}")
    own = show.timed("listing an actor's", 200, "GET", f"cues?actor_id={actors[-1]}&limit=500")
    assert [one["scene_id"] for one in own["items"]] == cued

    show.send("clear_cues", keys(cues[-PER_REQUEST:]), PER_REQUEST)
    show.timed("cutting a scene", 204, "DELETE", f"scenes/{cued[0]}")


def try_relay(dee):
    """One hat passes through the whole cast in one scene, so only the cues keep it off two at once."""
    show, actors = set_up(dee, MOST)
    scene, hat, length = show.add_scene(0, 600_000), show.add_garment(), 600_000
    cues = [cue(scene, actor, 10 * i, length - 10 * i - 5) for i, actor in enumerate(actors)]
    show.send("set_cues", cues, PER_REQUEST)
    show.send("add", [assignment(scene, actor, hat) for actor in actors], PER_REQUEST)
    show.timed("the report", 200, "GET", "quick-changes")

    # Moving this scene rewrites all 50,000 assignments, five times what a request above writes.
    whole = {"most_seconds": 30}
    show.timed("moving the scene", 204, "PATCH", f"scenes/{scene}", {"starts": 7, "ends": length + 7}, **whole)
    assert refusal(show, "stretching it", f"scenes/{scene}", {"starts": 0}, **whole) == "garment_on_two_actors"
    assert refusal(show, "shrinking it", f"scenes/{scene}", {"ends": 1_000}) == "no_time_on_stage"
    cleared = {"clear_cues": keys(cues[:PER_REQUEST])}
    assert refusal(show, "clearing cues", "assignments", cleared) == "garment_on_two_actors"
    show.timed("moving it back", 204, "PATCH", f"scenes/{scene}", {"starts": 0, "ends": length}, **whole)
    show.timed("cutting it", 204, "DELETE", f"scenes/{scene}")


with running() as admin:
    designer = admin.hire("designer")
    try_crowd(designer, are_cued_bare=False)
    if "--all" in sys.argv:
        try_crowd(designer, are_cued_bare=True)  # The most appearances.
        try_relay(designer)
