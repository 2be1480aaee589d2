#!/usr/bin/env python3
"""Designers save clashing edits at once, through two copies of the server on one database."""
from concurrent.futures import ThreadPoolExecutor

from server import Show, assignment, running

DESIGNERS = 12

with running(0) as first, running(1) as second, ThreadPoolExecutor(DESIGNERS) as pool:
    designers = [(first, second)[i % 2].hire("designer") for i in range(DESIGNERS)]
    show = Show(designers[0])
    actors = [show.add_actor() for _ in range(DESIGNERS)]

    # The scenes are too close together for a coat to pass between any two of them.
    scenes = [show.add_scene(at, at + 5) for at in (0, 10, 20)]
    for _ in range(30):
        coat = show.add_garment(take_off=10, put_on=20)

        def claim_coat(i):
            edit = {"add": [assignment(scenes[i % 3], actors[i], coat)]}
            return designers[i].call("PATCH", f"{show.path}/assignments", edit)[0]

        statuses = list(pool.map(claim_coat, range(DESIGNERS)))
        assert sorted(statuses) == [204] + [409] * (DESIGNERS - 1), statuses
        saved = show.expect(200, "GET", "assignments")["items"]
        assert [one["actor_id"] for one in saved] == [actors[statuses.index(204)]], saved
        show.expect(204, "DELETE", f"garments/{coat}")
