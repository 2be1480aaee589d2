#!/usr/bin/env python3
"""Designers save clashing edits at once, through two copies of the server on one database."""
from concurrent.futures import ThreadPoolExecutor

from server import assignment, running

DESIGNERS = 12

with running(0) as first, running(1) as second, ThreadPoolExecutor(DESIGNERS) as pool:
    designers = [(first, second)[i % 2].hire("designer") for i in range(DESIGNERS)]
    dee = designers[0]
    actors = [dee.add("/actors", name=f"Actor {i}") for i in range(DESIGNERS)]
    show = f"/productions/{dee.add('/productions', name='Hamlet')}"

    # The scenes are too close together for a coat to pass between any two of them.
    scenes = [dee.add(f"{show}/scenes", name="Scene", starts=at, ends=at + 5) for at in (0, 10, 20)]
    for _ in range(30):
        coat = dee.add(f"{show}/garments", name="Coat", take_off_seconds=10, put_on_seconds=20)

        def claim_coat(i):
            edit = {"add": [assignment(scenes[i % 3], actors[i], coat)]}
            return designers[i].call("PATCH", f"{show}/assignments", edit)[0]

        statuses = list(pool.map(claim_coat, range(DESIGNERS)))
        assert sorted(statuses) == [204] + [409] * (DESIGNERS - 1), statuses
        saved = dee.expect(200, "GET", f"{show}/assignments")["items"]
        assert [one["actor_id"] for one in saved] == [actors[statuses.index(204)]], saved
        dee.expect(204, "DELETE", f"{show}/garments/{coat}")
