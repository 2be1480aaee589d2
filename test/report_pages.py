#!/usr/bin/env python3
"""Follows a long report from page to page, and compares it with what the plan was built to have."""
from server import Show, assignment, running

ACTORS, SCENES = 100, 60


def ends_of(item):
    return tuple(item[end][part]["id"] for end in ("from", "to") for part in ("scene", "actor"))


with running() as admin:
    show = Show(admin.hire("designer"))
    actors = [show.add_actor() for _ in range(ACTORS)]
    scenes = [show.add_scene(600 * i, 600 * i + 300) for i in range(SCENES)]
    hats = [show.add_garment(take_off=i) for i in range(ACTORS)]

    # After each scene, every hat passes to the next actor. So up to 200 changes tie for each place in
    # the running order, and a page can end in the middle of a tie.
    plan, expected = [], []
    for s, scene in enumerate(scenes):
        for h, hat in enumerate(hats):
            wearer, next_wearer = actors[(h + s) % ACTORS], actors[(h + s + 1) % ACTORS]
            plan.append(assignment(scene, wearer, hat))
            if s + 1 < SCENES:
                spare = 300 - h - 1
                expected.append(((scene, wearer, scenes[s + 1], wearer), spare))
                expected.append(((scene, wearer, scenes[s + 1], next_wearer), spare))
    show.expect(204, "PATCH", "assignments", {"add": plan})

    for max_spare, page_count in [(300, 3), (260, 2)]:
        pages = show.read_pages(f"quick-changes?max_spare_seconds={max_spare}", most_pages=10)
        assert len(pages) == page_count, len(pages)
        items = [item for page in pages for item in page["items"]]
        listed = [(ends_of(item), item["spare_seconds"]) for item in items]
        assert sorted(listed) == sorted(one for one in expected if one[1] <= max_spare)
        times = [item["from"]["scene"]["ends"] for item in items]
        assert times == sorted(times) == [item["from"]["exits"] for item in items]

    # Cutting the first scene moves every later change up, some of them onto a page that's been read.
    first_page = show.expect(200, "GET", "quick-changes")
    second = f"quick-changes?after={first_page['next']}"
    show.expect(204, "DELETE", f"scenes/{scenes[-1]}")
    show.expect(200, "GET", second)
    show.expect(204, "DELETE", f"scenes/{scenes[0]}")
    assert show.expect(409, "GET", second)["code"] == "report_changed"
