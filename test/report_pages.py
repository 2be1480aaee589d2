#!/usr/bin/env python3
"""Follows a long report from page to page, and compares it with what the plan was built to have."""
from server import assignment, running

ACTORS, SCENES = 100, 60


def ends_of(item):
    return tuple(item[end][part]["id"] for end in ("from", "to") for part in ("scene", "actor"))


with running() as admin:
    dee = admin.hire("designer")
    show = f"/productions/{dee.add('/productions', name='Hamlet')}"
    actors = [dee.add("/actors", name=f"Actor {i}") for i in range(ACTORS)]
    scenes = [
        dee.add(f"{show}/scenes", name="Scene", starts=600 * i, ends=600 * i + 300)
        for i in range(SCENES)
    ]
    hats = [
        dee.add(f"{show}/garments", name="Hat", take_off_seconds=i, put_on_seconds=1)
        for i in range(ACTORS)
    ]

    # After each scene, every hat passes to the next actor. So up to 200 changes tie for each place in
    # the running order, and a page can end in the middle of a tie.
    plan, expected = [], []
    for s, scene in enumerate(scenes):
        for h, hat in enumerate(hats):
            wearer, next_wearer = actors[(h + s) % ACTORS], actors[(h + s + 1) % ACTORS]
            plan.append(assignment(scene, wearer, hat))
            if s + 1 < SCENES:
                spare = 300 - h - 1
                expected.append(((scene, wearer, scenes[s + 1], wearer), spare))
                expected.append(((scene, wearer, scenes[s + 1], next_wearer), spare))
    dee.expect(204, "PATCH", f"{show}/assignments", {"add": plan})

    def read_pages(max_spare):
        path = f"{show}/quick-changes?max_spare_seconds={max_spare}"
        pages = [dee.expect(200, "GET", path)]
        while "next" in pages[-1]:
            assert len(pages) < 10, "the pages don't end"
            pages.append(dee.expect(200, "GET", f"{path}&after={pages[-1]['next']}"))
        return pages

    for max_spare, page_count in [(300, 3), (260, 2)]:
        pages = read_pages(max_spare)
        assert len(pages) == page_count, len(pages)
        items = [item for page in pages for item in page["items"]]
        listed = [(ends_of(item), item["spare_seconds"]) for item in items]
        assert sorted(listed) == sorted(one for one in expected if one[1] <= max_spare)
        times = [item["from"]["scene"]["ends"] for item in items]
        assert times == sorted(times) == [item["from"]["exits"] for item in items]

    # Cutting the first scene moves every later change up, some of them onto a page that's been read.
    first_page = dee.expect(200, "GET", f"{show}/quick-changes")
    second = f"{show}/quick-changes?after={first_page['next']}"
    dee.expect(204, "DELETE", f"{show}/scenes/{scenes[-1]}")
    dee.expect(200, "GET", second)
    dee.expect(204, "DELETE", f"{show}/scenes/{scenes[0]}")
    status, answer = dee.call("GET", second)
    assert status == 409 and answer["code"] == "report_changed", status
