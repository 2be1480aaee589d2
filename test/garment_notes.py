#!/usr/bin/env python3
"""Lists the notes of a garment that has very many, and of one whose notes are as long as allowed."""
import time

from server import freeze_statistics, run_sql, running

ACTORS, NOTES_EACH = 10_000, 5
MOST_SECONDS = 5


def read_all(fitter, path):
    pages, query, slowest = [], "", 0
    while not pages or "next" in pages[-1]:
        assert len(pages) < 100, "the pages don't end"
        began = time.monotonic()
        pages.append(fitter.expect(200, "GET", path + query))
        slowest = max(slowest, time.monotonic() - began)
        assert slowest < MOST_SECONDS, slowest
        query = f"?after={pages[-1].get('next')}"
    notes = [note for page in pages for note in page["items"]]
    print(f"{len(notes)} notes: the slowest of {len(pages)} pages took {slowest:.2f} s")
    assert all(page["total"] == len(notes) for page in pages)
    return notes


with running() as admin:
    fay, dee = admin.hire("fitter"), admin.hire("designer")  # Fay is account 1.
    freeze_statistics()
    garments = f"/productions/{dee.add('/productions', name='Hamlet')}/garments"
    coat, gown = (dee.add(garments, name=name, take_off_seconds=1, put_on_seconds=1) for name in ["Coat", "Gown"])

    # The coat has been fitted on every actor, and Fay fits half of them.
    run_sql(f"""
        insert into actor (name) select repeat('a', 200) from generate_series(1, {ACTORS});
        insert into actor_fitter select id, 1, 0 from actor where id % 2 = 0;
        insert into fitting_note (actor_id, id, garment_id, text, written_by, written_at)
        select id, n, {coat}, 'Hem', 1, now() from actor, generate_series(1, {NOTES_EACH}) n""")
    listed = [(note["actor"]["id"], note["id"]) for note in read_all(fay, f"{garments}/{coat}/notes")]
    assert listed == [(actor, n + 1) for actor in range(2, ACTORS + 1, 2) for n in range(NOTES_EACH)]

    # One page is of a character that takes four bytes, and one of a character that takes six in JSON.
    run_sql(f"""
        insert into fitting_note (actor_id, id, garment_id, text, written_by, written_at)
        select 2, {NOTES_EACH} + n, {gown}, repeat(chr(case when n <= 500 then {ord('🧵')} else 1 end), 5000), 1, now()
        from generate_series(1, 1000) n""")
    texts = [note["text"] for note in read_all(fay, f"{garments}/{gown}/notes")]
    assert texts == ["🧵" * 5_000] * 500 + ["\x01" * 5_000] * 500
