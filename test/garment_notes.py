#!/usr/bin/env python3
"""Lists the notes of a garment that has very many, and of one whose notes are as long as allowed."""
from server import Show, freeze_statistics, run_sql, running

ACTORS, NOTES_EACH = 10_000, 5
MOST_SECONDS = 5


def read_notes(show, fitter, garment):
    pages = show.read_pages(f"garments/{garment}/notes", most_pages=100, caller=fitter)
    notes = [note for page in pages for note in page["items"]]
    assert all(page["total"] == len(notes) for page in pages)
    return notes


with running() as admin:
    fay, dee = admin.hire("fitter"), admin.hire("designer")  # Fay is account 1.
    freeze_statistics()
    show = Show(dee, name="a" * 200, most_seconds=MOST_SECONDS)
    coat, gown = show.add_garment(), show.add_garment()
    actors = show.load_actors(ACTORS)

    # The coat has been fitted on every actor, and Fay fits half of them.
    run_sql(f"""
        insert into actor_fitter select id, 1, 0 from actor where id % 2 = 0;
        insert into fitting_note (actor_id, id, garment_id, text, written_by, written_at)
        select id, n, {coat}, 'Hem', 1, now() from actor, generate_series(1, {NOTES_EACH}) n""")
    listed = [(note["actor"]["id"], note["id"]) for note in read_notes(show, fay, coat)]
    assert listed == [(actor, n + 1) for actor in actors[1::2] for n in range(NOTES_EACH)]

    # One page is of a character that takes four bytes, and one of a character that takes six in JSON.
    run_sql(f"""
        insert into fitting_note (actor_id, id, garment_id, text, written_by, written_at)
        select 2, {NOTES_EACH} + n, {gown}, repeat(chr(case when n <= 500 then {ord('🧵')} else 1 end), 5000), 1, now()
        from generate_series(1, 1000) n""")
    texts = [note["text"] for note in read_notes(show, fay, gown)]
    assert texts == ["🧵" * 5_000] * 500 + ["\x01" * 5_000] * 500
