// What fitters write about adjusting an actor's clothes. A note such as "take the waist in to 71
// cm" gives a measurement away, so notes are just as private.
import error
import format
import json { Json }
import sql { Row }
import server/db { Page, Tx }
import server/http { Created }
import server/row
import ./access { AssignedFitter, Fitter }
import ./routes
import ./wire { Added, Paging }

pub fn add_routes(edit router: http.Router<Text>) {
  // Nothing of these requests or their replies is kept for a retry.
  router.with(http.Options { sensitive: true }, group => {
    routes.add_read(edit group, "GET /actors/:actor/notes", list_notes)
    routes.add_write(edit group, "POST /actors/:actor/notes", add_note)
    routes.add_write(edit group, "DELETE /actors/:actor/notes/:id", delete_note)
    routes.add_read(
      edit group,
      "GET /productions/:production/garments/:id/notes",
      list_garment_notes,
    )
  })
}

// It can be saved and sent in a reply, but can't be put in a log or an error's message.
type Words { text: Text } where 1 <= text.char_count() <= 5_000, "must have 1 to 5000 characters"
Words is format.Confidential, Row

data Note is Row { id: Int, garment_id: Int?, text: Words, written_by: Int, written_at: Moment }
Note is Json { writes_null = true }

fn list_notes(fitter: AssignedFitter, edit tx: Tx, paging: Paging) -> Page<Note> {
  tx.page<Note>(access.fitting_notes(fitter), "id", paging.page())
}

data NoteAndActor is Row { note: Note, actor_id: Int, actor_name: Text }

data Actor { id: Int, name: Text }
data GarmentNote { note: format.Flat<Note>, actor: Actor }
data GarmentNotes is Json { items: List<GarmentNote>, next: Text?, total: Int }

// Other fitters' actors are left out of the total too, since how many notes they have is private.
fn list_garment_notes(
  fitter: Fitter,
  edit tx: Tx,
  production: Int,
  id: Int,
  paging: Paging,
) -> GarmentNotes {
  view = access.view_production(edit tx, fitter.member, production)
  _ = error.found(tx.one<Int>("select id from {access.garments(view)} where id = {id}"))

  notes = access.notes_of_own_actors(fitter).where("garment_id = {id}")
  rows: sql.Rows<NoteAndActor> = """
    select fitting_note.id, garment_id, text, written_by, written_at, actor_id, actor.name as actor_name
    from {notes} join {access.actors(fitter.member)} on actor.id = actor_id
    """
  page = tx.page<NoteAndActor>(rows, "actor_id, id", paging.page())
  GarmentNotes {
    items: page.items.map(one => {
      GarmentNote {
        note: format.Flat(one.note),
        actor: Actor { id: one.actor_id, name: one.actor_name },
      }
    }),
    next: page.next,
    total: row.required(tx.one<Int>("select count(*) from {notes}")),
  }
}

data NewNote is Json { garment_id: Int? = none, text: Words }

fn add_note(fitter: AssignedFitter, edit tx: Tx, new: NewNote) -> Created<Added> {
  notes = access.fitting_notes_to_edit(edit tx, fitter)
  if new.garment_id is some(id) { access.keep_garment(edit tx, fitter.member, id) }

  id = access.next_note_id(edit tx, fitter)
  tx.execute("""
    insert into {notes} (actor_id, id, garment_id, text, written_by, written_at)
    values ({fitter.actor_id}, {id}, {new.garment_id}, {new.text}, {fitter.member.id}, now())
    """)
  Created(Added { id })
}

fn delete_note(fitter: AssignedFitter, edit tx: Tx, id: Int) {
  notes = access.fitting_notes_to_edit(edit tx, fitter)
  tx.must_change("delete from {notes} where id = {id}")
}
