// The theater's actors. One actor may be in any number of productions.
import json { Json }
import sql { Row }
import server/db { Page, Tx }
import server/http { Created }
import server/row
import ./access { ActorEditor, Member }
import ./routes
import ./wire { Added, Name, Paging }

pub fn add_routes(edit router: http.Router<Text>) {
  routes.add_read(edit router, "GET /actors", list_actors)
  routes.add_write(edit router, "POST /actors", add_actor)
  routes.add_write(edit router, "PATCH /actors/:id", rename_actor)
}

data Actor is Json, Row { id: Int, name: Text }
data Details is Json { name: Name }
data Filter is http.Query { fitter_id: Int? = none }

fn list_actors(member: Member, edit tx: Tx, filter: Filter, paging: Paging) -> Page<Actor> {
  var rows = access.actors(member)
  if filter.fitter_id is some(id) {
    assigned = access.actor_fitters(member)
    rows = rows.where(
      "id in (select actor_fitter.actor_id from {assigned} where actor_fitter.fitter_id = {id})"
    )
  }

  tx.page<Actor>(rows, "id", paging.page())
}

fn add_actor(editor: ActorEditor, edit tx: Tx, new: Details) -> Created<Added> {
  actors = access.actors_to_edit(editor)
  Created(
    row.required(
      tx.execute_one<Added>("insert into {actors} (name) values ({new.name}) returning id")
    )
  )
}

fn rename_actor(editor: ActorEditor, edit tx: Tx, id: Int, new: Details) {
  tx.must_change("update {access.actors_to_edit(editor)} set name = {new.name} where id = {id}")
}
