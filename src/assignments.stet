// Who wears which garment in each scene. batch_edits.stet changes that.
import json { Json }
import sql { Row }
import server/db { Page, Tx }
import server/http
import ./access { Member }
import ./routes
import ./wire { Paging }

pub fn add_routes(edit router: http.Router<Text>) {
  routes.add_read(edit router, "GET /productions/:production/assignments", list_assignments)
}

pub data Assignment is Json, Row { scene_id: Int, actor_id: Int, garment_id: Int }
data Filter is http.Query { scene_id: Int? = none, actor_id: Int? = none, garment_id: Int? = none }

fn list_assignments(
  member: Member,
  edit tx: Tx,
  production: Int,
  filter: Filter,
  paging: Paging,
) -> Page<Assignment> {
  var rows = access.assignments(access.view_production(edit tx, member, production))
  if filter.scene_id is some(id) { rows = rows.where("scene_id = {id}") }
  if filter.actor_id is some(id) { rows = rows.where("actor_id = {id}") }
  if filter.garment_id is some(id) { rows = rows.where("garment_id = {id}") }
  tx.page<Assignment>(rows, "scene_id, actor_id, garment_id", paging.page())
}
