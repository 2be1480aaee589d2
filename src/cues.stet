// When an actor enters a scene late, or exits it early. batch_edits.stet sets and clears cues.
import json { Json }
import sql { Row }
import server/db { Page, Tx }
import server/http
import ./access { Member }
import ./routes
import ./timing { Seconds }
import ./wire { Paging }

pub fn add_routes(edit router: http.Router<Text>) {
  routes.add_read(edit router, "GET /productions/:production/cues", list_cues)
}

data Listed is Json, Row {
  scene_id: Int,
  actor_id: Int,
  enters_late_seconds: Seconds,
  exits_early_seconds: Seconds,
  enters: Seconds,
  exits: Seconds,
}

data Filter is http.Query { scene_id: Int? = none, actor_id: Int? = none }

fn list_cues(
  member: Member,
  edit tx: Tx,
  production: Int,
  filter: Filter,
  paging: Paging,
) -> Page<Listed> {
  var rows: sql.Rows<Listed> = """
    select scene_id, actor_id, enters_late_seconds, exits_early_seconds,
      starts + enters_late_seconds as enters, ends - exits_early_seconds as exits
    from {access.cues(access.view_production(edit tx, member, production))}
    """
  if filter.scene_id is some(id) { rows = rows.where("scene_id = {id}") }
  if filter.actor_id is some(id) { rows = rows.where("actor_id = {id}") }
  tx.page<Listed>(rows, "scene_id, actor_id", paging.page())
}
