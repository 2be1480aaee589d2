// Who wears which garment in each scene.
import error
import json { Json }
import sql { Row }
import server/db { Page, Tx }
import server/http
import ./access { Designer, Member, Revision }
import ./cues { Cue, CueKey }
import ./plan
import ./routes
import ./wire { Paging }

pub fn add_routes(edit router: http.Router<Text>) {
  routes.add_read(edit router, "GET /productions/:production/assignments", list_assignments)
  router.with(http.Options { max_body: 1 << 20 }, group => {
    routes.add_write(edit group, "PATCH /productions/:production/assignments", edit_assignments)
  })
}

data Assignment is Json, Row { scene_id: Int, actor_id: Int, garment_id: Int }
data Filter is http.Query { scene_id: Int? = none, actor_id: Int? = none, garment_id: Int? = none }

fn list_assignments(
  member: Member,
  edit tx: Tx,
  production: Int,
  filter: Filter,
  paging: Paging,
) -> Page<Assignment> {
  var rows = access.assignments(access.view_production(edit tx, member, production))
  if filter.scene_id is some(id) { rows = rows.where("scene_id = {id}") }
  if filter.actor_id is some(id) { rows = rows.where("actor_id = {id}") }
  if filter.garment_id is some(id) { rows = rows.where("garment_id = {id}") }
  tx.page<Assignment>(rows, "scene_id, actor_id, garment_id", paging.page())
}

// Many assignments and cues change together, because the steps between two good plans may be bad
// ones. A hat that's worn through two scenes with no gap can't be added to just one of them first.
data Edits is Json {
  remove: List<Assignment> = [],
  add: List<Assignment> = [],
  clear_cues: List<CueKey> = [],
  set_cues: List<Cue> = [],
} where not cues.has_repeats(set_cues), "set_cues can't have the same actor and scene twice"

fn edit_assignments(designer: Designer, edit tx: Tx, production: Int, edits: Edits) {
  plan.revise(edit tx, designer, production, (same, revision) => {
    check_ids(edit same, designer, revision, edits.remove + edits.add)
    assignments = access.assignments_to_edit(revision)
    same.execute("""
      delete from {assignments}
      where (scene_id, actor_id, garment_id) in (select * from {as_rows(edits.remove)} removed)
      """)
    cues.clear_and_set(edit same, designer, revision, edits.clear_cues, edits.set_cues)
    same.execute("""
      insert into {assignments} (production_id, scene_id, actor_id, garment_id, starts, ends,
        enters_late_seconds, exits_early_seconds)
      select scene.production_id, scene.id, added.actor_id, added.garment_id, scene.starts, scene.ends,
        coalesce(cue.enters_late_seconds, 0), coalesce(cue.exits_early_seconds, 0)
      from {as_rows(edits.add)} added join {access.scenes(revision.view)} on scene.id = added.scene_id
        left join {access.cues(revision.view)} using (scene_id, actor_id)
      on conflict (scene_id, actor_id, garment_id) do nothing
      """)
  })
}

// Fails with 404 unless every actor exists, and every scene and garment is this production's.
fn check_ids(edit tx: Tx, designer: Designer, revision: Revision, listed: [Assignment]) {
  unknown = tx.one<Assignment>("""
    select * from {as_rows(listed)} listed
    where not exists (select 1 from {access.scenes(revision.view)} where scene.id = listed.scene_id)
      or not exists (select 1 from {access.actors(designer.member)} where actor.id = listed.actor_id)
      or not exists (select 1 from {access.garments(revision.view)} where garment.id = listed.garment_id)
    limit 1
    """)
  if unknown is some(Assignment { scene_id, actor_id, garment_id }) {
    fail error.not_found("scene {scene_id}, actor {actor_id} or garment {garment_id} wasn't found")
  }
}

fn as_rows(listed: [Assignment]) -> sql.Rows<Assignment> {
  """
    select * from unnest(
      {listed.map(one => one.scene_id)}::bigint[],
      {listed.map(one => one.actor_id)}::bigint[],
      {listed.map(one => one.garment_id)}::bigint[]
    ) as given (scene_id, actor_id, garment_id)
    """
}
