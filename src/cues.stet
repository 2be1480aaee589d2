// When an actor enters a scene late, or exits it early. Cues are edited along with assignments.
import error
import json { Json }
import sql { Row }
import server/db { Page, Tx }
import server/http
import ./access { Designer, Member, Revision }
import ./routes
import ./timing { Seconds }
import ./wire { Paging }

pub fn add_routes(edit router: http.Router<Text>) {
  routes.add_read(edit router, "GET /productions/:production/cues", list_cues)
}

// An actor has at most one cue in a scene.
pub data CueKey { scene_id: Int, actor_id: Int }
pub CueKey is Json
CueKey is Row

pub data Cue {
  scene_id: Int,
  actor_id: Int,
  enters_late_seconds: Seconds = 0,
  exits_early_seconds: Seconds = 0,
}

pub Cue is Json

fn Cue.key(self) -> CueKey { CueKey { scene_id: @scene_id, actor_id: @actor_id } }

pub fn has_repeats(cues: [Cue]) -> Bool { Set.of(cues.map(cue => cue.key())).size < cues.size }

data Listed is Json, Row {
  scene_id: Int,
  actor_id: Int,
  enters_late_seconds: Seconds,
  exits_early_seconds: Seconds,
  enters: Seconds,
  exits: Seconds,
}

data Filter is http.Query { scene_id: Int? = none, actor_id: Int? = none }

fn list_cues(
  member: Member,
  edit tx: Tx,
  production: Int,
  filter: Filter,
  paging: Paging,
) -> Page<Listed> {
  var rows: sql.Rows<Listed> = """
    select scene_id, actor_id, enters_late_seconds, exits_early_seconds,
      starts + enters_late_seconds as enters, ends - exits_early_seconds as exits
    from {access.cues(access.view_production(edit tx, member, production))}
    """
  if filter.scene_id is some(id) { rows = rows.where("scene_id = {id}") }
  if filter.actor_id is some(id) { rows = rows.where("actor_id = {id}") }
  tx.page<Listed>(rows, "scene_id, actor_id", paging.page())
}

pub fn clear_and_set(
  edit tx: Tx,
  designer: Designer,
  revision: Revision,
  clear: [CueKey],
  set: [Cue],
) {
  keys = clear + set.map(cue => cue.key())
  if keys.is_empty() { return }
  check_ids(edit tx, designer, revision, keys)

  cues = access.cues_to_edit(revision)
  tx.execute("""
    delete from {cues} where (scene_id, actor_id) in (select * from {as_rows(keys)} edited)
    """)
  tx.execute("""
    insert into {cues}
      (production_id, scene_id, actor_id, starts, ends, enters_late_seconds, exits_early_seconds)
    select scene.production_id, scene.id, given.actor_id, scene.starts, scene.ends, late, early
    from unnest(
      {set.map(cue => cue.scene_id)}::bigint[],
      {set.map(cue => cue.actor_id)}::bigint[],
      {set.map(cue => cue.enters_late_seconds)}::bigint[],
      {set.map(cue => cue.exits_early_seconds)}::bigint[]
    ) as given (scene_id, actor_id, late, early)
      join {access.scenes(revision.view)} on scene.id = given.scene_id
    """)
  copy_to_assignments(edit tx, revision)
}

// The database's constraint on garments reads each assignment's copy of its cue. Every row here
// exists already, but an insert can join the two tables, where an update would look up each cue.
fn copy_to_assignments(edit tx: Tx, revision: Revision) {
  tx.execute("""
    insert into {access.assignments_to_edit(revision)} (production_id, scene_id, actor_id, garment_id,
      starts, ends, enters_late_seconds, exits_early_seconds)
    select assignment.production_id, scene_id, actor_id, garment_id, assignment.starts, assignment.ends,
      coalesce(cue.enters_late_seconds, 0), coalesce(cue.exits_early_seconds, 0)
    from {access.assignments(revision.view)} left join {access.cues(revision.view)} using (scene_id, actor_id)
    where assignment.enters_late_seconds <> coalesce(cue.enters_late_seconds, 0)
      or assignment.exits_early_seconds <> coalesce(cue.exits_early_seconds, 0)
    on conflict (scene_id, actor_id, garment_id) do update
      set enters_late_seconds = excluded.enters_late_seconds,
        exits_early_seconds = excluded.exits_early_seconds
    """)
}

// Fails with 404 unless every actor exists, and every scene is this production's.
fn check_ids(edit tx: Tx, designer: Designer, revision: Revision, listed: [CueKey]) {
  unknown = tx.one<CueKey>("""
    select * from {as_rows(listed)} listed
    where not exists (select 1 from {access.scenes(revision.view)} where scene.id = listed.scene_id)
      or not exists (select 1 from {access.actors(designer.member)} where actor.id = listed.actor_id)
    limit 1
    """)
  if unknown is some(CueKey { scene_id, actor_id }) {
    fail error.not_found("scene {scene_id} or actor {actor_id} wasn't found")
  }
}

fn as_rows(listed: [CueKey]) -> sql.Rows<CueKey> {
  """
    select * from unnest(
      {listed.map(one => one.scene_id)}::bigint[],
      {listed.map(one => one.actor_id)}::bigint[]
    ) as given (scene_id, actor_id)
    """
}
