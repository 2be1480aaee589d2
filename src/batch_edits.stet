// One request edits many assignments and cues together, because the steps between two good plans
// may be bad ones. A hat that's worn through two scenes with no gap can't be added to just one of
// them first.
import error
import json { Json }
import sql { Row }
import server/db { Tx }
import server/http
import ./access { Designer, Revision, View }
import ./assignments { Assignment }
import ./plan
import ./routes
import ./timing { Seconds }

pub fn add_routes(edit router: http.Router<Text>) {
  router.with(http.Options { max_body: 1 << 20 }, group => {
    routes.add_write(edit group, "PATCH /productions/:production/assignments", apply_edits)
  })
}

// An actor has at most one cue in a scene.
data CueKey is Json { scene_id: Int, actor_id: Int }

data Cue is Json {
  scene_id: Int,
  actor_id: Int,
  enters_late_seconds: Seconds = 0,
  exits_early_seconds: Seconds = 0,
}

fn Cue.key(self) -> CueKey { CueKey { scene_id: @scene_id, actor_id: @actor_id } }
fn has_repeats(cues: [Cue]) -> Bool { Set.of(cues.map(cue => cue.key())).size < cues.size }

data Edits is Json {
  remove: List<Assignment> = [],
  add: List<Assignment> = [],
  clear_cues: List<CueKey> = [],
  set_cues: List<Cue> = [],
} where not has_repeats(set_cues), "set_cues can't have the same actor and scene twice"

fn apply_edits(designer: Designer, edit tx: Tx, production: Int, edits: Edits) {
  removed = ids_of_assignments(edits.remove)
  added = ids_of_assignments(edits.add)
  cued = ids_of_cues(edits.clear_cues + edits.set_cues.map(cue => cue.key()))
  plan.revise(edit tx, designer, production, (same, revision) => {
    check_ids(edit same, designer, revision.view, removed + added + cued)

    // Cues come after removing, so that none is copied to an assignment that's about to go. They
    // come before adding, so that a new assignment is written once, with the cue that it ends with.
    remove_assignments(edit same, revision, removed)
    if not cued.is_empty() {
      replace_cues(edit same, revision, cued, edits.set_cues)
      update_copies_of_cues(edit same, revision)
    }

    add_assignments(edit same, revision, added)
  })
}

// ## The ids in a request

// They name an assignment, or a cue if there's no garment.
data Ids is Row { scene_id: Int, actor_id: Int, garment_id: Int? }

fn ids_of_assignments(listed: [Assignment]) -> List<Ids> {
  listed.map(one => Ids {
    scene_id: one.scene_id,
    actor_id: one.actor_id,
    garment_id: one.garment_id,
  })
}

fn ids_of_cues(listed: [CueKey]) -> List<Ids> {
  listed.map(one => Ids { scene_id: one.scene_id, actor_id: one.actor_id, garment_id: none })
}

fn as_rows(listed: [Ids]) -> sql.Rows<Ids> {
  """
    select * from unnest(
      {listed.map(one => one.scene_id)}::bigint[],
      {listed.map(one => one.actor_id)}::bigint[],
      {listed.map(one => one.garment_id)}::bigint[]
    ) as given (scene_id, actor_id, garment_id)
    """
}

// Fails with 404 unless every actor exists, and every scene and garment is this production's.
fn check_ids(edit tx: Tx, designer: Designer, view: View, listed: [Ids]) {
  unknown = tx.one<Ids>("""
    select * from {as_rows(listed)} listed
    where not exists (select 1 from {access.scenes(view)} where scene.id = listed.scene_id)
      or not exists (select 1 from {access.actors(designer.member)} where actor.id = listed.actor_id)
      or (listed.garment_id is not null
        and not exists (select 1 from {access.garments(view)} where garment.id = listed.garment_id))
    limit 1
    """)
  Ids { scene_id, actor_id, garment_id } = unknown else return
  fail if garment_id is some(id) {
    error.not_found("scene {scene_id}, actor {actor_id} or garment {id} wasn't found")
  } else {
    error.not_found("scene {scene_id} or actor {actor_id} wasn't found")
  }
}

// ## Writing

fn remove_assignments(edit tx: Tx, revision: Revision, removed: [Ids]) {
  tx.execute("""
    delete from {access.assignments_to_edit(revision)}
    where (scene_id, actor_id, garment_id) in (select * from {as_rows(removed)} removed)
    """)
}

fn replace_cues(edit tx: Tx, revision: Revision, deleted: [Ids], set: [Cue]) {
  cues = access.cues_to_edit(revision)
  tx.execute("""
    delete from {cues}
    where (scene_id, actor_id) in (select deleted.scene_id, deleted.actor_id from {as_rows(deleted)} deleted)
    """)
  tx.execute("""
    insert into {cues}
      (production_id, scene_id, actor_id, starts, ends, enters_late_seconds, exits_early_seconds)
    select scene.production_id, scene.id, given.actor_id, scene.starts, scene.ends, late, early
    from unnest(
      {set.map(cue => cue.scene_id)}::bigint[],
      {set.map(cue => cue.actor_id)}::bigint[],
      {set.map(cue => cue.enters_late_seconds)}::bigint[],
      {set.map(cue => cue.exits_early_seconds)}::bigint[]
    ) as given (scene_id, actor_id, late, early)
      join {access.scenes(revision.view)} on scene.id = given.scene_id
    """)
}

// ## An assignment's copy of its cue
// The database's constraint on garments reads it.

// A row of the table assignment. One that's about to be added has no copy yet.
data Stored is Row {
  production_id: Int,
  scene_id: Int,
  actor_id: Int,
  garment_id: Int,
  starts: Int,
  ends: Int,
  enters_late_seconds: Int?,
  exits_early_seconds: Int?,
}

type OnConflict {}

fn add_assignments(edit tx: Tx, revision: Revision, added: [Ids]) {
  rows: sql.Rows<Stored> = """
    select production_id, scene_id, actor_id, garment_id, starts, ends,
      null::integer as enters_late_seconds, null::integer as exits_early_seconds
    from {as_rows(added)} added join {access.scenes(revision.view)} on scene.id = added.scene_id
    """
  save_with_cues(edit tx, revision, rows, "do nothing")
}

// Every row exists already, but an insert can join it to its cue, where an update would look up
// each.
fn update_copies_of_cues(edit tx: Tx, revision: Revision) {
  save_with_cues(
    edit tx,
    revision,
    "select * from {access.assignments(revision.view)}",
    """
      do update set enters_late_seconds = excluded.enters_late_seconds,
        exits_early_seconds = excluded.exits_early_seconds
      """,
  )
}

// Saves each of these rows whose copy is missing or out of date. Nothing else writes a copy.
fn save_with_cues(
  edit tx: Tx,
  revision: Revision,
  rows: sql.Rows<Stored>,
  on_conflict: sql.Fragment<OnConflict>,
) {
  tx.execute("""
    insert into {access.assignments_to_edit(revision)} (production_id, scene_id, actor_id, garment_id,
      starts, ends, enters_late_seconds, exits_early_seconds)
    select saved.production_id, scene_id, actor_id, garment_id, saved.starts, saved.ends,
      coalesce(cue.enters_late_seconds, 0), coalesce(cue.exits_early_seconds, 0)
    from {rows} saved left join {access.cues(revision.view)} using (scene_id, actor_id)
    where saved.enters_late_seconds is distinct from coalesce(cue.enters_late_seconds, 0)
      or saved.exits_early_seconds is distinct from coalesce(cue.exits_early_seconds, 0)
    on conflict (scene_id, actor_id, garment_id) {on_conflict}
    """)
}
