// A production's plan is its scenes, its cues and all that's worn. Every edit to one is made here,
// and is only kept if the whole plan still has time for every change.
import error
import sql { Row }
import server/db { Tx }
import ./access { Designer, Revision, View }
import ./rules
import ./timing { Appearance, Change, Garment, Seconds }

// These bound the work of checking a plan. A large musical has about 15,000 assignments.
const max_assignments = 50_000
const max_cues = 50_000
const max_garments_in_costume = 100

// Makes an edit while the production is locked, so that designers take turns. It fails with 409 if
// the plan that results can't be performed, and that rolls the edit back.
pub fn revise<R: Owned>(
  edit tx: Tx,
  designer: Designer,
  production_id: Int,
  make_edit: fn(edit Tx, Revision) -> R fails error.Error,
) -> R {
  // The plan that's checked is the locked production's, and is read under the lock. main.stet
  // claims that nothing is written after that.
  claim before load(_, view) {
    any access.lock_production(_, _, _) returned locked { locked.view == view }
  }

  claim before appearances_of(checked) { last load returned parts and checked == parts }
  claim if succeeds {
    last appearances_of returned plan and rules.is_performable(plan)
  }

  // An edit that could be made is only refused if the plan is too large or lacks time, whether on
  // stage or for a change.
  claim every load(_, _) returned parts {
    succeeds
      == (is_within_limits(parts)
        and last appearances_of returned plan
        and rules.has_time_for_every_change(plan))
  }

  revision = access.lock_production(edit tx, designer, production_id)
  outcome = make_edit(edit tx, revision)
  parts = load(edit tx, revision.view)
  check_size(parts)
  check_times(appearances_of(parts))
  outcome
}

// A scene's times, and an actor's cue in it. Without a cue, they're neither late nor early.
data Times is Row { starts: Seconds, ends: Seconds, has_cue: Bool, late: Seconds, early: Seconds }

// One actor's part in one scene, as it's stored. An edit may have left it no time on stage.
pub data Part { actor_id: Int, scene_id: Int, times: Times, garments: List<Garment> }

// An assignment, or a cue that has none, and so has no `garment_id`.
data Line is Row {
  actor_id: Int,
  scene_id: Int,
  times: Times,
  garment_id: Int?,
  take_off: Seconds,
  put_on: Seconds,
}

// Returns the production's parts in order of entrance. An actor has a part in a scene if they have
// a garment or a cue in it.
pub fn load(edit tx: Tx, view: View) -> List<Part> {
  claim if succeeds { last Tx.all<Line> returned lines and has_just(result, lines) }

  // A garment that was listed twice would be given twice its time.
  claim if succeeds {
    last Tx.all<Line> returned lines and count_assignments(result) == count_worn(lines)
  }

  lines = tx.all<Line>("""
    select actor_id, scene_id, starts, ends, cue.production_id is not null as has_cue,
      coalesce(cue.enters_late_seconds, 0) as late, coalesce(cue.exits_early_seconds, 0) as early,
      garment_id, coalesce(take_off_seconds, 0) as take_off, coalesce(put_on_seconds, 0) as put_on
    from {access.assignments(view)} join {access.garments(view)} on garment.id = garment_id
      full join {access.cues(view)} using (scene_id, actor_id, starts, ends)
    order by starts + coalesce(cue.enters_late_seconds, 0), scene_id, actor_id, garment_id
    """)
  parts_of(lines)
}

spec fn assigns(line: Line, garment: Garment) -> Bool {
  line.garment_id == some(garment.id)
    and (line.take_off, line.put_on) == (garment.take_off, garment.put_on)
}

spec fn is_in(line: Line, part: Part) -> Bool {
  (part.actor_id, part.scene_id) == (line.actor_id, line.scene_id)
    and (line.garment_id is none or any garment in part.garments { assigns(line, garment) })
}

spec fn has_times_of(part: Part, line: Line) -> Bool {
  (part.actor_id, part.scene_id, part.times) == (line.actor_id, line.scene_id, line.times)
}

// No line is lost or made up, and each part has the times and the cue that were read for it.
spec fn has_just(parts: [Part], lines: [Line]) -> Bool {
  loses_none = every line in lines {
    any part in parts { is_in(line, part) }
  }

  adds_none = every part in parts {
    every garment in part.garments {
      any line in lines { is_in(line, part) and assigns(line, garment) }
    }
  }

  keeps_times = every part in parts {
    any line in lines { has_times_of(part, line) }
  }

  loses_none and adds_none and keeps_times
}

spec fn count_assignments(parts: [Part]) -> Int { parts.sum(part => part.garments.size) }
spec fn count_worn(lines: [Line]) -> Int { lines.sum(line => Int(line.garment_id is not none)) }

fn parts_of(lines: [Line]) -> List<Part> {
  claim has_just(result, lines)
  claim count_assignments(result) == count_worn(lines)

  runs = lines.chunks_by(line => (line.scene_id, line.actor_id))
  parts = runs.map(run => {
    Line { actor_id, scene_id, times, .. } = run[0]
    Part { actor_id, scene_id, times, garments: garments_of(run) }
  })

  // Each line is in a run, and each run's lines are in its part.
  prove every line in lines {
    any run in runs { run.has(line) }
  }

  prove every i, run in runs {
    every line in run { is_in(line, parts[i]) }
  }

  prove count_assignments(parts) == count_worn(lines) by {
    same_sizes(parts, runs)
    sum_by_pieces(lines, runs, line => Int(line.garment_id is not none))
  }

  parts
}

fn garments_of(lines: [Line]) -> List<Garment> {
  claim result.size == count_worn(lines)
  claim every garment in result {
    any line in lines { assigns(line, garment) }
  }

  claim every line in lines {
    line.garment_id is none or any garment in result { assigns(line, garment) }
  }

  lines.filter_map(line => {
    Garment { id: try line.garment_id, take_off: line.take_off, put_on: line.put_on }
  })
}

proof fn same_sizes(parts: [Part], runs: [[Line]]) {
  require parts.size == runs.size
  require every i in 0..parts.size { parts[i].garments.size == count_worn(runs[i]) }
  claim count_assignments(parts) == runs.sum(run => count_worn(run))
  decreases parts.size

  if parts.size > 0 { same_sizes(parts[..parts.size - 1], runs[..parts.size - 1]) }
}

spec fn is_within_limits(parts: [Part]) -> Bool {
  count_assignments(parts) <= 50_000
    and parts.count(part => part.times.has_cue) <= 50_000
    and every part in parts { part.garments.size <= 100 }
}

fn check_size(parts: [Part]) {
  claim succeeds == is_within_limits(parts)

  if parts.sum(part => part.garments.size) > max_assignments {
    fail error.conflict("a production can have {max_assignments} assignments", code: "too_large")
  }

  if parts.count(part => part.times.has_cue) > max_cues {
    fail error.conflict("a production can have {max_cues} cues", code: "too_large")
  }

  if parts.any(part => part.garments.size > max_garments_in_costume) {
    fail error.conflict("a costume can have {max_garments_in_costume} garments", code: "too_large")
  }
}

// The appearance is this part's, and is as late and as early as its cue says.
spec fn follows_cue(appearance: Appearance, part: Part) -> Bool {
  (appearance.actor_id, appearance.scene_id) == (part.actor_id, part.scene_id)
    and appearance.garments == part.garments
    and appearance.enters - part.times.starts == part.times.late
    and part.times.ends - appearance.exits == part.times.early
}

spec fn has_time_on_stage(times: Times) -> Bool {
  times.late + times.early + 1 <= times.ends - times.starts
}

// Works out each part's entrance and exit. It fails with 409 if one has no time between them.
pub fn appearances_of(parts: [Part]) -> List<Appearance> {
  claim succeeds == every part in parts { has_time_on_stage(part.times) }
  claim if succeeds {
    result.size == parts.size and every i, part in parts { follows_cue(result[i], part) }
  }

  // Nobody is on stage outside their scene, or exits before they've entered.
  claim if succeeds {
    every i, part in parts {
      part.times.starts <= result[i].enters < result[i].exits <= part.times.ends
    }
  }

  parts.map(part => {
    Part { actor_id, scene_id, times, garments } = part
    (enters, exits) = (times.starts + times.late, times.ends - times.early)
    if exits <= enters {
      fail error.conflict(
        "actor {actor_id} would have no time on stage in scene {scene_id}",
        code: "no_time_on_stage",
      )
    }

    Appearance { actor_id, scene_id, enters, exits, garments }
  })
}

fn check_times(appearances: [Appearance]) {
  claim succeeds == rules.has_time_for_every_change(appearances)
  claim if succeeds { rules.is_performable(appearances) }

  changes = timing.changes(appearances)
  if changes.first_where(change => change.spare() < 0) is some(change) {
    fail refusal(change, appearances[change.from], appearances[change.to])
  }

  proof rules.time_for_every_change_is_enough(appearances)
}

fn refusal(change: Change, from: Appearance, to: Appearance) -> error.Error {
  match (change.kind, change.available < 0) {
    (:costume_change, true) => error.conflict(
      "actor {to.actor_id} would be in scenes {from.scene_id} and {to.scene_id} at once",
      code: "actor_in_two_scenes",
    )
    (:costume_change, false) => error.conflict(
      "actor {to.actor_id} needs {change.needed} s to change between scenes {from.scene_id} and {to.scene_id}, and would have {change.available} s",
      code: "change_too_quick",
    )
    (:handover, true) => error.conflict(
      "garment {change.put_on[0].id} would be on actor {from.actor_id} in scene {from.scene_id} and actor {to.actor_id} in scene {to.scene_id} at once",
      code: "garment_on_two_actors",
    )
    (:handover, false) => error.conflict(
      "the handover from actor {from.actor_id} in scene {from.scene_id} to actor {to.actor_id} in scene {to.scene_id} needs {change.needed} s, and would have {change.available} s",
      code: "handover_too_quick",
    )
  }
}
