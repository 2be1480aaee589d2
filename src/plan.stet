// A production's plan is its scenes and all that's worn in them. Every edit to one is made here,
// and is only kept if the whole plan still has time for every change.
import error
import sql { Row }
import server/db { Tx }
import ./access { Designer, Revision, View }
import ./rules
import ./timing { Appearance, Change, Garment, Seconds }

// These bound the work of checking a plan. A large musical has about 15,000 assignments.
const max_assignments = 50_000
const max_garments_in_costume = 100

// Makes an edit while the production is locked, so that designers take turns. It fails with 409 if
// the plan that results can't be performed, and that rolls the edit back.
pub fn revise<R: Owned>(
  edit tx: Tx,
  designer: Designer,
  production_id: Int,
  make_edit: fn(edit Tx, Revision) -> R fails error.Error,
) -> R {
  // The plan that's checked is the locked production's, and is read under the lock. main.stet
  // claims that nothing is written after that.
  claim before load(_, view) {
    any access.lock_production(_, _, _) returned locked { locked.view == view }
  }

  claim if succeeds { last load returned plan and rules.is_performable(plan) }

  // An edit that could be made is only refused if the plan is too large or lacks time.
  claim every load(_, _) returned plan {
    succeeds == (is_within_limits(plan) and rules.has_time_for_every_change(plan))
  }

  revision = access.lock_production(edit tx, designer, production_id)
  outcome = make_edit(edit tx, revision)
  appearances = load(edit tx, revision.view)
  check_size(appearances)
  check_times(appearances)
  outcome
}

data Worn is Row {
  actor_id: Int,
  scene_id: Int,
  starts: Seconds,
  ends: Seconds,
  garment_id: Int,
  take_off_seconds: Seconds,
  put_on_seconds: Seconds,
}

// Returns the production's appearances in the order that they start. An actor appears in a scene if
// they wear something in it.
pub fn load(edit tx: Tx, view: View) -> List<Appearance> {
  claim if succeeds { last Tx.all<Worn> returned worn and has_just(result, worn) }

  // A garment that was listed twice would be given twice its time.
  claim if succeeds {
    last Tx.all<Worn> returned worn and count_assignments(result) == worn.size
  }

  worn = tx.all<Worn>("""
    select actor_id, scene_id, starts, ends, garment_id, take_off_seconds, put_on_seconds
    from {access.assignments(view)} join {access.garments(view)} on garment.id = garment_id
    order by starts, scene_id, actor_id, garment_id
    """)
  appearances_of(worn)
}

spec fn wears(appearance: Appearance, garment: Garment, row: Worn) -> Bool {
  (appearance.actor_id, appearance.scene_id) == (row.actor_id, row.scene_id)
    and (garment.id, garment.take_off, garment.put_on)
      == (row.garment_id, row.take_off_seconds, row.put_on_seconds)
}

spec fn has_times_of(appearance: Appearance, row: Worn) -> Bool {
  (appearance.scene_id, appearance.enters, appearance.exits) == (row.scene_id, row.starts, row.ends)
}

// No assignment is lost or made up, and each appearance has its scene's times.
spec fn has_just(plan: [Appearance], worn: [Worn]) -> Bool {
  loses_none = every row in worn {
    any appearance in plan {
      any garment in appearance.garments { wears(appearance, garment, row) }
    }
  }

  adds_none = every appearance in plan {
    every garment in appearance.garments {
      any row in worn { wears(appearance, garment, row) }
    }
  }

  keeps_times = every appearance in plan {
    any row in worn { has_times_of(appearance, row) }
  }

  loses_none and adds_none and keeps_times
}

spec fn count_assignments(plan: [Appearance]) -> Int {
  plan.sum(appearance => appearance.garments.size)
}

fn appearances_of(worn: [Worn]) -> List<Appearance> {
  claim has_just(result, worn)
  claim count_assignments(result) == worn.size

  costumes = worn.chunks_by(row => (row.scene_id, row.actor_id))
  plan = costumes.map(costume => {
    Worn { actor_id, scene_id, starts, ends, .. } = costume[0]
    garments = costume.map(row => {
      Garment { id: row.garment_id, take_off: row.take_off_seconds, put_on: row.put_on_seconds }
    })

    Appearance { actor_id, scene_id, enters: starts, exits: ends, garments }
  })

  // Each row is in a costume, and each costume's rows are in its appearance.
  prove every row in worn {
    any costume in costumes { costume.has(row) }
  }

  prove every i, costume in costumes {
    every row in costume {
      any garment in plan[i].garments { wears(plan[i], garment, row) }
    }
  }

  prove count_assignments(plan) == worn.size by { same_sizes(plan, costumes) }

  plan
}

proof fn same_sizes(plan: [Appearance], costumes: [[Worn]]) {
  require plan.size == costumes.size
  require every i in 0..plan.size { plan[i].garments.size == costumes[i].size }
  claim count_assignments(plan) == costumes.sum(run => run.size)
  decreases plan.size

  if plan.size > 0 { same_sizes(plan[..plan.size - 1], costumes[..plan.size - 1]) }
}

spec fn is_within_limits(plan: [Appearance]) -> Bool {
  count_assignments(plan) <= 50_000 and every appearance in plan { appearance.garments.size <= 100 }
}

fn check_size(appearances: [Appearance]) {
  claim succeeds == is_within_limits(appearances)

  if appearances.sum(appearance => appearance.garments.size) > max_assignments {
    fail error.conflict("a production can have {max_assignments} assignments", code: "too_large")
  }

  if appearances.any(appearance => appearance.garments.size > max_garments_in_costume) {
    fail error.conflict("a costume can have {max_garments_in_costume} garments", code: "too_large")
  }
}

fn check_times(appearances: [Appearance]) {
  claim succeeds == rules.has_time_for_every_change(appearances)
  claim if succeeds { rules.is_performable(appearances) }

  changes = timing.changes(appearances)
  if changes.first_where(change => change.spare() < 0) is some(change) {
    fail refusal(change, appearances[change.from], appearances[change.to])
  }

  proof rules.time_for_every_change_is_enough(appearances)
}

fn refusal(change: Change, from: Appearance, to: Appearance) -> error.Error {
  match (change.kind, change.available < 0) {
    (:costume_change, true) => error.conflict(
      "actor {to.actor_id} would be in scenes {from.scene_id} and {to.scene_id} at once",
      code: "actor_in_two_scenes",
    )
    (:costume_change, false) => error.conflict(
      "actor {to.actor_id} needs {change.needed} s to change between scenes {from.scene_id} and {to.scene_id}, and would have {change.available} s",
      code: "change_too_quick",
    )
    (:handover, true) => error.conflict(
      "garment {change.put_on[0].id} would be on actor {from.actor_id} in scene {from.scene_id} and actor {to.actor_id} in scene {to.scene_id} at once",
      code: "garment_on_two_actors",
    )
    (:handover, false) => error.conflict(
      "the handover from actor {from.actor_id} in scene {from.scene_id} to actor {to.actor_id} in scene {to.scene_id} needs {change.needed} s, and would have {change.available} s",
      code: "handover_too_quick",
    )
  }
}
