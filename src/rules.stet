// What it means for a plan to be performable. These are only used in claims, and share no code with
// timing.stet. Appearances are given by their positions.
import ./timing { Appearance, Garment }

// `at` is the actor's last appearance before `end`.
pub spec fn is_last_of_actor(plan: [Appearance], actor_id: Int, at: Int, end: Int) -> Bool {
  0 <= at < end <= plan.size
    and plan[at].actor_id == actor_id
    and every later in at + 1..end { plan[later].actor_id != actor_id }
}

// `at` is where the garment is last worn before `end`.
pub spec fn is_last_worn(plan: [Appearance], garment: Garment, at: Int, end: Int) -> Bool {
  0 <= at < end <= plan.size
    and plan[at].garments.has(garment)
    and every later in at + 1..end { not plan[later].garments.has(garment) }
}

// The garment is worn in `from`, and next in `to`.
pub spec fn is_next_worn(plan: [Appearance], garment: Garment, from: Int, to: Int) -> Bool {
  is_last_worn(plan, garment, from, to) and to < plan.size and plan[to].garments.has(garment)
}

// A garment stays on an actor if they wear it in both scenes, and nobody borrows it in between.
pub spec fn stays_on(plan: [Appearance], garment: Garment, from: Int, to: Int) -> Bool {
  0 <= from < to < plan.size
    and plan[from].garments.has(garment)
    and plan[to].garments.has(garment)
    and every between in from + 1..to { not plan[between].garments.has(garment) }
}

pub spec fn comes_off(plan: [Appearance], from: Int, to: Int) -> [Garment] {
  before = plan.get(from) else return []
  before.garments.filter(garment => not stays_on(plan, garment, from, to))
}

pub spec fn goes_on(plan: [Appearance], from: Int, to: Int) -> [Garment] {
  after = plan.get(to) else return []
  after.garments.filter(garment => not stays_on(plan, garment, from, to))
}

pub spec fn time_to_change(plan: [Appearance], from: Int, to: Int) -> Int {
  comes_off(plan, from, to).sum(garment => garment.take_off)
    + goes_on(plan, from, to).sum(garment => garment.put_on)
}

// The garments that go straight from one appearance to the other.
pub spec fn passing(plan: [Appearance], from: Int, to: Int) -> [Garment] {
  receiver = plan.get(to) else return []
  receiver.garments.filter(garment => is_next_worn(plan, garment, from, to))
}

pub spec fn time_to_pass(garments: [Garment]) -> Int {
  garments.sum(garment => garment.take_off) + garments.sum(garment => garment.put_on)
}

// Whatever has to happen between these two appearances has the time.
pub spec fn has_time(plan: [Appearance], from: Int, to: Int) -> Bool {
  if not 0 <= from < to < plan.size { return true }
  gap = plan[to].starts - plan[from].ends
  if plan[from].actor_id == plan[to].actor_id {
    not is_last_of_actor(plan, plan[to].actor_id, from, to) or time_to_change(plan, from, to) <= gap
  } else {
    passing(plan, from, to).size == 0 or time_to_pass(passing(plan, from, to)) <= gap
  }
}

pub spec fn has_time_for_every_change(plan: [Appearance]) -> Bool {
  every to in 0..plan.size {
    every from in 0..to { has_time(plan, from, to) }
  }
}

// ## The harm that must never happen
// These are about any two appearances, whatever lies between them.

pub spec fn shares_no_garment_too_soon(plan: [Appearance]) -> Bool {
  every later in 0..plan.size {
    every earlier in 0..later {
      every garment in plan[earlier].garments {
        if plan[later].garments.has(garment) and plan[earlier].actor_id != plan[later].actor_id {
          plan[earlier].ends + garment.take_off + garment.put_on <= plan[later].starts
        }
      }
    }
  }
}

pub spec fn has_no_actor_in_two_scenes(plan: [Appearance]) -> Bool {
  every later in 0..plan.size {
    every earlier in 0..later {
      if plan[earlier].actor_id == plan[later].actor_id { plan[earlier].ends <= plan[later].starts }
    }
  }
}

pub spec fn is_performable(plan: [Appearance]) -> Bool {
  has_time_for_every_change(plan)
    and shares_no_garment_too_soon(plan)
    and has_no_actor_in_two_scenes(plan)
}

pub proof fn time_for_every_change_is_enough(plan: [Appearance]) {
  require has_time_for_every_change(plan)
  claim is_performable(plan)

  prove has_no_actor_in_two_scenes(plan) by {
    prove every later in 0..plan.size {
      every earlier in 0..later {
        if plan[earlier].actor_id == plan[later].actor_id {
          plan[earlier].ends <= plan[later].starts
        }
      }
    } by {
      actor_is_free(plan, earlier, later)
    }
  }

  prove every later in 0..plan.size {
    every earlier in 0..later {
      every garment in plan[earlier].garments {
        if plan[later].garments.has(garment) {
          is_free_in_time(plan[earlier], plan[later], garment)
        }
      }
    }
  } by {
    garment_is_free(plan, garment, earlier, later)
  }
}

// By induction, stepping back through the actor's appearances.
proof fn actor_is_free(plan: [Appearance], earlier: Int, later: Int) {
  require has_time_for_every_change(plan), 0 <= earlier < later < plan.size
  claim if plan[earlier].actor_id == plan[later].actor_id {
    plan[earlier].ends <= plan[later].starts
  }

  decreases later

  if plan[earlier].actor_id != plan[later].actor_id { return }
  last = plan[..later].find_last_where(other => other.actor_id == plan[later].actor_id) else return
  if earlier < last { actor_is_free(plan, earlier, last) }
}

spec fn is_free_in_time(from: Appearance, to: Appearance, garment: Garment) -> Bool {
  time = if from.actor_id == to.actor_id { 0 } else { garment.take_off + garment.put_on }
  from.ends + time <= to.starts
}

// By induction, stepping back through the appearances that wear the garment.
proof fn garment_is_free(plan: [Appearance], garment: Garment, earlier: Int, later: Int) {
  require has_time_for_every_change(plan), 0 <= earlier < later < plan.size
  claim if plan[earlier].garments.has(garment) and plan[later].garments.has(garment) {
    is_free_in_time(plan[earlier], plan[later], garment)
  }

  decreases later

  if not (plan[earlier].garments.has(garment) and plan[later].garments.has(garment)) { return }
  last = plan[..later].find_last_where(other => other.garments.has(garment)) else return
  prove has_time(plan, last, later)
  actor_is_free(plan, last, later)
  if earlier < last { garment_is_free(plan, garment, earlier, last) }
}
