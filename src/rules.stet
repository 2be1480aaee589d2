// What it means for a plan to be performable. These are only used in claims, and share no code with
// timing.stet. Appearances are given by their positions.
import ./timing { Appearance, Change, Garment, Seconds }

// `at` is the actor's last appearance before `end`.
pub spec fn is_last_of_actor(plan: [Appearance], actor_id: Int, at: Int, end: Int) -> Bool {
  0 <= at < end <= plan.size
    and plan[at].actor_id == actor_id
    and every later in at + 1..end { plan[later].actor_id != actor_id }
}

// `at` is where the garment is last worn before `end`.
pub spec fn is_last_worn(plan: [Appearance], garment: Garment, at: Int, end: Int) -> Bool {
  0 <= at < end <= plan.size
    and plan[at].garments.has(garment)
    and every later in at + 1..end { not plan[later].garments.has(garment) }
}

// The garment is worn in `from`, and next in `to`.
pub spec fn is_next_worn(plan: [Appearance], garment: Garment, from: Int, to: Int) -> Bool {
  is_last_worn(plan, garment, from, to) and to < plan.size and plan[to].garments.has(garment)
}

// A garment stays on an actor if they wear it in both scenes, and nobody borrows it in between.
pub spec fn stays_on(plan: [Appearance], garment: Garment, from: Int, to: Int) -> Bool {
  0 <= from < to < plan.size
    and plan[from].garments.has(garment)
    and plan[to].garments.has(garment)
    and every between in from + 1..to { not plan[between].garments.has(garment) }
}

pub spec fn comes_off(plan: [Appearance], from: Int, to: Int) -> [Garment] {
  before = plan.get(from) else return []
  before.garments.filter(garment => not stays_on(plan, garment, from, to))
}

pub spec fn goes_on(plan: [Appearance], from: Int, to: Int) -> [Garment] {
  after = plan.get(to) else return []
  after.garments.filter(garment => not stays_on(plan, garment, from, to))
}

pub spec fn time_to_change(plan: [Appearance], from: Int, to: Int) -> Int {
  comes_off(plan, from, to).sum(garment => garment.take_off)
    + goes_on(plan, from, to).sum(garment => garment.put_on)
}

// The garments that go straight from one appearance to the other.
pub spec fn passing(plan: [Appearance], from: Int, to: Int) -> [Garment] {
  receiver = plan.get(to) else return []
  receiver.garments.filter(garment => is_next_worn(plan, garment, from, to))
}

// Another actor is the next to wear the garment after `from`, and goes on stage in it by `time`.
pub spec fn is_wanted_by(plan: [Appearance], garment: Garment, from: Int, time: Int) -> Bool {
  any next in 0..plan.size {
    is_next_worn(plan, garment, from, next)
      and plan[next].actor_id != plan[from].actor_id
      and plan[next].enters <= time
  }
}

// Another actor was the last to wear the garment before `to`, and is on stage in it until `time`.
pub spec fn is_held_until(plan: [Appearance], garment: Garment, to: Int, time: Int) -> Bool {
  any last in 0..plan.size {
    is_next_worn(plan, garment, last, to)
      and plan[last].actor_id != plan[to].actor_id
      and plan[last].exits >= time
  }
}

// The time to take off, after `from`, all that other actors want by `time`.
pub spec fn time_to_give(plan: [Appearance], from: Int, time: Int) -> Int {
  giver = plan.get(from) else return 0
  giver.garments
    .filter(garment => is_wanted_by(plan, garment, from, time))
    .sum(garment => garment.take_off)
}

// The time to put on, before `to`, all that other actors hold until `time`.
pub spec fn time_to_receive(plan: [Appearance], to: Int, time: Int) -> Int {
  receiver = plan.get(to) else return 0
  receiver.garments
    .filter(garment => is_held_until(plan, garment, to, time))
    .sum(garment => garment.put_on)
}

// This covers what passes between the two, and any other handover that may hold it up.
pub spec fn time_to_hand_over(plan: [Appearance], from: Int, to: Int) -> Int {
  if not 0 <= from < to < plan.size { return 0 }
  time_to_give(plan, from, plan[to].enters) + time_to_receive(plan, to, plan[from].exits)
}

// The two are an actor's scenes running, or garments pass straight from one to the other.
pub spec fn is_change(plan: [Appearance], from: Int, to: Int) -> Bool {
  if not 0 <= from < to < plan.size { return false }
  if plan[from].actor_id == plan[to].actor_id {
    is_last_of_actor(plan, plan[to].actor_id, from, to)
  } else {
    passing(plan, from, to).size > 0
  }
}

pub spec fn time_to_spare(plan: [Appearance], from: Int, to: Int) -> Int {
  if not 0 <= from < to < plan.size { return 0 }
  gap = plan[to].enters - plan[from].exits
  if plan[from].actor_id == plan[to].actor_id {
    gap - time_to_change(plan, from, to)
  } else {
    gap - time_to_hand_over(plan, from, to)
  }
}

// Whatever has to happen between these two appearances has the time.
pub spec fn has_time(plan: [Appearance], from: Int, to: Int) -> Bool {
  not is_change(plan, from, to) or time_to_spare(plan, from, to) >= 0
}

pub spec fn has_time_for_every_change(plan: [Appearance]) -> Bool {
  every to in 0..plan.size {
    every from in 0..to { has_time(plan, from, to) }
  }
}

// The change has something to take off or put on, and at most this much time to spare.
pub spec fn is_quick(plan: [Appearance], from: Int, to: Int, max_spare: Int) -> Bool {
  is_change(plan, from, to)
    and time_to_spare(plan, from, to) <= max_spare
    and (plan[from].actor_id != plan[to].actor_id
      or comes_off(plan, from, to).size + goes_on(plan, from, to).size > 0)
}

// ## Lists of changes

// The plan has this change, with just these garments and times.
pub spec fn is_accurate(plan: [Appearance], change: Change) -> Bool {
  (from, to) = (change.from, change.to)
  is_change(plan, from, to)
    and change.available == plan[to].enters - plan[from].exits
    and change.available - change.needed == time_to_spare(plan, from, to)
    and if plan[from].actor_id == plan[to].actor_id {
      change.kind == :costume_change
        and change.take_off == comes_off(plan, from, to)
        and change.put_on == goes_on(plan, from, to)
    } else {
      change.kind == :handover
        and change.take_off == passing(plan, from, to)
        and change.put_on == passing(plan, from, to)
    }
}

pub spec fn lists(changes: [Change], from: Int, to: Int) -> Bool {
  any change in changes { change.from == from and change.to == to }
}

pub spec fn has_no_repeats(changes: [Change]) -> Bool {
  changes.all_distinct(change => (change.from, change.to))
}

// The list has each of the plan's quick changes once, and nothing else, in running order.
pub spec fn are_the_quick_changes(plan: [Appearance], changes: [Change], max_spare: Int) -> Bool {
  all_are_quick = every change in changes {
    is_accurate(plan, change) and is_quick(plan, change.from, change.to, max_spare)
  }

  has_them_all = every to in 0..plan.size {
    every from in 0..to {
      if is_quick(plan, from, to, max_spare) { lists(changes, from, to) }
    }
  }

  all_are_quick and has_them_all and has_no_repeats(changes) and every i in 1..changes.size {
    plan[changes[i - 1].from].exits <= plan[changes[i].from].exits
  }
}

// ## The harm that must never happen
// These are about any two appearances, whatever lies between them.

pub spec fn shares_no_garment_too_soon(plan: [Appearance]) -> Bool {
  every later in 0..plan.size {
    every earlier in 0..later {
      every garment in plan[earlier].garments {
        if plan[later].garments.has(garment) and plan[earlier].actor_id != plan[later].actor_id {
          plan[earlier].exits + garment.take_off + garment.put_on <= plan[later].enters
        }
      }
    }
  }
}

pub spec fn has_no_actor_in_two_scenes(plan: [Appearance]) -> Bool {
  every later in 0..plan.size {
    every earlier in 0..later {
      if plan[earlier].actor_id == plan[later].actor_id {
        plan[earlier].exits <= plan[later].enters
      }
    }
  }
}

// At no moment is an actor behind with what others want from them, however many are waiting.
pub spec fn has_no_giver_behind(plan: [Appearance]) -> Bool {
  every at in 0..plan.size {
    every time: Seconds {
      time_to_give(plan, at, time) <= max(time - plan[at].exits, 0)
    }
  }
}

// Nor do they get more, from any moment on, than they can put on before they enter.
pub spec fn has_no_receiver_behind(plan: [Appearance]) -> Bool {
  every at in 0..plan.size {
    every time: Seconds {
      time_to_receive(plan, at, time) <= max(plan[at].enters - time, 0)
    }
  }
}

pub spec fn is_performable(plan: [Appearance]) -> Bool {
  has_time_for_every_change(plan)
    and shares_no_garment_too_soon(plan)
    and has_no_actor_in_two_scenes(plan)
    and has_no_giver_behind(plan)
    and has_no_receiver_behind(plan)
}

pub proof fn time_for_every_change_is_enough(plan: [Appearance]) {
  require has_time_for_every_change(plan)
  claim is_performable(plan)

  prove has_no_actor_in_two_scenes(plan) by {
    prove every later in 0..plan.size {
      every earlier in 0..later {
        if plan[earlier].actor_id == plan[later].actor_id {
          plan[earlier].exits <= plan[later].enters
        }
      }
    } by {
      actor_is_free(plan, earlier, later)
    }
  }

  prove every later in 0..plan.size {
    every earlier in 0..later {
      every garment in plan[earlier].garments {
        if plan[later].garments.has(garment) {
          is_free_in_time(plan[earlier], plan[later], garment)
        }
      }
    }
  } by {
    garment_is_free(plan, garment, earlier, later)
  }

  prove every at in 0..plan.size {
    every time: Seconds {
      time_to_give(plan, at, time) <= max(time - plan[at].exits, 0)
    }
  } by {
    giver_keeps_up(plan, at, time)
  }

  prove every at in 0..plan.size {
    every time: Seconds {
      time_to_receive(plan, at, time) <= max(plan[at].enters - time, 0)
    }
  } by {
    receiver_keeps_up(plan, at, time)
  }
}

// By induction, stepping back through the actor's appearances.
proof fn actor_is_free(plan: [Appearance], earlier: Int, later: Int) {
  require has_time_for_every_change(plan), 0 <= earlier < later < plan.size
  claim if plan[earlier].actor_id == plan[later].actor_id {
    plan[earlier].exits <= plan[later].enters
  }

  decreases later

  if plan[earlier].actor_id != plan[later].actor_id { return }
  last = plan[..later].find_last_where(other => other.actor_id == plan[later].actor_id) else return
  if earlier < last { actor_is_free(plan, earlier, last) }
}

spec fn is_free_in_time(from: Appearance, to: Appearance, garment: Garment) -> Bool {
  time = if from.actor_id == to.actor_id { 0 } else { garment.take_off + garment.put_on }
  from.exits + time <= to.enters
}

// By induction, stepping back through the appearances that wear the garment.
proof fn garment_is_free(plan: [Appearance], garment: Garment, earlier: Int, later: Int) {
  require has_time_for_every_change(plan), 0 <= earlier < later < plan.size
  claim if plan[earlier].garments.has(garment) and plan[later].garments.has(garment) {
    is_free_in_time(plan[earlier], plan[later], garment)
  }

  decreases later

  if not (plan[earlier].garments.has(garment) and plan[later].garments.has(garment)) { return }
  last = plan[..later].find_last_where(other => other.garments.has(garment)) else return
  prove has_time(plan, last, later)
  actor_is_free(plan, last, later)
  if earlier < last { garment_is_free(plan, garment, earlier, last) }
}

// By induction, stepping back to a moment when one of the giver's handovers is due.
proof fn giver_keeps_up(plan: [Appearance], at: Int, time: Int) {
  require has_time_for_every_change(plan), 0 <= at < plan.size, time >= -1
  claim time_to_give(plan, at, time) <= max(time - plan[at].exits, 0)
  decreases time + 1

  if time < 0 { return }

  due = plan[at].garments.first_where(garment => {
    is_wanted_by(plan, garment, at, time) and not is_wanted_by(plan, garment, at, time - 1)
  })

  if due is some(garment) {
    prove every to in 0..plan.size {
      if is_next_worn(plan, garment, at, to) and plan[to].actor_id != plan[at].actor_id {
        time_to_give(plan, at, plan[to].enters) <= plan[to].enters - plan[at].exits
      }
    } by {
      prove has_time(plan, at, to)
    }

    return
  }

  giver_keeps_up(plan, at, time - 1)
}

// The largest value of Seconds, so nobody exits later.
const last_exit = 604_800

// Likewise, stepping on to a moment when something comes free for the receiver. That ends one
// second after `last_exit`, when nothing can still be held.
proof fn receiver_keeps_up(plan: [Appearance], at: Int, time: Int) {
  require has_time_for_every_change(plan), 0 <= at < plan.size, time <= last_exit + 1
  claim time_to_receive(plan, at, time) <= max(plan[at].enters - time, 0)
  decreases last_exit + 1 - time

  if time > last_exit { return }

  freed = plan[at].garments.first_where(garment => {
    is_held_until(plan, garment, at, time) and not is_held_until(plan, garment, at, time + 1)
  })

  if freed is some(garment) {
    prove every from in 0..plan.size {
      if is_next_worn(plan, garment, from, at) and plan[from].actor_id != plan[at].actor_id {
        time_to_receive(plan, at, plan[from].exits) <= plan[at].enters - plan[from].exits
      }
    } by {
      prove has_time(plan, from, at)
    }

    return
  }

  receiver_keeps_up(plan, at, time + 1)
}

// ## The harm of asking for too much

// No rule asks for more than the time to take one whole costume off and put another on, and none
// asks anything of appearances that share no actor or garment.
pub proof fn time_for_whole_costumes_is_enough(plan: [Appearance], from: Int, to: Int) {
  require 0 <= from < to < plan.size
  require if have_anything_in_common(plan[from], plan[to]) {
    plan[from].garments.sum(garment => garment.take_off)
        + plan[to].garments.sum(garment => garment.put_on)
      <= plan[to].enters - plan[from].exits
  }

  claim has_time(plan, from, to)

  (before, after) = (plan[from], plan[to])
  some_take_less(before.garments, garment => not stays_on(plan, garment, from, to))
  some_take_less(after.garments, garment => not stays_on(plan, garment, from, to))
  some_take_less(before.garments, garment => is_wanted_by(plan, garment, from, after.enters))
  some_take_less(after.garments, garment => is_held_until(plan, garment, to, before.exits))
  if passing(plan, from, to).first() is some(garment) {
    prove is_next_worn(plan, garment, from, to)
    prove have_anything_in_common(before, after)
  }
}

// Some of the garments take no longer than all of them.
proof fn some_take_less(garments: [Garment], is_picked: fn(Garment) -> Bool) {
  claim garments.filter(is_picked).sum(one => one.take_off) <= garments.sum(one => one.take_off)
  claim garments.filter(is_picked).sum(one => one.put_on) <= garments.sum(one => one.put_on)
}

pub spec fn have_anything_in_common(a: Appearance, b: Appearance) -> Bool {
  a.actor_id == b.actor_id or any garment in a.garments { b.garments.has(garment) }
}
