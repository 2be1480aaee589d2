// What it means for a plan to be performable. These are only used in claims, and share no code with
// timing.stet. Appearances are given by their positions.
import ./timing { Appearance, Garment }

// `at` is the actor's last appearance before `end`.
pub spec fn is_last_of_actor(plan: [Appearance], actor_id: Int, at: Int, end: Int) -> Bool {
  0 <= at < end <= plan.size
    and plan[at].actor_id == actor_id
    and every later in at + 1..end { plan[later].actor_id != actor_id }
}

// `at` is where the garment is last worn before `end`.
pub spec fn is_last_worn(plan: [Appearance], garment: Garment, at: Int, end: Int) -> Bool {
  0 <= at < end <= plan.size
    and plan[at].garments.has(garment)
    and every later in at + 1..end { not plan[later].garments.has(garment) }
}

// The garment is worn in `from`, and next in `to`.
pub spec fn is_next_worn(plan: [Appearance], garment: Garment, from: Int, to: Int) -> Bool {
  is_last_worn(plan, garment, from, to) and to < plan.size and plan[to].garments.has(garment)
}

// The time to take off all that's only in `from`, and put on all that's only in `to`.
pub spec fn time_to_change(from: Appearance, to: Appearance) -> Int {
  from.garments.filter(garment => not to.garments.has(garment)).sum(garment => garment.take_off)
    + to.garments.filter(garment => not from.garments.has(garment)).sum(garment => garment.put_on)
}

// The garments that go straight from one appearance to the other.
pub spec fn passing(plan: [Appearance], from: Int, to: Int) -> [Garment] {
  receiver = plan.get(to) else return []
  receiver.garments.filter(garment => is_next_worn(plan, garment, from, to))
}

pub spec fn time_to_pass(garments: [Garment]) -> Int {
  garments.sum(garment => garment.take_off) + garments.sum(garment => garment.put_on)
}

// Whatever has to happen between these two appearances has the time.
pub spec fn has_time(plan: [Appearance], from: Int, to: Int) -> Bool {
  if not 0 <= from < to < plan.size { return true }
  gap = plan[to].starts - plan[from].ends
  if plan[from].actor_id == plan[to].actor_id {
    not is_last_of_actor(plan, plan[to].actor_id, from, to)
      or time_to_change(plan[from], plan[to]) <= gap
  } else {
    passing(plan, from, to).size == 0 or time_to_pass(passing(plan, from, to)) <= gap
  }
}

pub spec fn has_time_for_every_change(plan: [Appearance]) -> Bool {
  every to in 0..plan.size {
    every from in 0..to { has_time(plan, from, to) }
  }
}
