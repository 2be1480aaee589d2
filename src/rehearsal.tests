// A slow model for tests. It lays out when each actor handles each garment, from the rules in
// NOTES.md, and calls nothing in timing.stet.
import ./timing { Appearance, Garment }

pub type Task = dress | perform | undress

// A stretch of time for which the actor of the appearance `at` is busy.
pub data Busy { at: Int, task: Task, garments: List<Garment>, from: Int, to: Int }

const whenever = 1_000

// Where several garments are due together, those in `held_up` come off last and go on first.
pub fn rehearse(show: [Appearance], held_up: [Garment] = []) -> List<Busy> {
  var timetable = List<Busy>()
  for at, Appearance { actor_id, garments, enters, exits, .. } in show {
    timetable.push(Busy { at, task: :perform, garments, from: enters, to: exits })
    (earlier, later) = (show[..at], show[at + 1..])

    // Each garment that has to move, with when another actor needs it or is done with it.
    var off = List<(Int, Garment)>(), on = List<(Int, Garment)>()
    for garment in garments {
      next = later.find_where(other => other.garments.has(garment))
      if next is some(i) and later[i].actor_id != actor_id {
        off.push((later[i].enters, garment))
      } else if next is none or next != later.find_where(own => own.actor_id == actor_id) {
        off.push((whenever, garment))
      }

      last = earlier.find_last_where(other => other.garments.has(garment))
      if last is some(i) and earlier[i].actor_id != actor_id {
        on.push((earlier[i].exits, garment))
      } else if last is none or last != earlier.find_last_where(own => own.actor_id == actor_id) {
        on.push((-whenever, garment))
      }
    }

    var clock = Int(exits)
    for (_, garment) in off.sorted_by(pair => (pair.0, held_up.has(pair.1))) {
      to = clock + garment.take_off
      timetable.push(Busy { at, task: :undress, garments: [garment], from: clock, to })
      clock = to
    }

    clock = enters
    for (_, garment) in reverse on.sorted_by(pair => (pair.0, not held_up.has(pair.1))) {
      from = clock - garment.put_on
      timetable.push(Busy { at, task: :dress, garments: [garment], from, to: clock })
      clock = from
    }
  }

  timetable
}

// Returns the wait between the last garment coming off and the first going on, for each pair
// of appearances that has a change. Garments that pass together change hands together, and wait for
// any that are due at the same time.
pub fn rehearsed_spares(show: [Appearance]) -> List<(Int, Int, Int)> {
  var found = List<(Int, Int, Int)>()
  for to, b in show {
    for from, a in show[..to] {
      between = show[from + 1..to]
      var garments = a.garments + b.garments
      if a.actor_id == b.actor_id {
        if between.any(other => other.actor_id == a.actor_id) { continue }
      } else {
        garments = a.garments.filter(garment => {
          b.garments.has(garment) and not between.any(other => other.garments.has(garment))
        })

        if garments.is_empty() { continue }
      }

      var free = Int(a.exits), wanted = Int(b.enters)
      for busy in rehearse(show, held_up: garments) {
        if not busy.garments.any(garment => garments.has(garment)) { continue }
        if busy.at == from and busy.task == :undress { free = max(free, busy.to) }
        if busy.at == to and busy.task == :dress { wanted = min(wanted, busy.from) }
      }

      found.push((from, to, wanted - free))
    }
  }

  found
}
