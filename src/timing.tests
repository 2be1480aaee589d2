const coat = Garment { id: 1, take_off: 10, put_on: 20 }
const gown = Garment { id: 2, take_off: 60, put_on: 90 }
const hat = Garment { id: 3, take_off: 2, put_on: 3 }
const ann = 1
const bo = 2
const cy = 3

fn wears(actor_id: Int, starts: Seconds, ends: Seconds, garments: [Garment]) -> Appearance {
  Appearance { actor_id, scene_id: starts, starts, ends, garments: copy garments }
}

// Returns each change as (from, to, time to spare).
fn spares(appearances: [Appearance]) -> List<(Int, Int, Int)> {
  changes(appearances).map(change => (Int(change.from), Int(change.to), change.spare()))
}

expect changes([]).is_empty()
expect changes([wears(ann, 0, 100, [coat])]).is_empty()

test "a change takes the time of all that comes off and all that goes on" {
  expect changes([wears(ann, 0, 100, [coat, hat]), wears(ann, 300, 400, [gown])]) == [
    Change {
      kind: :costume_change,
      from: 0,
      to: 1,
      take_off: [coat, hat],
      put_on: [gown],
      available: 200,
      needed: 102,
    },
  ]
}

test "a garment that stays on takes no time" {
  expect spares([wears(ann, 0, 100, [gown, hat]), wears(ann, 102, 200, [gown])]) == [(0, 1, 0)]
  expect spares([wears(ann, 0, 100, [gown]), wears(ann, 100, 200, [gown])]) == [(0, 1, 0)]
}

test "an actor can change during a scene that they aren't in" {
  show = [wears(ann, 0, 100, [coat]), wears(bo, 100, 200, [hat]), wears(ann, 200, 300, [gown])]
  expect spares(show) == [(0, 2, 0)]
}

test "an actor has no time for two scenes that overlap, even in one costume" {
  expect spares([wears(ann, 0, 100, [hat]), wears(ann, 99, 200, [hat])]) == [(0, 1, -1)]
}

test "a garment that's lent between two scenes has to come off and go on again" {
  show = [wears(ann, 0, 100, [coat]), wears(bo, 200, 300, [coat]), wears(ann, 400, 500, [coat])]
  expect changes(show).has(Change {
    kind: :costume_change,
    from: 0,
    to: 2,
    take_off: [coat],
    put_on: [coat],
    available: 300,
    needed: 30,
  })
}

test "a handover takes the time to remove and put on all that passes" {
  expect spares([wears(ann, 0, 100, [coat]), wears(bo, 130, 200, [coat])]) == [(0, 1, 0)]
  expect spares([wears(ann, 0, 100, [coat, hat]), wears(bo, 134, 200, [coat, hat])]) == [(0, 1, -1)]
}

test "a handover doesn't wait for garments that nobody else needs" {
  expect spares([wears(ann, 0, 100, [gown, hat]), wears(bo, 105, 200, [coat, hat])]) == [(0, 1, 0)]
}

test "a garment can't be in two scenes that overlap, even if it takes no time to change" {
  pin = Garment { id: 4, take_off: 0, put_on: 0 }
  expect spares([wears(ann, 0, 100, [pin]), wears(bo, 99, 200, [pin])]) == [(0, 1, -1)]
  expect spares([wears(ann, 0, 100, [pin]), wears(bo, 0, 100, [pin])]) == [(0, 1, -100)]
  expect spares([wears(ann, 0, 100, [pin]), wears(bo, 100, 200, [pin])]) == [(0, 1, 0)]
}

test "a giver takes off first what's needed soonest" {
  show = [wears(ann, 0, 100, [gown, hat]), wears(bo, 105, 200, [hat]), wears(cy, 252, 300, [gown])]
  expect spares(show) == [(0, 1, 0), (0, 2, 0)]
}

test "a receiver puts on last what comes free latest" {
  show = [wears(ann, 0, 100, [gown]), wears(bo, 0, 248, [hat]), wears(cy, 253, 300, [gown, hat])]
  expect spares(show) == [(0, 2, 0), (1, 2, 0)]
}

test "two actors can swap garments" {
  show = [
    wears(ann, 0, 100, [coat]),
    wears(bo, 0, 100, [hat]),
    wears(ann, 130, 200, [hat]),
    wears(bo, 130, 200, [coat]),
  ]

  expect spares(show) == [(0, 2, 17), (1, 2, 25), (1, 3, 8), (0, 3, 0)]
}

// ## Against a rehearsal
// The rehearsal lays out when each actor handles each garment, from the rules in NOTES.md. It
// calls nothing in timing.stet.

type Few = Int where 0 <= it <= 2
type Moments = Int where 0 <= it <= 40
data Drawn { actor: Few, starts: Moments, extra_length: Few, wears: [Bool; 3] }
type DrawnShow = List<Drawn> where it.size <= 6

fn show_of(drawn: [Drawn], times: [(Few, Few); 3]) -> List<Appearance> {
  drawn.sorted_by(one => one.starts).map(one => {
    var garments = List<Garment>()
    for id, (take_off, put_on) in times {
      if one.wears[id] { garments.push(Garment { id, take_off, put_on }) }
    }

    wears(one.actor, one.starts, one.starts + 1 + one.extra_length, garments)
  })
}

type Task = dress | perform | undress

// A stretch of time for which the actor of the appearance `at` is busy.
data Busy { at: Int, task: Task, garments: List<Garment>, from: Int, to: Int }

const whenever = 1_000

fn rehearse(show: [Appearance]) -> List<Busy> {
  var timetable = List<Busy>()
  for at, Appearance { actor_id, garments, starts, ends, .. } in show {
    timetable.push(Busy { at, task: :perform, garments, from: starts, to: ends })
    (earlier, later) = (show[..at], show[at + 1..])

    // Each garment that has to move, with when another actor needs it or is done with it.
    var off = List<(Int, Garment)>(), on = List<(Int, Garment)>()
    for garment in garments {
      next = later.find_where(other => other.garments.has(garment))
      if next is some(i) and later[i].actor_id != actor_id {
        off.push((later[i].starts, garment))
      } else if next is none or next != later.find_where(own => own.actor_id == actor_id) {
        off.push((whenever, garment))
      }

      last = earlier.find_last_where(other => other.garments.has(garment))
      if last is some(i) and earlier[i].actor_id != actor_id {
        on.push((earlier[i].ends, garment))
      } else if last is none or last != earlier.find_last_where(own => own.actor_id == actor_id) {
        on.push((-whenever, garment))
      }
    }

    var clock = Int(ends)
    for (_, garment) in off.sorted_by(pair => pair.0) {
      to = clock + garment.take_off
      timetable.push(Busy { at, task: :undress, garments: [garment], from: clock, to })
      clock = to
    }

    clock = starts
    for (_, garment) in reverse on.sorted_by(pair => pair.0) {
      from = clock - garment.put_on
      timetable.push(Busy { at, task: :dress, garments: [garment], from, to: clock })
      clock = from
    }
  }

  timetable
}

test "if every change has time, nobody does two things at once or shares a garment" (
  drawn: DrawnShow,
  times: [(Few, Few); 3],
) {
  show = show_of(drawn, times)
  if changes(show).any(change => change.spare() < 0) { return }

  timetable = rehearse(show)
  for i, a in timetable {
    for b in timetable[..i] {
      is_one_actor = show[a.at].actor_id == show[b.at].actor_id
      if is_one_actor or a.garments.any(garment => b.garments.has(garment)) {
        expect a.to <= b.from or b.to <= a.from
      }
    }
  }
}

// Returns the wait between the last garment coming off and the first going on, for each pair
// of appearances that has a change. Garments that pass together change hands together.
fn rehearsed_spares(show: [Appearance]) -> List<(Int, Int, Int)> {
  timetable = rehearse(show)
  var found = List<(Int, Int, Int)>()
  for to, b in show {
    for from, a in show[..to] {
      between = show[from + 1..to]
      var garments = a.garments + b.garments
      if a.actor_id == b.actor_id {
        if between.any(other => other.actor_id == a.actor_id) { continue }
      } else {
        garments = a.garments.filter(garment => {
          b.garments.has(garment) and not between.any(other => other.garments.has(garment))
        })

        if garments.is_empty() { continue }
      }

      var free = Int(a.ends), wanted = Int(b.starts)
      for busy in timetable {
        if not busy.garments.any(garment => garments.has(garment)) { continue }
        if busy.at == from and busy.task == :undress { free = max(free, busy.to) }
        if busy.at == to and busy.task == :dress { wanted = min(wanted, busy.from) }
      }

      found.push((from, to, wanted - free))
    }
  }

  found
}

test "the changes are the rehearsal's, with the same time to spare" (
  drawn: DrawnShow,
  times: [(Few, Few); 3],
) {
  show = show_of(drawn, times)
  (listed, rehearsed) = (spares(show).sorted(), rehearsed_spares(show).sorted())
  expect listed.map(one => (one.0, one.1)) == rehearsed.map(one => (one.0, one.1))

  // Where two scenes start or end together, the rehearsal picks an order, and `changes` has to
  // allow for either.
  (starts, ends) = (Set.of(show.map(one => one.starts)), Set.of(show.map(one => one.ends)))
  if starts.size == show.size and ends.size == show.size { expect listed == rehearsed }
  for i, one in listed { expect one.2 <= rehearsed[i].2 }
}

test "two handovers that are due together each allow for the other" {
  show = [wears(ann, 0, 100, [coat, hat]), wears(bo, 132, 200, [coat]), wears(cy, 132, 200, [hat])]
  expect spares(show) == [(0, 1, 0), (0, 2, 17)]
}
