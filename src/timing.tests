import ./rehearsal { rehearse, rehearsed_spares }

const coat = Garment { id: 1, take_off: 10, put_on: 20 }
const gown = Garment { id: 2, take_off: 60, put_on: 90 }
const hat = Garment { id: 3, take_off: 2, put_on: 3 }
const ann = 1
const bo = 2
const cy = 3

fn wears(actor_id: Int, enters: Seconds, exits: Seconds, garments: [Garment]) -> Appearance {
  Appearance { actor_id, scene_id: enters, enters, exits, garments: copy garments }
}

// Returns each change as (from, to, time to spare).
fn spares(appearances: [Appearance]) -> List<(Int, Int, Int)> {
  changes(appearances).map(change => (Int(change.from), Int(change.to), change.spare()))
}

expect changes([]).is_empty()
expect changes([wears(ann, 0, 100, [coat])]).is_empty()

test "a change takes the time of all that comes off and all that goes on" {
  expect changes([wears(ann, 0, 100, [coat, hat]), wears(ann, 300, 400, [gown])]) == [
    Change {
      kind: :costume_change,
      from: 0,
      to: 1,
      take_off: [coat, hat],
      put_on: [gown],
      available: 200,
      needed: 102,
    },
  ]
}

test "a garment that stays on takes no time" {
  expect spares([wears(ann, 0, 100, [gown, hat]), wears(ann, 102, 200, [gown])]) == [(0, 1, 0)]
  expect spares([wears(ann, 0, 100, [gown]), wears(ann, 100, 200, [gown])]) == [(0, 1, 0)]
}

test "an actor can change during a scene that they aren't in" {
  show = [wears(ann, 0, 100, [coat]), wears(bo, 100, 200, [hat]), wears(ann, 200, 300, [gown])]
  expect spares(show) == [(0, 2, 0)]
}

test "an actor has no time for two scenes that overlap, even in one costume" {
  expect spares([wears(ann, 0, 100, [hat]), wears(ann, 99, 200, [hat])]) == [(0, 1, -1)]
}

test "a garment that's lent between two scenes has to come off and go on again" {
  show = [wears(ann, 0, 100, [coat]), wears(bo, 200, 300, [coat]), wears(ann, 400, 500, [coat])]
  expect changes(show).has(Change {
    kind: :costume_change,
    from: 0,
    to: 2,
    take_off: [coat],
    put_on: [coat],
    available: 300,
    needed: 30,
  })
}

test "a handover takes the time to remove and put on all that passes" {
  expect spares([wears(ann, 0, 100, [coat]), wears(bo, 130, 200, [coat])]) == [(0, 1, 0)]
  expect spares([wears(ann, 0, 100, [coat, hat]), wears(bo, 134, 200, [coat, hat])]) == [(0, 1, -1)]
}

test "a handover doesn't wait for garments that nobody else needs" {
  expect spares([wears(ann, 0, 100, [gown, hat]), wears(bo, 105, 200, [coat, hat])]) == [(0, 1, 0)]
}

test "a garment can't be in two scenes that overlap, even if it takes no time to change" {
  pin = Garment { id: 4, take_off: 0, put_on: 0 }
  expect spares([wears(ann, 0, 100, [pin]), wears(bo, 99, 200, [pin])]) == [(0, 1, -1)]
  expect spares([wears(ann, 0, 100, [pin]), wears(bo, 0, 100, [pin])]) == [(0, 1, -100)]
  expect spares([wears(ann, 0, 100, [pin]), wears(bo, 100, 200, [pin])]) == [(0, 1, 0)]
}

test "a giver takes off first what's needed soonest" {
  show = [wears(ann, 0, 100, [gown, hat]), wears(bo, 105, 200, [hat]), wears(cy, 252, 300, [gown])]
  expect spares(show) == [(0, 1, 0), (0, 2, 0)]
}

test "a receiver puts on last what comes free latest" {
  show = [wears(ann, 0, 100, [gown]), wears(bo, 0, 248, [hat]), wears(cy, 253, 300, [gown, hat])]
  expect spares(show) == [(0, 2, 0), (1, 2, 0)]
}

test "two actors can swap garments" {
  show = [
    wears(ann, 0, 100, [coat]),
    wears(bo, 0, 100, [hat]),
    wears(ann, 130, 200, [hat]),
    wears(bo, 130, 200, [coat]),
  ]

  expect spares(show) == [(0, 2, 17), (1, 2, 25), (1, 3, 8), (0, 3, 0)]
}

// ## Against a rehearsal

type Few = Int where 0 <= it <= 2
type Moments = Int where 0 <= it <= 40
data Drawn { actor: Few, enters: Moments, extra_length: Few, wears: [Bool; 3] }
type DrawnShow = List<Drawn> where it.size <= 6

fn show_of(drawn: [Drawn], times: [(Few, Few); 3]) -> List<Appearance> {
  drawn.sorted_by(one => one.enters).map(one => {
    var garments = List<Garment>()
    for id, (take_off, put_on) in times {
      if one.wears[id] { garments.push(Garment { id, take_off, put_on }) }
    }

    wears(one.actor, one.enters, one.enters + 1 + one.extra_length, garments)
  })
}

test "if every change has time, nobody does two things at once or shares a garment" (
  drawn: DrawnShow,
  times: [(Few, Few); 3],
) {
  show = show_of(drawn, times)
  if changes(show).any(change => change.spare() < 0) { return }

  timetable = rehearse(show)
  for i, a in timetable {
    for b in timetable[..i] {
      is_one_actor = show[a.at].actor_id == show[b.at].actor_id
      if is_one_actor or a.garments.any(garment => b.garments.has(garment)) {
        expect a.to <= b.from or b.to <= a.from
      }
    }
  }
}

test "the changes are the rehearsal's, with the same time to spare" (
  drawn: DrawnShow,
  times: [(Few, Few); 3],
) {
  show = show_of(drawn, times)
  expect spares(show).sorted() == rehearsed_spares(show).sorted()
}

test "two handovers that are due together each allow for the other" {
  show = [wears(ann, 0, 100, [coat, hat]), wears(bo, 132, 200, [coat]), wears(cy, 132, 200, [hat])]
  expect spares(show) == [(0, 1, 0), (0, 2, 17)]
}
