// Works out every change of clothes in a production, and the time that each has and needs.
import ./rules

// A time from the top of the show, or a length of time. The limit is a week.
pub type Seconds = Int where 0 <= it <= 604_800

pub data Garment { id: Int, take_off: Seconds, put_on: Seconds }

// One actor in one scene, from their entrance to their exit, with all that they wear in it.
pub data Appearance {
  actor_id: Int,
  scene_id: Int,
  enters: Seconds,
  exits: Seconds,
  garments: List<Garment>,
} where enters < exits

// One actor changes their costume, or garments pass from one actor to another.
pub type Kind = costume_change | handover

// What has to happen between two appearances, which are given by their positions.
pub data Change {
  kind: Kind,
  from: Size,
  to: Size,
  take_off: List<Garment>,
  put_on: List<Garment>,
  available: Int,  // It's negative if the two overlap.
  needed: Int,
}

pub fn Change.spare(self) -> Int { @available - @needed }

// Returns the changes, in the order of the appearances that they lead to.
pub fn changes(appearances: [Appearance]) -> List<Change> {
  require every i in 1..appearances.size { appearances[i - 1].enters <= appearances[i].enters }
  claim every change in result { rules.is_accurate(appearances, change) }
  claim rules.has_no_repeats(result)
  claim every to in 0..appearances.size {
    every from in 0..to {
      if rules.is_change(appearances, from, to) { rules.lists(result, from, to) }
    }
  }

  origins = find_origins(appearances)
  destinations = find_destinations(appearances, origins)
  var found = List<Change>(), last_of_actor = Map<Int, Size>()
  for to, appearance in appearances {
    invariant every actor_id: Int, from: Size {
      (last_of_actor.get(actor_id) == some(from))
        == rules.is_last_of_actor(appearances, actor_id, from, to)
    }

    invariant every change in found { change.to < to and rules.is_accurate(appearances, change) }

    // The changes that are added next all lead to `to`, so none repeats an earlier one.
    invariant rules.has_no_repeats(found)
    invariant every done in 0..to {
      every from in 0..done {
        if rules.is_change(appearances, from, done) { rules.lists(found, from, done) }
      }
    }

    if last_of_actor.get(appearance.actor_id) is some(from) {
      found.push(costume_change(appearances, origins[to], from, to))
    }

    last_of_actor[appearance.actor_id] = to
    found.extend(handovers(appearances, destinations, origins[to], to))
  }

  found
}

// Leads from each of one appearance's garments to the position of another that wears it.
type Links = Map<Garment, Size>

spec fn are_origins(appearances: [Appearance], to: Int, links: Links) -> Bool {
  every garment: Garment, from: Size {
    (links.get(garment) == some(from)) == rules.is_next_worn(appearances, garment, from, to)
  }
}

// Returns, for each appearance, where its garments were last worn.
fn find_origins(appearances: [Appearance]) -> List<Links> {
  claim result.size == appearances.size
  claim every to in 0..appearances.size { are_origins(appearances, to, result[to]) }

  var origins = List<Links>(), last_worn = Links()
  for at, appearance in appearances {
    invariant origins.size == at
    invariant every to in 0..at { are_origins(appearances, to, origins[to]) }
    invariant every garment: Garment, from: Size {
      (last_worn.get(garment) == some(from)) == rules.is_last_worn(appearances, garment, from, at)
    }

    origins.push(links_of(appearance.garments, last_worn))
    link_all(edit last_worn, appearance.garments, at)
  }

  origins
}

fn links_of(garments: [Garment], all: Links) -> Links {
  claim every garment: Garment {
    result.get(garment) == if garments.has(garment) { all.get(garment) } else { none }
  }

  var links = Links()
  for done, garment in garments {
    invariant every any_garment: Garment {
      links.get(any_garment)
        == if garments[..done].has(any_garment) { all.get(any_garment) } else { none }
    }

    if all.get(garment) is some(at) { links[garment] = at }
  }

  links
}

fn link_all(edit links: Links, garments: [Garment], at: Size) {
  claim every garment: Garment {
    links.get(garment) == if garments.has(garment) { some(at) } else { (old links).get(garment) }
  }

  for garment in garments { links[garment] = at }
}

spec fn are_destinations(appearances: [Appearance], from: Int, links: Links) -> Bool {
  every garment: Garment, to: Size {
    (links.get(garment) == some(to)) == rules.is_next_worn(appearances, garment, from, to)
  }
}

// Returns, for each appearance, where its garments are next worn.
fn find_destinations(appearances: [Appearance], origins: [Links]) -> List<Links> {
  proved require origins.size == appearances.size
  proved require every to in 0..appearances.size { are_origins(appearances, to, origins[to]) }
  claim result.size == appearances.size
  claim every from in 0..appearances.size { are_destinations(appearances, from, result[from]) }

  var destinations = List.filled(appearances.size, Links())
  for to, links in origins {
    invariant destinations.size == appearances.size
    invariant every from in 0..appearances.size {
      every garment: Garment, next: Size {
        (destinations[from].get(garment) == some(next))
          == (next < to and rules.is_next_worn(appearances, garment, from, next))
      }
    }

    for garment, from in links {
      invariant destinations.size == appearances.size
      invariant every at in 0..appearances.size {
        every worn: Garment, next: Size {
          (destinations[at].get(worn) == some(next))
            == ((next < to or (next == to and not _rest.has(worn)))
              and rules.is_next_worn(appearances, worn, at, next))
        }
      }

      destinations[from][garment] = to
    }
  }

  destinations
}

// An actor's change from one of their scenes to their next. A garment that's in both stays on,
// unless someone else wears it in between.
fn costume_change(appearances: [Appearance], origins: Links, from: Size, to: Size) -> Change {
  proved require from < to < appearances.size and are_origins(appearances, to, origins)
  proved require rules.is_last_of_actor(appearances, appearances[to].actor_id, from, to)
  claim result.from == from and result.to == to and result.kind == :costume_change
  claim rules.is_accurate(appearances, result)

  (before, after) = (appearances[from].garments[..], appearances[to].garments[..])
  take_off = before.filter(garment => origins.get(garment) != some(from))
  put_on = after.filter(garment => origins.get(garment) != some(from))
  proof filter_same(
    before,
    garment => origins.get(garment) != some(from),
    garment => not rules.stays_on(appearances, garment, from, to),
  )
  proof filter_same(
    after,
    garment => origins.get(garment) != some(from),
    garment => not rules.stays_on(appearances, garment, from, to),
  )
  needed = time_to_take_off(take_off) + time_to_put_on(put_on)
  available = appearances[to].enters - appearances[from].exits
  Change { kind: :costume_change, from, to, take_off, put_on, available, needed }
}

// Returns a handover from each other actor's appearance that `to` gets garments from.
fn handovers(
  appearances: [Appearance],
  destinations: [Links],
  origins: Links,
  to: Size,
) -> List<Change> {
  proved require to < appearances.size and are_origins(appearances, to, origins)
  proved require destinations.size == appearances.size
  proved require every from in 0..to { are_destinations(appearances, from, destinations[from]) }
  claim every change in result {
    change.to == to and change.kind == :handover and rules.is_accurate(appearances, change)
  }

  claim rules.has_no_repeats(result)
  claim every from in 0..to {
    if appearances[from].actor_id != appearances[to].actor_id
        and rules.is_change(appearances, from, to) {
      rules.lists(result, from, to)
    }
  }

  var found = List<Change>(), seen = Set<Size>()
  for done, garment in appearances[to].garments {
    invariant every earlier in appearances[to].garments[..done] {
      if origins.get(earlier) is some(from) { seen.has(from) }
    }

    invariant every change in found {
      change.to == to and change.kind == :handover and rules.is_accurate(appearances, change)
    }

    invariant rules.has_no_repeats(found) and every change in found { seen.has(change.from) }
    invariant every from in seen {
      if from < to and appearances[from].actor_id != appearances[to].actor_id {
        rules.lists(found, from, to)
      }
    }

    from = origins.get(garment) else continue
    if seen.has(from) { continue }
    seen.add(from)
    if appearances[from].actor_id != appearances[to].actor_id {
      found.push(handover(appearances, destinations[from], origins, from, to))
    }
  }

  prove every from in 0..to {
    if not seen.has(from) { rules.passing(appearances, from, to).size == 0 }
  }

  found
}

// Garments come off one actor and go on another, one at a time. If either actor has other handovers
// to make, those may hold this one up. The giver takes off first what's needed soonest, and the
// receiver puts on last what comes free latest. Their other garments can wait or are on already.
fn handover(
  appearances: [Appearance],
  destinations: Links,
  origins: Links,
  from: Size,
  to: Size,
) -> Change {
  proved require from < to < appearances.size and are_origins(appearances, to, origins)
  proved require are_destinations(appearances, from, destinations)
  proved require appearances[from].actor_id != appearances[to].actor_id
  proved require rules.is_change(appearances, from, to)
  claim result.from == from and result.to == to and result.kind == :handover
  claim rules.is_accurate(appearances, result)

  giver = appearances[from]
  receiver = appearances[to]
  passed = receiver.garments.filter(garment => origins.get(garment) == some(from))
  proof filter_same(
    receiver.garments,
    garment => origins.get(garment) == some(from),
    garment => rules.is_next_worn(appearances, garment, from, to),
  )
  comes_off_first = giver.garments.filter(garment => {
    is_wanted_by(appearances, destinations, garment, giver.actor_id, receiver.enters)
  })

  goes_on_last = receiver.garments.filter(garment => {
    is_held_until(appearances, origins, garment, receiver.actor_id, giver.exits)
  })

  proof filter_same(
    giver.garments,
    garment => is_wanted_by(appearances, destinations, garment, giver.actor_id, receiver.enters),
    garment => rules.is_wanted_by(appearances, garment, from, receiver.enters),
  )
  proof filter_same(
    receiver.garments,
    garment => is_held_until(appearances, origins, garment, receiver.actor_id, giver.exits),
    garment => rules.is_held_until(appearances, garment, to, giver.exits),
  )
  Change {
    kind: :handover,
    from,
    to,
    take_off: passed,
    put_on: passed,
    available: receiver.enters - giver.exits,
    needed: time_to_take_off(comes_off_first) + time_to_put_on(goes_on_last),
  }
}

fn is_wanted_by(
  appearances: [Appearance],
  destinations: Links,
  garment: Garment,
  giver_id: Int,
  time: Seconds,
) -> Bool {
  next = destinations.get(garment) else return false
  appearances[next].actor_id != giver_id and appearances[next].enters <= time
}

fn is_held_until(
  appearances: [Appearance],
  origins: Links,
  garment: Garment,
  receiver_id: Int,
  time: Seconds,
) -> Bool {
  last = origins.get(garment) else return false
  appearances[last].actor_id != receiver_id and appearances[last].exits >= time
}

fn time_to_take_off(garments: [Garment]) -> Int { garments.sum(garment => garment.take_off) }
fn time_to_put_on(garments: [Garment]) -> Int { garments.sum(garment => garment.put_on) }
