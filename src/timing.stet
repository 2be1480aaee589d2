// Works out every change of clothes in a production, and the time that each has and needs.

// A time from the top of the show, or a length of time. The limit is a week.
pub type Seconds = Int where 0 <= it <= 604_800

pub data Garment { id: Int, take_off: Seconds, put_on: Seconds }

// One actor in one scene, with all that they wear in it.
pub data Appearance {
  actor_id: Int,
  scene_id: Int,
  starts: Seconds,
  ends: Seconds,
  garments: List<Garment>,
} where starts < ends

// One actor changes their costume, or garments pass from one actor to another.
pub type Kind = costume_change | handover

// What has to happen between two appearances, which are given by their positions.
pub data Change {
  kind: Kind,
  from: Size,
  to: Size,
  take_off: List<Garment>,
  put_on: List<Garment>,
  available: Int,  // It's negative if the two scenes overlap.
  needed: Int,
}

pub fn Change.spare(self) -> Int { @available - @needed }

// Returns the changes, in the order of the appearances that they lead to.
pub fn changes(appearances: [Appearance]) -> List<Change> {
  require every i in 1..appearances.size { appearances[i - 1].starts <= appearances[i].starts }

  origins = find_origins(appearances)
  destinations = find_destinations(origins)
  var found = List<Change>(), last_of_actor = Map<Int, Size>()
  for to, appearance in appearances {
    if last_of_actor.get(appearance.actor_id) is some(from) {
      found.push(costume_change(appearances, origins[to], from, to))
    }

    last_of_actor[appearance.actor_id] = to
    for from in Set.of(origins[to].values()) {
      if appearances[from].actor_id != appearance.actor_id {
        found.push(handover(appearances, destinations[from], origins[to], from, to))
      }
    }
  }

  found
}

// Leads from each of one appearance's garments to the position of another that wears it.
type Links = Map<Garment, Size>

// Returns, for each appearance, where its garments were last worn.
fn find_origins(appearances: [Appearance]) -> List<Links> {
  var origins = List<Links>(), last_worn = Links()
  for at, appearance in appearances {
    var links = Links()
    for garment in appearance.garments {
      if last_worn.get(garment) is some(from) { links[garment] = from }
    }

    for garment in appearance.garments { last_worn[garment] = at }
    origins.push(links)
  }

  origins
}

// Returns, for each appearance, where its garments are next worn.
fn find_destinations(origins: [Links]) -> List<Links> {
  var destinations = List.filled(origins.size, Links())
  for to, links in origins {
    for garment, from in links { destinations[from][garment] = to }
  }

  destinations
}

// An actor's change from one of their scenes to their next. A garment that's in both stays on,
// unless someone else wears it in between.
fn costume_change(appearances: [Appearance], origins: Links, from: Size, to: Size) -> Change {
  take_off = appearances[from].garments.filter(garment => origins.get(garment) != some(from))
  put_on = appearances[to].garments.filter(garment => origins.get(garment) != some(from))
  needed = time_to_take_off(take_off) + time_to_put_on(put_on)
  available = appearances[to].starts - appearances[from].ends
  Change { kind: :costume_change, from, to, take_off, put_on, available, needed }
}

// Garments come off one actor and go on another, one at a time. If either actor has other handovers
// to make, those may hold this one up. The giver takes off first what's needed soonest, and the
// receiver puts on last what comes free latest. Their other garments can wait or are on already.
fn handover(
  appearances: [Appearance],
  destinations: Links,
  origins: Links,
  from: Size,
  to: Size,
) -> Change {
  giver = appearances[from]
  receiver = appearances[to]
  passed = receiver.garments.filter(garment => origins.get(garment) == some(from))
  comes_off_first = giver.garments.filter(garment => {
    next = destinations.get(garment) else return false
    other = appearances[next]
    next != to and other.actor_id != giver.actor_id and other.starts <= receiver.starts
  })

  goes_on_last = receiver.garments.filter(garment => {
    previous = origins.get(garment) else return false
    other = appearances[previous]
    previous != from and other.actor_id != receiver.actor_id and other.ends >= giver.ends
  })

  delay = time_to_take_off(comes_off_first) + time_to_put_on(goes_on_last)
  Change {
    kind: :handover,
    from,
    to,
    take_off: passed,
    put_on: passed,
    available: receiver.starts - giver.ends,
    needed: time_to_take_off(passed) + time_to_put_on(passed) + delay,
  }
}

fn time_to_take_off(garments: [Garment]) -> Int { garments.sum(garment => garment.take_off) }
fn time_to_put_on(garments: [Garment]) -> Int { garments.sum(garment => garment.put_on) }
