// Works out every change of clothes in a production, and the time that each has and needs.

// A time from the top of the show, or a length of time. The limit is a week.
pub type Seconds = Int where 0 <= it <= 604_800

pub data Garment { id: Int, take_off: Seconds, put_on: Seconds }

// One actor in one scene, with all that they wear in it.
pub data Appearance {
  actor_id: Int,
  scene_id: Int,
  starts: Seconds,
  ends: Seconds,
  garments: List<Garment>,
} where starts < ends

// What has to happen between two appearances, which are given by their positions.
pub data Change {
  from: Size,
  to: Size,
  take_off: List<Garment>,
  put_on: List<Garment>,
  available: Int,  // It's negative if the two scenes overlap.
  needed: Int,
}

pub fn Change.spare(self) -> Int { @available - @needed }

// Returns the changes, in the order of the appearances that they lead to.
pub fn changes(appearances: [Appearance]) -> List<Change> {
  require every i in 1..appearances.size { appearances[i - 1].starts <= appearances[i].starts }

  origins = find_origins(appearances)
  var found = List<Change>(), last_of_actor = Map<Int, Size>()
  for to, appearance in appearances {
    if last_of_actor.get(appearance.actor_id) is some(from) {
      found.push(costume_change(appearances, origins[to], from, to))
    }

    last_of_actor[appearance.actor_id] = to
  }

  found
}

// Leads from each of one appearance's garments to the position of another that wears it.
type Links = Map<Garment, Size>

// Returns, for each appearance, where its garments were last worn.
fn find_origins(appearances: [Appearance]) -> List<Links> {
  var origins = List<Links>(), last_worn = Links()
  for at, appearance in appearances {
    var links = Links()
    for garment in appearance.garments {
      if last_worn.get(garment) is some(from) { links[garment] = from }
    }

    for garment in appearance.garments { last_worn[garment] = at }
    origins.push(links)
  }

  origins
}

// An actor's change from one of their scenes to their next. A garment that's in both stays on,
// unless someone else wears it in between.
fn costume_change(appearances: [Appearance], origins: Links, from: Size, to: Size) -> Change {
  take_off = appearances[from].garments.filter(garment => origins.get(garment) != some(from))
  put_on = appearances[to].garments.filter(garment => origins.get(garment) != some(from))
  needed = take_off.sum(garment => garment.take_off) + put_on.sum(garment => garment.put_on)
  available = appearances[to].starts - appearances[from].ends
  Change { from, to, take_off, put_on, available, needed }
}
