// The report of a production's quick changes. The whole department reads it, so it has nothing that
// only an actor's fitters may see.
import error
import json { Json }
import sql { Row }
import xxh
import server/db { Tx }
import server/http
import ./access { Member, View }
import ./plan
import ./routes
import ./rules
import ./timing { Appearance, Change, Garment, Kind, Seconds }

pub fn add_routes(edit router: http.Router<Text>) {
  routes.add_read(edit router, "GET /productions/:production/quick-changes", list_quick_changes)
}

// A page is measured in names, since a change may have 1 garment or 200. Only an unusually large
// production has a second page.
const names_per_page = 40_000

// Where a page starts. An edit can move changes from one page to another, so a report's `next` also
// has a checksum of the changes before that, as in "5000.8127".
data Bookmark { position: Size = 0, checksum: u64? = none }

Bookmark is Shown {
  fn text(self) -> Text {
    if @checksum is some(checksum) { "{@position}.{checksum}" } else { "{@position}" }
  }
}

Bookmark is FromText {
  misfit = "must be the value of next from an earlier page"
  fn read(text: Str) -> Bookmark? {
    (front, back) = text.cut('.')
    position = try Size.of(try front.to_int())
    digits = back else return Bookmark { position }
    Bookmark { position, checksum: try digits.to_u64() }
  }
}

data Wanted is http.Query { max_spare_seconds: Seconds = 300, after: Bookmark = Bookmark {} }

data Named is Row { id: Int, name: Text }
data Scene is Row { id: Int, name: Text, starts: Seconds, ends: Seconds }

// The two ends of a change. The fitter is the actor's responsible one, if they have any.
data Exit { scene: Scene, actor: Named, fitter: Named?, exits: Seconds }
data Entrance { scene: Scene, actor: Named, fitter: Named?, enters: Seconds }
Exit is Json { writes_null = true }
Entrance is Json { writes_null = true }

data QuickChange {
  kind: Kind,
  from: Exit,
  to: Entrance,
  take_off: List<Named>,
  put_on: List<Named>,
  available_seconds: Int,
  needed_seconds: Int,
  spare_seconds: Int,
}

data Report is Json { items: List<QuickChange>, next: Bookmark? }

fn list_quick_changes(member: Member, edit tx: Tx, production: Int, wanted: Wanted) -> Report {
  claim before plan.appearances_of(shown) { last plan.load returned parts and shown == parts }
  claim if succeeds {
    last plan.appearances_of returned appearances and any find_quick(_, _) returned quick {
      rules.are_the_quick_changes(appearances, quick, wanted.max_spare_seconds)
        and is_page_of(appearances, quick, wanted.after.position, result)
    }
  }

  view = access.view_production(edit tx, member, production)
  appearances = plan.appearances_of(plan.load(edit tx, view))
  quick = find_quick(appearances, wanted.max_spare_seconds)
  check_bookmark(appearances, quick, wanted.after)
  names = load_names(edit tx, member, view)
  names.report(appearances, quick, wanted.after.position, names_per_page)
}

// The report shows the changes from `after` on, with none skipped. If it stops before the end, it
// has shown at least one, and says where to go on.
spec fn is_page_of(appearances: [Appearance], quick: [Change], after: Int, report: Report) -> Bool {
  start = min(after, quick.size)
  end = start + report.items.size
  0 <= start <= end <= quick.size
    and (every i, item in report.items { shows(appearances, quick[start + i], item) })
    and if report.next is some(next) {
      start < end < quick.size and next.position == end
    } else {
      end == quick.size
    }
}

spec fn shows(appearances: [Appearance], change: Change, item: QuickChange) -> Bool {
  from = appearances.get(change.from) else return false
  to = appearances.get(change.to) else return false
  item.kind == change.kind
    and (item.from.scene.id, item.from.actor.id) == (from.scene_id, from.actor_id)
    and (item.to.scene.id, item.to.actor.id) == (to.scene_id, to.actor_id)
    and (item.from.exits, item.to.enters) == (from.exits, to.enters)
    and item.take_off.map(garment => garment.id) == change.take_off.map(garment => garment.id)
    and item.put_on.map(garment => garment.id) == change.put_on.map(garment => garment.id)
    and item.available_seconds == change.available
    and item.needed_seconds == change.needed
    and item.spare_seconds == change.available - change.needed
}

fn find_quick(appearances: [Appearance], max_spare: Seconds) -> List<Change> {
  claim rules.are_the_quick_changes(appearances, result, max_spare)

  timing.changes(appearances)
    .filter(change => is_quick(change, max_spare))
    .sorted_by(change => appearances[change.from].exits)
}

fn Names.report(
  self,
  appearances: [Appearance],
  quick: [Change],
  after: Size,
  limit: Int,
) -> Report {
  require limit > 0
  claim is_page_of(appearances, quick, after, result)

  rest = quick.last_items(max(quick.size - after, 0))
  page = first_page(rest, limit)
  Report {
    items: page.map(change => @describe(change, appearances)),
    next: if rest.size > page.size {
      bookmark_at(appearances, quick, after + page.size)
    } else {
      none
    },
  }
}

fn bookmark_at(appearances: [Appearance], quick: [Change], position: Size) -> Bookmark {
  var hash = xxh.Xxh64.new()
  for change in quick.first_items(position) {
    (from, to) = (appearances[change.from], appearances[change.to])
    numbers = [
      from.scene_id,
      from.actor_id,
      to.scene_id,
      to.actor_id,
      change.available,
      change.needed,
    ]
    for number in numbers { hash.add(u64.wrap(number).le_bytes()) }
  }

  Bookmark { position, checksum: hash.digest() }
}

// Fails unless the earlier pages would still list the same changes, with the same times.
fn check_bookmark(appearances: [Appearance], quick: [Change], given: Bookmark) {
  if given.checksum is not none and given != bookmark_at(appearances, quick, given.position) {
    fail error.conflict("the earlier pages have changed, so start again", code: "report_changed")
  }
}

// An actor who stays in the same costume has nothing to change.
fn is_quick(change: Change, max_spare: Seconds) -> Bool {
  change.spare() <= max_spare and not (change.take_off.is_empty() and change.put_on.is_empty())
}

// Returns changes from the front until they have `limit` names. Besides its garments, each names a
// scene, an actor and a fitter at both ends.
fn first_page(changes: [Change], limit: Int) -> [Change] {
  claim result.is_prefix_of(changes)
  claim if limit > 0 and not changes.is_empty() { not result.is_empty() }

  var names = 0
  for at, change in changes {
    if names >= limit { return changes[..at] }
    names += 6 + change.take_off.size + change.put_on.size
  }

  changes
}

// Each is by id, but `fitters` is by the actor's.
type Names {
  scenes: Map<Int, Scene>,
  garments: Map<Int, Named>,
  actors: Map<Int, Named>,
  fitters: Map<Int, Named>,
}
  claim every id, scene in @scenes { scene.id == id }
  claim every id, garment in @garments { garment.id == id }
  claim every id, actor in @actors { actor.id == id }

data Responsible is Row { actor_id: Int, fitter: Named }

fn load_names(edit tx: Tx, member: Member, view: View) -> Names {
  (assignments, cues) = (access.assignments(view), access.cues(view))
  scenes = tx.all<Scene>("""
    select id, name, starts, ends from {access.scenes(view)}
    where id in (select assignment.scene_id from {assignments} union select cue.scene_id from {cues})
    """)
  garments = tx.all<Named>("""
    select id, name from {access.garments(view)}
    where id in (select assignment.garment_id from {assignments})
    """)
  actors = tx.all<Named>("""
    select id, name from {access.actors(member)}
    where id in (select assignment.actor_id from {assignments})
    """)
  fitters = tx.all<Responsible>("""
    select actor_id, account.id, account.name
    from {access.actor_fitters(member)} join {access.colleagues(member)} on account.id = fitter_id
    where position = 0 and actor_id in (select assignment.actor_id from {assignments})
    """)

  Names {
    scenes: Map.of(scenes, scene => (scene.id, scene)),
    garments: Map.of(garments, garment => (garment.id, garment)),
    actors: Map.of(actors, actor => (actor.id, actor)),
    fitters: Map.of(fitters, one => (one.actor_id, one.fitter)),
  }
}

fn Names.describe(self, change: Change, appearances: [Appearance]) -> QuickChange {
  claim shows(appearances, change, result)

  QuickChange {
    kind: change.kind,
    from: @exit(appearances[change.from]),
    to: @entrance(appearances[change.to]),
    take_off: change.take_off.map(garment => @garment(garment)),
    put_on: change.put_on.map(garment => @garment(garment)),
    available_seconds: change.available,
    needed_seconds: change.needed,
    spare_seconds: change.spare(),
  }
}

fn Names.exit(self, appearance: Appearance) -> Exit {
  Appearance { scene_id, actor_id, exits, .. } = appearance
  Exit { scene: @scene(scene_id), actor: @actor(actor_id), fitter: @fitters.get(actor_id), exits }
}

fn Names.entrance(self, appearance: Appearance) -> Entrance {
  Appearance { scene_id, actor_id, enters, .. } = appearance
  Entrance {
    scene: @scene(scene_id),
    actor: @actor(actor_id),
    fitter: @fitters.get(actor_id),
    enters,
  }
}

fn Names.scene(self, id: Int) -> Scene {
  @scenes.get(id) else panic("an appearance's scene exists")
}

fn Names.actor(self, id: Int) -> Named {
  @actors.get(id) else panic("an appearance's actor exists")
}

fn Names.garment(self, garment: Garment) -> Named {
  @garments.get(garment.id) else panic("an assignment's garment exists")
}
