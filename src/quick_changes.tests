import server/scenarios
import ./harness { Cast, assign_fitters, cue, new_cast, with_server }

with scenarios

test "the report gives a change's garments, time to spare and responsible fitter" {
  with_server(() => {
    Cast { show, sue, fay, fay_id, gil_id, ann, .. } = new_cast()
    (ball, duel) = (show.add_scene("Ball", 0, 300), show.add_scene("Duel", 400, 600))
    (gown, coat) = (show.add_garment("Gown", 60, 90), show.add_garment("Coat", 10, 20))
    wig = show.add_garment("Wig", 200, 200)
    worn = [(ball, ann, gown), (ball, ann, wig), (duel, ann, coat), (duel, ann, wig)]
    expect show.assign(worn).status() == 204

    who = `"actor":{"id":1,"name":"Ann"},"fitter":{"id":3,"name":"Fay"}`
    expect show.get("quick-changes").body
      == [
        `{"items":[{"kind":"costume_change"`,
        `"from":{"scene":{"id":1,"name":"Ball","starts":0,"ends":300}`,
        who,
        `"exits":300}`,
        `"to":{"scene":{"id":2,"name":"Duel","starts":400,"ends":600}`,
        who,
        `"enters":400}`,
        `"take_off":[{"id":1,"name":"Gown"}],"put_on":[{"id":2,"name":"Coat"}]`,
        `"available_seconds":100,"needed_seconds":80,"spare_seconds":20}]}`,
      ].join(",")

    expect assign_fitters(sue, ann, [gil_id, fay_id]).status() == 204
    expect fay.get(show.path("quick-changes")).text_at("items.0.to.fitter.name") == "Gil"
    expect assign_fitters(sue, ann, []).status() == 204
    expect sue.get(show.path("quick-changes")).json_at("items.0.to.fitter") == "null"
    expect sue.get("/productions/99/quick-changes").status() == 404
  })
}

test "a handover names both actors and both fitters" {
  with_server(() => {
    Cast { show, sue, gil_id, ann, .. } = new_cast()
    bo = show.add_fitted_actor("Bo", sue, gil_id)
    (ball, duel) = (show.add_scene("Ball", 0, 300), show.add_scene("Duel", 335, 600))
    coat = show.add_garment("Coat", 10, 20)
    expect show.assign([(ball, ann, coat), (duel, bo, coat)]).status() == 204

    report = show.get("quick-changes")
    expect report.int_at("items.size") == 1 and report.int_at("items.0.spare_seconds") == 5
    fields = [
      "kind", "put_on.0.name", "from.actor.name", "from.fitter.name", "to.actor.name",
      "to.fitter.name",
    ]
    expect fields.map(field => report.text_at("items.0.{field}"))
      == ["handover", "Coat", "Ann", "Fay", "Bo", "Gil"]
  })
}

test "the report is in running order, without leisurely changes or costumes that stay on" {
  with_server(() => {
    Cast { show, sue, gil_id, ann, .. } = new_cast()
    bo = show.add_fitted_actor("Bo", sue, gil_id)
    scenes =
      [0, 100, 200, 1_100].map(starts => show.add_scene("From {starts}", starts, starts + 100))
    (gown, coat) = (show.add_garment("Gown", 0, 700), show.add_garment("Coat", 0, 0))
    (hat, cap) = (show.add_garment("Hat", 0, 0), show.add_garment("Cap", 0, 0))
    expect show.assign([(scenes[0], ann, coat), (scenes[3], ann, gown)]).status() == 204
    expect show.assign([(scenes[0], bo, hat), (scenes[1], bo, hat), (scenes[2], bo, cap)]).status()
      == 204

    expect show.spares() == [300, 0]
    expect show.spares("?max_spare_seconds=299") == [0]
    expect show.spares("?after=1") == [0] and show.spares("?after=3").is_empty()
    expect show.patch("garments/{gown}", `{"put_on_seconds":699}`).status() == 204
    expect show.spares() == [0]
  })
}

test "a page ends once it has enough names" {
  hat = Garment { id: 1, take_off: 0, put_on: 0 }
  change = Change {
    kind: :handover,
    from: 0,
    to: 1,
    take_off: [hat],
    put_on: [hat],
    available: 0,
    needed: 0,
  }

  three = List.filled(3, change)
  expect [1, 8, 9, 16, 17, 99].map(limit => first_page(three, limit).size) == [1, 1, 2, 2, 3, 3]
}

// In each of four scenes, Ann and Bo swap hats. That makes 12 changes, which tie in fours.
fn swapping_hats() -> List<Appearance> {
  List.filled_by(8, i => {
    (scene_id, actor_id) = (i / 2, i % 2)
    hat = Garment { id: (scene_id + actor_id) % 2, take_off: 1, put_on: 1 }
    Appearance {
      actor_id,
      scene_id,
      enters: 10 * scene_id,
      exits: 10 * scene_id + 5,
      garments: [hat],
    }
  })
}

fn blank_names() -> Names {
  named = Map.of([0, 1], id => (id, Named { id, name: "" }))
  scenes = Map.of([0, 1, 2, 3], id => (id, Scene { id, name: "", starts: 0, ends: 1 }))
  Names { scenes, garments: named, actors: named, fitters: named }
}

test "pages of any size, put together, are the whole report" {
  (show, names, limit) = (swapping_hats(), blank_names(), each(1..100))
  quick = find_quick(show, 300)
  var items = List<QuickChange>(), after = Bookmark {}
  loop {
    check_bookmark(show, quick, after)
    page = names.report(show, quick, after.position, limit)
    items.extend(page.items)
    next = page.next else break
    after = Bookmark.read("{next}") else panic("a bookmark can be read back")
  }

  expect items.size == 12 and items == names.report(show, quick, 0, names_per_page).items
}

test "a bookmark is refused just if an edit has altered the changes before it" {
  show = swapping_hats()
  after = bookmark_at(show, find_quick(show, 300), 4)
  without_last_scene = show[..6]
  check_bookmark(without_last_scene, find_quick(without_last_scene, 300), after)

  var slower = copy show
  slower[0].exits += 1
  edited = each(copy show[2..], slower, [])
  expect check_bookmark(edited, find_quick(edited, 300), after) fails error.Error {
    status: 409,
    ..,
  }
}

expect ["", "-1", "x", "4.", "4.x", "4.5.6"].all(text => Bookmark.read(text) is none)

test "a scene in which an actor only has a cue is at one end of their changes" {
  with_server(() => {
    Cast { show, sue, gil_id, ann, .. } = new_cast()
    bo = show.add_fitted_actor("Bo", sue, gil_id)
    (ball, ghost) = (show.add_scene("Ball", 0, 300), show.add_scene("Ghost", 300, 400))
    (duel, hat) = (show.add_scene("Duel", 400, 600), show.add_garment("Hat", 10, 20))
    cued = [cue(ghost, ann, late: 15, early: 20), cue(ball, bo), cue(duel, bo)]
    expect show.cue(cued, add: [(ball, ann, hat), (duel, ann, hat)]).status() == 204

    report = show.get("quick-changes")
    expect show.spares() == [5, 0]
    expect report.json_at("items.0.to")
      == `{"scene":{"id":2,"name":"Ghost","starts":300,"ends":400},"actor":{"id":1,"name":"Ann"},"fitter":{"id":3,"name":"Fay"},"enters":315}`
    expect report.int_at("items.1.from.exits") == 380
  })
}
