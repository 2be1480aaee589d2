// Tests of the whole server, which find its routes by themselves, including any that are added.
import json
import server/access_test { Customer }
import server/request_search
import server/scenarios { Reply, TestClient, anonymous }
import server/test_db
import server/two_worlds
import ./harness { Cast, Show, admin, assign_fitters, cue, measure, new_cast, with_server }

with scenarios

// Ann changes out of a coat, which passes to Bo.
fn stage_quick_changes(show: Show, ann: Int, bo: Int) {
  (ball, duel) = (show.add_scene("Ball", 0, 300), show.add_scene("Duel", 330, 600))
  (coat, hat) = (show.add_garment("Coat", 10, 20), show.add_garment("Hat", 2, 3))
  expect show.assign([(ball, ann, coat), (duel, ann, hat), (duel, bo, coat)]).status() == 204
  expect show.cue([cue(ball, ann, late: 5), cue(duel, bo, early: 5)]).status() == 204
}

test "no reply to anyone else depends on an actor's measurements or notes" {
  set_time_limit(5m)
  two_worlds.run(with_server, worlds => {
    Cast { show, dee, sue, fay, gil, fay_id, gil_id, ann } = new_cast()
    bo = show.add_fitted_actor("Bo", sue, gil_id)
    stage_quick_changes(show, ann, bo)

    // Gil used to be Ann's fitter.
    expect assign_fitters(sue, ann, [gil_id, fay_id]).status() == 204
    expect assign_fitters(sue, ann, [fay_id]).status() == 204

    _ = worlds.secretly_either(
      owner: fay,
      outsiders: [gil, dee, sue, admin(), anonymous()],
      () => measure_and_note(fay, ann, "waist", 713),
      () => measure_and_note(fay, ann, "chest", 1_040),
    )

    expect show.patch("scenes/2", `{"starts":329}`).status() == 409
    expect show.assign([(1, bo, 1)]).status() == 409
  })
}

test "nobody else can tell whether an actor has measurements or notes, or how many" {
  set_time_limit(5m)
  two_worlds.run(with_server, worlds => {
    Cast { show, dee, sue, fay, gil, gil_id, ann, .. } = new_cast()
    bo = show.add_fitted_actor("Bo", sue, gil_id)
    stage_quick_changes(show, ann, bo)

    // Ann has three of each in one world, and none in the other.
    _ = worlds.secretly(owner: fay, outsiders: [gil, dee, sue, admin(), anonymous()], () => {
      for name in ["hip", "neck"] { expect measure_and_note(fay, ann, name, 802).status() == 201 }
      measure_and_note(fay, ann, "waist", 713)
    })

    // Bo's rows share their tables with Ann's, and his notes are about the same coat.
    for name in ["waist", "chest"] { expect measure_and_note(gil, bo, name, 900).status() == 201 }
    worlds.also_get([
      "/actors/{bo}/notes?limit=1",
      "/actors/{bo}/measurements?limit=1",
      show.path("garments/1/notes"),
      show.path("garments/1/notes?limit=1"),
    ])
  })
}

// Saves a measurement, and a note about the coat that quotes it.
fn measure_and_note(fitter: TestClient, actor: Int, name: Str, millimeters: Int) -> Reply {
  expect measure(fitter, actor, name, millimeters).status() == 204
  note = json.object().put("garment_id", 1).put("text", "Let out the {name} to {millimeters} mm")
  fitter.post("/actors/{actor}/notes", note.finish())
}

// The department shares everything else, so this only says what each role may not do.
fn set_up_department(_name: Str) -> Customer {
  Cast { show, dee, sue, fay, gil_id, ann, .. } = new_cast()
  bo = show.add_fitted_actor("Bo", sue, gil_id)
  stage_quick_changes(show, ann, bo)
  expect measure_and_note(fay, ann, "natural-waist", 713).status() == 201
  for list in ["/actors", show.path("scenes"), show.path("garments"), show.path("cues")] {
    next = dee.get("{list}?limit=1").text_at("next")
    expect dee.get("{list}?after={next}").status() == 200
  }

  Customer {
    people: [dee, sue, fay, admin()],
    never_changes: [
      ([sue, fay, admin()], "select * from production"),
      ([sue, fay, admin()], "select * from scene"),
      ([sue, fay, admin()], "select * from garment"),
      ([sue, fay, admin()], "select * from assignment"),
      ([sue, fay, admin()], "select * from cue"),
      ([fay, admin()], "select * from actor"),
      ([dee, fay, admin()], "select * from actor_fitter"),
      ([dee, sue, fay], "select id, name, role, token_hash::text from account"),
      ([dee, sue, admin()], "select * from measurement"),
      ([dee, sue, admin()], "select id, text from fitting_note"),
    ],
    never_sees: [
      ([dee, sue, admin()], "select name from measurement"),
      ([dee, sue, admin()], "select text from fitting_note"),
    ],
  }
}

test "no route lets a role do another's work" {
  set_time_limit(5m)
  access_test.run(with_server, set_up_department, [:shared("/*")], read_rows: test_db.rows)
}

test "no request panics or gets a 500" (seed: request_search.Seed) {
  set_time_limit(5m)
  request_search.run(with_server, seed, set_up_department)
}
