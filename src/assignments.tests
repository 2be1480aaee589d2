import error
import keys
import server/scenarios
import server/test_db
import ./harness {
  Cast, ball_id, cue, duel_id, fake_keys, gown_id, hire, new_show, readme_plan, run_server,
  with_server,
}

with scenarios

test "assignments are added, listed and removed, and doing either twice is harmless" {
  with_server(() => {
    show = new_show()
    (ball, ann, bo) = (show.add_scene("Ball", 0, 300), show.add_actor("Ann"), show.add_actor("Bo"))
    (coat, hat) = (show.add_garment("Coat", 10, 20), show.add_garment("Hat", 2, 3))
    for _ in 0..2 {
      expect show.assign([(ball, ann, coat), (ball, bo, hat), (ball, bo, hat)]).status() == 204
    }

    expect show.assignments() == [(ball, ann, coat), (ball, bo, hat)]
    expect show.assignments("?actor_id={bo}") == [(ball, bo, hat)]
    expect show.assignments("?scene_id={ball}&garment_id={coat}") == [(ball, ann, coat)]

    for _ in 0..2 {
      expect show.assign([(ball, ann, hat)], remove: [(ball, bo, hat)]).status() == 204
    }

    expect show.assignments() == [(ball, ann, coat), (ball, ann, hat)]
  })
}

test "cutting a scene or a garment removes its assignments" {
  with_server(() => {
    show = new_show()
    (ball, duel) = (show.add_scene("Ball", 0, 300), show.add_scene("Duel", 600, 900))
    (coat, hat) = (show.add_garment("Coat", 10, 20), show.add_garment("Hat", 2, 3))
    ann = show.add_actor("Ann")
    expect show.assign([(ball, ann, coat), (duel, ann, coat), (duel, ann, hat)]).status() == 204
    expect show.delete("scenes/{ball}").status() == 204
    expect show.delete("garments/{hat}").status() == 204
    expect show.assignments() == [(duel, ann, coat)]
  })
}

test "only a designer assigns, and only the production's own scenes and garments" {
  with_server(() => {
    (show, other) = (new_show(), new_show())
    (ball, coat) = (show.add_scene("Ball", 0, 300), show.add_garment("Coat", 10, 20))
    (duel, hat) = (other.add_scene("Duel", 0, 300), other.add_garment("Hat", 2, 3))
    ann = show.add_actor("Ann")
    for bad in [(duel, ann, coat), (ball, ann, hat), (ball, 99, coat)] {
      expect show.assign([(ball, ann, coat), bad]).status() == 404
    }

    for role in ["fitter", "supervisor"] {
      expect hire(role, role).patch(show.path("assignments"), `{}`).status() == 403
    }

    expect show.assignments().is_empty()
  })
}

test "the database itself keeps a garment off two people at once"
    with Keys, keys.KeyChecks = fake_keys() {
  run_server(() => {
    show = new_show()
    (ball, duel) = (show.add_scene("Ball", 0, 300), show.add_scene("Duel", 300, 600))
    (ann, bo, pin) = (show.add_actor("Ann"), show.add_actor("Bo"), show.add_garment("Pin", 0, 0))
    expect show.assign([(ball, ann, pin), (duel, bo, pin)]).status() == 204
    with db.Pool = db.new_pool(), db.Db = test_db.of_scene() {
      expect db.execute("update scene set ends = 301 where id = {ball}") fails error.Error {
        cause: :duplicate("worn_once_at_a_time"),
        ..,
      }
    }
  })
}

test "the database's own check goes by cues as they're set and cleared"
    with Keys, keys.KeyChecks = fake_keys() {
  run_server(() => {
    show = new_show()
    (ball, duel) = (show.add_scene("Ball", 0, 300), show.add_scene("Duel", 300, 600))
    (ann, bo, pin) = (show.add_actor("Ann"), show.add_actor("Bo"), show.add_garment("Pin", 0, 0))
    expect show.assign([(ball, ann, pin), (duel, bo, pin)]).status() == 204
    expect show.cue([cue(ball, ann, early: 10), cue(duel, bo, late: 5)]).status() == 204
    expect show.patch("scenes/{ball}", `{"ends":315}`).status() == 204
    expect show.patch("scenes/{ball}", `{"ends":305}`).status() == 204
    expect show.cue([], clear: [(ball, ann)]).status() == 204
    with db.Pool = db.new_pool(), db.Db = test_db.of_scene() {
      expect db.execute("update scene set ends = 306 where id = {ball}") fails error.Error {
        cause: :duplicate("worn_once_at_a_time"),
        ..,
      }
    }
  })
}

test "a 404 names the first unknown assignment, or else the first unknown cue" {
  with_server(() => {
    show = readme_plan().show
    unknown = [cue(1, 1), cue(8, 1), cue(1, 9)]
    expect show.cue(unknown).text_at("error") == "scene 8 or actor 1 wasn't found"
    expect show.cue(unknown, clear: [(2, 7)]).text_at("error") == "scene 2 or actor 7 wasn't found"
    expect show.cue(unknown, add: [(1, 1, 1), (1, 1, 6), (5, 1, 1)]).text_at("error")
      == "scene 1, actor 1 or garment 6 wasn't found"
    expect show.assign([(5, 1, 1)], remove: [(1, 4, 1)]).text_at("error")
      == "scene 1, actor 4 or garment 1 wasn't found"
  })
}

// Returns each assignment's garment, and how late and early its copy of its cue is.
fn copies_of_cues() -> List<Text?> {
  rows = test_db.rows("""
    select concat_ws(' ', garment_id, enters_late_seconds, exits_early_seconds)
    from assignment order by garment_id
    """)
  rows.map(row => row[0])
}

test "an assignment has a copy of its cue, whichever is saved first"
    with Keys, keys.KeyChecks = fake_keys() {
  run_server(() => {
    Cast { show, ann, .. } = readme_plan()
    (hat, pin) = (show.add_garment("Hat", 0, 0), show.add_garment("Pin", 0, 0))
    worn_gown = (ball_id, ann, gown_id)
    added_hat = (ball_id, ann, hat)
    expect show.cue([cue(ball_id, ann, 5, 7)], add: [worn_gown, added_hat, added_hat]).status()
      == 204
    expect copies_of_cues() == [some("1 5 7"), some("2 0 0"), some("3 5 7")]

    expect show.assign([(ball_id, ann, pin), worn_gown], remove: [worn_gown]).status() == 204
    expect copies_of_cues() == [some("1 5 7"), some("2 0 0"), some("3 5 7"), some("4 5 7")]

    expect show.cue([cue(duel_id, ann, late: 9)], clear: [(ball_id, ann)]).status() == 204
    expect copies_of_cues() == [some("1 0 0"), some("2 9 0"), some("3 0 0"), some("4 0 0")]
  })
}
