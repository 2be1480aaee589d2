import keys
import server/scenarios
import server/test_db
import ./harness { cue, fake_keys, hire, new_show, run_server, with_server }

with scenarios

test "assignments are added, listed and removed, and doing either twice is harmless" {
  with_server(() => {
    show = new_show()
    (ball, ann, bo) = (show.add_scene("Ball", 0, 300), show.add_actor("Ann"), show.add_actor("Bo"))
    (coat, hat) = (show.add_garment("Coat", 10, 20), show.add_garment("Hat", 2, 3))
    for _ in 0..2 {
      expect show.assign([(ball, ann, coat), (ball, bo, hat), (ball, bo, hat)]).status() == 204
    }

    expect show.assignments() == [(ball, ann, coat), (ball, bo, hat)]
    expect show.assignments("?actor_id={bo}") == [(ball, bo, hat)]
    expect show.assignments("?scene_id={ball}&garment_id={coat}") == [(ball, ann, coat)]

    for _ in 0..2 {
      expect show.assign([(ball, ann, hat)], remove: [(ball, bo, hat)]).status() == 204
    }

    expect show.assignments() == [(ball, ann, coat), (ball, ann, hat)]
  })
}

test "cutting a scene or a garment removes its assignments" {
  with_server(() => {
    show = new_show()
    (ball, duel) = (show.add_scene("Ball", 0, 300), show.add_scene("Duel", 600, 900))
    (coat, hat) = (show.add_garment("Coat", 10, 20), show.add_garment("Hat", 2, 3))
    ann = show.add_actor("Ann")
    expect show.assign([(ball, ann, coat), (duel, ann, coat), (duel, ann, hat)]).status() == 204
    expect show.delete("scenes/{ball}").status() == 204
    expect show.delete("garments/{hat}").status() == 204
    expect show.assignments() == [(duel, ann, coat)]
  })
}

test "only a designer assigns, and only the production's own scenes and garments" {
  with_server(() => {
    (show, other) = (new_show(), new_show())
    (ball, coat) = (show.add_scene("Ball", 0, 300), show.add_garment("Coat", 10, 20))
    (duel, hat) = (other.add_scene("Duel", 0, 300), other.add_garment("Hat", 2, 3))
    ann = show.add_actor("Ann")
    for bad in [(duel, ann, coat), (ball, ann, hat), (ball, 99, coat)] {
      expect show.assign([(ball, ann, coat), bad]).status() == 404
    }

    for role in ["fitter", "supervisor"] {
      expect hire(role, role).patch(show.path("assignments"), `{}`).status() == 403
    }

    expect show.assignments().is_empty()
  })
}

test "the database itself keeps a garment off two people at once"
    with Keys, keys.KeyChecks = fake_keys() {
  run_server(() => {
    show = new_show()
    (ball, duel) = (show.add_scene("Ball", 0, 300), show.add_scene("Duel", 300, 600))
    (ann, bo, pin) = (show.add_actor("Ann"), show.add_actor("Bo"), show.add_garment("Pin", 0, 0))
    expect show.assign([(ball, ann, pin), (duel, bo, pin)]).status() == 204
    with db.Pool = db.new_pool(), db.Db = test_db.of_scene() {
      expect db.execute("update scene set ends = 301 where id = {ball}") fails error.Error {
        cause: :duplicate("worn_once_at_a_time"),
        ..,
      }
    }
  })
}

test "the database's own check goes by cues as they're set and cleared"
    with Keys, keys.KeyChecks = fake_keys() {
  run_server(() => {
    show = new_show()
    (ball, duel) = (show.add_scene("Ball", 0, 300), show.add_scene("Duel", 300, 600))
    (ann, bo, pin) = (show.add_actor("Ann"), show.add_actor("Bo"), show.add_garment("Pin", 0, 0))
    expect show.assign([(ball, ann, pin), (duel, bo, pin)]).status() == 204
    expect show.cue([cue(ball, ann, early: 10), cue(duel, bo, late: 5)]).status() == 204
    expect show.patch("scenes/{ball}", `{"ends":315}`).status() == 204
    expect show.patch("scenes/{ball}", `{"ends":305}`).status() == 204
    expect show.cue([], clear: [(ball, ann)]).status() == 204
    with db.Pool = db.new_pool(), db.Db = test_db.of_scene() {
      expect db.execute("update scene set ends = 306 where id = {ball}") fails error.Error {
        cause: :duplicate("worn_once_at_a_time"),
        ..,
      }
    }
  })
}
