import server/scenarios { anonymous }
import ./harness { admin, hire, new_show, with_server }

with scenarios

test "a cue is listed with its times, follows its scene, and is replaced whole" {
  with_server(() => {
    show = new_show()
    (ball, ann) = (show.add_scene("Ball", 100, 300), show.add_actor("Ann"))
    expect show.cue([(ball, ann, 10, 20)]).status() == 204
    expect show.get("cues").body
      == `{"items":[{"scene_id":1,"actor_id":1,"enters_late_seconds":10,"exits_early_seconds":20,"enters":110,"exits":280}]}`

    expect show.patch("scenes/{ball}", `{"starts":1000,"ends":1500}`).status() == 204
    expect show.cue_times() == [(ball, ann, 1_010, 1_480)]

    only_early = `{"set_cues":[{"scene_id":1,"actor_id":1,"exits_early_seconds":5}]}`
    expect show.patch("assignments", only_early).status() == 204
    expect show.cue_times() == [(ball, ann, 1_000, 1_495)]
  })
}

test "cues are cleared before any are set, and clearing one twice is harmless" {
  with_server(() => {
    show = new_show()
    (ball, ann, bo) = (show.add_scene("Ball", 0, 300), show.add_actor("Ann"), show.add_actor("Bo"))
    expect show.cue([(ball, ann, 1, 1), (ball, bo, 2, 2)]).status() == 204
    for _ in 0..2 {
      reply = show.cue([(ball, ann, 0, 0)], clear: [(ball, ann), (ball, bo), (ball, bo)])
      expect reply.status() == 204 and show.cue_times() == [(ball, ann, 0, 300)]
    }
  })
}

test "cues are paged by scene id and then actor id, and can be filtered" {
  with_server(() => {
    (show, other) = (new_show(), new_show())
    (duel, ball) = (show.add_scene("Duel", 400, 600), show.add_scene("Ball", 0, 300))
    (ann, bo) = (show.add_actor("Ann"), show.add_actor("Bo"))
    expect other.cue([(other.add_scene("Ghost", 0, 9), ann, 0, 0)]).status() == 204
    expect show.cue([(ball, ann, 0, 0), (duel, bo, 0, 0), (duel, ann, 9, 0)]).status() == 204

    all = [(duel, ann, 409, 600), (duel, bo, 400, 600), (ball, ann, 0, 300)]
    expect show.cue_times("?limit=2") == all[..2]
    next = show.get("cues?limit=2").text_at("next")
    expect show.cue_times("?after={next}") == all[2..]
    expect show.cue_times("?scene_id={duel}") == all[..2]
    expect show.cue_times("?actor_id={ann}") == [all[0], all[2]]
    expect show.cue_times("?scene_id={ball}&actor_id={bo}").is_empty()
  })
}

test "a cue goes with its scene, but outlasts its assignments and garments" {
  with_server(() => {
    show = new_show()
    (ball, duel) = (show.add_scene("Ball", 0, 300), show.add_scene("Duel", 600, 900))
    (coat, ann) = (show.add_garment("Coat", 10, 20), show.add_actor("Ann"))
    expect show.assign([(ball, ann, coat), (duel, ann, coat)]).status() == 204
    expect show.cue([(ball, ann, 1, 2), (duel, ann, 3, 4)]).status() == 204
    expect show.assign([], remove: [(ball, ann, coat)]).status() == 204
    expect show.delete("garments/{coat}").status() == 204
    expect show.cue_times() == [(ball, ann, 1, 298), (duel, ann, 603, 896)]
    expect show.delete("scenes/{ball}").status() == 204
    expect show.cue_times() == [(duel, ann, 603, 896)]
  })
}

test "a bad number, a repeat or an unknown id refuses the whole request" {
  with_server(() => {
    (show, other) = (new_show(), new_show())
    (ball, ghost) = (show.add_scene("Ball", 0, 300), other.add_scene("Ghost", 0, 300))
    (coat, ann) = (show.add_garment("Coat", 10, 20), show.add_actor("Ann"))
    for field in ["enters_late_seconds", "exits_early_seconds"] {
      for number in ["-1", "604801", "1.5", "null", `"1"`] {
        body = "\{\"set_cues\":[\{\"scene_id\":1,\"actor_id\":1,\"{field}\":{number}}]}"
        expect show.patch("assignments", body).status() == 400
      }
    }

    good = (ball, ann, 1, 1)
    add = [(ball, ann, coat)]
    expect show.cue([good, good], add: add).status() == 400
    for (scene, actor) in [(ghost, ann), (99, ann), (ball, 99)] {
      expect show.cue([good, (scene, actor, 0, 0)], add: add).status() == 404
      expect show.cue([good], clear: [(scene, actor)], add: add).status() == 404
    }

    expect show.cue([good], add: [(ball, ann, 99)]).status() == 404
    expect show.cue_times().is_empty() and other.cue_times().is_empty()
    expect show.assignments().is_empty()
  })
}

test "all staff list cues, and nobody else" {
  with_server(() => {
    show = new_show()
    for role in ["fitter", "supervisor"] {
      expect hire(role, role).client.get(show.path("cues")).status() == 200
    }

    expect admin().get(show.path("cues")).status() == 403
    expect anonymous().get(show.path("cues")).status() == 401
    expect show.designer.get("/productions/99/cues").status() == 404
  })
}
