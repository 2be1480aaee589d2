import json
import keys
import server/scenarios { anonymous }
import ./harness {
  Cast, Show, admin, ball_id, coat_id, conflict_code, cue, duel_id, fake_keys, hire, new_show,
  on_stage, readme_plan, run_after, with_server,
}

with scenarios

test "a cue is listed with its times, follows its scene, and is replaced whole" {
  with_server(() => {
    show = new_show()
    (ball, ann) = (show.add_scene("Ball", 100, 300), show.add_actor("Ann"))
    expect show.cue([cue(ball, ann, late: 10, early: 20)]).status() == 204
    expect show.get("cues").body
      == `{"items":[{"scene_id":1,"actor_id":1,"enters_late_seconds":10,"exits_early_seconds":20,"enters":110,"exits":280}]}`

    expect show.patch("scenes/{ball}", `{"starts":1000,"ends":1500}`).status() == 204
    expect show.cue_times() == [on_stage(ball, ann, 1_010, 1_480)]

    only_early = `{"set_cues":[{"scene_id":1,"actor_id":1,"exits_early_seconds":5}]}`
    expect show.patch("assignments", only_early).status() == 204
    expect show.cue_times() == [on_stage(ball, ann, 1_000, 1_495)]
  })
}

test "cues are cleared before any are set, and clearing one twice is harmless" {
  with_server(() => {
    show = new_show()
    (ball, ann, bo) = (show.add_scene("Ball", 0, 300), show.add_actor("Ann"), show.add_actor("Bo"))
    expect show.cue([cue(ball, ann, late: 1, early: 1), cue(ball, bo, late: 2, early: 2)]).status()
      == 204
    for _ in 0..2 {
      reply = show.cue([cue(ball, ann)], clear: [(ball, ann), (ball, bo), (ball, bo)])
      expect reply.status() == 204 and show.cue_times() == [on_stage(ball, ann, 0, 300)]
    }
  })
}

test "cues are paged by scene id and then actor id, and can be filtered" {
  with_server(() => {
    (show, other) = (new_show(), new_show())
    (duel, ball) = (show.add_scene("Duel", 400, 600), show.add_scene("Ball", 0, 300))
    (ann, bo) = (show.add_actor("Ann"), show.add_actor("Bo"))
    expect other.cue([cue(other.add_scene("Ghost", 0, 9), ann)]).status() == 204
    expect show.cue([cue(ball, ann), cue(duel, bo), cue(duel, ann, late: 9)]).status() == 204

    all = [on_stage(duel, ann, 409, 600), on_stage(duel, bo, 400, 600), on_stage(ball, ann, 0, 300)]
    expect show.cue_times("?limit=2") == all[..2]
    next = show.get("cues?limit=2").text_at("next")
    expect show.cue_times("?after={next}") == all[2..]
    expect show.cue_times("?scene_id={duel}") == all[..2]
    expect show.cue_times("?actor_id={ann}") == [all[0], all[2]]
    expect show.cue_times("?scene_id={ball}&actor_id={bo}").is_empty()
  })
}

test "a cue goes with its scene, but outlasts its assignments and garments" {
  with_server(() => {
    show = new_show()
    (ball, duel) = (show.add_scene("Ball", 0, 300), show.add_scene("Duel", 600, 900))
    (coat, ann) = (show.add_garment("Coat", 10, 20), show.add_actor("Ann"))
    expect show.assign([(ball, ann, coat), (duel, ann, coat)]).status() == 204
    expect show.cue([cue(ball, ann, late: 1, early: 2), cue(duel, ann, late: 3, early: 4)]).status()
      == 204
    expect show.assign([], remove: [(ball, ann, coat)]).status() == 204
    expect show.delete("garments/{coat}").status() == 204
    expect show.cue_times() == [on_stage(ball, ann, 1, 298), on_stage(duel, ann, 603, 896)]
    expect show.delete("scenes/{ball}").status() == 204
    expect show.cue_times() == [on_stage(duel, ann, 603, 896)]
  })
}

test "a bad number, a repeat or an unknown id refuses the whole request" {
  with_server(() => {
    (show, other) = (new_show(), new_show())
    (ball, ghost) = (show.add_scene("Ball", 0, 300), other.add_scene("Ghost", 0, 300))
    (coat, ann) = (show.add_garment("Coat", 10, 20), show.add_actor("Ann"))
    for field in ["enters_late_seconds", "exits_early_seconds"] {
      for number in ["-1", "604801", "1.5", "null", `"1"`] {
        body = "\{\"set_cues\":[\{\"scene_id\":1,\"actor_id\":1,\"{field}\":{number}}]}"
        expect show.patch("assignments", body).status() == 400
      }
    }

    good = cue(ball, ann, late: 1, early: 1)
    add = [(ball, ann, coat)]
    expect show.cue([good, good], add: add).status() == 400
    for (scene, actor) in [(ghost, ann), (99, ann), (ball, 99)] {
      expect show.cue([good, cue(scene, actor)], add: add).status() == 404
      expect show.cue([good], clear: [(scene, actor)], add: add).status() == 404
    }

    expect show.cue([good], add: [(ball, ann, 99)]).status() == 404
    expect show.cue_times().is_empty() and other.cue_times().is_empty()
    expect show.assignments().is_empty()
  })
}

test "all staff list cues, and nobody else" {
  with_server(() => {
    show = new_show()
    for role in ["fitter", "supervisor"] {
      expect hire(role, role).get(show.path("cues")).status() == 200
    }

    expect admin().get(show.path("cues")).status() == 403
    expect anonymous().get(show.path("cues")).status() == 401
    expect show.caller.get("/productions/99/cues").status() == 404
  })
}

// Returns each of the report's changes as (actor who enters, exits, enters, available, needed).
fn changes(show: Show) -> List<(Int, Int, Int, Int, Int)> {
  report = json.parse(show.get("quick-changes").body)
  report.at("items").items().map(item => {
    (from, to) = (item.at("from"), item.at("to"))
    (available, needed) = (item.at("available_seconds").int(), item.at("needed_seconds").int())
    (
      to.at("actor").at("id").int(),
      from.at("exits").int(),
      to.at("enters").int(),
      available,
      needed,
    )
  })
}

test "a production that was stored before there were cues is timed as it was, and can have them"
    with Keys, keys.KeyChecks = fake_keys() {
  old_rows: Sql = """
    insert into production (name) values ('Hamlet');
    insert into scene (production_id, name, starts, ends)
    values (1, 'Ball', 0, 300), (1, 'Duel', 330, 600);
    insert into garment (production_id, name, take_off_seconds, put_on_seconds)
    values (1, 'Coat', 10, 20);
    insert into assignment values (1, 1, 1, 1, 0, 300), (1, 2, 2, 1, 330, 600)
    """
  run_after(:create_cue, old_rows, () => {
    show = Show { id: 1, caller: hire("Dee", "designer") }
    expect changes(show) == [(2, 300, 330, 30, 30)] and show.cue_times().is_empty()
    expect conflict_code(show.patch("scenes/2", `{"starts":329}`)) == "handover_too_quick"
    expect show.cue([cue(1, 1, early: 100)]).status() == 204
    expect show.patch("scenes/2", `{"starts":230}`).status() == 204
    expect changes(show) == [(2, 200, 230, 30, 30)]
  })
}

test "the cases that cues were asked for with, which go on from the example in README.md" {
  with_server(() => {
    Cast { show, sue, fay, gil_id, ann, .. } = readme_plan()
    (ball, duel, coat, bo) = (ball_id, duel_id, coat_id, show.add_fitted_actor("Bo", sue, gil_id))

    // Leaving early and coming on late make time for a change.
    expect conflict_code(show.patch("scenes/{duel}", `{"starts":300}`)) == "change_too_quick"
    expect show.cue([cue(ball, ann, early: 70), cue(duel, ann, late: 15)]).status() == 204
    expect show.patch("scenes/{duel}", `{"starts":300}`).status() == 204
    expect changes(show) == [(ann, 230, 315, 85, 80)] and show.spares() == [5]
    expect show.get("quick-changes").text_at("items.0.kind") == "costume_change"
    expect show.get("quick-changes").int_at("items.0.from.scene.ends") == 300

    // Only the result of a request is checked.
    expect conflict_code(show.cue([], clear: [(duel, ann)])) == "change_too_quick"
    expect show.cue_times() == [on_stage(ball, ann, 0, 230), on_stage(duel, ann, 315, 600)]
    expect show.cue([cue(ball, ann, early: 80)], clear: [(duel, ann)]).status() == 204
    expect changes(show) == [(ann, 220, 300, 80, 80)]

    // A cue follows its scene, so long as it leaves time on stage.
    expect conflict_code(show.patch("scenes/{ball}", `{"ends":80}`)) == "no_time_on_stage"
    expect conflict_code(show.cue([cue(duel, ann, late: 200, early: 100)])) == "no_time_on_stage"
    expect show.patch("scenes/{ball}", `{"ends":290}`).status() == 204
    expect show.cue_times() == [on_stage(ball, ann, 0, 210)] and show.spares() == [10]

    // A garment passes between actors within a scene.
    (ann_leaves, lent) = ([cue(duel, ann, early: 260)][..], [(duel, bo, coat)])
    expect conflict_code(show.cue(ann_leaves + [cue(duel, bo, late: 39)], add: lent))
      == "garment_on_two_actors"
    expect conflict_code(show.cue(ann_leaves + [cue(duel, bo, late: 69)], add: lent))
      == "handover_too_quick"
    expect show.cue(ann_leaves + [cue(duel, bo, late: 70)], add: lent).status() == 204
    expect changes(show) == [(ann, 210, 300, 90, 80), (bo, 340, 370, 30, 30)]
    fields = ["kind", "put_on.0.name", "from.actor.name", "from.scene.name", "to.scene.name"]
    expect fields.map(field => show.get("quick-changes").text_at("items.1.{field}"))
      == ["handover", "Coat", "Ann", "Duel", "Duel"]

    // An actor is in two scenes that overlap, and first in the one that starts later.
    (ghost, cloak) = (show.add_scene("Ghost", 310, 345), show.add_garment("Cloak", 5, 5))
    expect show.assign([(ghost, bo, cloak)]).status() == 204
    so_far = changes(show)
    expect so_far == [(ann, 210, 300, 90, 80), (bo, 340, 370, 30, 30), (bo, 345, 370, 25, 25)]
    expect conflict_code(show.cue([cue(ghost, ann)])) == "actor_in_two_scenes"

    // A cue puts an actor on stage with no garment.
    (cy, hat) = (show.add_actor("Cy"), show.add_garment("Hat", 10, 20))
    hats = [(ball, cy, hat), (duel, cy, hat)]
    expect show.cue([cue(duel, cy, late: 65)], add: hats).status() == 204
      and changes(show) == so_far
    bare = json.object().put("scene_id", ghost).put("actor_id", cy).finish()
    expect show.patch("assignments", "\{\"set_cues\":[{bare}]}").status() == 204
    expect changes(show).filter(change => change.0 == cy)
      == [(cy, 290, 310, 20, 10), (cy, 345, 365, 20, 20)]
    expect conflict_code(show.patch("garments/{hat}", `{"put_on_seconds":21}`))
      == "change_too_quick"

    // Cues go with a scene, and stay without their assignments.
    expect show.delete("scenes/{ghost}").status() == 204
    expect show.assign([], remove: hats).status() == 204
    fays = show.called_by(fay)
    four = [
      on_stage(ball, ann, 0, 210),
      on_stage(duel, ann, 300, 340),
      on_stage(duel, bo, 370, 600),
      on_stage(duel, cy, 365, 600),
    ]
    expect fays.cue_times() == four and fays.cue_times("?actor_id={ann}") == four[..2]

    // None of these changes anything.
    expect show.cue([cue(duel, cy, late: -1)]).status() == 400
    expect show.cue([cue(duel, cy, late: 1), cue(duel, cy, late: 2)]).status() == 400
    expect show.cue([cue(duel, 99)]).status() == 404
    expect show.called_by(sue).cue([cue(duel, cy, late: 1)]).status() == 403
    expect show.cue([], clear: [(ball, bo)]).status() == 204
    expect fays.cue_times() == four
  })
}
