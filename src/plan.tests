import json
import tasks
import server/scenarios
import ./harness {
  Cue, OnStage, Show, conflict_code, cue, hire, new_show, on_stage, open_connections, with_server,
}
import ./rehearsal

with scenarios

// The duel starts 30 s after the ball ends, which is just enough to hand the coat over.
data Stage { show: Show, ball: Int, duel: Int, ann: Int, bo: Int, coat: Int, hat: Int }

fn set_stage() -> Stage {
  show = new_show()
  Stage {
    ball: show.add_scene("Ball", 0, 300),
    duel: show.add_scene("Duel", 330, 600),
    ann: show.add_actor("Ann"),
    bo: show.add_actor("Bo"),
    coat: show.add_garment("Coat", 10, 20),
    hat: show.add_garment("Hat", 5, 20),
    show,
  }
}

test "an assignment is refused if the actor has no time to change" {
  with_server(() => {
    Stage { show, ball, duel, ann, coat, hat, .. } = set_stage()
    cape = show.add_garment("Cape", 1, 1)
    expect show.assign([(ball, ann, coat), (duel, ann, hat)]).status() == 204

    refused = show.assign([(duel, ann, cape)])
    expect conflict_code(refused) == "change_too_quick"
    expect refused.text_at("error")
      == "actor 1 needs 31 s to change between scenes 1 and 2, and would have 30 s"
    expect show.assignments() == [(ball, ann, coat), (duel, ann, hat)]
  })
}

test "an assignment is refused if garments have no time to pass between actors" {
  with_server(() => {
    Stage { show, ball, duel, ann, bo, coat, hat } = set_stage()
    expect show.assign([(ball, ann, coat), (ball, ann, hat), (duel, bo, coat)]).status() == 204

    refused = show.assign([(duel, bo, hat)])
    expect conflict_code(refused) == "handover_too_quick"
    expect refused.contains("needs 55 s, and would have 30 s")
  })
}

test "an edit to a scene or a garment is refused if it takes away a second that's needed" {
  with_server(() => {
    Stage { show, ball, duel, ann, bo, coat, hat } = set_stage()
    next = each((duel, ann, hat), (duel, bo, coat))
    expect show.assign([(ball, ann, coat), next]).status() == 204

    before = (show.get("scenes").body, show.get("garments").body)
    expect show.patch("scenes/{ball}", `{"ends":301}`).status() == 409
    expect show.patch("scenes/{duel}", `{"name":"Brawl","starts":329}`).status() == 409
    expect show.patch("garments/{coat}", `{"take_off_seconds":11}`).status() == 409
    expect show.patch("garments/{next.2}", `{"put_on_seconds":21}`).status() == 409
    expect (show.get("scenes").body, show.get("garments").body) == before

    expect show.patch("scenes/{duel}", `{"starts":331}`).status() == 204
    expect show.patch("scenes/{ball}", `{"ends":301}`).status() == 204
  })
}

test "nobody shares a garment, or is in two scenes, at once" {
  with_server(() => {
    Stage { show, ball, duel, ann, bo, coat, hat } = set_stage()
    expect show.assign([(ball, ann, coat), (duel, bo, coat)]).status() == 204
    expect conflict_code(show.assign([(ball, bo, coat)])) == "garment_on_two_actors"
    expect conflict_code(show.patch("scenes/{duel}", `{"starts":299}`)) == "garment_on_two_actors"

    aside = show.add_scene("Aside", 100, 200)
    expect conflict_code(show.assign([(aside, ann, hat)])) == "actor_in_two_scenes"
    expect show.assign([(aside, bo, hat)]).status() == 204
  })
}

test "a garment that's worn through a gap is added and removed for both scenes together" {
  with_server(() => {
    Stage { show, ball, duel, ann, coat, .. } = set_stage()
    gown = show.add_garment("Gown", 60, 90)
    expect show.assign([(ball, ann, coat), (duel, ann, coat)]).status() == 204
    expect show.assign([(ball, ann, gown)]).status() == 409
    expect show.assign([(ball, ann, gown), (duel, ann, gown)]).status() == 204
    expect show.assign([], remove: [(duel, ann, gown)]).status() == 409
    expect show.assign([], remove: [(ball, ann, gown), (duel, ann, gown)]).status() == 204
  })
}

test "lending a garment is refused if it leaves the lender no time for the rest of their change" {
  with_server(() => {
    Stage { show, ann, bo, coat, .. } = set_stage()
    (first, aside, last) = (
      show.add_scene("First", 0, 10),
      show.add_scene("Aside", 40, 50),
      show.add_scene("Last", 80, 90),
    )
    gown = show.add_garment("Gown", 0, 41)
    expect show.assign([(first, ann, coat), (last, ann, coat), (last, ann, gown)]).status() == 204

    // Both handovers have their time, but Ann would need 71 s of her 70.
    expect conflict_code(show.assign([(aside, bo, coat)])) == "change_too_quick"
    expect show.patch("garments/{gown}", `{"put_on_seconds":40}`).status() == 204
    expect show.assign([(aside, bo, coat)]).status() == 204
  })
}

test "no edit to a cue or a scene leaves an actor under a second on stage" {
  with_server(() => {
    Stage { show, ball, duel, ann, bo, coat, .. } = set_stage()
    worn = if each(true, false) { [(ball, bo, coat)][..] } else { [] }
    expect show.cue([cue(ball, bo, late: 200, early: 99)], add: worn).status() == 204

    for refused in [
      show.cue([cue(ball, bo, late: 200, early: 100)]),
      show.cue([cue(ball, bo, late: 604_800, early: 604_800)]),
      show.patch("scenes/{ball}", `{"starts":1}`),
      show.patch("scenes/{ball}", `{"ends":50}`),
      // This would also leave Ann no time to change.
      show.cue([cue(ball, bo, late: 300)], add: [
        (ball, ann, show.add_garment("Gown", 99, 0)),
        (duel, ann, coat),
      ]),
    ] {
      expect conflict_code(refused) == "no_time_on_stage"
      expect refused.text_at("error") == "actor 2 would have no time on stage in scene 1"
    }

    expect show.cue_times() == [on_stage(ball, bo, 200, 201)] and show.assignments() == worn
  })
}

fn costume_of(size: Size) -> Part {
  garments = List.filled_by(size, id => Garment { id, take_off: 0, put_on: 0 })
  times = Times { starts: 0, ends: 1, has_cue: false, late: 0, early: 0 }
  Part { actor_id: 1, scene_id: 1, times, garments }
}

test "a plan may reach its limits but not pass them" {
  full = List.filled(500, costume_of(100))
  check_size(full)
  expect check_size(full + [costume_of(1)]) fails error.Error { status: 409, .. }
  expect check_size([costume_of(101)]) fails error.Error { status: 409, .. }
}

test "a plan may reach its limit on cues but not pass it" {
  var cued = costume_of(0)
  cued.times.has_cue = true
  full = List.filled(50_000, cued) + [costume_of(1)]
  check_size(full)
  expect check_size(full + [cued]) fails error.Error { status: 409, .. }
}

// ## Designers who save at once

fn with_second_designer(show: Show) -> List<Show> {
  open_connections(show.caller)
  [copy show, show.called_by(hire("Dan", "designer"))]
}

test "when several designers give out one garment at once, only one does" {
  with_server(() => {
    Stage { show, ball, coat, .. } = set_stage()
    (desks, actors) =
      (with_second_designer(show), List.filled_by(6, i => show.add_actor("Actor {i}")))
    statuses = tasks.map_index(6, i => desks[i % 2].assign([(ball, actors[i], coat)]).status())
    expect statuses.sorted() == [204, 409, 409, 409, 409, 409]
    expect show.assignments() == [(ball, actors[statuses.find(204) else panic("one won")], coat)]
  })
}

// No constraint covers these, so they depend on the production's lock.
test "of several edits that each use the last spare second, only one is saved" {
  with_server(() => {
    Stage { show, ball, duel, ann, coat, hat, .. } = set_stage()
    dan = with_second_designer(show)[1].caller
    expect show.patch("scenes/{duel}", `{"starts":331}`).status() == 204
    expect show.assign([(ball, ann, coat), (duel, ann, hat)]).status() == 204

    edits = [
      show.caller.new_request("PATCH", show.path("scenes/{ball}"), `{"ends":301}`),
      dan.new_request("PATCH", show.path("scenes/{duel}"), `{"starts":330}`),
      show.caller.new_request("PATCH", show.path("garments/{coat}"), `{"take_off_seconds":11}`),
      dan.new_request("PATCH", show.path("garments/{hat}"), `{"put_on_seconds":21}`),
    ]

    statuses = simulate(only: [], () => tasks.map_index(4, i => edits[i].send().status()))
    expect statuses.sorted() == [204, 409, 409, 409]
  })
}

test "of several edits that each take an actor's last spare second on stage, only one is saved" {
  with_server(() => {
    Stage { show, ball, ann, .. } = set_stage()
    dan = with_second_designer(show)[1].caller
    expect show.cue([cue(ball, ann, late: 200, early: 98)]).status() == 204

    later = `{"set_cues":[{"scene_id":1,"actor_id":1,"enters_late_seconds":299}]}`
    edits = [
      show.caller.new_request("PATCH", show.path("scenes/{ball}"), `{"ends":299}`),
      dan.new_request("PATCH", show.path("scenes/{ball}"), `{"starts":1}`),
      dan.new_request("PATCH", show.path("assignments"), later),
    ]

    statuses = simulate(only: [], () => tasks.map_index(3, i => edits[i].send().status()))
    expect statuses.sorted() == [204, 409, 409]
    expect show.cue_times().map(one => one.exits - one.enters) == [1]
  })
}

test "when two designers move the two ends of a handover at once, only one does" {
  with_server(() => {
    Stage { show, ball, ann, bo, coat, .. } = set_stage()
    desks = with_second_designer(show)
    worn = [(ball, ann, coat), (ball, bo, coat)]
    expect show.cue([cue(ball, ann, early: 200), cue(ball, bo, late: 200)], add: worn).status()
      == 204

    // Together, these would have the coat on both from 140 to 160.
    edits = [cue(ball, ann, early: 140), cue(ball, bo, late: 140)]
    replies = simulate(only: [], () => tasks.map_index(2, i => desks[i].cue([edits[i]])))
    expect replies.map(reply => reply.status()).sorted() == [204, 409]
    expect replies.any(reply => reply.contains("garment_on_two_actors")) and show.spares() == [10]
  })
}

test "whatever fails, two clashing edits aren't both saved, and neither is half saved" {
  set_time_limit(5m)
  with_server(() => {
    Stage { show, ball, duel, ann, bo, coat, hat } = set_stage()
    desks = with_second_designer(show)
    edits = [[(ball, ann, coat), (ball, ann, hat)], [(duel, bo, coat), (duel, bo, hat)]]
    replies = simulate(() => tasks.map_index(2, i => desks[i].assign(edits[i])))

    saved = show.assignments()
    expect saved.is_empty() or edits.any(one => saved == one)
    for i, reply in replies {
      if reply.end is :status(204) { expect saved == edits[i] }
      if reply.end is :status(409) { expect saved == edits[1 - i] }
    }
  })
}

// ## Against a plain model
// It takes three actors for handovers to compete.

type OneOfThree = Int where 0 <= it <= 2
type Tick = Int where 0 <= it <= 12

type Action =
  | assign(scene: OneOfThree, actor: OneOfThree, garment: OneOfThree)
  | unassign(scene: OneOfThree, actor: OneOfThree, garment: OneOfThree)
  | recast(scene: OneOfThree, wearers: [OneOfThree; 3])
  | move_scene(scene: OneOfThree, starts: Tick)
  | retime(garment: OneOfThree, take_off: OneOfThree, put_on: OneOfThree)
  | resize_scene(scene: OneOfThree, extra_length: Tick)
  | set_cue(scene: OneOfThree, actor: OneOfThree, late: OneOfThree, early: OneOfThree)
  | clear_cue(scene: OneOfThree, actor: OneOfThree)
  | pass_within(scene: OneOfThree, giver: OneOfThree, garment: OneOfThree, gap: OneOfThree)

type Actions = List<Action> where it.size <= 20

// A row's id is one more than its position here.
data Model {
  starts: [Tick; 3] = [0, 4, 9],
  lengths: [Int; 3] = [2; 3],
  times: [(OneOfThree, OneOfThree); 3] = [(1, 1); 3],
  worn: List<harness.Worn> = [],
  cues: List<Cue> = [],
}

fn Model.clear_cue(edit self, scene_id: Int, actor_id: Int) {
  @cues.retain(one => (one.scene_id, one.actor_id) != (scene_id, actor_id))
}

fn Model.set_cue(edit self, new: Cue) {
  @clear_cue(new.scene_id, new.actor_id)
  @cues.push(new)
}

fn Model.cue_times(self) -> List<OnStage> {
  @cues.sorted_by(one => (one.scene_id, one.actor_id)).map(one => {
    (starts, length) = (@starts[one.scene_id - 1], @lengths[one.scene_id - 1])
    (enters, exits) = (starts + one.enters_late_seconds, starts + length - one.exits_early_seconds)
    on_stage(one.scene_id, one.actor_id, enters, exits)
  })
}

fn Model.appearances(self) -> List<Appearance> {
  var found = List<Appearance>()
  for scene, starts in @starts {
    for actor_id in 1..=3 {
      var garments = List<Garment>()
      for garment, (take_off, put_on) in @times {
        id = garment + 1
        if @worn.has((scene + 1, actor_id, id)) { garments.push(Garment { id, take_off, put_on }) }
      }

      cued = @cue_times().first_where(one => (one.scene_id, one.actor_id) == (scene + 1, actor_id))
      if garments.is_empty() and cued is none { continue }
      (enters, exits) =
        cued.map(one => (one.enters, one.exits)) else (Int(starts), starts + @lengths[scene])
      found.push(Appearance { actor_id, scene_id: scene + 1, enters, exits, garments })
    }
  }

  found.sorted_by(one => one.enters)
}

fn take_action(show: Show, edit model: Model, action: Action) -> scenarios.Reply {
  match action {
    :assign(scene, actor, garment) => {
      model.worn.push_unique((scene + 1, actor + 1, garment + 1))
      show.assign([(scene + 1, actor + 1, garment + 1)])
    }
    :unassign(scene, actor, garment) => {
      model.worn.retain(one => one != (scene + 1, actor + 1, garment + 1))
      show.assign([], remove: [(scene + 1, actor + 1, garment + 1)])
    }
    :recast(scene, wearers) => {
      removed = model.worn.filter(one => one.0 == scene + 1)
      added = List.filled_by(3, garment => (scene + 1, wearers[garment] + 1, garment + 1))
      model.worn = model.worn.filter(one => one.0 != scene + 1) + added
      show.assign(added, remove: removed)
    }
    :move_scene(scene, starts) => {
      model.starts[scene] = starts
      body = json.object().put("starts", starts).put("ends", starts + model.lengths[scene])
      show.patch("scenes/{scene + 1}", body.finish())
    }
    :retime(garment, take_off, put_on) => {
      model.times[garment] = (take_off, put_on)
      body = json.object().put("take_off_seconds", take_off).put("put_on_seconds", put_on)
      show.patch("garments/{garment + 1}", body.finish())
    }
    :resize_scene(scene, extra_length) => {
      model.lengths[scene] = 1 + extra_length
      body = json.object().put("ends", model.starts[scene] + model.lengths[scene])
      show.patch("scenes/{scene + 1}", body.finish())
    }
    :set_cue(scene, actor, late, early) => {
      model.set_cue(cue(scene + 1, actor + 1, late, early))
      show.cue([cue(scene + 1, actor + 1, late, early)])
    }
    :clear_cue(scene, actor) => {
      model.clear_cue(scene + 1, actor + 1)
      show.cue([], clear: [(scene + 1, actor + 1)])
    }
    :pass_within(scene, giver, garment, gap) => {
      // The giver is on for the scene's first second, and the next actor enters `gap` after that.
      (id, from, to) = (scene + 1, giver + 1, (giver + 1) % 3 + 1)
      cues = [cue(id, from, early: model.lengths[scene] - 1), cue(id, to, late: 1 + gap)]
      added: List<harness.Worn> = [(id, from, garment + 1), (id, to, garment + 1)]
      for one in cues { model.set_cue(one) }
      for one in added { model.worn.push_unique(one) }
      show.cue(cues, add: added)
    }
  }
}

// Returns the time to spare in each change that has something to take off or put on.
fn Model.reported_spares(self) -> List<Int> {
  cast = @appearances()
  rehearsal.rehearsed_spares(cast).filter_map(((from, to, spare)) => {
    (before, after) = (cast[from], cast[to])
    is_lent = cast[from + 1..to].any(other => other.garments.any(one => after.garments.has(one)))
    stays_dressed = before.actor_id == after.actor_id and before.garments == after.garments
    if stays_dressed and not is_lent { none } else { some(spare) }
  })
}

// Returns the status of each action's reply.
fn compare_with_model(actions: [Action]) -> List<Int> {
  show = new_show()
  var model = Model {}, statuses = List<Int>()
  for starts in model.starts { _ = show.add_scene("Scene", starts, starts + 2) }
  for (take_off, put_on) in model.times { _ = show.add_garment("Garment", take_off, put_on) }
  for name in ["Ann", "Bo", "Cy"] { _ = show.add_actor(name) }

  for action in actions {
    var edited = copy model
    reply = take_action(show, edit edited, action)
    status = reply.status()
    is_on_stage = edited.cue_times().all(one => one.enters < one.exits)
    expect reply.contains("no_time_on_stage") == not is_on_stage
    has_time =
      is_on_stage and rehearsal.rehearsed_spares(edited.appearances()).all(change => change.2 >= 0)
    expect status == if has_time { 204 } else { 409 }
    if has_time { model = edited }
    statuses.push(status)

    expect show.assignments() == model.worn.sorted()
    expect show.cue_times() == model.cue_times()
    expect show.spares().sorted() == model.reported_spares().sorted()
  }

  statuses
}

test "the server keeps just the edits that can be performed, and reports their changes" (
  actions: Actions,
) {
  set_time_limit(5m)
  with_server(() => _ = compare_with_model(actions))
}

test "one actor's handovers with two others wait for each other" {
  all_on_ann: [OneOfThree; 3] = [0, 0, 0]
  one_each: [OneOfThree; 3] = [0, 1, 2]
  (first, second) = each((all_on_ann, one_each), (one_each, all_on_ann))
  with_server(() => {
    // Each garment takes 2 s to pass, and 1 s more if it has to wait.
    actions: List<Action> = [
      :recast(0, first),
      :recast(1, second),
      :move_scene(1, 5),
      :recast(1, second),
      :move_scene(1, 4),
    ]
    expect compare_with_model(actions) == [204, 409, 204, 204, 409]
  })
}

test "a handover within a scene holds up one to another scene, by the actors' own times" {
  with_server(() => {
    actions: List<Action> = [
      :resize_scene(0, 7),
      :pass_within(0, 0, 0, 1),
      :pass_within(0, 0, 0, 2),  // Ann exits at 1, and Bo enters at 3.
      :assign(0, 0, 1),
      :assign(1, 2, 1),  // Cy enters at 4, and what he gets comes off Ann second.
      :move_scene(1, 3),
      :set_cue(1, 2, 1, 0),
      :move_scene(1, 3),
      :clear_cue(1, 2),
      :resize_scene(0, 6),
    ]
    expect compare_with_model(actions) == [204, 409, 204, 204, 204, 409, 204, 204, 409, 409]
  })
}
