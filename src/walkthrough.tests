// One story through the whole register, which goes on from the end of the example in README.md.
import json
import server/scenarios { TestClient }
import ./harness {
  Cast, admin, assign_fitters, conflict_code, hire, hire_with_id, measure, measurements_of,
  on_stage, readme_example, under, with_server, with_token,
}

with scenarios

test "a day's work goes on from the example in README.md" {
  with_server(() => {
    cast = readme_example()
    (hal_id, _) = hire_with_id("Hal", "fitter")
    sam = hire("Sam", "supervisor")
    add_an_actor_under_a_key(cast)
    hire_a_fitter_under_a_key()
    retry_a_list_of_fitters(cast, sam, hal_id)
    fay = revoke_and_replace_fays_token(cast)
    hand_the_gown_to_bo(cast)
    try_to_be_in_two_places(cast)
    reach_the_limits(cast, fay)
  })
}

fn add_an_actor_under_a_key(cast: Cast) {
  dee = under("a1", cast.dee)
  expect dee.post("/nowhere", "").status() == 404
  for _ in 0..2 {
    added = dee.post("/actors", `{"name":"Bo"}`)
    expect added.status() == 201 and added.body == `{"id":2}`
  }

  expect conflict_code(dee.post("/actors", `{"name":"Cy"}`)) == "key_reused"
  expect dee.get("/actors").json_at("items") == `[{"id":1,"name":"Ann"},{"id":2,"name":"Bo"}]`
}

fn hire_a_fitter_under_a_key() {
  hire_flo = under("h1", admin()).new_request("POST", "/accounts", `{"name":"Flo","role":"fitter"}`)
  added = hire_flo.send()
  token = added.text_at("token")
  expect added.status() == 201 and added.int_at("id") == 7
  expect with_token("Flo", token).get("/actors").status() == 200

  repeated = hire_flo.send()
  expect conflict_code(repeated) == "already_done" and not repeated.contains(token)
  expect admin().get("/accounts").int_at("items.size") == 7
}

fn retry_a_list_of_fitters(cast: Cast, sam: TestClient, hal_id: Int) {
  Cast { sue, fay_id, gil_id, ann, .. } = cast
  tag = sue.get("/actors/1/fitters").header("etag")
  retrying = under("f1", sue.with_header("if-match", tag))
  expect assign_fitters(retrying, ann, [fay_id, gil_id]).status() == 204
  expect assign_fitters(sam, ann, [fay_id, hal_id]).status() == 204
  expect assign_fitters(retrying, ann, [fay_id, gil_id]).status() == 204
  expect sue.get("/actors/1/fitters").json_at("fitters")
    == `[{"id":3,"name":"Fay"},{"id":5,"name":"Hal"}]`
}

// Returns Fay, with her new token.
fn revoke_and_replace_fays_token(cast: Cast) -> TestClient {
  expect admin().delete("/accounts/3/token").status() == 204
  expect cast.fay.get("/actors/1/measurements").status() == 401
  report = cast.show.get("quick-changes")
  for end in ["from", "to"] {
    expect report.json_at("items.0.{end}.fitter") == `{"id":3,"name":"Fay"}`
  }

  fay = with_token("Fay", admin().post("/accounts/3/token", "").text_at("token"))
  expect measurements_of(fay, cast.ann) == [("waist", 710)]
  fay
}

fn hand_the_gown_to_bo(cast: Cast) {
  show = cast.show
  expect conflict_code(show.patch("assignments", recasting(99))) == "handover_too_quick"
  expect show.assignments() == [(1, 1, 1), (2, 1, 2)]
    and show.cue_times() == [on_stage(1, 1, 0, 270)]

  expect show.patch("assignments", recasting(100)).status() == 204
  expect show.assignments() == [(1, 1, 1), (2, 2, 1)]
    and show.cue_times() == [on_stage(2, 2, 450, 600)]
  report = show.get("quick-changes")
  expect report.int_at("items.size") == 1 and report.text_at("items.0.kind") == "handover"
  expect report.int_at("items.0.needed_seconds") == 150 and show.spares() == [0]
  expect report.json_at("items.0.to.fitter") == "null"
}

// Ann leaves the Duel and stays to the end of the Ball, and Bo enters the Duel late in her gown.
fn recasting(late: Int) -> Text {
  [
    `{"remove":[{"scene_id":2,"actor_id":1,"garment_id":2}],`,
    `"add":[{"scene_id":2,"actor_id":2,"garment_id":1}],`,
    `"clear_cues":[{"scene_id":1,"actor_id":1}],`,
    `"set_cues":[{"scene_id":2,"actor_id":2,"enters_late_seconds":`,
  ].join("") + "{late}}]}"
}

fn try_to_be_in_two_places(cast: Cast) {
  show = cast.show
  longer_ball = show.patch("scenes/1", `{"ends":451}`)
  expect conflict_code(longer_ball) == "garment_on_two_actors"
  expect longer_ball.text_at("error")
    == "garment 1 would be on actor 1 in scene 1 and actor 2 in scene 2 at once"

  expect show.add_scene("Aside", 100, 200) == 3
  aside = show.assign([(3, 1, 2)])
  expect conflict_code(aside) == "actor_in_two_scenes"
  expect aside.text_at("error") == "actor 1 would be in scenes 1 and 3 at once"
}

// The limits on text count characters, and "é" takes two bytes.
fn reach_the_limits(cast: Cast, fay: TestClient) {
  (dee, ann) = (cast.dee, cast.ann)
  for (excess, status) in [(0, 204), (1, 400)] {
    expect measure(fay, ann, "train", 10_000 + excess).status() == status
  }

  for (excess, status) in [(0, 201), (1, 400)] {
    note = json.object().put("text", "é".repeat(5_000 + excess))
    expect fay.post("/actors/1/notes", note.finish()).status() == status
    actor = json.object().put("name", "é".repeat(200 + excess))
    expect dee.post("/actors", actor.finish()).status() == status
  }
}
