import server/scenarios { anonymous }
import ./harness { Example, readme_example, with_server }

with scenarios

// ## Names in a query

fn unknown_name(reply: scenarios.Reply) -> Text {
  expect reply.status() == 400 and reply.text_at("code") == "unknown_name"
  reply.text_at("field")
}

test "a misspelled filter is refused, and doesn't give the whole list" {
  with_server(() => {
    Example { show, sue, fay, .. } = readme_example()
    expect unknown_name(fay.get("/productions/1/assignments?scene=1")) == "scene"
    expect unknown_name(fay.get("/productions/1/quick-changes?fitter_id=4")) == "fitter_id"
    expect unknown_name(fay.get("/productions/1/quick-changes?limit=1")) == "limit"
    expect unknown_name(show.patch("scenes/1?dry_run=true", `{"name":"Masque"}`)) == "dry_run"
    expect show.get("scenes").text_at("items.0.name") == "Ball"

    expect fay.get("/productions/1/assignments?scene_id=1&limit=1").json_at("items")
      == `[{"scene_id":1,"actor_id":1,"garment_id":1}]`
    expect sue.get("/actors/1/measurements?x=1").status() == 403
    expect anonymous().get("/healthz?x=1").status() == 200
  })
}
