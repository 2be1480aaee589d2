import keys
import server/scenarios { anonymous }
import ./harness { Cast, fake_keys, readme_example, run_server, with_server }
import ./samples { Who, client_of, new_token, readme_example_with_note, reads, register, writes }

with scenarios

fn unknown_name(reply: scenarios.Reply) -> Text {
  expect reply.status() == 400 and reply.text_at("code") == "unknown_name"
  reply.text_at("field")
}

test "a misspelled filter is refused, and doesn't give the whole list" {
  with_server(() => {
    Cast { show, sue, fay, .. } = readme_example()
    expect unknown_name(fay.get("/productions/1/assignments?scene=1")) == "scene"
    expect unknown_name(fay.get("/productions/1/quick-changes?fitter_id=4")) == "fitter_id"
    expect unknown_name(fay.get("/productions/1/quick-changes?limit=1")) == "limit"
    expect unknown_name(show.patch("scenes/1?dry_run=true", `{"name":"Masque"}`)) == "dry_run"
    expect show.get("scenes").text_at("items.0.name") == "Ball"

    expect fay.get("/productions/1/assignments?scene_id=1&limit=1").json_at("items")
      == `[{"scene_id":1,"actor_id":1,"garment_id":1}]`
    expect sue.get("/actors/1/measurements?x=1").status() == 403
    expect anonymous().get("/healthz?x=1").status() == 200
  })
}

// The names that some route takes, in its query, its path or its body, and some that none does.
const names: [Str] = [
  "after", "limit", "fitter_id", "scene_id", "actor_id", "garment_id", "max_spare_seconds",
  "id", "actor", "production", "name", "Limit", "limit[]", "paging", "é",
]

test "each route takes just its own names, and saves nothing if it's sent another"
    with Keys, keys.KeyChecks = fake_keys() {
  run_server(() => {
    cast = readme_example_with_note()
    before = register()
    for sample in reads + writes + [new_token] {
      client = client_of(cast, sample.who)
      for name in names {
        value = if name == "after" and sample.takes.has("limit") { "" } else { "1" }
        reply = sample.send(client, "?{name.percent_encode()}={value}")
        if sample.takes.has(name) {
          expect reply.status() == 200
        } else {
          expect unknown_name(reply) == name
        }
      }
    }

    expect register() == before
  })
}

test "an unknown name is found wherever it is in the query, and however it's written" {
  with_server(() => {
    fay = readme_example().fay
    for query in ["x", "x=1&limit=1", "limit=1&x=1&y=1", "limit=0&x=1", "&&%78=1&x=2"] {
      expect unknown_name(fay.get("/actors?{query}")) == "x"
    }

    for query in ["", "&", "limit=1&", "%6cimit=1"] {
      expect fay.get("/actors?{query}").status() == 200
    }
  })
}

test "someone who may not use a route is told that, whatever names they send" {
  who = each(Who.all)
  with_server(() => {
    cast = readme_example_with_note()
    client = client_of(cast, who)
    for sample in reads + writes + [new_token] {
      expect sample.send(anonymous(), "?x=1").status() == 401
      with_name = sample.send(client, "?x=1").status()
      without = sample.send(client).status()
      expect with_name == if without == 403 { 403 } else { 400 }
      if who == sample.who { expect without == sample.status }
    }
  })
}
