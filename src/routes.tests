import keys
import server/scenarios { TestClient, anonymous, kill, start }
import server/test_db
import ./harness {
  Example, admin, assign_fitters, fake_keys, measure, measurements_of_ann, readme_example,
  run_server, with_server,
}

with scenarios

// ## Every route

type Who = admin | dee | sue | fay

// A request that succeeds after `set_up`, and the names that its query may have.
data Sample { who: Who, method: Str, path: Str, body: Str = "", takes: [Str] = [] }

const paging: [Str] = ["after", "limit"]

const reads: List<Sample> = [
  Sample { who: :admin, method: "GET", path: "/accounts", takes: paging },
  Sample { who: :fay, method: "GET", path: "/actors", takes: ["after", "limit", "fitter_id"] },
  Sample { who: :fay, method: "GET", path: "/actors/1/fitters" },
  Sample { who: :fay, method: "GET", path: "/actors/1/measurements", takes: paging },
  Sample { who: :fay, method: "GET", path: "/actors/1/notes", takes: paging },
  Sample { who: :fay, method: "GET", path: "/productions", takes: paging },
  Sample { who: :fay, method: "GET", path: "/productions/1/scenes", takes: paging },
  Sample { who: :fay, method: "GET", path: "/productions/1/garments", takes: paging },
  Sample { who: :fay, method: "GET", path: "/productions/1/garments/1/notes", takes: paging },
  Sample {
    who: :fay,
    method: "GET",
    path: "/productions/1/assignments",
    takes: ["after", "limit", "scene_id", "actor_id", "garment_id"],
  },
  Sample {
    who: :fay,
    method: "GET",
    path: "/productions/1/cues",
    takes: ["after", "limit", "scene_id", "actor_id"],
  },
  Sample {
    who: :fay,
    method: "GET",
    path: "/productions/1/quick-changes",
    takes: ["after", "max_spare_seconds"],
  },
]

fn write(who: Who, method: Str, path: Str, body: Str = "") -> Sample {
  Sample { who, method, path, body }
}

// All but the one for a new token.
const writes: List<Sample> = [
  write(:admin, "POST", "/accounts", `{"name":"Flo","role":"fitter"}`),
  write(:admin, "DELETE", "/accounts/5/token"),
  write(:sue, "POST", "/actors", `{"name":"Bo"}`),
  write(:sue, "PATCH", "/actors/1", `{"name":"Anne"}`),
  write(:sue, "PUT", "/actors/1/fitters", `{"fitter_ids":[3,4]}`),
  write(:fay, "PUT", "/actors/1/measurements/hip", `{"millimeters":950}`),
  write(:fay, "DELETE", "/actors/1/measurements/waist"),
  write(:fay, "POST", "/actors/1/notes", `{"text":"Cuffs"}`),
  write(:fay, "DELETE", "/actors/1/notes/1"),
  write(:dee, "POST", "/productions", `{"name":"Lear"}`),
  write(:dee, "PATCH", "/productions/1", `{"name":"Macbeth"}`),
  write(:dee, "PATCH", "/productions/1/assignments", `{"set_cues":[{"scene_id":2,"actor_id":1}]}`),
  write(:dee, "POST", "/productions/1/scenes", `{"name":"Feast","starts":700,"ends":800}`),
  write(:dee, "PATCH", "/productions/1/scenes/1", `{"name":"Masque"}`),
  write(:dee, "DELETE", "/productions/1/scenes/2"),
  write(
    :dee,
    "POST",
    "/productions/1/garments",
    `{"name":"Hat","take_off_seconds":1,"put_on_seconds":1}`,
  ),
  write(:dee, "PATCH", "/productions/1/garments/1", `{"name":"Robe"}`),
  write(:dee, "DELETE", "/productions/1/garments/2"),
]

const new_token: Sample = write(:admin, "POST", "/accounts/5/token")

fn set_up() -> Example {
  example = readme_example()
  expect example.fay.post("/actors/1/notes", `{"garment_id":1,"text":"Hem"}`).status() == 201
  example
}

fn client_of(example: Example, who: Who) -> TestClient {
  match who {
    :admin => admin()
    :dee => example.show.designer
    :sue => example.sue
    :fay => example.fay
  }
}

fn Sample.send(self, client: TestClient, query: Str = "") -> scenarios.Reply {
  client.call(@method, "{@path}{query}", @body)
}

// Every row of the register.
fn register() -> List<List<Text?>> {
  test_db.rows("""
    select one::text from account one union all select one::text from actor one
    union all select one::text from actor_fitter one union all select one::text from measurement one
    union all select one::text from fitting_note one union all select one::text from note_counter one
    union all select one::text from production one union all select one::text from scene one
    union all select one::text from garment one union all select one::text from assignment one
    union all select one::text from cue one order by 1
    """)
}

// ## Names in a query

fn unknown_name(reply: scenarios.Reply) -> Text {
  expect reply.status() == 400 and reply.text_at("code") == "unknown_name"
  reply.text_at("field")
}

test "a misspelled filter is refused, and doesn't give the whole list" {
  with_server(() => {
    Example { show, sue, fay, .. } = readme_example()
    expect unknown_name(fay.get("/productions/1/assignments?scene=1")) == "scene"
    expect unknown_name(fay.get("/productions/1/quick-changes?fitter_id=4")) == "fitter_id"
    expect unknown_name(fay.get("/productions/1/quick-changes?limit=1")) == "limit"
    expect unknown_name(show.patch("scenes/1?dry_run=true", `{"name":"Masque"}`)) == "dry_run"
    expect show.get("scenes").text_at("items.0.name") == "Ball"

    expect fay.get("/productions/1/assignments?scene_id=1&limit=1").json_at("items")
      == `[{"scene_id":1,"actor_id":1,"garment_id":1}]`
    expect sue.get("/actors/1/measurements?x=1").status() == 403
    expect anonymous().get("/healthz?x=1").status() == 200
  })
}

// The names that some route takes, in its query, its path or its body, and some that none does.
const names: [Str] = [
  "after", "limit", "fitter_id", "scene_id", "actor_id", "garment_id", "max_spare_seconds",
  "id", "actor", "production", "name", "Limit", "limit[]", "paging", "é",
]

test "each route takes just its own names, and saves nothing if it's sent another"
    with Keys, keys.KeyChecks = fake_keys() {
  run_server(() => {
    example = set_up()
    before = register()
    for sample in reads + writes + [new_token] {
      client = client_of(example, sample.who)
      for name in names {
        value = if name == "after" and sample.takes.has("limit") { "" } else { "1" }
        reply = sample.send(client, "?{name.percent_encode()}={value}")
        if sample.takes.has(name) {
          expect reply.status() == 200
        } else {
          expect unknown_name(reply) == name
        }
      }
    }

    expect register() == before
  })
}

test "an unknown name is found wherever it is in the query, and however it's written" {
  with_server(() => {
    fay = readme_example().fay
    for query in ["x", "x=1&limit=1", "limit=1&x=1&y=1", "limit=0&x=1", "&&%78=1&x=2"] {
      expect unknown_name(fay.get("/actors?{query}")) == "x"
    }

    for query in ["", "&", "limit=1&", "%6cimit=1"] {
      expect fay.get("/actors?{query}").status() == 200
    }
  })
}

test "someone who may not use a route is told that, whatever names they send" {
  who = each(Who.all)
  with_server(() => {
    example = set_up()
    client = client_of(example, who)
    for sample in reads + writes + [new_token] {
      expect sample.send(anonymous(), "?x=1").status() == 401
      with_name = sample.send(client, "?x=1").status()
      without = sample.send(client).status()
      expect with_name == if without == 403 { 403 } else { 400 }
      if who == sample.who { expect without < 300 }
    }
  })
}

// ## Keys whose first write was refused

fn under(key: Str, client: TestClient) -> TestClient { client.with_header("idempotency-key", key) }

fn is_already_refused(reply: scenarios.Reply) -> Bool {
  reply.status() == 409 and reply.text_at("code") == "already_refused"
}

test "a refused delete's retry leaves a measurement that was saved since" {
  with_server(() => {
    Example { sue, fay, gil, .. } = readme_example()
    expect assign_fitters(sue, 1, [3, 4]).status() == 204
    delete = under("d1", fay).new_request("DELETE", "/actors/1/measurements/hip", "")
    expect delete.send().status() == 404
    expect measure(under("d1", gil), "hip", 950).status() == 204

    retried = delete.send()
    expect measurements_of_ann(fay) == [("hip", 950), ("waist", 710)]
    expect is_already_refused(retried)

    kill()
    start([])
    expect is_already_refused(delete.send())
    expect measurements_of_ann(fay) == [("hip", 950), ("waist", 710)]
  })
}

test "a refused move's retry leaves a scene where it was moved since" {
  with_server(() => {
    show = readme_example().show
    (path, body) = (show.path("scenes/2"), `{"starts":330}`)
    refused = under("m1", show.designer).patch(path, body)
    expect refused.status() == 409 and refused.text_at("code") == "change_too_quick"
    expect show.cue([(1, 1, 0, 60)]).status() == 204
    expect show.patch("scenes/2", `{"starts":340}`).status() == 204

    retried = under("m1", show.designer).patch(path, body)
    expect show.get("scenes").int_at("items.1.starts") == 340
    expect is_already_refused(retried)
    expect under("m2", show.designer).patch(path, body).status() == 204
    expect show.spares() == [10]
  })
}

test "a write that's corrected needs a new key after a 404, but not after a 400" {
  with_server(() => {
    fay = readme_example().fay
    (path, corrected) = ("/actors/1/notes", `{"garment_id":1,"text":"Raise the hem"}`)
    expect under("n1", fay).post(path, `{"garment_id":99,"text":"Raise the hem"}`).status() == 404
    expect is_already_refused(under("n1", fay).post(path, corrected))
    expect fay.get(path).int_at("items.size") == 0
    added = under("n2", fay).post(path, corrected)
    expect added.status() == 201 and added.int_at("id") == 1

    expect measure(under("k1", fay), "neck", 0).status() == 400
    expect measure(under("k1", fay), "neck", 330).status() == 204
  })
}
