import keys
import server/db { Schema }
import server/scenarios { anonymous, kill, move_clock, start }
import server/test_db
import ./accounts
import ./database
import ./samples {
  Sample, Who, client_of, new_token, readme_example_with_note, reads, register, write, writes,
}
import ./harness {
  Cast, admin, assign_fitters, conflict_code, fake_keys, hire, measure, measurements_of,
  open_connections, readme_example, run_server, send_behind, under, with_server,
}

with scenarios

// ## Names in a query

fn unknown_name(reply: scenarios.Reply) -> Text {
  expect reply.status() == 400 and reply.text_at("code") == "unknown_name"
  reply.text_at("field")
}

test "a misspelled filter is refused, and doesn't give the whole list" {
  with_server(() => {
    Cast { show, sue, fay, .. } = readme_example()
    expect unknown_name(fay.get("/productions/1/assignments?scene=1")) == "scene"
    expect unknown_name(fay.get("/productions/1/quick-changes?fitter_id=4")) == "fitter_id"
    expect unknown_name(fay.get("/productions/1/quick-changes?limit=1")) == "limit"
    expect unknown_name(show.patch("scenes/1?dry_run=true", `{"name":"Masque"}`)) == "dry_run"
    expect show.get("scenes").text_at("items.0.name") == "Ball"

    expect fay.get("/productions/1/assignments?scene_id=1&limit=1").json_at("items")
      == `[{"scene_id":1,"actor_id":1,"garment_id":1}]`
    expect sue.get("/actors/1/measurements?x=1").status() == 403
    expect anonymous().get("/healthz?x=1").status() == 200
  })
}

// The names that some route takes, in its query, its path or its body, and some that none does.
const names: [Str] = [
  "after", "limit", "fitter_id", "scene_id", "actor_id", "garment_id", "max_spare_seconds",
  "id", "actor", "production", "name", "Limit", "limit[]", "paging", "é",
]

test "each route takes just its own names, and saves nothing if it's sent another"
    with Keys, keys.KeyChecks = fake_keys() {
  run_server(() => {
    cast = readme_example_with_note()
    before = register()
    for sample in reads + writes + [new_token] {
      client = client_of(cast, sample.who)
      for name in names {
        value = if name == "after" and sample.takes.has("limit") { "" } else { "1" }
        reply = sample.send(client, "?{name.percent_encode()}={value}")
        if sample.takes.has(name) {
          expect reply.status() == 200
        } else {
          expect unknown_name(reply) == name
        }
      }
    }

    expect register() == before
  })
}

test "an unknown name is found wherever it is in the query, and however it's written" {
  with_server(() => {
    fay = readme_example().fay
    for query in ["x", "x=1&limit=1", "limit=1&x=1&y=1", "limit=0&x=1", "&&%78=1&x=2"] {
      expect unknown_name(fay.get("/actors?{query}")) == "x"
    }

    for query in ["", "&", "limit=1&", "%6cimit=1"] {
      expect fay.get("/actors?{query}").status() == 200
    }
  })
}

test "someone who may not use a route is told that, whatever names they send" {
  who = each(Who.all)
  with_server(() => {
    cast = readme_example_with_note()
    client = client_of(cast, who)
    for sample in reads + writes + [new_token] {
      expect sample.send(anonymous(), "?x=1").status() == 401
      with_name = sample.send(client, "?x=1").status()
      without = sample.send(client).status()
      expect with_name == if without == 403 { 403 } else { 400 }
      if who == sample.who { expect without == sample.status }
    }
  })
}

// ## A handler that returns its refusal
// None of the register's does, so these tests have a server of their own.

fn add_actor_and_reply(editor: access.ActorEditor, edit tx: Tx, status: Int) -> http.Response {
  tx.execute("insert into {access.actors_to_edit(editor)} (name) values ('Ann')")
  http.json(u16(status), "\{}")
}

fn serve_careless_route() {
  admin_token = Keys.get("ADMIN_TOKEN") else panic("the harness gives one")
  with db.Db = db.open_from_settings(db.all_read_committed()) {
    http.serve(
      "127.0.0.1",
      8090,
      http.Config {},
      request => access.sign_in(request, admin_token),
      http.json_errors,
      router => {
        accounts.add_routes(edit router)
        add_write(edit router, "POST /careless/:status", add_actor_and_reply)
      },
    )
  }
}

fn careless_main() -> u8 {
  serve_careless_route() catch _ { return 1 }
  0
}

test "a handler that returns a 4xx or a 5xx is rolled back, as if it had failed"
    with Keys, keys.KeyChecks = fake_keys() {
  (status, has_key) = (each(400, 404, 409, 412, 500), each(false, true))
  test_db.run(careless_main, database.Migrations.steps, () => {
    dee = under(if has_key { "k" } else { "" }, hire("Dee", "designer"))
    refused = dee.post("/careless/{status}", "")
    expect refused.status() == status and test_db.rows("select name from actor").is_empty()

    corrected = dee.post("/careless/201", "")
    if has_key and status is 404 | 409 | 412 {
      expect conflict_code(corrected) == "already_refused"
        and test_db.rows("select name from actor").is_empty()
    } else {
      expect corrected.status() == 201 and test_db.rows("select name from actor").size == 1
    }
  })
}

// ## Keys whose first write was refused

test "a refused delete's retry leaves a measurement that was saved since" {
  with_server(() => {
    Cast { sue, fay, gil, fay_id, gil_id, ann, .. } = readme_example()
    expect assign_fitters(sue, ann, [fay_id, gil_id]).status() == 204
    delete = under("d1", fay).new_request("DELETE", "/actors/1/measurements/hip", "")
    expect delete.send().status() == 404
    expect measure(under("d1", gil), ann, "hip", 950).status() == 204

    retried = delete.send()
    expect measurements_of(fay, ann) == [("hip", 950), ("waist", 710)]
    expect conflict_code(retried) == "already_refused"

    kill()
    start([])
    expect conflict_code(delete.send()) == "already_refused"
    expect measurements_of(fay, ann) == [("hip", 950), ("waist", 710)]
  })
}

test "a refused move's retry leaves a scene where it was moved since" {
  with_server(() => {
    Cast { show, dee, .. } = readme_example()
    (path, body) = (show.path("scenes/2"), `{"starts":330}`)
    expect conflict_code(under("m1", dee).patch(path, body)) == "change_too_quick"
    expect show.cue([(1, 1, 0, 60)]).status() == 204
    expect show.patch("scenes/2", `{"starts":340}`).status() == 204

    retried = under("m1", dee).patch(path, body)
    expect show.get("scenes").int_at("items.1.starts") == 340
    expect conflict_code(retried) == "already_refused"
    expect under("m2", dee).patch(path, body).status() == 204
    expect show.spares() == [10]
  })
}

test "a write that's corrected needs a new key after a 404, but not after a 400" {
  with_server(() => {
    Cast { fay, ann, .. } = readme_example()
    (path, corrected) = ("/actors/1/notes", `{"garment_id":1,"text":"Raise the hem"}`)
    expect under("n1", fay).post(path, `{"garment_id":99,"text":"Raise the hem"}`).status() == 404
    expect conflict_code(under("n1", fay).post(path, corrected)) == "already_refused"
    expect fay.get(path).int_at("items.size") == 0
    added = under("n2", fay).post(path, corrected)
    expect added.status() == 201 and added.int_at("id") == 1

    expect measure(under("k1", fay), ann, "neck", 0).status() == 400
    expect measure(under("k1", fay), ann, "neck", 330).status() == 204
  })
}

// Each is refused after `readme_example_with_note`. The list of fitters is sent with a wrong tag.
const refusals: List<Sample> = [
  write(:admin, "DELETE", "/accounts/99/token", status: 404),
  write(:sue, "PATCH", "/actors/99", `{"name":"Bo"}`, status: 404),
  write(:sue, "PUT", "/actors/1/fitters", `{"fitter_ids":[]}`, status: 412),
  write(:fay, "DELETE", "/actors/1/notes/99", status: 404),
  write(:fay, "DELETE", "/actors/1/notes/first", status: 404),
  write(:fay, "DELETE", "/actors/ann/notes/1", status: 404),
  write(:dee, "DELETE", "/productions/99/scenes/1", status: 404),
  write(:dee, "PATCH", "/productions/1/garments/1", `{"take_off_seconds":61}`, status: 409),
]

test "after any refusal, no route saves anything under that key until a day has passed"
    with Keys, keys.KeyChecks = fake_keys() {
  first = each(refusals)
  run_server(() => {
    client = under("k", client_of(readme_example_with_note(), first.who))
    before = register()
    refused = first.send(client.with_header("if-match", `"wrong"`))
    expect refused.status() == first.status and not refused.contains("x-partly-done")

    move_clock(24h - 1m)
    for sample in [first].list() + writes {
      // This route looks at the caller before it reads a body, since it takes large ones.
      if sample.path.ends_with("assignments") and first.who != :dee {
        expect sample.send(client).status() == 403
      } else {
        expect conflict_code(sample.send(client)) == "already_refused"
      }
    }

    expect register() == before

    move_clock(2m)
    allowed = writes.first_where(sample => sample.who == first.who) else panic("each role writes")
    expect allowed.send(client).status() == allowed.status
  })
}

test "any other failure leaves the key unused" {
  with_server(() => {
    Cast { sue, gil, gil_id, ann, .. } = readme_example()
    client = under("k", gil)
    expect measure(client, ann, "hip", 950).status() == 403
    expect assign_fitters(sue, ann, [gil_id]).status() == 204
    expect client.put("/actors/1/measurements/hip?x=1", `{"millimeters":950}`).status() == 400
    expect client.post("/actors/1/notes", `{"text":"The database refuses \u0000"}`).status() == 400
    expect client.post("/actors/1/notes", " ".repeat(70_000)).status() == 413
    expect client.delete("/actors/1/notes").status() == 405
    expect client.get("/actors/99/fitters").status() == 404  // It isn't a write.
    expect measure(client, ann, "hip", 950).status() == 204
  })
}

test "asking for a new token neither uses a key nor heeds one" {
  with_server(() => {
    _ = readme_example()
    expect under("a", admin()).post("/accounts/99/token", "").status() == 404
    expect under("a", admin()).delete("/accounts/4/token").status() == 204
    expect under("b", admin()).delete("/accounts/99/token").status() == 404
    expect under("b", admin()).post("/accounts/4/token", "").status() == 201
  })
}

type Bit = Int where 0 <= it <= 1

// Fay is fitter 0, and Gil is fitter 1.
type Step = sends(fitter: Bit, key: Bit?, is_delete: Bool) | ten_hours_pass

data KeyUse { was_saved: Bool, hour: Int }

test "whatever two fitters send, a key's first write is its only one for a day" (
  steps: List<Step>,
) {
  with_server(() => {
    Cast { sue, fay, gil, fay_id, gil_id, ann, .. } = readme_example()
    expect assign_fitters(sue, ann, [fay_id, gil_id]).status() == 204
    expect fay.delete("/actors/1/measurements/waist").status() == 204
    var hour = 0, used = Map<(Int, Int), KeyUse>(), expected = List<(Text, Int)>()
    for at, step in steps {
      :sends(fitter, key, is_delete) = step else {
        move_clock(10h)
        hour += 10
        used.retain((_, use) => hour - use.hour < 24)
        continue
      }

      client = under(if key is some(number) { "k{number}" } else { "" }, [fay, gil][fitter])
      reply = if is_delete {
        client.delete("/actors/1/measurements/hip")
      } else {
        measure(client, ann, "hip", at + 1)
      }

      if key is some(number) and used.get((fitter, number)) is some(use) {
        expect conflict_code(reply)
          == if use.was_saved { "already_done" } else { "already_refused" }
      } else {
        was_saved = not (is_delete and expected.is_empty())
        expect reply.status() == if was_saved { 204 } else { 404 }
        expected = if is_delete { [] } else { [("hip", at + 1)] }
        if key is some(number) { used[(fitter, number)] = KeyUse { was_saved, hour } }
      }

      expect measurements_of(fay, ann) == expected
    }
  })
}

test "a write that waits for its key isn't saved if the one that has the key is refused"
    with Keys, keys.KeyChecks = fake_keys() {
  (method, body) = each(("DELETE", ""), ("PUT", `{"millimeters":950}`))
  run_server(() => {
    Cast { fay, ann, .. } = readme_example()
    open_connections(fay)
    (first, second) = send_behind(
      ["lock table measurement in share mode"],
      under("k", fay).new_request("DELETE", "/actors/1/measurements/hip", ""),
      under("k", fay).new_request(method, "/actors/1/measurements/hip", body),
    )

    expect first.was_held_up and first.reply.status() == 404
    expect second.was_held_up and conflict_code(second.reply) == "already_refused"
    expect measurements_of(fay, ann) == [("waist", 710)]
  })
}

test "whatever fails, a move that's refused isn't kept, and its key is used once it's told so" {
  with_server(() => {
    Cast { show, dee, .. } = readme_example()
    move = under("k", dee).new_request("PATCH", show.path("scenes/2"), `{"starts":330}`)
    first = simulate(() => move.send())
    expect show.get("scenes").int_at("items.1.starts") == 350
    if first.end is :status(409) {
      expect show.cue([(1, 1, 0, 60)]).status() == 204
      expect conflict_code(move.send()) == "already_refused"
    }
  })
}

test "a fitter who has since been taken off isn't told that a refused write was done" {
  with_server(() => {
    Cast { sue, fay, gil_id, ann, .. } = readme_example()
    delete = under("k", fay).new_request("DELETE", "/actors/1/measurements/hip", "")
    expect delete.send().status() == 404
    expect assign_fitters(sue, ann, [gil_id]).status() == 204
    expect conflict_code(delete.send()) == "already_refused"
  })
}
