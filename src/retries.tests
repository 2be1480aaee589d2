import keys
import server/scenarios { kill, move_clock, start }
import ./harness {
  Cast, admin, assign_fitters, conflict_code, cue, fake_keys, hire, measure, measurements_of,
  new_cast, open_connections, readme_example, run_server, send_behind, under, with_server,
}
import ./samples { Sample, client_of, readme_example_with_note, register, write, writes }

with scenarios

// ## Keys whose first write was saved

test "a retry doesn't add a production twice, even if a reply is lost" {
  with_server(() => {
    dee = under("k", hire("Dee", "designer"))
    _ = simulate(only: [:lost_reply], () => dee.post("/productions", `{"name":"Hamlet"}`))
    expect dee.post("/productions", `{"name":"Hamlet"}`).status() == 201
    expect dee.get("/productions").int_at("items.size") == 1
  })
}

test "a retry doesn't add a note twice" {
  with_server(() => {
    Cast { fay, ann, .. } = new_cast()
    (path, retrying) = ("/actors/{ann}/notes", under("k", fay))
    expect retrying.post(path, `{"text":"Hem"}`).status() == 201
    expect conflict_code(retrying.post(path, `{"text":"Hem"}`)) == "already_done"
    expect fay.get(path).int_at("items.size") == 1
  })
}

test "a retry doesn't undo a measurement that was taken since" {
  (method, body) = each(("PUT", `{"millimeters":700}`), ("DELETE", ""))
  with_server(() => {
    Cast { fay, ann, .. } = new_cast()
    (path, retrying) = ("/actors/{ann}/measurements", under("k", fay))
    expect measure(fay, ann, "waist", 690).status() == 204
    expect retrying.call(method, "{path}/waist", body).status() == 204
    expect measure(fay, ann, "waist", 713).status() == 204

    retried = retrying.call(method, "{path}/waist", body)
    expect fay.get(path).int_at("items.0.millimeters") == 713
    expect conflict_code(retried) == "already_done"
  })
}

test "a fitter who has since been replaced is only told that her key was used" {
  with_server(() => {
    Cast { sue, fay, gil, gil_id, ann, .. } = new_cast()
    expect measure(under("k", fay), ann, "waist", 713).status() == 204
    expect assign_fitters(sue, ann, [gil_id]).status() == 204
    expect conflict_code(measure(under("k", fay), ann, "waist", 1)) == "already_done"
    expect measurements_of(gil, ann) == [("waist", 713)]
  })
}

// ## Keys whose first write was refused

test "a refused delete's retry leaves a measurement that was saved since" {
  with_server(() => {
    Cast { sue, fay, gil, fay_id, gil_id, ann, .. } = readme_example()
    expect assign_fitters(sue, ann, [fay_id, gil_id]).status() == 204
    delete = under("d1", fay).new_request("DELETE", "/actors/1/measurements/hip", "")
    expect delete.send().status() == 404
    expect measure(under("d1", gil), ann, "hip", 950).status() == 204

    retried = delete.send()
    expect measurements_of(fay, ann) == [("hip", 950), ("waist", 710)]
    expect conflict_code(retried) == "already_refused"

    kill()
    start([])
    expect conflict_code(delete.send()) == "already_refused"
    expect measurements_of(fay, ann) == [("hip", 950), ("waist", 710)]
  })
}

test "a refused move's retry leaves a scene where it was moved since" {
  with_server(() => {
    Cast { show, dee, .. } = readme_example()
    (path, body) = (show.path("scenes/2"), `{"starts":330}`)
    expect conflict_code(under("m1", dee).patch(path, body)) == "change_too_quick"
    expect show.cue([cue(1, 1, early: 60)]).status() == 204
    expect show.patch("scenes/2", `{"starts":340}`).status() == 204

    retried = under("m1", dee).patch(path, body)
    expect show.get("scenes").int_at("items.1.starts") == 340
    expect conflict_code(retried) == "already_refused"
    expect under("m2", dee).patch(path, body).status() == 204
    expect show.spares() == [10]
  })
}

test "a write that's corrected needs a new key after a 404, but not after a 400" {
  with_server(() => {
    Cast { fay, ann, .. } = readme_example()
    (path, corrected) = ("/actors/1/notes", `{"garment_id":1,"text":"Raise the hem"}`)
    expect under("n1", fay).post(path, `{"garment_id":99,"text":"Raise the hem"}`).status() == 404
    expect conflict_code(under("n1", fay).post(path, corrected)) == "already_refused"
    expect fay.get(path).int_at("items.size") == 0
    added = under("n2", fay).post(path, corrected)
    expect added.status() == 201 and added.int_at("id") == 1

    expect measure(under("k1", fay), ann, "neck", 0).status() == 400
    expect measure(under("k1", fay), ann, "neck", 330).status() == 204
  })
}

// Each is refused after `readme_example_with_note`. The list of fitters is sent with a wrong tag.
const refusals: List<Sample> = [
  write(:admin, "DELETE", "/accounts/99/token", status: 404),
  write(:sue, "PATCH", "/actors/99", `{"name":"Bo"}`, status: 404),
  write(:sue, "PUT", "/actors/1/fitters", `{"fitter_ids":[]}`, status: 412),
  write(:fay, "DELETE", "/actors/1/notes/99", status: 404),
  write(:fay, "DELETE", "/actors/1/notes/first", status: 404),
  write(:fay, "DELETE", "/actors/ann/notes/1", status: 404),
  write(:dee, "DELETE", "/productions/99/scenes/1", status: 404),
  write(:dee, "PATCH", "/productions/1/garments/1", `{"take_off_seconds":61}`, status: 409),
]

test "after any refusal, no route saves anything under that key until a day has passed"
    with Keys, keys.KeyChecks = fake_keys() {
  first = each(refusals)
  run_server(() => {
    client = under("k", client_of(readme_example_with_note(), first.who))
    before = register()
    refused = first.send(client.with_header("if-match", `"wrong"`))
    expect refused.status() == first.status and not refused.contains("x-partly-done")

    move_clock(24h - 1m)
    for sample in [first].list() + writes {
      // This route looks at the caller before it reads a body, since it takes large ones.
      if sample.path.ends_with("assignments") and first.who != :dee {
        expect sample.send(client).status() == 403
      } else {
        expect conflict_code(sample.send(client)) == "already_refused"
      }
    }

    expect register() == before

    move_clock(2m)
    allowed = writes.first_where(sample => sample.who == first.who) else panic("each role writes")
    expect allowed.send(client).status() == allowed.status
  })
}

test "any other failure leaves the key unused" {
  with_server(() => {
    Cast { sue, gil, gil_id, ann, .. } = readme_example()
    client = under("k", gil)
    expect measure(client, ann, "hip", 950).status() == 403
    expect assign_fitters(sue, ann, [gil_id]).status() == 204
    expect client.put("/actors/1/measurements/hip?x=1", `{"millimeters":950}`).status() == 400
    expect client.post("/actors/1/notes", `{"text":"The database refuses \u0000"}`).status() == 400
    expect client.post("/actors/1/notes", " ".repeat(70_000)).status() == 413
    expect client.delete("/actors/1/notes").status() == 405
    expect client.get("/actors/99/fitters").status() == 404  // It isn't a write.
    expect measure(client, ann, "hip", 950).status() == 204
  })
}

test "asking for a new token neither uses a key nor heeds one" {
  with_server(() => {
    _ = readme_example()
    expect under("a", admin()).post("/accounts/99/token", "").status() == 404
    expect under("a", admin()).delete("/accounts/4/token").status() == 204
    expect under("b", admin()).delete("/accounts/99/token").status() == 404
    expect under("b", admin()).post("/accounts/4/token", "").status() == 201
  })
}

type Bit = Int where 0 <= it <= 1

// Fay is fitter 0, and Gil is fitter 1.
type Step = sends(fitter: Bit, key: Bit?, is_delete: Bool) | ten_hours_pass

data KeyUse { was_saved: Bool, hour: Int }

test "whatever two fitters send, a key's first write is its only one for a day" (
  steps: List<Step>,
) {
  with_server(() => {
    Cast { sue, fay, gil, fay_id, gil_id, ann, .. } = readme_example()
    expect assign_fitters(sue, ann, [fay_id, gil_id]).status() == 204
    expect fay.delete("/actors/1/measurements/waist").status() == 204
    var hour = 0, used = Map<(Int, Int), KeyUse>(), expected = List<(Text, Int)>()
    for at, step in steps {
      :sends(fitter, key, is_delete) = step else {
        move_clock(10h)
        hour += 10
        used.retain((_, use) => hour - use.hour < 24)
        continue
      }

      client = under(if key is some(number) { "k{number}" } else { "" }, [fay, gil][fitter])
      reply = if is_delete {
        client.delete("/actors/1/measurements/hip")
      } else {
        measure(client, ann, "hip", at + 1)
      }

      if key is some(number) and used.get((fitter, number)) is some(use) {
        expect conflict_code(reply)
          == if use.was_saved { "already_done" } else { "already_refused" }
      } else {
        was_saved = not (is_delete and expected.is_empty())
        expect reply.status() == if was_saved { 204 } else { 404 }
        expected = if is_delete { [] } else { [("hip", at + 1)] }
        if key is some(number) { used[(fitter, number)] = KeyUse { was_saved, hour } }
      }

      expect measurements_of(fay, ann) == expected
    }
  })
}

test "a write that waits for its key isn't saved if the one that has the key is refused"
    with Keys, keys.KeyChecks = fake_keys() {
  (method, body) = each(("DELETE", ""), ("PUT", `{"millimeters":950}`))
  run_server(() => {
    Cast { fay, ann, .. } = readme_example()
    open_connections(fay)
    (first, second) = send_behind(
      ["lock table measurement in share mode"],
      under("k", fay).new_request("DELETE", "/actors/1/measurements/hip", ""),
      under("k", fay).new_request(method, "/actors/1/measurements/hip", body),
    )

    expect first.was_held_up and first.reply.status() == 404
    expect second.was_held_up and conflict_code(second.reply) == "already_refused"
    expect measurements_of(fay, ann) == [("waist", 710)]
  })
}

test "whatever fails, a move that's refused isn't kept, and its key is used once it's told so" {
  with_server(() => {
    Cast { show, dee, .. } = readme_example()
    move = under("k", dee).new_request("PATCH", show.path("scenes/2"), `{"starts":330}`)
    first = simulate(() => move.send())
    expect show.get("scenes").int_at("items.1.starts") == 350
    if first.end is :status(409) {
      expect show.cue([cue(1, 1, early: 60)]).status() == 204
      expect conflict_code(move.send()) == "already_refused"
    }
  })
}

test "a fitter who has since been taken off isn't told that a refused write was done" {
  with_server(() => {
    Cast { sue, fay, gil_id, ann, .. } = readme_example()
    delete = under("k", fay).new_request("DELETE", "/actors/1/measurements/hip", "")
    expect delete.send().status() == 404
    expect assign_fitters(sue, ann, [gil_id]).status() == 204
    expect conflict_code(delete.send()) == "already_refused"
  })
}
