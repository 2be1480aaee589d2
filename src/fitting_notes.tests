import json
import keys
import tasks
import server/scenarios { Reply, TestClient, anonymous, kill, start }
import ./harness {
  Cast, admin, assign_fitters, coat_id, fake_keys, gown_id, hire, hire_with_id, new_cast,
  open_connections, readme_example, run_after, run_server, send_behind, with_server,
}

with scenarios

test "a note may be about a garment, and outlasts it" {
  with_server(() => {
    Cast { show, fay, ann, .. } = new_cast()
    (path, coat) = ("/actors/{ann}/notes", show.add_garment("Coat", 10, 20))
    id = fay.post(path, `{"garment_id":1,"text":"Take the waist in to 71 cm"}`).int_at("id")
    expect fay.post(path, `{"garment_id":99,"text":"Hem"}`).status() == 404
    expect fay.post(path, `{"text":""}`).status() == 400
    expect fay.get(path).int_at("items.0.garment_id") == coat

    expect show.delete("garments/{coat}").status() == 204
    listed = fay.get(path)
    expect listed.json_at("items.0.garment_id") == "null"
    expect listed.text_at("items.0.text") == "Take the waist in to 71 cm"

    expect fay.delete("{path}/{id}").status() == 204
    expect fay.get(path).int_at("items.size") == 0
  })
}

test "a note is kept if its garment is cut while it's being saved"
    with Keys, keys.KeyChecks = fake_keys() {
  run_server(() => {
    Cast { show, dee, fay, ann, .. } = new_cast()
    (path, coat) = ("/actors/{ann}/notes", show.add_garment("Coat", 10, 20))
    open_connections(fay)
    (note, cut) = send_behind(
      ["lock table note_counter in share mode"],
      fay.new_request("POST", path, `{"garment_id":1,"text":"Hem"}`),
      dee.new_request("DELETE", show.path("garments/{coat}"), ""),
    )

    expect note.reply.status() == 201 and cut.reply.status() == 204
    listed = fay.get(path)
    expect listed.text_at("items.0.text") == "Hem"
      and listed.json_at("items.0.garment_id") == "null"
  })
}

test "only an actor's current fitters reach the notes" {
  with_server(() => {
    Cast { show, dee, sue, fay, gil, gil_id, ann, .. } = new_cast()
    bo = show.add_fitted_actor("Bo", sue, gil_id)
    path = "/actors/{ann}/notes"
    id = fay.post(path, `{"text":"Waist 71 cm"}`).int_at("id")
    expect gil.get("/actors/{bo}/notes").int_at("items.size") == 0
    expect gil.delete("/actors/{bo}/notes/{id}").status() == 404

    expect assign_fitters(sue, ann, [gil_id]).status() == 204
    for outsider in [admin(), sue, dee, fay] {
      expect outsider.get(path).status() == 403
      expect outsider.post(path, `{"text":"Hem"}`).status() == 403
      expect outsider.delete("{path}/{id}").status() == 403
    }

    expect gil.get(path).text_at("items.0.text") == "Waist 71 cm"
  })
}

test "each actor's notes are numbered apart, and no id is used twice" {
  with_server(() => {
    Cast { show, sue, fay, gil, gil_id, ann, .. } = new_cast()
    bo = show.add_fitted_actor("Bo", sue, gil_id)
    (anns, bos) = ("/actors/{ann}/notes", "/actors/{bo}/notes")
    expect fay.post(anns, `{"text":"Hem"}`).int_at("id") == 1
    expect gil.post(bos, `{"text":"Cuffs"}`).int_at("id") == 1

    expect gil.delete("{bos}/1").status() == 204
    expect fay.get(anns).text_at("items.0.text") == "Hem"
    expect gil.post(bos, `{"text":"Collar"}`).int_at("id") == 2
  })
}

test "notes that are written at once each get an id" {
  with_server(() => {
    Cast { sue, fay, gil, fay_id, gil_id, ann, .. } = new_cast()
    expect assign_fitters(sue, ann, [fay_id, gil_id]).status() == 204
    open_connections(sue)
    fitters = [fay, gil]
    ids = tasks.map_index(4, i => {
      fitters[i % 2].post("/actors/{ann}/notes", `{"text":"Hem"}`).int_at("id")
    })

    expect ids.sorted() == [1, 2, 3, 4]
  })
}

test "notes from before they were numbered by actor keep their ids"
    with Keys, keys.KeyChecks = fake_keys() {
  old_rows: Sql = """
    insert into fitting_note (actor_id, text, written_by, written_at)
    values (1, 'Hem', 1, now()), (2, 'Cuffs', 1, now()), (1, 'Collar', 1, now())
    """
  run_after(:number_notes_by_actor, old_rows, () => {
    (sue, (fay_id, fay)) = (hire("Sue", "supervisor"), hire_with_id("Fay", "fitter"))
    expect assign_fitters(sue, 1, [fay_id]).status() == 204
    expect fay.post("/actors/1/notes", `{"text":"Waist"}`).int_at("id") == 4
    listed = fay.get("/actors/1/notes")
    expect [0, 1, 2].map(i => listed.int_at("items.{i}.id")) == [1, 3, 4]
  })
}

test "at that upgrade an actor goes on from their highest remaining id, and reuses none after it"
    with Keys, keys.KeyChecks = fake_keys() {
  old_rows: Sql = """
    insert into fitting_note (actor_id, text, written_by, written_at)
    values (1, 'Raise the hem', 1, now()), (1, 'Mistake', 1, now()), (2, 'Cuffs', 1, now());
    delete from fitting_note where id >= 2
    """
  run_after(:number_notes_by_actor, old_rows, () => {
    (sue, (fay_id, fay)) = (hire("Sue", "supervisor"), hire_with_id("Fay", "fitter"))
    for actor in [1, 2] { expect assign_fitters(sue, actor, [fay_id]).status() == 204 }
    expect write_note(fay, 1, none, "Waist") == 2
    expect write_note(fay, 2, none, "Collar") == 1

    expect fay.delete("/actors/1/notes/2").status() == 204
    kill()
    start([])
    expect write_note(fay, 1, none, "Waist") == 3
  })
}

// ## A garment's notes

fn write_note(fitter: TestClient, actor: Int, garment: Int?, text: Str) -> Int {
  body = json.object().put("garment_id", garment).put("text", text)
  fitter.post("/actors/{actor}/notes", body.finish()).int_at("id")
}

// Returns each note's actor and id, and the total.
fn summary(page: Reply) -> (List<(Int, Int)>, Int) {
  expect page.status() == 200
  listed = json.parse(page.body)
  ids = listed.at("items")
    .items()
    .map(note => (note.at("actor").at("id").int(), note.at("id").int()))
  (ids, page.int_at("total"))
}

test "a fitter looks notes up by garment" {
  with_server(() => {
    Cast { show, dee, sue, fay, fay_id, ann, .. } = readme_example()
    (gown, coat) = (gown_id, coat_id)
    bo = show.add_fitted_actor("Bo", sue, fay_id)
    (gowns, coats) = ("/productions/1/garments/1/notes", "/productions/1/garments/2/notes")
    expect summary(fay.get(coats)) == ([], 0)

    _ = write_note(fay, bo, coat, "Shorten the sleeves")
    _ = write_note(fay, ann, gown, "Raise the hem")
    _ = write_note(fay, ann, coat, "Swap the buttons for snaps")
    _ = write_note(fay, ann, none, "No wool")
    _ = write_note(fay, ann, coat, "Line the collar")
    expect summary(fay.get(coats)) == ([(ann, 2), (ann, 4), (bo, 1)], 3)
    expect summary(fay.get(gowns)) == ([(ann, 1)], 1)
    sleeves = json.object()
      .put("id", 1)
      .put("garment_id", 2)
      .put("text", "Shorten the sleeves")
      .put("written_by", 3)
      .put("written_at", fay.get("/actors/{bo}/notes").text_at("items.0.written_at"))
      .object("actor", json.object().put("id", 2).put("name", "Bo"))
    expect fay.get(coats).json_at("items.2") == sleeves.finish()

    first = fay.get("{coats}?limit=2")
    second = fay.get("{coats}?limit=2&after={first.text_at("next")}")
    expect summary(first) == ([(ann, 2), (ann, 4)], 3)
    expect summary(second) == ([(bo, 1)], 3) and not second.body.contains(`"next"`)

    expect fay.delete("/actors/{ann}/notes/2").status() == 204
    expect dee.patch("/actors/{bo}", `{"name":"Beau"}`).status() == 204
    renamed = fay.get(coats)
    expect summary(renamed) == ([(ann, 4), (bo, 1)], 2)
    expect renamed.text_at("items.1.actor.name") == "Beau"

    for outsider in [dee, sue, admin()] {
      expect outsider.get(coats).status() == 403
      expect outsider.get("/productions/1/garments/99/notes").status() == 403
    }

    expect anonymous().get(coats).status() == 401

    expect dee.post("/productions", `{"name":"Macbeth"}`).int_at("id") == 2
    expect show.delete("garments/{gown}").status() == 204
    for (production, garment) in [(2, coat), (99, coat), (1, 99), (1, gown)] {
      expect fay.get("/productions/{production}/garments/{garment}/notes").status() == 404
    }

    anns = fay.get("/actors/{ann}/notes")
    expect anns.text_at("items.0.text") == "Raise the hem"
    expect anns.json_at("items.0.garment_id") == "null"
    expect fay.get(coats).body == renamed.body
  })
}

test "a garment's list and its total only cover the actors whom the caller now fits" {
  with_server(() => {
    Cast { show, sue, fay, gil, fay_id, gil_id, ann, .. } = new_cast()
    bo = show.add_fitted_actor("Bo", sue, gil_id)
    coat = show.add_garment("Coat", 10, 20)
    path = show.path("garments/{coat}/notes")
    without_notes = fay.get(path).body
    for text in ["Waist 71 cm", "Hem"] { _ = write_note(fay, ann, coat, text) }
    _ = write_note(gil, bo, coat, "Chest 104 cm")
    expect summary(fay.get(path)) == ([(ann, 1), (ann, 2)], 2)
    expect summary(gil.get(path)) == ([(bo, 1)], 1)

    // A `next` would give away that there's another note.
    expect fay.get("{path}?limit=2").body == fay.get(path).body

    // Fay loses even the notes that she wrote, and the rest of a list that she had begun.
    next = fay.get("{path}?limit=1").text_at("next")
    expect assign_fitters(sue, ann, [gil_id]).status() == 204
    expect fay.get(path).body == without_notes
    expect fay.get("{path}?after={next}").body == without_notes
    expect summary(gil.get(path)) == ([(ann, 1), (ann, 2), (bo, 1)], 3)

    // She needn't be the responsible fitter, and a note isn't repeated for each of its fitters.
    expect assign_fitters(sue, bo, [gil_id, fay_id]).status() == 204
    expect summary(fay.get(path)) == ([(bo, 1)], 1)
  })
}

test "a page agrees with its total, though notes are saved while it's being read" {
  with_server(() => {
    Cast { show, sue, fay, gil, fay_id, gil_id, ann, .. } = new_cast()
    coat = show.add_garment("Coat", 10, 20)
    expect assign_fitters(sue, ann, [fay_id, gil_id]).status() == 204
    open_connections(sue)
    path = show.path("garments/{coat}/notes")
    (pages, _) = simulate(
      only: [],
      () => tasks.all(
        () => tasks.map_index(2, _ => summary(fay.get(path))),
        () => tasks.map_index(2, _ => write_note(gil, ann, coat, "Hem")),
      ),
    )

    expect pages.all(((ids, total)) => ids.size == total)
    expect summary(fay.get(path)) == ([(ann, 1), (ann, 2)], 2)
  })
}

// The id of one of two actors, or of one of two garments.
type OneOrTwo = Int where 1 <= it <= 2
type Few = Int where 1 <= it <= 3

type Step =
  | write(actor: OneOrTwo, garment: OneOrTwo?)
  | delete(actor: OneOrTwo, note: Few)
  | assign(actor: OneOrTwo, is_fays: Bool)

// Returns each note as JSON, found as a fitter used to: by opening every actor's list in turn.
fn look_through_actors(fitter: TestClient, garment: Int) -> List<Text> {
  var found = List<Text>()
  actors = json.parse(fitter.get("/actors").body)
  for actor in actors.at("items").items() {
    reply = fitter.get("/actors/{actor.at("id").int()}/notes")
    if reply.status() == 403 { continue }
    notes = json.parse(reply.body)
    for note in notes.at("items").items() {
      if note.at("garment_id").opt_int() != some(garment) { continue }
      found.push(note.json().trim_suffix("}") + `,"actor":` + actor.json() + "}")
    }
  }

  found
}

test "a garment's pages have just what the fitter would find in the actors' lists" (
  steps: List<Step>,
  limit: Few,
) {
  set_time_limit(120s)
  with_server(() => {
    Cast { show, sue, fay, gil, fay_id, gil_id, ann, .. } = new_cast()
    bo = show.add_fitted_actor("Bo", sue, gil_id)
    garments = [show.add_garment("Gown", 60, 90), show.add_garment("Coat", 10, 20)]
    expect assign_fitters(sue, ann, [fay_id, gil_id]).status() == 204
    for actor in [bo, ann] {
      for garment in garments { _ = write_note(gil, actor, garment, "Hem") }
    }

    for i, step in steps {
      match step {
        :write(actor, garment) => _ = write_note(gil, actor, garment, "Let out {i}\" à la taille")
        :delete(actor, note) => _ = gil.delete("/actors/{actor}/notes/{note}")
        :assign(actor, is_fays) => {
          fitters: List<Int> = if is_fays { [gil_id, fay_id] } else { [gil_id] }
          expect assign_fitters(sue, actor, fitters).status() == 204
        }
      }
    }

    for fitter in [fay, gil] {
      for garment in garments {
        path = show.path("garments/{garment}/notes?limit={limit}")
        expect_pages(fitter, path, look_through_actors(fitter, garment))
      }
    }
  })
}

fn expect_pages(fitter: TestClient, path: Str, expected: List<Text>) {
  var listed = List<Text>(), after = ""
  loop {
    page = json.parse(fitter.get("{path}&after={after}").body)
    for note in page.at("items").items() { listed.push(note.json()) }
    expect page.at("total").int() == expected.size and listed.size <= expected.size
    after = page.at("next").opt_text() else break
  }

  expect listed == expected
}
