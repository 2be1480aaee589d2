import keys
import tasks
import server/db { Schema }
import server/scenarios
import server/test_db
import ./database
import ./harness {
  Fitting, admin, assign_fitters, fake_keys, hire, new_fitting, run_server, send_behind,
  with_server,
}
import ./main

with scenarios

test "a note may be about a garment, and outlasts it" {
  with_server(() => {
    Fitting { show, ann, fay, .. } = new_fitting()
    (path, coat) = ("/actors/{ann}/notes", show.add_garment("Coat", 10, 20))
    id = fay.client.post(path, `{"garment_id":1,"text":"Take the waist in to 71 cm"}`).int_at("id")
    expect fay.client.post(path, `{"garment_id":99,"text":"Hem"}`).status() == 404
    expect fay.client.post(path, `{"text":""}`).status() == 400
    expect fay.client.get(path).int_at("items.0.garment_id") == coat

    expect show.delete("garments/{coat}").status() == 204
    listed = fay.client.get(path)
    expect listed.json_at("items.0.garment_id") == "null"
    expect listed.text_at("items.0.text") == "Take the waist in to 71 cm"

    expect fay.client.delete("{path}/{id}").status() == 204
    expect fay.client.get(path).int_at("items.size") == 0
  })
}

test "a note is kept if its garment is cut while it's being saved"
    with Keys, keys.KeyChecks = fake_keys() {
  run_server(() => {
    Fitting { show, ann, fay, .. } = new_fitting()
    (path, coat) = ("/actors/{ann}/notes", show.add_garment("Coat", 10, 20))
    _ = tasks.map_index(8, _ => fay.client.get("/actors"))  // This opens more connections.
    (note, cut) = send_behind(
      ["lock table note_counter in share mode"],
      fay.client.new_request("POST", path, `{"garment_id":1,"text":"Hem"}`),
      show.designer.new_request("DELETE", show.path("garments/{coat}"), ""),
    )

    expect note.reply.status() == 201 and cut.reply.status() == 204
    listed = fay.client.get(path)
    expect listed.text_at("items.0.text") == "Hem"
      and listed.json_at("items.0.garment_id") == "null"
  })
}

test "only an actor's current fitters reach the notes" {
  with_server(() => {
    Fitting { show, sue, ann, bo, fay, fin } = new_fitting()
    path = "/actors/{ann}/notes"
    id = fay.client.post(path, `{"text":"Waist 71 cm"}`).int_at("id")
    expect fin.client.get("/actors/{bo}/notes").int_at("items.size") == 0
    expect fin.client.delete("/actors/{bo}/notes/{id}").status() == 404

    expect assign_fitters(sue, ann, [fin.id]).status() == 204
    for outsider in [admin(), sue, show.designer, fay.client] {
      expect outsider.get(path).status() == 403
      expect outsider.post(path, `{"text":"Hem"}`).status() == 403
      expect outsider.delete("{path}/{id}").status() == 403
    }

    expect fin.client.get(path).text_at("items.0.text") == "Waist 71 cm"
  })
}

test "a retry doesn't add a note twice" {
  with_server(() => {
    Fitting { ann, fay, .. } = new_fitting()
    (path, retrying) = ("/actors/{ann}/notes", fay.client.with_header("idempotency-key", "k"))
    expect retrying.post(path, `{"text":"Hem"}`).status() == 201
    expect retrying.post(path, `{"text":"Hem"}`).text_at("code") == "already_done"
    expect fay.client.get(path).int_at("items.size") == 1
  })
}

test "each actor's notes are numbered apart, and no id is used twice" {
  with_server(() => {
    Fitting { ann, bo, fay, fin, .. } = new_fitting()
    (anns, bos) = ("/actors/{ann}/notes", "/actors/{bo}/notes")
    expect fay.client.post(anns, `{"text":"Hem"}`).int_at("id") == 1
    expect fin.client.post(bos, `{"text":"Cuffs"}`).int_at("id") == 1

    expect fin.client.delete("{bos}/1").status() == 204
    expect fay.client.get(anns).text_at("items.0.text") == "Hem"
    expect fin.client.post(bos, `{"text":"Collar"}`).int_at("id") == 2
  })
}

test "notes that are written at once each get an id" {
  with_server(() => {
    Fitting { sue, ann, fay, fin, .. } = new_fitting()
    expect assign_fitters(sue, ann, [fay.id, fin.id]).status() == 204
    _ = tasks.map_index(8, _ => sue.get("/actors"))  // This opens more connections.
    fitters = [fay.client, fin.client]
    ids = tasks.map_index(4, i => {
      fitters[i % 2].post("/actors/{ann}/notes", `{"text":"Hem"}`).int_at("id")
    })

    expect ids.sorted() == [1, 2, 3, 4]
  })
}

test "notes from before they were numbered by actor keep their ids"
    with Keys, keys.KeyChecks = fake_keys() {
  old_rows: Sql = """
    insert into account (name, role) values ('Flo', 'fitter');
    insert into actor (name) values ('Ann'), ('Bo');
    insert into fitting_note (actor_id, text, written_by, written_at)
    values (1, 'Hem', 1, now()), (2, 'Cuffs', 1, now()), (1, 'Collar', 1, now())
    """
  test_db.run(main.main, database.Migrations.steps[..10], inserts: [old_rows], () => {
    fay = hire("Fay", "fitter")
    expect assign_fitters(hire("Sue", "supervisor").client, 1, [fay.id]).status() == 204
    expect fay.client.post("/actors/1/notes", `{"text":"Waist"}`).int_at("id") == 4
    listed = fay.client.get("/actors/1/notes")
    expect [0, 1, 2].map(i => listed.int_at("items.{i}.id")) == [1, 3, 4]
  })
}
