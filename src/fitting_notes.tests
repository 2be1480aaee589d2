import server/scenarios
import ./harness { Fitting, admin, assign_fitters, new_fitting, with_server }

with scenarios

test "a note may be about a garment, and outlasts it" {
  with_server(() => {
    Fitting { show, ann, fay, .. } = new_fitting()
    (path, coat) = ("/actors/{ann}/notes", show.add_garment("Coat", 10, 20))
    id = fay.client.post(path, `{"garment_id":1,"text":"Take the waist in to 71 cm"}`).int_at("id")
    expect fay.client.post(path, `{"garment_id":99,"text":"Hem"}`).status() == 404
    expect fay.client.post(path, `{"text":""}`).status() == 400
    expect fay.client.get(path).int_at("items.0.garment_id") == coat

    expect show.delete("garments/{coat}").status() == 204
    listed = fay.client.get(path)
    expect listed.json_at("items.0.garment_id") == "null"
    expect listed.text_at("items.0.text") == "Take the waist in to 71 cm"

    expect fay.client.delete("{path}/{id}").status() == 204
    expect fay.client.get(path).int_at("items.size") == 0
  })
}

test "only an actor's current fitters reach the notes" {
  with_server(() => {
    Fitting { show, sue, ann, bo, fay, fin } = new_fitting()
    path = "/actors/{ann}/notes"
    id = fay.client.post(path, `{"text":"Waist 71 cm"}`).int_at("id")
    expect fin.client.get("/actors/{bo}/notes").int_at("items.size") == 0
    expect fin.client.delete("/actors/{bo}/notes/{id}").status() == 404

    expect assign_fitters(sue, ann, [fin.id]).status() == 204
    for outsider in [admin(), sue, show.designer, fay.client] {
      expect outsider.get(path).status() == 403
      expect outsider.post(path, `{"text":"Hem"}`).status() == 403
      expect outsider.delete("{path}/{id}").status() == 403
    }

    expect fin.client.get(path).text_at("items.0.text") == "Waist 71 cm"
  })
}

test "a retry doesn't add a note twice" {
  with_server(() => {
    Fitting { ann, fay, .. } = new_fitting()
    (path, retrying) = ("/actors/{ann}/notes", fay.client.with_header("idempotency-key", "k"))
    expect retrying.post(path, `{"text":"Hem"}`).status() == 201
    expect retrying.post(path, `{"text":"Hem"}`).text_at("code") == "already_done"
    expect fay.client.get(path).int_at("items.size") == 1
  })
}
