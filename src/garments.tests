import keys
import sql
import server/scenarios
import ./harness {
  Cast, fake_keys, hire, new_cast, new_show, open_connections, run_server, send_behind, with_server,
}
import ./samples { Sample, write }

with scenarios

test "a garment's times can be changed, and it can be cut" {
  with_server(() => {
    show = new_show()
    (coat, hat) = (show.add_garment("Coat", 10, 20), show.add_garment("Hat", 0, 0))
    expect show.patch("garments/{coat}", `{"put_on_seconds":25}`).status() == 204
    expect show.patch("garments/{coat}", `{"put_on_seconds":-1}`).status() == 400
    expect show.delete("garments/{hat}").status() == 204
    expect show.get("garments").json_at("items")
      == `[{"id":1,"name":"Coat","take_off_seconds":10,"put_on_seconds":25}]`
  })
}

test "a garment's times can't be left out" {
  with_server(() => {
    expect new_show().post("garments", `{"name":"Coat","put_on_seconds":20}`).status() == 400
  })
}

test "a garment is only edited by a designer, through its own production" {
  with_server(() => {
    (show, other) = (new_show(), new_show())
    coat = show.add_garment("Coat", 10, 20)
    expect other.patch("garments/{coat}", `{"name":"Cape"}`).status() == 404
    expect other.delete("garments/{coat}").status() == 404
    expect other.get("garments").int_at("items.size") == 0

    fay = hire("Fay", "fitter")
    expect fay.patch(show.path("garments/{coat}"), `{"name":"Cape"}`).status() == 403
    expect fay.get(show.path("garments")).text_at("items.0.name") == "Coat"
  })
}

// Each write that names a garment, with its status while the garment exists.
const writes_about_a_garment: List<Sample> = [
  write(:fay, "POST", "/actors/1/notes", `{"garment_id":1,"text":"Hem"}`, status: 201),
  write(:dee, "PATCH", "/productions/1/garments/1", `{"name":"Cape"}`),
  write(
    :dee,
    "PATCH",
    "/productions/1/assignments",
    `{"add":[{"scene_id":1,"actor_id":1,"garment_id":1}]}`,
  ),
]

test "a write that races with its garment's cut is either done first or gets 404"
    with Keys, keys.KeyChecks = fake_keys() {
  sample = each(writes_about_a_garment)
  (is_cut_sent_first, is_cut_held_up) = (each(false, true), each(false, true))
  run_server(() => {
    cast = new_cast()
    Cast { show, dee, .. } = cast
    _ = show.add_scene("Ball", 0, 300)
    coat = show.add_garment("Coat", 10, 20)
    open_connections(dee)
    request = sample.request(cast)
    cut = dee.new_request("DELETE", show.path("garments/{coat}"), "")

    // The first stops the cut once it has deleted the garment. The second lets it overtake a note.
    lock: sql.Statement = if is_cut_held_up {
      "lock table assignment, fitting_note in share mode"
    } else {
      "lock table note_counter in share mode"
    }

    (first, second) = if is_cut_sent_first {
      send_behind([lock], cut, request)
    } else {
      send_behind([lock], request, cut)
    }

    (to_cut, to_write) = if is_cut_sent_first { (first, second) } else { (second, first) }
    expect to_cut.reply.status() == 204
    expect to_write.reply.status() == if is_cut_sent_first { 404 } else { sample.status }
    expect show.get("garments").int_at("items.size") == 0 and show.assignments().is_empty()
  })
}
