import server/scenarios
import ./harness { hire, new_show, with_server }

with scenarios

test "a garment's times can be changed, and it can be cut" {
  with_server(() => {
    show = new_show()
    (coat, hat) = (show.add_garment("Coat", 10, 20), show.add_garment("Hat", 0, 0))
    expect show.patch("garments/{coat}", `{"put_on_seconds":25}`).status() == 204
    expect show.patch("garments/{coat}", `{"put_on_seconds":-1}`).status() == 400
    expect show.delete("garments/{hat}").status() == 204
    expect show.get("garments").json_at("items")
      == `[{"id":1,"name":"Coat","take_off_seconds":10,"put_on_seconds":25}]`
  })
}

test "a garment's times can't be left out" {
  with_server(() => {
    expect new_show().post("garments", `{"name":"Coat","put_on_seconds":20}`).status() == 400
  })
}

test "a garment is only edited by a designer, through its own production" {
  with_server(() => {
    (show, other) = (new_show(), new_show())
    coat = show.add_garment("Coat", 10, 20)
    expect other.patch("garments/{coat}", `{"name":"Cape"}`).status() == 404
    expect other.delete("garments/{coat}").status() == 404
    expect other.get("garments").int_at("items.size") == 0

    fay = hire("Fay", "fitter").client
    expect fay.patch(show.path("garments/{coat}"), `{"name":"Cape"}`).status() == 403
    expect fay.get(show.path("garments")).text_at("items.0.name") == "Coat"
  })
}
