import server/scenarios
import ./harness { hire, with_server }

with scenarios

test "designers and supervisors add and rename actors, and fitters only see them" {
  with_server(() => {
    (dee, sue) = (hire("Dee", "designer"), hire("Sue", "supervisor"))
    fay = hire("Fay", "fitter")
    id = dee.post("/actors", `{"name":"An"}`).int_at("id")
    expect sue.post("/actors", `{"name":"Bo"}`).status() == 201
    expect sue.patch("/actors/{id}", `{"name":"Ann"}`).status() == 204
    expect fay.post("/actors", `{"name":"Cy"}`).status() == 403
    expect fay.patch("/actors/{id}", `{"name":"Cy"}`).status() == 403

    first = fay.get("/actors?limit=1")
    expect first.json_at("items") == `[{"id":1,"name":"Ann"}]`
    expect fay.get("/actors?after={first.text_at("next")}").text_at("items.0.name") == "Bo"
  })
}
