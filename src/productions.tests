import server/scenarios
import ./harness { admin, hire, with_server }

with scenarios

test "designers add and rename productions, which the whole department sees" {
  with_server(() => {
    dee = hire("Dee", "designer")
    id = dee.post("/productions", `{"name":"Hamet"}`).int_at("id")
    expect dee.patch("/productions/{id}", `{"name":"Hamlet"}`).status() == 204
    expect dee.patch("/productions/99", `{"name":"Lear"}`).status() == 404

    for role in ["fitter", "supervisor"] {
      other = hire(role, role)
      expect other.post("/productions", `{"name":"Lear"}`).status() == 403
      expect other.patch("/productions/{id}", `{"name":"Lear"}`).status() == 403
      expect other.get("/productions").json_at("items") == `[{"id":1,"name":"Hamlet"}]`
    }

    expect admin().get("/productions").status() == 403
  })
}
