import server/scenarios { anonymous }
import ./harness { Cast, admin, hire, hire_with_id, new_cast, with_server, with_token }

with scenarios

test "only the administrator adds accounts" {
  with_server(() => {
    body = `{"name":"Fay","role":"fitter"}`
    expect anonymous().post("/accounts", body).status() == 401
    expect with_token("stranger", "a token that nobody issued").post("/accounts", body).status()
      == 401
    for role in ["designer", "fitter", "supervisor"] {
      expect hire(role, role).post("/accounts", body).status() == 403
    }

    expect admin().post("/accounts", body).status() == 201
  })
}

test "an account needs a name and a known role" {
  with_server(() => {
    expect admin().post("/accounts", `{"name":" ","role":"fitter"}`).status() == 400
    expect admin().post("/accounts", `{"name":"Fay","role":"admin"}`).status() == 400
  })
}

test "a new token ends the last one, and a revoked one stops working" {
  with_server(() => {
    (fay_id, fay) = hire_with_id("Fay", "fitter")
    path = "/accounts/{fay_id}/token"
    expect fay.get("/accounts").status() == 200

    renewed = with_token("Fay", admin().post(path, "").text_at("token"))
    expect fay.get("/accounts").status() == 401
    expect renewed.get("/accounts").json_at("items")
      == `[{"id":1,"name":"Fay","role":"fitter","has_token":true}]`

    expect admin().delete(path).status() == 204
    expect renewed.get("/accounts").status() == 401
    expect admin().get("/accounts").json_at("items.0.has_token") == "false"
    expect admin().post("/accounts/99/token", "").status() == 404
  })
}

test "a supervisor can't get a fitter's token" {
  with_server(() => {
    Cast { sue, fay_id, .. } = new_cast()
    expect sue.post("/accounts/{fay_id}/token", "").status() == 403
    expect sue.delete("/accounts/{fay_id}/token").status() == 403
  })
}
