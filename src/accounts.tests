import server/scenarios { anonymous }
import ./harness { admin, hire, with_server, with_token }

with scenarios

test "only the administrator adds accounts" {
  with_server(() => {
    body = `{"name":"Fay","role":"fitter"}`
    expect anonymous().post("/accounts", body).status() == 401
    expect with_token("stranger", "a token that nobody issued").post("/accounts", body).status()
      == 401
    for role in ["designer", "fitter", "supervisor"] {
      expect hire(role, role).client.post("/accounts", body).status() == 403
    }

    expect admin().post("/accounts", body).status() == 201
  })
}

test "an account needs a name and a known role" {
  with_server(() => {
    expect admin().post("/accounts", `{"name":" ","role":"fitter"}`).status() == 400
    expect admin().post("/accounts", `{"name":"Fay","role":"admin"}`).status() == 400
  })
}
