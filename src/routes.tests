import keys
import server/db { Schema }
import server/scenarios
import server/test_db
import ./accounts
import ./database
import ./harness { conflict_code, fake_keys, hire, under }

with scenarios

// None of the register's handlers returns its refusal, so this test has a server of its own.

fn add_actor_and_reply(editor: access.ActorEditor, edit tx: Tx, status: Int) -> http.Response {
  tx.execute("insert into {access.actors_to_edit(editor)} (name) values ('Ann')")
  http.json(u16(status), "\{}")
}

fn serve_careless_route() {
  admin_token = Keys.get("ADMIN_TOKEN") else panic("the harness gives one")
  with db.Db = db.open_from_settings(db.all_read_committed()) {
    http.serve(
      "127.0.0.1",
      8090,
      http.Config {},
      request => access.sign_in(request, admin_token),
      http.json_errors,
      router => {
        accounts.add_routes(edit router)
        add_write(edit router, "POST /careless/:status", add_actor_and_reply)
      },
    )
  }
}

fn careless_main() -> u8 {
  serve_careless_route() catch _ { return 1 }
  0
}

test "a handler that returns a 4xx or a 5xx is rolled back, as if it had failed"
    with Keys, keys.KeyChecks = fake_keys() {
  (status, has_key) = (each(400, 404, 409, 412, 500), each(false, true))
  test_db.run(careless_main, database.Migrations.steps, () => {
    dee = under(if has_key { "k" } else { "" }, hire("Dee", "designer"))
    refused = dee.post("/careless/{status}", "")
    expect refused.status() == status and test_db.rows("select name from actor").is_empty()

    corrected = dee.post("/careless/201", "")
    if has_key and status is 404 | 409 | 412 {
      expect conflict_code(corrected) == "already_refused"
        and test_db.rows("select name from actor").is_empty()
    } else {
      expect corrected.status() == 201 and test_db.rows("select name from actor").size == 1
    }
  })
}
