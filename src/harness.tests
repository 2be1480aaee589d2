// Helpers for the tests that run the real server, beside an empty database.
import json { Json }
import keys { FakeKeys }
import sql
import tasks
import server/db { Schema }
import server/scenarios { Call, Reply, TestClient, as_user }
import server/test_db
import ./database
import ./main

const admin_token: Str = "the admin's token for tests"

// The test database accepts any client, so its password is empty.
pub fn fake_keys() -> FakeKeys {
  FakeKeys.with_keys([("DATABASE_URL", "".bytes), ("ADMIN_TOKEN", admin_token.bytes)])
}

pub fn with_server(scene: fn()) {
  with Keys, KeyChecks = fake_keys() { run_server(scene) }
}

// For a scene that connects to the database itself, whose test has to provide the keys.
pub fn run_server(scene: fn()) { test_db.run(main.main, database.Migrations.steps, scene) }

// A migration that changes what's stored, and how many come before it in database.stet.
pub table Upgrade           | earlier_steps: Size {
  number_notes_by_actor     | 10
  create_cue                | 11
  index_measurement_by_name | 13
}

// Starts the server on a database from just before that migration. It has the fitter Flo as account
// 1, the actors Ann and Bo, and `old_rows`. The test has to provide the keys.
pub fn run_after(upgrade: Upgrade, old_rows: Sql, scene: fn()) {
  people: Sql = """
    insert into account (name, role) values ('Flo', 'fitter');
    insert into actor (name) values ('Ann'), ('Bo')
    """
  old_steps = database.Migrations.steps[..upgrade.earlier_steps]
  test_db.run(main.main, old_steps, inserts: [people, old_rows], scene)
}

pub fn with_token(name: Str, token: Str) -> TestClient {
  as_user(name).with_header("authorization", "Bearer {token}")
}

pub fn admin() -> TestClient { with_token("admin", admin_token) }

// Returns a client who sends this Idempotency-Key.
pub fn under(key: Str, client: TestClient) -> TestClient {
  client.with_header("idempotency-key", key)
}

// Returns the code of a reply, which has to be a 409.
pub fn conflict_code(reply: Reply) -> Text {
  expect reply.status() == 409
  reply.text_at("code")
}

// Returns the new account's id, and a client who has its token.
pub fn hire_with_id(name: Str, role: Str) -> (Int, TestClient) {
  added = admin().post("/accounts", json.object().put("name", name).put("role", role).finish())
  (added.int_at("id"), with_token(name, added.text_at("token")))
}

pub fn hire(name: Str, role: Str) -> TestClient { hire_with_id(name, role).1 }

// A production, and who sends the requests about it.
pub data Show { id: Int, caller: TestClient }

// Its caller is a new designer.
pub fn new_show() -> Show {
  dee = hire("Dee", "designer")
  Show { id: dee.post("/productions", `{"name":"Hamlet"}`).int_at("id"), caller: dee }
}

pub fn Show.called_by(self, caller: TestClient) -> Show { Show { id: @id, caller } }
pub fn Show.path(self, rest: Str) -> Text { "/productions/{@id}/{rest}" }
pub fn Show.get(self, rest: Str) -> Reply { @caller.get(@path(rest)) }
pub fn Show.post(self, rest: Str, body: Str) -> Reply { @caller.post(@path(rest), body) }
pub fn Show.patch(self, rest: Str, body: Str) -> Reply { @caller.patch(@path(rest), body) }
pub fn Show.delete(self, rest: Str) -> Reply { @caller.delete(@path(rest)) }

pub fn Show.add_scene(self, name: Str, starts: Int, ends: Int) -> Int {
  body = json.object().put("name", name).put("starts", starts).put("ends", ends)
  @post("scenes", body.finish()).int_at("id")
}

pub fn Show.add_garment(self, name: Str, take_off: Int, put_on: Int) -> Int {
  body =
    json.object().put("name", name).put("take_off_seconds", take_off).put("put_on_seconds", put_on)
  @post("garments", body.finish()).int_at("id")
}

pub fn Show.add_actor(self, name: Str) -> Int {
  @caller.post("/actors", json.object().put("name", name).finish()).int_at("id")
}

// The ids of a scene, an actor and a garment.
pub type Worn = (Int, Int, Int)

data Assignment is Json { scene_id: Int, actor_id: Int, garment_id: Int }

fn as_assignments(worn: [Worn]) -> List<Assignment> {
  worn.map(((scene_id, actor_id, garment_id)) => Assignment { scene_id, actor_id, garment_id })
}

pub fn Show.assign(self, add: [Worn], remove: [Worn] = []) -> Reply {
  body = json.object().put("add", as_assignments(add)).put("remove", as_assignments(remove))
  @patch("assignments", body.finish())
}

pub fn Show.assignments(self, query: Str = "") -> List<Worn> {
  listed = json.try_decode<List<Assignment>>(@get("assignments{query}").json_at("items"))
    else panic("the reply lists assignments")
  listed.map(one => (one.scene_id, one.actor_id, one.garment_id))
}

data CueKey is Json { scene_id: Int, actor_id: Int }

// A cue as it's sent.
pub data Cue is Json {
  scene_id: Int,
  actor_id: Int,
  enters_late_seconds: Int,
  exits_early_seconds: Int,
}

pub fn cue(scene_id: Int, actor_id: Int, late: Int = 0, early: Int = 0) -> Cue {
  Cue { scene_id, actor_id, enters_late_seconds: late, exits_early_seconds: early }
}

// The times that a cue comes to, from the top of the show.
pub data OnStage is Json { scene_id: Int, actor_id: Int, enters: Int, exits: Int }

pub fn on_stage(scene_id: Int, actor_id: Int, enters: Int, exits: Int) -> OnStage {
  OnStage { scene_id, actor_id, enters, exits }
}

pub fn Show.cue(self, set_cues: [Cue], clear: [(Int, Int)] = [], add: [Worn] = []) -> Reply {
  clear_cues = clear.map(((scene_id, actor_id)) => CueKey { scene_id, actor_id })
  body = json.object().put("set_cues", set_cues).put("clear_cues", clear_cues)
  @patch("assignments", body.put("add", as_assignments(add)).finish())
}

pub fn Show.cue_times(self, query: Str = "") -> List<OnStage> {
  json.try_decode<List<OnStage>>(@get("cues{query}").json_at("items"))
    else panic("the reply lists cues")
}

// Returns the time to spare in each of the report's changes.
pub fn Show.spares(self, query: Str = "") -> List<Int> {
  report = json.parse(@get("quick-changes{query}").body)
  report.at("items").items().map(item => item.at("spare_seconds").int())
}

pub fn assign_fitters(client: TestClient, actor_id: Int, fitter_ids: [Int]) -> Reply {
  client.put("/actors/{actor_id}/fitters", json.object().put("fitter_ids", fitter_ids).finish())
}

// ## The cast

// Dee is the show's designer and Sue is a supervisor. Fay is the fitter of the actor Ann, and Gil
// is a fitter who has no actor yet. In an empty database, those four accounts are 1 to 4.
pub data Cast {
  show: Show,
  dee: TestClient,
  sue: TestClient,
  fay: TestClient,
  gil: TestClient,
  fay_id: Int,
  gil_id: Int,
  ann: Int,
}

// The show has no scenes or garments yet.
pub fn new_cast() -> Cast {
  (show, sue) = (new_show(), hire("Sue", "supervisor"))
  (fay_id, fay) = hire_with_id("Fay", "fitter")
  (gil_id, gil) = hire_with_id("Gil", "fitter")
  ann = show.add_fitted_actor("Ann", sue, fay_id)
  Cast { dee: show.caller, show, sue, fay, gil, fay_id, gil_id, ann }
}

pub fn Show.add_fitted_actor(self, name: Str, supervisor: TestClient, fitter_id: Int) -> Int {
  actor = @add_actor(name)
  expect assign_fitters(supervisor, actor, [fitter_id]).status() == 204
  actor
}

// The ids in the example in README.md, which starts from an empty database.
pub const ball_id = 1
pub const duel_id = 2
pub const gown_id = 1
pub const coat_id = 2

// That example up to its first report, when Ann has 20 s to spare.
pub fn readme_plan() -> Cast {
  cast = new_cast()
  Cast { show, ann, .. } = cast
  (ball, duel) = (show.add_scene("Ball", 0, 300), show.add_scene("Duel", 400, 600))
  (gown, coat) = (show.add_garment("Gown", 60, 90), show.add_garment("Coat", 10, 20))
  expect show.assign([(ball, ann, gown), (duel, ann, coat)]).status() == 204
  cast
}

// That example to its end, when she has a measurement, a cue and no time to spare.
pub fn readme_example() -> Cast {
  cast = readme_plan()
  Cast { show, fay, ann, .. } = cast
  expect show.cue([cue(ball_id, ann, early: 30)]).status() == 204
  expect show.patch("scenes/{duel_id}", `{"starts":350}`).status() == 204
  expect measure(fay, ann, "waist", 710).status() == 204
  cast
}

// ## A fitter's work

pub fn measure(fitter: TestClient, actor: Int, name: Str, millimeters: Int) -> Reply {
  body = json.object().put("millimeters", millimeters).finish()
  fitter.put("/actors/{actor}/measurements/{name.percent_encode()}", body)
}

pub fn measurements_of(fitter: TestClient, actor: Int) -> List<(Text, Int)> {
  listed = json.parse(fitter.get("/actors/{actor}/measurements").body)
  listed.at("items").items().map(one => (one.at("name").text(), one.at("millimeters").int()))
}

// ## Requests at once

// Has the server open several connections to the database. Call it before a race, or the first
// request would finish while the others were still connecting.
pub fn open_connections(member: TestClient) { _ = tasks.map_index(8, _ => member.get("/actors")) }

pub data Answer { reply: Reply, was_held_up: Bool }

// Runs the statements in a transaction, which keeps its locks while two requests are sent in order.
pub fn send_behind(statements: [sql.Statement], first: Call, second: Call) -> (Answer, Answer) {
  released_at = Clock.monotonic() + 1s
  (_, to_first, to_second) = tasks.all(
    () => with db.Pool = db.new_pool(), db.Db = test_db.of_scene() {
      db.transaction_no_retry(tx => {
        for statement in statements { tx.execute(statement) }
        _ = tasks.sleep(1s)
      })
    },
    () => send_after(200ms, first, released_at),
    () => send_after(400ms, second, released_at),
  )

  (to_first, to_second)
}

fn send_after(delay: Duration, call: Call, released_at: MonotonicTime) -> Answer {
  _ = tasks.sleep(delay)
  reply = call.send()
  Answer { reply, was_held_up: Clock.monotonic() >= released_at }
}
