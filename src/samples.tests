// Requests as data, for the tests that try each of several. Every route has one here.
import server/scenarios { Call, Reply, TestClient }
import server/test_db
import ./harness { Cast, admin, readme_example }

pub type Who = admin | dee | sue | fay

// `status` is what the request should get, and `takes` has the names that its query may have.
pub data Sample {
  who: Who,
  method: Str,
  path: Str,
  body: Str = "",
  status: Int = 200,
  takes: [Str] = [],
}

pub fn write(who: Who, method: Str, path: Str, body: Str = "", status: Int = 204) -> Sample {
  Sample { who, method, path, body, status }
}

pub fn Sample.send(self, client: TestClient, query: Str = "") -> Reply {
  client.call(@method, "{@path}{query}", @body)
}

// Returns the request from the sample's own caller, to send later.
pub fn Sample.request(self, cast: Cast) -> Call {
  client_of(cast, @who).new_request(@method, @path, @body)
}

pub fn client_of(cast: Cast, who: Who) -> TestClient {
  match who {
    :admin => admin()
    :dee => cast.dee
    :sue => cast.sue
    :fay => cast.fay
  }
}

// ## Every route
// Each of these succeeds after `readme_example_with_note`.

const paging: [Str] = ["after", "limit"]

pub const reads: List<Sample> = [
  Sample { who: :admin, method: "GET", path: "/accounts", takes: paging },
  Sample { who: :fay, method: "GET", path: "/actors", takes: ["after", "limit", "fitter_id"] },
  Sample { who: :fay, method: "GET", path: "/actors/1/fitters" },
  Sample { who: :fay, method: "GET", path: "/actors/1/measurements", takes: paging },
  Sample { who: :fay, method: "GET", path: "/actors/1/notes", takes: paging },
  Sample { who: :fay, method: "GET", path: "/productions", takes: paging },
  Sample { who: :fay, method: "GET", path: "/productions/1/scenes", takes: paging },
  Sample { who: :fay, method: "GET", path: "/productions/1/garments", takes: paging },
  Sample { who: :fay, method: "GET", path: "/productions/1/garments/1/notes", takes: paging },
  Sample {
    who: :fay,
    method: "GET",
    path: "/productions/1/assignments",
    takes: ["after", "limit", "scene_id", "actor_id", "garment_id"],
  },
  Sample {
    who: :fay,
    method: "GET",
    path: "/productions/1/cues",
    takes: ["after", "limit", "scene_id", "actor_id"],
  },
  Sample {
    who: :fay,
    method: "GET",
    path: "/productions/1/quick-changes",
    takes: ["after", "max_spare_seconds"],
  },
]

// All but the one for a new token.
pub const writes: List<Sample> = [
  write(:admin, "POST", "/accounts", `{"name":"Flo","role":"fitter"}`, status: 201),
  write(:admin, "DELETE", "/accounts/4/token"),
  write(:sue, "POST", "/actors", `{"name":"Bo"}`, status: 201),
  write(:sue, "PATCH", "/actors/1", `{"name":"Anne"}`),
  write(:sue, "PUT", "/actors/1/fitters", `{"fitter_ids":[3,4]}`),
  write(:fay, "PUT", "/actors/1/measurements/hip", `{"millimeters":950}`),
  write(:fay, "DELETE", "/actors/1/measurements/waist"),
  write(:fay, "POST", "/actors/1/notes", `{"text":"Cuffs"}`, status: 201),
  write(:fay, "DELETE", "/actors/1/notes/1"),
  write(:dee, "POST", "/productions", `{"name":"Lear"}`, status: 201),
  write(:dee, "PATCH", "/productions/1", `{"name":"Macbeth"}`),
  write(:dee, "PATCH", "/productions/1/assignments", `{"set_cues":[{"scene_id":2,"actor_id":1}]}`),
  write(
    :dee,
    "POST",
    "/productions/1/scenes",
    `{"name":"Feast","starts":700,"ends":800}`,
    status: 201,
  ),
  write(:dee, "PATCH", "/productions/1/scenes/1", `{"name":"Masque"}`),
  write(:dee, "DELETE", "/productions/1/scenes/2"),
  write(
    :dee,
    "POST",
    "/productions/1/garments",
    `{"name":"Hat","take_off_seconds":1,"put_on_seconds":1}`,
    status: 201,
  ),
  write(:dee, "PATCH", "/productions/1/garments/1", `{"name":"Robe"}`),
  write(:dee, "DELETE", "/productions/1/garments/2"),
]

pub const new_token: Sample = write(:admin, "POST", "/accounts/4/token", status: 201)

pub fn readme_example_with_note() -> Cast {
  cast = readme_example()
  expect cast.fay.post("/actors/1/notes", `{"garment_id":1,"text":"Hem"}`).status() == 201
  cast
}

// Every row of the register.
pub fn register() -> List<List<Text?>> {
  test_db.rows("""
    select one::text from account one union all select one::text from actor one
    union all select one::text from actor_fitter one union all select one::text from measurement one
    union all select one::text from fitting_note one union all select one::text from note_counter one
    union all select one::text from production one union all select one::text from scene one
    union all select one::text from garment one union all select one::text from assignment one
    union all select one::text from cue one order by 1
    """)
}
