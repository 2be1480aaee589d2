import json
import keys
import tasks
import server/scenarios { Call, TestClient }
import server/test_db
import ./harness {
  Example, Fitting, assign_fitters, fake_keys, hire, new_fitting, new_show, readme_example,
  run_server, send_behind, with_server,
}

with scenarios

test "a supervisor's list replaces an actor's fitters, and keeps its order" {
  with_server(() => {
    (show, sue) = (new_show(), hire("Sue", "supervisor").client)
    (fay, fin) = (hire("Fay", "fitter"), hire("Fin", "fitter"))
    (ann, bo) = (show.add_actor("Ann"), show.add_actor("Bo"))
    expect assign_fitters(sue, ann, [fin.id, fay.id]).status() == 204
    expect assign_fitters(sue, bo, [fay.id]).status() == 204
    expect show.designer.get("/actors/{ann}/fitters").json_at("fitters")
      == `[{"id":4,"name":"Fin"},{"id":3,"name":"Fay"}]`
    expect fin.client.get("/actors?fitter_id={fin.id}").json_at("items")
      == `[{"id":1,"name":"Ann"}]`

    expect assign_fitters(sue, ann, []).status() == 204
    expect sue.get("/actors/{ann}/fitters").int_at("fitters.size") == 0
    expect sue.get("/actors/{bo}/fitters").int_at("fitters.size") == 1
    expect sue.get("/actors/99/fitters").status() == 404
    expect assign_fitters(sue, 99, [fay.id]).status() == 404
  })
}

test "only a supervisor assigns, and only fitters" {
  with_server(() => {
    (show, sue, fay) = (new_show(), hire("Sue", "supervisor"), hire("Fay", "fitter"))
    ann = show.add_actor("Ann")
    expect assign_fitters(fay.client, ann, [fay.id]).status() == 403
    expect assign_fitters(show.designer, ann, [fay.id]).status() == 403
    for bad in [sue.id, fay.id, 99] {
      expect assign_fitters(sue.client, ann, [fay.id, bad]).status() == 400
    }

    expect sue.client.get("/actors/{ann}/fitters").int_at("fitters.size") == 0
  })
}

test "of lists that are saved at once, one is kept whole" {
  with_server(() => {
    (ann, sue) = (new_show().add_actor("Ann"), hire("Sue", "supervisor").client)
    ids = List.filled_by(4, i => hire("Fitter {i}", "fitter").id)
    _ = tasks.map_index(8, _ => sue.get("/actors"))  // This opens more connections.
    statuses = simulate(only: [], () => {
      tasks.map_index(4, i => assign_fitters(sue, ann, [ids[i]]).status())
    })

    expect statuses == [204, 204, 204, 204]
    expect sue.get("/actors/{ann}/fitters").int_at("fitters.size") == 1
  })
}

// ## Saving a list that was read earlier

fn fitters_of_ann(reader: TestClient) -> List<Int> {
  listed = json.parse(reader.get("/actors/1/fitters").body)
  listed.at("fitters").items().map(fitter => fitter.at("id").int())
}

// Reads Ann's fitters, and returns a client that sends their tag.
fn having_read(supervisor: TestClient) -> TestClient {
  supervisor.with_header("if-match", supervisor.get("/actors/1/fitters").header("etag"))
}

test "a list that's out of date doesn't put back a fitter who was taken off" {
  with_server(() => {
    Example { sue, sam, fay, .. } = readme_example()
    expect assign_fitters(sue, 1, [3, 4]).status() == 204
    out_of_date = having_read(sue)
    expect assign_fitters(sam, 1, [4]).status() == 204

    refused = assign_fitters(out_of_date, 1, [3, 4, 5])
    expect refused.status() == 412 and refused.text_at("code") == "fitters_changed"
    expect fitters_of_ann(sue) == [4] and fay.get("/actors/1/measurements").status() == 403

    expect assign_fitters(having_read(sue), 1, [4, 5]).status() == 204
    expect fitters_of_ann(sue) == [4, 5]
    expect assign_fitters(sue, 1, [3, 4]).status() == 204
    expect fitters_of_ann(sue) == [3, 4]
  })
}

type Who = Int where 0 <= it <= 1
type Lineup = Int where 0 <= it <= 4
type Step = reads(Who) | saves(Who, Lineup) | overwrites(Lineup)

const lineups: List<List<Int>> = [[], [3], [3, 4], [4, 3], [3, 4, 5]]

test "a list is saved just if the fitters and their order are as its supervisor read them" (
  steps: List<Step>,
) {
  with_server(() => {
    Example { sue, sam, .. } = readme_example()
    supervisors = [sue, sam]
    var current: List<Int> = [3]
    var last_reads = supervisors.map(supervisor => (having_read(supervisor), copy current))
    for step in steps {
      match step {
        :reads(who) => last_reads[who] = (having_read(supervisors[who]), current)
        :saves(who, lineup) => {
          (client, seen) = last_reads[who]
          status = assign_fitters(client, 1, lineups[lineup]).status()
          expect status == if seen == current { 204 } else { 412 }
          if status == 204 { current = lineups[lineup] }
        }
        :overwrites(lineup) => {
          expect assign_fitters(sam, 1, lineups[lineup]).status() == 204
          current = lineups[lineup]
        }
      }

      expect fitters_of_ann(sue) == current
    }
  })
}

test "of two supervisors who save what they read at once, the second is refused"
    with Keys, keys.KeyChecks = fake_keys() {
  start: List<Int> = each([], [3, 4])
  run_server(() => {
    Example { sue, sam, .. } = readme_example()
    expect assign_fitters(sue, 1, start).status() == 204
    _ = tasks.map_index(8, _ => sue.get("/actors"))  // This opens more connections.
    (first, second) = send_behind(
      ["lock table actor_fitter in share mode"],
      having_read(sue).new_request("PUT", "/actors/1/fitters", `{"fitter_ids":[3]}`),
      having_read(sam).new_request("PUT", "/actors/1/fitters", `{"fitter_ids":[4]}`),
    )

    expect first.was_held_up and first.reply.status() == 204
    expect second.was_held_up and second.reply.status() == 412
    expect fitters_of_ann(sue) == [3]
  })
}

test "an If-Match that isn't the list's tag saves nothing" {
  with_server(() => {
    Example { sue, .. } = readme_example()
    tag = sue.get("/actors/1/fitters").header("etag")
    for wrong in [" ", `""`, `"3"`, "W/{tag}", tag[..tag.size - 2]] {
      expect assign_fitters(sue.with_header("if-match", wrong), 1, [4]).status() == 412
    }

    expect fitters_of_ann(sue) == [3]
    expect assign_fitters(sue.with_header("if-match", tag), 99, [4]).status() == 404
    expect assign_fitters(sue.with_header("if-match", `"other", ` + tag), 1, [4]).status() == 204
    expect assign_fitters(sue.with_header("if-match", "*"), 1, [5]).status() == 204

    // No other condition is heeded.
    expect assign_fitters(sue.with_header("if-none-match", "*"), 1, [3]).status() == 204
  })
}

// ## A fitter who is working while they're taken off the actor

// Fay has measured Ann, and written a note about a coat.
fn fitting_under_way() -> Fitting {
  fitting = new_fitting()
  fay = fitting.fay.client
  _ = fitting.show.add_garment("Coat", 10, 20)
  expect fay.put("/actors/1/measurements/waist", `{"millimeters":713}`).status() == 204
  expect fay.post("/actors/1/notes", `{"garment_id":1,"text":"Waist 713"}`).status() == 201
  _ = tasks.map_index(8, _ => fay.get("/actors"))  // This opens more connections.
  fitting
}

fn private_rows() -> List<List<Text?>> {
  test_db.rows(
    "select name || millimeters from measurement union all select text from fitting_note order by 1"
  )
}

// Each write to an actor's private rows, with its status when it's allowed.
const private_writes: List<(Str, Str, Str, Int)> = [
  ("PUT", "/actors/1/measurements/waist", `{"millimeters":1}`, 204),
  ("DELETE", "/actors/1/measurements/waist", "", 204),
  ("POST", "/actors/1/notes", `{"text":"Hem"}`, 201),
  ("DELETE", "/actors/1/notes/1", "", 204),
]

fn take_fay_off(sue: scenarios.TestClient) -> Call {
  sue.new_request("PUT", "/actors/1/fitters", `{"fitter_ids":[]}`)
}

test "a write that was let in is refused if the supervisor's change is saved first"
    with Keys, keys.KeyChecks = fake_keys() {
  (method, path, body, _) = each(private_writes)
  run_server(() => {
    Fitting { sue, fay, .. } = fitting_under_way()
    before = private_rows()
    (removal, write) = send_behind(
      ["lock table actor_fitter in share mode"],
      take_fay_off(sue),
      fay.client.new_request(method, path, body),
    )

    expect removal.reply.status() == 204
    expect write.was_held_up and write.reply.status() == 403
    expect private_rows() == before
  })
}

test "the supervisor isn't answered until a write that's under way has been saved"
    with Keys, keys.KeyChecks = fake_keys() {
  (method, path, body, status) = each(private_writes)
  run_server(() => {
    Fitting { sue, fay, .. } = fitting_under_way()
    before = private_rows()
    (write, removal) = send_behind(
      ["lock table measurement, fitting_note in share mode"],
      fay.client.new_request(method, path, body),
      take_fay_off(sue),
    )

    expect write.reply.status() == status and private_rows() != before
    expect removal.was_held_up and removal.reply.status() == 204
  })
}

test "a read that was let in shows nothing that's saved after the fitter is taken off"
    with Keys, keys.KeyChecks = fake_keys() {
  (path, later_status) = each(
    ("/actors/1/measurements", 403),
    ("/actors/1/notes", 403),
    ("/productions/1/garments/1/notes", 200),
  )
  run_server(() => {
    Fitting { sue, fay, .. } = fitting_under_way()
    before = fay.client.get(path).body
    (read, removal) = send_behind(
      [
        "lock table measurement, fitting_note",
        "update measurement set millimeters = 802",
        "update fitting_note set text = 'Waist 802'",
      ],
      fay.client.new_request("GET", path, ""),
      take_fay_off(sue),
    )

    expect not removal.was_held_up and removal.reply.status() == 204
    expect read.was_held_up and read.reply.body == before
    later = fay.client.get(path)
    expect later.status() == later_status
    if later_status == 200 { expect later.body == `{"items":[],"total":0}` }
  })
}
