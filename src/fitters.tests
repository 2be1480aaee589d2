import json
import keys
import tasks
import server/scenarios { Call, TestClient }
import server/test_db
import ./harness {
  Cast, assign_fitters, fake_keys, hire, hire_with_id, measure, new_cast, new_show,
  open_connections, readme_example, run_server, send_behind, with_server,
}
import ./samples { Sample, reads, write }

with scenarios

test "a supervisor's list replaces an actor's fitters, and keeps its order" {
  with_server(() => {
    Cast { show, dee, sue, gil, fay_id, gil_id, ann, .. } = new_cast()
    bo = show.add_actor("Bo")
    expect assign_fitters(sue, ann, [gil_id, fay_id]).status() == 204
    expect assign_fitters(sue, bo, [fay_id]).status() == 204
    expect dee.get("/actors/{ann}/fitters").json_at("fitters")
      == `[{"id":4,"name":"Gil"},{"id":3,"name":"Fay"}]`
    expect gil.get("/actors?fitter_id={gil_id}").json_at("items") == `[{"id":1,"name":"Ann"}]`

    expect assign_fitters(sue, ann, []).status() == 204
    expect sue.get("/actors/{ann}/fitters").int_at("fitters.size") == 0
    expect sue.get("/actors/{bo}/fitters").int_at("fitters.size") == 1
    expect sue.get("/actors/99/fitters").status() == 404
    expect assign_fitters(sue, 99, [fay_id]).status() == 404
  })
}

test "only a supervisor assigns, and only fitters" {
  with_server(() => {
    Cast { show, dee, sue, fay, fay_id, .. } = new_cast()
    bo = show.add_actor("Bo")
    expect assign_fitters(fay, bo, [fay_id]).status() == 403
    expect assign_fitters(dee, bo, [fay_id]).status() == 403
    (supervisor_id, _) = hire_with_id("Sam", "supervisor")
    for bad in [supervisor_id, fay_id, 99] {
      expect assign_fitters(sue, bo, [fay_id, bad]).status() == 400
    }

    expect sue.get("/actors/{bo}/fitters").int_at("fitters.size") == 0
  })
}

test "of lists that are saved at once, one is kept whole" {
  with_server(() => {
    (ann, sue) = (new_show().add_actor("Ann"), hire("Sue", "supervisor"))
    ids = List.filled_by(4, i => hire_with_id("Fitter {i}", "fitter").0)
    open_connections(sue)
    statuses = simulate(only: [], () => {
      tasks.map_index(4, i => assign_fitters(sue, ann, [ids[i]]).status())
    })

    expect statuses == [204, 204, 204, 204]
    expect sue.get("/actors/{ann}/fitters").int_at("fitters.size") == 1
  })
}

// ## Saving a list that was read earlier

fn fitters_of_ann(reader: TestClient) -> List<Int> {
  listed = json.parse(reader.get("/actors/1/fitters").body)
  listed.at("fitters").items().map(fitter => fitter.at("id").int())
}

// Reads Ann's fitters, and returns a client that sends their tag.
fn having_read(supervisor: TestClient) -> TestClient {
  supervisor.with_header("if-match", supervisor.get("/actors/1/fitters").header("etag"))
}

test "a list that's out of date doesn't put back a fitter who was taken off" {
  with_server(() => {
    Cast { sue, fay, fay_id, gil_id, .. } = readme_example()
    (hal_id, _) = hire_with_id("Hal", "fitter")
    sam = hire("Sam", "supervisor")
    expect assign_fitters(sue, 1, [fay_id, gil_id]).status() == 204
    out_of_date = having_read(sue)
    expect assign_fitters(sam, 1, [gil_id]).status() == 204

    refused = assign_fitters(out_of_date, 1, [fay_id, gil_id, hal_id])
    expect refused.status() == 412 and refused.text_at("code") == "fitters_changed"
    expect fitters_of_ann(sue) == [gil_id] and fay.get("/actors/1/measurements").status() == 403

    expect assign_fitters(having_read(sue), 1, [gil_id, hal_id]).status() == 204
    expect fitters_of_ann(sue) == [gil_id, hal_id]
    expect assign_fitters(sue, 1, [fay_id, gil_id]).status() == 204
    expect fitters_of_ann(sue) == [fay_id, gil_id]
  })
}

type Who = Int where 0 <= it <= 1
type Lineup = Int where 0 <= it <= 4
type Step = reads(Who) | saves(Who, Lineup) | overwrites(Lineup)

const lineups: List<List<Int>> = [[], [3], [3, 4], [4, 3], [3, 4, 5]]

test "a list is saved just if the fitters and their order are as its supervisor read them" (
  steps: List<Step>,
) {
  with_server(() => {
    Cast { sue, .. } = readme_example()
    expect hire_with_id("Hal", "fitter").0 == 5
    sam = hire("Sam", "supervisor")
    supervisors = [sue, sam]
    var current: List<Int> = [3]
    var last_reads = supervisors.map(supervisor => (having_read(supervisor), copy current))
    for step in steps {
      match step {
        :reads(who) => last_reads[who] = (having_read(supervisors[who]), current)
        :saves(who, lineup) => {
          (client, seen) = last_reads[who]
          status = assign_fitters(client, 1, lineups[lineup]).status()
          expect status == if seen == current { 204 } else { 412 }
          if status == 204 { current = lineups[lineup] }
        }
        :overwrites(lineup) => {
          expect assign_fitters(sam, 1, lineups[lineup]).status() == 204
          current = lineups[lineup]
        }
      }

      expect fitters_of_ann(sue) == current
    }
  })
}

test "of two supervisors who save what they read at once, the second is refused"
    with Keys, keys.KeyChecks = fake_keys() {
  start: List<Int> = each([], [3, 4])
  run_server(() => {
    Cast { sue, fay_id, .. } = readme_example()
    sam = hire("Sam", "supervisor")
    expect assign_fitters(sue, 1, start).status() == 204
    open_connections(sue)
    (first, second) = send_behind(
      ["lock table actor_fitter in share mode"],
      having_read(sue).new_request("PUT", "/actors/1/fitters", `{"fitter_ids":[3]}`),
      having_read(sam).new_request("PUT", "/actors/1/fitters", `{"fitter_ids":[4]}`),
    )

    expect first.was_held_up and first.reply.status() == 204
    expect second.was_held_up and second.reply.status() == 412
    expect fitters_of_ann(sue) == [fay_id]
  })
}

test "an If-Match that isn't the list's tag saves nothing" {
  with_server(() => {
    Cast { sue, fay_id, gil_id, .. } = readme_example()
    (hal_id, _) = hire_with_id("Hal", "fitter")
    tag = sue.get("/actors/1/fitters").header("etag")
    for wrong in [" ", `""`, `"3"`, "W/{tag}", tag[..tag.size - 2]] {
      expect assign_fitters(sue.with_header("if-match", wrong), 1, [gil_id]).status() == 412
    }

    expect fitters_of_ann(sue) == [fay_id]
    expect assign_fitters(sue.with_header("if-match", tag), 99, [gil_id]).status() == 404
    expect assign_fitters(sue.with_header("if-match", `"other", ` + tag), 1, [gil_id]).status()
      == 204
    expect assign_fitters(sue.with_header("if-match", "*"), 1, [hal_id]).status() == 204

    // No other condition is heeded.
    expect assign_fitters(sue.with_header("if-none-match", "*"), 1, [fay_id]).status() == 204
  })
}

// ## A fitter who is working while they're taken off the actor

// Fay has measured Ann, and written a note about a coat.
fn fitting_under_way() -> Cast {
  cast = new_cast()
  fay = cast.fay
  _ = cast.show.add_garment("Coat", 10, 20)
  expect measure(fay, cast.ann, "waist", 713).status() == 204
  expect fay.post("/actors/1/notes", `{"garment_id":1,"text":"Waist 713"}`).status() == 201
  open_connections(fay)
  cast
}

fn private_rows() -> List<List<Text?>> {
  test_db.rows(
    "select name || millimeters from measurement union all select text from fitting_note order by 1"
  )
}

// Each write to an actor's private rows, with its status when it's allowed.
const private_writes: List<Sample> = [
  write(:fay, "PUT", "/actors/1/measurements/waist", `{"millimeters":1}`),
  write(:fay, "DELETE", "/actors/1/measurements/waist"),
  write(:fay, "POST", "/actors/1/notes", `{"text":"Hem"}`, status: 201),
  write(:fay, "DELETE", "/actors/1/notes/1"),
]

fn take_fay_off(sue: scenarios.TestClient) -> Call {
  sue.new_request("PUT", "/actors/1/fitters", `{"fitter_ids":[]}`)
}

test "a write that was let in is refused if the supervisor's change is saved first"
    with Keys, keys.KeyChecks = fake_keys() {
  sample = each(private_writes)
  run_server(() => {
    cast = fitting_under_way()
    before = private_rows()
    (removal, to_write) = send_behind(
      ["lock table actor_fitter in share mode"],
      take_fay_off(cast.sue),
      sample.request(cast),
    )

    expect removal.reply.status() == 204
    expect to_write.was_held_up and to_write.reply.status() == 403
    expect private_rows() == before
  })
}

test "the supervisor isn't answered until a write that's under way has been saved"
    with Keys, keys.KeyChecks = fake_keys() {
  sample = each(private_writes)
  run_server(() => {
    cast = fitting_under_way()
    before = private_rows()
    (to_write, removal) = send_behind(
      ["lock table measurement, fitting_note in share mode"],
      sample.request(cast),
      take_fay_off(cast.sue),
    )

    expect to_write.reply.status() == sample.status and private_rows() != before
    expect removal.was_held_up and removal.reply.status() == 204
  })
}

test "a read that was let in shows nothing that's saved after the fitter is taken off"
    with Keys, keys.KeyChecks = fake_keys() {
  (path, later_status) = each(
    ("/actors/1/measurements", 403),
    ("/actors/1/notes", 403),
    ("/productions/1/garments/1/notes", 200),
  )
  run_server(() => {
    Cast { sue, fay, .. } = fitting_under_way()
    before = fay.get(path).body
    (read, removal) = send_behind(
      [
        "lock table measurement, fitting_note",
        "update measurement set millimeters = 802",
        "update fitting_note set text = 'Waist 802'",
      ],
      fay.new_request("GET", path, ""),
      take_fay_off(sue),
    )

    expect not removal.was_held_up and removal.reply.status() == 204
    expect read.was_held_up and read.reply.body == before
    later = fay.get(path)
    expect later.status() == later_status
    if later_status == 200 { expect later.body == `{"items":[],"total":0}` }
  })
}
