// Actors' measurements, which only their current fitters take and see.
import format
import json { Json }
import sql { Row }
import server/db { Page, Tx }
import server/http
import ./access { AssignedFitter }
import ./routes
import ./wire { Name, Paging }

pub fn add_routes(edit router: http.Router<Text>) {
  // Nothing of these requests or their replies is kept for a retry.
  router.with(http.Options { sensitive: true }, group => {
    routes.add_read(edit group, "GET /actors/:actor/measurements", list_measurements)
    routes.add_write(edit group, "PUT /actors/:actor/measurements/:name", set_measurement)
    routes.add_write(edit group, "DELETE /actors/:actor/measurements/:name", delete_measurement)
  })
}

type Length = Int where 1 <= it <= 10_000

// It can be saved and sent in a reply, but can't be put in a log or an error's message.
type Millimeters { value: Length }
Millimeters is format.Confidential, Row

data Measurement is Json, Row {
  name: Text,
  millimeters: Millimeters,
  taken_by: Int,
  taken_at: Moment,
}

fn list_measurements(fitter: AssignedFitter, edit tx: Tx, paging: Paging) -> Page<Measurement> {
  tx.page<Measurement>(access.measurements(fitter), "name", paging.page())
}

data Reading is Json { millimeters: Millimeters }

// Names match apart from spaces at either end and the case of A to Z, which is all that `lower`
// changes in the "C" collation. Rows that an older build saved may match each other.
fn is_named(name: Str) -> sql.Fragment<Measurement> {
  """
    lower(btrim(name) collate "C") = lower(btrim({name}) collate "C")
    """
}

// The actor is locked, so nobody can save another spelling between the delete and the insert.
fn set_measurement(fitter: AssignedFitter, edit tx: Tx, name: Name, new: Reading) {
  measurements = access.measurements_to_edit(edit tx, fitter)
  tx.execute("delete from {measurements} where {is_named(name)}")
  tx.execute("""
    insert into {measurements} (actor_id, name, millimeters, taken_by, taken_at)
    values ({fitter.actor_id}, btrim({name}), {new.millimeters}, {fitter.member.id}, now())
    """)
}

fn delete_measurement(fitter: AssignedFitter, edit tx: Tx, name: Name) {
  measurements = access.measurements_to_edit(edit tx, fitter)
  tx.must_change("delete from {measurements} where {is_named(name)}")
}
