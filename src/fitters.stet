// A supervisor says who each actor's fitters are. The first is the one who's responsible.
import codec
import error
import json { Json }
import sha256
import sql { Row }
import server/db { Tx }
import server/http
import ./access { Member, Role, Supervisor }
import ./routes

pub fn add_routes(edit router: http.Router<Text>) {
  routes.add_read(edit router, "GET /actors/:actor/fitters", list_fitters)
  routes.add_write(edit router, "PUT /actors/:actor/fitters", set_fitters)
}

data ListedFitter is Json, Row { id: Int, name: Text }
data Fitters is Json { fitters: List<ListedFitter> }

fn list_fitters(member: Member, edit tx: Tx, actor: Int) -> http.Response {
  _ = error.found(tx.one<Int>("select id from {access.actors(member)} where id = {actor}"))
  fitters = fitters_of(edit tx, member, actor)
  http.json_of(200, Fitters { fitters }).header("etag", version_of(fitters).etag())
}

fn fitters_of(edit tx: Tx, member: Member, actor: Int) -> List<ListedFitter> {
  tx.all<ListedFitter>("""
    select account.id, account.name
    from {access.actor_fitters(member)} join {access.colleagues(member)} on account.id = fitter_id
    where actor_id = {actor} order by position
    """)
}

// It's a hash so that a long list's tag still fits in a header.
fn version_of(fitters: [ListedFitter]) -> http.Version {
  http.Version { tag: codec.hex(sha256.sha256(json.encode(fitters.map(fitter => fitter.id)))) }
}

type FitterIds = List<Int> where Set.of(it).size == it.size, "can't list a fitter twice"
data NewFitters is Json { fitter_ids: FitterIds }
data ActorFitter is Row { actor_id: Int, fitter_id: Int, position: Int }

fn set_fitters(
  supervisor: Supervisor,
  edit tx: Tx,
  request: http.Request,
  actor: Int,
  new: NewFitters,
) {
  // Otherwise another supervisor could save between the comparison and this one's save.
  claim before fitters_of(_, _, compared) { access.lock_fitters_of(actor_id: compared) returned _ }

  assigned = access.lock_fitters_of(edit tx, supervisor, actor)
  if request.header("if-match") is not none {
    current = version_of(fitters_of(edit tx, supervisor.member, actor))
    if request.check_preconditions(current) is :precondition_failed {
      fail error.new(412, "the fitters have changed, so read them again", code: "fitters_changed")
    }
  }

  known = tx.all<Int>("""
    select id from {access.colleagues(supervisor.member)}
    where id = any({new.fitter_ids}) and role = {Role.fitter}
    """)
  if new.fitter_ids.first_where(id => not known.has(id)) is some(id) {
    fail error.bad_request("account {id} isn't a fitter's", code: "not_a_fitter")
  }

  tx.execute("delete from {assigned}")
  _ = tx.insert_all(assigned, List.filled_by(new.fitter_ids.size, position => {
    ActorFitter { actor_id: actor, fitter_id: new.fitter_ids[position], position }
  }))
}
