// A supervisor says who each actor's fitters are. The first is the one who's responsible.
import error
import json { Json }
import sql { Row }
import server/db { Tx }
import server/http
import server/verbs { Verbs }
import ./access { Member, Role, Supervisor }

pub fn add_routes(edit router: http.Router<Text>) {
  router.query("GET /actors/:actor/fitters", list_fitters)
  router.change("PUT /actors/:actor/fitters", set_fitters)
}

data Fitter is Json, Row { id: Int, name: Text }
data Fitters is Json { fitters: List<Fitter> }

fn list_fitters(member: Member, edit tx: Tx, actor: Int) -> Fitters {
  _ = error.found(tx.one<Int>("select id from {access.actors(member)} where id = {actor}"))
  Fitters {
    fitters: tx.all<Fitter>("""
      select account.id, account.name
      from {access.actor_fitters(member)} join {access.colleagues(member)} on account.id = fitter_id
      where actor_id = {actor} order by position
      """),
  }
}

type FitterIds = List<Int> where Set.of(it).size == it.size, "can't list a fitter twice"
data NewFitters is Json { fitter_ids: FitterIds }
data ActorFitter is Row { actor_id: Int, fitter_id: Int, position: Int }

fn set_fitters(supervisor: Supervisor, edit tx: Tx, actor: Int, new: NewFitters) {
  assigned = access.lock_fitters_of(edit tx, supervisor, actor)
  known = tx.all<Int>("""
    select id from {access.colleagues(supervisor.member)}
    where id = any({new.fitter_ids}) and role = {Role.fitter}
    """)
  if new.fitter_ids.first_where(id => not known.has(id)) is some(id) {
    fail error.bad_request("account {id} isn't a fitter's", code: "not_a_fitter")
  }

  tx.execute("delete from {assigned}")
  _ = tx.insert_all(assigned, List.filled_by(new.fitter_ids.size, position => {
    ActorFitter { actor_id: actor, fitter_id: new.fitter_ids[position], position }
  }))
}
