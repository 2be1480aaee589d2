// Who is calling, and which rows they may reach. A statement takes each table from one of these
// functions, and each asks for the kind of caller who may use it, so a handler can't skip a check.

import error
import json { Json }
import keys
import sql { Row }
import server/auth
import server/db { ForAdmit, Tx }
import server/http { Call, SignedIn }
import server/row
import server/tables
import server/verbs { NoDatabase }

// ## Signing in

// No role includes another. In particular, a supervisor can't do what a fitter can.
pub type Role = designer | fitter | supervisor
pub Role is Json
pub Role is Row

// The library knows a role by its number. The administrator has no account, and no Role.
const admin_number = Role.all.size

data TokenOwner is Row { id: Int, role: Role }

// The administrator's token is a setting. Every other is stored, as its hash.
pub fn sign_in(request: http.SignInRequest, admin_token: keys.Key) -> auth.SignIn<Text> {
  proof = auth.verify_key("ADMIN_TOKEN", request.bearer(), admin_token) catch e {
    return auth.key_unavailable(e)
  }

  if proof is not none {
    return auth.by_proof_lookup(proof, _ => :found("admin", admin_number))
  }

  auth.by_hash(request.bearer(), hash => {
    owner = Accounts.whole().find_by_token<TokenOwner>("token_hash", hash) else return :unknown
    :found("{owner.id}", Int(owner.role))
  })
}

// ## Callers
// A handler's first parameter is one of the types below.

// Returns the request's caller as a W, or fails if they aren't one.
pub fn admit<W: verbs.Caller<Text>>(call: Call<W.By>, edit tx: Tx) -> W {
  W.Tx.within(edit tx, own => W.admit(call.verified(), call.inputs<W.Given>(), edit own))
}

// Makes that check before a body is read, so that someone who may not use the route is told that,
// even if their body is too large.
pub fn admit_alone<W: verbs.Caller<Text>>(call: Call<W.By>) {
  _ = W.Tx.by_itself(own => W.admit(call.verified(), call.inputs<W.Given>(), edit own))
}

// Hands out tokens. That isn't the supervisor's job, because whoever issues a fitter's token could
// use it to read measurements.
pub check Admin {}

pub Admin is verbs.Caller<Text> {
  checks = ["admin"]
  fn admit(take by: SignedIn<Text>, _given: (), edit _tx: NoDatabase) -> Admin {
    if by.role != admin_number { fail error.forbidden("only the administrator may do that") }
    Admin {}
  }
}

// Anyone in the wardrobe department.
pub check Member { pub readonly id: Int, role: Role }

pub Member is verbs.Caller<Text> {
  checks = ["member"]
  fn admit(take by: SignedIn<Text>, _given: (), edit _tx: NoDatabase) -> Member { member_of(by) }
}

fn member_of(caller: SignedIn<Text>) -> Member {
  claim if succeeds {
    caller.id.to_int() == some(result.id) and caller.role == Int(result.role)
  }

  role =
    Role.all.get(caller.role) else fail error.forbidden("the administrator only manages accounts")
  Member { id: caller.id.to_int() else panic("sign_in names a member by their account's id"), role }
}

pub check Designer { pub readonly member: Member }

pub Designer is verbs.Caller<Text> {
  checks = ["member", "designer"]
  fn admit(take by: SignedIn<Text>, _given: (), edit _tx: NoDatabase) -> Designer {
    claim if succeeds { by.role == Int(Role.designer) }

    member = member_of(by)
    if member.role != :designer { fail error.forbidden("only a designer may do that") }
    Designer { member }
  }
}

pub check Supervisor { pub readonly member: Member }

pub Supervisor is verbs.Caller<Text> {
  checks = ["member", "supervisor"]
  fn admit(take by: SignedIn<Text>, _given: (), edit _tx: NoDatabase) -> Supervisor {
    claim if succeeds { by.role == Int(Role.supervisor) }

    member = member_of(by)
    if member.role != :supervisor { fail error.forbidden("only a supervisor may do that") }
    Supervisor { member }
  }
}

// A designer or a supervisor.
pub check ActorEditor {}

pub ActorEditor is verbs.Caller<Text> {
  checks = ["member", "designer or supervisor"]
  fn admit(take by: SignedIn<Text>, _given: (), edit _tx: NoDatabase) -> ActorEditor {
    match member_of(by).role {
      :designer | :supervisor => ActorEditor {}
      :fitter => fail error.forbidden("only a designer or a supervisor may do that")
    }
  }
}

pub check Fitter { pub readonly member: Member }

pub Fitter is verbs.Caller<Text> {
  checks = ["member", "fitter"]
  fn admit(take by: SignedIn<Text>, _given: (), edit _tx: NoDatabase) -> Fitter {
    claim if succeeds {
      by.role == Int(Role.fitter) and by.id.to_int() == some(result.member.id)
    }

    member = member_of(by)
    if member.role != :fitter { fail error.forbidden("only a fitter may do that") }
    Fitter { member }
  }
}

// A current fitter of the actor in the path. This is the key to that actor's private rows.
pub check AssignedFitter { pub readonly member: Member, pub readonly actor_id: Int }

data ActorInPath { actor: Int }

pub AssignedFitter is verbs.Caller<Text> {
  checks = ["member", "assigned fitter"]
  fn admit(take by: SignedIn<Text>, given: ActorInPath, edit tx: Tx) -> AssignedFitter {
    claim if succeeds { by.role == Int(Role.fitter) }
    claim if succeeds {
      by.id.to_int() == some(result.member.id) and result.actor_id == given.actor
    }

    member = member_of(by)
    check_assigned(edit tx, member, given.actor)
    AssignedFitter { member, actor_id: given.actor }
  }
}

// The database has said that this fitter is assigned to this actor.
pub spec fn was_checked(fitter: AssignedFitter) -> Bool {
  any check_assigned(_, member, actor_id) returned _ {
    member.id == fitter.member.id and actor_id == fitter.actor_id
  }
}

fn check_assigned(edit tx: Tx, member: Member, actor_id: Int) {
  claim if succeeds { member.role == :fitter and last Tx.one<Int> returned some(_) }

  found = tx.one<Int>(
    "select 1 from {ActorFitters.rows()} where actor_id = {actor_id} and fitter_id = {member.id}"
  )
  if member.role != :fitter or found is none {
    fail error.forbidden("only this actor's fitters may do that")
  }
}

// ## Accounts

pub type Accounts {}

Accounts is tables.Shared {
  name = "account"
  fixed = ["role"]
}

pub fn accounts(_: SignedIn<Text>) -> sql.Rows<Accounts> { Accounts.rows().read_only() }
pub fn colleagues(_: Member) -> sql.Rows<Accounts> { Accounts.rows().read_only() }
pub fn accounts_to_edit(_: Admin) -> sql.Writable<Accounts, sql.Everyone> { Accounts.rows() }

// ## Keys whose write was refused

pub type RefusedKeys {}
RefusedKeys is tables.Shared { name = "refused_key" }

pub fn refused_keys(caller: auth.Actor) -> sql.Writable<RefusedKeys, sql.Everyone> {
  RefusedKeys.rows().restrict_to("caller = {caller.id}")
}

// ## Actors

pub type Actors {}
Actors is tables.Shared { name = "actor" }

pub fn actors(_: Member) -> sql.Rows<Actors> { Actors.rows().read_only() }
pub fn actors_to_edit(_: ActorEditor) -> sql.Writable<Actors, sql.Everyone> { Actors.rows() }

pub type ActorFitters {}
ActorFitters is tables.Shared { name = "actor_fitter" }

pub fn actor_fitters(_: Member) -> sql.Rows<ActorFitters> { ActorFitters.rows().read_only() }

pub fn lock_fitters_of(
  edit tx: Tx,
  _: Supervisor,
  actor_id: Int,
) -> sql.Writable<ActorFitters, sql.Everyone> {
  claim if succeeds { lock_actor(id: actor_id) returned _ }

  lock_actor(edit tx, actor_id)
  ActorFitters.rows().restrict_to("actor_id = {actor_id}")
}

// Keeps the actor's fitters as they are until the transaction ends.
fn lock_actor(edit tx: Tx, id: Int) {
  _ = error.found(tx.one<Int>("select id from {Actors.rows()} where id = {id} for no key update"))
}

// ## What only an actor's fitters see

// A read sees the database as it was when the fitter was admitted. A write doesn't, so it asks
// again under the lock that a supervisor takes.
fn keep_assigned(edit tx: Tx, fitter: AssignedFitter) {
  claim before check_assigned(_, _, actor_id) { lock_actor(id: actor_id) returned _ }
  claim if succeeds { was_checked(fitter) }

  lock_actor(edit tx, fitter.actor_id)
  check_assigned(edit tx, fitter.member, fitter.actor_id)
}

pub type Measurements {}

Measurements is tables.Shared {
  name = "measurement"
  fixed = ["actor_id"]
}

pub fn measurements(fitter: AssignedFitter) -> sql.Rows<Measurements> {
  Measurements.rows().where("actor_id = {fitter.actor_id}").read_only()
}

pub fn measurements_to_edit(
  edit tx: Tx,
  fitter: AssignedFitter,
) -> sql.Writable<Measurements, sql.Everyone> {
  claim if succeeds { keep_assigned(fitter: fitter) returned _ }

  keep_assigned(edit tx, fitter)
  Measurements.rows().restrict_to("actor_id = {fitter.actor_id}")
}

pub type FittingNotes {}

FittingNotes is tables.Shared {
  name = "fitting_note"
  fixed = ["actor_id"]
}

pub fn fitting_notes(fitter: AssignedFitter) -> sql.Rows<FittingNotes> {
  FittingNotes.rows().where("actor_id = {fitter.actor_id}").read_only()
}

// The notes of every actor whom this fitter now fits. A statement that reads or counts them checks
// that for itself.
pub fn notes_of_own_actors(fitter: Fitter) -> sql.Rows<FittingNotes> {
  FittingNotes.rows()
    .where("""
      actor_id in (
        select actor_fitter.actor_id from {ActorFitters.rows()}
        where actor_fitter.fitter_id = {fitter.member.id})
      """)
    .read_only()
}

pub fn fitting_notes_to_edit(
  edit tx: Tx,
  fitter: AssignedFitter,
) -> sql.Writable<FittingNotes, sql.Everyone> {
  claim if succeeds { keep_assigned(fitter: fitter) returned _ }

  keep_assigned(edit tx, fitter)
  FittingNotes.rows().restrict_to("actor_id = {fitter.actor_id}")
}

type NoteCounters {}
NoteCounters is tables.Shared { name = "note_counter" }

// Each actor's notes are numbered from 1, and a deleted note's id isn't used again.
pub fn next_note_id(edit tx: Tx, fitter: AssignedFitter) -> Int {
  row.required(tx.execute_one<Int>("""
    insert into {NoteCounters.rows()} (actor_id, last_id) values ({fitter.actor_id}, 1)
    on conflict (actor_id) do update set last_id = note_counter.last_id + 1 returning last_id
    """))
}

// ## Productions

pub type Productions {}
Productions is tables.Shared { name = "production" }

pub fn productions(_: Member) -> sql.Rows<Productions> { Productions.rows().read_only() }

pub fn productions_to_edit(_: Designer) -> sql.Writable<Productions, sql.Everyone> {
  Productions.rows()
}

// Permission to read one production, which exists.
pub check View { production_id: Int }

// Postgres expects a production that's newer than its statistics to have one row in each table, and
// would join two by comparing every pair of rows. So the rest of the transaction joins by hashing
// or sorting. A join that can't would look so costly that Postgres stopped to compile it, if `jit`
// were on. Call this wherever a View is made.
fn turn_off_nested_loops_and_jit(edit tx: Tx) {
  _ = tx.one<Text>(
    "select set_config('enable_nestloop', 'off', true) || set_config('jit', 'off', true)"
  )
}

pub fn view_production(edit tx: Tx, member: Member, id: Int) -> View {
  found = tx.one<Int>("select id from {productions(member)} where id = {id}")
  view = View { production_id: error.found(found) }
  turn_off_nested_loops_and_jit(edit tx)
  view
}

// Permission to edit one production's plan. Nobody else can until the transaction ends.
pub check Revision { pub readonly view: View }

// package.stet lets only plan.stet call this.
pub fn lock_production(edit tx: Tx, designer: Designer, id: Int) -> Revision {
  locked = tx.one<Int>("select id from {productions_to_edit(designer)} where id = {id} for update")
  view = View { production_id: error.found(locked) }
  turn_off_nested_loops_and_jit(edit tx)
  Revision { view }
}

pub type Scenes {}

Scenes is tables.Shared {
  name = "scene"
  fixed = ["production_id"]
}

pub fn scenes(view: View) -> sql.Rows<Scenes> {
  Scenes.rows().where("production_id = {view.production_id}").read_only()
}

pub fn scenes_to_edit(revision: Revision) -> sql.Writable<Scenes, sql.Everyone> {
  Scenes.rows().restrict_to("production_id = {revision.view.production_id}")
}

pub type Garments {}

Garments is tables.Shared {
  name = "garment"
  fixed = ["production_id"]
}

// Fails with 404 unless the garment exists, and keeps it from being cut until the transaction ends.
pub fn keep_garment(edit tx: Tx, _: Member, id: Int) {
  _ = tx.one<Int>("select id from {Garments.rows()} where id = {id} for key share")
    else fail error.not_found("garment {id} wasn't found")
}

pub fn garments(view: View) -> sql.Rows<Garments> {
  Garments.rows().where("production_id = {view.production_id}").read_only()
}

pub fn garments_to_edit(revision: Revision) -> sql.Writable<Garments, sql.Everyone> {
  Garments.rows().restrict_to("production_id = {revision.view.production_id}")
}

pub type Assignments {}

Assignments is tables.Shared {
  name = "assignment"
  fixed = ["production_id"]
}

pub fn assignments(view: View) -> sql.Rows<Assignments> {
  Assignments.rows().where("production_id = {view.production_id}").read_only()
}

pub fn assignments_to_edit(revision: Revision) -> sql.Writable<Assignments, sql.Everyone> {
  Assignments.rows().restrict_to("production_id = {revision.view.production_id}")
}

pub type Cues {}

Cues is tables.Shared {
  name = "cue"
  fixed = ["production_id"]
}

pub fn cues(view: View) -> sql.Rows<Cues> {
  Cues.rows().where("production_id = {view.production_id}").read_only()
}

pub fn cues_to_edit(revision: Revision) -> sql.Writable<Cues, sql.Everyone> {
  Cues.rows().restrict_to("production_id = {revision.view.production_id}")
}
