// The two kinds of route. They take the steps of the library's `query` and `change`, apart from
// `enter`, which no caller here has. They also refuse a name in the query that the handler doesn't
// read, and remember the key of a write that was refused.
import error
import serving
import type_parts
import url
import server/db { ForAdmit, Tx }
import server/http { Call, Input, Reply }
import server/kept_replies
import server/marks
import server/owned
import server/repeats
import server/row_ids
import server/verbs { Caller }
import ./refused_keys

// W is the handler's first parameter, and `..A` stands for those that are read from the request.

// The handler sees the database as it was at one moment, and can't write.
pub fn query<W: Caller<Text>, A: record of Input + Queried, R: Reply>(
  edit router: http.Router<Text>,
  route: Route<http.Reads, W, A>,
  handler: readonly fn(W, edit Tx, ..A) -> R fails error.Error allowing serving.Reads,
) {
  from handler

  router.reads(
    route.planned,
    call => db.snapshot(tx => {
      caller = admit<W>(call, edit tx)
      handler(caller, edit tx, ..inputs<W.By, A>(call)).respond()
    }),
    before_body: call => admit_alone<W>(call),
  )
}

// The handler is one transaction. To refuse the request it has to fail, which undoes all it did.
pub fn change<W: Caller<Text>, A: record of Input + Queried, R: Reply + Owned + row_ids.Searchable>(
  edit router: http.Router<Text>,
  route: Route<http.Writes, W, A>,
  handler: pure fn(W, edit Tx, ..A) -> R fails error.Error allowing marks.InTx,
  key: repeats.Use = :optional,
) {
  from handler

  use = router.use_of_keys<R>(key)
  router.writes(
    route.planned,
    call => once<W, A, R>(
      call,
      use,
      (caller, tx) => handler(caller, edit tx, ..inputs<W.By, A>(call)),
    ),
    before_body: call => admit_alone<W>(call),
  )
}

// Runs a write, unless its key has been used for one that was saved or refused.
fn once<W: Caller<Text>, A: record of Input + Queried, R: Reply + Owned + row_ids.Searchable>(
  call: Call<W.By>,
  use: repeats.Use,
  write: marks.ChangeBy<W, Tx, R>,
) -> http.Response {
  from write

  // A refusal is only committed once the handler's work has been undone.
  claim before keep_refusal(_, _, _) { Tx.savepoint failed _ }

  key = repeats.key_sent(call, use)
  key_bytes = if key is none { none } else { call.request.header_bytes("idempotency-key") }
  answer = db.transaction(tx => {
    earlier = tx.claim_key(key)
    if key_bytes is some(bytes) { refused_keys.check(edit tx, bytes) }
    if answer_to_repeat<W, A, R>(call, edit tx, earlier) is some(again) { return again }

    // A refusal's key has to outlast its edit, so only a write with a key pays for a savepoint.
    (rank, reply) = if key_bytes is some(bytes) {
      tx.savepoint(nested => attempt<W, R>(call, edit nested, write)) catch failure {
        if failure.status is 404 | 409 | 412 { return keep_refusal(edit tx, bytes, failure) }
        fail failure
      }
    } else {
      attempt<W, R>(call, edit tx, write)
    }

    shown = kept_replies.rows_shown(reply)
    saved: kept_replies.Reply = :passed(reply.respond())
    kept_replies.keep(edit tx, saved, rank, shown)
    saved
  })

  // Only a key was saved. After any commit, the server would add the header x-partly-done, which
  // tells a client that the write may have been saved.
  if answer is :refused(_) { serving.restart_side_effects() }
  answer.to_response()
}

// Returns the caller's rank, which is kept for a repeat, and the reply.
fn attempt<W: Caller<Text>, R: Owned>(
  call: Call<W.By>,
  edit tx: Tx,
  write: marks.ChangeBy<W, Tx, R>,
) -> (Int, R) {
  caller = admit<W>(call, edit tx)
  (caller.rank(), db.wrapped(edit tx, (edit same: Tx) => write(caller, edit same)))
}

// Returns none if the key is unused, and so is now this transaction's.
fn answer_to_repeat<W: Caller<Text>, A: record of Input + Queried, R: row_ids.Searchable>(
  call: Call<W.By>,
  edit tx: Tx,
  earlier: repeats.Earlier,
) -> kept_replies.Reply? {
  match earlier {
    :first | :lapsed => none
    :same(kept) => {
      rank = some(admit<W>(call, edit tx).rank()) catch error.Error { status: 403 | 404, .. } {
        none
      }

      kept_replies.again<R>(edit tx, kept, rank)
    }
    :different(conflict) => {
      // A 403 or a 400 comes first.
      _ = admit<W>(call, edit tx)
      _ = inputs<W.By, A>(call)
      fail conflict
    }
    :running => fail repeats.still_running()
    :unsettled => fail repeats.unsettled()
  }
}

// The refusal is saved before the key is let go, so no retry can get in between.
fn keep_refusal(edit tx: Tx, key: [u8], failure: error.Error) -> kept_replies.Reply {
  db.wrapped(edit tx, (edit same: Tx) => refused_keys.add(edit same, key))

  // The library needs its own claim on the key to be settled too.
  kept_replies.keep(edit tx, :refused(failure), 0, kept_replies.rows_shown(()))
  :refused(failure)
}

fn admit<W: Caller<Text>>(call: Call<W.By>, edit tx: Tx) -> W {
  W.Tx.within(edit tx, own => W.admit(call.verified(), call.inputs<W.Given>(), edit own))
}

// Someone who may not use the route is told that, even if their body is too large.
fn admit_alone<W: Caller<Text>>(call: Call<W.By>) {
  _ = W.Tx.by_itself(own => W.admit(call.verified(), call.inputs<W.Given>(), edit own))
}

// ## Names in a query

fn inputs<B, A: record of Input + Queried>(call: Call<B>) -> A {
  var known = List<Str>()
  for _part<F> in A { known.extend(F.query_names()) }

  (_, sent) = call.request.target().cut('?')
  for param in url.parse_query(sent else "") {
    if not known.has(param.name) {
      fail error.with_field(
        error.bad_request("isn't a known field", code: "unknown_name"),
        param.name,
      )
    }
  }

  call.inputs<A>()
}

// A handler's parameter, and the names that it reads from the query.
pub trait Queried {
  query_names() -> List<Str> { [] }
}

pub owned.Wanted<most> is Queried {
  fn query_names() -> List<Str> { ["after", "limit"] }
}

every record of Any is Queried {
  fn query_names() -> List<Str> {
    var names = List<Str>()
    if Self.facts.has_line<http.Query>() {
      for part in Self { names.push(part.name) }
    }

    names
  }
}

every other type is Queried {}

// ## What a route is made of

// A method and a path, as in "GET /actors/:id". It doesn't compile unless each `:name` is read.
pub type Route<V, W: Caller<Text>, A> { planned: read http.Planned<V, W.By> }

pub Route<V: http.Verb, W: Caller<Text>, A: record of Input> is FromLiteral<()> {
  fn plan(pieces: [Str], _known: [type_parts.Nothing?]) -> http.Planned<V, W.By>
      fails type_parts.Refused {
    http.plan<V, Text, W.By>(pieces[0], W.checks, http.taken_by<A>, http.taken_by<W.Given>, W.role)
  }

  fn fill(plan: http.Planned<V, W.By>, .._holes: ()) -> Route<V, W, A> { Route { planned: plan } }
}
