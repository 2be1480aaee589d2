// Adds the two kinds of route. They stand in for the server library's `query` and `change`, which
// have no setting to refuse an unknown name in a URL or to remember a refused write's key.
//
// The library would also call `Caller.enter`, a hook that runs before a request's transaction, as
// for a rate limit. No caller in access.stet has one, so call it here if you give them one.
import error
import serving
import server/db { ForAdmit, Tx }
import server/http { Call, Input, Reply }
import server/kept_replies
import server/marks
import server/repeats
import server/row_ids
import server/verbs { Caller }
import ./query_names { TakesNames, checked_inputs }
import ./refused_keys
import ./route_literal { Route }

// W is the handler's first parameter, and `..A` stands for those that are read from the request.

// The handler sees the database as it was at one moment, and can't write.
pub fn add_read<W: Caller<Text>, A: record of Input + TakesNames, R: Reply>(
  edit router: http.Router<Text>,
  route: Route<http.Reads, W, A>,
  handler: readonly fn(W, edit Tx, ..A) -> R fails error.Error allowing serving.Reads,
) {
  from handler

  router.reads(
    route.planned,
    call => db.snapshot(tx => {
      caller = admit<W>(call, edit tx)
      handler(caller, edit tx, ..checked_inputs<W.By, A>(call)).respond()
    }),
    before_body: call => admit_alone<W>(call),
  )
}

// The handler is one transaction. To refuse the request it has to fail, which undoes all it did.
pub fn add_write<W: Caller<Text>, A: record of Input + TakesNames, R: Reply + Owned + row_ids.Searchable>(
  edit router: http.Router<Text>,
  route: Route<http.Writes, W, A>,
  handler: pure fn(W, edit Tx, ..A) -> R fails error.Error allowing marks.InTx,
  key: repeats.Use = :optional,
) {
  from handler

  use = router.use_of_keys<R>(key)
  router.writes(
    route.planned,
    call => once<W, A, R>(
      call,
      use,
      (caller, tx) => handler(caller, edit tx, ..checked_inputs<W.By, A>(call)),
    ),
    before_body: call => admit_alone<W>(call),
  )
}

// Runs a write, unless its key has been used for one that was saved or refused.
fn once<W: Caller<Text>, A: record of Input + TakesNames, R: Reply + Owned + row_ids.Searchable>(
  call: Call<W.By>,
  use: repeats.Use,
  write: marks.ChangeBy<W, Tx, R>,
) -> http.Response {
  from write

  // A refusal is only committed once the handler's work has been undone.
  claim before keep_refusal(_, _, _) { Tx.savepoint failed _ }

  key = repeats.key_sent(call, use)
  key_bytes = if key is none { none } else { call.request.header_bytes("idempotency-key") }
  answer = db.transaction(tx => {
    earlier = tx.claim_key(key)
    if key_bytes is some(bytes) { refused_keys.check(edit tx, bytes) }
    if answer_to_repeat<W, A, R>(call, edit tx, earlier) is some(again) { return again }

    // A refusal's key has to outlast its edit, so only a write with a key pays for a savepoint.
    (rank, reply) = if key_bytes is some(bytes) {
      tx.savepoint(nested => attempt<W, R>(call, edit nested, write)) catch failure {
        if failure.status is 404 | 409 | 412 { return keep_refusal(edit tx, bytes, failure) }
        fail failure
      }
    } else {
      attempt<W, R>(call, edit tx, write)
    }

    shown = kept_replies.rows_shown(reply)
    saved: kept_replies.Reply = :passed(reply.respond())
    kept_replies.keep(edit tx, saved, rank, shown)
    saved
  })

  // Only a key was saved. After any commit, the server would add the header x-partly-done, which
  // tells a client that the write may have been saved.
  if answer is :refused(_) { serving.restart_side_effects() }
  answer.to_response()
}

// Returns the caller's rank, which is kept for a repeat, and the reply.
fn attempt<W: Caller<Text>, R: Owned>(
  call: Call<W.By>,
  edit tx: Tx,
  write: marks.ChangeBy<W, Tx, R>,
) -> (Int, R) {
  caller = admit<W>(call, edit tx)
  (caller.rank(), db.wrapped(edit tx, (edit same: Tx) => write(caller, edit same)))
}

// Returns none if the key is unused, and so is now this transaction's.
fn answer_to_repeat<W: Caller<Text>, A: record of Input + TakesNames, R: row_ids.Searchable>(
  call: Call<W.By>,
  edit tx: Tx,
  earlier: repeats.Earlier,
) -> kept_replies.Reply? {
  match earlier {
    :first | :lapsed => none
    :same(kept) => {
      rank = some(admit<W>(call, edit tx).rank()) catch error.Error { status: 403 | 404, .. } {
        none
      }

      kept_replies.again<R>(edit tx, kept, rank)
    }
    :different(conflict) => {
      // A 403 or a 400 comes first.
      _ = admit<W>(call, edit tx)
      _ = checked_inputs<W.By, A>(call)
      fail conflict
    }
    :running => fail repeats.still_running()
    :unsettled => fail repeats.unsettled()
  }
}

// The refusal is saved before the key is let go, so no retry can get in between.
fn keep_refusal(edit tx: Tx, key: [u8], failure: error.Error) -> kept_replies.Reply {
  db.wrapped(edit tx, (edit same: Tx) => refused_keys.add(edit same, key))

  // The library needs its own claim on the key to be settled too.
  kept_replies.keep(edit tx, :refused(failure), 0, kept_replies.rows_shown(()))
  :refused(failure)
}

fn admit<W: Caller<Text>>(call: Call<W.By>, edit tx: Tx) -> W {
  W.Tx.within(edit tx, own => W.admit(call.verified(), call.inputs<W.Given>(), edit own))
}

// Someone who may not use the route is told that, even if their body is too large.
fn admit_alone<W: Caller<Text>>(call: Call<W.By>) {
  _ = W.Tx.by_itself(own => W.admit(call.verified(), call.inputs<W.Given>(), edit own))
}
