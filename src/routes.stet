// Adds the two kinds of route. They stand in for the server library's `query` and `change`, which
// have no setting to refuse an unknown name in a URL or to remember a refused write's key.
//
// The library would also call `Caller.enter`, a hook that runs before a request's transaction, as
// for a rate limit. No caller in access.stet has one, so call it here if you give them one.
import error
import serving
import server/db { Tx }
import server/http { Call, Input, Reply }
import server/kept_replies
import server/marks
import server/repeats
import server/row_ids
import server/verbs { Caller }
import ./access
import ./query_names { TakesNames, checked_inputs }
import ./retries
import ./route_literal { Route }

// W is the handler's first parameter, and `..A` stands for those that are read from the request.

// The handler sees the database as it was at one moment, and can't write.
pub fn add_read<W: Caller<Text>, A: record of Input + TakesNames, R: Reply>(
  edit router: http.Router<Text>,
  route: Route<http.Reads, W, A>,
  handler: readonly fn(W, edit Tx, ..A) -> R fails error.Error allowing serving.Reads,
) {
  from handler

  router.reads(
    route.planned,
    call => db.snapshot(tx => {
      caller = access.admit<W>(call, edit tx)
      handler(caller, edit tx, ..checked_inputs<W.By, A>(call)).respond()
    }),
    before_body: call => access.admit_alone<W>(call),
  )
}

// The handler is one transaction, which is rolled back if it fails. Returning a 4xx or a 5xx counts
// as failing with that status, and the rest of that response is dropped.
pub fn add_write<W: Caller<Text>, A: record of Input + TakesNames, R: Reply + Owned + row_ids.Searchable>(
  edit router: http.Router<Text>,
  route: Route<http.Writes, W, A>,
  handler: pure fn(W, edit Tx, ..A) -> R fails error.Error allowing marks.InTx,
  key: repeats.Use = :optional,
) {
  from handler

  use = router.use_of_keys<R>(key)
  router.writes(
    route.planned,
    call => if retries.key_sent(call, use) is some(sent) {
      retries.write_once<W, A, R>(call, sent, tx => run_write<W, A, R>(call, edit tx, handler))
    } else {
      db.transaction(tx => run_write<W, A, R>(call, edit tx, handler).response)
    },
    before_body: call => access.admit_alone<W>(call),
  )
}

fn run_write<W: Caller<Text>, A: record of Input + TakesNames, R: Reply + Owned + row_ids.Searchable>(
  call: Call<W.By>,
  edit tx: Tx,
  handler: pure fn(W, edit Tx, ..A) -> R fails error.Error allowing marks.InTx,
) -> retries.Outcome<R> {
  caller = access.admit<W>(call, edit tx)

  // The claims in main.stet know one run of a handler as a call of `db.wrapped`.
  db.wrapped(edit tx, (edit same: Tx) => {
    reply = handler(caller, edit same, ..checked_inputs<W.By, A>(call))
    shown = kept_replies.rows_shown(reply)
    response = reply.respond()

    // Only a failure rolls the transaction back.
    if response.status >= 400 { fail error.new(response.status) }
    retries.Outcome { response, shown, rank: caller.rank() }
  })
}
