// A write that's sent with an Idempotency-Key is only tried once. The server library keeps the
// reply of one that's saved. It would let another write use the key of one that's refused, so those
// keys are kept here, in the table refused_key.
import error
import serving
import sha256
import server/db { Tx }
import server/http { Call, Input }
import server/kept_replies
import server/marks
import server/repeats
import server/row_ids
import server/verbs { Caller }
import ./access
import ./query_names { TakesNames, checked_inputs }

// `for_library` also covers the caller and the request. `hash` is how refused_key has it, since the
// library encrypts a reply under its key, and so a key mustn't be stored as it was sent.
pub type Key { for_library: repeats.Key, hash: List<u8> }

// Returns none if the request has no key, or its route ignores keys.
pub fn key_sent<B>(call: Call<B>, use: repeats.Use) -> Key? {
  for_library = try repeats.key_sent(call, use)
  sent = try call.request.header_bytes("idempotency-key")
  Key { for_library, hash: sha256.sha256(sent).list() }
}

// What a handler that succeeded leaves for a repeat. A repeat isn't shown the response if one of
// the rows in `shown` has been deleted, or if its caller's rank has since been lowered.
pub data Outcome<R> { response: http.Response, shown: row_ids.Showing<R>, rank: Int }

// Makes the write in a transaction, unless its key has been used for one that was saved or refused.
pub fn write_once<W: Caller<Text>, A: record of Input + TakesNames, R: row_ids.Searchable>(
  call: Call<W.By>,
  key: Key,
  write: marks.Change<Tx, Outcome<R>>,
) -> http.Response {
  from write

  // A refusal is only committed once the handler's work has been undone.
  claim before keep_refusal(_, _, _) { Tx.savepoint failed _ }

  answer = db.transaction(tx => {
    // Writes under one key take turns from here on.
    earlier = tx.claim_key(key.for_library)
    check_not_refused(edit tx, key)
    if answer_to_repeat<W, A, R>(call, edit tx, earlier) is some(again) { return again }

    // The savepoint lets a refusal's key outlast its edit.
    outcome = tx.savepoint(write) catch failure {
      if failure.status is 404 | 409 | 412 { return keep_refusal(edit tx, key, failure) }
      fail failure
    }

    saved: kept_replies.Reply = :passed(take outcome.response)
    kept_replies.keep(edit tx, saved, outcome.rank, outcome.shown)
    saved
  })

  // Only a key was saved. After any commit, the server would add the header x-partly-done, which
  // tells a client that the write may have been saved.
  if answer is :refused(_) { serving.restart_side_effects() }
  answer.to_response()
}

// Returns none if the key is unused, and so is now this transaction's.
fn answer_to_repeat<W: Caller<Text>, A: record of Input + TakesNames, R: row_ids.Searchable>(
  call: Call<W.By>,
  edit tx: Tx,
  earlier: repeats.Earlier,
) -> kept_replies.Reply? {
  match earlier {
    :first | :lapsed => none
    :same(kept) => {
      rank = some(access.admit<W>(call, edit tx).rank()) catch error.Error { status: 403
          | 404, .. } {
        none
      }

      kept_replies.again<R>(edit tx, kept, rank)
    }
    :different(conflict) => {
      // A 403 or a 400 comes first.
      _ = access.admit<W>(call, edit tx)
      _ = checked_inputs<W.By, A>(call)
      fail conflict
    }
    :running => fail repeats.still_running()
    :unsettled => fail repeats.unsettled()
  }
}

// ## Keys whose write was refused

const lifetime = 24h

// Fails with 409 if the caller's write under this key was refused in the last day.
fn check_not_refused(edit tx: Tx, key: Key) {
  found = tx.one<Int>("""
    select 1 from {access.refused_keys(tx.actor())}
    where key_hash = {key.hash} and refused_at > now() - {lifetime}
    """)
  if found is not none {
    fail error.conflict(
      "a write under this key was refused, so nothing more is saved under it",
      code: "already_refused",
    )
  }
}

// The refusal is saved before the key is let go, so no retry can get in between.
fn keep_refusal(edit tx: Tx, key: Key, failure: error.Error) -> kept_replies.Reply {
  db.wrapped(edit tx, (edit same: Tx) => add_refused_key(edit same, key))

  // The library needs its own claim on the key to be settled too. No repeat is shown this copy,
  // since `check_not_refused` answers first, so any rank will do. The caller may not have one, if
  // they were refused before they were admitted.
  kept_replies.keep(edit tx, :refused(failure), rank: 0, shown: kept_replies.rows_shown(()))
  :refused(failure)
}

// Also forgets the caller's keys that are over a day old, which may include this one.
fn add_refused_key(edit tx: Tx, key: Key) {
  caller = tx.actor()
  keys = access.refused_keys(caller)
  tx.execute("delete from {keys} where refused_at <= now() - {lifetime}")
  tx.execute(
    "insert into {keys} (caller, key_hash, refused_at) values ({caller.id}, {key.hash}, now())"
  )
}
