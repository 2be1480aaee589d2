// The idempotency keys whose first write was refused. The server library would let another write
// use one. Call these while the transaction has claimed the key, so that its writes take
// turns.
import error
import sha256
import server/db { Tx }
import ./access

const lifetime = 24h

// Fails with 409 if the caller's write under this key was refused in the last day.
pub fn check(edit tx: Tx, key: [u8]) {
  found = tx.one<Int>("""
    select 1 from {access.refused_keys(tx.actor())}
    where key_hash = {hash(key)} and refused_at > now() - {lifetime}
    """)
  if found is not none {
    fail error.conflict(
      "a write under this key was refused, so nothing more is saved under it",
      code: "already_refused",
    )
  }
}

// Also forgets the caller's keys that are over a day old, which may include this one.
pub fn add(edit tx: Tx, key: [u8]) {
  caller = tx.actor()
  keys = access.refused_keys(caller)
  tx.execute("delete from {keys} where refused_at <= now() - {lifetime}")
  tx.execute(
    "insert into {keys} (caller, key_hash, refused_at) values ({caller.id}, {hash(key)}, now())"
  )
}

// The library encrypts a reply under its key, so a key isn't stored as it was sent.
fn hash(key: [u8]) -> List<u8> { sha256.sha256(key).list() }
