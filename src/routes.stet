// The two kinds of route. They take the steps of the library's `query` and `change`, and also
// refuse a name in the query that the handler doesn't read.
import error
import serving
import type_parts
import url
import server/db { ForAdmit, Tx }
import server/http { Call, Input, Reply }
import server/marks
import server/owned
import server/repeats
import server/row_ids
import server/verbs { Caller }

// W is the handler's first parameter, and `..A` stands for those that are read from the request.

// The handler sees the database as it was at one moment, and can't write.
pub fn query<W: Caller<Text>, A: record of Input + Queried, R: Reply>(
  edit router: http.Router<Text>,
  route: Route<http.Reads, W, A>,
  handler: readonly fn(W, edit Tx, ..A) -> R fails error.Error allowing serving.Reads,
) {
  from handler

  router.reads(
    route.planned,
    call => db.snapshot(tx => {
      caller =
        W.Tx.within(edit tx, own => W.admit(call.verified(), call.inputs<W.Given>(), edit own))
      handler(caller, edit tx, ..inputs<W.By, A>(call)).respond()
    }),
    before_body: call => admit_alone<W>(call),
  )
}

// The handler is one transaction, and nothing of it is saved if it fails.
pub fn change<W: Caller<Text>, A: record of Input + Queried, R: row_ids.Searchable + verbs.Outcome of db.Recorded>(
  edit router: http.Router<Text>,
  route: Route<http.Writes, W, A>,
  handler: pure fn(W, edit Tx, ..A) -> R fails error.Error allowing marks.InTx,
  key: repeats.Use = :optional,
) {
  from handler

  use = router.use_of_keys<R>(key)
  router.writes(
    route.planned,
    call => {
      verbs.change_once<http.Router<Text>, W, A, R>(
        call,
        repeats.key_sent(call, use),
        use,
        (caller, tx) => {
          db.wrapped(
            edit tx,
            (edit same: Tx) => handler(caller, edit same, ..inputs<W.By, A>(call)),
          )
        },
      )
    },
    before_body: call => admit_alone<W>(call),
  )
}

// Someone who may not use the route is told that, even if their body is too large.
fn admit_alone<W: Caller<Text>>(call: Call<W.By>) {
  _ = W.Tx.by_itself(own => W.admit(call.verified(), call.inputs<W.Given>(), edit own))
}

// ## Names in a query

fn inputs<B, A: record of Input + Queried>(call: Call<B>) -> A {
  var known = List<Str>()
  for _part<F> in A { known.extend(F.query_names()) }

  (_, sent) = call.request.target().cut('?')
  for param in url.parse_query(sent else "") {
    if not known.has(param.name) {
      fail error.with_field(
        error.bad_request("isn't a known field", code: "unknown_name"),
        param.name,
      )
    }
  }

  call.inputs<A>()
}

// A handler's parameter, and the names that it reads from the query.
pub trait Queried {
  query_names() -> List<Str> { [] }
}

pub owned.Wanted<most> is Queried {
  fn query_names() -> List<Str> { ["after", "limit"] }
}

every record of Any is Queried {
  fn query_names() -> List<Str> {
    var names = List<Str>()
    if Self.facts.has_line<http.Query>() {
      for part in Self { names.push(part.name) }
    }

    names
  }
}

every other type is Queried {}

// ## What a route is made of

// A method and a path, as in "GET /actors/:id". It doesn't compile unless each `:name` is read.
pub type Route<V, W: Caller<Text>, A> { planned: read http.Planned<V, W.By> }

pub Route<V: http.Verb, W: Caller<Text>, A: record of Input> is FromLiteral<()> {
  fn plan(pieces: [Str], _known: [type_parts.Nothing?]) -> http.Planned<V, W.By>
      fails type_parts.Refused {
    http.plan<V, Text, W.By>(pieces[0], W.checks, http.taken_by<A>, http.taken_by<W.Given>, W.role)
  }

  fn fill(plan: http.Planned<V, W.By>, .._holes: ()) -> Route<V, W, A> { Route { planned: plan } }
}
