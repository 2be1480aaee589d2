// The server library ignores a name in a URL's query that the handler doesn't read, so a misspelled
// filter would give the whole list. This refuses it.
import error
import url
import server/http { Call, Input }
import server/owned

// Reads a handler's parameters from the request. It fails with 400 if the query has a name that
// none of them takes.
pub fn checked_inputs<B, A: record of Input + TakesNames>(call: Call<B>) -> A {
  var known = List<Str>()
  for _part<F> in A { known.extend(F.query_names()) }

  (_, sent) = call.request.target().cut('?')
  for param in url.parse_query(sent else "") {
    if not known.has(param.name) {
      fail error.with_field(
        error.bad_request("isn't a known field", code: "unknown_name"),
        param.name,
      )
    }
  }

  call.inputs<A>()
}

// A handler's parameter, and the names that it reads from the query.
pub trait TakesNames {
  query_names() -> List<Str> { [] }
}

every record of Any is TakesNames {
  fn query_names() -> List<Str> {
    var names = List<Str>()
    if Self.facts.has_line<http.Query>() {
      for part in Self { names.push(part.name) }
    }

    names
  }
}

// This is `wire.Paging`. Its fields are private to the library, so the loop above can't read them.
pub owned.Wanted<most> is TakesNames {
  fn query_names() -> List<Str> { ["after", "limit"] }
}

every other type is TakesNames {}
