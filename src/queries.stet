// Reads queries. A typed one alone would ignore a misspelled name, and a file would then go out too
// early or too late.
import error
import time
import url
import server/http { Request }
import ./names { FileId }

const max_prerequisites = 32

pub fn query_of(request: Request) -> List<url.Param> {
  query = request.target().cut('?').1 else return []
  url.parse_query(query)
}

pub spec fn are_named_in(query: [url.Param], ids: [FileId]) -> Bool {
  (every parameter in query {
    parameter.name == "cutoff"
      or (parameter.name == "after" and FileId.parse(parameter.value) is some(id) and ids.has(id))
  })
    and every id in ids {
      any parameter in query {
        parameter.name == "after" and FileId.parse(parameter.value) == id
      }
    }
}

// The list is sorted, so that a resend may name them in any order.
pub fn prerequisites_in(query: [url.Param]) -> List<FileId> {
  claim if succeeds { are_named_in(query, result) }

  var ids = List<FileId>()
  for at, parameter in query {
    invariant are_named_in(query[..at], ids)

    if parameter.name == "cutoff" { continue }
    error.check(
      parameter.name == "after",
      "the only parameters are after and cutoff",
      code: "bad_query",
    )
    ids.push(error.check_field("after", FileId.parse(parameter.value), "must be CHANNEL:NUMBER"))
  }

  error.check(
    ids.size <= max_prerequisites,
    "a file has at most {max_prerequisites} prerequisites",
    code: "bad_query",
  )
  ids.sort()
  ids.dedup()
  ids
}

pub spec fn is_time_in(query: [url.Param], name: Str, found: Moment?) -> Bool {
  (found is none) == (every parameter in query { parameter.name != name })
    and every parameter in query {
      if parameter.name == name { parse_time(parameter.value) == found }
    }
}

pub fn time_in(query: [url.Param], name: Str) -> Moment? {
  claim if succeeds { is_time_in(query, name, result) }

  var found: Moment? = none
  for parameter in query {
    if parameter.name != name { continue }
    error.check(found is none, "a time may be given only once", code: "bad_query")
    found = error.check_field(
      name,
      parse_time(parameter.value),
      "must be in RFC 3339, with Z or an offset such as %2B01:00",
    )
  }

  found
}

pub fn cutoff_alone_in(query: [url.Param]) -> Moment? {
  error.check(
    query.all(parameter => parameter.name == "cutoff"),
    "the only parameter is cutoff, since a file keeps its prerequisites",
    code: "bad_query",
  )
  time_in(query, "cutoff")
}

// `time.parse` also takes a space for the T, and offsets such as +01 and +0100.
fn parse_time(text: Str) -> Moment? {
  has_zone = text.get(text.size - 1) is some('Z' | 'z') or text.get(text.size - 3) is some(':')
  if has_zone and not text.has(' ') { time.parse(text) } else { none }
}
