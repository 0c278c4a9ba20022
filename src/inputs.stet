// Refuses the parts of a request that the library would skip. Whoever sent them meant something by
// them, so the request would do something other than what they asked. The library itself refuses an
// unknown field in a body that a handler reads.
import error
import format
import json { Json }
import url
import server/http

// For a list, which takes just the fields of its query. Otherwise a list that wasn't filtered would
// pass for one that was.
pub fn check_parameters<Query: http.Query>(request: http.Request) {
  known = format.names_of<Query, http.InQuery>() catch _ { panic("a query is a record") }
  refuse_other_parameters(request, known)
}

// For every write. The callers' types in access.stet do this, so a handler needn't.
pub fn check_no_parameters(request: http.Request) { refuse_other_parameters(request, known: []) }

fn refuse_other_parameters(request: http.Request, known: [Str]) {
  (_, sent) = request.target().cut('?')
  for param in url.parse_query(sent else "") {
    if not known.has(param.name) {
      unknown = error.bad_request("isn't a known parameter", code: "unknown_name")
      fail error.with_field(unknown, param.name)
    }
  }
}

pub data NoFields is Json {}

// For a write that takes no body, or an empty JSON object. It needs the body in two forms. Reading
// `fields` refuses anything else just as the other writes do, but it would refuse an empty body
// too, and only `body` can tell whether it's empty.
pub fn check_no_fields(body: http.Body, fields: http.Later<NoFields>) {
  if not body.bytes.is_empty() { _ = fields.read() }
}
