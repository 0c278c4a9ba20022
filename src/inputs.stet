// Refuses the parts of a request that the library would skip. Whoever sent them meant something by
// them, so the request would do something other than what they asked.
import error
import json { Json }
import url
import server/http

pub fn check_parameters(request: http.Request, known: [Str]) {
  (_, sent) = request.target().cut('?')
  for param in url.parse_query(sent else "") {
    if not known.has(param.name) {
      unknown = error.bad_request("isn't a known parameter", code: "unknown_name")
      fail error.with_field(unknown, param.name)
    }
  }
}

pub data NoFields is Json {}

// For a write that takes no body, or an empty JSON object. Both arguments are the request's body.
pub fn check_no_fields(body: http.Body, fields: http.Later<NoFields>) {
  if not body.bytes.is_empty() { _ = fields.read() }
}
