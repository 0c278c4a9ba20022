// Refuses the parts of a request that the library would skip. Whoever sent them meant something by
// them, so the request would do something other than what they asked.
import json { Json }
import server/http

pub data NoFields is Json {}

// For a write that takes no body, or an empty JSON object. Both arguments are the request's body.
pub fn check_no_fields(body: http.Body, fields: http.Later<NoFields>) {
  if not body.bytes.is_empty() { _ = fields.read() }
}
