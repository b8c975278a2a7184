// For a write that takes no fields. If it ignored one, the caller would think that it had acted on
// it.
import json { Json }
import server/http

pub data NoFields is Json {}

// Fails unless there's no body, or it's an empty object.
pub fn check_empty(body: http.Body, fields: http.Later<NoFields>) {
  if not body.bytes.is_empty() { _ = fields.read() }
}
