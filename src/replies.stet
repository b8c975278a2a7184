// What the routes share in writing their replies.
import error { Error }
import json { Json }
import server/http { Request, Response }

// Writes a value that has stacks in it, which may be nested.
pub fn with_stacks<T: Json>(status: u16, value: T) -> Response {
  http.json(status, json.encode_deep(value) catch _ { panic("bags aren't nested deeply") })
}

// Adds the id of what's at fault. The caller is sent that, and the log isn't.
pub fn about(take refusal: Error, id: Str) -> Error {
  error.with_sentence(refusal, `{about}`, [("about", copy id)])
}

// Writes a failure as the library does, along with the id that `about` gave it.
pub fn of_failure(request: Request, failure: Error) -> Response {
  some((_, [(_, id)])) = failure.sentence() else return http.coded_errors(request, failure)
  body = json.object()
    .put("error", failure.client_code())
    .put("message", failure.public_message())
    .put("about", id)
  http.json(failure.status, body.finish())
}
