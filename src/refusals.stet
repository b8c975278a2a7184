// Refusals that name the item or the slot at fault.
import error { Error }
import json
import server/http

// Adds the id of what's at fault. The caller is sent that, and the log isn't.
pub fn about(take refusal: Error, id: Str) -> Error {
  error.with_sentence(refusal, `{about}`, [("about", copy id)])
}

// Writes a failure as the library does, along with the id that `about` gave it.
pub fn respond(request: http.Request, failure: Error) -> http.Response {
  some((_, [(_, id)])) = failure.sentence() else return http.coded_errors(request, failure)
  body = json.object()
    .put("error", failure.client_code())
    .put("message", failure.public_message())
    .put("about", id)
  http.json(failure.status, body.finish())
}
