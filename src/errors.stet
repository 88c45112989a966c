// The response to a failure. The library's own messages can't name an apartment, a head or a month,
// since they're logged too, so these are attached for the caller alone.
import error
import json { Json }
import server/http { Request, Response }

pub fn conflict(code: Literal, message: Str) -> error.Error {
  error.with_sentence(error.conflict(code: "{code}"), `{message}`, [("message", message)])
}

data Explained is Json { error: Text, message: Text }

pub fn respond(request: Request, failure: error.Error) -> Response {
  some((_, [("message", message)])) =
    failure.sentence() else return http.coded_errors(request, failure)
  http.json(failure.status, json.encode(Explained { error: failure.client_code(), message }))
}
