// Errors whose messages name workers, cabins and dates. Those go to the caller and not to the log.
import error
import json
import server/http

const explained = `{explanation}`

pub fn explain(take failure: error.Error, explanation: Str) -> error.Error {
  error.with_sentence(failure, `{explanation}`, [("explanation", explanation)])
}

// Makes the response for every failure.
pub fn respond(request: http.Request, failure: error.Error) -> http.Response {
  if failure.sentence() is some((sentence, [(_, message)])) and sentence == explained {
    http.json(
      failure.status,
      json.object().put("error", failure.client_code()).put("message", message).finish(),
    )
  } else {
    http.coded_errors(request, failure)
  }
}
