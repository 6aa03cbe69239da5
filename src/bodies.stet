// What a write takes if it has no body of its own. Otherwise, one that's sent would be ignored.
import error
import json
import server/http

pub data NoBody {}

// An empty JSON record wouldn't do, since that needs a body.
pub NoBody is http.Input {
  source = :body
  fn read(request: http.Request, _name: Str) -> NoBody {
    body = request.any_sent().text()
    error.check(
      body.is_blank() or json.try_decode<Map<Text, json.RawJson>>(body)?.size == 0,
      "this route takes no fields, so send no body or an empty object",
    )

    NoBody {}
  }
}
