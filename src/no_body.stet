// A route that saves something and takes no body has this input, since it would otherwise ignore
// one, and do something that wasn't meant.
import json { Json }
import server/http

data NoFields is Json {}

// An empty body, or `{}`. Anything else is refused as any other route's bad JSON is.
pub data NoBody {}

pub NoBody is http.Input {
  source = :body
  fn read(request: http.Request, _name: Str) -> NoBody {
    sent = request.any_sent()
    if not sent.body().is_empty() { _ = sent.read<NoFields>() }
    NoBody {}
  }
}
