// The input for a write that takes no body. Without one, a route would succeed and ignore whatever
// it was sent, such as an observer's last key presses.
import error
import json { Json }
import server/http

// It's read from no body, or from `{}`. Anything else gets 400.
pub type NoBody {}

data Empty is Json {}

pub NoBody is http.Input {
  source = :body

  fn read(request: http.Request, _name: Str) -> NoBody {
    body = request.any_sent().body()
    if not body.is_empty() {
      _ = json.decode_strict<Empty>(body) catch _ {
        fail error.bad_request("this request takes no body, so nothing was done")
      }
    }

    NoBody {}
  }
}
