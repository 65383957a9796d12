// The server library drops the parts of a request that its handler doesn't read. These refuse them.
import error
import json { Json }
import server/http

// The body of a request that takes no fields, which is either missing or an empty object. Every
// handler takes this or a record, and the library refuses a field that a record doesn't have.
pub data NoFields {}

pub NoFields is http.Input {
  source = :request  // `:body` would be refused on a GET.
  fn read(request: http.Request, _name: Str) -> NoFields {
    body = request.any_sent().body()
    if not body.is_empty() {
      _ = json.decode_strict<EmptyObject>(body) catch _ {
        fail error.bad_request("This request takes no fields, so send no body or an empty object.")
      }
    }

    NoFields {}
  }
}

data EmptyObject is Json {}
