// The server library drops the parts of a request that its handler doesn't read. These refuse them.
import error
import json { Json }
import url
import server/http

// The body of a request that takes no fields, which is either missing or an empty object. Every
// handler takes this or a record, and the library refuses a field that a record doesn't have.
pub data NoFields {}

pub NoFields is http.Input {
  source = :request  // `:body` would be refused on a GET.
  fn read(request: http.Request, _name: Str) -> NoFields {
    body = request.any_sent().body()
    if not body.is_empty() {
      _ = json.decode_strict<EmptyObject>(body) catch _ {
        fail error.bad_request("This request takes no fields, so send no body or an empty object.")
      }
    }

    NoFields {}
  }
}

data EmptyObject is Json {}

// The field of the `http.Query` that a route's handler takes. A route that isn't here takes none.
table parameter_of(route: Str) -> Str? {
  "/diversions"                 => "stop_worth_m"
  "/diversions/preview"         => "stop_worth_m"
  "/short-turns/:route"         => "min_rounds"
  "/short-turns/:route/preview" => "min_rounds"
  else                          => none
}

pub fn check_query(request: http.Request) {
  query = request.target().cut('?').1 else return
  unknown = url.parse_query(query).filter(param => parameter_of(request.route()) != param.name)
  if unknown.is_empty() { return }
  fail error.with_sentence(
    error.bad_request(code: "unknown_parameter"),
    `This request doesn't take the query parameter "{names}".`,
    [("names", unknown.map(param => param.name).join(`" or "`))],
  )
}
