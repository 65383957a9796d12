// Tells a caller why a request was refused. The database's foreign keys keep the records
// consistent, so that's often which one they broke.
import error
import json
import server/http

pub fn respond(request: http.Request, failure: error.Error) -> http.Response {
  if failure.sentence() is some((sentence, values)) { return naming(failure, sentence, values) }
  :foreign_key(key) = failure.cause else return http.json_errors(request, failure)
  refusal = if request.method == "DELETE" {
    error.conflict("Another record still refers to this one.", code: "in_use")
  } else {
    inconsistent(key)
  }

  http.json_errors(request, refusal)
}

// An error's own message is logged, so it can't hold a name that people chose. Its sentence can.
fn naming(failure: error.Error, sentence: Str, values: [(Text, Text)]) -> http.Response {
  var message = Text(sentence)
  for (placeholder, value) in values { message = message.replace("\{{placeholder}}", value) }
  body = json.object().text("error", message).text("code", failure.client_code()).finish()
  http.json(failure.status, body)
}

// The refusal of a record that breaks the foreign key with this name.
pub fn inconsistent(key: Str) -> error.Error {
  error.conflict("{explain(key)}", code: "inconsistent")
}

table explain(key: Str) -> Literal {
  "span_street"                        => "The span's street isn't recorded."
  "span_section"                       => "The span's power section isn't recorded."
  "span_start" or "span_end"           => "A junction at one end of the span isn't recorded."
  "connection_from" or "connection_to" => "The first span has to end where the second starts."
  "stretch_span"                       => "One of the route's spans isn't recorded."
  "stretch_connection"                 => "Each of a route's spans needs a connection to the next."
  "depot_junction"                     => "The depot's junction isn't recorded."
  "vehicle_of_type"                    => "The vehicle's type isn't recorded."
  "vehicle_depot"                      => "The vehicle's depot isn't recorded."
  "position_span"                      => "That span isn't recorded."
  "disruption_street"                  => "One of the closed streets isn't recorded."
  "disruption_span"                    => "One of the closed spans isn't recorded."
  "disruption_section"                 => "One of the dead sections isn't recorded."
  "disruption_except_span"             => "Each of except_spans has to be a recorded span of a closed street, and not a closed span."
  else                                 => "This doesn't fit the other records."
}
