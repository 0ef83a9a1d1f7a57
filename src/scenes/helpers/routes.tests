// The routes by who may call them, for the tests that try every route.
import server/scenarios

pub const public_routes: List<Text> = ["POST /join", "POST /login", "GET /healthz"]
pub const computer_routes: List<Text> = ["GET /members", "GET /members/:name"]

// These are for operators alone, even where a member asks about themselves.
pub const abuse_routes: List<Text> = [
  "GET /members/:name/vouches",
  "GET /members/:name/sponsors",
  "POST /previews",
  "POST /incidents",
  "GET /incidents",
  "GET /incidents/:id",
  "DELETE /incidents/:id",
  "GET /suspensions",
  "GET /actions",
]

pub const operator_routes: List<Text> = computer_routes + abuse_routes + [
  "GET /members/:name/support",
  "PUT /founders/:name",
  "DELETE /founders/:name",
  "PUT /suspensions/:name",
  "DELETE /suspensions/:name",
]

// The paths that a route serves, for these members or for the first incident.
pub fn paths_of(pattern: Str, names: List<Text>) -> List<Text> {
  scenarios.fill_in_path(pattern, if pattern.contains(":id") { ["1"] } else { names })
}

pub table body_for(route: Str) -> Str {
  "POST /previews"         => `{"members":["bo"]}`
  "PUT /suspensions/:name" => `{"reason":"x"}`
  "POST /incidents"        => `{"members":["bo"],"reason":"x"}`
  else                     => ""
}
