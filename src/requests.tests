import keys
import server/scenarios { TestClient, anonymous }
import ./husova { with_husova }
import ./scenes { add_account, admin, save }

with scenarios
with keys.Keys, KeyChecks = scenes.fake_keys()

// Everything that's saved.
fn records() -> List<Text> {
  [
    "/accounts", "/streets", "/sections", "/junctions", "/spans", "/connections", "/routes",
    "/vehicle-types", "/depots", "/vehicles", "/positions", "/disruptions",
  ].map(listing => admin().get(listing).body)
}

test "a body that would be dropped is refused" {
  with_husova(eva => {
    dan = add_account("dan", "dispatcher")
    save(dan, "/disruptions/works", `{"closed_streets":["Husova"],"dead_sections":["M"]}`)
    before = records()
    for (method, path, body) in [
      ("PUT", "/sections/M", `{"is_dead":true}`),
      ("PUT", "/junctions/new", `{"can_raise_poles":true}`),
      ("PUT", "/streets/Husova", `{oops`),
      ("DELETE", "/disruptions/works", `{"dead_sections":["M"]}`),
      ("GET", "/diversions", `{"closed_spans":["lane"]}`),
    ] {
      expect eva.call(method, path, body).status() == 400
    }

    expect records() == before
    for body in ["", `{}`, " \{\n}\n"] { save(eva, "/junctions/new", body) }
    expect anonymous().put("/sections/M", `{"is_dead":true}`).status() == 401
    expect dan.put("/sections/M", `{"is_dead":true}`).status() == 403
  })
}
