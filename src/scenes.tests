// What the scenes share. They run the real server beside an empty database, on a simulated network
// and clock.
import json
import keys { FakeKeys }
import sql
import server/db { Schema }
import server/scenarios { TestClient, as_user }
import server/test_db
import ./database
import ./main
import ./network

const admin_token: Str = "the admin's token for tests"

// The test database accepts any client, so its password is empty.
pub fn fake_keys() -> FakeKeys {
  FakeKeys.with_keys([("DATABASE_URL", "".bytes), ("ADMIN_TOKEN", admin_token.bytes)])
}

pub fn with_server(scene: fn()) { test_db.run(main.main, database.Migrations.steps, scene) }

// The database begins as these statements leave it.
pub fn with_server_after(earlier: [Sql], scene: fn()) {
  test_db.run(main.main, database.Migrations.steps, inserts: earlier, scene)
}

pub fn with_token(name: Str, token: Str) -> TestClient {
  as_user(name).with_header("authorization", "Bearer {token}")
}

pub fn admin() -> TestClient { with_token("admin", admin_token) }

pub fn add_account(name: Str, role: Str) -> TestClient {
  body = json.object().text("name", name).text("role", role).finish()
  id = admin().post("/accounts", body).int_at("id")
  with_token(name, admin().post("/accounts/{id}/token", "").text_at("token"))
}

// Saves a record, which has to be accepted.
pub fn save(client: TestClient, path: Str, body: Str = "") {
  expect client.put(path, body).status() == 204
}

// A span's name begins with the letters of the junctions at its ends.
pub fn add_span(
  engineer: TestClient,
  name: Str,
  street: Str,
  length_m: Int,
  section: Str?,
  can_raise_poles: Bool = false,
) {
  (from, to) = (name[..1], name[1..2])
  for path in ["streets/{street}", "junctions/{from}", "junctions/{to}"] {
    save(engineer, "/{path}")
  }

  if section is some(known) { save(engineer, "/sections/{known}") }
  save(engineer, "/spans/{name}", json.encode(network.SpanFields {
    street,
    from_junction: from,
    to_junction: to,
    length_m,
    section,
    can_raise_poles,
  }))
}

pub const route_32: Str = `{"path":[{"span":"ab","stops":["Nádraží"]},{"span":"bc","stops":["Divadlo","Škola"]},{"span":"cd","stops":["Konečná"]}]}`

// Records a small town, and returns its engineer. Route 32 runs along the middle, and poles can be
// raised at the start of cd.
//
//               .--- be ---> e --- ec ---.        Uvoz, in section North
//     a - ab -> b --------- bc --------> c - cd -> d - dy -> y
//               '------- bc-lane --------'        Pekarska, with no wire
pub fn add_town() -> TestClient {
  eva = add_account("eva", "engineer")
  add_span(eva, "ab", "Nadrazni", 300, "West")
  add_span(eva, "bc", "Husova", 400, "Center")
  add_span(eva, "cd", "Lidicka", 300, "East", can_raise_poles: true)
  add_span(eva, "dy", "Vozovna", 100, "Yard")
  add_span(eva, "be", "Uvoz", 500, "North")
  add_span(eva, "ec", "Uvoz", 600, "North")
  add_span(eva, "bc-lane", "Pekarska", 450, none)
  for pair in ["ab/bc", "bc/cd", "cd/dy", "ab/be", "be/ec", "ec/cd"] {
    save(eva, "/connections/{pair}", `{"is_wired":true}`)
  }

  for pair in ["ab/bc-lane", "bc-lane/cd"] {
    save(eva, "/connections/{pair}", `{"is_wired":false}`)
  }

  save(eva, "/routes/32", route_32)
  eva
}

// Adds a depot at y, with the wire-only bus 3001 and the battery bus 3601.
pub fn add_fleet(engineer: TestClient) {
  save(engineer, "/vehicle-types/14Tr", `{"battery_range_m":0}`)
  save(engineer, "/vehicle-types/32Tr", `{"battery_range_m":1000}`)
  save(engineer, "/depots/Komin", `{"junction":"y"}`)
  save(engineer, "/vehicles/3001", `{"vehicle_type":"14Tr","depot":"Komin"}`)
  save(engineer, "/vehicles/3601", `{"vehicle_type":"32Tr","depot":"Komin"}`)
}

pub fn position(span: Str, poles: Str, battery_m: Int) -> Text {
  json.object().text("span", span).text("poles", poles).int("battery_m", battery_m).finish()
}
