import keys
import server/scenarios { TestClient, anonymous }
import ./husova { with_husova }
import ./scenes { add_account, admin, save }

with scenarios
with keys.Keys, KeyChecks = scenes.fake_keys()

const listings: List<Text> = [
  "/accounts", "/streets", "/sections", "/junctions", "/spans", "/connections", "/routes",
  "/vehicle-types", "/depots", "/vehicles", "/positions", "/disruptions",
]

fn records() -> List<Text> { listings.map(listing => admin().get(listing).body) }

test "a body that would be dropped is refused" {
  with_husova(eva => {
    dan = add_account("dan", "dispatcher")
    save(dan, "/disruptions/works", `{"closed_streets":["Husova"],"dead_sections":["M"]}`)
    before = records()
    for (method, path, body) in [
      ("PUT", "/sections/M", `{"is_dead":true}`),
      ("PUT", "/junctions/new", `{"can_raise_poles":true}`),
      ("PUT", "/streets/Husova", `{oops`),
      ("DELETE", "/disruptions/works", `{"dead_sections":["M"]}`),
      ("GET", "/diversions", `{"closed_spans":["lane"]}`),
    ] {
      expect eva.call(method, path, body).status() == 400
    }

    expect records() == before
    for body in ["", `{}`, " \{\n}\n"] { save(eva, "/junctions/new", body) }
    expect anonymous().put("/sections/M", `{"is_dead":true}`).status() == 401
    expect dan.put("/sections/M", `{"is_dead":true}`).status() == 403
  })
}

test "a query parameter that would be ignored is refused, by name" {
  with_husova(eva => {
    for (method, path, body, name) in [
      ("GET", "/short-turns/Out?min_round=5", "", "min_round"),
      ("GET", "/diversions?stop_worth=5", "", "stop_worth"),
      ("GET", "/diversions?min_rounds=5", "", "min_rounds"),
      ("GET", "/spans?street=Husova", "", "street"),
      ("PUT", "/disruptions/x?preview=1", `{"closed_spans":["lane"]}`, "preview"),
    ] {
      reply = eva.call(method, path, body)
      expect reply.status() == 400 and reply.text_at("error").contains(name)
    }

    expect eva.get("/disruptions").body == "[]"
    for path in ["/short-turns/Out?min_rounds=5", "/diversions?stop_worth_m=5", "/healthz?x=1"] {
      expect eva.get(path).status() == 200
    }
  })
}

// ## Every route

// A request for each route, in an order in which they all work.
const every_route: List<(Text, Text, Text)> = [
  ("POST", "/accounts", `{"name":"ota","role":"engineer"}`),
  ("POST", "/accounts/3/token", ""),
  ("PUT", "/streets/Nova", ""),
  ("PUT", "/sections/N", ""),
  ("PUT", "/junctions/n", ""),
  ("PUT", "/spans/nn", `{"street":"Nova","from_junction":"n","to_junction":"n","length_m":9}`),
  ("PUT", "/connections/nn/nn", `{"is_wired":false}`),
  ("PUT", "/routes/Ring", `{"path":[{"span":"nn"}]}`),
  ("PUT", "/vehicle-types/9", `{"battery_range_m":9}`),
  ("PUT", "/depots/North", `{"junction":"n"}`),
  ("PUT", "/vehicles/9", `{"vehicle_type":"9","depot":"North"}`),
  ("PUT", "/positions/9", `{"span":"nn","poles":"down","battery_m":9}`),
  ("PUT", "/disruptions/works", `{"closed_spans":["nn"]}`),
  ("GET", "/diversions", ""),
  ("POST", "/diversions/preview", `{"closed_spans":["lane"]}`),
  ("GET", "/short-turns/Out", ""),
  ("POST", "/short-turns/Out/preview", `{"closed_spans":["lane"]}`),
  ("DELETE", "/disruptions/works", ""),
  ("DELETE", "/positions/9", ""),
  ("DELETE", "/vehicles/9", ""),
  ("DELETE", "/depots/North", ""),
  ("DELETE", "/vehicle-types/9", ""),
  ("DELETE", "/routes/Ring", ""),
  ("DELETE", "/connections/nn/nn", ""),
  ("DELETE", "/spans/nn", ""),
  ("DELETE", "/junctions/n", ""),
  ("DELETE", "/sections/N", ""),
  ("DELETE", "/streets/Nova", ""),
  ("DELETE", "/accounts/3", ""),
] + listings.map(listing => ("GET", listing, ""))

test "every route refuses a body that it doesn't take, and changes nothing" {
  set_time_limit(120s)
  with_husova(_ => {
    for (method, path, fields) in every_route {
      var bodies: List<Text> = [
        `{"extra":true}`,
        `{"extra":null}`,
        `{oops`,
        `{}{}`,
        "[]",
        "null",
        " ",
      ]
      if not fields.is_empty() { bodies.push(`{"extra":true,` + fields[1..]) }

      before = records()
      for body in bodies { expect admin().call(method, path, body).status() == 400 }
      expect anonymous().call(method, path, bodies[0]).status() == 401 and records() == before
      expect admin().call(method, path, if fields.is_empty() { `{}` } else { fields }).status()
        < 300
    }
  })
}

// Each comes with the names that an error has to give.
const queries: List<(Text, List<Text>)> = [
  ("extra=1", ["extra"]),
  ("extra", ["extra"]),
  ("extra=&d%C3%A1l=1", ["extra", "dál"]),
  ("stop_worth_m=5", ["stop_worth_m"]),
  ("min_rounds=5", ["min_rounds"]),
  ("Min_Rounds=5", ["Min_Rounds"]),
  ("=5", [""]),
]

test "every route refuses a query parameter that it doesn't take, and changes nothing" {
  set_time_limit(120s)
  with_husova(_ => {
    for (method, path, body) in every_route {
      own = if path.starts_with("/diversions") {
        "stop_worth_m=5&"
      } else if path.starts_with("/short-turns") {
        "min_rounds=5&"
      } else {
        ""
      }

      before = records()
      for (query, names) in queries {
        if own == "{query}&" { continue }
        reply = admin().call(method, "{path}?{own}{query}", body)
        expect reply.status() == 400
        expect names.all(name => reply.text_at("error").contains(`"` + name + `"`))
      }

      expect anonymous().call(method, "{path}?extra=1", body).status() == 401
      expect records() == before and admin().call(method, "{path}?{own}", body).status() < 300
    }
  })
}

test "a caller without the role is told that, whatever else is wrong with the request" {
  with_husova(eva => {
    dan = add_account("dan", "dispatcher")
    for (client, path) in [(dan, "/streets/Nova"), (eva, "/accounts/3")] {
      expect client.call("DELETE", "{path}?extra=1", `{oops`).status() == 403
    }

    expect anonymous().with_header("if-match", "*").delete("/disruptions/works").status() == 401
  })
}
