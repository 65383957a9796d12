import keys
import tasks
import server/access_test { Customer }
import server/scenarios { anonymous }
import server/test_db
import ./scenes { add_account, add_fleet, admin, position, save, with_server }

with scenarios
with keys.Keys, KeyChecks = scenes.fake_keys()

test "only an admin hands out tokens, and a new token ends the last one" {
  with_server(() => {
    eva = add_account("eva", "engineer")
    expect eva.put("/streets/Husova", "").status() == 204
    expect eva.post("/accounts/2/token", "").status() == 403
    expect admin().post("/accounts/2/token", "").status() == 201
    expect eva.put("/streets/Husova", "").status() == 401
  })
}

test "a request does nothing if its token is ended while its body is on the way" {
  (role, method, path, body) = each(
    ("admin", "POST", "/accounts", `{"name":"back door","role":"admin"}`),
    ("engineer", "PUT", "/connections/ab/bc", `{"is_wired":false}`),
    ("dispatcher", "PUT", "/disruptions/works", `{"closed_streets":["Husova"]}`),
    ("dispatcher", "POST", "/diversions/preview", `{"closed_streets":["Husova"]}`),
    ("dispatcher", "POST", "/short-turns/32/preview", `{"closed_streets":["Husova"]}`),
  )
  (ending, ending_path, ended) =
    each(("DELETE", "/accounts/3", 204), ("POST", "/accounts/3/token", 201))
  with_server(() => {
    _ = scenes.add_town()
    leaver = add_account("leaver", role).with_slow_body(1s)
    records = ["/connections", "/disruptions"]
    before = records.map(listing => admin().get(listing).body)

    statuses = tasks.map_index(2, who => {
      if who == 0 { return leaver.call(method, path, body).status() }
      scenarios.wait(500ms)
      admin().call(ending, ending_path, "").status()
    })

    expect statuses == [401, ended]
    expect records.map(listing => admin().get(listing).body) == before
    expect not admin().get("/accounts").contains("back door")
  })
}

test "the server won't start with an admin's token that could be guessed"
    with keys.Keys, KeyChecks = keys.FakeKeys.with_keys([
      ("DATABASE_URL", "".bytes),
      ("ADMIN_TOKEN", "fifteen letters".bytes),
    ]) {
  test_db.run(main, database.Migrations.steps, autostart: false, () => {
    server = scenarios.start_command("")
    expect server.wait_for_exit(1m) == 2 and server.stderr().contains("it's under 16 bytes")
  })
}

test "only an engineer records a street" {
  with_server(() => {
    expect anonymous().put("/streets/Husova", "").status() == 401
    expect add_account("dan", "dispatcher").put("/streets/Husova", "").status() == 403
    expect test_db.rows("select name from street").is_empty()

    expect add_account("eva", "engineer").put("/streets/%C3%9Avoz", "").status() == 204
    expect test_db.rows("select name from street") == [[some("Úvoz")]]
  })
}

test "an admin lists the accounts, and removes one along with its token" {
  with_server(() => {
    dan = add_account("dan", "dispatcher")
    expect admin().get("/accounts").json_at("1") == `{"id":2,"name":"dan","role":"dispatcher"}`
    expect admin().post("/accounts", `{"name":"dan","role":"admin"}`).status() == 409
    expect dan.get("/diversions").status() == 200
    expect admin().delete("/accounts/2").status() == 204
    expect dan.get("/diversions").status() == 401 and admin().get("/accounts").int_at("size") == 1
  })
}

test "nothing that a dispatcher may do changes the engineers' records" {
  with_server(() => {
    add_fleet(scenes.add_town())
    dan = add_account("dan", "dispatcher")
    paths = [
      "/streets", "/sections", "/junctions", "/spans", "/connections", "/routes", "/vehicle-types",
      "/depots", "/vehicles",
    ]
    before = paths.map(path => dan.get(path).body)

    outage = `{"closed_streets":["Husova"],"closed_spans":["dy"],"dead_sections":["East"]}`
    expect dan.post("/diversions/preview", outage).status() == 200
    expect dan.post("/short-turns/32/preview", outage).status() == 200
    save(dan, "/disruptions/works", outage)
    save(dan, "/positions/3601", position("ab", "down", 500))
    expect dan.get("/diversions").status() == 200
    expect paths.map(path => dan.get(path).body) == before

    for path in ["/disruptions/works", "/positions/3601"] {
      expect dan.delete(path).status() == 204
    }

    expect paths.map(path => dan.get(path).body) == before
  })
}

// The least that lets each route work, since every try begins by sending it again.
fn set_up_company(name: Str) -> Customer {
  (engineer, dispatcher) =
    (add_account("{name} engineer", "engineer"), add_account(name, "dispatcher"))
  for path in ["/streets/Husova", "/sections/North", "/junctions/y"] { save(engineer, path) }
  save(
    engineer,
    "/spans/loop",
    `{"street":"Husova","from_junction":"y","to_junction":"y","length_m":9,"section":"North","can_raise_poles":true}`,
  )
  save(engineer, "/connections/loop/loop", `{"is_wired":false}`)
  _ = engineer.delete("/connections/loop/loop")
  save(engineer, "/connections/loop/loop", `{"is_wired":false}`)
  save(engineer, "/routes/32", `{"path":[{"span":"loop"}]}`)
  add_fleet(engineer)
  save(engineer, "/vehicle-types/spare", `{"battery_range_m":0}`)
  _ = engineer.delete("/vehicle-types/spare")
  save(dispatcher, "/positions/3601", position("loop", "up", 500))
  save(dispatcher, "/disruptions/works", `{"closed_streets":["Husova"]}`)
  _ = dispatcher.post("/diversions/preview", `{"dead_sections":["North"]}`)
  _ = dispatcher.get("/short-turns/32")
  _ = dispatcher.post("/short-turns/32/preview", `{"dead_sections":["North"]}`)
  Customer {
    people: [engineer, dispatcher],
    staff: [admin()],
    staff_only: ["/accounts/*"],
    refused: [
      (
        dispatcher,
        "POST PUT DELETE /* except /disruptions/* /positions/* /diversions/* /short-turns/*",
      ),
    ],
  }
}

// This finds each route by itself, including any that are added later.
test "each route refuses strangers, and roles that are too low" {
  set_time_limit(5m)
  access_test.run(with_server, set_up_company, [:shared("/*")])
}
