import format
import keys
import random { Rng }
import tasks
import server/scenarios { Reply, TestClient }
import ./husova { legs_at, told_with, with_husova }
import ./scenes { add_account, add_fleet, add_span, add_town, position, save, with_server }

with scenarios
with keys.Keys, KeyChecks = scenes.fake_keys()

fn with_town(scene: fn(TestClient)) {
  with_server(() => {
    eva = add_town()
    add_fleet(eva)
    scene(eva)
  })
}

// The advice for route 32, with a line for each vehicle type. A leg that's driven on the battery
// shows the range that's left after it.
fn advice(reply: Reply) -> List<Text> {
  json.decode<Report>(reply.body).routes[0].vehicle_types.map(each_type => {
    heading = "{each_type.vehicle_type} {each_type.outcome.name}"
    trip = each_type.trip else return heading
    legs = trip.legs.map(leg => if leg.poles == :up {
      "{leg.span}"
    } else {
      "{leg.span}({leg.battery_left_m})"
    })

    "{heading}: {legs.join(" ")}, {trip.added_m} m, missing [{trip.missed_stops.join(", ")}]"
  })
}

test "a route that nothing touches isn't reported" {
  with_town(eva => {
    expect eva.get("/diversions").json_at("routes") == "[]"
    save(eva, "/disruptions/works", `{"closed_streets":["Uvoz"],"dead_sections":["North"]}`)
    expect eva.get("/diversions").json_at("routes") == "[]"
  })
}

test "a closed street sends each type the best way that it can go" {
  with_town(eva => {
    save(eva, "/disruptions/works", `{"closed_streets":["Husova"]}`)
    reply = eva.get("/diversions")
    expect reply.text_at("routes.0.route") == "32"
    expect reply.json_at("routes.0.disrupted_spans") == `["bc"]`
    expect reply.json_at("routes.0.vehicle_types.1.trip.legs.1")
      == `{"span":"bc-lane","street":"Pekarska","is_detour":true,"poles":"down","battery_left_m":550}`
    expect advice(reply) == [
      "14Tr diverted: ab be ec cd, 700 m, missing [Divadlo, Škola]",
      "32Tr diverted: ab bc-lane(550) cd, 50 m, missing [Divadlo, Škola]",
    ]
  })
}

test "in a shutdown a battery bus keeps its route, and a wire-only bus goes round" {
  with_town(eva => {
    save(eva, "/disruptions/power", `{"dead_sections":["Center"]}`)
    expect advice(eva.get("/diversions")) == [
      "14Tr diverted: ab be ec cd, 700 m, missing [Divadlo, Škola]",
      "32Tr keeps_route: ab bc(600) cd, 0 m, missing []",
    ]
  })
}

test "a diversion avoids every disruption in force, until each is lifted" {
  with_town(eva => {
    save(eva, "/disruptions/works", `{"closed_spans":["bc"]}`)
    save(eva, "/disruptions/market", `{"closed_streets":["Husova","Pekarska"]}`)
    save(eva, "/disruptions/power", `{"dead_sections":["North"]}`)
    expect advice(eva.get("/diversions")) == ["14Tr no_way", "32Tr no_way"]

    _ = eva.delete("/disruptions/market")
    expect advice(eva.get("/diversions"))
      == ["14Tr no_way", "32Tr diverted: ab bc-lane(550) cd, 50 m, missing [Divadlo, Škola]"]
  })
}

test "a bus that has to lower its poles needs a marked place to raise them" {
  with_town(eva => {
    save(eva, "/disruptions/works", `{"closed_streets":["Husova"]}`)
    save(
      eva,
      "/spans/cd",
      `{"street":"Lidicka","from_junction":"c","to_junction":"d","length_m":300,"section":"East"}`,
    )
    expect advice(eva.get("/diversions"))[1]
      == "32Tr diverted: ab be ec cd, 700 m, missing [Divadlo, Škola]"
  })
}

test "a stop that a route serves twice is listed each time that it's missed, in the route's order" {
  with_town(eva => {
    save(
      eva,
      "/routes/32",
      `{"path":[{"span":"ab","stops":["Most"]},{"span":"be","stops":["Úvoz","Most"]},{"span":"ec","stops":["Kopec","Úvoz"]},{"span":"cd"}]}`,
    )
    save(eva, "/disruptions/works", `{"closed_streets":["Uvoz"]}`)
    expect advice(eva.get("/diversions"))[0]
      == "14Tr diverted: ab bc cd, -700 m, missing [Úvoz, Most, Kopec, Úvoz]"
  })
}

test "the dispatcher says how far it's worth going for a stop" {
  with_town(eva => {
    save(
      eva,
      "/routes/32",
      `{"path":[{"span":"ab"},{"span":"be","stops":["Kopec"]},{"span":"ec"},{"span":"cd"}]}`,
    )
    save(
      eva,
      "/spans/ec2",
      `{"street":"Lidicka","from_junction":"e","to_junction":"c","length_m":900,"section":"East"}`,
    )
    for pair in ["be/ec2", "ec2/cd"] { save(eva, "/connections/{pair}", `{"is_wired":true}`) }
    save(eva, "/disruptions/works", `{"closed_spans":["ec"]}`)
    expect advice(eva.get("/diversions"))[0] == "14Tr diverted: ab be ec2 cd, 300 m, missing []"
    expect advice(eva.get("/diversions?stop_worth_m=499"))[0]
      == "14Tr diverted: ab bc cd, -700 m, missing [Kopec]"
    expect eva.get("/diversions?stop_worth_m=0").status() == 400
  })
}

fn cut_off(reply: Reply) -> List<Text> {
  json.decode<Report>(reply.body).cut_off.map(entry => "{entry.vehicle}")
}

test "a shutdown cuts off the buses that can't cross it" {
  with_town(eva => {
    save(eva, "/positions/3001", position("ab", "up", 0))
    save(eva, "/positions/3601", position("ab", "up", 100))
    expect cut_off(eva.get("/diversions")).is_empty()

    // No route uses the way into the depot.
    save(eva, "/disruptions/power", `{"dead_sections":["Yard"]}`)
    expect eva.get("/diversions").body
      == `{"routes":[],"cut_off":[{"vehicle":"3001","depot":"Komin","span":"ab"}]}`

    save(eva, "/positions/3601", position("ab", "up", 99))
    expect cut_off(eva.get("/diversions")) == ["3001", "3601"]
    _ = eva.delete("/positions/3001")
    expect cut_off(eva.get("/diversions")) == ["3601"]
  })
}

test "a bus on a closed span is cut off, and so is a wire-only bus on a dead one" {
  with_town(eva => {
    save(eva, "/positions/3001", position("bc", "up", 0))
    save(eva, "/positions/3601", position("bc", "up", 400))
    save(eva, "/disruptions/works", `{"dead_sections":["Center"]}`)
    expect cut_off(eva.get("/diversions")) == ["3001"]
    save(eva, "/disruptions/works", `{"closed_streets":["Husova"]}`)
    expect cut_off(eva.get("/diversions")) == ["3001", "3601"]
  })
}

test "a bus with its poles down needs the battery to reach a marked place or the depot" {
  with_town(eva => {
    save(eva, "/positions/3601", position("ab", "down", 700))
    expect cut_off(eva.get("/diversions")).is_empty()
    save(eva, "/positions/3601", position("ab", "down", 699))
    expect cut_off(eva.get("/diversions")) == ["3601"]
  })
}

test "a bus gets home by lowering its poles on the span that it's on, before an unwired turn" {
  with_town(eva => {
    // Lowering them after the turn would take 700 m, since there's no marked place beyond cd.
    save(eva, "/connections/bc/cd", `{"is_wired":false}`)
    save(
      eva,
      "/spans/dy",
      `{"street":"Vozovna","from_junction":"d","to_junction":"y","length_m":400,"section":"Yard"}`,
    )
    save(eva, "/positions/3601", position("bc", "up", 400))
    expect cut_off(eva.get("/diversions")).is_empty()
    save(eva, "/positions/3601", position("bc", "up", 399))
    expect cut_off(eva.get("/diversions")) == ["3601"]
  })
}

test "each bus has to reach its own depot" {
  with_town(eva => {
    save(eva, "/depots/Slatina", `{"junction":"e"}`)
    save(eva, "/vehicles/3001", `{"vehicle_type":"14Tr","depot":"Slatina"}`)
    for vehicle in ["3001", "3601"] { save(eva, "/positions/{vehicle}", position("ab", "up", 0)) }
    save(eva, "/disruptions/works", `{"closed_spans":["be"]}`)
    expect cut_off(eva.get("/diversions")) == ["3001"]
    save(eva, "/disruptions/works", `{"closed_spans":["dy"]}`)
    expect cut_off(eva.get("/diversions")) == ["3601"]
  })
}

test "an old report doesn't lend a battery to a bus whose type now has none" {
  with_town(eva => {
    save(eva, "/positions/3601", position("ab", "up", 1_000))
    save(eva, "/disruptions/power", `{"dead_sections":["Yard"]}`)
    save(eva, "/vehicles/3601", `{"vehicle_type":"14Tr","depot":"Komin"}`)
    expect cut_off(eva.get("/diversions")) == ["3601"]
  })
}

test "a preview adds to the disruptions in force, and saves nothing" {
  with_town(eva => {
    save(eva, "/depots/Slatina", `{"junction":"d"}`)  // Without it, cd would have no way out.
    save(eva, "/disruptions/market", `{"closed_streets":["Pekarska"]}`)
    save(eva, "/positions/3001", position("ab", "up", 0))
    planned = `{"closed_streets":["Husova"],"closed_spans":["dy"],"dead_sections":["East"]}`
    before = eva.get("/diversions").body
    previewed = eva.post("/diversions/preview", planned)
    expect advice(previewed)
      == ["14Tr no_way", "32Tr diverted: ab be ec cd(700), 700 m, missing [Divadlo, Škola]"]
    expect cut_off(previewed) == ["3001"] and eva.get("/diversions").body == before

    save(eva, "/disruptions/works", planned)
    expect eva.get("/diversions").body == previewed.body
  })
}

test "a preview of something misspelled is refused, since it would look harmless" {
  with_town(eva => {
    for (body, status) in [
      (`{"closed_street":["Husova"]}`, 400),
      (`{"closed_streets":["Husova","Husová"]}`, 409),
      (`{"closed_spans":["Husova"]}`, 409),
      (`{"dead_sections":["Husova"]}`, 409),
    ] {
      expect eva.post("/diversions/preview", body).status() == status
    }
  })
}

test "a report that races a change sees all of it or none" {
  with_town(eva => {
    dan = add_account("dan", "dispatcher")
    save(dan, "/disruptions/works", `{"closed_streets":["Husova"]}`)
    before = dan.get("/diversions").body
    bodies = tasks.map_index(4, who => {
      if who == 1 {
        save(eva, "/disruptions/works", `{"dead_sections":["Center"]}`)
      }

      dan.get("/diversions").body
    })

    after = dan.get("/diversions").body
    expect before != after and bodies.all(body => body == before or body == after)
  })
}

// ## A terminus with no live wire

// Section B is dead. Poles can be raised at the start of ab and of ba.
//
//        --- ab -->   --- bc -->
//      a  300 m, A  b  400 m, B  c
//        <-- ba ---   <-- cb ---
fn with_dead_terminus(scene: fn(TestClient)) {
  with_server(() => {
    eva = add_account("eva", "engineer")
    for span in ["ab", "ba"] { add_span(eva, span, span, 300, "A", can_raise_poles: true) }
    for span in ["bc", "cb"] { add_span(eva, span, span, 400, "B") }
    for pair in ["ab/bc", "bc/cb", "cb/ba", "ba/ab"] {
      save(eva, "/connections/{pair}", `{"is_wired":true}`)
    }

    save(eva, "/routes/There", `{"path":[{"span":"ab"},{"span":"bc"}]}`)
    save(eva, "/routes/Back", `{"path":[{"span":"cb"},{"span":"ba"}]}`)
    save(eva, "/disruptions/power", `{"dead_sections":["B"]}`)
    scene(eva)
  })
}

// Route Long comes from x by ya, which is closed. It can go round by a long wire or a short lane.
fn add_long_route(eva: TestClient) {
  for (span, length_m) in [("xy", 100), ("ya", 200), ("ya-ring", 900)] {
    add_span(eva, span, span, length_m, "A")
  }

  add_span(eva, "ya-lane", "ya-lane", 250, none)
  for pair in ["xy/ya", "ya/ab", "xy/ya-ring", "ya-ring/ab"] {
    save(eva, "/connections/{pair}", `{"is_wired":true}`)
  }

  for pair in ["xy/ya-lane", "ya-lane/ab"] {
    save(eva, "/connections/{pair}", `{"is_wired":false}`)
  }

  save(eva, "/routes/Long", `{"path":[{"span":"xy"},{"span":"ya"},{"span":"ab"},{"span":"bc"}]}`)
  save(eva, "/disruptions/works", `{"closed_spans":["ya"]}`)
}

// What a bus with this range is told on this route. A report and a preview have to agree on it.
fn told(eva: TestClient, route: Str, range_m: Int) -> Text {
  save(eva, "/vehicle-types/T", json.object().int("battery_range_m", range_m).finish())
  reply = eva.get("/diversions")
  expect eva.post("/diversions/preview", `{"closed_spans":[]}`).body == reply.body

  report = json.decode<Report>(reply.body)
  sent = report.routes.first_where(entry => entry.route == route) else panic("it's disrupted")
  outcome = sent.vehicle_types[0].outcome.name
  trip = sent.vehicle_types[0].trip else return outcome
  expect trip.way_out.all(leg => leg.is_detour)
  "{outcome}, {trip.added_m} m: {listed(trip.legs)}; out [{listed(trip.way_out)}]"
}

fn listed(legs: [route_reports.Leg]) -> Text {
  legs.map(leg => "{leg.span} {leg.poles.name} {leg.battery_left_m}").join(", ")
}

test "a bus is sent to a dead terminus only if its battery lasts for the way out too" {
  with_dead_terminus(eva => {
    for range_m in [0, 500, 799] { expect told(eva, "There", range_m) == "no_way" }
    expect told(eva, "There", 800)
      == "keeps_route, 0 m: ab up 800, bc down 400; out [cb down 0, ba up 0]"
    reply = eva.get("/diversions")
    expect reply.json_at("routes.0.vehicle_types.0.trip.way_out") == "[]"
    expect reply.json_at("routes.1.vehicle_types.0.trip.way_out.0")
      == `{"span":"cb","street":"cb","is_detour":true,"poles":"down","battery_left_m":0}`

    expect told(eva, "Back", 500) == "keeps_route, 0 m: cb down 100, ba up 100; out []"
  })
}

test "a way out goes on under a live wire as far as a marked place" {
  with_dead_terminus(eva => {
    add_span(eva, "ba", "ba", 300, "A", can_raise_poles: false)
    expect told(eva, "There", 1_099) == "no_way"
    expect told(eva, "There", 1_100)
      == "keeps_route, 0 m: ab up 1100, bc down 700; out [cb down 300, ba down 0, ab up 0]"
  })
}

test "no battery is enough if the way out is closed, unless it comes to a depot first" {
  with_dead_terminus(eva => {
    save(eva, "/disruptions/works", `{"closed_spans":["ba"]}`)
    expect told(eva, "There", 1_000_000) == "no_way"

    save(eva, "/depots/Komin", `{"junction":"b"}`)
    expect told(eva, "There", 799) == "no_way"
    expect told(eva, "There", 800) == "keeps_route, 0 m: ab up 800, bc down 400; out [cb down 0]"

    save(eva, "/depots/Komin", `{"junction":"c"}`)
    expect told(eva, "There", 400) == "keeps_route, 0 m: ab up 400, bc down 0; out []"
  })
}

test "a bus takes a longer detour to save its battery for the way out" {
  with_dead_terminus(eva => {
    add_long_route(eva)
    expect told(eva, "Long", 1_050)
      == "diverted, 50 m: xy up 1050, ya-lane down 800, ab up 800, bc down 400; out [cb down 0, ba up 0]"
    expect told(eva, "Long", 1_049)
      == "diverted, 700 m: xy up 1049, ya-ring up 1049, ab up 1049, bc down 649; out [cb down 249, ba up 249]"
  })
}

test "a trip that ends with its poles up may use all of its battery" {
  with_dead_terminus(eva => {
    add_long_route(eva)
    _ = eva.delete("/disruptions/power")
    expect told(eva, "Long", 250)
      == "diverted, 50 m: xy up 250, ya-lane down 0, ab up 0, bc up 0; out []"
  })
}

test "a terminus that was never wired needs a way out too" {
  with_dead_terminus(eva => {
    add_long_route(eva)
    _ = eva.delete("/disruptions/power")
    for span in ["bc", "cb"] { add_span(eva, span, span, 400, none) }
    expect told(eva, "Long", 799) == "no_way"
    expect told(eva, "Long", 800)
      == "diverted, 700 m: xy up 800, ya-ring up 800, ab up 800, bc down 400; out [cb down 0, ba up 0]"
  })
}

// ## A route that loses its way out

// Out ends on de, which has no wire, and a bus gets back on one by turning into ed.
fn with_unwired_terminus(scene: fn(TestClient)) {
  with_husova(eva => {
    add_span(eva, "de", "Lidicka", 300, none)
    add_span(eva, "ed", "Lidicka", 300, "A", can_raise_poles: true)
    save(eva, "/connections/de/ed", `{"is_wired":false}`)
    scene(eva)
  })
}

const ed_closed: Str = `{"closed_spans":["ed"]}`

test "a route is reported when its way out is closed, unless it ends at a depot" {
  with_unwired_terminus(eva => {
    expect husova.told(eva.get("/diversions")).is_empty()
    previewed = eva.post("/diversions/preview", ed_closed)
    expect told_with(eva, ed_closed) == ["Back [ed]: no_way, no_way", "Out []: no_way, no_way"]
    expect eva.get("/diversions").body == previewed.body

    save(eva, "/depots/East", `{"junction":"e"}`)
    expect told_with(eva, ed_closed) == ["Back [ed]: no_way, no_way"]
  })
}

test "a route is reported when its way out needs more battery, and not when it needs no more" {
  with_unwired_terminus(eva => {
    add_span(eva, "dc", "Husova", 300, "A", can_raise_poles: true)
    save(
      eva,
      "/spans/loop",
      `{"street":"Pekarska","from_junction":"e","to_junction":"d","length_m":100}`,
    )
    for pair in ["de/loop", "loop/dc"] { save(eva, "/connections/{pair}", `{"is_wired":false}`) }

    expect told_with(eva, ed_closed) == ["Back [ed]: no_way, no_way", "Out []: no_way, keeps_route"]
    reply = eva.get("/diversions")
    trip = "routes.1.vehicle_types.1.trip"
    expect legs_at(reply, "{trip}.legs") == "ab up 400, bc up 400, cd up 400, de down 100"
    expect legs_at(reply, "{trip}.way_out") == "loop down 0, dc up 0"

    expect told_with(eva, `{"closed_spans":["loop"]}`).is_empty()
  })
}

// ## From the database to the search
// The proofs begin with the records that were loaded, so this checks that those are what was saved.

fn any_of(edit rng: Rng, prefix: Str) -> Name { "{prefix}{rng.below(3)}" }

// Every town has the same names and junctions, so that one can be saved over another. Each span
// "i-j" runs from junction i to junction j. Lists are in the order of their names.
fn random_town(edit rng: Rng, outages: [Outage]) -> Records {
  ends = [(0, 1), (0, 2), (1, 0), (1, 2), (2, 0), (2, 1)]
  spans = ends.map(((from, to)) => {
    section: Name? = if rng.chance(0.85) { any_of(edit rng, "S") } else { none }
    fields = network.SpanFields {
      street: any_of(edit rng, "Street"),
      from_junction: "J{from}",
      to_junction: "J{to}",
      length_m: rng.between(1, 400),
      section,
      can_raise_poles: section is not none and rng.chance(0.5),
    }

    network.Span { name: "{from}-{to}", fields: format.Flat(fields) }
  })

  var connections = List<Connection>()
  for (from, via) in ends {
    for (start, to) in ends {
      if start != via { continue }
      connections.push(Connection {
        junction: "J{via}",
        from_span: "{from}-{via}",
        to_span: "{via}-{to}",
        is_wired: rng.chance(0.8),
      })
    }
  }

  vehicle_types = List.filled_by(3, number => VehicleType {
    name: "T{number}",
    battery_range_m: number * rng.between(100, 1_500),
  })

  gates = List.filled_by(3, _ => any_of(edit rng, "J"))
  vehicles_out = List.filled_by(6, number => {
    battery_range_m = vehicle_types[number % 3].battery_range_m
    depot = rng.below(3)
    position = fleet.Position {
      span: spans[rng.below(spans.size)].name,
      poles: if rng.chance(0.7) { :up } else { :down },
      battery_m: rng.between(0, battery_range_m),
    }

    VehicleOut {
      name: "V{number}",
      battery_range_m,
      depot: "D{depot}",
      depot_junction: gates[depot],
      position,
    }
  })

  routes = List.filled_by(3, number => Route { name: "R{number}", path: random_path(edit rng) })
  Records {
    spans,
    connections,
    depot_junctions: gates,
    routes,
    vehicle_types,
    vehicles_out,
    outages,
  }
}

fn random_path(edit rng: Rng) -> List<bus_routes.Stretch> {
  var junction = rng.below(3)
  List.filled_by(rng.between(1, 12), _ => {
    from = replace(edit junction, (junction + rng.between(1, 2)) % 3)
    stops = List.filled_by(rng.below(3), _ => any_of(edit rng, "Stop"))
    bus_routes.Stretch { span: "{from}-{junction}", stops }
  })
}

fn random_outage(edit rng: Rng) -> Outage {
  match rng.below(4) {
    0 => Outage { closed_streets: [any_of(edit rng, "Street")] }
    1 => Outage { closed_spans: ["0-{rng.between(1, 2)}"] }
    else => Outage { dead_sections: [any_of(edit rng, "S")] }
  }
}

fn save_town(eva: TestClient, town: Records) {
  for span in town.spans {
    save(eva, "/spans/{span.name}", json.encode(span.fields.value))
  }

  for turn in town.connections {
    body = json.object().put("is_wired", turn.is_wired).finish()
    save(eva, "/connections/{turn.from_span}/{turn.to_span}", body)
  }

  for route in town.routes {
    save(eva, "/routes/{route.name}", json.object().put("path", route.path).finish())
  }

  for each_type in town.vehicle_types {
    body = json.object().int("battery_range_m", each_type.battery_range_m).finish()
    save(eva, "/vehicle-types/{each_type.name}", body)
  }

  for number, junction in town.depot_junctions {
    save(eva, "/depots/D{number}", json.object().text("junction", junction).finish())
  }

  for number, vehicle in town.vehicles_out {
    body = json.object().text("vehicle_type", "T{number % 3}").text("depot", vehicle.depot).finish()
    save(eva, "/vehicles/{vehicle.name}", body)
    save(eva, "/positions/{vehicle.name}", json.encode(vehicle.position))
  }
}

test "the server reports on just the records that were last saved" {
  set_time_limit(120s)
  with_server(() => {
    eva = add_account("eva", "engineer")
    for prefix in ["/streets/Street", "/sections/S", "/junctions/J"] {
      for number in 0..3 { save(eva, "{prefix}{number}") }
    }

    save(eva, "/streets/Empty")
    var rng = random.new(3), outcomes = Set<route_reports.Outcome>(), cut_off_count = 0
    for _ in 0..12 {
      outages = List.filled_by(2, _ => random_outage(edit rng))
      town = random_town(edit rng, outages)
      save_town(eva, town)
      for number, outage in outages { save(eva, "/disruptions/{number}", json.encode(outage)) }

      expected = town.report(1_000)
      expect eva.get("/diversions").body == json.encode(expected)
      for route in expected.routes {
        outcomes.extend(route.vehicle_types.map(each_type => each_type.outcome))

        // The claims would allow a report whose searches had no patience at all.
        expect route.vehicle_types.all(each_type => each_type.trip?.is_best != false)
      }

      cut_off_count += expected.cut_off.size

      // The next town's spans can't be saved over ones that are closed or dead.
      for number in 0..2 {
        save(eva, "/disruptions/{number}", `{"closed_streets":["Empty"]}`)
      }
    }

    expect outcomes.size == 3 and 10 < cut_off_count < 60
  })
}

// A report that went on without its disruptions or its vehicles would look like good news.
test "whatever fails, a dispatcher gets the whole report or none" {
  set_time_limit(120s)
  with_town(eva => {
    save(eva, "/positions/3001", position("bc", "up", 0))
    save(eva, "/disruptions/power", `{"dead_sections":["Center"]}`)
    whole = eva.get("/diversions")
    expect advice(whole).size == 2 and cut_off(whole) == ["3001"]

    reply = simulate(() => eva.get("/diversions"))
    if reply.end is :status(status) {
      expect status >= 500 or (status == 200 and reply.body == whole.body)
    }

    expect eva.get("/diversions").body == whole.body
  })
}
