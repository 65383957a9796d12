import json
import keys
import tasks
import server/scenarios { TestClient, anonymous }
import ./scenes { add_account, add_span, save, with_server }
import ./short_turn_reports { ShortTurn }
import ./route_reports

with scenarios
with keys.Keys, KeyChecks = scenes.fake_keys()

// Route Out runs along the top, with the stops P to T. Each span is 300 m. cd and dc are in section
// M, and the rest in A. Poles can be raised at the start of cb, cd and de. A bus can turn round by
// wire at a, c (toward b) and f, and without it at d (toward e). Depot West is at a.
//
//       -- ab ->   -- bc ->   -- cd ->   -- de ->   -- ef ->
//     a          b          c          d          e          f
//       <- ba --   <- cb --   <- dc --   <- ed --   <- fe --
fn with_line(scene: fn(TestClient)) {
  with_server(() => {
    eva = add_account("eva", "engineer")
    ring = ["ab", "bc", "cd", "de", "ef", "fe", "ed", "dc", "cb", "ba"]
    for span in ring {
      section = if span == "cd" or span == "dc" { "M" } else { "A" }
      add_span(eva, span, span, 300, section, can_raise_poles: ["cb", "cd", "de"].has(span))
    }

    for at, span in ring {
      add_turn(eva, "{span}/{ring[(at + 1) % ring.size]}", is_wired: true)
    }

    add_turn(eva, "bc/cb", is_wired: true)
    add_turn(eva, "ed/de", is_wired: false)
    save(eva, "/depots/West", `{"junction":"a"}`)
    save(eva, "/routes/Out", route_out)
    scene(eva)
  })
}

const route_out: Str = `{"path":[{"span":"ab","stops":["P"]},{"span":"bc","stops":["Q"]},{"span":"cd","stops":["R"]},{"span":"de","stops":["S"]},{"span":"ef","stops":["T"]}]}`

fn add_turn(eva: TestClient, pair: Str, is_wired: Bool) {
  save(eva, "/connections/{pair}", json.object().put("is_wired", is_wired).finish())
}

// What a bus with this range is told: a line for each short turn, and then the missed stops. A
// report and a preview have to agree on it.
fn told(eva: TestClient, range_m: Int, min_rounds: Int = 1, route: Str = "Out") -> List<Text> {
  save(eva, "/vehicle-types/T", json.object().int("battery_range_m", range_m).finish())
  query = if min_rounds == 1 { "" } else { "?min_rounds={min_rounds}" }
  reply = eva.get("/short-turns/{route}{query}")
  expect eva.post("/short-turns/{route}/preview{query}", `{"closed_spans":[]}`).body == reply.body

  report = json.decode<Report>(reply.body)
  [advice] = report.vehicle_types else panic("there's one type")
  expect report.route == route and advice.vehicle_type == "T"
  advice.short_turns.map(turn => line_for(turn)) + ["missing [{advice.missed_stops.join(", ")}]"]
}

fn line_for(turn: ShortTurn) -> Text {
  expect turn.is_best and turn.way_back.all(leg => leg.is_detour)
  legs = turn.legs.map(leg => if leg.is_detour { "({shown(leg)})" } else { shown(leg) }).join(", ")
  back = turn.way_back.map(leg => shown(leg)).join(", ")
  rounds = if turn.rounds is some(count) { " x {count}" } else { "" }
  "{turn.from} to {turn.to}: {legs}; back [{back}]; {turn.round_m} m{rounds}; [{turn.depots.join(", ")}]"
}

fn shown(leg: route_reports.Leg) -> Text { "{leg.span} {leg.poles.name} {leg.battery_left_m}" }

// These spans with the poles up, and this much battery.
fn wired(spans: Str, range_m: Int) -> Text {
  spans.words().map(span => "{span} up {range_m}").join(", ")
}

fn near(range_m: Int) -> Text {
  "0 to 1: {wired("ab bc", range_m)}; back [{wired("cb ba", range_m)}]; 1200 m; [West]"
}

fn far(range_m: Int, rounds: Int, depots: Str = "") -> Text {
  back = "fe up {range_m}, ed down {range_m - 300}"
  "3 to 4: {wired("de ef", range_m)}; back [{back}]; 1200 m x {rounds}; [{depots}]"
}

test "a severed line gets buses on both sides, if they can turn round there" {
  with_line(eva => {
    save(eva, "/disruptions/works", `{"closed_spans":["cd","dc"]}`)
    for range_m in [0, 299, 300] {
      expect told(eva, range_m)
        == if range_m < 300 {
          [near(range_m), "missing [R, S, T]"]
        } else {
          [near(300), far(300, 1), "missing [R]"]
        }

      expect eva.get("/diversions").text_at("routes.0.vehicle_types.0.outcome") == "no_way"
    }

    // Now the far side is the best, and the near side comes before it.
    save(eva, "/routes/Out", route_out.replace(`["T"]`, `["T","U"]`))
    expect told(eva, 300) == [near(300), far(300, 1), "missing [R]"]
    expect eva.get("/diversions").text_at("routes.0.vehicle_types.0.outcome") == "no_way"
  })
}

test "a bus runs the whole route if its battery lasts for a dead section both ways" {
  with_line(eva => {
    save(eva, "/disruptions/power", `{"dead_sections":["M"]}`)
    expect told(eva, 599) == [near(599), far(599, 1), "missing [R]"]
    expect told(eva, 600) == [
      "0 to 4: ab up 600, bc up 600, cd down 300, de up 300, ef up 300; back [fe up 300, ed up 300, dc down 0, cb up 0, ba up 0]; 3000 m x 1; [West]",
      "missing []",
    ]
  })
}

test "one battery has to last for as many rounds as the dispatcher asks" {
  with_line(eva => {
    save(eva, "/disruptions/power", `{"dead_sections":["M"]}`)
    expect told(eva, 599, min_rounds: 2) == [near(599), "missing [R, S, T]"]
    expect told(eva, 899, min_rounds: 2) == [near(899), far(899, 2), "missing [R]"]
    expect told(eva, 900, min_rounds: 2) == [near(900), far(900, 3, "West"), "missing [R]"]
    expect told(eva, 1_200, min_rounds: 2) == [
      "0 to 4: ab up 1200, bc up 1200, cd down 900, de up 900, ef up 900; back [fe up 900, ed up 900, dc down 600, cb up 600, ba up 600]; 3000 m x 2; [West]",
      "missing []",
    ]
  })
}

test "a short turn goes only as far as the bus can turn round" {
  with_line(eva => {
    save(eva, "/disruptions/works", `{"closed_spans":["ef"]}`)
    expect told(eva, 0) == [near(0), "missing [R, S, T]"]
    add_turn(eva, "de/ed", is_wired: true)
    expect told(eva, 0) == [
      "0 to 3: {wired("ab bc cd de", 0)}; back [{wired("ed dc cb ba", 0)}]; 2400 m; [West]",
      "missing [T]",
    ]
  })
}

test "a short turn may take a detour" {
  with_line(eva => {
    add_turn(eva, "de/ed", is_wired: true)
    save(eva, "/streets/lane")
    save(
      eva,
      "/spans/lane",
      `{"street":"lane","from_junction":"b","to_junction":"c","length_m":350}`,
    )
    for pair in ["ab/lane", "lane/cd"] { add_turn(eva, pair, is_wired: false) }
    save(eva, "/disruptions/works", `{"closed_spans":["bc","ef"]}`)
    expect told(eva, 349) == ["missing [P, Q, R, S, T]"]
    expect told(eva, 350) == [
      "0 to 3: ab up 350, (lane down 0), cd up 0, de up 0; back [{wired("ed dc cb ba", 0)}]; 2450 m x 1; []",
      "missing [Q, T]",
    ]
  })
}

test "a short turn begins under a live wire, and its way back serves no stops" {
  with_line(eva => {
    save(eva, "/disruptions/power", `{"dead_sections":["A"]}`)
    expect told(eva, 2_699) == ["missing [P, Q, R, S, T]"]
    for (range_m, rounds, depots) in [(2_700, 1, ""), (1_000_000, 370, "West")] {
      down = ["de", "ef", "fe", "ed", "dc", "cb", "ba", "ab", "bc"]
      legs = List.filled_by(9, at => "{down[at]} down {range_m - 300 * (at + 1)}")
      expect told(eva, range_m)[0]
        == "2 to 4: cd up {range_m}, {legs[..2].join(", ")}; back [{legs[2..].join(", ")}]; 3000 m x {rounds}; [{depots}]"
      expect told(eva, range_m)[1..] == ["missing [P, Q]"]
    }
  })
}

test "a route that nothing touches is run whole, and a ring needs no way back" {
  with_line(eva => {
    expect told(eva, 0) == [
      "0 to 4: {wired("ab bc cd de ef", 0)}; back [{wired("fe ed dc cb ba", 0)}]; 3000 m; [West]",
      "missing []",
    ]

    save(
      eva,
      "/routes/Ring",
      `{"path":[{"span":"ab","stops":["P"]},{"span":"bc"},{"span":"cb"},{"span":"ba","stops":["V"]}]}`,
    )
    expect told(eva, 0, route: "Ring")
      == ["0 to 3: {wired("ab bc cb ba", 0)}; back []; 1200 m; [West]", "missing []"]
  })
}

// This is why README.md says to record a ring without the repeat.
test "a ring that's recorded with its first span at both ends has a whole lap as its way back" {
  with_line(eva => {
    save(
      eva,
      "/routes/Ring",
      `{"path":[{"span":"ab","stops":["P"]},{"span":"bc"},{"span":"cb"},{"span":"ba","stops":["V"]},{"span":"ab","stops":["P"]}]}`,
    )
    expect told(eva, 0, route: "Ring") == [
      "0 to 4: {wired("ab bc cb ba ab", 0)}; back [{wired("bc cb ba", 0)}]; 2400 m; [West]",
      "missing []",
    ]
  })
}

test "a short turn lists each depot that the bus can get to, in order of name" {
  with_line(eva => {
    for (depot, junction) in [("Yard", "e"), ("East", "f"), ("Works", "a")] {
      save(eva, "/depots/{depot}", json.object().text("junction", junction).finish())
    }

    save(eva, "/disruptions/power", `{"dead_sections":["M"]}`)
    save(eva, "/vehicle-types/A", `{"battery_range_m":300}`)
    save(eva, "/vehicle-types/B", `{"battery_range_m":0}`)
    reply = eva.get("/short-turns/Out")
    expect reply.json_at("vehicle_types.0.short_turns.0.depots") == `["East","West","Works","Yard"]`
    expect reply.json_at("vehicle_types.0.short_turns.1.depots") == `["East","Yard"]`
    expect reply.json_at("vehicle_types.1")
      == `{"vehicle_type":"B","short_turns":[{"from":0,"to":1,"legs":[{"span":"ab","street":"ab","is_detour":false,"poles":"up","battery_left_m":0},{"span":"bc","street":"bc","is_detour":false,"poles":"up","battery_left_m":0}],"way_back":[{"span":"cb","street":"cb","is_detour":true,"poles":"up","battery_left_m":0},{"span":"ba","street":"ba","is_detour":true,"poles":"up","battery_left_m":0}],"round_m":1200,"depots":["West","Works"],"is_best":true}],"missed_stops":["R","S","T"]}`
  })
}

const closing_dc: Str = `{"closed_spans":["dc"]}`

test "a dispatcher's preview adds to the disruptions in force, and saves nothing" {
  with_line(eva => {
    dan = add_account("dan", "dispatcher")
    for range_m in [0, 299, 300] {
      save(eva, "/vehicle-types/{range_m}", json.object().int("battery_range_m", range_m).finish())
    }

    save(dan, "/disruptions/works", `{"closed_spans":["cd"]}`)
    paths = ["/disruptions", "/short-turns/Out"]
    before = paths.map(path => dan.get(path).body)
    previewed = dan.post("/short-turns/Out/preview", closing_dc)
    expect paths.map(path => dan.get(path).body) == before

    types = json.decode<Report>(previewed.body).vehicle_types
    expect types.map(advice => advice.short_turns.map(turn => line_for(turn)).join(" and "))
      == ["{near(0)}", "{near(299)}", "{near(300)} and {far(300, 1)}"]

    // With dc open, a bus on the far side could still get to its depot.
    expect previewed.body != before[1]
    save(dan, "/disruptions/more", closing_dc)
    expect dan.get("/short-turns/Out").body == previewed.body
  })
}

test "short turns that race a change see all of it or none" {
  with_line(eva => {
    dan = add_account("dan", "dispatcher")
    save(eva, "/vehicle-types/T", `{"battery_range_m":600}`)
    save(dan, "/disruptions/works", `{"closed_spans":["cd","dc"]}`)
    before = dan.get("/short-turns/Out").body
    bodies = tasks.map_index(4, who => {
      if who == 1 { save(eva, "/disruptions/works", `{"dead_sections":["M"]}`) }
      dan.get("/short-turns/Out").body
    })

    after = dan.get("/short-turns/Out").body
    expect before != after and bodies.all(body => body == before or body == after)
  })
}

// An answer that went on without its disruptions would send buses into a closed street.
test "whatever fails, a dispatcher gets all of the short turns or none" {
  set_time_limit(120s)
  with_line(eva => {
    save(eva, "/vehicle-types/T", `{"battery_range_m":300}`)
    save(eva, "/disruptions/works", `{"closed_spans":["cd","dc"]}`)
    whole = eva.get("/short-turns/Out")
    expect whole.json_at("vehicle_types.0.missed_stops") == `["R"]`

    reply = simulate(() => eva.get("/short-turns/Out"))
    if reply.end is :status(status) {
      expect status >= 500 or (status == 200 and reply.body == whole.body)
    }
  })
}

test "a bad number of rounds, an unknown route or span, and a stranger are refused" {
  with_line(eva => {
    for rounds in ["0", "101", "two", "", "1.5", "-1"] {
      expect eva.get("/short-turns/Out?min_rounds={rounds}").status() == 400
      expect eva.post("/short-turns/Out/preview?min_rounds={rounds}", closing_dc).status() == 400
    }

    expect eva.get("/short-turns/Out?min_rounds=100").body == `{"route":"Out","vehicle_types":[]}`
    expect eva.get("/short-turns/In").status() == 404
    for planned in [closing_dc, `{"closed_spans":["zz"]}`] {
      expect eva.post("/short-turns/In/preview", planned).status() == 404
    }

    expect eva.post("/short-turns/Out/preview", `{"closed_spans":["zz"]}`).status() == 409
    expect eva.post("/short-turns/Out/preview", `{"closed_span":["dc"]}`).status() == 400
    expect anonymous().get("/short-turns/Out").status() == 401
    expect anonymous().post("/short-turns/Out/preview", closing_dc).status() == 401
  })
}
