import keys
import server/scenarios { Reply, TestClient }
import ./scenes { add_fleet, add_town, save, with_server }

with scenarios
with keys.Keys, KeyChecks = scenes.fake_keys()

fn with_town(scene: fn(TestClient)) {
  with_server(() => {
    eva = add_town()
    add_fleet(eva)
    scene(eva)
  })
}

// The advice for route 32, with a line for each vehicle type. A leg that's driven on the battery
// shows the range that's left after it.
fn advice(reply: Reply) -> List<Text> {
  json.decode<Report>(reply.body).routes[0].vehicle_types.map(each_type => {
    heading = "{each_type.vehicle_type} {each_type.outcome.name}"
    trip = each_type.trip else return heading
    legs = trip.legs.map(leg => if leg.poles == :up {
      "{leg.span}"
    } else {
      "{leg.span}({leg.battery_left_m})"
    })

    "{heading}: {legs.join(" ")}, {trip.added_m} m, missing [{trip.missed_stops.join(", ")}]"
  })
}

test "a route that nothing touches isn't reported" {
  with_town(eva => {
    expect eva.get("/diversions").json_at("routes") == "[]"
    save(eva, "/disruptions/works", `{"closed_streets":["Uvoz"],"dead_sections":["North"]}`)
    expect eva.get("/diversions").json_at("routes") == "[]"
  })
}

test "a closed street sends each type the best way that it can go" {
  with_town(eva => {
    save(eva, "/disruptions/works", `{"closed_streets":["Husova"]}`)
    reply = eva.get("/diversions")
    expect reply.text_at("routes.0.route") == "32"
    expect reply.json_at("routes.0.disrupted_spans") == `["bc"]`
    expect reply.json_at("routes.0.vehicle_types.1.trip.legs.1")
      == `{"span":"bc-lane","street":"Pekarska","is_detour":true,"poles":"down","battery_left_m":550}`
    expect advice(reply) == [
      "14Tr diverted: ab be ec cd, 700 m, missing [Divadlo, Škola]",
      "32Tr diverted: ab bc-lane(550) cd, 50 m, missing [Divadlo, Škola]",
    ]
  })
}

test "in a shutdown a battery bus keeps its route, and a wire-only bus goes round" {
  with_town(eva => {
    save(eva, "/disruptions/power", `{"dead_sections":["Center"]}`)
    expect advice(eva.get("/diversions")) == [
      "14Tr diverted: ab be ec cd, 700 m, missing [Divadlo, Škola]",
      "32Tr keeps_route: ab bc(600) cd, 0 m, missing []",
    ]
  })
}

test "a diversion avoids every disruption in force, until each is lifted" {
  with_town(eva => {
    save(eva, "/disruptions/works", `{"closed_spans":["bc"]}`)
    save(eva, "/disruptions/market", `{"closed_streets":["Husova","Pekarska"]}`)
    save(eva, "/disruptions/power", `{"dead_sections":["North"]}`)
    expect advice(eva.get("/diversions")) == ["14Tr no_way", "32Tr no_way"]

    _ = eva.delete("/disruptions/market")
    expect advice(eva.get("/diversions"))
      == ["14Tr no_way", "32Tr diverted: ab bc-lane(550) cd, 50 m, missing [Divadlo, Škola]"]
  })
}

test "a bus that has to lower its poles needs a marked place to raise them" {
  with_town(eva => {
    save(eva, "/disruptions/works", `{"closed_streets":["Husova"]}`)
    save(
      eva,
      "/spans/cd",
      `{"street":"Lidicka","from_junction":"c","to_junction":"d","length_m":300,"section":"East"}`,
    )
    expect advice(eva.get("/diversions"))[1]
      == "32Tr diverted: ab be ec cd, 700 m, missing [Divadlo, Škola]"
  })
}

test "the dispatcher says how far it's worth going for a stop" {
  with_town(eva => {
    save(
      eva,
      "/routes/32",
      `{"path":[{"span":"ab"},{"span":"be","stops":["Kopec"]},{"span":"ec"},{"span":"cd"}]}`,
    )
    save(
      eva,
      "/spans/ec2",
      `{"street":"Lidicka","from_junction":"e","to_junction":"c","length_m":900,"section":"East"}`,
    )
    for pair in ["be/ec2", "ec2/cd"] { save(eva, "/connections/{pair}", `{"is_wired":true}`) }
    save(eva, "/disruptions/works", `{"closed_spans":["ec"]}`)
    expect advice(eva.get("/diversions"))[0] == "14Tr diverted: ab be ec2 cd, 300 m, missing []"
    expect advice(eva.get("/diversions?stop_worth_m=499"))[0]
      == "14Tr diverted: ab bc cd, -700 m, missing [Kopec]"
    expect eva.get("/diversions?stop_worth_m=0").status() == 400
  })
}
