// A small network around Husova street for scenes to share, and its reports in short.
import json
import server/scenarios { Reply, TestClient }
import ./route_reports { RouteReport }
import ./scenes { add_account, add_span, position, save, with_server }

// Route Out runs along the top, with the stops P to S, and route Back along the bottom. Each span
// is 300 m, and the unwired lane from c to d is 400 m. cd is in section M, and the rest in A. Poles
// can be raised at the start of de. A bus can turn round at a, and at c toward b. Depot West is at
// a, and its bus 3001 is on cb with no battery.
//
//                               .- lane -.
//       -- ab ->   -- bc ->     -- cd --->   -- de ->
//     a          b           c             d          e
//       <- ba --   <- cb --     <- dc ----   <- ed --
//       Nadrazni   `------- Husova ------'   Lidicka
pub fn with_husova(scene: fn(TestClient)) {
  with_server(() => {
    eva = add_account("eva", "engineer")
    for span in ["ab", "ba"] { add_span(eva, span, "Nadrazni", 300, "A") }
    for span in ["bc", "dc", "cb"] { add_span(eva, span, "Husova", 300, "A") }
    add_span(eva, "cd", "Husova", 300, "M")
    add_span(eva, "de", "Lidicka", 300, "A", can_raise_poles: true)
    add_span(eva, "ed", "Lidicka", 300, "A")
    save(eva, "/streets/Pekarska")
    save(
      eva,
      "/spans/lane",
      `{"street":"Pekarska","from_junction":"c","to_junction":"d","length_m":400}`,
    )
    for pair in ["ab/bc", "bc/cd", "cd/de", "ed/dc", "dc/cb", "cb/ba", "ba/ab", "bc/cb"] {
      save(eva, "/connections/{pair}", `{"is_wired":true}`)
    }

    for pair in ["bc/lane", "lane/de"] { save(eva, "/connections/{pair}", `{"is_wired":false}`) }
    save(
      eva,
      "/routes/Out",
      `{"path":[{"span":"ab","stops":["P"]},{"span":"bc","stops":["Q"]},{"span":"cd","stops":["R"]},{"span":"de","stops":["S"]}]}`,
    )
    save(eva, "/routes/Back", `{"path":[{"span":"ed"},{"span":"dc"},{"span":"cb"},{"span":"ba"}]}`)
    save(eva, "/vehicle-types/0", `{"battery_range_m":0}`)
    save(eva, "/vehicle-types/400", `{"battery_range_m":400}`)
    save(eva, "/depots/West", `{"junction":"a"}`)
    save(eva, "/vehicles/3001", `{"vehicle_type":"0","depot":"West"}`)
    save(eva, "/positions/3001", position("cb", "up", 0))
    scene(eva)
  })
}

pub const all_of_husova: Str = `{"closed_streets":["Husova"]}`

// What a dispatcher is told: each route's disrupted spans and its outcome for each range, and then
// the vehicles that are cut off.
pub fn told(reply: Reply) -> List<Text> {
  report = json.parse(reply.body)
  routes = report.at("routes").decode<List<RouteReport>>().map(route => {
    outcomes = route.vehicle_types.map(advice => advice.outcome.name)
    "{route.route} [{route.disrupted_spans.join(" ")}]: {outcomes.join(", ")}"
  })

  routes + report.at("cut_off").items().map(entry => "{entry.at("vehicle").text()} is cut off")
}

pub fn told_with(client: TestClient, works: Str) -> List<Text> {
  save(client, "/disruptions/works", works)
  told(client.get("/diversions"))
}

pub fn legs_at(reply: Reply, path: Str) -> Text {
  legs = json.decode<List<route_reports.Leg>>(reply.json_at(path))
  legs.map(leg => "{leg.span} {leg.poles.name} {leg.battery_left_m}").join(", ")
}
