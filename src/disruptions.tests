import keys
import random { Rng }
import tasks
import server/db { Db, Schema }
import server/scenarios { Reply, TestClient, kill, start }
import server/test_db
import ./database
import ./husova { all_of_husova, legs_at, told, told_with, with_husova }
import ./main
import ./scenes { add_account, add_span, add_town, position, save, with_server }
import ./network { SpanFields }

with scenarios
with keys.Keys, KeyChecks = scenes.fake_keys()

const roadwork: Str = `{"closed_streets":["Husova","Uvoz"],"closed_spans":["dy"],"dead_sections":[],"except_spans":["be"]}`

const shutdown: Str =
  `{"closed_streets":[],"closed_spans":[],"dead_sections":["East"],"except_spans":[]}`

fn listed(outage: Str) -> Text { `[{"name":"works",` + outage[1..] + "]" }

test "a disruption lasts until it's replaced or removed, even through a restart" {
  with_server(() => {
    _ = add_town()
    dan = add_account("dan", "dispatcher")
    save(dan, "/disruptions/works", roadwork)
    kill()
    start([])
    expect dan.get("/disruptions").body == listed(roadwork)
    save(dan, "/disruptions/works", shutdown)
    expect dan.get("/disruptions").body == listed(shutdown)
    expect dan.delete("/disruptions/works").status() == 204
    expect dan.delete("/disruptions/works").status() == 404 and dan.get("/disruptions").body == "[]"
  })
}

test "a misspelled disruption is refused, and doesn't lift the one that it would replace" {
  with_server(() => {
    eva = add_town()
    save(eva, "/disruptions/works", roadwork)
    for (body, status) in [
      ("\{}", 400),
      (`{"closed_street":["Husova"],"closed_spans":["dy"]}`, 400),
      (`{"closed_streets":["Husová"]}`, 409),
      (`{"closed_spans":["typo"]}`, 409),
      (`{"dead_sections":["typo"]}`, 409),
    ] {
      expect eva.put("/disruptions/works", body).status() == status
    }

    expect eva.get("/disruptions").body == listed(roadwork)
  })
}

test "when two dispatchers save a disruption at once, one of theirs is kept whole" {
  with_server(() => {
    (clients, bodies) = ([add_town(), add_account("dan", "dispatcher")], [roadwork, shutdown])
    statuses =
      tasks.map_index(2, who => clients[who].put("/disruptions/works", bodies[who]).status())
    expect statuses == [204, 204]
    expect bodies.map(body => listed(body)).has(clients[0].get("/disruptions").body)
  })
}

test "a disruption that's sent again after a lost reply is saved once" {
  with_server(() => {
    eva = add_town()
    _ = simulate(only: [:lost_reply], () => eva.put("/disruptions/works", roadwork))
    save(eva, "/disruptions/works", roadwork)
    expect eva.get("/disruptions").body == listed(roadwork)
  })
}

test "disruptions that were saved before there were exceptions are still there" {
  earlier: List<Sql> = [
    "insert into street values ('Husova'), ('Uvoz')",
    "insert into section values ('East')",
    "insert into junction values ('a')",
    "insert into span values ('dy', 'Uvoz', 'a', 'a', 100, 'East', false)",
    """
      insert into disruption (name, street, span, section) values ('works', 'Husova', null, null),
        ('works', null, 'dy', null), ('power', null, null, 'East')
      """,
  ]

  test_db.run(main.main, database.Migrations.steps[..8], inserts: earlier, () => {
    reply = scenes.admin().get("/disruptions")
    expect reply.int_at("size") == 2 and reply.json_at("0") == `{"name":"power",` + shutdown[1..]
    expect reply.json_at("1")
      == `{"name":"works","closed_streets":["Husova"],"closed_spans":["dy"],"dead_sections":[],"except_spans":[]}`
    save(scenes.admin(), "/disruptions/works", `{"closed_streets":["Uvoz"],"except_spans":["dy"]}`)
  })
}

// ## Leaving part of a closed street open

fn husova_except(spans: List<Name>) -> Text {
  json.encode(Outage { closed_streets: ["Husova"], except_spans: spans })
}

fn exceptions(client: TestClient) -> Text { client.get("/disruptions").json_at("0.except_spans") }

const previews: List<Text> = ["/diversions/preview", "/short-turns/Out/preview"]

test "exceptions are listed in order of name, and replaced with the rest of their disruption" {
  with_husova(eva => {
    save(eva, "/disruptions/works", all_of_husova)
    expect exceptions(eva) == "[]"
    save(eva, "/disruptions/works", husova_except(["dc", "cb"]))
    expect exceptions(eva) == `["cb","dc"]`
    save(eva, "/disruptions/works", husova_except(["bc", "bc"]))
    expect exceptions(eva) == `["bc","bc"]`
    save(eva, "/disruptions/works", all_of_husova)
    expect exceptions(eva) == "[]"
  })
}

test "an exception has to be a span that only its own body's streets close" {
  with_husova(eva => {
    save(eva, "/disruptions/works", husova_except(["dc", "cb"]))
    before = eva.get("/disruptions").body
    for (body, why) in [
      (`{"closed_streets":["Husova"],"except_spans":["nowhere"]}`, "except_spans"),
      (`{"closed_streets":["Husova"],"except_spans":["ab"]}`, "except_spans"),
      (`{"closed_streets":["Husova"],"except_spans":["bc","ab"]}`, "except_spans"),
      (`{"closed_streets":["Husova"],"closed_spans":["bc"],"except_spans":["bc"]}`, "except_spans"),
      (`{"except_spans":["bc"]}`, "except_spans"),
      (`{"closed_streets":["Husová"],"except_spans":["bc"]}`, "closed streets isn't recorded"),
    ] {
      replies = previews.map(path => eva.post(path, body))
        + ["works", "other"].map(name => eva.put("/disruptions/{name}", body))
      expect replies.all(reply => reply.status() == 409 and reply.contains(why))
      expect eva.get("/disruptions").body == before
    }

    expect eva.put("/disruptions/works", `{"except_spans":[]}`).status() == 400
  })
}

test "a refused disruption changes nothing, whatever fails meanwhile" {
  set_time_limit(120s)
  with_server(() => {
    eva = add_town()
    save(eva, "/disruptions/works", roadwork)
    reply = simulate(() => eva.put("/disruptions/works", husova_except(["ab"])))
    if reply.end is :status(status) { expect status == 409 or status >= 500 }
    expect eva.get("/disruptions").body == listed(roadwork)
  })
}

test "if a span is excepted and removed at once, just one of those is done" {
  with_husova(eva => {
    dan = add_account("dan", "dispatcher")
    add_span(eva, "ba-spur", "Husova", 100, "A")
    statuses = tasks.map_index(2, who => {
      if who == 0 { return eva.delete("/spans/ba-spur").status() }
      dan.put("/disruptions/works", husova_except(["ba-spur"])).status()
    })

    expect statuses.sorted() == [204, 409]
    for listing in ["/spans", "/disruptions"] {
      expect dan.get(listing).contains("ba-spur") == (statuses[1] == 204)
    }
  })
}

const all_closed: List<Text> = [
  "Back [dc cb]: no_way, no_way",
  "Out [bc cd]: no_way, no_way",
  "3001 is cut off",
]

const back_open: List<Text> = ["Out [bc cd]: no_way, no_way"]

test "one direction of a closed street stays open until it's saved again without the list" {
  with_husova(eva => {
    expect told_with(eva, all_of_husova) == all_closed
    expect told_with(eva, husova_except(["dc", "cb"])) == back_open
    expect told_with(eva, all_of_husova) == all_closed
  })
}

test "a diversion uses the block that's left open, and a preview says the same" {
  with_husova(eva => {
    dan = add_account("dan", "dispatcher")
    previewed = dan.post("/diversions/preview", husova_except(["bc"]))
    expect dan.get("/disruptions").body == "[]"

    expect told_with(dan, husova_except(["bc"]))
      == ["Back [dc cb]: no_way, no_way", "Out [cd]: no_way, diverted", "3001 is cut off"]
    reply = dan.get("/diversions")
    trip = "routes.1.vehicle_types.1.trip"
    expect legs_at(reply, "{trip}.legs") == "ab up 400, bc up 400, lane down 0, de up 0"
    expect reply.json_at("{trip}.missed_stops") == `["R"]` and reply.int_at("{trip}.added_m") == 100
    expect previewed.body == reply.body
  })
}

test "a short turn uses the block that's left open, and a preview says the same" {
  with_husova(eva => {
    previewed = eva.post("/short-turns/Out/preview", husova_except(["bc", "cb"]))
    expect eva.get("/disruptions").body == "[]"

    save(eva, "/disruptions/works", husova_except(["bc", "cb"]))
    reply = eva.get("/short-turns/Out")
    for at, range_m in [0, 400] {
      turns = "vehicle_types.{at}.short_turns"
      expect ["size", "0.from", "0.to", "0.round_m"].map(field => reply.int_at("{turns}.{field}"))
        == [1, 0, 1, 1_200]
      expect legs_at(reply, "{turns}.0.way_back") == "cb up {range_m}, ba up {range_m}"
      expect reply.json_at("vehicle_types.{at}.missed_stops") == `["R","S"]`
    }

    expect previewed.body == reply.body
  })
}

test "a way out uses the block that's left open" {
  with_husova(eva => {
    save(eva, "/vehicle-types/400", `{"battery_range_m":1200}`)
    save(eva, "/routes/Out", `{"path":[{"span":"ab"},{"span":"bc"}]}`)
    save(eva, "/disruptions/power", `{"dead_sections":["A"]}`)
    expect told_with(eva, husova_except(["bc"]))[1] == "Out [ab bc]: no_way, no_way"
    expect told_with(eva, husova_except(["bc", "cb"]))[1] == "Out [ab bc]: no_way, keeps_route"
    expect legs_at(eva.get("/diversions"), "routes.1.vehicle_types.1.trip.way_out")
      == "cb down 300, ba down 0"
  })
}

test "all of a street may be left open, but that gives no span its power back" {
  with_husova(eva => {
    open = Outage { closed_streets: ["Husova"], except_spans: ["bc", "cd", "dc", "cb"] }
    expect told_with(eva, json.encode(open)).is_empty()
    expect told_with(eva, json.encode(Outage { ..open, dead_sections: ["M"] }))
      == ["Out [cd]: no_way, keeps_route"]
    expect legs_at(eva.get("/diversions"), "routes.0.vehicle_types.1.trip.legs")
      == "ab up 400, bc up 400, cd down 100, de up 100"
  })
}

test "a span that's recorded later is closed until it's excepted, and is then in use" {
  with_husova(eva => {
    save(eva, "/disruptions/works", husova_except(["dc", "cb"]))
    save(
      eva,
      "/spans/spur",
      `{"street":"Husova","from_junction":"b","to_junction":"a","length_m":100,"section":"A"}`,
    )
    save(eva, "/positions/3001", position("spur", "up", 0))
    expect told(eva.get("/diversions")) == back_open + ["3001 is cut off"]
    expect told_with(eva, husova_except(["dc", "cb", "spur"])) == back_open

    expect eva.delete("/positions/3001").status() == 204
    expect eva.delete("/spans/spur").status() == 409
    expect eva.delete("/disruptions/works").status() == 204
    expect eva.delete("/spans/spur").status() == 204
  })
}

test "an exception doesn't open what another disruption closes, saved or previewed" {
  // The other's name sorts before or after "works".
  other = each("/disruptions/market", "/disruptions/zoo")
  with_husova(eva => {
    works = husova_except(["dc", "cb"])
    only_cb_open: List<Text> = ["Back [dc]: no_way, no_way", "Out [bc cd]: no_way, no_way"]
    for (body, expected) in [
      (Text(all_of_husova), all_closed),
      (`{"closed_spans":["dc","cb"]}`, all_closed),
      (husova_except(["bc", "cd"]), all_closed),
      (husova_except(["bc", "cb"]), only_cb_open),
      (works, back_open),
      (`{"closed_streets":["Pekarska"]}`, back_open),
    ] {
      save(eva, other, body)
      previewed = ["/diversions", "/short-turns/Out"].map(path => eva.post("{path}/preview", works))
      expect told(previewed[0]) == expected and told_with(eva, works) == expected
      expect eva.get("/short-turns/Out").body == previewed[1].body

      _ = eva.delete(other)
      expect told(eva.post("/diversions/preview", body)) == expected
      _ = eva.delete("/disruptions/works")
    }
  })
}

test "an excepted span that's moved to another street stays in the list" {
  with_husova(eva => {
    works = `{"closed_streets":["Husova","Pekarska"],"except_spans":["dc","cb"]}`
    save(eva, "/disruptions/works", works)
    for street in ["Pekarska", "Nova"] {
      add_span(eva, "cb", street, 300, "A")
      expect exceptions(eva) == `["cb","dc"]` and told(eva.get("/diversions")) == back_open
    }

    expect eva.put("/disruptions/works", works).status() == 409

    // The exception is no reason to leave it open when someone else closes its new street.
    save(eva, "/disruptions/market", `{"closed_streets":["Nova"]}`)
    expect told(eva.get("/diversions")) == ["Back [cb]: no_way, no_way"] + all_closed[1..]
  })
}

// ## Adding a disruption without replacing one

const lane_closed: Str = `{"closed_spans":["lane"]}`

test "a save with If-None-Match: * replaces nothing, and other conditions are refused" {
  with_husova(eva => {
    (adding, matching) = (eva.with_header("If-None-Match", "*"), eva.with_header("If-Match", `"x"`))
    save(adding, "/disruptions/works", all_of_husova)
    expect adding.put("/disruptions/works", lane_closed).status() == 412
    expect matching.put("/disruptions/works", lane_closed).status() == 400
    expect matching.delete("/disruptions/works").status() == 400
    expect eva.get("/disruptions").body
      == listed(json.encode(Outage { closed_streets: ["Husova"] }))

    save(eva, "/disruptions/works", lane_closed)
    expect eva.get("/disruptions").body == listed(json.encode(Outage { closed_spans: ["lane"] }))
  })
}

test "whatever the conditions, a disruption is only changed as they allow" {
  with_husova(eva => {
    values: List<Text?> = [none, "*", `"x"`, `W/"x"`, `"*"`, "*, *", `*, "x"`, "x"]
    for (method, body) in [("PUT", lane_closed), ("DELETE", "")] {
      for is_in_use in [true, false] {
        for if_match in values[..3] {
          for if_none_match in values {
            if is_in_use { save(eva, "/disruptions/works", all_of_husova) }
            if not is_in_use { _ = eva.delete("/disruptions/works") }
            before = eva.get("/disruptions").body

            var client = copy eva
            if if_match is some(tags) { client = client.with_header("if-match", tags) }
            if if_none_match is some(tags) { client = client.with_header("if-none-match", tags) }
            expected = match (method, if_match, if_none_match) {
              ("PUT", none, none) => 204
              ("PUT", none, some("*")) => if is_in_use { 412 } else { 204 }
              ("DELETE", none, none) => if is_in_use { 204 } else { 404 }
              else => 400
            }

            expect client.call(method, "/disruptions/works", body).status() == expected
            expect (eva.get("/disruptions").body != before) == (expected == 204)
          }
        }
      }
    }
  })
}

test "of ten dispatchers who add the same name at once, just one succeeds" {
  with_husova(eva => {
    outages = List.filled_by(10, who => Outage { closed_spans: List<Name>.filled(who + 1, "lane") })
    statuses = tasks.map(outages, outage => {
      eva.with_header("If-None-Match", "*").put("/disruptions/fair", json.encode(outage)).status()
    })

    expect statuses.sorted() == [204] + List.filled(9, 412)
    winner = outages[statuses.find(204) else panic("one succeeded")]
    expect eva.get("/disruptions").body == listed(json.encode(winner)).replace("works", "fair")
  })
}

// ## Saving a span that's closed or dead

// Saves a span of the network again, on this street and in this section.
fn move(engineer: TestClient, span: Str, street: Str, section: Name?) -> Reply {
  engineer.put("/spans/{span}", json.encode(SpanFields {
    street,
    from_junction: span[..1],
    to_junction: span[1..],
    length_m: 300,
    section,
  }))
}

fn is_refused_for(reply: Reply, disruption: Str) -> Bool {
  reply.status() == 409 and reply.text_at("error").contains(`"` + disruption + `"`)
}

test "a closed span can only be moved to a street that's closed too" {
  with_husova(eva => {
    save(eva, "/disruptions/works", all_of_husova)
    before = eva.get("/spans").body
    expect is_refused_for(move(eva, "cb", "Pekarska", "A"), "works")
    expect move(eva, "cb", "Typo", "A").contains("street isn't recorded")
    expect eva.get("/spans").body == before and told(eva.get("/diversions")) == all_closed

    add_span(eva, "cb", "Husova", 350, "A")
    save(eva, "/disruptions/works", `{"closed_streets":["Husova","Pekarska"]}`)
    expect move(eva, "cb", "Pekarska", "A").status() == 204
    expect told(eva.get("/diversions")) == all_closed
  })
}

test "a span can't leave a dead section for a live one, or for none" {
  with_husova(eva => {
    save(eva, "/disruptions/works", `{"dead_sections":["M"]}`)
    expect is_refused_for(move(eva, "cd", "Husova", "A"), "works")
    expect is_refused_for(move(eva, "cd", "Husova", none), "works")
    expect move(eva, "cd", "Pekarska", "M").status() == 204
    expect eva.delete("/disruptions/works").status() == 204
    expect move(eva, "cd", "Pekarska", "A").status() == 204
  })
}

test "a span may leave a closed street if it was open, or is closed by name" {
  with_husova(eva => {
    works = `{"closed_streets":["Husova"],"closed_spans":["cd"],"except_spans":["bc"]}`
    save(eva, "/disruptions/works", works)
    expect move(eva, "bc", "Pekarska", "A").status() == 204
    expect move(eva, "cd", "Pekarska", "M").status() == 204
    expect is_refused_for(move(eva, "dc", "Pekarska", "A"), "works")
  })
}

// The names of the disruptions that close a span, and of those that cut its power.
fn holders(saved: Map<Name, Outage>, span: Name, at: SpanFields) -> [List<Name>; 2] {
  closers = saved.keys().filter(name => {
    saved[name].closed_spans.has(span)
      or (saved[name].closed_streets.has(at.street) and not saved[name].except_spans.has(span))
  })

  [closers, saved.keys().filter(name => saved[name].dead_sections.any(dead => at.section == dead))]
}

fn some_of(edit rng: Rng, names: [Name], chance: F64) -> List<Name> {
  var chosen = List<Name>()
  for name in names {
    if rng.chance(chance) { chosen.push(name) }
  }

  chosen
}

test "a span is refused just when saving it would end its closure or its shutdown" {
  set_time_limit(120s)
  with_server(() => {
    eva = add_account("eva", "engineer")
    for number, span in ["ab", "bc", "ca"] { add_span(eva, span, "S{number}", 300, "P{number}") }
    var spans = Map.of(
      json.decode<List<network.Span>>(eva.get("/spans").body),
      it => (it.name, it.fields.value),
    )
    var rng = random.new(1), saved = Map<Name, Outage>(), seen = Map<(Bool, Bool, Int), Int>()
    for _ in 0..60 {
      name: Name = "works{rng.below(3)}"
      outage = Outage {
        closed_streets: some_of(edit rng, ["S0", "S1", "S2"], 0.3),
        closed_spans: some_of(edit rng, spans.keys(), 0.05),
        dead_sections: some_of(edit rng, ["P0", "P1", "P2"], 0.2),
        except_spans: some_of(edit rng, spans.keys(), 0.2),
      }

      if eva.put("/disruptions/{name}", json.encode(outage)).status() == 204 {
        saved[name] = outage
      }

      for span in spans.keys() {
        section: Name? = if rng.chance(0.8) { "P{rng.below(3)}" } else { none }
        moved = SpanFields { ..spans[span], street: "S{rng.below(3)}", section }
        (before, after) = (holders(saved, span, spans[span]), holders(saved, span, moved))
        in_the_way = [0, 1].filter(kind => after[kind].is_empty()).flat_map(kind => before[kind])

        reply = eva.put("/spans/{span}", json.encode(moved))
        if in_the_way.is_empty() {
          expect reply.status() == 204
          spans[span] = moved
        } else {
          expect in_the_way.any(holder => is_refused_for(reply, holder))
        }

        seen.increment((before[0].is_empty(), before[1].is_empty(), reply.status()))
      }

      expect json.decode<List<network.Span>>(eva.get("/spans").body).map(it => it.fields.value)
        == spans.values()
    }

    // Spans that were closed, dead and both have each been accepted and refused.
    expect seen.size == 7
  })
}

// Keeps anyone else from writing the span's row for two seconds.
fn hold_span(name: Str) {
  with Db = test_db.of_scene() {
    db.transaction_no_retry(tx => {
      _ = tx.one<Text>("select name from span where name = {name} for share")
      scenarios.wait(2s)
    })
  }
}

test "a span's save that's held up heeds a disruption that's changed meanwhile" {
  // Each of these is what makes moving cd to Pekarska and into A a way of reopening it.
  (earlier, method, body) = each(
    (`{"closed_spans":["ab"]}`, "PUT", all_of_husova),
    (`{"closed_spans":["ab"]}`, "PUT", `{"dead_sections":["M"]}`),
    (`{"closed_streets":["Pekarska"]}`, "PUT", `{"closed_spans":["ab"]}`),
    (`{"closed_streets":["Pekarska"]}`, "DELETE", ""),
  )
  with_husova(eva => {
    dan = add_account("dan", "dispatcher")
    save(dan, "/disruptions/works", earlier)
    if earlier.contains("Pekarska") { save(dan, "/disruptions/fair", all_of_husova) }
    before = eva.get("/spans").body

    // The engineer begins first, and has to wait for the row until the dispatcher has an answer.
    statuses = tasks.map_index(3, who => {
      scenarios.wait(500ms * who)
      if who == 1 { return move(eva, "cd", "Pekarska", "A").status() }
      if who == 2 { return dan.call(method, "/disruptions/works", body).status() }
      hold_span("cd")
      0
    })

    expect statuses[1..] == [409, 204] and eva.get("/spans").body == before
  })
}
