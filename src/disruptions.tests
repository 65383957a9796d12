import keys
import tasks
import server/scenarios { kill, start }
import ./scenes { add_account, add_town, save, with_server }

with scenarios
with keys.Keys, KeyChecks = scenes.fake_keys()

const roadwork: Str =
  `{"closed_streets":["Husova","Uvoz"],"closed_spans":["dy"],"dead_sections":[]}`

const shutdown: Str = `{"closed_streets":[],"closed_spans":[],"dead_sections":["East"]}`

fn listed(outage: Str) -> Text { `[{"name":"works",` + outage[1..] + "]" }

test "a disruption lasts until it's replaced or removed, even through a restart" {
  with_server(() => {
    _ = add_town()
    dan = add_account("dan", "dispatcher")
    save(dan, "/disruptions/works", roadwork)
    kill()
    start([])
    expect dan.get("/disruptions").body == listed(roadwork)
    save(dan, "/disruptions/works", shutdown)
    expect dan.get("/disruptions").body == listed(shutdown)
    expect dan.delete("/disruptions/works").status() == 204
    expect dan.delete("/disruptions/works").status() == 404 and dan.get("/disruptions").body == "[]"
  })
}

test "a misspelled disruption is refused, and doesn't lift the one that it would replace" {
  with_server(() => {
    eva = add_town()
    save(eva, "/disruptions/works", roadwork)
    for (body, status) in [
      ("\{}", 400),
      (`{"closed_street":["Husova"],"closed_spans":["dy"]}`, 400),
      (`{"closed_streets":["Husová"]}`, 409),
      (`{"closed_spans":["typo"]}`, 409),
      (`{"dead_sections":["typo"]}`, 409),
    ] {
      expect eva.put("/disruptions/works", body).status() == status
    }

    expect eva.get("/disruptions").body == listed(roadwork)
  })
}

test "when two dispatchers save a disruption at once, one of theirs is kept whole" {
  with_server(() => {
    (clients, bodies) = ([add_town(), add_account("dan", "dispatcher")], [roadwork, shutdown])
    statuses =
      tasks.map_index(2, who => clients[who].put("/disruptions/works", bodies[who]).status())
    expect statuses == [204, 204]
    expect bodies.map(body => listed(body)).has(clients[0].get("/disruptions").body)
  })
}

test "a disruption that's sent again after a lost reply is saved once" {
  with_server(() => {
    eva = add_town()
    _ = simulate(only: [:lost_reply], () => eva.put("/disruptions/works", roadwork))
    save(eva, "/disruptions/works", roadwork)
    expect eva.get("/disruptions").body == listed(roadwork)
  })
}
