import keys
import tasks
import server/scenarios { TestClient }
import ./scenes { add_account, with_server }

with scenarios
with Keys, keys.KeyChecks = scenes.fake_keys()

const wired: Str = `{"street":"Husova","from_junction":"A","to_junction":"B","length_m":400,"section":"S1","can_raise_poles":true}`

fn engineer_with_names() -> TestClient {
  eva = add_account("eva", "engineer")
  for path in ["/streets/Husova", "/sections/S1", "/junctions/A", "/junctions/B"] {
    expect eva.put(path, "").status() == 204
  }

  eva
}

test "a span is recorded, replaced and removed" {
  with_server(() => {
    eva = engineer_with_names()
    expect eva.get("/streets").body == `["Husova"]` and eva.get("/sections").body == `["S1"]`
    expect eva.get("/junctions").body == `["A","B"]`
    expect eva.put("/spans/ab", wired).status() == 204
    expect eva.get("/spans").json_at("0") == wired.replace("\{", `{"name":"ab",`)

    unwired = `{"street":"Husova","from_junction":"B","to_junction":"A","length_m":1}`
    expect eva.put("/spans/ab", unwired).status() == 204
    expect eva.get("/spans").body
      == `[{"name":"ab","street":"Husova","from_junction":"B","to_junction":"A","length_m":1,"can_raise_poles":false}]`

    expect eva.delete("/spans/ab").status() == 204 and eva.delete("/spans/ab").status() == 404
    expect eva.get("/spans").body == "[]"
  })
}

test "a span that makes no sense is refused" {
  with_server(() => {
    eva = engineer_with_names()
    for length in ["0", "-5", "1.5", "100001"] {
      expect eva.put("/spans/ab", wired.replace("400", length)).status() == 400
    }

    expect eva.put("/spans/ab", wired.replace(`"S1"`, "null")).status() == 400
    for (known, topic) in [
      ("Husova", "street"),
      ("S1", "section"),
      ("A", "junction"),
      ("B", "junction"),
    ] {
      reply = eva.put("/spans/ab", wired.replace(known, "Typo"))
      expect reply.status() == 409 and reply.text_at("error").contains(topic)
    }

    expect eva.get("/spans").body == "[]"
  })
}

test "a name can't be removed while a span uses it" {
  with_server(() => {
    eva = engineer_with_names()
    paths = ["/streets/Husova", "/sections/S1", "/junctions/A", "/junctions/B"]
    expect eva.put("/spans/ab", wired).status() == 204
    for path in paths { expect eva.delete(path).text_at("code") == "in_use" }
    expect eva.delete("/spans/ab").status() == 204
    for path in paths { expect eva.delete(path).status() == 204 }
  })
}

fn span_between(from: Str, to: Str) -> Text {
  `{"street":"Husova","from_junction":"FROM","to_junction":"TO","length_m":400}`
    .replace("FROM", from)
    .replace("TO", to)
}

test "a connection joins two spans that meet, and keeps them meeting" {
  with_server(() => {
    eva = engineer_with_names()
    expect eva.put("/spans/ab", span_between("A", "B")).status() == 204
    expect eva.put("/spans/ba", span_between("B", "A")).status() == 204
    for pair in ["ab/ab", "ab/typo", "typo/ab"] {
      reply = eva.put("/connections/{pair}", `{"is_wired":true}`)
      expect reply.status() == 409 and reply.text_at("error").contains("where the second starts")
    }

    expect eva.put("/connections/ab/ba", "\{}").status() == 400
    expect eva.put("/connections/ab/ba", `{"is_wired":true}`).status() == 204
    expect eva.put("/connections/ab/ba", `{"is_wired":false}`).status() == 204
    expect eva.get("/connections").body
      == `[{"junction":"B","from_span":"ab","to_span":"ba","is_wired":false}]`

    for name in ["ab", "ba"] {
      expect eva.put("/spans/{name}", span_between("A", "A")).status() == 409
      expect eva.delete("/spans/{name}").status() == 409
    }

    expect eva.delete("/connections/ab/ba").status() == 204
    expect eva.put("/spans/ab", span_between("A", "A")).status() == 204
  })
}

test "a span can't be turned round while another engineer connects it" {
  with_server(() => {
    (eva, ota) = (engineer_with_names(), add_account("ota", "engineer"))
    _ = eva.put("/spans/ab", span_between("A", "B"))
    _ = eva.put("/spans/ba", span_between("B", "A"))
    statuses = tasks.map_index(2, who => match who {
      0 => eva.put("/connections/ab/ba", `{"is_wired":true}`).status()
      else => ota.put("/spans/ab", span_between("B", "A")).status()
    })

    expect statuses.sorted() == [204, 409]
  })
}
