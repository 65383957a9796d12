import keys
import tasks
import server/scenarios
import ./scenes { add_account, add_town, route_32, save, with_server }

with scenarios
with keys.Keys, KeyChecks = scenes.fake_keys()

const by_uvoz: Str = `{"path":[{"span":"ab","stops":[]},{"span":"be","stops":[]}]}`

fn listed(route: Str) -> Text { `[{"name":"32",` + route[1..] + "]" }

test "a route is recorded, replaced and removed" {
  with_server(() => {
    eva = add_town()
    expect eva.get("/routes").body == listed(route_32)
    save(eva, "/routes/32", by_uvoz)
    expect eva.get("/routes").body == listed(by_uvoz)
    expect eva.delete("/routes/32").status() == 204 and eva.delete("/routes/32").status() == 404
    expect eva.get("/routes").body == "[]"
  })
}

test "a route with a gap is refused, and the old one stays" {
  with_server(() => {
    eva = add_town()
    gap = eva.put("/routes/32", `{"path":[{"span":"ab"},{"span":"cd"}]}`)
    expect gap.status() == 409 and gap.text_at("error").contains("connection")
    expect eva.put("/routes/32", `{"path":[{"span":"typo"}]}`).status() == 409
    expect eva.put("/routes/32", `{"path":[]}`).status() == 400
    expect eva.get("/routes").body == listed(route_32)
  })
}

test "a route has up to 1,000 stops, over all of its spans" {
  (on_last, status) = each((400, 204), (401, 400))
  path = [("ab", 600), ("bc", on_last)].map(((span, count)) => Stretch {
    span,
    stops: List.filled(count, Name("Most")),
  })

  with_server(() => {
    expect add_town().put("/routes/32", json.object().put("path", path).finish()).status() == status
  })
}

test "a connection can't be removed from under a route" {
  with_server(() => {
    eva = add_town()
    expect eva.delete("/connections/ab/bc").status() == 409
    save(eva, "/routes/32", by_uvoz)
    expect eva.delete("/connections/ab/bc").status() == 204
  })
}

test "when two engineers replace a route at once, one of theirs is kept whole" {
  with_server(() => {
    engineers = [add_town(), add_account("ota", "engineer")]
    statuses =
      tasks.map_index(2, who => engineers[who].put("/routes/32", [route_32, by_uvoz][who]).status())
    expect statuses == [204, 204]
    expect [listed(route_32), listed(by_uvoz)].has(engineers[0].get("/routes").body)
  })
}
