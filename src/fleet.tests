import keys
import server/scenarios
import ./scenes { add_account, add_fleet, add_town, position, save, with_server }

with scenarios
with keys.Keys, KeyChecks = scenes.fake_keys()

test "types, depots and vehicles are recorded, replaced and removed" {
  with_server(() => {
    eva = add_town()
    add_fleet(eva)
    save(eva, "/vehicle-types/14Tr", `{"battery_range_m":50}`)
    save(eva, "/depots/Komin", `{"junction":"d"}`)
    save(eva, "/vehicles/3001", `{"vehicle_type":"32Tr","depot":"Komin"}`)
    expect eva.get("/vehicle-types").json_at("0") == `{"name":"14Tr","battery_range_m":50}`
    expect eva.get("/depots").body == `[{"name":"Komin","junction":"d"}]`
    expect eva.get("/vehicles").json_at("0")
      == `{"name":"3001","vehicle_type":"32Tr","depot":"Komin"}`

    for path in ["/depots/Komin", "/vehicle-types/32Tr"] { expect eva.delete(path).status() == 409 }
    for path in ["/vehicles/3001", "/vehicles/3601", "/depots/Komin", "/vehicle-types/32Tr"] {
      expect eva.delete(path).status() == 204
    }
  })
}

test "a fleet record that makes no sense is refused" {
  with_server(() => {
    eva = add_town()
    add_fleet(eva)
    for body in ["\{}", `{"battery_range_m":-1}`, `{"battery_range_m":0.5}`] {
      expect eva.put("/vehicle-types/9Tr", body).status() == 400
    }

    for (path, body, topic) in [
      ("/depots/Slatina", `{"junction":"typo"}`, "junction"),
      ("/vehicles/1", `{"vehicle_type":"typo","depot":"Komin"}`, "type"),
      ("/vehicles/1", `{"vehicle_type":"14Tr","depot":"typo"}`, "depot"),
    ] {
      reply = eva.put(path, body)
      expect reply.status() == 409 and reply.text_at("error").contains(topic)
    }
  })
}

test "a dispatcher reports where a vehicle is, with no more battery than it can hold" {
  with_server(() => {
    add_fleet(add_town())
    dan = add_account("dan", "dispatcher")
    save(dan, "/positions/3601", position("ab", "up", 1_000))
    save(dan, "/positions/3601", position("bc", "down", 700))
    expect dan.put("/positions/3601", position("ab", "up", 1_001)).status() == 409
    expect dan.put("/positions/3001", position("ab", "up", 1)).status() == 409
    expect dan.put("/positions/3001", position("typo", "up", 0)).status() == 409
    expect dan.put("/positions/9999", position("ab", "up", 0)).status() == 404
    expect dan.get("/positions").body
      == `[{"vehicle":"3601","span":"bc","poles":"down","battery_m":700}]`

    expect dan.delete("/positions/3601").status() == 204 and dan.get("/positions").body == "[]"
  })
}
