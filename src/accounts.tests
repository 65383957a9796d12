import keys
import server/scenarios { TestClient }
import server/test_db
import ./scenes { admin, with_server, with_server_after, with_token }

with scenarios
with keys.Keys, KeyChecks = scenes.fake_keys()

fn expect_admin_is_kept(caller: TestClient) {
  before = test_db.rows("select account::text from account order by id")
  for reply in [caller.delete("/accounts/1"), caller.post("/accounts/1/token", "")] {
    expect reply.status() == 409
    expect reply.contains("Restart the server with another ADMIN_TOKEN")
  }

  expect test_db.rows("select account::text from account order by id") == before
}

test "no admin can remove ADMIN_TOKEN's account or give it a token, but a second admin can go" {
  with_server(() => {
    second = scenes.add_account("second", "admin")
    for caller in [admin(), second] { expect_admin_is_kept(caller) }
    expect admin().get("/accounts").json_at("0") == `{"id":1,"name":"admin","role":"admin"}`

    expect admin().delete("/accounts/2").status() == 204
    expect second.get("/accounts").status() == 401
  })
}

test "the answer is the same if the admin's account was removed in the past" {
  with_server_after(["delete from account where id = 1"], () => expect_admin_is_kept(admin()))
}

test "a token that the admin's account was given in the past no longer works" {
  with_server_after(
    [
      "update account set token_hash = sha256('the first token') where id = 1",
      "insert into account (name, role, token_hash) values ('eva', 'admin', sha256('the second'))",
    ],
    () => {
      expect with_token("leak", "the first token").get("/accounts").status() == 401
      expect with_token("eva", "the second").get("/accounts").status() == 200
      expect admin().get("/accounts").status() == 200
    },
  )
}
