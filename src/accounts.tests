import keys
import random
import server/scenarios { TestClient }
import server/test_db
import ./scenes { admin, with_server, with_server_after, with_token }

with scenarios
with keys.Keys, KeyChecks = scenes.fake_keys()

fn expect_admin_is_kept(caller: TestClient) {
  before = test_db.rows("select account::text from account order by id")
  for reply in [caller.delete("/accounts/1"), caller.post("/accounts/1/token", "")] {
    expect reply.status() == 409
    expect reply.contains("restart the server with another ADMIN_TOKEN")
  }

  expect test_db.rows("select account::text from account order by id") == before
}

test "no admin can remove ADMIN_TOKEN's account or give it a token, but a second admin can go" {
  with_server(() => {
    second = scenes.add_account("second", "admin")
    for caller in [admin(), second] { expect_admin_is_kept(caller) }
    expect admin().get("/accounts").json_at("0") == `{"id":1,"name":"admin","role":"admin"}`

    expect admin().delete("/accounts/2").status() == 204
    expect second.get("/accounts").status() == 401
  })
}

test "the answer is the same if the admin's account was removed in the past" {
  with_server_after(["delete from account where id = 1"], () => expect_admin_is_kept(admin()))
}

test "a token that the admin's account was given in the past no longer works" {
  with_server_after(
    [
      "update account set token_hash = sha256('the first token') where id = 1",
      "insert into account (name, role, token_hash) values ('eva', 'admin', sha256('the second'))",
    ],
    () => {
      expect with_token("leak", "the first token").get("/accounts").status() == 401
      expect with_token("eva", "the second").get("/accounts").status() == 200
      expect admin().get("/accounts").status() == 200
    },
  )
}

// Someone who was given an account's token, and whether the desk has since said that it's ended.
data Holder { client: TestClient, account: Int, is_ended: Bool = false }

// It goes by what the desk answers, and doesn't know which accounts are special.
test "a token works until the desk says that its account was removed or its token replaced" {
  var rng = random.new(each(0..3))
  with_server(() => {
    var holders: List<Holder> = [Holder { client: admin(), account: 1 }], last_id = 1
    for turn in 0..40 {
      account = rng.between(1, last_id + 1)
      reply = match rng.below(6) {
        0 => admin().delete("/accounts/{account}")
        1..=3 => admin().post("/accounts/{account}/token", "")
        else => {
          role = access.Role.all[rng.below(3)].name
          body = json.object().text("name", "person {turn}").text("role", role).finish()
          last_id = admin().post("/accounts", body).int_at("id")
          continue
        }
      }

      for edit holder in holders {
        if holder.account == account and reply.status() < 300 { holder.is_ended = true }
      }

      if reply.status() == 201 {
        holders.push(Holder {
          client: with_token("holder {turn}", reply.text_at("token")),
          account,
        })
      }

      for holder in holders {
        expect holder.client.get("/streets").status() == if holder.is_ended { 401 } else { 200 }
      }
    }

    expect holders.any(holder => holder.is_ended)
  })
}
