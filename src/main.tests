import server/scenarios { anonymous }
import server/test_db
import ./scenes { add_account, admin, with_server }

with scenarios
with Keys, KeyChecks = scenes.fake_keys()

test "only an admin hands out tokens, and a new token ends the last one" {
  with_server(() => {
    eva = add_account("eva", "engineer")
    expect eva.put("/streets/Husova", "").status() == 204
    expect eva.post("/accounts/2/token", "").status() == 403
    expect admin().post("/accounts/2/token", "").status() == 201
    expect eva.put("/streets/Husova", "").status() == 401
  })
}

test "only an engineer records a street" {
  with_server(() => {
    expect anonymous().put("/streets/Husova", "").status() == 401
    expect add_account("dan", "dispatcher").put("/streets/Husova", "").status() == 403
    expect test_db.rows("select name from street").is_empty()

    expect add_account("eva", "engineer").put("/streets/%C3%9Avoz", "").status() == 204
    expect test_db.rows("select name from street") == [[some("Úvoz")]]
  })
}
