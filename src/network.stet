// The engineers' record of the streets and the wires above them.
import server/db { Tx }
import server/http
import server/verbs { Verbs }
import ./access { Engineer }
import ./names { Name }

pub fn add_routes(edit router: http.Router<Text>) {
  router.change("PUT /streets/:name", put_street)
}

fn put_street(_: Engineer, edit tx: Tx, name: Name) {
  tx.execute("insert into street (name) values ({name}) on conflict do nothing")
}
