// Who is calling. The service is one transport company's, so everyone who is signed in reads the
// same wires, and their role says what they may change.

import error
import json { Json }
import keys
import sql { Row }
import server/auth
import server/db { Tx }
import server/http { SignedIn, Staff }
import server/tables
import server/verbs
import ./requests

// In order of rank, since the library knows a role by its number. Each may do what those before it
// may.
pub type Role = dispatcher | engineer | admin
pub Role is Json
pub Role is Row

// The token that a request came with. The admin's is a setting, and every other is stored, as its
// hash.
pub type Token = from_setting | stored(StoredToken)
pub type StoredToken { account_id: Int, hash: [u8; 32] }

pub type Router = http.Router<Token>

// ## Callers
// A handler's first parameter is one of these, and lets in that role and those above it. Each is
// admitted after the body has been read, and for a change in its own transaction. The query is
// checked here too, so that every route does it, and only after the token and the role.

pub data Given { request: http.Request }

pub check Dispatcher {}
pub check Engineer {}
pub check Admin { staff: Staff<Token> }

pub Dispatcher is verbs.Caller<Token> {
  checks = ["token"]
  fn admit(take by: SignedIn<Token>, given: Given, edit tx: Tx) -> Dispatcher {
    check_token(edit tx, by)
    requests.check_query(given.request)
    Dispatcher {}
  }
}

pub Engineer is verbs.Caller<Token> {
  checks = ["token"]
  role = Int(Role.engineer)
  fn admit(take by: SignedIn<Token>, given: Given, edit tx: Tx) -> Engineer {
    check_token(edit tx, by)
    requests.check_query(given.request)
    Engineer {}
  }
}

pub Admin is verbs.Caller<Token> {
  checks = ["token"]
  fn admit(take by: Staff<Token>, given: Given, edit tx: Tx) -> Admin {
    check_token(edit tx, http.caller_of_staff(by))
    requests.check_query(given.request)
    Admin { staff: by }
  }
}

// The token may have been replaced, or its account removed, since the request signed in.
fn check_token(edit tx: Tx, caller: SignedIn<Token>) {
  :stored(token) = caller.id else return
  own = Accounts.readable(caller.owner())
  if tx.one<Int>("select id from {own} where token_hash = {token.hash}") is none {
    fail error.new(401, code: "token_ended")
  }
}

// ## Signing in

// The first migration adds this account, which is an admin. Its only token is ADMIN_TOKEN.
pub const admin_id = 1

data TokenOwner is Row { id: Int, role: Role }

pub fn sign_in(request: http.SignInRequest, admin_token: keys.Key) -> auth.SignIn<Token> {
  proof = auth.verify_key("ADMIN_TOKEN", request.bearer(), admin_token) catch e {
    return auth.key_unavailable(e)
  }

  if proof is not none {
    return auth.by_proof_lookup_with_id(
      proof,
      _ => :found(Token.from_setting, Int(Role.admin)),
      caller_id,
    )
  }

  auth.by_hash_with_id(request.bearer(), hash => {
    owner = Accounts.whole().find_by_token<TokenOwner>("token_hash", hash) else return :unknown

    // An older database may have a token for this account, and no request could end it.
    if owner.id == admin_id { return :unknown }
    :found(Token.stored(StoredToken { account_id: owner.id, hash }), Int(owner.role))
  }, caller_id)
}

fn caller_id(token: Token) -> Text {
  if token is :stored(stored) { "{stored.account_id}" } else { "{admin_id}" }
}

// ## Accounts

pub type Accounts {}

Accounts is tables.OfMember {
  name = "account"
  member_column = "id"
}

pub fn accounts(admin: Admin) -> sql.Writable<Accounts, sql.Everyone> {
  Accounts.whole().for_staff(admin.staff)
}
