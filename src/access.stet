// Who a caller is, and what they may do.
import codec
import error
import server/auth
import server/config
import server/http
import server/verbs
import ./state { database, Scope }

// This is above the role of every Scope, so an issued token is never the administrator's.
pub const admin_role = 3

pub type Admin = http.Staff<Text>

// A caller who may post samples.
pub check Writer { pub readonly caller: http.SignedIn<Text> }

pub Writer is verbs.Caller<Text> {
  checks = ["write token"]
  fn admit(take by: http.SignedIn<Text>, _given: (), edit _tx: verbs.NoDatabase) -> Writer {
    if not has_scope(by.role, :write) { fail error.forbidden() }
    Writer { caller: by }
  }
}

// A caller who may see every metric.
pub check Reader {}

pub Reader is verbs.Caller<Text> {
  checks = ["read token"]
  may_write = false
  fn admit(take by: http.SignedIn<Text>, _given: (), edit _tx: verbs.NoDatabase) -> Reader {
    if not has_scope(by.role, :read) { fail error.forbidden() }
    Reader {}
  }
}

fn has_scope(role: Int, scope: Scope) -> Bool { role == scope.role or role == admin_role }

pub fn sign_in(admin: config.Tokens, request: http.SignInRequest) -> auth.SignIn<Text> {
  if auth.verify_token(request.bearer(), admin) is some(proof) {
    return auth.by_proof(proof, admin_role)
  }

  auth.by_hash(request.bearer(), hash => {
    (id, token) = database.state().tokens.find(it => it.hash, codec.hex(hash)) else return :unknown
    :found("token:{id}", token.scope.role)
  })
}
