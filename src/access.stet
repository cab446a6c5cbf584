// Who a caller is, and what they may do.
import codec
import server/auth
import server/config
import server/http
import ./state { database }

// This is above the role of every Scope, so an issued token is never the administrator's.
pub const admin_role = 3

pub type Admin = http.Staff<Text>

pub fn sign_in(admin: config.Tokens, request: http.SignInRequest) -> auth.SignIn<Text> {
  if auth.verify_token(request.bearer(), admin) is some(proof) {
    return auth.by_proof(proof, admin_role)
  }

  auth.by_hash(request.bearer(), hash => {
    (id, token) = database.state().tokens.find(it => it.hash, codec.hex(hash)) else return :unknown
    :found("token:{id}", token.scope.role)
  })
}
