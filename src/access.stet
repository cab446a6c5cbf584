// Who a caller is, and what they may do.
import codec
import error
import server/auth
import server/config
import server/http
import server/marks
import server/verbs
import ./state { database, Scope, State }

pub const admin_role = 3

// An issued token never passes for the administrator's, or for one of the other scope.
claim every scope: Scope { scope.role < admin_role }
claim Scope.read.role != Scope.write.role

// The id of a caller who has an issued token is this and then the token's id.
const token_prefix = "token:"

pub type Admin = http.Staff<Text>

// A caller who may post samples.
pub check Writer { pub readonly caller: http.SignedIn<Text> }

pub Writer is verbs.Caller<Text> {
  checks = ["write token"]
  fn admit(take by: http.SignedIn<Text>, _given: (), edit _tx: verbs.NoDatabase) -> Writer {
    claim succeeds == (old by.role == Scope.write.role or old by.role == admin_role)

    if not has_scope(by.role, :write) { fail error.forbidden() }
    Writer { caller: by }
  }
}

// Asks about the State ahead of a write, which may find that it has changed.
pub fn Writer.finds(self, test: pure fn(State) -> Bool) -> Bool { test(database.state()) }

// A caller who may see every metric.
pub check Reader { caller: http.SignedIn<Text> }

pub Reader is verbs.Caller<Text> {
  checks = ["read token"]
  may_write = false
  fn admit(take by: http.SignedIn<Text>, _given: (), edit _tx: verbs.NoDatabase) -> Reader {
    claim succeeds == (old by.role == Scope.read.role or old by.role == admin_role)

    if not has_scope(by.role, :read) { fail error.forbidden() }
    Reader { caller: by }
  }
}

// Runs `look` on the State, unless the reader's token has been revoked since it signed in.
// `State.check_caller` does the same for writes.
pub fn Reader.read<T: Copy + Owned>(
  self,
  request: http.Request,
  look: pure fn(State) -> T fails error.Error allowing marks.Rows,
) -> T {
  token_id: Text? = @caller.id.strip_prefix(token_prefix)
  database.read(request, state => {
    if token_id is some(id) and not state.tokens.has(id) {
      fail error.new(401, code: "token_revoked")
    }

    look(state)
  })
}

fn has_scope(role: Int, scope: Scope) -> Bool { role == scope.role or role == admin_role }

pub fn sign_in(admin: config.Tokens, request: http.SignInRequest) -> auth.SignIn<Text> {
  if auth.verify_token(request.bearer(), admin) is some(proof) {
    return auth.by_proof(proof, admin_role)
  }

  auth.by_hash(request.bearer(), hash => holder_of(database.state(), codec.hex(hash)))
}

fn holder_of(state: State, hash: Text) -> auth.LookupResult<Text> {
  // Only a token that's stored signs in, and it gets the role of its own scope. It also gets its
  // own id, which is how `Reader.read` tells whether it has been revoked.
  claim if result is :found(caller_id, role) {
    any id: Text {
      state.tokens.row(id) is some(token)
        and token.hash == hash
        and token.scope.role == role
        and caller_id.strip_prefix(token_prefix) == id
    }
  }

  // And every token that's stored does.
  claim every id: Text {
    if state.tokens.row(id) is some(token) and token.hash == hash { result is :found(_, _) }
  }

  (id, token) = state.tokens.find(it => it.hash, hash) else return :unknown
  :found("{token_prefix}{id}", token.scope.role)
}
