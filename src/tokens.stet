// The administrator's routes for the tokens that agents and readers sign in with.
import codec
import error
import json { Json }
import server/auth
import server/http { Request, Response }
import server/verbs { Verbs }
import ./access { Admin }
import ./paging { Page }
import ./state { database, Scope, Token, TokenName }

pub fn add_routes(edit router: http.Router<Text>) {
  // Every route for tokens is the administrator's alone.
  claim before http.Router.adds(_, route, _) { route.entry is :staff }

  router.write("POST /tokens", issue)
  router.read("GET /tokens", list)
  router.write("DELETE /tokens/:id", revoke)
}

data NewToken is Json { name: TokenName, scope: Scope }
data TokenView is Json { id: Text, name: TokenName, scope: Scope }

fn view(id: Str, token: Token) -> TokenView {
  TokenView { id, name: token.name, scope: token.scope }
}

fn issue(admin: Admin, request: Request, new: NewToken) -> Response {
  database.write(request, admin, (state, tx) => {
    secret = auth.new_token()
    id = tx.new_id()
    token = Token { name: new.name, scope: new.scope, hash: codec.hex(secret.hash) }
    state.tokens.insert(id, token)
    http.json_of(201, view(id, token)).with_token("token", secret)
  })
}

fn list(_: Admin, request: Request, wanted: paging.Wanted) -> Page<TokenView> {
  paging.refuse_unknown(request, wanted)
  database.read(request, state => {
    page =
      state.tokens.all().page(wanted.cursor, wanted.limit, (id, token) => some(view(id, token)))
    Page { items: page.items, next: page.next }
  })
}

fn revoke(admin: Admin, request: Request, id: Str) -> Response {
  database.write(request, admin, (state, _) => {
    if not state.tokens.has(id) { fail error.not_found() }
    state.tokens.remove(id)
    http.empty(204)
  })
}
