// These tests run the real server on a simulated network, disk and clock.
import json
import server/scenarios { Reply, TestClient, anonymous, as_user, kill, start }

with scenarios

const admin_token = "the-administrators-token"

fn with_server(scene: fn()) {
  scenarios.run(main, settings: ["ADMIN_TOKEN={admin_token}"], scene)
}

fn bearer(name: Str, token: Str) -> TestClient {
  as_user(name).with_header("authorization", "Bearer {token}")
}

fn admin() -> TestClient { bearer("admin", admin_token) }

fn issue(scope: Str) -> Reply {
  admin().post("/tokens", json.object().put("name", "test").put("scope", scope).finish())
}

fn client_with(scope: Str) -> TestClient { bearer(scope, issue(scope).text_at("token")) }

test "only the administrator issues tokens, and they outlast a crash" {
  with_server(() => {
    holder = client_with(each("read", "write"))
    kill()
    start([])
    body = `{"name":"mine","scope":"write"}`
    expect holder.post("/tokens", body).status() == 403
    expect bearer("stranger", "a-token-that-nobody-issued").post("/tokens", body).status() == 401
    expect anonymous().post("/tokens", body).status() == 401
    expect issue("admin").status() == 400
  })
}
