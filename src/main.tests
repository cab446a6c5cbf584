// These tests run the real server on a simulated network, disk and clock.
import json
import server/scenarios { Reply, TestClient, anonymous, as_user, kill, start }

with scenarios

const admin_token = "the-administrators-token"

fn with_server(scene: fn()) {
  scenarios.run(main, settings: ["ADMIN_TOKEN={admin_token}"], scene)
}

fn bearer(name: Str, token: Str) -> TestClient {
  as_user(name).with_header("authorization", "Bearer {token}")
}

fn admin() -> TestClient { bearer("admin", admin_token) }

fn issue(scope: Str) -> Reply {
  admin().post("/tokens", json.object().put("name", "test").put("scope", scope).finish())
}

fn client_with(scope: Str) -> TestClient { bearer(scope, issue(scope).text_at("token")) }

test "only the administrator issues tokens, and they outlast a crash" {
  with_server(() => {
    holder = client_with(each("read", "write"))
    kill()
    start([])
    body = `{"name":"mine","scope":"write"}`
    expect holder.post("/tokens", body).status() == 403
    expect bearer("stranger", "a-token-that-nobody-issued").post("/tokens", body).status() == 401
    expect anonymous().post("/tokens", body).status() == 401
    expect issue("admin").status() == 400
  })
}

test "tokens are listed in pages, without their secrets" {
  with_server(() => {
    issued = [issue("read"), issue("write")]
    first = admin().get("/tokens?limit=1")
    second = admin().get("/tokens?limit=1&cursor={first.text_at("next")}")
    expect second.json_at("next") == "null"
    for reply in issued {
      expect [first, second].count(page => page.text_at("items.0.id") == reply.text_at("id")) == 1
      expect not [first, second].any(page => page.contains(reply.text_at("token")))
    }
  })
}

test "a revoked token no longer signs in" {
  with_server(() => {
    issued = issue("write")
    agent = bearer("agent", issued.text_at("token"))
    path = "/tokens/{issued.text_at("id")}"
    expect agent.delete(path).status() == 403
    expect admin().delete(path).status() == 204
    expect agent.delete(path).status() == 401
    expect admin().delete(path).status() == 404
  })
}
