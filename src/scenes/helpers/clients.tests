// Starts the real server on a simulated network, disk and clock, and signs in to it.
import json
import server/scenarios { Reply, TestClient, as_user }
import /src/main

pub const admin_token = "the-administrators-token"

// Each of `settings` is an environment variable, such as "MAX_SERIES=1".
pub fn with_server(settings: [Str] = [], scene: fn()) {
  admin_setting = "ADMIN_TOKEN={admin_token}"
  scenarios.run(main.main, settings: [admin_setting[..]] + settings, scene)
}

pub fn bearer(name: Str, token: Str) -> TestClient {
  as_user(name).with_header("authorization", "Bearer {token}")
}

pub fn admin() -> TestClient { bearer("admin", admin_token) }

pub fn issue(scope: Str) -> Reply {
  admin().post("/tokens", json.object().put("name", "test").put("scope", scope).finish())
}

pub fn revoke(issued: Reply) -> Reply { admin().delete("/tokens/{issued.text_at("id")}") }

pub fn client_with(scope: Str) -> TestClient { bearer(scope, issue(scope).text_at("token")) }

pub fn with_key(client: TestClient, key: Str) -> TestClient {
  client.with_header("idempotency-key", key)
}

pub fn set_cap(metric: Str, cap: Int) -> Reply {
  admin().patch("/metrics/{metric}", json.object().put("max_series", cap).finish())
}
