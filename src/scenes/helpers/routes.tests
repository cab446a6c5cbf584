// Every route, with who may call it.
import server/scenarios { Reply, TestClient }
import ./asking { ask, side }
import ./posting { live, post }

pub type Allowed = anyone | readers | writers | only_admin

// A request that works, and who may send it. The administrator may send them all.
pub table Route | pattern: Str                | allowed: Allowed | status: Int {
  health        | "GET /healthz"              | :anyone          | 200
  post_samples  | "POST /samples"             | :writers         | 200
  query         | "POST /query"               | :readers         | 200
  list_metrics  | "GET /metrics"              | :readers         | 200
  show_metric   | "GET /metrics/:name"        | :readers         | 200
  list_series   | "GET /metrics/:name/series" | :readers         | 200
  configure     | "PATCH /metrics/:name"      | :only_admin      | 200
  issue_token   | "POST /tokens"              | :only_admin      | 201
  list_tokens   | "GET /tokens"               | :only_admin      | 200
  revoke_token  | "DELETE /tokens/:id"        | :only_admin      | 204
}

pub fn Route.send(self, client: TestClient, token_id: Str) -> Reply {
  match self {
    :health => client.get("/healthz")
    :post_samples => post(client, [live("cpu", "host=new", 2.0)])
    :query => ask(side("cpu"), reader: client)
    :list_metrics => client.get("/metrics")
    :show_metric => client.get("/metrics/cpu")
    :list_series => client.get("/metrics/cpu/series")
    :configure => client.patch("/metrics/cpu", `{"max_series":9}`)
    :issue_token => client.post("/tokens", `{"name":"mine","scope":"write"}`)
    :list_tokens => client.get("/tokens")
    :revoke_token => client.delete("/tokens/{token_id}")
  }
}
