// Who may call each route, and what the others can learn.
import server/scenarios { TestClient, anonymous, kill, power_loss, start }
import server/two_worlds
import ./helpers/clients {
  admin, admin_token, bearer, client_with, issue, revoke, set_cap, with_server,
}
import ./helpers/posting { live, post, sample }
import ./helpers/routes { Allowed, Route }

with scenarios

test "only a write token or the administrator posts samples" {
  with_server(() => {
    samples = [sample("cpu", "host=a", "08:00:00", 1.0)]
    expect post(anonymous(), samples).status() == 401
    expect post(client_with("read"), samples).status() == 403
    expect post(client_with("write"), samples).body == `{"recorded":1,"refused":[]}`
    expect post(admin(), samples).body == `{"recorded":1,"refused":[]}`
  })
}

test "only the administrator sets a cap, and a write token can't see one" {
  with_server(() => {
    reader = client_with("read")
    agent = client_with("write")
    expect reader.get("/metrics/cpu").status() == 404
    expect set_cap("cpu", 7).status() == 200
    expect set_cap("cpu", -1).status() == 400
    for client in [reader, agent] {
      expect client.patch("/metrics/cpu", `{"max_series":9}`).status() == 403
    }

    expect agent.get("/metrics").status() == 403 and agent.get("/metrics/cpu").status() == 403
    expect reader.get("/metrics").int_at("items.0.max_series") == 7
  })
}

test "the table of who may call what has every route" {
  with_server(() => {
    served = scenarios.served_routes().map(((method, path)) => "{method} {path}")
    expect served.sorted() == Route.all.map(route => "{route.pattern}").sorted()
  })
}

type Holder = nobody | forger | reader | writer | revoked_reader | revoked_writer | administrator

table refusal_for(holder: Holder, allowed: Allowed) -> Int? {
  _                  | :anyone  => none
  :administrator     | _        => none
  :reader            | :readers => none
  :writer            | :writers => none
  :reader or :writer | _        => 403
  _                  | _        => 401
}

// The token is used first, so that anything which remembered it would be noticed.
fn revoked_client(scope: Str) -> TestClient {
  issued = issue(scope)
  client = bearer("revoked", issued.text_at("token"))
  expect client.get("/metrics").status() == if scope == "read" { 200 } else { 403 }
  expect revoke(issued).status() == 204
  client
}

fn Holder.client(self) -> TestClient {
  match self {
    :nobody => anonymous()
    :forger => bearer("forger", "{admin_token}x")
    :reader => client_with("read")
    :writer => client_with("write")
    :revoked_reader => revoked_client("read")
    :revoked_writer => revoked_client("write")
    :administrator => admin()
  }
}

fn all_that_admin_sees() -> List<Text> {
  [Route.list_tokens, :list_metrics, :list_series].map(route => route.send(admin(), "").body)
}

type Restart = not_at_all | after_kill | after_power_loss

test "every route admits just the callers that it should, before and after a restart" {
  holder = each(Holder.all)
  restart = each(Restart.all)
  with_server(() => {
    _ = post(admin(), [live("cpu", "host=a", 1.0)])
    spare_id = issue("read").text_at("id")
    client = holder.client()
    if restart is not :not_at_all {
      if restart is :after_kill { kill() } else { power_loss() }
      start([])
    }

    for route in Route.all {
      before = all_that_admin_sees()
      refusal = refusal_for(holder, route.allowed)
      expect (route, route.send(client, spare_id).status()) == (route, refusal else route.status)
      if refusal is not none { expect all_that_admin_sees() == before }
    }
  })
}

// Posting is left out, since its refusals do say something. See Limits in README.md.
test "nothing else that a caller without a read token is sent depends on the samples" {
  set_time_limit(120s)
  two_worlds.run(
    with_server,
    worlds => {
      outsiders = [client_with("write"), revoked_client("read"), anonymous()]
      _ = worlds.secretly(owner: client_with("read"), outsiders, () => {
        post(admin(), [live("cpu", "host=a", 1.0)])
      })

      for outsider in outsiders { _ = Route.query.send(outsider, "") }
      worlds.also_get(["/metrics/cpu", "/metrics/cpu/series?label=host:a"])
    },
    except: ["POST /samples"],
  )
}
