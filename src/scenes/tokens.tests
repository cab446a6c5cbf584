// Issuing and revoking tokens, and keeping them secret.
import tasks
import server/scenarios { anonymous, kill, power_loss, start }
import server/two_worlds
import ./helpers/clients {
  admin, admin_token, bearer, client_with, issue, revoke, with_key, with_server,
}
import ./helpers/posting { live, post }
import ./helpers/routes { Route }

with scenarios

test "only the administrator issues tokens, and they outlast a crash" {
  with_server(() => {
    holder = client_with(each("read", "write"))
    kill()
    start([])
    body = `{"name":"mine","scope":"write"}`
    expect holder.post("/tokens", body).status() == 403
    expect bearer("stranger", "a-token-that-nobody-issued").post("/tokens", body).status() == 401
    expect anonymous().post("/tokens", body).status() == 401
    expect issue("admin").status() == 400
  })
}

test "a request for a token that's sent twice with one key issues just one" {
  with_server(() => {
    client = with_key(admin(), "same")
    expect Route.issue_token.send(client, "").status() == 201
    _ = Route.issue_token.send(client, "")
    expect admin().get("/tokens").int_at("items.size") == 1
  })
}

test "a revoked token no longer signs in" {
  with_server(() => {
    issued = issue("write")
    agent = bearer("agent", issued.text_at("token"))
    path = "/tokens/{issued.text_at("id")}"
    expect agent.delete(path).status() == 403
    expect admin().delete(path).status() == 204
    expect agent.delete(path).status() == 401
    expect admin().delete(path).status() == 404
  })
}

test "whatever fails, a token whose revocation was acknowledged stays revoked" {
  with_server(() => {
    issued = issue("write")
    other = client_with("write")
    reply = simulate(() => revoke(issued))
    power_loss()
    start([])
    is_listed = admin().get("/tokens").contains(issued.text_at("id"))
    if reply.end is :status(204) { expect not is_listed }

    samples = [live("cpu", "", 1.0)]
    expect post(bearer("agent", issued.text_at("token")), samples).status()
      == if is_listed { 200 } else { 401 }
    expect post(other, samples).status() == 200
  })
}

// Sends the request over `duration`, and revokes its token in the meantime.
fn status_if_revoked_midway(scope: Str, duration: Duration, route: Route) -> Int {
  issued = issue(scope)
  slow = bearer(scope, issued.text_at("token")).with_slow_body(duration)
  expect route.send(slow, "").status() == 200

  (reply, revoked) = tasks.all(
    () => route.send(slow, ""),
    () => {
      _ = tasks.sleep(duration / 4)
      revoke(issued)
    },
  )

  expect revoked.status() == 204
  reply.status()
}

test "a token that's revoked while its request is arriving does nothing" {
  with_server(() => {
    expect status_if_revoked_midway("write", 1s, :post_samples) == 401
    expect status_if_revoked_midway("read", 1s, :query) == 401

    // After a few seconds, the server library signs the caller in again, and gives its own refusal.
    expect status_if_revoked_midway("write", 20s, :post_samples) == 401
    expect status_if_revoked_midway("read", 20s, :query) == 503
  })
}

test "a token's secret never reaches the disk or the log" {
  with_server(() => {
    since = scenarios.checkpoint()

    // The reply to a request that has an idempotency key is usually stored.
    issued = Route.issue_token.send(admin().with_header("idempotency-key", "first"), "")
    secret = issued.text_at("token")
    expect post(bearer("agent", secret), [live("cpu", "", 1.0)]).status() == 200
    expect revoke(issued).status() == 204
    expect post(bearer("agent", secret), [live("cpu", "", 1.0)]).status() == 401
    for text in [secret, admin_token] {
      expect scenarios.count_writes_containing(text) == 0
      expect since.places_reached(text).is_empty()
    }
  })
}

test "only the administrator can tell that a token was issued" {
  two_worlds.run(with_server, worlds => {
    outsiders = [client_with("read"), client_with("write"), anonymous()]
    _ = worlds.secretly(owner: admin(), outsiders, () => issue("write"))
  })
}
