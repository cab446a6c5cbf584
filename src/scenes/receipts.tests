// What a batch's receipt says, and that what it accepts is kept.
import json
import tasks
import server/scenarios { power_loss, start }
import ./helpers/asking { ask, side, values }
import ./helpers/clients {
  admin, bearer, client_with, issue, revoke, set_cap, with_key, with_server,
}
import ./helpers/ledger { Few, Gauge, Ledger, Report, model_quota }
import ./helpers/posting { live, outline, post, sample }

with scenarios

test "a second value for one series and time is refused, in whatever order its labels come" {
  with_server(() => {
    agent = client_with("write")
    _ = post(agent, [sample("cpu", "host=a region=eu", "08:00:00", 1.0)])
    power_loss()
    start([])
    reply = post(agent, [
      sample("cpu", "region=eu host=a", "08:00:00", 2.0),
      sample("cpu", "region=eu host=a", "08:00:00", 1.0),
      sample("cpu", "host=a", "08:00:00", 2.0),
      sample("load", "region=eu host=a", "08:00:00", 2.0),
    ])

    expect reply.body == `{"recorded":3,"refused":[{"index":0,"reason":"conflict"}]}`
  })
}

test "an instant is the same in any time zone, and a leap second is the second after it" {
  with_server(() => {
    reply = post(admin(), [
      sample("cpu", "", "2017-01-01T00:00:00Z", 1.0),
      sample("cpu", "", "2017-01-01T01:00:00+01:00", 2.0),
      sample("cpu", "", "2016-12-31T23:59:60Z", 3.0),
      sample("cpu", "", "2016-12-31T19:00:00-05:00", 1.0),
    ])

    expect outline(reply) == "2 recorded, 1 conflict, 2 conflict"
  })
}

test "when several agents send different values for one time, the one that's accepted is kept" {
  with_server(() => {
    recorded = simulate(only: [], () => tasks.map_index(3, i => {
      post(admin(), [live("cpu", "", F64(i))]).int_at("recorded")
    }))

    expect recorded.sum() == 1
    expect values(ask(side("cpu"))).to_int() == recorded.find(1)
  })
}

test "a batch can have 5,000 samples, and a new metric takes 1,000 series" {
  with_server(() => {
    batch = List.filled_by(5001, i => live("cpu", "host={i}", 1.0))
    expect post(admin(), batch).status() == 400
    expect admin().get("/metrics/cpu").status() == 404

    reply = post(client_with("write"), batch[..5000])
    expect reply.int_at("recorded") == 1000
    expect reply.json_at("refused.0") == `{"index":1000,"reason":"cap_reached"}`
    expect admin().get("/metrics/cpu").body
      == `{"name":"cpu","series":1000,"max_series":1000,"stale_after_seconds":300}`
  })
}

test "two different batches with the same idempotency key are both recorded" {
  key = each("same", "a key, with \"odd\" characters: é", "k".repeat(5000))
  with_server(() => {
    agent = with_key(client_with("write"), key)
    expect post(agent, [live("cpu", "host=a", 1.0)]).body == `{"recorded":1,"refused":[]}`
    expect post(agent, [live("cpu", "host=b", 2.0)]).body == `{"recorded":1,"refused":[]}`
    expect values(ask(side("cpu"))) == "3"
  })
}

test "a refused batch is recorded when it's sent with the same key after the cap is raised" {
  with_server(() => {
    agent = with_key(client_with("write"), "same")
    batch = [live("cpu", "host=a", 1.0)]
    _ = set_cap("cpu", 0)
    expect post(agent, batch).text_at("refused.0.reason") == "cap_reached"
    _ = set_cap("cpu", 1)
    expect post(agent, batch).body == `{"recorded":1,"refused":[]}`
  })
}

// This runs many times, with a crash, a power loss, a full disk or a failed sync at each write.
test "whatever fails, an acknowledged batch is kept, and sending it again counts nothing twice" {
  with_server(() => {
    batch = [sample("cpu", "host=a", "08:00:00", 1.0), sample("cpu", "host=b", "08:00:00", 2.0)]
    reply = simulate(() => post(admin(), batch))
    power_loss()
    start([])
    if reply.end is :status(200) { expect values(ask(side("cpu"), "08:00:00")) == "3" }

    expect post(admin(), batch).int_at("recorded") == 2
    expect values(ask(side("cpu"), "08:00:00")) == "3"
  })
}

test "on a disk that takes no writes, readers are served, and writes resume once it does" {
  with_server(() => {
    issued = issue("write")
    agent = bearer("agent", issued.text_at("token"))
    _ = post(agent, [live("cpu", "host=a", 1.0)])
    scenarios.set_disk_fault(:full)
    expect post(agent, [live("cpu", "host=b", 2.0)]).status() == 507
    expect values(ask(side("cpu"))) == "1"
    expect revoke(issued).status() == 507

    scenarios.set_disk_fault(:ok)
    scenarios.wait(5s)
    expect revoke(issued).status() == 204
    expect post(agent, [live("cpu", "host=b", 2.0)]).status() == 401
  })
}

type Reports = List<Report> where it.size <= 8
type Action = send(Reports) | cap(Gauge, Few) | lose_power
type Actions = List<Action> where it.size <= 8

fn Ledger.receipt(edit self, reports: [Report]) -> Text {
  var refused = List<Text>()
  for index, report in reports {
    if @enter(report) is some(reason) {
      refused.push(json.object().put("index", index).put("reason", reason).finish())
    }
  }

  "\{\"recorded\":{reports.size - refused.size},\"refused\":[{refused.join(",")}]}"
}

test "receipts agree with a plain list, and what they accept can be read" (actions: Actions) {
  with_server(["MAX_SERIES={model_quota}"], () => {
    var ledger = Ledger {}
    for action in actions {
      match action {
        :send(reports) => {
          batch =
            reports.map(it => sample(it.gauge.name, "host={it.host}", it.clock(), F64(it.value)))
          expected = ledger.receipt(reports)
          expect post(admin(), batch).body == expected
        }
        :cap(gauge, cap) => {
          ledger.caps[gauge] = cap
          expect set_cap(gauge.name, cap).status() == 200
        }
        :lose_power => {
          power_loss()
          start([])
        }
      }
    }

    for report in ledger.kept { expect report.value_on_server() == "{report.value}" }
  })
}
