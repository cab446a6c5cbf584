// Plain queries: lining series up, leaving out the stale ones, and grouping.
import server/scenarios { Reply, power_loss, start }
import ./helpers/asking { ask, points_with_counts, side, values }
import ./helpers/clients { admin, client_with, with_server }
import ./helpers/posting { post, post_busy_host, sample }

with scenarios

test "series that report at different times are lined up before they're combined" {
  with_server(() => {
    _ = post(admin(), [
      sample("cpu", "host=b", "08:01:40", 20.0),
      sample("cpu", "host=a", "08:00:10", 1.0),
      sample("cpu", "host=a", "08:01:10", 2.0),
      sample("cpu", "host=a", "08:02:00", 3.0),
      sample("cpu", "host=b", "08:00:40", 10.0),
      sample("cpu", "host=b", "08:02:01", 30.0),
    ])

    reader = client_with("read")
    expect values(ask(side("cpu"), "08:00:00", "08:03:59", reader: reader)) == "null 11 23 33"
    expect ask(side("cpu"), "08:00:00", "08:03:00", reader: client_with("write")).status() == 403
  })
}

test "a stale series drops out of an average, and a stale group has no value" {
  with_server(() => {
    _ = post(admin(), [
      sample("cpu", "host=a", "08:00:00", 10.0),
      sample("cpu", "host=b", "08:02:00", 30.0),
    ])

    reply = ask(side("cpu", aggregate: "average"), "08:05:00", "08:08:00")
    expect values(reply) == "20 30 30 null"
    expect reply.json_at("groups.0.points.1")
      == `{"time":"2027-03-01T08:06:00.000Z","value":30,"live":1,"stale":1}`
  })
}

test "a microsecond decides whether a sample is too new, or too old" {
  with_server(() => {
    _ = post(admin(), [
      sample("cpu", "host=a", "00:04:59.999999", 1.0),
      sample("cpu", "host=b", "00:05:00", 2.0),
      sample("cpu", "host=c", "00:10:00", 4.0),
      sample("cpu", "host=c", "00:10:00.000001", 8.0),
    ])

    power_loss()
    start([])
    expect points_with_counts(ask(side("cpu"))) == ["6 (2 live, 1 stale)"]
  })
}

// Returns each group's labels, and then its values.
fn labeled_values(reply: Reply) -> List<Text> {
  List.filled_by(reply.int_at("groups.size"), i => {
    "{reply.json_at("groups.{i}.labels")} {values(reply, i)}"
  })
}

test "series are selected and grouped by label" {
  with_server(() => {
    _ = post(admin(), [
      sample("cpu", "host=a region=us tier=web", "08:00:00", 1.0),
      sample("cpu", "host=b region=eu tier=web", "08:00:00", 2.0),
      sample("cpu", "tier=web region=eu host=c", "08:00:00", 4.0),
      sample("cpu", "host=d region=eu tier=db", "08:00:00", 8.0),
      sample("cpu", "host=e tier=web", "08:00:00", 16.0),
    ])

    reply = ask(side("cpu", "tier=web"), "08:00:00", by: ["region"])
    expect labeled_values(reply) == [`{"region":"eu"} 6`, `{"region":"us"} 1`, `{} 16`]
  })
}

test "by can have 16 names, even repeated or unknown ones, and a step is a second to a year" {
  with_server(() => {
    (cpu, time) = (side("cpu"), "2027-01-01T00:00:00Z")
    _ = post(admin(), [sample("cpu", "host=a", time, 20.0), sample("cpu", "host=b", time, 60.0)])
    by_host = ask(cpu, time, by: ["host"])
    expect labeled_values(by_host) == [`{"host":"a"} 20`, `{"host":"b"} 60`]
    expect ask(cpu, time, by: ["host", "host"]).body == by_host.body

    unknown = List.filled_by(17, i => "name{i}")
    expect labeled_values(ask(cpu, time, by: unknown[..16])) == ["\{} 80"]
    expect ask(cpu, time, by: unknown).status() == 400
    for seconds in [0, 31_622_401] { expect ask(cpu, time, step_seconds: seconds).status() == 400 }
  })
}

test "a divide_by of null is a plain query" {
  with_server(() => {
    post_busy_host()
    expect values(ask(side("cpu"), "00:00:03", divide_by: "null")) == "90"
  })
}
