// These tests run the real server on a simulated network, disk and clock.
import json
import runtime
import tasks
import server/scenarios { Reply, power_loss, start }
import ./scenes/helpers/asking { ask, fraction_at, fractions, points_with_counts, side, values }
import ./scenes/helpers/clients {
  admin, bearer, client_with, issue, revoke, set_cap, with_key, with_server,
}
import ./scenes/helpers/posting { dated, live, post, post_history, sample, stale, usual_step }

with scenarios

test "a second value for one series and time is refused, in whatever order its labels come" {
  with_server(() => {
    agent = client_with("write")
    _ = post(agent, [sample("cpu", "host=a region=eu", "08:00:00", 1.0)])
    power_loss()
    start([])
    reply = post(agent, [
      sample("cpu", "region=eu host=a", "08:00:00", 2.0),
      sample("cpu", "region=eu host=a", "08:00:00", 1.0),
      sample("cpu", "host=a", "08:00:00", 2.0),
      sample("load", "region=eu host=a", "08:00:00", 2.0),
    ])

    expect reply.body == `{"recorded":3,"refused":[{"index":0,"reason":"conflict"}]}`
  })
}

test "a malformed sample is refused, and the one beside it is saved" {
  with_server(() => {
    malformed = each(
      sample("cpu load", "", "08:00:00", 1.0),
      sample("cpu", "host=", "08:00:00", 1.0),
      sample("cpu", "", "25:00:00", 1.0),
      sample("cpu", "", "08:00:00", 1e101),
      `{"metric":"cpu","time":"2027-03-01T08:00:00Z","value":"NaN"}`,
      `{"metric":"cpu","time":"2027-03-01T08:00:00Z"}`,
    )

    reply = post(admin(), [sample("cpu", "", "08:00:00", 1.0), malformed])
    expect outline(reply) == "1 recorded, 1 invalid"
    expect values(ask(side("cpu"), "08:00:00")) == "1"
  })
}

// Returns a receipt without its messages, such as "2 recorded, 0 invalid, 3 conflict".
fn outline(receipt: Reply) -> Text {
  expect receipt.status() == 200
  var text = "{receipt.int_at("recorded")} recorded"
  for i in 0..receipt.int_at("refused.size") {
    text.add(", {receipt.int_at("refused.{i}.index")} {receipt.text_at("refused.{i}.reason")}")
  }

  text
}

test "at the cap, new series are refused and existing ones keep recording" {
  with_server(() => {
    _ = set_cap("cpu", 2)
    reply = post(admin(), [
      sample("cpu", "host=a region=eu", "08:00:00", 1.0),
      sample("cpu", "host=b", "08:00:00", 1.0),
      sample("cpu", "host=c", "08:00:00", 1.0),
      sample("cpu", "region=eu host=a", "08:01:00", 1.0),
      sample("cpu_temperature", "host=c", "08:00:00", 1.0),
    ])

    expect reply.body == `{"recorded":4,"refused":[{"index":2,"reason":"cap_reached"}]}`
    expect set_cap("cpu", 0).int_at("series") == 2
    expect post(admin(), [sample("cpu", "host=b", "08:02:00", 1.0)]).int_at("recorded") == 1
    _ = set_cap("cpu", 3)
    expect post(admin(), [sample("cpu", "host=c", "08:02:00", 1.0)]).int_at("recorded") == 1
  })
}

test "a full store refuses new metrics, and existing series keep recording" {
  with_server(["MAX_SERIES=1"], () => {
    reply = post(admin(), [
      sample("cpu", "", "08:00:00", 1.0),
      sample("load", "", "08:00:00", 1.0),
      sample("cpu", "", "08:01:00", 1.0),
    ])

    expect reply.body == `{"recorded":2,"refused":[{"index":1,"reason":"store_full"}]}`
    expect admin().get("/metrics/load").status() == 404
  })
}

test "when memory is short, new series are refused and existing ones keep recording" {
  with_server(() => {
    agent = client_with("write")
    _ = post(agent, [sample("cpu", "host=a", "08:00:00", 1.0)])
    batch = [sample("cpu", "host=b", "08:01:00", 2.0), sample("cpu", "host=a", "08:01:00", 4.0)]

    runtime.simulate_memory_shortage(true)
    expect post(agent, batch).body == `{"recorded":1,"refused":[{"index":0,"reason":"store_full"}]}`

    runtime.simulate_memory_shortage(false)
    expect values(ask(side("cpu"), "08:01:00")) == "4"
    expect post(agent, batch).int_at("recorded") == 2
  })
}

test "when many agents add series at once, those after memory runs short are refused" {
  (agents, batches_that_fit) = each((16, 1), (16, 5), (600, 5))
  with_server(() => {
    agent = client_with("write")
    _ = post(agent, [sample("cpu", "", "23:00:00", 0.0)])

    // The memory fills while a batch is being synced, so the next one has to notice.
    scenarios.set_disk_fault(:slow(100ms))
    (receipts, _) = tasks.all(
      () => tasks.map_index(agents, i => {
        invented = [live("load", "host=invented{i}", 1.0), live("disk", "host={i}", 1.0)]
        post(agent, invented + [sample("cpu", "", minute_of_day(i), F64(i))]).body
      }),
      () => {
        expect scenarios.becomes_true(10s, () => {
          scenarios.count_writes_containing("invented") >= batches_that_fit
        })

        runtime.simulate_memory_shortage(true)
      },
    )

    accepted = `{"recorded":3,"refused":[]}`
    refused = `{"recorded":1,"refused":`
      + `[{"index":0,"reason":"store_full"},{"index":1,"reason":"store_full"}]}`
    expect receipts.count(it => it == accepted) == batches_that_fit
    expect receipts.count(it => it == refused) == agents - batches_that_fit

    runtime.simulate_memory_shortage(false)
    expect admin().get("/metrics/load").int_at("series") == batches_that_fit
    expect_cpu_to_count_minutes(agents)
  })
}

fn minute_of_day(minute: Int) -> Text {
  "{(minute / 60).zero_pad(2)}:{(minute % 60).zero_pad(2)}:00"
}

fn expect_cpu_to_count_minutes(count: Int) {
  expect values(ask(side("cpu"), minute_of_day(0), minute_of_day(count - 1)))
    == List.filled_by(count, i => "{i}").join(" ")
}

type Obstacle = cap | quota | same_series

test "batches that turn out to add no series don't wait for each other's syncs" {
  obstacle = each(Obstacle.all)
  agents = each(20, 100)
  quota = if obstacle is :quota { 2 } else { 1000 }
  with_server(["MAX_SERIES={quota}"], () => {
    _ = post(admin(), [sample("cpu", "", "23:00:00", 0.0)])
    if obstacle is :cap { _ = set_cap("load", 1) }

    sync = 100ms
    scenarios.set_disk_fault(:slow(sync))
    began = Clock.monotonic()
    statuses = tasks.map_index(agents, i => {
      invented = live("load", if obstacle is :same_series { "" } else { "host={i}" }, 1.0)
      post(admin(), [invented, sample("cpu", "", minute_of_day(i), F64(i))]).status()
    })

    expect Clock.monotonic() - began < sync * 10
    expect statuses.all(status => status == 200)
    expect admin().get("/metrics/load").int_at("series") == 1
    expect_cpu_to_count_minutes(agents)
  })
}

test "when several agents want the last place under the cap, only one gets it" {
  with_server(() => {
    _ = set_cap("cpu", 1)
    recorded = simulate(only: [], () => tasks.map_index(3, i => {
      post(admin(), [sample("cpu", "host={i}", "08:00:00", 1.0)]).int_at("recorded")
    }))

    expect recorded.sum() == 1
    expect admin().get("/metrics/cpu").int_at("series") == 1
  })
}

test "series that report at different times are lined up before they're combined" {
  with_server(() => {
    _ = post(admin(), [
      sample("cpu", "host=b", "08:01:40", 20.0),
      sample("cpu", "host=a", "08:00:10", 1.0),
      sample("cpu", "host=a", "08:01:10", 2.0),
      sample("cpu", "host=a", "08:02:00", 3.0),
      sample("cpu", "host=b", "08:00:40", 10.0),
      sample("cpu", "host=b", "08:02:01", 30.0),
    ])

    reader = client_with("read")
    expect values(ask(side("cpu"), "08:00:00", "08:03:59", reader: reader)) == "null 11 23 33"
    expect ask(side("cpu"), "08:00:00", "08:03:00", reader: client_with("write")).status() == 403
  })
}

test "a stale series drops out of an average, and a stale group has no value" {
  with_server(() => {
    _ = post(admin(), [
      sample("cpu", "host=a", "08:00:00", 10.0),
      sample("cpu", "host=b", "08:02:00", 30.0),
    ])

    reply = ask(side("cpu", aggregate: "average"), "08:05:00", "08:08:00")
    expect values(reply) == "20 30 30 null"
    expect reply.json_at("groups.0.points.1")
      == `{"time":"2027-03-01T08:06:00.000Z","value":30,"live":1,"stale":1}`
  })
}

test "series are selected and grouped by label" {
  with_server(() => {
    _ = post(admin(), [
      sample("cpu", "host=a region=us tier=web", "08:00:00", 1.0),
      sample("cpu", "host=b region=eu tier=web", "08:00:00", 2.0),
      sample("cpu", "tier=web region=eu host=c", "08:00:00", 4.0),
      sample("cpu", "host=d region=eu tier=db", "08:00:00", 8.0),
      sample("cpu", "host=e tier=web", "08:00:00", 16.0),
    ])

    reply = ask(side("cpu", "tier=web"), "08:00:00", by: ["region"])
    shown = List.filled_by(reply.int_at("groups.size"), i => {
      "{reply.json_at("groups.{i}.labels")} {values(reply, i)}"
    })

    expect shown == [`{"region":"eu"} 6`, `{"region":"us"} 1`, `{} 16`]
  })
}

test "a query that can't be answered says why" {
  with_server(() => {
    expect ask(side("cpu"), "08:00:00", "08:01:00").text_at("error") == "unknown_metric"
    _ = post(admin(), List.filled_by(350, i => sample("cpu", "host={i}", "08:00:00", 1.0)))
    expect ask(side("cpu"), "08:01:00", "08:00:00").text_at("error") == "bad_range"
    expect ask(side("cpu"), "00:00:00", "23:59:00").text_at("error") == "too_many_readings"
    ages = ask(side("cpu"), "0000-01-01T00:00:00Z", "9999-12-31T23:59:59Z", step_seconds: 1)
    expect ages.text_at("error") == "too_many_steps"
  })
}

// This runs many times, with a crash, a power loss, a full disk or a failed sync at each write.
test "whatever fails, an acknowledged batch is kept, and sending it again counts nothing twice" {
  with_server(() => {
    batch = [sample("cpu", "host=a", "08:00:00", 1.0), sample("cpu", "host=b", "08:00:00", 2.0)]
    reply = simulate(() => post(admin(), batch))
    power_loss()
    start([])
    if reply.end is :status(200) { expect values(ask(side("cpu"), "08:00:00")) == "3" }

    expect post(admin(), batch).int_at("recorded") == 2
    expect values(ask(side("cpu"), "08:00:00")) == "3"
  })
}

test "each group's sum is divided by another, and a group that lacks a side has no value" {
  with_server(() => {
    _ = post(admin(), [
      sample("used", "host=a region=eu", "08:00:10", 1.0),
      sample("used", "host=b region=eu", "08:00:20", 5.0),
      sample("total", "host=a region=eu", "08:00:30", 2.0),
      sample("total", "host=b region=eu", "08:00:40", 6.0),
      sample("total", "host=c region=us", "08:00:50", 4.0),
    ])

    reply = ask(side("used"), "08:00:00", "08:01:00", divide_by: side("total"), by: ["region"])
    expect values(reply, 0) == "null 0.75" and values(reply, 1) == "null null"
    expect reply.json_at("groups.1.points.1.numerator") == `{"value":null,"live":0,"stale":0}`
    expect reply.json_at("groups.1.points.1.denominator") == `{"value":4,"live":1,"stale":0}`
  })
}

test "a host that goes stale on one side of a ratio isn't counted as zero" {
  with_server(() => {
    _ = post(admin(), [
      sample("memory", "host=a kind=used by=cache", "08:05:00", 1.0),
      sample("memory", "host=a kind=total", "08:05:00", 2.0),
      sample("memory", "host=b kind=used by=cache", "08:00:00", 5.0),
      sample("memory", "host=b kind=total", "08:05:00", 6.0),
    ])

    used = side("memory", "kind=used")
    total = side("memory", "kind=total")
    expect values(ask(used, "08:05:00", "08:06:00", divide_by: total)) == "0.75 0.5"
    expect values(ask(total, "08:06:00", divide_by: used)) == "2"
  })
}

test "a region's stale host doesn't take another region's host of that name out of a share" {
  with_server(() => {
    _ = post(admin(), [
      stale("req", "region=eu host=web1"),
      live("req", "region=eu host=web2", 10.0),
      live("req", "region=us host=web1", 30.0),
      live("req", "region=us host=web2", 10.0),
    ])

    europe = side("req", "region=eu")
    all = side("req")
    expect fractions(ask(europe, divide_by: all))
      == ["0.2 = 10 (1 live, 1 stale) / 50 (3 live, 1 stale)"]
    expect fractions(ask(all, divide_by: europe))
      == ["5 = 50 (3 live, 1 stale) / 10 (1 live, 1 stale)"]
    expect fractions(ask(europe, divide_by: all, by: ["host"])) == [
      "null = null (0 live, 1 stale) / 30 (1 live, 1 stale)",
      "0.5 = 10 (1 live, 0 stale) / 20 (2 live, 0 stale)",
    ]
  })
}

test "a host whose errors fall silent keeps its other requests in an error rate" {
  with_server(() => {
    _ = post(admin(), [
      stale("http", "host=a code=500"),
      live("http", "host=a code=200", 1000.0),
      live("http", "host=b code=500", 5.0),
      live("http", "host=b code=200", 5.0),
    ])

    expect fractions(ask(side("http", "code=500"), divide_by: side("http")))
      == ["{5.0 / 1010.0} = 5 (1 live, 1 stale) / 1010 (3 live, 1 stale)"]
  })
}

test "a label that both sides select on doesn't tell sources apart" {
  with_server(() => {
    _ = post(admin(), [
      stale("mem", "host=a kind=used"),
      live("mem", "host=a kind=total", 10.0),
      live("mem", "host=b kind=used", 5.0),
      live("mem", "host=b kind=total", 10.0),
    ])

    used = side("mem", "kind=used")
    total = side("mem", "kind=total")
    expect fractions(ask(used, divide_by: total))
      == ["0.5 = 5 (1 live, 1 stale) / 10 (1 live, 1 stale)"]
  })
}

test "a label that one side selects on tells sources apart, even across metrics" {
  with_server(() => {
    _ = post(admin(), [
      stale("errors", "region=eu host=web1"),
      live("errors", "region=eu host=web2", 2.0),
      live("calls", "region=eu host=web1", 50.0),
      live("calls", "region=eu host=web2", 10.0),
      live("calls", "region=us host=web1", 30.0),
    ])

    expect fractions(ask(side("errors", "region=eu"), divide_by: side("calls")))
      == ["0.05 = 2 (1 live, 1 stale) / 40 (2 live, 1 stale)"]
  })
}

test "dividing one region by another pairs hosts of the same name" {
  with_server(() => {
    _ = post(admin(), [
      stale("req", "region=eu host=web1"),
      live("req", "region=eu host=web2", 10.0),
      live("req", "region=us host=web1", 30.0),
      live("req", "region=us host=web2", 10.0),
    ])

    europe = side("req", "region=eu")
    us = side("req", "region=us")
    expect fractions(ask(europe, divide_by: us))
      == ["1 = 10 (1 live, 1 stale) / 10 (1 live, 1 stale)"]
  })
}

test "series from different agents are paired only if both sides select on the agent" {
  with_server(() => {
    _ = post(admin(), [
      stale("used", "agent=x host=a"),
      live("used", "agent=x host=b", 5.0),
      live("total", "agent=y host=a", 10.0),
      live("total", "agent=y host=b", 10.0),
    ])

    used_of_x = side("used", "agent=x")
    total_of_y = side("total", "agent=y")
    expect fractions(ask(used_of_x, divide_by: total_of_y))
      == ["0.5 = 5 (1 live, 1 stale) / 10 (1 live, 1 stale)"]
    for used in [side("used"), used_of_x] {
      expect fractions(ask(used, divide_by: side("total")))
        == ["0.25 = 5 (1 live, 1 stale) / 20 (2 live, 0 stale)"]
    }
  })
}

test "a share's total is rounded just as a plain query's is" {
  with_server(() => {
    _ = post(admin(), [
      live("growth", "disk=0 host=b", 1e16),
      live("growth", "disk=0 host=c", -1e16),
      live("growth", "disk=1 host=b", 1.0),
      live("growth", "host=a", 1.0),
    ])

    expect values(ask(side("growth"))) == "2"
    expect fractions(ask(side("growth", "host=a"), divide_by: side("growth")))
      == ["0.5 = 1 (1 live, 0 stale) / 2 (4 live, 0 stale)"]
  })
}

// Host a is stale in `used`, which has a label that `total` doesn't.
fn with_two_hosts(scene: fn()) {
  with_server(() => {
    _ = post(admin(), [
      sample("used", "host=a disk=x", "00:00:00", 1.0),
      live("used", "host=b disk=x", 5.0),
      live("total", "host=a", 10.0),
      live("total", "host=b", 10.0),
    ])

    scene()
  })
}

const tomorrow = "2027-03-02T00:10:00Z"

fn post_total_with_disk(time: Str) {
  expect post(admin(), [sample("total", "host=c disk=x", time, 10.0)]).int_at("recorded") == 1
}

// Returns the ratio and its two sides for each minute.
fn used_of_total(from: Str, to: Str) -> List<Text> {
  reply = ask(side("used"), from, to, divide_by: side("total"))
  points = "groups.0.points"
  List.filled_by(reply.int_at("{points}.size"), step => fraction_at(reply, "{points}.{step}"))
}

const without_host_a = "0.5 = 5 (1 live, 1 stale) / 10 (1 live, 1 stale)"

test "a new host with another label doesn't change yesterday's ratio" {
  with_two_hosts(() => {
    expect used_of_total("00:10:00", "00:10:00") == [without_host_a]
    post_total_with_disk(tomorrow)
    expect used_of_total("00:10:00", "00:10:00") == [without_host_a]
    expect fractions(ask(side("total"), divide_by: side("used")))
      == ["2 = 10 (1 live, 1 stale) / 5 (1 live, 1 stale)"]

    // Its own group is listed all the same.
    expect fractions(ask(side("used"), divide_by: side("total"), by: ["host"]))[2]
      == "null = null (0 live, 0 stale) / null (0 live, 0 stale)"
  })
}

test "a series' labels count from its first sample, to the microsecond" {
  (first_sample, second_step) = each(
    ("00:11:00", "{5.0 / 30.0} = 5 (1 live, 1 stale) / 30 (3 live, 0 stale)"),
    ("00:11:00.000001", "{without_host_a}"),
  )

  with_two_hosts(() => {
    post_total_with_disk(first_sample)
    expect used_of_total("00:10:00", "00:11:00") == [without_host_a, second_step]
    expect used_of_total("00:10:00", "00:10:00") == [without_host_a]
    expect used_of_total("00:11:00", "00:11:00") == [second_step]
  })
}

test "a late sample makes its series' labels count from its own time, even once it's stale" {
  with_two_hosts(() => {
    post_total_with_disk(tomorrow)
    post_total_with_disk("00:00:00")
    expect used_of_total("00:10:00", "00:10:00")
      == ["0.25 = 5 (1 live, 1 stale) / 20 (2 live, 1 stale)"]
  })
}

test "a host with a stale disk and a live one stays in a ratio" {
  with_two_hosts(() => {
    _ = post(admin(), [live("used", "host=a disk=y", 2.0)])
    expect used_of_total("00:10:00", "00:10:00")
      == ["0.35 = 7 (2 live, 1 stale) / 20 (2 live, 0 stale)"]
  })
}

// Asks for this many steps, a second apart. Returns how many came back, or the refusal.
fn outcome_of(steps: Int, select: Str, divide_by: Str? = none) -> Text {
  last = steps - 1
  end = "{(last / 3600).zero_pad(2)}:{(last / 60 % 60).zero_pad(2)}:{(last % 60).zero_pad(2)}"
  reply = ask(select, "00:00:00", end, step_seconds: 1, divide_by)
  if reply.status() != 200 { return "{reply.status()} {reply.text_at("error")}" }
  "{reply.int_at("groups.0.points.size")} points"
}

test "a query can have 11,000 steps, and not one more" {
  with_server(() => {
    _ = post(admin(), [live("cpu", "", 1.0)])
    divide_by: Text? = each(none, some(side("cpu")))
    expect outcome_of(11_000, side("cpu"), divide_by) == "11000 points"
    expect outcome_of(11_001, side("cpu"), divide_by) == "400 too_many_steps"
  })
}

// Posts a rack with this many series of cpu, and returns the side that selects them.
fn rack_of(size: Int) -> Text {
  _ = post(admin(), List.filled_by(size, i => live("cpu", "rack={size} host={i}", 1.0)))
  side("cpu", "rack={size}")
}

// 53 series times 9,434 steps is 500,002. To make 500,001 would take 166,667 series.
test "a query can have 500,000 readings, counting only the series that it selects" {
  with_server(() => {
    (fifty, fifty_three) = (rack_of(50), rack_of(53))
    expect outcome_of(10_000, fifty) == "10000 points"
    expect outcome_of(10_001, fifty) == "400 too_many_readings"
    expect outcome_of(9434, fifty_three) == "400 too_many_readings"
  })
}

test "a ratio's two sides share the 500,000 readings" {
  with_server(() => {
    (three, forty_seven, fifty) = (rack_of(3), rack_of(47), rack_of(50))
    expect outcome_of(10_000, three, divide_by: forty_seven) == "10000 points"
    expect outcome_of(10_001, three, divide_by: forty_seven) == "400 too_many_readings"
    expect outcome_of(9434, three, divide_by: fifty) == "400 too_many_readings"
    expect outcome_of(9434, fifty, divide_by: three) == "400 too_many_readings"

    // A series that's on both sides counts twice.
    expect outcome_of(5001, fifty, divide_by: fifty) == "400 too_many_readings"
  })
}

// With so few of each, a batch often repeats a sample, contradicts one or meets a limit.
type Few = Int where 0 <= it <= 2
type Gauge = cpu | load
data Report { gauge: Gauge, host: Few, minute: Few, value: Few }
type Reports = List<Report> where it.size <= 8
type Action = send(Reports) | cap(Gauge, Few) | lose_power
type Actions = List<Action> where it.size <= 8

const model_quota = 4

data Ledger { kept: List<Report> = [], caps: Map<Gauge, Int> = Map() }

// Keeps the report, or returns the reason that README.md gives for refusing it.
fn Ledger.enter(edit self, report: Report) -> Text? {
  series = Set.of(@kept.map(it => (it.gauge, it.host)))
  if not series.has((report.gauge, report.host)) {
    cap = @caps.get(report.gauge) else 1000
    if series.count(((gauge, _)) => gauge == report.gauge) >= cap { return "cap_reached" }
    if series.size >= model_quota { return "store_full" }
  }

  if @kept.has(report) { return none }
  if @kept.any(it => Report { ..it, value: report.value } == report) { return "conflict" }
  @kept.push(report)
  none
}

fn Ledger.receipt(edit self, reports: [Report]) -> Text {
  var refused = List<Text>()
  for index, report in reports {
    if @enter(report) is some(reason) {
      refused.push(json.object().put("index", index).put("reason", reason).finish())
    }
  }

  "\{\"recorded\":{reports.size - refused.size},\"refused\":[{refused.join(",")}]}"
}

fn Report.clock(self) -> Text { "08:0{@minute}:00" }

fn Report.value_on_server(self) -> Text { values(ask(side(@gauge.name, "host={@host}"), @clock())) }

test "receipts agree with a plain list, and what they accept can be read" (actions: Actions) {
  with_server(["MAX_SERIES={model_quota}"], () => {
    var ledger = Ledger {}
    for action in actions {
      match action {
        :send(reports) => {
          batch =
            reports.map(it => sample(it.gauge.name, "host={it.host}", it.clock(), F64(it.value)))
          expected = ledger.receipt(reports)
          expect post(admin(), batch).body == expected
        }
        :cap(gauge, cap) => {
          ledger.caps[gauge] = cap
          expect set_cap(gauge.name, cap).status() == 200
        }
        :lose_power => {
          power_loss()
          start([])
        }
      }
    }

    for report in ledger.kept { expect report.value_on_server() == "{report.value}" }
  })
}

test "when several agents send different values for one time, the one that's accepted is kept" {
  with_server(() => {
    recorded = simulate(only: [], () => tasks.map_index(3, i => {
      post(admin(), [live("cpu", "", F64(i))]).int_at("recorded")
    }))

    expect recorded.sum() == 1
    expect values(ask(side("cpu"))).to_int() == recorded.find(1)
  })
}

test "a batch can have 5,000 samples, and a new metric takes 1,000 series" {
  with_server(() => {
    batch = List.filled_by(5001, i => live("cpu", "host={i}", 1.0))
    expect post(admin(), batch).status() == 400
    expect admin().get("/metrics/cpu").status() == 404

    reply = post(client_with("write"), batch[..5000])
    expect reply.int_at("recorded") == 1000
    expect reply.json_at("refused.0") == `{"index":1000,"reason":"cap_reached"}`
    expect admin().get("/metrics/cpu").body
      == `{"name":"cpu","series":1000,"max_series":1000,"stale_after_seconds":300}`
  })
}

test "a microsecond decides whether a sample is too new, or too old" {
  with_server(() => {
    _ = post(admin(), [
      sample("cpu", "host=a", "00:04:59.999999", 1.0),
      sample("cpu", "host=b", "00:05:00", 2.0),
      sample("cpu", "host=c", "00:10:00", 4.0),
      sample("cpu", "host=c", "00:10:00.000001", 8.0),
    ])

    power_loss()
    start([])
    expect points_with_counts(ask(side("cpu"))) == ["6 (2 live, 1 stale)"]
  })
}

test "on a disk that takes no writes, readers are served, and writes resume once it does" {
  with_server(() => {
    issued = issue("write")
    agent = bearer("agent", issued.text_at("token"))
    _ = post(agent, [live("cpu", "host=a", 1.0)])
    scenarios.set_disk_fault(:full)
    expect post(agent, [live("cpu", "host=b", 2.0)]).status() == 507
    expect values(ask(side("cpu"))) == "1"
    expect revoke(issued).status() == 507

    scenarios.set_disk_fault(:ok)
    scenarios.wait(5s)
    expect revoke(issued).status() == 204
    expect post(agent, [live("cpu", "host=b", 2.0)]).status() == 401
  })
}

const last_night = "2027-02-28T23:00:00Z"

fn post_busy_host() {
  post_history("cpu", "host=a", [("00:00:00", 90.0), ("00:03:00", 10.0), ("00:04:00", 50.0)])
}

test "a step shows its span's average and extremes, whatever comes a microsecond later" {
  with_server(() => {
    post_busy_host()
    if each(false, true) { post_history("cpu", "host=a", [("00:04:00.000001", 99.0)]) }
    for (within_step, whole, minutes) in [
      ("latest", "50", "90 90 10 50"),
      ("average", "70", "90 90 90 10"),
      ("max", "90", "90 90 90 50"),
      ("min", "10", "90 90 10 10"),
    ] {
      cpu = side("cpu", within_step: within_step)
      expect values(ask(cpu, "00:04:00", step_seconds: 240)) == whole
      expect values(ask(cpu, "00:01:00", "00:04:00")) == minutes
    }
  })
}

test "an average leaves out the time for which a series is stale or has yet to report" {
  with_server(() => {
    post_history("cpu", "", [("00:10:00", 80.0), ("00:58:20", 20.0)])
    reply = ask(side("cpu", within_step: "average"), "00:00:00", "03:00:00", step_seconds: 3600)
    expect points_with_counts(reply) == [
      "null (0 live, 0 stale)",
      "65 (1 live, 0 stale)",
      "20 (1 live, 0 stale)",
      "null (0 live, 1 stale)",
    ]
  })
}

test "a microsecond decides which spans a sample is live in" {
  seven = "7 (1 live, 0 stale)"
  (clock, expected) = each(
    ("00:05:00", [seven, seven, "null (0 live, 1 stale)"]),
    ("00:05:00.000001", ["null (0 live, 0 stale)", seven, seven]),
  )

  with_server(() => {
    post_history("cpu", "", [(clock, 7.0)])
    reply = ask(side("cpu", within_step: "average"), "00:05:00", "00:15:00", step_seconds: 300)
    expect points_with_counts(reply).join("; ") == expected.join("; ")
  })
}

test "a value is carried into a span unless it's replaced by the span's start" {
  (replaced_at, peak) = each(("00:01:00", "10"), ("00:01:00.000001", "90"))
  with_server(() => {
    post_history("cpu", "", [("00:00:00", 90.0), (replaced_at, 10.0)])
    expect values(ask(side("cpu", within_step: "max"), "00:02:00")) == peak
  })
}

test "an increase adds up a counter's rises, across restarts and silences" {
  with_server(() => {
    var history: List<(Str, F64)> = [
      ("00:00:30", 100.0),
      ("00:01:00", 130.0),
      ("00:01:30", 160.0),
      ("00:02:00", 5.0),
      ("00:02:30", 25.0),
      ("00:20:00", 125.0),
      ("00:21:00", -3.0),
    ]

    if each(false, true) { history.reverse() }
    post_history("requests", "", history)
    counted = side("requests", within_step: "increase")
    expect values(ask(counted, "00:01:00", "00:04:00")) == "30 35 20 0"
    expect points_with_counts(ask(counted, "00:19:00", "00:21:00"))
      == ["null (0 live, 1 stale)", "100 (1 live, 0 stale)", "0 (1 live, 0 stale)"]
    expect values(ask(counted, "01:00:00", step_seconds: 3600)) == "185"
  })
}

test "each series is worked out before its group's largest, smallest or sum" {
  with_server(() => {
    post_busy_host()
    post_history("cpu", "host=b", [("00:00:00", 20.0), ("00:03:30", 95.0)])
    post_history("cpu", "host=c", [(last_night, 1.0)])
    cases: List<(Text, Int)> = [
      (side("cpu", aggregate: "max", within_step: "max"), 95),
      (side("cpu", aggregate: "min", within_step: "max"), 90),
      (side("cpu", aggregate: "sum", within_step: "max"), 185),
      (side("cpu", aggregate: "min", within_step: "min"), 10),
      (side("cpu", aggregate: "min"), 50),
    ]

    for (select, value) in cases {
      expect points_with_counts(ask(select, "00:04:00", step_seconds: 240))
        == ["{value} (2 live, 1 stale)"]
    }
  })
}

test "a ratio pairs its sources by what each side's own within_step shows" {
  (errors_within, expected) = each(
    ("increase", "0.03 = 6 (1 live, 1 stale) / 200 (1 live, 1 stale)"),
    ("latest", "null = null (0 live, 2 stale) / null (0 live, 2 stale)"),
  )

  with_server(() => {
    post_history("errors", "host=a", [("00:00:00", 0.0), ("00:30:00", 6.0)])
    post_history("requests", "host=a", [("00:00:00", 0.0), ("01:00:00", 200.0)])
    post_history("errors", "host=b", [(last_night, 2.0)])
    post_history("requests", "host=b", [("00:00:00", 0.0), ("01:00:00", 500.0)])
    errors = side("errors", within_step: errors_within)
    requests = side("requests", within_step: "increase")
    reply = ask(errors, "01:00:00", step_seconds: 3600, divide_by: requests)
    expect fractions(reply)[0] == expected
  })
}

test "rounding doesn't take an average outside its series' values" {
  with_server(() => {
    post_history("cpu", "", [("00:00:00", 0.1), ("00:00:01", 0.1)])
    expect values(ask(side("cpu", within_step: "average"), "00:00:03", step_seconds: 3)) == "0.1"
  })
}

test "any other word for within_step or aggregate is refused, on either side" {
  with_server(() => {
    post_busy_host()
    for wrong in [
      side("cpu", within_step: "peak"),
      side("cpu", within_step: "sum"),
      side("cpu", aggregate: "increase", within_step: "max"),
      side("cpu", within_step: "max").replace(`"max"`, "null"),
    ] {
      expect ask(wrong, "00:00:03", step_seconds: 3).status() == 400
      expect ask(side("cpu"), "00:00:03", divide_by: wrong).status() == 400
    }
  })
}

test "the longest span can end at the earliest or the latest time that can be written" {
  time = each("0000-01-01T00:00:00Z", "9999-12-31T23:59:59.999999Z")
  with_server(() => {
    _ = post(admin(), [sample("cpu", "", time, 7.0)])
    expect values(ask(side("cpu", within_step: "average"), time, step_seconds: 366 * 86_400)) == "7"
  })
}

fn post_errors_for_one_of_two_hosts() {
  post_history("errors", "host=a", [("00:00:00", 0.0), ("00:01:00", 6.0)])
  post_history("requests", "host=a", [("00:00:00", 0.0), ("00:01:00", 200.0)])
  post_history("requests", "host=b", [("00:00:00", 0.0), ("00:01:00", 400.0)])
}

fn error_rates(errors: Str, by: List<Text>, time: Str = "00:01:00") -> List<Text> {
  fractions(ask(errors, time, divide_by: side("requests", within_step: "increase"), by: by))
}

test "a host that has never had an error has a rate of zero, if the query says so" {
  with_server(() => {
    post_errors_for_one_of_two_hosts()
    host_a = "0.03 = 6 (1 live, 0 stale) / 200 (1 live, 0 stale)"
    expect error_rates(side("errors", within_step: "increase", if_no_data: "0"), ["host"])
      == [host_a, "0 = 0 (0 live, 0 stale) / 400 (1 live, 0 stale)"]
    expect error_rates(side("errors", within_step: "increase"), ["host"])
      == [host_a, "null = null (0 live, 0 stale) / 400 (1 live, 0 stale)"]
  })
}

test "if_no_data isn't averaged in with a group's series" {
  with_server(() => {
    post_errors_for_one_of_two_hosts()
    errors = side("errors", aggregate: "average", within_step: "increase", if_no_data: "100")
    expect error_rates(errors, []) == ["0.01 = 6 (1 live, 0 stale) / 600 (2 live, 0 stale)"]
  })
}

test "each side of a ratio uses only its own if_no_data, and divides as usual" {
  (for_used, for_quota, host_b): (Str?, Str?, Str) = each(
    (none, "80", "0.25 = 20 (1 live, 0 stale) / 80 (0 live, 0 stale)"),
    (none, "0", "null = 20 (1 live, 0 stale) / 0 (0 live, 0 stale)"),
    ("80", none, "null = 20 (1 live, 0 stale) / null (0 live, 0 stale)"),
  )

  with_server(() => {
    post_history("used", "host=a", [("00:00:00", 30.0)])
    post_history("used", "host=b", [("00:00:00", 20.0)])
    post_history("quota", "host=a", [("00:00:00", 60.0)])
    (used, quota) = (side("used", if_no_data: for_used), side("quota", if_no_data: for_quota))
    expect fractions(ask(used, "00:00:00", divide_by: quota, by: ["host"]))
      == ["0.5 = 30 (1 live, 0 stale) / 60 (1 live, 0 stale)", host_b]
  })
}

test "a plain query shows if_no_data until a group's first sample" {
  (within_step, shown) =
    each(("latest", 7), ("average", 7), ("max", 7), ("min", 7), ("increase", 0))
  with_server(() => {
    post_history("cpu", "", [("00:02:00", 7.0)])
    for aggregate in ["sum", "average", "max", "min"] {
      select = side("cpu", aggregate: aggregate, within_step: within_step, if_no_data: "-1")
      expect points_with_counts(ask(select, "00:00:00", "00:03:00")) == [
        "-1 (0 live, 0 stale)",
        "-1 (0 live, 0 stale)",
        "{shown} (1 live, 0 stale)",
        "{shown} (1 live, 0 stale)",
      ]
    }
  })
}

test "if_no_data doesn't stand in for a host that has gone stale" {
  within_step = each("latest", "average", "max", "min", "increase")
  with_server(() => {
    post_errors_for_one_of_two_hosts()
    post_history("requests", "host=a", [("00:10:00", 900.0)])
    errors = side("errors", within_step: within_step, if_no_data: "0")
    expect points_with_counts(ask(errors)) == ["null (0 live, 1 stale)"]
    expect error_rates(errors, ["host"], usual_step) == [
      "null = null (0 live, 1 stale) / null (0 live, 1 stale)",
      "null = 0 (0 live, 0 stale) / null (0 live, 1 stale)",
    ]
  })
}

test "if_no_data doesn't bring back a source that's stale on the other side" {
  with_server(() => {
    _ = post(admin(), [live("used", "host=a", 30.0), stale("quota", "host=a")])
    (used, quota) = (side("used", if_no_data: "1"), side("quota", if_no_data: "80"))
    dropped = "null = null (0 live, 1 stale) / null (0 live, 1 stale)"
    expect fractions(ask(used, divide_by: quota)) == [dropped]
    expect fractions(ask(quota, divide_by: used)) == [dropped]
  })
}

test "if_no_data makes no group, and no metric" {
  with_server(() => {
    post_errors_for_one_of_two_hosts()
    expect ask(side("errors", "host=b", if_no_data: "0"), "00:01:00").body == `{"groups":[]}`
    misspelled = side("erors", if_no_data: "0")
    expect ask(misspelled, "00:01:00").status() == 404
  })
}

test "if_no_data has to be a number within a sample's range, on either side" {
  with_server(() => {
    post_busy_host()
    for (number, status) in [
      (`"0"`, 400),
      ("null", 400),
      ("false", 400),
      ("[0]", 400),
      (`"NaN"`, 400),
      ("1e101", 400),
      ("-1e101", 400),
      ("1e999", 400),
      ("-1e100", 200),
      ("1e100", 200),
    ] {
      given = side("cpu", within_step: "latest", if_no_data: number)
      expect ask(given, "00:00:03", step_seconds: 3).status() == status
      expect ask(side("cpu"), "00:00:03", divide_by: given).status() == status
    }
  })
}

test "a divide_by of null is a plain query" {
  with_server(() => {
    post_busy_host()
    expect values(ask(side("cpu"), "00:00:03", divide_by: "null")) == "90"
  })
}

test "two different batches with the same idempotency key are both recorded" {
  key = each("same", "a key, with \"odd\" characters: é", "k".repeat(5000))
  with_server(() => {
    agent = with_key(client_with("write"), key)
    expect post(agent, [live("cpu", "host=a", 1.0)]).body == `{"recorded":1,"refused":[]}`
    expect post(agent, [live("cpu", "host=b", 2.0)]).body == `{"recorded":1,"refused":[]}`
    expect values(ask(side("cpu"))) == "3"
  })
}

test "a refused batch is recorded when it's sent with the same key after the cap is raised" {
  with_server(() => {
    agent = with_key(client_with("write"), "same")
    batch = [live("cpu", "host=a", 1.0)]
    _ = set_cap("cpu", 0)
    expect post(agent, batch).text_at("refused.0.reason") == "cap_reached"
    _ = set_cap("cpu", 1)
    expect post(agent, batch).body == `{"recorded":1,"refused":[]}`
  })
}

type Slip = Text where it.size <= 12

test "an invalid sample takes no place under a cap, and costs no other sample its own" {
  with_server(() => {
    _ = set_cap("cpu", 2)
    _ = post(admin(), [sample("cpu", "host=a", "00:00:00", 10.0)])
    batch = [
      sample("cpu", "host=b region=", "00:00:15", 1.0),
      sample("cpu", "host=a", "00:00:15", 20.0),
      sample("cpu", "host=c", "00:00:15", 1.0).replace(`"value":1`, `"value":null`),
      sample("cpu", "host=d", "00:00:15", 60.0),
      sample("cpu", "host=e", "00:00:15", 1.0),
    ]

    reply = post(admin(), batch)
    expect outline(reply) == "2 recorded, 0 invalid, 2 invalid, 4 cap_reached"
    expect reply.text_at("refused.0.message").contains("region")
    expect reply.text_at("refused.1.message").contains("value")
    expect points_with_counts(ask(side("cpu"), "00:00:15")) == ["80 (2 live, 0 stale)"]
    expect post(admin(), batch).body == reply.body
  })
}

test "each invalid sample is told its fault, and creates no metric" {
  good = sample("disk", "host=a", "00:00:00", 1.0)
  seventeen = List.filled_by(17, i => "label{i}=a").join(" ")
  faulty: List<(Text, Text)> = [
    (good.replace(dated("00:00:00"), "yesterday"), "time"),
    (sample("disk", "host=a", "00:00:00", 1e101), "value"),
    (good.replace(`"value":1,`, ""), "value"),
    (sample("disk", "host={"a".repeat(201)}", "00:00:00", 1.0), "labels.host"),
    (good.replace(`"a"`, "3"), "labels.host"),
    (sample("disk", seventeen, "00:00:00", 1.0), "labels"),
    (good.replace(`"value"`, `"unit":"GB","value"`), "unit"),
    (sample("disk%", "host=a", "00:00:00", 1.0), "metric"),
    ("3", "object"),
  ]

  with_server(() => {
    reply = post(admin(), faulty.map(it => it.0))
    expect outline(reply) == "0 recorded" + List.filled_by(9, i => ", {i} invalid").join("")
    for i, (_, word) in faulty { expect reply.text_at("refused.{i}.message").contains(word) }
    expect admin().get("/metrics").int_at("items.size") == 0
  })
}

test "a batch that's wrong outside its samples saves nothing" {
  good = live("cpu", "", 1.0)
  with_server(() => {
    for body in [
      "\{\"samples\":[{good},{good.first_bytes(20)}",
      "\{\"samples\":[{good},nul]}",
      "\{\"samples\":[{good}],\"agent\":1}",
      "\{\"samples\":{good}}",
      "[{good}]",
      `{"samples":null}`,
      `{"samples":"[]"}`,
      `{}`,
    ] {
      expect admin().post("/samples", body).status() == 400
    }

    expect admin().get("/metrics").int_at("items.size") == 0
  })
}

test "invalid samples count toward a batch's 5,000" {
  with_server(() => {
    good = List.filled_by(5000, i => sample("cpu", "", "00:00:00.{i.zero_pad(4)}", 1.0))
    expect post(admin(), good + ["3"]).status() == 400
    expect admin().get("/metrics").int_at("items.size") == 0
    expect outline(post(admin(), good[1..] + ["3"])) == "4999 recorded, 4999 invalid"
  })
}

// A way to spoil a sample, by giving a field this JSON, or leaving it out.
table Flaw          | field: Str      | written: Str? {
  no_metric         | "metric"        | none
  odd_metric        | "metric"        | `"9 lives"`
  no_time           | "time"          | none
  numeric_time      | "time"          | "1800000000"
  impossible_time   | "time"          | `"2027-02-30T00:00:00Z"`
  no_value          | "value"         | none
  null_value        | "value"         | "null"
  quoted_value      | "value"         | `"1"`
  infinite_value    | "value"         | `"Infinity"`
  huge_value        | "value"         | "1e999"
  nested_value      | "value"         | `[{"a":["]}"]}]`
  null_labels       | "labels"        | "null"
  listed_labels     | "labels"        | `["host"]`
  empty_label       | "labels.region" | `""`
  numeric_label     | "labels.rack"   | "3"
  half_a_character  | "labels.zone"   | `"\ud83d"`
  control_character | "labels.tier"   | `"\u0000"`
  odd_label_name    | "labels.a b"    | `"c"`
  extra_field       | "unit"          | `"GB"`
}

type Flaws = List<Flaw> where it.size <= 3
type Posting = sound(Report) | flawed(Report, Flaw, Flaws) | number(Int) | text(Slip)
type Postings = List<Posting> where it.size <= 8

fn object_of(fields: Map<Text, Text>) -> Text {
  "\{{fields.map((name, value) => "{json.quote(name)}:{value}").join(",")}}"
}

fn Report.written_with(self, flaws: [Flaw]) -> Text {
  var fields = Map<Text, Text>(), pairs = Map<Text, Text>()
  fields["metric"] = json.quote(@gauge.name)
  fields["time"] = json.quote(dated(@clock()))
  fields["value"] = "{@value}"
  pairs["host"] = "\"{@host}\""
  for flaw in flaws {
    match (flaw.field.strip_prefix("labels."), flaw.written) {
      (some(name), some(written)) => pairs[name] = written
      (none, some(written)) => fields[flaw.field] = written
      (_, none) => _ = fields.swap_remove(flaw.field)
    }
  }

  if not fields.has("labels") { fields["labels"] = object_of(pairs) }
  object_of(fields)
}

fn Posting.written(self) -> Text {
  match self {
    :sound(report) => report.written_with([])
    :flawed(report, first, others) => report.written_with([first] + others)
    :number(number) => "{number}"
    :text(text) => json.quote(text)
  }
}

fn Posting.fields_at_fault(self) -> List<Text> {
  :flawed(_, first, others) = self else return []
  fields: List<Text> = ([first] + others).map(flaw => "{flaw.field}")

  // If `labels` isn't an object, there are no labels in it to be at fault.
  fields.filter(field => not (field.starts_with("labels.") and fields.has("labels")))
}

test "sound samples fare as if a batch's other entries weren't there" (postings: Postings) {
  with_server(["MAX_SERIES={model_quota}"], () => {
    var ledger = Ledger { caps: Map.of_pairs([(Gauge.cpu, 2)]) }
    _ = set_cap("cpu", 2)
    reply = post(admin(), postings.map(it => it.written()))
    expect reply.status() == 200

    var refusals = 0
    for index, posting in postings {
      due: Text? = if posting is :sound(report) { ledger.enter(report) } else { "invalid" }
      reason = due else continue
      expect reply.int_at("refused.{refusals}.index") == index
      expect reply.text_at("refused.{refusals}.reason") == reason
      for field in posting.fields_at_fault() {
        expect reply.text_at("refused.{refusals}.message").contains(field)
      }

      refusals += 1
    }

    expect reply.int_at("refused.size") == refusals
    expect reply.int_at("recorded") == postings.size - refusals
    for report in ledger.kept { expect report.value_on_server() == "{report.value}" }

    metrics = admin().get("/metrics")
    expect metrics.int_at("items.size")
      == if ledger.kept.any(it => it.gauge is :load) { 2 } else { 1 }
    expect List
        .filled_by(metrics.int_at("items.size"), i => metrics.int_at("items.{i}.series"))
        .sum()
      == Set.of(ledger.kept.map(it => (it.gauge, it.host))).size
  })
}
