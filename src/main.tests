// These tests run the real server on a simulated network, disk and clock.
import server/scenarios { power_loss, start }
import ./scenes/helpers/asking { ask, fraction_at, fractions, points_with_counts, side, values }
import ./scenes/helpers/clients { admin, client_with, with_server }
import ./scenes/helpers/posting { live, post, post_history, sample, stale, usual_step }

with scenarios

test "series that report at different times are lined up before they're combined" {
  with_server(() => {
    _ = post(admin(), [
      sample("cpu", "host=b", "08:01:40", 20.0),
      sample("cpu", "host=a", "08:00:10", 1.0),
      sample("cpu", "host=a", "08:01:10", 2.0),
      sample("cpu", "host=a", "08:02:00", 3.0),
      sample("cpu", "host=b", "08:00:40", 10.0),
      sample("cpu", "host=b", "08:02:01", 30.0),
    ])

    reader = client_with("read")
    expect values(ask(side("cpu"), "08:00:00", "08:03:59", reader: reader)) == "null 11 23 33"
    expect ask(side("cpu"), "08:00:00", "08:03:00", reader: client_with("write")).status() == 403
  })
}

test "a stale series drops out of an average, and a stale group has no value" {
  with_server(() => {
    _ = post(admin(), [
      sample("cpu", "host=a", "08:00:00", 10.0),
      sample("cpu", "host=b", "08:02:00", 30.0),
    ])

    reply = ask(side("cpu", aggregate: "average"), "08:05:00", "08:08:00")
    expect values(reply) == "20 30 30 null"
    expect reply.json_at("groups.0.points.1")
      == `{"time":"2027-03-01T08:06:00.000Z","value":30,"live":1,"stale":1}`
  })
}

test "series are selected and grouped by label" {
  with_server(() => {
    _ = post(admin(), [
      sample("cpu", "host=a region=us tier=web", "08:00:00", 1.0),
      sample("cpu", "host=b region=eu tier=web", "08:00:00", 2.0),
      sample("cpu", "tier=web region=eu host=c", "08:00:00", 4.0),
      sample("cpu", "host=d region=eu tier=db", "08:00:00", 8.0),
      sample("cpu", "host=e tier=web", "08:00:00", 16.0),
    ])

    reply = ask(side("cpu", "tier=web"), "08:00:00", by: ["region"])
    shown = List.filled_by(reply.int_at("groups.size"), i => {
      "{reply.json_at("groups.{i}.labels")} {values(reply, i)}"
    })

    expect shown == [`{"region":"eu"} 6`, `{"region":"us"} 1`, `{} 16`]
  })
}

test "a query that can't be answered says why" {
  with_server(() => {
    expect ask(side("cpu"), "08:00:00", "08:01:00").text_at("error") == "unknown_metric"
    _ = post(admin(), List.filled_by(350, i => sample("cpu", "host={i}", "08:00:00", 1.0)))
    expect ask(side("cpu"), "08:01:00", "08:00:00").text_at("error") == "bad_range"
    expect ask(side("cpu"), "00:00:00", "23:59:00").text_at("error") == "too_many_readings"
    ages = ask(side("cpu"), "0000-01-01T00:00:00Z", "9999-12-31T23:59:59Z", step_seconds: 1)
    expect ages.text_at("error") == "too_many_steps"
  })
}

test "each group's sum is divided by another, and a group that lacks a side has no value" {
  with_server(() => {
    _ = post(admin(), [
      sample("used", "host=a region=eu", "08:00:10", 1.0),
      sample("used", "host=b region=eu", "08:00:20", 5.0),
      sample("total", "host=a region=eu", "08:00:30", 2.0),
      sample("total", "host=b region=eu", "08:00:40", 6.0),
      sample("total", "host=c region=us", "08:00:50", 4.0),
    ])

    reply = ask(side("used"), "08:00:00", "08:01:00", divide_by: side("total"), by: ["region"])
    expect values(reply, 0) == "null 0.75" and values(reply, 1) == "null null"
    expect reply.json_at("groups.1.points.1.numerator") == `{"value":null,"live":0,"stale":0}`
    expect reply.json_at("groups.1.points.1.denominator") == `{"value":4,"live":1,"stale":0}`
  })
}

test "a host that goes stale on one side of a ratio isn't counted as zero" {
  with_server(() => {
    _ = post(admin(), [
      sample("memory", "host=a kind=used by=cache", "08:05:00", 1.0),
      sample("memory", "host=a kind=total", "08:05:00", 2.0),
      sample("memory", "host=b kind=used by=cache", "08:00:00", 5.0),
      sample("memory", "host=b kind=total", "08:05:00", 6.0),
    ])

    used = side("memory", "kind=used")
    total = side("memory", "kind=total")
    expect values(ask(used, "08:05:00", "08:06:00", divide_by: total)) == "0.75 0.5"
    expect values(ask(total, "08:06:00", divide_by: used)) == "2"
  })
}

test "a region's stale host doesn't take another region's host of that name out of a share" {
  with_server(() => {
    _ = post(admin(), [
      stale("req", "region=eu host=web1"),
      live("req", "region=eu host=web2", 10.0),
      live("req", "region=us host=web1", 30.0),
      live("req", "region=us host=web2", 10.0),
    ])

    europe = side("req", "region=eu")
    all = side("req")
    expect fractions(ask(europe, divide_by: all))
      == ["0.2 = 10 (1 live, 1 stale) / 50 (3 live, 1 stale)"]
    expect fractions(ask(all, divide_by: europe))
      == ["5 = 50 (3 live, 1 stale) / 10 (1 live, 1 stale)"]
    expect fractions(ask(europe, divide_by: all, by: ["host"])) == [
      "null = null (0 live, 1 stale) / 30 (1 live, 1 stale)",
      "0.5 = 10 (1 live, 0 stale) / 20 (2 live, 0 stale)",
    ]
  })
}

test "a host whose errors fall silent keeps its other requests in an error rate" {
  with_server(() => {
    _ = post(admin(), [
      stale("http", "host=a code=500"),
      live("http", "host=a code=200", 1000.0),
      live("http", "host=b code=500", 5.0),
      live("http", "host=b code=200", 5.0),
    ])

    expect fractions(ask(side("http", "code=500"), divide_by: side("http")))
      == ["{5.0 / 1010.0} = 5 (1 live, 1 stale) / 1010 (3 live, 1 stale)"]
  })
}

test "a label that both sides select on doesn't tell sources apart" {
  with_server(() => {
    _ = post(admin(), [
      stale("mem", "host=a kind=used"),
      live("mem", "host=a kind=total", 10.0),
      live("mem", "host=b kind=used", 5.0),
      live("mem", "host=b kind=total", 10.0),
    ])

    used = side("mem", "kind=used")
    total = side("mem", "kind=total")
    expect fractions(ask(used, divide_by: total))
      == ["0.5 = 5 (1 live, 1 stale) / 10 (1 live, 1 stale)"]
  })
}

test "a label that one side selects on tells sources apart, even across metrics" {
  with_server(() => {
    _ = post(admin(), [
      stale("errors", "region=eu host=web1"),
      live("errors", "region=eu host=web2", 2.0),
      live("calls", "region=eu host=web1", 50.0),
      live("calls", "region=eu host=web2", 10.0),
      live("calls", "region=us host=web1", 30.0),
    ])

    expect fractions(ask(side("errors", "region=eu"), divide_by: side("calls")))
      == ["0.05 = 2 (1 live, 1 stale) / 40 (2 live, 1 stale)"]
  })
}

test "dividing one region by another pairs hosts of the same name" {
  with_server(() => {
    _ = post(admin(), [
      stale("req", "region=eu host=web1"),
      live("req", "region=eu host=web2", 10.0),
      live("req", "region=us host=web1", 30.0),
      live("req", "region=us host=web2", 10.0),
    ])

    europe = side("req", "region=eu")
    us = side("req", "region=us")
    expect fractions(ask(europe, divide_by: us))
      == ["1 = 10 (1 live, 1 stale) / 10 (1 live, 1 stale)"]
  })
}

test "series from different agents are paired only if both sides select on the agent" {
  with_server(() => {
    _ = post(admin(), [
      stale("used", "agent=x host=a"),
      live("used", "agent=x host=b", 5.0),
      live("total", "agent=y host=a", 10.0),
      live("total", "agent=y host=b", 10.0),
    ])

    used_of_x = side("used", "agent=x")
    total_of_y = side("total", "agent=y")
    expect fractions(ask(used_of_x, divide_by: total_of_y))
      == ["0.5 = 5 (1 live, 1 stale) / 10 (1 live, 1 stale)"]
    for used in [side("used"), used_of_x] {
      expect fractions(ask(used, divide_by: side("total")))
        == ["0.25 = 5 (1 live, 1 stale) / 20 (2 live, 0 stale)"]
    }
  })
}

test "a share's total is rounded just as a plain query's is" {
  with_server(() => {
    _ = post(admin(), [
      live("growth", "disk=0 host=b", 1e16),
      live("growth", "disk=0 host=c", -1e16),
      live("growth", "disk=1 host=b", 1.0),
      live("growth", "host=a", 1.0),
    ])

    expect values(ask(side("growth"))) == "2"
    expect fractions(ask(side("growth", "host=a"), divide_by: side("growth")))
      == ["0.5 = 1 (1 live, 0 stale) / 2 (4 live, 0 stale)"]
  })
}

// Host a is stale in `used`, which has a label that `total` doesn't.
fn with_two_hosts(scene: fn()) {
  with_server(() => {
    _ = post(admin(), [
      sample("used", "host=a disk=x", "00:00:00", 1.0),
      live("used", "host=b disk=x", 5.0),
      live("total", "host=a", 10.0),
      live("total", "host=b", 10.0),
    ])

    scene()
  })
}

const tomorrow = "2027-03-02T00:10:00Z"

fn post_total_with_disk(time: Str) {
  expect post(admin(), [sample("total", "host=c disk=x", time, 10.0)]).int_at("recorded") == 1
}

// Returns the ratio and its two sides for each minute.
fn used_of_total(from: Str, to: Str) -> List<Text> {
  reply = ask(side("used"), from, to, divide_by: side("total"))
  points = "groups.0.points"
  List.filled_by(reply.int_at("{points}.size"), step => fraction_at(reply, "{points}.{step}"))
}

const without_host_a = "0.5 = 5 (1 live, 1 stale) / 10 (1 live, 1 stale)"

test "a new host with another label doesn't change yesterday's ratio" {
  with_two_hosts(() => {
    expect used_of_total("00:10:00", "00:10:00") == [without_host_a]
    post_total_with_disk(tomorrow)
    expect used_of_total("00:10:00", "00:10:00") == [without_host_a]
    expect fractions(ask(side("total"), divide_by: side("used")))
      == ["2 = 10 (1 live, 1 stale) / 5 (1 live, 1 stale)"]

    // Its own group is listed all the same.
    expect fractions(ask(side("used"), divide_by: side("total"), by: ["host"]))[2]
      == "null = null (0 live, 0 stale) / null (0 live, 0 stale)"
  })
}

test "a series' labels count from its first sample, to the microsecond" {
  (first_sample, second_step) = each(
    ("00:11:00", "{5.0 / 30.0} = 5 (1 live, 1 stale) / 30 (3 live, 0 stale)"),
    ("00:11:00.000001", "{without_host_a}"),
  )

  with_two_hosts(() => {
    post_total_with_disk(first_sample)
    expect used_of_total("00:10:00", "00:11:00") == [without_host_a, second_step]
    expect used_of_total("00:10:00", "00:10:00") == [without_host_a]
    expect used_of_total("00:11:00", "00:11:00") == [second_step]
  })
}

test "a late sample makes its series' labels count from its own time, even once it's stale" {
  with_two_hosts(() => {
    post_total_with_disk(tomorrow)
    post_total_with_disk("00:00:00")
    expect used_of_total("00:10:00", "00:10:00")
      == ["0.25 = 5 (1 live, 1 stale) / 20 (2 live, 1 stale)"]
  })
}

test "a host with a stale disk and a live one stays in a ratio" {
  with_two_hosts(() => {
    _ = post(admin(), [live("used", "host=a disk=y", 2.0)])
    expect used_of_total("00:10:00", "00:10:00")
      == ["0.35 = 7 (2 live, 1 stale) / 20 (2 live, 0 stale)"]
  })
}

// Asks for this many steps, a second apart. Returns how many came back, or the refusal.
fn outcome_of(steps: Int, select: Str, divide_by: Str? = none) -> Text {
  last = steps - 1
  end = "{(last / 3600).zero_pad(2)}:{(last / 60 % 60).zero_pad(2)}:{(last % 60).zero_pad(2)}"
  reply = ask(select, "00:00:00", end, step_seconds: 1, divide_by)
  if reply.status() != 200 { return "{reply.status()} {reply.text_at("error")}" }
  "{reply.int_at("groups.0.points.size")} points"
}

test "a query can have 11,000 steps, and not one more" {
  with_server(() => {
    _ = post(admin(), [live("cpu", "", 1.0)])
    divide_by: Text? = each(none, some(side("cpu")))
    expect outcome_of(11_000, side("cpu"), divide_by) == "11000 points"
    expect outcome_of(11_001, side("cpu"), divide_by) == "400 too_many_steps"
  })
}

// Posts a rack with this many series of cpu, and returns the side that selects them.
fn rack_of(size: Int) -> Text {
  _ = post(admin(), List.filled_by(size, i => live("cpu", "rack={size} host={i}", 1.0)))
  side("cpu", "rack={size}")
}

// 53 series times 9,434 steps is 500,002. To make 500,001 would take 166,667 series.
test "a query can have 500,000 readings, counting only the series that it selects" {
  with_server(() => {
    (fifty, fifty_three) = (rack_of(50), rack_of(53))
    expect outcome_of(10_000, fifty) == "10000 points"
    expect outcome_of(10_001, fifty) == "400 too_many_readings"
    expect outcome_of(9434, fifty_three) == "400 too_many_readings"
  })
}

test "a ratio's two sides share the 500,000 readings" {
  with_server(() => {
    (three, forty_seven, fifty) = (rack_of(3), rack_of(47), rack_of(50))
    expect outcome_of(10_000, three, divide_by: forty_seven) == "10000 points"
    expect outcome_of(10_001, three, divide_by: forty_seven) == "400 too_many_readings"
    expect outcome_of(9434, three, divide_by: fifty) == "400 too_many_readings"
    expect outcome_of(9434, fifty, divide_by: three) == "400 too_many_readings"

    // A series that's on both sides counts twice.
    expect outcome_of(5001, fifty, divide_by: fifty) == "400 too_many_readings"
  })
}

test "a microsecond decides whether a sample is too new, or too old" {
  with_server(() => {
    _ = post(admin(), [
      sample("cpu", "host=a", "00:04:59.999999", 1.0),
      sample("cpu", "host=b", "00:05:00", 2.0),
      sample("cpu", "host=c", "00:10:00", 4.0),
      sample("cpu", "host=c", "00:10:00.000001", 8.0),
    ])

    power_loss()
    start([])
    expect points_with_counts(ask(side("cpu"))) == ["6 (2 live, 1 stale)"]
  })
}

const last_night = "2027-02-28T23:00:00Z"

fn post_busy_host() {
  post_history("cpu", "host=a", [("00:00:00", 90.0), ("00:03:00", 10.0), ("00:04:00", 50.0)])
}

test "a step shows its span's average and extremes, whatever comes a microsecond later" {
  with_server(() => {
    post_busy_host()
    if each(false, true) { post_history("cpu", "host=a", [("00:04:00.000001", 99.0)]) }
    for (within_step, whole, minutes) in [
      ("latest", "50", "90 90 10 50"),
      ("average", "70", "90 90 90 10"),
      ("max", "90", "90 90 90 50"),
      ("min", "10", "90 90 10 10"),
    ] {
      cpu = side("cpu", within_step: within_step)
      expect values(ask(cpu, "00:04:00", step_seconds: 240)) == whole
      expect values(ask(cpu, "00:01:00", "00:04:00")) == minutes
    }
  })
}

test "an average leaves out the time for which a series is stale or has yet to report" {
  with_server(() => {
    post_history("cpu", "", [("00:10:00", 80.0), ("00:58:20", 20.0)])
    reply = ask(side("cpu", within_step: "average"), "00:00:00", "03:00:00", step_seconds: 3600)
    expect points_with_counts(reply) == [
      "null (0 live, 0 stale)",
      "65 (1 live, 0 stale)",
      "20 (1 live, 0 stale)",
      "null (0 live, 1 stale)",
    ]
  })
}

test "a microsecond decides which spans a sample is live in" {
  seven = "7 (1 live, 0 stale)"
  (clock, expected) = each(
    ("00:05:00", [seven, seven, "null (0 live, 1 stale)"]),
    ("00:05:00.000001", ["null (0 live, 0 stale)", seven, seven]),
  )

  with_server(() => {
    post_history("cpu", "", [(clock, 7.0)])
    reply = ask(side("cpu", within_step: "average"), "00:05:00", "00:15:00", step_seconds: 300)
    expect points_with_counts(reply).join("; ") == expected.join("; ")
  })
}

test "a value is carried into a span unless it's replaced by the span's start" {
  (replaced_at, peak) = each(("00:01:00", "10"), ("00:01:00.000001", "90"))
  with_server(() => {
    post_history("cpu", "", [("00:00:00", 90.0), (replaced_at, 10.0)])
    expect values(ask(side("cpu", within_step: "max"), "00:02:00")) == peak
  })
}

test "an increase adds up a counter's rises, across restarts and silences" {
  with_server(() => {
    var history: List<(Str, F64)> = [
      ("00:00:30", 100.0),
      ("00:01:00", 130.0),
      ("00:01:30", 160.0),
      ("00:02:00", 5.0),
      ("00:02:30", 25.0),
      ("00:20:00", 125.0),
      ("00:21:00", -3.0),
    ]

    if each(false, true) { history.reverse() }
    post_history("requests", "", history)
    counted = side("requests", within_step: "increase")
    expect values(ask(counted, "00:01:00", "00:04:00")) == "30 35 20 0"
    expect points_with_counts(ask(counted, "00:19:00", "00:21:00"))
      == ["null (0 live, 1 stale)", "100 (1 live, 0 stale)", "0 (1 live, 0 stale)"]
    expect values(ask(counted, "01:00:00", step_seconds: 3600)) == "185"
  })
}

test "each series is worked out before its group's largest, smallest or sum" {
  with_server(() => {
    post_busy_host()
    post_history("cpu", "host=b", [("00:00:00", 20.0), ("00:03:30", 95.0)])
    post_history("cpu", "host=c", [(last_night, 1.0)])
    cases: List<(Text, Int)> = [
      (side("cpu", aggregate: "max", within_step: "max"), 95),
      (side("cpu", aggregate: "min", within_step: "max"), 90),
      (side("cpu", aggregate: "sum", within_step: "max"), 185),
      (side("cpu", aggregate: "min", within_step: "min"), 10),
      (side("cpu", aggregate: "min"), 50),
    ]

    for (select, value) in cases {
      expect points_with_counts(ask(select, "00:04:00", step_seconds: 240))
        == ["{value} (2 live, 1 stale)"]
    }
  })
}

test "a ratio pairs its sources by what each side's own within_step shows" {
  (errors_within, expected) = each(
    ("increase", "0.03 = 6 (1 live, 1 stale) / 200 (1 live, 1 stale)"),
    ("latest", "null = null (0 live, 2 stale) / null (0 live, 2 stale)"),
  )

  with_server(() => {
    post_history("errors", "host=a", [("00:00:00", 0.0), ("00:30:00", 6.0)])
    post_history("requests", "host=a", [("00:00:00", 0.0), ("01:00:00", 200.0)])
    post_history("errors", "host=b", [(last_night, 2.0)])
    post_history("requests", "host=b", [("00:00:00", 0.0), ("01:00:00", 500.0)])
    errors = side("errors", within_step: errors_within)
    requests = side("requests", within_step: "increase")
    reply = ask(errors, "01:00:00", step_seconds: 3600, divide_by: requests)
    expect fractions(reply)[0] == expected
  })
}

test "rounding doesn't take an average outside its series' values" {
  with_server(() => {
    post_history("cpu", "", [("00:00:00", 0.1), ("00:00:01", 0.1)])
    expect values(ask(side("cpu", within_step: "average"), "00:00:03", step_seconds: 3)) == "0.1"
  })
}

test "any other word for within_step or aggregate is refused, on either side" {
  with_server(() => {
    post_busy_host()
    for wrong in [
      side("cpu", within_step: "peak"),
      side("cpu", within_step: "sum"),
      side("cpu", aggregate: "increase", within_step: "max"),
      side("cpu", within_step: "max").replace(`"max"`, "null"),
    ] {
      expect ask(wrong, "00:00:03", step_seconds: 3).status() == 400
      expect ask(side("cpu"), "00:00:03", divide_by: wrong).status() == 400
    }
  })
}

test "the longest span can end at the earliest or the latest time that can be written" {
  time = each("0000-01-01T00:00:00Z", "9999-12-31T23:59:59.999999Z")
  with_server(() => {
    _ = post(admin(), [sample("cpu", "", time, 7.0)])
    expect values(ask(side("cpu", within_step: "average"), time, step_seconds: 366 * 86_400)) == "7"
  })
}

fn post_errors_for_one_of_two_hosts() {
  post_history("errors", "host=a", [("00:00:00", 0.0), ("00:01:00", 6.0)])
  post_history("requests", "host=a", [("00:00:00", 0.0), ("00:01:00", 200.0)])
  post_history("requests", "host=b", [("00:00:00", 0.0), ("00:01:00", 400.0)])
}

fn error_rates(errors: Str, by: List<Text>, time: Str = "00:01:00") -> List<Text> {
  fractions(ask(errors, time, divide_by: side("requests", within_step: "increase"), by: by))
}

test "a host that has never had an error has a rate of zero, if the query says so" {
  with_server(() => {
    post_errors_for_one_of_two_hosts()
    host_a = "0.03 = 6 (1 live, 0 stale) / 200 (1 live, 0 stale)"
    expect error_rates(side("errors", within_step: "increase", if_no_data: "0"), ["host"])
      == [host_a, "0 = 0 (0 live, 0 stale) / 400 (1 live, 0 stale)"]
    expect error_rates(side("errors", within_step: "increase"), ["host"])
      == [host_a, "null = null (0 live, 0 stale) / 400 (1 live, 0 stale)"]
  })
}

test "if_no_data isn't averaged in with a group's series" {
  with_server(() => {
    post_errors_for_one_of_two_hosts()
    errors = side("errors", aggregate: "average", within_step: "increase", if_no_data: "100")
    expect error_rates(errors, []) == ["0.01 = 6 (1 live, 0 stale) / 600 (2 live, 0 stale)"]
  })
}

test "each side of a ratio uses only its own if_no_data, and divides as usual" {
  (for_used, for_quota, host_b): (Str?, Str?, Str) = each(
    (none, "80", "0.25 = 20 (1 live, 0 stale) / 80 (0 live, 0 stale)"),
    (none, "0", "null = 20 (1 live, 0 stale) / 0 (0 live, 0 stale)"),
    ("80", none, "null = 20 (1 live, 0 stale) / null (0 live, 0 stale)"),
  )

  with_server(() => {
    post_history("used", "host=a", [("00:00:00", 30.0)])
    post_history("used", "host=b", [("00:00:00", 20.0)])
    post_history("quota", "host=a", [("00:00:00", 60.0)])
    (used, quota) = (side("used", if_no_data: for_used), side("quota", if_no_data: for_quota))
    expect fractions(ask(used, "00:00:00", divide_by: quota, by: ["host"]))
      == ["0.5 = 30 (1 live, 0 stale) / 60 (1 live, 0 stale)", host_b]
  })
}

test "a plain query shows if_no_data until a group's first sample" {
  (within_step, shown) =
    each(("latest", 7), ("average", 7), ("max", 7), ("min", 7), ("increase", 0))
  with_server(() => {
    post_history("cpu", "", [("00:02:00", 7.0)])
    for aggregate in ["sum", "average", "max", "min"] {
      select = side("cpu", aggregate: aggregate, within_step: within_step, if_no_data: "-1")
      expect points_with_counts(ask(select, "00:00:00", "00:03:00")) == [
        "-1 (0 live, 0 stale)",
        "-1 (0 live, 0 stale)",
        "{shown} (1 live, 0 stale)",
        "{shown} (1 live, 0 stale)",
      ]
    }
  })
}

test "if_no_data doesn't stand in for a host that has gone stale" {
  within_step = each("latest", "average", "max", "min", "increase")
  with_server(() => {
    post_errors_for_one_of_two_hosts()
    post_history("requests", "host=a", [("00:10:00", 900.0)])
    errors = side("errors", within_step: within_step, if_no_data: "0")
    expect points_with_counts(ask(errors)) == ["null (0 live, 1 stale)"]
    expect error_rates(errors, ["host"], usual_step) == [
      "null = null (0 live, 1 stale) / null (0 live, 1 stale)",
      "null = 0 (0 live, 0 stale) / null (0 live, 1 stale)",
    ]
  })
}

test "if_no_data doesn't bring back a source that's stale on the other side" {
  with_server(() => {
    _ = post(admin(), [live("used", "host=a", 30.0), stale("quota", "host=a")])
    (used, quota) = (side("used", if_no_data: "1"), side("quota", if_no_data: "80"))
    dropped = "null = null (0 live, 1 stale) / null (0 live, 1 stale)"
    expect fractions(ask(used, divide_by: quota)) == [dropped]
    expect fractions(ask(quota, divide_by: used)) == [dropped]
  })
}

test "if_no_data makes no group, and no metric" {
  with_server(() => {
    post_errors_for_one_of_two_hosts()
    expect ask(side("errors", "host=b", if_no_data: "0"), "00:01:00").body == `{"groups":[]}`
    misspelled = side("erors", if_no_data: "0")
    expect ask(misspelled, "00:01:00").status() == 404
  })
}

test "if_no_data has to be a number within a sample's range, on either side" {
  with_server(() => {
    post_busy_host()
    for (number, status) in [
      (`"0"`, 400),
      ("null", 400),
      ("false", 400),
      ("[0]", 400),
      (`"NaN"`, 400),
      ("1e101", 400),
      ("-1e101", 400),
      ("1e999", 400),
      ("-1e100", 200),
      ("1e100", 200),
    ] {
      given = side("cpu", within_step: "latest", if_no_data: number)
      expect ask(given, "00:00:03", step_seconds: 3).status() == status
      expect ask(side("cpu"), "00:00:03", divide_by: given).status() == status
    }
  })
}

test "a divide_by of null is a plain query" {
  with_server(() => {
    post_busy_host()
    expect values(ask(side("cpu"), "00:00:03", divide_by: "null")) == "90"
  })
}
