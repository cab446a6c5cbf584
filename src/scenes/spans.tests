// `within_step`, which asks what happened between the steps.
import server/scenarios
import ./helpers/asking { ask, fractions, points_with_counts, side, values }
import ./helpers/clients { admin, with_server }
import ./helpers/posting { post, post_busy_host, post_history, sample }

with scenarios

const last_night = "2027-02-28T23:00:00Z"

test "a step shows its span's average and extremes, whatever comes a microsecond later" {
  with_server(() => {
    post_busy_host()
    if each(false, true) { post_history("cpu", "host=a", [("00:04:00.000001", 99.0)]) }
    for (within_step, whole, minutes) in [
      ("latest", "50", "90 90 10 50"),
      ("average", "70", "90 90 90 10"),
      ("max", "90", "90 90 90 50"),
      ("min", "10", "90 90 10 10"),
    ] {
      cpu = side("cpu", within_step: within_step)
      expect values(ask(cpu, "00:04:00", step_seconds: 240)) == whole
      expect values(ask(cpu, "00:01:00", "00:04:00")) == minutes
    }
  })
}

test "an average leaves out the time for which a series is stale or has yet to report" {
  with_server(() => {
    post_history("cpu", "", [("00:10:00", 80.0), ("00:58:20", 20.0)])
    reply = ask(side("cpu", within_step: "average"), "00:00:00", "03:00:00", step_seconds: 3600)
    expect points_with_counts(reply) == [
      "null (0 live, 0 stale)",
      "65 (1 live, 0 stale)",
      "20 (1 live, 0 stale)",
      "null (0 live, 1 stale)",
    ]
  })
}

test "a microsecond decides which spans a sample is live in" {
  seven = "7 (1 live, 0 stale)"
  (clock, expected) = each(
    ("00:05:00", [seven, seven, "null (0 live, 1 stale)"]),
    ("00:05:00.000001", ["null (0 live, 0 stale)", seven, seven]),
  )

  with_server(() => {
    post_history("cpu", "", [(clock, 7.0)])
    reply = ask(side("cpu", within_step: "average"), "00:05:00", "00:15:00", step_seconds: 300)
    expect points_with_counts(reply).join("; ") == expected.join("; ")
  })
}

test "a value is carried into a span unless it's replaced by the span's start" {
  (replaced_at, peak) = each(("00:01:00", "10"), ("00:01:00.000001", "90"))
  with_server(() => {
    post_history("cpu", "", [("00:00:00", 90.0), (replaced_at, 10.0)])
    expect values(ask(side("cpu", within_step: "max"), "00:02:00")) == peak
  })
}

test "an increase adds up a counter's rises, across restarts and silences" {
  with_server(() => {
    var history: List<(Str, F64)> = [
      ("00:00:30", 100.0),
      ("00:01:00", 130.0),
      ("00:01:30", 160.0),
      ("00:02:00", 5.0),
      ("00:02:30", 25.0),
      ("00:20:00", 125.0),
      ("00:21:00", -3.0),
    ]

    if each(false, true) { history.reverse() }
    post_history("requests", "", history)
    counted = side("requests", within_step: "increase")
    expect values(ask(counted, "00:01:00", "00:04:00")) == "30 35 20 0"
    expect points_with_counts(ask(counted, "00:19:00", "00:21:00"))
      == ["null (0 live, 1 stale)", "100 (1 live, 0 stale)", "0 (1 live, 0 stale)"]
    expect values(ask(counted, "01:00:00", step_seconds: 3600)) == "185"
  })
}

test "each series is worked out before its group's largest, smallest or sum" {
  with_server(() => {
    post_busy_host()
    post_history("cpu", "host=b", [("00:00:00", 20.0), ("00:03:30", 95.0)])
    post_history("cpu", "host=c", [(last_night, 1.0)])
    cases: List<(Text, Int)> = [
      (side("cpu", aggregate: "max", within_step: "max"), 95),
      (side("cpu", aggregate: "min", within_step: "max"), 90),
      (side("cpu", aggregate: "sum", within_step: "max"), 185),
      (side("cpu", aggregate: "min", within_step: "min"), 10),
      (side("cpu", aggregate: "min"), 50),
    ]

    for (select, value) in cases {
      expect points_with_counts(ask(select, "00:04:00", step_seconds: 240))
        == ["{value} (2 live, 1 stale)"]
    }
  })
}

test "a ratio pairs its sources by what each side's own within_step shows" {
  (errors_within, expected) = each(
    ("increase", "0.03 = 6 (1 live, 1 stale) / 200 (1 live, 1 stale)"),
    ("latest", "null = null (0 live, 2 stale) / null (0 live, 2 stale)"),
  )

  with_server(() => {
    post_history("errors", "host=a", [("00:00:00", 0.0), ("00:30:00", 6.0)])
    post_history("requests", "host=a", [("00:00:00", 0.0), ("01:00:00", 200.0)])
    post_history("errors", "host=b", [(last_night, 2.0)])
    post_history("requests", "host=b", [("00:00:00", 0.0), ("01:00:00", 500.0)])
    errors = side("errors", within_step: errors_within)
    requests = side("requests", within_step: "increase")
    reply = ask(errors, "01:00:00", step_seconds: 3600, divide_by: requests)
    expect fractions(reply)[0] == expected
  })
}

test "rounding doesn't take an average outside its series' values" {
  with_server(() => {
    post_history("cpu", "", [("00:00:00", 0.1), ("00:00:01", 0.1)])
    expect values(ask(side("cpu", within_step: "average"), "00:00:03", step_seconds: 3)) == "0.1"
  })
}

test "any other word for within_step or aggregate is refused, on either side" {
  with_server(() => {
    post_busy_host()
    for wrong in [
      side("cpu", within_step: "peak"),
      side("cpu", within_step: "sum"),
      side("cpu", aggregate: "increase", within_step: "max"),
      side("cpu", within_step: "max").replace(`"max"`, "null"),
    ] {
      expect ask(wrong, "00:00:03", step_seconds: 3).status() == 400
      expect ask(side("cpu"), "00:00:03", divide_by: wrong).status() == 400
    }
  })
}

test "the longest span can end at the earliest or the latest time that can be written" {
  time = each("0000-01-01T00:00:00Z", "9999-12-31T23:59:59.999999Z")
  with_server(() => {
    _ = post(admin(), [sample("cpu", "", time, 7.0)])
    expect values(ask(side("cpu", within_step: "average"), time, step_seconds: 366 * 86_400)) == "7"
  })
}
