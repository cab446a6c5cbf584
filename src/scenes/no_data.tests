// `if_no_data`, which says what a side shows while it has no data.
import server/scenarios
import ./helpers/asking { ask, fractions, points_with_counts, side }
import ./helpers/clients { admin, with_server }
import ./helpers/posting { live, post, post_busy_host, post_history, stale, usual_step }

with scenarios

fn post_errors_for_one_of_two_hosts() {
  post_history("errors", "host=a", [("00:00:00", 0.0), ("00:01:00", 6.0)])
  post_history("requests", "host=a", [("00:00:00", 0.0), ("00:01:00", 200.0)])
  post_history("requests", "host=b", [("00:00:00", 0.0), ("00:01:00", 400.0)])
}

fn error_rates(errors: Str, by: List<Text>, time: Str = "00:01:00") -> List<Text> {
  fractions(ask(errors, time, divide_by: side("requests", within_step: "increase"), by: by))
}

test "a host that has never had an error has a rate of zero, if the query says so" {
  with_server(() => {
    post_errors_for_one_of_two_hosts()
    host_a = "0.03 = 6 (1 live, 0 stale) / 200 (1 live, 0 stale)"
    expect error_rates(side("errors", within_step: "increase", if_no_data: "0"), ["host"])
      == [host_a, "0 = 0 (0 live, 0 stale) / 400 (1 live, 0 stale)"]
    expect error_rates(side("errors", within_step: "increase"), ["host"])
      == [host_a, "null = null (0 live, 0 stale) / 400 (1 live, 0 stale)"]
  })
}

test "if_no_data isn't averaged in with a group's series" {
  with_server(() => {
    post_errors_for_one_of_two_hosts()
    errors = side("errors", aggregate: "average", within_step: "increase", if_no_data: "100")
    expect error_rates(errors, []) == ["0.01 = 6 (1 live, 0 stale) / 600 (2 live, 0 stale)"]
  })
}

test "each side of a ratio uses only its own if_no_data, and divides as usual" {
  (for_used, for_quota, host_b): (Str?, Str?, Str) = each(
    (none, "80", "0.25 = 20 (1 live, 0 stale) / 80 (0 live, 0 stale)"),
    (none, "0", "null = 20 (1 live, 0 stale) / 0 (0 live, 0 stale)"),
    ("80", none, "null = 20 (1 live, 0 stale) / null (0 live, 0 stale)"),
  )

  with_server(() => {
    post_history("used", "host=a", [("00:00:00", 30.0)])
    post_history("used", "host=b", [("00:00:00", 20.0)])
    post_history("quota", "host=a", [("00:00:00", 60.0)])
    (used, quota) = (side("used", if_no_data: for_used), side("quota", if_no_data: for_quota))
    expect fractions(ask(used, "00:00:00", divide_by: quota, by: ["host"]))
      == ["0.5 = 30 (1 live, 0 stale) / 60 (1 live, 0 stale)", host_b]
  })
}

test "a plain query shows if_no_data until a group's first sample" {
  (within_step, shown) =
    each(("latest", 7), ("average", 7), ("max", 7), ("min", 7), ("increase", 0))
  with_server(() => {
    post_history("cpu", "", [("00:02:00", 7.0)])
    for aggregate in ["sum", "average", "max", "min"] {
      select = side("cpu", aggregate: aggregate, within_step: within_step, if_no_data: "-1")
      expect points_with_counts(ask(select, "00:00:00", "00:03:00")) == [
        "-1 (0 live, 0 stale)",
        "-1 (0 live, 0 stale)",
        "{shown} (1 live, 0 stale)",
        "{shown} (1 live, 0 stale)",
      ]
    }
  })
}

test "if_no_data doesn't stand in for a host that has gone stale" {
  within_step = each("latest", "average", "max", "min", "increase")
  with_server(() => {
    post_errors_for_one_of_two_hosts()
    post_history("requests", "host=a", [("00:10:00", 900.0)])
    errors = side("errors", within_step: within_step, if_no_data: "0")
    expect points_with_counts(ask(errors)) == ["null (0 live, 1 stale)"]
    expect error_rates(errors, ["host"], usual_step) == [
      "null = null (0 live, 1 stale) / null (0 live, 1 stale)",
      "null = 0 (0 live, 0 stale) / null (0 live, 1 stale)",
    ]
  })
}

test "if_no_data doesn't bring back a source that's stale on the other side" {
  with_server(() => {
    _ = post(admin(), [live("used", "host=a", 30.0), stale("quota", "host=a")])
    (used, quota) = (side("used", if_no_data: "1"), side("quota", if_no_data: "80"))
    dropped = "null = null (0 live, 1 stale) / null (0 live, 1 stale)"
    expect fractions(ask(used, divide_by: quota)) == [dropped]
    expect fractions(ask(quota, divide_by: used)) == [dropped]
  })
}

test "if_no_data makes no group, and no metric" {
  with_server(() => {
    post_errors_for_one_of_two_hosts()
    expect ask(side("errors", "host=b", if_no_data: "0"), "00:01:00").body == `{"groups":[]}`
    misspelled = side("erors", if_no_data: "0")
    expect ask(misspelled, "00:01:00").status() == 404
  })
}

test "if_no_data has to be a number within a sample's range, on either side" {
  with_server(() => {
    post_busy_host()
    for (number, status) in [
      (`"0"`, 400),
      ("null", 400),
      ("false", 400),
      ("[0]", 400),
      (`"NaN"`, 400),
      ("1e101", 400),
      ("-1e101", 400),
      ("1e999", 400),
      ("-1e100", 200),
      ("1e100", 200),
    ] {
      given = side("cpu", within_step: "latest", if_no_data: number)
      expect ask(given, "00:00:03", step_seconds: 3).status() == status
      expect ask(side("cpu"), "00:00:03", divide_by: given).status() == status
    }
  })
}
