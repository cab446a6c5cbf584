// Dividing one side by another, and which sources drop out of both.
import server/scenarios
import ./helpers/asking { ask, fraction_at, fractions, side, values }
import ./helpers/clients { admin, with_server }
import ./helpers/posting { live, post, sample, stale }

with scenarios

test "each group's sum is divided by another, and a group that lacks a side has no value" {
  with_server(() => {
    _ = post(admin(), [
      sample("used", "host=a region=eu", "08:00:10", 1.0),
      sample("used", "host=b region=eu", "08:00:20", 5.0),
      sample("total", "host=a region=eu", "08:00:30", 2.0),
      sample("total", "host=b region=eu", "08:00:40", 6.0),
      sample("total", "host=c region=us", "08:00:50", 4.0),
    ])

    reply = ask(side("used"), "08:00:00", "08:01:00", divide_by: side("total"), by: ["region"])
    expect values(reply, 0) == "null 0.75" and values(reply, 1) == "null null"
    expect reply.json_at("groups.1.points.1.numerator") == `{"value":null,"live":0,"stale":0}`
    expect reply.json_at("groups.1.points.1.denominator") == `{"value":4,"live":1,"stale":0}`
  })
}

test "a host that goes stale on one side of a ratio isn't counted as zero" {
  with_server(() => {
    _ = post(admin(), [
      sample("memory", "host=a kind=used by=cache", "08:05:00", 1.0),
      sample("memory", "host=a kind=total", "08:05:00", 2.0),
      sample("memory", "host=b kind=used by=cache", "08:00:00", 5.0),
      sample("memory", "host=b kind=total", "08:05:00", 6.0),
    ])

    used = side("memory", "kind=used")
    total = side("memory", "kind=total")
    expect values(ask(used, "08:05:00", "08:06:00", divide_by: total)) == "0.75 0.5"
    expect values(ask(total, "08:06:00", divide_by: used)) == "2"
  })
}

test "a region's stale host doesn't take another region's host of that name out of a share" {
  with_server(() => {
    _ = post(admin(), [
      stale("req", "region=eu host=web1"),
      live("req", "region=eu host=web2", 10.0),
      live("req", "region=us host=web1", 30.0),
      live("req", "region=us host=web2", 10.0),
    ])

    europe = side("req", "region=eu")
    all = side("req")
    expect fractions(ask(europe, divide_by: all))
      == ["0.2 = 10 (1 live, 1 stale) / 50 (3 live, 1 stale)"]
    expect fractions(ask(all, divide_by: europe))
      == ["5 = 50 (3 live, 1 stale) / 10 (1 live, 1 stale)"]
    expect fractions(ask(europe, divide_by: all, by: ["host"])) == [
      "null = null (0 live, 1 stale) / 30 (1 live, 1 stale)",
      "0.5 = 10 (1 live, 0 stale) / 20 (2 live, 0 stale)",
    ]
  })
}

test "a host whose errors fall silent keeps its other requests in an error rate" {
  with_server(() => {
    _ = post(admin(), [
      stale("http", "host=a code=500"),
      live("http", "host=a code=200", 1000.0),
      live("http", "host=b code=500", 5.0),
      live("http", "host=b code=200", 5.0),
    ])

    expect fractions(ask(side("http", "code=500"), divide_by: side("http")))
      == ["{5.0 / 1010.0} = 5 (1 live, 1 stale) / 1010 (3 live, 1 stale)"]
  })
}

test "a label that both sides select on doesn't tell sources apart" {
  with_server(() => {
    _ = post(admin(), [
      stale("mem", "host=a kind=used"),
      live("mem", "host=a kind=total", 10.0),
      live("mem", "host=b kind=used", 5.0),
      live("mem", "host=b kind=total", 10.0),
    ])

    used = side("mem", "kind=used")
    total = side("mem", "kind=total")
    expect fractions(ask(used, divide_by: total))
      == ["0.5 = 5 (1 live, 1 stale) / 10 (1 live, 1 stale)"]
  })
}

test "a label that one side selects on tells sources apart, even across metrics" {
  with_server(() => {
    _ = post(admin(), [
      stale("errors", "region=eu host=web1"),
      live("errors", "region=eu host=web2", 2.0),
      live("calls", "region=eu host=web1", 50.0),
      live("calls", "region=eu host=web2", 10.0),
      live("calls", "region=us host=web1", 30.0),
    ])

    expect fractions(ask(side("errors", "region=eu"), divide_by: side("calls")))
      == ["0.05 = 2 (1 live, 1 stale) / 40 (2 live, 1 stale)"]
  })
}

test "dividing one region by another pairs hosts of the same name" {
  with_server(() => {
    _ = post(admin(), [
      stale("req", "region=eu host=web1"),
      live("req", "region=eu host=web2", 10.0),
      live("req", "region=us host=web1", 30.0),
      live("req", "region=us host=web2", 10.0),
    ])

    europe = side("req", "region=eu")
    us = side("req", "region=us")
    expect fractions(ask(europe, divide_by: us))
      == ["1 = 10 (1 live, 1 stale) / 10 (1 live, 1 stale)"]
  })
}

test "series from different agents are paired only if both sides select on the agent" {
  with_server(() => {
    _ = post(admin(), [
      stale("used", "agent=x host=a"),
      live("used", "agent=x host=b", 5.0),
      live("total", "agent=y host=a", 10.0),
      live("total", "agent=y host=b", 10.0),
    ])

    used_of_x = side("used", "agent=x")
    total_of_y = side("total", "agent=y")
    expect fractions(ask(used_of_x, divide_by: total_of_y))
      == ["0.5 = 5 (1 live, 1 stale) / 10 (1 live, 1 stale)"]
    for used in [side("used"), used_of_x] {
      expect fractions(ask(used, divide_by: side("total")))
        == ["0.25 = 5 (1 live, 1 stale) / 20 (2 live, 0 stale)"]
    }
  })
}

test "a share's total is rounded just as a plain query's is" {
  with_server(() => {
    _ = post(admin(), [
      live("growth", "disk=0 host=b", 1e16),
      live("growth", "disk=0 host=c", -1e16),
      live("growth", "disk=1 host=b", 1.0),
      live("growth", "host=a", 1.0),
    ])

    expect values(ask(side("growth"))) == "2"
    expect fractions(ask(side("growth", "host=a"), divide_by: side("growth")))
      == ["0.5 = 1 (1 live, 0 stale) / 2 (4 live, 0 stale)"]
  })
}

// Host a is stale in `used`, which has a label that `total` doesn't.
fn with_two_hosts(scene: fn()) {
  with_server(() => {
    _ = post(admin(), [
      sample("used", "host=a disk=x", "00:00:00", 1.0),
      live("used", "host=b disk=x", 5.0),
      live("total", "host=a", 10.0),
      live("total", "host=b", 10.0),
    ])

    scene()
  })
}

const tomorrow = "2027-03-02T00:10:00Z"

fn post_total_with_disk(time: Str) {
  expect post(admin(), [sample("total", "host=c disk=x", time, 10.0)]).int_at("recorded") == 1
}

// Returns the ratio and its two sides for each minute.
fn used_of_total(from: Str, to: Str) -> List<Text> {
  reply = ask(side("used"), from, to, divide_by: side("total"))
  points = "groups.0.points"
  List.filled_by(reply.int_at("{points}.size"), step => fraction_at(reply, "{points}.{step}"))
}

const without_host_a = "0.5 = 5 (1 live, 1 stale) / 10 (1 live, 1 stale)"

test "a new host with another label doesn't change yesterday's ratio" {
  with_two_hosts(() => {
    expect used_of_total("00:10:00", "00:10:00") == [without_host_a]
    post_total_with_disk(tomorrow)
    expect used_of_total("00:10:00", "00:10:00") == [without_host_a]
    expect fractions(ask(side("total"), divide_by: side("used")))
      == ["2 = 10 (1 live, 1 stale) / 5 (1 live, 1 stale)"]

    // Its own group is listed all the same.
    expect fractions(ask(side("used"), divide_by: side("total"), by: ["host"]))[2]
      == "null = null (0 live, 0 stale) / null (0 live, 0 stale)"
  })
}

test "a series' labels count from its first sample, to the microsecond" {
  (first_sample, second_step) = each(
    ("00:11:00", "{5.0 / 30.0} = 5 (1 live, 1 stale) / 30 (3 live, 0 stale)"),
    ("00:11:00.000001", "{without_host_a}"),
  )

  with_two_hosts(() => {
    post_total_with_disk(first_sample)
    expect used_of_total("00:10:00", "00:11:00") == [without_host_a, second_step]
    expect used_of_total("00:10:00", "00:10:00") == [without_host_a]
    expect used_of_total("00:11:00", "00:11:00") == [second_step]
  })
}

test "a late sample makes its series' labels count from its own time, even once it's stale" {
  with_two_hosts(() => {
    post_total_with_disk(tomorrow)
    post_total_with_disk("00:00:00")
    expect used_of_total("00:10:00", "00:10:00")
      == ["0.25 = 5 (1 live, 1 stale) / 20 (2 live, 1 stale)"]
  })
}

test "a host with a stale disk and a live one stays in a ratio" {
  with_two_hosts(() => {
    _ = post(admin(), [live("used", "host=a disk=y", 2.0)])
    expect used_of_total("00:10:00", "00:10:00")
      == ["0.35 = 7 (2 live, 1 stale) / 20 (2 live, 0 stale)"]
  })
}
