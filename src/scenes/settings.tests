// Changing a metric's settings. room.tests has what a cap does.
import json
import server/scenarios
import ./helpers/asking { ask, points_with_counts, side }
import ./helpers/clients { admin, set_cap, with_server }
import ./helpers/posting { post, sample }

with scenarios

test "the administrator sets how long a series may be silent, without disturbing its cap" {
  with_server(() => {
    _ = set_cap("cpu", 7)
    _ = post(admin(), [sample("cpu", "", "08:59:00", 0.5)])
    expect admin().patch("/metrics/cpu", `{"stale_after_seconds":30}`).int_at("max_series") == 7
    expect admin().get("/metrics/cpu/series").text_at("items.0.status") == "stale"
  })
}

test "a setting that's out of range or unknown is refused, and creates no metric" {
  with_server(() => {
    for wrong in [
      `{"max_series":100001}`,
      `{"stale_after_seconds":0}`,
      `{"stale_after_seconds":31622401}`,
      `{"max_series":5,"cap":5}`,
    ] {
      expect admin().patch("/metrics/cpu", wrong).status() == 400
      expect admin().get("/metrics/cpu").status() == 404
    }

    largest = `{"max_series":100000,"stale_after_seconds":31622400}`
    expect admin().patch("/metrics/cpu", largest).status() == 200
  })
}

test "a change to how long a series may be silent changes the answers about the past" {
  with_server(() => {
    _ = post(admin(), [sample("cpu", "", "2027-01-01T00:00:00Z", 20.0)])
    later = "2027-01-01T00:10:00Z"
    expect points_with_counts(ask(side("cpu"), later)) == ["null (0 live, 1 stale)"]
    for (seconds, shown) in [(600, "20 (1 live, 0 stale)"), (599, "null (0 live, 1 stale)")] {
      _ = admin().patch("/metrics/cpu", json.object().put("stale_after_seconds", seconds).finish())
      expect points_with_counts(ask(side("cpu"), later)) == [shown]
    }
  })
}
