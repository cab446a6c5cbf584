// Changing a metric's settings. room.tests has what a cap does.
import server/scenarios
import ./helpers/clients { admin, set_cap, with_server }
import ./helpers/posting { post, sample }

with scenarios

test "the administrator sets how long a series may be silent, without disturbing its cap" {
  with_server(() => {
    _ = set_cap("cpu", 7)
    _ = post(admin(), [sample("cpu", "", "08:59:00", 0.5)])
    expect admin().patch("/metrics/cpu", `{"stale_after_seconds":30}`).int_at("max_series") == 7
    expect admin().get("/metrics/cpu/series").text_at("items.0.status") == "stale"
  })
}
