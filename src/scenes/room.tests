// Which new series are refused: at a metric's cap, in a full store, or when memory is short.
import runtime
import tasks
import server/scenarios
import ./helpers/asking { ask, side, values }
import ./helpers/clients { admin, client_with, set_cap, with_server }
import ./helpers/posting { live, post, sample }

with scenarios

test "at the cap, new series are refused and existing ones keep recording" {
  with_server(() => {
    _ = set_cap("cpu", 2)
    reply = post(admin(), [
      sample("cpu", "host=a region=eu", "08:00:00", 1.0),
      sample("cpu", "host=b", "08:00:00", 1.0),
      sample("cpu", "host=c", "08:00:00", 1.0),
      sample("cpu", "region=eu host=a", "08:01:00", 1.0),
      sample("cpu_temperature", "host=c", "08:00:00", 1.0),
    ])

    expect reply.body == `{"recorded":4,"refused":[{"index":2,"reason":"cap_reached"}]}`
    expect set_cap("cpu", 0).int_at("series") == 2
    expect post(admin(), [sample("cpu", "host=b", "08:02:00", 1.0)]).int_at("recorded") == 1
    _ = set_cap("cpu", 3)
    expect post(admin(), [sample("cpu", "host=c", "08:02:00", 1.0)]).int_at("recorded") == 1
  })
}

test "when several agents want the last place under the cap, only one gets it" {
  with_server(() => {
    _ = set_cap("cpu", 1)
    recorded = simulate(only: [], () => tasks.map_index(3, i => {
      post(admin(), [sample("cpu", "host={i}", "08:00:00", 1.0)]).int_at("recorded")
    }))

    expect recorded.sum() == 1
    expect admin().get("/metrics/cpu").int_at("series") == 1
  })
}

test "a full store refuses new metrics, and existing series keep recording" {
  with_server(["MAX_SERIES=1"], () => {
    reply = post(admin(), [
      sample("cpu", "", "08:00:00", 1.0),
      sample("load", "", "08:00:00", 1.0),
      sample("cpu", "", "08:01:00", 1.0),
    ])

    expect reply.body == `{"recorded":2,"refused":[{"index":1,"reason":"store_full"}]}`
    expect admin().get("/metrics/load").status() == 404
  })
}

test "when memory is short, new series are refused and existing ones keep recording" {
  with_server(() => {
    agent = client_with("write")
    _ = post(agent, [sample("cpu", "host=a", "08:00:00", 1.0)])
    batch = [sample("cpu", "host=b", "08:01:00", 2.0), sample("cpu", "host=a", "08:01:00", 4.0)]

    runtime.simulate_memory_shortage(true)
    expect post(agent, batch).body == `{"recorded":1,"refused":[{"index":0,"reason":"store_full"}]}`

    runtime.simulate_memory_shortage(false)
    expect values(ask(side("cpu"), "08:01:00")) == "4"
    expect post(agent, batch).int_at("recorded") == 2
  })
}

fn minute_of_day(minute: Int) -> Text {
  "{(minute / 60).zero_pad(2)}:{(minute % 60).zero_pad(2)}:00"
}

fn expect_cpu_to_count_minutes(count: Int) {
  expect values(ask(side("cpu"), minute_of_day(0), minute_of_day(count - 1)))
    == List.filled_by(count, i => "{i}").join(" ")
}

test "when many agents add series at once, those after memory runs short are refused" {
  (agents, batches_that_fit) = each((16, 1), (16, 5), (600, 5))
  with_server(() => {
    agent = client_with("write")
    _ = post(agent, [sample("cpu", "", "23:00:00", 0.0)])

    // The memory fills while a batch is being synced, so the next one has to notice.
    scenarios.set_disk_fault(:slow(100ms))
    (receipts, _) = tasks.all(
      () => tasks.map_index(agents, i => {
        invented = [live("load", "host=invented{i}", 1.0), live("disk", "host={i}", 1.0)]
        post(agent, invented + [sample("cpu", "", minute_of_day(i), F64(i))]).body
      }),
      () => {
        expect scenarios.becomes_true(10s, () => {
          scenarios.count_writes_containing("invented") >= batches_that_fit
        })

        runtime.simulate_memory_shortage(true)
      },
    )

    accepted = `{"recorded":3,"refused":[]}`
    refused = `{"recorded":1,"refused":`
      + `[{"index":0,"reason":"store_full"},{"index":1,"reason":"store_full"}]}`
    expect receipts.count(it => it == accepted) == batches_that_fit
    expect receipts.count(it => it == refused) == agents - batches_that_fit

    runtime.simulate_memory_shortage(false)
    expect admin().get("/metrics/load").int_at("series") == batches_that_fit
    expect_cpu_to_count_minutes(agents)
  })
}

type Obstacle = cap | quota | same_series

test "batches that turn out to add no series don't wait for each other's syncs" {
  obstacle = each(Obstacle.all)
  agents = each(20, 100)
  quota = if obstacle is :quota { 2 } else { 1000 }
  with_server(["MAX_SERIES={quota}"], () => {
    _ = post(admin(), [sample("cpu", "", "23:00:00", 0.0)])
    if obstacle is :cap { _ = set_cap("load", 1) }

    sync = 100ms
    scenarios.set_disk_fault(:slow(sync))
    began = Clock.monotonic()
    statuses = tasks.map_index(agents, i => {
      invented = live("load", if obstacle is :same_series { "" } else { "host={i}" }, 1.0)
      post(admin(), [invented, sample("cpu", "", minute_of_day(i), F64(i))]).status()
    })

    expect Clock.monotonic() - began < sync * 10
    expect statuses.all(status => status == 200)
    expect admin().get("/metrics/load").int_at("series") == 1
    expect_cpu_to_count_minutes(agents)
  })
}
