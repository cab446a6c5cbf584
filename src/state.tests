// Each test breaks a rule in `State.rules` on purpose, so that weakening the rule is noticed.

// Returns a state whose metric "cpu" has one series, with one sample.
fn one_sample(max_series: Cap) -> State {
  var state = State {}
  state.metrics.insert("cpu", Metric { max_series })
  state.series.insert(("cpu", "a"), Series { id: 0, labels: Frozen.of(Map()) })
  state.samples.insert((0, Moment.epoch()), 1.0)
  state
}

fn allows(before: State, change: fn(edit State)) -> Bool {
  var after = copy before, tx = saved_state.fake_tx("", Moment.epoch())
  change(edit after)
  saved_state.run_rules(before, after, edit tx)
  tx.broken_rule is none
}

test "no series is created beyond its metric's cap" {
  cap = each(0..4)
  is_allowed = allows(one_sample(cap), state => {
    state.series.insert(("cpu", "b"), Series { id: 1, labels: Frozen.of(Map()) })
  })

  expect is_allowed == (cap >= 2)
}

test "series and samples are never changed or removed" {
  before = one_sample(1)
  expect allows(before, state => state.samples.put((0, Moment.epoch() + 1s), 2.0))
  expect not allows(before, state => state.samples.put((0, Moment.epoch()), 2.0))
  expect not allows(before, state => state.samples.remove((0, Moment.epoch())))
  expect not allows(before, state => state.series.remove(("cpu", "a")))
}
