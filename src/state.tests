// Each test breaks a rule in `State.rules` on purpose, so that weakening the rule is noticed.

// Returns a state whose metric "cpu" has one series, with one sample.
fn one_sample(max_series: Cap) -> State {
  var state = State {}
  state.metrics.insert("cpu", Metric { max_series })
  state.series.insert(("cpu", "a"), Series { id: 0, labels: Frozen.of(Map()) })
  state.samples.insert((0, Moment.epoch()), 1.0)
  state
}

fn allows(before: State, role: Int = admin_role, change: fn(edit State)) -> Bool {
  var after = copy before, tx = saved_state.fake_tx("", Moment.epoch(), role)
  change(edit after)
  saved_state.run_rules(before, after, edit tx)
  tx.broken_rule is none
}

test "no series is created beyond its metric's cap" {
  cap = each(0..4)
  is_allowed = allows(one_sample(cap), state => {
    state.series.insert(("cpu", "b"), Series { id: 1, labels: Frozen.of(Map()) })
  })

  expect is_allowed == (cap >= 2)
}

test "series and samples are never changed or removed" {
  before = one_sample(1)
  expect allows(before, state => state.samples.put((0, Moment.epoch() + 1s), 2.0))
  expect not allows(before, state => state.samples.put((0, Moment.epoch()), 2.0))
  expect not allows(before, state => state.samples.remove((0, Moment.epoch())))
  expect not allows(before, state => state.series.remove(("cpu", "a")))
}

test "only the administrator changes tokens or settings" {
  role = each(0..=admin_role)
  token = Token { name: "agents", scope: :write, hash: "00" }
  var before = one_sample(5)
  before.tokens.insert("first", token)
  outcomes = [
    allows(before, role, state => state.tokens.insert("second", Token { ..token, hash: "01" })),
    allows(before, role, state => state.tokens.put("first", Token { ..token, scope: :read })),
    allows(before, role, state => state.tokens.remove("first")),
    allows(before, role, state => state.metrics.put("cpu", Metric {})),
    allows(before, role, state => state.metrics.put("load", Metric { max_series: 5 })),
    allows(before, role, state => state.metrics.remove("cpu")),
  ]

  expect outcomes == [role == admin_role; 6]
}

test "only a write token or the administrator adds a series or a sample" {
  role = each(0..=admin_role)
  before = one_sample(5)
  outcomes = [
    allows(before, role, state => state.samples.insert((0, Moment.epoch() + 1s), 2.0)),
    allows(before, role, state => {
      state.metrics.insert("load", Metric {})
      state.series.insert(("load", "a"), Series { id: 1, labels: Frozen.of(Map()) })
    }),
  ]

  expect outcomes == [role == Scope.write.role or role == admin_role; 2]
}
