// Compares spans with a plain model, which looks at a series every half second. Samples and steps
// are on whole seconds, so what it shows halfway through a second is what it shows all through it.

// With so few times, samples often tie with a span's ends, or go stale just there.
type Second = Int where 0 <= it <= 24
type Seconds = Int where 1 <= it <= 6
data Posted { second: Second, value: i8 }

// Of two samples for one time, the first is kept.
fn in_order(posts: [Posted]) -> List<Posted> {
  posts.group_by(it => it.second).values().map(alike => alike[0]).sorted_by(it => it.second)
}

// Stores them as series 1, between two others that it mustn't be mixed up with.
fn stored(posts: [Posted], scale: F64 = 1.0) -> State {
  var state = State {}
  for posted in in_order(posts) {
    state.samples.put((1, Moment.from_seconds(posted.second)), F64(posted.value) * scale)
  }

  for id in [0, 2] { state.samples.put((id, Moment.from_seconds(9)), 999.0) }
  state
}

data Steps { first: Int, step: Int, count: Size, stale_after: Int }

fn Steps.read(self, state: State, statistic: Statistic) -> List<Reading> {
  times = List.filled_by(@count, i => Moment.from_seconds(@first + i * @step))
  at_each(
    state,
    1,
    times,
    Timing { step_length: @step * 1s, stale_after: @stale_after * 1s },
    statistic,
  )
}

fn live_by_model(samples: [Posted], half_second: Int, stale_after: Int) -> Int? {
  last = try samples.last_where(it => 2 * it.second <= half_second)
  if half_second - 2 * last.second > 2 * stale_after { none } else { Int(last.value) }
}

fn increase_by_model(samples: [Posted], start: Int, end: Int) -> Int {
  var total = 0
  for i in 1..samples.size {
    (before, value) = (Int(samples[i - 1].value), Int(samples[i].value))
    if start < samples[i].second <= end {
      total += if value < before { max(value, 0) } else { value - before }
    }
  }

  total
}

fn by_model(samples: [Posted], steps: Steps, step: Int, statistic: Statistic) -> Reading {
  end = steps.first + step * steps.step
  if not samples.any(it => it.second <= end) { return :pending }
  instants = List.filled_by(2 * steps.step, i => 2 * end - i)
  values = instants.filter_map(it => live_by_model(samples, it, steps.stale_after)).sorted()
  if values.is_empty() { return :stale }
  seconds = instants
    .filter(it => it % 2 != 0)
    .filter_map(it => live_by_model(samples, it, steps.stale_after))
  :live(match statistic {
    :min => F64(values[0])
    :max => F64(values[values.size - 1])
    :average if seconds.is_empty() => F64(values[0])
    :average => F64(seconds.sum()) / F64(seconds.size)
    :increase => F64(increase_by_model(samples, end - steps.step, end))
  })
}

test "every statistic agrees with the model" (
  posts: List<Posted>,
  first: Second,
  step: Seconds,
  stale_after: Seconds,
) {
  steps = Steps { first, step, count: each(1, 8), stale_after }
  for statistic in Statistic.all {
    expect steps.read(stored(posts), statistic)
      == List.filled_by(steps.count, i => by_model(in_order(posts), steps, i, statistic))
  }
}

fn live_values(shown: [Reading]) -> List<F64> {
  shown.filter_map(it => if it is :live(value) { some(F64(value)) } else { none })
}

test "zooming out loses nothing" (
  posts: List<Posted>,
  first: Second,
  step: Seconds,
  count: Seconds,
  stale_after: Seconds,
) {
  state = stored(posts)
  short = Steps { first, step, count, stale_after }
  long = Steps { first: first + (count - 1) * step, step: count * step, count: 1, stale_after }
  expect live_values(long.read(state, :max)).max() == live_values(short.read(state, :max)).max()
  expect live_values(long.read(state, :min)).min() == live_values(short.read(state, :min)).min()
  expect live_values(long.read(state, :increase)).sum()
    == live_values(short.read(state, :increase)).sum()
}

test "a steady series averages its own value, however it rounds and whenever it's silent" (
  seconds: List<Second>,
  value: i8,
  step: Seconds,
  stale_after: Seconds,
) {
  scale = each(0.1, 1.0 / 3.0, 7e97, 5e-324)
  state = stored(seconds.map(second => Posted { second, value }), scale)
  averages = live_values(Steps { first: 0, step, count: 25, stale_after }.read(state, :average))
  expect averages.is_empty() == seconds.is_empty()
  expect averages.all(average => average == F64(value) * scale)
}

test "an increase can be larger than any sample" {
  state = stored(List.filled_by(4, i => Posted { second: i, value: i8([-1, 1][i % 2]) }), 1e100)
  expect Steps { first: 3, step: 4, count: 1, stale_after: 1 }.read(state, :increase)
    == [:live(4e100)]
}
