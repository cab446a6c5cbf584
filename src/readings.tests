test "walking and seeking find the same samples, however dense they are" (seconds: List<u8>) {
  // The burst is long enough to make a walk give up partway, if the steps are long.
  burst = each([], List.filled_by(150, i => 100 + i))
  step = each(1, 7, 100)
  stored = seconds.map(second => Int(second)) + burst
  var state = State {}
  for second in stored {
    for id in 0..3 {
      state.samples.put((id, Moment.from_seconds(second + 1 - id)), F64(second))
    }
  }

  times = List.filled_by(5, i => Moment.from_seconds(10 + i * step))
  expected = times.map(at => stored.filter(second => second <= at.seconds()).max().map(second => {
    Observation { time: Moment.from_seconds(second), value: F64(second) }
  }))

  expect latest_at_each(state, 1, times) == expected
  expect times.map(at => latest(state, 1, at)) == expected
}
