// What one series did in a step's span, which is the time after the step before, up to and
// including its own.
import ./extremes { Extremes }
import ./readings { Observation, Reading }
import ./state { SeriesId, State, Value }

pub type Statistic = average | max | min | increase

// How long each span is, and how long a sample stays live unless another replaces it.
pub data Timing { step: Duration, stale_after: Duration }

// Returns the statistic for the span of each of `times`, which are one step apart. It walks through
// the samples once, and keeps only the last.
pub fn at_each(
  state: State,
  id: SeriesId,
  times: [Moment],
  timing: Timing,
  statistic: Statistic,
) -> List<Reading> {
  (start, end) = (times[0] - timing.step, times[times.size - 1])
  var found = List<Reading>()
  var tally = Tally.new(timing.span(times[0]), readings.latest(state, id, start))
  for row in state.samples.all().under(id).after((id, start)).through((id, end)) {
    (_, time) = row.key()
    while tally.span.end < time {
      found.push(tally.reading(statistic))
      tally = Tally.new(timing.span(times[found.size]), tally.last)
    }

    tally.add(Observation { time, value: row.value() })
  }

  found.push(tally.reading(statistic))
  for time in times[found.size..] {
    found.push(Tally.new(timing.span(time), tally.last).reading(statistic))
  }

  found
}

// Returns how many samples the series has after `start`, through `end`, without reading each.
pub fn count_samples(state: State, id: SeriesId, start: Moment, end: Moment) -> Size {
  state.samples.all().under(id).after((id, start)).through((id, end)).count()
}

// The time after `start`, up to and including `end`.
data Span { start: Moment, end: Moment, stale_after: Duration }

fn Timing.span(self, end: Moment) -> Span {
  Span { start: end - @step, end, stale_after: @stale_after }
}

// For how many microseconds of the span a sample is live, if it's the latest one until `until`.
fn Span.live_micros(self, sample: Observation, until: Moment) -> Int {
  to = min(until.micros(), sample.time.micros() + @stale_after.micros())
  max(to - max(sample.time, @start).micros(), 0)
}

// A sum of values, each times the microseconds for which it was live, and the sum of those.
data Weighted { total: F64 = 0.0, micros: Int = 0 }

fn Weighted.plus(self, span: Span, sample: Observation, until: Moment) -> Weighted {
  micros = span.live_micros(sample, until)
  Weighted { total: @total + sample.value * F64(micros), micros: @micros + micros }
}

// What a span's samples come to so far.
type Tally {
  span: Span,
  last: Observation?,                // This may be from before the span.
  extremes: Extremes?,               // This is none until the series has been live in the span.
  weighted: Weighted = Weighted {},  // This leaves out `last`, whose weight isn't known yet.
  increase: F64 = 0.0,
}

// `carried` is the series' last sample at or before the span's start.
fn Tally.new(span: Span, carried: Observation?) -> Tally {
  if carried is some(sample) and span.start - sample.time < span.stale_after {
    Tally { span, last: carried, extremes: extremes.including(none, sample.value) }
  } else {
    Tally { span, last: carried, extremes: none }
  }
}

fn Tally.add(edit self, sample: Observation) {
  if @last is some(previous) {
    @weighted = @weighted.plus(@span, previous, sample.time)
    @increase += rise(previous.value, sample.value)
  }

  @extremes = extremes.including(@extremes, sample.value)
  @last = sample
}

// A counter that has fallen has restarted from zero.
fn rise(previous: Value, value: Value) -> F64 {
  if value >= previous { value - previous } else if value < 0.0 { 0.0 } else { value }
}

fn Tally.reading(self, statistic: Statistic) -> Reading {
  last = @last else return :pending
  range = @extremes else return :stale
  match statistic {
    :max => :live(range.max)
    :min => :live(range.min)
    :increase => :live(@increase)
    :average => {
      weighted = @weighted.plus(@span, last, @span.end)
      if weighted.micros == 0 { return :live(last.value) }

      // The true mean is within these, but rounding can take this one just outside.
      :live((weighted.total / F64(weighted.micros)).clamp(range.min, range.max))
    }
  }
}
