// What one series did in a step's span, which is the time after the step before, up to and
// including its own.
part spans_spec

import ./extremes { Extremes }
import ./readings { Observation, Reading }
import ./state { SeriesId, State, Value }

pub type Statistic = average | max | min | increase

// How long each span is, and how long a sample stays live unless another replaces it.
pub data Timing { step_length: Duration, stale_after: Duration }

// Returns the statistic for the span of each of `times`, which are one step apart. It walks through
// the samples once, and keeps only the last.
pub fn at_each(
  state: State,
  id: SeriesId,
  times: [Moment],
  timing: Timing,
  statistic: Statistic,
) -> List<Reading> {
  proved require times.size > 0 and timing.step_length > 0s and timing.stale_after > 0s
  proved require every i in 1..times.size { times[i] - times[i - 1] == timing.step_length }
  proved require times.is_sorted()

  claim result.size == times.size
  claim every i in 0..times.size { shows(state, id, times[i], timing, statistic, result[i]) }

  (start, end) = (times[0] - timing.step_length, times[times.size - 1])
  var found = List<Reading>()
  var tally = Tally.new(timing.span(times[0]), readings.latest(state, id, start))
  spec var reached = start
  for row in state.samples.all().under(id).after((id, start)).through((id, end)) {
    invariant found.size < times.size and tally.span == timing.span(times[found.size])
    invariant every i in 0..found.size { shows(state, id, times[i], timing, statistic, found[i]) }
    invariant tally.has_reached(state, id, reached) and start <= reached
    invariant every at: Moment {
      _rest.rows_left().has((id, at))
        == (reached < at <= end and state.samples.row((id, at)) is not none)
    }

    (_, time) = row.key()
    while tally.span.end < time {
      invariant found.size < times.size and tally.span == timing.span(times[found.size])
      invariant every i in 0..found.size { shows(state, id, times[i], timing, statistic, found[i]) }
      invariant tally.has_reached(state, id, reached) and start <= reached < time
      invariant every at: Moment {
        if reached < at < time { state.samples.row((id, at)) is none }
      }

      prove tally.has_reached(state, id, tally.span.end)
      spec reached = tally.span.end
      found.push(tally.reading(statistic))
      tally = Tally.new(timing.span(times[found.size]), tally.last)
    }

    tally.add(Observation { time, value: row.value() })
    spec reached = time
  }

  prove tally.has_reached(state, id, tally.span.end)
  found.push(tally.reading(statistic))
  while found.size < times.size {
    invariant 0 < found.size <= times.size and reached <= times[found.size - 1]
    invariant every i in 0..found.size { shows(state, id, times[i], timing, statistic, found[i]) }

    silent = Tally.new(timing.span(times[found.size]), tally.last)
    prove silent.has_reached(state, id, silent.span.end)
    found.push(silent.reading(statistic))
  }

  found
}

// Returns how many samples the series has after `start`, through `end`, without reading each.
pub fn count_samples(state: State, id: SeriesId, start: Moment, end: Moment) -> Size {
  claim result == sample_count(state, id, start, end)

  rows = state.samples.all().under(id).after((id, start)).through((id, end))
  spec inside = state.samples.contents().filter((key, _) => key.0 == id and start < key.1 <= end)
  prove rows.plan.is_exact and not rows.plan.is_limited
  prove every key: (SeriesId, Moment) { rows.plan.rows.has(key) == inside.has(key) }
  prove rows.plan.rows.size() == inside.size()
  rows.count()
}

// The time after `start`, up to and including `end`.
data Span { start: Moment, end: Moment, stale_after: Duration }

fn Timing.span(self, end: Moment) -> Span {
  Span { start: end - @step_length, end, stale_after: @stale_after }
}

// For how many microseconds of the span a sample is live, if it's the latest one until `until`.
fn Span.live_micros(self, sample: Observation, until: Moment) -> Int {
  to = min(until.micros(), sample.time.micros() + @stale_after.micros())
  max(to - max(sample.time, @start).micros(), 0)
}

// A sum of values, each times the microseconds for which it was live, and the sum of those.
data Weighted { total: F64 = 0.0, micros: Int = 0 }

fn Weighted.plus(self, span: Span, sample: Observation, until: Moment) -> Weighted {
  micros = span.live_micros(sample, until)
  Weighted { total: @total + sample.value * F64(micros), micros: @micros + micros }
}

// What a span's samples come to so far.
type Tally {
  span: Span,
  last: Observation?,                // This may be from before the span.
  extremes: Extremes?,               // This is none until the series has been live in the span.
  weighted: Weighted = Weighted {},  // This leaves out `last`, whose weight isn't known yet.
  increase: F64 = 0.0,
  seen: ProofOnly<History>,
}
  claim identical(@last, @seen.samples.last())
  claim match @extremes {
    some(range) => are_extremes(range, @seen.samples, @span)
      and @last is some(last)
      and is_live_in(last.time, @span)
    none => every sample in @seen.samples { not is_live_in(sample.time, @span) }
  }
  claim match @last {
    some(last) => @weighted.is_of(@seen.samples[..@seen.samples.size - 1], @span, last.time)
    none => identical(@weighted, Weighted {})
  }
  claim identical(@increase, total_rise(@seen.samples))

// `carried` is the series' last sample at or before the span's start.
fn Tally.new(span: Span, carried: Observation?) -> Tally {
  proved require if carried is some(sample) { sample.time <= span.start }

  claim result.span == span and identical(result.last, carried) and result.seen.samples.size <= 1

  spec seen = History { samples: if carried is some(sample) { [sample] } else { [] } }
  if carried is some(sample) and span.start - sample.time < span.stale_after {
    Tally {
      span,
      last: carried,
      extremes: extremes.including(none, sample.value),
      seen: proof_only(seen),
    }
  } else {
    Tally { span, last: carried, extremes: none, seen: proof_only(seen) }
  }
}

fn Tally.add(edit self, sample: Observation) {
  proved require sample.time > @span.start

  claim @span == old @span and identical(@seen.samples, old @seen.samples + [sample])

  if @last is some(previous) {
    @weighted = @weighted.plus(@span, previous, sample.time)
    @increase += rise(previous.value, sample.value)
  }

  @extremes = extremes.including(@extremes, sample.value)
  @last = sample
  @seen = proof_only(History { samples: @seen.samples + [sample] })
}

// A counter that has fallen has restarted from zero.
fn rise(previous: Value, value: Value) -> F64 {
  if value >= previous { value - previous } else if value < 0.0 { 0.0 } else { value }
}

fn Tally.reading(self, statistic: Statistic) -> Reading {
  claim follows_from(result, @seen.samples, @span, statistic)

  last = @last else return :pending
  range = @extremes else return :stale
  match statistic {
    :max => :live(range.max)
    :min => :live(range.min)
    :increase => :live(@increase)
    :average => {
      weighted = @weighted.plus(@span, last, @span.end)
      if weighted.micros == 0 { return :live(last.value) }

      // The true mean is within these, but rounding can take this one just outside.
      :live((weighted.total / F64(weighted.micros)).clamp(range.min, range.max))
    }
  }
}
