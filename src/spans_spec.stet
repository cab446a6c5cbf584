// What a series has to show for a span, in terms of the stored rows. Only claims use this.
part of spans

// Whether the series has a sample at `time` that's in the span, or is the last one before it.
spec fn bears_on(state: State, id: SeriesId, start: Moment, end: Moment, time: Moment) -> Bool {
  time <= end and state.samples.row((id, time)) is not none and every later: Moment {
    if time < later <= start { state.samples.row((id, later)) is none }
  }
}

// All of those samples, in the order of their times, and no others.
spec fn is_history(
  state: State,
  id: SeriesId,
  start: Moment,
  end: Moment,
  samples: [Observation],
) -> Bool {
  is_rising = every i in 1..samples.size { samples[i - 1].time < samples[i].time }
  has_no_others = every sample in samples {
    bears_on(state, id, start, end, sample.time)
      and identical(state.samples.row((id, sample.time)), some(sample.value))
  }

  is_rising and has_no_others and every time: Moment {
    if bears_on(state, id, start, end, time) {
      any sample in samples { sample.time == time }
    }
  }
}

// A sample of a span's history is live at some instant of it, unless it's stale from the start.
spec fn is_live_in(dated: Moment, span: Span) -> Bool {
  dated > span.start or dated.micros() + span.stale_after.micros() > span.start.micros()
}

spec fn is_live_value(value: F64, samples: [Observation], span: Span) -> Bool {
  any sample in samples {
    is_live_in(sample.time, span) and identical(sample.value, value)
  }
}

spec fn is_max(value: F64, samples: [Observation], span: Span) -> Bool {
  is_live_value(value, samples, span) and every sample in samples {
    if is_live_in(sample.time, span) { sample.value <= value }
  }
}

spec fn is_min(value: F64, samples: [Observation], span: Span) -> Bool {
  is_live_value(value, samples, span) and every sample in samples {
    if is_live_in(sample.time, span) { sample.value >= value }
  }
}

// A history's first sample has no rise, since it's before the span or else the series' first.
spec fn total_rise(samples: [Observation]) -> F64 {
  if samples.size < 2 { return 0.0 }
  (before, value) = (samples[samples.size - 2].value, samples[samples.size - 1].value)
  after_restart = if value < 0.0 { 0.0 } else { value }
  total_rise(samples[..samples.size - 1])
    + if value < before { after_restart } else { value - before }
}

// The microseconds from when a sample enters the span until it goes stale, or until `until`.
spec fn weight(sample: Observation, span: Span, until: Moment) -> Int {
  enters = max(sample.time.micros(), span.start.micros())
  leaves = min(sample.time.micros() + span.stale_after.micros(), until.micros())
  if enters < leaves { leaves - enters } else { 0 }
}

spec fn total_weight(samples: [Observation], span: Span, until: Moment) -> Int {
  last = samples.last() else return 0
  total_weight(samples[..samples.size - 1], span, last.time) + weight(last, span, until)
}

spec fn weighted_total(samples: [Observation], span: Span, until: Moment) -> F64 {
  last = samples.last() else return 0.0
  weighted_total(samples[..samples.size - 1], span, last.time)
    + last.value * F64(weight(last, span, until))
}

spec fn Weighted.is_of(self, samples: [Observation], span: Span, until: Moment) -> Bool {
  identical(@total, weighted_total(samples, span, until))
    and @micros == total_weight(samples, span, until)
}

spec fn are_extremes(range: Extremes, samples: [Observation], span: Span) -> Bool {
  is_min(range.min, samples, span) and is_max(range.max, samples, span)
}

spec fn is_average(value: F64, samples: [Observation], span: Span) -> Bool {
  any range: Extremes {
    any weighted: Weighted {
      are_extremes(range, samples, span)
        and weighted.is_of(samples, span, span.end)
        and range.min <= value <= range.max
        and if weighted.micros == 0 {
          samples.last() is some(last) and identical(value, last.value)
        } else {
          identical(value, (weighted.total / F64(weighted.micros)).clamp(range.min, range.max))
        }
    }
  }
}

spec fn follows_from(
  shown: Reading,
  samples: [Observation],
  span: Span,
  statistic: Statistic,
) -> Bool {
  is_live = any sample in samples { is_live_in(sample.time, span) }
  match shown {
    :pending => samples.is_empty()
    :stale => not samples.is_empty() and not is_live
    :live(value) => is_live and match statistic {
      :max => is_max(value, samples, span)
      :min => is_min(value, samples, span)
      :average => is_average(value, samples, span)
      :increase => identical(value, total_rise(samples))
    }
  }
}

// Unlike a plain List, this can be any size.
spec data History { samples: List<Observation> }

spec fn shows_in(
  state: State,
  id: SeriesId,
  span: Span,
  statistic: Statistic,
  shown: Reading,
) -> Bool {
  has_reported = any time: Moment {
    time <= span.end and state.samples.row((id, time)) is not none
  }

  (shown is not :pending) == has_reported and any history: History {
    is_history(state, id, span.start, span.end, history.samples)
      and follows_from(shown, history.samples, span, statistic)
  }
}

// Whether `shown` is what the series' stored samples make it, for the span of the step at `at`.
pub spec fn shows(
  state: State,
  id: SeriesId,
  at: Moment,
  timing: Timing,
  statistic: Statistic,
  shown: Reading,
) -> Bool {
  span = Span { start: at - timing.step_length, end: at, stale_after: timing.stale_after }
  shows_in(state, id, span, statistic, shown)
}

// Each instant of `whole` is in one of the `parts`, and they cover nothing else.
spec fn is_filled_by(whole: Span, parts: [Span]) -> Bool {
  are_inside = every part in parts {
    whole.start <= part.start < part.end <= whole.end and part.stale_after == whole.stale_after
  }

  are_inside and (any part in parts { part.start == whole.start }) and every time: Moment {
    if whole.start < time <= whole.end {
      any part in parts { part.start < time <= part.end }
    }
  }
}

// A span's `max` or `min` is the largest or smallest of those of any shorter spans that fill it.
pub proof fn zooming_out_loses_nothing(
  state: State,
  id: SeriesId,
  statistic: Statistic,
  whole: Span,
  whole_shows: Reading,
  parts: [Span],
  parts_show: [Reading],
) {
  require statistic is :max | :min, is_filled_by(whole, parts), parts_show.size == parts.size
  require shows_in(state, id, whole, statistic, whole_shows)
  require every i in 0..parts.size { shows_in(state, id, parts[i], statistic, parts_show[i]) }

  claim every i in 0..parts.size {
    if parts_show[i] is :live(short) {
      whole_shows is :live(long) and reaches(statistic, long, short)
    }
  }

  claim if whole_shows is :live(long) {
    any i in 0..parts.size { parts_show[i] is :live(short) and short == long }
  }

  extreme_of_rows(state, id, whole, statistic, whole_shows)
  prove every i in 0..parts.size { is_extreme(state, id, parts[i], statistic, parts_show[i]) }

  // A sample is live in the whole just when it's live in one of the parts.
  prove every time: Moment {
    is_live_row(state, id, whole, time)
      == any i in 0..parts.size { is_live_row(state, id, parts[i], time) }
  }
}

spec fn reaches(statistic: Statistic, extreme: F64, value: F64) -> Bool {
  if statistic is :max { extreme >= value } else { extreme <= value }
}

spec fn is_live_row(state: State, id: SeriesId, span: Span, time: Moment) -> Bool {
  bears_on(state, id, span.start, span.end, time) and is_live_in(time, span)
}

spec fn is_extreme(
  state: State,
  id: SeriesId,
  span: Span,
  statistic: Statistic,
  shown: Reading,
) -> Bool {
  is_stored = if shown is :live(extreme) {
    any time: Moment {
      is_live_row(state, id, span, time)
        and state.samples.row((id, time)) is some(value)
        and identical(value, extreme)
    }
  }

  is_stored and every time: Moment {
    if is_live_row(state, id, span, time) and state.samples.row((id, time)) is some(value) {
      shown is :live(extreme) and reaches(statistic, extreme, value)
    }
  }
}

proof fn extreme_of_rows(
  state: State,
  id: SeriesId,
  span: Span,
  statistic: Statistic,
  shown: Reading,
) {
  require statistic is :max | :min, shows_in(state, id, span, statistic, shown)
  claim is_extreme(state, id, span, statistic, shown)
}

// The store counts no higher than 2^50.
pub spec fn sample_count(state: State, id: SeriesId, start: Moment, end: Moment) -> Int {
  inside = state.samples.contents().filter((key, _) => key.0 == id and start < key.1 <= end)
  min(inside.size(), 1 << 50)
}

// The rest of this file describes how the code walks, and not what the answer has to be.

// The tally has taken in just the samples up to `reached`.
spec fn Tally.has_reached(self, state: State, id: SeriesId, reached: Moment) -> Bool {
  @span.start <= reached <= @span.end
    and is_history(state, id, @span.start, reached, @seen.samples)
    and readings.is_latest(state, id, reached, @last)
}
