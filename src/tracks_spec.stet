// Which queries are answered, and what their tracks have to be, in terms of the stored rows. Only
// claims use this.
part of tracks

pub spec fn Sides.are_of(self, state: State, query: Query, divisor: Selection?) -> Bool {
  are_steps(@times, query)
    and are_tracks(@top, state, query.select, :numerator, @times, query.step_length())
    and if divisor is some(selection) {
      are_tracks(@bottom, state, selection, :denominator, @times, query.step_length())
    }
}

// A query is refused just when a metric is unknown, or it's outside the limits.
pub spec fn is_answerable(
  state: State,
  query: Query,
  divisor: Selection?,
  sample_limit: Int,
) -> Bool {
  series_count = select(state, query.select).size
  sample_count = samples_of(state, query, query.select)
  state.metrics.row(query.select.metric) is not none and match divisor {
    none => is_within_limits(query, series_count) and sample_count <= sample_limit
    some(selection) => state.metrics.row(selection.metric) is not none
      and is_within_limits(query, series_count + select(state, selection).size)
      and sample_count + samples_of(state, query, selection) <= sample_limit
  }
}

spec fn count_steps(query: Query) -> Int {
  (query.end.micros() - query.start.micros()) / (query.step_seconds * 1_000_000) + 1
}

// The numbers are README.md's, so a change to the code's constants is noticed.
spec fn is_within_limits(query: Query, series_count: Int) -> Bool {
  query.start <= query.end
    and count_steps(query) <= 11_000
    and series_count * count_steps(query) <= 500_000
}

// How many samples a side's series have in the query's spans, or 0 if the side is `latest`.
spec fn samples_of(state: State, query: Query, selection: Selection) -> Int {
  last_step = query.start + query.step_length() * ((query.end - query.start) / query.step_length())
  samples_between(
    state,
    selection,
    select(state, selection),
    query.start - query.step_length(),
    last_step,
  )
}

spec fn samples_between(
  state: State,
  selection: Selection,
  selected: [Series],
  start: Moment,
  end: Moment,
) -> Int {
  if selection.within_step is :latest { return 0 }
  selected.sum(series => spans.sample_count(state, series.id, start, end))
}

// The time of a step, in microseconds.
spec fn time_of(query: Query, step: Int) -> Int {
  query.start.micros() + step * (query.step_seconds * 1_000_000)
}

// `start`, and every step after it that isn't past `end`.
pub spec fn are_steps(times: [Moment], query: Query) -> Bool {
  times.size > 0
    and time_of(query, times.size - 1) <= query.end.micros() < time_of(query, times.size)
    and every step, time in times { time.micros() == time_of(query, step) }
}

spec fn are_apart_by(times: [Moment], step_length: Duration) -> Bool {
  times.size > 0
    and step_length > 0s
    and times.is_sorted()
    and every i in 1..times.size { times[i] - times[i - 1] == step_length }
}

spec fn takes(selection: Selection, key: SeriesKey, series: Series) -> Bool {
  key.0 == selection.metric
    and every name, value in selection.labels { series.labels.get(name) == value }
}

// Every series of the metric that has the selection's labels, once each, and no others.
spec fn are_selected(found: [Series], state: State, selection: Selection) -> Bool {
  has_no_others = every series in found {
    any key: SeriesKey {
      identical(state.series.row(key), some(series)) and takes(selection, key, series)
    }
  }

  has_all = every key: SeriesKey {
    if state.series.row(key) is some(series) and takes(selection, key, series) {
      any each in found { identical(each, series) }
    }
  }

  has_no_others and has_all and if state.is_valid() { found.all_distinct(series => series.id) }
}

// One track for each selected series.
pub spec fn are_tracks(
  tracks: [Track],
  state: State,
  selection: Selection,
  side: Side,
  times: [Moment],
  step_length: Duration,
) -> Bool {
  are_selected(tracks.map(track => track.series), state, selection) and every track in tracks {
    track.side == side and track.is_read_from(state, selection, times, step_length)
  }
}

// What the series shows at each of `times`, under its own metric's limit on silence.
spec fn Track.is_read_from(
  self,
  state: State,
  selection: Selection,
  times: [Moment],
  step_length: Duration,
) -> Bool {
  state.metrics.row(selection.metric) is some(settings)
    and @readings.size == times.size
    and every i in 0..times.size {
      shows(
        selection.within_step,
        state,
        @series.id,
        times[i],
        step_length,
        settings.stale_after_seconds,
        @readings[i],
      )
    }
}

spec fn shows(
  within_step: WithinStep,
  state: State,
  id: SeriesId,
  at: Moment,
  step_length: Duration,
  stale_after_seconds: StaleAfter,
  shown: Reading,
) -> Bool {
  timing = Timing { step_length, stale_after: Duration.from_seconds(stale_after_seconds) }
  match within_step {
    :latest => readings.shows(state, id, at, stale_after_seconds, shown)
    :average => spans.shows(state, id, at, timing, :average, shown)
    :max => spans.shows(state, id, at, timing, :max, shown)
    :min => spans.shows(state, id, at, timing, :min, shown)
    :increase => spans.shows(state, id, at, timing, :increase, shown)
  }
}

// Every track has a reading for every step, but a spec function needs a value for any input.
pub spec fn Track.at(self, step: Int) -> Reading {
  if 0 <= step < @readings.size { @readings[step] } else { :pending }
}

pub spec fn Track.has_reported(self, step: Int) -> Bool {
  any earlier, reading in @readings { earlier <= step and reading is not :pending }
}

// That depends on the step's time and the samples up to it, and not on a query's other steps.
pub proof fn reporting_goes_by_sample_times(
  track: Track,
  state: State,
  selection: Selection,
  times: [Moment],
  step_length: Duration,
  step: Int,
) {
  require track.is_read_from(state, selection, times, step_length),
    times.is_sorted(),
    0 <= step < times.size
  claim track.has_reported(step) == any time: Moment {
    time <= times[step] and state.samples.row((track.series.id, time)) is not none
  }
}
