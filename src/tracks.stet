// Selecting a query's series, holding it to its limits, and reading them all at the same times.
part tracks_spec

import error
import ./labels
import ./query_form { Query, Selection, WithinStep }
import ./readings { Reading }
import ./spans { Timing }
import ./state { Series, SeriesId, SeriesKey, StaleAfter, State }

// A query's work and the size of its reply both grow with its series times its steps.
const max_steps = 11_000
const max_readings = 500_000

// A side that isn't `latest` also reads every sample in its spans.
pub const max_samples = 10_000_000

pub type Side = numerator | denominator

// A selected series, and what it shows at each of the query's steps. In a query that doesn't
// divide, every track is on the numerator's side.
pub data Track { side: Side, series: Series, readings: List<Reading> }

// A query's steps, and the tracks of its two sides. `bottom` is empty if it doesn't divide.
pub data Sides { times: List<Moment>, top: List<Track>, bottom: List<Track> }

// Selects the query's series and reads them, unless it's over a limit. Its sides share the limits.
pub fn read_sides(state: State, query: Query, divisor: Selection?, sample_limit: Int) -> Sides {
  claim if succeeds { result.are_of(state, query, divisor) }
  claim succeeds == is_answerable(state, query, divisor, sample_limit)

  (times, step_length) = (step_times(query), query.step_length())
  above = select_within(state, query.select, times.size, max_readings)
  var below = List<Series>(), sample_count = 0
  if divisor is some(selection) {
    below = select_within(state, selection, times.size, max_readings - above.size * times.size)
    sample_count += samples_to_read(state, selection, below, times, step_length)
  }

  sample_count += samples_to_read(state, query.select, above, times, step_length)
  if sample_count > sample_limit {
    fail error.bad_request(
      "a query's spans can have at most {sample_limit} samples",
      code: "too_many_samples",
    )
  }

  top = read_tracks(state, query.select, above, :numerator, times, step_length)
  bottom = match divisor {
    some(selection) => read_tracks(state, selection, below, :denominator, times, step_length)
    none => List<Track>()
  }

  Sides { times, top, bottom }
}

// Returns `start`, and each later step up to and including `end`.
fn step_times(query: Query) -> List<Moment> {
  claim if succeeds {
    are_steps(result, query)
      and are_apart_by(result, query.step_length())
      and result.size == count_steps(query)
  }

  claim succeeds == (query.start <= query.end and count_steps(query) <= 11_000)

  if query.end < query.start {
    fail error.bad_request("end is before start", code: "bad_range")
  }

  step_length = query.step_length()
  count = (query.end - query.start).micros() / step_length.micros() + 1
  if count > max_steps {
    fail error.bad_request("a query can have at most {max_steps} steps", code: "too_many_steps")
  }

  List.filled_by(count, i => query.start + step_length * i)
}

fn select(state: State, selection: Selection) -> List<Series> {
  claim are_selected(result, state, selection)

  var selected = List<Series>()
  for row in state.series.all().under(selection.metric) {
    invariant every series in selected {
      any key: SeriesKey {
        identical(state.series.row(key), some(series))
          and takes(selection, key, series)
          and not _rest.rows_left().has(key)
      }
    }

    invariant every key: SeriesKey {
      if state.series.row(key) is some(series) and takes(selection, key, series) {
        _rest.rows_left().has(key) or any each in selected { identical(each, series) }
      }
    }

    invariant if state.is_valid() { selected.all_distinct(series => series.id) }

    if labels.matches(row.value().labels, selection.labels) { selected.push(row.value()) }
  }

  selected
}

// Fails if the metric is unknown, or its series would take more than `budget` readings.
fn select_within(
  state: State,
  selection: Selection,
  step_count: Size,
  budget: Int,
) -> List<Series> {
  claim if succeeds { identical(result, select(state, selection)) }
  claim succeeds
    == (state.metrics.row(selection.metric) is not none
      and select(state, selection).size * step_count <= budget)

  if not state.metrics.has(selection.metric) { fail error.new(404, code: "unknown_metric") }
  selected = select(state, selection)
  if selected.size * step_count > budget {
    fail error.bad_request(
      "series times steps can be at most {max_readings}",
      code: "too_many_readings",
    )
  }

  selected
}

// Returns how many samples one side has in the query's spans, or 0 if it doesn't look at spans.
fn samples_to_read(
  state: State,
  selection: Selection,
  selected: [Series],
  times: [Moment],
  step_length: Duration,
) -> Int {
  proved require times.size > 0

  claim result
    == samples_between(state, selection, selected, times[0] - step_length, times[times.size - 1])

  if selection.within_step is :latest { return 0 }
  (start, end) = (times[0] - step_length, times[times.size - 1])
  var count = 0
  for series in selected { count += spans.count_samples(state, series.id, start, end) }
  count
}

fn read_tracks(
  state: State,
  selection: Selection,
  selected: [Series],
  side: Side,
  times: [Moment],
  step_length: Duration,
) -> List<Track> {
  proved require state.metrics.row(selection.metric) is not none
  proved require are_selected(selected, state, selection) and are_apart_by(times, step_length)

  claim are_tracks(result, state, selection, side, times, step_length)

  metric = state.metric(selection.metric)
  timing = Timing { step_length, stale_after: Duration.from_seconds(metric.stale_after_seconds) }

  var tracks = List<Track>()
  for done, series in selected {
    invariant identical(tracks.map(track => track.series), selected[..done])

    shown = match selection.within_step.statistic {
      none => readings.at_each(state, series.id, times, metric.stale_after_seconds)
      some(statistic) => spans.at_each(state, series.id, times, timing, statistic)
    }

    track = Track { side, series, readings: shown }

    // Whichever way it was read, it shows what its selection asked for.
    prove track.is_read_from(state, selection, times, step_length)
    tracks.push(track)
  }

  tracks
}
