// Grouped range queries: select series, read them all at the same times, and combine each group.
part query_spec

import error
import json { Json }
import server/http { Request, Response }
import server/verbs { Verbs }
import ./access { Reader }
import ./aggregates { Aggregate, Combined, Combiner }
import ./labels { LabelValue, Labels, Name }
import ./pairing { Ratio, Sourced }
import ./readings { Reading }
import ./spans { Statistic, Timing }
import ./state { Series, SeriesId, SeriesKey, StaleAfter, State, Value }

pub fn add_routes(edit router: http.Router<Text>) { router.read("POST /query", post) }

// A query's work and the size of its reply both grow with its series times its steps.
const max_steps = 11_000
const max_readings = 500_000

// A side that isn't `latest` also reads every sample in its spans.
const max_samples = 10_000_000

type StepSeconds = Int where 1 <= it <= 366 * 86_400
type GroupBy = List<Name> where it.size <= labels.max_labels, "can have at most 16 names"

// What a series shows at a step. All but `latest` look at the step's whole span.
table WithinStep | statistic: Statistic? {
  latest         | none
  average        | :average
  max            | :max
  min            | :min
  increase       | :increase
}

data Selection {
  metric: Name,
  labels: Labels = Map(),
  aggregate: Aggregate,
  within_step: WithinStep = :latest,
  if_no_data: Value? = none,
}

Selection is Json { null_is_none = false }

fn Selection.combiner(self) -> Combiner {
  claim result.aggregate == @aggregate and identical(result.if_no_data, @if_no_data)

  Combiner { aggregate: @aggregate, if_no_data: @if_no_data }
}

data Query is Json {
  select: Selection,
  divide_by: Selection?,
  by: GroupBy = [],
  start: Moment,
  end: Moment,
  step_seconds: StepSeconds,
}

fn Query.step_length(self) -> Duration {
  claim result.micros() == @step_seconds * 1_000_000

  Duration.from_seconds(@step_seconds)
}

data Answer<P> { groups: List<Group<P>> }
Answer<P: Json> is Json

data Group<P> { labels: Frozen<Labels>, points: List<P> }

data Point { time: Moment, value: F64?, live: Int, stale: Int }
Point is Json { writes_null = true }

data RatioPoint { time: Moment, value: F64?, numerator: Combined, denominator: Combined }
RatioPoint is Json { writes_null = true }

type Side = numerator | denominator

// A selected series, and what it shows at each of the query's steps. In a query that doesn't
// divide, every track is on the numerator's side.
data Track { side: Side, series: Series, readings: List<Reading> }

// A group's labels, and the tracks that are in it. The answer shares the labels, to save memory.
data Members { labels: Frozen<Labels>, tracks: List<Track> }

fn post(reader: Reader, request: Request, query: Query) -> Response {
  reader.read(request, state => match query.divide_by {
    none => http.json_of(200, totals(state, query))
    some(divisor) => http.json_of(200, ratios(state, query, divisor))
  })
}

fn totals(state: State, query: Query, sample_limit: Int = max_samples) -> Answer<Point> {
  claim if succeeds { is_right_total(result, state, query) }
  claim succeeds == is_answerable(state, query, none, sample_limit)

  Sides { times, top, .. } = read_sides(state, query, none, sample_limit)
  groups = grouped(top, query.by)
  answer = Answer {
    groups: groups.map(members => Group {
      labels: members.labels,
      points: total_points(members.tracks, query.select.combiner(), times),
    }),
  }

  prove is_total_of(answer, state, query, times, top, groups)
  answer
}

fn total_points(members: [Track], combiner: Combiner, times: [Moment]) -> List<Point> {
  claim are_totals(result, members, combiner, times)

  List.filled_by(times.size, step => {
    combined = aggregates.combine(combiner, members.map(track => track.readings[step]))
    Point { time: times[step], value: combined.value, live: combined.live, stale: combined.stale }
  })
}

fn ratios(
  state: State,
  query: Query,
  divisor: Selection,
  sample_limit: Int = max_samples,
) -> Answer<RatioPoint> {
  claim if succeeds { is_right_ratio(result, state, query, divisor) }
  claim succeeds == is_answerable(state, query, divisor, sample_limit)

  Sides { times, top, bottom } = take read_sides(state, query, divisor, sample_limit)
  spec sides = (top, bottom)
  groups = grouped(top + bottom, query.by)
  answer = Answer {
    groups: groups.map(members => Group {
      labels: members.labels,
      points: ratio_points(members.tracks, query.select, divisor, times),
    }),
  }

  prove is_ratio_of(answer, state, query, divisor, times, sides.0, sides.1, groups)
  answer
}

fn ratio_points(
  members: [Track],
  dividend: Selection,
  divisor: Selection,
  times: [Moment],
) -> List<RatioPoint> {
  claim are_ratios(result, members, dividend, divisor, times)

  var sources = Sources.all_alike(members.size), points = List<RatioPoint>()
  for step, new_labels in source_labels(members, dividend, divisor, times.size) {
    invariant are_sources(sources.numbers, members, dividend, divisor, step - 1)

    // The points so far answer the steps so far.
    invariant are_ratios(points, members, dividend, divisor, times[..step])

    sources.split_by_each(members, new_labels)
    prove are_sources(sources.numbers, members, dividend, divisor, step)
    top = sourced_at(members, sources.numbers, :numerator, step)
    bottom = sourced_at(members, sources.numbers, :denominator, step)
    ratio = pairing.divide(dividend.combiner(), top, divisor.combiner(), bottom)
    points.push(RatioPoint {
      time: times[step],
      value: ratio.value,
      numerator: ratio.numerator,
      denominator: ratio.denominator,
    })

    // These are the sources that `are_ratios` says exist.
    prove points[step].is_of(sources.numbers, members, dividend, divisor, step)
  }

  points
}

// Groups come in the order of their labels.
fn grouped(tracks: [Track], by: [Name]) -> List<Members> {
  claim is_grouping(result, tracks, by)

  var groups = unordered_groups(tracks, by)
  spec unordered = groups
  groups.sort_by(group => labels.key(group.labels))
  proof permutation_distinct(groups, unordered, group => group.labels)
  groups
}

fn unordered_groups(tracks: [Track], by: [Name]) -> List<Members> {
  claim is_grouping(result, tracks, by)

  names = Set.of(by)
  by_key = tracks.group_by(track => track.key(names)).into_list()
  spec keys = by_key.map(entry => entry.0)
  prove keys.all_distinct(key => key) and every track in tracks { keys.has(track.key(names)) }
  prove every entry in by_key {
    entry.1.size > 0 and identical(entry.1, tracks.filter(track => track.key(names) == entry.0))
  }

  // Each key is freed as its group is made, since both might not fit in a request's memory.
  var groups = List<Members>()
  for done, (key, alike) in take by_key {
    invariant every members in groups { members.are_from(tracks, by) }
    invariant every track in tracks {
      keys[..done].has(track.key(names))
        == any members in groups { track.is_in(members.labels, by) }
    }

    invariant groups.all_distinct(members => members.labels)

    shared = labels.only(alike[0].series.labels, names)
    prove alike[0].key(names) == key and alike[0].is_in(shared, by)
    prove every track in tracks { (track.key(names) == key) == track.is_in(shared, by) } by {
      same_key_is_same_group(track, alike[0], shared, by, names)
    }

    prove identical(alike, members_of(shared, tracks, by))
    prove every members in groups { not alike[0].is_in(members.labels, by) }
    groups.push(Members { labels: Frozen.of(shared), tracks: alike })
  }

  groups
}

fn Track.key(self, names: Set<Name>) -> List<(Name, LabelValue)> {
  labels.pairs_named(@series.labels, names)
}

// Returns, for each step, the labels that begin to tell sources apart there. Each comes with the
// positions of the tracks that have it, which are u32s because there can be millions in all.
//
// Series have the same source if they agree on the labels that both sides of a ratio use. Those
// that both select on are left out, since they may be what tells the two sides apart. One that just
// one side selects on stays in, since it's what tells a part's series from the rest of the whole.
fn source_labels(
  tracks: [Track],
  dividend: Selection,
  divisor: Selection,
  step_count: Size,
) -> List<Map<Str, List<u32>>> {
  claim result.size == step_count
  claim every step, new_labels in result {
    every name: Text {
      new_labels.has(name) == begins_to_tell(name, tracks, dividend, divisor, step)
    }
  }

  claim every new_labels in result {
    every name, holders in new_labels { are_holders(holders, tracks, name, tracks.size) }
  }

  (top, bottom) = (first_uses(tracks, :numerator), first_uses(tracks, :denominator))
  var found = List.filled(step_count, Map<Str, List<u32>>())
  prove every name: Text {
    every step: Int {
      begins_to_tell(name, tracks, dividend, divisor, step)
        == (not (dividend.labels.has(name) and divisor.labels.has(name))
          and top.get(name) is some(above)
          and bottom.get(name) is some(below)
          and step == max(above, below))
    }
  }

  for at, track in tracks {
    invariant found.size == step_count
    invariant every step in 0..step_count {
      every label: Text {
        is_due = begins_to_tell(label, tracks, dividend, divisor, step)
        is_listed_so_far(found[step], tracks, label, is_due, at)
      }
    }

    for name, _ in track.series.labels {
      invariant found.size == step_count
      invariant every step in 0..step_count {
        every label: Text {
          done = if _rest.has(label) { at } else { at + 1 }
          is_due = begins_to_tell(label, tracks, dividend, divisor, step)
          is_listed_so_far(found[step], tracks, label, is_due, done)
        }
      }

      if dividend.labels.has(name) and divisor.labels.has(name) { continue }
      if top.get(name) is some(above) and bottom.get(name) is some(below) {
        found[max(above, below)].get_or_insert(name, []).push(u32(at))
      }
    }
  }

  found
}

// Returns the step from which the side uses each label.
fn first_uses(tracks: [Track], side: Side) -> Map<Str, Int> {
  claim every name: Text {
    every step: Int {
      side_uses(tracks, side, name, step) == (result.get(name) is some(first) and first <= step)
    }
  }

  var found = Map<Str, Int>()
  for track in tracks {
    if track.side != side { continue }
    first = track.readings.find_where(reading => reading is not :pending) else continue
    for name, _ in track.series.labels {
      edit earliest = found.get_or_insert(name, first)
      earliest = min(earliest, first)
    }
  }

  found
}

// A number for each of a group's tracks, which is the same for those that have the same source.
type Sources { numbers: List<Int>, unused: Int }
  claim every number in @numbers { number < @unused }

fn Sources.all_alike(count: Size) -> Sources {
  Sources { numbers: List.filled(count, 0), unused: 1 }
}

fn Sources.split_by_each(edit self, tracks: [Track], new_labels: Map<Str, List<u32>>) {
  proved require @numbers.size == tracks.size
  proved require every name, holders in new_labels {
    are_holders(holders, tracks, name, tracks.size)
  }

  claim @numbers.size == tracks.size
  claim every i, a in tracks {
    every j, b in tracks {
      @pairs(i, j)
        == ((old self).pairs(i, j) and every name, _ in new_labels { agree_on(a, b, name) })
    }
  }

  for name, holders in new_labels {
    invariant @numbers.size == tracks.size
    invariant every i, a in tracks {
      every j, b in tracks {
        @pairs(i, j)
          == ((old self).pairs(i, j)
            and every label, _ in new_labels { _rest.has(label) or agree_on(a, b, label) })
      }
    }

    @split(tracks, name, holders)
  }
}

// Tells apart the tracks that differ in one more label. It visits just those that have the label,
// so a query's work is the same whether its labels come into use at one step or at many.
fn Sources.split(edit self, tracks: [Track], name: Str, holders: [u32]) {
  proved require @numbers.size == tracks.size and are_holders(holders, tracks, name, tracks.size)

  claim @numbers.size == tracks.size
  claim every i, a in tracks {
    every j, b in tracks {
      @pairs(i, j) == ((old self).pairs(i, j) and agree_on(a, b, name))
    }
  }

  var renumbered = Map<(Int, Str), Int>()
  for done, at in holders {
    invariant every _, number in renumbered { old @unused <= number < @unused }
    invariant every a, first in renumbered {
      every b, second in renumbered {
        if first == second { a == b }
      }
    }

    invariant every i, track in tracks {
      if any held in holders[..done] { held == i } {
        track.series.labels.get(name) is some(value)
          and renumbered.get(((old @numbers)[i], value[..])) == @numbers[i]
      } else {
        @numbers[i] == (old @numbers)[i]
      }
    }

    key = (@numbers[at], tracks[at].series.labels[name][..])
    @numbers[at] = renumbered.get_or_insert(key, @unused)
    @unused += 1
  }
}

fn sourced_at(tracks: [Track], sources: [Int], side: Side, step: Int) -> List<Sourced> {
  claim identical(result, side_at(tracks, sources, side, step))

  var found = List<Sourced>()
  for i, track in tracks {
    if track.side == side {
      found.push(Sourced { source: sources[i], reading: track.readings[step] })
    }
  }

  found
}

// A query's steps, and the tracks of its two sides. `bottom` is empty if it doesn't divide.
data Sides { times: List<Moment>, top: List<Track>, bottom: List<Track> }

// Selects the query's series and reads them, unless it's over a limit. Its sides share the limits.
fn read_sides(state: State, query: Query, divisor: Selection?, sample_limit: Int) -> Sides {
  claim if succeeds { result.are_of(state, query, divisor) }
  claim succeeds == is_answerable(state, query, divisor, sample_limit)

  (times, step_length) = (step_times(query), query.step_length())
  above = select_within(state, query.select, times.size, max_readings)
  var below = List<Series>(), sample_count = 0
  if divisor is some(selection) {
    below = select_within(state, selection, times.size, max_readings - above.size * times.size)
    sample_count += samples_to_read(state, selection, below, times, step_length)
  }

  sample_count += samples_to_read(state, query.select, above, times, step_length)
  if sample_count > sample_limit {
    fail error.bad_request(
      "a query's spans can have at most {sample_limit} samples",
      code: "too_many_samples",
    )
  }

  top = read_tracks(state, query.select, above, :numerator, times, step_length)
  bottom = match divisor {
    some(selection) => read_tracks(state, selection, below, :denominator, times, step_length)
    none => List<Track>()
  }

  Sides { times, top, bottom }
}

// Returns `start`, and each later step up to and including `end`.
fn step_times(query: Query) -> List<Moment> {
  claim if succeeds {
    are_steps(result, query)
      and are_apart_by(result, query.step_length())
      and result.size == query.step_count()
  }

  claim succeeds == (query.start <= query.end and query.step_count() <= 11_000)

  if query.end < query.start {
    fail error.bad_request("end is before start", code: "bad_range")
  }

  step_length = query.step_length()
  count = (query.end - query.start).micros() / step_length.micros() + 1
  if count > max_steps {
    fail error.bad_request("a query can have at most {max_steps} steps", code: "too_many_steps")
  }

  List.filled_by(count, i => query.start + step_length * i)
}

fn select(state: State, selection: Selection) -> List<Series> {
  claim are_selected(result, state, selection)

  var selected = List<Series>()
  for row in state.series.all().under(selection.metric) {
    invariant every series in selected {
      any key: SeriesKey {
        identical(state.series.row(key), some(series))
          and selection.takes(key, series)
          and not _rest.rows_left().has(key)
      }
    }

    invariant every key: SeriesKey {
      if state.series.row(key) is some(series) and selection.takes(key, series) {
        _rest.rows_left().has(key) or any each in selected { identical(each, series) }
      }
    }

    invariant if state.is_valid() { selected.all_distinct(series => series.id) }

    if labels.matches(row.value().labels, selection.labels) { selected.push(row.value()) }
  }

  selected
}

// Fails if the metric is unknown, or its series would take more than `budget` readings.
fn select_within(
  state: State,
  selection: Selection,
  step_count: Size,
  budget: Int,
) -> List<Series> {
  claim if succeeds { identical(result, select(state, selection)) }
  claim succeeds
    == (state.metrics.row(selection.metric) is not none
      and select(state, selection).size * step_count <= budget)

  if not state.metrics.has(selection.metric) { fail error.new(404, code: "unknown_metric") }
  selected = select(state, selection)
  if selected.size * step_count > budget {
    fail error.bad_request(
      "series times steps can be at most {max_readings}",
      code: "too_many_readings",
    )
  }

  selected
}

// Returns how many samples one side has in the query's spans, or 0 if it doesn't look at spans.
fn samples_to_read(
  state: State,
  selection: Selection,
  selected: [Series],
  times: [Moment],
  step_length: Duration,
) -> Int {
  proved require times.size > 0

  claim result
    == samples_between(state, selection, selected, times[0] - step_length, times[times.size - 1])

  if selection.within_step is :latest { return 0 }
  (start, end) = (times[0] - step_length, times[times.size - 1])
  var count = 0
  for series in selected { count += spans.count_samples(state, series.id, start, end) }
  count
}

fn read_tracks(
  state: State,
  selection: Selection,
  selected: [Series],
  side: Side,
  times: [Moment],
  step_length: Duration,
) -> List<Track> {
  proved require state.metrics.row(selection.metric) is not none
  proved require are_selected(selected, state, selection) and are_apart_by(times, step_length)

  claim are_tracks(result, state, selection, side, times, step_length)

  metric = state.metric(selection.metric)
  timing = Timing { step_length, stale_after: Duration.from_seconds(metric.stale_after_seconds) }

  var tracks = List<Track>()
  for done, series in selected {
    invariant identical(tracks.map(track => track.series), selected[..done])

    shown = match selection.within_step.statistic {
      none => readings.at_each(state, series.id, times, metric.stale_after_seconds)
      some(statistic) => spans.at_each(state, series.id, times, timing, statistic)
    }

    track = Track { side, series, readings: shown }

    // Whichever way it was read, it shows what its selection asked for.
    prove track.is_read_from(state, selection, times, step_length)
    tracks.push(track)
  }

  tracks
}
