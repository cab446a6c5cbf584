// What a query's answer has to be, in terms of the stored rows. Only claims use this.
part of query

// The time of a step, in microseconds.
spec fn Query.time_of(self, step: Int) -> Int {
  @start.micros() + step * (@step_seconds * 1_000_000)
}

// `start`, and every step after it that isn't past `end`.
spec fn are_steps(times: [Moment], query: Query) -> Bool {
  times.size > 0
    and query.time_of(times.size - 1) <= query.end.micros() < query.time_of(times.size)
    and every step, time in times { time.micros() == query.time_of(step) }
}

spec fn Selection.takes(self, key: SeriesKey, series: Series) -> Bool {
  key.0 == @metric and every name, value in @labels { series.labels.get(name) == value }
}

// Every series of the metric that has the selection's labels, once each, and no others.
spec fn are_selected(found: [Series], state: State, selection: Selection) -> Bool {
  has_no_others = every series in found {
    any key: SeriesKey {
      identical(state.series.row(key), some(series)) and selection.takes(key, series)
    }
  }

  has_all = every key: SeriesKey {
    if state.series.row(key) is some(series) and selection.takes(key, series) {
      any each in found { identical(each, series) }
    }
  }

  has_no_others and has_all and if state.is_valid() { found.all_distinct(series => series.id) }
}

// What the series shows at each of `times`, under its own metric's limit on silence.
spec fn Track.is_read_from(
  self,
  state: State,
  selection: Selection,
  times: [Moment],
  step_length: Duration,
) -> Bool {
  state.metrics.row(selection.metric) is some(settings)
    and @readings.size == times.size
    and every i in 0..times.size {
      selection.within_step.shows(
        state,
        @series.id,
        times[i],
        step_length,
        settings.stale_after_seconds,
        @readings[i],
      )
    }
}

spec fn WithinStep.shows(
  self,
  state: State,
  id: SeriesId,
  at: Moment,
  step_length: Duration,
  stale_after_seconds: StaleAfter,
  shown: Reading,
) -> Bool {
  timing = Timing { step_length, stale_after: Duration.from_seconds(stale_after_seconds) }
  match self {
    :latest => readings.shows(state, id, at, stale_after_seconds, shown)
    :average => spans.shows(state, id, at, timing, :average, shown)
    :max => spans.shows(state, id, at, timing, :max, shown)
    :min => spans.shows(state, id, at, timing, :min, shown)
    :increase => spans.shows(state, id, at, timing, :increase, shown)
  }
}

// One track for each selected series.
spec fn are_tracks(
  tracks: [Track],
  state: State,
  selection: Selection,
  side: Side,
  times: [Moment],
  step_length: Duration,
) -> Bool {
  are_selected(tracks.map(track => track.series), state, selection) and every track in tracks {
    track.side == side and track.is_read_from(state, selection, times, step_length)
  }
}

spec fn Track.is_in(self, group: Labels, by: [Name]) -> Bool {
  every name: Name {
    if by.has(name) { group.get(name) == @series.labels.get(name) } else { not group.has(name) }
  }
}

// Each track is in a group, no group is empty, and no two groups have the same labels.
spec fn is_grouping(groups: [Members], tracks: [Track], by: [Name]) -> Bool {
  has_all = every track in tracks {
    any group in groups { track.is_in(group.labels, by) }
  }

  has_all
    and groups.all_distinct(group => group.labels)
    and every group in groups { group.are_from(tracks, by) }
}

spec fn Members.are_from(self, tracks: [Track], by: [Name]) -> Bool {
  @tracks.size > 0 and identical(@tracks, members_of(@labels, tracks, by))
}

spec fn members_of(group: Labels, tracks: [Track], by: [Name]) -> [Track] {
  tracks.filter(track => track.is_in(group, by))
}

proof fn same_key_is_same_group(
  track: Track,
  member: Track,
  group: Labels,
  by: [Name],
  names: Set<Name>,
) {
  require member.is_in(group, by), every name: Name { names.has(name) == by.has(name) }
  claim (track.key(names) == member.key(names)) == track.is_in(group, by)

  labels.pairs_agree(track.series.labels, member.series.labels, names)
}

// Every track has a reading for every step, but a spec function needs a value for any input.
spec fn Track.at(self, step: Int) -> Reading {
  if 0 <= step < @readings.size { @readings[step] } else { :pending }
}

spec fn Point.is_of(self, members: [Track], combiner: Combiner, step: Int) -> Bool {
  Combined { value: @value, live: @live, stale: @stale }.is_of(
    combiner,
    members.map(track => track.at(step)),
  )
}

spec fn are_totals(points: [Point], members: [Track], combiner: Combiner, times: [Moment]) -> Bool {
  points.size == times.size and every step, point in points {
    point.time == times[step] and point.is_of(members, combiner, step)
  }
}

// The whole answer to a query that doesn't divide.
spec fn is_right_total(answer: Answer<Point>, state: State, query: Query) -> Bool {
  any times: List<Moment> {
    any tracks: List<Track> {
      any groups: List<Members> { is_total_of(answer, state, query, times, tracks, groups) }
    }
  }
}

spec fn is_total_of(
  answer: Answer<Point>,
  state: State,
  query: Query,
  times: [Moment],
  tracks: [Track],
  groups: [Members],
) -> Bool {
  are_steps(times, query)
    and are_tracks(tracks, state, query.select, :numerator, times, query.step_length())
    and is_grouping(groups, tracks, query.by)
    and answer.groups.size == groups.size
    and every i, group in answer.groups {
      group.labels == groups[i].labels
        and are_totals(group.points, groups[i].tracks, query.select.combiner(), times)
    }
}

spec fn Sides.are_of(self, state: State, query: Query, divisor: Selection?) -> Bool {
  are_steps(@times, query)
    and are_tracks(@top, state, query.select, :numerator, @times, query.step_length())
    and if divisor is some(selection) {
      are_tracks(@bottom, state, selection, :denominator, @times, query.step_length())
    }
}

// A query is refused just when a metric is unknown, or it's outside the limits.
spec fn is_answerable(state: State, query: Query, divisor: Selection?, sample_limit: Int) -> Bool {
  series_count = select(state, query.select).size
  sample_count = query.samples_of(state, query.select)
  state.metrics.row(query.select.metric) is not none and match divisor {
    none => query.is_within_limits(series_count) and sample_count <= sample_limit
    some(selection) => state.metrics.row(selection.metric) is not none
      and query.is_within_limits(series_count + select(state, selection).size)
      and sample_count + query.samples_of(state, selection) <= sample_limit
  }
}

spec fn Query.step_count(self) -> Int {
  (@end.micros() - @start.micros()) / (@step_seconds * 1_000_000) + 1
}

// The numbers are README.md's, so a change to the code's constants is noticed.
spec fn Query.is_within_limits(self, series_count: Int) -> Bool {
  @start <= @end and @step_count() <= 11_000 and series_count * @step_count() <= 500_000
}

// How many samples a side's series have in the query's spans, or 0 if the side is `latest`.
spec fn Query.samples_of(self, state: State, selection: Selection) -> Int {
  last_step = @start + @step_length() * ((@end - @start) / @step_length())
  samples_between(state, selection, select(state, selection), @start - @step_length(), last_step)
}

spec fn samples_between(
  state: State,
  selection: Selection,
  selected: [Series],
  start: Moment,
  end: Moment,
) -> Int {
  if selection.within_step is :latest { return 0 }
  selected.sum(series => spans.sample_count(state, series.id, start, end))
}

spec fn are_apart_by(times: [Moment], step_length: Duration) -> Bool {
  times.size > 0
    and step_length > 0s
    and times.is_sorted()
    and every i in 1..times.size { times[i] - times[i - 1] == step_length }
}

spec fn Track.has_reported(self, step: Int) -> Bool {
  any earlier, reading in @readings { earlier <= step and reading is not :pending }
}

// That depends on the step's time and the samples up to it, and not on a query's other steps.
pub proof fn reporting_goes_by_sample_times(
  track: Track,
  state: State,
  selection: Selection,
  times: [Moment],
  step_length: Duration,
  step: Int,
) {
  require track.is_read_from(state, selection, times, step_length),
    times.is_sorted(),
    0 <= step < times.size
  claim track.has_reported(step) == any time: Moment {
    time <= times[step] and state.samples.row((track.series.id, time)) is not none
  }
}

spec fn side_uses(tracks: [Track], side: Side, name: Str, step: Int) -> Bool {
  any track in tracks {
    track.side == side and track.series.labels.has(name) and track.has_reported(step)
  }
}

// Both sides use the label, and they don't both select on it.
spec fn tells_sources_apart(
  name: Str,
  tracks: [Track],
  dividend: Selection,
  divisor: Selection,
  step: Int,
) -> Bool {
  side_uses(tracks, :numerator, name, step)
    and side_uses(tracks, :denominator, name, step)
    and not (dividend.labels.has(name) and divisor.labels.has(name))
}

spec fn have_same_source(
  a: Track,
  b: Track,
  tracks: [Track],
  dividend: Selection,
  divisor: Selection,
  step: Int,
) -> Bool {
  every name: Text {
    if tells_sources_apart(name, tracks, dividend, divisor, step) { agree_on(a, b, name) }
  }
}

spec fn agree_on(a: Track, b: Track, name: Str) -> Bool {
  a.series.labels.get(name) == b.series.labels.get(name)
}

spec fn are_sources(
  numbers: [Int],
  tracks: [Track],
  dividend: Selection,
  divisor: Selection,
  step: Int,
) -> Bool {
  numbers.size == tracks.size and every i, a in tracks {
    every j, b in tracks {
      (numbers[i] == numbers[j]) == have_same_source(a, b, tracks, dividend, divisor, step)
    }
  }
}

spec fn side_at(tracks: [Track], sources: [Int], side: Side, step: Int) -> [Sourced] {
  last = tracks.last() else return []
  earlier = side_at(tracks[..tracks.size - 1], sources, side, step)
  source = sources.get(tracks.size - 1) else 0
  if last.side == side { earlier + [Sourced { source, reading: last.at(step) }] } else { earlier }
}

spec fn RatioPoint.is_of(
  self,
  sources: [Int],
  members: [Track],
  dividend: Selection,
  divisor: Selection,
  step: Int,
) -> Bool {
  are_sources(sources, members, dividend, divisor, step)
    and Ratio { value: @value, numerator: @numerator, denominator: @denominator }.is_of(
      dividend.combiner(),
      side_at(members, sources, :numerator, step),
      divisor.combiner(),
      side_at(members, sources, :denominator, step),
    )
}

spec fn are_ratios(
  points: [RatioPoint],
  members: [Track],
  dividend: Selection,
  divisor: Selection,
  times: [Moment],
) -> Bool {
  points.map(point => point.time) == times and every step, point in points {
    any sources: List<Int> { point.is_of(sources, members, dividend, divisor, step) }
  }
}

// The whole answer to a query that divides.
spec fn is_right_ratio(
  answer: Answer<RatioPoint>,
  state: State,
  query: Query,
  divisor: Selection,
) -> Bool {
  any times: List<Moment> {
    any top: List<Track> {
      any bottom: List<Track> {
        any groups: List<Members> {
          is_ratio_of(answer, state, query, divisor, times, top, bottom, groups)
        }
      }
    }
  }
}

spec fn is_ratio_of(
  answer: Answer<RatioPoint>,
  state: State,
  query: Query,
  divisor: Selection,
  times: [Moment],
  top: [Track],
  bottom: [Track],
  groups: [Members],
) -> Bool {
  are_steps(times, query)
    and are_tracks(top, state, query.select, :numerator, times, query.step_length())
    and are_tracks(bottom, state, divisor, :denominator, times, query.step_length())
    and is_grouping(groups, top + bottom, query.by)
    and answer.groups.size == groups.size
    and every i, group in answer.groups {
      group.labels == groups[i].labels
        and are_ratios(group.points, groups[i].tracks, query.select, divisor, times)
    }
}

// The rest of this file describes how the code finds sources, and not what the answer has to be.

spec fn begins_to_tell(
  name: Str,
  tracks: [Track],
  dividend: Selection,
  divisor: Selection,
  step: Int,
) -> Bool {
  tells_sources_apart(name, tracks, dividend, divisor, step)
    and not tells_sources_apart(name, tracks, dividend, divisor, step - 1)
}

// The positions of the tracks that have the label, among the first `count`, in order.
spec fn are_holders(holders: [u32], tracks: [Track], name: Str, count: Int) -> Bool {
  is_rising = every i in 0..holders.size {
    every j in 0..i { holders[j] < holders[i] }
  }

  is_rising
    and (every at in holders {
      at < count and at < tracks.size and tracks[at].series.labels.has(name)
    })
    and every at, track in tracks {
      if at < count and track.series.labels.has(name) {
        any held in holders { held == at }
      }
    }
}

// A label that's due is listed, unless none of the first `count` tracks has it. No other is listed.
spec fn is_listed_so_far(
  listed: Map<Str, List<u32>>,
  tracks: [Track],
  name: Str,
  is_due: Bool,
  count: Int,
) -> Bool {
  if listed.get(name) is some(holders) {
    is_due and are_holders(holders, tracks, name, count)
  } else {
    not is_due or are_holders([], tracks, name, count)
  }
}

spec fn Sources.pairs(self, i: Int, j: Int) -> Bool { @numbers.get(i) == @numbers.get(j) }
