// What a query's answer has to be, in terms of the stored rows. Only claims use this.
part of query

spec fn Point.is_of(self, members: [Track], combiner: Combiner, step: Int) -> Bool {
  Combined { value: @value, live: @live, stale: @stale }.is_of(
    combiner,
    members.map(track => track.at(step)),
  )
}

spec fn are_totals(points: [Point], members: [Track], combiner: Combiner, times: [Moment]) -> Bool {
  points.size == times.size and every step, point in points {
    point.time == times[step] and point.is_of(members, combiner, step)
  }
}

// The whole answer to a query that doesn't divide.
spec fn is_right_total(answer: Answer<Point>, state: State, query: Query) -> Bool {
  any times: List<Moment> {
    any tracks: List<Track> {
      any groups: List<Members> { is_total_of(answer, state, query, times, tracks, groups) }
    }
  }
}

spec fn is_total_of(
  answer: Answer<Point>,
  state: State,
  query: Query,
  times: [Moment],
  tracks: [Track],
  groups: [Members],
) -> Bool {
  are_steps(times, query)
    and are_tracks(tracks, state, query.select, :numerator, times, query.step_length())
    and is_grouping(groups, tracks, query.by)
    and answer.groups.size == groups.size
    and every i, group in answer.groups {
      group.labels == groups[i].labels
        and are_totals(group.points, groups[i].tracks, query.select.combiner(), times)
    }
}

spec fn side_uses(tracks: [Track], side: Side, name: Str, step: Int) -> Bool {
  any track in tracks {
    track.side == side and track.series.labels.has(name) and track.has_reported(step)
  }
}

// Both sides use the label, and they don't both select on it.
spec fn tells_sources_apart(
  name: Str,
  tracks: [Track],
  dividend: Selection,
  divisor: Selection,
  step: Int,
) -> Bool {
  side_uses(tracks, :numerator, name, step)
    and side_uses(tracks, :denominator, name, step)
    and not (dividend.labels.has(name) and divisor.labels.has(name))
}

spec fn have_same_source(
  a: Track,
  b: Track,
  tracks: [Track],
  dividend: Selection,
  divisor: Selection,
  step: Int,
) -> Bool {
  every name: Text {
    if tells_sources_apart(name, tracks, dividend, divisor, step) { agree_on(a, b, name) }
  }
}

spec fn agree_on(a: Track, b: Track, name: Str) -> Bool {
  a.series.labels.get(name) == b.series.labels.get(name)
}

spec fn are_sources(
  numbers: [Int],
  tracks: [Track],
  dividend: Selection,
  divisor: Selection,
  step: Int,
) -> Bool {
  numbers.size == tracks.size and every i, a in tracks {
    every j, b in tracks {
      (numbers[i] == numbers[j]) == have_same_source(a, b, tracks, dividend, divisor, step)
    }
  }
}

spec fn side_at(tracks: [Track], sources: [Int], side: Side, step: Int) -> [Sourced] {
  last = tracks.last() else return []
  earlier = side_at(tracks[..tracks.size - 1], sources, side, step)
  source = sources.get(tracks.size - 1) else 0
  if last.side == side { earlier + [Sourced { source, reading: last.at(step) }] } else { earlier }
}

spec fn RatioPoint.is_of(
  self,
  sources: [Int],
  members: [Track],
  dividend: Selection,
  divisor: Selection,
  step: Int,
) -> Bool {
  are_sources(sources, members, dividend, divisor, step)
    and Ratio { value: @value, numerator: @numerator, denominator: @denominator }.is_of(
      dividend.combiner(),
      side_at(members, sources, :numerator, step),
      divisor.combiner(),
      side_at(members, sources, :denominator, step),
    )
}

spec fn are_ratios(
  points: [RatioPoint],
  members: [Track],
  dividend: Selection,
  divisor: Selection,
  times: [Moment],
) -> Bool {
  points.map(point => point.time) == times and every step, point in points {
    any sources: List<Int> { point.is_of(sources, members, dividend, divisor, step) }
  }
}

// The whole answer to a query that divides.
spec fn is_right_ratio(
  answer: Answer<RatioPoint>,
  state: State,
  query: Query,
  divisor: Selection,
) -> Bool {
  any times: List<Moment> {
    any top: List<Track> {
      any bottom: List<Track> {
        any groups: List<Members> {
          is_ratio_of(answer, state, query, divisor, times, top, bottom, groups)
        }
      }
    }
  }
}

spec fn is_ratio_of(
  answer: Answer<RatioPoint>,
  state: State,
  query: Query,
  divisor: Selection,
  times: [Moment],
  top: [Track],
  bottom: [Track],
  groups: [Members],
) -> Bool {
  are_steps(times, query)
    and are_tracks(top, state, query.select, :numerator, times, query.step_length())
    and are_tracks(bottom, state, divisor, :denominator, times, query.step_length())
    and is_grouping(groups, top + bottom, query.by)
    and answer.groups.size == groups.size
    and every i, group in answer.groups {
      group.labels == groups[i].labels
        and are_ratios(group.points, groups[i].tracks, query.select, divisor, times)
    }
}

// The rest of this file describes how the code finds sources, and not what the answer has to be.

spec fn begins_to_tell(
  name: Str,
  tracks: [Track],
  dividend: Selection,
  divisor: Selection,
  step: Int,
) -> Bool {
  tells_sources_apart(name, tracks, dividend, divisor, step)
    and not tells_sources_apart(name, tracks, dividend, divisor, step - 1)
}

// The positions of the tracks that have the label, among the first `count`, in order.
spec fn are_holders(holders: [u32], tracks: [Track], name: Str, count: Int) -> Bool {
  is_rising = every i in 0..holders.size {
    every j in 0..i { holders[j] < holders[i] }
  }

  is_rising
    and (every at in holders {
      at < count and at < tracks.size and tracks[at].series.labels.has(name)
    })
    and every at, track in tracks {
      if at < count and track.series.labels.has(name) {
        any held in holders { held == at }
      }
    }
}

// A label that's due is listed, unless none of the first `count` tracks has it. No other is listed.
spec fn is_listed_so_far(
  listed: Map<Str, List<u32>>,
  tracks: [Track],
  name: Str,
  is_due: Bool,
  count: Int,
) -> Bool {
  if listed.get(name) is some(holders) {
    is_due and are_holders(holders, tracks, name, count)
  } else {
    not is_due or are_holders([], tracks, name, count)
  }
}

spec fn Sources.pairs(self, i: Int, j: Int) -> Bool { @numbers.get(i) == @numbers.get(j) }
