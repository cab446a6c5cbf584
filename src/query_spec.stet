// What a query's answer has to be, in terms of the stored rows. Only claims use this.
part of query

spec fn Point.is_of(self, members: [Track], combiner: Combiner, step: Int) -> Bool {
  Combined { value: @value, live: @live, stale: @stale }.is_of(
    combiner,
    members.map(track => track.at(step)),
  )
}

spec fn are_totals(points: [Point], members: [Track], combiner: Combiner, times: [Moment]) -> Bool {
  points.size == times.size and every step, point in points {
    point.time == times[step] and point.is_of(members, combiner, step)
  }
}

// The whole answer to a query that doesn't divide.
spec fn is_right_total(answer: Answer<Point>, state: State, query: Query) -> Bool {
  any times: List<Moment> {
    any tracks: List<Track> {
      any groups: List<Members> { is_total_of(answer, state, query, times, tracks, groups) }
    }
  }
}

spec fn is_total_of(
  answer: Answer<Point>,
  state: State,
  query: Query,
  times: [Moment],
  tracks: [Track],
  groups: [Members],
) -> Bool {
  are_steps(times, query)
    and are_tracks(tracks, state, query.select, :numerator, times, query.step_length())
    and is_grouping(groups, tracks, query.by)
    and answer.groups.size == groups.size
    and every i, group in answer.groups {
      group.labels == groups[i].labels
        and are_totals(group.points, groups[i].tracks, query.select.combiner(), times)
    }
}

// The whole answer to a query that divides.
spec fn is_right_ratio(
  answer: Answer<RatioPoint>,
  state: State,
  query: Query,
  divisor: Selection,
) -> Bool {
  any times: List<Moment> {
    any top: List<Track> {
      any bottom: List<Track> {
        any groups: List<Members> {
          is_ratio_of(answer, state, query, divisor, times, top, bottom, groups)
        }
      }
    }
  }
}

spec fn is_ratio_of(
  answer: Answer<RatioPoint>,
  state: State,
  query: Query,
  divisor: Selection,
  times: [Moment],
  top: [Track],
  bottom: [Track],
  groups: [Members],
) -> Bool {
  are_steps(times, query)
    and are_tracks(top, state, query.select, :numerator, times, query.step_length())
    and are_tracks(bottom, state, divisor, :denominator, times, query.step_length())
    and is_grouping(groups, top + bottom, query.by)
    and answer.groups.size == groups.size
    and every i, group in answer.groups {
      group.labels == groups[i].labels
        and are_ratios(group.points, groups[i].tracks, query.select, divisor, times)
    }
}
