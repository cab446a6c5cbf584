// Grouped range queries: select series, read them all at the same times, and combine each group.
part query_spec

import json { Json }
import server/http { Request, Response }
import server/verbs { Verbs }
import ./access { Reader }
import ./aggregates { Combined, Combiner }
import ./grouping { Members, grouped, is_grouping }
import ./labels { Labels }
import ./pairing { RatioPoint, are_ratios, ratio_points }
import ./query_form { Query, Selection }
import ./state { State }
import ./tracks {
  Side, Sides, Track, are_steps, are_tracks, is_answerable, max_samples, read_sides,
}

pub fn add_routes(edit router: http.Router<Text>) { router.read("POST /query", post) }

data Answer<P> { groups: List<Group<P>> }
Answer<P: Json> is Json

data Group<P> { labels: Frozen<Labels>, points: List<P> }

data Point { time: Moment, value: F64?, live: Int, stale: Int }
Point is Json { writes_null = true }

fn post(reader: Reader, request: Request, query: Query) -> Response {
  reader.read(request, state => match query.divide_by {
    none => http.json_of(200, totals(state, query))
    some(divisor) => http.json_of(200, ratios(state, query, divisor))
  })
}

fn totals(state: State, query: Query, sample_limit: Int = max_samples) -> Answer<Point> {
  claim if succeeds { is_right_total(result, state, query) }
  claim succeeds == is_answerable(state, query, none, sample_limit)

  Sides { times, top, .. } = read_sides(state, query, none, sample_limit)
  groups = grouped(top, query.by)
  answer = Answer {
    groups: groups.map(members => Group {
      labels: members.labels,
      points: total_points(members.tracks, query.select.combiner(), times),
    }),
  }

  // These are the steps, tracks and groups that `is_right_total` says exist.
  prove is_total_of(answer, state, query, times, top, groups)
  answer
}

fn total_points(members: [Track], combiner: Combiner, times: [Moment]) -> List<Point> {
  claim are_totals(result, members, combiner, times)

  List.filled_by(times.size, step => {
    combined = aggregates.combine(combiner, members.map(track => track.readings[step]))
    Point { time: times[step], value: combined.value, live: combined.live, stale: combined.stale }
  })
}

fn ratios(
  state: State,
  query: Query,
  divisor: Selection,
  sample_limit: Int = max_samples,
) -> Answer<RatioPoint> {
  claim if succeeds { is_right_ratio(result, state, query, divisor) }
  claim succeeds == is_answerable(state, query, divisor, sample_limit)

  Sides { times, top, bottom } = take read_sides(state, query, divisor, sample_limit)
  spec sides = (top, bottom)
  groups = grouped(top + bottom, query.by)
  answer = Answer {
    groups: groups.map(members => Group {
      labels: members.labels,
      points: ratio_points(members.tracks, query.select, divisor, times),
    }),
  }

  // These are the steps, tracks and groups that `is_right_ratio` says exist.
  prove is_ratio_of(answer, state, query, divisor, times, sides.0, sides.1, groups)
  answer
}
