// Grouped range queries: select series, read them all at the same times, and combine each group.
import error
import json { Json }
import server/http { Request, Response }
import server/verbs { Verbs }
import ./access { Reader }
import ./aggregates { Aggregate, Combined }
import ./labels { Labels, Name }
import ./readings { Reading }
import ./state { database, State }

pub fn add_routes(edit router: http.Router<Text>) { router.read("POST /query", post) }

// A query's work and the size of its reply both grow with its series times its steps.
const max_steps = 11_000
const max_readings = 500_000

type StepSeconds = Int where 1 <= it <= 366 * 86_400
type GroupBy = List<Name> where it.size <= labels.max_labels, "can have at most 16 names"

data Selection { metric: Name, labels: Labels = Map(), aggregate: Aggregate }

data Query is Json {
  select: Selection,
  by: GroupBy = [],
  start: Moment,
  end: Moment,
  step_seconds: StepSeconds,
}

data Group { labels: Labels, points: List<Point> }
data Answer is Json { groups: List<Group> }

data Point { time: Moment, value: F64?, live: Int, stale: Int }
Point is Json { writes_null = true }

// A series, and what it shows at each of the query's steps.
data Track { labels: Labels, readings: List<Reading> }

fn post(_: Reader, request: Request, query: Query) -> Response {
  database.read(request, state => http.json_of(200, answer(state, query)))
}

fn answer(state: State, query: Query) -> Answer {
  times = step_times(query)
  tracks = read_tracks(state, query.select, times)
  var groups = List<Group>()
  for _, members in tracks.group_by(track => labels.key(labels.only(track.labels, query.by))) {
    points = List.filled_by(times.size, step => {
      Combined { value, live, stale } = combine_at(query.select.aggregate, members, step)
      Point { time: times[step], value, live, stale }
    })

    groups.push(Group { labels: labels.only(members[0].labels, query.by), points })
  }

  groups.sort_by(group => labels.key(group.labels))
  Answer { groups }
}

// Returns `start`, and each later step up to and including `end`.
fn step_times(query: Query) -> List<Moment> {
  if query.end < query.start {
    fail error.bad_request("end is before start", code: "bad_range")
  }

  step = Duration.from_seconds(query.step_seconds)
  count = (query.end - query.start).micros() / step.micros() + 1
  if count > max_steps {
    fail error.bad_request("a query can have at most {max_steps} steps", code: "too_many_steps")
  }

  List.filled_by(count, i => query.start + step * i)
}

fn read_tracks(state: State, selection: Selection, times: [Moment]) -> List<Track> {
  metric = state.metrics.get(selection.metric) else fail error.new(404, code: "unknown_metric")
  selected = state.series.all()
    .under(selection.metric)
    .values()
    .filter(series => labels.matches(series.labels, selection.labels))

  if selected.size * times.size > max_readings {
    fail error.bad_request(
      "series times steps can be at most {max_readings}",
      code: "too_many_readings",
    )
  }

  selected.map(series => Track {
    labels: series.labels,
    readings: times.map(at => {
      readings.reading(readings.latest(state, series.id, at), at, metric.stale_after_seconds)
    }),
  })
}

fn combine_at(aggregate: Aggregate, tracks: [Track], step: Int) -> Combined {
  aggregates.combine(aggregate, tracks.map(track => track.readings[step]))
}
