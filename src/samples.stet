// Recording the samples that agents post.
import json { Json }
import settings
import server/http { Request, Response }
import server/verbs { Verbs }
import ./access { Writer }
import ./labels { Labels, Name }
import ./state { database, Metric, Series, SeriesId, SeriesKey, State, Value }

pub fn add_routes(edit router: http.Router<Text>) {
  router.with(http.Options { max_body: 4 << 20, cpu: 1s }, group => {
    group.write("POST /samples", post)
  })
}

// A cap doesn't stop an agent from inventing metrics. This does, before their series fill the
// memory and existing ones can't record either.
pub data Quota { max_series: Int }

pub data Sample is Json { metric: Name, time: Moment, value: Value, labels: Labels = Map() }

// Other writers wait while a batch is saved, so its size is limited.
type Samples = List<Sample> where it.size <= 5000, "can have at most 5000 samples"
data Batch is Json { samples: Samples }

pub type Refusal =
  | conflict     // The series already has another value at that time.
  | cap_reached  // The series would be new, and its metric has as many as it may.
  | store_full   // The series would be new, and the whole store has as many as it may.

data Refused { index: Int, reason: Refusal }
data Receipt is Json { recorded: Int, refused: List<Refused> }

// Each sample stands or falls alone, so one that's refused doesn't cost the agent the others.
fn post(writer: Writer, request: Request, batch: Batch) -> Response {
  quota = settings.Given<Quota>.get()
  database.write(request, writer.caller, (state, _) => {
    var refused = List<Refused>()
    spec at_start = state
    for index, sample in batch.samples {
      invariant keeps_samples(at_start, state)

      if record(edit state, sample, quota) is some(reason) {
        refused.push(Refused { index, reason })
      }
    }

    http.json_of(200, Receipt { recorded: batch.samples.size - refused.size, refused })
  })
}

spec fn keeps_samples(before: State, after: State) -> Bool {
  every key: (SeriesId, Moment) {
    before.samples.row(key) is none or identical(after.samples.row(key), before.samples.row(key))
  }
}

// Stores the sample, or returns why it can't. Storing one again changes nothing, so an agent can
// always send a batch a second time.
pub fn record(edit state: State, sample: Sample, quota: Quota) -> Refusal? {
  spec series_key = (sample.metric, labels.key(sample.labels))

  claim keeps_samples(old state, state)

  // A sample that isn't refused is stored in its series.
  claim if result is none {
    state.series.row(series_key) is some(series)
      and state.samples.row((series.id, sample.time)) == sample.value
  }

  // An existing series is only ever refused for a time at which it already has a sample.
  claim if (old state).series.row(series_key) is some(series) {
    result is none or (old state).samples.row((series.id, sample.time)) is not none
  }

  // The cap refuses a sample exactly when its series would be one too many.
  claim (result is some(:cap_reached))
    == ((old state).series.row(series_key) is none
      and (old state).series.count_in(:under(sample.metric))
        >= ((old state).metrics.row(sample.metric) else Metric {}).max_series)

  key = (sample.metric, labels.key(sample.labels))
  if not state.series.has(key) {
    if is_at_cap(state, sample.metric) { return :cap_reached }
    if state.series.size() >= quota.max_series { return :store_full }
    add_series(edit state, key, sample.labels)
  }

  id = state.series.get(key)?.id else panic("the series was found or added")
  if state.samples.get((id, sample.time)) is some(stored) {
    return if stored == sample.value { none } else { :conflict }
  }

  state.samples.insert((id, sample.time), sample.value)
  none
}

fn is_at_cap(state: State, metric: Str) -> Bool {
  state.series.count_under(metric) >= state.metric(metric).max_series
}

fn add_series(edit state: State, key: SeriesKey, series_labels: Labels) {
  if not state.metrics.has(key.0) { state.metrics.insert(key.0, Metric {}) }
  id = state.series.size()  // No series is ever removed, so this is unused.
  state.series.insert(key, Series { id, labels: Frozen.of(series_labels) })
}
