// Recording the samples that agents post.
import json { Json }
import settings
import server/http { Request, Response }
import server/verbs { Verbs }
import ./access { Writer }
import ./labels { Labels, Name }
import ./state { database, Metric, Series, SeriesKey, State, Value }

pub fn add_routes(edit router: http.Router<Text>) {
  router.with(http.Options { max_body: 4 << 20, cpu: 1s }, group => {
    group.write("POST /samples", post)
  })
}

// A cap doesn't stop an agent from inventing metrics. This does, before their series fill the
// memory and existing ones can't record either.
pub data Quota { max_series: Int }

pub data Sample is Json { metric: Name, time: Moment, value: Value, labels: Labels = Map() }

// Other writers wait while a batch is saved, so its size is limited.
type Samples = List<Sample> where it.size <= 5000, "can have at most 5000 samples"
data Batch is Json { samples: Samples }

pub type Refusal =
  | conflict     // The series already has another value at that time.
  | cap_reached  // The series would be new, and its metric has as many as it may.
  | store_full   // The series would be new, and the whole store has as many as it may.

data Refused { index: Int, reason: Refusal }
data Receipt is Json { recorded: Int, refused: List<Refused> }

// Each sample stands or falls alone, so one that's refused doesn't cost the agent the others.
fn post(writer: Writer, request: Request, batch: Batch) -> Response {
  quota = settings.Given<Quota>.get()
  database.write(request, writer.caller, (state, _) => {
    var refused = List<Refused>()
    for index, sample in batch.samples {
      if record(edit state, sample, quota) is some(reason) {
        refused.push(Refused { index, reason })
      }
    }

    http.json_of(200, Receipt { recorded: batch.samples.size - refused.size, refused })
  })
}

// Stores the sample, or returns why it can't. Storing one again changes nothing, so an agent can
// always send a batch a second time.
pub fn record(edit state: State, sample: Sample, quota: Quota) -> Refusal? {
  key = (sample.metric, labels.key(sample.labels))
  if not state.series.has(key) {
    if is_at_cap(state, sample.metric) { return :cap_reached }
    if state.series.size() >= quota.max_series { return :store_full }
    add_series(edit state, key, sample.labels)
  }

  id = state.series.get(key)?.id else panic("the series was found or added")
  if state.samples.get((id, sample.time)) is some(stored) {
    return if stored == sample.value { none } else { :conflict }
  }

  state.samples.insert((id, sample.time), sample.value)
  none
}

fn is_at_cap(state: State, metric: Str) -> Bool {
  state.series.count_under(metric) >= state.metric(metric).max_series
}

fn add_series(edit state: State, key: SeriesKey, series_labels: Labels) {
  if not state.metrics.has(key.0) { state.metrics.insert(key.0, Metric {}) }
  id = state.series.size()  // No series is ever removed, so this is unused.
  state.series.insert(key, Series { id, labels: series_labels })
}
