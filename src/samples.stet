// Recording the samples that agents post.
import error
import json { Json, RawJson }
import semaphore
import tasks
import server/http { Request, Response }
import server/rules
import server/verbs { Verbs }
import ./access { Writer }
import ./batches { Batch, Entry, Sample }
import ./labels { Labels }
import ./room { Quota }
import ./state { database, Metric, Series, SeriesId, SeriesKey, State }

pub fn add_routes(edit router: http.Router<Text>) {
  router.with(http.Options { max_body: 4 << 20, cpu: 1s }, group => {
    group.write("POST /samples", post)
  })
}

// Batches that add series take turns, or many could be given the same room.
pub locked port Growth = semaphore.Semaphore

pub type Refusal =
  | invalid      // It can't be read as a sample.
  | conflict     // The series already has another value at that time.
  | cap_reached  // The series would be new, and its metric has as many as it may.
  | store_full   // The series would be new, and the whole store has no room for another.

data Refused { index: Int, reason: Refusal, message: Text? = none }
data Receipt is Json { recorded: Int, refused: List<Refused> }

fn post(
  writer: Writer,
  request: Request,
  whole: http.Later<Batch<Sample>>,
  in_parts: http.Later<Batch<RawJson>>,
) -> Response {
  entries = batches.entries(whole, in_parts)
  var quota = room.current_quota()
  if needs_turn(writer, entries, quota) {
    // The batches ahead may have taken the room. This one then gives up its turn before it's saved,
    // or those behind it would wait for a sync each, and could run out of time.
    saved: Response? = semaphore.with_permit(Growth, () => {
      quota = room.current_quota()
      if needs_turn(writer, entries, quota) {
        some(save(writer, request, entries, quota))
      } else {
        none
      }
    }) catch tasks.CancelReason(_) {
      fail error.unavailable("a batch with new series didn't get its turn")
    }

    if saved is some(response) { return response }
  }

  save(writer, request, entries, quota)
}

fn needs_turn(writer: Writer, entries: [Entry], quota: Quota) -> Bool {
  writer.finds(
    state => entries.any(
      entry => entry is :valid(sample) and would_add_series(state, sample, quota)
    )
  )
}

fn save(writer: Writer, request: Request, entries: [Entry], quota: Quota) -> Response {
  // A batch is safe to send twice as it is, and the store keeps only so many keys for a caller.
  database.write(request, rules.caller(writer.caller).ignore_idempotency_key(), (state, _) => {
    // The reply is made from the receipt for the batch that was sent.
    claim before record_batch(_, recorded, _) { identical(recorded, entries) }
    claim before http.json_of<Receipt>(_, sent) {
      last record_batch returned receipt and sent == receipt
    }

    http.json_of(200, record_batch(edit state, entries, quota))
  })
}

// Each sample stands or falls alone, so one that's refused doesn't cost the agent the others.
fn record_batch(edit state: State, entries: [Entry], quota: Quota) -> Receipt {
  claim only_adds(old state, state, quota)
  claim if (old state).is_valid() { state.is_valid() }

  // The receipt lists just the samples that aren't in the store, once each and in order, with a
  // reason that's true. It counts the others.
  claim if (old state).is_valid() { is_true_list(result.refused, state, entries, quota) }
  claim is_in_order(result.refused) and result.recorded + result.refused.size == entries.size

  // A batch that begins under the quota doesn't end over it.
  claim state.series.count_in(:all) <= max((old state).series.count_in(:all), quota.max_series)

  // Nothing is stored that wasn't in the batch.
  claim if (old state).is_valid() { adds_only_from(entries, old state, state) }

  var refused = List<Refused>()
  for index, entry in entries {
    invariant if (old state).is_valid() { state.is_valid() }
    invariant is_in_order(refused) and every each in refused { 0 <= each.index < index }
    invariant if (old state).is_valid() { is_true_list(refused, state, entries[..index], quota) }
    invariant if (old state).is_valid() { adds_only_from(entries[..index], old state, state) }

    spec before = state
    match entry {
      :invalid(message) => refused.push(Refused { index, reason: :invalid, message })
      :valid(sample) => if record(edit state, sample, quota) is some(reason) {
        refused.push(Refused { index, reason })
      }
    }

    // This sample doesn't change what the receipt has to say about an earlier one.
    prove every i in 0..index {
      if entries[i] is :valid(earlier) { has_same_outcome(before, state, earlier, quota) }
    }
  }

  Receipt { recorded: entries.size - refused.size, refused }
}

// Stores the sample, or returns why it can't. Storing one again changes nothing, so an agent can
// always send a batch a second time.
pub fn record(edit state: State, sample: Sample, quota: Quota) -> Refusal? {
  claim only_adds(old state, state, quota)
  claim if (old state).is_valid() { state.is_valid() }
  claim state.series.count_in(:all) <= max((old state).series.count_in(:all), quota.max_series)

  // A sample is refused just when it has to be, and for the right reason.
  claim if (old state).is_valid() { result == due_refusal(old state, sample, quota) }

  // A sample that isn't refused is stored in its series, and nothing else is.
  claim if result is none { is_stored(state, sample) }
  claim if (old state).is_valid() { adds_only_from([Entry.valid(sample)], old state, state) }

  // A sample that's already stored is accepted again, and changes nothing. Nor does a refused one.
  claim if is_stored(old state, sample) { result is none and identical(state, old state) }
  claim if (old state).is_valid() and result is not none { identical(state, old state) }

  // An existing series is only ever refused for a time at which it already has a sample.
  claim if (old state).series.row(series_key(sample)) is some(series) {
    result is none or (old state).samples.row((series.id, sample.time)) is not none
  }

  // The cap refuses a sample exactly when its series would be one too many.
  claim (result is some(:cap_reached))
    == ((old state).series.row(series_key(sample)) is none
      and (old state).series.count_in(:under(sample.metric))
        >= ((old state).metrics.row(sample.metric) else Metric {}).max_series)

  key = (sample.metric, labels.key(sample.labels))
  if not state.series.has(key) {
    if is_at_cap(state, sample.metric) { return :cap_reached }
    if not quota.has_room(state) { return :store_full }
    add_series(edit state, key, sample.labels)
  }

  id = state.series.get(key)?.id else panic("the series was found or added")
  if state.samples.get((id, sample.time)) is some(stored) {
    return if stored == sample.value { none } else { :conflict }
  }

  state.samples.insert((id, sample.time), sample.value)
  none
}

fn would_add_series(state: State, sample: Sample, quota: Quota) -> Bool {
  quota.has_room(state)
    and not state.series.has((sample.metric, labels.key(sample.labels)))
    and not is_at_cap(state, sample.metric)
}

fn is_at_cap(state: State, metric: Str) -> Bool {
  state.series.count_under(metric) >= state.metric(metric).max_series
}

fn add_series(edit state: State, key: SeriesKey, series_labels: Labels) {
  if not state.metrics.has(key.0) { state.metrics.insert(key.0, Metric {}) }
  id = state.series.size()  // No series is ever removed, so this is unused.
  state.series.insert(key, Series { id, labels: Frozen.of(series_labels) })
}

// The rest of this file is only for proofs.

spec fn series_key(sample: Sample) -> SeriesKey { (sample.metric, labels.key(sample.labels)) }

spec fn is_stored(state: State, sample: Sample) -> Bool {
  state.series.row(series_key(sample)) is some(series)
    and state.samples.row((series.id, sample.time)) == sample.value
}

// The only grounds for refusing a sample. Neither limit applies to a series that exists.
spec fn due_refusal(state: State, sample: Sample, quota: Quota) -> Refusal? {
  if state.series.row(series_key(sample)) is some(series) {
    stored = state.samples.row((series.id, sample.time)) else return none
    return if stored == sample.value { none } else { :conflict }
  }

  cap = (state.metrics.row(sample.metric) else Metric {}).max_series
  if state.series.count_in(:under(sample.metric)) >= cap { return :cap_reached }
  if is_full(state, quota) { :store_full } else { none }
}

spec fn is_full(state: State, quota: Quota) -> Bool {
  quota.is_memory_short
    or state.series.count_in(:all) >= quota.max_series
    or state.series_memory() >= quota.max_memory
}

spec fn is_in_order(refused: [Refused]) -> Bool {
  every i in 1..refused.size { refused[i - 1].index < refused[i].index }
}

spec fn is_true_list(refused: [Refused], state: State, entries: [Entry], quota: Quota) -> Bool {
  has_true_reasons = every each in refused {
    0 <= each.index < entries.size and match entries[each.index] {
      :invalid(message) => each.reason is :invalid and each.message == message
      :valid(sample) =>
        not is_stored(state, sample) and due_refusal(state, sample, quota) == each.reason
    }
  }

  has_true_reasons and every i in 0..entries.size {
    (entries[i] is :valid(sample) and is_stored(state, sample))
      or refused.any(each => each.index == i)
  }
}

// Each new series, and each new sample, comes from one of the valid `entries`.
spec fn adds_only_from(entries: [Entry], before: State, after: State) -> Bool {
  has_own_series = every key: SeriesKey {
    if before.series.row(key) is none and after.series.row(key) is some(series) {
      any entry in entries {
        entry is :valid(sample) and is_series_of(sample, key, series)
      }
    }
  }

  has_own_series and every key: (SeriesId, Moment) {
    if before.samples.row(key) is none and after.samples.row(key) is not none {
      any entry in entries { entry is :valid(sample) and is_stored_at(after, sample, key) }
    }
  }
}

spec fn is_series_of(sample: Sample, key: SeriesKey, series: Series) -> Bool {
  series_key(sample) == key and sample.labels == series.labels
}

spec fn is_stored_at(state: State, sample: Sample, key: (SeriesId, Moment)) -> Bool {
  state.series.row(series_key(sample))?.id == key.0
    and sample.time == key.1
    and state.samples.row(key) == sample.value
}

spec fn keeps_samples(before: State, after: State) -> Bool {
  every key: (SeriesId, Moment) {
    before.samples.row(key) is none or identical(after.samples.row(key), before.samples.row(key))
  }
}

spec fn keeps_series(before: State, after: State) -> Bool {
  every key: SeriesKey {
    before.series.row(key) is none or identical(after.series.row(key), before.series.row(key))
  }
}

spec fn keeps_settings(before: State, after: State) -> Bool {
  every name: Text {
    after.metrics.row(name) == before.metrics.row(name)
      or (before.metrics.row(name) is none and after.metrics.row(name) == Metric {})
  }
}

spec fn series_count(state: State, metric: Text) -> Int { state.series.count_in(:under(metric)) }

spec fn is_within_cap(state: State, name: Text) -> Bool {
  state.metrics.row(name) is some(metric) and series_count(state, name) <= metric.max_series
}

// A metric that has gained a series is within its cap, and a store that was full has gained none.
spec fn keeps_limits(before: State, after: State, quota: Quota) -> Bool {
  counts_fit = every name: Text {
    if series_count(after, name) != series_count(before, name) {
      series_count(after, name) > series_count(before, name)
        and is_within_cap(after, name)
        and not is_full(before, quota)
    }
  }

  counts_fit and every key: SeriesKey {
    if before.series.row(key) is none and after.series.row(key) is not none {
      series_count(after, key.0) > series_count(before, key.0)
    }
  }
}

spec fn only_adds(before: State, after: State, quota: Quota) -> Bool {
  keeps_samples(before, after)
    and keeps_series(before, after)
    and keeps_settings(before, after)
    and keeps_limits(before, after, quota)
    and before.series.count_in(:all) <= after.series.count_in(:all)
    and (is_full(after, quota) or not is_full(before, quota))
}

spec fn has_same_outcome(before: State, after: State, sample: Sample, quota: Quota) -> Bool {
  refusal = due_refusal(before, sample, quota)
  (is_stored(after, sample) or not is_stored(before, sample))
    and (refusal is none
      or (due_refusal(after, sample, quota) == refusal and not is_stored(after, sample)))
}
