// Recording a batch: which of its samples are stored, and why the others are refused.
part recording_spec

import json { Json }
import ./batches { Entry, Sample }
import ./labels { Labels }
import ./room { Quota }
import ./state { Metric, Series, SeriesId, SeriesKey, State }

pub type Refusal =
  | invalid      // It can't be read as a sample.
  | conflict     // The series already has another value at that time.
  | cap_reached  // The series would be new, and its metric has as many as it may.
  | store_full   // The series would be new, and the whole store has no room for another.

pub data Refused { index: Int, reason: Refusal, message: Text? = none }
pub data Receipt is Json { recorded: Int, refused: List<Refused> }

// Each sample stands or falls alone, so one that's refused doesn't cost the agent the others.
pub fn record_batch(edit state: State, entries: [Entry], quota: Quota) -> Receipt {
  claim only_adds(old state, state, quota)
  claim if (old state).is_valid() { state.is_valid() }

  // The receipt lists just the samples that aren't in the store, once each and in order, with a
  // reason that's true. It counts the others.
  claim if (old state).is_valid() { is_true_list(result.refused, state, entries, quota) }
  claim is_in_order(result.refused) and result.recorded + result.refused.size == entries.size

  // A batch that begins under the quota doesn't end over it.
  claim state.series.count_in(:all) <= max((old state).series.count_in(:all), quota.max_series)

  // Nothing is stored that wasn't in the batch.
  claim if (old state).is_valid() { adds_only_from(entries, old state, state) }

  var refused = List<Refused>()
  for index, entry in entries {
    invariant if (old state).is_valid() { state.is_valid() }
    invariant is_in_order(refused) and every each in refused { 0 <= each.index < index }
    invariant if (old state).is_valid() { is_true_list(refused, state, entries[..index], quota) }
    invariant if (old state).is_valid() { adds_only_from(entries[..index], old state, state) }

    spec before = state
    match entry {
      :invalid(message) => refused.push(Refused { index, reason: :invalid, message })
      :valid(sample) => if record(edit state, sample, quota) is some(reason) {
        refused.push(Refused { index, reason })
      }
    }

    // This sample doesn't change what the receipt has to say about an earlier one.
    prove every i in 0..index {
      if entries[i] is :valid(earlier) { has_same_outcome(before, state, earlier, quota) }
    }
  }

  Receipt { recorded: entries.size - refused.size, refused }
}

// Stores the sample, or returns why it can't. Storing one again changes nothing, so an agent can
// always send a batch a second time.
pub fn record(edit state: State, sample: Sample, quota: Quota) -> Refusal? {
  claim only_adds(old state, state, quota)
  claim if (old state).is_valid() { state.is_valid() }
  claim state.series.count_in(:all) <= max((old state).series.count_in(:all), quota.max_series)

  // A sample is refused just when it has to be, and for the right reason.
  claim if (old state).is_valid() { result == due_refusal(old state, sample, quota) }

  // A sample that isn't refused is stored in its series, and nothing else is.
  claim if result is none { is_stored(state, sample) }
  claim if (old state).is_valid() { adds_only_from([Entry.valid(sample)], old state, state) }

  // A sample that's already stored is accepted again, and changes nothing. Nor does a refused one.
  claim if is_stored(old state, sample) { result is none and identical(state, old state) }
  claim if (old state).is_valid() and result is not none { identical(state, old state) }

  // An existing series is only ever refused for a time at which it already has a sample.
  claim if (old state).series.row(series_key(sample)) is some(series) {
    result is none or (old state).samples.row((series.id, sample.time)) is not none
  }

  // The cap refuses a sample exactly when its series would be one too many.
  claim (result is some(:cap_reached))
    == ((old state).series.row(series_key(sample)) is none
      and (old state).series.count_in(:under(sample.metric))
        >= ((old state).metrics.row(sample.metric) else Metric {}).max_series)

  key = key_of(sample)
  id = match place_for(state, key, quota) {
    :existing(found) => found
    :new => add_series(edit state, key, sample.labels)
    :refused(reason) => return reason
  }

  if state.samples.get((id, sample.time)) is some(stored) {
    return if stored == sample.value { none } else { :conflict }
  }

  state.samples.insert((id, sample.time), sample.value)
  none
}

// Whether `record_batch` would add a series now.
pub fn adds_series(state: State, entries: [Entry], quota: Quota) -> Bool {
  // Asking about room first spares a full store the work of making each key.
  quota.has_room(state)
    and entries.any(
      entry => entry is :valid(sample) and place_for(state, key_of(sample), quota) is :new
    )
}

fn key_of(sample: Sample) -> SeriesKey { (sample.metric, labels.key(sample.labels)) }

// The series that a sample goes in, or why it can't have one.
type Place = existing(SeriesId) | new | refused(Refusal)

fn place_for(state: State, key: SeriesKey, quota: Quota) -> Place {
  if state.series.get(key) is some(series) { return :existing(series.id) }
  is_at_cap = state.series.count_under(key.0) >= state.metric(key.0).max_series
  if is_at_cap { return :refused(:cap_reached) }
  if quota.has_room(state) { :new } else { :refused(:store_full) }
}

fn add_series(edit state: State, key: SeriesKey, series_labels: Labels) -> SeriesId {
  if not state.metrics.has(key.0) { state.metrics.insert(key.0, Metric {}) }
  id = state.series.size()  // No series is ever removed, so this is unused.
  state.series.insert(key, Series { id, labels: Frozen.of(series_labels) })
  id
}
