// What recording has to do to the stored rows, and what its receipt has to say. Only claims use
// this.
part of recording

spec fn series_key(sample: Sample) -> SeriesKey { (sample.metric, labels.key(sample.labels)) }

spec fn is_stored(state: State, sample: Sample) -> Bool {
  state.series.row(series_key(sample)) is some(series)
    and state.samples.row((series.id, sample.time)) == sample.value
}

// The only grounds for refusing a sample. Neither limit applies to a series that exists.
spec fn due_refusal(state: State, sample: Sample, quota: Quota) -> Refusal? {
  if state.series.row(series_key(sample)) is some(series) {
    stored = state.samples.row((series.id, sample.time)) else return none
    return if stored == sample.value { none } else { :conflict }
  }

  cap = (state.metrics.row(sample.metric) else Metric {}).max_series
  if state.series.count_in(:under(sample.metric)) >= cap { return :cap_reached }
  if is_full(state, quota) { :store_full } else { none }
}

spec fn is_full(state: State, quota: Quota) -> Bool {
  quota.is_memory_short
    or state.series.count_in(:all) >= quota.max_series
    or state.series_memory() >= quota.max_memory
}

spec fn is_in_order(refused: [Refused]) -> Bool {
  every i in 1..refused.size { refused[i - 1].index < refused[i].index }
}

spec fn is_true_list(refused: [Refused], state: State, entries: [Entry], quota: Quota) -> Bool {
  has_true_reasons = every each in refused {
    0 <= each.index < entries.size and match entries[each.index] {
      :invalid(message) => each.reason is :invalid and each.message == message
      :valid(sample) =>
        not is_stored(state, sample) and due_refusal(state, sample, quota) == each.reason
    }
  }

  has_true_reasons and every i in 0..entries.size {
    (entries[i] is :valid(sample) and is_stored(state, sample))
      or refused.any(each => each.index == i)
  }
}

// Each new series, and each new sample, comes from one of the valid `entries`.
spec fn adds_only_from(entries: [Entry], before: State, after: State) -> Bool {
  has_own_series = every key: SeriesKey {
    if before.series.row(key) is none and after.series.row(key) is some(series) {
      any entry in entries {
        entry is :valid(sample) and is_series_of(sample, key, series)
      }
    }
  }

  has_own_series and every key: (SeriesId, Moment) {
    if before.samples.row(key) is none and after.samples.row(key) is not none {
      any entry in entries { entry is :valid(sample) and is_stored_at(after, sample, key) }
    }
  }
}

spec fn is_series_of(sample: Sample, key: SeriesKey, series: Series) -> Bool {
  series_key(sample) == key and sample.labels == series.labels
}

spec fn is_stored_at(state: State, sample: Sample, key: (SeriesId, Moment)) -> Bool {
  state.series.row(series_key(sample))?.id == key.0
    and sample.time == key.1
    and state.samples.row(key) == sample.value
}

spec fn keeps_samples(before: State, after: State) -> Bool {
  every key: (SeriesId, Moment) {
    before.samples.row(key) is none or identical(after.samples.row(key), before.samples.row(key))
  }
}

spec fn keeps_series(before: State, after: State) -> Bool {
  every key: SeriesKey {
    before.series.row(key) is none or identical(after.series.row(key), before.series.row(key))
  }
}

spec fn keeps_settings(before: State, after: State) -> Bool {
  every name: Text {
    after.metrics.row(name) == before.metrics.row(name)
      or (before.metrics.row(name) is none and after.metrics.row(name) == Metric {})
  }
}

spec fn series_count(state: State, metric: Text) -> Int { state.series.count_in(:under(metric)) }

spec fn is_within_cap(state: State, name: Text) -> Bool {
  state.metrics.row(name) is some(metric) and series_count(state, name) <= metric.max_series
}

// A metric that has gained a series is within its cap, and a store that was full has gained none.
spec fn keeps_limits(before: State, after: State, quota: Quota) -> Bool {
  counts_fit = every name: Text {
    if series_count(after, name) != series_count(before, name) {
      series_count(after, name) > series_count(before, name)
        and is_within_cap(after, name)
        and not is_full(before, quota)
    }
  }

  counts_fit and every key: SeriesKey {
    if before.series.row(key) is none and after.series.row(key) is not none {
      series_count(after, key.0) > series_count(before, key.0)
    }
  }
}

spec fn only_adds(before: State, after: State, quota: Quota) -> Bool {
  keeps_samples(before, after)
    and keeps_series(before, after)
    and keeps_settings(before, after)
    and keeps_limits(before, after, quota)
    and before.series.count_in(:all) <= after.series.count_in(:all)
    and (is_full(after, quota) or not is_full(before, quota))
}

spec fn has_same_outcome(before: State, after: State, sample: Sample, quota: Quota) -> Bool {
  refusal = due_refusal(before, sample, quota)
  (is_stored(after, sample) or not is_stored(before, sample))
    and (refusal is none
      or (due_refusal(after, sample, quota) == refusal and not is_stored(after, sample)))
}
