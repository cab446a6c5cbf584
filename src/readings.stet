// What one series shows at a given time. Series report at different times, and reading them all at
// the same times is what lines them up.
import json { Json }
import ./state { SeriesId, StaleAfter, State, Value }

pub data Observation is Json { time: Moment, value: Value }

pub type Reading =
  | live(Value)
  | stale    // It has reported, but has been silent for too long.
  | pending  // Its first sample is later than this.

// Returns the series' last sample at or before `at`.
pub fn latest(state: State, id: SeriesId, at: Moment) -> Observation? {
  claim if result is some(found) {
    found.time <= at and state.samples.row((id, found.time)) == found.value
  }

  claim every time: Moment {
    if time <= at and state.samples.row((id, time)) is not none {
      result is some(found) and time <= found.time
    }
  }

  for row in state.samples.all().under(id).through((id, at)).reversed() {
    return Observation { time: row.key().1, value: row.value() }
  }

  none
}

// `last` is the series' last sample at or before `at`.
pub fn reading(last: Observation?, at: Moment, stale_after_seconds: StaleAfter) -> Reading {
  claim match last {
    none => result is :pending
    some(sample) => if at.micros() - sample.time.micros() > stale_after_seconds * 1_000_000 {
      result is :stale
    } else {
      result is :live(value) and identical(value, sample.value)
    }
  }

  sample = last else return :pending
  is_silent = at - sample.time > Duration.from_seconds(stale_after_seconds)
  if is_silent { :stale } else { :live(sample.value) }
}
