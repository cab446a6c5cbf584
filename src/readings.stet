// What one series shows at a given time. Series report at different times, and reading them all at
// the same times is what lines them up.
import json { Json }
import ./state { SeriesId, StaleAfter, State, Value }

pub data Observation is Json { time: Moment, value: Value }

// What a live series shows. An increase can be beyond the range of a sample's value.
pub type Amount = F64 where it.is_finite()

pub type Reading =
  | live(Amount)
  | stale    // It has reported, but has been silent for too long.
  | pending  // Its first sample is later than this.

pub spec fn is_latest(state: State, id: SeriesId, at: Moment, last: Observation?) -> Bool {
  is_stored = if last is some(found) {
    found.time <= at and identical(state.samples.row((id, found.time)), some(found.value))
  }

  is_stored and every time: Moment {
    if time <= at and state.samples.row((id, time)) is not none {
      last is some(found) and time <= found.time
    }
  }
}

// Returns the series' last sample at or before `at`.
pub fn latest(state: State, id: SeriesId, at: Moment) -> Observation? {
  claim is_latest(state, id, at, result)

  for row in state.samples.all().under(id).through((id, at)).reversed() {
    return Observation { time: row.key().1, value: row.value() }
  }

  none
}

// A walk changes to searching once it has passed more than this many samples for each step. That's
// on the early side, since a search on disk was measured to cost about as much as passing 130.
const samples_per_seek = 32

// Whether `at` is a step, and the series has a sample between the steps on either side of it.
spec fn reports_near(state: State, id: SeriesId, times: [Moment], at: Moment) -> Bool {
  any i in 1..times.size - 1 {
    times[i] == at and any time: Moment {
      times[i - 1] < time <= times[i + 1] and state.samples.row((id, time)) is not none
    }
  }
}

// Returns `latest` for each of `times`. It walks through the samples, which is many times faster
// than finding each, unless they're much closer together than the times are.
fn latest_at_each(state: State, id: SeriesId, times: [Moment]) -> List<Observation?> {
  require not times.is_empty(), times.is_sorted()

  claim result.size == times.size
  claim every i in 0..times.size { is_latest(state, id, times[i], result[i]) }

  // However many steps a series is silent for, it isn't searched for at those.
  claim before latest(_, _, at) {
    at == times[0] or at == times[times.size - 1] or reports_near(state, id, times, at)
  }

  var found = List<Observation?>(), last = latest(state, id, times[0]), walked = 0
  spec var reached = times[0]
  end = times[times.size - 1]
  for row in state.samples.all().under(id).after((id, times[0])).through((id, end)) {
    invariant found.size < times.size
    invariant every i in 0..found.size { is_latest(state, id, times[i], found[i]) }
    invariant times[0] <= reached <= times[found.size] and is_latest(state, id, reached, last)
    invariant every at: Moment {
      _rest.rows_left().has((id, at))
        == (reached < at <= end and state.samples.row((id, at)) is not none)
    }

    (_, time) = row.key()
    while times[found.size] < time {
      invariant found.size < times.size and reached <= times[found.size]
      invariant every i in 0..found.size { is_latest(state, id, times[i], found[i]) }

      found.push(last)
    }

    spec reached = time
    last = Observation { time, value: row.value() }
    walked += 1
    if walked > samples_per_seek * found.size {
      // Going backward, a sample that's found serves every step back to its own time.
      done = found.size
      var shown = latest(state, id, end)
      found.grow_to(times.size, shown)
      for step in reverse done..times.size - 1 {
        invariant found.size == times.size and is_latest(state, id, times[step], shown)
        invariant every i in 0..done { is_latest(state, id, times[i], found[i]) }
        invariant every i in step..times.size { is_latest(state, id, times[i], found[i]) }

        if shown is some(sample) and sample.time > times[step] {
          shown = latest(state, id, times[step])
        }

        found[step] = shown
      }

      return found
    }
  }

  while found.size < times.size {
    invariant found.size <= times.size
    invariant every i in found.size..times.size { reached <= times[i] }
    invariant every i in 0..found.size { is_latest(state, id, times[i], found[i]) }

    found.push(last)
  }

  found
}

spec fn follows_from(
  shown: Reading,
  last: Observation?,
  at: Moment,
  stale_after_seconds: Int,
) -> Bool {
  match last {
    none => shown is :pending
    some(sample) => if at.micros() - sample.time.micros() > stale_after_seconds * 1_000_000 {
      shown is :stale
    } else {
      shown is :live(value) and identical(value, sample.value)
    }
  }
}

// `last` is the series' last sample at or before `at`.
pub fn reading(last: Observation?, at: Moment, stale_after_seconds: StaleAfter) -> Reading {
  claim follows_from(result, last, at, stale_after_seconds)

  sample = last else return :pending
  is_silent = at - sample.time > Duration.from_seconds(stale_after_seconds)
  if is_silent { :stale } else { :live(sample.value) }
}

// Whether `shown` is what the series' stored samples make it at this time.
pub spec fn shows(
  state: State,
  id: SeriesId,
  at: Moment,
  stale_after_seconds: Int,
  shown: Reading,
) -> Bool {
  any last: Observation? {
    is_latest(state, id, at, last) and follows_from(shown, last, at, stale_after_seconds)
  }
}

// Returns what the series shows at each of `times`, which are in order.
pub fn at_each(
  state: State,
  id: SeriesId,
  times: [Moment],
  stale_after_seconds: StaleAfter,
) -> List<Reading> {
  claim result.size == times.size
  claim every i in 0..times.size { shows(state, id, times[i], stale_after_seconds, result[i]) }

  found = latest_at_each(state, id, times)
  List.filled_by(times.size, i => reading(found[i], times[i], stale_after_seconds))
}
