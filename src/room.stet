// Whether the store has room for another series. A metric's cap isn't enough, since an agent can
// invent metrics, and series stay in memory for good.
import runtime
import settings
import ./state { Series, SeriesKey, State }

// The limits on all of the store's series together. Reaching one refuses only new series.
pub data Quota {
  max_series: Int,
  max_memory: Int = Int.max_value(),  // in bytes, as `memory_of` counts them
  is_memory_short: Bool = false,      // whether the whole server is, for whatever reason
}

pub fn Quota.has_room(self, state: State) -> Bool {
  not @is_memory_short and state.series.size() < @max_series and state.series_memory() < @max_memory
}

// Series get a fifth of the memory. The caches for their samples grow to about half at times, and
// the runtime stops long queries once 70% is in use. What's in use now says little about that,
// since the caches start out empty.
//
// A store that runs short of memory for any other reason refuses whole batches that add series. So
// that existing series keep recording, there's no room for new ones once two thirds is in use.
pub fn current_quota() -> Quota {
  given = settings.Given<Quota>.get()
  limit = runtime.read(:memory_limit) else return given
  is_memory_short = runtime.read(:memory_long_lived) is some(used) and used >= limit / 3 * 2
  Quota { ..given, max_memory: limit / 5, is_memory_short }
}

// About how many bytes a series takes, with its index entries. The numbers were measured, and
// test/series_of_every_shape.py checks them.
pub fn memory_of(key: SeriesKey, series: Series) -> Size {
  var bytes = 250 + 3 * (key.0.size + key.1.size)
  for name, value in series.labels { bytes += 100 + 3 * (name.size + value.size) }
  bytes
}
