// Combining the readings that a group's series show at one time.
part aggregates_spec

import json { Json }
import ./extremes { Extremes }
import ./readings { Reading }
import ./state { Value }

pub type Aggregate = sum | average | max | min

// How one side of a query gets a value from a group's readings.
pub data Combiner { aggregate: Aggregate, if_no_data: Value? = none }

// `value` comes from the `live` series alone. With none of those it's none, or `if_no_data` if
// none is `stale` either.
pub data Combined { value: F64?, live: Int, stale: Int }
pub Combined is Json { writes_null = true }

pub fn combine(by: Combiner, group: [Reading]) -> Combined {
  claim result.is_of(by, group)

  // `is_of` leaves open whether a group with both 0 and -0 shows one or the other.
  claim if result.live > 0 and result.value is some(value) {
    is_first_extreme(value, by.aggregate, group)
  }

  var total = 0.0, live = 0, stale = 0
  for done, reading in group {
    invariant identical(total, live_total(group[..done]))

    match reading {
      :live(value) => {
        total += value
        live += 1
      }
      :stale => stale += 1
      :pending => {}
    }
  }

  // A stale series is data. A number in its place could make a silent host pass for an idle one.
  if live == 0 and stale == 0 { return Combined { value: by.if_no_data, live, stale } }
  if live == 0 { return Combined { value: none, live, stale } }
  value: F64? = match by.aggregate {
    :sum => total
    :average => total / F64(live)
    :max => live_extremes(group)?.max
    :min => live_extremes(group)?.min
  }

  Combined { value, live, stale }
}

fn live_extremes(group: [Reading]) -> Extremes? {
  claim are_extremes(result, group) and identical(result, first_extremes(group))

  var found: Extremes? = none
  for done, reading in group {
    invariant identical(found, first_extremes(group[..done]))

    if reading is :live(value) { found = extremes.including(found, value) }
  }

  found
}
