// Combining the readings that a group's series show at one time.
import json { Json }
import ./readings { Reading }

pub type Aggregate = sum | average

// `value` comes from the `live` series alone, and is none if there aren't any.
pub data Combined { value: F64?, live: Int, stale: Int }
pub Combined is Json { writes_null = true }

pub fn combine(aggregate: Aggregate, group: [Reading]) -> Combined {
  // A group that has gone quiet has no value, which isn't the same as zero.
  claim (result.value is none) == not group.any(reading => reading is :live(_))
  claim result.live == group.count(reading => reading is :live(_))
  claim result.stale == group.count(reading => reading is :stale)

  var total = 0.0, live = 0, stale = 0
  for reading in group {
    match reading {
      :live(value) => {
        total += value
        live += 1
      }
      :stale => stale += 1
      :pending => {}
    }
  }

  if live == 0 { return Combined { value: none, live, stale } }
  value = match aggregate {
    :sum => total
    :average => total / F64(live)
  }

  Combined { value, live, stale }
}
