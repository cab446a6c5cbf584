// The smallest and the largest of some values.
import ./state { Value }

pub data Extremes { min: Value, max: Value }

// `earlier` is none if this is the first value.
pub fn including(earlier: Extremes?, value: Value) -> Extremes {
  var found = earlier else Extremes { min: value, max: value }
  if value < found.min { found.min = value }
  if value > found.max { found.max = value }
  found
}
