// The smallest and the largest of some values.
import ./readings { Amount }

pub data Extremes { min: Amount, max: Amount }

// `earlier` is none if this is the first value.
pub fn including(earlier: Extremes?, value: Amount) -> Extremes {
  var found = earlier else Extremes { min: value, max: value }
  if value < found.min { found.min = value }
  if value > found.max { found.max = value }
  found
}
