// Dividing one side of a ratio by the other, after pairing their series by source.
part pairing_spec

import ./aggregates { Combined, Combiner, combine }
import ./readings { Reading }

// What a series shows on one side of a ratio, and the number of its source, such as a host.
pub data Sourced { source: Int, reading: Reading }

pub data Ratio { value: F64?, numerator: Combined, denominator: Combined }

// A source that has gone stale on one side drops out of both. If its other side stayed in, the
// ratio would be just what it is when the stale side reports zero.
pub fn divide(top_by: Combiner, top: [Sourced], bottom_by: Combiner, bottom: [Sourced]) -> Ratio {
  claim result.is_of(top_by, top, bottom_by, bottom)

  numerator = combine(top_by, paired(top, bottom))
  denominator = combine(bottom_by, paired(bottom, top))
  Ratio { value: quotient(numerator.value, denominator.value), numerator, denominator }
}

// Returns `side`'s readings, with a live one made stale if its source is stale on the other side.
// They keep their order, so that their sum is rounded just as a plain query's is.
fn paired(side: [Sourced], other_side: [Sourced]) -> List<Reading> {
  claim identical(result, counted(side, other_side))

  dropped = stale_sources(other_side)
  side.map(it => if it.reading is :live(_) and dropped.has(it.source) {
    Reading.stale
  } else {
    it.reading
  })
}

fn stale_sources(side: [Sourced]) -> Set<Int> {
  claim every source: Int { result.has(source) == is_stale_on(side, source) }

  var sources = Set<Int>()
  for series in side {
    if series.reading is :stale { sources.add(series.source) }
  }

  for series in side {
    if series.reading is :live(_) { sources.swap_remove(series.source) }
  }

  sources
}

// Returns none for a division by zero, or by so little that the result overflows.
fn quotient(numerator: F64?, denominator: F64?) -> F64? {
  value = (try numerator) / (try denominator)
  if value.is_finite() { value } else { none }
}
