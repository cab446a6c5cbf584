// Combining the readings that a group's series show at one time.
import json { Json }
import ./extremes { Extremes }
import ./readings { Reading }
import ./state { Value }

pub type Aggregate = sum | average | max | min

// How one side of a query gets a value from a group's readings.
pub data Combiner { aggregate: Aggregate, if_no_data: Value? = none }

// `value` comes from the `live` series alone. With none of those it's none, or `if_no_data` if
// none is `stale` either.
pub data Combined { value: F64?, live: Int, stale: Int }
pub Combined is Json { writes_null = true }

// Floats round at each addition, so this also says in which order they're added.
spec fn live_total(group: [Reading]) -> F64 {
  last = group.last() else return 0.0
  earlier = live_total(group[..group.size - 1])
  if last is :live(value) { earlier + value } else { earlier }
}

// The extremes, taking the first of any that are equal.
spec fn first_extremes(group: [Reading]) -> Extremes? {
  last = group.last() else return none
  earlier = first_extremes(group[..group.size - 1])
  if last is :live(value) { some(extremes.including(earlier, value)) } else { earlier }
}

spec fn is_first_extreme(value: F64, aggregate: Aggregate, group: [Reading]) -> Bool {
  match aggregate {
    :sum | :average => true
    :max => first_extremes(group) is some(range) and identical(value, range.max)
    :min => first_extremes(group) is some(range) and identical(value, range.min)
  }
}

spec fn is_aggregate(value: F64, aggregate: Aggregate, group: [Reading], live: Int) -> Bool {
  match aggregate {
    :sum => identical(value, live_total(group))
    :average => identical(value, live_total(group) / F64(live))
    :max => is_max(value, group)
    :min => is_min(value, group)
  }
}

spec fn is_max(value: F64, group: [Reading]) -> Bool {
  has_live(group, value) and every reading in group {
    if reading is :live(other) { other <= value }
  }
}

spec fn is_min(value: F64, group: [Reading]) -> Bool {
  has_live(group, value) and every reading in group {
    if reading is :live(other) { other >= value }
  }
}

spec fn has_live(group: [Reading], value: F64) -> Bool {
  any reading in group { reading is :live(own) and identical(own, value) }
}

// The counts are the group's own, and the value comes from its live series alone. A group that has
// gone quiet has no value, which isn't the same as zero.
pub spec fn Combined.is_of(self, by: Combiner, group: [Reading]) -> Bool {
  has_counts = @live == group.count(reading => reading is :live(_))
    and @stale == group.count(reading => reading is :stale)
  has_counts
    and if @live > 0 {
      @value is some(value) and is_aggregate(value, by.aggregate, group, @live)
    } else if @stale == 0 and by.if_no_data is some(number) {
      @value is some(value) and identical(value, number)
    } else {
      @value is none
    }
}

pub fn combine(by: Combiner, group: [Reading]) -> Combined {
  claim result.is_of(by, group)

  // `is_of` leaves open whether a group with both 0 and -0 shows one or the other.
  claim if result.live > 0 and result.value is some(value) {
    is_first_extreme(value, by.aggregate, group)
  }

  var total = 0.0, live = 0, stale = 0
  for done, reading in group {
    invariant identical(total, live_total(group[..done]))

    match reading {
      :live(value) => {
        total += value
        live += 1
      }
      :stale => stale += 1
      :pending => {}
    }
  }

  // A stale series is data. A number in its place could make a silent host pass for an idle one.
  if live == 0 and stale == 0 { return Combined { value: by.if_no_data, live, stale } }
  if live == 0 { return Combined { value: none, live, stale } }
  value: F64? = match by.aggregate {
    :sum => total
    :average => total / F64(live)
    :max => live_extremes(group)?.max
    :min => live_extremes(group)?.min
  }

  Combined { value, live, stale }
}

spec fn are_extremes(found: Extremes?, group: [Reading]) -> Bool {
  range = found else return every reading in group { reading is not :live(_) }
  is_min(range.min, group) and is_max(range.max, group)
}

fn live_extremes(group: [Reading]) -> Extremes? {
  claim are_extremes(result, group) and identical(result, first_extremes(group))

  var found: Extremes? = none
  for done, reading in group {
    invariant identical(found, first_extremes(group[..done]))

    if reading is :live(value) { found = extremes.including(found, value) }
  }

  found
}

// Wherever a stale series stands in a group, the group's value is that of its other series alone.
// No `if_no_data` takes its place.
pub proof fn stale_series_drops_out(by: Combiner, first: [Reading], rest: [Reading]) {
  require first.size + rest.size < Size.max_items()

  claim identical(
    combine(by, first + [Reading.stale] + rest).value,
    combine(by.bare(), first + rest).value,
  )

  total_skips_stale(first, rest)
  extremes_skip_stale(first, rest)
}

proof fn total_skips_stale(first: [Reading], rest: [Reading]) {
  claim identical(live_total(first + [Reading.stale] + rest), live_total(first + rest))

  if not rest.is_empty() { total_skips_stale(first, rest[..rest.size - 1]) }
}

proof fn extremes_skip_stale(first: [Reading], rest: [Reading]) {
  claim identical(first_extremes(first + [Reading.stale] + rest), first_extremes(first + rest))

  if not rest.is_empty() { extremes_skip_stale(first, rest[..rest.size - 1]) }
}

// It has the counts of `bare`, and its value too, unless that's none.
spec fn Combined.keeps(self, bare: Combined) -> Bool {
  @live == bare.live
    and @stale == bare.stale
    and (bare.value is none or identical(@value, bare.value))
}

spec fn Combiner.bare(self) -> Combiner { Combiner { ..self, if_no_data: none } }

// `if_no_data` changes no count, and no value that there would be without it.
pub proof fn if_no_data_hides_nothing(by: Combiner, group: [Reading]) {
  claim combine(by, group).keeps(combine(by.bare(), group))
}

// What a series shows on one side of a ratio, and the number of its source, such as a host.
pub data Sourced { source: Int, reading: Reading }

pub data Ratio { value: F64?, numerator: Combined, denominator: Combined }

// A source that has gone stale on one side drops out of both. If its other side stayed in, the
// ratio would be just what it is when the stale side reports zero.
pub fn divide(top_by: Combiner, top: [Sourced], bottom_by: Combiner, bottom: [Sourced]) -> Ratio {
  claim result.is_of(top_by, top, bottom_by, bottom)

  numerator = combine(top_by, paired(top, bottom))
  denominator = combine(bottom_by, paired(bottom, top))
  Ratio { value: quotient(numerator.value, denominator.value), numerator, denominator }
}

spec fn takes_if_no_data(by: Combiner, side: [Sourced]) -> Bool {
  by.if_no_data is not none and side.all(it => it.reading is :pending)
}

// Each side combines the readings that count, and the value is their quotient, if that's a number.
pub spec fn Ratio.is_of(
  self,
  top_by: Combiner,
  top: [Sourced],
  bottom_by: Combiner,
  bottom: [Sourced],
) -> Bool {
  has_sides = @numerator.is_of(top_by, counted(top, bottom))
    and @denominator.is_of(bottom_by, counted(bottom, top))
  has_sides and match (@numerator.value, @denominator.value) {
    (some(above), some(below)) if (above / below).is_finite() =>
      identical(@value, some(above / below))
    else => @value is none
  }
}

spec fn counted(side: [Sourced], other_side: [Sourced]) -> [Reading] {
  side.map(it => if it.reading is :live(_) and is_stale_on(other_side, it.source) {
    Reading.stale
  } else {
    it.reading
  })
}

// A side with no live series passes for a number only if the query gave one and none of its series
// has reported. A ratio is always a real number.
pub proof fn no_silent_side_passes_for_a_number(
  top_by: Combiner,
  top: [Sourced],
  bottom_by: Combiner,
  bottom: [Sourced],
) {
  spec ratio = divide(top_by, top, bottom_by, bottom)
  claim if ratio.value is some(value) {
    (ratio.numerator.live > 0 or takes_if_no_data(top_by, top))
      and (ratio.denominator.live > 0 or takes_if_no_data(bottom_by, bottom))
      and ratio.denominator.value != 0.0
      and value.is_finite()
  }
}

// A series that's dropped shows up as stale, so none that has reported goes uncounted.
pub proof fn no_series_goes_uncounted(
  top_by: Combiner,
  top: [Sourced],
  bottom_by: Combiner,
  bottom: [Sourced],
) {
  spec ratio = divide(top_by, top, bottom_by, bottom)
  claim ratio.numerator.live + ratio.numerator.stale == top.count(it => it.reading is not :pending)
  claim ratio.denominator.live + ratio.denominator.stale
    == bottom.count(it => it.reading is not :pending)
}

// If each source's series are stale on both sides or on neither, dividing changes neither side.
pub proof fn sides_that_agree_are_left_alone(
  top_by: Combiner,
  top: [Sourced],
  bottom_by: Combiner,
  bottom: [Sourced],
) {
  require every a in top {
    every b in bottom {
      if a.source == b.source { (a.reading is :stale) == (b.reading is :stale) }
    }
  }

  claim divide(top_by, top, bottom_by, bottom).numerator.is_of(top_by, top.map(it => it.reading))
  claim divide(top_by, top, bottom_by, bottom).denominator
    .is_of(bottom_by, bottom.map(it => it.reading))

  // Neither side has a reading dropped.
  prove identical(counted(top, bottom), top.map(it => it.reading))
  prove identical(counted(bottom, top), bottom.map(it => it.reading))
}

// `if_no_data` changes no count in a ratio, and no side or quotient that there would be without it.
pub proof fn if_no_data_hides_nothing_in_a_ratio(
  top_by: Combiner,
  top: [Sourced],
  bottom_by: Combiner,
  bottom: [Sourced],
) {
  spec given = divide(top_by, top, bottom_by, bottom)
  spec bare = divide(top_by.bare(), top, bottom_by.bare(), bottom)
  claim given.numerator.keeps(bare.numerator) and given.denominator.keeps(bare.denominator)
  claim bare.value is none or identical(given.value, bare.value)
}

spec fn is_stale_on(side: [Sourced], source: Int) -> Bool {
  side.any(it => it.source == source and it.reading is :stale)
    and not side.any(it => it.source == source and it.reading is :live(_))
}

// Returns `side`'s readings, with a live one made stale if its source is stale on the other side.
// They keep their order, so that their sum is rounded just as a plain query's is.
fn paired(side: [Sourced], other_side: [Sourced]) -> List<Reading> {
  claim identical(result, counted(side, other_side))

  dropped = stale_sources(other_side)
  side.map(it => if it.reading is :live(_) and dropped.has(it.source) {
    Reading.stale
  } else {
    it.reading
  })
}

fn stale_sources(side: [Sourced]) -> Set<Int> {
  claim every source: Int { result.has(source) == is_stale_on(side, source) }

  var sources = Set<Int>()
  for series in side {
    if series.reading is :stale { sources.add(series.source) }
  }

  for series in side {
    if series.reading is :live(_) { sources.swap_remove(series.source) }
  }

  sources
}

// Returns none for a division by zero, or by so little that the result overflows.
fn quotient(numerator: F64?, denominator: F64?) -> F64? {
  value = (try numerator) / (try denominator)
  if value.is_finite() { value } else { none }
}
