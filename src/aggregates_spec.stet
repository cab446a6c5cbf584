// What a group's readings have to combine to, and what follows from that. Only claims use this.
part of aggregates

// The counts are the group's own, and the value comes from its live series alone. A group that has
// gone quiet has no value, which isn't the same as zero.
pub spec fn Combined.is_of(self, by: Combiner, group: [Reading]) -> Bool {
  has_counts = @live == group.count(reading => reading is :live(_))
    and @stale == group.count(reading => reading is :stale)
  has_counts
    and if @live > 0 {
      @value is some(value) and is_aggregate(value, by.aggregate, group, @live)
    } else if @stale == 0 and by.if_no_data is some(number) {
      @value is some(value) and identical(value, number)
    } else {
      @value is none
    }
}

spec fn is_aggregate(value: F64, aggregate: Aggregate, group: [Reading], live: Int) -> Bool {
  match aggregate {
    :sum => identical(value, live_total(group))
    :average => identical(value, live_total(group) / F64(live))
    :max => is_max(value, group)
    :min => is_min(value, group)
  }
}

// Floats round at each addition, so this also says in which order they're added.
spec fn live_total(group: [Reading]) -> F64 {
  last = group.last() else return 0.0
  earlier = live_total(group[..group.size - 1])
  if last is :live(value) { earlier + value } else { earlier }
}

spec fn is_max(value: F64, group: [Reading]) -> Bool {
  has_live(group, value) and every reading in group {
    if reading is :live(other) { other <= value }
  }
}

spec fn is_min(value: F64, group: [Reading]) -> Bool {
  has_live(group, value) and every reading in group {
    if reading is :live(other) { other >= value }
  }
}

spec fn has_live(group: [Reading], value: F64) -> Bool {
  any reading in group { reading is :live(own) and identical(own, value) }
}

spec fn are_extremes(found: Extremes?, group: [Reading]) -> Bool {
  range = found else return every reading in group { reading is not :live(_) }
  is_min(range.min, group) and is_max(range.max, group)
}

spec fn is_first_extreme(value: F64, aggregate: Aggregate, group: [Reading]) -> Bool {
  match aggregate {
    :sum | :average => true
    :max => first_extremes(group) is some(range) and identical(value, range.max)
    :min => first_extremes(group) is some(range) and identical(value, range.min)
  }
}

// The extremes, taking the first of any that are equal.
spec fn first_extremes(group: [Reading]) -> Extremes? {
  last = group.last() else return none
  earlier = first_extremes(group[..group.size - 1])
  if last is :live(value) { some(extremes.including(earlier, value)) } else { earlier }
}

// The rest of this file proves that neither a stale series nor `if_no_data` can distort a value.

// Wherever a stale series stands in a group, the group's value is that of its other series alone.
// No `if_no_data` takes its place.
pub proof fn stale_series_drops_out(by: Combiner, first: [Reading], rest: [Reading]) {
  require first.size + rest.size < Size.max_items()

  claim identical(
    combine(by, first + [Reading.stale] + rest).value,
    combine(by.bare(), first + rest).value,
  )

  total_skips_stale(first, rest)
  extremes_skip_stale(first, rest)
}

proof fn total_skips_stale(first: [Reading], rest: [Reading]) {
  claim identical(live_total(first + [Reading.stale] + rest), live_total(first + rest))

  if not rest.is_empty() { total_skips_stale(first, rest[..rest.size - 1]) }
}

proof fn extremes_skip_stale(first: [Reading], rest: [Reading]) {
  claim identical(first_extremes(first + [Reading.stale] + rest), first_extremes(first + rest))

  if not rest.is_empty() { extremes_skip_stale(first, rest[..rest.size - 1]) }
}

// `if_no_data` changes no count, and no value that there would be without it.
pub proof fn if_no_data_hides_nothing(by: Combiner, group: [Reading]) {
  claim combine(by, group).keeps(combine(by.bare(), group))
}

// It has the counts of `bare`, and its value too, unless that's none.
pub spec fn Combined.keeps(self, bare: Combined) -> Bool {
  @live == bare.live
    and @stale == bare.stale
    and (bare.value is none or identical(@value, bare.value))
}

pub spec fn Combiner.bare(self) -> Combiner { Combiner { ..self, if_no_data: none } }
