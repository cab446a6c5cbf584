// What a ratio has to be, and what follows from that. Only claims use this.
part of pairing

// Each side combines the readings that count, and the value is their quotient, if that's a number.
pub spec fn Ratio.is_of(
  self,
  top_by: Combiner,
  top: [Sourced],
  bottom_by: Combiner,
  bottom: [Sourced],
) -> Bool {
  has_sides = @numerator.is_of(top_by, counted(top, bottom))
    and @denominator.is_of(bottom_by, counted(bottom, top))
  has_sides and match (@numerator.value, @denominator.value) {
    (some(above), some(below)) if (above / below).is_finite() =>
      identical(@value, some(above / below))
    else => @value is none
  }
}

spec fn counted(side: [Sourced], other_side: [Sourced]) -> [Reading] {
  side.map(it => if it.reading is :live(_) and is_stale_on(other_side, it.source) {
    Reading.stale
  } else {
    it.reading
  })
}

spec fn is_stale_on(side: [Sourced], source: Int) -> Bool {
  side.any(it => it.source == source and it.reading is :stale)
    and not side.any(it => it.source == source and it.reading is :live(_))
}

// These lemmas say what a ratio never does, without repeating the rule above.

// A side with no live series passes for a number only if the query gave one and none of its series
// has reported. A ratio is always a real number.
pub proof fn no_silent_side_passes_for_a_number(
  top_by: Combiner,
  top: [Sourced],
  bottom_by: Combiner,
  bottom: [Sourced],
) {
  spec ratio = divide(top_by, top, bottom_by, bottom)
  claim if ratio.value is some(value) {
    (ratio.numerator.live > 0 or takes_if_no_data(top_by, top))
      and (ratio.denominator.live > 0 or takes_if_no_data(bottom_by, bottom))
      and ratio.denominator.value != 0.0
      and value.is_finite()
  }
}

spec fn takes_if_no_data(by: Combiner, side: [Sourced]) -> Bool {
  by.if_no_data is not none and side.all(it => it.reading is :pending)
}

// A series that's dropped shows up as stale, so none that has reported goes uncounted.
pub proof fn no_series_goes_uncounted(
  top_by: Combiner,
  top: [Sourced],
  bottom_by: Combiner,
  bottom: [Sourced],
) {
  spec ratio = divide(top_by, top, bottom_by, bottom)
  claim ratio.numerator.live + ratio.numerator.stale == top.count(it => it.reading is not :pending)
  claim ratio.denominator.live + ratio.denominator.stale
    == bottom.count(it => it.reading is not :pending)
}

// If each source's series are stale on both sides or on neither, dividing changes neither side.
pub proof fn sides_that_agree_are_left_alone(
  top_by: Combiner,
  top: [Sourced],
  bottom_by: Combiner,
  bottom: [Sourced],
) {
  require every a in top {
    every b in bottom {
      if a.source == b.source { (a.reading is :stale) == (b.reading is :stale) }
    }
  }

  claim divide(top_by, top, bottom_by, bottom).numerator.is_of(top_by, top.map(it => it.reading))
  claim divide(top_by, top, bottom_by, bottom).denominator
    .is_of(bottom_by, bottom.map(it => it.reading))

  // Neither side has a reading dropped.
  prove identical(counted(top, bottom), top.map(it => it.reading))
  prove identical(counted(bottom, top), bottom.map(it => it.reading))
}

// `if_no_data` changes no count in a ratio, and no side or quotient that there would be without it.
pub proof fn if_no_data_hides_nothing_in_a_ratio(
  top_by: Combiner,
  top: [Sourced],
  bottom_by: Combiner,
  bottom: [Sourced],
) {
  spec given = divide(top_by, top, bottom_by, bottom)
  spec bare = divide(top_by.bare(), top, bottom_by.bare(), bottom)
  claim given.numerator.keeps(bare.numerator) and given.denominator.keeps(bare.denominator)
  claim bare.value is none or identical(given.value, bare.value)
}
