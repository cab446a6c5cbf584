// What a ratio has to be, and what follows from that. Only claims use this.
part of pairing

pub spec fn are_ratios(
  points: [RatioPoint],
  members: [Track],
  dividend: Selection,
  divisor: Selection,
  times: [Moment],
) -> Bool {
  points.map(point => point.time) == times and every step, point in points {
    any sources: List<Int> { point.is_of(sources, members, dividend, divisor, step) }
  }
}

spec fn RatioPoint.is_of(
  self,
  sources: [Int],
  members: [Track],
  dividend: Selection,
  divisor: Selection,
  step: Int,
) -> Bool {
  are_sources(sources, members, dividend, divisor, step)
    and Ratio { value: @value, numerator: @numerator, denominator: @denominator }.is_of(
      dividend.combiner(),
      side_at(members, sources, :numerator, step),
      divisor.combiner(),
      side_at(members, sources, :denominator, step),
    )
}

spec fn side_at(tracks: [Track], sources: [Int], side: Side, step: Int) -> [Sourced] {
  last = tracks.last() else return []
  earlier = side_at(tracks[..tracks.size - 1], sources, side, step)
  source = sources.get(tracks.size - 1) else 0
  if last.side == side { earlier + [Sourced { source, reading: last.at(step) }] } else { earlier }
}

spec fn are_sources(
  numbers: [Int],
  tracks: [Track],
  dividend: Selection,
  divisor: Selection,
  step: Int,
) -> Bool {
  numbers.size == tracks.size and every i, a in tracks {
    every j, b in tracks {
      (numbers[i] == numbers[j]) == have_same_source(a, b, tracks, dividend, divisor, step)
    }
  }
}

spec fn have_same_source(
  a: Track,
  b: Track,
  tracks: [Track],
  dividend: Selection,
  divisor: Selection,
  step: Int,
) -> Bool {
  every name: Text {
    if tells_sources_apart(name, tracks, dividend, divisor, step) { agree_on(a, b, name) }
  }
}

// Both sides use the label, and they don't both select on it.
spec fn tells_sources_apart(
  name: Str,
  tracks: [Track],
  dividend: Selection,
  divisor: Selection,
  step: Int,
) -> Bool {
  side_uses(tracks, :numerator, name, step)
    and side_uses(tracks, :denominator, name, step)
    and not (dividend.labels.has(name) and divisor.labels.has(name))
}

spec fn side_uses(tracks: [Track], side: Side, name: Str, step: Int) -> Bool {
  any track in tracks {
    track.side == side and track.series.labels.has(name) and track.has_reported(step)
  }
}

spec fn agree_on(a: Track, b: Track, name: Str) -> Bool {
  a.series.labels.get(name) == b.series.labels.get(name)
}

// Each side combines the readings that count, and the value is their quotient, if that's a number.
spec fn Ratio.is_of(
  self,
  top_by: Combiner,
  top: [Sourced],
  bottom_by: Combiner,
  bottom: [Sourced],
) -> Bool {
  has_sides = @numerator.is_of(top_by, counted(top, bottom))
    and @denominator.is_of(bottom_by, counted(bottom, top))
  has_sides and match (@numerator.value, @denominator.value) {
    (some(above), some(below)) if (above / below).is_finite() =>
      identical(@value, some(above / below))
    else => @value is none
  }
}

spec fn counted(side: [Sourced], other_side: [Sourced]) -> [Reading] {
  side.map(it => if it.reading is :live(_) and is_stale_on(other_side, it.source) {
    Reading.stale
  } else {
    it.reading
  })
}

spec fn is_stale_on(side: [Sourced], source: Int) -> Bool {
  side.any(it => it.source == source and it.reading is :stale)
    and not side.any(it => it.source == source and it.reading is :live(_))
}

// These lemmas say what a ratio never does, without repeating the rule above.

// A side with no live series passes for a number only if the query gave one and none of its series
// has reported. A ratio is always a real number.
pub proof fn no_silent_side_passes_for_a_number(
  top_by: Combiner,
  top: [Sourced],
  bottom_by: Combiner,
  bottom: [Sourced],
) {
  spec ratio = divide(top_by, top, bottom_by, bottom)
  claim if ratio.value is some(value) {
    (ratio.numerator.live > 0 or takes_if_no_data(top_by, top))
      and (ratio.denominator.live > 0 or takes_if_no_data(bottom_by, bottom))
      and ratio.denominator.value != 0.0
      and value.is_finite()
  }
}

spec fn takes_if_no_data(by: Combiner, side: [Sourced]) -> Bool {
  by.if_no_data is not none and side.all(it => it.reading is :pending)
}

// A series that's dropped shows up as stale, so none that has reported goes uncounted.
pub proof fn no_series_goes_uncounted(
  top_by: Combiner,
  top: [Sourced],
  bottom_by: Combiner,
  bottom: [Sourced],
) {
  spec ratio = divide(top_by, top, bottom_by, bottom)
  claim ratio.numerator.live + ratio.numerator.stale == top.count(it => it.reading is not :pending)
  claim ratio.denominator.live + ratio.denominator.stale
    == bottom.count(it => it.reading is not :pending)
}

// If each source's series are stale on both sides or on neither, dividing changes neither side.
pub proof fn sides_that_agree_are_left_alone(
  top_by: Combiner,
  top: [Sourced],
  bottom_by: Combiner,
  bottom: [Sourced],
) {
  require every a in top {
    every b in bottom {
      if a.source == b.source { (a.reading is :stale) == (b.reading is :stale) }
    }
  }

  claim divide(top_by, top, bottom_by, bottom).numerator.is_of(top_by, top.map(it => it.reading))
  claim divide(top_by, top, bottom_by, bottom).denominator
    .is_of(bottom_by, bottom.map(it => it.reading))

  // Neither side has a reading dropped.
  prove identical(counted(top, bottom), top.map(it => it.reading))
    and identical(counted(bottom, top), bottom.map(it => it.reading))
}

// `if_no_data` changes no count in a ratio, and no side or quotient that there would be without it.
pub proof fn if_no_data_hides_nothing_in_a_ratio(
  top_by: Combiner,
  top: [Sourced],
  bottom_by: Combiner,
  bottom: [Sourced],
) {
  spec given = divide(top_by, top, bottom_by, bottom)
  spec bare = divide(top_by.bare(), top, bottom_by.bare(), bottom)
  claim given.numerator.keeps(bare.numerator) and given.denominator.keeps(bare.denominator)
  claim bare.value is none or identical(given.value, bare.value)
}

// The rest of this file describes how the code finds sources, and not what the answer has to be.

spec fn begins_to_tell(
  name: Str,
  tracks: [Track],
  dividend: Selection,
  divisor: Selection,
  step: Int,
) -> Bool {
  tells_sources_apart(name, tracks, dividend, divisor, step)
    and not tells_sources_apart(name, tracks, dividend, divisor, step - 1)
}

// The positions of the tracks that have the label, among the first `count`, in order.
spec fn are_holders(holders: [u32], tracks: [Track], name: Str, count: Int) -> Bool {
  is_rising = every i in 0..holders.size {
    every j in 0..i { holders[j] < holders[i] }
  }

  is_rising
    and (every at in holders {
      at < count and at < tracks.size and tracks[at].series.labels.has(name)
    })
    and every at, track in tracks {
      if at < count and track.series.labels.has(name) {
        any held in holders { held == at }
      }
    }
}

// A label that's due is listed, unless none of the first `count` tracks has it. No other is listed.
spec fn is_listed_so_far(
  listed: Map<Str, List<u32>>,
  tracks: [Track],
  name: Str,
  is_due: Bool,
  count: Int,
) -> Bool {
  if listed.get(name) is some(holders) {
    is_due and are_holders(holders, tracks, name, count)
  } else {
    not is_due or are_holders([], tracks, name, count)
  }
}

spec fn Sources.pairs(self, i: Int, j: Int) -> Bool { @numbers.get(i) == @numbers.get(j) }
