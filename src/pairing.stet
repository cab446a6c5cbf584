// Dividing one side of a ratio by the other, after pairing their series by source.
part pairing_spec

import json { Json }
import ./aggregates { Combined, Combiner, combine }
import ./query_form { Selection }
import ./readings { Reading }
import ./tracks { Side, Track }

pub data RatioPoint { time: Moment, value: F64?, numerator: Combined, denominator: Combined }
pub RatioPoint is Json { writes_null = true }

pub fn ratio_points(
  members: [Track],
  dividend: Selection,
  divisor: Selection,
  times: [Moment],
) -> List<RatioPoint> {
  claim are_ratios(result, members, dividend, divisor, times)

  var sources = Sources.all_alike(members.size), points = List<RatioPoint>()
  for step, new_labels in source_labels(members, dividend, divisor, times.size) {
    invariant are_sources(sources.numbers, members, dividend, divisor, step - 1)

    // The points so far answer the steps so far.
    invariant are_ratios(points, members, dividend, divisor, times[..step])

    sources.split_by_each(members, new_labels)
    prove are_sources(sources.numbers, members, dividend, divisor, step)
    top = sourced_at(members, sources.numbers, :numerator, step)
    bottom = sourced_at(members, sources.numbers, :denominator, step)
    ratio = divide(dividend.combiner(), top, divisor.combiner(), bottom)
    points.push(RatioPoint {
      time: times[step],
      value: ratio.value,
      numerator: ratio.numerator,
      denominator: ratio.denominator,
    })

    // These are the sources that `are_ratios` says exist.
    prove points[step].is_of(sources.numbers, members, dividend, divisor, step)
  }

  points
}

// What a series shows on one side of a ratio, and the number of its source, such as a host.
data Sourced { source: Int, reading: Reading }

fn sourced_at(tracks: [Track], sources: [Int], side: Side, step: Int) -> List<Sourced> {
  claim identical(result, side_at(tracks, sources, side, step))

  var found = List<Sourced>()
  for i, track in tracks {
    if track.side == side {
      found.push(Sourced { source: sources[i], reading: track.readings[step] })
    }
  }

  found
}

data Ratio { value: F64?, numerator: Combined, denominator: Combined }

// A source that has gone stale on one side drops out of both. If its other side stayed in, the
// ratio would be just what it is when the stale side reports zero.
fn divide(top_by: Combiner, top: [Sourced], bottom_by: Combiner, bottom: [Sourced]) -> Ratio {
  claim result.is_of(top_by, top, bottom_by, bottom)

  numerator = combine(top_by, paired(top, bottom))
  denominator = combine(bottom_by, paired(bottom, top))
  Ratio { value: quotient(numerator.value, denominator.value), numerator, denominator }
}

// Returns `side`'s readings, with a live one made stale if its source is stale on the other side.
// They keep their order, so that their sum is rounded just as a plain query's is.
fn paired(side: [Sourced], other_side: [Sourced]) -> List<Reading> {
  claim identical(result, counted(side, other_side))

  dropped = stale_sources(other_side)
  side.map(it => if it.reading is :live(_) and dropped.has(it.source) {
    Reading.stale
  } else {
    it.reading
  })
}

fn stale_sources(side: [Sourced]) -> Set<Int> {
  claim every source: Int { result.has(source) == is_stale_on(side, source) }

  var sources = Set<Int>()
  for series in side {
    if series.reading is :stale { sources.add(series.source) }
  }

  for series in side {
    if series.reading is :live(_) { sources.swap_remove(series.source) }
  }

  sources
}

// Returns none for a division by zero, or by so little that the result overflows.
fn quotient(numerator: F64?, denominator: F64?) -> F64? {
  value = (try numerator) / (try denominator)
  if value.is_finite() { value } else { none }
}

// The rest of this file works out which of a group's series have the same source.

// Returns, for each step, the labels that begin to tell sources apart there. Each comes with the
// positions of the tracks that have it, which are u32s because there can be millions in all.
//
// Series have the same source if they agree on the labels that both sides of a ratio use. Those
// that both select on are left out, since they may be what tells the two sides apart. One that just
// one side selects on stays in, since it's what tells a part's series from the rest of the whole.
fn source_labels(
  tracks: [Track],
  dividend: Selection,
  divisor: Selection,
  step_count: Size,
) -> List<Map<Str, List<u32>>> {
  claim result.size == step_count
  claim every step, new_labels in result {
    every name: Text {
      new_labels.has(name) == begins_to_tell(name, tracks, dividend, divisor, step)
    }
  }

  claim every new_labels in result {
    every name, holders in new_labels { are_holders(holders, tracks, name, tracks.size) }
  }

  (top, bottom) = (first_uses(tracks, :numerator), first_uses(tracks, :denominator))
  var found = List.filled(step_count, Map<Str, List<u32>>())
  prove every name: Text {
    every step: Int {
      begins_to_tell(name, tracks, dividend, divisor, step)
        == (not (dividend.labels.has(name) and divisor.labels.has(name))
          and top.get(name) is some(above)
          and bottom.get(name) is some(below)
          and step == max(above, below))
    }
  }

  for at, track in tracks {
    invariant found.size == step_count
    invariant every step in 0..step_count {
      every label: Text {
        is_due = begins_to_tell(label, tracks, dividend, divisor, step)
        is_listed_so_far(found[step], tracks, label, is_due, at)
      }
    }

    for name, _ in track.series.labels {
      invariant found.size == step_count
      invariant every step in 0..step_count {
        every label: Text {
          done = if _rest.has(label) { at } else { at + 1 }
          is_due = begins_to_tell(label, tracks, dividend, divisor, step)
          is_listed_so_far(found[step], tracks, label, is_due, done)
        }
      }

      if dividend.labels.has(name) and divisor.labels.has(name) { continue }
      if top.get(name) is some(above) and bottom.get(name) is some(below) {
        found[max(above, below)].get_or_insert(name, []).push(u32(at))
      }
    }
  }

  found
}

// Returns the step from which the side uses each label.
fn first_uses(tracks: [Track], side: Side) -> Map<Str, Int> {
  claim every name: Text {
    every step: Int {
      side_uses(tracks, side, name, step) == (result.get(name) is some(first) and first <= step)
    }
  }

  var found = Map<Str, Int>()
  for track in tracks {
    if track.side != side { continue }
    first = track.readings.find_where(reading => reading is not :pending) else continue
    for name, _ in track.series.labels {
      edit earliest = found.get_or_insert(name, first)
      earliest = min(earliest, first)
    }
  }

  found
}

// A number for each of a group's tracks, which is the same for those that have the same source.
type Sources { numbers: List<Int>, unused: Int }
  claim every number in @numbers { number < @unused }

fn Sources.all_alike(count: Size) -> Sources {
  Sources { numbers: List.filled(count, 0), unused: 1 }
}

fn Sources.split_by_each(edit self, tracks: [Track], new_labels: Map<Str, List<u32>>) {
  proved require @numbers.size == tracks.size
  proved require every name, holders in new_labels {
    are_holders(holders, tracks, name, tracks.size)
  }

  claim @numbers.size == tracks.size
  claim every i, a in tracks {
    every j, b in tracks {
      @pairs(i, j)
        == ((old self).pairs(i, j) and every name, _ in new_labels { agree_on(a, b, name) })
    }
  }

  for name, holders in new_labels {
    invariant @numbers.size == tracks.size
    invariant every i, a in tracks {
      every j, b in tracks {
        @pairs(i, j)
          == ((old self).pairs(i, j)
            and every label, _ in new_labels { _rest.has(label) or agree_on(a, b, label) })
      }
    }

    @split(tracks, name, holders)
  }
}

// Tells apart the tracks that differ in one more label. It visits just those that have the label,
// so a query's work is the same whether its labels come into use at one step or at many.
fn Sources.split(edit self, tracks: [Track], name: Str, holders: [u32]) {
  proved require @numbers.size == tracks.size and are_holders(holders, tracks, name, tracks.size)

  claim @numbers.size == tracks.size
  claim every i, a in tracks {
    every j, b in tracks {
      @pairs(i, j) == ((old self).pairs(i, j) and agree_on(a, b, name))
    }
  }

  var renumbered = Map<(Int, Str), Int>()
  for done, at in holders {
    invariant every _, number in renumbered { old @unused <= number < @unused }
    invariant every a, first in renumbered {
      every b, second in renumbered {
        if first == second { a == b }
      }
    }

    invariant every i, track in tracks {
      if any held in holders[..done] { held == i } {
        track.series.labels.get(name) is some(value)
          and renumbered.get(((old @numbers)[i], value[..])) == @numbers[i]
      } else {
        @numbers[i] == (old @numbers)[i]
      }
    }

    key = (@numbers[at], tracks[at].series.labels[name][..])
    @numbers[at] = renumbered.get_or_insert(key, @unused)
    @unused += 1
  }
}
