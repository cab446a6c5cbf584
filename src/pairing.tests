// What one source shows on each side of a ratio.
data Sides { numerator: List<Reading>, denominator: List<Reading> }

fn ratio_of_sums(sources: [Sides]) -> F64? {
  var top = List<Sourced>(), bottom = List<Sourced>()
  for source, sides in sources {
    top += sides.numerator.map(reading => Sourced { source, reading })
    bottom += sides.denominator.map(reading => Sourced { source, reading })
  }

  sum = Combiner { aggregate: :sum }
  divide(sum, top, sum, bottom).value
}

test "a source that's stale on either side drops out of a ratio" {
  half = Sides { numerator: [:live(1.0)], denominator: [:live(2.0)] }
  expect ratio_of_sums([half, Sides { numerator: [:stale], denominator: [:live(6.0)] }]) == 0.5
  expect ratio_of_sums([half, Sides { numerator: [:live(6.0)], denominator: [:stale] }]) == 0.5

  // A source stays in while any of its series on that side is live.
  partly_stale = Sides { numerator: [:stale, :live(1.0)], denominator: [:live(6.0)] }
  expect ratio_of_sums([half, partly_stale]) == 0.25
}

test "a ratio has no value if it isn't a number" {
  (top, bottom) = each((1.0, 0.0), (0.0, 0.0), (1e100, 1e-300))
  expect ratio_of_sums([Sides { numerator: [:live(top)], denominator: [:live(bottom)] }]) is none
}
