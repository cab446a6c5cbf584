expect combine(Combiner { aggregate: :average }, [:live(10.0), :stale, :live(20.0), :pending])
  == Combined { value: 15.0, live: 2, stale: 1 }

expect combine(Combiner { aggregate: :average }, [:live(10.0), :live(0.0)]).value == 5.0
expect combine(Combiner { aggregate: :sum }, [:live(10.0), :stale, :live(-2.5)]).value == 7.5

expect combine(Combiner { aggregate: :max }, [:live(-10.0), :stale, :live(-2.5), :pending]).value
  == -2.5

expect combine(Combiner { aggregate: :min }, [:pending, :live(10.0), :stale, :live(2.5)]).value
  == 2.5

expect combine(Combiner { aggregate: each(Aggregate.all) }, [:stale, :pending]).value is none

// What one source shows on each side of a ratio.
data Sides { numerator: List<Reading>, denominator: List<Reading> }

fn ratio_of_sums(sources: [Sides]) -> F64? {
  var top = List<Sourced>(), bottom = List<Sourced>()
  for source, sides in sources {
    top += sides.numerator.map(reading => Sourced { source, reading })
    bottom += sides.denominator.map(reading => Sourced { source, reading })
  }

  sum = Combiner { aggregate: :sum }
  divide(sum, top, sum, bottom).value
}

test "a source that's stale on either side drops out of a ratio" {
  half = Sides { numerator: [:live(1.0)], denominator: [:live(2.0)] }
  expect ratio_of_sums([half, Sides { numerator: [:stale], denominator: [:live(6.0)] }]) == 0.5
  expect ratio_of_sums([half, Sides { numerator: [:live(6.0)], denominator: [:stale] }]) == 0.5

  // A source stays in while any of its series on that side is live.
  partly_stale = Sides { numerator: [:stale, :live(1.0)], denominator: [:live(6.0)] }
  expect ratio_of_sums([half, partly_stale]) == 0.25
}

test "a ratio has no value if it isn't a number" {
  (top, bottom) = each((1.0, 0.0), (0.0, 0.0), (1e100, 1e-300))
  expect ratio_of_sums([Sides { numerator: [:live(top)], denominator: [:live(bottom)] }]) is none
}
