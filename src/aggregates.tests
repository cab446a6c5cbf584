expect combine(Combiner { aggregate: :average }, [:live(10.0), :stale, :live(20.0), :pending])
  == Combined { value: 15.0, live: 2, stale: 1 }

expect combine(Combiner { aggregate: :average }, [:live(10.0), :live(0.0)]).value == 5.0
expect combine(Combiner { aggregate: :sum }, [:live(10.0), :stale, :live(-2.5)]).value == 7.5

expect combine(Combiner { aggregate: :max }, [:live(-10.0), :stale, :live(-2.5), :pending]).value
  == -2.5

expect combine(Combiner { aggregate: :min }, [:pending, :live(10.0), :stale, :live(2.5)]).value
  == 2.5

expect combine(Combiner { aggregate: each(Aggregate.all) }, [:stale, :pending]).value is none
