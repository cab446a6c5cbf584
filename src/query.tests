// Compares queries with a plain model, which only has the list of what was posted.
import ./samples { Quota, Sample }
import ./state { Metric, StaleAfter }

// The two metrics go stale after different times, so that a ratio has to use each side's own.
table Kind | stale_after: StaleAfter {
  used     | 4
  total    | 6
}

// With few hosts and times, samples often collide, tie with a step, or are just about to be stale.
type Host = Int where 0 <= it <= 3
type Second = Int where 0 <= it <= 15
data Posted { kind: Kind, host: Host, second: Second, value: u8, is_reordered: Bool }

const cap = 3

fn region_of(host: Int) -> Text {
  if host == 0 { "us" } else { "eu" }
}

fn Posted.sample(self) -> Sample {
  var pairs: List<(Name, labels.LabelValue)> = [("host", "{@host}"), ("region", region_of(@host))]
  if @is_reordered { pairs.reverse() }
  Sample {
    metric: @kind.name,
    time: Moment.from_seconds(@second),
    value: F64(@value),
    labels: Map.of_pairs(pairs),
  }
}

// The first hosts to report fill a metric's cap.
fn kept_by_model(posts: [Posted]) -> List<Posted> {
  var kept = List<Posted>()
  for posted in posts {
    earlier = kept.filter(it => it.kind == posted.kind)
    hosts = Set.of(earlier.map(it => it.host))
    is_repeat = earlier.any(it => it.host == posted.host and it.second == posted.second)
    if not is_repeat and (hosts.has(posted.host) or hosts.size < cap) { kept.push(posted) }
  }

  kept
}

fn last_by_model(kept: [Posted], kind: Kind, host: Int, at: Int) -> Posted? {
  kept.filter(it => it.kind == kind and it.host == host and it.second <= at).max_by(it => it.second)
}

fn combined_by_model(aggregate: Aggregate, values: [Int], stale: Int) -> Combined {
  if values.is_empty() { return Combined { value: none, live: 0, stale } }
  value = F64(values.sum()) / if aggregate is :average { F64(values.size) } else { 1.0 }
  Combined { value, live: values.size, stale }
}

// A host that has reported is counted as stale if it's stale in any of the `needed` metrics.
fn region_by_model(
  kept: [Posted],
  kind: Kind,
  needed: [Kind],
  aggregate: Aggregate,
  region: Str,
  at: Int,
) -> Combined {
  var values = List<Int>(), stale = 0
  for host in 0..4 {
    if region_of(host) != region { continue }
    shown = last_by_model(kept, kind, host, at) else continue
    is_stale = needed.any(it => {
      last_by_model(kept, it, host, at) is some(last) and at - last.second > it.stale_after
    })

    if is_stale { stale += 1 } else { values.push(shown.value) }
  }

  combined_by_model(aggregate, values, stale)
}

fn stored(posts: [Posted]) -> State {
  var state = State {}
  for kind in Kind.all {
    state.metrics.put(kind.name, Metric { max_series: cap, stale_after_seconds: kind.stale_after })
  }

  for posted in posts {
    _ = samples.record(edit state, posted.sample(), Quota { max_series: 100 })
  }

  state
}

fn by_region(aggregate: Aggregate) -> Query {
  Query {
    select: Selection { metric: "used", aggregate },
    divide_by: none,
    by: ["region"],
    start: Moment.from_seconds(1),
    end: Moment.from_seconds(22),
    step_seconds: 2,
  }
}

const steps: List<Int> = List.filled_by(11, i => 1 + 2 * i)

fn regions(kept: [Posted]) -> List<Text> {
  Set.of(kept.map(it => region_of(it.host))).keys().sorted()
}

fn Point.combined(self) -> Combined { Combined { value: @value, live: @live, stale: @stale } }

test "sums and averages agree with the model" (posts: List<Posted>, aggregate: Aggregate) {
  kept = kept_by_model(posts).filter(it => it.kind is :used)
  groups = totals(stored(posts), by_region(aggregate)).groups
  expect groups.map(group => group.labels["region"]) == regions(kept)
  for i, region in regions(kept) {
    expect groups[i].points.map(point => point.time.seconds()) == steps
    expect groups[i].points.map(point => point.combined())
      == steps.map(at => region_by_model(kept, :used, [:used], aggregate, region, at))
  }
}

test "ratios agree with the model" (posts: List<Posted>, top: Aggregate, bottom: Aggregate) {
  kept = kept_by_model(posts)
  groups =
    ratios(stored(posts), by_region(top), Selection { metric: "total", aggregate: bottom }).groups
  expect groups.map(group => group.labels["region"]) == regions(kept)
  for i, region in regions(kept) {
    expected = steps.map(at => {
      numerator = region_by_model(kept, :used, Kind.all, top, region, at)
      denominator = region_by_model(kept, :total, Kind.all, bottom, region, at)
      value: F64? = match (numerator.value, denominator.value) {
        (some(used), some(total)) if total != 0.0 => used / total
        else => none
      }

      RatioPoint { time: Moment.from_seconds(at), value, numerator, denominator }
    })

    expect groups[i].points == expected
  }
}

// The tests below draw series with any mix of three labels, and ask about one time. Each label is
// missing or has one of two values, so series often agree on some labels and differ in others.
type Label = agent | host | region
type Choice = missing | a | b
data Choices { agent: Choice, host: Choice, region: Choice }
type Shows = live(u8) | stale | pending
data Drawn { choices: Choices, shows: Shows }

fn Choices.get(self, label: Label) -> Choice { [@agent, @host, @region][Int(label)] }

fn Choices.labels(self, kept: [Label]) -> Labels {
  var found = Map<Name, labels.LabelValue>()
  for label in kept {
    if @get(label) is not :missing { found[label.name] = @get(label).name }
  }

  found
}

fn Drawn.is_in(self, selector: Labels) -> Bool { @choices.labels(names_in(selector)) == selector }

fn names_in(selector: Labels) -> List<Label> { Label.all.filter(label => selector.has(label.name)) }

const asked_at = Moment.from_seconds(3600)

fn at_one_time(select: Selection, by: [Label]) -> Query {
  names: List<Name> = by.map(label => label.name)
  Query { select, divide_by: none, by: names, start: asked_at, end: asked_at, step_seconds: 1 }
}

// Stores and returns the first series that has each set of labels.
fn store_distinct(
  edit state: State,
  kind: Kind,
  drawn: [Drawn],
  value_of: fn(u8) -> F64,
) -> List<Drawn> {
  state.metrics.put(kind.name, Metric {})
  distinct = drawn.group_by(it => it.choices).values().map(alike => alike[0])
  for series in distinct {
    (time, value) = match series.shows {
      :live(n) => (asked_at, value_of(n))
      :stale => (asked_at - 10m, 7.0)
      :pending => (asked_at + 10m, 7.0)
    }

    sample = Sample { metric: kind.name, time, value, labels: series.choices.labels(Label.all) }
    _ = samples.record(edit state, sample, Quota { max_series: 100 })
  }

  distinct
}

// A group that the selection has no series in isn't in a plain query's answer.
fn plain_answer(state: State, selection: Selection, by: [Label], group: Labels) -> Combined {
  groups = totals(state, at_one_time(selection, by)).groups
  match groups.first_where(it => it.labels == Frozen.of(group)).map(it => it.points[0]) {
    some(point) => point.combined()
    none => Combined { value: none, live: 0, stale: 0 }
  }
}

const groupings: List<List<Label>> = [[], [:host], [:agent, :region]]

const selectors: List<Labels> = Choice.all.flat_map(agent => Choice.all.flat_map(host => {
  Choice.all.map(region => Choices { agent, host, region }.labels(Label.all))
}))

test "a part and a whole that contains it each show what a plain query does" (
  drawn: List<Drawn>,
  part_by: Aggregate,
  whole_by: Aggregate,
) {
  var state = State {}

  // Sums of these fractions round, so they depend on the order in which they're added.
  series = store_distinct(edit state, :used, drawn, n => 1.0 / (F64(n) + 9.0))
  for narrow in selectors {
    for wide in selectors {
      if series.any(it => it.is_in(narrow) and not it.is_in(wide)) { continue }
      part = Selection { metric: "used", labels: narrow, aggregate: part_by }
      whole = Selection { metric: "used", labels: wide, aggregate: whole_by }
      expect_plain_sides(state, part, whole)
      expect_plain_sides(state, whole, part)
    }
  }
}

fn expect_plain_sides(state: State, top: Selection, bottom: Selection) {
  for by in groupings {
    for group in ratios(state, at_one_time(top, by), bottom).groups {
      expect group.points[0].numerator == plain_answer(state, top, by, group.labels)
      expect group.points[0].denominator == plain_answer(state, bottom, by, group.labels)
    }
  }
}

// One side of a ratio, as the model sees it.
data DrawnSide { series: List<Drawn>, selected_on: List<Label>, aggregate: Aggregate }

fn DrawnSide.uses(self, label: Label) -> Bool {
  @series.any(it => it.choices.get(label) is not :missing)
}

// This follows README.md's rule for sources, one series at a time.
fn side_by_model(side: DrawnSide, other: DrawnSide) -> Combined {
  compared = Label.all.filter(label => {
    is_left_out = side.selected_on.has(label) and other.selected_on.has(label)
    side.uses(label) and other.uses(label) and not is_left_out
  })

  var values = List<Int>(), stale = 0
  for series in side.series {
    source = other.series.filter(
      it => compared.all(label => it.choices.get(label) == series.choices.get(label))
    )
    is_dropped = source.any(it => it.shows is :stale) and not source.any(it => it.shows is :live(_))
    match series.shows {
      :live(n) if not is_dropped => values.push(n)
      :live(_) | :stale => stale += 1
      :pending => {}
    }
  }

  combined_by_model(side.aggregate, values, stale)
}

fn selected_by_model(
  series: [Drawn],
  selection: Selection,
  by: [Label],
  group: Labels,
) -> DrawnSide {
  DrawnSide {
    series: series.filter(it => it.is_in(selection.labels) and it.choices.labels(by) == group),
    selected_on: names_in(selection.labels),
    aggregate: selection.aggregate,
  }
}

test "whatever each side selects on, a ratio drops just the sources that the model does" (
  drawn_used: List<Drawn>,
  drawn_total: List<Drawn>,
  top_by: Aggregate,
  bottom_by: Aggregate,
) {
  var state = State {}
  used = store_distinct(edit state, :used, drawn_used, n => F64(n))
  total = store_distinct(edit state, :total, drawn_total, n => F64(n))
  for top_labels in selectors {
    for bottom_labels in selectors {
      top = Selection { metric: "used", labels: top_labels, aggregate: top_by }
      bottom = Selection { metric: "total", labels: bottom_labels, aggregate: bottom_by }
      for by in groupings {
        for group in ratios(state, at_one_time(top, by), bottom).groups {
          above = selected_by_model(used, top, by, group.labels)
          below = selected_by_model(total, bottom, by, group.labels)
          expect group.points[0].numerator == side_by_model(above, below)
          expect group.points[0].denominator == side_by_model(below, above)
        }
      }
    }
  }
}
