// Compares queries with a plain model, which only has the list of what was posted.
import error
import ./aggregates { Aggregate }
import ./batches { Sample }
import ./labels { LabelValue, Name }
import ./query_form { WithinStep }
import ./recording
import ./room { Quota }
import ./state { Metric, StaleAfter, Value }

// The two metrics go stale after different times, so that a ratio has to use each side's own.
table Kind | stale_after: StaleAfter {
  used     | 4
  total    | 6
}

// With few hosts and times, samples often collide, tie with a step, or are just about to be stale.
type Host = Int where 0 <= it <= 3
type Second = Int where 0 <= it <= 15
data Posted { kind: Kind, host: Host, second: Second, value: u8, is_reordered: Bool }

const cap = 3

fn region_of(host: Int) -> Text {
  if host == 0 { "us" } else { "eu" }
}

fn Posted.sample(self) -> Sample {
  var pairs: List<(Name, LabelValue)> = [("host", "{@host}"), ("region", region_of(@host))]
  if @is_reordered { pairs.reverse() }
  Sample {
    metric: @kind.name,
    time: Moment.from_seconds(@second),
    value: F64(@value),
    labels: Map.of_pairs(pairs),
  }
}

// The first hosts to report fill a metric's cap.
fn kept_by_model(posts: [Posted]) -> List<Posted> {
  var kept = List<Posted>()
  for posted in posts {
    earlier = kept.filter(it => it.kind == posted.kind)
    hosts = Set.of(earlier.map(it => it.host))
    is_repeat = earlier.any(it => it.host == posted.host and it.second == posted.second)
    if not is_repeat and (hosts.has(posted.host) or hosts.size < cap) { kept.push(posted) }
  }

  kept
}

fn last_by_model(kept: [Posted], kind: Kind, host: Int, at: Int) -> Posted? {
  kept.filter(it => it.kind == kind and it.host == host and it.second <= at).max_by(it => it.second)
}

fn combined_by_model(aggregate: Aggregate, values: [Int], stale: Int) -> Combined {
  if values.is_empty() { return Combined { value: none, live: 0, stale } }
  value = match aggregate {
    :sum => F64(values.sum())
    :average => F64(values.sum()) / F64(values.size)
    :max => F64(values.sorted()[values.size - 1])
    :min => F64(values.sorted()[0])
  }

  Combined { value, live: values.size, stale }
}

// A host that has reported is counted as stale if it's stale in any of the `needed` metrics.
fn region_by_model(
  kept: [Posted],
  kind: Kind,
  needed: [Kind],
  by: Combiner,
  region: Str,
  at: Int,
) -> Combined {
  has_data = kept.any(it => it.kind == kind and region_of(it.host) == region and it.second <= at)
  if not has_data { return no_data(by.if_no_data) }

  var values = List<Int>(), stale = 0
  for host in 0..4 {
    if region_of(host) != region { continue }
    shown = last_by_model(kept, kind, host, at) else continue
    is_stale = needed.any(it => {
      last_by_model(kept, it, host, at) is some(last) and at - last.second > it.stale_after
    })

    if is_stale { stale += 1 } else { values.push(shown.value) }
  }

  combined_by_model(by.aggregate, values, stale)
}

fn no_data(if_no_data: Value?) -> Combined { Combined { value: if_no_data, live: 0, stale: 0 } }

fn ratio_by_model(time: Moment, numerator: Combined, denominator: Combined) -> RatioPoint {
  value: F64? = match (numerator.value, denominator.value) {
    (some(used), some(total)) if total != 0.0 and (used / total).is_finite() => used / total
    else => none
  }

  RatioPoint { time, value, numerator, denominator }
}

fn stored(posts: [Posted]) -> State {
  var state = State {}
  for kind in Kind.all {
    state.metrics.put(kind.name, Metric { max_series: cap, stale_after_seconds: kind.stale_after })
  }

  for posted in posts {
    _ = recording.record(edit state, posted.sample(), Quota { max_series: 100 })
  }

  state
}

fn all_of(metric: Name, by: Combiner) -> Selection {
  Selection { metric, aggregate: by.aggregate, if_no_data: by.if_no_data }
}

fn by_region(by: Combiner) -> Query {
  Query {
    select: all_of("used", by),
    divide_by: none,
    by: ["region"],
    start: Moment.from_seconds(1),
    end: Moment.from_seconds(22),
    step_seconds: 2,
  }
}

const steps: List<Int> = List.filled_by(11, i => 1 + 2 * i)

fn regions(kept: [Posted]) -> List<Text> {
  Set.of(kept.map(it => region_of(it.host))).keys().sorted()
}

fn Point.combined(self) -> Combined { Combined { value: @value, live: @live, stale: @stale } }

test "every aggregate agrees with the model" (posts: List<Posted>, by: Combiner) {
  kept = kept_by_model(posts).filter(it => it.kind is :used)
  groups = totals(stored(posts), by_region(by)).groups
  expect groups.map(group => group.labels["region"]) == regions(kept)
  for i, region in regions(kept) {
    expect groups[i].points.map(point => point.time.seconds()) == steps
    expect groups[i].points.map(point => point.combined())
      == steps.map(at => region_by_model(kept, :used, [:used], by, region, at))
  }
}

test "ratios agree with the model" (posts: List<Posted>, top: Combiner, bottom: Combiner) {
  kept = kept_by_model(posts)
  groups = ratios(stored(posts), by_region(top), all_of("total", bottom)).groups
  expect groups.map(group => group.labels["region"]) == regions(kept)
  for i, region in regions(kept) {
    expected = steps.map(at => {
      numerator = region_by_model(kept, :used, Kind.all, top, region, at)
      denominator = region_by_model(kept, :total, Kind.all, bottom, region, at)
      ratio_by_model(Moment.from_seconds(at), numerator, denominator)
    })

    expect groups[i].points == expected
  }
}

// The tests below draw series with any mix of three labels, and ask about one time. Each label is
// missing or has one of two values, so series often agree on some labels and differ in others.
type Label = agent | host | region
type Choice = missing | a | b
data Choices { agent: Choice, host: Choice, region: Choice }
type Shows = live(u8) | stale | pending
data Drawn { choices: Choices, shows: Shows }

fn Choices.get(self, label: Label) -> Choice { [@agent, @host, @region][Int(label)] }

fn Choices.labels(self, kept: [Label]) -> Labels {
  var found = Map<Name, LabelValue>()
  for label in kept {
    if @get(label) is not :missing { found[label.name] = @get(label).name }
  }

  found
}

fn Drawn.is_in(self, selector: Labels) -> Bool { @choices.labels(names_in(selector)) == selector }

fn names_in(selector: Labels) -> List<Label> { Label.all.filter(label => selector.has(label.name)) }

const asked_at = Moment.from_seconds(3600)

fn at_one_time(select: Selection, by: [Label]) -> Query {
  names: List<Name> = by.map(label => label.name)
  Query { select, divide_by: none, by: names, start: asked_at, end: asked_at, step_seconds: 1 }
}

// Stores and returns the first series that has each set of labels.
fn store_distinct(
  edit state: State,
  kind: Kind,
  drawn: [Drawn],
  value_of: fn(u8) -> F64,
) -> List<Drawn> {
  state.metrics.put(kind.name, Metric {})
  distinct = drawn.group_by(it => it.choices).values().map(alike => alike[0])
  for series in distinct {
    (time, value) = match series.shows {
      :live(n) => (asked_at, value_of(n))
      :stale => (asked_at - 10m, 7.0)
      :pending => (asked_at + 10m, 7.0)
    }

    sample = Sample { metric: kind.name, time, value, labels: series.choices.labels(Label.all) }
    _ = recording.record(edit state, sample, Quota { max_series: 100 })
  }

  distinct
}

// A group that the selection has no series in isn't in a plain query's answer.
fn plain_answer(state: State, selection: Selection, by: [Label], group: Labels) -> Combined {
  groups = totals(state, at_one_time(selection, by)).groups
  match groups.first_where(it => it.labels == Frozen.of(group)).map(it => it.points[0]) {
    some(point) => point.combined()
    none => Combined { value: none, live: 0, stale: 0 }
  }
}

const groupings: List<List<Label>> = [[], [:host], [:agent, :region]]

const selectors: List<Labels> = Choice.all.flat_map(agent => Choice.all.flat_map(host => {
  Choice.all.map(region => Choices { agent, host, region }.labels(Label.all))
}))

// Sums of these fractions round, so they depend on the order in which they're added.
fn fraction(n: u8) -> F64 { 1.0 / (F64(n) + 9.0) }

test "a part and a whole that contains it each show what a plain query does" (
  drawn: List<Drawn>,
  part_by: Aggregate,
  whole_by: Aggregate,
) {
  var state = State {}
  series = store_distinct(edit state, :used, drawn, fraction)
  for narrow in selectors {
    for wide in selectors {
      if series.any(it => it.is_in(narrow) and not it.is_in(wide)) { continue }
      part = Selection { metric: "used", labels: narrow, aggregate: part_by }
      whole = Selection { metric: "used", labels: wide, aggregate: whole_by }
      expect_plain_sides(state, part, whole)
      expect_plain_sides(state, whole, part)
    }
  }
}

fn expect_plain_sides(state: State, top: Selection, bottom: Selection) {
  for by in groupings {
    for group in ratios(state, at_one_time(top, by), bottom).groups {
      expect group.points[0].numerator == plain_answer(state, top, by, group.labels)
      expect group.points[0].denominator == plain_answer(state, bottom, by, group.labels)
    }
  }
}

// One side of a ratio, as the model sees it.
data DrawnSide { series: List<Drawn>, selected_on: List<Label>, aggregate: Aggregate }

fn DrawnSide.uses(self, label: Label) -> Bool {
  @series.any(it => it.choices.get(label) is not :missing and it.shows is not :pending)
}

// This follows README.md's rule for sources, one series at a time.
fn side_by_model(side: DrawnSide, other: DrawnSide) -> Combined {
  compared = Label.all.filter(label => {
    is_left_out = side.selected_on.has(label) and other.selected_on.has(label)
    side.uses(label) and other.uses(label) and not is_left_out
  })

  var values = List<Int>(), stale = 0
  for series in side.series {
    source = other.series.filter(
      it => compared.all(label => it.choices.get(label) == series.choices.get(label))
    )
    is_dropped = source.any(it => it.shows is :stale) and not source.any(it => it.shows is :live(_))
    match series.shows {
      :live(n) if not is_dropped => values.push(n)
      :live(_) | :stale => stale += 1
      :pending => {}
    }
  }

  combined_by_model(side.aggregate, values, stale)
}

fn selected_by_model(
  series: [Drawn],
  selection: Selection,
  by: [Label],
  group: Labels,
) -> DrawnSide {
  DrawnSide {
    series: series.filter(it => it.is_in(selection.labels) and it.choices.labels(by) == group),
    selected_on: names_in(selection.labels),
    aggregate: selection.aggregate,
  }
}

test "whatever each side selects on, a ratio drops just the sources that the model does" (
  drawn_used: List<Drawn>,
  drawn_total: List<Drawn>,
  top_by: Aggregate,
  bottom_by: Aggregate,
) {
  var state = State {}
  used = store_distinct(edit state, :used, drawn_used, n => F64(n))
  total = store_distinct(edit state, :total, drawn_total, n => F64(n))
  for top_labels in selectors {
    for bottom_labels in selectors {
      top = Selection { metric: "used", labels: top_labels, aggregate: top_by }
      bottom = Selection { metric: "total", labels: bottom_labels, aggregate: bottom_by }
      for by in groupings {
        for group in ratios(state, at_one_time(top, by), bottom).groups {
          above = selected_by_model(used, top, by, group.labels)
          below = selected_by_model(total, bottom, by, group.labels)
          expect group.points[0].numerator == side_by_model(above, below)
          expect group.points[0].denominator == side_by_model(below, above)
        }
      }
    }
  }
}

// The tests below give such series histories, so that their labels come into use at different
// steps.
data Dated { kind: Kind, choices: Choices, second: Second, value: u8 }

fn state_after(history: [Dated], value_of: fn(u8) -> F64) -> State {
  var state = State {}
  for kind in Kind.all {
    state.metrics.put(kind.name, Metric { stale_after_seconds: kind.stale_after })
  }

  for dated in history {
    sample = Sample {
      metric: dated.kind.name,
      time: Moment.from_seconds(dated.second),
      value: value_of(dated.value),
      labels: dated.choices.labels(Label.all),
    }

    _ = recording.record(edit state, sample, Quota { max_series: 100 })
  }

  state
}

fn each_second(select: Selection, by: [Label], from: Int, to: Int) -> Query {
  Query {
    ..at_one_time(select, by),
    start: Moment.from_seconds(from),
    end: Moment.from_seconds(to),
  }
}

// By this time, every series of a history is stale.
const last_second = 22

// Expects each of `alone`'s groups to have its point at this step of `range`, and others `empty`.
fn expect_step<P: Equal + Copy>(range: Answer<P>, step: Int, alone: Answer<P>, empty: P) {
  expect alone.groups.all(group => range.groups.any(it => it.labels == group.labels))
  for group in range.groups {
    expected = alone.groups.first_where(it => it.labels == group.labels).map(it => it.points[0])
    expect group.points[step] == (expected else empty)
  }
}

test "neither later samples nor a query's other steps change what a step shows" (
  history: List<Dated>,
  first: Second,
  top_by: Aggregate,
  bottom_by: Aggregate,
) {
  by = each(groupings)
  used = Selection { metric: "used", aggregate: top_by }
  total = Selection { metric: "total", aggregate: bottom_by }
  state = state_after(history, fraction)
  range = each_second(used, by, first, last_second)
  (all_totals, all_ratios) = (totals(state, range), ratios(state, range, total))
  for at in first..=last_second {
    time = Moment.from_seconds(at)
    nothing = Combined { value: none, live: 0, stale: 0 }
    no_total = Point { time, value: none, live: 0, stale: 0 }
    no_ratio = RatioPoint { time, value: none, numerator: nothing, denominator: nothing }
    alone = each_second(used, by, at, at)
    for known in [copy state, state_after(history.filter(it => it.second <= at), fraction)] {
      expect_step(all_totals, at - first, totals(known, alone), no_total)
      expect_step(all_ratios, at - first, ratios(known, alone, total), no_ratio)
    }
  }
}

// What each of a metric's series shows at one time. Of two samples for a time, the first is kept.
fn shown_by_model(history: [Dated], kind: Kind, at: Int) -> List<Drawn> {
  history.filter(it => it.kind == kind).group_by(it => it.choices).map((choices, own) => {
    shows: Shows = match own.filter(it => it.second <= at).sorted_by(it => at - it.second).first() {
      some(last) => if at - last.second > kind.stale_after { :stale } else { :live(last.value) }
      none => :pending
    }

    Drawn { choices, shows }
  })
}

test "at each step of a range, a ratio drops just the sources that the model does" (
  history: List<Dated>,
  top_choices: Choices,
  bottom_choices: Choices,
) {
  by = each(groupings)
  top = Selection { metric: "used", labels: top_choices.labels([:agent]), aggregate: :sum }
  bottom = Selection { metric: "total", labels: bottom_choices.labels([:agent]), aggregate: :sum }
  state = state_after(history, n => F64(n))
  for group in ratios(state, each_second(top, by, 0, last_second), bottom).groups {
    for at, point in group.points {
      above = selected_by_model(shown_by_model(history, :used, at), top, by, group.labels)
      below = selected_by_model(shown_by_model(history, :total, at), bottom, by, group.labels)
      expect point.numerator == side_by_model(above, below)
      expect point.denominator == side_by_model(below, above)
    }
  }
}

// The tests below ask about those histories with every `within_step`, and steps of several seconds.
type ShortStep = Int where 1 <= it <= 7
data Asked { aggregate: Aggregate, within_step: WithinStep, if_no_data: Value? = none }

fn Asked.about(self, metric: Name, selector: Labels = Map()) -> Selection {
  Selection {
    metric,
    labels: selector,
    aggregate: @aggregate,
    within_step: @within_step,
    if_no_data: @if_no_data,
  }
}

test "neither later samples nor a query's other steps change what a span shows" (
  history: List<Dated>,
  first: Second,
  step_seconds: ShortStep,
  top: Asked,
  bottom: Asked,
) {
  (used, total) = (top.about("used"), bottom.about("total"))
  state = state_after(history, fraction)
  range = Query { ..each_second(used, each(groupings), first, last_second + 7), step_seconds }
  (all_totals, all_ratios) = (totals(state, range), ratios(state, range, total))
  for step in 0..=(last_second + 7 - first) / step_seconds {
    time = Moment.from_seconds(first + step * step_seconds)
    no_total = Point { time, value: top.if_no_data, live: 0, stale: 0 }
    no_ratio = ratio_by_model(time, no_data(top.if_no_data), no_data(bottom.if_no_data))
    alone = Query { ..range, start: time, end: time }
    for known in [
      copy state,
      state_after(history.filter(it => it.second <= time.seconds()), fraction),
    ] {
      expect_step(all_totals, step, totals(known, alone), no_total)
      expect_step(all_ratios, step, ratios(known, alone, total), no_ratio)
    }
  }
}

test "a part and its whole show what plain queries do, unless just one is latest" (
  history: List<Dated>,
  choices: Choices,
  step_seconds: ShortStep,
  part_by: Combiner,
  whole_by: Combiner,
) {
  state = state_after(history, fraction)
  host = choices.labels([:host])
  for part_within in WithinStep.all {
    for whole_within in WithinStep.all {
      if (part_within is :latest) != (whole_within is :latest) { continue }
      part = Selection { ..all_of("used", part_by), labels: host, within_step: part_within }
      whole = Selection { ..all_of("used", whole_by), within_step: whole_within }
      expect_plain_range(state, part, whole, step_seconds)
      expect_plain_range(state, whole, part, step_seconds)
    }
  }
}

fn expect_plain_range(state: State, top: Selection, bottom: Selection, step_seconds: ShortStep) {
  range = Query { ..each_second(top, [], 0, last_second + 7), step_seconds }
  divided = ratios(state, range, bottom).groups.flat_map(group => group.points)
  for group in totals(state, range).groups {
    expect divided.map(point => point.numerator) == group.points.map(point => point.combined())
  }

  for group in totals(state, Query { ..range, select: bottom }).groups {
    expect divided.map(point => point.denominator) == group.points.map(point => point.combined())
  }
}

test "if_no_data changes nothing but the nulls of sides that have no live or stale series" (
  history: List<Dated>,
  step_seconds: ShortStep,
  top: Asked,
  bottom: Asked,
) {
  state = state_after(history, fraction)
  query = Query {
    ..each_second(top.about("used"), each(groupings), 0, last_second + 7),
    step_seconds,
  }

  divisor = bottom.about("total")
  bare_query = Query { ..query, select: Selection { ..query.select, if_no_data: none } }
  bare_divisor = Selection { ..divisor, if_no_data: none }

  expect totals(state, query).groups == totals(state, bare_query).groups.map(group => Group {
    labels: group.labels,
    points: group.points.map(it => Point { ..it, value: top.fill(it.combined()).value }),
  })

  expect ratios(state, query, divisor).groups
    == ratios(state, bare_query, bare_divisor).groups.map(group => Group {
      labels: group.labels,
      points: group.points.map(
        it => ratio_by_model(it.time, top.fill(it.numerator), bottom.fill(it.denominator))
      ),
    })
}

fn Asked.fill(self, bare: Combined) -> Combined {
  if bare == no_data(none) { no_data(@if_no_data) } else { bare }
}

test "the limit counts the samples in the spans of each side that isn't latest" (
  posts: List<Posted>,
  first: Second,
  length: Second,
  step_seconds: ShortStep,
  top: Asked,
  bottom: Asked,
) {
  last_step = first + length - length % step_seconds
  in_spans = kept_by_model(posts)
    .filter(it => it.kind is :used and first - step_seconds < it.second <= last_step)
  above = if top.within_step is :latest { 0 } else { in_spans.count(it => it.host == 0) }
  below = if bottom.within_step is :latest { 0 } else { in_spans.size }

  state = stored(posts)
  (part, whole) = (top.about("used", Map.of_pairs([("host", "0")])), bottom.about("used"))
  query = Query { ..each_second(part, [], first, first + length), step_seconds }
  _ = totals(state, query, sample_limit: above)
  _ = ratios(state, query, whole, sample_limit: above + below)
  expect totals(state, query, sample_limit: above - 1) fails error.Error {
    status: 400,
    code: "too_many_samples",
    ..,
  }

  expect ratios(state, query, whole, sample_limit: above + below - 1) fails error.Error {
    status: 400,
    code: "too_many_samples",
    ..,
  }
}

test "a divisor's other refusals come before the dividend's too many samples" {
  state = state_after(
    Choice.all.flat_map(agent => Choice.all.flat_map(host => Choice.all.map(region => {
      Dated { kind: :used, choices: Choices { agent, host, region }, second: 1, value: 1 }
    }))),
    fraction,
  )

  peak = Asked { aggregate: :max, within_step: :max }
  (divisor, step_count, expected) = each(
    ("used", 9000, "too_many_samples"),
    ("used", 10_000, "too_many_readings"),
    ("used", 11_001, "too_many_steps"),
    ("other", 9000, "unknown_metric"),
  )

  query = each_second(peak.about("used"), [], 1, step_count)
  _ = ratios(state, query, peak.about(divisor), sample_limit: 1) catch refusal {
    expect refusal.code == expected
    return
  }

  panic("the query was answered")
}
