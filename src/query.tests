// Tries queries on drawn histories, against the model in query_model.tests and against each other.
import error
import ./aggregates { Aggregate }
import ./labels { Name }
import ./query_form { WithinStep }
import ./query_model {
  Choices, Kind, Label, Posted, Second, Showing, all_choices, combined_by_model, crowded,
  divided_by_model, fraction, kept_by_model, last_second, no_data, ratio_by_model,
  selected_by_model, shown_by_model, stored, whole_number,
}
import ./state { Value }

// How one side of a query works out its value.
data Asked { aggregate: Aggregate, within_step: WithinStep = :latest, if_no_data: Value? = none }

fn Asked.about(self, metric: Name, selector: Labels = Map()) -> Selection {
  Selection {
    metric,
    labels: selector,
    aggregate: @aggregate,
    within_step: @within_step,
    if_no_data: @if_no_data,
  }
}

fn Asked.within(self, within_step: WithinStep) -> Asked { Asked { ..self, within_step } }

type ShortStep = Int where 1 <= it <= 7

// The last step of a range that ends here is after `last_second`, with any ShortStep.
const range_end = last_second + 7

fn query_of(
  select: Selection,
  by: [Label],
  from: Int,
  to: Int,
  step_seconds: ShortStep = 1,
) -> Query {
  names: List<Name> = by.map(label => label.name)
  (start, end) = (Moment.from_seconds(from), Moment.from_seconds(to))
  Query { select, divide_by: none, by: names, start, end, step_seconds }
}

const groupings: List<List<Label>> = [[], [:host], [:agent, :region]]
const selectors: List<Labels> = all_choices.map(choices => choices.labels())

fn Point.combined(self) -> Combined { Combined { value: @value, live: @live, stale: @stale } }

fn Answer.group_with(self, group_labels: Frozen<Labels>) -> read Group<P>? {
  @groups.first_where(it => it.labels == group_labels)
}

// These tests compare answers with the model's.

// One fewer than the series of a crowded history.
const cap = 3

const odd_seconds: List<Int> = List.filled_by(11, i => 1 + 2 * i)

fn by_region(select: Selection) -> Query { query_of(select, [:region], 1, last_second, 2) }

fn regions(kept: [Posted]) -> List<Text> {
  Set.of(kept.map(it => "{it.choices.region.name}")).keys().sorted()
}

test "every aggregate agrees with the model" (history: List<Posted>, asked: Asked) {
  used = asked.within(:latest).about("used")
  kept = kept_by_model(crowded(history), cap).filter(it => it.kind is :used)
  groups = totals(stored(crowded(history), whole_number, cap), by_region(used)).groups
  expect groups.map(group => group.labels["region"]) == regions(kept)
  for group in groups {
    expect group.points.map(point => point.time.seconds()) == odd_seconds
    expect group.points.map(point => point.combined()) == odd_seconds.map(at => {
      combined_by_model(
        selected_by_model(shown_by_model(kept, :used, at), used, [:region], group.labels)
      )
    })
  }
}

test "ratios agree with the model" (history: List<Posted>, top: Asked, bottom: Asked) {
  (used, total) = (top.within(:latest).about("used"), bottom.within(:latest).about("total"))
  kept = kept_by_model(crowded(history), cap)
  groups = ratios(stored(crowded(history), whole_number, cap), by_region(used), total).groups
  expect groups.map(group => group.labels["region"]) == regions(kept)
  for group in groups {
    expect group.points == odd_seconds.map(at => {
      above = selected_by_model(shown_by_model(kept, :used, at), used, [:region], group.labels)
      below = selected_by_model(shown_by_model(kept, :total, at), total, [:region], group.labels)
      ratio_by_model(Moment.from_seconds(at), above, below)
    })
  }
}

test "at each step of a range, a ratio drops just the sources that the model does" (
  history: List<Posted>,
  top_choices: Choices,
  bottom_choices: Choices,
) {
  by = each(groupings)
  top = Asked { aggregate: :sum }.about("used", top_choices.labels([:agent]))
  bottom = Asked { aggregate: :sum }.about("total", bottom_choices.labels([:agent]))
  kept = kept_by_model(history)
  for group in ratios(
    stored(history, whole_number),
    query_of(top, by, 0, last_second),
    bottom,
  ).groups {
    for at, point in group.points {
      above = selected_by_model(shown_by_model(kept, :used, at), top, by, group.labels)
      below = selected_by_model(shown_by_model(kept, :total, at), bottom, by, group.labels)
      expect point == ratio_by_model(Moment.from_seconds(at), above, below)
    }
  }
}

// A test that tries every pair of selectors asks about just this time, to be quick.
const one_time = 10

// Keeps the first series that has each set of labels.
fn distinct(drawn: [Showing]) -> List<Showing> {
  drawn.group_by(it => it.choices).values().map(alike => alike[0])
}

// Returns a history in which the series show what they say at `one_time`.
fn history_of(kind: Kind, series: [Showing]) -> List<Posted> {
  series.map(it => match it.shows {
    :live(value) => Posted { kind, choices: it.choices, second: one_time, value }
    :stale => Posted { kind, choices: it.choices, second: 0, value: 7 }
    :pending => Posted { kind, choices: it.choices, second: one_time + 1, value: 7 }
  })
}

test "whatever each side selects on, a ratio drops just the sources that the model does" (
  drawn_used: List<Showing>,
  drawn_total: List<Showing>,
  top_by: Aggregate,
  bottom_by: Aggregate,
) {
  (used, total) = (distinct(drawn_used), distinct(drawn_total))
  state = stored(history_of(:used, used) + history_of(:total, total), whole_number)
  for top_labels in selectors {
    for bottom_labels in selectors {
      top = Asked { aggregate: top_by }.about("used", top_labels)
      bottom = Asked { aggregate: bottom_by }.about("total", bottom_labels)
      for by in groupings {
        for group in ratios(state, query_of(top, by, one_time, one_time), bottom).groups {
          above = selected_by_model(used, top, by, group.labels)
          below = selected_by_model(total, bottom, by, group.labels)
          expect group.points == [ratio_by_model(Moment.from_seconds(one_time), above, below)]
        }
      }
    }
  }
}

// These tests compare one query's answer with another's.

// Expects each side of the ratio to show what a plain query of it does.
fn expect_plain_sides(state: State, query: Query, divisor: Selection) {
  divided = ratios(state, query, divisor)
  expect_plain_side(state, query, divided, point => point.numerator)
  expect_plain_side(state, Query { ..query, select: divisor }, divided, point => point.denominator)
}

fn expect_plain_side(
  state: State,
  query: Query,
  divided: Answer<RatioPoint>,
  side_of: fn(RatioPoint) -> Combined,
) {
  plain = totals(state, query)
  expect plain.groups.all(group => divided.group_with(group.labels) is not none)
  for group in divided.groups {
    // A group that the side has no series in isn't in a plain query's answer.
    expected = match plain.group_with(group.labels) {
      some(same) => same.points.map(point => point.combined())
      none => List.filled(group.points.size, no_data(query.select.if_no_data))
    }

    expect group.points.map(side_of) == expected
  }
}

test "a part and a whole that contains it each show what a plain query does" (
  drawn: List<Showing>,
  part_by: Aggregate,
  whole_by: Aggregate,
) {
  series = distinct(drawn)
  state = stored(history_of(:used, series), fraction)
  for narrow in selectors {
    for wide in selectors {
      if series.any(it => it.choices.has_all(narrow) and not it.choices.has_all(wide)) { continue }
      part = Asked { aggregate: part_by }.about("used", narrow)
      whole = Asked { aggregate: whole_by }.about("used", wide)
      for by in groupings {
        expect_plain_sides(state, query_of(part, by, one_time, one_time), whole)
        expect_plain_sides(state, query_of(whole, by, one_time, one_time), part)
      }
    }
  }
}

test "a part and its whole show what plain queries do, unless just one is latest" (
  history: List<Posted>,
  choices: Choices,
  step_seconds: ShortStep,
  part_by: Asked,
  whole_by: Asked,
) {
  state = stored(history, fraction)
  for part_within in WithinStep.all {
    for whole_within in WithinStep.all {
      if (part_within is :latest) != (whole_within is :latest) { continue }
      part = part_by.within(part_within).about("used", choices.labels([:host]))
      whole = whole_by.within(whole_within).about("used")
      expect_plain_sides(state, query_of(part, [], 0, range_end, step_seconds), whole)
      expect_plain_sides(state, query_of(whole, [], 0, range_end, step_seconds), part)
    }
  }
}

// Expects each of `alone`'s groups to have its point at this step of `range`, and others `empty`.
fn expect_step<P: Equal + Copy>(range: Answer<P>, step: Int, alone: Answer<P>, empty: P) {
  expect alone.groups.all(group => range.group_with(group.labels) is not none)
  for group in range.groups {
    expect group.points[step] == (alone.group_with(group.labels).map(it => it.points[0]) else empty)
  }
}

// Asks for each step of `range` alone, with and without the samples that are dated after it.
fn expect_steps_to_stand_alone(history: [Posted], range: Query, divisor: Selection) {
  state = stored(history, fraction)
  (all_totals, all_ratios) = (totals(state, range), ratios(state, range, divisor))
  (no_top, no_bottom) = (no_data(range.select.if_no_data), no_data(divisor.if_no_data))
  for step in 0..=(range.end - range.start) / range.step_length() {
    time = range.start + range.step_length() * step
    no_total = Point { time, value: no_top.value, live: no_top.live, stale: no_top.stale }
    no_ratio = divided_by_model(time, no_top, no_bottom)
    alone = Query { ..range, start: time, end: time }
    so_far = history.filter(it => it.second <= time.seconds())
    for known in [copy state, stored(so_far, fraction)] {
      expect_step(all_totals, step, totals(known, alone), no_total)
      expect_step(all_ratios, step, ratios(known, alone, divisor), no_ratio)
    }
  }
}

test "neither later samples nor a query's other steps change what a step shows" (
  history: List<Posted>,
  first: Second,
  step_seconds: ShortStep,
  top: Asked,
  bottom: Asked,
) {
  by = each(groupings)
  range = query_of(top.about("used"), by, first, range_end, step_seconds)
  expect_steps_to_stand_alone(history, range, bottom.about("total"))

  // Few draws have `latest` on both sides and a step at every second, so that's always tried too.
  each_second = query_of(top.within(:latest).about("used"), by, first, last_second)
  expect_steps_to_stand_alone(history, each_second, bottom.within(:latest).about("total"))
}

test "if_no_data changes nothing but the nulls of sides that have no live or stale series" (
  history: List<Posted>,
  step_seconds: ShortStep,
  top: Asked,
  bottom: Asked,
) {
  state = stored(history, fraction)
  query = query_of(top.about("used"), each(groupings), 0, range_end, step_seconds)
  divisor = bottom.about("total")
  bare_query = Query { ..query, select: Selection { ..query.select, if_no_data: none } }
  bare_divisor = Selection { ..divisor, if_no_data: none }

  expect totals(state, query).groups == totals(state, bare_query).groups.map(group => Group {
    labels: group.labels,
    points: group.points.map(it => Point { ..it, value: top.fill(it.combined()).value }),
  })

  expect ratios(state, query, divisor).groups
    == ratios(state, bare_query, bare_divisor).groups.map(group => Group {
      labels: group.labels,
      points: group.points.map(
        it => divided_by_model(it.time, top.fill(it.numerator), bottom.fill(it.denominator))
      ),
    })
}

fn Asked.fill(self, bare: Combined) -> Combined {
  if bare == no_data(none) { no_data(@if_no_data) } else { bare }
}

// These tests are about the limit on samples.

test "the limit counts the samples in the spans of each side that isn't latest" (
  history: List<Posted>,
  first: Second,
  length: Second,
  step_seconds: ShortStep,
  top: Asked,
  bottom: Asked,
) {
  last_step = first + length - length % step_seconds
  in_spans = kept_by_model(crowded(history), cap)
    .filter(it => it.kind is :used and first - step_seconds < it.second <= last_step)
  above = if top.within_step is :latest { 0 } else { in_spans.count(it => it.choices.region is :a) }
  below = if bottom.within_step is :latest { 0 } else { in_spans.size }

  state = stored(crowded(history), whole_number, cap)
  (part, whole) = (top.about("used", Map.of_pairs([("region", "a")])), bottom.about("used"))
  query = query_of(part, [], first, first + length, step_seconds)
  _ = totals(state, query, sample_limit: above)
  _ = ratios(state, query, whole, sample_limit: above + below)
  expect totals(state, query, sample_limit: above - 1) fails error.Error {
    status: 400,
    code: "too_many_samples",
    ..,
  }

  expect ratios(state, query, whole, sample_limit: above + below - 1) fails error.Error {
    status: 400,
    code: "too_many_samples",
    ..,
  }
}

test "a divisor's other refusals come before the dividend's too many samples" {
  history = all_choices.map(choices => Posted { kind: :used, choices, second: 1, value: 1 })
  state = stored(history, fraction)
  peak = Asked { aggregate: :max, within_step: :max }
  (divisor, step_count, expected) = each(
    ("used", 9000, "too_many_samples"),
    ("used", 10_000, "too_many_readings"),
    ("used", 11_001, "too_many_steps"),
    ("other", 9000, "unknown_metric"),
  )

  query = query_of(peak.about("used"), [], 1, step_count)
  _ = ratios(state, query, peak.about(divisor), sample_limit: 1) catch refusal {
    expect refusal.code == expected
    return
  }

  panic("the query was answered")
}
