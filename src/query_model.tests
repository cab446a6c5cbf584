// Small histories of samples, and a plain model of what a query shows for them. The model has only
// the list of what was posted.
import ./aggregates { Combined }
import ./batches { Sample }
import ./labels { LabelValue, Labels, Name }
import ./pairing { RatioPoint }
import ./query_form { Selection }
import ./recording
import ./room { Quota }
import ./state { Cap, Metric, StaleAfter, State, Value }

// The two metrics go stale after different times, so that a ratio has to use each side's own.
pub table Kind | stale_after: StaleAfter {
  used         | 4
  total        | 6
}

// A series has any mix of three labels. Each is missing or has one of two values, so series often
// agree on some labels and differ in others.
pub type Label = agent | host | region
pub type Choice = missing | a | b
pub data Choices { agent: Choice, host: Choice, region: Choice }

pub const all_choices: List<Choices> = Choice.all.flat_map(agent => Choice.all.flat_map(host => {
  Choice.all.map(region => Choices { agent, host, region })
}))

fn Choices.get(self, label: Label) -> Choice { [@agent, @host, @region][Int(label)] }

pub fn Choices.labels(self, kept: [Label] = Label.all) -> Labels {
  var found = Map<Name, LabelValue>()
  for label in kept {
    if @get(label) is not :missing { found[label.name] = @get(label).name }
  }

  found
}

pub fn Choices.has_all(self, selector: Labels) -> Bool { @labels(names_in(selector)) == selector }

fn names_in(selector: Labels) -> List<Label> { Label.all.filter(label => selector.has(label.name)) }

// With so few times, samples often tie with a step, or are just about to be stale.
pub type Second = Int where 0 <= it <= 15

// By this time, every series of a history is stale.
pub const last_second = 22

pub data Posted {
  kind: Kind,
  choices: Choices,
  second: Second,
  value: u8,
  is_reordered: Bool = false,
}

// Region a has one of these, and region b has the others.
const four_series = [
  Choices { agent: :a, host: :a, region: :a },
  Choices { agent: :a, host: :a, region: :b },
  Choices { agent: :a, host: :b, region: :b },
  Choices { agent: :b, host: :b, region: :b },
]

// Moves a history to just four series for each metric, so that its samples often collide.
pub fn crowded(history: [Posted]) -> List<Posted> {
  history.map(posted => {
    number = all_choices.find(posted.choices) else panic("every mix of labels is listed")
    Posted { ..posted, choices: four_series[number % 4] }
  })
}

// These are the two ways to give a sample its value. The model's sums of whole numbers are exact.
pub fn whole_number(n: u8) -> F64 { F64(n) }

// Sums of these round, so they depend on the order in which they're added.
pub fn fraction(n: u8) -> F64 { 1.0 / (F64(n) + 9.0) }

// Records the history with the real code.
pub fn stored(history: [Posted], value_of: fn(u8) -> F64, cap: Cap = 1000) -> State {
  var state = State {}
  for kind in Kind.all {
    state.metrics.put(kind.name, Metric { max_series: cap, stale_after_seconds: kind.stale_after })
  }

  for posted in history {
    sample = Sample {
      metric: posted.kind.name,
      time: Moment.from_seconds(posted.second),
      value: value_of(posted.value),
      labels: posted.choices.labels(
        if posted.is_reordered { Label.all.reversed() } else { copy Label.all }
      ),
    }

    _ = recording.record(edit state, sample, Quota { max_series: 100 })
  }

  state
}

// The first series to report fill a metric's cap. Of two samples for a time, the first is kept.
pub fn kept_by_model(history: [Posted], cap: Cap = 1000) -> List<Posted> {
  var kept = List<Posted>()
  for posted in history {
    earlier = kept.filter(it => it.kind == posted.kind)
    series = Set.of(earlier.map(it => it.choices))
    is_repeat = earlier.any(it => it.choices == posted.choices and it.second == posted.second)
    if not is_repeat and (series.has(posted.choices) or series.size < cap) { kept.push(posted) }
  }

  kept
}

// A series, and what it shows at one time.
pub type Shows = live(u8) | stale | pending
pub data Showing { choices: Choices, shows: Shows }

pub fn shown_by_model(kept: [Posted], kind: Kind, at: Int) -> List<Showing> {
  kept.filter(it => it.kind == kind).group_by(it => it.choices).map((choices, own) => {
    shows: Shows = match own.filter(it => it.second <= at).max_by(it => it.second) {
      some(last) => if at - last.second > kind.stale_after { :stale } else { :live(last.value) }
      none => :pending
    }

    Showing { choices, shows }
  })
}

// The series that one side of a query has in one group.
pub data ModelSide { series: List<Showing>, selection: Selection }

pub fn selected_by_model(
  series: [Showing],
  selection: Selection,
  by: [Label],
  group: Labels,
) -> ModelSide {
  ModelSide {
    series: series.filter(
      it => it.choices.has_all(selection.labels) and it.choices.labels(by) == group
    ),
    selection,
  }
}

fn ModelSide.uses(self, label: Label) -> Bool {
  @series.any(it => it.choices.get(label) is not :missing and it.shows is not :pending)
}

// This follows README.md's rule for sources, one series at a time.
fn ModelSide.paired_with(self, other: ModelSide) -> ModelSide {
  compared = Label.all.filter(label => {
    is_left_out = @selection.labels.has(label.name) and other.selection.labels.has(label.name)
    @uses(label) and other.uses(label) and not is_left_out
  })

  series = @series.map(own => {
    source = other.series.filter(
      it => compared.all(label => it.choices.get(label) == own.choices.get(label))
    )
    is_dropped = source.any(it => it.shows is :stale) and not source.any(it => it.shows is :live(_))
    if is_dropped and own.shows is :live(_) { Showing { ..own, shows: :stale } } else { own }
  })

  ModelSide { ..self, series }
}

pub fn no_data(if_no_data: Value?) -> Combined { Combined { value: if_no_data, live: 0, stale: 0 } }

pub fn combined_by_model(side: ModelSide) -> Combined {
  if side.series.all(it => it.shows is :pending) { return no_data(side.selection.if_no_data) }
  stale = side.series.count(it => it.shows is :stale)
  values = side.series.filter_map(it => if it.shows is :live(n) { some(Int(n)) } else { none })
  if values.is_empty() { return Combined { value: none, live: 0, stale } }
  value = match side.selection.aggregate {
    :sum => F64(values.sum())
    :average => F64(values.sum()) / F64(values.size)
    :max => F64(values.sorted()[values.size - 1])
    :min => F64(values.sorted()[0])
  }

  Combined { value, live: values.size, stale }
}

pub fn ratio_by_model(time: Moment, top: ModelSide, bottom: ModelSide) -> RatioPoint {
  divided_by_model(
    time,
    combined_by_model(top.paired_with(bottom)),
    combined_by_model(bottom.paired_with(top)),
  )
}

pub fn divided_by_model(time: Moment, numerator: Combined, denominator: Combined) -> RatioPoint {
  value: F64? = match (numerator.value, denominator.value) {
    (some(used), some(total)) if total != 0.0 and (used / total).is_finite() => used / total
    else => none
  }

  RatioPoint { time, value, numerator, denominator }
}
