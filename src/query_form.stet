// What a reader may ask: the body of POST /query.
import json { Json }
import ./aggregates { Aggregate, Combiner }
import ./labels { Labels, Name }
import ./spans { Statistic }
import ./state { Value }

pub data Query is Json {
  select: Selection,
  divide_by: Selection?,
  by: GroupBy = [],
  start: Moment,
  end: Moment,
  step_seconds: StepSeconds,
}

pub fn Query.step_length(self) -> Duration {
  claim result.micros() == @step_seconds * 1_000_000

  Duration.from_seconds(@step_seconds)
}

pub type StepSeconds = Int where 1 <= it <= 366 * 86_400
pub type GroupBy = List<Name> where it.size <= labels.max_labels, "can have at most 16 names"

pub data Selection {
  metric: Name,
  labels: Labels = Map(),
  aggregate: Aggregate,
  within_step: WithinStep = :latest,
  if_no_data: Value? = none,
}

Selection is Json { null_is_none = false }

pub fn Selection.combiner(self) -> Combiner {
  claim result.aggregate == @aggregate and identical(result.if_no_data, @if_no_data)

  Combiner { aggregate: @aggregate, if_no_data: @if_no_data }
}

// What a series shows at a step. All but `latest` look at the step's whole span.
pub table WithinStep | statistic: Statistic? {
  latest             | none
  average            | :average
  max                | :max
  min                | :min
  increase           | :increase
}
