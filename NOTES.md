# Notes

## Open questions about the spec
- **Who may read?** The spec gives tokens only to agents. Here readers need a token too, and a
  write token can't read.
- **How long is "silent"?** Five minutes, unless the administrator sets another time for the metric.
- **How are series lined up?** Each step takes a series' latest sample at or before it, unless
  `within_step` asks about the step's span. Nothing is interpolated.
- **What does "divide" divide?** A group's aggregate of one selection by that of another.
- **How long is data kept?** For good, since the spec has no deletion or retention.

## Rules that must always hold
1. The same labels in any order name the same series, and different labels never do.
2. A stale series drops out of every aggregate and ratio. It's never counted as zero, and nor is any
   time in a span for which a series is stale or has yet to report.
3. Under `latest`, a step shows each series' latest sample at that time. Under any other
   `within_step`, it shows what the series did while live in the step's span, and the series is live
   if it was at any instant of that. A step never uses a sample from later.
4. No series is created beyond its metric's cap.
5. A series that exists keeps recording, whatever the cap is and whatever else is in the batch. It
   does so when new ones are refused, however many agents add series at once, and can still be
   queried then.
6. A sample that was acknowledged is never lost, changed or counted twice.
7. Only a write token posts, only a read token reads, and only the administrator, who may do both,
   sets caps and issues tokens. A revoked token does nothing.
8. A source that's stale on one side of a ratio drops out of both. A group's series have the same
   source if they agree on the labels that both sides use, leaving out only those that both sides
   select on. The owner accepts this rule's two limits: dividing one region by another pairs hosts
   of the same name, and series that differ in a label which both sides use aren't paired unless
   both select on it.
9. When a part of a metric is divided by a whole that contains it, or the reverse, each side has the
   same value, live count and stale count as a plain query of it gives, unless just one side is
   `latest`.
10. A sample dated after a step never changes a group's value or counts at that step. So at each
    step, a side of a ratio uses a label only if one of its series in the group has that label and
    has a sample at or before the step, even a stale one.
11. A step has the same value and counts whether it's asked for alone or within a longer range with
    the same `step_seconds`.
12. Zooming out loses nothing. A series' `max` or `min` at a step is the largest or smallest of its
    values at shorter steps whose spans exactly fill that span. Its `increase` is the sum of theirs,
    apart from rounding.
13. Rounding never takes a series' `average` outside its `min` and `max`.
14. A query's memory doesn't grow with the number of samples in its spans.
15. `if_no_data` never changes a value that isn't null, any count, or which groups are listed.
16. A query without `if_no_data` has the answer and the speed that it would if there were no such field.
17. A sample never costs another its place in the store by being invalid, and `refused` lists exactly
    those that weren't stored.

## Other rules
- Settled by the owner: a write token isn't limited to its own metrics or labels, since the agents
  are all one team's, and refusals keep their reasons.
- Settled by the owner: a source with both stale and live series on one side of a ratio stays in,
  since samples can't tell a retired disk from a broken one.
- Settled by the owner: sums stay in plain floating point.
- Settled by the owner: there are instants between two microseconds. So a value that's replaced a
  microsecond into a span counts toward its `max` and `min`, as it does for that microsecond in its
  `average`.
- A source with a stale series and no live one on a side of a ratio is stale on that side. Its live
  series on the other side are then counted as `stale`.
- A series that lacks a label which both sides of a ratio use agrees only with others that lack it.
- A group whose series have all yet to report is listed, with null values and counts of zero. Those
  series count toward a query's limits.
- A source that hasn't yet reported on one side of a ratio stays in the other, so a host that has
  never had an error still counts toward an error rate.
- Before its first sample, a series is counted as neither live nor stale.
- Series that lack a `by` label are grouped together, and the group's `labels` leave it out.
- Samples may arrive late, out of order or dated in the future. Each counts from its own time, which
  is kept to the microsecond.
- A body that's nested over 10,000 levels deep isn't read as JSON, so its whole batch gets 400.
- A batch's samples are taken in order, so the earlier ones get the last places under a cap.
- Many large batches at once can run the server short of memory while they last. Some then get 500,
  503 or 507, and should be sent again.
- Batches that add series are saved one at a time. One that waits 30 s for its turn gets 503, and
  should be sent again.
- `POST /samples` ignores an `idempotency-key` header. Any other write that repeats one within a day
  isn't run again.
- A cap may be set before a metric's first sample, or below its number of series. None is removed.
- Changing `stale_after_seconds` changes the answers about the past too.
- A request whose token is revoked while its body is arriving gets 401, or 503 if it's a query that
  took several seconds to arrive. A read that has already begun is finished, on the data as it was.
- `too_many_samples` counts a sample once for each side that selects it and isn't `latest`. It leaves
  out one that's carried into the first span, and any between the last step and `end`. It comes
  before a 507, since a query runs short of memory only once it's being answered.
- A `within_step` of null gets 400. So does an unknown word, before the metric is looked up.
- A bad `if_no_data` gets its 400 before the metric is looked up.
- An `increase` may be over 1e100, though no sample is.
- A query on a metric that has neither samples nor settings gets 404. One whose labels match nothing
  gets no groups. One that needs over 256 MiB, as with very many long labels, gets 507.
