# Notes

## Open questions about the spec
There are none.

## Rules that must always hold
1. The same labels in any order name the same series, and different labels never do.
2. No series is created beyond its metric's cap.
3. A series that exists keeps recording and can be queried, whatever the cap is, even when new ones
   are refused, and however many agents add series at once. Nothing else in a batch stops it, and an
   invalid sample never costs another its place. `refused` lists exactly those that weren't stored.
4. A sample that was acknowledged is never lost, changed or counted twice.
5. Only a write token posts, only a read token reads, and only the administrator, who may do both,
   sets caps and issues tokens. A revoked token does nothing.
6. A stale series drops out of every aggregate and ratio. It's never counted as zero, and nor is any
   time in a span for which a series is stale or has yet to report.
7. A step shows each series' latest sample, or what the series did while live in the step's span.
   Neither a sample dated after the step, nor the other steps that a query asks for with the same
   `step_seconds`, ever changes a group's value or counts there. That goes for how a ratio pairs its
   sources too.
8. A source that's stale on one side of a ratio drops out of both, as "Dividing" in README.md says.
   But when a part of a metric is divided by a whole that contains it, or the reverse, each side has
   the value and the counts that a plain query of it gives, unless just one side is `latest`.
9. Zooming out loses nothing. A series' `max` or `min` at a step is the largest or smallest of its
   values at shorter steps whose spans exactly fill that span. Its `increase` is the sum of theirs,
   apart from rounding.
10. Rounding never takes a series' `average` outside its `min` and `max`.
11. `if_no_data` never changes a value that isn't null, any count, or which groups are listed.
12. A query's memory doesn't grow with the number of samples in its spans.

## Other rules
**Recording**
- Samples may arrive late, out of order or dated in the future. Each counts from its own time, which
  is kept to the microsecond.
- Samples are kept for good, since the spec has no deletion or retention.
- A body that's nested over 10,000 levels deep isn't read as JSON, so its whole batch gets 400.
- Batches that add series are saved one at a time. One that waits 30 s for its turn gets 503.
- Many large batches at once can run the server short of memory while they last. Some then get 500,
  503 or 507.

**Settings and tokens**
- A cap may be set below a metric's number of series, which removes none of them.
- Changing `stale_after_seconds` changes the answers about the past too.
- A write other than a batch isn't run again if it repeats an `idempotency-key` within a day.
- A request whose token is revoked while its body is arriving gets 401, or 503 if it's a query that
  took several seconds to arrive. A read that has already begun is finished, on the data as it was.

**Answers**
- Series that lack a `by` label are grouped together, and the group's `labels` leave it out.
- A group whose series have all yet to report is listed, and they count toward a query's limits.
- A value that's replaced a microsecond into a span counts toward its `max` and `min`, as it does for
  that microsecond in its `average`.
- An `increase` may be over 1e100, though no sample is.
- A series that lacks a label which both sides of a ratio use agrees only with others that lack it.
- A source that hasn't yet reported on one side of a ratio stays in the other, so a host that has
  never had an error still counts toward an error rate.

**Refused queries**
- A `within_step` that's null or an unknown word gets 400 before the metric is looked up, and so does
  a bad `if_no_data`.
- `too_many_samples` leaves out a sample that's carried into the first span, and any between the last
  step and `end`.
- A query that needs over 256 MiB, as with very many long labels, gets 507. `too_many_samples` comes
  before that, since a query runs short of memory only once it's being answered.
