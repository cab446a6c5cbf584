# Labeled Metrics Store

This is an HTTP service that gives a team one place to ask how busy its machines are. Agents post
*samples*, each with a metric's name, a time, a value and labels such as host and region. The samples
that have the same metric and labels make up a *series*.

Readers select series by label, and sum, average or divide them by group. Series report at different
times, so the service reads them all at the same *steps* before it combines them. One that has gone
silent is *stale*: it drops out of the answer, and is never counted as zero. An administrator caps how
many series each metric may have.

The main rules are proved, and the last section of this page says which.

## Running it

The examples on this page run in order, in one bash shell, on a fresh store. These commands build the
server and start it:

```sh
stet build
export ADMIN_TOKEN=$(openssl rand -hex 16)
start() { tmp/main & SERVER=$!; curl -s --retry 60 --retry-delay 1 --retry-connrefused 127.0.0.1:8080/healthz; }
stop() { kill $SERVER && wait $SERVER || true; }
start
```

`ADMIN_TOKEN` is required. The other settings are `HOST` (127.0.0.1), `PORT` (8080), `DATA` (the
folder `data`), `MAX_SERIES` (500,000 series in the whole store) and `STET_MEMORY` (the machine's or
the container's memory, see Memory).

The administrator issues a token for the agents and one for readers, and caps `cpu` at 50 series:

```sh
api() { curl -s -w '\n' -H "authorization: Bearer $1" "127.0.0.1:8080$2" "${@:3}"; }
token() { api $ADMIN_TOKEN /tokens --json "$1" | sed 's/.*"token":"\([^"]*\)".*/\1/'; }
WRITE=$(token '{"name": "agents", "scope": "write"}')
READ=$(token '{"name": "dashboard", "scope": "read"}')

api $ADMIN_TOKEN /metrics/cpu -X PATCH --json '{"max_series": 50}'
```
```json
{"name":"cpu","series":0,"max_series":50,"stale_after_seconds":300}
```

## Posting and asking

Two hosts report a few minutes apart:

```sh
api $WRITE /samples --json '{"samples": [
  {"metric": "cpu", "time": "2027-01-05T09:00:10Z", "value": 20, "labels": {"host": "a", "region": "eu"}},
  {"metric": "cpu", "time": "2027-01-05T09:03:40Z", "value": 60, "labels": {"region": "eu", "host": "b"}}]}'
```
```json
{"recorded":2,"refused":[]}
```

A reader asks for each region's average, every three minutes. After five minutes of silence, host a
goes stale and drops out, and then b does too:

```sh
api $READ /query --json '{"select": {"metric": "cpu", "aggregate": "average"}, "by": ["region"],
  "start": "2027-01-05T09:04:00Z", "end": "2027-01-05T09:10:00Z", "step_seconds": 180}'
```
```json
{"groups":[{"labels":{"region":"eu"},"points":[
  {"time":"2027-01-05T09:04:00.000Z","value":40,"live":2,"stale":0},
  {"time":"2027-01-05T09:07:00.000Z","value":60,"live":1,"stale":1},
  {"time":"2027-01-05T09:10:00.000Z","value":null,"live":0,"stale":2}]}]}
```

A query can divide one selection by another. This is host a's share of the total:

```sh
api $READ /query --json '{"select": {"metric": "cpu", "labels": {"host": "a"}, "aggregate": "sum"},
  "divide_by": {"metric": "cpu", "aggregate": "sum"},
  "start": "2027-01-05T09:04:00Z", "end": "2027-01-05T09:04:00Z", "step_seconds": 60}'
```
```json
{"groups":[{"labels":{},"points":[{"time":"2027-01-05T09:04:00.000Z","value":0.25,
  "numerator":{"value":20,"live":1,"stale":0},"denominator":{"value":80,"live":2,"stale":0}}]}]}
```

### Hourly charts

A step can also show what happened since the step before. For that, the hosts report for two more
hours. They post `cpu`, and two counters that start from 0. Host b never posts `errors`.

```sh
# Posts a metric for a host, with its values at 10:15, 10:45, 11:15 and 11:45.
report() {
  local metric=$1 host=$2; shift 2
  for time in 10:15 10:45 11:15 11:45; do
    api $WRITE /samples --json '{"samples": [{"metric": "'$metric'", "time": "2027-01-05T'$time':00Z",
      "value": '$1', "labels": {"host": "'$host'", "region": "eu"}}]}'
    shift
  done
}

report cpu a 10 30 20 40
report cpu b 50 70 95 45
report requests a 0 1000 2000 3000
report requests b 0 1000 1500 2000
report errors a 0 10 40 100

hourly='"start": "2027-01-05T11:00:00Z", "end": "2027-01-05T12:00:00Z", "step_seconds": 3600'
```

This is each host's average for the hour before each step:

```sh
api $READ /query --json '{"select": {"metric": "cpu", "within_step": "average", "aggregate": "average"},
  "by": ["host"], '"$hourly}"
```
```json
{"groups":[
  {"labels":{"host":"a"},"points":[
    {"time":"2027-01-05T11:00:00.000Z","value":20,"live":1,"stale":0},
    {"time":"2027-01-05T12:00:00.000Z","value":30,"live":1,"stale":0}]},
  {"labels":{"host":"b"},"points":[
    {"time":"2027-01-05T11:00:00.000Z","value":60,"live":1,"stale":0},
    {"time":"2027-01-05T12:00:00.000Z","value":70,"live":1,"stale":0}]}]}
```

This is the busiest host's peak in each hour:

```sh
api $READ /query --json '{"select": {"metric": "cpu", "within_step": "max", "aggregate": "max"}, '"$hourly}"
```
```json
{"groups":[{"labels":{},"points":[
  {"time":"2027-01-05T11:00:00.000Z","value":70,"live":2,"stale":0},
  {"time":"2027-01-05T12:00:00.000Z","value":95,"live":2,"stale":0}]}]}
```

An error rate divides one counter's increase by the other's. Here it goes from 0.5% to 3%:

```sh
api $READ /query --json '{"select": {"metric": "errors", "within_step": "increase", "aggregate": "sum"},
  "divide_by": {"metric": "requests", "within_step": "increase", "aggregate": "sum"}, '"$hourly}"
```
```json
{"groups":[{"labels":{},"points":[
  {"time":"2027-01-05T11:00:00.000Z","value":0.005,
    "numerator":{"value":10,"live":1,"stale":0},"denominator":{"value":2000,"live":2,"stale":0}},
  {"time":"2027-01-05T12:00:00.000Z","value":0.03,
    "numerator":{"value":90,"live":1,"stale":0},"denominator":{"value":3000,"live":2,"stale":0}}]}]}
```

This is the same rate by host. With `if_no_data`, host b has a rate of 0 in place of null:

```sh
api $READ /query --json '{
  "select": {"metric": "errors", "within_step": "increase", "aggregate": "sum", "if_no_data": 0},
  "divide_by": {"metric": "requests", "within_step": "increase", "aggregate": "sum"},
  "by": ["host"], '"$hourly}"
```
```json
{"groups":[
  {"labels":{"host":"a"},"points":[
    {"time":"2027-01-05T11:00:00.000Z","value":0.01,
      "numerator":{"value":10,"live":1,"stale":0},"denominator":{"value":1000,"live":1,"stale":0}},
    {"time":"2027-01-05T12:00:00.000Z","value":0.045,
      "numerator":{"value":90,"live":1,"stale":0},"denominator":{"value":2000,"live":1,"stale":0}}]},
  {"labels":{"host":"b"},"points":[
    {"time":"2027-01-05T11:00:00.000Z","value":0,
      "numerator":{"value":0,"live":0,"stale":0},"denominator":{"value":1000,"live":1,"stale":0}},
    {"time":"2027-01-05T12:00:00.000Z","value":0,
      "numerator":{"value":0,"live":0,"stale":0},"denominator":{"value":1000,"live":1,"stale":0}}]}]}
```

## Routes

| Route | Token | What it does |
|-|-|-|
| `POST /samples` | write | Records a batch, and replies with `recorded` and `refused` |
| `POST /query` | read | Answers a range query |
| `GET /metrics`, `GET /metrics/NAME` | read | Shows each metric's settings and number of series |
| `GET /metrics/NAME/series?label=region:eu` | read | Lists series, with their `latest` sample and `status`: `live`, `stale`, or `pending` if all their samples are dated in the future |
| `PATCH /metrics/NAME` | admin | Sets `max_series` (1,000 at first, up to 100,000) or `stale_after_seconds` (300 at first, from 1 second to 366 days) |
| `POST /tokens` | admin | Issues a token, which is shown only this once |
| `GET /tokens`, `DELETE /tokens/ID` | admin | Lists tokens, or revokes one |
| `GET /healthz` | none | Says that the server is up |

The administrator's token works on every route. A write token can't read, and a read token can't
write. An error has an `error` code and a `message`.

A list takes a `limit` (100 by default, from 1 to 1,000) and a `cursor`, and replies with `items` and
the `next` cursor. Any other parameter, apart from `label` on the list of series, gets a 400 that
names it. A bad cursor may give the first page.

### Samples

A batch has up to 5,000 samples and 4 MiB. A metric's or a label's name is a letter and then up to 63
letters, digits, `_`, `.` or `-`. A sample has up to 16 labels, whose values have 1 to 200 bytes and no
ASCII control characters. Its time is RFC 3339, and its value is within ±1e100.

A batch gets 400 and saves nothing if it isn't JSON, repeats a field, is wrong outside its samples, or
has over 5,000, counting invalid ones. One that gets a 5xx should be sent again. Any other gets 200,
so **check `refused`**, which has the `index` and `reason` of each sample that wasn't stored:

- `invalid`: it breaks one of those rules for a sample, lacks a field or has an unknown one. Its
  `message` names the fields at fault, up to ten. It creates no metric or series.
- `cap_reached`: its series would be one too many for its metric. A batch's samples are taken in
  order, so the earlier ones get the last places.
- `store_full`: its series is new, and the store is at `MAX_SERIES` or has no memory for more series.
- `conflict`: its series has another value at that time. The same value again is fine, so a batch
  can always be sent twice. It needs no `idempotency-key` header, and this route ignores one.

### Queries

A query's steps are `start` and every `step_seconds` after it, through `end`. By default, a series
shows its latest sample at or before each step, and nothing is interpolated. The series is stale if
that sample is more than `stale_after_seconds` old, and *live* if it isn't.

`select` has a `metric`, any `labels` that the series must have, and an `aggregate` (`sum`, `average`,
`max` or `min`) of each group's live series. `by` names up to 16 labels to group by. A group with no
live series has the value null, but see When there's no data. Labels that match nothing give no
groups, and a metric that has neither samples nor settings gets 404.

A step can be from 1 second to 366 days. A query can have 11,000 steps, and 500,000 for its series
times its steps.

### Between the steps

`select` may also have a `within_step`, whose default is `latest`. The other four look at the step's
*span*, which is after its time minus `step_seconds`, up to and including its time. The first step has
a whole span too. Under these, a series is live at a step if it's live at any instant of the span, even
one between two microseconds. Each series is worked out first, and `aggregate` then combines what they
show.

| `within_step` | What a live series shows |
|-|-|
| `max`, `min` | The largest or smallest value that it has while live in the span, including one carried in from an earlier sample |
| `average` | The mean of those values, each weighted by how long it's live in the span. A series that's live only at the step's own time shows that sample |
| `increase` | The sum of the rises of its samples dated in the span, or 0 if there are none |

A sample's rise is its value minus that of the sample before it, however old. If it's lower, the
counter has restarted, and the rise is its own value, or 0 if that's negative. A series' first sample
has no rise.

A query that's within the other limits gets 400 `too_many_samples` if its series have over 10,000,000
samples dated in its spans, adding up each side that isn't `latest`. A week of 200 hosts that report
every 15 seconds has about 8,000,000.

### Dividing

`divide_by` has the same form as `select`, and the two are the ratio's *sides*. Each point then has a
`value`, a `numerator` and a `denominator`. The value is null if either side has none, or the
denominator is zero.

A *source*, such as a host, that's stale on one side drops out of both. It's stale on a side if it has
a stale series there and no live one. Its live series on the other side are then counted as `stale`.

A group's series have the same source if they agree on the labels that both sides use, leaving out only
those that **both** sides select on. A label that just one side selects on still tells sources apart.
So when a part of a metric is divided by a whole that contains it, or the reverse, each side has the
value and the counts that a plain query of it gives, unless just one side is `latest`. The rule has two
limits:

- Dividing region eu by region us pairs hosts of the same name, so if eu's web1 is stale, us's web1
  drops out too.
- Series that differ in a label which both sides use, such as `agent`, aren't paired unless both
  sides select on it. One stays in when the other goes stale.

At each step, a side uses a label if one of its series in the group has that label and a sample dated
at or before the step, even a stale one. So the labels that tell sources apart may differ between the
steps of a query, and a new series doesn't change a ratio from before its first sample.

### When there's no data

`select` and `divide_by` may each have an `if_no_data`, a number within ±1e100. Anything else,
including null, gets 400. At a step where a group has no data on that side, the side's value is that
number in place of null, with any `aggregate` and `within_step`.

A side has no data if it has no series in the group, or they've all yet to report, so that it shows 0
`live` and 0 `stale`. **A side that has gone stale stays null,** so a silent host never passes for a
healthy one.

The number stands for its own side's whole value. It isn't added or averaged in with series, isn't
counted in `live` or `stale`, and has no part in pairing. A ratio shows it as that side's value and
divides as usual, so a denominator of zero still gives null. It makes no groups: labels that match
nothing still get none, and an unknown metric still gets 404. To ask about `errors` before any host
has posted one, have the administrator give it a setting with `PATCH /metrics/errors`.

## Memory

Series are kept in memory, and may take a fifth of `STET_MEMORY`. Each counts as about 0.4 KB with one
short label, 2.5 KB with 16, and 35 KB with 16 of the longest. So 256M holds about 120,000 series that
have one label, or 20,000 that have nine. New ones then get `store_full`, as they also do while two
thirds of the memory is in use. To make room, restart with a larger `STET_MEMORY`.

Samples are kept on disk, but their caches grow slowly with their number. In a store that's full of
series, **plan on 300,000 samples for each MB,** so about 75,000,000 in 256M. Nothing refuses more, but
past that, some queries and batches may get 500, 503 or 507. Restart with a larger `STET_MEMORY` then.
Even before that, heavy posting to a full store can take its memory past 70% for a moment. A long query
that meets such a peak may get 500 or 503, and should be sent again.

A folder whose series take more than that fifth, because an earlier version filled it or `STET_MEMORY`
was lowered, can fail in that way much sooner. Restart it with five times what its series take. For one
that an earlier version filled, that's about three times the memory that it had.

## Backups

**Damage may go unnoticed at the start.** A server with a damaged file can start, and then give 500
`damaged` to a query that reads it. One whose journal was cut short can start with some of its series
and samples missing. The way back is a backup. A backup copies any damage too, so keep several, on
another machine.

These steps use `start` and `stop` from "Running it". If a service manager runs the server, use its own.

**To take a backup,** stop the server, since a copy of a running one's folder may not be whole. Agents
have to send again what they couldn't post meanwhile.

```sh
BACKUP=backup-$(date -u +%Y%m%dT%H%M%SZ).tar.gz
stop
(umask 077 && tar -czhf "$BACKUP" -C "${DATA:-data}" .)
start
```

**To restore one,** set `BACKUP` to its file. This unpacks it first, and moves any old folder aside:

```sh
FOLDER=$(realpath -m "${DATA:-data}")
stop
UNPACKED=$(mktemp -d "$FOLDER.new.XXXX") &&
  tar -xzf "$BACKUP" -C "$UNPACKED" &&
  if [ -e "$FOLDER" ]; then mv "$FOLDER" "$FOLDER.old.$(date +%s)"; fi &&
  mv "$UNPACKED" "$FOLDER" &&
  start
```

The samples, settings and tokens are then as they were at the backup. So **revoke again any token that
was revoked since.** `ADMIN_TOKEN` isn't in a backup.

## Limits

- A write token isn't limited to its own metrics or labels, since the agents are all one team's, and
  refusals give their reasons. So it can check a guess at a value, and can use up the room for series.
- A source with both stale and live series on one side of a ratio stays in, since samples can't tell a
  retired disk from a broken one. If one of a host's two disks goes stale in `used`, its whole `total`
  still counts. That side's `stale` count shows that something is missing.
- Sums are in plain floating point, so a small value can be lost beside a far larger one.
- A sum of peaks or averages adds series that may not have been live or busy together.
- A rise across a silence all falls in the step where the series returns.
- A series' first sample has no rise. If an agent first posts `errors` as 3, no `increase` has those
  three. So **agents should post each counter from 0, and keep posting it.**
- A side that has gone stale isn't "no data". So one host's stale `errors` can leave its group's rate
  null, even with `if_no_data`.
- A counter that dips counts as restarted, however small the dip.
- A series never gives up its place under a cap, even once it's stale.
- A leap second is taken as the second after it, so samples at the two can conflict.
- A query that gets 503 or 504 from a busy server should be sent again.

## What's proved, and what's only tested

The compiler proves these guarantees for every input:

- **The same labels in any order name the same series,** and different labels never do.
- **No route creates a series beyond its metric's cap,** or changes or removes a series or a sample.
- **A series that exists keeps recording.** A valid sample for it is refused only if the series has
  another value at that time.
- **A receipt is true.** Its `refused` lists just those of the batch's samples that aren't in the store
  afterward, and `recorded` counts the others.
- **A stale series is never counted as zero.** A point's sum, average, `max` or `min` uses its live
  series alone. A point with a stale series and no live one is null, even with `if_no_data`.
- **Series are lined up.** At each step, each one shows what "Queries" and "Between the steps" say, and
  uses no sample from after the step.

The proofs cover the code that records a batch or works out an answer. Reading a request, handing it to
that code and writing the reply are only tested. The proofs trust the store library, and say nothing of
a request that panics, runs out of memory or time, or is turned away by a busy server.

They also rest on no two series sharing their samples, and on a new series beginning with none. That's
proved for a store that starts empty, and isn't checked again for data that an earlier version saved.

### Also proved

The files in src/ whose names end in `_spec.stet` have the full statements about recording and queries.

**Recording.** A valid sample is refused exactly when it conflicts, or its series is new and has no
room under its metric's cap or in the store. A refused sample changes nothing. One that's already
stored is accepted, and changes nothing either. An entry that was read as invalid is always listed,
adds nothing, and is never the reason that another is refused. Each refusal is listed once, in order
and with its true reason. A batch stores no other sample or series, changes no metric's settings, and
doesn't take the store past its limit on the number of series.

**Queries.** A well-formed query is refused exactly when a metric is unknown, `end` is before `start`,
or it's over the limit on steps, on series times steps or on samples in its spans. Both sides of a
ratio count toward the last two. Each series that a selection matches is counted once for it, in the
group that its labels name, and no other is. No group is empty or repeated, and each has a point at
every step, with the right `live` and `stale` counts. The proof leaves open the order in which series
are added, which can affect rounding. Under `latest`, the disk isn't searched at each step of a series'
silence.

**Spans.** Time in which a series isn't live has no weight in its `average`, which is never outside its
`min` and `max`. Its `max` or `min` for a span is the largest or smallest of those for shorter spans
that fill it.

**Ratios.** At each step, sources are paired as "Dividing" says, going by the series that have reported
by then. Each side is worked out as a plain query is, except that a live series counts as stale if its
source is stale on the other side. So if each source's series are stale on both sides or on neither,
none is dropped. The value is the numerator divided by the denominator, and is null exactly when a side
is null or the result isn't a finite number.

**No data.** A side with no live or stale series shows its own `if_no_data`, or null without one. That
number changes no count, and no value that isn't null, in a plain point or a ratio.

**Access.** Looking up an issued token by its hash finds it exactly when it's stored. It then gets its
own scope, and never the administrator's rights. A route that's marked for readers admits just read
tokens and the administrator, and one that's marked for writers admits just write tokens and the
administrator. Every route for tokens is marked for the administrator.

### Checked on every write

These rules aren't proved, but a write that breaks one is refused. Only the administrator changes tokens
or settings, only a write token or the administrator adds a series or a sample, and the token can't have
been revoked. Every read of metrics checks that last rule too.

### Only tested

- **Keeping data.** Tests show that acknowledged samples and revocations outlast crashes, power losses
  and disk faults, and that the steps under Backups bring back the samples and the tokens.
- **Who may call what.** That the other routes are marked for the right callers is only tested, as are
  the administrator's mark and the rest of signing in. Every route is tried with every kind of token,
  including revoked ones, before and after a crash or a power loss. Tests also look for a token's secret
  on the disk and in the log, and check that a caller learns nothing of samples or tokens that it may
  not see. They leave out the refusals of `POST /samples` (see Limits).
- **Room for series.** How much room the store has is only tested, including that `MAX_SERIES` is the
  limit that's applied, and that series take about the memory that they're counted as. Tests show that
  new series are refused in time, and that existing ones then keep recording and can be queried, also
  when many agents add series at once.
- **Batches.** Which entries are invalid, and what their messages say, is only tested. Tests also show
  that a batch's earlier samples get the last places under a cap, that just one of several racing agents
  gets a place or a time, and that a batch is recorded whatever its `idempotency-key`.
- **How answers compare.** Down to their rounding, tests show that a part and its whole match plain
  queries, that a step is the same alone as in a range and with or without later samples, and that
  `if_no_data` leaves an answer and the order of its groups alone, apart from the nulls that it fills.
  They also show that a series' `increase` for a span is the sum of those for shorter spans that fill it.
- **The rest of the API.** Tests cover the examples on this page, the default settings and changes to
  them, the lists, the order of groups and the error codes, including that `too_many_samples` comes
  after a query's other 400s and its 404. One checks that a ratio isn't much slower if its hosts first
  report at many steps.

`stet prove --thorough` checks the proofs, and `stet test --thorough --scripts` runs the tests. The
scripts in slow/ are run by hand, after `stet build`:

| Script | What it tests |
|-|-|
| slow/five_days.py | A full 256M store keeps recording and answering through 28,800,000 samples |
| slow/many_samples.py | A query's spans can have 10,000,000 samples and no more, and a week of 200 hosts is answered in 64 MB |
| slow/many_keys.py | One token can post 100,100 batches, each with its own `idempotency-key` |
| slow/long_labels.py | A ratio is answered for a metric that has 100,000 series with the longest labels |
