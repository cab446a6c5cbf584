// Compares queries with a plain model, which only has the list of what was posted.
import ./samples { Quota, Sample }
import ./state { Metric }

// With few hosts and times, samples often collide, tie with a step, or are just about to be stale.
type Kind = used | total
type Host = Int where 0 <= it <= 3
type Second = Int where 0 <= it <= 15
data Posted { kind: Kind, host: Host, second: Second, value: u8, is_reordered: Bool }

const cap = 3
const stale_after = 4

fn region_of(host: Int) -> Text {
  if host == 0 { "us" } else { "eu" }
}

fn Posted.sample(self) -> Sample {
  var pairs: List<(Name, labels.LabelValue)> = [("host", "{@host}"), ("region", region_of(@host))]
  if @is_reordered { pairs.reverse() }
  Sample {
    metric: @kind.name,
    time: Moment.from_seconds(@second),
    value: F64(@value),
    labels: Map.of_pairs(pairs),
  }
}

// The first hosts to report fill a metric's cap.
fn kept_by_model(posts: [Posted]) -> List<Posted> {
  var kept = List<Posted>()
  for posted in posts {
    earlier = kept.filter(it => it.kind == posted.kind)
    hosts = Set.of(earlier.map(it => it.host))
    is_repeat = earlier.any(it => it.host == posted.host and it.second == posted.second)
    if not is_repeat and (hosts.has(posted.host) or hosts.size < cap) { kept.push(posted) }
  }

  kept
}

fn last_by_model(kept: [Posted], kind: Kind, host: Int, at: Int) -> Posted? {
  kept.filter(it => it.kind == kind and it.host == host and it.second <= at).max_by(it => it.second)
}

// A host is left out if it's stale in any of the `needed` metrics.
fn value_by_model(
  kept: [Posted],
  kind: Kind,
  needed: [Kind],
  aggregate: Aggregate,
  region: Str,
  at: Int,
) -> F64? {
  var values = List<Int>()
  for host in 0..4 {
    is_stale = needed.any(
      it => last_by_model(kept, it, host, at) is some(last) and at - last.second > stale_after
    )
    if region_of(host) != region or is_stale { continue }
    if last_by_model(kept, kind, host, at) is some(last) { values.push(last.value) }
  }

  if values.is_empty() { return none }
  F64(values.sum()) / if aggregate is :average { F64(values.size) } else { 1.0 }
}

fn stored(posts: [Posted]) -> State {
  var state = State {}
  for kind in Kind.all {
    state.metrics.put(kind.name, Metric { max_series: cap, stale_after_seconds: stale_after })
  }

  for posted in posts {
    _ = samples.record(edit state, posted.sample(), Quota { max_series: 100 })
  }

  state
}

fn by_region(aggregate: Aggregate) -> Query {
  Query {
    select: Selection { metric: "used", aggregate },
    divide_by: none,
    by: ["region"],
    start: Moment.from_seconds(1),
    end: Moment.from_seconds(22),
    step_seconds: 2,
  }
}

const steps: List<Int> = List.filled_by(11, i => 1 + 2 * i)

fn regions(kept: [Posted]) -> List<Text> {
  Set.of(kept.map(it => region_of(it.host))).keys().sorted()
}

test "sums and averages agree with the model" (posts: List<Posted>, aggregate: Aggregate) {
  kept = kept_by_model(posts).filter(it => it.kind is :used)
  groups = totals(stored(posts), by_region(aggregate)).groups
  expect groups.map(group => group.labels["region"]) == regions(kept)
  for i, region in regions(kept) {
    expect groups[i].points.map(point => point.time.seconds()) == steps
    expect groups[i].points.map(point => point.value)
      == steps.map(at => value_by_model(kept, :used, [:used], aggregate, region, at))
  }
}

test "ratios agree with the model" (posts: List<Posted>, top: Aggregate, bottom: Aggregate) {
  kept = kept_by_model(posts)
  groups =
    ratios(stored(posts), by_region(top), Selection { metric: "total", aggregate: bottom }).groups
  expect groups.map(group => group.labels["region"]) == regions(kept)
  for i, region in regions(kept) {
    expected = steps.map(at => {
      used = try value_by_model(kept, :used, Kind.all, top, region, at)
      total = try value_by_model(kept, :total, Kind.all, bottom, region, at)
      if total == 0.0 { none } else { some(used / total) }
    })

    expect groups[i].points.map(point => point.value) == expected
  }
}
