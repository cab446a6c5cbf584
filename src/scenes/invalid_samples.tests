// An invalid sample is refused alone, and a batch that's wrong outside its samples is refused
// whole.
import json
import server/scenarios
import ./helpers/asking { ask, points_with_counts, side, values }
import ./helpers/clients { admin, set_cap, with_server }
import ./helpers/ledger { Gauge, Ledger, Report, model_quota }
import ./helpers/posting { dated, live, outline, post, sample }

with scenarios

test "a malformed sample is refused, and the one beside it is saved" {
  with_server(() => {
    malformed = each(
      sample("cpu load", "", "08:00:00", 1.0),
      sample("cpu", "host=", "08:00:00", 1.0),
      sample("cpu", "", "25:00:00", 1.0),
      sample("cpu", "", "08:00:00", 1e101),
      `{"metric":"cpu","time":"2027-03-01T08:00:00Z","value":"NaN"}`,
      `{"metric":"cpu","time":"2027-03-01T08:00:00Z"}`,
    )

    reply = post(admin(), [sample("cpu", "", "08:00:00", 1.0), malformed])
    expect outline(reply) == "1 recorded, 1 invalid"
    expect values(ask(side("cpu"), "08:00:00")) == "1"
  })
}

test "an invalid sample takes no place under a cap, and costs no other sample its own" {
  with_server(() => {
    _ = set_cap("cpu", 2)
    _ = post(admin(), [sample("cpu", "host=a", "00:00:00", 10.0)])
    batch = [
      sample("cpu", "host=b region=", "00:00:15", 1.0),
      sample("cpu", "host=a", "00:00:15", 20.0),
      sample("cpu", "host=c", "00:00:15", 1.0).replace(`"value":1`, `"value":null`),
      sample("cpu", "host=d", "00:00:15", 60.0),
      sample("cpu", "host=e", "00:00:15", 1.0),
    ]

    reply = post(admin(), batch)
    expect outline(reply) == "2 recorded, 0 invalid, 2 invalid, 4 cap_reached"
    expect reply.text_at("refused.0.message").contains("region")
    expect reply.text_at("refused.1.message").contains("value")
    expect points_with_counts(ask(side("cpu"), "00:00:15")) == ["80 (2 live, 0 stale)"]
    expect post(admin(), batch).body == reply.body
  })
}

test "each invalid sample is told its fault, and creates no metric" {
  good = sample("disk", "host=a", "00:00:00", 1.0)
  seventeen = List.filled_by(17, i => "label{i}=a").join(" ")
  faulty: List<(Text, Text)> = [
    (good.replace(dated("00:00:00"), "yesterday"), "time"),
    (sample("disk", "host=a", "00:00:00", 1e101), "value"),
    (good.replace(`"value":1,`, ""), "value"),
    (sample("disk", "host={"a".repeat(201)}", "00:00:00", 1.0), "labels.host"),
    (good.replace(`"a"`, "3"), "labels.host"),
    (sample("disk", seventeen, "00:00:00", 1.0), "labels"),
    (good.replace(`"value"`, `"unit":"GB","value"`), "unit"),
    (sample("disk%", "host=a", "00:00:00", 1.0), "metric"),
    ("3", "object"),
  ]

  with_server(() => {
    reply = post(admin(), faulty.map(it => it.0))
    expect outline(reply) == "0 recorded" + List.filled_by(9, i => ", {i} invalid").join("")
    for i, (_, word) in faulty { expect reply.text_at("refused.{i}.message").contains(word) }
    expect admin().get("/metrics").int_at("items.size") == 0
  })
}

test "a message names no more than ten of a sample's faults" {
  names = List.filled_by(12, i => "l{(i + 1).zero_pad(2)}")
  all_empty = names.map(name => "{name}=").join(" ")
  with_server(() => {
    reply = post(admin(), [live("cpu", all_empty, 1.0), live("cpu", "", 1.0)])
    expect outline(reply) == "1 recorded, 0 invalid"
    expect names.count(name => reply.text_at("refused.0.message").contains(name)) == 10
  })
}

test "a batch in which a sample repeats a field saves nothing" {
  repeated = live("load", "host=b", 1.0).replace(`"value":1`, `"value":1,"value":1`)
  with_server(() => {
    expect post(admin(), [live("load", "host=a", 1.0), repeated]).status() == 400
    expect admin().get("/metrics/load").status() == 404
  })
}

test "a batch that's wrong outside its samples saves nothing" {
  good = live("cpu", "", 1.0)
  with_server(() => {
    for body in [
      "\{\"samples\":[{good},{good.first_bytes(20)}",
      "\{\"samples\":[{good},nul]}",
      "\{\"samples\":[{good}],\"agent\":1}",
      "\{\"samples\":{good}}",
      "[{good}]",
      `{"samples":null}`,
      `{"samples":"[]"}`,
      `{}`,
    ] {
      expect admin().post("/samples", body).status() == 400
    }

    expect admin().get("/metrics").int_at("items.size") == 0
  })
}

test "invalid samples count toward a batch's 5,000" {
  with_server(() => {
    good = List.filled_by(5000, i => sample("cpu", "", "00:00:00.{i.zero_pad(4)}", 1.0))
    expect post(admin(), good + ["3"]).status() == 400
    expect admin().get("/metrics").int_at("items.size") == 0
    expect outline(post(admin(), good[1..] + ["3"])) == "4999 recorded, 4999 invalid"
  })
}

// A way to spoil a sample, by giving a field this JSON, or leaving it out.
table Flaw          | field: Str      | written: Str? {
  no_metric         | "metric"        | none
  odd_metric        | "metric"        | `"9 lives"`
  no_time           | "time"          | none
  numeric_time      | "time"          | "1800000000"
  impossible_time   | "time"          | `"2027-02-30T00:00:00Z"`
  no_value          | "value"         | none
  null_value        | "value"         | "null"
  quoted_value      | "value"         | `"1"`
  infinite_value    | "value"         | `"Infinity"`
  huge_value        | "value"         | "1e999"
  nested_value      | "value"         | `[{"a":["]}"]}]`
  null_labels       | "labels"        | "null"
  listed_labels     | "labels"        | `["host"]`
  empty_label       | "labels.region" | `""`
  numeric_label     | "labels.rack"   | "3"
  half_a_character  | "labels.zone"   | `"\ud83d"`
  control_character | "labels.tier"   | `"\u0000"`
  odd_label_name    | "labels.a b"    | `"c"`
  extra_field       | "unit"          | `"GB"`
}

type ShortText = Text where it.size <= 12
type Flaws = List<Flaw> where it.size <= 3
type Posting = sound(Report) | flawed(Report, Flaw, Flaws) | number(Int) | text(ShortText)
type Postings = List<Posting> where it.size <= 8

fn object_of(fields: Map<Text, Text>) -> Text {
  "\{{fields.map((name, value) => "{json.quote(name)}:{value}").join(",")}}"
}

fn Report.written_with(self, flaws: [Flaw]) -> Text {
  var fields = Map<Text, Text>(), pairs = Map<Text, Text>()
  fields["metric"] = json.quote(@gauge.name)
  fields["time"] = json.quote(dated(@clock()))
  fields["value"] = "{@value}"
  pairs["host"] = "\"{@host}\""
  for flaw in flaws {
    match (flaw.field.strip_prefix("labels."), flaw.written) {
      (some(name), some(written)) => pairs[name] = written
      (none, some(written)) => fields[flaw.field] = written
      (_, none) => _ = fields.swap_remove(flaw.field)
    }
  }

  if not fields.has("labels") { fields["labels"] = object_of(pairs) }
  object_of(fields)
}

fn Posting.written(self) -> Text {
  match self {
    :sound(report) => report.written_with([])
    :flawed(report, first, others) => report.written_with([first] + others)
    :number(number) => "{number}"
    :text(text) => json.quote(text)
  }
}

fn Posting.fields_at_fault(self) -> List<Text> {
  :flawed(_, first, others) = self else return []
  fields: List<Text> = ([first] + others).map(flaw => "{flaw.field}")

  // If `labels` isn't an object, there are no labels in it to be at fault.
  fields.filter(field => not (field.starts_with("labels.") and fields.has("labels")))
}

test "sound samples fare as if a batch's other entries weren't there" (postings: Postings) {
  with_server(["MAX_SERIES={model_quota}"], () => {
    var ledger = Ledger { caps: Map.of_pairs([(Gauge.cpu, 2)]) }
    _ = set_cap("cpu", 2)
    reply = post(admin(), postings.map(it => it.written()))
    expect reply.status() == 200

    var refusals = 0
    for index, posting in postings {
      due: Text? = if posting is :sound(report) { ledger.enter(report) } else { "invalid" }
      reason = due else continue
      expect reply.int_at("refused.{refusals}.index") == index
      expect reply.text_at("refused.{refusals}.reason") == reason
      for field in posting.fields_at_fault() {
        expect reply.text_at("refused.{refusals}.message").contains(field)
      }

      refusals += 1
    }

    expect reply.int_at("refused.size") == refusals
    expect reply.int_at("recorded") == postings.size - refusals
    for report in ledger.kept { expect report.value_on_server() == "{report.value}" }

    metrics = admin().get("/metrics")
    expect metrics.int_at("items.size")
      == if ledger.kept.any(it => it.gauge is :load) { 2 } else { 1 }
    expect List
        .filled_by(metrics.int_at("items.size"), i => metrics.int_at("items.{i}.series"))
        .sum()
      == Set.of(ledger.kept.map(it => (it.gauge, it.host))).size
  })
}
