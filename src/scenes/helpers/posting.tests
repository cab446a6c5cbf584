// Writes samples, and posts them.
import json
import server/scenarios { Reply, TestClient }
import ./clients { admin }

// Scenes start at 09:00 on 2027-03-01. A time without a date, such as "08:00:30", is on that day.
pub fn dated(time: Str) -> Text {
  if time.contains("T") { time } else { "2027-03-01T{time}Z" }
}

// The time that `ask` is about by default. A series that last reported at 00:00:00 is stale then.
pub const usual_step = "00:10:00"

// `labels` is written as "host=a region=eu".
pub fn labels_object(labels: Str) -> json.Writer {
  var pairs = json.object()
  for word in labels.words() {
    (name, text) = word.cut('=')
    pairs = pairs.put(name, text else panic("a label has a value"))
  }

  pairs
}

// Returns a sample as JSON.
pub fn sample(metric: Str, labels: Str, time: Str, value: F64) -> Text {
  json.object()
    .put("metric", metric)
    .put("time", dated(time))
    .put("value", value)
    .object("labels", labels_object(labels))
    .finish()
}

pub fn live(metric: Str, labels: Str, value: F64) -> Text {
  sample(metric, labels, usual_step, value)
}

pub fn stale(metric: Str, labels: Str) -> Text { sample(metric, labels, "00:00:00", 7.0) }

pub fn post(agent: TestClient, samples: [Text]) -> Reply {
  agent.post("/samples", `{"samples":[` + samples.join(",") + "]}")
}

// Returns a receipt without its messages, such as "2 recorded, 0 invalid, 3 conflict".
pub fn outline(receipt: Reply) -> Text {
  expect receipt.status() == 200
  var text = "{receipt.int_at("recorded")} recorded"
  for i in 0..receipt.int_at("refused.size") {
    text.add(", {receipt.int_at("refused.{i}.index")} {receipt.text_at("refused.{i}.reason")}")
  }

  text
}

pub fn post_history(metric: Str, labels: Str, history: [(Str, F64)]) {
  samples = history.map(((clock, value)) => sample(metric, labels, clock, value))
  expect post(admin(), samples).int_at("recorded") == history.size
}

pub fn post_busy_host() {
  post_history("cpu", "host=a", [("00:00:00", 90.0), ("00:03:00", 10.0), ("00:04:00", 50.0)])
}
