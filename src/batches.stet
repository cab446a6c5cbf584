// Reading a batch. An invalid sample is set apart, so that it can't spoil the others.
import json { Json, RawJson }
import server/http
import ./labels { LabelValue, Labels, Name }
import ./state { Value }

pub data Sample is Json { metric: Name, time: Moment, value: Value, labels: Labels = Map() }

pub type Entry = valid(Sample) | invalid(message: Text)

// Other writers wait while a batch is saved, so its size is limited.
type Limited<T> = List<T> where it.size <= 5000, "can have at most 5000 samples"
pub data Batch<T> { samples: Limited<T> }
pub Batch<T: Json> is Json

// Both are the request's body. Most batches have no invalid sample, and are quicker to read whole.
pub fn entries(
  whole: http.Later<Batch<Sample>>,
  in_parts: http.Later<Batch<RawJson>>,
) -> List<Entry> {
  batch = whole.read() catch _ { return in_parts.read().samples.map(entry_of) }
  var found = List<Entry>()
  for sample in take batch.samples { found.push(:valid(sample)) }
  found
}

// With no limit, a batch's receipt could take ten times the memory that the batch does.
const max_faults = 10

fn entry_of(written: RawJson) -> Entry {
  sample = decode<Sample>(written) catch e {
    // The decoder stops at the first fault, and an agent should hear of the others too.
    faults = field_faults(written)
    return :invalid(
      if faults.is_empty() { e.public_message() } else { faults.first_items(max_faults).join("; ") }
    )
  }

  :valid(sample)
}

// Reads as strictly as the server library reads a body.
fn decode<T: Json + Owned>(written: RawJson) -> T {
  json.decode_strict<T>(written.text(), accepts_non_finite: false)
}

fn members(written: RawJson) -> Map<Text, RawJson>? {
  json.try_decode<Map<Text, RawJson>>(written.text())
}

fn field_faults(sample: RawJson) -> List<Text> {
  fields = members(sample) else return []
  var faults = List<Text>()
  for name, written in fields {
    if faults.size >= max_faults { break }
    faults += match name {
      "metric" => faults_as<Name>(name, written)
      "time" => faults_as<Moment>(name, written)
      "value" => faults_as<Value>(name, written)
      "labels" => label_faults(written)
      else => ["{name}: isn't a field of a sample"]
    }
  }

  for name in ["metric", "time", "value"] {
    if not fields.has(name) { faults.push("{name}: is needed") }
  }

  faults
}

fn label_faults(all: RawJson) -> List<Text> {
  var faults = List<Text>()
  for name, written in (members(all) else Map()) {
    if faults.size >= max_faults { break }
    of_name = faults_as<Name>("labels.{name}", json.encode_raw(name))
    faults += if of_name.is_empty() {
      faults_as<LabelValue>("labels.{name}", written)
    } else {
      of_name
    }
  }

  if faults.is_empty() { faults_as<Labels>("labels", all) } else { faults }
}

fn faults_as<T: Json + Owned>(field: Str, written: RawJson) -> List<Text> {
  _ = decode<T>(written) catch e { return ["{field}: {e.reason}"] }
  []
}
