// Metric names and labels, which together name a series.
import json

const name_bytes = ascii_set_where(c => c is 'a'..='z' | 'A'..='Z' | '0'..='9' | '_' | '.' | '-')

// A metric's or a label's name. It can stand in a URL's path as it is.
pub type Name = Text where is_name(it), "must be a letter, then up to 63 letters, digits, _, . or -"

fn is_name(text: Str) -> Bool {
  1 <= text.size <= 64 and text[0].is_letter() and text.bytes.all(c => name_bytes.has(c))
}

// A value is never empty, so there's only one way for a series to lack a label.
pub type LabelValue = Text where is_value(it), "must be 1 to 200 bytes, with no control characters"

fn is_value(text: Str) -> Bool {
  1 <= text.size <= 200 and text.bytes.all(c => c >= ' ' and c != 0x7f)
}

// With these sizes, the longest `key` fits in the 8,192 bytes that the store allows.
pub const max_labels = 16
pub type Labels = Map<Name, LabelValue> where it.size <= max_labels, "can have at most 16 labels"

// Returns the text that a series with these labels is stored under, within its metric.
pub fn key(labels: Labels) -> Text { json.encode(in_order(labels)) }

fn in_order(labels: Labels) -> List<(Name, LabelValue)> {
  labels.entry_list().map(entry => (entry.key, entry.value)).sorted()
}

// `==` on Maps ignores their order.
pub proof fn order_is_ignored(a: Labels, b: Labels) {
  require a == b
  claim key(a) == key(b)

  has_one_order(a, b)
}

proof fn has_one_order(a: Labels, b: Labels) {
  claim (in_order(a) == in_order(b)) == (a == b)

  if a == b {
    permutation_of_equal_maps(a, b)
    prove is_permutation(in_order(a), in_order(b))
    permutation_sorted(in_order(a), in_order(b), (x, y) => x < y)
  }
}

pub proof fn different_labels_are_kept_apart(a: Labels, b: Labels) {
  claim if key(a) == key(b) {
    json.try_decode<List<(Name, LabelValue)>>(key(a)) == in_order(a) and a == b
  }
}

// Returns whether `labels` has every label of `selector`, with the same value.
pub fn matches(labels: Labels, selector: Labels) -> Bool {
  claim result == every name, value in selector { labels.get(name) == value }

  selector.all((name, value) => labels.get(name) == value)
}

// Reads texts such as "region:eu". Returns none if one is malformed, or a name is repeated.
pub fn from_pairs(pairs: [Text]) -> Labels? {
  var found = Map<Name, LabelValue>()
  for pair in pairs {
    (name, value) = pair.cut(':')
    found[try Name.of(name)] = try LabelValue.of(try value)
  }

  if found.size == pairs.size { Labels.of(found) } else { none }
}

// Returns the labels that have one of these names.
pub fn only(labels: Labels, names: Set<Name>) -> Labels {
  claim every name: Name {
    if names.has(name) { result.get(name) == labels.get(name) } else { not result.has(name) }
  }

  var kept: Map<Name, LabelValue> = copy labels
  kept.retain((name, _) => names.has(name))
  kept
}

// Like `only`, in a form that can be a Map's key.
pub fn pairs_named(labels: Labels, names: Set<Name>) -> List<(Name, LabelValue)> {
  in_order(only(labels, names))
}

pub proof fn pairs_agree(a: Labels, b: Labels, names: Set<Name>) {
  claim (pairs_named(a, names) == pairs_named(b, names))
    == every name in names { a.get(name) == b.get(name) }

  spec (first, second) = (only(a, names), only(b, names))
  prove (first == second) == every name in names { a.get(name) == b.get(name) }
  has_one_order(first, second)
}
