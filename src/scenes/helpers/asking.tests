// Sends queries, and turns their answers into short texts.
import json
import server/scenarios { Reply, TestClient }
import ./clients { admin }
import ./posting { dated, labels_object, usual_step }

// Returns one side of a query as JSON. `if_no_data` is JSON too, so that it can have the wrong
// type.
pub fn side(
  metric: Str,
  labels: Str = "",
  aggregate: Str = "sum",
  within_step: Str? = none,
  if_no_data: Str? = none,
) -> Text {
  var fields = json.object().put("metric", metric).put("aggregate", aggregate)
  if not labels.is_empty() { fields = fields.object("labels", labels_object(labels)) }
  if within_step is some(word) { fields = fields.put("within_step", word) }
  if if_no_data is some(number) { fields = fields.raw("if_no_data", number) }
  fields.finish()
}

// Sends a query whose sides come from `side`. Without `to`, it has just the step at `from`.
pub fn ask(
  select: Str,
  from: Str = usual_step,
  to: Str? = none,
  step_seconds: Int = 60,
  divide_by: Str? = none,
  by: List<Text>? = none,
  reader: TestClient = admin(),
) -> Reply {
  var query = json.object()
    .raw("select", select)
    .put("start", dated(from))
    .put("end", dated(to else from))
    .put("step_seconds", step_seconds)
  if divide_by is some(divisor) { query = query.raw("divide_by", divisor) }
  if by is some(names) { query = query.put("by", names) }
  reader.post("/query", query.finish())
}

// Returns a group's values as text, such as "1 2 null".
pub fn values(reply: Reply, group: Int = 0) -> Text {
  points = "groups.{group}.points"
  List.filled_by(reply.int_at("{points}.size"), i => reply.json_at("{points}.{i}.value")).join(" ")
}

pub fn points_with_counts(reply: Reply) -> List<Text> {
  List.filled_by(reply.int_at("groups.0.points.size"), i => side_at(reply, "groups.0.points.{i}"))
}

// Returns each group's first ratio, and the two sides that it came from.
pub fn fractions(reply: Reply) -> List<Text> {
  List.filled_by(
    reply.int_at("groups.size"),
    group => fraction_at(reply, "groups.{group}.points.0"),
  )
}

pub fn fraction_at(reply: Reply, point: Str) -> Text {
  top = side_at(reply, "{point}.numerator")
  bottom = side_at(reply, "{point}.denominator")
  "{reply.json_at("{point}.value")} = {top} / {bottom}"
}

fn side_at(reply: Reply, path: Str) -> Text {
  counts = "{reply.int_at("{path}.live")} live, {reply.int_at("{path}.stale")} stale"
  "{reply.json_at("{path}.value")} ({counts})"
}
