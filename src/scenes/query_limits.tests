// Which queries are refused, and how large one may be.
import server/scenarios
import ./helpers/asking { ask, side }
import ./helpers/clients { admin, with_server }
import ./helpers/posting { live, post, sample }

with scenarios

test "a query that can't be answered says why" {
  with_server(() => {
    expect ask(side("cpu"), "08:00:00", "08:01:00").text_at("error") == "unknown_metric"
    _ = post(admin(), List.filled_by(350, i => sample("cpu", "host={i}", "08:00:00", 1.0)))
    expect ask(side("cpu"), "08:01:00", "08:00:00").text_at("error") == "bad_range"
    expect ask(side("cpu"), "00:00:00", "23:59:00").text_at("error") == "too_many_readings"
    ages = ask(side("cpu"), "0000-01-01T00:00:00Z", "9999-12-31T23:59:59Z", step_seconds: 1)
    expect ages.text_at("error") == "too_many_steps"
  })
}

// Asks for this many steps, a second apart. Returns how many came back, or the refusal.
fn outcome_of(steps: Int, select: Str, divide_by: Str? = none) -> Text {
  last = steps - 1
  end = "{(last / 3600).zero_pad(2)}:{(last / 60 % 60).zero_pad(2)}:{(last % 60).zero_pad(2)}"
  reply = ask(select, "00:00:00", end, step_seconds: 1, divide_by)
  if reply.status() != 200 { return "{reply.status()} {reply.text_at("error")}" }
  "{reply.int_at("groups.0.points.size")} points"
}

test "a query can have 11,000 steps, and not one more" {
  with_server(() => {
    _ = post(admin(), [live("cpu", "", 1.0)])
    divide_by: Text? = each(none, some(side("cpu")))
    expect outcome_of(11_000, side("cpu"), divide_by) == "11000 points"
    expect outcome_of(11_001, side("cpu"), divide_by) == "400 too_many_steps"
  })
}

// Posts a rack with this many series of cpu, and returns the side that selects them.
fn rack_of(size: Int) -> Text {
  _ = post(admin(), List.filled_by(size, i => live("cpu", "rack={size} host={i}", 1.0)))
  side("cpu", "rack={size}")
}

// 53 series times 9,434 steps is 500,002. To make 500,001 would take 166,667 series.
test "a query can have 500,000 readings, counting only the series that it selects" {
  with_server(() => {
    (fifty, fifty_three) = (rack_of(50), rack_of(53))
    expect outcome_of(10_000, fifty) == "10000 points"
    expect outcome_of(10_001, fifty) == "400 too_many_readings"
    expect outcome_of(9434, fifty_three) == "400 too_many_readings"
  })
}

test "a ratio's two sides share the 500,000 readings" {
  with_server(() => {
    (three, forty_seven, fifty) = (rack_of(3), rack_of(47), rack_of(50))
    expect outcome_of(10_000, three, divide_by: forty_seven) == "10000 points"
    expect outcome_of(10_001, three, divide_by: forty_seven) == "400 too_many_readings"
    expect outcome_of(9434, three, divide_by: fifty) == "400 too_many_readings"
    expect outcome_of(9434, fifty, divide_by: three) == "400 too_many_readings"

    // A series that's on both sides counts twice.
    expect outcome_of(5001, fifty, divide_by: fifty) == "400 too_many_readings"
  })
}
