import ./parse { parse }

fn two_stage_loop(first: Str, second: Str, limit: Str = "") -> Pipeline {
  parse("""
    entry in payload 100
    stage a: {first}
    stage b: {second}
    route in -> b
    route a -> b 0%
    route b -> a {limit}
    """)
}

test "a loop that grows needs a limit, even if it has no traffic" {
  expect check_bounded(two_stage_loop("add 8", "strip 4")) fails Mistake {
    line: 5,
    message: "the loop a -> b -> a adds 4 bytes of header on each turn, so one of its routes needs a limit",
  }

  check_bounded(two_stage_loop("add 8", "strip 4", "limit 3"))
}

test "a loop that keeps its length, but creeps along the buffer, needs a limit" {
  expect check_bounded(two_stage_loop("add 1", "trim 1")) fails Mistake { .. }
  expect check_bounded(two_stage_loop("strip 1", "append 1")) fails Mistake {
    line: 5,
    message: "the loop a -> b -> a adds 1 byte of trailer on each turn, so one of its routes needs a limit",
  }
}

test "a loop that takes off what it adds, or more, needs no limit" {
  check_bounded(two_stage_loop("add 8, append 2", each("strip 8, trim 2", "strip 9, trim 3")))
}

test "a limit on an outer loop doesn't excuse an inner one" {
  pipeline = parse("""
    entry in payload 100
    stage a
    stage b: add 4
    route in -> a
    route a -> b
    route b -> a 10% limit 2
    route b -> b 10%
    """)
  expect check_bounded(pipeline) fails Mistake { line: 7, .. }
}

test "a limited route closes after its last turn" {
  counter = TurnCounter.new(two_stage_loop("", "", "limit 2"))
  expect counter.after(0, 2) == 1 and counter.after(1, 2) == 2 and counter.after(2, 2) is none
  expect counter.after(2, 1) == 2
}

test "a limit too large to count is refused" {
  expect TurnCounter.new(two_stage_loop("", "", "limit {Int.max_value()}")) fails Mistake {
    line: 6,
    ..,
  }
}
