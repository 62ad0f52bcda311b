// The answers for loops: their limits, the traffic after them, and the warning that it's rough.

import ../main { Answer, answer_for, refusal }

test "a copy after a limited loop has the traffic of every turn, and room for the last" {
  description = """
    entry in payload 1000
    stage wrap: add 8
    stage even: align 2
    stage odd: add 1, align 2
    route in -> wrap
    route wrap -> wrap 50% limit 2
    route wrap -> even 30%
    route wrap -> odd 10%
    """
  report = """
    buffer                 traffic  offset  size  base alignment
    entry in               100.00%      24  1024               2
      copy on wrap -> odd   20.00%       1  1025               2

    """
  expect answer_for(description) == Answer { report, warnings: [] }
}

test "a loop that moves a header to the tail needs a limit, even with no traffic" {
  expect refusal("""
    entry in payload 100
    stage shift: strip 4, append 4
    route in -> shift
    route shift -> shift 0%
    """)
    == "4: the loop shift -> shift adds 4 bytes of trailer on each turn, so one of its routes needs a limit"
}

// A chain of forks, at whose end 1% go back, 1% go to `rare` and 98% go to `busy`.
fn retried_forks(count: Int, detour_share: Int) -> Text {
  var text = "entry in payload 1500\nroute in -> s0\nstage s{count}\n"
  for i in 0..count {
    text.add("stage s{i}\nstage t{i}\nroute t{i} -> s{i + 1}\n")
    text.add("route s{i} -> s{i + 1} {100 - detour_share}%\nroute s{i} -> t{i} {detour_share}%\n")
  }

  text.add("stage rare: align 2\nstage busy: add 1, align 2\nroute s{count} -> s0 1%\n")
  text + "route s{count} -> rare 1%\nroute s{count} -> busy 98%\n"
}

test "the traffic after a large loop doesn't vanish" {
  set_time_limit(120s)
  (count, detour_share) = each((1400, 99), (1050, 99), (5000, 50))
  report = """
    buffer                   traffic  offset  size  base alignment
    entry in                 100.00%       1  1501               2
      copy on s{count} -> rare    1.01%       0  1500               2

    """
  expect answer_for(retried_forks(count, detour_share)) == Answer { report, warnings: [] }
}

test "a large loop that's seldom left gets its copy on the lighter way out" {
  set_time_limit(120s)
  var text = "entry in payload 1500\nroute in -> s0\nstage a: align 2\nstage b: add 1, align 2\n"
  for i in 0..600 {
    text.add("stage s{i}\n")
    if i < 599 { text.add("route s{i} -> s{i + 1} 50%\n") }
    if i > 0 { text.add("route s{i} -> s{i - 1} 50%\n") }
  }

  text.add("route s0 -> a 0.001%\nroute s0 -> s0 49.999%\nroute s599 -> b 50%\n")
  report = """
    buffer             traffic  offset  size  base alignment
    entry in           100.00%       1  1501               2
      copy on s0 -> a    1.19%       0  1500               2

    """
  expect answer_for(text) == Answer { report, warnings: [] }
}

// A packet leaves this loop once it has gone on `count` times in a row, with `share` each time.
// Then 30% go to `a`, and 70% to `b`, which adds `header` bytes.
fn slow_loop(count: Int, share: Str, rest: Str, header: Int = 1) -> Text {
  var text = "entry in payload 9\nroute in -> s0\nstage s{count}\n"
  for i in 0..count {
    text.add("stage s{i}\nroute s{i} -> s{i + 1} {share}%\nroute s{i} -> s0 {rest}%\n")
  }

  text.add("stage a: align 2\nstage b: add {header}, align 2\n")
  text + "route s{count} -> a 30%\nroute s{count} -> b 70%\n"
}

const rough_warning = "line 1: traffic is rough for in, since a loop couldn't be worked out"

test "the traffic after a loop is right, or else there's a warning" {
  set_time_limit(120s)
  count = each(1, 2, 5, 10, 17, 19, 50, 600)
  (share, rest, digits) = each(("0.000001", "99.999999", 8), ("0.1", "99.9", 3), ("10", "90", 1))
  answer = answer_for(slow_loop(count, share, rest))

  // Packets go round 10 ^ (count * digits) times.
  if count * digits > 18 {
    expect answer.warnings == [rough_warning]
  } else {
    expect answer.warnings == [] and answer.report.contains("-> a   30.00%")
  }
}

test "rough traffic isn't mentioned if there's no copy, or if a loop is never left" {
  expect answer_for(slow_loop(50, "0.1", "99.9", header: 2)).warnings == []

  never_left = answer_for(slow_loop(each(1, 600), "0", "100"))
  expect never_left.warnings == [] and never_left.report.contains("copy")
}

test "a plan with rough traffic is still printed" {
  description = """
    entry radio payload 1500
    stage a: align 2
    stage b: add 1, align 2
    route radio -> a 30%
    route radio -> b 70%
    route b -> s0
    stage s3
    stage s0
    route s0 -> s1 0.000001%
    route s0 -> s0 99.999999%
    stage s1
    route s1 -> s2 0.000001%
    route s1 -> s0 99.999999%
    stage s2
    route s2 -> s3 0.000001%
    route s2 -> s0 99.999999%
    """
  report = """
    buffer                traffic  offset  size  base alignment
    entry radio           100.00%       1  1501               2
      copy on radio -> a   30.00%       0  1500               2

    """
  warning = "line 1: traffic is rough for radio, since a loop couldn't be worked out"
  expect answer_for(description) == Answer { report, warnings: [warning] }
}
