// The command's arguments, streams and exit codes. What it answers is tested in end_to_end/.

import server/scenarios { CommandResult, run_command }

const two_entries = """
  entry data payload 1500
  entry control payload 60
  stage vlan: add 2
  stage mac: add 14, append 4
  stage dma: align 8
  route data -> mac 95%
  route data -> vlan 5%
  route vlan -> mac
  route control -> vlan
  route mac -> dma
  """

// Only `data` has a conflict, so `control` takes the copied route without being copied.
const two_entries_report = """
  buffer                 traffic  offset  size  base alignment
  entry data             100.00%      14  1518               8
    copy on vlan -> mac    5.00%      14  1520               8
  entry control          100.00%      16    80               8

  """

pub fn report_for(description: [u8]) -> Text { answer_for(description).report }

pub fn refusal_of(description: Str) -> Text {
  _ = report_for(description) catch e { return "{e.line else 0}: {e.message}" }
  "accepted"
}

pub fn with_tool(scene: fn()) {
  scenarios.run(main, autostart: false, files: [("radio", two_entries)], scene)
}

test "a description comes from a file or from standard input" with scenarios {
  with_tool(() => {
    printed = CommandResult { stdout: two_entries_report }
    expect run_command("radio") == printed
    expect run_command("", input: two_entries) == printed
    expect run_command("-", input: two_entries) == printed
  })
}

test "an entry point with no routes needs only its payload" {
  expect report_for("entry in payload 0").lines()[1].words().list()
    == ["entry", "in", "100.00%", "0", "0", "1"]
}

test "a refused description exits with 1, and prints no plan" with scenarios {
  with_tool(() => {
    expect run_command("", input: "")
      == CommandResult { exit_code: 1, stderr: "headroom: there's no entry point\n" }
    expect run_command("", input: "{two_entries}\nroute vlan -> vlan 0%") == CommandResult {
      exit_code: 1,
      stderr: "headroom: line 11: the loop vlan -> vlan adds 2 bytes of header on each turn, so one of its routes needs a limit\n",
    }
  })
}

test "a file that can't be read exits with 2" with scenarios {
  with_tool(() => {
    expect run_command("x")
      == CommandResult { exit_code: 2, stderr: "headroom: \"x\": no such file or folder\n" }
  })
}

test "so does a wrong argument" with scenarios {
  with_tool(() => {
    result = run_command(each("--fast", "radio radio"))
    expect result.exit_code == 2 and result.stdout == ""
  })
}

test "a damaged description is planned or refused, and never crashes" (position: u16, byte: u8?) {
  var input = copy "{two_entries}\nroute vlan -> vlan 0% limit 2".bytes
  index = Int(position) % input.size
  if byte is some(replacement) { input[index] = replacement } else { input.truncate(index) }
  _ = report_for(input) catch _ {}
}

test "bytes that aren't text are refused" {
  expect report_for([0xff]) fails Mistake { line: none, message: "the description isn't UTF-8" }
}

// A chain of forks, at whose end 1% go back, 1% go to `rare` and 98% go to `busy`.
fn retried_forks(count: Int, detour_share: Int) -> Text {
  var text = "entry in payload 1500\nroute in -> s0\nstage s{count}\n"
  for i in 0..count {
    text.add("stage s{i}\nstage t{i}\nroute t{i} -> s{i + 1}\n")
    text.add("route s{i} -> s{i + 1} {100 - detour_share}%\nroute s{i} -> t{i} {detour_share}%\n")
  }

  text.add("stage rare: align 2\nstage busy: add 1, align 2\nroute s{count} -> s0 1%\n")
  text + "route s{count} -> rare 1%\nroute s{count} -> busy 98%\n"
}

test "the traffic after a large loop doesn't vanish" {
  set_time_limit(120s)
  (count, detour_share) = each((1400, 99), (1050, 99), (5000, 50))
  report = """
    buffer                   traffic  offset  size  base alignment
    entry in                 100.00%       1  1501               2
      copy on s{count} -> rare    1.01%       0  1500               2

    """
  expect answer_for(retried_forks(count, detour_share)) == Answer { report, warnings: [] }
}

test "a large loop that's seldom left gets its copy on the lighter way out" {
  set_time_limit(120s)
  var text = "entry in payload 1500\nroute in -> s0\nstage a: align 2\nstage b: add 1, align 2\n"
  for i in 0..600 {
    text.add("stage s{i}\n")
    if i < 599 { text.add("route s{i} -> s{i + 1} 50%\n") }
    if i > 0 { text.add("route s{i} -> s{i - 1} 50%\n") }
  }

  text.add("route s0 -> a 0.001%\nroute s0 -> s0 49.999%\nroute s599 -> b 50%\n")
  report = """
    buffer             traffic  offset  size  base alignment
    entry in           100.00%       1  1501               2
      copy on s0 -> a    1.19%       0  1500               2

    """
  expect answer_for(text) == Answer { report, warnings: [] }
}

// A packet leaves this loop once it has gone on `count` times in a row, with `share` each time.
// Then 30% go to `a`, and 70% to `b`, which adds `header` bytes.
fn slow_loop(count: Int, share: Str, rest: Str, header: Int = 1) -> Text {
  var text = "entry in payload 9\nroute in -> s0\nstage s{count}\n"
  for i in 0..count {
    text.add("stage s{i}\nroute s{i} -> s{i + 1} {share}%\nroute s{i} -> s0 {rest}%\n")
  }

  text.add("stage a: align 2\nstage b: add {header}, align 2\n")
  text + "route s{count} -> a 30%\nroute s{count} -> b 70%\n"
}

const rough_warning = "line 1: traffic is rough for in, since a loop couldn't be worked out"

test "the traffic after a loop is right, or else there's a warning" {
  set_time_limit(120s)
  count = each(1, 2, 5, 10, 17, 19, 50, 600)
  (share, rest, digits) = each(("0.000001", "99.999999", 8), ("0.1", "99.9", 3), ("10", "90", 1))
  answer = answer_for(slow_loop(count, share, rest))

  // Packets go round 10 ^ (count * digits) times.
  if count * digits > 18 {
    expect answer.warnings == [rough_warning]
  } else {
    expect answer.warnings == [] and answer.report.contains("-> a   30.00%")
  }
}

test "rough traffic isn't mentioned if there's no copy, or if a loop is never left" {
  expect answer_for(slow_loop(50, "0.1", "99.9", header: 2)).warnings == []

  never_left = answer_for(slow_loop(each(1, 600), "0", "100"))
  expect never_left.warnings == [] and never_left.report.contains("copy")
}

// Twenty layers of five stages, each of which leads to all of the next layer.
fn layers() -> List<Text> {
  var lines: List<Text> = ["entry in payload 1500"]
  for k in 0..100 {
    lines.push("stage s{k}: add {k % 3}{if k % 2 == 0 { ", align 2" } else { "" }}")
  }

  for k in 0..5 { lines.push("route in -> s{k} 20%") }
  for k in 0..95 {
    for next in 0..5 { lines.push("route s{k} -> s{k / 5 * 5 + 5 + next} 20%") }
  }

  lines
}

test "a search that gives up says so, and still prints its plan" with scenarios {
  set_time_limit(120s)
  (lines, line, copied) = if each(false, true) {
    (layers().reversed(), 581, 572)
  } else {
    (layers(), 1, 616)
  }

  with_tool(() => {
    result = run_command("", input: lines.join("\n"))
    expect result.exit_code == 0
    expect result.stderr
      == "headroom: line {line}: the copies for in may not be the lightest, since the search stopped early\n"

    // Apart from the entry point's, which have 20%, each route has 4% of the traffic.
    expect result.stdout.lines()[2..].sum(row => if row.contains(" 20.00%") { 20 } else { 4 })
      == copied
  })
}
