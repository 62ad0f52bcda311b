// A graph with too many conflicts for the search to finish.

import server/scenarios { run_command }
import ../main { report_for, with_tool }

// Twenty layers of five stages, each of which leads to all of the next layer.
fn layers() -> List<Text> {
  var lines: List<Text> = ["entry in payload 1500"]
  for k in 0..100 {
    lines.push("stage s{k}: add {k % 3}{if k % 2 == 0 { ", align 2" } else { "" }}")
  }

  for k in 0..5 { lines.push("route in -> s{k} 20%") }
  for k in 0..95 {
    for next in 0..5 { lines.push("route s{k} -> s{k / 5 * 5 + 5 + next} 20%") }
  }

  lines
}

test "a search that gives up says so, and still prints its plan" with scenarios {
  set_time_limit(120s)
  (lines, line, copied) = if each(false, true) {
    (layers().reversed(), 581, 572)
  } else {
    (layers(), 1, 616)
  }

  with_tool(() => {
    result = run_command("", input: lines.join("\n"))
    expect result.exit_code == 0
    expect result.stderr
      == "headroom: line {line}: the copies for in may not be the lightest, since the search stopped early\n"

    // Apart from the entry point's, which have 20%, each route has 4% of the traffic.
    expect result.stdout.lines()[2..].sum(row => if row.contains(" 20.00%") { 20 } else { 4 })
      == copied
  })
}

const layers_table: [u8] = embed "layers.table"

test "a search that gives up always stops at the same plan" {
  set_time_limit(120s)
  expect report_for(layers().join("\n")).bytes == layers_table
}
