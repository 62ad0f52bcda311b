// Prints the plans as a table, with a row for each buffer, and words their warnings.

import unicode
import ./layout { Buffer, EntryPlan, Warning }
import ./pipeline { Node, Pipeline }
import ./rules { is_safe, is_within_pools, keeps_fixed_offset }

pub fn format(pipeline: Pipeline, plans: [EntryPlan]) -> Text {
  // No caller can print a plan that isn't safe, whose buffers don't fit their pools, or that moves
  // a fixed offset.
  proved require every entry_plan in plans { is_safe(pipeline, entry_plan) }
  proved require every entry_plan in plans { is_within_pools(pipeline, entry_plan) }
  proved require every entry_plan in plans { keeps_fixed_offset(pipeline, entry_plan) }

  var rows: List<List<Text>> = [["buffer", "traffic", "offset", "size", "base alignment"]]
  if not pipeline.pools.is_empty() { rows[0].push("pool") }
  for entry_plan in plans {
    rows.push(
      row(pipeline, "entry {pipeline.nodes[entry_plan.entry].name}", 1.0, entry_plan.buffer)
    )
    for id, route_copy in entry_plan.copies {
      route = pipeline.route_name(pipeline.routes[id])
      reason = if route_copy.is_to_fit { " (to fit)" } else { "" }
      rows.push(row(pipeline, "  copy on {route}{reason}", route_copy.traffic, route_copy.buffer))
    }
  }

  unicode.format_table(rows, [:left, :right, :right, :right, :right, :right])
}

fn row(pipeline: Pipeline, title: Str, traffic: F64, buffer: Buffer) -> List<Text> {
  var cells: List<Text> = [
    title,
    percent(traffic),
    "{buffer.offset}",
    "{buffer.size}",
    "{buffer.boundary}",
  ]
  if buffer.pool is some(id) { cells.push(pipeline.pools[id].name) }
  cells
}

fn percent(traffic: F64) -> Text {
  digits = (traffic * 100.0).to_fixed(2)
  if digits == "0.00" and traffic > 0.0 { "<0.01%" } else { "{digits}%" }
}

// A line for each warning.
pub fn warnings(pipeline: Pipeline, plans: [EntryPlan]) -> List<Text> {
  plans.flat_map(entry_plan => {
    entry = pipeline.nodes[entry_plan.entry]
    entry_plan.warnings.map(warning => "line {entry.line}: {message(entry, warning)}")
  })
}

fn message(entry: Node, warning: Warning) -> Text {
  match warning {
    :better_offset(offset) =>
      "{entry.name} is copied because of its fixed offset; offset {offset} would need no copy"
    :rough_traffic => "traffic is rough for {entry.name}, since a loop couldn't be worked out"
    :unfinished_search =>
      "the copies for {entry.name} may not be the lightest, since the search stopped early"
  }
}

test "a little traffic isn't shown as none" {
  expect percent(0.0) == "0.00%" and percent(0.00001) == "<0.01%" and percent(0.125) == "12.50%"
}
