// Compares the command's whole answer with the slow model's, on generated graphs.

import ../main { answer_for, report_for }
import ../model { Shape, Sketch, fault_in }
import ../sketches { Scale, crowded_sketch, describe, random_sketch, with_offsets, with_pools }
import ./offsets { advice }

// A row of the report. `route` is none for the entry point's own buffer.
data Row {
  route: Int?,
  percent: Text,
  offset: Int,
  size: Int,
  boundary: Int,
  pool: Text?,
  is_to_fit: Bool,
}

// Returns each entry point's rows.
fn read_report(sketch: Sketch, printed: Str) -> List<List<Row>> {
  var entries = List.filled(sketch.payloads.size, List<Row>()), entry = -1
  for line in printed.lines()[1..] {
    var words = line.words().list()
    pool: Text? = if sketch.pools.is_empty() { none } else { words.pop().map(name => "{name}") }
    if words[0] == "entry" {
      entry = words[1].trim_prefix("n").to_int() else panic("ni is node i")
    }

    route = sketch.edges.find_where(edge => line.contains("copy on n{edge.from} -> n{edge.to} "))
    [offset, size, boundary] = words.last_items(3).filter_map(word => word.to_int())
      else panic("a row ends with three numbers")
    is_to_fit = line.contains(" (to fit) ")
    entries[entry].push(Row {
      route,
      percent: words[words.size - 4],
      offset,
      size,
      boundary,
      pool,
      is_to_fit,
    })
  }

  entries
}

fn expect_rules_hold(sketch: Sketch, entry: Int, rows: [Row]) {
  copies = rows.filter_map(row => row.route)
  expect copies.is_empty() == sketch.can_place(entry, [])
  for row in rows {
    others = copies.filter(other => other != row.route)
    expect row.route is none or not sketch.can_place(entry, others)
    is_for_pools = sketch.can_align(entry, others) and sketch.can_start(entry, others)
    expect row.is_to_fit == (row.route is not none and is_for_pools)
  }

  reaches = sketch.reach(entry, copies)
  positions = sketch.aligned_positions(entry, copies)
  expect rows.size == reaches.size
  for route, reach in reaches {
    row = rows.first_where(each_row => each_row.route == route) else panic("each buffer has a row")
    for (position, boundary) in positions[route] {
      expect row.boundary % boundary == 0 and (row.offset + position) % boundary == 0
    }

    // There's room at both ends, and no lower size or base alignment would do. Nor would a lower
    // offset, unless it's fixed.
    expect 0 <= row.offset + reach.lowest and row.offset + reach.highest == row.size
    if route is none and sketch.offsets.get(entry) is some(offset) {
      expect row.offset == offset
    } else {
      expect row.offset + reach.lowest < row.boundary
    }

    expect row.boundary == (positions[route].map(((_, boundary)) => boundary).max() else 1)

    pool = sketch.pool_for(entry, route, Shape { size: row.size, boundary: row.boundary })
    expect row.pool == pool.map(id => "n{id}")
  }
}

fn expect_light_copies(sketch: Sketch, entry: Int, rows: [Row]) {
  expect rows[0].route is none and rows[0].percent == "100.00%"
  if rows.size == 1 { return }

  traffic = sketch.traffic(entry)
  if not traffic.is_whole { return }  // The model doesn't wait for a loop that's seldom left.

  var total = 0.0
  for row in rows[1..] {
    amount = traffic.by_route[row.route else panic("an entry point has one buffer of its own")]
    printed = row.percent.trim_suffix("%").trim_prefix("<").to_float() else panic("it's a number")
    if row.percent == "<0.01%" {
      expect amount * 100.0 < printed
    } else {
      expect (amount * 100.0 - printed).abs() < 0.005 + 1e-6
    }

    total += amount
  }

  expect not sketch.can_place_for(entry, traffic.by_route, total - 1e-6)
}

// Each entry point and stage such that packets from the one reach the other, and all are dropped.
fn impassable_stages(sketch: Sketch) -> List<(Int, Int)> {
  var found = List<(Int, Int)>()
  for entry in 0..sketch.payloads.size {
    trial = sketch.send(entry)
    for node in trial.dropped_at.difference(trial.passed) { found.push((entry, node)) }
  }

  found
}

fn oversized_payloads(sketch: Sketch) -> List<Int> {
  List.filled_by(sketch.payloads.size, entry => Int(entry)).filter(entry => {
    size = (sketch.offsets.get(entry) else 0) + sketch.payloads[entry]
    sketch.pool_for(entry, none, Shape { size, boundary: 1 }) is none
  })
}

// Each entry point and stage that fit no pool, and what the stage would need.
fn oversized_stages(sketch: Sketch) -> List<(Int, Int, Shape)> {
  var found = List<(Int, Int, Shape)>()
  for entry in 0..sketch.payloads.size {
    for node, shape in sketch.stage_shapes(entry) {
      if sketch.pools.all(pool => pool.size < shape.size or pool.boundary < shape.boundary) {
        found.push((entry, node, shape))
      }
    }
  }

  found
}

// The lowest offset that would need no copy, if the entry point's fixed offset needs one.
fn better_offset(sketch: Sketch, entry: Int) -> Int? {
  unfixed = sketch.without_offsets()
  if sketch.can_place(entry, []) or not unfixed.can_place(entry, []) { return none }
  unfixed.shapes(entry, [])[none].size - sketch.reach(entry, [])[none].highest
}

type Outcome =
  | faulty_stage
  | unlimited_growth
  | too_short
  | oversized_payload
  | oversized_stage
  | no_copies
  | copies
  | copies_for_offset

// Why the model would refuse a graph. Where it has several reasons, this is the one to report.
fn due_refusal(sketch: Sketch) -> Outcome? {
  if sketch.steps.any(steps => fault_in(steps) is not none) { return :faulty_stage }
  if sketch.has_unlimited_growth() { return :unlimited_growth }
  if not impassable_stages(sketch).is_empty() { return :too_short }
  if not sketch.pools.is_empty() {
    if not oversized_payloads(sketch).is_empty() { return :oversized_payload }
    if not oversized_stages(sketch).is_empty() { return :oversized_stage }
  }

  none
}

fn is_deserved(sketch: Sketch, reason: Outcome, line: Str, message: Str) -> Bool {
  match reason {
    :faulty_stage => any node, steps in sketch.steps {
      line.starts_with("stage n{node}:") and match fault_in(steps) {
        some(:moves_too_far) => message.ends_with("by more than 1 GiB")
        some(:alignments_conflict) => message.ends_with("this stage's own alignments")
        none => false
      }
    }
    :unlimited_growth => message.ends_with("needs a limit") and not line.contains("limit")
    :too_short => impassable_stages(sketch).any(((entry, node)) => {
      message.starts_with("n{node} removes ") and message.contains(" n{entry} is ")
    })
    :oversized_payload => oversized_payloads(sketch).any(entry => {
      line.starts_with("entry n{entry} ") and message.starts_with("the payload of n{entry} ")
    })
    :oversized_stage => oversized_stages(sketch).any(((entry, node, shape)) => {
      need = "n{entry} need a size of {shape.size} and a base alignment of {shape.boundary} "
      line.starts_with("stage n{node}:")
        and message.starts_with("n{node} ")
        and message.contains(need)
    })
    :no_copies | :copies | :copies_for_offset => false
  }
}

fn compare_with_model(sketch: Sketch) -> Outcome {
  description = describe(sketch)
  refusal = due_refusal(sketch)
  answer = answer_for(description) catch mistake {
    reason = refusal else panic("the model has no reason for this refusal: {mistake.message}")
    line = description.lines()[(mistake.line else 0) - 1]
    expect is_deserved(sketch, reason, line, mistake.message)
    return reason
  }

  expect refusal is none
  var due_advice = List<Text>()
  for entry, rows in read_report(sketch, answer.report) {
    expect_rules_hold(sketch, entry, rows)
    expect_light_copies(sketch, entry, rows)
    offset = better_offset(sketch, entry) else continue
    line = description.lines().find_where(text => text.starts_with("entry n{entry} "))
      else panic("it's declared")
    due_advice.push(advice(line + 1, "n{entry}", offset))
  }

  expect answer.warnings.map(warning => "headroom: {warning}\n").sorted() == due_advice.sorted()
  if not due_advice.is_empty() { return :copies_for_offset }
  if answer.report.contains("copy") { :copies } else { :no_copies }
}

test "the printed plan keeps the rules on every path" (scale: Scale, seed: Int) {
  set_time_limit(120s)
  _ = compare_with_model(random_sketch(scale, seed))
}

test "2,000 small graphs agree with the model, with many of each outcome" {
  set_time_limit(120s)
  outcomes = List.filled_by(2000, seed => compare_with_model(random_sketch(:small, seed)))
  expect outcomes.count(found => found is :unlimited_growth | :too_short) >= 200
  expect outcomes.count(found => found == :no_copies) >= 200
  expect outcomes.count(found => found == :copies) >= 200
}

test "4,000 wide graphs agree with the model, with many of each outcome" {
  set_time_limit(120s)
  outcomes = List.filled_by(4000, seed => compare_with_model(random_sketch(:wide, seed)))
  for outcome in Outcome.all {
    // These graphs have no pools, and fix no offset.
    if outcome is :oversized_payload | :oversized_stage | :copies_for_offset { continue }
    expect outcomes.count(found => found == outcome) >= 200
  }
}

test "the printed plan keeps the rules within pools" (scale: Scale, seed: Int) {
  set_time_limit(120s)
  _ = compare_with_model(with_pools(random_sketch(scale, seed), seed))
}

test "2,000 graphs of each scale agree with the model within pools, with many of each outcome" {
  set_time_limit(120s)
  scale = each(Scale.all)
  outcomes =
    List.filled_by(2000, seed => compare_with_model(with_pools(random_sketch(scale, seed), seed)))
  for outcome in [Outcome.oversized_payload, :oversized_stage, :no_copies, :copies] {
    expect outcomes.count(found => found == outcome) >= 50
  }
}

test "the printed plan keeps the rules where paths compete for both room and alignment" {
  set_time_limit(120s)
  var to_fit_count = 0, mixed_count = 0
  for seed in 1000..1300 {
    sketch = crowded_sketch(seed)
    rows = read_report(sketch, report_for(describe(sketch)))[0]
    expect_rules_hold(sketch, 0, rows)
    if not rows.any(row => row.is_to_fit) { continue }
    to_fit_count += 1
    if rows[1..].any(row => not row.is_to_fit) { mixed_count += 1 }
  }

  expect to_fit_count >= 100 and mixed_count >= 50
}

fn fixed_sketch(scale: Scale, has_pools: Bool, seed: Int) -> Sketch {
  sketch = random_sketch(scale, seed)
  with_offsets(if has_pools { with_pools(sketch, seed) } else { sketch }, seed)
}

test "the printed plan keeps the rules from fixed offsets" (
  scale: Scale,
  has_pools: Bool,
  seed: Int,
) {
  set_time_limit(120s)
  _ = compare_with_model(fixed_sketch(scale, has_pools, seed))
}

test "1,000 graphs of each kind with fixed offsets agree with the model, in each outcome" {
  set_time_limit(120s)
  (scale, has_pools) = (each(Scale.all), each(false, true))
  outcomes = List.filled_by(1000, seed => compare_with_model(fixed_sketch(scale, has_pools, seed)))
  for outcome in [Outcome.copies_for_offset, :no_copies, :copies] {
    expect outcomes.count(found => found == outcome) >= 10
  }
}

test "the printed plan keeps the rules where a fixed offset often changes the copies" {
  set_time_limit(120s)
  var changed_count = 0
  for seed in 0..200 {
    sketch = with_offsets(crowded_sketch(seed), seed)
    if due_refusal(sketch) is not none { continue }
    rows = read_report(sketch, report_for(describe(sketch)))[0]
    expect_rules_hold(sketch, 0, rows)
    usual = read_report(sketch, report_for(describe(sketch.without_offsets())))[0]
    if rows.map(row => row.route) != usual.map(row => row.route) { changed_count += 1 }
  }

  expect changed_count >= 30
}

test "fixing the offset that would be chosen anyway changes no figure" {
  set_time_limit(120s)
  has_pools = each(false, true)
  for seed in 0..150 {
    var sketch = crowded_sketch(seed)
    if not has_pools { sketch = sketch.without_pools() }
    usual = read_report(sketch, report_for(describe(sketch)))[0]
    sketch.offsets[0] = usual[0].offset
    rows = read_report(sketch, report_for(describe(sketch)))[0]

    // A better pool may no longer be enough to save a copy.
    expect rows.map(row => Row { ..row, is_to_fit: false })
      == usual.map(row => Row { ..row, is_to_fit: false })
  }
}
