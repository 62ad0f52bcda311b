// Generates graphs for the model, and writes them as descriptions.

import random
import ./model { Edge, Shape, Sketch, Verb, all_traffic, fault_in, gibibyte }

// Small graphs have small numbers, which often tie. Wide ones have numbers of every size that's
// allowed, several alignments in a stage, higher limits and shares with decimals.
pub type Scale = small | wide

pub fn random_sketch(scale: Scale, seed: Int) -> Sketch {
  var rng = random.new(seed)
  match scale {
    :small => small_sketch(edit rng)
    :wide => wide_sketch(edit rng)
  }
}

fn small_sketch(edit rng: random.Rng) -> Sketch {
  payloads = List.filled_by(1 + rng.below(2), _ => rng.below(40))
  size = payloads.size + 2 + rng.below(5)
  var steps = List.filled(size, List<(Verb, Int)>()), edges = List<Edge>()
  for node in payloads.size..size {
    for _ in 0..rng.below(3) {
      verb = Verb.all[rng.below(4)]
      steps[node].push((verb, rng.below(7)))
    }

    if rng.below(2) == 0 {
      steps[node].insert(rng.below(steps[node].size + 1), (:align, 2 << rng.below(3)))
    }

    edges.push(Edge { from: rng.below(node), to: node })
  }

  add_edges(edit rng, edit edges, rng.below(6), payloads.size, size)
  var unshared = List.filled(size, 100)
  for edit edge in edges {
    percent = rng.below(unshared[edge.from] + 1)
    unshared[edge.from] -= percent
    edge.share = percent * all_traffic / 100
    if rng.chance(if edge.to <= edge.from { 0.6 } else { 0.1 }) { edge.limit = 1 + rng.below(2) }
  }

  Sketch { payloads, steps, edges }
}

// Tries `count` times to add an edge that isn't there yet, and then shuffles them all.
fn add_edges(edit rng: random.Rng, edit edges: List<Edge>, count: Int, entries: Int, size: Int) {
  for _ in 0..count {
    (from, to) = (rng.below(size), entries + rng.below(size - entries))
    if not edges.any(edge => edge.from == from and edge.to == to) { edges.push(Edge { from, to }) }
  }

  rng.shuffle(edit edges)
}

// The model keeps every limited route's count, so its work grows with the product of the limits.
const max_combinations = 200

fn wide_sketch(edit rng: random.Rng) -> Sketch {
  // Most of a graph's numbers are multiples of one unit, or large boundaries would always conflict.
  unit = 1 << rng.below(if rng.chance(0.5) { 8 } else { 29 })
  payloads = List.filled_by(1 + rng.below(3), _ => match rng.below(4) {
    0 => rng.below(gibibyte + 1)
    1 => gibibyte
    else => min(unit * rng.below(40), gibibyte)
  })

  size = payloads.size + 2 + rng.below(8)
  var steps = List.filled(size, List<(Verb, Int)>()), edges = List<Edge>()
  for node in payloads.size..size {
    // A faulty stage is often drawn again, since it hides the rest of the graph.
    steps[node] = wide_steps(edit rng, unit)
    while fault_in(steps[node]) is not none and rng.chance(0.4) {
      steps[node] = wide_steps(edit rng, unit)
    }

    edges.push(Edge { from: rng.below(node), to: node })
  }

  add_edges(edit rng, edit edges, rng.below(9), payloads.size, size)
  var unshared = List.filled(size, all_traffic), combinations = 1
  for edit edge in edges {
    edge.share = match rng.below(8) {
      0 => 0
      1 => unshared[edge.from]
      else => rng.below(unshared[edge.from] + 1)
    }

    unshared[edge.from] -= edge.share
    limit = 1 + rng.below(if rng.chance(0.2) { 60 } else { 5 })
    is_limited = rng.chance(if edge.to <= edge.from { 0.8 } else { 0.1 })
    if is_limited and combinations * (limit + 1) <= max_combinations {
      edge.limit = limit
      combinations *= limit + 1
    }
  }

  Sketch { payloads, steps, edges }
}

fn wide_steps(edit rng: random.Rng, unit: Int) -> List<(Verb, Int)> {
  List.filled_by(rng.below(7), _ => {
    verb = Verb.all[rng.below(Verb.all.size)]
    bytes = if verb == :align {
      if rng.chance(0.1) { 1 << rng.below(31) } else { max((unit << rng.below(5)) / 4, 1) }
    } else if rng.chance(0.05) {
      rng.below(unit * 8)
    } else {
      unit * rng.below(8)
    }

    (verb, min(bytes, gibibyte))
  })
}

// A graph with one entry point and many conflicts, which share their routes. Shares often tie.
pub fn tangled_sketch(seed: Int) -> Sketch {
  var rng = random.new(seed)
  size = 6 + rng.below(3)
  var steps = List.filled(size, List<(Verb, Int)>()), edges = List<Edge>()
  for node in 1..size {
    steps[node].push((:strip, rng.below(4)))
    if rng.chance(0.4) { steps[node].push((:align, 2 << rng.below(2))) }
    for from in Set.of(List.filled_by(3, _ => rng.below(node))) {
      edges.push(Edge { from, to: node })
    }
  }

  add_edges(edit rng, edit edges, rng.below(3), 1, size)
  for id in 0..edges.size {
    siblings = edges.count(edge => edge.from == edges[id].from)
    edges[id].share = all_traffic / siblings / 10 * (4 + rng.below(6))
    if rng.chance(0.15) { edges[id].limit = 1 }
  }

  Sketch { payloads: [1000], steps, edges }
}

// The same, but its stages move both ends of a packet, so that its paths compete for room too.
pub fn crowded_sketch(seed: Int) -> Sketch {
  var sketch = tangled_sketch(seed), rng = random.new(seed ^ 0xc0de)
  for node in 1..sketch.steps.size {
    if rng.chance(0.5) { sketch.steps[node].retain(((verb, _)) => verb != :align) }
    (gain, loss) = if rng.chance(0.5) { (Verb.add, Verb.trim) } else { (Verb.append, Verb.strip) }
    sketch.steps[node].push((gain, 4 * rng.below(4)))
    sketch.steps[node].push((loss, 4 * rng.below(5)))
  }

  for edit edge in sketch.edges {
    if edge.to <= edge.from { edge.limit = 1 + rng.below(2) }
  }

  largest = sketch.stage_shapes(0).map((_, shape) => shape.size).max() else panic("it has stages")
  sketch.pools.push(Shape { size: max(largest, 1000) + rng.below(6), boundary: 4 })
  sketch.pools.push(Shape { size: 1000 + rng.below(30), boundary: 1 << rng.below(3) })
  if rng.chance(0.5) { sketch.named_pools[0] = 1 }
  sketch
}

// A graph whose packets wait in its stages and loops, often for millions of hops. The shares out of
// each node add up to 100%, and every packet ends at the last node or is trapped in the one before
// it, whose only way out has a share of 0%.
pub fn slow_sketch(seed: Int) -> Sketch {
  var rng = random.new(seed)
  size = 5 + rng.below(5)
  (trap, last) = (size - 2, size - 1)
  var edges: List<Edge> = [Edge { from: trap, to: trap, share: all_traffic }]
  edges.push(Edge { from: trap, to: 1 + rng.below(trap - 1) })
  edges.push(Edge { from: trap, to: last })
  for from in 0..trap {
    var targets = List.filled_by(3, _ => 1 + rng.below(last)).filter(to => to != from + 1)
    if from > 0 and rng.chance(0.7) { targets.insert(0, from) }
    targets.insert(min(rng.below(3), targets.size), from + 1)
    (busiest, others) = (targets[0], Set.of(targets).keys()[1..])

    var unshared = all_traffic
    for to in others {
      share = if to != from + 1 and rng.chance(0.2) { 0 } else { 10.pow(rng.below(8)) }
      limit: Int? = if to <= from and rng.chance(0.1) { 1 + rng.below(3) } else { none }
      edges.push(Edge { from, to, share, limit })
      unshared -= share
    }

    edges.push(Edge { from, to: busiest, share: unshared })
  }

  rng.shuffle(edit edges)
  Sketch { payloads: [9], steps: List.filled(size, List<(Verb, Int)>()), edges }
}

// One loop of over 500 stages, in which packets drift or wander by short or long hops. They leave
// at its two ends, sometimes seldom. The shares out of each node add up to 100%, and every packet
// ends at one of the last two nodes.
pub fn long_sketch(seed: Int) -> Sketch {
  var rng = random.new(seed)
  last = 520 + rng.below(300)
  (ahead, behind) = (1 << rng.below(5), 1 << rng.below(3))
  back_share = all_traffic / 100 * (rng.choice([0, 1, 30, 50, 60]) else 0)
  skip_share = all_traffic / 100 * rng.below(40)
  var shares = List.filled(last + 1, Map<Int, Int>())
  shares[0][1] = all_traffic
  for from in 1..last {
    shares[from][min(from + 1 + rng.below(ahead), last)] = skip_share
    shares[from].get_or_insert(max(from - 1 - rng.below(behind), 1), 0) += back_share
    shares[from].get_or_insert(from + 1, 0) += all_traffic - skip_share - back_share
  }

  for (from, exit) in [(1, last + 1), (last, last + 2)] {
    share = 10.pow(rng.below(8))
    shares[from] =
      Map.of_pairs([(exit, share), (if from == 1 { 2 } else { 1 }, all_traffic - share)])
  }

  var edges = List<Edge>()
  for from, targets in shares {
    for to, share in targets { edges.push(Edge { from, to, share }) }
  }

  if rng.chance(0.5) { rng.shuffle(edit edges) }
  Sketch { payloads: [9], steps: List.filled(last + 3, List<(Verb, Int)>()), edges }
}

// Adds up to four pools. Most are about as large and as aligned as some stage or path needs, since
// others would either refuse the graph or change nothing.
pub fn with_pools(take sketch: Sketch, seed: Int) -> Sketch {
  var rng = random.new(seed ^ 0x9001)
  var shapes: List<Shape> = [Shape { size: sketch.payloads.max() else 0, boundary: 1 }]
  var sizes = copy sketch.payloads
  if sketch.steps.all(steps => fault_in(steps) is none) and not sketch.has_unlimited_growth() {
    for entry in 0..sketch.payloads.size {
      shapes.append(sketch.stage_shapes(entry).values())
      sizes.append(sketch.reach(entry, []).map((_, reach) => reach.highest - reach.lowest))
    }
  }

  sizes.append(shapes.map(shape => shape.size))
  boundaries = shapes.map(shape => shape.boundary)
  if rng.chance(0.8) {
    size = shapes.map(shape => shape.size).max() else 0
    sketch.pools.push(Shape { size: size + rng.below(3), boundary: boundaries.max() else 1 })
  }

  for _ in 0..rng.below(3) + 1 {
    size = sizes[rng.below(sizes.size)] + rng.below(4) - 1
    sketch.pools.push(Shape { size, boundary: boundaries[rng.below(boundaries.size)] })
  }

  for edit pool in sketch.pools { pool.size = pool.size.clamp(0, gibibyte) }
  rng.shuffle(edit sketch.pools)
  for entry in 0..sketch.payloads.size {
    if rng.chance(0.5) { sketch.named_pools[entry] = rng.below(sketch.pools.size) }
  }

  sketch
}

// Fixes most entry points' offsets. Most are about as deep as some stage's packets reach, or as
// all of them do, since others would either suit no path or change nothing.
pub fn with_offsets(take sketch: Sketch, seed: Int) -> Sketch {
  var rng = random.new(seed ^ 0x0ff5)
  is_sound =
    sketch.steps.all(steps => fault_in(steps) is none) and not sketch.has_unlimited_growth()
  for entry in 0..sketch.payloads.size {
    if entry > 0 and rng.chance(0.3) { continue }
    var offset = rng.below(gibibyte + 1)
    if is_sound and rng.chance(0.95) {
      copies = List.filled_by(rng.below(3), _ => rng.below(sketch.edges.size))
      positions = sketch.aligned_positions(entry, copies)[none]
      (position, boundary) = rng.choice(positions) else (0, 1)
      depth = -sketch.reach(entry, copies)[none].lowest
      offset = ((position + depth).ceil_div(boundary) + rng.below(2)) * boundary - position
      if rng.chance(0.2) { offset += rng.below(5) - 2 }
    }

    sketch.offsets[entry] = offset.clamp(0, gibibyte)
  }

  sketch
}

// The nodes are declared in a rotated order, so that entry points aren't always the first.
pub fn describe(sketch: Sketch) -> Text {
  var text = ""
  for index in 0..sketch.steps.size {
    node = (index + sketch.edges.size) % sketch.steps.size
    steps = sketch.steps[node].map(((verb, bytes)) => "{verb.name} {bytes}").join(", ")
    text.add(
      if sketch.payloads.get(node) is some(payload) {
        pool = if sketch.named_pools.get(node) is some(id) { " pool n{id}" } else { "" }
        offset = if sketch.offsets.get(node) is some(bytes) { " offset {bytes}" } else { "" }
        options = if payload % 2 == 0 { offset + pool } else { pool + offset }
        "entry n{node} payload {payload}{options}\n"
      } else {
        "stage n{node}: {steps}\n"
      }
    )
  }

  for id, pool in sketch.pools {
    text.add("pool n{id} size {pool.size} align {pool.boundary}\n")
  }

  for edge in sketch.edges {
    share = "{edge.share / 1_000_000}.{(edge.share % 1_000_000).zero_pad(6)}%"
    limit = if edge.limit is some(times) { " limit {times}" } else { "" }
    text.add("route n{edge.from} -> n{edge.to} {share}{limit}\n")
  }

  text
}
