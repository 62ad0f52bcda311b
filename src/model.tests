// A slow model, written from the spec's words. It sends packets down every path a step at a time,
// and calls nothing of the program's.

import random

const largest_boundary = 8

table Verb | front: Int | back: Int {
  add      | 1          | 0
  strip    | -1         | 0
  append   | 0          | 1
  trim     | 0          | -1
  align    | 0          | 0
}

pub data Edge { from: Int, to: Int, percent: Int, limit: Int? }

// Node i is called ni. The first nodes are the entry points, with one payload each.
pub type Sketch {
  pub readonly payloads: List<Int>,
  steps: List<List<(Verb, Int)>>,
  pub readonly edges: List<Edge>,
}

pub fn random_sketch(seed: Int) -> Sketch {
  var rng = random.new(seed)
  payloads = List.filled_by(1 + rng.below(2), _ => rng.below(40))
  size = payloads.size + 2 + rng.below(5)
  var steps = List.filled(size, List<(Verb, Int)>()), edges = List<Edge>()
  for node in payloads.size..size {
    for _ in 0..rng.below(3) {
      verb = Verb.all[rng.below(4)]
      steps[node].push((verb, rng.below(7)))
    }

    if rng.below(2) == 0 {
      steps[node].insert(rng.below(steps[node].size + 1), (:align, 2 << rng.below(3)))
    }

    edges.push(Edge { from: rng.below(node), to: node, percent: 0, limit: none })
  }

  for _ in 0..rng.below(6) {
    (from, to) = (rng.below(size), payloads.size + rng.below(size - payloads.size))
    if edges.any(edge => edge.from == from and edge.to == to) { continue }
    edges.push(Edge { from, to, percent: 0, limit: none })
  }

  rng.shuffle(edit edges)
  var unshared = List.filled(size, 100)
  for edit edge in edges {
    edge.percent = rng.below(unshared[edge.from] + 1)
    unshared[edge.from] -= edge.percent
    if rng.chance(if edge.to <= edge.from { 0.6 } else { 0.1 }) { edge.limit = 1 + rng.below(2) }
  }

  Sketch { payloads, steps, edges }
}

pub fn Sketch.description(self) -> Text {
  var text = ""
  for node, steps in @steps {
    text.add(
      if node < @payloads.size {
        "entry n{node} payload {@payloads[node]}\n"
      } else {
        "stage n{node}: {steps.map(((verb, bytes)) => "{verb.name} {bytes}").join(", ")}\n"
      }
    )
  }

  for edge in @edges {
    limit = if edge.limit is some(times) { " limit {times}" } else { "" }
    text.add("route n{edge.from} -> n{edge.to} {edge.percent}%{limit}\n")
  }

  text
}

pub fn Sketch.has_unlimited_growth(self) -> Bool {
  for node in 0..@steps.size {
    if @closes_growing_loop([node]) { return true }
  }

  false
}

fn Sketch.closes_growing_loop(self, path: [Int]) -> Bool {
  steps = path.flat_map(node => @steps[node])
  grows = steps.sum(((verb, bytes)) => verb.front * bytes) > 0
    or steps.sum(((verb, bytes)) => verb.back * bytes) > 0
  @edges
    .filter(edge => edge.from == path[path.size - 1] and edge.limit is none)
    .any(edge => if path.has(edge.to) {
      edge.to == path[0] and grows
    } else {
      @closes_growing_loop(path + [edge.to])
    })
}

// `copied_on` is the route of the packet's latest copy. Its ends are counted from the offset at
// which it was put in its buffer.
data Packet { node: Int, taken: List<Int>, copied_on: Int?, head: Int, tail: Int }

// Calls `pass_stage` on every packet that can arise. That returns none if it drops the packet.
fn Sketch.explore(
  self,
  entry: Int,
  payload: Int,
  copies: [Int],
  pass_stage: fn(Packet) -> Packet?,
) {
  taken = List.filled(@edges.size, 0)
  var due: List<Packet> = [Packet { node: entry, taken, copied_on: none, head: 0, tail: payload }]
  var seen = Set<Packet>()
  while due.pop() is some(arriving) {
    packet = pass_stage(arriving) else continue
    for route, edge in @edges {
      if edge.from != packet.node or edge.limit == packet.taken[route] { continue }
      var next = Packet { ..packet, node: edge.to }
      if edge.limit is not none { next.taken[route] += 1 }
      if copies.has(route) {
        next = Packet { ..next, copied_on: route, head: 0, tail: next.tail - next.head }
      }

      if not seen.has(next) {
        seen.add(next)
        due.push(next)
      }
    }
  }
}

// Whether, with copies on just these routes, each buffer has an offset that suits all of its paths.
pub fn Sketch.can_align(self, entry: Int, copies: [Int]) -> Bool {
  var ruled_out = Map<Int?, Set<Int>>()
  @explore(entry, 0, copies, packet => {
    var head = packet.head
    for (verb, bytes) in @steps[packet.node] {
      head -= verb.front * bytes
      if verb != :align { continue }
      for offset in 0..largest_boundary {
        if (offset + head) % bytes != 0 {
          ruled_out.get_or_insert(packet.copied_on, Set()).add(offset)
        }
      }
    }

    // Only the alignment matters here, and forgetting the rest lets the search end.
    head = head.floor_mod(largest_boundary)
    Packet { ..packet, head, tail: head }
  })

  ruled_out.all((_, offsets) => offsets.size < largest_boundary)
}

// What packets did in one buffer, counted from its starting offset.
pub data Use {
  lowest: Int = 0,
  highest: Int = 0,
  aligned: Set<(Int, Int)> = Set(),  // each position that had to be aligned, and to what
}

pub data Trial { by_buffer: Map<Int?, Use>, dropped_at: Set<Int>, passed: Set<Int> }

pub fn Sketch.send(self, entry: Int, payload: Int, copies: [Int]) -> Trial {
  var trial = Trial { by_buffer: Map(), dropped_at: Set(), passed: Set() }
  @explore(entry, payload, copies, packet => {
    edit used = trial.by_buffer.get_or_insert(packet.copied_on, Use {})
    var head = packet.head, tail = packet.tail
    used.highest = max(used.highest, tail)
    for (verb, bytes) in @steps[packet.node] {
      head -= verb.front * bytes
      tail += verb.back * bytes
      if head > tail {
        trial.dropped_at.add(packet.node)
        return none
      }

      used.lowest = min(used.lowest, head)
      used.highest = max(used.highest, tail)
      if verb == :align { used.aligned.add((head, bytes)) }
    }

    trial.passed.add(packet.node)
    Packet { ..packet, head, tail }
  })

  trial
}
