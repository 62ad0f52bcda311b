// A slow model, written from the spec's words. It sends packets down every path a step at a time,
// and calls nothing of the program's.

import random

const largest_boundary = 1 << 30

table Verb | front: Int | back: Int {
  add      | 1          | 0
  strip    | -1         | 0
  append   | 0          | 1
  trim     | 0          | -1
  align    | 0          | 0
}

pub data Edge { from: Int, to: Int, percent: Int, limit: Int? }

// Node i is called ni. The first nodes are the entry points, with one payload each.
pub type Sketch {
  pub readonly payloads: List<Int>,
  steps: List<List<(Verb, Int)>>,
  pub readonly edges: List<Edge>,
}

pub fn random_sketch(seed: Int) -> Sketch {
  var rng = random.new(seed)
  payloads = List.filled_by(1 + rng.below(2), _ => rng.below(40))
  size = payloads.size + 2 + rng.below(5)
  var steps = List.filled(size, List<(Verb, Int)>()), edges = List<Edge>()
  for node in payloads.size..size {
    for _ in 0..rng.below(3) {
      verb = Verb.all[rng.below(4)]
      steps[node].push((verb, rng.below(7)))
    }

    if rng.below(2) == 0 {
      steps[node].insert(rng.below(steps[node].size + 1), (:align, 2 << rng.below(3)))
    }

    edges.push(Edge { from: rng.below(node), to: node, percent: 0, limit: none })
  }

  for _ in 0..rng.below(6) {
    (from, to) = (rng.below(size), payloads.size + rng.below(size - payloads.size))
    if edges.any(edge => edge.from == from and edge.to == to) { continue }
    edges.push(Edge { from, to, percent: 0, limit: none })
  }

  rng.shuffle(edit edges)
  var unshared = List.filled(size, 100)
  for edit edge in edges {
    edge.percent = rng.below(unshared[edge.from] + 1)
    unshared[edge.from] -= edge.percent
    if rng.chance(if edge.to <= edge.from { 0.6 } else { 0.1 }) { edge.limit = 1 + rng.below(2) }
  }

  Sketch { payloads, steps, edges }
}

pub fn Sketch.description(self) -> Text {
  var text = ""
  for node, steps in @steps {
    text.add(
      if node < @payloads.size {
        "entry n{node} payload {@payloads[node]}\n"
      } else {
        "stage n{node}: {steps.map(((verb, bytes)) => "{verb.name} {bytes}").join(", ")}\n"
      }
    )
  }

  for edge in @edges {
    limit = if edge.limit is some(times) { " limit {times}" } else { "" }
    text.add("route n{edge.from} -> n{edge.to} {edge.percent}%{limit}\n")
  }

  text
}

pub fn Sketch.has_unlimited_growth(self) -> Bool {
  for node in 0..@steps.size {
    if @closes_growing_loop([node]) { return true }
  }

  false
}

fn Sketch.closes_growing_loop(self, path: [Int]) -> Bool {
  steps = path.flat_map(node => @steps[node])
  grows = steps.sum(((verb, bytes)) => verb.front * bytes) > 0
    or steps.sum(((verb, bytes)) => verb.back * bytes) > 0
  @edges
    .filter(edge => edge.from == path[path.size - 1] and edge.limit is none)
    .any(edge => if path.has(edge.to) {
      edge.to == path[0] and grows
    } else {
      @closes_growing_loop(path + [edge.to])
    })
}

// `copied_on` is the route of the packet's latest copy. Its ends are counted from the offset at
// which it was put in its buffer.
data Packet { node: Int, taken: List<Int>, copied_on: Int?, head: Int, tail: Int }

// Calls `pass_stage` on the packets that can arise. That returns none if it drops the packet.
// A loop with no limit has endless paths, so a packet is only followed if `is_new` says that it
// could show something that the earlier packets in the same situation couldn't.
fn Sketch.explore(
  self,
  entry: Int,
  copies: [Int],
  is_new: fn(Packet, [Packet]) -> Bool,
  pass_stage: fn(Packet) -> Packet?,
) {
  taken = List.filled(@edges.size, 0)
  var due = Deque<Packet>(), seen = Map<(Int, List<Int>, Int?), List<Packet>>()
  due.push_back(Packet { node: entry, taken, copied_on: none, head: 0, tail: @payloads[entry] })
  while due.pop_front() is some(arriving) {
    packet = pass_stage(arriving) else continue
    for route, edge in @edges {
      if edge.from != packet.node or edge.limit == packet.taken[route] { continue }
      var next = Packet { ..packet, node: edge.to }
      if edge.limit is not none { next.taken[route] += 1 }
      if copies.has(route) {
        next = Packet { ..next, copied_on: route, head: 0, tail: next.tail - next.head }
      }

      edit earlier = seen.get_or_insert((next.node, next.taken, next.copied_on), [])
      if is_new(next, earlier) {
        earlier.push(next)
        due.push_back(next)
      }
    }
  }
}

// A packet that lies within an earlier one needs no more room, and is dropped no later.
fn reaches_farther(packet: Packet, earlier: [Packet]) -> Bool {
  not earlier.any(other => other.head <= packet.head and packet.tail <= other.tail)
}

// Where the first packet is aligned, another is too if the boundary divides their distance. So two
// packets whose distances from the first are divisible by the same boundaries fare alike.
fn aligns_differently(packet: Packet, earlier: [Packet]) -> Bool {
  not earlier.any(other => {
    first = earlier[0].head
    (other.head - first).gcd(largest_boundary) == (packet.head - first).gcd(largest_boundary)
  })
}

// For each buffer, the positions that have to be aligned, and to what.
pub fn Sketch.aligned_positions(self, entry: Int, copies: [Int]) -> Map<Int?, List<(Int, Int)>> {
  var by_buffer = Map<Int?, List<(Int, Int)>>()
  @explore(entry, copies, aligns_differently, packet => {
    edit positions = by_buffer.get_or_insert(packet.copied_on, [])
    var head = packet.head
    for (verb, bytes) in @steps[packet.node] {
      head -= verb.front * bytes
      if verb == :align { positions.push((head, bytes)) }
    }

    Packet { ..packet, head }
  })

  by_buffer
}

// The strictest boundary leaves only one offset to try, apart from multiples of itself.
fn some_offset_aligns(positions: [(Int, Int)]) -> Bool {
  (strictest, _) = positions.max_by(((_, boundary)) => boundary) else return true
  positions.all(((position, boundary)) => (position - strictest) % boundary == 0)
}

// Whether, with copies on just these routes, each buffer has an offset that suits all of its paths.
pub fn Sketch.can_align(self, entry: Int, copies: [Int]) -> Bool {
  @aligned_positions(entry, copies).all((_, positions) => some_offset_aligns(positions))
}

// How far packets get in one buffer.
pub data Reach { lowest: Int = 0, highest: Int = 0 }

// Room is kept for the whole of a path, even if packets are too short to finish it. The largest
// packet reaches farthest.
pub fn Sketch.reach(self, entry: Int, copies: [Int]) -> Map<Int?, Reach> {
  var by_buffer = Map<Int?, Reach>()
  @explore(entry, copies, reaches_farther, packet => {
    edit reach = by_buffer.get_or_insert(packet.copied_on, Reach {})
    var head = packet.head, tail = packet.tail
    reach.highest = max(reach.highest, tail)
    for (verb, bytes) in @steps[packet.node] {
      head -= verb.front * bytes
      tail += verb.back * bytes
      reach = Reach { lowest: min(reach.lowest, head), highest: max(reach.highest, tail) }
    }

    Packet { ..packet, head, tail }
  })

  by_buffer
}

// The stages at which the entry point's largest packet can be dropped, and those that it can pass.
pub data Trial { dropped_at: Set<Int>, passed: Set<Int> }

pub fn Sketch.send(self, entry: Int) -> Trial {
  var trial = Trial { dropped_at: Set(), passed: Set() }
  @explore(entry, [], reaches_farther, packet => {
    var head = packet.head, tail = packet.tail
    for (verb, bytes) in @steps[packet.node] {
      head -= verb.front * bytes
      tail += verb.back * bytes
      if head > tail {
        trial.dropped_at.add(packet.node)
        return none
      }
    }

    trial.passed.add(packet.node)
    Packet { ..packet, head, tail }
  })

  trial
}
