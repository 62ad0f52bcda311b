// A slow model, written from the spec's words. It sends packets down every path a step at a time,
// and calls nothing of the program's.

pub const gibibyte = 1 << 30

pub table Verb | front: Int | back: Int {
  add          | 1          | 0
  strip        | -1         | 0
  append       | 0          | 1
  trim         | 0          | -1
  align        | 0          | 0
}

// Shares are counted in millionths of a percent.
pub const all_traffic = 100_000_000

pub data Edge { from: Int, to: Int, share: Int = 0, limit: Int? = none }

// A pool's size and alignment, or those that a buffer needs.
pub data Shape { size: Int, boundary: Int }

// Node i is called ni, and so is pool i. The first nodes are the entry points, with one payload
// each.
pub data Sketch {
  payloads: List<Int>,
  steps: List<List<(Verb, Int)>>,
  edges: List<Edge>,
  pools: List<Shape> = [],
  named_pools: Map<Int, Int> = Map(),  // for each entry point that names one
  offsets: Map<Int, Int> = Map(),      // for each entry point that fixes one
}

pub type StageFault = moves_too_far | alignments_conflict

// The first thing that's wrong with a stage's own steps.
pub fn fault_in(steps: [(Verb, Int)]) -> StageFault? {
  var head = 0, tail = 0, positions = List<(Int, Int)>()
  for (verb, bytes) in steps {
    head -= verb.front * bytes
    tail += verb.back * bytes
    if verb == :align { positions.push((head, bytes)) }
    if head.abs() > gibibyte or tail.abs() > gibibyte { return :moves_too_far }
    if not some_offset_aligns(positions) { return :alignments_conflict }
  }

  none
}

pub fn Sketch.has_unlimited_growth(self) -> Bool {
  for node in 0..@steps.size {
    if @closes_growing_loop([node]) { return true }
  }

  false
}

fn Sketch.closes_growing_loop(self, path: [Int]) -> Bool {
  steps = path.flat_map(node => @steps[node])
  grows = steps.sum(((verb, bytes)) => verb.front * bytes) > 0
    or steps.sum(((verb, bytes)) => verb.back * bytes) > 0
  @edges
    .filter(edge => edge.from == path[path.size - 1] and edge.limit is none)
    .any(edge => if path.has(edge.to) {
      edge.to == path[0] and grows
    } else {
      @closes_growing_loop(path + [edge.to])
    })
}

// `copied_on` is the route of the packet's latest copy. Its ends are counted from the offset at
// which it was put in its buffer.
data Packet { node: Int, taken: List<Int>, copied_on: Int?, head: Int, tail: Int }

// Calls `pass_stage` on the packets that can arise. That returns none if it drops the packet.
// A loop with no limit has endless paths, so a packet is only followed if `is_new` says that it
// could show something that the earlier packets in the same situation couldn't.
fn Sketch.explore(
  self,
  entry: Int,
  copies: [Int],
  is_new: fn(Packet, [Packet]) -> Bool,
  pass_stage: fn(Packet) -> Packet?,
) {
  taken = List.filled(@edges.size, 0)
  var due = Deque<Packet>(), seen = Map<(Int, List<Int>, Int?), List<Packet>>()
  due.push_back(Packet { node: entry, taken, copied_on: none, head: 0, tail: @payloads[entry] })
  while due.pop_front() is some(arriving) {
    packet = pass_stage(arriving) else continue
    for route, edge in @edges {
      if edge.from != packet.node or edge.limit == packet.taken[route] { continue }
      var next = Packet { ..packet, node: edge.to }
      if edge.limit is not none { next.taken[route] += 1 }
      if copies.has(route) {
        next = Packet { ..next, copied_on: route, head: 0, tail: next.tail - next.head }
      }

      edit earlier = seen.get_or_insert((next.node, next.taken, next.copied_on), [])
      if is_new(next, earlier) {
        earlier.push(next)
        due.push_back(next)
      }
    }
  }
}

// A packet that lies within an earlier one needs no more room, and is dropped no later.
fn reaches_farther(packet: Packet, earlier: [Packet]) -> Bool {
  not earlier.any(other => other.head <= packet.head and packet.tail <= other.tail)
}

// Where the first packet is aligned, another is too if the boundary divides their distance. So two
// packets whose distances from the first are divisible by the same boundaries fare alike.
fn aligns_differently(packet: Packet, earlier: [Packet]) -> Bool {
  not earlier.any(other => {
    first = earlier[0].head
    (other.head - first).gcd(gibibyte) == (packet.head - first).gcd(gibibyte)
  })
}

// For each buffer, the positions that have to be aligned, and to what.
pub fn Sketch.aligned_positions(self, entry: Int, copies: [Int]) -> Map<Int?, List<(Int, Int)>> {
  var by_buffer = Map<Int?, List<(Int, Int)>>()
  @explore(entry, copies, aligns_differently, packet => {
    edit positions = by_buffer.get_or_insert(packet.copied_on, [])
    var head = packet.head
    for (verb, bytes) in @steps[packet.node] {
      head -= verb.front * bytes
      if verb == :align { positions.push((head, bytes)) }
    }

    Packet { ..packet, head }
  })

  by_buffer
}

// The strictest boundary leaves only one offset to try, apart from multiples of itself.
fn some_offset_aligns(positions: [(Int, Int)]) -> Bool {
  (strictest, _) = positions.max_by(((_, boundary)) => boundary) else return true
  positions.all(((position, boundary)) => (position - strictest) % boundary == 0)
}

// Whether, with copies on just these routes, each buffer has an offset that suits all of its paths.
pub fn Sketch.can_align(self, entry: Int, copies: [Int]) -> Bool {
  @aligned_positions(entry, copies).all((_, positions) => some_offset_aligns(positions))
}

// Whether the entry point's fixed offset, if it has one, leaves room for every header and meets
// every `align` until a packet's first copy.
pub fn Sketch.can_start(self, entry: Int, copies: [Int]) -> Bool {
  offset = @offsets.get(entry) else return true
  positions = @aligned_positions(entry, copies)[none]
  positions.all(((position, boundary)) => (offset + position) % boundary == 0)
    and offset + @reach(entry, copies)[none].lowest >= 0
}

// The least that each buffer needs. The copies have to be enough for every `align`.
pub fn Sketch.shapes(self, entry: Int, copies: [Int]) -> Map<Int?, Shape> {
  positions = @aligned_positions(entry, copies)
  Map.of_pairs(@reach(entry, copies).map((route, reach) => {
    (position, boundary) =
      positions[route].max_by(((_, each_boundary)) => each_boundary) else (0, 1)
    lowest_offset = (position - reach.lowest).ceil_div(boundary) * boundary - position
    offset = if route is none { @offsets.get(entry) else lowest_offset } else { lowest_offset }
    (route, Shape { size: offset + reach.highest, boundary })
  }))
}

// The pool for the entry point's own buffer, or for its copy on a route.
pub fn Sketch.pool_for(self, entry: Int, route: Int?, shape: Shape) -> Int? {
  var allowed = List.filled_by(@pools.size, id => Int(id)).sorted_by(id => (@pools[id].size, id))
  if route is none and @named_pools.get(entry) is some(id) { allowed = [id] }
  allowed.first_where(id => shape.size <= @pools[id].size and shape.boundary <= @pools[id].boundary)
}

// Whether, with copies on just these routes, every `align` is met and every buffer fits, from the
// entry point's fixed offset if it has one.
pub fn Sketch.can_place(self, entry: Int, copies: [Int]) -> Bool {
  @can_align(entry, copies)
    and @can_start(entry, copies)
    and (@pools.is_empty()
      or @shapes(entry, copies).all((route, shape) => @pool_for(entry, route, shape) is not none))
}

pub fn Sketch.without_offsets(self) -> Sketch { Sketch { ..self, offsets: Map() } }

pub fn Sketch.without_pools(self) -> Sketch { Sketch { ..self, pools: [], named_pools: Map() } }

// What each stage that the entry point reaches would need, with a copy just before and after it.
pub fn Sketch.stage_shapes(self, entry: Int) -> Map<Int, Shape> {
  var by_node = Map<Int, Shape>()
  for copied_on, shape in @shapes(entry, List.filled_by(@edges.size, route => Int(route))) {
    route = copied_on else continue
    edit largest = by_node.get_or_insert(@edges[route].to, shape)
    largest.size = max(largest.size, shape.size)
  }

  by_node
}

// Whether any set of copies would do that costs less than `budget`. Each set is tried that has
// `copies`, and otherwise only routes after them.
pub fn Sketch.can_place_for(
  self,
  entry: Int,
  costs: [F64],
  budget: F64,
  copies: [Int] = [],
) -> Bool {
  if budget <= 0.0 { return false }
  if @can_place(entry, copies) { return true }
  for route in ((copies.last() else -1) + 1)..@edges.size {
    if @can_place_for(entry, costs, budget - costs[route], copies + [route]) { return true }
  }

  false
}

// How far packets get in one buffer.
pub data Reach { lowest: Int = 0, highest: Int = 0 }

// Room is kept for the whole of a path, even if packets are too short to finish it. The largest
// packet reaches farthest.
pub fn Sketch.reach(self, entry: Int, copies: [Int]) -> Map<Int?, Reach> {
  var by_buffer = Map<Int?, Reach>()
  @explore(entry, copies, reaches_farther, packet => {
    edit reach = by_buffer.get_or_insert(packet.copied_on, Reach {})
    var head = packet.head, tail = packet.tail
    reach.highest = max(reach.highest, tail)
    for (verb, bytes) in @steps[packet.node] {
      head -= verb.front * bytes
      tail += verb.back * bytes
      reach = Reach { lowest: min(reach.lowest, head), highest: max(reach.highest, tail) }
    }

    Packet { ..packet, head, tail }
  })

  by_buffer
}

// The stages at which the entry point's largest packet can be dropped, and those that it can pass.
pub data Trial { dropped_at: Set<Int>, passed: Set<Int> }

pub fn Sketch.send(self, entry: Int) -> Trial {
  var trial = Trial { dropped_at: Set(), passed: Set() }
  @explore(entry, [], reaches_farther, packet => {
    var head = packet.head, tail = packet.tail
    for (verb, bytes) in @steps[packet.node] {
      head -= verb.front * bytes
      tail += verb.back * bytes
      if head > tail {
        trial.dropped_at.add(packet.node)
        return none
      }
    }

    trial.passed.add(packet.node)
    Packet { ..packet, head, tail }
  })

  trial
}

// For each route, how often the average packet takes it in its first 1,000 hops. If next to no
// packets make more than that, these are the whole figures.
pub data Traffic { by_route: List<F64>, is_whole: Bool }

// Moves all of an entry point's traffic on together, a hop at a time.
pub fn Sketch.traffic(self, entry: Int) -> Traffic {
  var by_route = List.filled(@edges.size, 0.0)
  var moving = Map.of_pairs([((entry, List.filled(@edges.size, 0)), 1.0)])
  for _ in 0..1000 {
    var moved = Map<(Int, List<Int>), F64>()
    for (node, taken), amount in moving {
      for route, chance in @chances(node, taken) {
        edge = @edges[route]
        var taken_after = copy taken
        if edge.limit is not none { taken_after[route] += 1 }
        by_route[route] += amount * chance
        moved.get_or_insert((edge.to, taken_after), 0.0) += amount * chance
      }
    }

    moving = moved
    if moving.values().sum() < 1e-12 { return Traffic { by_route, is_whole: true } }
  }

  Traffic { by_route, is_whole: false }
}

// The chance of each route that's open to a packet. A closed route's share goes to the stage's
// other outcomes in proportion, or if those have none, to the open routes equally.
fn Sketch.chances(self, node: Int, taken: [Int]) -> Map<Int, F64> {
  var open = Map<Int, Edge>(), remaining = all_traffic
  for route, edge in @edges {
    if edge.from != node { continue }
    if edge.limit == taken[route] { remaining -= edge.share } else { open[route] = edge }
  }

  Map.of_pairs(open.map((route, edge) => {
    (route, if remaining == 0 { 1.0 / F64(open.size) } else { F64(edge.share) / F64(remaining) })
  }))
}
