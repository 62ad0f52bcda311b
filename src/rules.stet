// What the spec's rules mean, in terms of the stages, routes and limits that the engineer wrote.
// Only claims use these definitions, and none of them is compiled. plan.stet has the claims.

part proofs/bases

import ./alignment { Position }
import ./layout { Buffer, EntryPlan }
import ./pipeline { Pipeline, Pool, Route }
import ./stage { End, Step, head_growth, is_aligned_in, tail_growth }

pub spec fn steps_of(pipeline: Pipeline, node: Int) -> [Step] {
  declared = pipeline.nodes.get(node) else return []
  declared.stage.steps
}

// The paths that a packet may take

// A path has the numbers of the routes that a packet has taken from its entry point, in order.
// Claims range over this, and not over List, so that they cover paths of any length.
pub spec data Journey { path: List<Int> }

pub spec fn is_under_limit(route: Route, times_taken: Int) -> Bool {
  limit = route.limit else return true
  times_taken < limit
}

// The node that a path leads to.
pub spec fn end_of(pipeline: Pipeline, entry: Int, path: [Int]) -> Int {
  last = path.last() else return entry
  route = pipeline.routes.get(last) else return entry
  route.to
}

pub spec fn may_take(pipeline: Pipeline, entry: Int, path: [Int], route_id: Int) -> Bool {
  route = pipeline.routes.get(route_id) else return false
  route.from == end_of(pipeline, entry, path) and is_under_limit(route, path.count_of(route_id))
}

// Shares play no part, so a route with no traffic counts too.
pub spec fn is_path(pipeline: Pipeline, entry: Int, path: [Int]) -> Bool {
  last = path.last() else return true
  before = path[..path.size - 1]
  is_path(pipeline, entry, before) and may_take(pipeline, entry, before, last)
}

// What it means to be safe

// A packet fills the bytes from `head` up to `tail` of a buffer.
pub spec data Packet { buffer: Buffer, head: Int, tail: Int }

pub spec fn placed_in(buffer: Buffer, length: Int) -> Packet {
  Packet { buffer, head: buffer.offset, tail: buffer.offset + length }
}

pub spec fn after(packet: Packet, steps: [Step]) -> Packet {
  Packet {
    buffer: packet.buffer,
    head: packet.head - steps.sum(head_growth),
    tail: packet.tail + steps.sum(tail_growth),
  }
}

spec fn is_inside(packet: Packet) -> Bool { 0 <= packet.head and packet.tail <= packet.buffer.size }

spec fn is_aligned(packet: Packet, boundary: Int) -> Bool {
  1 <= boundary <= packet.buffer.boundary and packet.head % boundary == 0
}

pub spec fn is_safe_in(steps: [Step], packet: Packet) -> Bool {
  (every done in 0..=steps.size { is_inside(after(packet, steps[..done])) })
    and every done, step in steps {
      if step is :align(boundary) { is_aligned(after(packet, steps[..done]), boundary) }
    }
}

pub spec fn across(route_id: Int, entry_plan: EntryPlan, packet: Packet) -> Packet {
  route_copy = entry_plan.copies.get(route_id) else return packet
  placed_in(route_copy.buffer, packet.tail - packet.head)
}

// Where a payload of this length is when it comes to the end of a path.
pub spec fn arriving(
  pipeline: Pipeline,
  entry_plan: EntryPlan,
  length: Int,
  path: [Int],
) -> Packet {
  last = path.last() else return placed_in(entry_plan.buffer, length)
  before = path[..path.size - 1]
  steps = steps_of(pipeline, end_of(pipeline, entry_plan.entry, before))
  across(last, entry_plan, after(arriving(pipeline, entry_plan, length, before), steps))
}

pub spec fn is_safe_at_end(
  pipeline: Pipeline,
  entry_plan: EntryPlan,
  length: Int,
  path: [Int],
) -> Bool {
  steps = steps_of(pipeline, end_of(pipeline, entry_plan.entry, path))
  is_safe_in(steps, arriving(pipeline, entry_plan, length, path))
}

// The first part of a path is a path too, so this covers every stage along each one.
pub spec fn is_safe(pipeline: Pipeline, entry_plan: EntryPlan) -> Bool {
  entry = pipeline.nodes.get(entry_plan.entry) else return false
  payload = entry.max_payload else return false
  every length in 0..=payload {
    every journey: Journey {
      if is_path(pipeline, entry_plan.entry, journey.path) {
        is_safe_at_end(pipeline, entry_plan, length, journey.path)
      }
    }
  }
}

// Where an entry point's packets start

pub spec fn keeps_fixed_offset(pipeline: Pipeline, entry_plan: EntryPlan) -> Bool {
  entry = pipeline.nodes.get(entry_plan.entry) else return false
  offset = entry.offset else return true
  entry_plan.buffer.offset == offset
}

// Which pool a buffer comes from

pub spec fn fits(pool: Pool, size: Int, boundary: Int) -> Bool {
  size <= pool.size and boundary <= pool.boundary
}

// `named` is the pool that an entry point names, for its own buffer.
pub spec fn may_use(named: Size?, pool_id: Int) -> Bool {
  only = named else return true
  pool_id == only
}

// Whether the buffer fits this pool and may use it, and no other such pool is smaller, or as small
// and declared earlier.
pub spec fn is_best_pool(pools: [Pool], named: Size?, size: Int, boundary: Int, id: Int) -> Bool {
  pool = pools.get(id) else return false
  may_use(named, id) and fits(pool, size, boundary) and every other_id, other in pools {
    if may_use(named, other_id) and fits(other, size, boundary) {
      pool.size < other.size or (pool.size == other.size and id <= other_id)
    }
  }
}

pub spec fn has_its_pool(pools: [Pool], named: Size?, buffer: Buffer) -> Bool {
  id = buffer.pool else return pools.is_empty()
  is_best_pool(pools, named, buffer.size, buffer.boundary, id)
}

pub spec fn is_within_pools(pipeline: Pipeline, entry_plan: EntryPlan) -> Bool {
  entry = pipeline.nodes.get(entry_plan.entry) else return false
  has_its_pool(pipeline.pools, entry.pool, entry_plan.buffer)
    and every _, route_copy in entry_plan.copies {
      has_its_pool(pipeline.pools, none, route_copy.buffer)
    }
}

// When no copy is needed

// The bytes that a packet has gained in front when it comes to the end of a path.
pub spec fn gained_along(pipeline: Pipeline, entry: Int, path: [Int]) -> Int {
  if path.is_empty() { return 0 }
  before = path[..path.size - 1]
  gained_along(pipeline, entry, before)
    + steps_of(pipeline, end_of(pipeline, entry, before)).sum(head_growth)
}

// The same, behind it.
pub spec fn appended_along(pipeline: Pipeline, entry: Int, path: [Int]) -> Int {
  if path.is_empty() { return 0 }
  before = path[..path.size - 1]
  appended_along(pipeline, entry, before)
    + steps_of(pipeline, end_of(pipeline, entry, before)).sum(tail_growth)
}

// Whether a packet that starts at this offset meets every `align` on every path. Room only matters
// with pools or a fixed offset, and `has_room` covers it.
pub spec fn suits_every_path(pipeline: Pipeline, entry: Int, offset: Int) -> Bool {
  every journey: Journey {
    if is_path(pipeline, entry, journey.path) {
      is_aligned_in(
        steps_of(pipeline, end_of(pipeline, entry, journey.path)),
        offset - gained_along(pipeline, entry, journey.path),
      )
    }
  }
}

// For an entry point that fixes no offset, where no pool is declared. Its offset and its buffer can
// be as large as they have to be, so there's always room.
pub spec fn needs_no_copy_without_pools(pipeline: Pipeline, entry: Int) -> Bool {
  any at: Position { suits_every_path(pipeline, entry, at.offset) }
}

// The bytes that are free in front of a payload, and behind it.
pub spec data Margins { head: Int, tail: Int }

pub spec fn is_enough_in(steps: [Step], head: Int, tail: Int) -> Bool {
  every done in 0..=steps.size {
    steps[..done].sum(head_growth) <= head and steps[..done].sum(tail_growth) <= tail
  }
}

pub spec fn has_room(pipeline: Pipeline, entry: Int, free: Margins) -> Bool {
  every journey: Journey {
    if is_path(pipeline, entry, journey.path) {
      is_enough_in(
        steps_of(pipeline, end_of(pipeline, entry, journey.path)),
        free.head - gained_along(pipeline, entry, journey.path),
        free.tail - appended_along(pipeline, entry, journey.path),
      )
    }
  }
}

// Whether this offset gives every path its room and alignment, wherever the pool's buffer may be.
pub spec fn suits_in_pool(pipeline: Pipeline, entry: Int, pool: Pool, offset: Int) -> Bool {
  node = pipeline.nodes.get(entry) else return false
  payload = node.max_payload else return false
  has_room(pipeline, entry, Margins { head: offset, tail: pool.size - offset - payload })
    and every base: Position {
      if base.offset % pool.boundary == 0 {
        suits_every_path(pipeline, entry, base.offset + offset)
      }
    }
}

// For an entry point that fixes no offset, where pools are declared.
pub spec fn needs_no_copy_with_pools(pipeline: Pipeline, entry: Int) -> Bool {
  node = pipeline.nodes.get(entry) else return false
  any id, pool in pipeline.pools {
    may_use(node.pool, id) and any at: Position { suits_in_pool(pipeline, entry, pool, at.offset) }
  }
}

// For an entry point that fixes this offset, with or without pools.
pub spec fn needs_no_copy_from_fixed_offset(pipeline: Pipeline, entry: Int, offset: Int) -> Bool {
  node = pipeline.nodes.get(entry) else return false
  if pipeline.pools.is_empty() {
    suits_every_path(pipeline, entry, offset)
      and any free: Margins { free.head == offset and has_room(pipeline, entry, free) }
  } else {
    any id, pool in pipeline.pools {
      may_use(node.pool, id) and suits_in_pool(pipeline, entry, pool, offset)
    }
  }
}

// If the entry point fixes its offset, no other counts.
pub spec fn needs_no_copy(pipeline: Pipeline, entry: Int) -> Bool {
  if pipeline.nodes.get(entry) is some(node) and node.offset is some(offset) {
    needs_no_copy_from_fixed_offset(pipeline, entry, offset)
  } else if pipeline.pools.is_empty() {
    needs_no_copy_without_pools(pipeline, entry)
  } else {
    needs_no_copy_with_pools(pipeline, entry)
  }
}

// The offset of a safe plan with no copies meets every `align`.
pub proof fn safe_offset_aligns(pipeline: Pipeline, entry_plan: EntryPlan) {
  require entry_plan.copies.is_empty(), is_safe(pipeline, entry_plan)
  claim needs_no_copy_without_pools(pipeline, entry_plan.entry)
  claim suits_every_path(pipeline, entry_plan.entry, entry_plan.buffer.offset)

  spec first = Position { offset: entry_plan.buffer.offset }
  prove every journey: Journey {
    if is_path(pipeline, entry_plan.entry, journey.path) {
      is_aligned_in(
        steps_of(pipeline, end_of(pipeline, entry_plan.entry, journey.path)),
        first.offset - gained_along(pipeline, entry_plan.entry, journey.path),
      )
    }
  } by {
    stays_in_place(pipeline, entry_plan, 0, journey.path)
    prove is_safe_at_end(pipeline, entry_plan, 0, journey.path)
  }
}

// If any plan without copies is safe, within its pools and at its fixed offset, then
// `needs_no_copy` holds, and so the planner is proved to make no copy.
pub proof fn safe_plan_needs_no_copy(pipeline: Pipeline, entry_plan: EntryPlan) {
  require entry_plan.copies.is_empty(), is_safe(pipeline, entry_plan)
  require is_within_pools(pipeline, entry_plan), keeps_fixed_offset(pipeline, entry_plan)
  claim needs_no_copy(pipeline, entry_plan.entry)

  safe_offset_aligns(pipeline, entry_plan)
  if pipeline.nodes[entry_plan.entry].max_payload is some(payload) {
    safe_offset_has_room(pipeline, entry_plan, payload, entry_plan.buffer.size)
    if entry_plan.buffer.pool is some(id) {
      safe_offset_suits_pool(pipeline, entry_plan, payload, pipeline.pools[id])
    }
  }
}

proof fn stays_in_place(pipeline: Pipeline, entry_plan: EntryPlan, length: Int, path: [Int]) {
  require entry_plan.copies.is_empty()
  claim arriving(pipeline, entry_plan, length, path) == Packet {
    buffer: entry_plan.buffer,
    head: entry_plan.buffer.offset - gained_along(pipeline, entry_plan.entry, path),
    tail: entry_plan.buffer.offset + length + appended_along(pipeline, entry_plan.entry, path),
  }

  if not path.is_empty() {
    stays_in_place(pipeline, entry_plan, length, path[..path.size - 1])
  }
}

// A loop that keeps growing

pub spec data Loop { routes: List<Route> }

pub spec fn growth_in(pipeline: Pipeline, node: Int, end: End) -> Int {
  match end {
    :header => steps_of(pipeline, node).sum(head_growth)
    :trailer => steps_of(pipeline, node).sum(tail_growth)
  }
}

// Whether each of these is a route with no limit, and starts where the one before it ends.
pub spec fn is_unlimited_chain(pipeline: Pipeline, routes: [Route]) -> Bool {
  (every route in routes { pipeline.routes.has(route) and route.limit is none })
    and every index in 1..routes.size { routes[index - 1].to == routes[index].from }
}

// Whether a packet could take these routes again and again, and gain bytes at this end each time.
pub spec fn is_growing_loop(pipeline: Pipeline, routes: [Route], end: End) -> Bool {
  routes.size > 0
    and is_unlimited_chain(pipeline, routes)
    and routes[routes.size - 1].to == routes[0].from
    and routes.sum(route => growth_in(pipeline, route.from, end)) > 0
}

pub spec fn has_growing_loop(pipeline: Pipeline, end: End) -> Bool {
  any found: Loop { is_growing_loop(pipeline, found.routes, end) }
}
