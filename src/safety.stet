// Checks a plan before it's printed. The check looks once at each place and each link, and is
// proved to imply that every path is safe, however long it is. So the code that makes plans needs
// no proof.

import ./alignment { Alignment, allows }
import ./layout { Buffer, EntryPlan }
import ./paths { Link, Paths, start }
import ./pipeline { Pipeline }
import ./stage { Stage, Step, head_growth, tail_growth }

// What it means to be safe

// A packet fills the bytes from `head` up to `tail` of a buffer.
spec data Packet { buffer: Buffer, head: Int, tail: Int }

spec fn placed_in(buffer: Buffer, length: Int) -> Packet {
  Packet { buffer, head: buffer.offset, tail: buffer.offset + length }
}

spec fn after(packet: Packet, steps: [Step]) -> Packet {
  Packet {
    buffer: packet.buffer,
    head: packet.head - steps.sum(head_growth),
    tail: packet.tail + steps.sum(tail_growth),
  }
}

spec fn is_inside(packet: Packet) -> Bool { 0 <= packet.head and packet.tail <= packet.buffer.size }

spec fn is_aligned(packet: Packet, boundary: Int) -> Bool {
  1 <= boundary <= packet.buffer.boundary and packet.head % boundary == 0
}

spec fn is_safe_in(steps: [Step], packet: Packet) -> Bool {
  (every done in 0..=steps.size { is_inside(after(packet, steps[..done])) })
    and every done, step in steps {
      if step is :align(boundary) { is_aligned(after(packet, steps[..done]), boundary) }
    }
}

spec fn stage_at(pipeline: Pipeline, paths: Paths, place: Int) -> Stage? {
  (try pipeline.nodes.get(try paths.nodes.get(place))).stage
}

spec fn across(link: Link, entry_plan: EntryPlan, packet: Packet) -> Packet {
  route_copy = entry_plan.copies.get(link.route) else return packet
  placed_in(route_copy.buffer, packet.tail - packet.head)
}

// `path` has the numbers of links. It's followed for as long as they join up.
spec fn is_safe_along(
  pipeline: Pipeline,
  paths: Paths,
  entry_plan: EntryPlan,
  place: Int,
  packet: Packet,
  path: [Size],
) -> Bool {
  here = stage_at(pipeline, paths, place) else return false
  if not is_safe_in(here.steps, packet) { return false }
  if path.is_empty() { return true }
  link = paths.links.get(path[0]) else return true
  next = across(link, entry_plan, after(packet, here.steps))
  link.from != place or is_safe_along(pipeline, paths, entry_plan, link.to, next, path[1..])
}

pub spec fn is_safe(pipeline: Pipeline, paths: Paths, entry_plan: EntryPlan, payload: Int) -> Bool {
  every length in 0..=payload {
    every path: List<Size> {
      is_safe_along(pipeline, paths, entry_plan, start, placed_in(entry_plan.buffer, length), path)
    }
  }
}

// The check

// What the planner says is true of every packet that arrives at a place.
pub data Promise { headroom: Int, tailroom: Int, max_length: Int, alignment: Alignment }

pub fn check(
  pipeline: Pipeline,
  paths: Paths,
  entry_plan: EntryPlan,
  payload: Size,
  promises: [Promise],
) -> Bool {
  claim if result { is_safe(pipeline, paths, entry_plan, payload) }

  if promises.size != paths.nodes.size or promises.is_empty() { return false }
  if not buffer_keeps(entry_plan.buffer, payload, promises[start]) { return false }
  for place, node in paths.nodes {
    invariant every done in 0..place { place_holds(pipeline, paths, promises, done) }

    if not is_enough_for(promises[place], pipeline.nodes[node].stage) { return false }
  }

  for id, link in paths.links {
    invariant every done in 0..id {
      link_holds(pipeline, paths, entry_plan, promises, paths.links[done])
    }

    visited = pipeline.nodes[paths.nodes[link.from]].stage
    (here, next) = (promises[link.from], promises[link.to])
    is_kept = if entry_plan.copies.get(link.route) is some(route_copy) {
      buffer_keeps(route_copy.buffer, here.max_length + visited.length_growth(), next)
    } else {
      stage_keeps(here, visited, next)
    }

    if not is_kept { return false }
  }

  prove every length in 0..=payload {
    every path: List<Size> {
      is_safe_along(pipeline, paths, entry_plan, start, placed_in(entry_plan.buffer, length), path)
    }
  } by {
    promises_suffice(
      pipeline,
      paths,
      entry_plan,
      promises,
      start,
      placed_in(entry_plan.buffer, length),
      path,
    )
  }

  true
}

fn is_enough_for(promise: Promise, visited: Stage) -> Bool {
  claim if result {
    every packet: Packet {
      if keeps(packet, promise) { is_safe_in(visited.steps, packet) }
    }
  }

  promise.headroom >= visited.headroom
    and promise.tailroom >= visited.tailroom
    and promise.alignment.implies(visited.alignment)
}

fn buffer_keeps(buffer: Buffer, max_length: Int, promise: Promise) -> Bool {
  claim if result {
    every length: Int {
      if length <= max_length { keeps(placed_in(buffer, length), promise) }
    }
  }

  buffer.offset >= promise.headroom
    and buffer.offset + max_length + promise.tailroom <= buffer.size
    and max_length <= promise.max_length
    and buffer.boundary >= promise.alignment.boundary
    and (buffer.offset - promise.alignment.remainder) % promise.alignment.boundary == 0
}

fn stage_keeps(here: Promise, visited: Stage, next: Promise) -> Bool {
  claim if result {
    every packet: Packet {
      if keeps(packet, here) { keeps(after(packet, visited.steps), next) }
    }
  }

  on_arrival = next.alignment.before(i32(visited.head_growth))
  here.headroom - visited.head_growth >= next.headroom
    and here.tailroom - visited.tail_growth >= next.tailroom
    and here.max_length + visited.length_growth() <= next.max_length
    and here.alignment.implies(on_arrival)
}

// Why the check is enough

spec fn keeps(packet: Packet, promise: Promise) -> Bool {
  packet.head >= promise.headroom
    and packet.tail + promise.tailroom <= packet.buffer.size
    and packet.tail - packet.head <= promise.max_length
    and packet.buffer.boundary >= promise.alignment.boundary
    and allows(promise.alignment, packet.head)
}

// A packet that keeps the place's promise is safe there.
spec fn place_holds(pipeline: Pipeline, paths: Paths, promises: [Promise], place: Int) -> Bool {
  here = stage_at(pipeline, paths, place) else return false
  promise = promises.get(place) else return false
  every packet: Packet {
    if keeps(packet, promise) { is_safe_in(here.steps, packet) }
  }
}

// A packet that keeps the promise before a link keeps the one after it.
spec fn link_holds(
  pipeline: Pipeline,
  paths: Paths,
  entry_plan: EntryPlan,
  promises: [Promise],
  link: Link,
) -> Bool {
  here = stage_at(pipeline, paths, link.from) else return false
  promise = promises.get(link.from) else return false
  next = promises.get(link.to) else return false
  every packet: Packet {
    if keeps(packet, promise) {
      keeps(across(link, entry_plan, after(packet, here.steps)), next)
    }
  }
}

proof fn promises_suffice(
  pipeline: Pipeline,
  paths: Paths,
  entry_plan: EntryPlan,
  promises: [Promise],
  place: Int,
  packet: Packet,
  path: [Size],
) {
  require every other in 0..promises.size { place_holds(pipeline, paths, promises, other) }
  require every link in paths.links { link_holds(pipeline, paths, entry_plan, promises, link) }
  require 0 <= place < promises.size, keeps(packet, promises[place])
  claim is_safe_along(pipeline, paths, entry_plan, place, packet, path)

  if not path.is_empty()
      and paths.links.get(path[0]) is some(link)
      and link.from == place
      and stage_at(pipeline, paths, place) is some(here) {
    next = across(link, entry_plan, after(packet, here.steps))
    promises_suffice(pipeline, paths, entry_plan, promises, link.to, next, path[1..])
  }
}
