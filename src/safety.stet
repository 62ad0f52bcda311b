// Checks a plan before it's printed. The check looks once at each place and each link, and is
// proved to imply that every path is safe, however long it is. So the code that makes plans needs
// no proof of that.

part proofs/promises

import ./alignment { Alignment, allows }
import ./layout { Buffer, EntryPlan }
import ./paths { Link, Paths, reaches, start, unrolls }
import ./pipeline { Pipeline }
import ./rules {
  Journey, Packet, across, after, arriving, is_path, is_safe, is_safe_at_end, is_safe_in, placed_in,
  steps_of,
}
import ./stage { Stage }

// What the planner says is true of every packet that arrives at a place.
pub data Promise { headroom: Int, tailroom: Int, max_length: Int, alignment: Alignment }

pub fn check(pipeline: Pipeline, paths: Paths, entry_plan: EntryPlan, promises: [Promise]) -> Bool {
  proved require unrolls(paths.nodes, paths.links, pipeline, entry_plan.entry)
  claim if result { is_safe(pipeline, entry_plan) }

  payload = pipeline.nodes[entry_plan.entry].max_payload else return false
  if promises.size != paths.nodes.size or promises.is_empty() { return false }
  if not buffer_keeps(entry_plan.buffer, payload, promises[start]) { return false }
  for place, node in paths.nodes {
    if not is_enough_for(promises[place], pipeline.nodes[node].stage) { return false }
  }

  for id, link in paths.links {
    invariant every done in 0..id {
      link_holds(pipeline, paths, entry_plan, promises, paths.links[done])
    }

    visited = pipeline.nodes[paths.nodes[link.from]].stage
    (here, next) = (promises[link.from], promises[link.to])
    is_kept = if entry_plan.copies.get(link.route) is some(route_copy) {
      buffer_keeps(route_copy.buffer, here.max_length + visited.length_growth(), next)
    } else {
      stage_keeps(here, visited, next)
    }

    if not is_kept { return false }
  }

  prove every length in 0..=payload {
    every journey: Journey {
      if is_path(pipeline, entry_plan.entry, journey.path) {
        is_safe_at_end(pipeline, entry_plan, length, journey.path)
      }
    }
  } by {
    promises_suffice(pipeline, paths, entry_plan, promises, length, journey.path)
  }

  true
}

fn is_enough_for(promise: Promise, visited: Stage) -> Bool {
  claim if result {
    every packet: Packet {
      if keeps(packet, promise) { is_safe_in(visited.steps, packet) }
    }
  }

  promise.headroom >= visited.headroom
    and promise.tailroom >= visited.tailroom
    and promise.alignment.implies(visited.alignment)
}

fn buffer_keeps(buffer: Buffer, max_length: Int, promise: Promise) -> Bool {
  claim if result {
    every length: Int {
      if length <= max_length { keeps(placed_in(buffer, length), promise) }
    }
  }

  buffer.offset >= promise.headroom
    and buffer.offset + max_length + promise.tailroom <= buffer.size
    and max_length <= promise.max_length
    and buffer.boundary >= promise.alignment.boundary
    and (buffer.offset - promise.alignment.remainder) % promise.alignment.boundary == 0
}

fn stage_keeps(here: Promise, visited: Stage, next: Promise) -> Bool {
  claim if result {
    every packet: Packet {
      if keeps(packet, here) { keeps(after(packet, visited.steps), next) }
    }
  }

  on_arrival = next.alignment.before(i32(visited.head_growth))
  here.headroom - visited.head_growth >= next.headroom
    and here.tailroom - visited.tail_growth >= next.tailroom
    and here.max_length + visited.length_growth() <= next.max_length
    and here.alignment.implies(on_arrival)
}

spec fn keeps(packet: Packet, promise: Promise) -> Bool {
  packet.head >= promise.headroom
    and packet.tail + promise.tailroom <= packet.buffer.size
    and packet.tail - packet.head <= promise.max_length
    and packet.buffer.boundary >= promise.alignment.boundary
    and allows(promise.alignment, packet.head)
}
