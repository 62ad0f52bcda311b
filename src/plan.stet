// Chooses the offset and the buffer for each entry point, and for each copy that it needs.

import ./alignment { Boundary }
import ./copies { Choice }
import ./demands { Demands }
import ./layout { Buffer, EntryPlan, RouteCopy }
import ./loops
import ./paths { Paths, Unroller, start, unrolls }
import ./pipeline { Node, Pipeline, Pool }
import ./pools
import ./room { Room }
import ./rules {
  has_growing_loop, has_its_pool, is_safe, is_within_pools, keeps_fixed_offset, needs_no_copy,
}
import ./safety { Promise }
import ./to_fit

// Each entry point is planned alone, so one's conflict never costs another a copy.
pub fn plan_all(pipeline: Pipeline) -> List<EntryPlan> {
  // A loop that keeps growing has to have a limit.
  claim if has_growing_loop(pipeline, :header) or has_growing_loop(pipeline, :trailer) { fails }

  // Each entry point gets a plan.
  claim if succeeds {
    every id, node in pipeline.nodes {
      if node.max_payload is not none { result.any(entry_plan => entry_plan.entry == id) }
    }
  }

  // On every path, the packet stays inside its buffer and each stage gets its alignment.
  claim if succeeds {
    every entry_plan in result { is_safe(pipeline, entry_plan) }
  }

  // An entry point that fixes its offset starts its packets there.
  claim if succeeds {
    every entry_plan in result { keeps_fixed_offset(pipeline, entry_plan) }
  }

  // Every buffer fits its pool, which is the one that its entry point names, or else the smallest.
  claim if succeeds {
    every entry_plan in result { is_within_pools(pipeline, entry_plan) }
  }

  // No copy is added when one starting offset can satisfy all paths, in a pool that the entry point
  // may use if any is declared. If it fixes its offset, only that one counts.
  claim if succeeds {
    every entry_plan in result {
      if needs_no_copy(pipeline, entry_plan.entry) { entry_plan.copies.is_empty() }
    }
  }

  loops.check_bounded(pipeline)
  unroller = Unroller.new(pipeline)

  // A pool's refusal waits until no entry point is left that could have another kind.
  var plans = List<EntryPlan>(), misfit = pools.oversized_payload(pipeline)
  for entry, node in pipeline.nodes {
    payload = node.max_payload else continue
    paths = unroller.paths_from(pipeline, entry)
    lengths = room.max_lengths(pipeline, paths, payload)
    room.check_long_enough(pipeline, paths, lengths)
    if misfit is none { misfit = pools.oversized_stage(pipeline, paths, lengths) }
    if misfit is none { plans.push(checked_plan(pipeline, paths, entry, lengths)) }
  }

  if misfit is some(mistake) { fail mistake }
  plans
}

fn checked_plan(pipeline: Pipeline, paths: Paths, entry: Size, lengths: [Int]) -> EntryPlan {
  proved require unrolls(paths.nodes, paths.links, pipeline, entry)
  claim result.entry == entry and is_safe(pipeline, result)
  claim is_within_pools(pipeline, result) and keeps_fixed_offset(pipeline, result)
  claim if needs_no_copy(pipeline, entry) { result.copies.is_empty() }

  (entry_plan, promises) = propose(pipeline, paths, entry, lengths)
  if not safety.check(pipeline, paths, entry_plan, promises) {
    panic("the planner made a plan that isn't safe")
  }

  entry_plan
}

// Makes an entry point's plan. That it's safe isn't proved here, so it comes with a promise for
// each place, from which `safety.check` can confirm that.
fn propose(
  pipeline: Pipeline,
  paths: Paths,
  entry: Size,
  lengths: [Int],
) -> (EntryPlan, List<Promise>) {
  proved require unrolls(paths.nodes, paths.links, pipeline, entry)
  claim result.0.entry == entry and is_within_pools(pipeline, result.0)
  claim keeps_fixed_offset(pipeline, result.0)
  claim if needs_no_copy(pipeline, entry) { result.0.copies.is_empty() }

  choice = copies.choose(pipeline, paths, lengths)
  promises = promises_for(pipeline, paths, lengths, choice.demands)
  entry_plan = EntryPlan {
    entry,
    buffer: entry_buffer(pipeline.pools, pipeline.nodes[entry], promises[start]),
    copies: sized_copies(pipeline, paths, choice, promises),
    warnings: choice.warnings,
  }

  (entry_plan, promises)
}

// What a packet needs at each place, to last until it ends or is copied.
fn promises_for(
  pipeline: Pipeline,
  paths: Paths,
  lengths: [Int],
  demands: Demands,
) -> List<Promise> {
  needed = Room.needed(pipeline, paths, demands.is_copied)
  List.filled_by(paths.size(), place => Promise {
    headroom: needed.head[place],
    tailroom: needed.tail[place],
    max_length: lengths[place],
    alignment: demands.at_place(place),
  })
}

// The smallest buffer that keeps the promise at the entry point, from its fixed offset if it has
// one.
fn entry_buffer(declared: [Pool], entry: Node, promise: Promise) -> Buffer {
  offset = entry.offset else promise.alignment.first_from(promise.headroom)
  extent = promise.max_length + promise.tailroom
  smallest_buffer(declared, entry.pool, offset, extent, promise.alignment.boundary)
}

// Gives each chosen copy the smallest buffer that keeps the promises after its route.
fn sized_copies(
  pipeline: Pipeline,
  paths: Paths,
  choice: Choice,
  promises: [Promise],
) -> Map<Size, RouteCopy> {
  claim every _, route_copy in result { has_its_pool(pipeline.pools, none, route_copy.buffer) }
  claim if choice.demands.has_no_copy() { result.is_empty() }

  made_to_fit = to_fit.copies_among(pipeline, paths, choice.demands)
  var route_copies = Map<Size, RouteCopy>()
  for route, is_copied in choice.demands.is_copied {
    if not is_copied { continue }

    // One buffer serves every turn on which the route is taken.
    var headroom = 0, extent = 0
    for id in paths.links_of_route[route] {
      link = paths.links[id]
      length = promises[link.from].max_length + paths.stage(pipeline, link.from).length_growth()
      headroom = max(headroom, promises[link.to].headroom)
      extent = max(extent, length + promises[link.to].tailroom)
    }

    alignment = choice.demands.of_copy(paths, route)
    offset = alignment.first_from(headroom)
    route_copies[route] = RouteCopy {
      traffic: choice.traffic[route],
      buffer: smallest_buffer(pipeline.pools, none, offset, extent, alignment.boundary),
      is_to_fit: made_to_fit.has(u32(route)),
    }
  }

  route_copies
}

// `extent` is how far the packet's end can get from its starting offset.
fn smallest_buffer(
  declared: [Pool],
  named: Size?,
  offset: Size,
  extent: Size,
  boundary: Boundary,
) -> Buffer {
  claim has_its_pool(declared, named, result) and result.offset == offset

  size = offset + extent
  pool = pools.choose(declared, named, size, boundary)
  if pool is none and not declared.is_empty() {
    panic("the planner made a buffer that fits no pool")
  }

  Buffer { offset, size, boundary, pool }
}
