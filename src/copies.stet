// Decides whether an entry point's packets have to be copied, and if so, what to search for.

part proofs/offsets

import ./alignment { Alignment, Boundary, Position, allows }
import ./demands { Demands }
import ./layout { Warning }
import ./paths { Paths, start, unrolls }
import ./pipeline { Node, Pipeline, Pool }
import ./pools
import ./room { Room }
import ./rules { fits, needs_no_copy, needs_no_copy_without_pools, suits_every_path, suits_in_pool }
import ./search { Found }
import ./traffic { Estimate, estimate }

// Each phase of the search for lighter copies stops after a multiple of this many steps. Steps are
// counted, and not time, so that a description always gets the same plan.
const search_steps = 20_000_000

// The demands don't conflict, and they suit the entry point's pools and its fixed offset.
// `traffic` is for each route, and is only worked out if there are copies.
pub data Choice { demands: Demands, traffic: List<F64> = [], warnings: List<Warning> = [] }

// Chooses no copies at all if that's possible. `lengths` has the longest packet at each place.
pub fn choose(
  pipeline: Pipeline,
  paths: Paths,
  lengths: [Int],
  max_steps: Int = search_steps,
) -> Choice {
  claim every entry: Size {
    if unrolls(paths.nodes, paths.links, pipeline, entry) and needs_no_copy(pipeline, entry) {
      result.demands.has_no_copy()
    }
  }

  proof no_copy_needs_an_offset(pipeline)
  var direct = Demands.with_every_copy(pipeline, paths)
  is_aligned = direct.remove_copies(paths, pipeline.route_ids())
  verdict: Verdict = if is_aligned { judge(pipeline, paths, direct) } else { :no_offset_suits }
  if verdict is :suits { return Choice { demands: direct } }

  Estimate { by_route, is_rough } = estimate(pipeline, paths)
  Found { demands, is_sure } = find_copies(pipeline, paths, lengths, by_route, verdict, max_steps)

  var warnings = List<Warning>()
  if verdict is :other_offset_suits(offset) { warnings.push(:better_offset(offset)) }
  if is_rough { warnings.push(:rough_traffic) }
  if not is_sure { warnings.push(:unfinished_search) }
  Choice { demands, traffic: by_route, warnings }
}

// Whether one buffer, in a pool that the entry point may use, can serve all of its paths.
type Verdict =
  | suits                     // It can, and from the fixed offset if there's one.
  | other_offset_suits(Size)  // It can't from the fixed offset. This is the lowest that would do.
  | no_offset_suits

// `direct` has no copies, so the alignments agree. What's left to judge is the room, the pool and
// the fixed offset.
fn judge(pipeline: Pipeline, paths: Paths, direct: Demands) -> Verdict {
  claim every entry: Size {
    if unrolls(paths.nodes, paths.links, pipeline, entry)
        and admits_all_that_suit(direct, pipeline, paths, entry)
        and needs_no_copy(pipeline, entry) {
      result is :suits
    }
  }

  node = paths.entry(pipeline)
  if pipeline.pools.is_empty() and node.offset is none { return :suits }
  payload = node.max_payload else panic("paths start at an entry point")
  needed = Room.needed(pipeline, paths, direct.is_copied)
  (headroom, extent) = (needed.head[start], payload + needed.tail[start])
  alignment = direct.at_start(paths)
  lowest = alignment.first_from(headroom)
  offset = node.offset else lowest
  proof starts_at_entry(pipeline, paths)
  spec entry = Int(paths.nodes[start])
  prove every pool in pipeline.pools {
    every at: Position {
      if unrolls(paths.nodes, paths.links, pipeline, entry)
          and admits_all_that_suit(direct, pipeline, paths, entry)
          and suits_in_pool(pipeline, entry, pool, at.offset)
          and (node.offset is none or offset == at.offset) {
        fits(pool, offset + extent, alignment.boundary)
          and offset >= headroom
          and allows(alignment, offset)
      }
    }
  } by {
    // This is why the pool is aligned enough.
    suits_at_two_bases(pipeline, entry, pool, at.offset)
    spec next = Position { offset: pool.boundary + at.offset }
    prove allows(alignment, at.offset) and allows(alignment, next.offset)
    boundary_is_at_most_gap(alignment, at.offset, pool.boundary)
  }

  if offset >= headroom
      and alignment.is_met_at(offset)
      and has_pool(pipeline, node, offset + extent, alignment.boundary) {
    :suits
  } else if has_pool(pipeline, node, lowest + extent, alignment.boundary) {
    :other_offset_suits(lowest)
  } else {
    :no_offset_suits
  }
}

// Whether an entry point can have such a buffer. If no pool is declared, it can have any.
fn has_pool(pipeline: Pipeline, entry: Node, size: Int, boundary: Boundary) -> Bool {
  pipeline.pools.is_empty() or pools.choose(pipeline.pools, entry.pool, size, boundary) is not none
}

// The lightest copies that suit the pools and the fixed offset.
fn find_copies(
  pipeline: Pipeline,
  paths: Paths,
  lengths: [Int],
  traffic: [F64],
  verdict: Verdict,
  max_steps: Int,
) -> Found {
  fixed_offset = paths.entry(pipeline).offset

  // A fixed offset keeps the copies that would be chosen without it, if they suit it. That's only
  // worth a search if every offset needs some, since it's already known that having none won't do.
  var usual: Found? = none
  if fixed_offset is not none and verdict is :no_offset_suits {
    unfixed = Demands.within(pipeline, paths, lengths)
    usual = search.lightest(pipeline, paths, traffic, unfixed, max_steps)
  }

  var demands = Demands.within(pipeline, paths, lengths, fixed_offset)
  if usual is some(found) and demands.remove_copies(paths, found.demands.direct_routes(pipeline)) {
    return Found { demands, is_sure: found.is_sure }
  }

  search.lightest(pipeline, paths, traffic, demands, max_steps)
}
