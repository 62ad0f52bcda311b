// Chooses the routes on which an entry point's packets are copied.

part proofs/offsets

import ./alignment { Alignment, Position, allows }
import ./demands { Demands }
import ./layout { Warning }
import ./paths { Paths, start, unrolls }
import ./pipeline { Pipeline, Pool }
import ./pools
import ./room { Room }
import ./rules { fits, needs_no_copy, one_offset_suits, suits_every_path, suits_in_pool }
import ./search { Found }
import ./stage { ByteCount }
import ./traffic { Estimate, estimate }

// Each phase of the search for lighter copies stops after a multiple of this many steps. Steps are
// counted, and not time, so that a description always gets the same plan.
const search_steps = 20_000_000

// The demands don't conflict, and they suit the entry point's pools and its fixed offset.
// `traffic` is for each route, and is only worked out if there are copies.
pub data Choice { demands: Demands, traffic: List<F64> = [], warnings: List<Warning> = [] }

// Chooses no copies at all if that's possible. `lengths` has the longest packet at each place.
pub fn choose(
  pipeline: Pipeline,
  paths: Paths,
  lengths: [Int],
  max_steps: Int = search_steps,
) -> Choice {
  claim every entry: Size {
    if unrolls(paths.nodes, paths.links, pipeline, entry) and needs_no_copy(pipeline, entry) {
      result.demands.has_no_copy()
    }
  }

  routes = pipeline.route_ids()
  fixed_offset = paths.entry(pipeline).offset
  proof starts_at_entry(pipeline, paths)
  proof no_copy_needs_an_offset(pipeline, paths.nodes[start])
  var direct = Demands.with_every_copy(pipeline, paths), better_offset: Size? = none
  if direct.remove_copies(paths, routes) {
    if entry_fits(pipeline, paths, direct, fixed_offset) { return Choice { demands: direct } }
    if fixed_offset is not none and entry_fits(pipeline, paths, direct, fixed: none) {
      headroom = Room.needed(pipeline, paths, direct.is_copied).head[start]
      better_offset = direct.at_start(paths).first_from(headroom)
    }
  }

  Estimate { by_route, is_rough } = estimate(pipeline, paths)
  Found { demands, is_sure } = if better_offset is none {
    usual_if_suitable(pipeline, paths, lengths, by_route, max_steps)
  } else {
    fixed = Demands.within(pipeline, paths, lengths, fixed_offset)
    search.lightest(pipeline, paths, by_route, fixed, max_steps)
  }

  var warnings = List<Warning>()
  if better_offset is some(offset) { warnings.push(:better_offset(offset)) }
  if is_rough { warnings.push(:rough_traffic) }
  if not is_sure { warnings.push(:unfinished_search) }
  Choice { demands, traffic: by_route, warnings }
}

// A fixed offset changes nothing if it suits the copies that would be chosen without it.
fn usual_if_suitable(
  pipeline: Pipeline,
  paths: Paths,
  lengths: [Int],
  traffic: [F64],
  max_steps: Int,
) -> Found {
  unfixed = Demands.within(pipeline, paths, lengths)
  usual = search.lightest(pipeline, paths, traffic, unfixed, max_steps)
  offset = paths.entry(pipeline).offset else return usual
  var fixed = Demands.within(pipeline, paths, lengths, offset)
  if fixed.remove_copies(paths, usual.demands.direct_routes(pipeline)) {
    return Found { demands: fixed, is_sure: usual.is_sure }
  }

  search.lightest(pipeline, paths, traffic, fixed, max_steps)
}

// Whether the entry point's own buffer fits a pool that it may use, if any is declared, and meets
// the demands from the `fixed` offset, if there's one.
fn entry_fits(pipeline: Pipeline, paths: Paths, demands: Demands, fixed: ByteCount?) -> Bool {
  claim every entry: Size {
    if unrolls(paths.nodes, paths.links, pipeline, entry)
        and admits_all_that_suit(demands, pipeline, paths, entry)
        and needs_no_copy(pipeline, entry)
        and pipeline.nodes.get(entry) is some(node)
        and node.offset == fixed {
      result
    }
  }

  if pipeline.pools.is_empty() and fixed is none { return true }
  node = paths.entry(pipeline)
  payload = node.max_payload else panic("paths start at an entry point")
  needed = Room.needed(pipeline, paths, demands.is_copied)
  alignment = demands.at_start(paths)
  offset = fixed else alignment.first_from(needed.head[start])
  size = offset + payload + needed.tail[start]
  proof starts_at_entry(pipeline, paths)
  spec entry = Int(paths.nodes[start])
  prove every pool in pipeline.pools {
    every at: Position {
      if unrolls(paths.nodes, paths.links, pipeline, entry)
          and admits_all_that_suit(demands, pipeline, paths, entry)
          and suits_in_pool(pipeline, entry, pool, at.offset)
          and (fixed is none or offset == at.offset) {
        fits(pool, size, alignment.boundary)
          and offset >= needed.head[start]
          and allows(alignment, offset)
      }
    }
  } by {
    // This is why the pool is aligned enough.
    suits_at_two_bases(pipeline, entry, pool, at.offset)
    spec next = Position { offset: pool.boundary + at.offset }
    prove allows(alignment, at.offset) and allows(alignment, next.offset)
    boundary_is_at_most_gap(alignment, at.offset, pool.boundary)
  }

  if offset < needed.head[start] or not alignment.is_met_at(offset) { return false }
  pipeline.pools.is_empty()
    or pools.choose(pipeline.pools, node.pool, size, alignment.boundary) is not none
}
