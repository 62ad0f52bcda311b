// Chooses a buffer's pool, and refuses the descriptions that no copies could fit into their pools.

import ./alignment { Boundary }
import ./paths { Paths }
import ./pipeline { Mistake, Pipeline, Pool }
import ./rules { fits, is_best_pool, may_use }

// The pool for a buffer, or none if it fits none that it may use. `named` is the pool that an entry
// point names for its own buffer.
pub fn choose(pools: [Pool], named: Size?, size: Int, boundary: Boundary) -> Size? {
  claim if result is some(id) { is_best_pool(pools, named, size, boundary, id) }
  claim every id, pool in pools {
    if may_use(named, id) and fits(pool, size, boundary) { result is not none }
  }

  var chosen: Size? = none
  for id, pool in pools {
    invariant if chosen is some(best) { is_best_pool(pools[..id], named, size, boundary, best) }
    invariant every done in 0..id {
      if may_use(named, done) and fits(pools[done], size, boundary) { chosen is not none }
    }

    if named is some(only) and id != only { continue }
    if size > pool.size or boundary > pool.boundary { continue }
    if chosen is some(best) and pools[best].size <= pool.size { continue }
    chosen = id
  }

  chosen
}

pub fn oversized_payload(pipeline: Pipeline) -> Mistake? {
  if pipeline.pools.is_empty() { return none }
  for node in pipeline.nodes {
    payload = node.max_payload else continue
    if choose(pipeline.pools, node.pool, (node.offset else 0) + payload, 1) is not none { continue }
    extra = if node.offset is some(offset) { " plus its offset of {offset}" } else { "" }
    pool = if node.pool is some(id) { "its pool, {pipeline.pools[id].name}" } else { "every pool" }
    message = "the payload of {node.name}{extra} is larger than {pool}"
    return Mistake { line: node.line, message }
  }

  none
}

// Finds a stage that fits no pool even in a buffer of its own. If there's none, a copy on every
// route would fit. `lengths` has the longest packet at each place.
pub fn oversized_stage(pipeline: Pipeline, paths: Paths, lengths: [Int]) -> Mistake? {
  if pipeline.pools.is_empty() { return none }
  var sizes = Map<u32, Int>()
  for place, id in paths.nodes {
    visited = pipeline.nodes[id].stage
    size = visited.alignment.first_from(visited.headroom) + lengths[place] + visited.tailroom
    edit largest = sizes.get_or_insert(id, size)
    largest = max(largest, size)
  }

  for id, size in sizes {
    node = pipeline.nodes[id]
    boundary = node.stage.alignment.boundary
    if choose(pipeline.pools, none, size, boundary) is not none { continue }
    entry = paths.entry(pipeline).name
    need = "a size of {size} and a base alignment of {boundary}"
    message = "{node.name} fits no pool, since packets from {entry} need {need} there"
    return Mistake { line: node.line, message }
  }

  none
}
