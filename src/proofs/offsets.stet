// Why an offset that suits every path is found, in a pool or as the entry point fixed it.

part of copies

spec fn admits_all_that_suit(
  demands: Demands,
  pipeline: Pipeline,
  paths: Paths,
  entry: Int,
) -> Bool {
  every first: Position {
    if suits_every_path(pipeline, entry, first.offset) { demands.admits(paths, first.offset) }
  }
}

proof fn starts_at_entry(pipeline: Pipeline, paths: Paths) {
  claim every entry: Size {
    if unrolls(paths.nodes, paths.links, pipeline, entry) {
      paths.nodes.get(start) is some(node) and node == entry
    }
  }
}

proof fn no_copy_needs_an_offset(pipeline: Pipeline) {
  claim every entry: Size {
    if needs_no_copy(pipeline, entry) { needs_no_copy_without_pools(pipeline, entry) }
  }
}

// A pool's buffer may be at 0, or one boundary farther on.
proof fn suits_at_two_bases(pipeline: Pipeline, entry: Int, pool: Pool, offset: Int) {
  require suits_in_pool(pipeline, entry, pool, offset)
  claim suits_every_path(pipeline, entry, offset)
  claim suits_every_path(pipeline, entry, pool.boundary + offset)
}

// So an alignment that allows both is no stricter than the pool's.
proof fn boundary_is_at_most_gap(alignment: Alignment, offset: Int, gap: Int) {
  require gap > 0, allows(alignment, offset), allows(alignment, gap + offset)
  claim alignment.boundary <= gap
}
