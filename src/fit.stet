// Keeps track of the room that each buffer needs as copies are removed, and of whether it still
// fits a pool and, for the entry point's own, a fixed offset.

import ./alignment { Alignment, Boundary, max_boundary }
import ./paths { Link, Paths, start }
import ./pipeline { Pipeline, Pool }
import ./slots
import ./stage { ByteCount }
import ./walks
import ./worklist { Worklist }

// `extent` is how far the packet's end can get from where the packet starts.
pub data Need { headroom: Int, extent: Int }

// If a place needed more than one of these, then it or a place before it would be a misfit. `total`
// is for the headroom and the extent together. Removing copies only lowers the true ceilings, so
// old ones are still safe to use.
type Ceiling { headroom: Int, extent: Int, total: Int }

// New ceilings take a few passes over the links, so they wait until misfits have wasted this many.
const passes_between_ceilings = 8

// A place has no buffer of its own, but its longest packet is in one, so a place that fits no pool
// is a misfit too.
pub type Fit {
  named_pool: Pool?,
  fixed_offset: ByteCount?,
  largest_sizes: List<Int>,         // for each power of two, among the pools that are aligned to it
  pub readonly lengths: List<Int>,  // the longest packet at each place
  growth: List<(i32, i32)>,         // for each place, at the packet's head and its tail
  needs: List<Need>,                // for each slot
  due: Worklist,
  // the slots that this attempt changed, and their old values
  changes: List<(Size, Need)> = [],
  // These only save time. They show a misfit without following it back along a long path.
  ceilings: List<Ceiling> = [],
  work_wasted: Int = 0,
  pub readonly work_done: Int = 0,
}

type Misfit {}

// `lengths` has the longest packet at each place. No payload or stage may be oversized.
pub fn Fit.with_every_copy(
  pipeline: Pipeline,
  paths: Paths,
  lengths: [Int],
  fixed_offset: ByteCount? = none,
) -> Fit {
  pools = pipeline.pools
  var fit = Fit {
    named_pool: paths.entry(pipeline).pool.map(id => pools[id]),
    fixed_offset,
    largest_sizes: List.filled_by(max_boundary.trailing_zeros() + 1, power => {
      if pools.is_empty() { return Int(Size.largest()) }
      pools.filter(pool => pool.boundary >= 1 << power).map(pool => Int(pool.size)).max()
        else Int.min_value()
    }),
    lengths,
    growth: [],
    needs: List.filled(slots.count(paths), Need { headroom: 0, extent: 0 }),
    due: Worklist.new(paths, :backward),
  }

  for place, length in lengths {
    visited = paths.stage(pipeline, place)
    fit.growth.push((i32(visited.head_growth), i32(visited.tail_growth)))
    fit.needs[place] = Need { headroom: visited.headroom, extent: length + visited.tailroom }
  }

  for link in paths.links {
    slot = slots.of_copy(paths, link.route)
    fit.needs[slot] = fit.needs[slot].both(fit.need_on(link))
  }

  fit
}

fn Need.both(self, other: Need) -> Need {
  Need { headroom: max(@headroom, other.headroom), extent: max(@extent, other.extent) }
}

fn Ceiling.allows(self, need: Need) -> Bool {
  need.headroom <= @headroom and need.extent <= @extent and need.headroom + need.extent <= @total
}

// The longest packet on a link.
pub fn Fit.length_on(self, link: Link) -> Int {
  (head, tail) = @growth[link.from]
  @lengths[link.from] + head + tail
}

// A longer packet may come to the same place by another link.
fn Fit.shortfall(self, link: Link) -> Int { @lengths[link.to] - @length_on(link) }

fn Fit.need_on(self, link: Link) -> Need {
  ahead = @needs[link.to]
  Need { ..ahead, extent: ahead.extent - @shortfall(link) }
}

// The largest buffer with this base alignment, in the pools that the slot may use.
fn Fit.largest_size(self, slot: Size, boundary: Boundary) -> Int {
  if slot == start and @named_pool is some(pool) {
    if boundary <= pool.boundary { pool.size } else { Int.min_value() }
  } else {
    @largest_sizes[boundary.trailing_zeros()]
  }
}

pub fn Fit.has_buffer_for(self, slot: Size, alignment: Alignment, need: Need) -> Bool {
  largest = @largest_size(slot, alignment.boundary)
  if slot == start and @fixed_offset is some(offset) {
    need.headroom <= offset and alignment.is_met_at(offset) and offset + need.extent <= largest
  } else {
    alignment.first_from(need.headroom) + need.extent <= largest
  }
}

pub fn Fit.allows(self, slot: Size, alignment: Alignment) -> Bool {
  @has_buffer_for(slot, alignment, @needs[slot])
}

// Passes room back along these routes, which have just lost their copies. If a slot would then have
// no buffer with its alignment, it changes nothing and returns false.
pub fn Fit.remove_copies(
  edit self,
  paths: Paths,
  routes: [u32],
  is_copied: [Bool],
  alignments: [Alignment],
) -> Bool {
  work_before = @work_done
  @changes.clear()
  {
    for route in routes {
      for link in paths.links_of_route[route] { @pass_back(paths, link, is_copied, alignments) }
    }

    while @due.pop() is some(place) {
      for link in paths.backward.out_edges(place) { @pass_back(paths, link, is_copied, alignments) }
    }
  } catch _ {
    while @due.pop() is not none {}
    for (slot, before) in reverse @changes { @needs[slot] = before }
    @work_wasted += @work_done - work_before
    return false
  }

  true
}

fn Fit.pass_back(
  edit self,
  paths: Paths,
  link_id: u32,
  is_copied: [Bool],
  alignments: [Alignment],
) {
  @work_done += 1
  link = paths.links[link_id]
  ahead = @need_on(link)

  // A header that's added before the link takes headroom, and doesn't move the packet's end.
  (slot, head) = if is_copied[link.route] {
    (slots.of_copy(paths, link.route), 0)
  } else {
    (Int(link.from), Int(@growth[link.from].0))
  }

  before = @needs[slot]
  after = before.both(Need { headroom: ahead.headroom + head, extent: ahead.extent - head })
  if after == before { return }
  if not @has_buffer_for(slot, alignments[slot], after) { fail Misfit {} }
  if @ceilings.get(slot) is some(ceiling) and not ceiling.allows(after) { fail Misfit {} }
  @changes.push((slot, before))
  @needs[slot] = after
  if slots.is_place(paths, slot) { @due.push(link.from) }
}

// Works the ceilings out again, if that's likely to save time. Every slot has to fit.
pub fn Fit.lower_ceilings(edit self, paths: Paths, is_copied: [Bool], alignments: [Alignment]) {
  if @work_wasted <= passes_between_ceilings * paths.links.size { return }
  @work_wasted = 0
  @work_done += 3 * paths.links.size

  own = List.filled_by(paths.size(), place => {
    (need, alignment) = (@needs[place], alignments[place])
    total = @largest_size(place, alignment.boundary)
    if place == start and @fixed_offset is some(offset) {
      return Ceiling { headroom: offset, extent: total - offset, total }
    }

    free = total - need.extent
    Ceiling {
      headroom: free - (free - alignment.remainder).floor_mod(alignment.boundary),
      extent: total - alignment.first_from(need.headroom),
      total,
    }
  })

  headrooms =
    lowest(paths, is_copied, own.map(each => each.headroom), link => -Int(@growth[link.from].0))
  extents = lowest(
    paths,
    is_copied,
    own.map(each => each.extent),
    link => @shortfall(link) + @growth[link.from].0,
  )
  totals = lowest(paths, is_copied, own.map(each => each.total), link => @shortfall(link))
  @ceilings = List.filled_by(paths.size(), place => {
    Ceiling { headroom: headrooms[place], extent: extents[place], total: totals[place] }
  })
}

// For each place, the least of its own value and those that reach it by routes with no copy.
fn lowest(paths: Paths, is_copied: [Bool], own: [Int], gain_on: fn(Link) -> Int) -> List<Int> {
  var negated = own.map(value => -value)
  walks.raise(edit negated, paths, :forward, (link, value) => {
    if is_copied[link.route] { none } else { value - gain_on(link) }
  })

  negated.map(value => -value)
}
