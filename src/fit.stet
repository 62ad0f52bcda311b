// Keeps track of the room that each buffer needs as copies are removed, and of whether it still
// fits a pool.

import ./alignment { Alignment, max_boundary }
import ./paths { Link, Paths, start }
import ./pipeline { Pipeline, Pool }
import ./worklist { Worklist }

// `extent` is how far the packet's end can get from where the packet starts.
pub data Need { headroom: Int, extent: Int }

// As in Demands, there's a slot for each place, and then one for each route's copy. A place has no
// buffer of its own, but its longest packet is in one, so a place that fits no pool is a misfit
// too.
pub type Fit {
  named_pool: Pool?,
  largest_sizes: List<Int>,         // for each power of two, among the pools that are aligned to it
  pub readonly lengths: List<Int>,  // the longest packet at each place
  needs: List<Need>,
  gains: List<Gain>,  // for each link
  due: Worklist,
  // the slots that this attempt changed, and their old values
  changes: List<(Size, Need)> = [],
  pub readonly work_done: Int = 0,
}

// What turns the need after a link into the need before it. `shortfall` is by how much the longest
// packet on the link is shorter than the longest at the place that it leads to.
type Gain { head: i32, shortfall: Int }

type Misfit {}

// `lengths` has the longest packet at each place. No stage may be oversized.
pub fn Fit.with_every_copy(pipeline: Pipeline, paths: Paths, lengths: [Int]) -> Fit {
  var needs = List.filled(paths.size() + pipeline.routes.size, Need { headroom: 0, extent: 0 })
  for place, length in lengths {
    visited = paths.stage(pipeline, place)
    needs[place] = Need { headroom: visited.headroom, extent: length + visited.tailroom }
  }

  gains = paths.links.map(link => {
    visited = paths.stage(pipeline, link.from)
    shortfall = lengths[link.to] - lengths[link.from] - visited.length_growth()
    Gain { head: i32(visited.head_growth), shortfall }
  })

  for id, link in paths.links {
    ahead = needs[link.to]
    edit need = needs[paths.size() + link.route]
    need = need.both(Need { ..ahead, extent: ahead.extent - gains[id].shortfall })
  }

  Fit {
    named_pool: pipeline.nodes[paths.nodes[start]].pool.map(id => pipeline.pools[id]),
    largest_sizes: List.filled_by(max_boundary.trailing_zeros() + 1, power => {
      pipeline.pools.filter(pool => pool.boundary >= 1 << power).map(pool => Int(pool.size)).max()
        else Int.min_value()
    }),
    lengths,
    needs,
    gains,
    due: Worklist.new(paths, :backward),
  }
}

fn Need.both(self, other: Need) -> Need {
  Need { headroom: max(@headroom, other.headroom), extent: max(@extent, other.extent) }
}

// The longest packet on a link.
pub fn Fit.length_on(self, paths: Paths, link_id: u32) -> Int {
  @lengths[paths.links[link_id].to] - @gains[link_id].shortfall
}

// Whether a pool that the slot may use has a buffer for this need.
pub fn Fit.has_pool_for(self, slot: Size, alignment: Alignment, need: Need) -> Bool {
  size = alignment.first_from(need.headroom) + need.extent
  if slot == start and @named_pool is some(pool) {
    size <= pool.size and alignment.boundary <= pool.boundary
  } else {
    size <= @largest_sizes[alignment.boundary.trailing_zeros()]
  }
}

pub fn Fit.allows(self, slot: Size, alignment: Alignment) -> Bool {
  @has_pool_for(slot, alignment, @needs[slot])
}

// Passes room back along these routes, which have just lost their copies. If a slot would then fit
// no pool with its alignment, it changes nothing and returns false.
pub fn Fit.remove_copies(
  edit self,
  paths: Paths,
  routes: [u32],
  is_copied: [Bool],
  alignments: [Alignment],
) -> Bool {
  @changes.clear()
  {
    for route in routes {
      for link in paths.links_of_route[route] { @pass_back(paths, link, is_copied, alignments) }
    }

    while @due.pop() is some(place) {
      for link in paths.backward.out_edges(place) { @pass_back(paths, link, is_copied, alignments) }
    }
  } catch _ {
    while @due.pop() is not none {}
    for (slot, before) in reverse @changes { @needs[slot] = before }
    return false
  }

  true
}

fn Fit.pass_back(
  edit self,
  paths: Paths,
  link_id: u32,
  is_copied: [Bool],
  alignments: [Alignment],
) {
  @work_done += 1
  (link, gain) = (paths.links[link_id], @gains[link_id])
  ahead = @needs[link.to]

  // A header that's added before the link takes headroom, and doesn't move the packet's end.
  (slot, head) = if is_copied[link.route] {
    (paths.size() + link.route, 0)
  } else {
    (Int(link.from), Int(gain.head))
  }

  before = @needs[slot]
  after = before.both(Need {
    headroom: ahead.headroom + head,
    extent: ahead.extent - gain.shortfall - head,
  })

  if after == before { return }
  if not @has_pool_for(slot, alignments[slot], after) { fail Misfit {} }
  @changes.push((slot, before))
  @needs[slot] = after
  if slot < paths.size() { @due.push(link.from) }
}
