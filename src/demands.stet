// Propagates the stages' alignments backward, along the routes that have no copy.

import ./alignment { Alignment, anywhere }
import ./paths { Paths }
import ./pipeline { Pipeline }

// Where a packet may start, at each place and in each copy's buffer. At first every route has a
// copy, which can't conflict. Copies are then removed, for as long as that stays true.
pub type Demands {
  pub readonly is_copied: List<Bool>,  // for each route
  // One for each place, and then one for each route. A copy has a single offset, however many
  // places its route leads to, so the demands of those places have to agree too.
  slots: List<Alignment>,
  head_growth: List<i32>,  // for each place
  // the slots that this attempt changed, and their old values
  changes: List<(Size, Alignment)> = [],
  pub readonly work_done: Int = 0,
}

type Conflict {}

pub fn Demands.with_every_copy(pipeline: Pipeline, paths: Paths) -> Demands {
  var slots = List.filled(paths.size() + pipeline.routes.size, anywhere)
  for place in 0..paths.size() { slots[place] = paths.stage(pipeline, place).alignment }
  for link in paths.links { slots[paths.size() + link.route] = slots[link.to] }

  Demands {
    is_copied: List.filled(pipeline.routes.size, true),
    slots,
    head_growth: List.filled_by(
      paths.size(),
      place => i32(paths.stage(pipeline, place).head_growth),
    ),
  }
}

pub fn Demands.at_place(self, place: Size) -> Alignment { @slots[place] }

pub fn Demands.of_copy(self, paths: Paths, route: Size) -> Alignment {
  require @is_copied[route]

  @slots[paths.size() + route]
}

// Removes the copies on all of these routes. If that would cause a conflict, it changes nothing and
// returns false.
pub fn Demands.remove_copies(edit self, paths: Paths, routes: [u32]) -> Bool {
  require routes.all(route => @is_copied[route])

  @changes.clear()
  for route in routes { @is_copied[route] = false }
  @propagate(paths, routes) catch _ {
    for (slot, before) in reverse @changes { @slots[slot] = before }
    for route in routes { @is_copied[route] = true }
    return false
  }

  true
}

// A slot changes only when its boundary grows, so this ends even in a loop. It goes breadth first,
// so that it meets a nearby conflict before it has spread far.
fn Demands.propagate(edit self, paths: Paths, routes: [u32]) {
  for route in routes {
    for link in paths.links_of_route[route] { @pass_back(paths, link) }
  }

  var next = 0
  while next < @changes.size {
    slot = @changes[next].0
    next += 1
    if slot >= paths.size() { continue }
    for link in paths.backward.out_edges(slot) { @pass_back(paths, link) }
  }
}

fn Demands.pass_back(edit self, paths: Paths, link_id: u32) {
  @work_done += 1
  link = paths.links[link_id]
  ahead = @slots[link.to]
  if @is_copied[link.route] {
    @tighten(paths.size() + link.route, ahead)
  } else {
    @tighten(link.from, ahead.before(@head_growth[link.from]))
  }
}

fn Demands.tighten(edit self, slot: Size, demand: Alignment) {
  before = @slots[slot]
  after = before.both(demand) else fail Conflict {}
  if after != before {
    @changes.push((slot, before))
    @slots[slot] = after
  }
}
