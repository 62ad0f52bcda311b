// Propagates the stages' alignments backward, along the routes that have no copy. Where there
// are pools, a buffer that fits none of them is a conflict too, and so is a path that a fixed
// offset doesn't suit.

part proofs/arrivals

import ./alignment { Alignment, Position, allows, anywhere }
import ./fit { Fit }
import ./paths { Link, Paths, reaches, start, unrolls }
import ./pipeline { Pipeline }
import ./rules { Journey, gained_along, steps_of, suits_every_path }
import ./slots
import ./stage { ByteCount, head_growth, is_aligned_in }

// Where a packet may start, at each place and in each copy's buffer. At first every route has a
// copy, which can't conflict. Copies are then removed, for as long as that stays true.
pub type Demands {
  pub readonly is_copied: List<Bool>,  // for each route
  // A copy has a single offset, however many places its route leads to, so the demands of those
  // places have to agree too.
  by_slot: List<Alignment>,
  head_growth: List<i32>,         // for each place
  pub readonly fit: Fit? = none,  // none if buffers may have any size, alignment and offset
  // the slots that this attempt changed, and their old values
  changes: List<(Size, Alignment)> = [],
  work_done: Int = 0,
}

type Conflict {}

pub fn Demands.with_every_copy(pipeline: Pipeline, paths: Paths) -> Demands {
  claim result.is_copied.size == pipeline.routes.size and result.fit is none
  claim every entry: Size {
    every first: Position {
      if unrolls(paths.nodes, paths.links, pipeline, entry)
          and suits_every_path(pipeline, entry, first.offset) {
        result.admits(paths, first.offset)
      }
    }
  } by {
    stages_admit(pipeline, paths, result.by_slot, result.head_growth, entry, first.offset)
  }

  var by_slot = List.filled(slots.count(paths), anywhere)
  for place in 0..paths.size() { by_slot[place] = paths.stage(pipeline, place).alignment }
  for link in paths.links { by_slot[slots.of_copy(paths, link.route)] = by_slot[link.to] }

  Demands {
    is_copied: List.filled(pipeline.routes.size, true),
    by_slot,
    head_growth: List.filled_by(
      paths.size(),
      place => i32(paths.stage(pipeline, place).head_growth),
    ),
  }
}

// The same, but every buffer has to go on fitting a pool, if any is declared, and the entry point's
// own has to suit `fixed_offset`, if that's given.
pub fn Demands.within(
  pipeline: Pipeline,
  paths: Paths,
  lengths: [Int],
  fixed_offset: ByteCount? = none,
) -> Demands {
  var demands = Demands.with_every_copy(pipeline, paths)
  if not pipeline.pools.is_empty() or fixed_offset is not none {
    demands.fit = Fit.with_every_copy(pipeline, paths, lengths, fixed_offset)
  }

  demands
}

// Whether the demands let a packet that starts at this offset go everywhere without being copied.
pub spec fn Demands.admits(self, paths: Paths, first: Int) -> Bool {
  admit(@by_slot, @head_growth, paths, first)
}

pub spec fn Demands.has_no_copy(self) -> Bool {
  every is_copied in @is_copied { not is_copied }
}

pub fn Demands.steps_taken(self) -> Int { @work_done + (@fit?.work_done else 0) }

// The routes that have no copy.
pub fn Demands.direct_routes(self, pipeline: Pipeline) -> List<u32> {
  pipeline.route_ids().filter(route => not @is_copied[route])
}

pub fn Demands.at_place(self, place: Size) -> Alignment { @by_slot[place] }

pub fn Demands.at_start(self, paths: Paths) -> Alignment {
  claim every first: Position {
    if paths.nodes.size > 0 and @admits(paths, first.offset) { allows(result, first.offset) }
  } by {
    spec at = Arrival { hops: 0, offset: first.offset }
    prove arrives(@head_growth, paths.links, first.offset, at.hops, start, at.offset)
  }

  @by_slot[start]
}

pub fn Demands.of_copy(self, paths: Paths, route: Size) -> Alignment {
  require @is_copied[route]

  @by_slot[slots.of_copy(paths, route)]
}

// Removes the copies on all of these routes. If that would cause a conflict, it changes nothing and
// returns false.
pub fn Demands.remove_copies(edit self, paths: Paths, routes: [u32]) -> Bool {
  require routes.all(route => @is_copied[route])

  // With no pools and no fixed offset to keep to, removing every copy works whenever some offset
  // could do without them.
  claim every first: Position {
    if old @fit is none
        and (old self).admits(paths, first.offset)
        and lists_all(routes, old @is_copied.size) {
      result and @has_no_copy() and @admits(paths, first.offset)
    }
  }

  @changes.clear()
  for route in routes { @is_copied[route] = false }

  {
    @propagate(paths, routes)
    @refit(paths, routes)
  } catch _ {
    @restore_copies(routes)
    if edit @fit is some(fit) { fit.lower_ceilings(paths, @is_copied, @by_slot) }
    return false
  }

  true
}

// What the demand at the start would be without the copy on this route, or none if there would be a
// conflict. The copy stays either way.
pub fn Demands.at_start_without(edit self, paths: Paths, route: u32) -> Alignment? {
  require @fit is none

  if not @remove_copies(paths, [route]) { return none }
  alignment = @by_slot[start]
  @restore_copies([route])
  alignment
}

fn Demands.restore_copies(edit self, routes: [u32]) {
  for (slot, before) in reverse @changes { @by_slot[slot] = before }
  for route in routes { @is_copied[route] = true }
}

pub spec fn lists_all(routes: [u32], count: Int) -> Bool {
  routes.size == count and every index, route in routes { route == index }
}

// A slot changes only when its boundary grows, so this ends even in a loop. It goes breadth first,
// so that it meets a nearby conflict before it has spread far.
fn Demands.propagate(edit self, paths: Paths, routes: [u32]) {
  claim @is_copied == old @is_copied
  claim every first: Position {
    if (old self).admits(paths, first.offset) and (old self).has_no_copy() {
      succeeds and @admits(paths, first.offset)
    }
  }

  for route in routes {
    invariant @is_copied == old @is_copied and keeps_admitting(old self, self, paths)

    for link in paths.links_of_route[route] { @pass_back(paths, link) }
  }

  var next = 0
  while next < @changes.size {
    invariant @is_copied == old @is_copied and keeps_admitting(old self, self, paths)

    slot = @changes[next].0
    next += 1
    if not slots.is_place(paths, slot) { continue }
    for link in paths.backward.out_edges(slot) { @pass_back(paths, link) }
  }
}

// A stricter alignment can make a buffer too large, even where the room stays the same.
fn Demands.refit(edit self, paths: Paths, routes: [u32]) {
  edit fit = @fit else return
  if not @changes.all(((slot, _)) => fit.allows(slot, @by_slot[slot])) { fail Conflict {} }
  if not fit.remove_copies(paths, routes, @is_copied, @by_slot) { fail Conflict {} }
}

fn Demands.pass_back(edit self, paths: Paths, link_id: u32) {
  claim @is_copied == old @is_copied
  claim every first: Position {
    if (old self).admits(paths, first.offset) and (old self).has_no_copy() {
      succeeds and @admits(paths, first.offset)
    }
  }

  @work_done += 1
  link = paths.links[link_id]
  ahead = @by_slot[link.to]
  if @is_copied[link.route] {
    @tighten(slots.of_copy(paths, link.route), ahead)
  } else {
    demand = ahead.before(@head_growth[link.from])
    prove every first: Position {
      if @admits(paths, first.offset) {
        allows_arrivals(demand, @head_growth, paths, first.offset, link.from)
      }
    } by {
      demand_is_real(@by_slot, @head_growth, paths, first.offset, link, demand)
    }

    @tighten(link.from, demand)
  }
}

fn Demands.tighten(edit self, slot: Size, demand: Alignment) {
  before = @by_slot[slot]
  after = before.both(demand) else fail Conflict {}
  if after != before {
    @changes.push((slot, before))
    @by_slot[slot] = after
  }
}
