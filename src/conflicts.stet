// Finds the routes that take part in a conflict. A plan that has the given copies has to have a
// copy on one of those routes too.

import ./alignment { Alignment }
import ./fit { Fit, Need }
import ./paths { Paths }
import ./pipeline { Pipeline }
import ./room { Room }
import ./slots
import ./stage { End }

// The strictest demand on each place, and the link that it came by, unless it's the stage's own.
type Trail { demands: List<Alignment>, came_by: List<u32?> }

// Returns the routes of one conflict, or none if there's no conflict. A route that's neither
// `is_direct` nor among the `copies` is left out of the graph. With a `fit`, a buffer that fits no
// pool or doesn't suit its fixed offset is a conflict too.
pub fn find(
  pipeline: Pipeline,
  paths: Paths,
  copies: [u32],
  is_direct: fn(u32) -> Bool,
  fit: Fit? = none,
) -> List<u32>? {
  var trail = Trail {
    demands: List.filled_by(paths.size(), place => paths.stage(pipeline, place).alignment),
    came_by: List.filled_by(paths.size(), _ => none),
  }

  var due = Deque<u32>()
  for place, demand in trail.demands {
    if demand.boundary > 1 { due.push_back(u32(place)) }
  }

  while due.pop_front() is some(place) {
    for id in paths.backward.out_edges(place) {
      link = paths.links[id]
      if not is_direct(link.route) { continue }
      demand = trail.demands[place].before(i32(paths.stage(pipeline, link.from).head_growth))
      merged = trail.demands[link.from].both(demand)
        else return trail.routes_behind(paths, [link.from, place]) + [link.route]
      if merged != trail.demands[link.from] {
        trail.demands[link.from] = merged
        trail.came_by[link.from] = id
        due.push_back(link.from)
      }
    }
  }

  for route in copies {
    if trail.conflict_after_copy(paths, route) is some(routes) { return routes }
  }

  limits = try fit
  is_cut = List.filled_by(pipeline.routes.size, route => not is_direct(u32(route)))
  room = Room.needed(pipeline, paths, is_cut)
  Misfits { pipeline, paths, fit: limits, trail, is_cut, room }.find(copies)
}

// A copy has one offset for all of the places that its route leads to.
fn Trail.conflict_after_copy(self, paths: Paths, route: u32) -> List<u32>? {
  places = paths.links_of_route[route].map(id => paths.links[id].to)
  strictest = try places.max_by(place => @demands[place].boundary)
  other = try places.first_where(place => not @demands[strictest].implies(@demands[place]))
  @routes_behind(paths, [strictest, other])
}

// The routes from these places to the stages that their demands come from.
fn Trail.routes_behind(self, paths: Paths, places: [u32]) -> List<u32> {
  var routes = List<u32>()
  for first in places {
    var place = first
    while @came_by[place] is some(id) {
      routes.push(paths.links[id].route)
      place = paths.links[id].to
    }
  }

  routes
}

// Looks for a buffer that `fit` doesn't allow, where the alignments agree. A route that `is_cut`
// passes no room back.
type Misfits {
  pipeline: read Pipeline,
  paths: read Paths,
  fit: read Fit,
  trail: Trail,
  is_cut: List<Bool>,
  room: Room,
}

// The longest packet that one buffer brings to a place.
type Arrival { place: u32, length: Int }

// The places that are reached last go first, since their misfits have the fewest routes.
fn Misfits.find(self, copies: [u32]) -> List<u32>? {
  for loop_id in 0..@paths.loops.count {
    for place in @paths.loops.members(loop_id) {
      arrival = Arrival { place, length: @fit.lengths[place] }
      if @in_slot(place, [arrival]) is some(routes) { return routes }
    }
  }

  for route in copies {
    arrivals = @paths.links_of_route[route].map(id => {
      Arrival { place: @paths.links[id].to, length: @fit.length_on(@paths.links[id]) }
    })

    if @in_slot(slots.of_copy(@paths, route), arrivals) is some(routes) { return routes }
  }

  none
}

// A buffer's alignment, headroom and tailroom may each come from a different path. Each is followed
// only as far as it takes to cause the misfit, since a copy beyond that wouldn't help.
fn Misfits.in_slot(self, slot: Size, arrivals: [Arrival]) -> List<u32>? {
  strictest = (try arrivals.max_by(each => @trail.demands[each.place].boundary)).place
  deepest = (try arrivals.max_by(each => @room.head[each.place])).place
  longest = try arrivals.max_by(each => each.length + @room.tail[each.place])
  need = Need { headroom: @room.head[deepest], extent: longest.length + @room.tail[longest.place] }
  if @fit.has_buffer_for(slot, @trail.demands[strictest], need) { return none }

  own_alignment = @paths.stage(@pipeline, strictest).alignment
  (aligned_routes, alignment) = if @fit.has_buffer_for(slot, own_alignment, need) {
    (@trail.routes_behind(@paths, [strictest]), @trail.demands[strictest])
  } else {
    (List<u32>(), own_alignment)
  }

  (head_routes, headroom) = @nearest_excess(deepest, :header, bytes => {
    bytes >= 0 and not @fit.has_buffer_for(slot, alignment, Need { ..need, headroom: bytes })
  })

  (tail_routes, _) = @nearest_excess(longest.place, :trailer, bytes => {
    not @fit.has_buffer_for(slot, alignment, Need { headroom, extent: longest.length + bytes })
  })

  aligned_routes + head_routes + tail_routes
}

// Follows the paths that need all of a place's room at one end, to the nearest stage for which the
// room is already too much. Returns the routes to that stage, and the room that they need.
fn Misfits.nearest_excess(
  self,
  first: u32,
  end: End,
  is_too_much: fn(Int) -> Bool,
) -> (List<u32>, Int) {
  room = if end == :header { @room.head } else { @room.tail }
  var due = Deque<u32>(), came_by = Map<u32, u32>()
  due.push_back(first)
  loop {
    place = due.pop_front() else panic("the stage that needs the most room is reached")
    visited = @paths.stage(@pipeline, place)
    bytes = room[first] - room[place] + visited.room_at(end)
    if is_too_much(bytes) { return (routes_to(@paths, came_by, place), bytes) }

    for id in @paths.forward.out_edges(place) {
      link = @paths.links[id]
      if @is_cut[link.route] or link.to == first or came_by.has(link.to) { continue }
      if room[link.to] + visited.growth_at(end) == room[place] {
        came_by[link.to] = id
        due.push_back(link.to)
      }
    }
  }
}

fn routes_to(paths: Paths, came_by: Map<u32, u32>, last: u32) -> List<u32> {
  var routes = List<u32>(), place = last
  while came_by.get(place) is some(id) {
    routes.push(paths.links[id].route)
    place = paths.links[id].from
  }

  routes
}
