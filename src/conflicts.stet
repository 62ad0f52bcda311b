// Finds the routes that take part in a conflict. A plan that has the given copies has to have a
// copy on one of those routes too.

import ./alignment { Alignment }
import ./paths { Paths }
import ./pipeline { Pipeline }

// The strictest demand on each place, and the link that it came by, unless it's the stage's own.
type Trail { demands: List<Alignment>, came_by: List<u32?> }

// Returns the routes of one conflict, or none if there's no conflict. A route that's neither
// `is_direct` nor among the `copies` is left out of the graph.
pub fn find(
  pipeline: Pipeline,
  paths: Paths,
  copies: [u32],
  is_direct: fn(u32) -> Bool,
) -> List<u32>? {
  var trail = Trail {
    demands: List.filled_by(paths.size(), place => paths.stage(pipeline, place).alignment),
    came_by: List.filled_by(paths.size(), _ => none),
  }

  var due = Deque<u32>()
  for place, demand in trail.demands {
    if demand.boundary > 1 { due.push_back(u32(place)) }
  }

  while due.pop_front() is some(place) {
    for id in paths.backward.out_edges(place) {
      link = paths.links[id]
      if not is_direct(link.route) { continue }
      demand = trail.demands[place].before(i32(paths.stage(pipeline, link.from).head_growth))
      merged = trail.demands[link.from].both(demand)
        else return trail.routes_behind(paths, [link.from, place]) + [link.route]
      if merged != trail.demands[link.from] {
        trail.demands[link.from] = merged
        trail.came_by[link.from] = id
        due.push_back(link.from)
      }
    }
  }

  for route in copies {
    if trail.conflict_after_copy(paths, route) is some(routes) { return routes }
  }

  none
}

// A copy has one offset for all of the places that its route leads to.
fn Trail.conflict_after_copy(self, paths: Paths, route: u32) -> List<u32>? {
  places = paths.links_of_route[route].map(id => paths.links[id].to)
  strictest = try places.max_by(place => @demands[place].boundary)
  other = try places.first_where(place => not @demands[strictest].implies(@demands[place]))
  @routes_behind(paths, [strictest, other])
}

// The routes from these places to the stages that their demands come from.
fn Trail.routes_behind(self, paths: Paths, places: [u32]) -> List<u32> {
  var routes = List<u32>()
  for first in places {
    var place = first
    while @came_by[place] is some(id) {
      routes.push(paths.links[id].route)
      place = paths.links[id].to
    }
  }

  routes
}
