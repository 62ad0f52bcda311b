// Chooses the offset and the buffer for each entry point, and for each copy that it needs.

import ./alignment { Alignment }
import ./copies
import ./layout { Buffer, EntryPlan, RouteCopy }
import ./loops
import ./paths { Paths, Unroller, start }
import ./pipeline { Pipeline }
import ./room { Room }
import ./safety { Promise }
import ./traffic

// Each entry point is planned alone, so one's conflict never costs another a copy.
pub fn plan_all(pipeline: Pipeline) -> List<EntryPlan> {
  loops.check_bounded(pipeline)
  unroller = Unroller.new(pipeline)
  pipeline.entries().map(entry => {
    payload = pipeline.nodes[entry].max_payload else panic("an entry point has a payload")
    checked_plan(pipeline, unroller.paths_from(pipeline, entry), payload)
  })
}

fn checked_plan(pipeline: Pipeline, paths: Paths, payload: Size) -> EntryPlan {
  claim if succeeds { safety.is_safe(pipeline, paths, result, payload) }

  (entry_plan, promises) = propose(pipeline, paths, payload)
  if not safety.check(pipeline, paths, entry_plan, payload, promises) {
    panic("the planner made a plan that isn't safe")
  }

  entry_plan
}

fn propose(pipeline: Pipeline, paths: Paths, payload: Size) -> (EntryPlan, List<Promise>) {
  lengths = room.max_lengths(pipeline, paths, payload)
  route_traffic = traffic.estimate(pipeline, paths)
  demands = copies.choose(pipeline, paths, route_traffic)
  needed = Room.needed(pipeline, paths, demands.is_copied)

  var route_copies = Map<Size, RouteCopy>()
  for route, is_copied in demands.is_copied {
    if not is_copied { continue }

    // One buffer serves every turn on which the route is taken.
    var headroom = 0, extent = 0
    for id in paths.links_of_route[route] {
      link = paths.links[id]
      length = lengths[link.from] + paths.stage(pipeline, link.from).length_growth()
      headroom = max(headroom, needed.head[link.to])
      extent = max(extent, length + needed.tail[link.to])
    }

    buffer = smallest_buffer(demands.of_copy(paths, route), headroom, extent)
    route_copies[route] = RouteCopy { traffic: route_traffic[route], buffer }
  }

  promises = List.filled_by(paths.size(), place => Promise {
    headroom: needed.head[place],
    tailroom: needed.tail[place],
    max_length: lengths[place],
    alignment: demands.at_place(place),
  })

  first = promises[start]
  buffer = smallest_buffer(first.alignment, first.headroom, payload + first.tailroom)
  (EntryPlan { entry: paths.nodes[start], buffer, copies: route_copies }, promises)
}

// `extent` is how far the packet's end can get from its starting offset.
fn smallest_buffer(alignment: Alignment, headroom: Size, extent: Size) -> Buffer {
  offset = alignment.first_from(headroom)
  Buffer { offset, size: offset + extent, boundary: alignment.boundary }
}
