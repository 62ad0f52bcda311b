// Chooses the offset and the buffer for each entry point, and for each copy that it needs.

import ./alignment { Alignment, Boundary }
import ./copies
import ./loops
import ./paths { Paths, Unroller, start }
import ./pipeline { Pipeline }
import ./room { Room }
import ./traffic

// The buffer's address has to be a multiple of `boundary`, and the packet starts at `offset` in it.
pub data Buffer { offset: Size, size: Size, boundary: Boundary }

// `traffic` is how many times the entry point's average packet is copied here.
pub data RouteCopy { route: Size, traffic: F64, buffer: Buffer }

pub data EntryPlan { entry: Size, buffer: Buffer, copies: List<RouteCopy> }

// Each entry point is planned alone, so one's conflict never costs another a copy.
pub fn plan_all(pipeline: Pipeline) -> List<EntryPlan> {
  loops.check_bounded(pipeline)
  unroller = Unroller.new(pipeline)
  pipeline.entries().map(entry => plan_entry(pipeline, unroller.paths_from(pipeline, entry)))
}

fn plan_entry(pipeline: Pipeline, paths: Paths) -> EntryPlan {
  entry = paths.nodes[start]
  payload = pipeline.nodes[entry].max_payload else panic("paths start at an entry point")
  lengths = room.max_lengths(pipeline, paths, payload)
  route_traffic = traffic.estimate(pipeline, paths)
  demands = copies.choose(pipeline, paths, route_traffic)
  needed = Room.needed(pipeline, paths, demands.is_copied)

  var route_copies = List<RouteCopy>()
  for route, is_copied in demands.is_copied {
    if not is_copied { continue }

    // One buffer serves every turn on which the route is taken.
    var headroom = 0, extent = 0
    for id in paths.links_of_route[route] {
      link = paths.links[id]
      length = lengths[link.from] + paths.stage(pipeline, link.from).length_growth()
      headroom = max(headroom, needed.head[link.to])
      extent = max(extent, length + needed.tail[link.to])
    }

    buffer = smallest_buffer(demands.of_copy(paths, route), headroom, extent)
    route_copies.push(RouteCopy { route, traffic: route_traffic[route], buffer })
  }

  buffer =
    smallest_buffer(demands.at_place(start), needed.head[start], payload + needed.tail[start])
  EntryPlan { entry, buffer, copies: route_copies }
}

// `extent` is how far the packet's end can get from its starting offset.
fn smallest_buffer(alignment: Alignment, headroom: Size, extent: Size) -> Buffer {
  offset = alignment.first_from(headroom)
  Buffer { offset, size: offset + extent, boundary: alignment.boundary }
}
