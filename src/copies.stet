// Chooses the routes on which an entry point's packets are copied.

import ./demands { Demands }
import ./paths { Paths }
import ./pipeline { Pipeline }

// Returns demands that don't conflict, with no copies at all if that's possible.
pub fn choose(pipeline: Pipeline, paths: Paths, traffic: [F64]) -> Demands {
  var demands = Demands.with_every_copy(pipeline, paths)
  routes = List.filled_by(pipeline.routes.size, route => u32(route))
  if demands.remove_copies(paths, routes) { return demands }

  // The busiest routes go first, so each conflict ends up on the lightest route that's part of it.
  remove_in_order(edit demands, paths, routes.sorted_by(route => -traffic[route]))
  demands
}

// Removes the copies on these routes one at a time, until none that's left can be removed.
fn remove_in_order(edit demands: Demands, paths: Paths, routes: [u32]) {
  var left = copy routes
  loop {
    // A copy that was in the way of another's removal may have gone since, so this goes round
    // again.
    count_before = left.size
    left.retain(route => not demands.remove_copies(paths, [route]))
    if left.size == count_before { return }
  }
}
