// Chooses the routes on which an entry point's packets are copied.

import ./demands { Demands }
import ./paths { Paths, unrolls }
import ./pipeline { Pipeline }
import ./rules { one_offset_suits }

// The search for a lighter set of copies stops after about this many steps. Steps are counted, and
// not time, so that a description always gets the same plan.
const search_steps = 20_000_000

// Each copy costs a little beyond its traffic, so that one copy beats two with the same total.
const cost_of_a_buffer = 1e-9

// Returns demands that don't conflict, with no copies at all if that's possible.
pub fn choose(
  pipeline: Pipeline,
  paths: Paths,
  traffic: [F64],
  max_steps: Int = search_steps,
) -> Demands {
  claim every entry: Size {
    if unrolls(paths.nodes, paths.links, pipeline, entry) and one_offset_suits(pipeline, entry) {
      result.has_no_copy()
    }
  }

  routes = List.filled_by(pipeline.routes.size, route => u32(route))
  var demands = Demands.with_every_copy(pipeline, paths)
  if demands.remove_copies(paths, routes) { return demands }

  // The busiest routes go first, so each conflict ends up on the lightest route that's part of it.
  busiest_first = routes.sorted_by(route => -traffic[route])
  remove_in_order(edit demands, paths, busiest_first)

  // That can leave several light copies where one would be lighter than their total. So try a copy
  // on each other route, and keep it if it makes enough of them unnecessary.
  var best_cost = cost(demands, traffic), steps = 0
  loop {
    cost_before = best_cost
    for route in reverse busiest_first {
      if traffic[route] >= best_cost or steps >= max_steps { break }
      if demands.is_copied[route] or paths.links_of_route[route].is_empty() { continue }

      var trial = Demands.with_every_copy(pipeline, paths)
      remove_in_order(edit trial, paths, order_that_prefers(route, demands, busiest_first))
      steps += trial.work_done + paths.size() + routes.size
      trial_cost = cost(trial, traffic)
      if trial_cost < best_cost - cost_of_a_buffer / 2.0 {
        (demands, best_cost) = (trial, trial_cost)
      }
    }

    if best_cost == cost_before { return demands }
  }
}

// An order of removal that leaves a copy on `route`, if that lets any of the current copies go.
fn order_that_prefers(route: u32, current: Demands, busiest_first: [u32]) -> List<u32> {
  uncopied = busiest_first.filter(other => other != route and not current.is_copied[other])
  uncopied + busiest_first.filter(other => current.is_copied[other]) + [route]
}

fn cost(demands: Demands, traffic: [F64]) -> F64 {
  var total = 0.0
  for route, is_copied in demands.is_copied {
    if is_copied { total += traffic[route] + cost_of_a_buffer }
  }

  total
}

// Removes the copies on these routes one at a time, until none that's left can be removed.
fn remove_in_order(edit demands: Demands, paths: Paths, routes: [u32]) {
  var left = copy routes
  loop {
    // A copy that was in the way of another's removal may have gone since, so this goes round
    // again.
    count_before = left.size
    left.retain(route => not demands.remove_copies(paths, [route]))
    if left.size == count_before { return }
  }
}
