// Searches for the set of copies with the least traffic.
//
// A trial starts with a copy on every route, and removes them in some order until none can go. The
// search makes trials in different orders, and keeps the lightest.

import ./conflicts
import ./demands { Demands }
import ./paths { Paths, start }
import ./pipeline { Pipeline }

// Each copy costs a little beyond its traffic, so that one copy beats two with the same total.
const cost_of_a_buffer = 1e-9

// The lightest copies that a search found. It's sure of them if it has ruled out every lighter set.
pub data Found { demands: Demands, is_sure: Bool }

// Finds the lightest set of copies that meets the demands. Each phase of the search gets its own
// multiple of `max_steps`, so a slow one can't starve those after it.
pub fn lightest(
  pipeline: Pipeline,
  paths: Paths,
  traffic: [F64],
  every_copy: Demands,
  max_steps: Int,
) -> Found {
  busiest_first = pipeline.route_ids().sorted_by(route => -traffic[route])
  var search = Search {
    pipeline,
    paths,
    traffic,
    busiest_first,
    every_copy,
    best_cost: F64.infinity(),
    best: every_copy,  // until a trial is finished
    max_steps,
    steps_left: max_steps,
  }

  // The busiest routes go first, so each conflict ends up on the lightest route that's part of it.
  // This trial gets the most steps, since it's usually close to the best, and one that runs out of
  // steps has nothing to show for them.
  search.try_order(busiest_first, max_steps * 5)

  // With pools or a fixed offset, that trial may have given up. These make sure of a plan.
  if every_copy.fit is not none {
    search.steps_left = max_steps / 5
    search.try_early_copies()
  }

  // The best trial so far may have several light copies where a few would be lighter than their
  // total. The full search finds the lightest set, but may not finish on a large graph, so a quick
  // one goes first.
  search.steps_left = max_steps
  search.try_single_copies()

  // The full search usually finishes early or not at all, so more steps would gain little.
  search.steps_left = max_steps / 5
  search.try_every_set([], Set())
  Found { demands: search.best, is_sure: not search.has_given_up }
}

type Search {
  pipeline: read Pipeline,
  paths: read Paths,
  traffic: [F64],
  busiest_first: [u32],
  every_copy: read Demands,
  best: Demands,
  best_cost: F64,
  max_steps: Int,
  steps_left: Int,             // in this phase
  has_given_up: Bool = false,  // on some sets that could be lighter than the best
}

fn Search.is_improvement(self, new_cost: F64) -> Bool {
  new_cost < @best_cost - cost_of_a_buffer / 2.0
}

fn Search.try_order(edit self, routes: [u32], trial_steps: Int) {
  @finish_trial(copy @every_copy, routes, trial_steps)
}

// Removes what copies it can from these routes, and keeps the trial if it's the lightest so far.
fn Search.finish_trial(edit self, take trial: Demands, routes: [u32], trial_steps: Int) {
  is_finished = remove_in_order(edit trial, @paths, routes, trial_steps)
  @steps_left -= trial.steps_taken() + @paths.size() + @traffic.size
  trial_cost = cost(trial, @traffic)
  if is_finished and @is_improvement(trial_cost) {
    @best = trial
    @best_cost = trial_cost
  }
}

// One early copy into a larger pool can replace thousands of light ones after it. So these trials
// remove the last routes' copies first, which leaves each copy as early as it can be.
fn Search.try_early_copies(edit self) {
  var ranks = List.filled(@pipeline.nodes.size, 0)

  // allow(slow-guard): there's only one start to check
  for rank, place in @paths.forward.graph.postorder([start]) { ranks[@paths.nodes[place]] = rank }
  last_first = @busiest_first.sorted_by(route => ranks[@pipeline.routes[route].to])

  // The routes into a stage go together at first, so that no path gets past a copy with all of its
  // needs. These removals seldom reach far, so this trial is always finished, and there's a plan.
  var trial = copy @every_copy
  for routes in last_first.chunks_by(route => @pipeline.routes[route].to) {
    _ = trial.remove_copies(@paths, routes)
  }

  left = last_first.filter(route => trial.is_copied[route])
  @finish_trial(trial, left, Int.max_value())

  // Then more and more of the busiest routes go before the others.
  var busy_count = 0
  while @steps_left > 0 {
    threshold = @traffic[@busiest_first[busy_count]] / 2.0
    busy_count = @busiest_first.count(route => @traffic[route] >= threshold)
    if busy_count == @busiest_first.size { return }
    light = last_first.filter(route => @traffic[route] < threshold)
    @try_order(@busiest_first[..busy_count] + light, @steps_left)
  }
}

// Tries a copy on each other route, and keeps it if it makes enough of the current ones
// unnecessary.
fn Search.try_single_copies(edit self) {
  loop {
    cost_before = @best_cost
    for route in reverse @busiest_first {
      if @traffic[route] >= @best_cost or @steps_left <= 0 { break }
      if @best.is_copied[route] or @paths.links_of_route[route].is_empty() { continue }

      @try_order(order_that_prefers(route, @best, @busiest_first), @steps_left)
    }

    if @best_cost == cost_before { return }
  }
}

// Tries the sets that have all of `copies` and none of `direct`, by branch and bound.
fn Search.try_every_set(edit self, copies: [u32], take direct: Set<u32>) {
  // Each conflict needs a copy, which costs at least as much as its cheapest route. That much is
  // charged to each of its routes, and a route that's paid for takes part in no later conflict. So
  // no cost is counted twice, and no set can cost less than the sum of the charges.
  var unpaid = @traffic.map(amount => amount + cost_of_a_buffer), least_cost = 0.0
  for route in copies { least_cost += replace(edit unpaid[route], 0.0) }

  var found = List<List<u32>>()  // for each conflict, the routes that could have its copy
  while @goes_on_with(least_cost) {
    @steps_left -= @paths.size() + @paths.links.size
    conflict = conflicts.find(
      @pipeline,
      @paths,
      copies,
      route => unpaid[route] > 0.0,
      @every_copy.fit,
    ) else break
    choices = Set.of(conflict).keys().filter(route => not direct.has(route))
    charge = choices.map(route => unpaid[route]).min() else return
    for route in choices { unpaid[route] -= charge }
    least_cost += charge
    found.push(choices)
  }

  if not @goes_on_with(least_cost) { return }

  // The routes that were paid for are usually a good set themselves.
  var trial = copy @every_copy
  if trial.remove_copies(@paths, @busiest_first.filter(route => unpaid[route] > 0.0)) {
    @finish_trial(trial, @busiest_first.filter(route => unpaid[route] == 0.0), @max_steps)
  }

  // That trial may have used up the steps without finishing.
  if not @goes_on_with(least_cost) { return }

  fewest_choices = found.min_by(choices => choices.size) else return
  for route in fewest_choices.sorted_by(route => unpaid[route]) {
    if not @goes_on_with(least_cost) { return }
    @try_every_set(copies + [route], copy direct)
    direct.add(route)
  }
}

// Whether to go on with some sets that cost at least this much. If they could be lighter than the
// best, only a lack of steps stops that, and the search has then given up.
fn Search.goes_on_with(edit self, least_cost: F64) -> Bool {
  if not @is_improvement(least_cost) { return false }
  if @steps_left <= 0 { @has_given_up = true }
  @steps_left > 0
}

// An order of removal that leaves a copy on `route`, if that lets any of the current copies go.
fn order_that_prefers(route: u32, current: Demands, busiest_first: [u32]) -> List<u32> {
  uncopied = busiest_first.filter(other => other != route and not current.is_copied[other])
  uncopied + busiest_first.filter(other => current.is_copied[other]) + [route]
}

fn cost(demands: Demands, traffic: [F64]) -> F64 {
  var total = 0.0
  for route, is_copied in demands.is_copied {
    if is_copied { total += traffic[route] + cost_of_a_buffer }
  }

  total
}

// Removes the copies on these routes in order, until none that's left can be removed. Returns false
// if it gives up after `max_steps`, which it only does with pools or a fixed offset.
fn remove_in_order(
  edit demands: Demands,
  paths: Paths,
  routes: [u32],
  max_steps: Int = Int.max_value(),
) -> Bool {
  var left = copy routes
  loop {
    // A copy that was in the way of another's removal may have gone since, so this goes round
    // again.
    count_before = left.size
    if demands.fit is none {
      left.retain(route => not demands.remove_copies(paths, [route]))
    } else {
      left = remove_in_runs(edit demands, paths, left, max_steps) else return false
    }

    if left.size == count_before { return true }
  }
}

// Nearly every removal changes the room all the way back to a copy, unlike the alignment. So this
// removes many at once for as long as that works. It returns the routes that couldn't go alone.
fn remove_in_runs(
  edit demands: Demands,
  paths: Paths,
  routes: [u32],
  max_steps: Int,
) -> List<u32>? {
  var kept = List<u32>(), done = 0, run_size = 1
  while done < routes.size {
    if demands.steps_taken() > max_steps { return none }
    run = routes[done..].first_items(run_size)
    if demands.remove_copies(paths, run) {
      done += run.size
      run_size = run.size * 2
    } else if run.size > 1 {
      run_size = run.size / 2
    } else {
      kept.push(run[0])
      done += 1
    }
  }

  kept
}
