// Chooses the routes on which an entry point's packets are copied.

part proofs/offsets

import ./alignment { Alignment, Position, allows }
import ./conflicts
import ./demands { Demands }
import ./depths { Depths }
import ./layout { Warning }
import ./paths { Paths, start, unrolls }
import ./pipeline { Pipeline, Pool }
import ./pools
import ./room { Room }
import ./rules { fits, needs_no_copy, one_offset_suits, suits_every_path, suits_in_pool }
import ./stage { ByteCount }
import ./traffic { Estimate, estimate }

// The quick search for a lighter set of copies stops after about this many steps. Steps are
// counted, and not time, so that a description always gets the same plan.
const search_steps = 20_000_000

// Each copy costs a little beyond its traffic, so that one copy beats two with the same total.
const cost_of_a_buffer = 1e-9

// The demands don't conflict, and they suit the entry point's pools and its fixed offset.
// `traffic` is for each route, and is only worked out if there are copies.
pub data Choice { demands: Demands, traffic: List<F64> = [], warnings: List<Warning> = [] }

// Chooses no copies at all if that's possible. `lengths` has the longest packet at each place.
pub fn choose(
  pipeline: Pipeline,
  paths: Paths,
  lengths: [Int],
  max_steps: Int = search_steps,
) -> Choice {
  claim every entry: Size {
    if unrolls(paths.nodes, paths.links, pipeline, entry) and needs_no_copy(pipeline, entry) {
      result.demands.has_no_copy()
    }
  }

  routes = pipeline.route_ids()
  fixed_offset = paths.entry(pipeline).offset
  proof starts_at_entry(pipeline, paths)
  proof no_copy_needs_an_offset(pipeline, paths.nodes[start])
  var direct = Demands.with_every_copy(pipeline, paths), better_offset: Size? = none
  if direct.remove_copies(paths, routes) {
    if entry_fits(pipeline, paths, direct, fixed_offset) { return Choice { demands: direct } }
    if fixed_offset is not none and entry_fits(pipeline, paths, direct, fixed: none) {
      headroom = Room.needed(pipeline, paths, direct.is_copied).head[start]
      better_offset = direct.at_start(paths).first_from(headroom)
    }
  }

  Estimate { by_route, is_rough } = estimate(pipeline, paths)
  Found { demands, is_sure } = if better_offset is none {
    usual_if_suitable(pipeline, paths, lengths, by_route, max_steps)
  } else {
    fixed = Demands.within(pipeline, paths, lengths, fixed_offset)
    lightest(pipeline, paths, by_route, fixed, max_steps)
  }

  var warnings = List<Warning>()
  if better_offset is some(offset) { warnings.push(:better_offset(offset)) }
  if is_rough { warnings.push(:rough_traffic) }
  if not is_sure { warnings.push(:unfinished_search) }
  Choice { demands, traffic: by_route, warnings }
}

// The lightest copies that a search found. It's sure of them if it has ruled out every lighter set.
data Found { demands: Demands, is_sure: Bool }

// A fixed offset changes nothing if it suits the copies that would be chosen without it.
fn usual_if_suitable(
  pipeline: Pipeline,
  paths: Paths,
  lengths: [Int],
  traffic: [F64],
  max_steps: Int,
) -> Found {
  unfixed = Demands.within(pipeline, paths, lengths)
  usual = lightest(pipeline, paths, traffic, unfixed, max_steps)
  offset = paths.entry(pipeline).offset else return usual
  routes = pipeline.route_ids()
  var fixed = Demands.within(pipeline, paths, lengths, offset)
  if fixed.remove_copies(paths, routes.filter(route => not usual.demands.is_copied[route])) {
    return Found { demands: fixed, is_sure: usual.is_sure }
  }

  lightest(pipeline, paths, traffic, fixed, max_steps)
}

// Starts from a copy on every route, and searches for the lightest set that has to stay.
fn lightest(
  pipeline: Pipeline,
  paths: Paths,
  traffic: [F64],
  every_copy: Demands,
  max_steps: Int,
) -> Found {
  routes = pipeline.route_ids()
  busiest_first = routes.sorted_by(route => -traffic[route])
  var search = Search {
    pipeline,
    paths,
    traffic,
    busiest_first,
    every_copy,
    best_cost: F64.infinity(),
    best: every_copy,  // until a trial is finished
    steps_left: max_steps,
  }

  // The busiest routes go first, so each conflict ends up on the lightest route that's part of it.
  search.try_order(busiest_first, max_steps * 5)
  if every_copy.fit is not none {
    search.steps_left = max_steps / 5
    search.try_early_copies()
  }

  // That can leave several light copies where a few would be lighter than their total. The full
  // search finds the lightest set, but may not finish on a large graph, so a quick one goes first.
  search.steps_left = max_steps
  search.try_single_copies()

  // The full search usually finishes early or not at all, so more steps would gain little.
  search.steps_left = max_steps / 5
  search.try_every_set([], Set())
  Found { demands: search.best, is_sure: not search.has_given_up }
}

// Whether the entry point's own buffer fits a pool that it may use, if any is declared, and meets
// the demands from the `fixed` offset, if there's one.
fn entry_fits(pipeline: Pipeline, paths: Paths, demands: Demands, fixed: ByteCount?) -> Bool {
  claim every entry: Size {
    if unrolls(paths.nodes, paths.links, pipeline, entry)
        and admits_all_that_suit(demands, pipeline, paths, entry)
        and needs_no_copy(pipeline, entry)
        and pipeline.nodes.get(entry) is some(node)
        and node.offset == fixed {
      result
    }
  }

  if pipeline.pools.is_empty() and fixed is none { return true }
  node = paths.entry(pipeline)
  payload = node.max_payload else panic("paths start at an entry point")
  needed = Room.needed(pipeline, paths, demands.is_copied)
  alignment = demands.at_start(paths)
  offset = fixed else alignment.first_from(needed.head[start])
  size = offset + payload + needed.tail[start]
  proof starts_at_entry(pipeline, paths)
  spec entry = Int(paths.nodes[start])
  prove every pool in pipeline.pools {
    every at: Position {
      if unrolls(paths.nodes, paths.links, pipeline, entry)
          and admits_all_that_suit(demands, pipeline, paths, entry)
          and suits_in_pool(pipeline, entry, pool, at.offset)
          and (fixed is none or offset == at.offset) {
        fits(pool, size, alignment.boundary)
          and offset >= needed.head[start]
          and allows(alignment, offset)
      }
    }
  } by {
    // This is why the pool is aligned enough.
    suits_at_two_bases(pipeline, entry, pool, at.offset)
    spec next = Position { offset: pool.boundary + at.offset }
    prove allows(alignment, at.offset) and allows(alignment, next.offset)
    boundary_is_at_most_gap(alignment, at.offset, pool.boundary)
  }

  if offset < needed.head[start] or not alignment.is_met_at(offset) { return false }
  pipeline.pools.is_empty()
    or pools.choose(pipeline.pools, node.pool, size, alignment.boundary) is not none
}

// The copies that no `align` or fixed offset would need if buffers could have any size and
// alignment. Each is judged with all of the others in place.
pub fn made_to_fit(pipeline: Pipeline, paths: Paths, chosen: Demands) -> Set<u32> {
  if pipeline.pools.is_empty() or chosen.fit is none { return Set() }
  routes = pipeline.route_ids()
  var unpooled = Demands.with_every_copy(pipeline, paths)
  if not unpooled.remove_copies(paths, routes.filter(route => not chosen.is_copied[route])) {
    panic("the chosen copies meet every alignment")
  }

  var copied = routes.filter(route => chosen.is_copied[route])
  fixed_offset = paths.entry(pipeline).offset
  if fixed_offset is some(offset) {
    var depths = Depths.new(pipeline, paths, chosen.is_copied, offset)
    copied.retain(route => depths.has_room_without(route))
  }

  Set.of(copied.filter(route => unpooled.could_align_without(paths, route, fixed_offset)))
}

type Search {
  pipeline: read Pipeline,
  paths: read Paths,
  traffic: [F64],
  busiest_first: [u32],
  every_copy: read Demands,
  best: Demands,
  best_cost: F64,
  steps_left: Int,
  has_given_up: Bool = false,  // on some sets that could be lighter than the best
}

fn Search.is_improvement(self, new_cost: F64) -> Bool {
  new_cost < @best_cost - cost_of_a_buffer / 2.0
}

fn Search.try_order(edit self, routes: [u32], max_steps: Int) {
  @finish_trial(copy @every_copy, routes, max_steps)
}

// Removes what copies it can from these routes, and keeps the trial if it's the lightest so far.
fn Search.finish_trial(edit self, take trial: Demands, routes: [u32], max_steps: Int) {
  is_finished = remove_in_order(edit trial, @paths, routes, max_steps)
  @steps_left -= trial.steps_taken() + @paths.size() + @traffic.size
  trial_cost = cost(trial, @traffic)
  if is_finished and @is_improvement(trial_cost) {
    @best = trial
    @best_cost = trial_cost
  }
}

// One early copy into a larger pool can replace thousands of light ones after it. So these trials
// remove the last routes' copies first, which leaves each copy as early as it can be.
fn Search.try_early_copies(edit self) {
  var ranks = List.filled(@pipeline.nodes.size, 0)

  // allow(slow-guard): there's only one start to check
  for rank, place in @paths.forward.graph.postorder([start]) { ranks[@paths.nodes[place]] = rank }
  last_first = @busiest_first.sorted_by(route => ranks[@pipeline.routes[route].to])

  // The routes into a stage go together at first, so that no path gets past a copy with all of its
  // needs. These removals seldom reach far, so this trial is always finished, and there's a plan.
  var trial = copy @every_copy
  for routes in last_first.chunks_by(route => @pipeline.routes[route].to) {
    _ = trial.remove_copies(@paths, routes)
  }

  left = last_first.filter(route => trial.is_copied[route])
  @finish_trial(trial, left, Int.max_value())

  // Then more and more of the busiest routes go before the others.
  var busy_count = 0
  while @steps_left > 0 {
    threshold = @traffic[@busiest_first[busy_count]] / 2.0
    busy_count = @busiest_first.count(route => @traffic[route] >= threshold)
    if busy_count == @busiest_first.size { return }
    light = last_first.filter(route => @traffic[route] < threshold)
    @try_order(@busiest_first[..busy_count] + light, @steps_left)
  }
}

// Tries a copy on each other route, and keeps it if it makes enough of the current ones
// unnecessary.
fn Search.try_single_copies(edit self) {
  loop {
    cost_before = @best_cost
    for route in reverse @busiest_first {
      if @traffic[route] >= @best_cost or @steps_left <= 0 { break }
      if @best.is_copied[route] or @paths.links_of_route[route].is_empty() { continue }

      @try_order(order_that_prefers(route, @best, @busiest_first), @steps_left)
    }

    if @best_cost == cost_before { return }
  }
}

// Tries the sets that have all of `copies` and none of `direct`, by branch and bound.
fn Search.try_every_set(edit self, copies: [u32], take direct: Set<u32>) {
  // Each conflict needs a copy, which costs at least as much as its cheapest route. That much is
  // charged to each of its routes, and a route that's paid for takes part in no later conflict. So
  // no cost is counted twice, and no set can cost less than the sum of the charges.
  var unpaid = @traffic.map(amount => amount + cost_of_a_buffer), least_cost = 0.0
  for route in copies { least_cost += replace(edit unpaid[route], 0.0) }

  var found = List<List<u32>>()  // for each conflict, the routes that could have its copy
  while @goes_on_with(least_cost) {
    @steps_left -= @paths.size() + @paths.links.size
    conflict = conflicts.find(
      @pipeline,
      @paths,
      copies,
      route => unpaid[route] > 0.0,
      @every_copy.fit,
    ) else break
    choices = Set.of(conflict).keys().filter(route => not direct.has(route))
    charge = choices.map(route => unpaid[route]).min() else return
    for route in choices { unpaid[route] -= charge }
    least_cost += charge
    found.push(choices)
  }

  if not @goes_on_with(least_cost) { return }

  // The routes that were paid for are usually a good set themselves.
  var trial = copy @every_copy
  if trial.remove_copies(@paths, @busiest_first.filter(route => unpaid[route] > 0.0)) {
    @finish_trial(trial, @busiest_first.filter(route => unpaid[route] == 0.0), search_steps)
  }

  // That trial may have used up the steps without finishing.
  if not @goes_on_with(least_cost) { return }

  fewest_choices = found.min_by(choices => choices.size) else return
  for route in fewest_choices.sorted_by(route => unpaid[route]) {
    if not @goes_on_with(least_cost) { return }
    @try_every_set(copies + [route], copy direct)
    direct.add(route)
  }
}

// Whether to go on with some sets that cost at least this much. If they could be lighter than the
// best, only a lack of steps stops that, and the search has then given up.
fn Search.goes_on_with(edit self, least_cost: F64) -> Bool {
  if not @is_improvement(least_cost) { return false }
  if @steps_left <= 0 { @has_given_up = true }
  @steps_left > 0
}

// An order of removal that leaves a copy on `route`, if that lets any of the current copies go.
fn order_that_prefers(route: u32, current: Demands, busiest_first: [u32]) -> List<u32> {
  uncopied = busiest_first.filter(other => other != route and not current.is_copied[other])
  uncopied + busiest_first.filter(other => current.is_copied[other]) + [route]
}

fn cost(demands: Demands, traffic: [F64]) -> F64 {
  var total = 0.0
  for route, is_copied in demands.is_copied {
    if is_copied { total += traffic[route] + cost_of_a_buffer }
  }

  total
}

// Removes the copies on these routes in order, until none that's left can be removed. Returns false
// if it gives up after `max_steps`, which it only does with pools or a fixed offset.
fn remove_in_order(
  edit demands: Demands,
  paths: Paths,
  routes: [u32],
  max_steps: Int = Int.max_value(),
) -> Bool {
  var left = copy routes
  loop {
    // A copy that was in the way of another's removal may have gone since, so this goes round
    // again.
    count_before = left.size
    if demands.fit is none {
      left.retain(route => not demands.remove_copies(paths, [route]))
    } else {
      left = remove_in_runs(edit demands, paths, left, max_steps) else return false
    }

    if left.size == count_before { return true }
  }
}

// Nearly every removal changes the room all the way back to a copy, unlike the alignment. So this
// removes many at once for as long as that works. It returns the routes that couldn't go alone.
fn remove_in_runs(
  edit demands: Demands,
  paths: Paths,
  routes: [u32],
  max_steps: Int,
) -> List<u32>? {
  var kept = List<u32>(), done = 0, run_size = 1
  while done < routes.size {
    if demands.steps_taken() > max_steps { return none }
    run = routes[done..].first_items(run_size)
    if demands.remove_copies(paths, run) {
      done += run.size
      run_size = run.size * 2
    } else if run.size > 1 {
      run_size = run.size / 2
    } else {
      kept.push(run[0])
      done += 1
    }
  }

  kept
}
