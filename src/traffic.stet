// Estimates how much of an entry point's traffic takes each route. Only the choice among copies
// depends on this. Safety doesn't, since a path counts however rare it is.

import ./balance { Equations }
import ./chances { Chances }
import ./paths { Paths, start }
import ./pipeline { Pipeline }
import ./sparse

// Solving a loop exactly can take the cube of its size.
const max_solved_places = 500

// In a larger loop, or one that's never left, traffic is followed until next to none is left in it,
// or for this many rounds.
const max_rounds = 1000
const negligible_part = 1e-12

// The larger loops that haven't settled by then are solved too, in this many steps for all of one
// entry point's.
const solving_steps = 4_000_000_000

// A figure is right if it's off by no more than this part of itself.
const tolerance = 1e-10

// Traffic that's far below this may count as none, since a float can't go much lower.
const next_to_nothing = 1e-200

// For each route, how many times the average packet takes it. The figures are rough if a loop that
// packets can leave couldn't be worked out.
pub data Estimate { by_route: List<F64>, is_rough: Bool }

pub fn estimate(
  pipeline: Pipeline,
  paths: Paths,
  max_solved: Size = max_solved_places,
  max_steps: Int = solving_steps,
) -> Estimate {
  chances = Chances.new(pipeline, paths)
  var flow = Flow {
    waiting: List.filled(paths.size(), 0.0),
    visits: List.filled(paths.size(), 0.0),
    steps_left: max_steps,
  }

  flow.waiting[start] = 1.0
  for loop_id in reverse 0..chances.loops.count {
    members = chances.loops.members(loop_id)
    equations = chances.equations(paths, members, flow.waiting)
    if not flow.solve(members, equations, max_solved) {
      flow.work_out(paths, chances, members, equations)
    }

    flow.pass_out(paths, chances, members)
  }

  var traffic = List.filled(pipeline.routes.size, 0.0)
  for id, link in paths.links {
    traffic[link.route] += flow.visits[link.from] * chances.of_link[id]
  }

  Estimate { by_route: traffic, is_rough: flow.is_rough }
}

// For each place, the traffic that has yet to be passed on, and the traffic that has been.
type Flow { waiting: List<F64>, visits: List<F64>, steps_left: Int, is_rough: Bool = false }

// Works out a loop's visits exactly, or returns false if it's too large or is never left. A place
// that's in no loop counts as a loop of its own.
fn Flow.solve(edit self, members: [u32], equations: Equations, max_solved: Size) -> Bool {
  if members.size > max_solved { return false }
  visits = balance.solve(equations) else return false
  for index, place in members { @visits[place] = visits[index] }

  true
}

// Works out the visits in a loop that `solve` couldn't.
fn Flow.work_out(edit self, paths: Paths, chances: Chances, members: [u32], equations: Equations) {
  var visits = @follow(paths, chances, members)
  if equations.leaving.any(chance => chance > 0.0) {
    exact = @settle(paths, chances, members, equations.arriving)
      else sparse.solve(equations, edit @steps_left)
    if exact is none { @is_rough = true }

    // A figure that's right stays as it is, since its last digits decide ties between copies.
    for index, amount in exact else [] {
      if (visits[index] - amount).abs() > amount * tolerance { visits[index] = amount }
    }
  }

  for index, place in members { @visits[place] = visits[index] }
}

// Returns a guess at each place's visits.
fn Flow.follow(edit self, paths: Paths, chances: Chances, members: [u32]) -> List<F64> {
  negligible = @waiting_at(members) * negligible_part
  _ = @go_round(paths, chances, members, negligible)
  var visits = members.map(place => @visits[place])
  if @waiting_at(members) > negligible {
    // Whatever is still going round at the end is taken to behave as it did in the later rounds.
    // The earlier ones would mislead, since they include the traffic that leaves at once.
    left = @go_round(paths, chances, members, negligible)
    repeats = if left > negligible { @waiting_at(members) / left } else { 0.0 }
    for index, place in members {
      visits[index] = @visits[place] + (@visits[place] - visits[index]) * repeats
    }
  }

  visits
}

// If next to none of the traffic is left in a loop, follows it until the visits are sure to be
// right, and returns them. Even that little could matter, if it stays for long enough.
fn Flow.settle(
  edit self,
  paths: Paths,
  chances: Chances,
  members: [u32],
  arriving: [F64],
) -> List<F64>? {
  if @waiting_at(members) > arriving.sum() * negligible_part { return none }
  for rounds in max_rounds..2 * max_rounds {
    // The traffic that waits at a place will fare as the traffic that has passed it does, and a
    // packet passes it at most once a round. So no figure can grow by more than this part.
    growth =
      members.sum(place => @waiting[place] / (@visits[place] + next_to_nothing)) * F64(rounds)
    if growth <= tolerance { return members.map(place => @visits[place]) }
    for place in reverse members { _ = @go_on_from(paths, chances, place) }
  }

  none
}

// Passes on the traffic that leaves a loop, once its visits are known.
fn Flow.pass_out(edit self, paths: Paths, chances: Chances, members: [u32]) {
  for place in members {
    for link in paths.forward.out_edges(place) {
      if not chances.stays_in_loop(paths.links[link]) {
        @waiting[paths.links[link].to] += @visits[place] * chances.of_link[link]
      }
    }
  }
}

fn Flow.waiting_at(self, places: [u32]) -> F64 { places.sum(place => @waiting[place]) }

// Follows a loop's traffic for up to half of the rounds, and returns how much of it left the loop.
fn Flow.go_round(
  edit self,
  paths: Paths,
  chances: Chances,
  members: [u32],
  negligible: F64,
) -> F64 {
  var left = 0.0
  for _ in 0..max_rounds / 2 {
    for place in reverse members { left += @go_on_from(paths, chances, place) }
    if @waiting_at(members) <= negligible { break }
  }

  left
}

// Passes on the traffic that stays in the place's loop, and returns how much doesn't stay.
fn Flow.go_on_from(edit self, paths: Paths, chances: Chances, place: u32) -> F64 {
  amount = replace(edit @waiting[place], 0.0)
  @visits[place] += amount
  var leaving = chances.of_ending[place]
  for link in paths.forward.out_edges(place) {
    if chances.stays_in_loop(paths.links[link]) {
      @waiting[paths.links[link].to] += amount * chances.of_link[link]
    } else {
      leaving += chances.of_link[link]
    }
  }

  amount * leaving
}
