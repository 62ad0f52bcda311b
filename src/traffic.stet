// Estimates how much of an entry point's traffic takes each route. Only the choice among copies
// depends on this. Safety doesn't, since a path counts however rare it is.
//
// The loops are worked out one at a time, in the order that packets come to them. A place that's in
// no loop counts as a loop of its own. `Flow.visits_in` says which method each loop gets.
//
// Take care: the last digits of these figures decide ties between copies. So even adding the same
// numbers in another order, here or in the modules that this calls, can change a plan.

import ./balance { Equations }
import ./chances { Chances }
import ./paths { Paths, start }
import ./pipeline { Pipeline }
import ./rounds { Rounds, tolerance }
import ./sparse

// A loop of up to this many places is small, and is cheap to solve whatever its shape.
const small_loop_places = 500

// Solving the other loops may take this many steps, for all of one entry point's together.
const solving_steps = 4_000_000_000

// For each route, how many times the average packet takes it. The figures are rough if a loop that
// packets can leave couldn't be worked out.
pub data Estimate { by_route: List<F64>, is_rough: Bool }

pub fn estimate(
  pipeline: Pipeline,
  paths: Paths,
  max_small: Size = small_loop_places,
  max_steps: Int = solving_steps,
) -> Estimate {
  chances = Chances.new(pipeline, paths)
  var flow = Flow {
    paths,
    chances,
    max_small,
    arriving: List.filled(paths.size(), 0.0),
    steps_left: max_steps,
  }

  flow.arriving[start] = 1.0
  var visits = List.filled(paths.size(), 0.0)
  for loop_id in reverse 0..chances.loops.count {
    members = chances.loops.members(loop_id)
    for index, amount in flow.visits_in(members) {
      visits[members[index]] = amount
      flow.pass_out(members[index], amount)
    }
  }

  var by_route = List.filled(pipeline.routes.size, 0.0)
  for id, link in paths.links {
    by_route[link.route] += visits[link.from] * chances.of_link[id]
  }

  Estimate { by_route, is_rough: flow.is_rough }
}

type Flow {
  paths: read Paths,
  chances: read Chances,
  max_small: Size,
  arriving: List<F64>,  // for each place, the traffic that comes to it from outside its loop
  steps_left: Int,
  is_rough: Bool = false,
}

// How often the average packet visits each member of one loop.
fn Flow.visits_in(edit self, members: [u32]) -> List<F64> {
  // 1. A small loop is solved at once, which only fails if packets as good as never leave it.
  if members.size <= @max_small and balance.solve(@equations_of(members)) is some(visits) {
    return visits
  }

  // 2. Any other loop is followed first. That takes none of the steps for solving, it's all that a
  // loop needs if packets soon leave it, and it gives a guess to fall back on.
  equations = @equations_of(members)
  var rounds = Rounds.new(equations)
  guess = rounds.guess_visits()

  // 3. A loop that's never left has no true figures, so its rounds are all that count.
  if equations.leaving.all(chance => chance == 0.0) { return guess }

  // 4. If following it can't confirm its figures, it's solved. If that fails too, they're rough.
  exact = rounds.confirmed_visits() else sparse.solve(equations, edit @steps_left) else {
    @is_rough = true
    return guess
  }

  List.filled_by(guess.size, place => corrected(guess[place], exact[place]))
}

// A guess that's right stays as it is, since its last digits decide ties between copies.
fn corrected(guess: F64, exact: F64) -> F64 {
  if (guess - exact).abs() > exact * tolerance { exact } else { guess }
}

fn Flow.equations_of(self, members: [u32]) -> Equations {
  @chances.equations(@paths, members, @arriving)
}

// Passes on the traffic that leaves its loop from this place, once its visits are known.
fn Flow.pass_out(edit self, place: u32, visits: F64) {
  for id in @paths.forward.out_edges(place) {
    link = @paths.links[id]
    if not @chances.stays_in_loop(link) { @arriving[link.to] += visits * @chances.of_link[id] }
  }
}
