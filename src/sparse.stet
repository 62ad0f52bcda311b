// Solves the balance equations of a large loop, in which few pairs of places have a link.
//
// Places are taken out as in balance.stet, but those with the fewest links go first. So a chain
// takes time in proportion to its length. Once the rest are closely linked, balance.stet has them.

import ./balance { Equations, Move }

// A step changes one of balance.stet's moves. Changing one in a Map takes about this many.
const steps_per_move = 32

// Returns each place's visits. It's none if that would take more steps than are left, or if packets
// as good as never leave.
pub fn solve(equations: Equations, edit steps_left: Int) -> List<F64>? {
  var rest = Rest.new(equations), removed = List<Removal>()
  while rest.cheapest() is some(place) {
    // The places that are left seldom get cheaper, so this stops if they'd take too long at this
    // price.
    (count, steps) = (rest.places.size, rest.steps_for(place))
    if steps >= count * count or steps > steps_left / count { break }
    steps_left -= steps
    removed.push(try rest.remove(place))
  }

  core = rest.places.keys()
  if core.size * core.size / 3 > steps_left / core.size { return none }
  steps_left -= core.size.pow(3) / 3

  var visits = List.filled(core.size + removed.size, 0.0)
  for index, amount in try balance.solve(rest.among(core)) { visits[core[index]] = amount }
  for removal in reverse removed {
    incoming = removal.sources.sum(((from, chance)) => visits[from] * chance)
    visits[removal.place] = (removal.arriving + incoming) / removal.moving_on
  }

  if visits.all(amount => amount <= balance.max_visits) { visits } else { none }
}

// What it takes to put a place back: the traffic and the moves that came to it, and the chance that
// a packet went on from it.
data Removal { place: u32, arriving: F64, sources: List<(u32, F64)>, moving_on: F64 }

// The places that haven't been taken out.
type Rest {
  places: Set<u32>,
  moves: List<Map<u32, F64>>,  // for each place, the chance of going to each other one
  leaving: List<F64>,
  arriving: List<F64>,
  sources: List<Set<u32>>,              // for each place, those that have a move to it
  by_steps: Heap<(Int, u32)> = Heap(),  // It has old entries too, which are skipped.
}

fn Rest.new(equations: Equations) -> Rest {
  count = equations.moves.size
  var moves = List.filled(count, Map<u32, F64>()), sources = List.filled(count, Set<u32>())
  for from, onward in equations.moves {
    for move in onward {
      if move.to == from { continue }
      moves[from][move.to] = move.chance
      sources[move.to].add(u32(from))
    }
  }

  places = List.filled_by(count, place => u32(place))
  var rest = Rest {
    places: Set.of(places),
    moves,
    leaving: equations.leaving,
    arriving: equations.arriving,
    sources,
  }

  for place in places { rest.queue(place) }

  rest
}

fn Rest.steps_for(self, place: u32) -> Int {
  @sources[place].size * @moves[place].size * steps_per_move
}

fn Rest.queue(edit self, place: u32) { @by_steps.push((@steps_for(place), place), (a, b) => a < b) }

// The place that takes the fewest steps to take out, unless it's the last.
fn Rest.cheapest(edit self) -> u32? {
  if @places.size == 1 { return none }
  loop {
    (steps, place) = @by_steps.pop((a, b) => a < b) else panic("each place is queued")
    if @places.has(place) and steps == @steps_for(place) { return place }
  }
}

// Whatever came to the place goes straight to where it leads. It's none if packets never go on.
fn Rest.remove(edit self, place: u32) -> Removal? {
  onward = replace(edit @moves[place], Map()).into_list()
  (leaving, arriving) = (@leaving[place], @arriving[place])
  moving_on = leaving + onward.sum(((_, chance)) => chance)
  if moving_on == 0.0 { return none }

  var sources = List<(u32, F64)>()
  for from in replace(edit @sources[place], Set()) {
    edit moves = @moves[from]
    chance = moves.swap_remove(place) else panic("a source has a move to the place")
    sources.push((from, chance))
    passed_on = chance / moving_on
    @leaving[from] += passed_on * leaving
    for (to, onward_chance) in onward {
      if to == from { continue }
      size_before = moves.size
      moves.get_or_insert(to, 0.0) += passed_on * onward_chance
      if moves.size > size_before { @sources[to].add(from) }
    }
  }

  for (to, chance) in onward {
    @arriving[to] += arriving * chance / moving_on
    @sources[to].swap_remove(place)
  }

  @places.swap_remove(place)
  for (neighbor, _) in sources + onward { @queue(neighbor) }

  Removal { place, arriving, sources, moving_on }
}

// The equations of the places that are left, which are numbered as in `core`.
fn Rest.among(self, core: [u32]) -> Equations {
  var indexes = List.filled(@moves.size, u32(0))
  for index, place in core { indexes[place] = u32(index) }

  Equations {
    moves: core.map(from => @moves[from].map((to, chance) => Move { to: indexes[to], chance })),
    leaving: core.map(place => @leaving[place]),
    arriving: core.map(place => @arriving[place]),
  }
}
