// Follows the traffic round a loop, and counts its visits. In a round, each place in turn passes on
// all that's waiting there.

import ./balance { Equations }

// A guess follows the traffic for at most this many rounds, and confirming it for as many again.
const max_rounds = 1000

// A loop has drained once no more than this part of its traffic is left in it.
const negligible_part = 1e-12

// A figure is right if it's off by no more than this part of itself.
pub const tolerance = 1e-10

// Traffic that's far below this may count as none, since a float can't go much lower.
const next_to_nothing = 1e-200

pub type Rounds {
  equations: read Equations,
  waiting: List<F64>,  // for each place, the traffic that has yet to be passed on
  visits: List<F64>,   // and the traffic that has been
  negligible: F64,
  departed: F64 = 0.0,  // the traffic that has left the loop since this was last reset
}

pub fn Rounds.new(equations: Equations) -> Rounds {
  Rounds {
    equations,
    waiting: equations.arriving,
    visits: List.filled(equations.arriving.size, 0.0),
    negligible: equations.arriving.sum() * negligible_part,
  }
}

// Follows the traffic until the loop has drained or the rounds are up, and returns a guess at each
// place's visits.
pub fn Rounds.guess_visits(edit self) -> List<F64> {
  @drain(max_rounds / 2)
  earlier = copy @visits
  if @has_drained() { return earlier }

  // Whatever is still going round at the end is taken to behave as it did in the later rounds. The
  // earlier ones would mislead, since they include the traffic that leaves at once.
  @departed = 0.0
  @drain(max_rounds / 2)
  repeats = if @departed > @negligible { @waiting.sum() / @departed } else { 0.0 }
  List.filled_by(
    earlier.size,
    place => @visits[place] + (@visits[place] - earlier[place]) * repeats,
  )
}

// After a guess, returns visits that are sure to be right, or none if following the traffic can't
// show that. Even a drained loop has a little left, which could matter if it stays for long enough.
pub fn Rounds.confirmed_visits(edit self) -> List<F64>? {
  if not @has_drained() { return none }
  for rounds in max_rounds..2 * max_rounds {
    // The traffic that waits at a place will fare as the traffic that has passed it does, and a
    // packet passes it at most once a round. So no figure can grow by more than this part a round.
    var growth_per_round = 0.0
    for place, amount in @waiting {
      growth_per_round += amount / (@visits[place] + next_to_nothing)
    }

    if growth_per_round * F64(rounds) <= tolerance { return @visits }
    @go_round()
  }

  none
}

fn Rounds.has_drained(self) -> Bool { @waiting.sum() <= @negligible }

// Goes round until the loop has drained, at least once and at most `limit` times.
fn Rounds.drain(edit self, limit: Int) {
  for _ in 0..limit {
    @go_round()
    if @has_drained() { return }
  }
}

fn Rounds.go_round(edit self) {
  for place, moves in reverse @equations.moves {
    amount = replace(edit @waiting[place], 0.0)
    @visits[place] += amount
    for move in moves { @waiting[move.to] += amount * move.chance }
    @departed += amount * @equations.leaving[place]
  }
}
