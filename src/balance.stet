// Solves the balance equations of a loop: each place is visited as often as packets come to it.

// The chance that a packet goes on to one of the loop's places, which are numbered from 0.
pub data Move { to: u32, chance: F64 }

// For each place: its moves, of which no two go to the same place, the chance that a packet makes
// none of them, and the traffic that arrives from outside the loop.
pub data Equations { moves: List<List<Move>>, leaving: List<F64>, arriving: List<F64> }

// A loop that's visited more often than this is as good as never left, and could overflow a float.
pub const max_visits = 1e18

// Returns each place's visits, or none if packets as good as never leave. It can take the cube of
// the loop's size.
//
// This is Gaussian elimination in the form of Grassmann, Taksar and Heyman. It never subtracts, so
// it keeps its precision however small the chance of leaving is.
pub fn solve(take equations: Equations) -> List<F64>? {
  var leaving = take equations.leaving, arriving = take equations.arriving
  var moving_on = List.filled(leaving.size, 0.0)
  var moves = equations.moves.map(onward => chances_by_place(onward, leaving.size))

  // Each place is taken out in turn, and whatever came to it goes straight to where it leads.
  for place in reverse 0..moves.size {
    onward = copy moves[place][..place]
    moving_on[place] = leaving[place] + onward.sum()
    if moving_on[place] == 0.0 { return none }

    for other in 0..place {
      arriving[other] += arriving[place] * onward[other] / moving_on[place]
      passed_on = moves[other][place] / moving_on[place]
      if passed_on == 0.0 { continue }
      leaving[other] += passed_on * leaving[place]
      for to, chance in onward { moves[other][to] += passed_on * chance }
    }
  }

  // Then they're put back, and each one's visits follow from those of the places before it.
  var visits = List<F64>()
  for place in 0..moves.size {
    var incoming = arriving[place]
    for other, amount in visits { incoming += amount * moves[other][place] }
    visits.push(incoming / moving_on[place])
  }

  if visits.all(amount => amount <= max_visits) { visits } else { none }
}

fn chances_by_place(moves: [Move], place_count: Size) -> List<F64> {
  var chances = List.filled(place_count, 0.0)
  for move in moves { chances[move.to] = move.chance }

  chances
}
