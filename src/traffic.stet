// Estimates how much of an entry point's traffic takes each route. Only the choice among copies
// depends on this. Safety doesn't, since a path counts however rare it is.

import graph
import ./balance { Equations }
import ./paths { Link, Paths, start }
import ./pipeline { Pipeline, Share }

// Solving a loop exactly can take the cube of its size.
const max_solved_places = 500

// In a larger loop, or one that's never left, traffic is followed until next to none is left in it,
// or for this many rounds.
const max_rounds = 1000
const negligible_part = 1e-12

// For each route, how many times the average packet takes it.
pub fn estimate(
  pipeline: Pipeline,
  paths: Paths,
  max_solved: Size = max_solved_places,
) -> List<F64> {
  chances = link_chances(pipeline, paths)
  var flow = Flow {
    waiting: List.filled(paths.size(), 0.0),
    visits: List.filled(paths.size(), 0.0),
  }

  flow.waiting[start] = 1.0
  for loop_id in reverse 0..chances.loops.count {
    members = chances.loops.members(loop_id)
    if not flow.solve(paths, chances, members, max_solved) { flow.follow(paths, chances, members) }
    flow.pass_out(paths, chances, members)
  }

  var traffic = List.filled(pipeline.routes.size, 0.0)
  for id, link in paths.links {
    traffic[link.route] += flow.visits[link.from] * chances.of_link[id]
  }

  traffic
}

// What becomes of a packet at each place: it takes one of the links, or its path ends there.
// `loops` leaves out the links that have no chance, so a part that's never left is a loop of its
// own.
type Chances { of_link: List<F64>, of_ending: List<F64>, loops: graph.Components }

fn Chances.stays_in_loop(self, link: Link) -> Bool {
  @loops.labels[link.from] == @loops.labels[link.to]
}

fn link_chances(pipeline: Pipeline, paths: Paths) -> Chances {
  all_traffic: Share = 100
  var ending_shares = List.filled(pipeline.nodes.size, all_traffic)
  for route in pipeline.routes { ending_shares[route.from] -= route.share }

  var of_link = List.filled(paths.links.size, 0.0), of_ending = List.filled(paths.size(), 0.0)
  for place, node in paths.nodes {
    // A route that has reached its limit has no link here, and its share goes to what's still open.
    links = paths.forward.out_edges(place)
    ending = ending_shares[node].units
    open = ending + links.sum(link => share_units(pipeline, paths, link))
    of_ending[place] = if links.is_empty() {
      1.0
    } else if open == 0 {
      0.0
    } else {
      F64(ending) / F64(open)
    }

    for link in links {
      of_link[link] = if open == 0 {
        1.0 / F64(links.size)
      } else {
        F64(share_units(pipeline, paths, link)) / F64(open)
      }
    }
  }

  taken = graph.Graph.filled_by(paths.size(), (edit successors, place) => {
    for link in paths.forward.out_edges(place) {
      if of_link[link] > 0.0 { successors.add(paths.links[link].to) }
    }
  })

  Chances { of_link, of_ending, loops: taken.strongly_connected_components() }
}

fn share_units(pipeline: Pipeline, paths: Paths, link: u32) -> Int {
  pipeline.routes[paths.links[link].route].share.units
}

// For each place, the traffic that has yet to be passed on, and the traffic that has been.
type Flow { waiting: List<F64>, visits: List<F64> }

// Works out a loop's visits exactly, or returns false if it's too large or is never left. A place
// that's in no loop counts as a loop of its own.
fn Flow.solve(edit self, paths: Paths, chances: Chances, members: [u32], max_solved: Size) -> Bool {
  if members.size > max_solved { return false }

  var equations = Equations {
    moves: List.filled(members.size, List.filled(members.size, 0.0)),
    leaving: members.map(place => chances.of_ending[place]),
    arriving: members.map(place => @waiting[place]),
  }

  for from, place in members {
    for link in paths.forward.out_edges(place) {
      if members.find(paths.links[link].to) is some(to) {
        equations.moves[from][to] += chances.of_link[link]
      } else {
        equations.leaving[from] += chances.of_link[link]
      }
    }
  }

  visits = balance.solve(equations) else return false
  for index, place in members { @visits[place] = visits[index] }

  true
}

fn Flow.follow(edit self, paths: Paths, chances: Chances, members: [u32]) {
  negligible = @waiting_at(members) * negligible_part
  _ = @go_round(paths, chances, members, negligible)
  if @waiting_at(members) > negligible {
    // Whatever is still going round at the end is taken to behave as it did in the later rounds.
    // The earlier ones would mislead, since they include the traffic that leaves at once.
    early_visits = members.map(place => @visits[place])
    left = @go_round(paths, chances, members, negligible)
    repeats = if left > negligible { @waiting_at(members) / left } else { 0.0 }
    for index, place in members {
      @visits[place] += (@visits[place] - early_visits[index]) * repeats
    }
  }
}

// Passes on the traffic that leaves a loop, once its visits are known.
fn Flow.pass_out(edit self, paths: Paths, chances: Chances, members: [u32]) {
  for place in members {
    for link in paths.forward.out_edges(place) {
      if not chances.stays_in_loop(paths.links[link]) {
        @waiting[paths.links[link].to] += @visits[place] * chances.of_link[link]
      }
    }
  }
}

fn Flow.waiting_at(self, places: [u32]) -> F64 { places.sum(place => @waiting[place]) }

// Follows a loop's traffic for up to half of the rounds, and returns how much of it left the loop.
fn Flow.go_round(
  edit self,
  paths: Paths,
  chances: Chances,
  members: [u32],
  negligible: F64,
) -> F64 {
  var left = 0.0
  for _ in 0..max_rounds / 2 {
    for place in reverse members { left += @go_on_from(paths, chances, place) }
    if @waiting_at(members) <= negligible { break }
  }

  left
}

// Passes on the traffic that stays in the place's loop, and returns how much doesn't stay.
fn Flow.go_on_from(edit self, paths: Paths, chances: Chances, place: u32) -> F64 {
  amount = replace(edit @waiting[place], 0.0)
  @visits[place] += amount
  var leaving = chances.of_ending[place]
  for link in paths.forward.out_edges(place) {
    if chances.stays_in_loop(paths.links[link]) {
      @waiting[paths.links[link].to] += amount * chances.of_link[link]
    } else {
      leaving += chances.of_link[link]
    }
  }

  amount * leaving
}
