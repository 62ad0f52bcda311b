// Estimates how much of an entry point's traffic takes each route. Only the choice among copies
// depends on this. Safety doesn't, since a path counts however rare it is.

import ./paths { Paths, start }
import ./pipeline { Pipeline, Share }

// Traffic is followed around a loop that has no limit until next to none is left in it, or for this
// many rounds.
const max_rounds = 1000
const negligible_part = 1e-12

// For each route, how many times the average packet takes it.
pub fn estimate(pipeline: Pipeline, paths: Paths) -> List<F64> {
  chances = link_chances(pipeline, paths)
  var flow = Flow {
    waiting: List.filled(paths.size(), 0.0),
    visits: List.filled(paths.size(), 0.0),
  }

  flow.waiting[start] = 1.0
  for loop_id in reverse 0..paths.loops.count { flow.pass_through(paths, chances, loop_id) }

  var traffic = List.filled(pipeline.routes.size, 0.0)
  for id, link in paths.links {
    traffic[link.route] += flow.visits[link.from] * chances.of_link[id]
  }

  traffic
}

// What becomes of a packet at each place: it takes one of the links, or its path ends there.
type Chances { of_link: List<F64>, of_ending: List<F64> }

fn link_chances(pipeline: Pipeline, paths: Paths) -> Chances {
  all_traffic: Share = 100
  var ending_shares = List.filled(pipeline.nodes.size, all_traffic)
  for route in pipeline.routes { ending_shares[route.from] -= route.share }

  var of_link = List.filled(paths.links.size, 0.0), of_ending = List.filled(paths.size(), 0.0)
  for place, node in paths.nodes {
    // A route that has reached its limit has no link here, and its share goes to what's still open.
    links = paths.forward.out_edges(place)
    ending = ending_shares[node].units
    open = ending + links.sum(link => share_units(pipeline, paths, link))
    of_ending[place] = if links.is_empty() {
      1.0
    } else if open == 0 {
      0.0
    } else {
      F64(ending) / F64(open)
    }

    for link in links {
      of_link[link] = if open == 0 {
        1.0 / F64(links.size)
      } else {
        F64(share_units(pipeline, paths, link)) / F64(open)
      }
    }
  }

  Chances { of_link, of_ending }
}

fn share_units(pipeline: Pipeline, paths: Paths, link: u32) -> Int {
  pipeline.routes[paths.links[link].route].share.units
}

// For each place, the traffic that has yet to be passed on, and the traffic that has been.
type Flow { waiting: List<F64>, visits: List<F64> }

// A place that's in no loop counts as a loop of its own, and takes one round.
fn Flow.pass_through(edit self, paths: Paths, chances: Chances, loop_id: Size) {
  members = paths.loops.members(loop_id)
  negligible = @waiting_at(members) * negligible_part
  _ = @go_round(paths, chances, members, negligible)
  if @waiting_at(members) > negligible {
    // Whatever is still going round at the end is taken to behave as it did in the later rounds.
    // The earlier ones would mislead, since they include the traffic that leaves at once.
    early_visits = members.map(place => @visits[place])
    left = @go_round(paths, chances, members, negligible)
    repeats = if left > negligible { @waiting_at(members) / left } else { 0.0 }
    for index, place in members {
      @visits[place] += (@visits[place] - early_visits[index]) * repeats
    }
  }

  for place in members {
    for link in paths.forward.out_edges(place) {
      to = paths.links[link].to
      if paths.loops.labels[to] != loop_id {
        @waiting[to] += @visits[place] * chances.of_link[link]
      }
    }
  }
}

fn Flow.waiting_at(self, places: [u32]) -> F64 { places.sum(place => @waiting[place]) }

// Follows a loop's traffic for up to half of the rounds, and returns how much of it left the loop.
fn Flow.go_round(
  edit self,
  paths: Paths,
  chances: Chances,
  members: [u32],
  negligible: F64,
) -> F64 {
  var left = 0.0
  for _ in 0..max_rounds / 2 {
    for place in reverse members { left += @go_on_from(paths, chances, place) }
    if @waiting_at(members) <= negligible { break }
  }

  left
}

// Passes on the traffic that stays in the place's loop, and returns how much doesn't stay.
fn Flow.go_on_from(edit self, paths: Paths, chances: Chances, place: u32) -> F64 {
  amount = replace(edit @waiting[place], 0.0)
  @visits[place] += amount
  var leaving = chances.of_ending[place]
  for link in paths.forward.out_edges(place) {
    to = paths.links[link].to
    if paths.loops.labels[to] == paths.loops.labels[place] {
      @waiting[to] += amount * chances.of_link[link]
    } else {
      leaving += chances.of_link[link]
    }
  }

  amount * leaving
}
