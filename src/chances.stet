// Turns the routes' shares into the chances that a packet goes from one place to another.

import graph
import ./balance { Equations, Move }
import ./paths { Link, Paths }
import ./pipeline { Pipeline, Share }

// What becomes of a packet at each place: it takes one of the links, or its path ends there.
// `loops` leaves out the links that have no chance, so a part that's never left is a loop of its
// own.
pub type Chances {
  pub readonly of_link: List<F64>,
  of_ending: List<F64>,
  pub readonly loops: graph.Components,
  index_in_loop: List<u32>,  // for each place, among its loop's members
}

pub fn Chances.new(pipeline: Pipeline, paths: Paths) -> Chances {
  all_traffic: Share = 100
  var ending_shares = List.filled(pipeline.nodes.size, all_traffic)
  for route in pipeline.routes { ending_shares[route.from] -= route.share }

  var of_link = List.filled(paths.links.size, 0.0), of_ending = List.filled(paths.size(), 0.0)
  for place, node in paths.nodes {
    // A route that has reached its limit has no link here, and its share goes to what's still open.
    links = paths.forward.out_edges(place)
    ending = ending_shares[node].units
    open = ending + links.sum(link => share_units(pipeline, paths, link))
    of_ending[place] = if links.is_empty() {
      1.0
    } else if open == 0 {
      0.0
    } else {
      F64(ending) / F64(open)
    }

    for link in links {
      of_link[link] = if open == 0 {
        1.0 / F64(links.size)
      } else {
        F64(share_units(pipeline, paths, link)) / F64(open)
      }
    }
  }

  taken = graph.Graph.filled_by(paths.size(), (edit successors, place) => {
    for link in paths.forward.out_edges(place) {
      if of_link[link] > 0.0 { successors.add(paths.links[link].to) }
    }
  })

  loops = taken.strongly_connected_components()
  var index_in_loop = List.filled(paths.size(), u32(0))
  for loop_id in 0..loops.count {
    for index, place in loops.members(loop_id) { index_in_loop[place] = u32(index) }
  }

  Chances { of_link, of_ending, loops, index_in_loop }
}

fn share_units(pipeline: Pipeline, paths: Paths, link: u32) -> Int {
  pipeline.routes[paths.links[link].route].share.units
}

pub fn Chances.stays_in_loop(self, link: Link) -> Bool {
  @loops.labels[link.from] == @loops.labels[link.to]
}

// The equations of the loop that has these members. `arriving` has the traffic that comes to each
// place from outside its loop.
pub fn Chances.equations(self, paths: Paths, members: [u32], arriving: [F64]) -> Equations {
  var moves = List.filled(members.size, List<Move>())
  var leaving = members.map(place => @of_ending[place])
  for from, place in members {
    for id in paths.forward.out_edges(place) {
      (link, chance) = (paths.links[id], @of_link[id])
      if not @stays_in_loop(link) {
        leaving[from] += chance
      } else if chance > 0.0 {
        moves[from].push(Move { to: @index_in_loop[link.to], chance })
      }
    }
  }

  Equations { moves, leaving, arriving: members.map(place => arriving[place]) }
}
