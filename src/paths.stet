// Unrolls the limited loops that one entry point reaches. The result is a graph with no limits,
// whose walks are exactly the paths that the entry point's packets may take.

import graph
import ./loops { TurnCounter, Turns, too_many_turns }
import ./pipeline { Pipeline }
import ./stage { Stage }

// Limits that share a loop multiply, so a short description could unroll past any machine's memory.
pub const max_repeated_links = 4_000_000

// The entry point's place.
pub const start = 0

// One use of a route, between two places.
pub data Link { from: u32, to: u32, route: u32 }

// A place is a node together with the turns that a packet has made when it gets there.
pub type Paths {
  pub readonly nodes: List<u32>,  // each place's node
  pub readonly links: List<Link>,
  pub readonly links_of_route: List<List<u32>>,
  pub readonly forward: graph.Network,  // Its edges have the numbers of the links.
  pub readonly backward: graph.Network,
  pub readonly loops: graph.Components,  // The last to be reached come first.
}

// What the entry points have in common, so that it's only worked out once.
pub type Unroller { routes: graph.Network, counter: TurnCounter, max_repeats: Size }

pub fn Unroller.new(pipeline: Pipeline, max_repeats: Size = max_repeated_links) -> Unroller {
  Unroller { routes: pipeline.network(), counter: TurnCounter.new(pipeline), max_repeats }
}

pub fn Unroller.paths_from(self, pipeline: Pipeline, entry: Size) -> Paths {
  var places: List<(u32, Turns)> = [(u32(entry), 0)]
  var place_ids = Map<(u32, Turns), u32>(), links = List<Link>()
  var from = start, repeats = 0
  while from < places.size {
    (node, turns) = places[from]
    for route in @routes.out_edges(node) {
      turns_after = @counter.after(turns, route) else continue
      if turns > 0 { repeats += 1 }
      if repeats > @max_repeats { fail too_many_turns(pipeline.routes[route]) }

      place = (u32(pipeline.routes[route].to), turns_after)
      to = place_ids.get_or_insert(place, u32(places.size))
      if to == places.size { places.push(place) }
      links.push(Link { from: u32(from), to, route })
    }

    from += 1
  }

  Paths.new(places.map(((node, _)) => node), links, pipeline.routes.size)
}

fn Paths.new(take nodes: List<u32>, take links: List<Link>, route_count: Size) -> Paths {
  var links_of_route = List.filled(route_count, List<u32>())
  for id, link in links { links_of_route[link.route].push(u32(id)) }

  forward = graph.Network.from_edges(nodes.size, links.map(link => (Int(link.from), Int(link.to))))
    else panic("links join places that were found")
  Paths {
    nodes,
    links,
    links_of_route,
    backward: forward.reversed(),
    loops: forward.graph.strongly_connected_components(),
    forward,
  }
}

pub fn Paths.size(self) -> Size { @nodes.size }

pub fn Paths.stage(self, pipeline: Pipeline, place: Size) -> read Stage {
  pipeline.nodes[@nodes[place]].stage
}
