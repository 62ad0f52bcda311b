// Unrolls the limited loops that one entry point reaches. The result is a graph with no limits,
// whose walks are exactly the paths that the entry point's packets may take.

part proofs/unrolling

import graph
import ./loops { TurnCounter, Turns, too_many_turns }
import ./pipeline { Node, Pipeline, Route }
import ./rules { Journey, end_of, is_path, may_take }
import ./stage { Stage }

// Limits that share a loop multiply, so a short description could unroll past any machine's memory.
pub const max_repeated_links = 4_000_000

// The entry point's place.
pub const start = 0

// One use of a route, between two places.
pub data Link { from: u32, to: u32, route: u32 }

// A place is a node together with the turns that a packet has made when it gets there.
pub type Paths {
  pub readonly nodes: List<u32>,  // each place's node
  pub readonly links: List<Link>,
  pub readonly links_of_route: List<List<u32>>,
  pub readonly forward: graph.Network,  // Its edges have the numbers of the links.
  pub readonly backward: graph.Network,
  pub readonly loops: graph.Components,  // The last to be reached come first.
}

// Whether following links from the start, by these routes in order, can lead to the place.
pub spec fn reaches(links: [Link], path: [Int], place: Int) -> Bool {
  last = path.last() else return place == start
  any link in links {
    link.route == last and link.to == place and reaches(links, path[..path.size - 1], link.from)
  }
}

pub spec fn unrolls(nodes: [u32], links: [Link], pipeline: Pipeline, entry: Int) -> Bool {
  // No path is lost.
  (every journey: Journey {
    if is_path(pipeline, entry, journey.path) {
      any place in 0..nodes.size { reaches(links, journey.path, place) }
    }
  })
    // None is made up, and each comes to the right stage.
    and (every journey: Journey {
      every place in 0..nodes.size {
        if reaches(links, journey.path, place) {
          is_path(pipeline, entry, journey.path)
            and nodes[place] == end_of(pipeline, entry, journey.path)
        }
      }
    })
    // There's no place that a packet can't get to.
    and (every place in 0..nodes.size {
      any journey: Journey { reaches(links, journey.path, place) }
    })
    and every link in links { link.from < nodes.size and link.to < nodes.size }
}

// What the entry points have in common, so that it's only worked out once.
pub type Unroller { routes_from: List<List<u32>>, counter: TurnCounter, max_repeats: Size }

pub spec fn Unroller.is_for(self, pipeline: Pipeline) -> Bool {
  @counter.is_for(pipeline) and groups_routes(@routes_from, pipeline.routes)
}

pub fn Unroller.new(pipeline: Pipeline, max_repeats: Size = max_repeated_links) -> Unroller {
  claim if succeeds { result.is_for(pipeline) }

  var routes_from = List.filled(pipeline.nodes.size, List<u32>())
  for id, route in pipeline.routes { routes_from[route.from].push(u32(id)) }

  Unroller { routes_from, counter: TurnCounter.new(pipeline), max_repeats }
}

pub fn Unroller.paths_from(self, pipeline: Pipeline, entry: Size) -> Paths {
  proved require @is_for(pipeline)
  claim if succeeds { unrolls(result.nodes, result.links, pipeline, entry) }

  var places: List<(u32, Turns)> = [(u32(entry), 0)]
  var place_ids = Map<(u32, Turns), u32>(), links = List<Link>()
  var from = start, repeats = 0
  while from < places.size {
    // Each place before `from` has a link for every route that's open there.
    invariant is_unrolled_up_to(from, @counter, pipeline, entry, places, links)
    invariant every place, id in place_ids { places.get(id) == place }

    (node, turns) = places[from]
    for index, route in @routes_from[node] {
      invariant is_unrolled_up_to(from, @counter, pipeline, entry, places, links)
      invariant every place, id in place_ids { places.get(id) == place }
      invariant places.get(from) == (node, turns)
      invariant every tried in @routes_from[node][..index] {
        if @counter.is_open(turns, tried) { has_link(links, from, tried) }
      }

      turns_after = @counter.after(turns, route) else continue
      if turns > 0 { repeats += 1 }
      if repeats > @max_repeats { fail too_many_turns(pipeline, node) }

      place = (u32(pipeline.routes[route].to), turns_after)
      to = place_ids.get_or_insert(place, u32(places.size))
      if to == places.size { places.push(place) }
      links.push(Link { from: u32(from), to, route })
    }

    from += 1
  }

  nodes = places.map(((node, _)) => node)
  proof search_unrolls(@counter, pipeline, entry, places, nodes, links)
  Paths.new(nodes, links, pipeline.routes.size)
}

fn Paths.new(take nodes: List<u32>, take links: List<Link>, route_count: Size) -> Paths {
  claim result.nodes == old nodes and result.links == old links

  var links_of_route = List.filled(route_count, List<u32>())
  for id, link in links { links_of_route[link.route].push(u32(id)) }

  forward = graph.Network.from_edges(nodes.size, links.map(link => (Int(link.from), Int(link.to))))
    else panic("links join places that were found")
  Paths {
    nodes,
    links,
    links_of_route,
    backward: forward.reversed(),
    loops: forward.graph.strongly_connected_components(),
    forward,
  }
}

pub fn Paths.size(self) -> Size { @nodes.size }

pub fn Paths.entry(self, pipeline: Pipeline) -> read Node { pipeline.nodes[@nodes[start]] }

pub fn Paths.stage(self, pipeline: Pipeline, place: Size) -> read Stage {
  pipeline.nodes[@nodes[place]].stage
}
