// Refuses the loops that no buffer could hold, and counts a packet's turns in the limited ones.

part proofs/gains, proofs/turns

import ./pipeline { Limit, Mistake, Pipeline, Route }
import ./rules {
  Loop, growth_in, has_growing_loop, is_growing_loop, is_under_limit, is_unlimited_chain,
}
import ./stage { End, Growth }

// Fails if a packet could keep growing at either end. It makes no difference that the other end
// shrinks as much, since the packet would still creep out of its buffer.
pub fn check_bounded(pipeline: Pipeline) {
  claim fails == (has_growing_loop(pipeline, :header) or has_growing_loop(pipeline, :trailer))

  check_end(pipeline, :header)
  check_end(pipeline, :trailer)
}

fn check_end(pipeline: Pipeline, end: End) {
  claim fails == has_growing_loop(pipeline, end)

  // The search isn't proved, so whichever answer it gives is checked.
  match search(pipeline, end) {
    :bounded(max_gains) => {
      if not rules_out_growth(pipeline, end, max_gains) {
        panic("the search missed a growing loop")
      }
    }
    :grows(route_ids) => {
      if not keeps_growing(pipeline, end, route_ids) { panic("the search found a harmless loop") }
      fail needs_a_limit(pipeline, end, route_ids.map(id => pipeline.routes[id]))
    }
  }
}

// `max_gains` has the most that a packet can gain on its way to each node, by routes with no limit.
type Finding = bounded(max_gains: List<Int>) | grows(route_ids: List<Size>)

fn search(pipeline: Pipeline, end: End) -> Finding {
  ids = List
    .filled_by(pipeline.routes.size, id => id)
    .filter(id => pipeline.routes[id].limit is none)
  unlimited = Pipeline { ..pipeline, routes: ids.map(id => pipeline.routes[id]) }
  costs = unlimited.routes.map(route => i32(-growth_before(pipeline, route, end)))
  every_node = List.filled_by(pipeline.nodes.size, id => Int(id))

  // allow(slow-guard): one pass over the nodes, which the search makes anyway
  cheapest = unlimited.network().bellman_ford(every_node, costs) catch cycle {
    // The message starts at the loop's first route in the file, wherever the search came upon it.
    first = cycle.edges.find_min_by(edge => edge) else panic("a cycle has an edge")
    return :grows((cycle.edges[first..] + cycle.edges[..first]).map(edge => ids[edge]))
  }

  :bounded(every_node.map(id => -(cheapest.cost(id) else panic("every node is a start"))))
}

fn needs_a_limit(pipeline: Pipeline, end: End, routes: [Route]) -> Mistake {
  names = [routes[0].from] + routes.map(route => route.to)
  path = names.map(id => pipeline.nodes[id].name).join(" -> ")
  bytes = routes.sum(route => Int(growth_before(pipeline, route, end))).with_noun("byte", "bytes")
  Mistake {
    line: routes[0].line,
    message: "the loop {path} adds {bytes} of {end.name} on each turn, so one of its routes needs a limit",
  }
}

fn growth_before(pipeline: Pipeline, route: Route, end: End) -> Growth {
  claim result == growth_in(pipeline, route.from, end)

  pipeline.nodes[route.from].stage.growth_at(end)
}

fn keeps_growing(pipeline: Pipeline, end: End, route_ids: [Size]) -> Bool {
  claim if result { has_growing_loop(pipeline, end) }

  routes = route_ids.map(id => pipeline.routes[id])
  last = routes.last() else return false
  var node = last.to, gained = 0
  for index, route in routes {
    invariant is_unlimited_chain(pipeline, routes[..index])
    invariant node == if index == 0 { last.to } else { routes[index - 1].to }
    invariant index == 0 or routes[0].from == last.to
    invariant gained == routes[..index].sum(done => growth_in(pipeline, done.from, end))

    if route.from != node or route.limit is not none { return false }
    gained += growth_before(pipeline, route, end)
    node = route.to
  }

  gained > 0
}

fn rules_out_growth(pipeline: Pipeline, end: End, max_gains: [Int]) -> Bool {
  claim if result { not has_growing_loop(pipeline, end) }

  for route in pipeline.routes {
    if route.limit is not none { continue }
    if max_gains[route.from] + growth_before(pipeline, route, end) > max_gains[route.to] {
      return false
    }
  }

  prove every found: Loop { not is_growing_loop(pipeline, found.routes, end) } by {
    if found.routes.size > 0 and is_unlimited_chain(pipeline, found.routes) {
      chain_stays_under(pipeline, end, max_gains, found.routes)
    }
  }

  true
}

// How often a packet has taken each limited route of the loop that it's in, as the digits of one
// number. A loop is a strongly connected component here. A packet that leaves one can never come
// back, so its count starts again at 0, and the limits of separate loops don't multiply.
pub type Turns = Int where it >= 0

type DigitValue = Int where it >= 1
type Counting = leaves_loop | uncounted | counted(digit_value: DigitValue, limit: Limit)

pub type TurnCounter { by_route: List<Counting>, loop_ids: ProofOnly<List<u32>> }

pub fn TurnCounter.new(pipeline: Pipeline) -> TurnCounter {
  claim if succeeds { result.is_for(pipeline) }

  loops = pipeline.network().graph.strongly_connected_components()
  var next_digit_value = List.filled(loops.count, 1), by_route = List<Counting>()
  for id, route in pipeline.routes {
    invariant by_route.size == id and next_digit_value.size == loops.count

    // A loop's next digit is above all that it has so far, so no two of them overlap.
    invariant are_digits_apart(by_route, pipeline.routes, loops.labels)
    invariant every done in 0..id {
      every other in 0..next_digit_value.size {
        if loop_of(loops.labels, pipeline.routes[done].to) == other {
          fits_below(by_route[done], next_digit_value[other])
        }
      }
    }

    loop_id = loops.labels[route.from]
    if loops.labels[route.to] > loop_id { panic("a route never leads to a loop with a higher id") }
    if loops.labels[route.to] != loop_id {
      by_route.push(:leaves_loop)
    } else if route.limit is some(limit) {
      digit_value = next_digit_value[loop_id]
      by_route.push(:counted(digit_value, limit))
      next_digit_value[loop_id] =
        Int.of(i128(digit_value) * (i128(limit) + 1)) else fail too_many_turns(pipeline, route.from)
    } else {
      by_route.push(:uncounted)
    }
  }

  TurnCounter { by_route, loop_ids: proof_only(loops.labels) }
}

// A packet's turns after it takes a route, or none if it has reached that route's limit.
pub fn TurnCounter.after(self, turns: Turns, route_id: Size) -> Turns? {
  claim (result is some(next) and @moves(turns, route_id, next))
    or (result is none and not @is_open(turns, route_id))

  match @by_route[route_id] {
    :leaves_loop => 0
    :uncounted => turns
    :counted(digit_value, limit) => if turns / digit_value % (limit + 1) < limit {
      turns + digit_value
    } else {
      none
    }
  }
}

// Points at the highest limit in the node's loop, which is the likeliest to be the cause.
pub fn too_many_turns(pipeline: Pipeline, node: Size) -> Mistake {
  loop_ids = pipeline.network().graph.strongly_connected_components().labels
  in_loop = pipeline.routes.filter(
    route => loop_ids[route.from] == loop_ids[node] and loop_ids[route.to] == loop_ids[node]
  )
  highest = in_loop.max_by(route => route.limit else 0) else panic("turns are only made in a loop")
  Mistake {
    line: highest.line,
    message: "the limits in this route's loop allow too many combinations of turns to follow",
  }
}
