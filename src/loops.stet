// Refuses the loops that no buffer could hold, and counts a packet's turns in the limited ones.

import ./pipeline { Mistake, Pipeline, Route }
import ./stage { Growth, Stage }

// Fails if a packet could keep growing at either end. It makes no difference that the other end
// shrinks as much, since the packet would still creep out of its buffer.
pub fn check_bounded(pipeline: Pipeline) {
  check_end(pipeline, "header", visited => visited.head_growth)
  check_end(pipeline, "trailer", visited => visited.tail_growth)
}

fn check_end(pipeline: Pipeline, part: Str, growth_of: fn(Stage) -> Growth) {
  unlimited = Pipeline { ..pipeline, routes: pipeline.routes.filter(route => route.limit is none) }
  growth = unlimited.routes.map(route => growth_of(pipeline.nodes[route.from].stage))
  every_node = List.filled_by(pipeline.nodes.size, id => Int(id))

  // allow(slow-guard): one pass over the nodes, which the search makes anyway
  _ = unlimited.network().bellman_ford(every_node, growth.map(bytes => i32(-bytes))) catch cycle {
    // The message starts at the loop's first route in the file, wherever the search came upon it.
    first = cycle.edges.find_min_by(edge => edge) else panic("a cycle has an edge")
    routes = (cycle.edges[first..] + cycle.edges[..first]).map(edge => unlimited.routes[edge])
    names = [routes[0].from] + routes.map(route => route.to)
    path = names.map(id => pipeline.nodes[id].name).join(" -> ")
    bytes = cycle.edges.sum(edge => Int(growth[edge])).with_noun("byte", "bytes")
    fail Mistake {
      line: routes[0].line,
      message: "the loop {path} adds {bytes} of {part} on each turn, so one of its routes needs a limit",
    }
  }
}

// How often a packet has taken each limited route of the loop that it's in, as the digits of one
// number. A loop is a strongly connected component here. A packet that leaves one can never come
// back, so its count starts again at 0, and the limits of separate loops don't multiply.
pub type Turns = Int where it >= 0

type Counting = leaves_loop | uncounted | counted(digit_value: Int, limit: Int)

pub type TurnCounter { by_route: List<Counting> }

pub fn TurnCounter.new(pipeline: Pipeline) -> TurnCounter {
  loops = pipeline.network().graph.strongly_connected_components()
  var next_digit_value = List.filled(loops.count, 1), by_route = List<Counting>()
  for route in pipeline.routes {
    loop_id = loops.labels[route.from]
    if loops.labels[route.to] != loop_id {
      by_route.push(:leaves_loop)
    } else if route.limit is some(limit) {
      digit_value = next_digit_value[loop_id]
      by_route.push(:counted(digit_value, limit))
      next_digit_value[loop_id] =
        Int.of(i128(digit_value) * (i128(limit) + 1)) else fail too_many_turns(route)
    } else {
      by_route.push(:uncounted)
    }
  }

  TurnCounter { by_route }
}

// A packet's turns after it takes a route, or none if it has reached that route's limit.
pub fn TurnCounter.after(self, turns: Turns, route_id: Size) -> Turns? {
  match @by_route[route_id] {
    :leaves_loop => 0
    :uncounted => turns
    :counted(digit_value, limit) => if turns / digit_value % (limit + 1) < limit {
      turns + digit_value
    } else {
      none
    }
  }
}

pub fn too_many_turns(route: Route) -> Mistake {
  Mistake {
    line: route.line,
    message: "the limits in this route's loop allow too many combinations of turns to follow",
  }
}
