// The graph of stages, as an engineer describes it.

import graph
import ./alignment { Boundary }
import ./stage { ByteCount, Stage }

pub type Share = Decimal(6)
pub type Percent = Share where 0 <= it <= 100
pub type Limit = Int where it >= 1

// A stage or an entry point. An entry point has a payload, and its stage has no steps.
pub data Node {
  name: Text,
  line: Size,
  stage: Stage,
  max_payload: ByteCount?,
  offset: ByteCount? = none,  // the one that an entry point fixes
  pool: Size? = none,         // the one that an entry point names
}

pub data Route {
  from: Size,
  to: Size,
  line: Size,
  share: Percent,  // of the packets that leave `from`
  limit: Limit?,   // how often one packet may take this route
}

// Each of a pool's buffers has `size` bytes, at an address that's a multiple of `boundary`.
pub data Pool { name: Text, line: Size, size: ByteCount, boundary: Boundary }

pub data Pipeline { nodes: List<Node>, routes: List<Route>, pools: List<Pool> }

// Why a description is refused, and the line to look at, if there's one.
pub data Mistake { line: Size?, message: Text }

pub fn Pipeline.entries(self) -> List<Int> {
  var entries = List<Int>()
  for id, node in @nodes {
    if node.max_payload is not none { entries.push(id) }
  }

  entries
}

pub fn Pipeline.route_ids(self) -> List<u32> { List.filled_by(@routes.size, id => u32(id)) }

pub fn Pipeline.route_name(self, route: Route) -> Text {
  "{@nodes[route.from].name} -> {@nodes[route.to].name}"
}

// Each edge has the number of its route.
pub fn Pipeline.network(self) -> graph.Network {
  graph.Network.from_edges(@nodes.size, @routes.map(route => (Int(route.from), Int(route.to))))
    else panic("routes join declared nodes")
}
