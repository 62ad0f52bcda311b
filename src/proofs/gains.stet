// Why a largest gain for each node rules out a loop that keeps growing.

part of loops

spec fn stays_under(pipeline: Pipeline, end: End, max_gains: [Int], route: Route) -> Bool {
  route.limit is not none
    or (max_gains.get(route.from) else 0) + growth_in(pipeline, route.from, end)
      <= (max_gains.get(route.to) else 0)
}

// A chain gains no more than `max_gains` rises along it, so one that ends where it began gains
// nothing.
proof fn chain_stays_under(pipeline: Pipeline, end: End, max_gains: [Int], routes: [Route]) {
  require every route in pipeline.routes { stays_under(pipeline, end, max_gains, route) }
  require routes.size > 0, is_unlimited_chain(pipeline, routes)
  claim routes.sum(route => growth_in(pipeline, route.from, end))
    <= (max_gains.get(routes[routes.size - 1].to) else 0) - (max_gains.get(routes[0].from) else 0)

  if routes.size > 1 {
    chain_stays_under(pipeline, end, max_gains, routes[..routes.size - 1])
  }
}
