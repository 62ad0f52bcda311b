// Why ceilings rule out a loop that keeps growing.

part of loops

spec fn stays_under(pipeline: Pipeline, end: End, ceilings: [Int], route: Route) -> Bool {
  route.limit is not none
    or (ceilings.get(route.from) else 0) + growth_in(pipeline, route.from, end)
      <= (ceilings.get(route.to) else 0)
}

// A chain gains no more than its ceilings rise, so one that ends where it began gains nothing.
proof fn chain_stays_under(pipeline: Pipeline, end: End, ceilings: [Int], routes: [Route]) {
  require every route in pipeline.routes { stays_under(pipeline, end, ceilings, route) }
  require routes.size > 0, is_unlimited_chain(pipeline, routes)
  claim routes.sum(route => growth_in(pipeline, route.from, end))
    <= (ceilings.get(routes[routes.size - 1].to) else 0) - (ceilings.get(routes[0].from) else 0)

  if routes.size > 1 {
    chain_stays_under(pipeline, end, ceilings, routes[..routes.size - 1])
  }
}
