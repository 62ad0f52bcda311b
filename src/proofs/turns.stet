// Why the digits of one number close a route exactly when a packet has reached its limit.

part of loops

spec fn loop_of(loop_ids: [u32], node: Int) -> Int { loop_ids.get(node) else 0 }

spec fn digit(turns: Int, digit_value: Int, limit: Int) -> Int {
  if digit_value >= 1 and limit >= 1 { turns / digit_value % (limit + 1) } else { 0 }
}

spec fn suits(counting: Counting, route: Route, loop_ids: [u32]) -> Bool {
  (from, to) = (loop_of(loop_ids, route.from), loop_of(loop_ids, route.to))
  match counting {
    :leaves_loop => to < from
    :uncounted => to == from and route.limit is none
    :counted(_, limit) => to == from and route.limit == limit
  }
}

// Whether a digit with this value would be above all of the route's digit.
spec fn fits_below(counting: Counting, higher_value: Int) -> Bool {
  :counted(digit_value, limit) = counting else return true
  higher_value % (digit_value * (limit + 1)) == 0
}

spec fn are_digits_apart(by_route: [Counting], routes: [Route], loop_ids: [u32]) -> Bool {
  by_route.size <= routes.size and every later in 0..by_route.size {
    every earlier in 0..later {
      if by_route[later] is :counted(digit_value, _)
          and loop_of(loop_ids, routes[earlier].to) == loop_of(loop_ids, routes[later].to) {
        fits_below(by_route[earlier], digit_value)
      }
    }
  }
}

pub spec fn TurnCounter.is_for(self, pipeline: Pipeline) -> Bool {
  @by_route.size == pipeline.routes.size
    and are_digits_apart(@by_route, pipeline.routes, @loop_ids)
    and every id, route in pipeline.routes { suits(@by_route[id], route, @loop_ids) }
}

pub spec fn TurnCounter.is_open(self, turns: Int, route_id: Int) -> Bool {
  some(:counted(digit_value, limit)) = @by_route.get(route_id) else return true
  digit(turns, digit_value, limit) < limit
}

pub spec fn TurnCounter.moves(self, turns: Int, route_id: Int, next: Int) -> Bool {
  counting = @by_route.get(route_id) else return false
  @is_open(turns, route_id)
    and next == match counting {
      :leaves_loop => 0
      :uncounted => turns
      :counted(digit_value, _) => turns + digit_value
    }
}

// A packet at `node` hasn't taken a route into a loop that lies ahead, and each digit says how
// often it has taken a limited route of its present loop.
pub spec fn TurnCounter.records(
  self,
  pipeline: Pipeline,
  path: [Int],
  node: Int,
  turns: Int,
) -> Bool {
  turns >= 0 and every id in 0..pipeline.routes.size {
    @records_route(pipeline, id, path.count_of(id), node, turns)
  }
}

spec fn TurnCounter.records_route(
  self,
  pipeline: Pipeline,
  id: Int,
  times: Int,
  node: Int,
  turns: Int,
) -> Bool {
  route = pipeline.routes.get(id) else return true
  (here, there) = (loop_of(@loop_ids, node), loop_of(@loop_ids, route.to))
  if there < here { return times == 0 }
  some(:counted(digit_value, limit)) = @by_route.get(id) else return true
  there > here or digit(turns, digit_value, limit) == times
}

pub proof fn nothing_is_counted_at_first(counter: TurnCounter, pipeline: Pipeline, entry: Int) {
  claim counter.records(pipeline, [], entry, 0)
}

pub proof fn is_open_until_limit(
  counter: TurnCounter,
  pipeline: Pipeline,
  path: [Int],
  turns: Int,
  id: Int,
) {
  require counter.is_for(pipeline), 0 <= id < pipeline.routes.size
  require counter.records(pipeline, path, pipeline.routes[id].from, turns)
  claim counter.is_open(turns, id) == is_under_limit(pipeline.routes[id], path.count_of(id))
}

pub proof fn each_turn_is_counted(
  counter: TurnCounter,
  pipeline: Pipeline,
  path: [Int],
  turns: Int,
  id: Int,
  next: Int,
) {
  require counter.is_for(pipeline), 0 <= id < pipeline.routes.size
  require counter.records(pipeline, path, pipeline.routes[id].from, turns),
    counter.moves(turns, id, next)
  claim counter.records(pipeline, path + [id], pipeline.routes[id].to, next)

  prove every other in 0..pipeline.routes.size {
    counter.records_route(
      pipeline,
      other,
      (path + [id]).count_of(other),
      pipeline.routes[id].to,
      next,
    )
  } by {
    route_is_counted(counter, pipeline, other, path.count_of(other), turns, id, next)
  }
}

proof fn route_is_counted(
  counter: TurnCounter,
  pipeline: Pipeline,
  other: Int,
  times: Int,
  turns: Int,
  id: Int,
  next: Int,
) {
  require counter.is_for(pipeline),
    0 <= id < pipeline.routes.size,
    0 <= other < pipeline.routes.size
  require counter.records_route(pipeline, other, times, pipeline.routes[id].from, turns)
  require turns >= 0, counter.moves(turns, id, next)
  claim counter.records_route(
    pipeline,
    other,
    times + if other == id { 1 } else { 0 },
    pipeline.routes[id].to,
    next,
  )

  if counter.by_route[id] is :counted(value, limit)
      and counter.by_route[other] is :counted(other_value, other_limit)
      and loop_of(counter.loop_ids, pipeline.routes[id].to)
        == loop_of(counter.loop_ids, pipeline.routes[other].to) {
    if other == id {
      own_digit_rises(turns, value, limit)
    } else if other < id {
      lower_digit_stays(turns, value, other_value, other_limit)
    } else {
      higher_digit_stays(turns, value, limit, other_value, other_limit)
    }
  }
}

// The arithmetic of digits

proof fn own_digit_rises(turns: Int, value: Int, limit: Int) {
  require turns >= 0, value >= 1, limit >= 1, digit(turns, value, limit) < limit
  claim digit(turns + value, value, limit) == digit(turns, value, limit) + 1
  claim (turns + value) / value / (limit + 1) == turns / value / (limit + 1)
}

proof fn lower_digit_stays(turns: Int, added: Int, value: Int, limit: Int) {
  require turns >= 0, added >= 1, value >= 1, limit >= 1, added % (value * (limit + 1)) == 0
  claim digit(turns + added, value, limit) == digit(turns, value, limit)

  spans = added / (value * (limit + 1))
  division_is_unique(turns + added, value, turns / value + spans * (limit + 1), turns % value)
  division_is_unique(
    turns / value + spans * (limit + 1),
    limit + 1,
    turns / value / (limit + 1) + spans,
    digit(turns, value, limit),
  )
}

proof fn higher_digit_stays(turns: Int, added: Int, added_limit: Int, value: Int, limit: Int) {
  require turns >= 0, added >= 1, added_limit >= 1, value >= 1, limit >= 1
  require digit(turns, added, added_limit) < added_limit, value % (added * (added_limit + 1)) == 0
  claim digit(turns + added, value, limit) == digit(turns, value, limit)

  span = added * (added_limit + 1)
  own_digit_rises(turns, added, added_limit)
  divides_in_turn(turns, added, added_limit + 1)
  divides_in_turn(turns + added, added, added_limit + 1)
  divides_in_turn(turns, span, value / span)
  divides_in_turn(turns + added, span, value / span)
}

proof fn divides_in_turn(n: Int, first: Int, second: Int) {
  require n >= 0, first >= 1, second >= 1
  claim n / (first * second) == n / first / second
}
