import random
import ./helpers { unrolled }
import ./pipeline { Pipeline, Route }

// Stages that may each be skipped, with three routes that lead back. The lines are in any order.
fn long_loop(edit rng: random.Rng) -> Text {
  size = 300
  var lines: List<Text> = ["entry in payload 9", "route in -> s0", "stage s{size}"]
  for i in 0..size {
    lines.push("stage s{i}\nstage t{i}\nroute t{i} -> s{i + 1}")
    lines.push("route s{i} -> t{i} 40%")
    lines.push("route s{i} -> s{i + 1} 40%")
  }

  lines.push("route s{size} -> s0")
  for from in [100, 200] { lines.push("route s{from} -> s{rng.below(from)} 20%") }

  rng.shuffle(edit lines)
  lines.join("\n")
}

// A detour gains 1, and a route that leads back loses more than all of the detours gain.
fn gain_on(pipeline: Pipeline, route: Route) -> Int {
  (from, to) = (pipeline.nodes[route.from].name, pipeline.nodes[route.to].name)
  if to.starts_with("t") { return 1 }
  if (to[1..].to_int() else 0) < (from[1..].to_int() else 0) { -1000 } else { 0 }
}

test "raising a loop's values takes a few passes, in either direction and from any values" {
  (direction, seed) = (each(Direction.all), each(0..10))
  var rng = random.new(seed)
  (pipeline, paths) = unrolled(long_loop(edit rng))
  gains = pipeline.routes.map(route => gain_on(pipeline, route))
  var values = List.filled(paths.size(), 0), offers = 0
  values[rng.below(paths.size())] = 5000
  raise(edit values, paths, direction, (link, value) => {
    offers += 1
    value + gains[link.route]
  })

  // One pass, and another for each route that leads back.
  expect offers <= 4 * paths.links.size
}
