import random
import ./helpers { unrolled }
import ./pipeline { Route }

const tunnel = """
  entry in payload 100
  stage wrap: add 20, append 4
  stage send: strip 6, add 14
  route in -> wrap
  route wrap -> wrap 10% limit 2
  route wrap -> send 90%
  """

test "room and length count every turn of a limited loop" {
  (pipeline, paths) = unrolled(tunnel)
  room = Room.needed(pipeline, paths, [false, false, false])
  expect room.head[start] == 3 * 20 + 8 and room.tail[start] == 3 * 4
  expect max_lengths(pipeline, paths, 100).max() == 100 + 3 * 24
}

test "what comes after a copy needs no room before it" {
  (pipeline, paths) = unrolled(tunnel)
  room = Room.needed(pipeline, paths, [false, true, true])
  expect room.head[start] == 20 and room.tail[start] == 4
}

test "a stripped header's bytes are used again, even around a loop" {
  (pipeline, paths) = unrolled("""
    entry in payload 100
    stage a: strip 30
    stage b: add 25
    stage c: add 12
    route in -> a
    route a -> b
    route b -> a 50%
    route b -> c 50%
    """)
  expect Room.needed(pipeline, paths, [false; 4]).head == [7, 7, 37, 12]
  expect max_lengths(pipeline, paths, 100) == [100, 100, 70, 95]
}

test "a stage that no packet is long enough for is refused" {
  (pipeline, paths) = unrolled("entry in payload 9\nstage a: strip 8, trim 2, add 9\nroute in -> a")
  expect max_lengths(pipeline, paths, 10) == [10, 10]
  expect max_lengths(pipeline, paths, 9) fails Mistake {
    line: 2,
    message: "a removes 10 bytes, but no packet from in is that long there",
  }
}

// A packet that goes straight to `swap` is dropped there. If it weren't, it could come round again
// and reach `unwrap` with 200 bytes. One that goes to `pad` first gets there with 115 at most.
fn swap_then_unwrap(header: Int) -> Text {
  """
    entry in payload 10
    stage pad: add 10
    stage swap: strip 15, add 100
    stage unwrap: strip {header}
    route in -> pad 50%
    route in -> swap 50%
    route pad -> swap 50% limit 1
    route swap -> pad
    route pad -> unwrap 50%
    """
}

test "a packet that was dropped on the way doesn't count as long enough" {
  (pipeline, paths) = unrolled(swap_then_unwrap(116))
  expect max_lengths(pipeline, paths, 10) fails Mistake {
    line: 4,
    message: "unwrap removes 116 bytes, but no packet from in is that long there",
  }
}

test "room is kept for the path that a dropped packet would have taken" {
  (pipeline, paths) = unrolled(swap_then_unwrap(115))
  expect max_lengths(pipeline, paths, 10).max() == 200
}

// Stages that may each be skipped, with three routes that lead back. The lines are in any order.
fn long_loop(edit rng: random.Rng) -> Text {
  size = 300
  var lines: List<Text> = ["entry in payload 9", "route in -> s0", "stage s{size}"]
  for i in 0..size {
    lines.push("stage s{i}\nstage t{i}\nroute t{i} -> s{i + 1}")
    lines.push("route s{i} -> t{i} 40%")
    lines.push("route s{i} -> s{i + 1} 40%")
  }

  lines.push("route s{size} -> s0")
  for from in [100, 200] { lines.push("route s{from} -> s{rng.below(from)} 20%") }

  rng.shuffle(edit lines)
  lines.join("\n")
}

// A detour gains 1, and a route that leads back loses more than all of the detours gain.
fn gain_on(pipeline: Pipeline, route: Route) -> Int {
  (from, to) = (pipeline.nodes[route.from].name, pipeline.nodes[route.to].name)
  if to.starts_with("t") { return 1 }
  if (to[1..].to_int() else 0) < (from[1..].to_int() else 0) { -1000 } else { 0 }
}

test "raising a loop's values takes a few passes, in either direction and from any values" {
  (direction, seed) = (each(Direction.all), each(0..10))
  var rng = random.new(seed)
  (pipeline, paths) = unrolled(long_loop(edit rng))
  gains = pipeline.routes.map(route => gain_on(pipeline, route))
  var values = List.filled(paths.size(), 0), offers = 0
  values[rng.below(paths.size())] = 5000
  raise(edit values, paths, direction, (link, value) => {
    offers += 1
    value + gains[link.route]
  })

  // One pass, and another for each route that leads back.
  expect offers <= 4 * paths.links.size
}
