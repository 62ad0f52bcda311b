import random
import ./parse { parse }
import ./pipeline { Mistake }

// The name of each place's node.
fn places(routes: Str, max_repeats: Size = max_repeated_links) -> Text {
  pipeline = parse("entry in payload 9\nstage a\nstage b\nroute in -> a\n{routes}")
  paths = Unroller.new(pipeline, max_repeats).paths_from(pipeline, 0)
  paths.nodes.map(node => pipeline.nodes[node].name).join(" ")
}

test "a loop with no limit stays a loop" { expect places("route a -> b\nroute b -> a") == "in a b" }

test "a limited loop has a place for each turn" {
  expect places("route a -> b\nroute b -> a limit 2") == "in a b a b a b"
  expect places("route a -> b limit 1\nroute b -> a") == "in a b a"
}

test "the limits of separate loops add up" {
  expect places("route a -> a 1% limit 2\nroute a -> b 1%\nroute b -> b limit 1") == "in a a b a b"
}

test "the limits of one loop are counted apart" {
  routes = "route a -> a 1% limit 2\nroute a -> b 1% limit 1\nroute b -> a"
  expect places(routes).count("a") == 3 * 2 and places(routes).count("b") == 3
}

test "a loop that unrolls too far is refused" {
  expect places("route a -> b\nroute b -> b limit 4", max_repeats: 3) == "in a b b b b b"
  expect places("route a -> b\nroute b -> b limit 5", max_repeats: 3) fails Mistake { line: 6, .. }
}

test "too many turns are blamed on the limit, and not on a route that leaves its loop" {
  expect places("route a -> b 95%\nroute a -> a 5% limit 9", max_repeats: 4) fails Mistake {
    line: 6,
    ..,
  }
}

test "wherever unrolling gives up, in any order of routes, it names the loop's highest limit" (
  seed: Int,
  max_repeats: u8,
) {
  highest = "route b -> a 10% limit {each(1000, 1 << 62)}"
  var routes: List<Text> = [
    highest,
    "route a -> b 10%",
    "route a -> a 10% limit 3",
    "route b -> c 10% limit {Int.max_value()}",  // This one is in no loop.
  ]

  var rng = random.new(seed)
  rng.shuffle(edit routes)
  line = 5 + (routes.find(highest) else panic("it's still there"))
  _ = places("{routes.join("\n")}\nstage c", max_repeats) catch mistake {
    expect mistake.line == line
    return
  }

  panic("the loop repeats more than 255 routes")
}
