import ./helpers { unrolled, unrolled_sketch }
import ./model { Sketch, fault_in }
import ./sketches { Scale, long_sketch, random_sketch, slow_sketch }

// The traffic on each of these routes, which follow a route from the entry point to `a`.
fn traffic_on(
  routes: Str,
  max_small: Size = small_loop_places,
  max_steps: Int = solving_steps,
) -> Text {
  (pipeline, paths) =
    unrolled("entry in payload 9\nstage a\nstage b\nstage c\nroute in -> a\n{routes}")
  estimate(pipeline, paths, max_small, max_steps).by_route[1..]
    .map(amount => amount.to_fixed(4))
    .join(" ")
}

test "shares multiply along a path, and add up where paths meet" {
  expect traffic_on("route a -> b 30%\nroute a -> c 60%\nroute b -> c 50%")
    == "0.3000 0.6000 0.1500"
  expect traffic_on("route a -> b 30%\nroute a -> c 70%\nroute b -> c\nroute c -> c 50% limit 1")
    == "0.3000 0.7000 0.3000 0.5000"
}

test "a packet counts each time that it goes round" {
  max_small = each(0, small_loop_places)
  expect traffic_on("route a -> b\nroute b -> a 20%\nroute b -> c 80%", max_small)
    == "1.2500 0.2500 1.0000"
}

test "even a loop that's hardly ever left passes all of its traffic on" {
  max_small = each(0, small_loop_places)
  expect traffic_on("route a -> b\nroute b -> a 99.999%\nroute b -> c 0.001%", max_small)
    == "100000.0000 99999.0000 1.0000"
}

test "traffic that's slow to leave a loop isn't sent the way of traffic that leaves at once" {
  routes = "route a -> c 30%\nroute a -> b 70%\nroute b -> a 0%\nroute b -> b"
  expect traffic_on("{routes} 99.99%\nroute b -> c 0.01%")
    == "0.3000 0.7000 0.0000 6999.3000 0.7000"
  expect traffic_on("{routes} 100%") == "0.3000 0.7000 0.0000 700.0000"
}

test "a loop that's followed doesn't send its slow traffic the way of what leaves at once" {
  fork = "route a -> c 30%\nroute a -> b 70%\nroute b -> a 0.000001%\n"
  max_steps = each(0, solving_steps)
  expect traffic_on("{fork}route b -> b 99.99%\nroute b -> c 0.009999%", max_small: 0, max_steps)
    == "0.3000 0.7000 0.0001 6999.7900 0.7000"
}

test "a closed route's share goes to the others" {
  expect traffic_on("route a -> a 50% limit 2\nroute a -> b 40%\nroute a -> c 10%")
    == "0.7500 0.8000 0.2000"
  expect traffic_on("route a -> a 100% limit 3\nroute a -> b 0%\nroute a -> c 0%")
    == "3.0000 0.5000 0.5000"
}

test "a loop that's never left counts for a fixed number of rounds" {
  expect traffic_on("route a -> b\nroute b -> a\nroute b -> c 0%") == "1000.0000 1000.0000 0.0000"
}

test "a loop that takes longer to leave than a float can count gets a fixed number of rounds" {
  var text = "entry in payload 9\nroute in -> s0\nstage s50\n"
  for i in 0..50 {
    text.add("stage s{i}\nroute s{i} -> s{i + 1} 0.000001%\nroute s{i} -> s0 99.999999%\n")
  }

  (pipeline, paths) = unrolled(text)
  amounts = estimate(pipeline, paths).by_route
  expect amounts[2].to_fixed(2) == "1000.00" and amounts.sum().to_fixed(2) == "1001.00"
}

test "the traffic figures agree with a model that moves traffic a hop at a time" {
  set_time_limit(120s)
  (scale, max_small) = (each(Scale.all), each(0, small_loop_places))
  var whole_count = 0
  for seed in 0..1000 {
    sketch = random_sketch(scale, seed)
    if sketch.steps.any(steps => fault_in(steps) is not none) { continue }

    (pipeline, paths) = unrolled_sketch(sketch)
    expected = sketch.traffic(0)
    if expected.is_whole { whole_count += 1 }
    for route, amount in estimate(pipeline, paths, max_small).by_route {
      // The model doesn't wait for a loop that's seldom left, so it only gives a lower bound there.
      expect amount > expected.by_route[route] - 1e-8
      if expected.is_whole { expect amount < expected.by_route[route] + 1e-8 }
    }
  }

  expect whole_count >= 800
}

fn is_close(a: F64, b: F64) -> Bool { (a - b).abs() <= max(a, b) * 1e-9 }

// The traffic that comes into a group of nodes, and the traffic that goes out of it.
fn crossing(sketch: Sketch, amounts: [F64], is_member: fn(Int) -> Bool) -> (F64, F64) {
  var incoming = if is_member(0) { 1.0 } else { 0.0 }, outgoing = 0.0
  for route, edge in sketch.edges {
    if is_member(edge.to) and not is_member(edge.from) { incoming += amounts[route] }
    if is_member(edge.from) and not is_member(edge.to) { outgoing += amounts[route] }
  }

  (incoming, outgoing)
}

fn expect_split_by_shares(sketch: Sketch, amounts: [F64]) {
  var unlimited = Map<Int, List<Int>>()
  for route, edge in sketch.edges {
    if edge.limit is none { unlimited.get_or_insert(edge.from, []).push(route) }
  }

  for _, routes in unlimited {
    for a in routes {
      for b in routes {
        (first, second) = (sketch.edges[a], sketch.edges[b])
        expect is_close(amounts[a] * F64(second.share), amounts[b] * F64(first.share))
      }
    }
  }
}

// Where there's no limit, only the true figures keep both of these laws.
test "however long packets wait, none is lost or made up, and they split by their shares" {
  set_time_limit(120s)
  max_small = each(0, small_loop_places)
  for seed in 0..1000 {
    sketch = slow_sketch(seed)
    (pipeline, paths) = unrolled_sketch(sketch)
    amounts = estimate(pipeline, paths, max_small).by_route

    // Every group of nodes is tried, apart from the last two, where packets stay.
    for group in 0..(1 << (sketch.steps.size - 2)) {
      (incoming, outgoing) = crossing(sketch, amounts, node => (group >> node) & 1 == 1)
      expect is_close(incoming, outgoing)
    }

    expect_split_by_shares(sketch, amounts)
  }
}

test "a large loop loses no packets and splits them by their shares, in any order of lines" {
  set_time_limit(120s)
  for seed in 0..30 {
    sketch = long_sketch(seed)
    (pipeline, paths) = unrolled_sketch(sketch)
    amounts = estimate(pipeline, paths).by_route

    // Each stage is tried alone, and with all of those before it.
    for last in 0..sketch.steps.size - 2 {
      for first in [0, last] {
        (incoming, outgoing) = crossing(sketch, amounts, node => first <= node <= last)
        expect is_close(incoming, outgoing)
      }
    }

    expect_split_by_shares(sketch, amounts)
  }
}

test "the traffic figures are right unless they're called rough, however few steps there are" {
  set_time_limit(120s)
  var rough_count = 0, right_count = 0
  for seed in 0..300 {
    sketch = if seed % 2 == 0 { slow_sketch(seed) } else { random_sketch(:small, seed) }
    (pipeline, paths) = unrolled_sketch(sketch)
    solved = estimate(pipeline, paths)
    hurried = estimate(pipeline, paths, max_small: 0, max_steps: seed % 3 * 20)
    expect not solved.is_rough
    if hurried.is_rough {
      rough_count += 1
    } else {
      right_count += 1
      for route, amount in hurried.by_route { expect is_close(amount, solved.by_route[route]) }
    }
  }

  expect rough_count >= 30 and right_count >= 30
}
