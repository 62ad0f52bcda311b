import ./helpers { unrolled, unrolled_sketch }
import ./model { Sketch }
import ./room
import ./sketches { crowded_sketch, random_sketch, tangled_sketch, with_offsets }

fn choose_for(pipeline: Pipeline, paths: Paths, max_steps: Int) -> Choice {
  payload = paths.entry(pipeline).max_payload else panic("it's an entry point")
  choose(pipeline, paths, room.max_lengths(pipeline, paths, payload), max_steps)
}

fn choose_for_sketch(sketch: Sketch, max_steps: Int = search_steps) -> Choice {
  (pipeline, paths) = unrolled_sketch(sketch)
  choose_for(pipeline, paths, max_steps)
}

// The numbers of the routes that are copied.
fn Choice.copies(self) -> List<Int> {
  is_copied = @demands.is_copied
  List.filled_by(is_copied.size, route => Int(route)).filter(route => is_copied[route])
}

fn copied_routes(text: Str, max_steps: Int = search_steps) -> Text {
  (pipeline, paths) = unrolled(text)
  copies = choose_for(pipeline, paths, max_steps).copies()
  copies.map(route => pipeline.route_name(pipeline.routes[route])).join(", ")
}

fn fork(header: Int, tagged_share: Int) -> Text {
  """
    entry in payload 100
    stage tag: add {header}
    stage send: align 4
    route in -> send {100 - tagged_share}%
    route in -> tag {tagged_share}%
    route tag -> send
    """
}

test "paths that agree get no copy" { expect copied_routes(fork(8, 10)) == "" }

test "the lighter side of a conflict is copied" {
  expect copied_routes(fork(2, 10)) == "tag -> send"
  expect copied_routes(fork(2, 90)) == "in -> send"
  expect copied_routes(fork(2, 0)) == "tag -> send"
}

test "the copy may be far from the fork, if that's where traffic is light" {
  expect copied_routes("""
    entry in payload 100
    stage tag: add 2
    stage send
    stage mirror: align 4
    route in -> send 50%
    route in -> tag 50%
    route tag -> send
    route send -> mirror 1%
    """)
    == "send -> mirror"
}

test "a stage that a limit lets a packet reach only once needs no copy" {
  stages = "entry in payload 9\nstage a\nstage b: align 8, add 4\nroute in -> a\nroute b -> a\n"
  expect copied_routes("{stages}route a -> b 10% limit 1") == ""
  expect copied_routes("{stages}route a -> b 10% limit 2") == "a -> b"
}

// Three branches agree with each other, and conflict with the direct route.
fn three_branches(direct_share: Int) -> Text {
  var text = "entry in payload 9\nstage send: align 4\nroute in -> send {direct_share}%\n"
  for name in ["a", "b", "c"] {
    text.add("stage {name}: add 2\nroute in -> {name} 20%\nroute {name} -> send\n")
  }

  text
}

test "one copy replaces several whose total is as heavy or heavier" {
  expect copied_routes(three_branches(40)) == "in -> send"
  expect copied_routes("""
    entry in payload 9
    stage tag: add 2
    stage a: align 4
    stage b: align 4
    route in -> a 45%
    route in -> b 45%
    route in -> tag 10%
    route tag -> a 50%
    route tag -> b 50%
    """)
    == "in -> tag"
}

test "two copies replace many whose total is heavier" {
  var text = "entry in payload 1500\nstage send: align 4\n"
  for i in 0..2 {
    text.add("stage tag{i}: add 2\nroute tag{i} -> send\nroute in -> tag{i} 12%\n")
  }

  for i in 0..8 {
    text.add("stage q{i}\nroute q{i} -> send\nroute in -> q{i} 9.5%\n")
  }

  expect copied_routes(text) == "in -> tag0, in -> tag1"
}

test "the search goes round again after it has found a lighter set" {
  expect copied_routes("""
    entry in payload 100
    stage a: align 2
    stage b: add 1
    stage c: strip 1
    stage d: align 2
    route in -> a 10%
    route in -> b 40%
    route in -> d 10%
    route a -> c 10%
    route b -> c 30%
    route b -> d 40%
    route c -> d 20%
    """)
    == "a -> c, b -> d"
}

test "a search that runs out of steps still resolves every conflict" {
  expect copied_routes(three_branches(40), max_steps: 0) == "a -> send, b -> send, c -> send"
}

// What each copy counts for beyond its traffic, as NOTES.md says.
const cost_of_a_copy = 1e-9

// Two sets tie if their costs are closer than this. It's a little over the half of a copy's cost
// that the search ignores as rounding, and under the whole, so one copy too many is still caught.
const tie_margin = 0.6 * cost_of_a_copy

// Expects that the model finds no set of copies that would do, and is lighter than one of these.
fn expect_none_lighter(sketch: Sketch, sets: [List<Int>]) {
  costs = sketch.traffic(0).by_route.map(amount => amount + cost_of_a_copy)
  heaviest = sets.map(copies => copies.sum(route => costs[route])).max() else return
  expect not sketch.can_place_for(0, costs, heaviest - tie_margin)
}

// Expects that these copies would do, and that none of them could be left out.
fn expect_none_to_spare(sketch: Sketch, copies: [Int]) {
  expect sketch.can_place(0, copies)
  for route in copies {
    expect not sketch.can_place(0, copies.filter(other => other != route))
  }
}

test "no single copy would do with less traffic than the ones that were chosen" {
  set_time_limit(120s)
  for seed in 0..2000 {
    sketch = random_sketch(:small, seed)
    (pipeline, paths) = unrolled_sketch(sketch)
    amounts = estimate(pipeline, paths).by_route

    // Some of these graphs have a loop that grows for ever, so no packet is the longest. With no
    // pools and no fixed offset, the choice doesn't depend on lengths.
    copies = choose(pipeline, paths, lengths: []).copies()
    chosen = copies.sum(route => amounts[route] + cost_of_a_copy)
    for route, amount in amounts {
      if amount < chosen - 1e-6 { expect not sketch.can_align(0, [route]) }
    }
  }
}

test "a busy route isn't taken for a light one because its packets wait longer" {
  // Of every 100 packets, 30 go by `fast` and 70 by `slow`.
  expect copied_routes("""
    entry in payload 1500
    stage pick
    stage fast
    stage slow
    stage tag: add 2
    stage send: align 4
    route in -> pick
    route pick -> fast 30%
    route pick -> slow 70%
    route fast -> fast 99.9%
    route slow -> slow 99.999%
    route fast -> pick 0.000001%
    route slow -> pick 0.000001%
    route fast -> send 0.099999%
    route slow -> tag 0.000999%
    route tag -> send
    """)
    == "fast -> send"
}

test "no set of copies would do with less traffic, or with as little and fewer buffers" {
  set_time_limit(300s)
  (has_pools, graph_count) = each((false, 300), (true, 120))
  var several_count = 0
  for seed in 0..graph_count {
    sketch = if has_pools { crowded_sketch(seed) } else { tangled_sketch(seed) }
    chosen = choose_for_sketch(sketch).copies()
    if chosen.size >= 3 { several_count += 1 }

    expect sketch.can_place(0, chosen)
    expect_none_lighter(sketch, [chosen])
  }

  expect several_count >= graph_count / 3
}

fn rare_tunnel(pool_name: Str) -> Text {
  """
    pool rx size 1536 align 64
    pool large size 2048 align 64
    entry in payload 1500 {pool_name}
    stage ipsec: add 72, append 33
    stage ethernet: add 14, append 4
    route in -> ipsec 3%
    route in -> ethernet 97%
    route ipsec -> ethernet
    """
}

test "a path that's too deep for the entry point's pool is copied" {
  expect copied_routes(rare_tunnel("pool rx")) == "in -> ipsec"
  expect copied_routes(rare_tunnel("pool rx"), max_steps: 0) == "in -> ipsec"
}

test "no copy is made just to allow a smaller pool" { expect copied_routes(rare_tunnel("")) == "" }

test "a copy is made if the one pool that's large enough isn't aligned enough" {
  expect copied_routes("""
    pool loose size 2048 align 4
    pool strict size 128 align 64
    entry in payload 1500
    stage cut: trim 1400
    stage dma: align 64
    route in -> cut
    route cut -> dma 50%
    """)
    == "cut -> dma"
}

test "the bytes that an alignment skips count toward the size" {
  stages =
    "entry in payload 100\nstage a: add 1\nstage b: align 8\nroute in -> a 9%\nroute in -> b 1%"
  expect copied_routes("pool p size 108 align 8\n{stages}") == ""
  expect copied_routes("pool p size 107 align 8\n{stages}") == "in -> b"
}

test "a search that runs out of steps still fits every buffer, with no copy to spare" {
  set_time_limit(120s)
  max_steps = each(0, 20, 200)
  for seed in 0..100 {
    sketch = crowded_sketch(seed)
    expect_none_to_spare(sketch, choose_for_sketch(sketch, max_steps).copies())
  }
}

test "one early copy replaces hundreds of light ones, even in a short search" {
  var text = "pool rx size 3100 align 4\npool large size 8192 align 4\nstage classify\nstage s400\n"
  text.add("entry in payload 1500 pool rx\nroute in -> classify\nroute classify -> s0 3%\n")
  for i in 0..400 {
    text.add("stage s{i}\nstage t{i}: add 8\nroute t{i} -> s{i + 1}\n")
    text.add("route s{i} -> t{i} 1%\nroute s{i} -> s{i + 1} 99%\n")
  }

  expect copied_routes(text, max_steps: 200_000) == "classify -> s0"
}

fn fork_from(offset: Int) -> Text {
  fork(2, 10).replace("payload 100", "payload 100 offset {offset}")
}

test "where there's a conflict, the copies go on the paths that a fixed offset doesn't suit" {
  expect copied_routes(fork_from(4)) == "tag -> send"
  expect copied_routes(fork_from(2)) == "in -> send"
  expect copied_routes(fork_from(3)) == "in -> send, tag -> send"

  // Here `tag` has no room for its header, so the copy has to come before it.
  expect copied_routes(fork_from(0)) == "in -> tag"
}

test "no set of copies that suits a fixed offset would do with less traffic" {
  set_time_limit(300s)
  has_pools = each(false, true)
  var several_count = 0
  for seed in 0..60 {
    var sketch = with_offsets(crowded_sketch(seed), seed)
    if not has_pools { sketch = sketch.without_pools() }
    chosen = copies_from_offset(sketch, search_steps) else continue
    if chosen.size >= 3 { several_count += 1 }

    expect sketch.can_place(0, chosen)
    expect_none_lighter(sketch, [chosen])
  }

  expect several_count >= 10
}

test "a search that runs out of steps still suits a fixed offset, with no copy to spare" {
  set_time_limit(120s)
  max_steps = each(0, 20, 200)
  for seed in 0..100 {
    sketch = with_offsets(crowded_sketch(seed).without_pools(), seed)
    chosen = copies_from_offset(sketch, max_steps) else continue
    expect_none_to_spare(sketch, chosen)
  }
}

// Whether the graph has a plan at all, even with a copy on every route.
fn has_plan(sketch: Sketch) -> Bool {
  sketch.can_place(0, List.filled_by(sketch.edges.size, route => Int(route)))
}

// None if there's nothing to search for, as no copy is needed or the payload fits no pool.
fn copies_from_offset(sketch: Sketch, max_steps: Int) -> List<Int>? {
  if sketch.can_place(0, []) or not has_plan(sketch) { return none }
  choose_for_sketch(sketch, max_steps).copies()
}

test "no set of copies is lighter unless there's a warning, wherever the search is stopped" {
  set_time_limit(300s)
  var warned_count = 0, sure_count = 0
  for seed in 0..120 {
    sketch = match seed % 4 {
      0 => tangled_sketch(seed)
      1 => crowded_sketch(seed)
      2 => with_offsets(crowded_sketch(seed), seed)
      else => with_offsets(crowded_sketch(seed).without_pools(), seed)
    }

    if not has_plan(sketch) { continue }
    var sure_sets = List<List<Int>>()
    for max_steps in [0, 10, 100, 300, 1000, 3000, 10_000, 30_000, 100_000] {
      choice = choose_for_sketch(sketch, max_steps)
      if choice.warnings.has(:unfinished_search) {
        warned_count += 1
      } else {
        sure_count += 1
        sure_sets.push(choice.copies())
      }
    }

    expect_none_lighter(sketch, sure_sets)
  }

  expect warned_count >= 200 and sure_count >= 200
}
