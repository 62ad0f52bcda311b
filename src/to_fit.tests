import random
import ./helpers { unrolled, unrolled_sketch }
import ./sketches { crowded_sketch }

test "an offset has room without a copy exactly when the model's packets stay behind it" {
  set_time_limit(120s)
  var room_count = 0, short_count = 0
  for seed in 0..800 {
    sketch = crowded_sketch(seed)
    (pipeline, paths) = unrolled_sketch(sketch)
    var rng = random.new(seed)
    is_copied = sketch.edges.map(_ => rng.chance(0.3))
    copies = List.filled_by(is_copied.size, route => Int(route)).filter(route => is_copied[route])
    offset = rng.below(8) - sketch.reach(0, copies)[none].lowest

    var depths = Depths.new(pipeline, paths, is_copied, offset)
    for route in copies {
      has_room = offset + sketch.reach(0, copies.filter(other => other != route))[none].lowest >= 0
      expect depths.has_room_without(u32(route)) == has_room
      if has_room { room_count += 1 } else { short_count += 1 }
    }
  }

  expect room_count >= 200 and short_count >= 200
}

test "without its copy, a route needs headroom for every turn on which it's taken" {
  (pipeline, paths) = unrolled("""
    entry in payload 9
    stage hub
    stage tag: add 4
    route hub -> tag 1% limit 3
    route tag -> hub
    route in -> hub
    """)
  offset = each(0, 4, 11, 12)
  is_copied = [true, false, false]
  var depths = Depths.new(pipeline, paths, is_copied, offset)
  expect depths.has_room_without(0) == (offset == 12)
}
