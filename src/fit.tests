import random
import ./demands { Demands }
import ./helpers { unrolled, unrolled_sketch }
import ./room
import ./sketches { crowded_sketch }

test "ceilings never rule out a removal that would fit" {
  var refused_count = 0
  for seed in 0..500 {
    (pipeline, paths) = unrolled_sketch(crowded_sketch(seed))
    var demands = Demands.within(pipeline, paths, room.max_lengths(pipeline, paths, 1000))
    var routes = pipeline.route_ids(), rng = random.new(seed)
    rng.shuffle(edit routes)
    for route in routes {
      var before = copy demands.fit else panic("there are pools")
      before.work_wasted = Int.max_value()
      alignments = List.filled_by(paths.size(), place => demands.at_place(place))
      before.lower_ceilings(paths, demands.is_copied, alignments)
      if not demands.remove_copies(paths, [route]) { refused_count += 1 }

      after = demands.fit else panic("there are pools")
      expect after.ceilings.is_empty() and before.ceilings.size == paths.size()
      for place, ceiling in before.ceilings { expect ceiling.allows(after.needs[place]) }
    }
  }

  expect refused_count >= 1000
}

test "many misfits at the end of one long path don't each go back along it" {
  steps = each("add 100", "append 100", "add 20, append 20")
  var text = "pool rx size 1536 align 4\npool large size 2048 align 4\n"
  text.add("entry in payload 1500 pool rx\nroute in -> s0\nstage s300\n")
  for i in 0..300 { text.add("stage s{i}\nroute s{i} -> s{i + 1}\n") }
  for i in 0..300 {
    text.add("stage leaf{i}: {steps}\nroute s300 -> leaf{i} 0%\n")
  }

  (pipeline, paths) = unrolled(text)
  var demands = Demands.within(pipeline, paths, room.max_lengths(pipeline, paths, 1500))
  for route in 0..pipeline.routes.size {
    expect demands.remove_copies(paths, [u32(route)]) == (route <= 300)
  }

  expect demands.fit is some(fit) and fit.work_done <= 15 * paths.links.size
}
