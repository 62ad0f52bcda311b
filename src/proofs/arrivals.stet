// Why a conflict is always real. If some starting offset suits every path, each place's demand
// keeps allowing all the offsets at which a packet that started there arrives, so none becomes
// impossible.

part of demands

// Whether a packet that starts at `first`, and is never copied, can be at this place and offset
// after this many links.
spec fn arrives(
  growth: [i32],
  links: [Link],
  first: Int,
  hops: Int,
  place: Int,
  offset: Int,
) -> Bool {
  decreases hops

  if hops <= 0 { return place == start and offset == first }
  any link in links {
    link.to == place
      and arrives(
        growth,
        links,
        first,
        hops - 1,
        link.from,
        offset + (growth.get(link.from) else 0),
      )
  }
}

spec data Arrival { hops: Int, offset: Int }

spec fn is_reached(growth: [i32], paths: Paths, first: Int, place: Int) -> Bool {
  any at: Arrival {
    at.hops >= 0 and arrives(growth, paths.links, first, at.hops, place, at.offset)
  }
}

spec fn allows_arrivals(
  demand: Alignment,
  growth: [i32],
  paths: Paths,
  first: Int,
  place: Int,
) -> Bool {
  every at: Arrival {
    if at.hops >= 0 and arrives(growth, paths.links, first, at.hops, place, at.offset) {
      allows(demand, at.offset)
    }
  }
}

spec fn admit(slots: [Alignment], growth: [i32], paths: Paths, first: Int) -> Bool {
  slots.size >= paths.nodes.size
    and (every link in paths.links { link.from < paths.nodes.size and link.to < paths.nodes.size })
    and every place in 0..paths.nodes.size {
      is_reached(growth, paths, first, place)
        and allows_arrivals(slots[place], growth, paths, first, place)
    }
}

spec fn keeps_admitting(before: Demands, now: Demands, paths: Paths) -> Bool {
  every first: Position {
    if before.admits(paths, first.offset) and before.has_no_copy() {
      now.admits(paths, first.offset)
    }
  }
}

// The stages' own demands

spec fn asks_no_more(pipeline: Pipeline, node: Int, demand: Alignment) -> Bool {
  every at: Position {
    if is_aligned_in(steps_of(pipeline, node), at.offset) { allows(demand, at.offset) }
  }
}

spec fn lists_growth(growth: [i32], pipeline: Pipeline, paths: Paths) -> Bool {
  every place, node in paths.nodes {
    growth.get(place) is some(bytes) and bytes == steps_of(pipeline, node).sum(head_growth)
  }
}

proof fn stages_admit(
  pipeline: Pipeline,
  paths: Paths,
  slots: [Alignment],
  growth: [i32],
  entry: Int,
  first: Int,
) {
  require unrolls(paths.nodes, paths.links, pipeline, entry),
    suits_every_path(pipeline, entry, first)
  require lists_growth(growth, pipeline, paths), slots.size >= paths.nodes.size
  require every place, node in paths.nodes { asks_no_more(pipeline, node, slots[place]) }
  claim admit(slots, growth, paths, first)

  prove every place in 0..paths.nodes.size { is_reached(growth, paths, first, place) } by {
    prove every journey: Journey {
      if reaches(paths.links, journey.path, place) { is_reached(growth, paths, first, place) }
    } by {
      path_arrives(growth, paths, first, journey.path, place)
    }
  }

  prove every place in 0..paths.nodes.size {
    allows_arrivals(slots[place], growth, paths, first, place)
  } by {
    prove every at: Arrival {
      if at.hops >= 0 and arrives(growth, paths.links, first, at.hops, place, at.offset) {
        allows(slots[place], at.offset)
      }
    } by {
      arrival_has_path(pipeline, paths, growth, entry, first, at.hops, place, at.offset)
    }
  }
}

proof fn path_arrives(growth: [i32], paths: Paths, first: Int, path: [Int], place: Int) {
  require reaches(paths.links, path, place)
  claim is_reached(growth, paths, first, place)

  spec at_start = Arrival { hops: 0, offset: first }
  prove arrives(growth, paths.links, first, at_start.hops, start, at_start.offset)
  if path.last() is some(last) {
    before = path[..path.size - 1]
    if paths.links.first_where(
      link => link.route == last and link.to == place and reaches(paths.links, before, link.from)
    ) is some(link) {
      path_arrives(growth, paths, first, before, link.from)
      prove every at: Arrival {
        if at.hops >= 0 and arrives(growth, paths.links, first, at.hops, link.from, at.offset) {
          is_reached(growth, paths, first, place)
        }
      } by {
        spec next = Arrival {
          hops: at.hops + 1,
          offset: at.offset - (growth.get(link.from) else 0),
        }

        prove arrives(growth, paths.links, first, next.hops, place, next.offset)
      }
    }
  }
}

spec fn has_path_to(pipeline: Pipeline, paths: Paths, entry: Int, place: Int, gained: Int) -> Bool {
  any journey: Journey {
    reaches(paths.links, journey.path, place)
      and gained_along(pipeline, entry, journey.path) == gained
  }
}

proof fn arrival_has_path(
  pipeline: Pipeline,
  paths: Paths,
  growth: [i32],
  entry: Int,
  first: Int,
  hops: Int,
  place: Int,
  offset: Int,
) {
  require unrolls(paths.nodes, paths.links, pipeline, entry), lists_growth(growth, pipeline, paths)
  require hops >= 0, arrives(growth, paths.links, first, hops, place, offset)
  claim has_path_to(pipeline, paths, entry, place, first - offset)
  decreases hops

  if hops > 0
      and paths.links.first_where(
        link => link.to == place
          and arrives(
            growth,
            paths.links,
            first,
            hops - 1,
            link.from,
            offset + (growth.get(link.from) else 0),
          )
      ) is some(link) {
    earlier = offset + (growth.get(link.from) else 0)
    arrival_has_path(pipeline, paths, growth, entry, first, hops - 1, link.from, earlier)
    prove every journey: Journey {
      if reaches(paths.links, journey.path, link.from)
          and gained_along(pipeline, entry, journey.path) == first - earlier {
        has_path_to(pipeline, paths, entry, place, first - offset)
      }
    } by {
      spec longer = Journey { path: journey.path + [Int(link.route)] }
      prove reaches(paths.links, longer.path, place)
    }
  }
}

// A demand that's passed back along a link

proof fn demand_is_real(
  slots: [Alignment],
  growth: [i32],
  paths: Paths,
  first: Int,
  link: Link,
  demand: Alignment,
) {
  require admit(slots, growth, paths, first), paths.links.has(link), link.from < growth.size
  require every at: Position {
    allows(demand, at.offset) == allows(slots[link.to], at.offset - growth[link.from])
  }

  claim allows_arrivals(demand, growth, paths, first, link.from)

  prove allows_arrivals(slots[link.to], growth, paths, first, link.to)
  prove every at: Arrival {
    if at.hops >= 0 and arrives(growth, paths.links, first, at.hops, link.from, at.offset) {
      allows(demand, at.offset)
    }
  } by {
    spec next = Arrival { hops: at.hops + 1, offset: at.offset - growth[link.from] }
    prove arrives(growth, paths.links, first, next.hops, link.to, next.offset)
    prove allows(slots[link.to], Position { offset: at.offset }.offset - growth[link.from])
  }
}
