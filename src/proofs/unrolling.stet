// Why the search in `paths_from` finds exactly the paths that the routes and limits allow.

part of paths

// Each node's list has the routes that leave it, and no others.
spec fn groups_routes(routes_from: [List<u32>], routes: [Route]) -> Bool {
  (every node, ids in routes_from {
    every id in ids { id < routes.size and routes[id].from == node }
  })
    and every id, route in routes {
      route.from < routes_from.size and any listed in routes_from[route.from] { listed == id }
    }
}

// What the search keeps true

spec fn is_true_link(
  counter: TurnCounter,
  pipeline: Pipeline,
  places: [(u32, Turns)],
  link: Link,
) -> Bool {
  route = pipeline.routes.get(link.route) else return false
  (from_node, turns) = places.get(link.from) else return false
  (to_node, turns_after) = places.get(link.to) else return false
  route.from == from_node and route.to == to_node and counter.moves(turns, link.route, turns_after)
}

spec fn has_way_in(links: [Link], place: Int) -> Bool {
  any link in links { link.to == place and link.from < place }
}

spec fn has_link(links: [Link], from: Int, route_id: Int) -> Bool {
  any link in links { link.from == from and link.route == route_id }
}

spec fn has_every_link(
  counter: TurnCounter,
  pipeline: Pipeline,
  place: (u32, Turns),
  links: [Link],
  from: Int,
) -> Bool {
  every id, route in pipeline.routes {
    if route.from == place.0 and counter.is_open(place.1, id) { has_link(links, from, id) }
  }
}

// The links so far are true, and the first `done` places have all of theirs.
spec fn is_unrolled_up_to(
  done: Int,
  counter: TurnCounter,
  pipeline: Pipeline,
  entry: Int,
  places: [(u32, Turns)],
  links: [Link],
) -> Bool {
  counter.is_for(pipeline)
    and 0 <= done <= places.size
    and places.size > 0
    and places[start].0 == entry
    and places[start].1 == 0
    and (every link in links { is_true_link(counter, pipeline, places, link) })
    and (every later in 1..places.size { has_way_in(links, later) })
    and every from in 0..done { has_every_link(counter, pipeline, places[from], links, from) }
}

// What follows from that

proof fn search_unrolls(
  counter: TurnCounter,
  pipeline: Pipeline,
  entry: Int,
  places: [(u32, Turns)],
  nodes: [u32],
  links: [Link],
) {
  require is_unrolled_up_to(places.size, counter, pipeline, entry, places, links)
  require nodes.size == places.size, every place, node in nodes { node == places[place].0 }
  claim unrolls(nodes, links, pipeline, entry)

  prove every journey: Journey {
    if is_path(pipeline, entry, journey.path) {
      any place in 0..nodes.size { reaches(links, journey.path, place) }
    }
  } by {
    no_path_is_lost(counter, pipeline, entry, places, links, journey.path)
  }

  prove every journey: Journey {
    every place in 0..nodes.size {
      if reaches(links, journey.path, place) {
        is_path(pipeline, entry, journey.path)
          and nodes[place] == end_of(pipeline, entry, journey.path)
      }
    }
  } by {
    no_path_is_made_up(counter, pipeline, entry, places, links, journey.path, place)
  }

  prove every place in 0..nodes.size {
    any journey: Journey { reaches(links, journey.path, place) }
  } by {
    is_reached(links, places.size, place)
  }
}

proof fn no_path_is_made_up(
  counter: TurnCounter,
  pipeline: Pipeline,
  entry: Int,
  places: [(u32, Turns)],
  links: [Link],
  path: [Int],
  place: Int,
) {
  require is_unrolled_up_to(places.size, counter, pipeline, entry, places, links)
  require 0 <= place < places.size, reaches(links, path, place)
  claim is_path(pipeline, entry, path) and places[place].0 == end_of(pipeline, entry, path)
  claim counter.records(pipeline, path, places[place].0, places[place].1)

  // The turns are right for the empty path, and each link keeps them so.
  loops.nothing_is_counted_at_first(counter, pipeline, entry)
  if path.last() is some(last) {
    before = path[..path.size - 1]
    if links.first_where(
      link => link.route == last and link.to == place and reaches(links, before, link.from)
    ) is some(link) {
      no_path_is_made_up(counter, pipeline, entry, places, links, before, link.from)
      loops.each_turn_is_counted(
        counter,
        pipeline,
        before,
        places[link.from].1,
        last,
        places[place].1,
      )
    }
  }
}

proof fn no_path_is_lost(
  counter: TurnCounter,
  pipeline: Pipeline,
  entry: Int,
  places: [(u32, Turns)],
  links: [Link],
  path: [Int],
) {
  require is_unrolled_up_to(places.size, counter, pipeline, entry, places, links),
    is_path(pipeline, entry, path)
  claim any place in 0..places.size { reaches(links, path, place) }

  if path.last() is some(last) {
    before = path[..path.size - 1]
    no_path_is_lost(counter, pipeline, entry, places, links, before)
    prove every from in 0..places.size {
      if reaches(links, before, from) {
        any place in 0..places.size { reaches(links, path, place) }
      }
    } by {
      no_path_is_made_up(counter, pipeline, entry, places, links, before, from)

      // The route is under its limit, so it was open here, and the search gave it a link.
      loops.is_open_until_limit(counter, pipeline, before, places[from].1, last)
      if links.first_where(link => link.from == from and link.route == last) is some(link) {
        prove reaches(links, path, link.to)
      }
    }
  }
}

proof fn is_reached(links: [Link], count: Int, place: Int) {
  require 0 <= place < count, every later in 1..count { has_way_in(links, later) }
  claim any journey: Journey { reaches(links, journey.path, place) }
  decreases place

  if place != start {
    if links.first_where(link => link.to == place and link.from < place) is some(link) {
      is_reached(links, count, link.from)
      prove every journey: Journey {
        if reaches(links, journey.path, link.from) {
          any longer: Journey { reaches(links, longer.path, place) }
        }
      } by {
        prove reaches(links, Journey { path: journey.path + [Int(link.route)] }.path, place)
      }
    }
  }
}
