// Why the check is enough: a packet keeps each promise on its path, one link after another.

part of safety

// A packet that keeps the place's promise is safe there.
spec fn place_holds(pipeline: Pipeline, paths: Paths, promises: [Promise], place: Int) -> Bool {
  node = paths.nodes.get(place) else return false
  promise = promises.get(place) else return false
  every packet: Packet {
    if keeps(packet, promise) { is_safe_in(steps_of(pipeline, node), packet) }
  }
}

// A packet that keeps the promise before a link keeps the one after it.
spec fn link_holds(
  pipeline: Pipeline,
  paths: Paths,
  entry_plan: EntryPlan,
  promises: [Promise],
  link: Link,
) -> Bool {
  node = paths.nodes.get(link.from) else return false
  promise = promises.get(link.from) else return false
  next = promises.get(link.to) else return false
  every packet: Packet {
    if keeps(packet, promise) {
      keeps(across(link.route, entry_plan, after(packet, steps_of(pipeline, node))), next)
    }
  }
}

proof fn promises_suffice(
  pipeline: Pipeline,
  paths: Paths,
  entry_plan: EntryPlan,
  promises: [Promise],
  length: Int,
  path: [Int],
) {
  require unrolls(paths.nodes, paths.links, pipeline, entry_plan.entry)
  require promises.size == paths.nodes.size > 0
  require keeps(placed_in(entry_plan.buffer, length), promises[start])
  require every place in 0..promises.size { place_holds(pipeline, paths, promises, place) }
  require every link in paths.links { link_holds(pipeline, paths, entry_plan, promises, link) }
  require is_path(pipeline, entry_plan.entry, path)
  claim is_safe_at_end(pipeline, entry_plan, length, path)

  prove every place in 0..promises.size {
    if reaches(paths.links, path, place) { is_safe_at_end(pipeline, entry_plan, length, path) }
  } by {
    promise_is_kept(pipeline, paths, entry_plan, promises, length, path, place)
  }
}

proof fn promise_is_kept(
  pipeline: Pipeline,
  paths: Paths,
  entry_plan: EntryPlan,
  promises: [Promise],
  length: Int,
  path: [Int],
  place: Int,
) {
  require unrolls(paths.nodes, paths.links, pipeline, entry_plan.entry)
  require promises.size == paths.nodes.size > 0
  require keeps(placed_in(entry_plan.buffer, length), promises[start])
  require every link in paths.links { link_holds(pipeline, paths, entry_plan, promises, link) }
  require 0 <= place < promises.size, reaches(paths.links, path, place)
  claim keeps(arriving(pipeline, entry_plan, length, path), promises[place])

  if path.last() is some(last) {
    before = path[..path.size - 1]
    if paths.links.first_where(
      link => link.route == last and link.to == place and reaches(paths.links, before, link.from)
    ) is some(link) {
      promise_is_kept(pipeline, paths, entry_plan, promises, length, before, link.from)
    }
  }
}
