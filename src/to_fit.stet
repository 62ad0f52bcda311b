// Finds the copies that the table marks `(to fit)`, which are those that a better pool would save.

import ./demands { Demands }
import ./paths { Link, Paths, start }
import ./pipeline { Pipeline }
import ./room { Room }
import ./stage { ByteCount }
import ./walks
import ./worklist { Worklist }

// The copies that no `align` or fixed offset would need if buffers could have any size and
// alignment. Each is judged with all of the others in place.
pub fn copies_among(pipeline: Pipeline, paths: Paths, chosen: Demands) -> Set<u32> {
  if pipeline.pools.is_empty() or chosen.fit is none { return Set() }
  var unpooled = Demands.with_every_copy(pipeline, paths)
  if not unpooled.remove_copies(paths, chosen.direct_routes(pipeline)) {
    panic("the chosen copies meet every alignment")
  }

  var copied = pipeline.route_ids().filter(route => chosen.is_copied[route])
  fixed_offset = paths.entry(pipeline).offset
  if fixed_offset is some(offset) {
    var depths = Depths.new(pipeline, paths, chosen.is_copied, offset)
    copied.retain(route => depths.has_room_without(route))
  }

  Set.of(copied.filter(route => could_align_without(edit unpooled, paths, route, fixed_offset)))
}

// Whether every `align` could be met without the copy on this route, from the entry point's fixed
// offset if it has one.
fn could_align_without(
  edit unpooled: Demands,
  paths: Paths,
  route: u32,
  fixed_offset: ByteCount?,
) -> Bool {
  alignment = unpooled.at_start_without(paths, route) else return false
  offset = fixed_offset else return true
  alignment.is_met_at(offset)
}

// Tells whether a fixed offset would still have room for every header, if one copy were left out.
// A packet's depth is how far its start has moved toward the front of the entry point's buffer.
// All of the lists but `is_copied` are for each place.
type Depths {
  paths: read Paths,
  is_copied: [Bool],
  offset: ByteCount,
  growth: List<Int>,
  deepest: List<Int>,   // of the packets that arrive without having been copied
  headroom: List<Int>,  // that a packet needs from here on
  due: Worklist,
}

// The offset has to have room while all of the copies are in place.
fn Depths.new(pipeline: Pipeline, paths: Paths, is_copied: [Bool], offset: ByteCount) -> Depths {
  growth = List.filled_by(paths.size(), place => Int(paths.stage(pipeline, place).head_growth))
  var deepest = List.filled(paths.size(), walks.unknown)
  deepest[start] = 0
  walks.raise(edit deepest, paths, :forward, (link, depth) => {
    if is_copied[link.route] { none } else { depth + growth[link.from] }
  })

  headroom = Room.needed(pipeline, paths, is_copied).head
  Depths { paths, is_copied, offset, growth, deepest, headroom, due: Worklist.new(paths, :forward) }
}

// One use of the route is judged on the spot, from the depth before it and the headroom after it.
// So a packet is only followed for as long as it could run out of room by taking the route again.
fn Depths.has_room_without(edit self, route: u32) -> Bool {
  links = @paths.links_of_route[route].map(id => @paths.links[id])
  var trial = Trial {
    last_loop: links.map(link => @paths.loops.labels[link.from]).min() else return true,
    extra: links.sum(
      link => max(@growth[link.from] + @headroom[link.to] - @headroom[link.from], 0)
    ),
  }

  for link in links { @pass_on(link, edit trial) }
  while @due.pop() is some(place) {
    if not trial.has_room { continue }
    for id in @paths.forward.out_edges(place) {
      link = @paths.links[id]
      if link.route == route or not @is_copied[link.route] { @pass_on(link, edit trial) }
    }
  }

  for (place, before) in reverse trial.changes { @deepest[place] = before }
  trial.has_room
}

type Trial {
  last_loop: u32,  // A packet in a later loop, which has a lower label, can't take the route again.
  extra: Int,  // the most that all of the route's links can add to the headroom that a path needs
  has_room: Bool = true,
  changes: List<(u32, Int)> = [],  // the places that it made deeper, and their old depths
}

fn Depths.pass_on(edit self, link: Link, edit trial: Trial) {
  if @deepest[link.from] == walks.unknown { return }
  depth = @deepest[link.from] + @growth[link.from]
  if depth <= @deepest[link.to] { return }
  trial.changes.push((link.to, replace(edit @deepest[link.to], depth)))

  spare = @offset - depth - @headroom[link.to]
  if spare < 0 {
    trial.has_room = false
  } else if spare < trial.extra and @paths.loops.labels[link.to] >= trial.last_loop {
    @due.push(link.to)
  }
}
