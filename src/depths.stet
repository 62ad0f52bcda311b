// Tells whether a fixed offset would still have room for every header, if one copy were left out.
//
// A packet's depth is how far its start has moved toward the front of the entry point's buffer.

import ./paths { Link, Paths, start }
import ./pipeline { Pipeline }
import ./room { Room }
import ./stage { ByteCount }
import ./walks
import ./worklist { Worklist }

// All of the lists but `is_copied` are for each place.
pub type Depths {
  paths: read Paths,
  is_copied: [Bool],
  offset: ByteCount,
  growth: List<Int>,
  deepest: List<Int>,   // of the packets that arrive without having been copied
  headroom: List<Int>,  // that a packet needs from here on
  due: Worklist,
}

// The offset has to have room while all of the copies are in place.
pub fn Depths.new(
  pipeline: Pipeline,
  paths: Paths,
  is_copied: [Bool],
  offset: ByteCount,
) -> Depths {
  growth = List.filled_by(paths.size(), place => Int(paths.stage(pipeline, place).head_growth))
  var deepest = List.filled(paths.size(), walks.unknown)
  deepest[start] = 0
  walks.raise(edit deepest, paths, :forward, (link, depth) => {
    if is_copied[link.route] { none } else { depth + growth[link.from] }
  })

  headroom = Room.needed(pipeline, paths, is_copied).head
  Depths { paths, is_copied, offset, growth, deepest, headroom, due: Worklist.new(paths, :forward) }
}

// One use of the route is judged on the spot, from the depth before it and the headroom after it.
// So a packet is only followed for as long as it could run out of room by taking the route again.
pub fn Depths.has_room_without(edit self, route: u32) -> Bool {
  links = @paths.links_of_route[route].map(id => @paths.links[id])
  var trial = Trial {
    last_loop: links.map(link => @paths.loops.labels[link.from]).min() else return true,
    extra: links.sum(
      link => max(@growth[link.from] + @headroom[link.to] - @headroom[link.from], 0)
    ),
  }

  for link in links { @pass_on(link, edit trial) }
  while @due.pop() is some(place) {
    if not trial.has_room { continue }
    for id in @paths.forward.out_edges(place) {
      link = @paths.links[id]
      if link.route == route or not @is_copied[link.route] { @pass_on(link, edit trial) }
    }
  }

  for (place, before) in reverse trial.changes { @deepest[place] = before }
  trial.has_room
}

type Trial {
  last_loop: u32,  // A packet in a later loop, which has a lower label, can't take the route again.
  extra: Int,  // the most that all of the route's links can add to the headroom that a path needs
  has_room: Bool = true,
  changes: List<(u32, Int)> = [],  // the places that it made deeper, and their old depths
}

fn Depths.pass_on(edit self, link: Link, edit trial: Trial) {
  if @deepest[link.from] == walks.unknown { return }
  depth = @deepest[link.from] + @growth[link.from]
  if depth <= @deepest[link.to] { return }
  trial.changes.push((link.to, replace(edit @deepest[link.to], depth)))

  spare = @offset - depth - @headroom[link.to]
  if spare < 0 {
    trial.has_room = false
  } else if spare < trial.extra and @paths.loops.labels[link.to] >= trial.last_loop {
    @due.push(link.to)
  }
}
