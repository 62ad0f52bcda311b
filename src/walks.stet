// Finds the longest walk to or from each place, as lengths, room, depths and ceilings all need.

import ./paths { Link, Paths }
import ./worklist { Direction, Worklist }

// The value at a place that nothing has reached.
pub const unknown = Int.min_value()

// Raises each place's value until no link offers it more. `offer_of` is given a link and the value
// at its other end. No loop may keep raising the values, or this wouldn't end.
pub fn raise(
  edit values: [Int],
  paths: Paths,
  direction: Direction,
  offer_of: fn(Link, Int) -> Int?,
) {
  is_forward = direction == :forward
  network = if is_forward { paths.forward } else { paths.backward }
  loops = paths.loops

  // Only one loop is due at a time, which keeps the worklist short.
  var due = Worklist.new(paths, direction)
  for step in 0..loops.count {
    loop_id = if is_forward { loops.count - 1 - step } else { step }
    for place in loops.members(loop_id) { due.push(place) }

    while due.pop() is some(place) {
      if values[place] == unknown { continue }
      for id in network.out_edges(place) {
        link = paths.links[id]
        (here, next) = if is_forward { (link.from, link.to) } else { (link.to, link.from) }
        offer = offer_of(link, values[here]) else continue
        if offer <= values[next] { continue }
        values[next] = offer
        if loops.labels[next] == loop_id { due.push(next) }
      }
    }
  }
}
