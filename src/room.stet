// Propagates packet lengths forward along the paths, and the room that they need backward.
//
// Each of these is a longest walk. It's finite, because no loop that's left in the paths grows.

part proofs/margins

import ./paths { Link, Paths, reaches, start, unrolls }
import ./pipeline { Mistake, Pipeline }
import ./rules { Journey, Margins, appended_along, gained_along, has_room }
import ./stage { End }
import ./walks

// The longest packet that can arrive at each place, if no stage drops it. It may be negative at a
// place that only follows more stripping than any packet could survive.
pub fn max_lengths(pipeline: Pipeline, paths: Paths, payload: Size) -> List<Int> {
  growth = List.filled_by(paths.size(), place => paths.stage(pipeline, place).length_growth())
  var lengths = List.filled(paths.size(), walks.unknown)
  lengths[start] = payload
  walks.raise(edit lengths, paths, :forward, (link, length) => length + growth[link.from])
  lengths
}

// The same, but a packet goes no farther than a stage that it's too short for.
fn surviving_lengths(pipeline: Pipeline, paths: Paths, payload: Size) -> List<Int> {
  var lengths = List.filled(paths.size(), walks.unknown)
  lengths[start] = payload
  walks.raise(edit lengths, paths, :forward, (link, length) => {
    visited = paths.stage(pipeline, link.from)
    if length < visited.min_length { none } else { length + visited.length_growth() }
  })

  lengths
}

// A stage may drop a short packet, but one that would drop them all is a mistake in the
// description. `lengths` is what `max_lengths` returned.
pub fn check_long_enough(pipeline: Pipeline, paths: Paths, lengths: [Int]) {
  if every place, length in lengths { length >= paths.stage(pipeline, place).min_length } { return }

  surviving = surviving_lengths(pipeline, paths, lengths[start])
  var longest_at_node = Map<u32, Int>()
  for place, node in paths.nodes {
    if surviving[place] == walks.unknown { continue }
    edit longest = longest_at_node.get_or_insert(node, surviving[place])
    longest = max(longest, surviving[place])
  }

  for id, longest in longest_at_node {
    node = pipeline.nodes[id]
    if longest < node.stage.min_length {
      entry = paths.entry(pipeline).name
      removed = node.stage.min_length.with_noun("byte", "bytes")
      message = "{node.name} removes {removed}, but no packet from {entry} is that long there"
      fail Mistake { line: node.line, message }
    }
  }
}

// The free bytes that a packet needs at each place, to last until it ends or is copied.
pub data Room { head: List<Int>, tail: List<Int> }

pub fn Room.needed(pipeline: Pipeline, paths: Paths, is_copied: [Bool]) -> Room {
  // It asks for no more than some path needs.
  claim every entry: Size {
    every free: Margins {
      if unrolls(paths.nodes, paths.links, pipeline, entry) and has_room(pipeline, entry, free) {
        result.head.get(start) is some(head)
          and head <= free.head
          and result.tail.get(start) is some(tail)
          and tail <= free.tail
      }
    }
  }

  Room {
    head: needed_at(:header, pipeline, paths, is_copied),
    tail: needed_at(:trailer, pipeline, paths, is_copied),
  }
}

fn needed_at(end: End, pipeline: Pipeline, paths: Paths, is_copied: [Bool]) -> List<Int> {
  claim result.size == paths.nodes.size
  claim every place, bytes in result { is_needed(pipeline, paths, end, place, bytes) }

  var room = List.filled_by(paths.size(), place => Int(paths.stage(pipeline, place).room_at(end)))
  walks.raise(edit room, paths, :backward, (link, ahead) => {
    // Each value starts as a stage's own need, and only ever rises to what a longer path needs.
    invariant every place, bytes in room { is_needed(pipeline, paths, end, place, bytes) }

    if is_copied[link.route] { return none }
    growth = paths.stage(pipeline, link.from).growth_at(end)
    proof need_passes_back(pipeline, paths, end, link, ahead)
    ahead + growth
  })

  room
}
