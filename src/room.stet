// Propagates packet lengths forward along the paths, and the room that they need backward.
//
// Each of these is a longest walk. It's finite, because no loop that's left in the paths grows.

import ./paths { Link, Paths, start }
import ./pipeline { Mistake, Pipeline }

// The longest packet that can arrive at each place, if no stage drops it. It may be negative at a
// place that only follows more stripping than any packet could survive.
pub fn max_lengths(pipeline: Pipeline, paths: Paths, payload: Size) -> List<Int> {
  growth = List.filled_by(paths.size(), place => paths.stage(pipeline, place).length_growth())
  var lengths = List.filled(paths.size(), unknown)
  lengths[start] = payload
  raise(edit lengths, paths, :forward, (link, length) => length + growth[link.from])
  if any place, length in lengths { length < paths.stage(pipeline, place).min_length } {
    check_long_enough(pipeline, paths, surviving_lengths(pipeline, paths, payload))
  }

  lengths
}

// The same, but a packet goes no farther than a stage that it's too short for.
fn surviving_lengths(pipeline: Pipeline, paths: Paths, payload: Size) -> List<Int> {
  var lengths = List.filled(paths.size(), unknown)
  lengths[start] = payload
  raise(edit lengths, paths, :forward, (link, length) => {
    visited = paths.stage(pipeline, link.from)
    if length < visited.min_length { none } else { length + visited.length_growth() }
  })

  lengths
}

// A stage may drop a short packet, but one that would drop them all is a mistake in the
// description.
fn check_long_enough(pipeline: Pipeline, paths: Paths, lengths: [Int]) {
  var longest_at_node = Map<u32, Int>()
  for place, node in paths.nodes {
    if lengths[place] == unknown { continue }
    edit longest = longest_at_node.get_or_insert(node, lengths[place])
    longest = max(longest, lengths[place])
  }

  for id, longest in longest_at_node {
    node = pipeline.nodes[id]
    if longest < node.stage.min_length {
      entry = pipeline.nodes[paths.nodes[start]].name
      removed = node.stage.min_length.with_noun("byte", "bytes")
      message = "{node.name} removes {removed}, but no packet from {entry} is that long there"
      fail Mistake { line: node.line, message }
    }
  }
}

// The free bytes that a packet needs at each place, to last until it ends or is copied.
pub data Room { head: List<Int>, tail: List<Int> }

pub fn Room.needed(pipeline: Pipeline, paths: Paths, is_copied: [Bool]) -> Room {
  var head = List.filled_by(paths.size(), place => Int(paths.stage(pipeline, place).headroom))
  raise(edit head, paths, :backward, (link, room) => if is_copied[link.route] {
    none
  } else {
    room + paths.stage(pipeline, link.from).head_growth
  })

  var tail = List.filled_by(paths.size(), place => Int(paths.stage(pipeline, place).tailroom))
  raise(edit tail, paths, :backward, (link, room) => if is_copied[link.route] {
    none
  } else {
    room + paths.stage(pipeline, link.from).tail_growth
  })

  Room { head, tail }
}

type Direction = forward | backward

const unknown = Int.min_value()

// Raises each place's value until no link offers it more. `offer_of` is given a link and the value
// at its other end. Each loop is finished before the next is begun, so a place that's in no loop is
// visited once. A loop is swept in the order of its links, and only one that leads back against
// that order calls for another sweep.
fn raise(edit values: [Int], paths: Paths, direction: Direction, offer_of: fn(Link, Int) -> Int?) {
  is_forward = direction == :forward
  network = if is_forward { paths.forward } else { paths.backward }
  var ranks = List.filled(paths.size(), 0)

  // allow(slow-guard): there's only one start to check
  for index, place in paths.forward.graph.postorder([start]) {
    ranks[place] = if is_forward { -index } else { index }
  }

  loops = paths.loops
  var due = Heap<Visit>(), is_due = List.filled(paths.size(), true)
  for step in 0..loops.count {
    for place in loops.members(if is_forward { loops.count - 1 - step } else { step }) {
      due.push(Visit { sweep: 0, rank: ranks[place], place }, is_sooner)
    }

    while due.pop(is_sooner) is some(Visit { sweep, rank, place }) {
      is_due[place] = false
      if values[place] == unknown { continue }
      for id in network.out_edges(place) {
        link = paths.links[id]
        offer = offer_of(link, values[place]) else continue
        next = if is_forward { link.to } else { link.from }
        if offer <= values[next] { continue }
        values[next] = offer
        if replace(edit is_due[next], true) { continue }
        next_sweep = if ranks[next] > rank { sweep } else { sweep + 1 }
        due.push(Visit { sweep: next_sweep, rank: ranks[next], place: next }, is_sooner)
      }
    }
  }
}

type Visit { sweep: Int, rank: Int, place: u32 }

fn is_sooner(a: Visit, b: Visit) -> Bool { (a.sweep, a.rank) < (b.sweep, b.rank) }
