// The places that have a new value to pass on, in an order that seldom visits one twice.
//
// Each loop is finished before the next is begun, so a place that's in no loop is visited once. A
// loop is swept in the order of its links, and only one that leads back against that order calls
// for another sweep.

import ./paths { Paths, start }

pub type Direction = forward | backward

type Visit { loop_rank: i32, sweep: Int, rank: i32, place: u32 }

pub type Worklist {
  ranks: List<(i32, i32)>,  // for each place, its loop's and its own
  is_due: List<Bool>,
  due: Heap<Visit> = Heap(),
  current: Visit? = none,
}

pub fn Worklist.new(paths: Paths, direction: Direction) -> Worklist {
  sign = if direction == :forward { -1 } else { 1 }
  var ranks = List.filled(paths.size(), (i32(0), i32(0)))

  // allow(slow-guard): there's only one start to check
  for index, place in paths.forward.graph.postorder([start]) {
    ranks[place] = (i32(sign * Int(paths.loops.labels[place])), i32(sign * index))
  }

  Worklist { ranks, is_due: List.filled(paths.size(), false) }
}

pub fn Worklist.push(edit self, place: u32) {
  if replace(edit @is_due[place], true) { return }
  (loop_rank, rank) = @ranks[place]
  var sweep = 0
  if @current is some(current) and current.loop_rank == loop_rank {
    sweep = if rank > current.rank { current.sweep } else { current.sweep + 1 }
  }

  @due.push(Visit { loop_rank, sweep, rank, place }, is_sooner)
}

pub fn Worklist.pop(edit self) -> u32? {
  @current = @due.pop(is_sooner)
  visit = try @current
  @is_due[visit.place] = false
  visit.place
}

fn is_sooner(a: Visit, b: Visit) -> Bool {
  (a.loop_rank, a.sweep, a.rank) < (b.loop_rank, b.sweep, b.rank)
}
