import ./helpers { unrolled }
import ./paths { start }

const fork = """
  entry in payload 100
  stage short: add 2
  stage long: add 4
  stage send: align 8
  route in -> short 50%
  route short -> send
  route in -> long 50%
  route long -> send
  """

test "a demand reaches the entry point once no copy is in its way" {
  (pipeline, paths) = unrolled(fork)
  var demands = Demands.with_every_copy(pipeline, paths)
  expect demands.remove_copies(paths, [1])
  expect demands.at_place(start) == anywhere
  expect demands.of_copy(paths, 0) == Alignment { boundary: 8, remainder: 2 }

  expect demands.remove_copies(paths, [0])
  expect demands.at_place(start) == Alignment { boundary: 8, remainder: 2 }
}

test "a removal that would cause a conflict changes no demand" {
  (pipeline, paths) = unrolled(fork)
  untouched = Demands.with_every_copy(pipeline, paths)
  var demands = copy untouched
  expect not demands.remove_copies(paths, [0, 1, 2, 3])
  expect demands.by_slot == untouched.by_slot and demands.is_copied == untouched.is_copied
}

test "a copy's one offset has to suit every turn on which its route is taken" {
  // When a packet first reaches the hub, only one of `even` and `odd` is still open to it.
  (pipeline, paths) = unrolled("""
    entry in payload 100
    stage left
    stage right
    stage even: align 2
    stage odd: add 1, align 2
    stage back
    stage hub
    route hub -> left 50%
    route hub -> right 50%
    route left -> even limit 1
    route right -> odd limit 1
    route even -> back
    route odd -> back
    route back -> hub
    route in -> left 50%
    route in -> right 50%
    """)
  var demands = Demands.with_every_copy(pipeline, paths)
  expect not demands.remove_copies(paths, [0, 1, 2, 3])
  expect demands.remove_copies(paths, [0, 1, 2])
}
