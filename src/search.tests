// copies.tests has the tests of what the whole search finds.

import ./helpers { unrolled }

test "a copy is left out if it was only needed for the sake of another" {
  // A copy on the last route would have to suit `even` for some packets, and `odd` for others.
  (pipeline, paths) = unrolled("""
    entry in payload 100
    stage pad: add 1
    stage left
    stage right
    stage even: align 2, add 1
    stage odd: add 1, align 2
    stage back
    stage hub
    route in -> left 50%
    route in -> pad 50%
    route pad -> right
    route hub -> left 50%
    route hub -> right 50%
    route left -> even limit 1
    route right -> odd limit 1
    route even -> back
    route odd -> back
    route back -> hub
    """)
  var demands = Demands.with_every_copy(pipeline, paths)
  expect remove_in_order(edit demands, paths, pipeline.route_ids())
  expect not demands.is_copied.has(true)
}
