import ./helpers { unrolled }

test "a conflict has the routes of both of its paths, and no others" {
  (pipeline, paths) = unrolled("""
    entry in payload 100
    stage fork
    stage tag: add 2
    stage send: align 4
    route in -> fork
    route fork -> send 90%
    route fork -> tag 10%
    route tag -> send
    """)
  expect find(pipeline, paths, [], _ => true)?.sorted() == [1, 2, 3]

  copied: u32 = each(1, 2, 3)
  expect find(pipeline, paths, [copied], route => route != copied) is none
}

test "a copy has a conflict of its own if its packets go on to different demands" {
  // When a packet first reaches the hub, only one of `even` and `odd` is still open to it.
  (pipeline, paths) = unrolled("""
    entry in payload 100
    stage even: align 2
    stage odd: add 1, align 2
    stage back
    stage hub
    stage left
    stage right
    route back -> hub
    route hub -> left 50%
    route hub -> right 50%
    route left -> even limit 1
    route right -> odd limit 1
    route even -> back
    route odd -> back
    route in -> left 50%
    route in -> right 50%
    """)
  expect find(pipeline, paths, [], route => 1 <= route <= 4) is none
  expect find(pipeline, paths, [0], route => 1 <= route <= 4)?.sorted() == [1, 2, 3, 4]
}

test "a misfit has the routes to both of its needs, as far as the first stage that's too much" {
  (pipeline, paths) = unrolled("""
    pool rx size 110 align 1
    pool large size 200 align 1
    entry in payload 100 pool rx
    stage tag: add 8
    stage wrap: add 1
    stage sign: append 8
    stage idle
    route in -> tag 30%
    route in -> sign 30%
    route in -> idle 30%
    route tag -> wrap
    """)
  fit = Fit.with_every_copy(pipeline, paths, room.max_lengths(pipeline, paths, 100))
  expect find(pipeline, paths, [], _ => true, fit)?.sorted() == [0, 1]

  copied: u32 = each(0, 1)
  expect find(pipeline, paths, [copied], route => route != copied, fit) is none
}
