import ./helpers { unrolled }

const tunnel = """
  entry in payload 100
  stage wrap: add 20, append 4
  stage send: strip 6, add 14
  route in -> wrap
  route wrap -> wrap 10% limit 2
  route wrap -> send 90%
  """

test "room and length count every turn of a limited loop" {
  (pipeline, paths) = unrolled(tunnel)
  room = Room.needed(pipeline, paths, [false, false, false])
  expect room.head[start] == 3 * 20 + 8 and room.tail[start] == 3 * 4
  expect max_lengths(pipeline, paths, 100).max() == 100 + 3 * 24
}

test "what comes after a copy needs no room before it" {
  (pipeline, paths) = unrolled(tunnel)
  room = Room.needed(pipeline, paths, [false, true, true])
  expect room.head[start] == 20 and room.tail[start] == 4
}

test "a stripped header's bytes are used again, even around a loop" {
  (pipeline, paths) = unrolled("""
    entry in payload 100
    stage a: strip 30
    stage b: add 25
    stage c: add 12
    route in -> a
    route a -> b
    route b -> a 50%
    route b -> c 50%
    """)
  expect Room.needed(pipeline, paths, [false; 4]).head == [7, 7, 37, 12]
  expect max_lengths(pipeline, paths, 100) == [100, 100, 70, 95]
}

test "a stage that no packet is long enough for is refused" {
  (pipeline, paths) = unrolled("entry in payload 9\nstage a: strip 8, trim 2, add 9\nroute in -> a")
  expect max_lengths(pipeline, paths, 10) == [10, 10]
  expect max_lengths(pipeline, paths, 9) fails Mistake {
    line: 2,
    message: "a removes 10 bytes, but no packet from in is that long there",
  }
}
