import ./helpers { unrolled }

const tunnel = """
  entry in payload 100
  stage wrap: add 20, append 4
  stage send: strip 6, add 14
  route in -> wrap
  route wrap -> wrap 10% limit 2
  route wrap -> send 90%
  """

fn checked_lengths(pipeline: Pipeline, paths: Paths, payload: Size) -> List<Int> {
  lengths = max_lengths(pipeline, paths, payload)
  check_long_enough(pipeline, paths, lengths)
  lengths
}

test "room and length count every turn of a limited loop" {
  (pipeline, paths) = unrolled(tunnel)
  room = Room.needed(pipeline, paths, [false, false, false])
  expect room.head[start] == 3 * 20 + 8 and room.tail[start] == 3 * 4
  expect checked_lengths(pipeline, paths, 100).max() == 100 + 3 * 24
}

test "what comes after a copy needs no room before it" {
  (pipeline, paths) = unrolled(tunnel)
  room = Room.needed(pipeline, paths, [false, true, true])
  expect room.head[start] == 20 and room.tail[start] == 4
}

test "a stripped header's bytes are used again, even around a loop" {
  (pipeline, paths) = unrolled("""
    entry in payload 100
    stage a: strip 30
    stage b: add 25
    stage c: add 12
    route in -> a
    route a -> b
    route b -> a 50%
    route b -> c 50%
    """)
  expect Room.needed(pipeline, paths, [false; 4]).head == [7, 7, 37, 12]
  expect checked_lengths(pipeline, paths, 100) == [100, 100, 70, 95]
}

test "a stage that no packet is long enough for is refused" {
  (pipeline, paths) = unrolled("entry in payload 9\nstage a: strip 8, trim 2, add 9\nroute in -> a")
  expect checked_lengths(pipeline, paths, 10) == [10, 10]
  expect checked_lengths(pipeline, paths, 9) fails Mistake {
    line: 2,
    message: "a removes 10 bytes, but no packet from in is that long there",
  }
}

// A packet that goes straight to `swap` is dropped there. If it weren't, it could come round again
// and reach `unwrap` with 200 bytes. One that goes to `pad` first gets there with 115 at most.
fn swap_then_unwrap(header: Int) -> Text {
  """
    entry in payload 10
    stage pad: add 10
    stage swap: strip 15, add 100
    stage unwrap: strip {header}
    route in -> pad 50%
    route in -> swap 50%
    route pad -> swap 50% limit 1
    route swap -> pad
    route pad -> unwrap 50%
    """
}

test "a packet that was dropped on the way doesn't count as long enough" {
  (pipeline, paths) = unrolled(swap_then_unwrap(116))
  expect checked_lengths(pipeline, paths, 10) fails Mistake {
    line: 4,
    message: "unwrap removes 116 bytes, but no packet from in is that long there",
  }
}

test "room is kept for the path that a dropped packet would have taken" {
  (pipeline, paths) = unrolled(swap_then_unwrap(115))
  expect checked_lengths(pipeline, paths, 10).max() == 200
}
