import ./helpers { unrolled }

const fork = """
  entry in payload 100
  stage tag: add 2
  stage send: add 4, align 4, append 1
  route in -> send 90%
  route in -> tag 10%
  route tag -> send
  """

const copied_route = 2

type Damage = too_small | too_little_headroom | misaligned | base_misaligned

fn damaged(buffer: Buffer, damage: Damage) -> Buffer {
  match damage {
    :too_small => Buffer { ..buffer, size: buffer.size - 1 }
    :too_little_headroom => Buffer { ..buffer, offset: buffer.offset - 4 }
    :misaligned => Buffer { ..buffer, offset: buffer.offset + 1, size: buffer.size + 1 }
    :base_misaligned => Buffer { ..buffer, boundary: 2 }
  }
}

test "the safety check refuses a plan with any buffer slightly wrong, or without its copy" {
  (pipeline, paths) = unrolled(fork)
  (good, promises) = propose(pipeline, paths, 0, room.max_lengths(pipeline, paths, 100))
  expect safety.check(pipeline, paths, good, promises)

  var bad = copy good
  edit route_copy = bad.copies.get(copied_route) else panic("the lighter side is copied")
  match each(0..3) {
    0 => bad.buffer = damaged(bad.buffer, each(Damage.all))
    1 => route_copy.buffer = damaged(route_copy.buffer, each(Damage.all))
    else => bad.copies = Map()
  }

  expect not safety.check(pipeline, paths, bad, promises)
}
