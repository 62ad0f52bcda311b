import ./helpers { unrolled }
import ./traffic

fn copied_routes(text: Str) -> Text {
  (pipeline, paths) = unrolled(text)
  demands = choose(pipeline, paths, traffic.estimate(pipeline, paths))
  var names = List<Text>()
  for id, route in pipeline.routes {
    if demands.is_copied[id] { names.push(pipeline.route_name(route)) }
  }

  names.join(", ")
}

fn fork(header: Int, tagged_share: Int) -> Text {
  """
    entry in payload 100
    stage tag: add {header}
    stage send: align 4
    route in -> send {100 - tagged_share}%
    route in -> tag {tagged_share}%
    route tag -> send
    """
}

test "paths that agree get no copy" { expect copied_routes(fork(8, 10)) == "" }

test "the lighter side of a conflict is copied" {
  expect copied_routes(fork(2, 10)) == "tag -> send"
  expect copied_routes(fork(2, 90)) == "in -> send"
  expect copied_routes(fork(2, 0)) == "tag -> send"
}

test "the copy may be far from the fork, if that's where traffic is light" {
  expect copied_routes("""
    entry in payload 100
    stage tag: add 2
    stage send
    stage mirror: align 4
    route in -> send 50%
    route in -> tag 50%
    route tag -> send
    route send -> mirror 1%
    """)
    == "send -> mirror"
}

test "a stage that a limit lets a packet reach only once needs no copy" {
  stages = "entry in payload 9\nstage a\nstage b: align 8, add 4\nroute in -> a\nroute b -> a\n"
  expect copied_routes("{stages}route a -> b 10% limit 1") == ""
  expect copied_routes("{stages}route a -> b 10% limit 2") == "a -> b"
}
