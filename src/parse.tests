import ./main { refusal }

const entry_usage = "expected 'entry NAME payload BYTES [offset BYTES] [pool NAME]'"

test "declarations come in any order, with comments and loose spacing" {
  pipeline = parse("""
    route in->vlan  # The share defaults to all of the traffic.
    route vlan -> vlan 2.5% limit 2

    stage vlan : strip 12,add 16 , align 2
    entry in payload 1500
    """)
  expect pipeline.nodes.map(node => node.name) == ["vlan", "in"]
  expect pipeline.nodes[0].stage.steps == [:strip(12), :add(16), :align(2)]
  expect pipeline.entries() == [1] and pipeline.nodes[1].max_payload == 1500
  expect pipeline.routes == [
    Route { from: 1, to: 0, line: 1, share: 100, limit: none },
    Route { from: 0, to: 0, line: 2, share: 2.5, limit: 2 },
  ]
}

test "a file from Windows is read" {
  expect refusal("\u{feff}entry in payload 1\r\nstage a\r\nroute in -> a limit 1\r\n") == "accepted"
}

test "a comment doesn't swallow the lines after a lone carriage return" {
  expect refusal("entry in payload 100 # radio\rstage a: add 40\rroute in -> a\r")
    == "1: a line has to end with LF or CR LF"
}

test "whatever ends a line, the next one is read or the description is refused" {
  ending = each("\n", "\r\n", "\r\r\n", "\r", "\u{b}", "\u{c}", "\u{85}", "\u{2028}", "\u{2029}")
  comment = each("", "#", " # a # b ")
  last_line = each("route a -> a limit 2", "entry other payload 9")
  pipeline = parse(
    "entry in payload 1\nstage a\nroute in -> a{comment}{ending}{last_line}"
  ) catch _ {
    expect not ending.ends_with("\n")
    return
  }

  expect pipeline.nodes.size + pipeline.routes.size == 4
}

test "a line that can't be read is refused" {
  expect refusal("\nnode a") == "2: expected pool, entry, stage or route, but found 'node'"
  expect refusal("pol rx size 2048 align 64\nentry radio payload 1500")
    == "1: expected pool, entry, stage or route, but found 'pol'"
  expect refusal("entry in 1500") == "1: {entry_usage}"
  expect refusal("stage a add 4") == "1: expected 'stage NAME' or 'stage NAME: STEP, STEP'"
  expect refusal("stage a/b") == "1: a name has only letters, digits, _, - and ., unlike 'a/b'"
  expect refusal("stage a: add 4 align 2")
    == "1: expected add, strip, append, trim or align and a number, but found 'add 4 align 2'"
  expect refusal(each("route a b", "route -> b", "route a ->", "route a -> b 1% 2%"))
    == "1: expected 'route FROM -> TO [SHARE%] [limit TIMES]'"
}

test "a size out of range is refused" {
  size = each("-1", "1073741825", "99999999999999999999", "4k")
  expect refusal("stage a: add {size}")
    == "1: expected a size from 0 to 1073741824, but found '{size}'"
}

test "a boundary that isn't a power of two is refused" {
  boundary = each("0", "12", "2147483648")
  expect refusal("stage a: align {boundary}")
    == "1: expected a power of two up to 1073741824, but found '{boundary}'"
}

test "a share or a limit out of range is refused" {
  share = each("50", "-1%", "100.1%", "0.0000001%", "%")
  expect refusal("route a -> b {share}")
    == "1: expected a share from 0% to 100%, with up to 6 decimals, but found '{share}'"
  expect refusal("route a -> b limit 0") == "1: expected a limit of 1 or more, but found '0'"
}

test "a graph that makes no sense is refused" {
  start = "entry in payload 1\nstage a\nroute in -> a 60%\n"
  expect refusal("# nothing") == "0: there's no entry point"
  expect refusal("{start}stage in") == "4: in is already declared on line 1"
  expect refusal("{start}route a -> b") == "4: 'b' isn't declared"
  expect refusal("{start}route b -> a") == "4: 'b' isn't declared"
  expect refusal("{start}route a -> in") == "4: a route can't lead into the entry point in"
  expect refusal("{start}route in -> a 1%") == "4: there's already a route in -> a"
  expect refusal("{start}stage b") == "4: no path from an entry point reaches b"
  expect refusal("{start}stage b\nroute in -> b 40.000001%")
    == "5: the shares out of in add up to more than 100%"
  expect refusal("stage b: align 2, add 1, align 2")
    == "1: no offset meets all of this stage's own alignments"
}

test "pools come anywhere, may share a name with a stage or an entry point, and may go unused" {
  pipeline = parse("""
    pool a size 0 align 1
    entry in payload 9 pool in
    entry pool payload 9
    stage a
    route in -> a
    pool in size 1073741824 align 1073741824
    """)
  expect pipeline.pools == [
    Pool { name: "a", line: 1, size: 0, boundary: 1 },
    Pool { name: "in", line: 6, size: 1 << 30, boundary: 1 << 30 },
  ]
  expect pipeline.nodes.map(node => node.pool) == [1, none, none]
}

test "a pool line needs a size and then an alignment" {
  words = each("", "p", "p size 8", "p align 8", "size 8 align 8", "p align 8 size 8")
  expect refusal("\npool {words}") == "2: expected 'pool NAME size BYTES align BYTES'"
}

test "a pool that makes no sense is refused" {
  expect refusal("pool a/b size 8 align 8")
    == "1: a name has only letters, digits, _, - and ., unlike 'a/b'"
  expect refusal("pool p size 1073741825 align 8")
    == "1: expected a size from 0 to 1073741824, but found '1073741825'"
  expect refusal("pool p size 8 align 12")
    == "1: expected a power of two up to 1073741824, but found '12'"
  expect refusal("pool p size 8 align 8\nentry in payload 1\npool p size 8 align 8")
    == "3: the pool p is already declared on line 1"
}

test "an entry point can only name a pool that's declared" {
  pools = each("", "pool rx size 2048 align 8")
  expect refusal("entry radio payload 1500 pool jumbo\nstage send\nroute radio -> send\n{pools}")
    == "1: the pool 'jumbo' isn't declared"
  expect refusal("entry radio payload 1500 pool\n{pools}") == "1: {entry_usage}"
}

test "an offset comes before or after the pool, or without one" {
  pipeline = parse("""
    entry a payload 9 offset 0
    entry b payload 9 offset 1073741824 pool offset
    entry c payload 9 pool offset offset 2
    entry offset payload 9 pool offset
    pool offset size 9 align 1
    """)
  expect pipeline.nodes.map(node => node.offset) == [0, 1 << 30, 2, none]
  expect pipeline.nodes.map(node => node.pool) == [none, 0, 0, 0]
}

test "an offset that has no number or is given twice is refused" {
  words = each(
    "offset",
    "offset pool rx",
    "pool rx offset",
    "offset 64 offset 64",
    "offset 1 pool rx offset 2",
  )
  expect refusal("entry radio payload 1500 {words}\nstage send\nroute radio -> send")
    == "1: {entry_usage}"
}

test "an offset out of range is refused" {
  offset = each("-1", "1073741825", "99999999999999999999", "pool")
  expect refusal("stage send\nentry radio payload 1500 offset {offset}\nroute radio -> send")
    == "2: expected a size from 0 to 1073741824, but found '{offset}'"
}
