import server/scenarios { CommandResult, run_command }

const two_entries = """
  entry data payload 1500
  entry control payload 60
  stage vlan: add 2
  stage mac: add 14, append 4
  stage dma: align 8
  route data -> mac 95%
  route data -> vlan 5%
  route vlan -> mac
  route control -> vlan
  route mac -> dma
  """

// Only `data` has a conflict, so `control` takes the copied route without being copied.
const two_entries_report = """
  buffer                 traffic  offset  size  base alignment
  entry data             100.00%      14  1518               8
    copy on vlan -> mac    5.00%      14  1520               8
  entry control          100.00%      16    80               8

  """

pub fn report_for(description: [u8]) -> Text { answer_for(description).report }

fn with_tool(scene: fn()) {
  scenarios.run(main, autostart: false, files: [("radio", two_entries)], scene)
}

test "a description comes from a file or from standard input" with scenarios {
  with_tool(() => {
    printed = CommandResult { stdout: two_entries_report }
    expect run_command("radio") == printed
    expect run_command("", input: two_entries) == printed
    expect run_command("-", input: two_entries) == printed
  })
}

test "an entry point with no routes needs only its payload" {
  expect report_for("entry in payload 0").lines()[1].words().list()
    == ["entry", "in", "100.00%", "0", "0", "1"]
}

test "a refused description exits with 1, and prints no plan" with scenarios {
  with_tool(() => {
    expect run_command("", input: "")
      == CommandResult { exit_code: 1, stderr: "headroom: there's no entry point\n" }
    expect run_command("", input: "{two_entries}\nroute vlan -> vlan 0%") == CommandResult {
      exit_code: 1,
      stderr: "headroom: line 11: the loop vlan -> vlan adds 2 bytes of header on each turn, so one of its routes needs a limit\n",
    }
  })
}

test "a file that can't be read exits with 2" with scenarios {
  with_tool(() => {
    expect run_command("x")
      == CommandResult { exit_code: 2, stderr: "headroom: \"x\": no such file or folder\n" }
  })
}

test "so does a wrong argument" with scenarios {
  with_tool(() => {
    result = run_command(each("--fast", "radio radio"))
    expect result.exit_code == 2 and result.stdout == ""
  })
}

test "a damaged description is planned or refused, and never crashes" (position: u16, byte: u8?) {
  var input = copy "{two_entries}\nroute vlan -> vlan 0% limit 2".bytes
  index = Int(position) % input.size
  if byte is some(replacement) { input[index] = replacement } else { input.truncate(index) }
  _ = report_for(input) catch _ {}
}

test "bytes that aren't text are refused" {
  expect report_for([0xff]) fails Mistake { line: none, message: "the description isn't UTF-8" }
}

test "an entry point gets the pool that it names, or else the smallest that it fits" {
  expect report_for("""
    pool jumbo size 9216 align 64
    pool loose size 1552 align 2
    pool exact size 1552 align 4
    pool twin size 1552 align 64
    pool small size 128 align 8
    entry data payload 1500
    entry control payload 64
    entry small payload 64 pool jumbo
    stage tunnel: add 34, align 4
    stage send: add 14, append 2
    route data -> tunnel
    route control -> tunnel
    route small -> send
    route tunnel -> send
    """)
    == """
      buffer         traffic  offset  size  base alignment   pool
      entry data     100.00%      50  1552               4  exact
      entry control  100.00%      50   116               4  small
      entry small    100.00%      14    80               1  jumbo

      """
}

test "a rare, deep path is copied only for the entry point whose pool is too small" {
  expect report_for("""
    entry radio payload 1500 pool rx
    entry host payload 1500
    stage classify
    stage ipsec: add 72, append 33
    stage ethernet: add 14, append 4
    route radio -> classify
    route host -> classify
    route classify -> ipsec 3%
    route classify -> ethernet 97%
    route ipsec -> ethernet
    pool rx size 1536 align 64
    pool large size 2048 align 64
    """)
    == """
      buffer                                traffic  offset  size  base alignment   pool
      entry radio                           100.00%      14  1518               1     rx
        copy on classify -> ipsec (to fit)    3.00%      86  1623               1  large
      entry host                            100.00%      86  1623               1  large

      """
}

test "one path's headroom and another's tailroom may be too much together" {
  expect report_for("""
    pool only size 1600 align 8
    entry a payload 1500
    entry b payload 1476
    stage fork
    stage wrap: add 60, align 8
    stage sign: append 64
    route a -> fork
    route b -> fork
    route fork -> wrap 70%
    route fork -> sign 30%
    """)
    == """
      buffer                           traffic  offset  size  base alignment  pool
      entry a                          100.00%      60  1560               8  only
        copy on fork -> sign (to fit)   30.00%       0  1564               1  only
      entry b                          100.00%      60  1600               8  only

      """
}

test "only the copies that a better pool would save are marked" {
  expect report_for("""
    pool rx size 2048 align 4
    pool crypto size 1600 align 64
    entry wire payload 1514 pool rx
    stage ethernet: strip 14, align 4
    stage decrypt: strip 20, align 64, trim 16
    stage compress: strip 40, add 3
    stage cipher: align 4, add 2
    route wire -> ethernet
    route ethernet -> decrypt 10%
    route ethernet -> compress 5%
    route ethernet -> cipher 85%
    route decrypt -> cipher 50%
    route compress -> cipher 80%
    """)
    == """
      buffer                                  traffic  offset  size  base alignment    pool
      entry wire                              100.00%       2  1516               4      rx
        copy on ethernet -> decrypt (to fit)   10.00%      44  1544              64  crypto
        copy on compress -> cipher              4.00%       4  1467               4  crypto

      """
}

test "one copy's buffer fits every turn of a loop" {
  expect report_for("""
    pool rx size 1560 align 4
    pool large size 2048 align 4
    entry uplink payload 1500 pool rx
    stage tunnel: add 36, align 4
    stage send: add 14
    route uplink -> tunnel
    route tunnel -> tunnel 10% limit 2
    route tunnel -> send 90%
    """)
    == """
      buffer                               traffic  offset  size  base alignment   pool
      entry uplink                         100.00%      52  1552               4     rx
        copy on tunnel -> tunnel (to fit)   11.00%      52  1624               4  large

      """
}

test "a fixed offset is used even where a smaller one would do, and only by its own entry point" {
  expect report_for("""
    entry radio payload 1500 offset 64
    entry host payload 1500
    stage ethernet: add 14, append 4
    route radio -> ethernet
    route host -> ethernet
    """)
    == """
      buffer       traffic  offset  size  base alignment
      entry radio  100.00%      64  1568               1
      entry host   100.00%      14  1518               1

      """
}

test "a buffer's size counts from its start, and its base alignment is what the stages need" {
  expect report_for("""
    entry wire payload 1514 offset 2
    entry fronthaul payload 1514 offset 130
    entry tap payload 256 offset 0
    stage ethernet: strip 14, align 4
    stage log: strip 14, append 8
    route wire -> ethernet
    route fronthaul -> ethernet
    route tap -> log
    """)
    == """
      buffer           traffic  offset  size  base alignment
      entry wire       100.00%       2  1516               4
      entry fronthaul  100.00%     130  1644               4
      entry tap        100.00%       0   264               1

      """
}

test "a fixed offset counts toward the pool that a buffer fits" {
  expect report_for("""
    pool rx size 1568 align 64
    pool large size 2048 align 64
    entry a payload 1500 offset 64
    entry b payload 1500 offset 128
    entry c payload 1500 offset 32 pool large
    entry d payload 1500 pool rx offset 48
    stage send: add 16, align 16, append 4
    route a -> send
    route b -> send
    route c -> send
    route d -> send
    """)
    == """
      buffer   traffic  offset  size  base alignment   pool
      entry a  100.00%      64  1568              16     rx
      entry b  100.00%     128  1632              16  large
      entry c  100.00%      32  1536              16  large
      entry d  100.00%      48  1552              16     rx

      """
}

test "a copy's offset is chosen as if none were fixed" {
  expect report_for("""
    entry downlink payload 1514 offset 66
    stage ethernet: strip 14, align 4
    stage compress: strip 40, add 3
    stage cipher: align 8, add 2, append 4
    route downlink -> ethernet
    route ethernet -> cipher 92%
    route ethernet -> compress 8%
    route compress -> cipher 50%
    """)
    == """
      buffer                        traffic  offset  size  base alignment
      entry downlink                100.00%      66  1584               8
        copy on compress -> cipher    4.00%       8  1475               8

      """
}

test "a fixed offset has room for every turn of a loop" {
  expect report_for("""
    entry uplink payload 1506 offset 256
    stage tunnel: add 36, align 4, append 4
    stage send: add 14, align 2
    route uplink -> tunnel
    route tunnel -> tunnel 5% limit 2
    route tunnel -> send 95%
    """)
    == """
      buffer        traffic  offset  size  base alignment
      entry uplink  100.00%     256  1774               4

      """
}

test "a copy that a fixed offset needs isn't one that a better pool would save" {
  expect report_for("""
    pool rx size 1536 align 64
    pool large size 2048 align 64
    entry radio payload 1500 offset 16 pool rx
    stage tunnel: add 20
    stage sign: append 64
    stage dma: align 32
    route radio -> tunnel 3%
    route radio -> sign 2%
    route radio -> dma 1%
    """)
    == """
      buffer                            traffic  offset  size  base alignment   pool
      entry radio                       100.00%      16  1516               1     rx
        copy on radio -> tunnel           3.00%      20  1520               1     rx
        copy on radio -> sign (to fit)    2.00%       0  1564               1  large
        copy on radio -> dma              1.00%       0  1500              32     rx

      """
}

fn refusal_of(description: Str) -> Text {
  _ = report_for(description) catch e { return "{e.line else 0}: {e.message}" }
  "accepted"
}

test "a payload that's larger than every pool that it may use is refused" {
  stages =
    "pool small size 256 align 8\npool large size 2048 align 8\nstage send\nroute control -> send\n"
  expect refusal_of("{stages}entry control payload 256 pool small") == "accepted"
  expect refusal_of("{stages}entry control payload 257 pool small")
    == "5: the payload of control is larger than its pool, small"
  expect refusal_of("{stages}entry control payload 2048") == "accepted"
  expect refusal_of("{stages}entry control payload 2049")
    == "5: the payload of control is larger than every pool"
}

test "so is a stage that fits no pool, even if it has no traffic" with scenarios {
  stages = """
    entry radio payload 1500
    stage classify
    stage encrypt: align 16, add 17, append 4
    route radio -> classify
    route classify -> encrypt 0%
    """
  with_tool(() => {
    pool = each("size 1535 align 64", "size 2048 align 8")
    expect run_command("", input: "pool standard {pool}\n{stages}") == CommandResult {
      exit_code: 1,
      stderr: "headroom: line 4: encrypt fits no pool, since packets from radio need a size of 1536 and a base alignment of 16 there\n",
    }

    expect run_command("", input: "pool standard size 1536 align 16\n{stages}").exit_code == 0
  })
}

test "the size that a stage would need is for its last turn in a loop" {
  expect refusal_of("""
    pool p size 105 align 1
    entry in payload 100
    stage wrap: add 10
    route in -> wrap
    route wrap -> wrap 1% limit 2
    """)
    == "3: wrap fits no pool, since packets from in need a size of 130 and a base alignment of 1 there"
}

test "a later entry point's other refusals come before a pool's" {
  first =
    "pool p size 100 align 1\nentry a payload {each(100, 101)}\nstage s: add 1\nroute a -> s\n"
  expect refusal_of("{first}entry b payload 1\nstage t: strip 2\nroute b -> t")
    == "6: t removes 2 bytes, but no packet from b is that long there"
}

test "a payload has to fit a pool behind its fixed offset" {
  stages = "pool small size 256 align 8\npool large size 2048 align 8\nentry in payload 200"
  expect refusal_of("{stages} offset 56 pool small") == "accepted"
  expect refusal_of("{stages} offset 57 pool small")
    == "3: the payload of in plus its offset of 57 is larger than its pool, small"
  expect refusal_of("{stages} offset 1848") == "accepted"
  expect refusal_of("{stages} offset 1849")
    == "3: the payload of in plus its offset of 1849 is larger than every pool"
}

// Offsets 14, 18 and 22 suit its path.
fn sending_from(offset: Int) -> Text {
  """
    pool rx size 1528 align 4
    entry radio payload 1500 offset {offset}
    stage send: add 14, align 4, append 4
    route radio -> send 0%
    """
}

pub fn advice(line: Int, entry: Str, offset: Int) -> Text {
  cause = "{entry} is copied because of its fixed offset"
  "headroom: line {line}: {cause}; offset {offset} would need no copy\n"
}

test "a fixed offset that's short of room gets a light copy, and advice" with scenarios {
  input = """
    entry radio payload 1500 offset 64
    stage classify
    stage ipsec: add 72, append 20
    stage send: add 14, append 4
    route radio -> classify
    route classify -> send 99%
    route classify -> ipsec 1%
    route ipsec -> send
    """
  stdout = """
    buffer                       traffic  offset  size  base alignment
    entry radio                  100.00%      64  1568               1
      copy on classify -> ipsec    1.00%      86  1610               1

    """
  stderr = advice(1, "radio", 86)
  with_tool(() => {
    expect run_command("", input) == CommandResult { stdout, stderr }
  })
}

test "each entry point gets its own advice, and a copy on its own route if need be" with scenarios {
  input = """
    entry good payload 1500 offset 18
    entry odd payload 1500 offset 16
    entry low payload 1500 offset 2
    entry free payload 1500
    stage ethernet: add 14
    stage checksum: align 4
    route good -> ethernet
    route odd -> ethernet
    route low -> ethernet
    route free -> ethernet
    route ethernet -> checksum 5%
    """
  stdout = """
    buffer                          traffic  offset  size  base alignment
    entry good                      100.00%      18  1518               4
    entry odd                       100.00%      16  1516               1
      copy on ethernet -> checksum    5.00%       0  1514               4
    entry low                       100.00%       2  1502               1
      copy on low -> ethernet       100.00%      14  1514               4
    entry free                      100.00%      14  1514               4

    """
  stderr = advice(2, "odd", 14) + advice(3, "low", 14)
  with_tool(() => {
    expect run_command("", input) == CommandResult { stdout, stderr }
  })
}

test "a fixed offset that makes the buffer too large for its pool gets a copy" with scenarios {
  input = """
    pool rx size 1588 align 64
    pool big size 2048 align 64
    entry radio payload 1500 offset 64 pool rx
    entry wire payload 1500 offset 80 pool rx
    stage classify
    stage ipsec: add 72
    stage sign: append 16
    route radio -> classify
    route wire -> classify
    route classify -> ipsec 3%
    route classify -> sign 5%
    """
  stdout = """
    buffer                               traffic  offset  size  base alignment  pool
    entry radio                          100.00%      64  1580               1    rx
      copy on classify -> ipsec            3.00%      72  1572               1    rx
    entry wire                           100.00%      80  1580               1    rx
      copy on classify -> sign (to fit)    5.00%       0  1516               1    rx

    """
  stderr = advice(3, "radio", 72) + advice(4, "wire", 72)
  with_tool(() => {
    expect run_command("", input) == CommandResult { stdout, stderr }
  })
}

test "no copy can save a payload that doesn't fit behind its fixed offset" with scenarios {
  input = """
    pool rx size 1536 align 64
    pool big size 2048 align 64
    entry radio payload 1500 offset 37 pool rx
    stage send
    route radio -> send
    """
  stderr =
    "headroom: line 3: the payload of radio plus its offset of 37 is larger than its pool, rx\n"
  with_tool(() => {
    expect run_command("", input) == CommandResult { exit_code: 1, stderr }
  })
}

test "a fixed offset gets a copy only if it doesn't suit the paths" with scenarios {
  with_tool(() => {
    suited = run_command("", input: sending_from(each(14, 18, 22)))
    expect suited.exit_code == 0 and not suited.stdout.contains("copy") and suited.stderr == ""

    unsuited = run_command("", input: sending_from(each(10, 16, 26)))
    expect unsuited.exit_code == 0 and unsuited.stdout.contains("copy on radio -> send")
    expect unsuited.stderr == advice(2, "radio", 14)
  })
}

test "a later entry point's refusal comes without an earlier one's row or advice" with scenarios {
  first = "{sending_from(10)}\nentry b payload 1\nroute b -> t\n"
  (step, reason) = each(("strip 2", "t removes 2 bytes"), ("align 8", "t fits no pool"))
  with_tool(() => {
    result = run_command("", input: "{first}stage t: {step}")
    expect result.exit_code == 1 and result.stdout == "" and result.stderr.lines().size == 1
    expect result.stderr.starts_with("headroom: line 7: {reason}")
  })
}

// A chain of forks, at whose end 1% go back, 1% go to `rare` and 98% go to `busy`.
fn retried_forks(count: Int, detour_share: Int) -> Text {
  var text = "entry in payload 1500\nroute in -> s0\nstage s{count}\n"
  for i in 0..count {
    text.add("stage s{i}\nstage t{i}\nroute t{i} -> s{i + 1}\n")
    text.add("route s{i} -> s{i + 1} {100 - detour_share}%\nroute s{i} -> t{i} {detour_share}%\n")
  }

  text.add("stage rare: align 2\nstage busy: add 1, align 2\nroute s{count} -> s0 1%\n")
  text + "route s{count} -> rare 1%\nroute s{count} -> busy 98%\n"
}

test "the traffic after a large loop doesn't vanish" {
  set_time_limit(120s)
  (count, detour_share) = each((1400, 99), (1050, 99), (5000, 50))
  report = """
    buffer                   traffic  offset  size  base alignment
    entry in                 100.00%       1  1501               2
      copy on s{count} -> rare    1.01%       0  1500               2

    """
  expect answer_for(retried_forks(count, detour_share)) == Answer { report, warnings: [] }
}

test "a large loop that's seldom left gets its copy on the lighter way out" {
  set_time_limit(120s)
  var text = "entry in payload 1500\nroute in -> s0\nstage a: align 2\nstage b: add 1, align 2\n"
  for i in 0..600 {
    text.add("stage s{i}\n")
    if i < 599 { text.add("route s{i} -> s{i + 1} 50%\n") }
    if i > 0 { text.add("route s{i} -> s{i - 1} 50%\n") }
  }

  text.add("route s0 -> a 0.001%\nroute s0 -> s0 49.999%\nroute s599 -> b 50%\n")
  report = """
    buffer             traffic  offset  size  base alignment
    entry in           100.00%       1  1501               2
      copy on s0 -> a    1.19%       0  1500               2

    """
  expect answer_for(text) == Answer { report, warnings: [] }
}

// A packet leaves this loop once it has gone on `count` times in a row, with `share` each time.
// Then 30% go to `a`, and 70% to `b`, which adds `header` bytes.
fn slow_loop(count: Int, share: Str, rest: Str, header: Int = 1) -> Text {
  var text = "entry in payload 9\nroute in -> s0\nstage s{count}\n"
  for i in 0..count {
    text.add("stage s{i}\nroute s{i} -> s{i + 1} {share}%\nroute s{i} -> s0 {rest}%\n")
  }

  text.add("stage a: align 2\nstage b: add {header}, align 2\n")
  text + "route s{count} -> a 30%\nroute s{count} -> b 70%\n"
}

const rough_warning = "line 1: traffic is rough for in, since a loop couldn't be worked out"

test "the traffic after a loop is right, or else there's a warning" {
  set_time_limit(120s)
  count = each(1, 2, 5, 10, 17, 19, 50, 600)
  (share, rest, digits) = each(("0.000001", "99.999999", 8), ("0.1", "99.9", 3), ("10", "90", 1))
  answer = answer_for(slow_loop(count, share, rest))

  // Packets go round 10 ^ (count * digits) times.
  if count * digits > 18 {
    expect answer.warnings == [rough_warning]
  } else {
    expect answer.warnings == [] and answer.report.contains("-> a   30.00%")
  }
}

test "rough traffic isn't mentioned if there's no copy, or if a loop is never left" {
  expect answer_for(slow_loop(50, "0.1", "99.9", header: 2)).warnings == []

  never_left = answer_for(slow_loop(each(1, 600), "0", "100"))
  expect never_left.warnings == [] and never_left.report.contains("copy")
}

// Twenty layers of five stages, each of which leads to all of the next layer.
fn layers() -> List<Text> {
  var lines: List<Text> = ["entry in payload 1500"]
  for k in 0..100 {
    lines.push("stage s{k}: add {k % 3}{if k % 2 == 0 { ", align 2" } else { "" }}")
  }

  for k in 0..5 { lines.push("route in -> s{k} 20%") }
  for k in 0..95 {
    for next in 0..5 { lines.push("route s{k} -> s{k / 5 * 5 + 5 + next} 20%") }
  }

  lines
}

test "a search that gives up says so, and still prints its plan" with scenarios {
  set_time_limit(120s)
  (lines, line, copied) = if each(false, true) {
    (layers().reversed(), 581, 572)
  } else {
    (layers(), 1, 616)
  }

  with_tool(() => {
    result = run_command("", input: lines.join("\n"))
    expect result.exit_code == 0
    expect result.stderr
      == "headroom: line {line}: the copies for in may not be the lightest, since the search stopped early\n"

    // Apart from the entry point's, which have 20%, each route has 4% of the traffic.
    expect result.stdout.lines()[2..].sum(row => if row.contains(" 20.00%") { 20 } else { 4 })
      == copied
  })
}
