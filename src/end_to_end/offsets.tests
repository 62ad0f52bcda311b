// The tables, the advice and the refusals for entry points that fix their offsets.

import server/scenarios { CommandResult, run_command }
import ../main { Answer, answer_for, refusal, report_for, with_tool }

test "a fixed offset is used even where a smaller one would do, and only by its own entry point" {
  expect report_for("""
    entry radio payload 1500 offset 64
    entry host payload 1500
    stage ethernet: add 14, append 4
    route radio -> ethernet
    route host -> ethernet
    """)
    == """
      buffer       traffic  offset  size  base alignment
      entry radio  100.00%      64  1568               1
      entry host   100.00%      14  1518               1

      """
}

test "a buffer's size counts from its start, and its base alignment is what the stages need" {
  expect report_for("""
    entry wire payload 1514 offset 2
    entry fronthaul payload 1514 offset 130
    entry tap payload 256 offset 0
    stage ethernet: strip 14, align 4
    stage log: strip 14, append 8
    route wire -> ethernet
    route fronthaul -> ethernet
    route tap -> log
    """)
    == """
      buffer           traffic  offset  size  base alignment
      entry wire       100.00%       2  1516               4
      entry fronthaul  100.00%     130  1644               4
      entry tap        100.00%       0   264               1

      """
}

test "a fixed offset counts toward the pool that a buffer fits" {
  expect report_for("""
    pool rx size 1568 align 64
    pool large size 2048 align 64
    entry a payload 1500 offset 64
    entry b payload 1500 offset 128
    entry c payload 1500 offset 32 pool large
    entry d payload 1500 pool rx offset 48
    stage send: add 16, align 16, append 4
    route a -> send
    route b -> send
    route c -> send
    route d -> send
    """)
    == """
      buffer   traffic  offset  size  base alignment   pool
      entry a  100.00%      64  1568              16     rx
      entry b  100.00%     128  1632              16  large
      entry c  100.00%      32  1536              16  large
      entry d  100.00%      48  1552              16     rx

      """
}

test "a copy's offset is chosen as if none were fixed" {
  expect report_for("""
    entry downlink payload 1514 offset 66
    stage ethernet: strip 14, align 4
    stage compress: strip 40, add 3
    stage cipher: align 8, add 2, append 4
    route downlink -> ethernet
    route ethernet -> cipher 92%
    route ethernet -> compress 8%
    route compress -> cipher 50%
    """)
    == """
      buffer                        traffic  offset  size  base alignment
      entry downlink                100.00%      66  1584               8
        copy on compress -> cipher    4.00%       8  1475               8

      """
}

test "a fixed offset may move a copy to the busy side, with no advice if any offset needs one" {
  description = """
    entry radio payload 100 offset 2
    entry host payload 100
    stage tag: add 2
    stage send: align 4
    route radio -> send 90%
    route radio -> tag 10%
    route host -> send 80%
    route host -> tag 20%
    route tag -> send 50%
    """
  report = """
    buffer                   traffic  offset  size  base alignment
    entry radio              100.00%       2   102               4
      copy on radio -> send   90.00%       0   100               4
    entry host               100.00%       4   104               4
      copy on tag -> send     10.00%       0   102               4

    """
  expect answer_for(description) == Answer { report, warnings: [] }
}

test "a fixed offset has room for every turn of a loop" {
  expect report_for("""
    entry uplink payload 1506 offset 256
    stage tunnel: add 36, align 4, append 4
    stage send: add 14, align 2
    route uplink -> tunnel
    route tunnel -> tunnel 5% limit 2
    route tunnel -> send 95%
    """)
    == """
      buffer        traffic  offset  size  base alignment
      entry uplink  100.00%     256  1774               4

      """
}

test "a copy that a fixed offset needs isn't one that a better pool would save" {
  expect report_for("""
    pool rx size 1536 align 64
    pool large size 2048 align 64
    entry radio payload 1500 offset 16 pool rx
    stage tunnel: add 20
    stage sign: append 64
    stage dma: align 32
    route radio -> tunnel 3%
    route radio -> sign 2%
    route radio -> dma 1%
    """)
    == """
      buffer                            traffic  offset  size  base alignment   pool
      entry radio                       100.00%      16  1516               1     rx
        copy on radio -> tunnel           3.00%      20  1520               1     rx
        copy on radio -> sign (to fit)    2.00%       0  1564               1  large
        copy on radio -> dma              1.00%       0  1500              32     rx

      """
}

pub fn advice(line: Int, entry: Str, offset: Int) -> Text {
  cause = "{entry} is copied because of its fixed offset"
  "headroom: line {line}: {cause}; offset {offset} would need no copy\n"
}

test "a fixed offset that's short of room gets a light copy, and advice" with scenarios {
  input = """
    entry radio payload 1500 offset 64
    stage classify
    stage ipsec: add 72, append 20
    stage send: add 14, append 4
    route radio -> classify
    route classify -> send 99%
    route classify -> ipsec 1%
    route ipsec -> send
    """
  stdout = """
    buffer                       traffic  offset  size  base alignment
    entry radio                  100.00%      64  1568               1
      copy on classify -> ipsec    1.00%      86  1610               1

    """
  stderr = advice(1, "radio", 86)
  with_tool(() => {
    expect run_command("", input) == CommandResult { stdout, stderr }
  })
}

test "each entry point gets its own advice, and a copy on its own route if need be" with scenarios {
  input = """
    entry good payload 1500 offset 18
    entry odd payload 1500 offset 16
    entry low payload 1500 offset 2
    entry free payload 1500
    stage ethernet: add 14
    stage checksum: align 4
    route good -> ethernet
    route odd -> ethernet
    route low -> ethernet
    route free -> ethernet
    route ethernet -> checksum 5%
    """
  stdout = """
    buffer                          traffic  offset  size  base alignment
    entry good                      100.00%      18  1518               4
    entry odd                       100.00%      16  1516               1
      copy on ethernet -> checksum    5.00%       0  1514               4
    entry low                       100.00%       2  1502               1
      copy on low -> ethernet       100.00%      14  1514               4
    entry free                      100.00%      14  1514               4

    """
  stderr = advice(2, "odd", 14) + advice(3, "low", 14)
  with_tool(() => {
    expect run_command("", input) == CommandResult { stdout, stderr }
  })
}

test "a fixed offset that makes the buffer too large for its pool gets a copy" with scenarios {
  input = """
    pool rx size 1588 align 64
    pool big size 2048 align 64
    entry radio payload 1500 offset 64 pool rx
    entry wire payload 1500 offset 80 pool rx
    stage classify
    stage ipsec: add 72
    stage sign: append 16
    route radio -> classify
    route wire -> classify
    route classify -> ipsec 3%
    route classify -> sign 5%
    """
  stdout = """
    buffer                               traffic  offset  size  base alignment  pool
    entry radio                          100.00%      64  1580               1    rx
      copy on classify -> ipsec            3.00%      72  1572               1    rx
    entry wire                           100.00%      80  1580               1    rx
      copy on classify -> sign (to fit)    5.00%       0  1516               1    rx

    """
  stderr = advice(3, "radio", 72) + advice(4, "wire", 72)
  with_tool(() => {
    expect run_command("", input) == CommandResult { stdout, stderr }
  })
}

// Offsets 14, 18 and 22 suit its path.
fn sending_from(offset: Int) -> Text {
  """
    pool rx size 1528 align 4
    entry radio payload 1500 offset {offset}
    stage send: add 14, align 4, append 4
    route radio -> send 0%
    """
}

test "a fixed offset gets a copy only if it doesn't suit the paths" with scenarios {
  with_tool(() => {
    suited = run_command("", input: sending_from(each(14, 18, 22)))
    expect suited.exit_code == 0 and not suited.stdout.contains("copy") and suited.stderr == ""

    unsuited = run_command("", input: sending_from(each(10, 16, 26)))
    expect unsuited.exit_code == 0 and unsuited.stdout.contains("copy on radio -> send")
    expect unsuited.stderr == advice(2, "radio", 14)
  })
}

test "a payload has to fit a pool behind its fixed offset" {
  stages = "pool small size 256 align 8\npool large size 2048 align 8\nentry in payload 200"
  expect refusal("{stages} offset 56 pool small") == "accepted"
  expect refusal("{stages} offset 57 pool small")
    == "3: the payload of in plus its offset of 57 is larger than its pool, small"
  expect refusal("{stages} offset 1848") == "accepted"
  expect refusal("{stages} offset 1849")
    == "3: the payload of in plus its offset of 1849 is larger than every pool"
}

test "no copy can save a payload that doesn't fit behind its fixed offset" with scenarios {
  input = """
    pool rx size 1536 align 64
    pool big size 2048 align 64
    entry radio payload 1500 offset 37 pool rx
    stage send
    route radio -> send
    """
  stderr =
    "headroom: line 3: the payload of radio plus its offset of 37 is larger than its pool, rx\n"
  with_tool(() => {
    expect run_command("", input) == CommandResult { exit_code: 1, stderr }
  })
}

test "a later entry point's refusal comes without an earlier one's row or advice" with scenarios {
  first = "{sending_from(10)}\nentry b payload 1\nroute b -> t\n"
  (step, reason) = each(("strip 2", "t removes 2 bytes"), ("align 8", "t fits no pool"))
  with_tool(() => {
    result = run_command("", input: "{first}stage t: {step}")
    expect result.exit_code == 1 and result.stdout == "" and result.stderr.lines().size == 1
    expect result.stderr.starts_with("headroom: line 7: {reason}")
  })
}
