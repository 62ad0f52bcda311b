// The tables and the refusals for descriptions that declare pools.

import server/scenarios { CommandResult, run_command }
import ../main { refusal, report_for, with_tool }

test "an entry point gets the pool that it names, or else the smallest that it fits" {
  expect report_for("""
    pool jumbo size 9216 align 64
    pool loose size 1552 align 2
    pool exact size 1552 align 4
    pool twin size 1552 align 64
    pool small size 128 align 8
    entry data payload 1500
    entry control payload 64
    entry small payload 64 pool jumbo
    stage tunnel: add 34, align 4
    stage send: add 14, append 2
    route data -> tunnel
    route control -> tunnel
    route small -> send
    route tunnel -> send
    """)
    == """
      buffer         traffic  offset  size  base alignment   pool
      entry data     100.00%      50  1552               4  exact
      entry control  100.00%      50   116               4  small
      entry small    100.00%      14    80               1  jumbo

      """
}

test "a rare, deep path is copied only for the entry point whose pool is too small" {
  expect report_for("""
    entry radio payload 1500 pool rx
    entry host payload 1500
    stage classify
    stage ipsec: add 72, append 33
    stage ethernet: add 14, append 4
    route radio -> classify
    route host -> classify
    route classify -> ipsec 3%
    route classify -> ethernet 97%
    route ipsec -> ethernet
    pool rx size 1536 align 64
    pool large size 2048 align 64
    """)
    == """
      buffer                                traffic  offset  size  base alignment   pool
      entry radio                           100.00%      14  1518               1     rx
        copy on classify -> ipsec (to fit)    3.00%      86  1623               1  large
      entry host                            100.00%      86  1623               1  large

      """
}

test "one path's headroom and another's tailroom may be too much together" {
  expect report_for("""
    pool only size 1600 align 8
    entry a payload 1500
    entry b payload 1476
    stage fork
    stage wrap: add 60, align 8
    stage sign: append 64
    route a -> fork
    route b -> fork
    route fork -> wrap 70%
    route fork -> sign 30%
    """)
    == """
      buffer                           traffic  offset  size  base alignment  pool
      entry a                          100.00%      60  1560               8  only
        copy on fork -> sign (to fit)   30.00%       0  1564               1  only
      entry b                          100.00%      60  1600               8  only

      """
}

test "only the copies that a better pool would save are marked" {
  expect report_for("""
    pool rx size 2048 align 4
    pool crypto size 1600 align 64
    entry wire payload 1514 pool rx
    stage ethernet: strip 14, align 4
    stage decrypt: strip 20, align 64, trim 16
    stage compress: strip 40, add 3
    stage cipher: align 4, add 2
    route wire -> ethernet
    route ethernet -> decrypt 10%
    route ethernet -> compress 5%
    route ethernet -> cipher 85%
    route decrypt -> cipher 50%
    route compress -> cipher 80%
    """)
    == """
      buffer                                  traffic  offset  size  base alignment    pool
      entry wire                              100.00%       2  1516               4      rx
        copy on ethernet -> decrypt (to fit)   10.00%      44  1544              64  crypto
        copy on compress -> cipher              4.00%       4  1467               4  crypto

      """
}

test "one copy's buffer fits every turn of a loop" {
  expect report_for("""
    pool rx size 1560 align 4
    pool large size 2048 align 4
    entry uplink payload 1500 pool rx
    stage tunnel: add 36, align 4
    stage send: add 14
    route uplink -> tunnel
    route tunnel -> tunnel 10% limit 2
    route tunnel -> send 90%
    """)
    == """
      buffer                               traffic  offset  size  base alignment   pool
      entry uplink                         100.00%      52  1552               4     rx
        copy on tunnel -> tunnel (to fit)   11.00%      52  1624               4  large

      """
}

test "a payload that's larger than every pool that it may use is refused" {
  stages =
    "pool small size 256 align 8\npool large size 2048 align 8\nstage send\nroute control -> send\n"
  expect refusal("{stages}entry control payload 256 pool small") == "accepted"
  expect refusal("{stages}entry control payload 257 pool small")
    == "5: the payload of control is larger than its pool, small"
  expect refusal("{stages}entry control payload 2048") == "accepted"
  expect refusal("{stages}entry control payload 2049")
    == "5: the payload of control is larger than every pool"
}

test "a stage that fits no pool is refused, even if it has no traffic" with scenarios {
  stages = """
    entry radio payload 1500
    stage classify
    stage encrypt: align 16, add 17, append 4
    route radio -> classify
    route classify -> encrypt 0%
    """
  with_tool(() => {
    pool = each("size 1535 align 64", "size 2048 align 8")
    expect run_command("", input: "pool standard {pool}\n{stages}") == CommandResult {
      exit_code: 1,
      stderr: "headroom: line 4: encrypt fits no pool, since packets from radio need a size of 1536 and a base alignment of 16 there\n",
    }

    expect run_command("", input: "pool standard size 1536 align 16\n{stages}").exit_code == 0
  })
}

test "the size that a stage would need is for its last turn in a loop" {
  expect refusal("""
    pool p size 105 align 1
    entry in payload 100
    stage wrap: add 10
    route in -> wrap
    route wrap -> wrap 1% limit 2
    """)
    == "3: wrap fits no pool, since packets from in need a size of 130 and a base alignment of 1 there"
}

test "a later entry point's other refusals come before a pool's" {
  first =
    "pool p size 100 align 1\nentry a payload {each(100, 101)}\nstage s: add 1\nroute a -> s\n"
  expect refusal("{first}entry b payload 1\nstage t: strip 2\nroute b -> t")
    == "6: t removes 2 bytes, but no packet from b is that long there"
}
