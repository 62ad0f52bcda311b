import ./parse { parse }

test "a buffer gets the smallest pool that it fits, and of equal sizes the first" {
  pools = parse("""
    pool jumbo size 9216 align 64
    pool loose size 1552 align 2
    pool exact size 1552 align 4
    pool twin size 1552 align 64
    pool small size 128 align 8
    entry in payload 0
    """).pools
  expect choose(pools, none, 128, 8) == 4 and choose(pools, none, 129, 2) == 1
  expect choose(pools, none, 1552, 4) == 2 and choose(pools, none, 1, 16) == 3
  expect choose(pools, none, 1553, 1) == 0
  expect choose(pools, none, 9217, 1) is none and choose(pools, none, 1, 128) is none

  // A pool that's named is the only choice.
  expect choose(pools, 0, 1, 1) == 0 and choose(pools, 4, 129, 1) is none
}
