#!/bin/sh
# Runs the built program on the README's examples, and on descriptions far larger than a real one.
set -eu

# Names the check that follows. That name is printed if the script stops there, whether for a wrong
# answer, a crash or a timeout.
check() { current=$1; }
trap 'status=$?; [ $status = 0 ] || echo "failed, with status $status: $current"' EXIT

expect_same() {
  [ "$1" = "$2" ] || { printf 'expected:\n%s\nbut got:\n%s\n' "$2" "$1"; exit 1; }
}

check "examples/tag.stages gives its table"
"$PROGRAM" "$(dirname "$0")/../examples/tag.stages" > out
expect_same "$(cat out)" "\
buffer                 traffic  offset  size  base alignment
entry radio            100.00%      14  1518               4
  copy on tag -> send   10.00%      14  1520               4"

check "examples/radio.stages gives its table"
"$PROGRAM" "$(dirname "$0")/../examples/radio.stages" > out
expect_same "$(cat out)" "\
buffer                        traffic  offset  size  base alignment
entry downlink                100.00%       2  1520               8
  copy on compress -> cipher    8.00%       8  1475               8
entry uplink                  100.00%     126  1632               8"

check "examples/pools.stages gives its table"
"$PROGRAM" "$(dirname "$0")/../examples/pools.stages" > out
expect_same "$(cat out)" "\
buffer                                traffic  offset  size  base alignment   pool
entry radio                           100.00%      14  1518               1     rx
  copy on classify -> ipsec (to fit)    3.00%      86  1623               1  large
entry host                            100.00%      86  1623               1  large"

# A chain of $2 forks, or else 50,000. The light side of each adds a header of $1 bytes.
forks() {
  awk -v header="$1" -v count="${2:-50000}" 'BEGIN {
    print "entry in payload 1500\nroute in -> s0\nstage s" count ": align 4"
    for (i = 0; i < count; i++) {
      printf "stage s%d: align 4\nstage t%d: add %s\n", i, i, header
      printf "route s%d -> s%d 99%%\nroute s%d -> t%d 1%%\n", i, i + 1, i, i
      printf "route t%d -> s%d\n", i, i + 1
    }
  }'
}

check "50,000 forks that agree need no copy"
forks 8 | "$PROGRAM" > out
expect_same "$(sed 1d out | tr -s ' ')" "entry in 100.00% 400000 401500 4"

check "50,000 forks that conflict each get a light copy"
forks 2 | "$PROGRAM" > out
expect_same "$(grep -c 'copy on' out) $(grep -c 'copy on .* 1\.00%' out)" "50000 50000"

# The same forks in one loop, which takes off all that they can add. This takes about a second.
check "50,000 forks in one loop need no copy"
{ forks 8; printf 'stage back: strip 400000\nroute s50000 -> back 50%%\nroute back -> s0\n'; } |
  timeout 20 "$PROGRAM" > out
expect_same "$(sed 1d out | tr -s ' ')" "entry in 100.00% 400000 401500 4"

# A chain of 10,000 stages that each move the packet a byte toward the front of its buffer.
creep() {
  awk 'BEGIN {
    print "entry in payload 1500\nroute in -> s0\nstage s10000"
    for (i = 0; i < 10000; i++) printf "stage s%d: add 1, trim 1\nroute s%d -> s%d\n", i, i, i + 1
  }'
}

# A buffer lasts for 36 of them.
check "a creeping packet is copied whenever its buffer runs out"
{ creep; echo 'pool rx size 1536 align 64'; } | timeout 20 "$PROGRAM" > out
expect_same "$(grep -c '(to fit) .* 1536 .* rx$' out) $(grep -c 'copy on' out)" "276 277"

# One lasts for 7,500 here, and the chain is followed 101 times. This takes about two seconds.
check "a creeping packet in a limited loop needs two copies"
{ creep; printf 'pool jumbo size 9000 align 64\nroute s10000 -> s0 50%% limit 100\n'; } |
  timeout 40 "$PROGRAM" > out
expect_same "$(grep -c 'copy on' out)" "2"

# 5,000 forks, whose headers are too much for the entry point's pool unless one early copy is made.
check "one early copy replaces thousands of light ones"
{ forks 8 5000 | sed '1s/$/ pool rx/'; printf 'pool rx size 1536 align 4\npool large size 41500 align 4\n'; } |
  timeout 20 "$PROGRAM" > out
expect_same "$(sed 1d out | tr -s ' ')" "\
entry in 100.00% 0 1500 1 rx
 copy on in -> s0 (to fit) 100.00% 40000 41500 4 large"

# The same forks, followed 11 times, where each detour also trims what it adds. Every packet has to
# be copied between turns, and on both sides of the middle fork.
check "5,000 creeping forks in a limited loop need three copies"
{ forks '8, trim 8' 5000; printf 'pool jumbo size 21500 align 4\nroute s5000 -> s0 50%% limit 10\n'; } |
  timeout 40 "$PROGRAM" > out
expect_same "$(grep -c 'copy on' out)" "3"

# 5,000 stages that each need more alignment than the entry point's pool has, after a long loop.
check "one copy into an aligned pool serves 5,000 stages"
awk 'BEGIN {
  print "pool rx size 2048 align 4\npool dma size 2048 align 64\nentry in payload 1500 pool rx"
  print "route in -> s0\nstage s5000\nroute s5000 -> s0 10% limit 10"
  for (i = 0; i < 5000; i++) {
    printf "stage s%d\nroute s%d -> s%d\n", i, i, i + 1
    printf "stage t%d: align 64\nroute s5000 -> t%d 0.018%%\n", i, i
  }
}' | timeout 40 "$PROGRAM" > out
expect_same "$(sed 1d out | tr -s ' ')" "\
entry in 100.00% 0 1500 1 rx
 copy on in -> s0 (to fit) 100.00% 0 1500 64 dma"

# The chain of 50,000 forks, from a fixed offset that suits it and from one that's a header short.
check "a fixed offset that suits 50,000 forks needs no copy"
forks 8 | sed '1s/$/ offset 400004/' | "$PROGRAM" > out
expect_same "$(sed 1d out | tr -s ' ')" "entry in 100.00% 400004 401504 4"

check "a fixed offset that's a header short gets one light copy, and advice"
forks 8 | sed '1s/$/ offset 399992/' | timeout 20 "$PROGRAM" > out 2> err
expect_same "$(grep -c 'copy on' out) $(grep -c 'copy on .* 1\.00%' out)" "1 1"
expect_same "$(cat err)" \
  "headroom: line 1: in is copied because of its fixed offset; offset 400000 would need no copy"

# Each detour needs a copy anyway, and from offset 0 it has to come before the header.
check "from offset 0, each of 50,000 copies comes before its header"
forks 2 | sed '1s/$/ offset 0/' | timeout 20 "$PROGRAM" > out
expect_same "$(grep -c 'copy on' out) $(grep -c 'copy on s.* -> t.* 1\.00%' out)" "50000 50000"

# 5,000 even forks in a loop, with the lines in either order.
for order in cat tac; do
  check "the traffic after a loop of 5,000 forks is right, with the lines through $order"
  awk 'BEGIN {
    print "entry in payload 1500\nroute in -> s0\nstage s5000"
    for (i = 0; i < 5000; i++) {
      printf "stage s%d\nstage t%d\nroute t%d -> s%d\n", i, i, i, i + 1
      printf "route s%d -> s%d 50%%\nroute s%d -> t%d 50%%\n", i, i + 1, i, i
    }
    print "stage rare: align 2\nstage busy: add 1, align 2"
    print "route s5000 -> s0 1%\nroute s5000 -> rare 1%\nroute s5000 -> busy 98%"
  }' | $order | timeout 20 "$PROGRAM" > out 2> err
  expect_same "$(sed 1,2d out | tr -s ' '; cat err)" " copy on s5000 -> rare 1.01% 0 1500 2"
done

# Packets wander along $1 stages, a stage at a time.
wander() {
  awk -v count="$1" 'BEGIN {
    print "entry in payload 1500\nroute in -> s0\nstage a: align 2\nstage b: add 1, align 2\nstage s0"
    for (i = 1; i < count; i++) {
      printf "stage s%d\nroute s%d -> s%d 50%%\nroute s%d -> s%d 50%%\n", i, i - 1, i, i, i - 1
    }
    print "route s0 -> a 0.001%\nroute s0 -> s0 49.999%\nroute s" count - 1 " -> b 50%"
  }'
}

# For each packet that leaves at the far end, count / 50,000 leave at the near one.
check "packets that wander along 10,000 stages are copied at the near end"
wander 10000 | timeout 20 "$PROGRAM" > out 2> err
expect_same "$(sed 1,2d out | tr -s ' '; cat err)" " copy on s0 -> a 16.67% 0 1500 2"

check "packets that wander along 100,000 stages are copied at the far end"
wander 100000 | timeout 20 "$PROGRAM" > out 2> err
expect_same "$(sed 1,2d out | tr -s ' '; cat err)" " copy on s99999 -> b 33.33% 1 1501 2"

# A loop of $1 stages that's seldom left, where each stage leads to the next and to two far away.
tangle() {
  awk -v count="$1" 'BEGIN {
    print "entry in payload 1500\nroute in -> s0\nstage a: align 2\nstage b: add 1, align 2"
    for (i = 0; i < count; i++) {
      printf "stage s%d\nstage t%d\nroute s%d -> t%d 33%%\n", i, i, i, i
      printf "route s%d -> s%d %s%%\n", i, (i + 1) % count, i == 0 ? 66 : 67
      printf "route t%d -> s%d 50%%\nroute t%d -> t%d 50%%\n", i, i * 89 % count, i, (i * 233 + 7) % count
    }
    print "route s0 -> a 0.3%\nroute s0 -> b 0.7%"
  }'
}

check "a tangled loop of 2,000 stages is worked out"
tangle 1000 | timeout 20 "$PROGRAM" > out 2> err
expect_same "$(sed 1,2d out | tr -s ' '; cat err)" " copy on s0 -> a 30.00% 0 1500 2"

check "a tangled loop of 20,000 stages gets a warning that its traffic is rough"
tangle 10000 | timeout 40 "$PROGRAM" > out 2> err
expect_same "$(grep -c 'copy on' out) $(cat err)" \
  "1 headroom: line 1: traffic is rough for in, since a loop couldn't be worked out"

# $1 kinds of tag, each added up to four times, and then 1,024 queues whose trailers are too much
# for the entry point's pool. $2 is how the entry point's line ends.
queues() {
  awk -v tags="$1" -v offset="$2" 'BEGIN {
    print "pool rx size 1600 align 64\npool large size 2048 align 64"
    print "entry radio payload 1500 pool rx " offset
    print "stage hub\nstage out\nroute radio -> hub\nroute hub -> out 90%"
    for (i = 0; i < tags; i++) {
      printf "stage tag%d: add 2\nroute hub -> tag%d 1%% limit 4\nroute tag%d -> hub\n", i, i, i
    }
    for (i = 0; i < 1024; i++) printf "stage q%d: append 64\nroute out -> q%d 0.001%%\n", i, i
  }'
}

# Fixing the offset that would be chosen anyway gives the same table, in about the same time. With
# seven tags, that's four seconds.
for tags in 6 7; do
  check "with $tags tags, fixing the usual offset gives the usual table"
  queues $tags '' | timeout 40 "$PROGRAM" > usual
  queues $tags "offset $((tags * 8))" | timeout 40 "$PROGRAM" > out
  expect_same "$(cat out)" "$(cat usual)"
  expect_same "$(tr -s ' ' < out | grep -c "(to fit) <0.01% 0 $((1564 + tags * 8)) 1 large")" "1024"
done

tunnels() {
  printf 'entry in payload 1500\nstage wrap: add 4, align 4\nroute in -> wrap\n'
  printf 'route wrap -> wrap 1%% limit %s\n' "$1"
}

# This is the highest limit that a loop of one route can have.
check "the highest limit is planned"
tunnels 4000001 | "$PROGRAM" > out
expect_same "$(sed 1d out | tr -s ' ')" "entry in 100.00% 16000008 16001508 4"

check "the highest limit is planned from the largest fixed offset"
tunnels 4000001 | sed '1s/$/ offset 1073741824/' | "$PROGRAM" > out
expect_same "$(sed 1d out | tr -s ' ')" "entry in 100.00% 1073741824 1073743324 4"

check "a limit above the highest is refused"
code=0
tunnels 4000002 | "$PROGRAM" 2> err || code=$?
expect_same "$code $(cat err)" \
  "1 headroom: line 4: the limits in this route's loop allow too many combinations of turns to follow"

# A plan that couldn't be written mustn't look like a success.
if [ -w /dev/full ]; then
  check "lost output exits with 3"
  code=0
  tunnels 1 | "$PROGRAM" > /dev/full 2> err || code=$?
  expect_same "$code $(cut -d: -f1,2 err)" "3 headroom: output was lost"
fi

# The largest sizes, on each of a million turns.
check "the largest sizes add up over a million turns"
printf 'entry in payload %s\nstage wrap: add %s, append %s, align %s\n%s\n%s\n' \
  1073741824 1073741824 1073741824 1073741824 'route in -> wrap' 'route wrap -> wrap limit 999999' |
  "$PROGRAM" > out
expect_same "$(sed 1d out | tr -s ' ')" \
  "entry in 100.00% 1073741824000000 2147484721741824 1073741824"
