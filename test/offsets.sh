#!/bin/sh
# A fixed offset mustn't make a plan take much longer, wherever its copies to fit are and whatever
# they save. Each description is timed without its offset first, so a slow machine gets longer.
set -eu

# 3,000 rare stages with the steps $2, which are too much for the entry point's pool. They're
# `after` a limited loop, or are ways `out` of it, or are detours `inside` it.
rare_stages() {
  awk -v where="$1" -v steps="$2" 'BEGIN {
    print "entry in payload 1500 pool rx\npool rx size 2100 align 64\npool large size 99999999 align 64"
    print "route in -> s0\nstage s3000\nroute s3000 -> s0 50% limit 30"
    print "stage out\nroute s3000 -> out 50%"
    for (i = 0; i < 3000; i++) {
      printf "stage s%d\nroute s%d -> s%d 99.9999%%\nstage t%d: %s\n", i, i, i + 1, i, steps
      printf "route %s -> t%d 0.0001%%\n", where == "after" ? "out" : "s" i, i
      if (where == "inside") printf "route t%d -> s%d\n", i, i + 1
    }
  }'
}

for where in after out inside; do
  for steps in 'append 700' 'add 8, append 700'; do
    rare_stages $where "$steps" > stages
    began=$(date +%s)
    "$PROGRAM" stages > usual 2> err
    allowed=$((5 * ($(date +%s) - began + 1)))

    sed '1s/$/ offset 512/' stages | timeout $allowed "$PROGRAM" > out 2> err ||
      { echo "$where, $steps: no plan in $allowed seconds"; exit 1; }
    [ "$(grep -c '(to fit)' out)" = 3000 ] || { echo "$where, $steps:"; head out; exit 1; }
  done
done
