# Reviews

## 2027-01-09, at b565dbd
A second look at the same code, where the review below didn't go. One new bug, which copies the
wrong packets. I saw no unsafe plan and no crash. The bug below is still open too.

### Bug: after a large loop, 99% of the packets are copied, and the table says 0.00%
A chain of 5,000 forks ends in two stages whose alignments conflict. At its end, 1% of the packets
go back to the start:

    awk -v n=5000 -v p=50 'BEGIN {
      print "entry in payload 1500\nroute in -> s0\nstage s" n
      for (i = 0; i < n; i++) {
        print "stage s" i "\nstage t" i "\nroute t" i " -> s" i+1
        print "route s" i " -> s" i+1 " " 100-p "%\nroute s" i " -> t" i " " p "%"
      }
      print "stage rare: align 2\nstage busy: add 1, align 2"
      print "route s" n " -> s0 1%\nroute s" n " -> rare 1%\nroute s" n " -> busy 98%"
    }' > retry.stages

- **The right answer** is `copy on s5000 -> rare`, at 1.01%. Every packet gets to `s5000`, and in
  the end 1 in 99 goes to `rare` and 98 in 99 to `busy`. SPEC.md and rule 5 ask for a lightly used
  route. The program gives that answer if the same lines are reversed by `tac`, or if the route back
  has `limit 10`.
- **The program** exits with 0, with no warning, and copies 98.99% of the packets:

      buffer                   traffic  offset  size  base alignment
      entry in                 100.00%       0  1500               2
        copy on s5000 -> busy    0.00%       1  1501               2

- **It isn't a known gap.** NOTES.md allows rough figures only for a large loop that's
  "seldom left", as in point 3 below, and 99% of packets leave this one on their first turn. It's
  the same if just 0.000001% go back. Nor is it the limit on the search, since there's one conflict,
  with two routes to choose from.
- **It takes thousands of stages,** but not this shape. With `n=1050` and `p=99`, about 2,100 stages,
  the 1.01% is shown as `<0.01%`, and with `n=1400` the copy moves to `busy`. I also gave the same
  ending to random chains with short skips, 40 of each size. Up to 6,000 stages, all were right. At
  10,000, 31 showed `<0.01%`. At 20,000, all showed 0.00%, and 16 had the copy on `busy`.

### For the owner to decide
README.md names this gap, so it isn't counted as a bug.

- **Where the search stops early, the order of the lines changes how much is copied.** I joined each
  stage of a layer to every stage of the next, with equal shares, and random headers and alignments.
  Twenty layers of five stages copied 196% of the packets, and 220% with the lines reversed. A
  hundred layers of ten copied 2,116% and 3,486%. So tidying a file can make its plan worse, with no
  warning. It's rare on sparser graphs: of 1,155 with 20 to 100 stages, each in four orders, seven
  differed by over half a point, and none of those had under 40 stages.

### What I tried
- 4,000 random descriptions of 13 to 120 stages, with two entry points, limits, pools and fixed
  offsets. The 3,097 that got a plan agreed with a model of my own on offsets, sizes, base
  alignments, pools, traffic and `(to fit)`, and had no copy that could be left out. I didn't check
  the refusals.
- 1,000 straight chains of 30 to 1,000 stages, most with a tight pool, against the exact lightest
  copies. All agreed, to the table's rounding.
- One description inside another: an unrelated entry point with 5,000 or 50,000 stages never made a
  small graph's copies heavier.
- For time: chains and ladders of up to 100,000 stages in several orders of lines, meshes and hubs,
  a loop with no limit inside a limited one, 1,000 pools, 256 entry points into one hard graph, and
  500 small graphs with limits up to 65,535. The slowest that I saw took 8 seconds. `limit 4000000`
  with a copy and a pool took about a second and 1 GB.
- Loops that only strip, wrong arguments, tabs, no-break spaces, terminal escapes, and shares and
  limits at the edge of 64 bits.

## 2027-01-09, at f09fd8d
One bug, which is about time. I saw no unsafe plan and no crash.

### Bug: a fixed offset with pools takes minutes, for a table that takes seconds without it
Seven kinds of tag, each added up to four times, lead to 1,024 queues that each append a trailer:

    awk -v n=1024 'BEGIN {
      print "pool rx size 1600 align 64\npool large size 2048 align 64"
      print "entry radio payload 1500 pool rx offset 56"
      print "stage hub\nstage out\nroute radio -> hub\nroute hub -> out 90%"
      for (i = 0; i < 7; i++)
        print "stage tag" i ": add 2\nroute hub -> tag" i " 1% limit 4\nroute tag" i " -> hub"
      for (i = 0; i < n; i++) print "stage q" i ": append 64\nroute out -> q" i " 0.001%"
    }' > queues.stages

- **The right answer** is the table, in seconds. Without ` offset 56`, the program chooses 56 itself
  and prints the very same table in 4 seconds. README.md says that pools and a fixed offset together
  can be slower, but its example takes 7 seconds, on ten times as many stages. The ticket for pools
  asked for "seconds at most" on 10,000 stages.
- **The program** took 141 seconds. With `n=256`, which is 265 stages, it took 37. With `n=4096` and
  shares of 0.02%, I stopped it after 500 seconds, and without the offset that took 6.
- It doesn't take this shape, or high limits. Of 900 random graphs of 10,000 stages, nine took over
  30 seconds, and I stopped two of those at 100. All nine had pools, a fixed offset and one loop
  with a limit of 1 or 10. The six that I ran again without the offset took 1 to 4 seconds.

### For the owner to decide
README.md or NOTES.md names each of these gaps, so they aren't counted as bugs.

1. **A fixed offset that's short of headroom gets no plan, unless something else is wrong too.**
   This is the open question in NOTES.md. The description below is refused with advice to use offset
   72, which the ticket's hardware can't do.

       entry radio payload 1500 offset 64 pool rx
       pool rx size 2048 align 64
       pool big size 2048 align 64
       stage c
       stage ipsec: add 72
       route radio -> c
       route c -> ipsec 3%

   Make `rx` *smaller*, at 1568, and it's planned, with one copy of 3% on `c -> ipsec`. Two routes
   of 0% with conflicting alignments also get it a plan. So an engineer is rewarded for a false
   description, and one who enlarges a pool can lose a working plan. I'd allow the copy.
2. **High limits use up the search for lighter copies, even under 40 stages.** I put about 1,000
   random graphs in a seldom-taken loop, with `limit 16` and `limit 255`. Nine then copied at least
   2% more of the packets than with limits of 8. At worst, 38 stages copied 27.3% where 15.8% would
   do. You've settled that there's no warning, but README.md gives the search's reach in stages
   alone.
3. **In a loop of over 500 stages, "rough" traffic can put the copy on the busiest route.** Take
   `s0` to `s599`, each with 50% to the next and 50% to the one before, entered at `s0`. From `s0`,
   0.001% go to `a: align 2` and 49.999% back to `s0`. From `s599`, 50% go to `b: add 1, align 2`.
   The copy goes on `s599 -> b` and is shown as `<0.01%`, but 98.8% of packets go that way, and only
   1.2% to `a`. A real radio is unlikely to have such a loop.
4. **Limits multiply soon.** A hub with eight kinds of header, each with `limit 4`, is refused as
   having too many combinations. You've settled this too, but that's a description of ten stages.

### What I tried
- 150,000 random descriptions of up to seven stages, with loops, limits, pools and fixed offsets.
  About 136,000 were compared with a brute-force model of my own, and the rest had a growing loop or
  too many paths for it. Refusals, offsets, sizes, pools, traffic, the lightest copies and
  `(to fit)` all agreed.
- About 15,000 graphs of 8 to 300 stages, for crashes and time, and with their lines shuffled. Then
  the 900 graphs of 10,000 stages, hubs with several limits, and limits up to 1,000,000.
- Odd text: missing, repeated, signed and huge numbers, keywords as names, CR and CR LF, a byte
  order mark, a NUL, bytes that aren't UTF-8, and the same description twice.
- A folder, a link, a missing file, closed input and output, and the program piped into itself.
