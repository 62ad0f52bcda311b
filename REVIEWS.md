# Reviews

## 2027-01-09, at f09fd8d
One bug, which is about time. I saw no unsafe plan and no crash.

### Bug: a fixed offset with pools takes minutes, for a table that takes seconds without it
Seven kinds of tag, each added up to four times, lead to 1,024 queues that each append a trailer:

    awk -v n=1024 'BEGIN {
      print "pool rx size 1600 align 64\npool large size 2048 align 64"
      print "entry radio payload 1500 pool rx offset 56"
      print "stage hub\nstage out\nroute radio -> hub\nroute hub -> out 90%"
      for (i = 0; i < 7; i++)
        print "stage tag" i ": add 2\nroute hub -> tag" i " 1% limit 4\nroute tag" i " -> hub"
      for (i = 0; i < n; i++) print "stage q" i ": append 64\nroute out -> q" i " 0.001%"
    }' > queues.stages

- **The right answer** is the table, in seconds. Without ` offset 56`, the program chooses 56 itself
  and prints the very same table in 4 seconds. README.md says that pools and a fixed offset together
  can be slower, but its example takes 7 seconds, on ten times as many stages. The ticket for pools
  asked for "seconds at most" on 10,000 stages.
- **The program** took 141 seconds. With `n=256`, which is 265 stages, it took 37. With `n=4096` and
  shares of 0.02%, I stopped it after 500 seconds, and without the offset that took 6.
- It doesn't take this shape, or high limits. Of 900 random graphs of 10,000 stages, nine took over
  30 seconds, and I stopped two of those at 100. All nine had pools, a fixed offset and one loop
  with a limit of 1 or 10. The six that I ran again without the offset took 1 to 4 seconds.

### For the owner to decide
README.md or NOTES.md names each of these gaps, so they aren't counted as bugs.

1. **A fixed offset that's short of headroom gets no plan, unless something else is wrong too.**
   This is the open question in NOTES.md. The description below is refused with advice to use offset
   72, which the ticket's hardware can't do.

       entry radio payload 1500 offset 64 pool rx
       pool rx size 2048 align 64
       pool big size 2048 align 64
       stage c
       stage ipsec: add 72
       route radio -> c
       route c -> ipsec 3%

   Make `rx` *smaller*, at 1568, and it's planned, with one copy of 3% on `c -> ipsec`. Two routes
   of 0% with conflicting alignments also get it a plan. So an engineer is rewarded for a false
   description, and one who enlarges a pool can lose a working plan. I'd allow the copy.
2. **High limits use up the search for lighter copies, even under 40 stages.** I put about 1,000
   random graphs in a seldom-taken loop, with `limit 16` and `limit 255`. Nine then copied at least
   2% more of the packets than with limits of 8. At worst, 38 stages copied 27.3% where 15.8% would
   do. You've settled that there's no warning, but README.md gives the search's reach in stages
   alone.
3. **In a loop of over 500 stages, "rough" traffic can put the copy on the busiest route.** Take
   `s0` to `s599`, each with 50% to the next and 50% to the one before, entered at `s0`. From `s0`,
   0.001% go to `a: align 2` and 49.999% back to `s0`. From `s599`, 50% go to `b: add 1, align 2`.
   The copy goes on `s599 -> b` and is shown as `<0.01%`, but 98.8% of packets go that way, and only
   1.2% to `a`. A real radio is unlikely to have such a loop.
4. **Limits multiply soon.** A hub with eight kinds of header, each with `limit 4`, is refused as
   having too many combinations. You've settled this too, but that's a description of ten stages.

### What I tried
- 150,000 random descriptions of up to seven stages, with loops, limits, pools and fixed offsets.
  About 136,000 were compared with a brute-force model of my own, and the rest had a growing loop or
  too many paths for it. Refusals, offsets, sizes, pools, traffic, the lightest copies and
  `(to fit)` all agreed.
- About 15,000 graphs of 8 to 300 stages, for crashes and time, and with their lines shuffled. Then
  the 900 graphs of 10,000 stages, hubs with several limits, and limits up to 1,000,000.
- Odd text: missing, repeated, signed and huge numbers, keywords as names, CR and CR LF, a byte
  order mark, a NUL, bytes that aren't UTF-8, and the same description twice.
- A folder, a link, a missing file, closed input and output, and the program piped into itself.
