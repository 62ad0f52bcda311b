# Notes

## Open questions about the spec
- **Does a copy apply to every packet on its route?** Here it applies only to the packets of the
  entry point that needs it, so the code on that route has to know where a packet came in. Otherwise
  one entry point's conflict would slow down another that has none.
- **Is there a largest buffer?** The spec gives none, so room never causes a copy. Only alignment
  does.
- **What does a loop's limit count?** Here it's how often one packet may take one route.
- **What if a packet is shorter than the header that a stage strips?** The stage is assumed to drop
  it, since the spec asks for no limit on a loop that only strips.
- **Should a stage that's too long for one entry point's packets be refused?** Here it is, even if
  another entry point's packets pass it. So a 14-byte entry point can't share a classifier that leads
  to `strip 20`. It could instead be refused only if no entry point's packets pass.
- **Does a path count if no packet is long enough to finish it?** Here it does, so a loop of
  `strip 14, align 4` gets a copy even if a 20-byte payload can't pass it twice. Leaving such paths
  out would save that copy, but the plan would then depend on the stages dropping those packets.
- **How many limits may one loop have?** Here they multiply, so a hub with three routes of
  `limit 255`, or eighteen of `limit 1`, is refused. One limit on a route that they all share works,
  but may reserve more room.
- **Should the command say when a plan may not be the lightest?** Here it's silent when its search
  runs out of steps. With 4,096 queues in conflict with two routes, it copies 75% of the packets
  where 24% would do. It could print a warning, or take an option to search for longer.
- **Is a loop that's never left a mistake?** Here it's planned, though its traffic is really endless,
  so a copy's figure there means little. It could be refused instead.

## Rules that must always hold
1. On every path, my packet stays inside its buffer, even on a route with no traffic.
2. On every path, each stage finds its header aligned as it asked.
3. If one starting offset suits all of an entry point's paths, its packets are never copied.
4. A loop that keeps adding headers or trailers is refused unless I declared a limit for it.
5. A copy goes on a lightly used route, and there's no copy that I could simply leave out.
6. A buffer is no larger than the paths through it need.

## Other rules
- A size, a boundary, and how far one stage moves either end of a packet are each at most 1 GiB.
- A name has ASCII letters, digits, `_`, `-` and `.`. A share has up to six decimals. A limit is 1 or
  more.
- A line ends with LF or CR LF. A comment is refused if it has another kind of line break in it.
- These are refused as mistakes: a description with no entry point, a stage that no entry point
  reaches, a route into an entry point, a name or a route that's declared twice, shares out of one
  stage that exceed 100%, and a stage whose own `align` steps conflict. Only the first is reported.
- A stage is refused if an entry point reaches it, but even that entry point's largest packet is too
  short for what it removes, by every path. A packet that an earlier stage would drop doesn't count.
- Otherwise every path counts, for room and for alignment, even if it has no traffic or its packets
  would be too short to finish it.
- Limits in the same loop multiply. A description is refused if unrolling them for one entry point
  repeats more than 4,000,000 routes, or if one loop has 2^63 or more combinations of turns. The
  refusal gives the line of that loop's highest limit.
- When a route has reached its limit, its share goes to the stage's other outcomes in proportion. If
  those are all 0%, the open routes get equal shares.
- Traffic counts packets, not bytes, and counts a packet each time it takes a route, so in a loop it
  can exceed 100%.
- A loop that's never left, or only after 10^18 turns, counts for 1,000 rounds.
- A loop of more than 500 stages is followed for up to 1,000 rounds and the rest is extrapolated from
  the last 500. So the figures can be rough, in such a loop and after it, if it's seldom left.
- The search for lighter copies stops after a fixed number of steps, so a description always gets the
  same plan. Of two sets of copies with the same traffic, it prefers the smaller.
- A buffer's size isn't rounded up to its base alignment.
