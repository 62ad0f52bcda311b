# Notes

## Open questions about the spec
None.

## Rules that must always hold
1. On every path, my packet stays inside its buffer, even on a route with no traffic.
2. On every path, each stage finds its header aligned as it asked.
3. If one starting offset suits all of an entry point's paths, its packets are never copied. When I
   declare pools, that's an offset in a pool that I allowed. When I fix an offset, only that one
   counts.
4. A loop that keeps adding headers or trailers is refused unless I declared a limit for it.
5. Copies go on lightly used routes, and there's none that I could simply leave out. Unless I'm
   warned, the traffic figures are right and no set of copies is lighter.
6. A buffer is no larger than the paths through it need, from its offset if I fixed that.
7. When I declare pools, every buffer in the plan fits the pool printed beside it, and an entry
   point that names a pool gets that pool.
8. When I fix an entry point's offset, no plan starts its packets anywhere else.

## Other rules
### Descriptions
- A size, a boundary, and how far one stage moves either end of a packet are each at most 1 GiB.
- A name has ASCII letters, digits, `_`, `-` and `.`. A share has up to six decimals. A limit is 1
  or more.
- A line ends with LF or CR LF. A comment is refused if it has another kind of line break in it.
- A pool line has `size` and then `align`, and its size may be 0. An entry point that names a pool
  that isn't declared is refused, even if no pool is.

### Refusals
- These are refused as mistakes: a description with no entry point, a stage that no entry point
  reaches, a route into an entry point, a name or a route that's declared twice, shares out of one
  stage that exceed 100%, and a stage whose own `align` steps conflict.
- A stage is refused if an entry point reaches it, but even that entry point's largest packet is too
  short for what it removes, by every path. A packet that an earlier stage would drop doesn't count,
  and nor do another entry point's packets.
- Limits in the same loop multiply. A description is refused if unrolling them for one entry point
  repeats more than 4,000,000 routes, or if one loop has 2^63 or more combinations of turns. The
  refusal gives the line of that loop's highest limit.
- When a stage fits no pool, the size in the refusal is for the longest packet that can reach it
  from that entry point.
- Only the first refusal is reported, and it comes with no warnings. The last to be looked for, for
  any entry point, are in this order: a payload that's too large for its pools, and a stage that
  fits no pool.

### Traffic
- Traffic counts packets, not bytes, and counts a packet each time it takes a route, so in a loop it
  can exceed 100%.
- When a route has reached its limit, its share goes to the stage's other outcomes in proportion. If
  those are all 0%, the open routes get equal shares.
- A loop that's never left is planned, and counts for 1,000 rounds, with no warning. One that's
  only left after 10^18 turns counts for the same.
- Any other loop that can't be worked out is followed for 1,000 rounds, and the rest is extrapolated
  from the last 500.
- A chance of less than 10^-200 may count as none.

### Copies and buffers
- A description always gets the same plan.
- Of two sets of copies with the same traffic, the smaller is preferred. To that end, each copy
  counts for an extra 0.0000001% of the traffic when sets are compared.
- With pools or a fixed offset, the search for lighter copies gives up any one attempt that takes
  too many steps. So on a very large graph, even pools with room to spare can lead to other copies
  than there would be without them.
- Without pools there's no largest buffer, so only alignment or a fixed offset causes a copy.
- A buffer's size isn't rounded up to its base alignment.
- The offset that a warning suggests may be over 1 GiB, which is more than I can fix.
- Warnings are written before the table.
