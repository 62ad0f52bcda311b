# Notes

## Open questions about the spec
- **Does a copy apply to every packet on its route?** Here it applies only to the packets of the
  entry point that needs it, so the code on that route has to know where a packet came in. Otherwise
  one entry point's conflict would slow down another that has none.
- **Is there a largest buffer?** The spec gives none, so room never causes a copy. Only alignment
  does.
- **What does a loop's limit count?** Here it's how often one packet may take one route.
- **What if a packet is shorter than the header that a stage strips?** The stage is assumed to drop
  it, since the spec asks for no limit on a loop that only strips.

## Rules that must always hold
1. On every path, my packet stays inside its buffer, even on a route with no traffic.
2. On every path, each stage finds its header aligned as it asked.
3. If one starting offset suits all of an entry point's paths, its packets are never copied.
4. A loop that keeps adding headers or trailers is refused unless I declared a limit for it.
5. A copy goes on a lightly used route, and there's no copy that I could simply leave out.
6. A buffer is no larger than the paths through it need.
