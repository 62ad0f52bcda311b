# headroom

Chooses where a payload should start in its buffer, so that headers can be added and removed along
every processing path without moving it. Where the paths' alignments conflict, it places a copy on a
lightly used route.

Build it with `stet build -o headroom`, and give it a description in a file or on standard input:

    $ ./headroom examples/radio.stages
    buffer                        traffic  offset  size  base alignment
    entry downlink                100.00%       2  1520               8
      copy on compress -> cipher    8.00%       8  1475               8
    entry uplink                  100.00%     126  1632               8

Each row is a buffer of `size` bytes, at an address that's a multiple of `base alignment`. The
packet's first byte goes at `offset`. A copy applies only to packets from the entry point above it,
and `traffic` is how often it's made, for each 100 of those packets.

It exits with 0 for a plan, 1 for a description that it refuses, 2 for a wrong argument or a file
that it can't read, and 3 if output was lost.

## Describing the stages

    entry radio payload 1500         # the largest packet that comes in here
    stage decipher: strip 2, align 8, trim 4
    stage tunnel: add 36, align 4
    stage send                       # A stage needn't have steps.

    route radio -> decipher          # A route's share is 100% unless you give one.
    route decipher -> tunnel 2.5%
    route decipher -> send 90%       # The other 7.5% end at decipher.
    route tunnel -> tunnel 5% limit 2
    route tunnel -> send 95%

A stage's steps happen in order, and their numbers are bytes.

| Step | Meaning |
|-|-|
| `add N`, `strip N` | Put a header in front of the packet, or remove one |
| `append N`, `trim N` | Put a trailer behind it, or remove one |
| `align N` | At this point, the packet's first byte has to be at a multiple of N, a power of two |

`limit N` says that one packet takes that route at most N times. A loop that keeps adding headers or
trailers needs a limit on one of its routes. For a header that comes in several sizes, write a stage
for each size. Your stages have to drop a packet that's shorter than what they remove.

## What's proved, checked and tested

**Checked on every run, by a check that's proved.** No plan is printed unless it passes a check.
It's proved that passing means this: on every path of any length, with any payload up to the
largest, the packet never starts before its buffer or ends after it, and each `align` step is met.
The paths are those that your routes and limits allow. Reading the description and printing the
numbers are only tested, and so is that the planner's plans pass.

So is the search for growing loops, whichever answer it gives: it's proved that a description is
refused for lack of a limit exactly when a loop of routes with no limit keeps growing.

**Proved.** Merging two alignments keeps exactly the offsets that suit both, so it never finds a
conflict where there's none. Carrying that through the graph is only tested.

**Tested** on thousands of generated graphs, against a separate model that walks every path:
- The printed offsets and sizes are safe. They're also the smallest that would do.
- An entry point gets a copy only if no single offset suits all of its paths.
- No copy could be left out, and no single copy could replace them all with less traffic.
- A loop is refused for lack of a limit exactly when it keeps growing.
- The traffic figures are right, except for a loop that's seldom left.

Finding the lightest set of copies is a hard problem, so
the search is a heuristic, and a set of several copies may not be the very lightest.

A graph of 100,000 stages usually takes about a second. It takes longer if many conflicts each span a
long path: 20,000 of them, each across 20,000 stages, took 11 seconds.
