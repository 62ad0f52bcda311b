# headroom

Chooses where a payload should start in its buffer, so that headers can be added and removed along
every processing path without moving it. Where the paths' alignments conflict, a buffer would fit
none of your pools, or an offset that you fixed doesn't suit a path, it places a copy on a lightly
used route.

Build it with `stet build -o headroom`, and give it a description in a file or on standard input:

    $ ./headroom examples/radio.stages
    buffer                        traffic  offset  size  base alignment
    entry downlink                100.00%       2  1520               8
      copy on compress -> cipher    8.00%       8  1475               8
    entry uplink                  100.00%     126  1632               8

Each row is a buffer of `size` bytes, at an address that's a multiple of `base alignment`. The
packet's first byte goes at `offset`. A copy applies only to packets from the entry point above it,
and `traffic` is how often it's made, for each 100 of those packets.

It exits with 0 for a plan, 1 for a description that it refuses, 2 for a wrong argument or a file
that it can't read, and 3 if output was lost. A plan may come with warnings on standard error, a
line for each. Unless there's one, the traffic figures are right and no set of copies is lighter.

## Describing the stages

    entry radio payload 1500         # the largest packet that comes in here
    stage decipher: strip 2, align 8, trim 4
    stage tunnel: add 36, align 4
    stage send                       # A stage needn't have steps.

    route radio -> decipher          # A route's share is 100% unless you give one.
    route decipher -> tunnel 2.5%
    route decipher -> send 90%       # The other 7.5% end at decipher.
    route tunnel -> tunnel 5% limit 2
    route tunnel -> send 95%

A stage's steps happen in order, and their numbers are bytes.

| Step | Meaning |
|-|-|
| `add N`, `strip N` | Put a header in front of the packet, or remove one |
| `append N`, `trim N` | Put a trailer behind it, or remove one |
| `align N` | At this point, the packet's first byte has to be at a multiple of N, a power of two |

`limit N` says that one packet takes that route at most N times. A loop that keeps adding headers or
trailers needs a limit on one of its routes. For a header that comes in several sizes, write a stage
for each size. Your stages have to drop a packet that's shorter than what they remove.

## Planning within pools

    pool rx size 1536 align 64       # Each buffer has 1,536 bytes, at a multiple of 64.
    pool large size 2048 align 64
    entry radio payload 1500 pool rx

Once you declare a pool, every buffer comes from one. A buffer fits a pool if its size and base
alignment are at most the pool's. An entry point that names a pool gets that one. Any other entry
point, and every copy, gets the smallest pool that it fits, and of equal sizes the first declared.
Pool lines may come anywhere, and a pool may go unused or share a name with a stage or an entry
point.

    $ ./headroom examples/pools.stages
    buffer                                traffic  offset  size  base alignment   pool
    entry radio                           100.00%      14  1518               1     rx
      copy on classify -> ipsec (to fit)    3.00%      86  1623               1  large
    entry host                            100.00%      86  1623               1  large

The figures are still the least that the paths need, and not the pool's. `(to fit)` marks a copy
that a better pool would save: without that one copy, every `align` could still be met, and any
fixed offset kept, if buffers could have any size and alignment. A copy is never made just to allow
a smaller pool.

A description is refused if a payload is larger than every pool that its entry point may use, or if
a stage fits no pool even with a copy just before it and just after it.

## Fixing an entry point's offset

    entry radio payload 1500 offset 64
    entry wire payload 1514 offset 2 pool rx

If a receive engine always writes the same distance into its buffer, give that `offset`, from 0 to
1 GiB, before or after any `pool`. The entry point's row shows it as given. Its size counts from the
start of the buffer, and is the least that the paths need from there. With pools, the offset plus
the payload has to fit one that the entry point may use. Copies still get the lowest offset that
will do.

A fixed offset may leave a path too little room, misalign a stage, or make the buffer too large for
its pools. Copies are then chosen to suit it, even on the entry point's own route. If the paths need
copies from any offset, they're the same as without it, unless those wouldn't do. If another offset
would need none, a warning on standard error gives the lowest:

    headroom: line 1: radio is copied because of its fixed offset; offset 86 would need no copy

## What's proved, checked and tested

A path here is any that your routes and limits allow, however long it is, even if it has no traffic
or its packets would be too short to finish it. src/rules.stet says exactly what each rule means.

**Proved,** of every plan that's made.
- Each entry point is in the plan.
- An entry point that fixes its offset starts its packets there.
- Such an entry point gets no copy if that offset gives all of its paths their room and alignment,
  in a pool that it may use if you declare any.
- Without pools, an entry point that fixes no offset gets no copy if one starting offset meets every
  `align` on all of its paths.
- With pools, an entry point that fixes no offset gets no copy if one offset, in a pool that it may
  use, gives all of its paths their room and alignment.
- A buffer's pool is the one that its entry point names for it, or else the smallest that it fits,
  and of equal sizes the first declared.

**Checked on every run, by checks that are proved.** If a check fails, the command crashes and
prints no plan. That they pass is only tested.
- On every path, with any payload up to the largest, the packet never starts before its buffer or
  ends after it, and each `align` step is met.
- With pools, every buffer has a pool, and fits it.
- The list of paths to plan for has all that your routes and limits allow, and no others.
- No plan is made if a loop of routes with no limit keeps adding headers or trailers, and a loop is
  only refused for lack of a limit if there is such a loop.

**Where the proofs stop.** These are only tested:
- Reading the description, and printing the table.
- The warnings, and the offset that one suggests.
- That a valid description gets a plan at all, and not a refusal or a crash. That includes when
  pools cause a refusal.
- That buffers are no larger than they need to be, and so that a smaller pool wouldn't have done.
- The traffic figures. Where copies are needed, also how many there are, whether they're on lightly
  used routes, and which are marked `(to fit)`.
- How far `add`, `strip`, `append` and `trim` move the ends of a packet. The proofs and the code
  both take that from two short tables in src/stage.stet.

**Tested** on thousands of generated graphs, against a separate model that follows packets a step at
a time. The graphs have up to 12 stages and entry points, sizes and boundaries up to 1 GiB, several
`align` steps in a stage, limits up to 60, up to four pools, and fixed offsets up to 1 GiB.
- The printed plan keeps the rules above, and its sizes, its base alignments and the offsets that
  aren't fixed are the smallest that would do for its copies.
- No copy could be left out, and the right ones are marked `(to fit)`.
- The traffic figures are the model's, and by those, no other set of copies would have less
  traffic. Where packets go round for longer than the model waits, the figures are
  tested to add up: what comes into any group of stages goes out again, split by the shares. Drawn
  loops of 500 to 800 stages are tested in that way too.
- A description is refused exactly when it has a growing loop with no limit, a stage that no packet
  is long enough for, or a stage whose own steps conflict or move too far, or else a payload or a
  stage that fits no pool. The other refusals are tested on examples.
- Wherever the search is stopped, no set of copies is lighter unless there's a warning.
- An offset is suggested exactly when it would save every copy, and it's the lowest that would.

Working out the traffic in an entry point's loops stops after a fixed number of steps, which take
about two seconds. That's enough for any one loop of up to 2,000 stages, for a grid of 10,000, and
for a chain of 100,000. A loop inside a limited one counts once for each turn. It isn't enough if
about 10,000 stages are linked at random and packets seldom leave them. Nor is a loop worked out if
packets take over 10^18 turns to leave it. The plan is then still safe, but its figures may be far
off, and so a copy may be on a busy route. If the entry point has copies, a warning says that its
"traffic is rough".

Finding the lightest set of copies is a hard problem, so the search stops after a fixed number of
steps. That's usually enough for 40 stages with many conflicts, or 30 with tight pools. Limits
matter too, since each turn of a limited loop counts as that many more stages: with `limit 255`, a
much smaller graph can use up the steps. If the search stops before it's sure, a warning says that
the entry point's copies "may not be the lightest". The plan is still safe and fits its pools, but
it may copy much more traffic than it has to, and the order of your lines can change how much.

A graph of 100,000 stages usually takes about a second. It takes longer if many conflicts each span
a long path: 20,000 of them, each across 20,000 stages, took 11 seconds. Each entry point also takes
time for the whole graph: 4,096 with a conflict each took a second, and 20,000 took 30 seconds.

With pools that call for copies, 10,000 stages usually take under a second for each entry point, and
up to three if they're all in one limited loop.

A fixed offset that calls for other copies takes a search of its own, about as long as one for
pools, and can likewise copy too much on a very large graph. With both, 10,000 stages and a loop
with a limit of up to 10 usually take under three seconds. The slowest of 400 random ones took 15 to
20.
