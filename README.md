# headroom

A radio unit passes each packet through stages that strip headers, add others and append trailers,
and some stages need their header aligned. You describe those stages and the routes between them.
`headroom` tells you where a payload should start in its buffer, and how large that buffer has to
be, so that every path can add and remove its headers without moving the payload.

Sometimes no one buffer can serve every path. The paths' alignments may conflict, the buffer may fit
none of your pools, or an offset that you fixed may not suit a path. `headroom` then chooses lightly
used routes on which to copy the packet to another buffer.

## Running it

Build it with `stet build -o headroom`, and give it a description in a file or on standard input. In
this one, packets of up to 1,500 bytes come in at `radio`, and a tenth of them get a tag before
they're sent.

    $ cat examples/tag.stages
    entry radio payload 1500
    stage tag: add 2
    stage send: add 14, align 4, append 4
    route radio -> send 90%
    route radio -> tag 10%
    route tag -> send
    $ ./headroom examples/tag.stages
    buffer                 traffic  offset  size  base alignment
    entry radio            100.00%      14  1518               4
      copy on tag -> send   10.00%      14  1520               4

Each row is a buffer of `size` bytes, at an address that's a multiple of `base alignment`. The
packet's first byte goes at `offset`. A copy applies only to packets from the entry point above it,
and `traffic` is how often it's made, for each 100 of those packets.

Here the payload starts at 14, so the header that `send` adds starts at 0, which is a multiple of 4.
With the trailer, the buffer needs 14 + 1,500 + 4 = 1,518 bytes. A tag moves a packet's start by 2,
so no offset aligns both kinds of packet. The tagged ones are rarer, so they're the ones to be
copied, into a buffer that's 2 bytes larger for the tag. examples/radio.stages is a fuller example,
with two entry points and a loop.

The command exits with 0 for a plan, 1 for a description that it refuses, 2 for a wrong argument or
a file that it can't read, and 3 if output was lost. A plan may come with [warnings](#warnings).

## Describing the stages

A description has one declaration on each line, in any order, and `#` starts a comment.

    entry radio payload 1500         # the largest packet that comes in here
    stage decipher: strip 2, align 8, trim 4
    stage tunnel: add 36, align 4
    stage send                       # A stage needn't have steps.

    route radio -> decipher          # A route's share is 100% unless you give one.
    route decipher -> tunnel 2.5%
    route decipher -> send 90%       # The other 7.5% end at decipher.
    route tunnel -> tunnel 5% limit 2
    route tunnel -> send 95%

A stage's steps happen in order, and their numbers are bytes.

| Step | Meaning |
|-|-|
| `add N`, `strip N` | Put a header in front of the packet, or remove one |
| `append N`, `trim N` | Put a trailer behind it, or remove one |
| `align N` | At this point, the packet's first byte has to be at a multiple of N, a power of two |

`limit N` says that one packet takes that route at most N times. A loop that keeps adding headers or
trailers needs a limit on one of its routes. For a header that comes in several sizes, write a stage
for each size. Your stages have to drop a packet that's shorter than what they remove.

## Planning within pools

    pool rx size 1536 align 64       # Each buffer has 1,536 bytes, at a multiple of 64.
    pool large size 2048 align 64
    entry radio payload 1500 pool rx

Once you declare a pool, every buffer comes from one. A buffer fits a pool if its size and base
alignment are at most the pool's. An entry point that names a pool gets that one. Any other entry
point, and every copy, gets the smallest pool that it fits, and of equal sizes the first declared.
Pool lines may come anywhere, and a pool may go unused or share a name with a stage or an entry
point.

    $ cat examples/pools.stages
    # The radio's buffers are too small for the rare path through ipsec. The host's may be larger.
    pool rx size 1536 align 64
    pool large size 2048 align 64

    entry radio payload 1500 pool rx
    entry host payload 1500

    stage classify
    stage ipsec: add 72, append 33
    stage ethernet: add 14, append 4

    route radio -> classify
    route host -> classify
    route classify -> ipsec 3%
    route classify -> ethernet 97%
    route ipsec -> ethernet
    $ ./headroom examples/pools.stages
    buffer                                traffic  offset  size  base alignment   pool
    entry radio                           100.00%      14  1518               1     rx
      copy on classify -> ipsec (to fit)    3.00%      86  1623               1  large
    entry host                            100.00%      86  1623               1  large

The figures are still the least that the paths need, and not the pool's. `(to fit)` marks a copy
that a better pool would save: without that one copy, every `align` could still be met, and any
fixed offset kept, if buffers could have any size and alignment. A copy is never made just to allow
a smaller pool.

A description is refused if a payload is larger than every pool that its entry point may use, or if
a stage fits no pool even with a copy just before it and just after it.

## Fixing an entry point's offset

    entry radio payload 1500 offset 64
    entry wire payload 1514 offset 2 pool rx

If a receive engine always writes the same distance into its buffer, give that `offset`, from 0 to
1 GiB, before or after any `pool`. The entry point's row shows it as given. Its size counts from the
start of the buffer, and is the least that the paths need from there. With pools, the offset plus
the payload has to fit one that the entry point may use. Copies still get the lowest offset that
will do.

A fixed offset may leave a path too little room, misalign a stage, or make the buffer too large for
its pools. Copies are then chosen to suit it, even on the entry point's own route. If the paths need
copies from any offset, they're the same as without it, unless those wouldn't do. If another offset
would need none, a warning gives the lowest.

## Warnings

A warning is one line on standard error, with the line number of the entry point that it's about.
The plan is still printed, it's still safe and fits its pools, and the command still exits with 0.
Unless there's a warning, the traffic figures are right and no set of copies is lighter. There are
three kinds.

    headroom: line 1: radio is copied because of its fixed offset; offset 86 would need no copy

Your fixed offset is the only reason for this entry point's copies. If you can change it, the one in
the warning is the lowest that would save them all.

    headroom: line 1: traffic is rough for radio, since a loop couldn't be worked out

A loop was too large and tangled to work out, or packets hardly ever leave it. The traffic figures
in and after it may be far off, so a copy may be on a busy route. Check that the copied routes are
ones that you know to be light. An entry point with no copies never gets this warning.

    headroom: line 1: the copies for radio may not be the lightest, since the search stopped early

The search for lighter copies ran out of steps before it was sure. The plan may copy much more
traffic than it has to, and the order of your lines can change how much.

## What's proved, checked and tested

A path here is any that your routes and limits allow, however long it is, even if it has no traffic
or its packets would be too short to finish it. src/rules.stet says exactly what each rule means.
`stet prove` checks the proofs, and `stet test --scripts` runs the tests.

**These are proved** of every plan that's made.
- Each entry point is in the plan.
- An entry point that fixes its offset starts its packets there.
- Such an entry point gets no copy if that offset gives all of its paths their room and alignment,
  in a pool that it may use if you declare any.
- Without pools, an entry point that fixes no offset gets no copy if one starting offset meets every
  `align` on all of its paths.
- With pools, an entry point that fixes no offset gets no copy if one offset, in a pool that it may
  use, gives all of its paths their room and alignment.
- A buffer's pool is the one that its entry point names for it, or else the smallest that it fits,
  and of equal sizes the first declared.

**These are checked on every run, by checks that are proved.** If a check fails, the command
crashes and prints no plan. That they pass is only tested.
- On every path, with any payload up to the largest, the packet never starts before its buffer or
  ends after it, and each `align` step is met.
- With pools, every buffer has a pool, and fits it.
- The list of paths to plan for has all that your routes and limits allow, and no others.
- No plan is made if a loop of routes with no limit keeps adding headers or trailers, and a loop is
  only refused for lack of a limit if there is such a loop.

**These are only tested.** The proofs don't cover:
- Reading the description, and printing the table.
- The warnings, and the offset that one suggests.
- That a valid description gets a plan at all, and not a refusal or a crash. That includes when
  pools cause a refusal.
- That buffers are no larger than they need to be, and so that a smaller pool wouldn't have done.
- The traffic figures. Where copies are needed, also how many there are, whether they're on lightly
  used routes, and which are marked `(to fit)`.
- How far `add`, `strip`, `append` and `trim` move the ends of a packet. The proofs and the code
  both take that from two short tables in src/stage.stet.

**The tests compare thousands of generated graphs** with a separate model that follows packets a
step at a time. The graphs have up to 12 stages and entry points, sizes and boundaries up to 1 GiB,
several `align` steps in a stage, limits up to 60, up to four pools, and fixed offsets up to 1 GiB.
Between them, the tests check the following.
- The printed plan keeps the rules above, and its sizes, its base alignments and the offsets that
  aren't fixed are the smallest that would do for its copies.
- No copy could be left out, and the right ones are marked `(to fit)`.
- The traffic figures are the model's, and by those, no other set of copies would have less
  traffic. Where packets go round for longer than the model waits, the figures are tested to add up:
  what comes into any group of stages goes out again, split by the shares. Generated loops of 500 to
  800 stages are tested in that way too.
- A description is refused exactly when it has a growing loop with no limit, a stage that no packet
  is long enough for, or a stage whose own steps conflict or move too far, or else a payload or a
  stage that fits no pool. The other refusals are tested on examples.
- Wherever the search is stopped, no set of copies is lighter unless there's a warning.
- An offset is suggested exactly when it would save every copy, and it's the lowest that would.

## Limits and timings

Two jobs stop after a fixed number of steps, and warn you if they weren't finished.
- **Working out the traffic** in an entry point's loops gets about two seconds. That's enough for
  any one loop of up to 2,000 stages, a grid of 10,000 or a chain of 100,000, but not for about
  10,000 that are linked at random and seldom left. A loop inside a limited one counts once for each
  turn. A loop that takes over 10^18 turns to leave isn't worked out either.
- **The search for the lightest copies** usually finishes for 40 stages with many conflicts, or 30
  with tight pools. Each turn of a limited loop counts as that many more stages, so with
  `limit 255`, a much smaller graph can use up the steps.

A fixed offset that calls for other copies takes a search of its own, about as long as one for
pools.

| Description | Time |
|-|-|
| 100,000 stages | Usually about a second |
| 20,000 conflicts that each span 20,000 stages | 11 seconds |
| Many entry points, with a conflict each | A second for 4,096, and 30 seconds for 20,000 |
| 10,000 stages, with pools that call for copies | Usually under a second for each entry point, or up to three in one limited loop |
| 10,000 stages, with pools, a fixed offset and a limit of up to 10 | Usually under three seconds, but 15 to 20 for the slowest of 400 |

## Finding your way in the code

Start with src/plan.stet, which states the rules as claims and calls most of the rest.

| Job | Files in src/ |
|-|-|
| Reading a description | parse, pipeline, stage |
| Unrolling its loops into paths | loops, paths |
| Working out the room and the alignment that they need | room, demands, fit |
| Estimating the traffic | traffic, with chances, balance, rounds and sparse |
| Choosing the copies | copies, search, conflicts, to_fit |
| Checking the plan, and printing it | safety, report |

A module's tests are beside it, and src/end_to_end/ tests the command's whole answers. The slow
model is in src/model.tests. The scripts in test/ run the built program on very large descriptions.
