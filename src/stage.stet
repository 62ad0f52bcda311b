// What one stage does to a packet, and what it therefore needs when the packet arrives.

must only panic explicitly

import ./alignment { Alignment, Boundary, Position, allows, anywhere }

// This keeps every sum along a path far inside an Int.
pub const max_bytes = 1 << 30

pub type ByteCount = Int where 0 <= it <= max_bytes
pub type Growth = Int where -max_bytes <= it <= max_bytes

pub type Step =
  | add(ByteCount)     // puts a header in front
  | strip(ByteCount)   // removes one
  | append(ByteCount)  // puts a trailer behind
  | trim(ByteCount)    // removes one
  | align(Boundary)    // needs the packet to start on this boundary, at this point

pub table head_growth(step: Step) -> Growth {
  :add(bytes)   => bytes
  :strip(bytes) => -bytes
  else          => 0
}

pub table tail_growth(step: Step) -> Growth {
  :append(bytes) => bytes
  :trim(bytes)   => -bytes
  else           => 0
}

// The two ends of a packet, by what's added there.
pub type End = header | trailer

pub type Stage {
  pub readonly steps: List<Step> = [],
  pub readonly head_growth: Growth = 0,
  pub readonly tail_growth: Growth = 0,
  // The rest is what the stage needs of a packet that arrives.
  pub readonly headroom: ByteCount = 0,
  pub readonly tailroom: ByteCount = 0,
  pub readonly alignment: Alignment = anywhere,
  pub readonly min_length: Size = 0,
}
  claim @head_growth == @steps.sum(head_growth), @tail_growth == @steps.sum(tail_growth)
  // The room is enough for every moment in the stage, and not just for its end.
  claim every done in 0..=@steps.size { @steps[..done].sum(head_growth) <= @headroom }
  claim every done in 0..=@steps.size { @steps[..done].sum(tail_growth) <= @tailroom }
  // And some moment needs all of it.
  claim any done in 0..=@steps.size { @steps[..done].sum(head_growth) == @headroom }
  claim any done in 0..=@steps.size { @steps[..done].sum(tail_growth) == @tailroom }
  claim every done, step in @steps {
    if step is :align(boundary) { meets(@alignment, @steps[..done].sum(head_growth), boundary) }
  }
  // The alignment asks for no more than the steps do.
  claim every at: Position {
    if is_aligned_in(@steps, at.offset) { allows(@alignment, at.offset) }
  }

// Whether a packet that arrives at this offset meets each `align` among the steps.
pub spec fn is_aligned_in(steps: [Step], offset: Int) -> Bool {
  every done, step in steps {
    if step is :align(boundary) { (offset - steps[..done].sum(head_growth)) % boundary == 0 }
  }
}

// Whether a packet that arrives with this alignment is on the boundary after it has grown.
pub spec fn meets(arrival: Alignment, growth: Int, boundary: Int) -> Bool {
  1 <= boundary <= arrival.boundary and every at: Position {
    if allows(arrival, at.offset) { (at.offset - growth) % boundary == 0 }
  }
}

pub table StageError  | message: Str {
  moves_too_far       | "the stage moves an end of the packet by more than 1 GiB"
  alignments_conflict | "no offset meets all of this stage's own alignments"
}

pub fn Stage.empty() -> Stage { Stage {} }

pub fn Stage.of(steps: [Step]) -> Stage {
  claim if succeeds { result.steps == steps }

  var stage = Stage.empty()
  for step in steps { stage.push(step) }

  stage
}

fn Stage.push(edit self, step: Step) {
  claim if succeeds { @steps == old @steps + [step] }

  head = Growth.of(@head_growth + head_growth(step)) else fail StageError.moves_too_far
  tail = Growth.of(@tail_growth + tail_growth(step)) else fail StageError.moves_too_far
  if step is :align(boundary) {
    on_arrival = Alignment { boundary, remainder: 0 }.before(i32(head))
    @alignment = @alignment.both(on_arrival) else fail StageError.alignments_conflict
  }

  @steps.push(step)
  @head_growth = head
  @tail_growth = tail
  @headroom = max(@headroom, head)
  @tailroom = max(@tailroom, tail)
  @min_length = max(@min_length, -(head + tail))
}

pub fn Stage.length_growth(self) -> Int { @head_growth + @tail_growth }

pub fn Stage.growth_at(self, end: End) -> Growth {
  match end {
    :header => @head_growth
    :trailer => @tail_growth
  }
}

pub fn Stage.room_at(self, end: End) -> ByteCount {
  match end {
    :header => @headroom
    :trailer => @tailroom
  }
}
