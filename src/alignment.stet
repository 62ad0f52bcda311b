// The offsets in a buffer at which a packet may start, if the stages ahead are to be aligned.

must only panic explicitly

pub const max_boundary = 1 << 30

pub type Boundary = Int where 1 <= it <= max_boundary and it.is_power_of_two()

// The offsets that are `remainder` bytes past a multiple of `boundary`. Because boundaries are
// powers of two, what several stages ask for together is either one of these or impossible.
pub data Alignment { boundary: Boundary, remainder: Size } where remainder < boundary

pub const anywhere = Alignment { boundary: 1, remainder: 0 }

// Claims range over this, and not over Int, so that they cover offsets beyond 64 bits too.
pub spec data Position { offset: Int }

pub spec fn allows(alignment: Alignment, offset: Int) -> Bool {
  (offset - alignment.remainder) % alignment.boundary == 0
}

pub fn Alignment.is_met_at(self, offset: Size) -> Bool {
  claim result == allows(self, offset)

  offset & (@boundary - 1) == @remainder
}

// Where a packet has to start now, if it's to be aligned after it gains `growth` bytes in front.
pub fn Alignment.before(self, growth: i32) -> Alignment {
  claim result.boundary == @boundary
  claim every at: Position {
    allows(result, at.offset) == allows(self, at.offset - growth)
  }

  Alignment { boundary: @boundary, remainder: (@remainder + growth).floor_mod(@boundary) }
}

// Whether `other` allows every offset that this one does.
pub fn Alignment.implies(self, other: Alignment) -> Bool {
  claim if result { @boundary >= other.boundary }
  claim every at: Position {
    if @boundary >= other.boundary and allows(self, at.offset) {
      allows(other, at.offset) == result
    }
  } by {
    stricter_decides(self, other, at.offset)
  }

  @boundary >= other.boundary and @remainder & (other.boundary - 1) == other.remainder
}

// All the offsets that an alignment allows look the same to a smaller boundary.
proof fn stricter_decides(strict: Alignment, loose: Alignment, offset: Int) {
  require strict.boundary >= loose.boundary, allows(strict, offset)
  claim allows(loose, offset) == (strict.remainder % loose.boundary == loose.remainder)

  prove strict.boundary % loose.boundary == 0
}

// The offsets that both allow, or none if they conflict.
pub fn Alignment.both(self, other: Alignment) -> Alignment? {
  claim every at: Position {
    (result is some(merged) and allows(merged, at.offset))
      == (allows(self, at.offset) and allows(other, at.offset))
  }

  if @implies(other) { self } else if other.implies(self) { other } else { none }
}

// The lowest allowed offset that leaves `headroom` bytes free.
pub fn Alignment.first_from(self, headroom: Size) -> Int {
  claim headroom <= result < headroom + @boundary and allows(self, result)
  claim every at: Position {
    if at.offset >= headroom and allows(self, at.offset) { result <= at.offset }
  }

  headroom + (@remainder - headroom).floor_mod(@boundary)
}
