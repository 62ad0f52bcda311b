// The answer for one entry point: its own buffer, and one for each copy.

import ./alignment { Boundary }

// The buffer's address has to be a multiple of `boundary`, and the packet starts at `offset` in it.
// These are what the paths need, so its pool may have more. It has a pool if any is declared.
pub data Buffer { offset: Size, size: Size, boundary: Boundary, pool: Size? }

// `traffic` is how many times the entry point's average packet is copied here. A copy
// `is_to_fit` if a better pool would save it.
pub data RouteCopy { traffic: F64, buffer: Buffer, is_to_fit: Bool }

// Something that the table can't show.
pub type Warning =
  | better_offset(Size)  // The fixed offset needs copies, and this is the lowest that wouldn't.
  | rough_traffic        // A loop couldn't be worked out.
  | unfinished_search    // Some other set of copies may be lighter.

// The copies are keyed by their routes, in the order that those were declared.
pub data EntryPlan {
  entry: Size,
  buffer: Buffer,
  copies: Map<Size, RouteCopy>,
  warnings: List<Warning>,
}
