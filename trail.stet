// Remembers the last few entries of a linked list, so that each new one can point well past its
// neighbor. A walk down the list can then load many entries at once, where it would otherwise wait
// for each in turn. These are only hints, so a stale one does no harm.

import ./region { Extent }

const length = 32
type Position = Int where 0 <= it < length

pub type Trail { entries: [u32; length] = [0; length], oldest: Position = 0 }

pub fn Trail.new() -> Trail { Trail {} }

// Returns the entry that this one displaces.
pub inline fn Trail.advance(edit self, entry: Extent) -> Extent {
  displaced = replace(edit @entries[@oldest], u32(entry))
  @oldest = (@oldest + 1) % length
  displaced
}

// Undoes the last advance, given what it returned.
pub inline fn Trail.retreat(edit self, displaced: Extent) {
  @oldest = (@oldest + length - 1) % length
  @entries[@oldest] = u32(displaced)
}

test "an entry points a whole trail ahead, not counting those that were taken back" {
  var trail = Trail.new()
  for entry in 1..=100 {
    trail.retreat(trail.advance(999))
    expect trail.advance(entry) == max(entry - length, 0)
  }
}
