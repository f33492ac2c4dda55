// Keeps what it takes to undo the work of each open savepoint, in the same region as the blocks.
//
// A span is "older" if its serial is below the innermost savepoint's. Everything rests on one rule:
// the space of an older span is never released, and every change to one is recorded. A newer span
// needs no such care, since a rollback just releases it.
//
// Each kind of change has a list, newest first, that all the savepoints share. A savepoint only
// remembers where each list stood when it was opened.

import ./blocks { Blocks, serial_field }
import ./region { Extent, nowhere }

// Each entry of a list has this link, followed by the serial of the span that it's about.
const next_field = 4

// New blocks have a doubly linked list of their own, so that one can leave it when it's freed.
const earlier_field = 24
const later_field = 28

// The first entry of each list.
data Lists {
  // The homes of older blocks whose frees are postponed.
  freed: Extent = nowhere,
}

data Frame {
  // This is 0 if no savepoint is open, and then nothing is older.
  serial: u64 = 0,
  lists_at_start: Lists = Lists {},
  // The record that holds the enclosing savepoint's frame. The outermost savepoint needs none, so
  // it can be opened even in a full region.
  outer: Extent = nowhere,
}

const frame_record_size = 32
const frame_freed_field = 16

pub type Journal {
  frame: Frame = Frame {},
  lists: Lists = Lists {},
  newest_block: Extent = nowhere,
  pub readonly depth: Int = 0,
}

pub fn Journal.new() -> Journal { Journal {} }

inline fn Journal.is_older(self, blocks: Blocks, span: Int) -> Bool {
  blocks.serial(span) < @frame.serial
}

// Returns the new savepoint's serial, or none if there's no room.
pub fn Journal.open(edit self, edit blocks: Blocks) -> u64? {
  outer = if @depth == 0 { nowhere } else { try @save_frame(edit blocks) }
  @frame = Frame { serial: blocks.next_serial(), lists_at_start: @lists, outer }
  @depth += 1
  @frame.serial
}

// How many savepoints enclose the one with this serial, or none if it isn't open.
pub fn Journal.depth_outside(self, blocks: Blocks, serial: u64) -> Int? {
  var found = @frame.serial, outer = @frame.outer, depth = @depth
  while found > serial and outer != nowhere {
    found = blocks.serial(outer)
    outer = blocks.region.load(outer + next_field)
    depth -= 1
  }

  if depth > 0 and found == serial { depth - 1 } else { none }
}

fn Journal.save_frame(edit self, edit blocks: Blocks) -> Extent? {
  record = try blocks.region.reserve(frame_record_size)
  blocks.region.store(record + next_field, @frame.outer)
  blocks.region.bytes.store_le64(record + serial_field, @frame.serial)
  blocks.region.store(record + frame_freed_field, @frame.lists_at_start.freed)
  record
}

// Makes the enclosing savepoint the innermost one.
fn Journal.pop_frame(edit self, edit blocks: Blocks) {
  @depth -= 1
  record = @frame.outer
  if record == nowhere {
    @frame = Frame {}
    @newest_block = nowhere
    return
  }

  @frame = Frame {
    serial: blocks.serial(record),
    lists_at_start: Lists { freed: blocks.region.load(record + frame_freed_field) },
    outer: blocks.region.load(record + next_field),
  }

  blocks.region.release(record)
}

// Undoes the innermost savepoint's work, and closes it.
pub fn Journal.roll_back(edit self, edit blocks: Blocks) {
  while @lists.freed != @frame.lists_at_start.freed {
    blocks.show(@lists.freed)
    @lists.freed = blocks.region.load(@lists.freed + next_field)
  }

  while @newest_block != nowhere and not @is_older(blocks, @newest_block) {
    @destroy(edit blocks, @newest_block)
  }

  @pop_frame(edit blocks)
}

// Closes the innermost savepoint, and hands its work to the enclosing one. A change to a span that
// isn't older than that one is settled now, since no rollback can bring back what it replaced.
pub fn Journal.commit(edit self, edit blocks: Blocks) {
  start = @frame.lists_at_start
  @pop_frame(edit blocks)
  @lists.freed = @settle(edit blocks, @lists.freed, start.freed)
}

// Settles the entries from first up to end whose spans aren't older, and returns the new first one.
fn Journal.settle(edit self, edit blocks: Blocks, first: Extent, end: Extent) -> Extent {
  var new_first = first, last_kept: Extent = nowhere, entry = first
  while entry != end {
    next = blocks.region.load(entry + next_field)
    if @is_older(blocks, entry) {
      last_kept = entry
    } else {
      if last_kept == nowhere {
        new_first = next
      } else {
        blocks.region.store(last_kept + next_field, next)
      }

      @destroy(edit blocks, entry)
    }

    entry = next
  }

  new_first
}

pub inline fn Journal.allocate(edit self, edit blocks: Blocks, size: Extent) -> Extent? {
  home = try blocks.create(size)
  if @depth > 0 {
    blocks.region.store(home + earlier_field, @newest_block)
    if @newest_block != nowhere { blocks.region.store(@newest_block + later_field, home) }
    @newest_block = home
  }

  home
}

// A postponed free is recorded in the block's own header, so freeing never needs memory.
pub inline fn Journal.free(edit self, edit blocks: Blocks, home: Extent) {
  if @is_older(blocks, home) {
    blocks.hide(home)
    blocks.region.store(home + next_field, @lists.freed)
    @lists.freed = home
  } else {
    @destroy(edit blocks, home)
  }
}

// Releases a block that isn't older. If any savepoint is open, the block is on the list of new
// ones.
inline fn Journal.destroy(edit self, edit blocks: Blocks, home: Extent) {
  if @depth > 0 {
    earlier = blocks.region.load(home + earlier_field)
    if home == @newest_block {
      @newest_block = earlier
    } else {
      later = blocks.region.load(home + later_field)
      blocks.region.store(later + earlier_field, earlier)
      if earlier != nowhere { blocks.region.store(earlier + later_field, later) }
    }
  }

  blocks.destroy(home)
}
