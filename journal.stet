// Keeps what it takes to undo the work of each open savepoint, in the same region as the blocks.
//
// A span is "older" if its serial is below the innermost savepoint's. Everything rests on one rule:
// the space of an older span is never released, and every change to one is recorded. A newer span
// needs no such care, since a rollback just releases it.
//
// Each kind of change has a list, newest first, that all the savepoints share. A savepoint only
// remembers where each list stood when it was opened.

import ./blocks { Blocks, round_up, saved_field, storage_for }
import ./region { Extent }
import ./trail { Trail }

// Ends a list. It isn't a multiple of the granule, so no span can be there.
const nowhere = 0xffff_ffff

// Each entry of a list has this link, followed by the serial of the span that it's about.
const next_field = 4

// New blocks have a doubly linked list of their own, so that one can leave it when it's freed.
const earlier_field = 24
const later_field = 28

// A block from before the outermost savepoint isn't on that list. So once it's freed, this field
// can point to a block that's well ahead on the list of frees, for a commit or a rollback to
// prefetch.
const ahead_field = later_field

// How many frees ahead a commit reads headers, to prefetch what they lead to. It's less than a
// trail's length, so that those headers have had time to arrive.
const scout_lead = 12

// A write's record has these fields, and then the bytes that were overwritten.
const write_offset_field = 16
const write_size_field = 20

// A resize's record has the block's home, and what its size, offset and storage's size were before.
const resize_home_field = 16
const resize_size_field = 20
const resize_offset_field = 24
const resize_storage_field = 28
const resize_record_size = 32

// This takes the place of the storage's size if the contents moved. No span is this small.
const moved = 0

type Change = write | resize | free

// The first entry of each list.
data Lists {
  written: Extent = nowhere,
  resized: Extent = nowhere,
  // The homes of older blocks whose frees are postponed.
  freed: Extent = nowhere,
}

data Frame {
  // This is 0 if no savepoint is open, and then nothing is older.
  serial: u64 = 0,
  lists_at_start: Lists = Lists {},
  live_space_at_start: Int = 0,
  // The record that holds the enclosing savepoint's frame. The outermost savepoint needs none, so
  // it can be opened even in a full region.
  outer: Extent = nowhere,
}

const frame_record_size = 32
const frame_written_field = 16
const frame_resized_field = 20
const frame_freed_field = 24
const frame_live_space_field = 28

pub type Journal {
  frame: Frame = Frame {},
  lists: Lists = Lists {},
  newest_block: Extent = nowhere,
  // This is 0 if no savepoint is open.
  outermost_serial: u64 = 0,
  // No entry of any list has a serial that's above both this and outermost_serial. So an inner
  // commit can often tell that it has nothing to settle, without visiting its entries.
  newest_changed: u64 = 0,
  recent_frees: Trail = Trail.new(),
  pub readonly depth: Int = 0,
  // The footprints of the blocks that haven't been freed, which is all that stays if everything is
  // committed.
  pub readonly live_space: Int = 0,
  // What live_space was when the outermost savepoint was opened.
  pub readonly committed_space: Int = 0,
  pub readonly record_space: Int = 0,
}

pub fn Journal.new() -> Journal { Journal {} }

inline fn Journal.is_older(self, blocks: Blocks, span: Int) -> Bool {
  blocks.serial(span) < @frame.serial
}

inline fn Journal.note_change(edit self, serial: u64) {
  @newest_changed = max(@newest_changed, serial)
}

// Returns the new savepoint's serial, or none if there's no room.
pub fn Journal.open(edit self, edit blocks: Blocks) -> u64? {
  outer = if @depth == 0 { nowhere } else { try @save_frame(edit blocks) }
  if @depth == 0 { @committed_space = @live_space }
  @frame = Frame {
    serial: blocks.next_serial(),
    lists_at_start: @lists,
    live_space_at_start: @live_space,
    outer,
  }

  if @depth == 0 { @outermost_serial = @frame.serial }
  @depth += 1
  @frame.serial
}

// How many savepoints enclose the one with this serial, or none if it isn't open.
pub fn Journal.depth_outside(self, blocks: Blocks, serial: u64) -> Int? {
  var found = @frame.serial, outer = @frame.outer, depth = @depth
  while found > serial and outer != nowhere {
    found = blocks.serial(outer)
    outer = blocks.field(outer, next_field)
    depth -= 1
  }

  if depth > 0 and found == serial { depth - 1 } else { none }
}

inline fn Journal.new_record(
  edit self,
  edit blocks: Blocks,
  size: Int,
  next: Extent,
  serial: u64,
) -> Extent? {
  record: Extent = try blocks.reserve_high(size)
  blocks.set_field(record, next_field, next)
  blocks.set_serial(record, serial)
  @record_space += size
  record
}

inline fn Journal.release_record(edit self, edit blocks: Blocks, record: Extent) {
  @record_space -= blocks.span_size(record)
  blocks.release(record)
}

fn Journal.save_frame(edit self, edit blocks: Blocks) -> Extent? {
  record = try @new_record(edit blocks, frame_record_size, @frame.outer, @frame.serial)
  blocks.set_field(record, frame_written_field, @frame.lists_at_start.written)
  blocks.set_field(record, frame_resized_field, @frame.lists_at_start.resized)
  blocks.set_field(record, frame_freed_field, @frame.lists_at_start.freed)
  blocks.set_field(record, frame_live_space_field, @frame.live_space_at_start)
  record
}

// Makes the enclosing savepoint the innermost one.
fn Journal.pop_frame(edit self, edit blocks: Blocks) {
  @depth -= 1
  record = @frame.outer
  if record == nowhere {
    @frame = Frame {}
    @outermost_serial = 0
    @newest_block = nowhere
    return
  }

  @frame = Frame {
    serial: blocks.serial(record),
    lists_at_start: Lists {
      written: blocks.field(record, frame_written_field),
      resized: blocks.field(record, frame_resized_field),
      freed: blocks.field(record, frame_freed_field),
    },
    live_space_at_start: blocks.field(record, frame_live_space_field),
    outer: blocks.field(record, next_field),
  }

  @release_record(edit blocks, record)
}

// Undoes the innermost savepoint's work, and closes it.
pub fn Journal.roll_back(edit self, edit blocks: Blocks) {
  // Writes go first, since one may be in space that undoing a resize releases.
  while @lists.written != @frame.lists_at_start.written { @undo_write(edit blocks) }
  while @lists.resized != @frame.lists_at_start.resized { @undo_resize(edit blocks) }
  while @lists.freed != @frame.lists_at_start.freed { @undo_free(edit blocks) }
  while @newest_block != nowhere and not @is_older(blocks, @newest_block) {
    blocks.hide(@newest_block)
    @destroy(edit blocks, @newest_block)
  }

  @live_space = @frame.live_space_at_start
  @pop_frame(edit blocks)
}

inline fn Journal.undo_write(edit self, edit blocks: Blocks) {
  record = @lists.written
  @lists.written = blocks.field(record, next_field)
  offset = blocks.field(record, write_offset_field)
  size = blocks.field(record, write_size_field)
  blocks.restore(proof_only(0), offset, record, size)
  @release_record(edit blocks, record)
}

inline fn Journal.undo_free(edit self, edit blocks: Blocks) {
  home = @lists.freed
  @lists.freed = blocks.field(home, next_field)
  blocks.show(home)
  if blocks.serial(home) < @outermost_serial {
    ahead = blocks.field(home, ahead_field)
    @recent_frees.retreat(ahead)
    blocks.prefetch_header(ahead)
  }
}

fn Journal.undo_resize(edit self, edit blocks: Blocks) {
  record = @lists.resized
  @lists.resized = blocks.field(record, next_field)
  home = blocks.field(record, resize_home_field)
  storage_size = blocks.field(record, resize_storage_field)
  if storage_size == moved {
    blocks.release(blocks.storage(home))
  } else {
    blocks.trim_span(blocks.storage(home), storage_size)
  }

  offset = blocks.field(record, resize_offset_field)
  blocks.set_contents(home, offset, blocks.field(record, resize_size_field))
  @release_record(edit blocks, record)
}

// Closes the savepoints beyond this depth, and hands their work to the enclosing one. A change to a
// span that isn't older than that one is settled now, since no rollback can bring back what it
// replaced.
pub fn Journal.commit(edit self, edit blocks: Blocks, depth: Int) {
  require 0 <= depth < @depth

  while @depth > depth + 1 { @pop_frame(edit blocks) }
  start = @frame.lists_at_start
  @pop_frame(edit blocks)
  if depth == 0 or @newest_changed > @frame.serial { @settle_since(edit blocks, start) }
}

fn Journal.settle_since(edit self, edit blocks: Blocks, start: Lists) {
  @newest_changed = @frame.serial
  @lists.written = @settle(edit blocks, :write, @lists.written, start.written)
  @lists.resized = @settle(edit blocks, :resize, @lists.resized, start.resized)

  // Frees go last, since settling a resize reads the block's header.
  @lists.freed = @settle(edit blocks, :free, @lists.freed, start.freed)
}

// Settles the entries from first up to end whose spans aren't older, and returns the new first one.
inline fn Journal.settle(
  edit self,
  edit blocks: Blocks,
  change: Change,
  first: Extent,
  end: Extent,
) -> Extent {
  var new_first = first, last_kept: Extent = nowhere, entry = first, scout = first
  if change is :free {
    for _ in 0..scout_lead {
      if scout != end { scout = blocks.field(scout, next_field) }
    }
  }

  while entry != end {
    if change is :free and scout != end {
      blocks.prefetch_header(blocks.field(scout, ahead_field))
      blocks.prefetch_to_destroy(scout)
      scout = blocks.field(scout, next_field)
    }

    next = blocks.field(entry, next_field)
    if @is_older(blocks, entry) {
      last_kept = entry
    } else {
      if last_kept == nowhere {
        new_first = next
      } else {
        blocks.set_field(last_kept, next_field, next)
      }

      match change {
        :write => @release_record(edit blocks, entry)
        :resize => @settle_resize(edit blocks, entry)
        :free => @destroy(edit blocks, entry)
      }
    }

    entry = next
  }

  new_first
}

fn Journal.settle_resize(edit self, edit blocks: Blocks, record: Extent) {
  home = blocks.field(record, resize_home_field)
  if blocks.field(record, resize_storage_field) == moved {
    blocks.vacate(home, blocks.field(record, resize_offset_field))
  } else {
    blocks.trim(home)
  }

  @release_record(edit blocks, record)
}

pub inline fn Journal.allocate(edit self, edit blocks: Blocks, size: Extent) -> Extent? {
  home: Extent = try blocks.create(size)
  @live_space += storage_for(size)
  if @depth > 0 {
    blocks.set_field(home, earlier_field, @newest_block)
    if @newest_block != nowhere { blocks.set_field(@newest_block, later_field, home) }
    @newest_block = home
  }

  home
}

// Call this before changing some of a block's bytes. Returns false if there's no room to save them.
pub inline fn Journal.prepare_write(
  edit self,
  edit blocks: Blocks,
  home: Extent,
  offset: Extent,
  size: Extent,
) -> Bool {
  // A block's storage is never older than its home.
  not @is_older(blocks, home) or @save_bytes(edit blocks, home, offset, size)
}

fn Journal.save_bytes(
  edit self,
  edit blocks: Blocks,
  home: Extent,
  offset: Extent,
  size: Extent,
) -> Bool {
  serial = blocks.serial(blocks.storage(home))
  if size == 0 or serial >= @frame.serial { return true }
  record_size = round_up(saved_field + size)
  record = @new_record(edit blocks, record_size, @lists.written, serial) else return false
  blocks.set_field(record, write_offset_field, offset)
  blocks.set_field(record, write_size_field, size)
  blocks.save(proof_only(0), offset, record, size)
  @lists.written = record
  @note_change(serial)
  true
}

// Returns false, with nothing changed, if there's no room.
pub fn Journal.resize(edit self, edit blocks: Blocks, home: Extent, size: Extent) -> Bool {
  if @is_older(blocks, blocks.storage(home)) { return @resize_older(edit blocks, home, size) }
  growth = blocks.resize(home, size) else return false
  @live_space += growth
  true
}

fn Journal.resize_older(edit self, edit blocks: Blocks, home: Extent, size: Extent) -> Bool {
  if size == blocks.size(home) { return true }
  old_footprint = blocks.footprint(home)
  if not @resize_storage(edit blocks, home, size) { return false }
  @live_space += blocks.footprint(home) - old_footprint
  true
}

fn Journal.resize_storage(edit self, edit blocks: Blocks, home: Extent, size: Extent) -> Bool {
  storage = blocks.storage(home)
  storage_size = blocks.span_size(storage)
  hole_ahead = blocks.region.hole_ahead_of_next(storage)
  if not blocks.extend(storage, storage_for(size)) {
    return @move_and_grow(edit blocks, home, size)
  }

  // The records are made after the storage is extended, so that they can't get in its way.
  if @record_resize(edit blocks, home, storage_size) {
    if @save_cut_off_bytes(edit blocks, home, size, storage + storage_size) {
      blocks.set_size(home, size)
      return true
    }

    record = @lists.resized
    @lists.resized = blocks.field(record, next_field)
    @release_record(edit blocks, record)
  }

  // The space goes back in the opposite order, which leaves every bin as it was.
  if storage_for(size) > storage_size {
    blocks.trim_span(storage, storage_size)
    if hole_ahead is some(ahead) { blocks.put_back_behind(ahead) }
  }

  false
}

// The annex is a new span, so later changes to the block in this savepoint need no records.
fn Journal.move_and_grow(edit self, edit blocks: Blocks, home: Extent, size: Extent) -> Bool {
  annex = blocks.reserve(storage_for(size)) else return false
  if not @record_resize(edit blocks, home, moved) {
    blocks.release(annex)
    return false
  }

  blocks.grow_into(home, annex, size)
  true
}

fn Journal.record_resize(
  edit self,
  edit blocks: Blocks,
  home: Extent,
  storage_size: Extent,
) -> Bool {
  serial = blocks.serial(blocks.storage(home))
  record = @new_record(edit blocks, resize_record_size, @lists.resized, serial) else return false
  blocks.set_field(record, resize_home_field, home)
  blocks.set_field(record, resize_size_field, blocks.size(home))
  blocks.set_field(record, resize_offset_field, blocks.offset(home))
  blocks.set_field(record, resize_storage_field, storage_size)
  @lists.resized = record
  @note_change(serial)
  true
}

// Shrinking an older block leaves the bytes that were cut off where they are, for a rollback. So
// they have to be saved before growing it again turns them to zeros.
fn Journal.save_cut_off_bytes(
  edit self,
  edit blocks: Blocks,
  home: Extent,
  size: Extent,
  storage_end: Int,
) -> Bool {
  if size < blocks.size(home) { return true }
  start = blocks.offset(home) + blocks.size(home)
  end = min(blocks.offset(home) + round_up(size), storage_end)
  blocks.region.bytes[start..end].all(byte => byte == 0)
    or @prepare_write(edit blocks, home, start, end - start)
}

// A postponed free is recorded in the block's own header, so freeing never needs memory.
pub inline fn Journal.free(edit self, edit blocks: Blocks, home: Extent) {
  @live_space -= blocks.footprint(home)
  blocks.hide(home)
  if blocks.serial(home) < @outermost_serial {
    blocks.set_field(home, ahead_field, @recent_frees.advance(home))
    @postpone_free(edit blocks, home)
  } else {
    @free_recent(edit blocks, home)
  }
}

// Frees a hidden block that was made inside the outermost savepoint, or any block if none is open.
fn Journal.free_recent(edit self, edit blocks: Blocks, home: Extent) {
  if @is_older(blocks, home) {
    @note_change(blocks.serial(home))
    @postpone_free(edit blocks, home)
  } else {
    @destroy(edit blocks, home)
  }
}

inline fn Journal.postpone_free(edit self, edit blocks: Blocks, home: Extent) {
  blocks.set_field(home, next_field, @lists.freed)
  @lists.freed = home
}

// Releases a hidden block that isn't older. If any savepoint is open, the block is on the list of
// new ones.
inline fn Journal.destroy(edit self, edit blocks: Blocks, home: Extent) {
  if @depth > 0 {
    earlier = blocks.field(home, earlier_field)
    if home == @newest_block {
      @newest_block = earlier
    } else {
      later = blocks.field(home, later_field)
      blocks.set_field(later, earlier_field, earlier)
      if earlier != nowhere { blocks.set_field(earlier, later_field, later) }
    }
  }

  blocks.destroy(home)
}
