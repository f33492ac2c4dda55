// Keeps what it takes to undo the work of each open savepoint, in the same region as the blocks.
//
// A span is "older" if its serial is below the innermost savepoint's. Everything rests on one rule:
// the space of an older span is never released, and every change to one is recorded. A newer span
// needs no such care, since a rollback just releases it.
//
// Each kind of change has a list, newest first, that all the savepoints share. A savepoint only
// remembers where each list stood when it was opened.

import ./blocks { Blocks, round_up, serial_field, storage_for }
import ./region { Extent, Span, nowhere, runs_between }

// Each entry of a list has this link, followed by the serial of the span that it's about.
const next_field = 4

// New blocks have a doubly linked list of their own, so that one can leave it when it's freed.
const earlier_field = 24
const later_field = 28

// A write's record has these fields, and then the bytes that were overwritten.
const write_offset_field = 16
const write_size_field = 20
const write_header = 24

// A resize's record has the block's home, and what its size, offset and storage's size were before.
const resize_home_field = 16
const resize_size_field = 20
const resize_offset_field = 24
const resize_storage_field = 28
const resize_record_size = 32

// This takes the place of the storage's size if the contents moved. No span is this small.
const moved = 0

type Change = write | resize | free

// The first entry of each list.
data Lists {
  written: Extent = nowhere,
  resized: Extent = nowhere,
  // The homes of older blocks whose frees are postponed.
  freed: Extent = nowhere,
}

data Frame {
  // This is 0 if no savepoint is open, and then nothing is older.
  serial: u64 = 0,
  lists_at_start: Lists = Lists {},
  live_space_at_start: Int = 0,
  // The record that holds the enclosing savepoint's frame. The outermost savepoint needs none, so
  // it can be opened even in a full region.
  outer: Extent = nowhere,
}

const frame_record_size = 32
const frame_written_field = 16
const frame_resized_field = 20
const frame_freed_field = 24
const frame_live_space_field = 28

pub type Journal {
  frame: Frame = Frame {},
  lists: Lists = Lists {},
  newest_block: Extent = nowhere,
  pub readonly depth: Int = 0,
  // The footprints of the blocks that haven't been freed, which is all that stays if everything is
  // committed.
  pub readonly live_space: Int = 0,
  // What live_space was when the outermost savepoint was opened.
  pub readonly committed_space: Int = 0,
  pub readonly record_space: Int = 0,
}

pub fn Journal.new() -> Journal { Journal {} }

inline fn Journal.is_older(self, blocks: Blocks, span: Int) -> Bool {
  blocks.serial(span) < @frame.serial
}

// Returns the new savepoint's serial, or none if there's no room.
pub fn Journal.open(edit self, edit blocks: Blocks) -> u64? {
  outer = if @depth == 0 { nowhere } else { try @save_frame(edit blocks) }
  if @depth == 0 { @committed_space = @live_space }
  @frame = Frame {
    serial: blocks.next_serial(),
    lists_at_start: @lists,
    live_space_at_start: @live_space,
    outer,
  }

  @depth += 1
  @frame.serial
}

// How many savepoints enclose the one with this serial, or none if it isn't open.
pub fn Journal.depth_outside(self, blocks: Blocks, serial: u64) -> Int? {
  var found = @frame.serial, outer = @frame.outer, depth = @depth
  while found > serial and outer != nowhere {
    found = blocks.serial(outer)
    outer = blocks.region.load(outer + next_field)
    depth -= 1
  }

  if depth > 0 and found == serial { depth - 1 } else { none }
}

inline fn Journal.new_record(
  edit self,
  edit blocks: Blocks,
  size: Int,
  next: Extent,
  serial: u64,
) -> Extent? {
  record = try blocks.region.reserve_high(size)
  blocks.region.store(record + next_field, next)
  blocks.region.bytes.store_le64(record + serial_field, serial)
  @record_space += size
  record
}

inline fn Journal.release_record(edit self, edit blocks: Blocks, record: Extent) {
  @record_space -= blocks.region.span_size(record)
  blocks.region.release(record)
}

fn Journal.save_frame(edit self, edit blocks: Blocks) -> Extent? {
  record = try @new_record(edit blocks, frame_record_size, @frame.outer, @frame.serial)
  blocks.region.store(record + frame_written_field, @frame.lists_at_start.written)
  blocks.region.store(record + frame_resized_field, @frame.lists_at_start.resized)
  blocks.region.store(record + frame_freed_field, @frame.lists_at_start.freed)
  blocks.region.store(record + frame_live_space_field, @frame.live_space_at_start)
  record
}

// Makes the enclosing savepoint the innermost one.
fn Journal.pop_frame(edit self, edit blocks: Blocks) {
  @depth -= 1
  record = @frame.outer
  if record == nowhere {
    @frame = Frame {}
    @newest_block = nowhere
    return
  }

  @frame = Frame {
    serial: blocks.serial(record),
    lists_at_start: Lists {
      written: blocks.region.load(record + frame_written_field),
      resized: blocks.region.load(record + frame_resized_field),
      freed: blocks.region.load(record + frame_freed_field),
    },
    live_space_at_start: blocks.region.load(record + frame_live_space_field),
    outer: blocks.region.load(record + next_field),
  }

  @release_record(edit blocks, record)
}

// Undoes the innermost savepoint's work, and closes it.
pub fn Journal.roll_back(edit self, edit blocks: Blocks) {
  // Writes go first, since one may be in space that undoing a resize releases.
  while @lists.written != @frame.lists_at_start.written { @undo_write(edit blocks) }
  while @lists.resized != @frame.lists_at_start.resized { @undo_resize(edit blocks) }
  while @lists.freed != @frame.lists_at_start.freed {
    blocks.show(@lists.freed)
    @lists.freed = blocks.region.load(@lists.freed + next_field)
  }

  while @newest_block != nowhere and not @is_older(blocks, @newest_block) {
    @destroy(edit blocks, @newest_block)
  }

  @live_space = @frame.live_space_at_start
  @pop_frame(edit blocks)
}

inline fn Journal.undo_write(edit self, edit blocks: Blocks) {
  record = @lists.written
  @lists.written = blocks.region.load(record + next_field)
  offset = blocks.region.load(record + write_offset_field)
  size = blocks.region.load(record + write_size_field)
  blocks.region.bytes.copy_items(record + write_header, offset, size)
  @release_record(edit blocks, record)
}

fn Journal.undo_resize(edit self, edit blocks: Blocks) {
  record = @lists.resized
  @lists.resized = blocks.region.load(record + next_field)
  home = blocks.region.load(record + resize_home_field)
  storage_size = blocks.region.load(record + resize_storage_field)
  if storage_size == moved {
    blocks.region.release(blocks.storage(home))
  } else {
    blocks.region.trim(blocks.storage(home), storage_size)
  }

  offset = blocks.region.load(record + resize_offset_field)
  blocks.set_contents(home, offset, blocks.region.load(record + resize_size_field))
  @release_record(edit blocks, record)
}

// Closes the savepoints beyond this depth, and hands their work to the enclosing one. A change to a
// span that isn't older than that one is settled now, since no rollback can bring back what it
// replaced.
pub fn Journal.commit(edit self, edit blocks: Blocks, depth: Int) {
  require 0 <= depth < @depth

  while @depth > depth + 1 { @pop_frame(edit blocks) }
  start = @frame.lists_at_start
  @pop_frame(edit blocks)
  @lists.written = @settle(edit blocks, :write, @lists.written, start.written)
  @lists.resized = @settle(edit blocks, :resize, @lists.resized, start.resized)

  // Frees go last, since settling a resize reads the block's header.
  @lists.freed = @settle(edit blocks, :free, @lists.freed, start.freed)
}

// Settles the entries from first up to end whose spans aren't older, and returns the new first one.
inline fn Journal.settle(
  edit self,
  edit blocks: Blocks,
  change: Change,
  first: Extent,
  end: Extent,
) -> Extent {
  var new_first = first, last_kept: Extent = nowhere, entry = first
  while entry != end {
    next = blocks.region.load(entry + next_field)
    if @is_older(blocks, entry) {
      last_kept = entry
    } else {
      if last_kept == nowhere {
        new_first = next
      } else {
        blocks.region.store(last_kept + next_field, next)
      }

      match change {
        :write => @release_record(edit blocks, entry)
        :resize => @settle_resize(edit blocks, entry)
        :free => @destroy(edit blocks, entry)
      }
    }

    entry = next
  }

  new_first
}

fn Journal.settle_resize(edit self, edit blocks: Blocks, record: Extent) {
  home = blocks.region.load(record + resize_home_field)
  if blocks.region.load(record + resize_storage_field) == moved {
    blocks.vacate(home, blocks.region.load(record + resize_offset_field))
  } else {
    blocks.trim(home)
  }

  @release_record(edit blocks, record)
}

pub inline fn Journal.allocate(edit self, edit blocks: Blocks, size: Extent) -> Extent? {
  home = try blocks.create(size)
  @live_space += storage_for(size)
  if @depth > 0 {
    blocks.region.store(home + earlier_field, @newest_block)
    if @newest_block != nowhere { blocks.region.store(@newest_block + later_field, home) }
    @newest_block = home
  }

  home
}

// Call this before changing some of a block's bytes. Returns false if there's no room to save them.
pub inline fn Journal.prepare_write(
  edit self,
  edit blocks: Blocks,
  home: Extent,
  offset: Extent,
  size: Extent,
) -> Bool {
  serial = blocks.serial(blocks.storage(home))
  if size == 0 or serial >= @frame.serial { return true }
  record_size = round_up(write_header + size)
  record = @new_record(edit blocks, record_size, @lists.written, serial) else return false
  blocks.region.store(record + write_offset_field, offset)
  blocks.region.store(record + write_size_field, size)
  blocks.region.bytes.copy_items(offset, record + write_header, size)
  @lists.written = record
  true
}

// Returns false, with nothing changed, if there's no room.
pub fn Journal.resize(edit self, edit blocks: Blocks, home: Extent, size: Extent) -> Bool {
  if size == blocks.size(home) { return true }
  old_footprint = blocks.footprint(home)
  is_resized = @resize_in_place(edit blocks, home, size)
    or size > blocks.size(home) and @move_and_grow(edit blocks, home, size)
  if not is_resized { return false }
  @live_space += blocks.footprint(home) - old_footprint
  true
}

fn Journal.resize_in_place(edit self, edit blocks: Blocks, home: Extent, size: Extent) -> Bool {
  storage = blocks.storage(home)
  storage_size = blocks.region.span_size(storage)
  hole_ahead = blocks.region.hole_ahead_of_next(storage)
  if not blocks.region.extend(storage, storage_for(size)) { return false }

  if not @is_older(blocks, storage) {
    blocks.set_size(home, size)
    blocks.trim(home)
    return true
  }

  // The records are made after the storage is extended, so that they can't get in its way. The
  // larger goes first, since the other could split the only run that fits it.
  written = @lists.written
  if @save_cut_off_bytes(edit blocks, home, size, storage + storage_size) {
    if @record_resize(edit blocks, home, storage_size) {
      blocks.set_size(home, size, clears_padding: storage_for(size) > storage_size)
      return true
    }

    if @lists.written != written {
      @release_record(edit blocks, @lists.written)
      @lists.written = written
    }
  }

  // The space goes back in the opposite order, which leaves every bin as it was.
  if storage_for(size) > storage_size {
    blocks.region.trim(storage, storage_size)
    if hole_ahead is some(ahead) { blocks.region.put_back_behind(ahead) }
  }

  false
}

// The annex is a new span, so later changes to the block in this savepoint need no records.
fn Journal.move_and_grow(edit self, edit blocks: Blocks, home: Extent, size: Extent) -> Bool {
  annex = blocks.reserve_annex(size) else return false
  is_older = @is_older(blocks, blocks.storage(home))
  if is_older and not @record_resize(edit blocks, home, moved) {
    blocks.region.release(annex)
    return false
  }

  old_offset = blocks.offset(home)
  blocks.move_to(home, annex)
  blocks.set_size(home, size)
  if not is_older { blocks.vacate(home, old_offset) }
  true
}

fn Journal.record_resize(
  edit self,
  edit blocks: Blocks,
  home: Extent,
  storage_size: Extent,
) -> Bool {
  serial = blocks.serial(blocks.storage(home))
  record = @new_record(edit blocks, resize_record_size, @lists.resized, serial) else return false
  blocks.region.store(record + resize_home_field, home)
  blocks.region.store(record + resize_size_field, blocks.size(home))
  blocks.region.store(record + resize_offset_field, blocks.offset(home))
  blocks.region.store(record + resize_storage_field, storage_size)
  @lists.resized = record
  true
}

// Shrinking an older block leaves the bytes that were cut off where they are, for a rollback. So
// they have to be saved before growing it again turns them to zeros.
fn Journal.save_cut_off_bytes(
  edit self,
  edit blocks: Blocks,
  home: Extent,
  size: Extent,
  storage_end: Int,
) -> Bool {
  if size < blocks.size(home) { return true }
  start = blocks.offset(home) + blocks.size(home)
  covered = blocks.region.bytes[start..min(blocks.offset(home) + size, storage_end)]
  last = covered.find_last_where(byte => byte != 0) else return true

  // Zeros at the end of the storage's last 16 bytes may be padding, so they're left out.
  count = max(last + 1, min(covered.size, storage_end - 16 - start))
  @prepare_write(edit blocks, home, start, count)
}

// A postponed free is recorded in the block's own header, so freeing never needs memory.
pub inline fn Journal.free(edit self, edit blocks: Blocks, home: Extent) {
  @live_space -= blocks.footprint(home)
  if @is_older(blocks, home) {
    blocks.hide(home)
    blocks.region.store(home + next_field, @lists.freed)
    @lists.freed = home
  } else {
    @destroy(edit blocks, home)
  }
}

// Releases a block that isn't older. If any savepoint is open, the block is on the list of new
// ones.
inline fn Journal.destroy(edit self, edit blocks: Blocks, home: Extent) {
  if @depth > 0 {
    earlier = blocks.region.load(home + earlier_field)
    if home == @newest_block {
      @newest_block = earlier
    } else {
      later = blocks.region.load(home + later_field)
      blocks.region.store(later + earlier_field, earlier)
      if earlier != nowhere { blocks.region.store(earlier + later_field, later) }
    }
  }

  blocks.destroy(home)
}

// Returns false, with nothing changed, if what's in use doesn't fit.
pub fn Journal.resize_region(edit self, edit blocks: Blocks, size: Extent) -> Bool {
  // Each link to a record is in a field of another.
  var links = List<(Int, Int)>()
  for list, first in [@lists.written, @lists.resized, @frame.outer] {
    var record: Extent = first
    while record != nowhere {
      links.push((record, next_field))
      if list == 2 {
        links.extend([(record, frame_written_field), (record, frame_resized_field)])
      }

      record = blocks.region.load(record + next_field)
    }
  }

  records = Set.of(links.map(link => link.0))
  moves = place_records(blocks.region.spans(), records, size) else return false
  for (record, field) in links {
    blocks.region.store(record + field, follow(moves, blocks.region.load(record + field)))
  }

  @frame.outer = follow(moves, @frame.outer)
  @frame.lists_at_start.written = follow(moves, @frame.lists_at_start.written)
  @frame.lists_at_start.resized = follow(moves, @frame.lists_at_start.resized)
  @lists.written = follow(moves, @lists.written)
  @lists.resized = follow(moves, @lists.resized)
  blocks.resize_region(size, moves)
  true
}

fn follow(moves: Map<Int, Int>, record: Extent) -> Extent { moves.get(record) else record }

// The records that are above the blocks stay in order, at the new end. If there's no room for that,
// each record takes the top of the shortest run below the highest block that holds it, largest
// first, and those that are left go to the new end.
fn place_records(spans: [Span], records: Set<Int>, size: Extent) -> Map<Int, Int>? {
  var runs = runs_between(spans.filter(span => not records.has(span.at)), size)
  top = runs.remove(runs.size - 1)
  var moves = Map<Int, Int>(), above = spans.filter(span => span.at >= top.at)
  if above.sum(span => span.size) > top.size {
    above.clear()
    for record in spans.filter(span => records.has(span.at)).sorted_by(span => -span.size) {
      runs.sort_by(run => (run.size, run.at))
      if edit runs.first_where(run => run.size >= record.size) is some(best) {
        best.size -= record.size
        moves[record.at] = best.at + best.size
      } else {
        above.push(record)
      }
    }
  }

  if above.sum(span => span.size) > top.size { return none }
  for i, span in above { moves[span.at] = size - above[i..].sum(later => later.size) }
  moves
}
