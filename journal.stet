// Keeps what it takes to undo the work of each open savepoint, in the same region as the blocks.
//
// A span is "older" if its serial is below the innermost savepoint's. Everything rests on one rule:
// the space of an older span is never released, and every change to one is recorded. A newer span
// needs no such care, since a rollback just releases it.
//
// Each kind of change has a list, newest first, that all the savepoints share. A savepoint only
// remembers where each list stood when it was opened.
//
// This file has the journal's state, the layout of its records and the stack of open savepoints.
// Its parts make the changes, and undo or settle them.

part changes, resizing, closing, committed, relocation
part proofs/ledger, proofs/snapshots, proofs/changes, proofs/closing, proofs/space, proofs/journal
part proofs/committed, proofs/reopening, proofs/relocation

import ./blocks {
  Blocks, Place, after_writing_contents, appending_keeps_contents, are_moved, comes_from,
  has_only_headed_spans, has_content, has_contents, has_only_blocks, has_place, has_places,
  is_stored_at, put_bytes, round_up, saved_field, size_before, sizes_add_up, storage_for,
}
import ./moves { Moves, destination, goes_to, plan_moves }
import ./proofs/tables { Sizes, Table, table_of }
import ./proofs/views as viewing {
  Head, View, block_at, footprint_at, space_below, space_of, is_resize, keeps_block, no_view,
  same_blocks_except, rounded, same_views_except, space_for,
}
import ./region as regions { Extent, Span, granule }
import ./trail { Trail }

// Ends a list. It isn't a multiple of the granule, so no span can be there.
const nowhere = 0xffff_ffff

// Each entry of a list has this link, followed by the serial of the span that it's about.
const next_field = 4

// New blocks have a doubly linked list of their own, so that one can leave it when it's freed.
const earlier_field = 24
const later_field = 28

// A block from before the outermost savepoint isn't on that list. So once it's freed, this field
// can point to a block that's well ahead on the list of frees, for a commit or a rollback to
// prefetch.
const ahead_field = later_field

// A write's record has these fields, and then the bytes that were overwritten.
const write_offset_field = 16
const write_size_field = 20

// A resize's record has the block's home, and what its size, offset and storage's size were before.
const resize_home_field = 16
const resize_size_field = 20
const resize_offset_field = 24
const resize_storage_field = 28
const resize_record_size = 32

// This takes the place of the storage's size if the contents moved. No span is this small.
const moved = 0

type Change = write | resize | free

// The first entry of each list.
data Lists {
  written: Extent = nowhere,
  resized: Extent = nowhere,
  // The homes of older blocks whose frees are postponed.
  freed: Extent = nowhere,
}

inline fn Lists.first(self, change: Change) -> Extent {
  match change {
    :write => @written
    :resize => @resized
    :free => @freed
  }
}

inline fn Lists.set_first(edit self, change: Change, entry: Extent) {
  match change {
    :write => @written = entry
    :resize => @resized = entry
    :free => @freed = entry
  }
}

data Frame {
  // This is 0 if no savepoint is open, and then nothing is older.
  serial: u64 = 0,
  lists_at_start: Lists = Lists {},
  live_space_at_start: Int = 0,
  // The record that holds the enclosing savepoint's frame. The outermost savepoint needs none, so
  // it can be opened even in a full region.
  outer: Extent = nowhere,
}

const frame_record_size = 32
const frame_written_field = 16
const frame_resized_field = 20
const frame_freed_field = 24
const frame_live_space_field = 28

pub type Journal {
  frame: Frame = Frame {},
  lists: Lists = Lists {},
  newest_block: Extent = nowhere,
  // This is 0 if no savepoint is open.
  outermost_serial: u64 = 0,
  // No entry of any list has a serial that's above both this and outermost_serial. So an inner
  // commit can often tell that it has nothing to settle, without visiting its entries.
  newest_changed: u64 = 0,
  recent_frees: Trail = Trail.new(),
  pub readonly depth: Int = 0,
  // The footprints of the blocks that haven't been freed, which is all that stays if everything is
  // committed.
  pub readonly live_space: Int = 0,
  // What live_space was when the outermost savepoint was opened.
  pub readonly committed_space: Int = 0,
  pub readonly record_space: Int = 0,
  ledger: ProofOnly<Ledger> = proof_only(new_ledger()),
}

pub fn Journal.new() -> Journal {
  claim result.is_new()

  Journal {}
}

// Makes the journal for blocks that have been reopened, which are all that their region holds.
pub fn Journal.reopen(blocks: Blocks) -> Journal {
  proved require blocks.is_valid(), has_only_blocks(blocks.views(), blocks.last_serial)
  claim result.is_valid_with(blocks) and result.depth == 0

  journal = Journal {
    live_space: blocks.region.size - blocks.region.free_space,
    ledger: proof_only(reopened_ledger(blocks.views())),
  }

  proof {
    reopening_is_sound(journal.state(blocks))
    no_space_is_lost(journal, blocks)
  }

  journal
}

inline fn Journal.is_older(self, blocks: Blocks, span: Int) -> Bool {
  blocks.serial(span) < @frame.serial
}

inline fn Journal.note_change(edit self, serial: u64) {
  @newest_changed = max(@newest_changed, serial)
}

// Which of a list's entries are wanted, by what they're about. A rollback of every open savepoint
// has to undo those that are about a committed span.
type Subject = any_span | committed_span

// A list's entries, newest first.
inline fn Journal.entries(self, blocks: Blocks, change: Change, subject: Subject) -> List<Extent> {
  spec state = @state(blocks)
  spec role = role_of(change)
  proved require @is_valid(blocks)
  claim state.are_entries(role, subject, result, 0)

  var entries = List<Extent>(), entry = @lists.first(change)
  spec var since = state.ledger.clock
  while entry != nowhere {
    invariant state.ledger.is_newest(role, entry, since)
      and state.are_entries(role, subject, entries, since)

    proof look_at_entry(state, entry)
    if subject is :any_span or blocks.serial(entry) < @outermost_serial { entries.push(entry) }
    spec since = state.time(entry)
    entry = blocks.field(entry, next_field)
  }

  entries
}

// Returns the new savepoint's serial, or none if there's no room.
pub fn Journal.open(edit self, edit blocks: Blocks) -> u64? {
  spec before = (old self).state(old blocks)
  proved require @is_valid(blocks)
  claim if result is none {
    identical(self, old self)
      and identical(blocks, old blocks)
      and @depth > 0
      and blocks.has_no_room_for(frame_record_size)
  }

  claim if result is some(serial) {
    @is_valid(blocks)
      and same_blocks_except(blocks.views(), before.views, nowhere)
      and blocks.last_serial > before.last_serial
      and @depth == before.depth + 1
      and @shares_savepoints(old self, before.depth)
      and @serial_at(@depth) == serial == blocks.last_serial
      and identical(@snapshot(@depth), before.views)
  }

  claim if result is not none {
    @live_space_at(@depth) == @live_space
      and @committed_space == if @depth == 1 { @live_space } else { old @committed_space }
  }

  proof look_at_levels(before)
  outer = if @depth == 0 { nowhere } else { try @save_frame(edit blocks) }
  if @depth == 0 { @committed_space = @live_space }
  @frame = Frame {
    serial: blocks.next_serial(),
    lists_at_start: @lists,
    live_space_at_start: @live_space,
    outer,
  }

  if @depth == 0 { @outermost_serial = @frame.serial }
  @depth += 1
  @ledger = proof_only(@ledger.open(@depth, @frame, before.views))
  proof opening_is_sound(before, @state(blocks))
  @frame.serial
}

// How many savepoints enclose the one with this serial, or none if it isn't open.
pub fn Journal.depth_outside(self, blocks: Blocks, serial: u64) -> Int? {
  proved require @is_valid(blocks)
  claim if result is some(outside) { 0 <= outside < @depth and @serial_at(outside + 1) == serial }
  claim if result is none {
    every level in 1..=@depth { @serial_at(level) != serial }
  }

  var found = @frame.serial, outer = @frame.outer, depth = @depth
  while found > serial and outer != nowhere {
    invariant 0 <= depth <= @depth
      and found == @serial_at(depth)
      and outer == @ledger.levels.get(depth).frame.outer
    invariant every level in depth + 1..=@depth { @serial_at(level) > serial }

    proof look_at_level(@state(blocks), depth)
    found = blocks.serial(outer)
    outer = blocks.field(outer, next_field)
    depth -= 1
  }

  proof look_at_level(@state(blocks), depth)
  if depth > 0 and found == serial { depth - 1 } else { none }
}

inline fn Journal.new_record(
  edit self,
  edit blocks: Blocks,
  size: Int,
  next: Extent,
  serial: u64,
) -> Extent? {
  proved require blocks.is_valid(), size >= 32, size % 16 == 0
  claim if result is some(record) {
    blocks.has_gained(old blocks, record, size)
      and blocks.head(record).word_4 == next
      and blocks.head(record).serial == serial
  }

  claim if result is none {
    identical(self, old self) and identical(blocks, old blocks) and blocks.has_no_room_for(size)
  }

  record: Extent = try blocks.reserve_high(size)
  blocks.set_field(record, next_field, next)
  blocks.set_serial(record, serial)
  @record_space += size
  record
}

inline fn Journal.release_record(edit self, edit blocks: Blocks, record: Extent) {
  proved require blocks.has_span(record)
  claim blocks.only_changed(old blocks, record, record, record)
    and blocks.has_lost(old blocks, record)

  @record_space -= blocks.span_size(record)
  blocks.release(record)
}

fn Journal.save_frame(edit self, edit blocks: Blocks) -> Extent? {
  proved require blocks.is_valid()
  claim if result is some(record) {
    blocks.has_gained(old blocks, record, frame_record_size)
      and @state(blocks).holds_frame(record, @frame)
  }

  claim if result is none {
    identical(self, old self)
      and identical(blocks, old blocks)
      and blocks.has_no_room_for(frame_record_size)
  }

  record = try @new_record(edit blocks, frame_record_size, @frame.outer, @frame.serial)
  blocks.set_field(record, frame_written_field, @frame.lists_at_start.written)
  blocks.set_field(record, frame_resized_field, @frame.lists_at_start.resized)
  blocks.set_field(record, frame_freed_field, @frame.lists_at_start.freed)
  blocks.set_field(record, frame_live_space_field, @frame.live_space_at_start)
  record
}

// Makes the enclosing savepoint the innermost one.
fn Journal.pop_frame(edit self, edit blocks: Blocks) {
  spec before = (old self).state(old blocks)
  proved require @is_sound(blocks), @depth > 0
  claim @has_closed(blocks, before, before.depth - 1)
    and @state(blocks).is_settling(before.opened(before.depth), before.frame.lists_at_start)

  proof look_at_levels(before)
  @depth -= 1
  record = @frame.outer
  if record == nowhere {
    @frame = Frame {}
    @outermost_serial = 0
    @newest_block = nowhere
    proof popping_is_sound(before, @state(blocks))
    return
  }

  @frame = Frame {
    serial: blocks.serial(record),
    lists_at_start: Lists {
      written: blocks.field(record, frame_written_field),
      resized: blocks.field(record, frame_resized_field),
      freed: blocks.field(record, frame_freed_field),
    },
    live_space_at_start: blocks.field(record, frame_live_space_field),
    outer: blocks.field(record, next_field),
  }

  @release_record(edit blocks, record)
  @ledger = proof_only(@ledger.remove(record))
  proof popping_is_sound(before, @state(blocks))
}
