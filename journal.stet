// Keeps what it takes to undo the work of each open savepoint, in the same region as the blocks.
//
// A span is "older" if its serial is below the innermost savepoint's. Everything rests on one rule:
// the space of an older span is never released, and every change to one is recorded. A newer span
// needs no such care, since a rollback just releases it.
//
// Each kind of change has a list, newest first, that all the savepoints share. A savepoint only
// remembers where each list stood when it was opened.

part committed, relocation
part proofs/ledger, proofs/snapshots, proofs/changes, proofs/closing, proofs/space, proofs/journal
part proofs/committed, proofs/reopening, proofs/relocation

import ./blocks {
  Blocks, Place, after_writing_contents, appending_keeps_contents, are_moved, comes_from,
  has_only_headed_spans, free_run_is_kept, has_content, has_contents, has_only_blocks, has_place,
  has_places, is_stored_at, put_bytes, round_up, saved_field, size_before, sizes_add_up,
  storage_for,
}
import ./moves { Moves, destination, goes_to, plan_moves }
import ./proofs/tables { Sizes, Table, table_of }
import ./proofs/views as viewing {
  Head, View, block_at, footprint_at, space_below, space_of, is_resize, keeps_block, no_view,
  same_blocks_except, rounded, same_views_except, space_for,
}
import ./region as regions { Extent, byte_at, granule }
import ./trail { Trail }

// Ends a list. It isn't a multiple of the granule, so no span can be there.
const nowhere = 0xffff_ffff

// Each entry of a list has this link, followed by the serial of the span that it's about.
const next_field = 4

// New blocks have a doubly linked list of their own, so that one can leave it when it's freed.
const earlier_field = 24
const later_field = 28

// A block from before the outermost savepoint isn't on that list. So once it's freed, this field
// can point to a block that's well ahead on the list of frees, for a commit or a rollback to
// prefetch.
const ahead_field = later_field

// How many frees ahead a commit reads headers, to prefetch what they lead to. It's less than a
// trail's length, so that those headers have had time to arrive.
const scout_lead = 12

// A write's record has these fields, and then the bytes that were overwritten.
const write_offset_field = 16
const write_size_field = 20

// A resize's record has the block's home, and what its size, offset and storage's size were before.
const resize_home_field = 16
const resize_size_field = 20
const resize_offset_field = 24
const resize_storage_field = 28
const resize_record_size = 32

// This takes the place of the storage's size if the contents moved. No span is this small.
const moved = 0

type Change = write | resize | free

// The first entry of each list.
data Lists {
  written: Extent = nowhere,
  resized: Extent = nowhere,
  // The homes of older blocks whose frees are postponed.
  freed: Extent = nowhere,
}

inline fn Lists.first(self, change: Change) -> Extent {
  match change {
    :write => @written
    :resize => @resized
    :free => @freed
  }
}

inline fn Lists.set_first(edit self, change: Change, entry: Extent) {
  match change {
    :write => @written = entry
    :resize => @resized = entry
    :free => @freed = entry
  }
}

data Frame {
  // This is 0 if no savepoint is open, and then nothing is older.
  serial: u64 = 0,
  lists_at_start: Lists = Lists {},
  live_space_at_start: Int = 0,
  // The record that holds the enclosing savepoint's frame. The outermost savepoint needs none, so
  // it can be opened even in a full region.
  outer: Extent = nowhere,
}

const frame_record_size = 32
const frame_written_field = 16
const frame_resized_field = 20
const frame_freed_field = 24
const frame_live_space_field = 28

pub type Journal {
  frame: Frame = Frame {},
  lists: Lists = Lists {},
  newest_block: Extent = nowhere,
  // This is 0 if no savepoint is open.
  outermost_serial: u64 = 0,
  // No entry of any list has a serial that's above both this and outermost_serial. So an inner
  // commit can often tell that it has nothing to settle, without visiting its entries.
  newest_changed: u64 = 0,
  recent_frees: Trail = Trail.new(),
  pub readonly depth: Int = 0,
  // The footprints of the blocks that haven't been freed, which is all that stays if everything is
  // committed.
  pub readonly live_space: Int = 0,
  // What live_space was when the outermost savepoint was opened.
  pub readonly committed_space: Int = 0,
  pub readonly record_space: Int = 0,
  ledger: ProofOnly<Ledger> = proof_only(new_ledger()),
}

pub fn Journal.new() -> Journal {
  claim result.is_new()

  Journal {}
}

// Makes the journal for blocks that have been reopened, which are all that their region holds.
pub fn Journal.reopen(blocks: Blocks) -> Journal {
  proved require blocks.is_valid(), has_only_blocks(blocks.views(), blocks.last_serial)
  claim result.is_valid_with(blocks) and result.depth == 0

  journal = Journal {
    live_space: blocks.region.size - blocks.region.free_space,
    ledger: proof_only(reopened_ledger(blocks.views())),
  }

  proof {
    reopening_is_sound(journal.state(blocks))
    no_space_is_lost(journal, blocks)
  }

  journal
}

inline fn Journal.is_older(self, blocks: Blocks, span: Int) -> Bool {
  blocks.serial(span) < @frame.serial
}

inline fn Journal.note_change(edit self, serial: u64) {
  @newest_changed = max(@newest_changed, serial)
}

// Returns the new savepoint's serial, or none if there's no room.
pub fn Journal.open(edit self, edit blocks: Blocks) -> u64? {
  spec before = (old self).state(old blocks)
  proved require @is_valid(blocks)
  claim if result is none {
    identical(self, old self)
      and identical(blocks, old blocks)
      and @depth > 0
      and blocks.has_no_room_for(frame_record_size)
  }

  claim if result is some(serial) {
    @is_valid(blocks)
      and same_blocks_except(blocks.views(), before.views, nowhere)
      and blocks.last_serial > before.last_serial
      and @depth == before.depth + 1
      and @shares_savepoints(old self, before.depth)
      and @serial_at(@depth) == serial == blocks.last_serial
      and identical(@snapshot(@depth), before.views)
  }

  claim if result is not none {
    @live_space_at(@depth) == @live_space
      and @committed_space == if @depth == 1 { @live_space } else { old @committed_space }
  }

  proof look_at_levels(before)
  outer = if @depth == 0 { nowhere } else { try @save_frame(edit blocks) }
  if @depth == 0 { @committed_space = @live_space }
  @frame = Frame {
    serial: blocks.next_serial(),
    lists_at_start: @lists,
    live_space_at_start: @live_space,
    outer,
  }

  if @depth == 0 { @outermost_serial = @frame.serial }
  @depth += 1
  @ledger = proof_only(@ledger.open(@depth, @frame, before.views))
  proof opening_is_sound(before, @state(blocks))
  @frame.serial
}

// How many savepoints enclose the one with this serial, or none if it isn't open.
pub fn Journal.depth_outside(self, blocks: Blocks, serial: u64) -> Int? {
  proved require @is_valid(blocks)
  claim if result is some(outside) { 0 <= outside < @depth and @serial_at(outside + 1) == serial }
  claim if result is none {
    every level in 1..=@depth { @serial_at(level) != serial }
  }

  var found = @frame.serial, outer = @frame.outer, depth = @depth
  while found > serial and outer != nowhere {
    invariant 0 <= depth <= @depth
      and found == @serial_at(depth)
      and outer == @ledger.levels.get(depth).frame.outer
    invariant every level in depth + 1..=@depth { @serial_at(level) > serial }

    proof look_at_level(@state(blocks), depth)
    found = blocks.serial(outer)
    outer = blocks.field(outer, next_field)
    depth -= 1
  }

  proof look_at_level(@state(blocks), depth)
  if depth > 0 and found == serial { depth - 1 } else { none }
}

inline fn Journal.new_record(
  edit self,
  edit blocks: Blocks,
  size: Int,
  next: Extent,
  serial: u64,
) -> Extent? {
  proved require blocks.is_valid(), size >= 32, size % 16 == 0
  claim if result is some(record) {
    blocks.has_gained(old blocks, record, size)
      and blocks.head(record).word_4 == next
      and blocks.head(record).serial == serial
  }

  claim if result is none {
    identical(self, old self) and identical(blocks, old blocks) and blocks.has_no_room_for(size)
  }

  record: Extent = try blocks.reserve_high(size)
  blocks.set_field(record, next_field, next)
  blocks.set_serial(record, serial)
  @record_space += size
  record
}

inline fn Journal.release_record(edit self, edit blocks: Blocks, record: Extent) {
  proved require blocks.has_span(record)
  claim blocks.only_changed(old blocks, record, record, record)
    and blocks.has_lost(old blocks, record)

  @record_space -= blocks.span_size(record)
  blocks.release(record)
}

fn Journal.save_frame(edit self, edit blocks: Blocks) -> Extent? {
  proved require blocks.is_valid()
  claim if result is some(record) {
    blocks.has_gained(old blocks, record, frame_record_size)
      and @state(blocks).holds_frame(record, @frame)
  }

  claim if result is none {
    identical(self, old self)
      and identical(blocks, old blocks)
      and blocks.has_no_room_for(frame_record_size)
  }

  record = try @new_record(edit blocks, frame_record_size, @frame.outer, @frame.serial)
  blocks.set_field(record, frame_written_field, @frame.lists_at_start.written)
  blocks.set_field(record, frame_resized_field, @frame.lists_at_start.resized)
  blocks.set_field(record, frame_freed_field, @frame.lists_at_start.freed)
  blocks.set_field(record, frame_live_space_field, @frame.live_space_at_start)
  record
}

// Makes the enclosing savepoint the innermost one.
fn Journal.pop_frame(edit self, edit blocks: Blocks) {
  spec before = (old self).state(old blocks)
  proved require @is_sound(blocks), @depth > 0
  claim @has_closed(blocks, before, before.depth - 1)
    and @state(blocks).is_settling(before.opened(before.depth), before.frame.lists_at_start)

  proof look_at_levels(before)
  @depth -= 1
  record = @frame.outer
  if record == nowhere {
    @frame = Frame {}
    @outermost_serial = 0
    @newest_block = nowhere
    proof popping_is_sound(before, @state(blocks))
    return
  }

  @frame = Frame {
    serial: blocks.serial(record),
    lists_at_start: Lists {
      written: blocks.field(record, frame_written_field),
      resized: blocks.field(record, frame_resized_field),
      freed: blocks.field(record, frame_freed_field),
    },
    live_space_at_start: blocks.field(record, frame_live_space_field),
    outer: blocks.field(record, next_field),
  }

  @release_record(edit blocks, record)
  @ledger = proof_only(@ledger.remove(record))
  proof popping_is_sound(before, @state(blocks))
}

// Undoes the work of the savepoints beyond this depth, and closes them.
pub inline fn Journal.roll_back_to(edit self, edit blocks: Blocks, depth: Int) {
  proved require @is_valid(blocks), 0 <= depth < @depth
  claim @is_valid(blocks) and @depth == depth and @shares_savepoints(old self, depth)
  claim same_blocks_except(blocks.views(), (old self).snapshot(depth + 1), nowhere)
  claim @live_space == (old self).live_space_at(depth + 1)

  while @depth > depth {
    invariant @is_valid(blocks)
      and depth <= @depth <= old @depth
      and @shares_savepoints(old self, @depth)
    invariant @depth == old @depth
      or same_blocks_except(blocks.views(), (old self).snapshot(@depth + 1), nowhere)
    invariant @depth == old @depth or @live_space == (old self).live_space_at(@depth + 1)

    @roll_back(edit blocks)
  }
}

// Undoes the innermost savepoint's work, and closes it.
fn Journal.roll_back(edit self, edit blocks: Blocks) {
  proved require @is_valid(blocks), @depth > 0
  claim @is_valid(blocks) and @depth == old @depth - 1 and @shares_savepoints(old self, @depth)
  claim same_blocks_except(blocks.views(), (old self).snapshot(old @depth), nowhere)
  claim @live_space == (old self).live_space_at(old @depth)

  // Writes go first, since one may be in space that undoing a resize releases.
  while @lists.written != @frame.lists_at_start.written {
    invariant @is_undoing(blocks, old self, 0)

    @undo_write(edit blocks)
  }

  while @lists.resized != @frame.lists_at_start.resized {
    invariant @is_undoing(blocks, old self, 1)

    @undo_resize(edit blocks)
  }

  while @lists.freed != @frame.lists_at_start.freed {
    invariant @is_undoing(blocks, old self, 2)

    @undo_free(edit blocks)
  }

  while @newest_block != nowhere and not @is_older(blocks, @newest_block) {
    invariant @is_undoing(blocks, old self, 3)

    proof look_at_levels(@state(blocks))
    @undo_allocation(edit blocks)
  }

  proof {
    look_at_levels(@state(blocks))
    look_at(@state(blocks), @newest_block)
    rollback_matches_snapshot(@state(blocks))
  }

  @live_space = @frame.live_space_at_start
  @pop_frame(edit blocks)
  proof nothing_is_left_to_settle(@state(blocks), (old self).ledger.levels.get(old @depth).time)
}

inline fn Journal.undo_allocation(edit self, edit blocks: Blocks) {
  spec before = (old self).state(old blocks)
  proved require @is_undoing(blocks, self, 3),
    @newest_block != nowhere,
    blocks.head(@newest_block).serial >= @frame.serial
  claim @is_undoing(blocks, old self, 3)

  home = @newest_block
  proof {
    look_at_levels(before)
    look_at(before, home)
  }

  @hide(edit blocks, home)
  @destroy(edit blocks, home)
}

inline fn Journal.undo_write(edit self, edit blocks: Blocks) {
  spec before = (old self).state(old blocks)
  proved require @is_undoing(blocks, self, 0), before.can_undo(:write)
  claim @is_undoing(blocks, old self, 0)

  record = @lists.written
  proof {
    first_entry_is_since_opening(before, :write)
    look_at(before, record)
  }

  @lists.written = blocks.field(record, next_field)
  offset = blocks.field(record, write_offset_field)
  size = blocks.field(record, write_size_field)
  blocks.restore(proof_only(before.owner(record)), offset, record, size)
  @release_record(edit blocks, record)
  @ledger = proof_only(@ledger.remove(record))
  proof undoing_write_is_sound(before, @state(blocks))
}

inline fn Journal.undo_free(edit self, edit blocks: Blocks) {
  spec before = (old self).state(old blocks)
  proved require @is_undoing(blocks, self, 2), before.can_undo(:freed)
  claim @is_undoing(blocks, old self, 2)

  home = @lists.freed
  proof first_entry_is_since_opening(before, :freed)

  @lists.freed = blocks.field(home, next_field)
  blocks.show(home)
  @ledger = proof_only(@ledger.revive(home))
  proof undoing_free_is_sound(before, @state(blocks))
  if blocks.serial(home) < @outermost_serial {
    ahead = blocks.field(home, ahead_field)
    @recent_frees.retreat(ahead)
    blocks.prefetch_header(ahead)
  }
}

fn Journal.undo_resize(edit self, edit blocks: Blocks) {
  spec before = (old self).state(old blocks)
  proved require @is_undoing(blocks, self, 1), before.can_undo(:resize)
  claim @is_undoing(blocks, old self, 1)

  record = @lists.resized
  proof {
    look_at_last_resize(before)
    look_at(before, record)
    look_at(before, before.home(record))
  }

  @lists.resized = blocks.field(record, next_field)
  home = blocks.field(record, resize_home_field)
  storage_size = blocks.field(record, resize_storage_field)
  if storage_size == moved {
    blocks.release(blocks.storage(home))
    @ledger = proof_only(@ledger.remove(before.storage(home)))
  } else {
    blocks.trim_span(blocks.storage(home), storage_size)
  }

  offset = blocks.field(record, resize_offset_field)
  blocks.set_contents(home, offset, blocks.field(record, resize_size_field))
  @release_record(edit blocks, record)
  @ledger = proof_only(@ledger.remove(record))
  proof undoing_resize_is_sound(before, @state(blocks))
}

// Closes the savepoints beyond this depth, and hands their work to the enclosing one. A change to a
// span that isn't older than that one is settled now, since no rollback can bring back what it
// replaced.
pub fn Journal.commit(edit self, edit blocks: Blocks, depth: Int) {
  spec before = (old self).state(old blocks)
  require 0 <= depth < @depth
  proved require @is_valid(blocks)
  claim @is_valid(blocks) and @depth == depth and @shares_savepoints(old self, depth)
  claim same_blocks_except(blocks.views(), (old blocks).views(), nowhere)

  while @depth > depth + 1 {
    // Closing an inner savepoint changes no block, and leaves its entries to be settled below.
    invariant @depth > depth and @has_closed(blocks, before, @depth)

    @pop_frame(edit blocks)
  }

  start = @frame.lists_at_start
  @pop_frame(edit blocks)
  if depth == 0 or @newest_changed > @frame.serial {
    @settle_since(edit blocks, start)
  } else {
    proof newest_changed_tells(@state(blocks))
  }
}

fn Journal.settle_since(edit self, edit blocks: Blocks, start: Lists) {
  spec before = (old self).state(old blocks)
  spec since = before.opened(before.depth + 1)
  proved require @is_sound(blocks), before.is_settling(since, start)
  claim @has_closed(blocks, before, @depth) and @state(blocks).is_settled()

  @settle(edit blocks, :write, start)
  @settle(edit blocks, :resize, start)

  // Frees go last, since settling a resize reads the block's header.
  @settle(edit blocks, :free, start)
  spec settled = @state(blocks)
  @newest_changed = @frame.serial
  proof lowering_newest_changed_is_sound(settled, @state(blocks))
}

// Settles the entries that a list has gained since the start, if their spans aren't older.
inline fn Journal.settle(edit self, edit blocks: Blocks, change: Change, start: Lists) {
  spec before = (old self).state(old blocks)
  spec since = before.opened(before.depth + 1)
  spec role = role_of(change)
  proved require @is_sound(blocks),
    before.is_settling(since, start),
    before.has_settled(turn_of(role))
  claim @has_closed(blocks, before, before.depth)
    and @state(blocks).is_settling(since, start)
    and @state(blocks).has_settled(turn_of(role) + 1)

  end = start.first(change)
  var last_kept: Extent = nowhere, entry = @lists.first(change), scout = entry
  if change is :free {
    for _ in 0..scout_lead {
      if scout != end { scout = blocks.field(scout, next_field) }
    }
  }

  while entry != end {
    invariant @has_closed(blocks, before, before.depth)
      and @state(blocks).is_walking(role, since, start, last_kept, entry)

    if change is :free and scout != end {
      blocks.prefetch_header(blocks.field(scout, ahead_field))
      blocks.prefetch_to_destroy(scout)
      scout = blocks.field(scout, next_field)
    }

    spec state = @state(blocks)
    proof {
      walk_goes_on(state, role, since, start, last_kept, entry)
      look_at(state, entry)
    }

    next = blocks.field(entry, next_field)
    if @is_older(blocks, entry) {
      last_kept = entry
    } else {
      @settle_entry(edit blocks, change, last_kept, entry, next)
      proof walk_drops_entry(state, @state(blocks), role, since, start, last_kept, entry)
    }

    entry = next
  }

  proof walk_ends(@state(blocks), role, since, start, last_kept)
}

inline fn Journal.settle_entry(
  edit self,
  edit blocks: Blocks,
  change: Change,
  last_kept: Extent,
  entry: Extent,
  next: Extent,
) {
  spec before = (old self).state(old blocks)
  spec role = role_of(change)
  proved require @is_sound(blocks),
    before.has_settled(turn_of(role)),
    before.leads_to(role, last_kept, entry)
  proved require not before.is_older(entry), next == before.head(entry).word_4
  claim @has_closed(blocks, before, before.depth) and @ledger.has_dropped(before.ledger, entry)

  proof look_at(before, entry)

  if last_kept == nowhere {
    @lists.set_first(change, next)
  } else {
    blocks.set_field(last_kept, next_field, next)
  }

  @ledger = proof_only(@ledger.unlist(entry))
  proof unlinking_is_sound(before, @state(blocks), role, last_kept, entry)
  match change {
    :write => @discard_record(edit blocks, entry)
    :resize => @settle_resize(edit blocks, entry)
    :free => @destroy(edit blocks, entry)
  }
}

// Releases a record that has left its list.
inline fn Journal.discard_record(edit self, edit blocks: Blocks, record: Extent) {
  spec before = (old self).state(old blocks)
  proved require @is_sound_but_for(blocks, before.slack_of(:write, record)), before.is_loose(record)
  claim @has_closed(blocks, before, before.depth) and identical(@ledger, before.ledger)

  @release_record(edit blocks, record)
  proof releasing_is_sound(before, @state(blocks), record)
}

fn Journal.settle_resize(edit self, edit blocks: Blocks, record: Extent) {
  spec before = (old self).state(old blocks)
  proved require @is_sound_but_for(blocks, before.slack_of(:resize, record)),
    before.is_loose(record),
    before.can_settle_resize(record)
  claim @has_closed(blocks, before, before.depth) and @ledger.has_dropped(before.ledger, record)

  home = blocks.field(record, resize_home_field)
  proof look_at(before, home)

  if blocks.field(record, resize_storage_field) == moved {
    blocks.vacate(home, blocks.field(record, resize_offset_field))
    @ledger = proof_only(@ledger.vacate(home, before.old_storage(record)))
    proof shrinking_is_sound(before, @state(blocks), record, home, before.old_storage(record))
  } else {
    blocks.trim(home)
    proof shrinking_is_sound(before, @state(blocks), record, home, before.storage(home))
  }

  @discard_record(edit blocks, record)
}

pub inline fn Journal.allocate(edit self, edit blocks: Blocks, size: Extent) -> Extent? {
  spec before = (old self).state(old blocks)
  proved require @is_valid(blocks)
  claim if result is none {
    identical(self, old self)
      and identical(blocks, old blocks)
      and blocks.has_no_room_for(space_for(size))
  }

  claim if result is some(home) {
    @only_changed_block(blocks, old self, old blocks, home)
      and not before.view(home).is_marked
      and blocks.has_span(home)
      and blocks.view(home).is_marked
      and blocks.head(home).serial == blocks.last_serial > before.last_serial
      and blocks.head(home).size() == size
      and blocks.head(home).storage() == home
      and every at in 0..size { blocks.view(home).byte(at) == 0 }
  }

  claim if result is not none { @live_space == old @live_space + space_for(size) }

  home: Extent = try blocks.create(size)
  proof {
    look_at_levels(before)
    look_at(before, home)
  }

  @live_space += storage_for(size)
  if @depth > 0 {
    blocks.set_field(home, earlier_field, @newest_block)
    if @newest_block != nowhere { blocks.set_field(@newest_block, later_field, home) }
    @newest_block = home
  }

  @ledger = proof_only(@ledger.add_storage(home, :live, home))
  proof allocating_is_sound(before, @state(blocks), home, size)
  home
}

// Call this before changing some of a block's bytes. Returns false if there's no room to save them.
pub inline fn Journal.prepare_write(
  edit self,
  edit blocks: Blocks,
  home: Extent,
  offset: Extent,
  size: Extent,
) -> Bool {
  spec before = (old self).state(old blocks)
  spec storage = before.storage(home)
  spec at = offset - storage - 32
  proved require @is_valid(blocks),
    blocks.view(home).is_marked,
    blocks.has_bytes(storage, at, at + size)
  claim if result {
    @only_added_records(blocks, old self, old blocks) and @can_write(blocks, home, at, at + size)
  }

  claim if not result {
    identical(self, old self)
      and identical(blocks, old blocks)
      and blocks.has_no_room_for(rounded(saved_field + size))
      and @is_older_block(blocks, home)
  }

  proof look_at(before, home)

  // A block's storage is never older than its home.
  not @is_older(blocks, home) or @save_bytes(edit blocks, home, offset, size)
}

fn Journal.save_bytes(
  edit self,
  edit blocks: Blocks,
  home: Extent,
  offset: Extent,
  size: Extent,
) -> Bool {
  spec before = (old self).state(old blocks)
  spec storage = before.storage(home)
  spec at = offset - storage - 32
  proved require @is_valid(blocks),
    blocks.view(home).is_marked,
    blocks.has_bytes(storage, at, at + size)
  claim if result {
    @only_added_records(blocks, old self, old blocks) and @can_write(blocks, home, at, at + size)
  }

  claim if not result {
    identical(self, old self)
      and identical(blocks, old blocks)
      and blocks.has_no_room_for(rounded(saved_field + size))
      and @is_older_block(blocks, home)
  }

  proof look_at(before, home)

  if size == 0 or not @is_older(blocks, blocks.storage(home)) { return true }
  @record_write(edit blocks, home, offset, size, proof_only(no_slack()))
}

inline fn Journal.record_write(
  edit self,
  edit blocks: Blocks,
  home: Extent,
  offset: Extent,
  size: Extent,
  slack: ProofOnly<Slack>,
) -> Bool {
  spec before = (old self).state(old blocks)
  spec storage = before.storage(home)
  spec at = offset - storage - 32
  proved require @can_record(blocks, home, slack), blocks.has_bytes(storage, at, at + size)
  claim if result {
    @can_record(blocks, home, slack)
      and @state(blocks).has_saved(before, @lists.written, storage, at, at + size)
      and blocks.has_gained(old blocks, @lists.written, rounded(saved_field + size))
      and same_blocks_except(blocks.views(), before.views, nowhere)
  }

  claim if not result {
    identical(self, old self)
      and identical(blocks, old blocks)
      and blocks.has_no_room_for(rounded(saved_field + size))
  }

  proof look_at(before, home)

  serial = blocks.serial(blocks.storage(home))
  record_size = round_up(saved_field + size)
  record = @new_record(edit blocks, record_size, @lists.written, serial) else return false
  proof look_at(before, record)
  blocks.set_field(record, write_offset_field, offset)
  blocks.set_field(record, write_size_field, size)
  blocks.save(proof_only(storage), offset, record, size)
  @lists.written = record
  @note_change(serial)
  @ledger = proof_only(@ledger.add_record(record, :write, storage))
  proof saving_is_sound(before, @state(blocks), record, storage, at, at + size, slack)
  true
}

// Returns false, with nothing changed, if there's no room.
pub fn Journal.resize(edit self, edit blocks: Blocks, home: Extent, size: Extent) -> Bool {
  spec before = (old self).state(old blocks)
  proved require @is_valid(blocks), blocks.view(home).is_marked
  claim if result {
    @only_changed_block(blocks, old self, old blocks, home)
      and viewing.has_new_size(blocks.views(), before.views, home, size)
  }

  claim if not result {
    @only_changed_block(blocks, old self, old blocks, nowhere)
      and blocks.last_serial == before.last_serial
      and blocks.has_spans_of(old blocks)
  }

  claim @live_space - old @live_space
    == if result {
      blocks.head(home).footprint(home) - before.head(home).footprint(home)
    } else {
      0
    }

  claim result
    or (old self).is_older_block(old blocks, home)
    or size > before.head(home).size() and blocks.has_no_room_for(space_for(size))

  proof {
    look_at(before, home)
    look_at(before, before.storage(home))
  }

  if @is_older(blocks, blocks.storage(home)) { return @resize_older(edit blocks, home, size) }
  growth = blocks.resize(home, size) else return false
  @live_space += growth
  @ledger = proof_only(@ledger.resize(home, before.storage(home), blocks.head(home).storage()))
  proof {
    viewing.read_view(blocks.region, blocks.head(home).storage())
    resizing_new_storage_is_sound(before, @state(blocks), home, size)
  }

  true
}

fn Journal.resize_older(edit self, edit blocks: Blocks, home: Extent, size: Extent) -> Bool {
  spec before = (old self).state(old blocks)
  proved require @is_valid(blocks),
    blocks.view(home).is_marked,
    before.is_older(before.storage(home))
  claim if result {
    @only_changed_block(blocks, old self, old blocks, home)
      and viewing.has_new_size(blocks.views(), before.views, home, size)
  }

  claim if not result {
    @only_changed_block(blocks, old self, old blocks, nowhere)
      and blocks.last_serial == before.last_serial
      and blocks.has_spans_of(old blocks)
  }

  claim @live_space - old @live_space
    == if result {
      blocks.head(home).footprint(home) - before.head(home).footprint(home)
    } else {
      0
    }

  proof look_at(before, home)
  if size == blocks.size(home) { return true }
  old_footprint = blocks.footprint(home)
  is_resized = @resize_in_place(edit blocks, home, size)
    or size > blocks.size(home) and @move_and_grow(edit blocks, home, size)
  if not is_resized { return false }
  proof look_at(@state(blocks), home)
  @live_space += blocks.footprint(home) - old_footprint
  true
}

fn Journal.resize_in_place(edit self, edit blocks: Blocks, home: Extent, size: Extent) -> Bool {
  spec before = (old self).state(old blocks)
  proved require @is_valid(blocks),
    blocks.view(home).is_marked,
    before.is_older(before.storage(home))
  claim if result {
    @only_changed_block(blocks, old self, old blocks, home)
      and viewing.has_new_size(blocks.views(), before.views, home, size)
  }

  claim if not result {
    @only_changed_block(blocks, old self, old blocks, nowhere)
      and blocks.last_serial == before.last_serial
      and blocks.has_spans_of(old blocks)
      and identical(@ledger, before.ledger)
      and keeps_block(blocks.views(), before.views, home)
  }

  proof {
    look_at(before, home)
    look_at(before, before.storage(home))
    viewing.read_view(blocks.region, before.storage(home))
  }

  storage = blocks.storage(home)
  storage_size = blocks.span_size(storage)
  hole_ahead = blocks.region.hole_ahead_of_next(storage)
  if not blocks.extend(storage, storage_for(size)) { return false }

  spec extended = @state(blocks)
  spec slack = slack_for(storage, storage_size, extended.size(storage))
  proof extending_is_sound(before, extended, storage)

  // The records are made after the storage is extended, so that they can't get in its way. The
  // larger goes first, since the other could split the only run that fits it.
  written = @lists.written
  if @save_cut_off_bytes(edit blocks, home, size, storage + storage_size, proof_only(slack)) {
    spec saved = @state(blocks)
    if @record_resize(edit blocks, home, storage_size) {
      spec recorded = @state(blocks)
      proof {
        look_at(saved, @lists.resized)
        recording_is_sound(saved, recorded, @lists.resized, home, storage_size)
        if @lists.written != written {
          look_at_levels(extended)
          new_record_saves_its_bytes(recorded, @lists.written)
        }
      }

      // Cut-off bytes past the new size haven't been saved, so they have to stay. But padding in
      // space that was just added is cleared, or a later growth would take it for cut-off bytes.
      zeros_end = if storage_for(size) > storage_size { round_up(size) } else { size }
      blocks.set_size(home, size, zeros_end)
      proof setting_size_is_sound(recorded, @state(blocks), @lists.resized, home, size)
      return true
    }

    if @lists.written != written {
      @release_record(edit blocks, @lists.written)
      @lists.written = written
    }
  }

  // The space goes back in the opposite order, which leaves every bin as it was.
  if storage_for(size) > storage_size {
    blocks.trim_span(storage, storage_size)
    if hole_ahead is some(ahead) {
      proof free_run_is_kept(old blocks, blocks, ahead)
      blocks.put_back_behind(ahead)
    }
  }

  @ledger = proof_only(before.ledger)
  proof extending_is_sound(before, @state(blocks), storage)
  false
}

// The annex is a new span, so later changes to the block in this savepoint need no records.
fn Journal.move_and_grow(edit self, edit blocks: Blocks, home: Extent, size: Extent) -> Bool {
  spec before = (old self).state(old blocks)
  proved require @is_valid(blocks),
    blocks.view(home).is_marked,
    before.is_older(before.storage(home)),
    size > before.head(home).size()
  claim if result {
    @only_changed_block(blocks, old self, old blocks, home)
      and viewing.has_new_size(blocks.views(), before.views, home, size)
  }

  claim if not result {
    @only_changed_block(blocks, old self, old blocks, nowhere)
      and blocks.last_serial == before.last_serial
      and blocks.has_spans_of(old blocks)
  }

  proof look_at(before, home)

  annex = blocks.reserve(storage_for(size)) else return false
  if not @record_resize(edit blocks, home, moved) {
    blocks.release(annex)
    proof extending_is_sound(before, @state(blocks), home)
    return false
  }

  blocks.grow_into(home, annex, size)
  @ledger = proof_only(@ledger.add_storage(annex, :annex, home))
  proof moving_is_sound(before, @state(blocks), @lists.resized, home, annex, size)
  true
}

fn Journal.record_resize(
  edit self,
  edit blocks: Blocks,
  home: Extent,
  storage_size: Extent,
) -> Bool {
  spec before = (old self).state(old blocks)
  proved require blocks.has_block(home)
  claim if result {
    blocks.is_valid() and @state(blocks).has_recorded(before, @lists.resized, home, storage_size)
  }

  claim if result {
    blocks.has_gained(old blocks, @lists.resized, resize_record_size)
  }

  claim if not result { identical(self, old self) and identical(blocks, old blocks) }

  serial = blocks.serial(blocks.storage(home))
  record = @new_record(edit blocks, resize_record_size, @lists.resized, serial) else return false
  blocks.set_field(record, resize_home_field, home)
  blocks.set_field(record, resize_size_field, blocks.size(home))
  blocks.set_field(record, resize_offset_field, blocks.offset(home))
  blocks.set_field(record, resize_storage_field, storage_size)
  @lists.resized = record
  @note_change(serial)
  @ledger = proof_only(@ledger.add_record(record, :resize, before.storage(home)))
  true
}

// Shrinking an older block leaves the bytes that were cut off where they are, for a rollback. So
// those that it grows over again have to be saved, before they turn to zeros.
fn Journal.save_cut_off_bytes(
  edit self,
  edit blocks: Blocks,
  home: Extent,
  size: Extent,
  storage_end: Int,
  slack: ProofOnly<Slack>,
) -> Bool {
  spec before = (old self).state(old blocks)
  spec storage = before.storage(home)
  spec old_size = before.head(home).size()
  spec extent = storage_end - storage
  spec reach = min(size, extent - 32)
  proved require @can_record(blocks, home, slack),
    blocks.has_bytes(storage, old_size, extent - 32),
    before.needs_only(storage, extent)
  claim if result {
    @can_record(blocks, home, slack)
      and @state(blocks).needs_only(storage, extent)
      and same_blocks_except(blocks.views(), before.views, nowhere)
  }

  claim if @lists.written == before.lists.written {
    identical(self, old self)
      and identical(blocks, old blocks)
      and (not result
        or size <= old_size
        or every at in old_size..reach { before.view(storage).byte(at) == 0 })
  } else {
    saved = blocks.head(@lists.written).word_20
    result
      and @state(blocks).has_saved(before, @lists.written, storage, old_size, old_size + saved)
      and blocks.has_gained(old blocks, @lists.written, rounded(saved_field + saved))
      and every at in old_size + saved..reach { before.view(storage).byte(at) == 0 }
  }

  proof {
    look_at(before, home)
    viewing.read_contents(blocks.region, storage)
  }

  if size < blocks.size(home) { return true }
  start = blocks.offset(home) + blocks.size(home)
  new_end = min(blocks.offset(home) + size, storage_end)

  // The storage may end in padding that was never part of the block, and so is zeros.
  end = start_of_zeros(blocks.region.bytes, max(start, storage_end - granule), new_end)
  are_zeros(blocks.region.bytes, start, end)
    or @record_write(edit blocks, home, start, end - start, slack)
}

// Steps back from the end over any zeros, but not past the limit.
inline fn start_of_zeros(bytes: [u8], limit: Size, end: Size) -> Size {
  claim min(limit, end) <= result <= end and every at in result..end { byte_at(bytes, at) == 0 }

  var start = end
  while start > limit and bytes[start - 1] == 0 { start -= 1 }
  start
}

inline fn are_zeros(bytes: [u8], from: Size, to: Size) -> Bool {
  claim if result {
    every at in from..to { byte_at(bytes, at) == 0 }
  }

  bytes[from..to].all(byte => byte == 0)
}

// A postponed free is recorded in the block's own header, so freeing never needs memory.
pub inline fn Journal.free(edit self, edit blocks: Blocks, home: Extent) {
  spec before = (old self).state(old blocks)
  proved require @is_valid(blocks), blocks.view(home).is_marked
  claim @only_changed_block(blocks, old self, old blocks, home) and not blocks.view(home).is_marked
  claim if not (old self).is_older_block(old blocks, home) { blocks.has_released(old blocks, home) }
  claim @live_space == old @live_space - before.head(home).footprint(home)

  proof look_at(before, home)

  @live_space -= blocks.footprint(home)
  @hide(edit blocks, home)
  if blocks.serial(home) < @outermost_serial {
    spec hidden = @state(blocks)
    blocks.set_field(home, ahead_field, @recent_frees.advance(home))
    @postpone_free(edit blocks, home)
    proof postponing_is_sound(hidden, @state(blocks), home)
  } else {
    @free_recent(edit blocks, home)
  }
}

inline fn Journal.hide(edit self, edit blocks: Blocks, home: Extent) {
  spec before = (old self).state(old blocks)
  proved require @is_valid(blocks), before.role(home) is :live
  claim blocks.only_marked(old blocks, home, false) and identical(@ledger, before.ledger.hide(home))
  claim @state(blocks).is_sound()
    and @state(blocks).is_tight()
    and @state(blocks).is_settled()
    and same_blocks_except(blocks.views(), before.views, home)

  blocks.hide(home)
  @ledger = proof_only(@ledger.hide(home))
  proof hiding_is_sound(before, @state(blocks), home)
}

// Frees a hidden block that was made inside the outermost savepoint, or any block if none is open.
fn Journal.free_recent(edit self, edit blocks: Blocks, home: Extent) {
  spec before = (old self).state(old blocks)
  proved require blocks.is_valid(),
    before.is_sound(),
    before.is_tight(),
    before.is_settled(),
    @ledger.limbo == home,
    home != nowhere,
    before.head(home).serial >= @outermost_serial
  claim @only_changed_block(blocks, old self, old blocks, nowhere)
    and not blocks.view(home).is_marked
  claim if not before.is_older(home) { blocks.has_released(old blocks, home) }

  proof look_at(before, home)

  if @is_older(blocks, home) {
    @note_change(blocks.serial(home))
    @postpone_free(edit blocks, home)
    proof postponing_is_sound(before, @state(blocks), home)
  } else {
    @destroy(edit blocks, home)
  }
}

inline fn Journal.postpone_free(edit self, edit blocks: Blocks, home: Extent) {
  blocks.set_field(home, next_field, @lists.freed)
  @lists.freed = home
  @ledger = proof_only(@ledger.postpone(home))
}

// Releases a hidden block that isn't older. If any savepoint is open, the block is on the list of
// new ones.
inline fn Journal.destroy(edit self, edit blocks: Blocks, home: Extent) {
  spec before = (old self).state(old blocks)
  proved require blocks.is_valid(), before.can_destroy(home), before.is_tight()
  claim @has_closed(blocks, before, before.depth) and @ledger.has_dropped(before.ledger, home)
  claim blocks.has_released(old blocks, home)
    and not blocks.view(home).is_marked
    and (not before.is_settled() or @state(blocks).is_settled())

  proof {
    look_at_levels(before)
    look_at(before, home)
  }

  if @depth > 0 {
    proof look_at_neighbors(before, home)
    earlier = blocks.field(home, earlier_field)
    if home == @newest_block {
      @newest_block = earlier
    } else {
      later = blocks.field(home, later_field)
      blocks.set_field(later, earlier_field, earlier)
      if earlier != nowhere { blocks.set_field(earlier, later_field, later) }
    }
  }

  blocks.destroy(home)
  @ledger = proof_only(@ledger.destroy(home, before.storage(home)))
  proof destroying_is_sound(before, @state(blocks), home)
}
