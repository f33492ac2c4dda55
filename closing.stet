// Closes savepoints. A rollback undoes their changes, and a commit settles them.
part of journal

// How many frees ahead a commit reads headers, to prefetch what they lead to. It's less than a
// trail's length, so that those headers have had time to arrive.
const scout_lead = 12

// Undoes the work of the savepoints beyond this depth, and closes them.
pub inline fn Journal.roll_back_to(edit self, edit blocks: Blocks, depth: Int) {
  proved require @is_valid(blocks), 0 <= depth < @depth
  claim @is_valid(blocks) and @depth == depth and @shares_savepoints(old self, depth)
  claim same_blocks_except(blocks.views(), (old self).snapshot(depth + 1), nowhere)
  claim @live_space == (old self).live_space_at(depth + 1)

  while @depth > depth {
    invariant @is_valid(blocks)
      and depth <= @depth <= old @depth
      and @shares_savepoints(old self, @depth)
    invariant @depth == old @depth
      or same_blocks_except(blocks.views(), (old self).snapshot(@depth + 1), nowhere)
    invariant @depth == old @depth or @live_space == (old self).live_space_at(@depth + 1)

    @roll_back(edit blocks)
  }
}

// Undoes the innermost savepoint's work, and closes it.
fn Journal.roll_back(edit self, edit blocks: Blocks) {
  proved require @is_valid(blocks), @depth > 0
  claim @is_valid(blocks) and @depth == old @depth - 1 and @shares_savepoints(old self, @depth)
  claim same_blocks_except(blocks.views(), (old self).snapshot(old @depth), nowhere)
  claim @live_space == (old self).live_space_at(old @depth)

  // Writes go first, since one may be in space that undoing a resize releases.
  while @lists.written != @frame.lists_at_start.written {
    invariant @is_undoing(blocks, old self, 0)

    @undo_write(edit blocks)
  }

  while @lists.resized != @frame.lists_at_start.resized {
    invariant @is_undoing(blocks, old self, 1)

    @undo_resize(edit blocks)
  }

  while @lists.freed != @frame.lists_at_start.freed {
    invariant @is_undoing(blocks, old self, 2)

    @undo_free(edit blocks)
  }

  while @newest_block != nowhere and not @is_older(blocks, @newest_block) {
    invariant @is_undoing(blocks, old self, 3)

    proof look_at_levels(@state(blocks))
    @undo_allocation(edit blocks)
  }

  proof {
    look_at_levels(@state(blocks))
    look_at(@state(blocks), @newest_block)
    rollback_matches_snapshot(@state(blocks))
  }

  @live_space = @frame.live_space_at_start
  @pop_frame(edit blocks)
  proof nothing_is_left_to_settle(@state(blocks), (old self).ledger.levels.get(old @depth).time)
}

inline fn Journal.undo_allocation(edit self, edit blocks: Blocks) {
  spec before = (old self).state(old blocks)
  proved require @is_undoing(blocks, self, 3),
    @newest_block != nowhere,
    blocks.head(@newest_block).serial >= @frame.serial
  claim @is_undoing(blocks, old self, 3)

  home = @newest_block
  proof {
    look_at_levels(before)
    look_at(before, home)
  }

  @hide(edit blocks, home)
  @destroy(edit blocks, home)
}

inline fn Journal.undo_write(edit self, edit blocks: Blocks) {
  spec before = (old self).state(old blocks)
  proved require @is_undoing(blocks, self, 0), before.can_undo(:write)
  claim @is_undoing(blocks, old self, 0)

  record = @lists.written
  proof {
    first_entry_is_since_opening(before, :write)
    look_at(before, record)
  }

  @lists.written = blocks.field(record, next_field)
  offset = blocks.field(record, write_offset_field)
  size = blocks.field(record, write_size_field)
  blocks.copy_from_record(proof_only(before.owner(record)), offset, record, size)
  @release_record(edit blocks, record)
  @ledger = proof_only(@ledger.remove(record))
  proof undoing_write_is_sound(before, @state(blocks))
}

inline fn Journal.undo_free(edit self, edit blocks: Blocks) {
  spec before = (old self).state(old blocks)
  proved require @is_undoing(blocks, self, 2), before.can_undo(:freed)
  claim @is_undoing(blocks, old self, 2)

  home = @lists.freed
  proof first_entry_is_since_opening(before, :freed)

  @lists.freed = blocks.field(home, next_field)
  blocks.show(home)
  @ledger = proof_only(@ledger.revive(home))
  proof undoing_free_is_sound(before, @state(blocks))
  if blocks.serial(home) < @outermost_serial {
    ahead = blocks.field(home, ahead_field)
    @recent_frees.retreat(ahead)
    blocks.prefetch_header(ahead)
  }
}

fn Journal.undo_resize(edit self, edit blocks: Blocks) {
  spec before = (old self).state(old blocks)
  proved require @is_undoing(blocks, self, 1), before.can_undo(:resize)
  claim @is_undoing(blocks, old self, 1)

  record = @lists.resized
  proof {
    look_at_last_resize(before)
    look_at(before, record)
    look_at(before, before.home(record))
  }

  @lists.resized = blocks.field(record, next_field)
  home = blocks.field(record, resize_home_field)
  storage_size = blocks.field(record, resize_storage_field)
  if storage_size == moved {
    blocks.release(blocks.storage(home))
    @ledger = proof_only(@ledger.remove(before.storage(home)))
  } else {
    blocks.trim_span(blocks.storage(home), storage_size)
  }

  offset = blocks.field(record, resize_offset_field)
  blocks.set_contents(home, offset, blocks.field(record, resize_size_field))
  @release_record(edit blocks, record)
  @ledger = proof_only(@ledger.remove(record))
  proof undoing_resize_is_sound(before, @state(blocks))
}

// Closes the savepoints beyond this depth, and hands their work to the enclosing one. A change to a
// span that isn't older than that one is settled now, since no rollback can bring back what it
// replaced.
pub fn Journal.commit(edit self, edit blocks: Blocks, depth: Int) {
  spec before = (old self).state(old blocks)
  require 0 <= depth < @depth
  proved require @is_valid(blocks)
  claim @is_valid(blocks) and @depth == depth and @shares_savepoints(old self, depth)
  claim same_blocks_except(blocks.views(), (old blocks).views(), nowhere)

  while @depth > depth + 1 {
    // Closing an inner savepoint changes no block, and leaves its entries to be settled below.
    invariant @depth > depth and @has_closed(blocks, before, @depth)

    @pop_frame(edit blocks)
  }

  start = @frame.lists_at_start
  @pop_frame(edit blocks)
  if depth == 0 or @newest_changed > @frame.serial {
    @settle_since(edit blocks, start)
  } else {
    proof newest_changed_tells(@state(blocks))
  }
}

fn Journal.settle_since(edit self, edit blocks: Blocks, start: Lists) {
  spec before = (old self).state(old blocks)
  spec since = before.opened(before.depth + 1)
  proved require @is_sound(blocks), before.is_settling(since, start)
  claim @has_closed(blocks, before, @depth) and @state(blocks).is_settled()

  @settle(edit blocks, :write, start)
  @settle(edit blocks, :resize, start)

  // Frees go last, since settling a resize reads the block's header.
  @settle(edit blocks, :free, start)
  spec settled = @state(blocks)
  @newest_changed = @frame.serial
  proof lowering_newest_changed_is_sound(settled, @state(blocks))
}

// Settles the entries that a list has gained since the start, if their spans aren't older.
inline fn Journal.settle(edit self, edit blocks: Blocks, change: Change, start: Lists) {
  spec before = (old self).state(old blocks)
  spec since = before.opened(before.depth + 1)
  spec role = role_of(change)
  proved require @is_sound(blocks),
    before.is_settling(since, start),
    before.has_settled(turn_of(role))
  claim @has_closed(blocks, before, before.depth)
    and @state(blocks).is_settling(since, start)
    and @state(blocks).has_settled(turn_of(role) + 1)

  end = start.first(change)
  var last_kept: Extent = nowhere, entry = @lists.first(change), scout = entry
  if change is :free {
    for _ in 0..scout_lead {
      if scout != end { scout = blocks.field(scout, next_field) }
    }
  }

  while entry != end {
    invariant @has_closed(blocks, before, before.depth)
      and @state(blocks).is_walking(role, since, start, last_kept, entry)

    if change is :free and scout != end {
      blocks.prefetch_header(blocks.field(scout, ahead_field))
      blocks.prefetch_to_destroy(scout)
      scout = blocks.field(scout, next_field)
    }

    spec state = @state(blocks)
    proof {
      walk_goes_on(state, role, since, start, last_kept, entry)
      look_at(state, entry)
    }

    next = blocks.field(entry, next_field)
    if @is_older(blocks, entry) {
      last_kept = entry
    } else {
      @settle_entry(edit blocks, change, last_kept, entry, next)
      proof walk_drops_entry(state, @state(blocks), role, since, start, last_kept, entry)
    }

    entry = next
  }

  proof walk_ends(@state(blocks), role, since, start, last_kept)
}

inline fn Journal.settle_entry(
  edit self,
  edit blocks: Blocks,
  change: Change,
  last_kept: Extent,
  entry: Extent,
  next: Extent,
) {
  spec before = (old self).state(old blocks)
  spec role = role_of(change)
  proved require @is_sound(blocks),
    before.has_settled(turn_of(role)),
    before.leads_to(role, last_kept, entry)
  proved require not before.is_older(entry), next == before.head(entry).word_4
  claim @has_closed(blocks, before, before.depth) and @ledger.has_dropped(before.ledger, entry)

  proof look_at(before, entry)

  if last_kept == nowhere {
    @lists.set_first(change, next)
  } else {
    blocks.set_field(last_kept, next_field, next)
  }

  @ledger = proof_only(@ledger.unlist(entry))
  proof unlinking_is_sound(before, @state(blocks), role, last_kept, entry)
  match change {
    :write => @discard_record(edit blocks, entry)
    :resize => @settle_resize(edit blocks, entry)
    :free => @destroy(edit blocks, entry)
  }
}

// Releases a record that has left its list.
inline fn Journal.discard_record(edit self, edit blocks: Blocks, record: Extent) {
  spec before = (old self).state(old blocks)
  proved require @is_sound_but_for(blocks, before.slack_of(:write, record)), before.is_loose(record)
  claim @has_closed(blocks, before, before.depth) and identical(@ledger, before.ledger)

  @release_record(edit blocks, record)
  proof releasing_is_sound(before, @state(blocks), record)
}

fn Journal.settle_resize(edit self, edit blocks: Blocks, record: Extent) {
  spec before = (old self).state(old blocks)
  proved require @is_sound_but_for(blocks, before.slack_of(:resize, record)),
    before.is_loose(record),
    before.can_settle_resize(record)
  claim @has_closed(blocks, before, before.depth) and @ledger.has_dropped(before.ledger, record)

  home = blocks.field(record, resize_home_field)
  proof look_at(before, home)

  if blocks.field(record, resize_storage_field) == moved {
    blocks.vacate(home, blocks.field(record, resize_offset_field))
    @ledger = proof_only(@ledger.vacate(home, before.old_storage(record)))
    proof settling_resize_is_sound(before, @state(blocks), record, home, before.old_storage(record))
  } else {
    blocks.trim(home)
    proof settling_resize_is_sound(before, @state(blocks), record, home, before.storage(home))
  }

  @discard_record(edit blocks, record)
}
