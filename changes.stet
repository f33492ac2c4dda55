// Makes, writes and frees blocks, in a way that a rollback can undo.
part of journal

pub inline fn Journal.allocate(edit self, edit blocks: Blocks, size: Extent) -> Extent? {
  spec before = (old self).state(old blocks)
  proved require @is_valid(blocks)
  claim if result is none {
    identical(self, old self)
      and identical(blocks, old blocks)
      and blocks.has_no_room_for(space_for(size))
  }

  claim if result is some(home) {
    @only_changed_block(blocks, old self, old blocks, home)
      and not before.view(home).is_marked
      and blocks.has_span(home)
      and blocks.view(home).is_marked
      and blocks.head(home).serial == blocks.last_serial > before.last_serial
      and blocks.head(home).size() == size
      and blocks.head(home).storage() == home
      and every at in 0..size { blocks.view(home).byte(at) == 0 }
  }

  claim if result is not none { @live_space == old @live_space + space_for(size) }

  home: Extent = try blocks.create(size)
  proof {
    look_at_levels(before)
    look_at(before, home)
  }

  @live_space += storage_for(size)
  if @depth > 0 {
    blocks.set_field(home, earlier_field, @newest_block)
    if @newest_block != nowhere { blocks.set_field(@newest_block, later_field, home) }
    @newest_block = home
  }

  @ledger = proof_only(@ledger.add_storage(home, :live, home))
  proof allocating_is_sound(before, @state(blocks), home, size)
  home
}

// Call this before changing some of a block's bytes. Returns false if there's no room to save them.
pub inline fn Journal.prepare_write(
  edit self,
  edit blocks: Blocks,
  home: Extent,
  offset: Extent,
  size: Extent,
) -> Bool {
  spec before = (old self).state(old blocks)
  spec storage = before.storage(home)
  spec at = offset - storage - 32
  proved require @is_valid(blocks),
    blocks.view(home).is_marked,
    blocks.has_bytes(storage, at, at + size)
  claim if result {
    @only_added_records(blocks, old self, old blocks) and @can_write(blocks, home, at, at + size)
  }

  claim if not result {
    identical(self, old self)
      and identical(blocks, old blocks)
      and blocks.has_no_room_for(rounded(saved_field + size))
      and @is_older_block(blocks, home)
  }

  proof look_at(before, home)

  // A block's storage is never older than its home.
  not @is_older(blocks, home) or @save_bytes(edit blocks, home, offset, size)
}

fn Journal.save_bytes(
  edit self,
  edit blocks: Blocks,
  home: Extent,
  offset: Extent,
  size: Extent,
) -> Bool {
  spec before = (old self).state(old blocks)
  spec storage = before.storage(home)
  spec at = offset - storage - 32
  proved require @is_valid(blocks),
    blocks.view(home).is_marked,
    blocks.has_bytes(storage, at, at + size)
  claim if result {
    @only_added_records(blocks, old self, old blocks) and @can_write(blocks, home, at, at + size)
  }

  claim if not result {
    identical(self, old self)
      and identical(blocks, old blocks)
      and blocks.has_no_room_for(rounded(saved_field + size))
      and @is_older_block(blocks, home)
  }

  proof look_at(before, home)

  if size == 0 or not @is_older(blocks, blocks.storage(home)) { return true }
  @record_write(edit blocks, home, offset, size, proof_only(no_slack()))
}

inline fn Journal.record_write(
  edit self,
  edit blocks: Blocks,
  home: Extent,
  offset: Extent,
  size: Extent,
  slack: ProofOnly<Slack>,
) -> Bool {
  spec before = (old self).state(old blocks)
  spec storage = before.storage(home)
  spec at = offset - storage - 32
  proved require @can_record(blocks, home, slack), blocks.has_bytes(storage, at, at + size)
  claim if result {
    @can_record(blocks, home, slack)
      and @state(blocks).has_saved(before, @lists.written, storage, at, at + size)
      and blocks.has_gained(old blocks, @lists.written, rounded(saved_field + size))
      and same_blocks_except(blocks.views(), before.views, nowhere)
  }

  claim if not result {
    identical(self, old self)
      and identical(blocks, old blocks)
      and blocks.has_no_room_for(rounded(saved_field + size))
  }

  proof look_at(before, home)

  serial = blocks.serial(blocks.storage(home))
  record_size = round_up(saved_field + size)
  record = @new_record(edit blocks, record_size, @lists.written, serial) else return false
  proof look_at(before, record)
  blocks.set_field(record, write_offset_field, offset)
  blocks.set_field(record, write_size_field, size)
  blocks.copy_to_record(proof_only(storage), offset, record, size)
  @lists.written = record
  @note_change(serial)
  @ledger = proof_only(@ledger.add_record(record, :write, storage))
  proof recording_write_is_sound(before, @state(blocks), record, storage, at, at + size, slack)
  true
}

// A postponed free is recorded in the block's own header, so freeing never needs memory.
pub inline fn Journal.free(edit self, edit blocks: Blocks, home: Extent) {
  spec before = (old self).state(old blocks)
  proved require @is_valid(blocks), blocks.view(home).is_marked
  claim @only_changed_block(blocks, old self, old blocks, home) and not blocks.view(home).is_marked
  claim if not (old self).is_older_block(old blocks, home) { blocks.has_released(old blocks, home) }
  claim @live_space == old @live_space - before.head(home).footprint(home)

  proof look_at(before, home)

  @live_space -= blocks.footprint(home)
  @hide(edit blocks, home)
  if blocks.serial(home) < @outermost_serial {
    spec hidden = @state(blocks)
    blocks.set_field(home, ahead_field, @recent_frees.advance(home))
    @postpone_free(edit blocks, home)
    proof postponing_is_sound(hidden, @state(blocks), home)
  } else {
    @free_recent(edit blocks, home)
  }
}

inline fn Journal.hide(edit self, edit blocks: Blocks, home: Extent) {
  spec before = (old self).state(old blocks)
  proved require @is_valid(blocks), before.role(home) is :live
  claim blocks.only_marked(old blocks, home, false) and identical(@ledger, before.ledger.hide(home))
  claim @state(blocks).is_sound()
    and @state(blocks).is_tight()
    and @state(blocks).is_settled()
    and same_blocks_except(blocks.views(), before.views, home)

  blocks.hide(home)
  @ledger = proof_only(@ledger.hide(home))
  proof hiding_is_sound(before, @state(blocks), home)
}

// Frees a hidden block that was made inside the outermost savepoint, or any block if none is open.
fn Journal.free_recent(edit self, edit blocks: Blocks, home: Extent) {
  spec before = (old self).state(old blocks)
  proved require blocks.is_valid(),
    before.is_sound(),
    before.is_tight(),
    before.is_settled(),
    @ledger.limbo == home,
    home != nowhere,
    before.head(home).serial >= @outermost_serial
  claim @only_changed_block(blocks, old self, old blocks, nowhere)
    and not blocks.view(home).is_marked
  claim if not before.is_older(home) { blocks.has_released(old blocks, home) }

  proof look_at(before, home)

  if @is_older(blocks, home) {
    @note_change(blocks.serial(home))
    @postpone_free(edit blocks, home)
    proof postponing_is_sound(before, @state(blocks), home)
  } else {
    @destroy(edit blocks, home)
  }
}

inline fn Journal.postpone_free(edit self, edit blocks: Blocks, home: Extent) {
  blocks.set_field(home, next_field, @lists.freed)
  @lists.freed = home
  @ledger = proof_only(@ledger.postpone(home))
}

// Releases a hidden block that isn't older. If any savepoint is open, the block is on the list of
// new ones.
inline fn Journal.destroy(edit self, edit blocks: Blocks, home: Extent) {
  spec before = (old self).state(old blocks)
  proved require blocks.is_valid(), before.can_destroy(home), before.is_tight()
  claim @has_closed(blocks, before, before.depth) and @ledger.has_dropped(before.ledger, home)
  claim blocks.has_released(old blocks, home)
    and not blocks.view(home).is_marked
    and (not before.is_settled() or @state(blocks).is_settled())

  proof {
    look_at_levels(before)
    look_at(before, home)
  }

  if @depth > 0 {
    proof look_at_neighbors(before, home)
    earlier = blocks.field(home, earlier_field)
    if home == @newest_block {
      @newest_block = earlier
    } else {
      later = blocks.field(home, later_field)
      blocks.set_field(later, earlier_field, earlier)
      if earlier != nowhere { blocks.set_field(earlier, later_field, later) }
    }
  }

  blocks.destroy(home)
  @ledger = proof_only(@ledger.destroy(home, before.storage(home)))
  proof destroying_is_sound(before, @state(blocks), home)
}
