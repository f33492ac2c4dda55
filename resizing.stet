// Resizes a block, in a way that a rollback can undo. Storage that isn't older just changes. Older
// storage needs a record, and gives up no space. Its block is resized in place if there's room for
// that, and otherwise moves.
part of journal

// Returns false, with nothing changed, if there's no room.
pub fn Journal.resize(edit self, edit blocks: Blocks, home: Extent, size: Extent) -> Bool {
  spec before = (old self).state(old blocks)
  proved require @is_valid(blocks), blocks.view(home).is_marked
  claim @has_resized_if(result, blocks, old self, old blocks, home, size)
  claim @live_space - old @live_space
    == if result {
      blocks.head(home).footprint(home) - before.head(home).footprint(home)
    } else {
      0
    }

  claim result
    or (old self).is_older_block(old blocks, home)
    or size > before.head(home).size() and blocks.has_no_room_for(space_for(size))

  proof {
    look_at(before, home)
    look_at(before, before.storage(home))
  }

  if @is_older(blocks, blocks.storage(home)) { return @resize_older(edit blocks, home, size) }
  growth = blocks.resize(home, size) else return false
  @live_space += growth
  @ledger = proof_only(@ledger.resize(home, before.storage(home), blocks.head(home).storage()))
  proof {
    viewing.read_view(blocks.region, blocks.head(home).storage())
    resizing_new_storage_is_sound(before, @state(blocks), home, size)
  }

  true
}

fn Journal.resize_older(edit self, edit blocks: Blocks, home: Extent, size: Extent) -> Bool {
  spec before = (old self).state(old blocks)
  proved require @is_valid(blocks),
    blocks.view(home).is_marked,
    before.is_older(before.storage(home))
  claim @has_resized_if(result, blocks, old self, old blocks, home, size)
  claim @live_space - old @live_space
    == if result {
      blocks.head(home).footprint(home) - before.head(home).footprint(home)
    } else {
      0
    }

  proof look_at(before, home)
  if size == blocks.size(home) { return true }
  old_footprint = blocks.footprint(home)
  is_resized = @resize_in_place(edit blocks, home, size)
    or size > blocks.size(home) and @move_and_grow(edit blocks, home, size)
  if not is_resized { return false }
  proof look_at(@state(blocks), home)
  prove viewing.has_new_size(blocks.views(), before.views, home, size)
  @live_space += blocks.footprint(home) - old_footprint
  true
}

fn Journal.resize_in_place(edit self, edit blocks: Blocks, home: Extent, size: Extent) -> Bool {
  spec before = (old self).state(old blocks)
  proved require @is_valid(blocks),
    blocks.view(home).is_marked,
    before.is_older(before.storage(home))
  claim @has_resized_if(result, blocks, old self, old blocks, home, size)
  claim if not result {
    identical(@ledger, before.ledger) and keeps_block(blocks.views(), before.views, home)
  }

  proof {
    look_at(before, home)
    look_at(before, before.storage(home))
    viewing.read_view(blocks.region, before.storage(home))
  }

  // The storage is extended first, so that the records can't get in its way.
  spec storage = before.storage(home)
  extension = blocks.extend_tentatively(blocks.storage(home), storage_for(size)) else return false
  spec extended = @state(blocks)
  proof extending_is_sound(before, extended, storage)

  growth = plan_growth(blocks, home, size, extension.old_size)
  if not @record_in_place(edit blocks, home, extension.old_size, growth.saved) {
    blocks.retract(extension, proof_only(old blocks))
    proof extending_is_sound(before, @state(blocks), storage)
    return false
  }

  spec recorded = @state(blocks)
  if growth.cleared > 0 { blocks.clear_after(home, growth.cleared) }
  blocks.set_contents(home, blocks.offset(home), size)
  proof setting_size_is_sound(recorded, @state(blocks), @lists.resized, home, size)
  prove identical(recorded.view(home), extended.view(home))
    and identical(recorded.view(storage), extended.view(storage))
  prove same_blocks_except(blocks.views(), before.views, home)
  prove viewing.has_new_size(blocks.views(), before.views, home, size)
  true
}

// How many of the bytes after an older block's end are saved, and how many are then cleared, when
// it's resized in place.
data Growth { saved: Extent = 0, cleared: Extent = 0 }

// Shrinking an older block leaves the bytes that were cut off where they are, for a rollback. So
// those that it grows over again have to be saved, before they turn to zeros. The storage's size is
// from before it was extended.
inline fn plan_growth(blocks: Blocks, home: Extent, size: Extent, storage_size: Extent) -> Growth {
  spec storage = blocks.head(home).storage()
  spec was = blocks.head(home).size()
  proved require blocks.has_block(home), blocks.has_bytes(storage, was, storage_size - 32)
  proved require storage_size % 16 == 0
  claim if size <= was { result.saved == 0 and result.cleared == 0 }
  claim if size > was {
    size <= was + result.cleared <= rounded(size) and was + result.saved <= storage_size - 32
  }

  // No rollback could miss a byte that's cleared, since it was saved, was 0 or was just added.
  claim every at in was + result.saved..min(was + result.cleared, storage_size - 32) {
    blocks.view(storage).byte(at) == 0
  }

  proof viewing.read_contents(blocks.region, storage)

  if size <= blocks.size(home) { return Growth {} }
  start = blocks.offset(home) + blocks.size(home)
  storage_end = blocks.storage(home) + storage_size

  // Only the old storage has cut-off bytes. It may end in padding that was never part of the block,
  // and so is zeros. Those aren't saved, and nothing is if there are only zeros.
  var end = min(blocks.offset(home) + size, storage_end)
  while end > max(start, storage_end - granule) and blocks.region.bytes[end - 1] == 0 { end -= 1 }
  saved = if blocks.region.bytes[start..end].all(byte => byte == 0) { 0 } else { end - start }

  // Cut-off bytes past the new size aren't saved, so they have to stay. But padding in space that
  // was just added is cleared, or a later growth would take it for cut-off bytes.
  zeros_end = if storage_for(size) > storage_size { round_up(size) } else { size }
  Growth { saved, cleared: zeros_end - blocks.size(home) }
}

// Makes the record of a resize in place, and one for this many cut-off bytes if there are any.
// Returns false, and keeps neither, unless there's room for both.
inline fn Journal.record_in_place(
  edit self,
  edit blocks: Blocks,
  home: Extent,
  storage_size: Extent,
  cut_off: Extent,
) -> Bool {
  spec before = (old self).state(old blocks)
  spec storage = before.storage(home)
  spec was = before.head(home).size()
  spec slack = slack_for(storage, storage_size, before.size(storage))
  proved require @can_record(blocks, home, slack), before.needs_only(storage, storage_size)
  proved require space_for(was) <= storage_size <= before.size(storage),
    storage_size % 16 == 0,
    was + cut_off <= storage_size - 32
  claim if result {
    @only_added_records(blocks, old self, old blocks)
      and @state(blocks).can_resize_in_place(@lists.resized, home, storage_size)
      and @can_write(blocks, home, was, was + cut_off)
  }

  claim if not result { blocks.is_valid() and @state(blocks).has_taken_back(before) }

  proof {
    look_at(before, home)
    look_at_levels(before)
  }

  // The larger record goes first, since the other could split the only run that fits it.
  if cut_off > 0 {
    end = blocks.offset(home) + blocks.size(home)
    if not @record_write(edit blocks, home, end, cut_off, proof_only(slack)) { return false }
  }

  spec saved = @state(blocks)
  prove saved.needs_only(storage, storage_size)
  if not @record_resize(edit blocks, home, storage_size) {
    if cut_off > 0 { @drop_last_write(edit blocks) }
    @ledger = proof_only(before.ledger)
    return false
  }

  proof {
    look_at(saved, @lists.resized)
    recording_resize_is_sound(saved, @state(blocks), @lists.resized, home, storage_size)
    if cut_off > 0 { new_record_saves_its_bytes(@state(blocks), @lists.written) }
  }

  true
}

// Releases the record that was just made for a write, which hasn't happened.
inline fn Journal.drop_last_write(edit self, edit blocks: Blocks) {
  record = @lists.written
  @lists.written = blocks.field(record, next_field)
  @release_record(edit blocks, record)
}

// The annex is a new span, so later changes to the block in this savepoint need no records.
fn Journal.move_and_grow(edit self, edit blocks: Blocks, home: Extent, size: Extent) -> Bool {
  spec before = (old self).state(old blocks)
  proved require @is_valid(blocks),
    blocks.view(home).is_marked,
    before.is_older(before.storage(home)),
    size > before.head(home).size()
  claim @has_resized_if(result, blocks, old self, old blocks, home, size)

  proof look_at(before, home)

  annex = blocks.reserve(storage_for(size)) else return false
  if not @record_resize(edit blocks, home, moved) {
    blocks.release(annex)
    proof extending_is_sound(before, @state(blocks), home)
    return false
  }

  blocks.grow_into(home, annex, size)
  @ledger = proof_only(@ledger.add_storage(annex, :annex, home))
  proof moving_is_sound(before, @state(blocks), @lists.resized, home, annex, size)
  true
}

fn Journal.record_resize(
  edit self,
  edit blocks: Blocks,
  home: Extent,
  storage_size: Extent,
) -> Bool {
  spec before = (old self).state(old blocks)
  proved require blocks.has_block(home)
  claim if result {
    blocks.is_valid() and @state(blocks).has_recorded(before, @lists.resized, home, storage_size)
  }

  claim if result {
    blocks.has_gained(old blocks, @lists.resized, resize_record_size)
  }

  claim if not result { identical(self, old self) and identical(blocks, old blocks) }

  serial = blocks.serial(blocks.storage(home))
  record = @new_record(edit blocks, resize_record_size, @lists.resized, serial) else return false
  blocks.set_field(record, resize_home_field, home)
  blocks.set_field(record, resize_size_field, blocks.size(home))
  blocks.set_field(record, resize_offset_field, blocks.offset(home))
  blocks.set_field(record, resize_storage_field, storage_size)
  @lists.resized = record
  @note_change(serial)
  @ledger = proof_only(@ledger.add_record(record, :resize, before.storage(home)))
  true
}
