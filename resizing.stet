// Resizes a block, in a way that a rollback can undo.
part of journal

// Returns false, with nothing changed, if there's no room.
pub fn Journal.resize(edit self, edit blocks: Blocks, home: Extent, size: Extent) -> Bool {
  spec before = (old self).state(old blocks)
  proved require @is_valid(blocks), blocks.view(home).is_marked
  claim @has_resized_if(result, blocks, old self, old blocks, home, size)
  claim @live_space - old @live_space
    == if result {
      blocks.head(home).footprint(home) - before.head(home).footprint(home)
    } else {
      0
    }

  claim result
    or (old self).is_older_block(old blocks, home)
    or size > before.head(home).size() and blocks.has_no_room_for(space_for(size))

  proof {
    look_at(before, home)
    look_at(before, before.storage(home))
  }

  if @is_older(blocks, blocks.storage(home)) { return @resize_older(edit blocks, home, size) }
  growth = blocks.resize(home, size) else return false
  @live_space += growth
  @ledger = proof_only(@ledger.resize(home, before.storage(home), blocks.head(home).storage()))
  proof {
    viewing.read_view(blocks.region, blocks.head(home).storage())
    resizing_new_storage_is_sound(before, @state(blocks), home, size)
  }

  true
}

fn Journal.resize_older(edit self, edit blocks: Blocks, home: Extent, size: Extent) -> Bool {
  spec before = (old self).state(old blocks)
  proved require @is_valid(blocks),
    blocks.view(home).is_marked,
    before.is_older(before.storage(home))
  claim @has_resized_if(result, blocks, old self, old blocks, home, size)
  claim @live_space - old @live_space
    == if result {
      blocks.head(home).footprint(home) - before.head(home).footprint(home)
    } else {
      0
    }

  proof look_at(before, home)
  if size == blocks.size(home) { return true }
  old_footprint = blocks.footprint(home)
  is_resized = @resize_in_place(edit blocks, home, size)
    or size > blocks.size(home) and @move_and_grow(edit blocks, home, size)
  if not is_resized { return false }
  proof look_at(@state(blocks), home)
  @live_space += blocks.footprint(home) - old_footprint
  true
}

fn Journal.resize_in_place(edit self, edit blocks: Blocks, home: Extent, size: Extent) -> Bool {
  spec before = (old self).state(old blocks)
  proved require @is_valid(blocks),
    blocks.view(home).is_marked,
    before.is_older(before.storage(home))
  claim @has_resized_if(result, blocks, old self, old blocks, home, size)
  claim if not result {
    identical(@ledger, before.ledger) and keeps_block(blocks.views(), before.views, home)
  }

  proof {
    look_at(before, home)
    look_at(before, before.storage(home))
    viewing.read_view(blocks.region, before.storage(home))
  }

  storage = blocks.storage(home)
  storage_size = blocks.span_size(storage)
  hole_ahead = blocks.region.hole_ahead_of_next(storage)
  if not blocks.extend(storage, storage_for(size)) { return false }

  spec extended = @state(blocks)
  spec slack = slack_for(storage, storage_size, extended.size(storage))
  proof extending_is_sound(before, extended, storage)

  // The records are made after the storage is extended, so that they can't get in its way. The
  // larger goes first, since the other could split the only run that fits it.
  written = @lists.written
  if @save_cut_off_bytes(edit blocks, home, size, storage + storage_size, proof_only(slack)) {
    spec saved = @state(blocks)
    if @record_resize(edit blocks, home, storage_size) {
      spec recorded = @state(blocks)
      proof {
        look_at(saved, @lists.resized)
        recording_is_sound(saved, recorded, @lists.resized, home, storage_size)
        if @lists.written != written {
          look_at_levels(extended)
          new_record_saves_its_bytes(recorded, @lists.written)
        }
      }

      // Cut-off bytes past the new size haven't been saved, so they have to stay. But padding in
      // space that was just added is cleared, or a later growth would take it for cut-off bytes.
      zeros_end = if storage_for(size) > storage_size { round_up(size) } else { size }
      blocks.set_size(home, size, zeros_end)
      proof setting_size_is_sound(recorded, @state(blocks), @lists.resized, home, size)
      return true
    }

    if @lists.written != written {
      @release_record(edit blocks, @lists.written)
      @lists.written = written
    }
  }

  // The space goes back in the opposite order, which leaves every bin as it was.
  if storage_for(size) > storage_size {
    blocks.trim_span(storage, storage_size)
    if hole_ahead is some(ahead) {
      proof free_run_is_kept(old blocks, blocks, ahead)
      blocks.put_back_behind(ahead)
    }
  }

  @ledger = proof_only(before.ledger)
  proof extending_is_sound(before, @state(blocks), storage)
  false
}

// The annex is a new span, so later changes to the block in this savepoint need no records.
fn Journal.move_and_grow(edit self, edit blocks: Blocks, home: Extent, size: Extent) -> Bool {
  spec before = (old self).state(old blocks)
  proved require @is_valid(blocks),
    blocks.view(home).is_marked,
    before.is_older(before.storage(home)),
    size > before.head(home).size()
  claim @has_resized_if(result, blocks, old self, old blocks, home, size)

  proof look_at(before, home)

  annex = blocks.reserve(storage_for(size)) else return false
  if not @record_resize(edit blocks, home, moved) {
    blocks.release(annex)
    proof extending_is_sound(before, @state(blocks), home)
    return false
  }

  blocks.grow_into(home, annex, size)
  @ledger = proof_only(@ledger.add_storage(annex, :annex, home))
  proof moving_is_sound(before, @state(blocks), @lists.resized, home, annex, size)
  true
}

fn Journal.record_resize(
  edit self,
  edit blocks: Blocks,
  home: Extent,
  storage_size: Extent,
) -> Bool {
  spec before = (old self).state(old blocks)
  proved require blocks.has_block(home)
  claim if result {
    blocks.is_valid() and @state(blocks).has_recorded(before, @lists.resized, home, storage_size)
  }

  claim if result {
    blocks.has_gained(old blocks, @lists.resized, resize_record_size)
  }

  claim if not result { identical(self, old self) and identical(blocks, old blocks) }

  serial = blocks.serial(blocks.storage(home))
  record = @new_record(edit blocks, resize_record_size, @lists.resized, serial) else return false
  blocks.set_field(record, resize_home_field, home)
  blocks.set_field(record, resize_size_field, blocks.size(home))
  blocks.set_field(record, resize_offset_field, blocks.offset(home))
  blocks.set_field(record, resize_storage_field, storage_size)
  @lists.resized = record
  @note_change(serial)
  @ledger = proof_only(@ledger.add_record(record, :resize, before.storage(home)))
  true
}

// Shrinking an older block leaves the bytes that were cut off where they are, for a rollback. So
// those that it grows over again have to be saved, before they turn to zeros.
fn Journal.save_cut_off_bytes(
  edit self,
  edit blocks: Blocks,
  home: Extent,
  size: Extent,
  storage_end: Int,
  slack: ProofOnly<Slack>,
) -> Bool {
  spec before = (old self).state(old blocks)
  spec storage = before.storage(home)
  spec old_size = before.head(home).size()
  spec extent = storage_end - storage
  spec reach = min(size, extent - 32)
  proved require @can_record(blocks, home, slack),
    blocks.has_bytes(storage, old_size, extent - 32),
    before.needs_only(storage, extent)
  claim if result {
    @can_record(blocks, home, slack)
      and @state(blocks).needs_only(storage, extent)
      and same_blocks_except(blocks.views(), before.views, nowhere)
  }

  claim if @lists.written == before.lists.written {
    identical(self, old self)
      and identical(blocks, old blocks)
      and (not result
        or size <= old_size
        or every at in old_size..reach { before.view(storage).byte(at) == 0 })
  } else {
    saved = blocks.head(@lists.written).word_20
    result
      and @state(blocks).has_saved(before, @lists.written, storage, old_size, old_size + saved)
      and blocks.has_gained(old blocks, @lists.written, rounded(saved_field + saved))
      and every at in old_size + saved..reach { before.view(storage).byte(at) == 0 }
  }

  proof {
    look_at(before, home)
    viewing.read_contents(blocks.region, storage)
  }

  if size < blocks.size(home) { return true }
  start = blocks.offset(home) + blocks.size(home)
  new_end = min(blocks.offset(home) + size, storage_end)

  // The storage may end in padding that was never part of the block, and so is zeros.
  end = start_of_zeros(blocks.region.bytes, max(start, storage_end - granule), new_end)
  are_zeros(blocks.region.bytes, start, end)
    or @record_write(edit blocks, home, start, end - start, slack)
}

// Steps back from the end over any zeros, but not past the limit.
inline fn start_of_zeros(bytes: [u8], limit: Size, end: Size) -> Size {
  claim min(limit, end) <= result <= end and every at in result..end { byte_at(bytes, at) == 0 }

  var start = end
  while start > limit and bytes[start - 1] == 0 { start -= 1 }
  start
}

inline fn are_zeros(bytes: [u8], from: Size, to: Size) -> Bool {
  claim if result {
    every at in from..to { byte_at(bytes, at) == 0 }
  }

  bytes[from..to].all(byte => byte == 0)
}
