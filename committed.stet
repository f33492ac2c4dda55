// Reads what a rollback of every open savepoint would leave, without undoing anything.
part of journal

// The committed blocks, oldest first.
pub fn Journal.committed_places(self, blocks: Blocks) -> List<Place> {
  proved require @is_valid(blocks)
  claim has_places(@committed_views(blocks), result)

  first_resizes = @first_resizes(blocks)
  var places =
    @committed_homes(blocks).map(home => @committed_place(blocks, home, first_resizes.get(home)))
  prove every home: Int {
    if @committed_views(blocks).get(home).is_marked { 0 <= home < nowhere }
  } by {
    look_at_committed_home(@state(blocks), home)
  }

  prove has_places(@committed_views(blocks), places)
  places.sort_by(place => place.serial)
  places
}

fn Journal.committed_homes(self, blocks: Blocks) -> List<Extent> {
  spec state = @state(blocks)
  proved require @is_valid(blocks)
  claim every home: Extent { result.has(home) == state.committed().get(home).is_marked }

  proof look_at_blocks(self, blocks)
  homes = blocks.homes()
  kept = homes.filter(home => @depth == 0 or blocks.serial(home) < @outermost_serial)
  freed = @entries(blocks, :free, :committed_span)
  prove every home: Extent {
    (kept.has(home) or freed.has(home)) == state.committed().get(home).is_marked
  } by {
    look_at_committed_home(state, home)
    prove homes.has(home) == state.view(home).is_marked
    prove kept.has(home)
      == (homes.has(home) and (@depth == 0 or state.head(home).serial < @outermost_serial))
    prove freed.has(home) == state.must_undo(:freed, home)
  }

  kept + freed
}

// The earliest record of each committed block that has been resized, by its home.
fn Journal.first_resizes(self, blocks: Blocks) -> Map<Extent, Extent> {
  proved require @is_valid(blocks)
  claim every home: Extent { @state(blocks).is_first_resize(home, result.get(home)) }

  spec state = @state(blocks)
  var firsts = Map<Extent, Extent>()
  records = @entries(blocks, :resize, :committed_span)
  for i, record in records {
    invariant every home, first in firsts { records[..i].has(first) and state.home(first) == home }
    invariant every seen in records[..i] {
      firsts.get(state.home(seen)) is some(first) and state.time(first) <= state.time(seen)
    }

    proof look_at_entry(state, record)
    firsts[blocks.field(record, resize_home_field)] = record
  }

  firsts
}

fn Journal.committed_place(self, blocks: Blocks, home: Extent, first_resize: Extent?) -> Place {
  proved require @is_valid(blocks), @committed_views(blocks).get(home).is_marked
  proved require @state(blocks).is_first_resize(home, first_resize)
  claim result.home == home and has_place(@committed_views(blocks), result)

  proof look_at_committed_place(@state(blocks), home, first_resize)
  (offset, size) = if first_resize is some(record) {
    (blocks.field(record, resize_offset_field), blocks.field(record, resize_size_field))
  } else {
    (blocks.offset(home), blocks.size(home))
  }

  Place { home, serial: blocks.serial(home), offset, size }
}

// Appends the contents of these committed blocks. Each one's storage is still there, even if it has
// since been resized or freed, so only the writes need undoing, and that's done in the copy.
pub fn Journal.put_committed(self, blocks: Blocks, places: [Place], edit out: List<u8>) {
  spec committed = @committed_views(blocks)
  proved require @is_valid(blocks), has_places(committed, places)
  claim (old out).is_prefix_of(out) and out.size == old out.size + size_before(places, places.size)
  claim has_contents(committed, places, places.size, out, old out.size)

  writes = @writes_by_storage(blocks)
  for i, place in places {
    // The blocks so far have their committed contents there, one after another.
    invariant has_contents(committed, places, i, out, old out.size)
    invariant (old out).is_prefix_of(out) and out.size == old out.size + size_before(places, i)

    spec before = out
    @put_undone(blocks, place, writes.get(place.storage()) else [], edit out)
    proof appending_keeps_contents(committed, places, i, before, out, old out.size)
  }
}

// The records of the writes to each committed storage, newest first.
fn Journal.writes_by_storage(self, blocks: Blocks) -> Map<Int, List<Extent>> {
  proved require @is_valid(blocks)
  claim every storage: Int {
    @state(blocks).are_writes_to(storage, result.get(storage) else [])
  }

  spec state = @state(blocks)
  var writes = Map<Int, List<Extent>>()
  spans = blocks.region.spans()
  records = @entries(blocks, :write, :committed_span)
  for i, record in records {
    invariant every storage: Int {
      state.are_owned_among(storage, writes.get(storage) else [], records[..i])
    }

    spec before = writes
    writes.get_or_insert(@storage_written(blocks, spans, record), []).push(record)
    prove every storage: Int {
      state.are_owned_among(storage, writes.get(storage) else [], records[..i + 1])
    } by {
      spec group = before.get(storage) else []
      one_more_is_owned(state, storage, group, records, i)
    }
  }

  writes
}

// A write's record doesn't say where its storage begins, so that's found by a search.
fn Journal.storage_written(self, blocks: Blocks, spans: [Extent], record: Extent) -> Int {
  proved require @is_valid(blocks), @ledger.role(record) is :write
  proved require blocks.region.has_spans_below(spans, blocks.region.size)
  claim result == @state(blocks).owner(record)

  proof {
    look_at(@state(blocks), record)
    viewing.views_are_placed(blocks.region)
    regions.spans_are_apart(blocks.region)
  }

  offset = blocks.field(record, write_offset_field)
  spans[spans.partition_point(span => span < offset) - 1]
}

// Appends a committed block's contents, with these writes undone.
fn Journal.put_undone(self, blocks: Blocks, place: Place, writes: [Extent], edit out: List<u8>) {
  spec state = @state(blocks)
  spec storage = place.offset - 32
  proved require @is_valid(blocks),
    has_place(state.committed(), place),
    state.are_writes_to(storage, writes)
  claim (old out).is_prefix_of(out) and out.size == old out.size + place.size
  claim has_content(state.committed(), place, out, old out.size)

  proof {
    look_at_committed_storage(state, place)
    unsaved_bytes_are_committed(state, storage, place.size, writes)
    viewing.read_contents(blocks.region, storage)
  }

  start = out.size
  out.extend(blocks.region.bytes[place.offset..place.offset + place.size])
  for i, record in writes {
    invariant (old out).is_prefix_of(out) and out.size == start + place.size
    invariant state.has_restored(storage, out[start..], writes, i)

    proof {
      first_saved_bytes_are_committed(state, storage, place.size, writes, i)
      viewing.read_saved(blocks.region, record)
    }

    // If the block has grown, a write may be partly or wholly past its committed size.
    at = blocks.field(record, write_offset_field) - place.offset
    size = min(blocks.field(record, write_size_field), place.size - at)
    saved = record + saved_field
    if size > 0 {
      put_bytes(edit out, start + at, blocks.region.bytes[saved..saved + size])
    }
  }
}
