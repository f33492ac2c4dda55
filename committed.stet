// Reads what a rollback of every open savepoint would leave, without undoing anything.
part of journal

// The committed blocks, oldest first.
pub fn Journal.committed_places(self, blocks: Blocks) -> List<Place> {
  proved require @is_valid(blocks)

  var homes = blocks.homes().filter(home => @depth == 0 or blocks.serial(home) < @outermost_serial)
  homes.append(@entries_to_undo(blocks, :free))

  // A block's earliest record comes last, and so replaces its others.
  resizes = @entries_to_undo(blocks, :resize)
  first_resizes = Map.of(resizes, record => (blocks.field(record, resize_home_field), record))
  var places = homes.map(home => place_before(blocks, home, first_resizes.get(home)))
  places.sort_by(place => place.serial)
  places
}

// Where a block was before this resize, or where it is if there's none.
fn place_before(blocks: Blocks, home: Extent, resize: Extent?) -> Place {
  serial = blocks.serial(home)
  record = resize
    else return Place { home, serial, offset: blocks.offset(home), size: blocks.size(home) }

  offset = blocks.field(record, resize_offset_field)
  Place { home, serial, offset, size: blocks.field(record, resize_size_field) }
}

// Appends the contents of these committed blocks. Each one's storage is still there, even if it has
// since been resized or freed, so only the writes need undoing, and that's done in the copy.
pub fn Journal.put_committed(self, blocks: Blocks, places: [Place], edit out: List<u8>) {
  proved require @is_valid(blocks)

  // A write's record doesn't say where its storage begins, so that's found by a search.
  spans = blocks.region.spans()
  writes = @entries_to_undo(blocks, :write)
    .group_by(record => span_around(spans, blocks.field(record, write_offset_field)))
  for place in places {
    start = out.size
    out.extend(blocks.region.bytes[place.offset..place.offset + place.size])
    if writes.get(place.storage()) is some(records) {
      undo_writes(blocks, records, place.offset, edit out[start..])
    }
  }
}

fn span_around(spans: [Extent], offset: Extent) -> Int {
  spans[spans.partition_point(span => span < offset) - 1]
}

// The contents are a copy of the bytes at this offset. A record may reach past their end, if the
// block has grown.
fn undo_writes(blocks: Blocks, records: [Extent], offset: Extent, edit contents: [u8]) {
  for record in records {
    at = blocks.field(record, write_offset_field) - offset
    size = min(blocks.field(record, write_size_field), contents.size - at)
    saved = record + saved_field
    if size > 0 {
      contents[at..at + size].copy_from(blocks.region.bytes[saved..saved + size])
    }
  }
}

// The entries of a list that are about committed spans, newest first.
fn Journal.entries_to_undo(self, blocks: Blocks, change: Change) -> List<Extent> {
  var entries = List<Extent>(), entry = @lists.first(change)
  while entry != nowhere {
    if blocks.serial(entry) < @outermost_serial { entries.push(entry) }
    entry = blocks.field(entry, next_field)
  }

  entries
}
