// Carries the open savepoints over to a region of another size.
part of journal

// Returns false, with nothing changed, if what's in use doesn't fit in this size.
pub fn Journal.resize_region(edit self, edit blocks: Blocks, size: Extent) -> Bool {
  spans = blocks.spans()
  frames = @frame_records(blocks)
  records = @entries(blocks, :write) + @entries(blocks, :resize) + frames
  moves = plan_moves(spans, Set.of(records), size - size % granule) else return false

  // No block leads to a record, so these are all the links that could need to change.
  var resized = blocks.copy_to_region(size, spans, moves)
  resized.redirect(blocks, moves, records, next_field)
  resized.redirect(blocks, moves, frames, frame_written_field)
  resized.redirect(blocks, moves, frames, frame_resized_field)
  @frame = @frame.redirected(moves)
  @lists = @lists.redirected(moves)
  blocks = resized
  true
}

fn Lists.redirected(self, moves: Moves) -> Lists {
  Lists { ..self, written: destination(moves, @written), resized: destination(moves, @resized) }
}

fn Frame.redirected(self, moves: Moves) -> Frame {
  Frame {
    ..self,
    lists_at_start: @lists_at_start.redirected(moves),
    outer: destination(moves, @outer),
  }
}

// All the entries of a list, newest first.
fn Journal.entries(self, blocks: Blocks, change: Change) -> List<Extent> {
  var entries = List<Extent>(), entry = @lists.first(change)
  while entry != nowhere {
    entries.push(entry)
    entry = blocks.field(entry, next_field)
  }

  entries
}

// The records that hold the enclosing savepoints' frames, innermost first.
fn Journal.frame_records(self, blocks: Blocks) -> List<Extent> {
  var records = List<Extent>(), record = @frame.outer
  while record != nowhere {
    records.push(record)
    record = blocks.field(record, next_field)
  }

  records
}
