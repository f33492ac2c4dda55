// Carries the open savepoints over to a region of another size.
part of journal

// The spans are all that are in use, lowest first. The records are those that may move, and the
// frames are those of the records that hold a savepoint's frame.
data Relocation { spans: List<Span>, records: List<Extent>, frames: List<Extent>, moves: Moves }

// Returns false, with nothing changed, if what's in use doesn't fit in this size.
pub fn Journal.resize_region(edit self, edit blocks: Blocks, size: Extent) -> Bool {
  spec before = (old self).state(old blocks)
  proved require @is_valid(blocks)
  claim if not result { identical(self, old self) and identical(blocks, old blocks) }
  claim result == (old self).fits_in(old blocks, size)
  claim result or any span: Extent { before.size(span) > 0 and span + before.size(span) > size }
  claim if result {
    @is_valid(blocks)
      and @has_savepoints_of(old self)
      and same_blocks_except(blocks.views(), before.views, nowhere)
      and blocks.last_serial == before.last_serial
      and blocks.region.size == size - size % granule
      and blocks.region.free_space - old blocks.region.free_space
        == blocks.region.size - old blocks.region.size
  }

  proof {
    viewing.views_are_placed(blocks.region)
    spans_have_roles(before)
  }

  Relocation { spans, records, frames, moves } = @plan_relocation(blocks, size) else return false

  // No block leads to a record, so these are all the links that could need to change.
  var resized = blocks.copy_to_region(size, spans, moves)
  resized.redirect(blocks, moves, records, next_field)
  resized.redirect(blocks, moves, frames, frame_written_field)
  resized.redirect(blocks, moves, frames, frame_resized_field)
  @frame = @frame.redirected(moves)
  @lists = @lists.redirected(moves)
  @ledger = proof_only(before.relocated_ledger(moves))
  blocks = resized

  // Every link to a record has followed it, which is all that the journal needs to stay sound.
  prove @state(blocks).has_relocated(before, moves)
  proof relocating_is_sound(before, @state(blocks), moves)
  true
}

// Only claims call this, to compare two sizes for one heap.
pub fn Journal.fits_in(self, blocks: Blocks, size: Extent) -> Bool {
  proved require @is_valid(blocks)

  @plan_relocation(blocks, size) is not none
}

// Returns none if what's in use doesn't fit in this size.
fn Journal.plan_relocation(self, blocks: Blocks, size: Extent) -> Relocation? {
  proved require @is_valid(blocks)
  claim if result is some(plan) {
    every span: Extent { plan.records.has(span) == @state(blocks).is_record(span) }
  }

  spans = blocks.spans()
  frames = @frame_records(blocks)
  records = @entries(blocks, :write, :any_span) + @entries(blocks, :resize, :any_span) + frames
  moves = try plan_moves(spans, Set.of(records), size - size % granule)
  Relocation { spans, records, frames, moves }
}

fn Lists.redirected(self, moves: Moves) -> Lists {
  Lists { ..self, written: destination(moves, @written), resized: destination(moves, @resized) }
}

fn Frame.redirected(self, moves: Moves) -> Frame {
  Frame {
    ..self,
    lists_at_start: @lists_at_start.redirected(moves),
    outer: destination(moves, @outer),
  }
}

// The records that hold the enclosing savepoints' frames, innermost first.
fn Journal.frame_records(self, blocks: Blocks) -> List<Extent> {
  spec state = @state(blocks)
  proved require @is_valid(blocks)
  claim every record: Extent { result.has(record) == (state.role(record) is :frame) }

  var records = List<Extent>(), record = @frame.outer
  spec var depth = state.depth
  while record != nowhere {
    invariant 0 <= depth <= state.depth and record == state.level(depth).frame.outer
    invariant every other: Extent {
      records.has(other) == (state.role(other) is :frame and state.owner(other) > depth)
    }

    proof look_at_frame(state, depth)
    records.push(record)
    spec depth = depth - 1
    record = blocks.field(record, next_field)
  }

  proof look_at_frame(state, depth)
  records
}
