// The private steps that prove the claims in savepoints.stet and promises.stet.
part of savepoints

spec fn shows(views: Table<View>, home: u32) -> Bool {
  head = views.get(home).head
  if block_at(views, home) is some(contents) {
    views.get(home).is_marked
      and contents.serial == head.serial
      and contents.offset == head.offset()
      and contents.bytes.size == max(head.size(), 0)
      and every at in 0..head.size() { contents.bytes[at] == views.get(head.storage()).byte(at) }
  } else {
    not views.get(home).is_marked
  }
}

proof fn show_block(views: Table<View>, home: u32) { claim shows(views, home) }

spec fn SavepointHeap.has_found(self, block: Block) -> Bool {
  @blocks.view(block.home).is_marked
    and @blocks.has_block(block.home)
    and @blocks.head(block.home).size() >= 0
    and shows(@blocks.views(), block.home)
}

proof fn look_up(heap: SavepointHeap, block: Block) {
  claim heap.journal.is_valid(heap.blocks) and shows(heap.blocks.views(), block.home)
  claim if heap.blocks.view(block.home).is_marked { heap.has_found(block) and block.home % 16 == 0 }

  journals.look_at_block(heap.journal, heap.blocks, block.home)
  viewing.read_view(heap.blocks.region, block.home)
}

proof fn released_block_leaves_room(before: Blocks, after: Blocks, home: u32) {
  spec storage = before.head(home).storage()
  spec size = space_for(before.head(home).size())

  require before.has_block(home),
    after.is_valid(),
    after.has_released(before, home),
    after.region.size == before.region.size

  claim not after.has_no_room_for(size)

  viewing.views_are_placed(before.region)
  viewing.views_are_placed(after.region)
  viewing.read_view(before.region, storage)
  prove is_unused(after.region.taken, storage, size)
}

proof fn blocks_are_inside(heap: SavepointHeap, block: Block) {
  claim not heap.reaches_past(block, heap.region_size())

  look_up(heap, block)
  blocks_never_overlap(heap, block, block)
  viewing.read_view(heap.blocks.region, block.home)
}

proof fn some_block_reaches_past(heap: SavepointHeap, size: Extent) {
  require heap.depth() == 0
  require any span: Extent {
    heap.blocks.view(span).size > 0 and span + heap.blocks.view(span).size > size
  }

  claim any block: Block { heap.reaches_past(block, size - size % 16) }

  prove every span: Extent {
    if heap.blocks.view(span).size > 0 and span + heap.blocks.view(span).size > size {
      any block: Block { heap.reaches_past(block, size - size % 16) }
    }
  } by {
    journals.look_at_owner(heap.journal, heap.blocks, span)
    home = u32(heap.journal.home_of(heap.blocks, span))
    block = Block { home, serial: heap.blocks.serial(home) }
    look_up(heap, block)
    viewing.read_view(heap.blocks.region, span)
    prove heap.reaches_past(block, size - size % 16)
  }
}

// Ends the proof of a call that changes at most one block.
proof fn counts_follow(before: SavepointHeap, journal: Journal, blocks: Blocks, home: u32) {
  spec was = before.blocks.view(home)
  spec now = blocks.view(home)

  require journal.only_changed_block(blocks, before.journal, before.blocks, home),
    journal.committed_space == before.journal.committed_space
  require journal.live_space - before.journal.live_space
    == (if now.is_marked { now.head.footprint(home) } else { 0 })
      - if was.is_marked { was.head.footprint(home) } else { 0 }

  claim journal.is_valid_with(blocks)

  journals.look_at_block(before.journal, before.blocks, home)
  journals.look_at_block(journal, blocks, home)
  journals.counts_stay_true(before.journal, before.blocks, journal, blocks, home)
}

// Ends the proof of a call that changes no block, and opens no savepoint.
proof fn counts_stay(before: SavepointHeap, journal: Journal, blocks: Blocks) {
  require journal.is_valid(blocks),
    viewing.same_blocks_except(blocks.views(), before.blocks.views(), max_size)
  require 0 <= journal.depth <= before.journal.depth,
    journal.shares_savepoints(before.journal, journal.depth)
  require journal.live_space == before.journal.live_space,
    journal.committed_space == before.journal.committed_space
  claim journal.is_valid_with(blocks)

  journals.counts_stay_true(before.journal, before.blocks, journal, blocks, max_size)
}
