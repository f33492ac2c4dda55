// The terms that savepoints.stet's claims use, and then the promises that aren't about any one
// call. The steps that prove them are in proofs/savepoints.stet.
part of savepoints

// Terms

// Where a block is, and all of its bytes.
pub spec data Found { offset: Int, bytes: List<Int> }

// What a handle finds now. The calls that read a block are proved to give exactly this.
pub spec fn SavepointHeap.find(self, block: Block) -> Found? { found_in(@blocks.views(), block) }

// What it found when the savepoint at this level was opened. The outermost is at level 1.
pub spec fn SavepointHeap.saved(self, level: Int, block: Block) -> Found? {
  found_in(@journal.snapshot(level), block)
}

spec fn found_in(views: Table<View>, block: Block) -> Found? {
  contents = block_at(views, block.home) else return none
  if block.home % 16 == 0 and contents.serial == block.serial {
    Found { offset: contents.offset, bytes: contents.bytes }
  } else {
    none
  }
}

pub spec fn SavepointHeap.is_at(self, savepoint: Savepoint, level: Int) -> Bool {
  @journal.serial_at(level) == savepoint.serial
}

pub spec fn SavepointHeap.is_open(self, savepoint: Savepoint) -> Bool {
  any level in 1..=@journal.depth { @is_at(savepoint, level) }
}

// This handle isn't one that a later savepoint could be given.
pub spec fn SavepointHeap.has_issued(self, savepoint: Savepoint) -> Bool {
  savepoint.serial <= @blocks.last_serial
}

pub spec fn SavepointHeap.is_closed(self, savepoint: Savepoint) -> Bool {
  @has_issued(savepoint) and not @is_open(savepoint)
}

// The savepoint that was at this level is closed, and so is each that was inside it.
pub spec fn SavepointHeap.has_closed_from(self, before: SavepointHeap, level: Int) -> Bool {
  every inner in level..=before.journal.depth {
    every savepoint: Savepoint {
      if before.is_at(savepoint, inner) { @is_closed(savepoint) }
    }
  }
}

pub spec fn SavepointHeap.is_older(self, block: Block) -> Bool {
  @journal.depth > 0 and @saved(@journal.depth, block) is not none
}

// No call has returned this handle so far.
pub spec fn SavepointHeap.is_yet_to_come(self, block: Block) -> Bool {
  block.serial > @blocks.last_serial
}

pub spec fn SavepointHeap.region_size(self) -> Int { @blocks.region.size }

// The region has no unused run of this many bytes.
pub spec fn SavepointHeap.has_no_room_for(self, size: Int) -> Bool { @blocks.has_no_room_for(size) }

pub spec fn SavepointHeap.has_free_runs_of(self, before: SavepointHeap) -> Bool {
  @free_space() == before.free_space() and @blocks.has_spans_of(before.blocks)
}

pub spec fn record_for(size: Int) -> Int { viewing.rounded(24 + size) }

// The savepoints up to this level have the same handles, and would restore the same blocks.
pub spec fn SavepointHeap.keeps_savepoints(self, before: SavepointHeap, depth: Int) -> Bool {
  @blocks.last_serial >= before.blocks.last_serial and every level in 1..=depth {
    @journal.serial_at(level) == before.journal.serial_at(level)
      and identical(@journal.snapshot(level), before.journal.snapshot(level))
  }
}

pub spec fn SavepointHeap.has_savepoints_of(self, before: SavepointHeap) -> Bool {
  @journal.depth == before.journal.depth and @keeps_savepoints(before, @journal.depth)
}

pub spec fn SavepointHeap.only_changed(self, before: SavepointHeap, block: Block) -> Bool {
  @has_savepoints_of(before) and every other: Block {
    other == block or identical(@find(other), before.find(other))
  }
}

pub spec fn SavepointHeap.looks_like(self, before: SavepointHeap) -> Bool {
  @has_savepoints_of(before) and every block: Block { identical(@find(block), before.find(block)) }
}

pub spec fn is_written(after: Found?, before: Found?, start: Int, bytes: [u8]) -> Bool {
  after is some(now)
    and before is some(was)
    and now.offset == was.offset
    and now.bytes.size == was.bytes.size
    and every at in 0..was.bytes.size {
      now.bytes[at]
        == if start <= at < start + bytes.size { bytes[at - start] } else { was.bytes[at] }
    }
}

pub spec fn is_resized(after: Found?, before: Found?, size: Int) -> Bool {
  after is some(now) and before is some(was) and now.bytes.size == size and every at in 0..size {
    now.bytes[at] == if at < was.bytes.size { was.bytes[at] } else { 0 }
  }
}

spec fn are_apart(a: Found, b: Found) -> Bool {
  a.offset + a.bytes.size <= b.offset or b.offset + b.bytes.size <= a.offset
}

// Some of the space that the block takes is past this offset. That counts its home, if it has
// moved.
pub spec fn SavepointHeap.reaches_past(self, block: Block, end: Int) -> Bool {
  @find(block) is some(found) and max(found.offset + found.bytes.size, block.home + 32) > end
}

// What the blocks take when nothing is held back: each one's size, rounded up to a multiple of 16,
// plus 32, and 32 more if it has moved.
pub spec fn SavepointHeap.space_of_blocks(self) -> Int { viewing.space_of(@blocks.views()) }

// The handle has been returned, and neither the heap nor any open savepoint has its block.
pub spec fn SavepointHeap.is_gone(self, block: Block) -> Bool {
  not @is_yet_to_come(block)
    and @find(block) is none
    and every level in 1..=@journal.depth { @saved(level, block) is none }
}

// What a handle would find after a rollback of every open savepoint.
pub spec fn SavepointHeap.committed(self, block: Block) -> Found? {
  if @journal.depth == 0 { @find(block) } else { @saved(1, block) }
}

// The image has just the committed blocks, and tells which handles have been given out.
pub spec fn SavepointHeap.has_image(self, image: [u8]) -> Bool {
  images.describes(image, @journal.committed_views(@blocks))
    and images.last_serial_in(image) == @blocks.last_serial
}

// Promises

// No two blocks share a byte, and each is inside the region, at a multiple of 16.
pub proof fn blocks_never_overlap(heap: SavepointHeap, a: Block, b: Block) {
  claim if heap.find(a) is some(first) and heap.find(b) is some(second) {
    (a == b or are_apart(first, second))
      and second.offset % 16 == 0
      and 0 <= second.offset
      and second.offset + second.bytes.size <= heap.region_size()
  }

  look_up(heap, a)
  if heap.find(a) is not none and heap.find(b) is not none {
    journals.blocks_are_apart(heap.journal, heap.blocks, 0, a.home, b.home)
  }
}

// If resize_region would grant a size, it would grant every larger one under the limit.
pub proof fn larger_sizes_are_granted(
  heap: SavepointHeap,
  smaller: RegionSize,
  larger: RegionSize,
) {
  require smaller <= larger
  claim if heap.journal.fits_in(heap.blocks, smaller) returns true
      and heap.journal.fits_in(heap.blocks, larger) returns is_granted {
    is_granted
  }
}

// No block has a byte of another that a rollback could bring back.
pub proof fn revivable_space_is_never_reused(heap: SavepointHeap, level: Int, a: Block, b: Block) {
  require 1 <= level <= heap.depth()
  claim if heap.saved(level, a) is some(first) and heap.find(b) is some(second) {
    a == b or are_apart(first, second)
  }

  look_up(heap, b)
  show_block(heap.journal.snapshot(level), a.home)
  if heap.saved(level, a) is not none and heap.find(b) is not none {
    journals.blocks_are_apart(heap.journal, heap.blocks, level, a.home, b.home)
  }
}

// With no savepoint open, every byte of the region is free or is part of a block.
pub proof fn no_space_is_lost(heap: SavepointHeap) {
  require heap.depth() == 0
  claim heap.free_space() + heap.space_of_blocks() == heap.region_size()

  journals.no_space_is_lost(heap.journal, heap.blocks)
}

// A reopened heap has exactly the committed blocks, with their handles, offsets and contents, and
// its old size unless another is given. That the image isn't refused is only tested.
pub proof fn reopening_gives_the_committed_work(
  heap: SavepointHeap,
  size: RegionSize?,
  block: Block,
) {
  claim if SavepointHeap.reopen(heap.save(), size) returns reopened {
    identical(reopened.find(block), heap.committed(block))
      and (size is not none or reopened.region_size() == heap.region_size())
  }

  if SavepointHeap.reopen(heap.save(), size) returns reopened {
    images.same_image_has_same_block(
      heap.save(),
      reopened.blocks.views(),
      heap.journal.committed_views(heap.blocks),
      block.home,
    )
  }
}

// Any other block from before the save is gone there, and every savepoint is closed. The claims on
// SavepointHeap say that they stay so.
pub proof fn reopening_revives_no_handle(
  heap: SavepointHeap,
  size: RegionSize?,
  block: Block,
  savepoint: Savepoint,
) {
  claim if SavepointHeap.reopen(heap.save(), size) returns reopened {
    (heap.is_yet_to_come(block) or heap.committed(block) is not none or reopened.is_gone(block))
      and (not heap.has_issued(savepoint) or reopened.is_closed(savepoint))
  }

  reopening_gives_the_committed_work(heap, size, block)
}
