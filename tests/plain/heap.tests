// This folder is a plain version of the package, with no tuning, no claims, and no `reopen` or
// `attempt`. ../same_answers.tests holds the package to its answers, so only change it when a rule
// changes or a call is added, and share no code with the package.

import ../forgery { with_checksum }
import ./blocks { Blocks }
import ./journal { Journal }
import ./region { Extent }

// A region is under 4 GiB, since offsets are stored in 32 bits.
pub type RegionSize = Extent

pub type SavepointHeap { blocks: Blocks, journal: Journal }

// Refers to a block, even after a resize moves it. Once the block is gone, its handle never finds
// another. Nothing ties a handle to one heap, so use it only with the heap that it came from.
pub type Block { home: u32, serial: u64 }

pub Block is Equal

// The size of a handle that's stored in a block, to link it to another.
pub const handle_size = 12

pub fn Block.to_bytes(self) -> [u8; handle_size] {
  var bytes = [u8(0); handle_size]
  bytes.store_le32(0, @home)
  bytes.store_le64(4, @serial)
  bytes
}

// Reads the handle at the start of these bytes, or returns none if there are too few. All zeros is
// a handle that never finds a block, so it can stand for "no link".
pub fn Block.from_bytes(bytes: [u8]) -> Block? {
  Block { home: try bytes.le32(0), serial: try bytes.le64(4) }
}

// Refers to a savepoint, until that is committed or rolled back.
pub type Savepoint { serial: u64 }

// How many of the region's bytes the open savepoints are holding, headers included.
pub data Held {
  // What rolling them all back would free: new blocks, growth and undo records.
  freed_by_rollback: Int = 0,
  // What committing them all would free: postponed frees, the space that older blocks have shrunk
  // or moved out of, and undo records.
  freed_by_commit: Int = 0,
  // The part of each of those that's undo records.
  undo_records: Int = 0,
}

// A call that fails with one of these has changed nothing.
pub type Problem = out_of_space | negative_size | out_of_bounds | no_such_block | savepoint_closed

// The size is rounded down to a multiple of 16.
pub fn SavepointHeap.new(region_size: RegionSize) -> SavepointHeap {
  SavepointHeap { blocks: Blocks.new(region_size), journal: Journal.new() }
}

// Rolls back a copy of the whole heap, and writes what's left in the format that README.md gives.
pub fn SavepointHeap.save(self) -> List<u8> {
  var kept = copy self, image = copy "SVPT".bytes
  while kept.depth() > 0 { kept.journal.roll_back(edit kept.blocks) }
  handles = kept.list()
  for number in [2, @blocks.region.bytes.size, handles.size] { image.put_le32(u32(number)) }
  image.put_le64(@blocks.last_serial)
  for block in handles {
    image.extend(block.to_bytes())
    for number in [kept.offset_of(block), kept.size_of(block)] { image.put_le32(u32(number)) }
  }

  for block in handles { image.extend(kept.bytes(block)) }
  with_checksum(image, 2)
}

// Tries every place where a block could be.
pub fn SavepointHeap.list(self) -> List<Block> {
  var found = List<Block>()
  for home in 0..@blocks.region.bytes.size by 16 {
    block = Block { home: u32(home), serial: @blocks.serial(home) }
    if @has(block) { found.push(block) }
  }

  found.sorted_by(block => block.serial)
}

pub fn SavepointHeap.resize_region(edit self, size: Int) fails Problem {
  if not @journal.resize_region(edit @blocks, checked_size(size) - size % 16) { fail :out_of_space }
}

// Makes a block of zeros, which takes its size, rounded up to a multiple of 16, plus 32 bytes.
pub fn SavepointHeap.allocate(edit self, size: Int) -> Block fails Problem {
  home = @journal.allocate(edit @blocks, checked_size(size)) else fail :out_of_space
  Block { home: u32(home), serial: @blocks.serial(home) }
}

// If the block is older than the innermost savepoint, its space is held until no rollback could
// revive it. Otherwise the space can be reused at once. This never needs memory.
pub fn SavepointHeap.free(edit self, block: Block) fails Problem {
  home = @home_of(block)
  @journal.free(edit @blocks, home)
}

// Overwrites part of a block. If the block is older than the innermost savepoint, this first saves
// what was there, which takes that many bytes plus 24, rounded up to a multiple of 16.
pub fn SavepointHeap.write(edit self, block: Block, at: Int, bytes: [u8]) fails Problem {
  edit target = @edit_bytes(block, at, bytes.size)
  target.copy_from(bytes)
}

// Lends part of a block to be changed in place. It costs the same as writing all of that part.
pub fn SavepointHeap.edit_bytes(edit self, block: Block, at: Int, size: Int) -> edit [u8]
    fails Problem {
  home = @home_of(block)
  if at < 0 or size < 0 or size > @blocks.size(home) - at { fail :out_of_bounds }
  offset = @blocks.offset(home) + at
  if not @journal.prepare_write(edit @blocks, home, offset, size) { fail :out_of_space }
  @blocks.region.bytes[offset..offset + size]
}

// Keeps the contents that fit, and any new bytes are zeros. A block that can't grow where it is
// moves, and then takes 32 more bytes. Resizing a block that's older than the innermost savepoint
// needs an undo record, even to shrink it, and the space that it gives up is held as a free's is.
pub fn SavepointHeap.resize(edit self, block: Block, size: Int) fails Problem {
  home = @home_of(block)
  if not @journal.resize(edit @blocks, home, checked_size(size)) { fail :out_of_space }
}

// Opens a savepoint inside any that are open. The outermost one takes no space, and so can't fail.
pub fn SavepointHeap.savepoint(edit self) -> Savepoint fails Problem {
  Savepoint { serial: @journal.open(edit @blocks) else fail :out_of_space }
}

// Keeps the work done since the savepoint was opened, and closes it along with any inside it. An
// enclosing savepoint can still roll that work back. This never needs memory.
pub fn SavepointHeap.commit(edit self, savepoint: Savepoint) fails Problem {
  depth = @depth_outside(savepoint)
  @journal.commit(edit @blocks, depth)
}

// Undoes the work done since the savepoint was opened, and closes it along with any inside it. This
// never needs memory, and takes time in proportion to the changes.
pub fn SavepointHeap.rollback(edit self, savepoint: Savepoint) fails Problem {
  depth = @depth_outside(savepoint)
  while @journal.depth > depth { @journal.roll_back(edit @blocks) }
}

// Says how much space uncommitted work is holding, in constant time.
pub fn SavepointHeap.held(self) -> Held {
  if @journal.depth == 0 { return Held {} }
  used = @blocks.region.bytes.size - @free_space()
  Held {
    freed_by_rollback: used - @journal.committed_space,
    freed_by_commit: used - @journal.live_space,
    undo_records: @journal.record_space,
  }
}

// How many savepoints are open.
pub fn SavepointHeap.depth(self) -> Int { @journal.depth }

pub fn SavepointHeap.has(self, block: Block) -> Bool { @blocks.has(block.home, block.serial) }

// Lends the block's contents, without copying them.
pub fn SavepointHeap.bytes(self, block: Block) -> [u8] fails Problem {
  home = @home_of(block)
  offset = @blocks.offset(home)
  @blocks.region.bytes[offset..offset + @blocks.size(home)]
}

pub fn SavepointHeap.size_of(self, block: Block) -> Size fails Problem {
  @blocks.size(@home_of(block))
}

// Where the block's contents begin in the region, which is a multiple of 16.
pub fn SavepointHeap.offset_of(self, block: Block) -> Size fails Problem {
  @blocks.offset(@home_of(block))
}

// How many of the region's bytes are unused. They may not all be next to each other.
pub fn SavepointHeap.free_space(self) -> Int { @blocks.region.free_space }

inline fn SavepointHeap.home_of(self, block: Block) -> Extent fails Problem {
  if not @has(block) { fail :no_such_block }
  block.home
}

inline fn SavepointHeap.depth_outside(self, savepoint: Savepoint) -> Int fails Problem {
  @journal.depth_outside(@blocks, savepoint.serial) else fail :savepoint_closed
}

inline fn checked_size(size: Int) -> Extent fails Problem {
  if size < 0 { fail :negative_size }
  Extent.of(size) else fail :out_of_space
}
