// An allocator whose changes can be committed or rolled back through nested savepoints. The blocks
// and the undo records share one region, which only changes its size when it's asked to.

pub module

part promises, proofs/savepoints

import ./blocks { Blocks, same_spans_leave_same_space }
import ./image as images { Index }
import ./journal as journals { Journal }
import ./proofs/layout { is_unused }
import ./proofs/tables { Table }
import ./proofs/views as viewing { View, block_at, space_for }
import ./region { Extent, Region, max_size }
import ./runs { copy_run }

// A region is under 4 GiB, since offsets are stored in 32 bits.
pub type RegionSize = Extent

pub type SavepointHeap { blocks: Blocks, journal: Journal }
  // This holds between any two calls, whatever they were, and whatever was stored in lent bytes.
  claim @journal.is_valid_with(@blocks)
  // Once a block is gone, its handle never finds another. The two that are left out only make the
  // other calls, or let their caller change a block's bytes.
  claim every pub method except [edit_bytes, attempt] {
    every block: Block {
      if (old self).is_gone(block) { @is_gone(block) }
    }
  }
  // Nor does a closed savepoint's handle find another savepoint.
  claim every pub method except [edit_bytes, attempt] {
    every savepoint: Savepoint {
      if (old self).is_closed(savepoint) { @is_closed(savepoint) }
    }
  }
  // The region keeps the size that it was last given, even through a rollback.
  claim every pub method except [edit_bytes, attempt, resize_region] {
    @region_size() == (old self).region_size()
  }

// Refers to a block, even after a resize moves it. Once the block is gone, its handle never finds
// another. Nothing ties a handle to one heap, so use it only with the heap that it came from.
pub type Block { home: u32, serial: u64 }

pub Block is Equal

// The size of a handle that's stored in a block, to link it to another.
pub const handle_size = 12

pub fn Block.to_bytes(self) -> [u8; handle_size] {
  // The home is first, and then the serial. They're stored in the two pieces that a copy of 12
  // bytes reads, since a read that straddles two recent stores has to wait for both to reach the
  // cache.
  var bytes = [u8(0); handle_size]
  bytes.store_le64(0, u64(@home) | ((@serial & 0xffff_ffff) << 32))
  bytes.store_le32(8, u32(@serial >> 32))
  bytes
}

// Reads the handle at the start of these bytes, or returns none if there are too few. All zeros is
// a handle that never finds a block, so it can stand for "no link".
pub fn Block.from_bytes(bytes: [u8]) -> Block? {
  Block { home: try bytes.le32(0), serial: try bytes.le64(4) }
}

pub proof fn handles_survive_being_stored(block: Block) {
  claim Block.from_bytes(block.to_bytes()) == block
}

// Refers to a savepoint, until that is committed or rolled back. Use it only with its own heap.
pub type Savepoint { serial: u64 }

// How many of the region's bytes the open savepoints are holding, headers included.
pub data Held {
  // What rolling them all back would free: new blocks, growth and undo records.
  freed_by_rollback: Int = 0,
  // What committing them all would free: postponed frees, the space that older blocks have shrunk
  // or moved out of, and undo records.
  freed_by_commit: Int = 0,
  // The part of each of those that's undo records.
  undo_records: Int = 0,
}

// A call that fails with one of these has changed nothing.
pub type Problem =
  | out_of_space
  | negative_size
  | out_of_bounds
  | no_such_block
  | savepoint_closed
  | bad_image

pub Problem is Shown {
  fn text(self) -> Text {
    match self {
      :out_of_space => "the region has no free run of bytes that's large enough"
      :negative_size => "a size can't be negative"
      :out_of_bounds => "the bytes aren't all inside the block"
      :no_such_block => "the block has been freed or rolled back"
      :savepoint_closed => "the savepoint has already been committed or rolled back"
      :bad_image => "bad image: it's damaged, or of an unknown version"
    }
  }
}

// The size is rounded down to a multiple of 16. No call that changes a heap asks the system for
// more memory, apart from resize_region.
pub fn SavepointHeap.new(region_size: RegionSize) -> SavepointHeap {
  claim result.depth() == 0 and every block: Block { result.find(block) is none }
  claim result.free_space() == result.region_size() == region_size - region_size % 16

  (blocks, journal) = (Blocks.new(region_size), Journal.new())
  proof journals.new_journal_is_valid(journal, blocks)
  SavepointHeap { blocks, journal }
}

// Returns an image of the committed work, which is what a rollback of every open savepoint would
// leave. It takes 32 bytes, plus each saved block's size and 20.
pub fn SavepointHeap.save(self) -> List<u8> {
  claim @has_image(result) and images.region_size_in(result) == @region_size()

  // The last serial counts uncommitted work too, so that none of its handles is given out again.
  index = Index {
    region_size: @blocks.region.size,
    last_serial: @blocks.last_serial,
    places: @journal.committed_places(@blocks),
  }

  var image = images.start(index)
  spec started = image
  @journal.put_committed(@blocks, index.places, edit image)
  spec filled = image
  images.finish(edit image)
  proof images.after_writing(index, @journal.committed_views(@blocks), started, filled, image)
  image
}

// Makes a heap from an image, which may be any bytes at all. The region has its old size, unless
// another is given. Blocks never move, so that has to reach as far as they do.
pub fn SavepointHeap.reopen(image: [u8], region_size: RegionSize? = none) -> SavepointHeap
    fails Problem {
  spec wanted = region_size else images.region_size_in(image)
  claim if succeeds {
    result.has_image(image) and result.depth() == 0 and result.region_size() == wanted - wanted % 16
  }

  saved = images.read(image) else fail :bad_image
  size = region_size else saved.index.region_size

  // A span ends at a multiple of 16, so rounding the size down makes no difference here.
  if saved.spans.last() is some(highest) and highest.end() > size { fail :out_of_space }
  var region = Region.new(size)
  region.take_spans(saved.spans)
  blocks = Blocks.reopen(region, saved.index.last_serial, saved.index.places, saved.contents)
  journal = Journal.reopen(blocks)
  proof images.after_reading(saved, blocks.views(), image)
  SavepointHeap { blocks, journal }
}

// Gives the region a new size, which is rounded as for a new heap, and which no rollback undoes.
// Blocks never move, so a smaller size has to reach as far as they do, and as far as any space
// that's held for one until a savepoint closes. Undo records do move, and only need room somewhere
// in it. A size of 4 GiB or more is refused as out of space.
pub fn SavepointHeap.resize_region(edit self, size: Int) fails Problem {
  claim if fails { identical(self, old self) }
  claim if size < 0 { fails :negative_size }
  claim if size >= 4 << 30 { fails :out_of_space }

  // Every block has its handle, offset, size and contents, now and after any rollback.
  claim if succeeds {
    @looks_like(old self)
      and @region_size() == size - size % 16
      and @free_space() - (old self).free_space() == @region_size() - (old self).region_size()
      and @held() == (old self).held()
  }

  claim if 0 <= size < 4 << 30 { succeeds == (old @journal).fits_in(old @blocks, size) }
  claim if (old self).region_size() <= size < 4 << 30 { succeeds }
  claim if (old self).depth() == 0 and 0 <= size < 4 << 30 {
    fails == any block: Block { (old self).reaches_past(block, size - size % 16) }
  }

  proof journals.open_up(@journal, @blocks)
  if not @journal.resize_region(edit @blocks, checked_size(size)) {
    proof if @depth() == 0 { some_block_reaches_past(self, size) }
    fail :out_of_space
  }

  proof viewing.space_follows_blocks(@blocks.views(), (old @blocks).views(), max_size)
  prove every block: Block { not (old self).reaches_past(block, size - size % 16) } by {
    blocks_are_inside(self, block)
  }
}

// Makes a block of zeros, which takes its size, rounded up to a multiple of 16, plus 32 bytes.
pub fn SavepointHeap.allocate(edit self, size: Int) -> Block fails Problem {
  claim never allocates
  claim if fails { identical(self, old self) }
  claim if fails {
    size < 0 or size > max_size or @has_no_room_for(space_for(size))
  }

  claim if succeeds {
    @only_changed(old self, result)
      and (old self).is_yet_to_come(result)
      and not @is_yet_to_come(result)
      and @find(result) is some(new)
      and new.bytes.size == size
      and every byte in new.bytes { byte == 0 }
  }

  home = @journal.allocate(edit @blocks, checked_size(size)) else fail :out_of_space
  proof counts_follow(old self, @journal, @blocks, u32(home))
  proof {
    show_block((old self).blocks.views(), u32(home))
    show_block(@blocks.views(), u32(home))
  }

  Block { home: u32(home), serial: @blocks.serial(home) }
}

// If the block is older than the innermost savepoint, its space is held until no rollback could
// revive it. Otherwise the space can be reused at once. This never needs memory.
pub fn SavepointHeap.free(edit self, block: Block) fails Problem {
  claim never allocates
  claim if fails { identical(self, old self) }
  claim fails == ((old self).find(block) is none)
  claim if succeeds { @only_changed(old self, block) and @find(block) is none }

  // A block that was made and freed in the same savepoint leaves room for another of its size.
  claim if (old self).find(block) is some(freed) and not (old self).is_older(block) {
    not @has_no_room_for(space_for(freed.bytes.size))
  }

  home = @home_of(block)
  proof journals.older_blocks_are_in_snapshot(@journal, @blocks, block.home)
  @journal.free(edit @blocks, home)
  proof counts_follow(old self, @journal, @blocks, block.home)
  proof {
    show_block(@blocks.views(), block.home)
    show_block((old self).journal.snapshot(@journal.depth), block.home)
  }

  proof if not (old self).is_older(block) {
    released_block_leaves_room(old @blocks, @blocks, block.home)
  }
}

// Overwrites part of a block. If the block is older than the innermost savepoint, this first saves
// what was there, which takes that many bytes plus 24, rounded up to a multiple of 16.
pub inline fn SavepointHeap.write(edit self, block: Block, at: Int, bytes: [u8]) fails Problem {
  claim never allocates
  claim if fails { identical(self, old self) }
  claim if (old self).find(block) is some(was) and 0 <= at and at + bytes.size <= was.bytes.size {
    succeeds or (old self).is_older(block) and @has_no_room_for(record_for(bytes.size))
  } else {
    fails
  }

  claim if succeeds {
    @only_changed(old self, block) and is_written(@find(block), (old self).find(block), at, bytes)
  }

  offset = @prepare_edit(block, at, bytes.size)
  spec prepared = @blocks
  copy_run(edit @blocks.region.bytes[offset..offset + bytes.size], bytes)
  proof {
    journals.after_lending(@journal, prepared, @blocks, block.home, offset, bytes.size)
    show_block(prepared.views(), block.home)
    show_block(@blocks.views(), block.home)
  }

  prove every part in 0..bytes.size { @blocks.region.byte(offset + part) == bytes[part] }
}

// Lends part of a block to be changed in place. It costs the same as writing all of that part.
pub inline fn SavepointHeap.edit_bytes(edit self, block: Block, at: Int, size: Int) -> edit [u8]
    fails Problem {
  offset = @prepare_edit(block, at, size)
  @blocks.region.bytes[offset..offset + size]
}

// Returns the part's offset. A function that lends a place can't have claims, so edit_bytes has its
// claims here.
inline fn SavepointHeap.prepare_edit(edit self, block: Block, at: Int, size: Int) -> Extent
    fails Problem {
  claim never allocates
  claim if fails { identical(self, old self) }
  claim if (old self).find(block) is some(was)
      and 0 <= at
      and 0 <= size
      and at + size <= was.bytes.size {
    succeeds or (old self).is_older(block) and @has_no_room_for(record_for(size))
  } else {
    fails
  }

  claim if succeeds {
    @looks_like(old self)
      and @journal.can_lend(@blocks, block.home, result, size)
      and @find(block) is some(found)
      and result == found.offset + at
  }

  home = @home_of(block)
  proof journals.older_blocks_are_in_snapshot(@journal, @blocks, block.home)
  if at < 0 or size < 0 or size > @blocks.size(home) - at { fail :out_of_bounds }
  offset = @blocks.offset(home) + at
  if not @journal.prepare_write(edit @blocks, home, offset, size) { fail :out_of_space }
  proof counts_stay(old self, @journal, @blocks)
  offset
}

// Keeps the contents that fit, and any new bytes are zeros. A block that can't grow where it is
// moves, and then takes 32 more bytes. Resizing a block that's older than the innermost savepoint
// needs an undo record, even to shrink it, and the space that it gives up is held as a free's is.
pub fn SavepointHeap.resize(edit self, block: Block, size: Int) fails Problem {
  claim never allocates
  claim if fails {
    @looks_like(old self)
      and @blocks.last_serial == old @blocks.last_serial
      and @has_free_runs_of(old self)
  }

  claim if succeeds {
    @only_changed(old self, block) and is_resized(@find(block), (old self).find(block), size)
  }

  claim if (old self).find(block) is some(was)
      and 0 <= size <= max_size
      and not (old self).is_older(block) {
    succeeds or size > was.bytes.size and @has_no_room_for(space_for(size))
  }

  home = @home_of(block)
  if not @journal.resize(edit @blocks, home, checked_size(size)) {
    proof {
      counts_stay(old self, @journal, @blocks)
      same_spans_leave_same_space(old @blocks, @blocks)
      journals.older_blocks_are_in_snapshot(old @journal, old @blocks, block.home)
    }

    fail :out_of_space
  }

  proof counts_follow(old self, @journal, @blocks, block.home)
  proof show_block(@blocks.views(), block.home)
}

// Opens a savepoint inside any that are open. The outermost one takes no space, and so can't fail.
pub fn SavepointHeap.savepoint(edit self) -> Savepoint fails Problem {
  claim never allocates
  claim if fails { identical(self, old self) }
  claim if fails { @depth() > 0 and @has_no_room_for(32) }
  claim if succeeds {
    @depth() == (old self).depth() + 1
      and @is_at(result, @depth())
      and not (old self).has_issued(result)
      and @has_issued(result)
      and @keeps_savepoints(old self, (old self).depth())
      and every block: Block {
        identical(@find(block), (old self).find(block))
          and identical(@saved(@depth(), block), (old self).find(block))
      }
  }

  proof journals.open_up(@journal, @blocks)
  serial = @journal.open(edit @blocks) else fail :out_of_space
  proof viewing.space_follows_blocks(@blocks.views(), (old @blocks).views(), max_size)
  Savepoint { serial }
}

// Keeps the work done since the savepoint was opened, and closes it along with any inside it. An
// enclosing savepoint can still roll that work back. This never needs memory.
pub fn SavepointHeap.commit(edit self, savepoint: Savepoint) fails Problem {
  claim never allocates
  claim if fails { identical(self, old self) }
  claim fails == not (old self).is_open(savepoint)
  claim every level in 1..=(old self).depth() {
    if (old self).is_at(savepoint, level) {
      @depth() == level - 1
        and @keeps_savepoints(old self, level - 1)
        and @has_closed_from(old self, level)
        and every block: Block { identical(@find(block), (old self).find(block)) }
    }
  }

  claim if succeeds and @depth() == 0 {
    @free_space() == (old self).free_space() + (old self).held().freed_by_commit
  }

  depth = @depth_outside(savepoint)
  proof journals.serials_tell_depths(@journal, @blocks)
  @journal.commit(edit @blocks, depth)
  proof counts_stay(old self, @journal, @blocks)
  proof if depth == 0 { journals.no_space_is_lost(@journal, @blocks) }
}

// Undoes the work done since the savepoint was opened, and closes it along with any inside it. This
// never needs memory, and takes time in proportion to the changes.
pub fn SavepointHeap.rollback(edit self, savepoint: Savepoint) fails Problem {
  claim never allocates
  claim if fails { identical(self, old self) }
  claim fails == not (old self).is_open(savepoint)

  // Every block has the offset, size and contents that it had when the savepoint was opened, and
  // there are no others.
  claim every level in 1..=(old self).depth() {
    if (old self).is_at(savepoint, level) {
      @depth() == level - 1
        and @keeps_savepoints(old self, level - 1)
        and @has_closed_from(old self, level)
        and every block: Block { identical(@find(block), (old self).saved(level, block)) }
    }
  }

  claim if succeeds and @depth() == 0 {
    @free_space() == (old self).free_space() + (old self).held().freed_by_rollback
  }

  depth = @depth_outside(savepoint)
  proof journals.open_up(@journal, @blocks)
  proof journals.serials_tell_depths(@journal, @blocks)
  @journal.roll_back_to(edit @blocks, depth)
  proof viewing.space_follows_blocks(@blocks.views(), (old @journal).snapshot(depth + 1), max_size)
  prove @journal.is_valid_with(@blocks)
  proof if depth == 0 { journals.no_space_is_lost(@journal, @blocks) }
}

// Runs work in a savepoint of its own, which is committed if work returns and rolled back if it
// fails. The work mustn't close a savepoint that was opened outside it.
pub fn SavepointHeap.attempt<T: Owned, E>(
  edit self,
  work: fn(edit SavepointHeap) -> T fails E | Problem,
) -> T fails E | Problem {
  savepoint = @savepoint()
  value = work(edit self) catch failure {
    @rollback(savepoint)
    fail failure
  }

  @commit(savepoint)
  value
}

// Says how much space uncommitted work is holding, in constant time.
pub fn SavepointHeap.held(self) -> Held {
  if @journal.depth == 0 { return Held {} }
  used = @blocks.region.size - @free_space()
  Held {
    freed_by_rollback: used - @journal.committed_space,
    freed_by_commit: used - @journal.live_space,
    undo_records: @journal.record_space,
  }
}

// How many savepoints are open.
pub fn SavepointHeap.depth(self) -> Int { @journal.depth }

pub inline fn SavepointHeap.has(self, block: Block) -> Bool {
  claim result == (@find(block) is not none)

  proof look_up(self, block)
  @blocks.has(block.home, block.serial)
}

// The handle of each block that the heap has now, oldest first. A block keeps its place through a
// resize, a rollback that revives it, and a reopening.
pub fn SavepointHeap.list(self) -> List<Block> {
  claim every block: Block { result.has(block) == (@find(block) is not none) }
  claim result.all_distinct(block => block)

  // A new block's serial is above all the earlier ones, and is part of its handle.
  claim every i in 1..result.size { result[i - 1].serial <= result[i].serial }

  var handles = @blocks.homes().map(home => Block { home: u32(home), serial: @blocks.serial(home) })
  spec unsorted = handles
  prove every block: Block { unsorted.has(block) == (@find(block) is not none) } by {
    look_up(self, block)
  }

  handles.sort_by(block => block.serial)
  handles
}

// Lends the block's contents, without copying them.
pub inline fn SavepointHeap.bytes(self, block: Block) -> [u8] fails Problem {
  claim if @find(block) is some(found) {
    succeeds
      and result.size == found.bytes.size
      and every at in 0..result.size { result[at] == found.bytes[at] }
  } else {
    fails :no_such_block
  }

  home = @home_of(block)
  offset = @blocks.offset(home)
  proof viewing.read_contents(@blocks.region, @blocks.head(home).storage())
  @blocks.region.bytes[offset..offset + @blocks.size(home)]
}

pub fn SavepointHeap.size_of(self, block: Block) -> Size fails Problem {
  claim if @find(block) is some(found) {
    succeeds and result == found.bytes.size
  } else {
    fails :no_such_block
  }

  @blocks.size(@home_of(block))
}

// Where the block's contents begin in the region, which is a multiple of 16.
pub fn SavepointHeap.offset_of(self, block: Block) -> Size fails Problem {
  claim if @find(block) is some(found) {
    succeeds and result == found.offset
  } else {
    fails :no_such_block
  }

  @blocks.offset(@home_of(block))
}

// How many of the region's bytes are unused. They may not all be next to each other.
pub fn SavepointHeap.free_space(self) -> Int { @blocks.region.free_space }

inline fn SavepointHeap.home_of(self, block: Block) -> Extent fails Problem {
  claim if @find(block) is none {
    fails :no_such_block
  } else {
    succeeds and result == block.home and @has_found(block)
  }

  proof look_up(self, block)
  if not @has(block) { fail :no_such_block }
  block.home
}

inline fn SavepointHeap.depth_outside(self, savepoint: Savepoint) -> Int fails Problem {
  claim fails == not @is_open(savepoint)
  claim if succeeds {
    0 <= result < @depth()
      and every level in 1..=@depth() { @is_at(savepoint, level) == (level == result + 1) }
  }

  @journal.depth_outside(@blocks, savepoint.serial) else fail :savepoint_closed
}

inline fn checked_size(size: Int) -> Extent fails Problem {
  if size < 0 { fail :negative_size }
  Extent.of(size) else fail :out_of_space
}
