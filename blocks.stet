// Lays blocks out in a region. Every change here takes effect at once, and journal.stet is what
// makes one reversible.
//
// A block is known by its home, which is a span that begins with this header and goes on with the
// block's contents.
//
//     0: tag   4: (journal)   8: serial   16: size   20: offset of the contents   24: (journal)
//
// A home never moves, so a handle stays good across a resize. Contents that outgrow their home move
// to an annex, and the home shrinks to its header. Whichever of the two has the contents is the
// block's storage. An annex uses only the tag and the serial, but it has a whole header, so that
// once it's freed, a new block of the same size fits there.

import ./region { Extent, Region, granule }
import ./runs { clear_32, clear_after_16 }

pub const serial_field = 8
const size_field = 16
const offset_field = 20
const header_size = 32

pub type Blocks {
  pub region: Region,
  // Serials only go up, even across a rollback, so they tell which of two things is older.
  last_serial: u64 = 0,
}

pub fn Blocks.new(region_size: Extent) -> Blocks { Blocks { region: Region.new(region_size) } }

pub inline fn round_up(size: Size) -> Size { (size + granule - 1) & ~(granule - 1) }

pub inline fn storage_for(size: Extent) -> Size { header_size + round_up(size) }

pub inline fn Blocks.next_serial(edit self) -> u64 {
  @last_serial += 1
  @last_serial
}

pub inline fn Blocks.serial(self, span: Extent) -> u64 {
  @region.bytes.load_le64(span + serial_field)
}

pub inline fn Blocks.size(self, home: Extent) -> Extent { @region.load(home + size_field) }
pub inline fn Blocks.offset(self, home: Extent) -> Extent { @region.load(home + offset_field) }

pub inline fn Blocks.storage(self, home: Extent) -> Extent { @offset(home) - header_size }

// The space that the block takes when nothing is held back for a rollback.
pub inline fn Blocks.footprint(self, home: Extent) -> Int {
  storage_for(@size(home)) + if @storage(home) == home { 0 } else { header_size }
}

pub inline fn Blocks.set_contents(edit self, home: Extent, offset: Extent, size: Extent) {
  @region.store(home + size_field, size)
  @region.store(home + offset_field, offset)
}

// Accepts any numbers at all. A header can't vouch for itself, since a later block's contents could
// imitate one. So the home of each block that a handle may reach is marked.
pub inline fn Blocks.has(self, home: u32, serial: u64) -> Bool {
  @region.is_marked(home) and @serial(home) == serial
}

pub inline fn Blocks.show(edit self, home: Extent) { @region.mark(home) }
pub inline fn Blocks.hide(edit self, home: Extent) { @region.unmark(home) }

// Makes a block of zeros, and returns its home.
pub inline fn Blocks.create(edit self, size: Extent) -> u32? {
  span_size = storage_for(size)
  home = try @region.reserve(span_size)
  serial = @next_serial()
  edit span = @region.bytes[home..Int(home) + span_size]
  if size > 0 { clear_after_16(edit span[header_size - 16..]) }
  span.store_le64(serial_field, serial)
  span.store_le32(size_field, u32(size))
  span.store_le32(offset_field, home + header_size)
  @show(home)
  home
}

// Starts loading a header, and the start of what follows it.
pub inline fn Blocks.prefetch_header(self, home: Extent) {
  @region.bytes.prefetch(home)
  @region.bytes.prefetch(home + header_size)
}

// Starts loading what destroying this block will need, besides its header.
pub inline fn Blocks.prefetch_to_destroy(self, home: Extent) {
  storage = @storage(home)
  @region.bytes.prefetch(storage)
  @region.bytes.prefetch(storage + storage_for(@size(home)))
}

// The block has to be hidden first.
pub inline fn Blocks.destroy(edit self, home: Extent) {
  storage = @storage(home)
  if storage != home { @region.release(storage) }
  @region.release(home)
}

// Returns how much the block's footprint grew, or none, with nothing changed, if there's no room.
pub inline fn Blocks.resize(edit self, home: Extent, size: Extent) -> Int? {
  offset = @offset(home)
  storage = @storage(home)
  growth = round_up(size) - round_up(@size(home))
  if growth <= 0 or @region.extend(storage, storage_for(size)) {
    @set_size(home, size)
    if growth < 0 { @trim(home) }
    return growth
  }

  annex = try @reserve_annex(size)
  @grow_into(home, annex, size)
  @vacate(home, offset)
  if storage == home { growth + header_size } else { growth }
}

// Changes the size of a block whose storage is large enough. Any new bytes are zeros.
pub inline fn Blocks.set_size(edit self, home: Extent, size: Extent) {
  offset = @offset(home)
  old_size = @size(home)
  if size > old_size {
    @region.bytes[offset + old_size..offset + round_up(size)].fill(0)
  }

  @set_contents(home, offset, size)
}

// Releases any of the block's storage that its contents don't need.
pub fn Blocks.trim(edit self, home: Extent) {
  @region.trim(@storage(home), storage_for(@size(home)))
}

pub inline fn Blocks.reserve_annex(edit self, size: Extent) -> u32? {
  @region.reserve(storage_for(size))
}

// Copies the contents to an annex, and grows them to this size. The storage that they leave is
// untouched, until it's vacated.
pub inline fn Blocks.grow_into(edit self, home: Extent, annex: Extent, size: Extent) {
  old_offset = @offset(home)
  old_size = @size(home)
  offset = annex + header_size
  end = offset + round_up(size)

  // The annex only gets its serial now, so that a move that's refused doesn't use one up.
  serial = @next_serial()
  @region.bytes.store_le64(annex + serial_field, serial)

  // A short tail is cleared in one step. What else that clears is unused, or is about to be copied.
  if round_up(size) - old_size <= 32 {
    clear_32(edit @region.bytes, end - 32)
  } else {
    @region.bytes[offset + old_size..end].fill(0)
  }

  @set_contents(home, offset, size)
  @region.bytes.copy_items(old_offset, offset, old_size)
}

// Releases the space where a block's contents used to be.
pub inline fn Blocks.vacate(edit self, home: Extent, old_offset: Extent) {
  storage = old_offset - header_size
  if storage == home { @region.trim(home, header_size) } else { @region.release(storage) }
}
