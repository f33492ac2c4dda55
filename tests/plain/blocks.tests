// Lays blocks out in a region. Every change here takes effect at once, and journal.stet is what
// makes one reversible.
//
// A block is known by its home, which is a span that begins with this header and goes on with the
// block's contents.
//
//     0: tag   4: (journal)   8: serial   16: size   20: offset of the contents   24: (journal)
//
// A home never moves, so a handle stays good across a resize. Contents that outgrow their home move
// to an annex, and the home shrinks to its header. Whichever of the two has the contents is the
// block's storage. An annex uses only the tag and the serial, but it has a whole header, so that
// once it's freed, a new block of the same size fits there.

import ./region { Extent, Region, Span, granule }

pub const serial_field = 8
const size_field = 16
const offset_field = 20
const header_size = 32

pub type Blocks {
  pub region: Region,
  // There's a bit for each granule, which is set at the home of each block that a handle may reach.
  // A header can't vouch for itself, since a later block's contents could imitate one.
  reachable: List<u64>,
  // Serials only go up, even across a rollback, so they tell which of two things is older.
  pub readonly last_serial: u64 = 0,
}

pub fn Blocks.new(region_size: Extent) -> Blocks {
  Blocks {
    region: Region.new(region_size),
    reachable: List.filled(region_size.ceil_div(granule * 64), u64(0)),
  }
}

// Each span goes to its new offset, if it has one.
pub fn Blocks.resize_region(edit self, size: Extent, moves: Map<Int, Int>) {
  spans = @region.spans()
  placed = spans.map(span => Span { ..span, at: moves.get(span.at) else span.at })
  var region = Region.with_spans(size, placed.sorted_by(span => span.at))
  for i, span in spans {
    for at in 4..span.size {
      region.bytes[placed[i].at + at] = @region.bytes[span.at + at]
    }
  }

  @region = region
  @reachable.grow_to(size.ceil_div(granule * 64), 0)
}

pub inline fn round_up(size: Int) -> Int { (size + granule - 1) & ~(granule - 1) }

pub inline fn storage_for(size: Int) -> Int { header_size + round_up(size) }

pub inline fn Blocks.next_serial(edit self) -> u64 {
  @last_serial += 1
  @last_serial
}

pub inline fn Blocks.serial(self, span: Int) -> u64 { @region.bytes.load_le64(span + serial_field) }
pub inline fn Blocks.size(self, home: Int) -> Extent { @region.load(home + size_field) }
pub inline fn Blocks.offset(self, home: Int) -> Extent { @region.load(home + offset_field) }

pub inline fn Blocks.storage(self, home: Int) -> Extent { @offset(home) - header_size }

// The space that the block takes when nothing is held back for a rollback.
pub inline fn Blocks.footprint(self, home: Int) -> Int {
  storage_for(@size(home)) + if @storage(home) == home { 0 } else { header_size }
}

pub inline fn Blocks.set_contents(edit self, home: Int, offset: Int, size: Int) {
  @region.store(home + size_field, size)
  @region.store(home + offset_field, offset)
}

// Accepts any numbers at all.
pub inline fn Blocks.has(self, home: u32, serial: u64) -> Bool {
  home < @region.bytes.size
    and home % granule == 0
    and @reachable[home / granule / 64] & home_bit(home) != 0
    and @serial(home) == serial
}

pub inline fn Blocks.show(edit self, home: Int) {
  @reachable[home / granule / 64] |= home_bit(home)
}

pub inline fn Blocks.hide(edit self, home: Int) {
  @reachable[home / granule / 64] &= ~home_bit(home)
}

inline fn home_bit(home: Int) -> u64 { u64(1) << (home / granule % 64) }

// Makes a block of zeros, and returns its home.
pub inline fn Blocks.create(edit self, size: Extent) -> Extent? {
  span_size = storage_for(size)
  home = try @region.reserve(span_size)
  serial = @next_serial()
  @region.bytes.store_le64(home + serial_field, serial)
  @set_contents(home, home + header_size, size)
  @region.bytes[home + header_size..home + span_size].fill(0)
  @show(home)
  home
}

pub inline fn Blocks.destroy(edit self, home: Int) {
  @hide(home)
  storage = @storage(home)
  if storage != home { @region.release(storage) }
  @region.release(home)
}

// Changes the size of a block whose storage is large enough. Any new bytes are zeros.
pub fn Blocks.set_size(edit self, home: Int, size: Extent, clears_padding: Bool = true) {
  offset = @offset(home)
  old_size = @size(home)
  if size > old_size {
    end = offset + if clears_padding { round_up(size) } else { size }
    @region.bytes[offset + old_size..end].fill(0)
  }

  @set_contents(home, offset, size)
}

// Releases any of the block's storage that its contents don't need.
pub fn Blocks.trim(edit self, home: Int) { @region.trim(@storage(home), storage_for(@size(home))) }

pub fn Blocks.reserve_annex(edit self, size: Extent) -> Extent? {
  @region.reserve(storage_for(size))
}

// Copies the contents to an annex. The storage that they leave is untouched, until it's vacated.
pub fn Blocks.move_to(edit self, home: Int, annex: Int) {
  serial = @next_serial()
  @region.bytes.store_le64(annex + serial_field, serial)
  @region.bytes.copy_items(@offset(home), annex + header_size, @size(home))
  @set_contents(home, annex + header_size, @size(home))
}

// Releases the space where a block's contents used to be.
pub fn Blocks.vacate(edit self, home: Int, old_offset: Int) {
  storage = old_offset - header_size
  if storage == home { @region.trim(home, header_size) } else { @region.release(storage) }
}
