// The format of a saved heap, which README.md describes: a header, an entry for each block, all
// their contents, and a checksum.

part proofs/image

import crc
import splitmix
import ./blocks {
  Place, appending_keeps_contents, has_contents, has_places, has_places_for, has_spans_for,
  share_no_span, size_before, sizes_add_up, spans_of,
}
import ./proofs/tables { Table }
import ./proofs/views as viewing { View, long_at }
import ./region { Extent, Span, are_in_order, byte_at, fit_in, granule, is_span_size, word_at }

// These are the bytes "SVPT".
const magic: u32 = 0x5450_5653

// The fields of an image's header. The entries come straight after it.
const magic_field = 0
const version_field = 4
const region_size_field = 8
const count_field = 12
const last_serial_field = 16
const entries_start = 24

// The fields of an entry.
const home_field = 0
const serial_field = 4
const offset_field = 12
const size_field = 16
const entry_size = 20

// Each version that can be reopened. They differ only in their checksums.
table Version | number: u32 | checksum_size: Size {
  first       | 1           | 4
  second      | 2           | 8
}

const saved_version = Version.second

// A CRC can't tell apart two runs of one length that each end in that same CRC. So this polynomial
// is one that no other format uses. It's primitive, so it shares no factor with theirs either.
const own_crc = crc.Crc64.of(0xf230_fec0_ff2a_a14b)

// Only the first checksum_size bytes of this are stored, lowest first.
fn Version.checksum(self, bytes: [u8]) -> [u8; 8] {
  number: u64 = match self {
    :first => crc.crc32(0, bytes)
    // The CRC is scrambled so that an image doesn't end in it, since a block may hold an image. A
    // hash such as XXH64 would do in one step, but can make saving take three times as long.
    :second => splitmix.mix(~own_crc.update_raw(~u64(0), bytes))
  }

  number.le_bytes()
}

// No real heap takes this many serials in centuries. Refusing an image that says it has leaves a
// reopened heap as many again, where it could otherwise be made to run out.
const serial_limit: u64 = 1 << 63

// All that an image has, apart from the blocks' contents. The places are oldest first.
pub data Index { region_size: Extent, last_serial: u64, places: List<Place> }

// Returns the start of an image, with room for the rest. Append the contents, and then finish it.
pub fn start(index: Index) -> List<u8> {
  claim index.is_in(result, index.places.size) and result.size == size_of_index(index.places.size)

  var image = List<u8>()
  contents_size = index.places.sum(place => place.size)
  image.reserve(entry_at(index.places.size) + contents_size + saved_version.checksum_size)
  image.grow_to(entries_start, 0)
  image.store_le32(magic_field, magic)
  image.store_le32(version_field, saved_version.number)
  image.store_le32(region_size_field, u32(index.region_size))
  image.store_le32(count_field, u32(index.places.size))
  image.store_le64(last_serial_field, index.last_serial)
  for i, place in index.places {
    invariant index.is_in(image, i) and image.size == size_of_index(i)

    spec before = image
    put_entry(edit image, place)
    proof appending_keeps_index(index, i, before, image)
  }

  image
}

fn put_entry(edit image: List<u8>, place: Place) {
  claim (old image).is_prefix_of(image) and image.size == old image.size + size_of_entries(1)
  claim identical(place_at(image, old image.size), place)

  var entry = [u8(0); entry_size]
  entry.store_le32(home_field, u32(place.home))
  entry.store_le64(serial_field, place.serial)
  entry.store_le32(offset_field, u32(place.offset))
  entry.store_le32(size_field, u32(place.size))
  image.extend(entry)
}

pub fn finish(edit image: List<u8>) {
  claim (old image).is_prefix_of(image)

  checksum = saved_version.checksum(image)
  image.extend(checksum[..saved_version.checksum_size])
}

// An image that has been checked. The spans are those that its blocks take, lowest first.
pub data Image { index: Index, spans: List<Span>, contents: [u8] }

// Accepts any bytes at all, and returns none unless they describe a sound heap. The checksum only
// catches accidents, so nothing else relies on it.
pub fn read(bytes: [u8]) -> Image? {
  claim if result is some(image) { image.is_sound() and image.is_read_from(bytes) }

  if bytes.size < entries_start or bytes.load_le32(magic_field) != magic { return none }
  end = try checked_end(bytes)
  count = Int(bytes.load_le32(count_field))
  if entry_at(count) > end { return none }

  index = Index {
    region_size: bytes.load_le32(region_size_field),
    last_serial: bytes.load_le64(last_serial_field),
    places: List.filled_by(count, i => read_entry(bytes, entry_at(i))),
  }

  contents = bytes[entry_at(count)..end]
  if not index.has_sound_serials() or not index.accounts_for(contents) { return none }
  spans = spans_of(index.places)
  if index.region_size % granule != 0 or not fit_in(spans, index.region_size) { return none }
  Image { index, spans, contents }
}

// Where the checksum begins, or none unless it's right for a version that's known.
fn checked_end(bytes: [u8]) -> Size? {
  require bytes.size >= entries_start

  version = try Version.all.first_where(known => known.number == bytes.load_le32(version_field))
  end = bytes.size - version.checksum_size
  checksum = version.checksum(bytes[..end])
  if bytes[end..] == checksum[..version.checksum_size] { end } else { none }
}

fn entry_at(position: Extent) -> Size { entries_start + position * entry_size }

fn read_entry(bytes: [u8], at: Size) -> Place {
  claim identical(result, place_at(bytes, at))

  Place {
    home: bytes.load_le32(at + home_field),
    serial: bytes.load_le64(at + serial_field),
    offset: bytes.load_le32(at + offset_field),
    size: bytes.load_le32(at + size_field),
  }
}

// They start above 0, so that a handle of all zeros finds no block.
fn Index.has_sound_serials(self) -> Bool {
  claim if result {
    every place in @places { 0 < place.serial <= @last_serial }
  }

  var newest: u64 = 0
  for place in @places {
    if place.serial <= newest { return false }
    newest = place.serial
  }

  newest <= @last_serial < serial_limit
}

// This subtracts, since forged sizes could overflow a sum.
fn Index.accounts_for(self, contents: [u8]) -> Bool {
  claim if result { contents.size == size_before(@places, @places.size) }

  var left: Int = contents.size
  for place in @places {
    if place.size > left { return false }
    left -= place.size
  }

  left == 0
}
