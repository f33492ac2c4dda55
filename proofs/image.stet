// Says what an image's bytes mean, so that saving and reopening can each be proved to agree with
// it. The numbers here are README.md's and not image.stet's constants, so that they check those.
part of image

spec fn size_of_entries(count: Int) -> Int { 20 * count }

// The size of the header and this many entries, which is where the next entry or the contents
// begin.
pub spec fn size_of_index(count: Int) -> Int { 24 + size_of_entries(count) }

pub spec fn region_size_in(bytes: [u8]) -> Int { word_at(bytes, 8) }
pub spec fn last_serial_in(bytes: [u8]) -> Int { long_at(bytes, 16) }

spec fn place_at(bytes: [u8], at: Int) -> Place {
  Place {
    home: word_at(bytes, at),
    serial: u64(long_at(bytes, at + 4)),
    offset: word_at(bytes, at + 12),
    size: word_at(bytes, at + 16),
  }
}

spec fn places_in(bytes: [u8]) -> List<Place> {
  opaque
  range_list(0, word_at(bytes, 12)).map(i => place_at(bytes, size_of_index(i)))
}

// The image has these blocks, and no others.
pub spec fn describes(bytes: [u8], views: Table<View>) -> Bool {
  opaque
  places = places_in(bytes)
  has_places(views, places)
    and has_contents(views, places, places.size, bytes, size_of_index(places.size))
}

// The bytes begin with the index's header, and this many of its entries.
pub spec fn Index.is_in(self, bytes: [u8], count: Int) -> Bool {
  bytes.size >= size_of_index(count)
    and region_size_in(bytes) == @region_size
    and word_at(bytes, 12) == @places.size >= count
    and last_serial_in(bytes) == @last_serial
    and every i in 0..count { identical(place_at(bytes, size_of_index(i)), @places[i]) }
}

pub spec fn Image.is_read_from(self, bytes: [u8]) -> Bool {
  @index.is_in(bytes, @index.places.size)
    and @contents.size == size_before(@index.places, @index.places.size)
    and every at in 0..@contents.size {
      byte_at(@contents, at) == byte_at(bytes, size_of_index(@index.places.size) + at)
    }
}

pub spec fn Image.is_sound(self) -> Bool {
  are_in_order(@spans, @index.region_size)
    and has_spans_for(@spans, @index.places)
    and has_places_for(@index.places, @spans)
    and share_no_span(@index.places)
    and every place in @index.places { 0 < place.serial <= @index.last_serial }
}

proof fn appending_keeps_index(index: Index, count: Int, before: [u8], after: [u8]) {
  require count >= 0, index.is_in(before, count), before.is_prefix_of(after)
  claim index.is_in(after, count)
}

// The image was started, and then given its contents, and then finished.
pub proof fn after_writing(
  index: Index,
  views: Table<View>,
  started: [u8],
  filled: [u8],
  bytes: [u8],
) {
  spec count = index.places.size

  require index.is_in(started, count), started.size == size_of_index(count)
  require has_places(views, index.places),
    has_contents(views, index.places, count, filled, started.size)
  require filled.size == started.size + size_before(index.places, count)
  require started.is_prefix_of(filled), filled.is_prefix_of(bytes)

  claim index.is_in(bytes, count) and describes(bytes, views)

  appending_keeps_index(index, count, started, bytes)
  appending_keeps_contents(views, index.places, count, filled, bytes, started.size)
}

pub proof fn after_reading(image: Image, views: Table<View>, bytes: [u8]) {
  spec places = image.index.places

  require image.is_read_from(bytes)
  require has_places(views, places), has_contents(views, places, places.size, image.contents, 0)

  claim describes(bytes, views)

  sizes_add_up(places, places.size)
}

pub proof fn same_image_has_same_block(bytes: [u8], a: Table<View>, b: Table<View>, home: u32) {
  require describes(bytes, a), describes(bytes, b)
  claim identical(viewing.block_at(a, home), viewing.block_at(b, home))
}
