// Lays blocks out in a region. Every change here takes effect at once, and journal.stet is what
// makes one reversible.
//
// A block is known by its home, which is a span that begins with this header and goes on with the
// block's contents.
//
//     0: tag   4: (journal)   8: serial   16: size   20: offset of the contents   24: (journal)
//
// A home never moves, so a handle stays good across a resize. Contents that outgrow their home move
// to an annex, and the home shrinks to its header. Whichever of the two has the contents is the
// block's storage. An annex uses only the tag and the serial, but it has a whole header, so that
// once it's freed, a new block of the same size fits there.

part proofs/blocks, proofs/places, proofs/copies

import ./moves { Moves, destination, goes_to }
import ./proofs/tables { Sizes, Table, same_sizes_add_up_alike }
import ./proofs/views as viewing {
  Head, View, is_field, no_view, rounded, same_views_except, space_for, views_of,
}
import ./region as regions {
  Extent, Region, Span, are_in_order, byte_at, fit_in, granule, is_span_size,
}
import ./runs { clear_after_16 }

const tag_size = 4
const serial_field = 8
const size_field = 16
const offset_field = 20
const header_size = 32

// A write's record has the bytes that it saves from here on.
pub const saved_field = 24

pub type Blocks {
  pub region: Region,
  // Serials only go up, even across a rollback, so they tell which of two things is older.
  pub readonly last_serial: u64 = 0,
}

// All that there is to a block, apart from its contents.
pub data Place { home: Extent, serial: u64, offset: Extent, size: Extent }

pub fn Place.storage(self) -> Int { @offset - header_size }

// The spans that these blocks take, lowest first.
pub fn spans_of(places: [Place]) -> List<Span> {
  claim has_spans_for(result, places) and has_places_for(places, result)
  claim every span in result { is_span_size(span.size) }
  claim if result.all_distinct(span => span.at) { share_no_span(places) }

  var spans = List<Span>()
  for place in places {
    spans.push(Span { at: place.storage(), size: storage_for(place.size) })
    if place.storage() != place.home { spans.push(Span { at: place.home, size: header_size }) }
  }

  spec unsorted = spans
  spans.sort_by_int(span => span.at)
  proof permutation_distinct(spans, unsorted, span => span.at)
  spans
}

pub fn Blocks.new(region_size: Extent) -> Blocks {
  claim result.is_valid() and every span: Int { identical(result.view(span), no_view(false)) }
  claim result.region.free_space == result.region.size == region_size - region_size % granule

  Blocks { region: Region.new(region_size) }
}

// Puts saved blocks back in their places, in a region that has just their spans in use. Their
// contents are given one after another.
pub fn Blocks.reopen(
  take region: Region,
  last_serial: u64,
  places: [Place],
  contents: [u8],
) -> Blocks {
  proved require region.is_unmarked(region.size), is_laid_out(region, places)
  proved require every place in places { 0 < place.serial <= last_serial }
  claim result.is_valid()
    and result.last_serial == last_serial
    and result.region.size == old region.size
  claim has_only_blocks(result.views(), last_serial) and has_places(result.views(), places)
  claim has_contents(result.views(), places, places.size, contents, 0)

  spec laid_out = region
  proof viewing.views_are_placed(region)
  var blocks = Blocks { region, last_serial }, start = 0
  for i, place in places {
    invariant blocks.has_put_back(laid_out, places, i)
    invariant start == size_before(places, i)
      and has_contents(blocks.views(), places, i, contents, 0)

    spec before = blocks
    blocks.put_back(place, contents[start..start + place.size])
    prove every earlier in places[..i] {
      identical(blocks.view(earlier.storage()), before.view(earlier.storage()))
    }

    prove has_content(blocks.views(), place, contents, start)
    start += place.size
  }

  proof only_blocks_were_put_back(blocks, laid_out, places)
  blocks
}

fn Blocks.put_back(edit self, place: Place, contents: [u8]) {
  spec storage = place.offset - header_size
  proved require @has_span(place.home),
    @has_bytes(storage, 0, place.size),
    contents.size == place.size
  claim @only_changed(old self, place.home, storage, storage) and @has_spans_of(old self)
  claim has_place(@views(), place) and has_content(@views(), place, contents, 0)
  claim @head(storage).serial == place.serial
  claim storage == place.home or @view(storage).is_marked == (old self).view(storage).is_marked

  // An annex's own serial isn't saved. Any will do that's older than every savepoint to come.
  @set_serial(place.storage(), place.serial)
  @set_serial(place.home, place.serial)
  @set_contents(place.home, place.offset, place.size)
  @show(place.home)
  spec shown = self
  put_bytes(edit @region.bytes, place.offset, contents)
  proof after_writing_contents(shown, self, storage, 0, place.size)
}

// The spans that are in use, lowest first.
pub fn Blocks.spans(self) -> List<Span> {
  proved require @is_valid()
  claim @has_only(result) and are_in_order(result, @region.size)

  proof {
    viewing.views_are_placed(@region)
    regions.spans_are_apart(@region)
  }

  @region.spans().map(at => Span { at, size: @span_size(at) })
}

// Makes a new region, and copies these spans to it, which are all that are in use. Free space isn't
// copied, so it costs no more than it does in a new heap.
pub fn Blocks.copy_to_region(self, region_size: Extent, spans: [Span], moves: Moves) -> Blocks {
  proved require @is_valid(), has_only_headed_spans(@views())
  proved require @has_only(spans), are_in_order(spans, @region.size)
  claim result.is_valid() and result.last_serial == @last_serial
  claim result.region.size == region_size - region_size % granule
  claim result.region.size - result.region.free_space == @region.size - @region.free_space
  claim are_moved(result.views(), @views(), moves) and every span: Int {
    if @view(span).size > 0 { identical(result.view(goes_to(moves, span)), @view(span)) }
  }

  var placed = spans.map(span => Span { ..span, at: destination(moves, span.at) })
  spec unsorted = placed
  placed.sort_by_int(span => span.at)

  // Choosing the moves isn't proved, so a mistake there stops here, before anything has changed.
  if not fit_in(placed, region_size) { panic("the moves give each span a place of its own") }

  var region = Region.new(region_size, replacing: @region)
  region.take_spans(placed)
  var copied = Blocks { region, last_serial: @last_serial }
  proof places_are_ready(self, copied, spans, unsorted, moves)
  for i, span in spans {
    invariant copied.has_copied(self, moves, spans, i)

    copied.copy_span(self, span.at, destination(moves, span.at))
  }

  proof moving_takes_the_same_space(self, copied, moves)
  copied
}

// The tag is left out, since it says what's next to the span in its own region.
fn Blocks.copy_span(edit self, source: Blocks, from: Extent, to: Extent) {
  proved require source.has_span(from), @has_span(to), @view(to).size == source.view(from).size
  proved require source.view(from).is_marked or not @view(to).is_marked
  claim @only_changed(old self, to, to, to) and identical(@view(to), source.view(from))

  end = from + source.span_size(from)
  put_bytes(edit @region.bytes, to + tag_size, source.region.bytes[from + tag_size..end])
  proof {
    viewing.after_write(old @region, @region, to, tag_size, end - from)
    viewing.after_copy(source.region, @region, from, to)
    viewing.read_view(source.region, from)
  }

  if source.region.is_marked(from) { @show(to) }
}

// These spans of the source each have a link in this field. Makes their copies lead to the copies.
pub fn Blocks.redirect(edit self, source: Blocks, moves: Moves, spans: [Extent], field: Size) {
  proved require @is_valid(), are_moved(@views(), source.views(), moves), is_field(field)
  proved require every span in spans { source.has_span(span) }
  claim @has_redirected(old self, source, moves, spans, field)

  for i, span in spans {
    invariant @has_redirected(old self, source, moves, spans[..i], field)

    @set_field(destination(moves, span), field, destination(moves, source.field(span, field)))
  }
}

pub inline fn round_up(size: Size) -> Size {
  claim result == rounded(size)

  (size + granule - 1) & ~(granule - 1)
}

pub inline fn storage_for(size: Extent) -> Size { header_size + round_up(size) }

pub inline fn Blocks.next_serial(edit self) -> u64 {
  @last_serial += 1
  @last_serial
}

// Reads one of the words in a span's header.
pub inline fn Blocks.field(self, span: Extent, field: Size) -> Extent {
  claim if @has_span(span) and is_field(field) { result == @head(span).field(field) }

  @region.load(span + field)
}

pub inline fn Blocks.set_field(edit self, span: Extent, field: Size, value: Extent) {
  proved require @has_span(span), is_field(field)
  claim @only_has_new_head(old self, span, (old self).head(span).set(field, value))

  @region.store(span + field, value)
  proof viewing.after_write(old @region, @region, span, field, field + 4)
}

pub inline fn Blocks.serial(self, span: Extent) -> u64 {
  claim if @has_span(span) { result == @head(span).serial }

  proof if @is_valid() { viewing.read_view(@region, span) }

  @region.bytes.load_le64(span + serial_field)
}

pub inline fn Blocks.set_serial(edit self, span: Extent, serial: u64) {
  proved require @has_span(span)
  claim @only_has_new_head(old self, span, Head { ..(old self).head(span), serial })

  @region.bytes.store_le64(span + serial_field, serial)
  proof {
    viewing.after_write(old @region, @region, span, serial_field, serial_field + 8)
    viewing.loading_a_long(@region.bytes, span + serial_field)
  }
}

// These are the region's own calls, with claims in the terms that the journal's proofs use.

pub inline fn Blocks.span_size(self, span: Extent) -> Extent {
  claim if @has_span(span) { result == @view(span).size and result % granule == 0 }

  proof if @is_valid() { viewing.read_view(@region, span) }
  @region.span_size(span)
}

pub inline fn Blocks.reserve(edit self, size: Size) -> u32? {
  proved require @is_valid(), is_span_size(size)
  claim if result is some(span) { @has_gained(old self, span, size) }
  claim if result is none { identical(self, old self) and @has_no_room_for(size) }

  span = try @region.reserve(size)
  proof {
    viewing.after_region_call(old @region, @region, span)
    viewing.read_view(@region, span)
    viewing.read_view(old @region, span)
  }

  span
}

pub inline fn Blocks.reserve_high(edit self, size: Size) -> u32? {
  proved require @is_valid(), is_span_size(size)
  claim if result is some(span) { @has_gained(old self, span, size) }
  claim if result is none { identical(self, old self) and @has_no_room_for(size) }

  span = try @region.reserve_high(size)
  proof {
    viewing.after_region_call(old @region, @region, span)
    viewing.read_view(@region, span)
    viewing.read_view(old @region, span)
  }

  span
}

pub inline fn Blocks.release(edit self, span: Extent) {
  proved require @has_span(span)
  claim @only_changed(old self, span, span, span) and @has_lost(old self, span)

  @region.release(span)
  proof viewing.after_region_call(old @region, @region, span)
}

pub inline fn Blocks.extend(edit self, span: Extent, size: Size) -> Bool {
  proved require @has_span(span), is_span_size(size)
  claim if result {
    @only_resized(old self, span, max(size, (old self).view(span).size))
  }

  claim if not result { identical(self, old self) and size > @view(span).size }

  has_room = @region.extend(span, size)
  proof if has_room and size > (old self).view(span).size {
    viewing.after_region_call(old @region, @region, span)
  }

  has_room
}

pub inline fn Blocks.trim_span(edit self, span: Extent, size: Size) {
  proved require @has_span(span), size >= header_size, size % granule == 0
  claim @only_resized(old self, span, size) and size <= (old self).view(span).size

  @region.trim(span, size)
  proof viewing.after_region_call(old @region, @region, span)
}

// What it takes to put a span back as it was before it was extended.
pub data Extension { span: Extent, old_size: Extent, hole_ahead: Extent? }

// Like extend, but it can be retracted. Returns none if what follows the span is in the way.
pub inline fn Blocks.extend_tentatively(edit self, span: Extent, size: Size) -> Extension? {
  proved require @has_span(span), is_span_size(size)
  claim if result is some(extension) {
    extension.span == span
      and extension.starts_from(old self)
      and @only_resized(old self, span, max(size, extension.old_size))
  }

  claim if result is none { identical(self, old self) }

  old_size = @span_size(span)
  hole_ahead = @region.hole_ahead_of_next(span)
  if @extend(span, size) { Extension { span, old_size, hole_ahead } } else { none }
}

// Undoes an extension. If any spans that were taken since have been released, newest first, this
// leaves every bin as it was, so later spans go where they would have.
pub inline fn Blocks.retract(edit self, extension: Extension, before: ProofOnly<Blocks>) {
  spec span = extension.span
  proved require extension.starts_from(before), @region.size == before.region.size
  proved require @only_resized(before, span, @view(span).size),
    @view(span).size >= extension.old_size
  claim @only_resized(before, span, extension.old_size)

  if @span_size(extension.span) == extension.old_size { return }
  @trim_span(extension.span, extension.old_size)
  if extension.hole_ahead is some(ahead) {
    proof free_run_is_kept(before, self, ahead)
    @put_back_behind(ahead)
  }
}

fn Blocks.put_back_behind(edit self, ahead: Extent) {
  proved require @is_valid(), @region.starts_free_run(ahead)
  claim @only_changed(old self, -1, -1, -1) and identical(@view(-1), (old self).view(-1))

  @region.put_back_behind(ahead)
  proof viewing.after_region_call(old @region, @region, 0)
}

// Copies some of one span's contents to the end of a write's record.
pub inline fn Blocks.copy_to_record(
  edit self,
  storage: ProofOnly<Int>,
  offset: Extent,
  record: Extent,
  size: Extent,
) {
  spec at = offset - storage - header_size
  proved require @has_span(record), saved_field + size <= @view(record).size, record != storage
  proved require @has_bytes(storage, at, at + size)
  claim @only_changed(old self, record, record, record)
    and @view(record).size == (old self).view(record).size
  claim @view(record).is_marked == (old self).view(record).is_marked
  claim identical(@head(record), Head {
    ..(old self).head(record),
    word_24: @head(record).word_24,
    word_28: @head(record).word_28,
  })

  claim every part in 0..size { @view(record).saved(part) == @view(storage).byte(at + part) }

  move_bytes(edit @region.bytes, offset, record + saved_field, size)
  proof {
    viewing.after_write(old @region, @region, record, saved_field, saved_field + size)
    viewing.read_contents(old @region, storage)
    viewing.read_saved(@region, record)
  }
}

// Copies them back from the record.
pub inline fn Blocks.copy_from_record(
  edit self,
  storage: ProofOnly<Int>,
  offset: Extent,
  record: Extent,
  size: Extent,
) {
  spec at = offset - storage - header_size
  proved require @has_span(record), saved_field + size <= @view(record).size, record != storage
  proved require @has_bytes(storage, at, at + size)
  claim @only_written(old self, storage, at, at + size)
  claim every part in at..at + size { @view(storage).byte(part) == @view(record).saved(part - at) }

  move_bytes(edit @region.bytes, record + saved_field, offset, size)
  proof {
    after_writing_contents(old self, self, storage, at, at + size)
    viewing.read_saved(old @region, record)
  }
}

inline fn move_bytes(edit bytes: [u8], from: Size, to: Size, size: Size) {
  claim every at: Int {
    byte_at(bytes, at) == byte_at(old bytes, if to <= at < to + size { at - to + from } else { at })
  }

  bytes.copy_items(from, to, size)
}

pub inline fn put_bytes(edit bytes: [u8], to: Size, from: [u8]) {
  claim every at: Int {
    byte_at(bytes, at)
      == if to <= at < to + from.size { byte_at(from, at - to) } else { byte_at(old bytes, at) }
  }

  bytes[to..to + from.size].copy_from(from)
}

inline fn clear_bytes(edit bytes: [u8], from: Size, to: Size) {
  claim from <= to and every at: Int {
    byte_at(bytes, at) == if from <= at < to { 0 } else { byte_at(old bytes, at) }
  }

  bytes[from..to].fill(0)
}

pub inline fn Blocks.size(self, home: Extent) -> Extent { @field(home, size_field) }
pub inline fn Blocks.offset(self, home: Extent) -> Extent { @field(home, offset_field) }

pub inline fn Blocks.storage(self, home: Extent) -> Extent { @offset(home) - header_size }

// The space that the block takes when nothing is held back for a rollback.
pub inline fn Blocks.footprint(self, home: Extent) -> Int {
  storage_for(@size(home)) + if @storage(home) == home { 0 } else { header_size }
}

pub inline fn Blocks.set_contents(edit self, home: Extent, offset: Extent, size: Extent) {
  proved require @has_span(home)
  claim @only_has_new_head(old self, home, (old self).head(home).holding(offset, size))

  @set_field(home, size_field, size)
  @set_field(home, offset_field, offset)
}

// Accepts any numbers at all. A header can't vouch for itself, since a later block's contents could
// imitate one. So the home of each block that a handle may reach is marked.
pub inline fn Blocks.has(self, home: u32, serial: u64) -> Bool {
  claim if @is_valid() and (@view(home).size >= header_size or not @view(home).is_marked) {
    result == (@view(home).is_marked and @head(home).serial == serial)
  }

  @region.is_marked(home) and @serial(home) == serial
}

// The home of each block that a handle may reach, lowest first.
pub fn Blocks.homes(self) -> List<Extent> {
  proved require @is_valid()
  claim every home in result { @view(home).is_marked }
  claim every home: Extent {
    if @view(home).is_marked and @view(home).size > 0 { result.has(home) }
  }

  claim result.all_distinct(home => home)

  proof viewing.views_are_placed(@region)
  @region.spans().filter(span => @region.is_marked(span))
}

pub inline fn Blocks.show(edit self, home: Extent) {
  proved require @has_span(home)
  claim @only_marked(old self, home, true)

  proof viewing.read_view(@region, home)
  @region.mark(home)
  proof viewing.after_marking(old @region, @region, home, true)
}

pub inline fn Blocks.hide(edit self, home: Extent) {
  proved require @has_span(home)
  claim @only_marked(old self, home, false)

  proof viewing.read_view(@region, home)
  @region.unmark(home)
  proof viewing.after_marking(old @region, @region, home, false)
}

// Makes a block of zeros, and returns its home.
pub inline fn Blocks.create(edit self, size: Extent) -> u32? {
  proved require @is_valid()
  claim if result is some(home) { @has_created(old self, home, size) }
  claim if result is none {
    identical(self, old self) and @has_no_room_for(space_for(size))
  }

  span_size = storage_for(size)
  home = try @reserve(span_size)
  serial = @next_serial()
  spec reserved = @region
  start_block(edit @region.bytes, home, size, serial)
  proof {
    viewing.after_write(reserved, @region, home, 4, span_size)
    viewing.read_contents(@region, home)
  }

  @show(home)
  home
}

inline fn start_block(edit bytes: [u8], home: u32, size: Extent, serial: u64) {
  spec end = home + space_for(size)
  claim viewing.long_at(bytes, home + serial_field) == serial
  claim regions.word_at(bytes, home + size_field) == size
    and regions.word_at(bytes, home + offset_field) == home + header_size
  claim every at in home + header_size..end { byte_at(bytes, at) == 0 }
  claim every at: Int {
    home + 4 <= at < end or byte_at(bytes, at) == byte_at(old bytes, at)
  }

  edit span = bytes[home..Int(home) + storage_for(size)]
  if size > 0 { clear_after_16(edit span[header_size - 16..]) }
  span.store_le64(serial_field, serial)
  span.store_le32(size_field, u32(size))
  span.store_le32(offset_field, home + header_size)
}

// Starts loading a header, and the start of what follows it.
pub inline fn Blocks.prefetch_header(self, home: Extent) {
  @region.bytes.prefetch(home)
  @region.bytes.prefetch(home + header_size)
}

// Starts loading what destroying this block will need, besides its header.
pub inline fn Blocks.prefetch_to_destroy(self, home: Extent) {
  storage = @storage(home)
  @region.bytes.prefetch(storage)
  @region.bytes.prefetch(storage + storage_for(@size(home)))
}

// The block has to be hidden first.
pub inline fn Blocks.destroy(edit self, home: Extent) {
  spec was = (old self).head(home).storage()
  proved require @has_block(home)
  claim @only_changed(old self, home, was, was)
    and @has_lost(old self, home)
    and @has_lost(old self, was)

  storage = @storage(home)
  if storage != home { @release(storage) }
  @release(home)
}

// Returns how much the block's footprint grew, or none, with nothing changed, if there's no room.
pub inline fn Blocks.resize(edit self, home: Extent, size: Extent) -> Int? {
  spec was = (old self).head(home)
  proved require @has_block(home)
  claim if result is some(growth) {
    @has_resized(old self, home, size)
      and growth == @head(home).footprint(home) - was.footprint(home)
  }

  claim if result is none {
    identical(self, old self) and size > was.size() and @has_no_room_for(space_for(size))
  }

  offset = @offset(home)
  storage = @storage(home)
  old_size = @size(home)
  growth = round_up(size) - round_up(old_size)
  if growth <= 0 or @extend(storage, storage_for(size)) {
    if size > old_size { @clear_after(home, round_up(size) - old_size) }
    @set_contents(home, offset, size)
    if growth < 0 { @trim(home) }
    return growth
  }

  annex = try @reserve(storage_for(size))
  @grow_into(home, annex, size)
  @vacate(home, offset)
  if storage == home { growth + header_size } else { growth }
}

// Clears this many bytes after the end of a block, which is about to grow over them.
pub inline fn Blocks.clear_after(edit self, home: Extent, count: Size) {
  spec storage = (old self).head(home).storage()
  spec from = (old self).head(home).size()
  proved require @has_block(home), @has_bytes(storage, from, from + count)
  claim @only_written(old self, storage, from, from + count)
  claim every at in from..from + count { @view(storage).byte(at) == 0 }

  end = @offset(home) + @size(home)
  clear_bytes(edit @region.bytes, end, end + count)
  proof after_writing_contents(old self, self, storage, from, from + count)
}

// Releases any of the block's storage that its contents don't need.
pub fn Blocks.trim(edit self, home: Extent) {
  spec was = (old self).head(home)
  proved require @has_block(home)
  claim @only_resized(old self, was.storage(), space_for(was.size()))

  @trim_span(@storage(home), storage_for(@size(home)))
}

// Copies the contents to an annex, and grows them to this size. The storage that they leave is
// untouched, until it's vacated.
pub inline fn Blocks.grow_into(edit self, home: Extent, annex: Extent, size: Extent) {
  proved require @has_block(home), @view(annex).size == space_for(size), size > @head(home).size()
  proved require annex != home, annex != @head(home).storage()
  claim @has_moved(old self, home, annex, size)

  old_offset = @offset(home)
  old_size = @size(home)
  @fill_annex(annex, size, old_offset, old_size)

  // The annex only gets its serial now, so that a move that's refused doesn't use one up.
  serial = @next_serial()
  @set_serial(annex, serial)
  @set_contents(home, annex + header_size, size)
}

inline fn Blocks.fill_annex(
  edit self,
  annex: Extent,
  size: Extent,
  old_offset: Extent,
  old_size: Extent,
) {
  spec storage = old_offset - header_size
  proved require @has_bytes(storage, 0, old_size),
    @view(annex).size == space_for(size),
    size > old_size,
    annex != storage
  claim @only_changed(old self, annex, annex, annex)
    and @view(annex).size == (old self).view(annex).size
  claim @view(annex).is_marked == (old self).view(annex).is_marked
  claim @view(annex).has_contents_of(@view(storage), old_size, size)

  offset = annex + header_size
  end = offset + round_up(size)
  proof views_are_apart(self, annex, storage)

  // A short tail is cleared in one step. What else that clears is unused, or is about to be copied.
  if round_up(size) - old_size <= 32 {
    clear_bytes(edit @region.bytes, end - 32, end)
  } else {
    clear_bytes(edit @region.bytes, offset + old_size, end)
  }

  move_bytes(edit @region.bytes, old_offset, offset, old_size)
  proof {
    viewing.after_write(old @region, @region, annex, 16, space_for(size))
    viewing.read_contents(old @region, storage)
    viewing.read_contents(@region, annex)
  }
}

// Releases the space where a block's contents used to be.
pub inline fn Blocks.vacate(edit self, home: Extent, old_offset: Extent) {
  spec was = old_offset - header_size
  proved require @has_span(was)
  claim @only_changed(old self, was, was, was) and @has_vacated(old self, home, was)

  storage = old_offset - header_size
  if storage == home { @trim_span(home, header_size) } else { @release(storage) }
}
