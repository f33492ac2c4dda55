// Divides a fixed run of bytes into spans, and knows nothing about blocks or savepoints.
//
// Free spans are kept in bins by size, with a bitmap of the bins that aren't empty, as in TLSF.
// Neighboring free spans are always merged. The bins' lists run through the free spans themselves,
// so releasing a span takes constant time and no memory.
//
// One free span, the gap, is in no bin and has no tag. It starts as the whole region, and taking
// from either end of it, or giving back, just moves that end. The other free spans are holes.

// Every span's offset and size is a multiple of this. It's also the smallest free span, so whatever
// is left after a split can stand alone, and a span is always exactly as large as was asked.
pub const granule = 16

// Offsets and sizes are stored in 32 bits.
pub const max_size = 0xffff_ffff
pub type Extent = Int where 0 <= it <= max_size

// A span begins with a 4-byte tag, which is its size plus these flags. The rest of a span that's in
// use belongs to whoever took it.
const is_hole = 1
const follows_hole = 2

// A hole has these links after its tag, and repeats its size in its last 4 bytes. The first hole in
// a bin has no use for its backward link, so taking one doesn't have to touch the next.
const next_hole = 4
const previous_hole = 8

const bin_count = 768
type Bin = Int where 0 <= it < bin_count

// Each size under this has a bin to itself, and those bins share the first word of the bitmap.
const small_limit = 64 * granule
type Small = Int where 0 <= it < small_limit

// The bytes go on this far past the region, where they pass for a span that's in use. So the last
// span has a neighbor like any other. The bins' lists end there too, and it takes their stray
// links. It's as long as a block's header, so reading one anywhere in the region needs no guard.
const margin = 32

// After the margin there's a bit for each granule, which the owner of a span may set as a mark.
const bytes_per_mark_word = 64 * granule

inline fn size_with_marks(size: Extent) -> Size {
  size + margin + (size / bytes_per_mark_word + 1) * 8
}

pub type Region {
  pub bytes: List<u8>,
  pub readonly size: Extent,
  pub readonly free_space: Int = 0,
  // The gap may be empty. Even then, no hole touches it.
  gap_start: Extent,
  gap_end: Extent,
  first_in_bin: [u32; bin_count],
  // There's a bit for each bin that has a span, and then one for each of those words, after the
  // first, that isn't 0.
  filled_bins: [u64; bin_count / 64] = [0; bin_count / 64],
  filled_words: u64 = 0,
} where bytes.size == size_with_marks(size)

pub fn Region.new(size: Extent) -> Region {
  usable = size - size % granule
  Region {
    bytes: zeros_for(usable),
    size: usable,
    free_space: usable,
    gap_start: 0,
    gap_end: usable,
    first_in_bin: [u32(usable); bin_count],
  }
}

// Scattered blocks are quicker to reach in huge pages. The runtime gives those to a large list only
// if its items are written, which takes all of its memory at once. A smaller list gets them anyway,
// and one that's larger still would take too long to write, for a caller who may use little of it.
fn zeros_for(size: Extent) -> List<u8> {
  count = size_with_marks(size)
  if 64 << 20 < size <= 512 << 20 {
    List.filled_by(count, _ => u8(0))
  } else {
    List.filled(count, u8(0))
  }
}

pub inline fn Region.load(self, at: Size) -> Extent { @bytes.load_le32(at) }
pub inline fn Region.store(edit self, at: Size, value: Extent) { @bytes.store_le32(at, u32(value)) }

pub inline fn Region.span_size(self, span: Size) -> Extent { size_in(@load(span)) }

// Starts loading a span's mark, its two ends and its middle, which is all of a short span.
pub inline fn Region.prefetch(self, span: Extent, size: Size) {
  @bytes.prefetch(span)
  @bytes.prefetch(span + size / 2)
  @bytes.prefetch(span + size)
  @bytes.prefetch(@marks_at(span))
}

pub inline fn Region.is_marked(self, at: Extent) -> Bool {
  at < @size and at % granule == 0 and @bytes.load_le64(@marks_at(at)) & mark_of(at) != 0
}

pub inline fn Region.mark(edit self, span: Extent) {
  at = @marks_at(span)
  @bytes.store_le64(at, @bytes.load_le64(at) | mark_of(span))
}

pub inline fn Region.unmark(edit self, span: Extent) {
  at = @marks_at(span)
  @bytes.store_le64(at, @bytes.load_le64(at) & ~mark_of(span))
}

inline fn Region.marks_at(self, span: Extent) -> Size {
  @size + margin + span / bytes_per_mark_word * 8
}

inline fn mark_of(span: Extent) -> u64 { u64(1) << (span / granule % 64) }

inline fn size_in(tag: Extent) -> Extent { tag & ~(granule - 1) }

// Takes a span from the low end of a free one. Returns none only if no free span is large enough.
// Holes are filled first, to keep the gap whole.
pub inline fn Region.reserve(edit self, size: Size) -> u32? {
  if size < small_limit {
    if @first_in_bin[size / granule] != @size { return u32(@take_exact_fit(size)) }
    has_larger_hole = (@filled_bins[0] >> (size / granule)) | @filled_words != 0
    if not has_larger_hole and size <= @gap_size() { return u32(@take_from_gap(size)) }
  }

  @reserve_by_search(size)
}

fn Region.reserve_by_search(edit self, size: Size) -> u32? {
  if size > @free_space { return none }
  if @find_bin(size) is some(bin) { return u32(@take_first(bin, size)) }
  if size <= @gap_size() { return u32(@take_from_gap(size)) }
  @reserve_any_hole(size)
}

inline fn Region.gap_size(self) -> Int { @gap_end - @gap_start }

inline fn Region.take_from_gap(edit self, size: Extent) -> Extent {
  span = @gap_start
  @gap_start += size
  @store(span, size)
  @free_space -= size
  span
}

// Like reserve, but from the high end of the gap if that has room. Short-lived spans that are taken
// this way don't get between long-lived ones, where they would leave holes.
pub inline fn Region.reserve_high(edit self, size: Size) -> u32? {
  if size > @gap_size() { return @reserve(size) }
  span = @gap_end - size
  @gap_end = span
  @store(span, size)
  @free_space -= size
  u32(span)
}

pub inline fn Region.release(edit self, span: Extent) {
  tag = @load(span)
  size = size_in(tag)
  end = span + size
  next_tag = @load(end)
  @free_space += size

  // Most spans are small, and have no hole beside them.
  if end == @gap_start and tag & follows_hole == 0 {
    @gap_start = span
  } else if (tag & (follows_hole | ~(small_limit - 1))) | (next_tag & is_hole) != 0 {
    @merge(span, tag)
  } else if span == @gap_end {
    @gap_end = end
  } else {
    @store(end, next_tag | follows_hole)
    @file_small(span, size)
  }
}

// Joins a span that's being released to any free neighbors.
fn Region.merge(edit self, span: Extent, tag: Extent) {
  var start: Extent = span, end: Extent = span + size_in(tag)
  if tag & follows_hole != 0 {
    before = @load(span - 4)
    start -= before
    @unfile(start, before)
  }

  if end == @gap_start {
    @gap_start = start
    return
  }

  next_tag = @load(end)
  precedes_hole = next_tag & is_hole != 0
  if precedes_hole {
    @unfile(end, size_in(next_tag))
    end += size_in(next_tag)
  }

  if start == @gap_end {
    @gap_end = end
    if precedes_hole { @leave_no_hole(end) }
  } else {
    if not precedes_hole { @store(end, next_tag | follows_hole) }
    @file(start, end - start)
  }
}

// Makes a span at least this large without moving it, or returns false if what follows is in the
// way.
pub inline fn Region.extend(edit self, span: Extent, size: Size) -> Bool {
  old_size = @span_size(span)
  if size <= old_size { return true }
  end = span + old_size
  (end == @gap_start or @load(end) & is_hole != 0) and @take_following(span, end, size - old_size)
}

// Adds part of the gap or the hole that's at a span's end to the span, if there's enough of it.
fn Region.take_following(edit self, span: Extent, end: Extent, extra: Size) -> Bool {
  if end == @gap_start {
    if @gap_end - end < extra { return false }
    @gap_start += extra
  } else {
    available = @span_size(end)
    if available < extra { return false }
    @unfile(end, available)
    @leave_hole(end + extra, available - extra)
  }

  @store(span, @load(span) + extra)
  @free_space -= extra
  true
}

// Releases all of a span that's beyond this size.
pub inline fn Region.trim(edit self, span: Extent, size: Size) {
  require granule <= size <= @span_size(span)

  excess = @span_size(span) - size
  if excess > 0 { @release_tail(span, span + size, excess) }
}

fn Region.release_tail(edit self, span: Extent, tail: Extent, size: Extent) {
  @store(span, @load(span) - size)
  @free_space += size
  @merge(tail, size)
}

// If a hole follows this span and isn't first in its bin, returns the one that's just ahead of it.
pub inline fn Region.hole_ahead_of_next(self, span: Extent) -> Extent? {
  end = span + @span_size(span)
  if end == @gap_start or @load(end) & is_hole == 0 { return none }
  if @first_in_bin[bin_of(@span_size(end))] == end { none } else { @load(end + previous_hole) }
}

// Extending a span and trimming it again leaves the hole that follows it first in its bin. This
// puts it back behind the one that was ahead of it, so later spans go where they would have.
pub fn Region.put_back_behind(edit self, ahead: Extent) {
  bin = bin_of(@span_size(ahead))
  var previous: Extent = @first_in_bin[bin]
  loop {
    if previous == @size { panic("the hole that was ahead has left its bin") }
    previous = @load(previous + next_hole)
    if previous == ahead { break }
  }

  hole = @pop(bin)
  next = @load(ahead + next_hole)
  @store(hole + next_hole, next)
  @store(hole + previous_hole, ahead)
  @store(next + previous_hole, hole)
  @store(ahead + next_hole, hole)
}

// Each size under 1 KiB has its own bin, and above that there are 32 bins for each doubling.
inline fn bin_of(size: Extent) -> Bin {
  granules = size / granule
  if size < small_limit { return granules }
  shift = u64(granules | 32).bit_width() - 6
  shift * 32 + (granules >> shift)
}

// So any span in a higher bin is large enough, and none in a lower bin is.
pub proof fn bins_are_in_order(smaller: u32, larger: u32) {
  claim if smaller <= larger { bin_of(smaller) <= bin_of(larger) } by bits
}

// Finds a bin whose first hole is large enough. It takes constant time, but can miss a hole that's
// in the same bin as this size.
inline fn Region.find_bin(self, size: Extent) -> Bin? {
  bin = bin_of(size)
  first = @first_in_bin[bin]
  if first != @size and @span_size(first) >= size { return bin }
  @filled_bin_above(bin)
}

inline fn Region.filled_bin_above(self, bin: Bin) -> Bin? {
  word = bin / 64
  bins = @filled_bins[word] & (~u64(1) <<% (bin % 64))
  if bins != 0 { return word * 64 + bins.trailing_zeros() }

  words = @filled_words & (~u64(1) <<% word)
  if words == 0 { return none }
  next_word = words.trailing_zeros()
  next_word * 64 + @filled_bins[next_word].trailing_zeros()
}

// Searches the whole of the size's own bin. Plain TLSF doesn't, and so can refuse the very span
// that was just released.
fn Region.reserve_any_hole(edit self, size: Extent) -> u32? {
  var hole: Extent = @first_in_bin[bin_of(size)]
  while hole != @size {
    available = @span_size(hole)
    if available >= size {
      @unfile(hole, available)
      @split(hole, available, size)
      return u32(hole)
    }

    hole = @load(hole + next_hole)
  }

  none
}

inline fn Region.take_exact_fit(edit self, size: Small) -> Extent {
  hole = @pop(size / granule)
  @prefetch(@first_in_bin[size / granule], size)
  @leave_no_hole(hole + size)
  @store(hole, size)
  @free_space -= size
  hole
}

inline fn Region.take_first(edit self, bin: Bin, size: Extent) -> Extent {
  hole = @pop(bin)
  available = @span_size(hole)
  @prefetch(@first_in_bin[bin], size)
  @split(hole, available, size)
  hole
}

// Takes the low end of a hole that has left its bin.
inline fn Region.split(edit self, hole: Extent, available: Extent, size: Extent) {
  @store(hole, size)
  @free_space -= size
  @leave_hole(hole + size, available - size)
}

// Deals with what remains of a hole, which may be nothing, after its low end has been taken.
inline fn Region.leave_hole(edit self, at: Extent, size: Extent) {
  if size > 0 { @file(at, size) } else { @leave_no_hole(at) }
}

inline fn Region.leave_no_hole(edit self, at: Size) { @bytes[at] &= ~u8(follows_hole) }

// Marks a span as a hole, and puts it first in its bin.
inline fn Region.file(edit self, span: Extent, size: Extent) {
  if size < small_limit {
    @file_small(span, size)
  } else {
    bin = bin_of(size)
    @push(bin, span, size)
    @filled_bins[bin / 64] |= u64(1) << (bin % 64)
    @filled_words |= u64(1) << (bin / 64)
  }
}

inline fn Region.file_small(edit self, span: Extent, size: Small) {
  @push(size / granule, span, size)
  @filled_bins[0] |= u64(1) << (size / granule)
}

inline fn Region.push(edit self, bin: Bin, span: Extent, size: Extent) {
  next: Extent = @first_in_bin[bin]
  @first_in_bin[bin] = u32(span)
  @store(span + next_hole, next)
  @store(span, size | is_hole)
  @store(span + size - 4, size)
  @store(next + previous_hole, span)
}

inline fn Region.pop(edit self, bin: Bin) -> Extent {
  hole: Extent = @first_in_bin[bin]
  next = @load(hole + next_hole)
  @first_in_bin[bin] = u32(next)
  if bin < 64 {
    @filled_bins[0] ^= u64(next == @size) << bin
  } else if next == @size {
    @filled_bins[bin / 64] &= ~(u64(1) << (bin % 64))
    if @filled_bins[bin / 64] == 0 { @filled_words &= ~(u64(1) << (bin / 64)) }
  }

  hole
}

inline fn Region.unfile(edit self, span: Extent, size: Extent) {
  bin = bin_of(size)
  if @first_in_bin[bin] == span {
    _ = @pop(bin)
  } else {
    previous = @load(span + previous_hole)
    next = @load(span + next_hole)
    @store(next + previous_hole, previous)
    @store(previous + next_hole, next)
  }
}
