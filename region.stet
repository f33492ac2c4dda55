// Divides a region's bytes into spans, and knows nothing about blocks or savepoints.
//
// Free spans are kept in bins by size, with a bitmap of the bins that aren't empty, as in TLSF.
// Neighboring free spans are always merged. The bins' lists run through the free spans themselves,
// so releasing a span takes constant time and no memory.
//
// One free span, the gap, is in no bin and has no tag. It starts as the whole region, and taking
// from either end of it, or giving back, just moves that end. The other free spans are holes.

part proofs/bins, proofs/marks, proofs/region

import ./proofs/layout as layouts { Holes, Layout, are_apart, fits, is_unused, no_holes }
import ./proofs/tables { Sizes, Table, no_sizes, raised_above, table_of }

// Every span's offset and size is a multiple of this. It's also the smallest free span, so whatever
// is left after a split can stand alone, and a span is always exactly as large as was asked.
pub const granule = 16

// Offsets and sizes are stored in 32 bits.
pub const max_size = 0xffff_ffff
pub type Extent = Int where 0 <= it <= max_size

// A span begins with a 4-byte tag, which is its size plus these flags. The rest of a span that's in
// use belongs to whoever took it.
const is_hole = 1
const follows_hole = 2

// A hole has these links after its tag, and repeats its size in its last 4 bytes. The first hole in
// a bin has no use for its backward link, so taking one doesn't have to touch the next.
const next_hole = 4
const previous_hole = 8

const bin_count = 768
type Bin = Int where 0 <= it < bin_count

// Each size under this has a bin to itself, and those bins share the first word of the bitmap.
const small_limit = 64 * granule
type Small = Int where 0 <= it < small_limit

// The bytes go on this far past the region, where they pass for a span that's in use. So the last
// span has a neighbor like any other. The bins' lists end there too, and it takes their stray
// links. It's as long as a block's header, so reading one anywhere in the region needs no guard.
pub const margin = 32

// After the margin there's a bit for each granule, which the owner of a span may set as a mark.
const bytes_per_mark_word = 64 * granule

inline fn size_with_marks(size: Extent) -> Size {
  size + margin + (size / bytes_per_mark_word + 1) * 8
}

pub type Region {
  pub bytes: List<u8>,
  pub readonly size: Extent,
  pub readonly free_space: Int = 0,
  // The gap may be empty. Even then, no hole touches it.
  gap_start: Extent,
  gap_end: Extent,
  first_in_bin: [u32; bin_count],
  // There's a bit for each bin that has a span, and then one for each of those words, after the
  // first, that isn't 0.
  filled_bins: [u64; bin_count / 64] = [0; bin_count / 64],
  filled_words: u64 = 0,
  // Only proofs have these.
  pub readonly taken: ProofOnly<Sizes> = proof_only(no_sizes()),
  holes: ProofOnly<Holes> = proof_only(no_holes()),
  ranks: ProofOnly<Ranks> = proof_only(Ranks { table: table_of(0) }),
} where bytes.size == size_with_marks(size)

// If it's to take another region's place, say which, since that affects how it takes its memory.
pub fn Region.new(size: Extent, replacing: read Region? = none) -> Region {
  claim result.is_valid() and identical(result.taken, no_sizes())
  claim result.free_space == result.size == size - size % granule
  claim every at: Int { result.byte(at) == 0 }
  claim result.is_blank()

  usable = size - size % granule
  count = size_with_marks(usable)
  Region {
    bytes: if is_written_up_front(usable, replacing) {
      List.filled_by(count, _ => u8(0))
    } else {
      List.filled(count, u8(0))
    },
    size: usable,
    free_space: usable,
    gap_start: 0,
    gap_end: usable,
    first_in_bin: [u32(usable); bin_count],
  }
}

const huge_page_size = 2 << 20

// Up to this size, a region gets huge pages without being written.
const automatic_huge_pages_limit = 64 << 20

// Above this size, writing a region would take too long, for a caller who may use little of it.
const up_front_limit = 512 << 20

// Scattered blocks are quicker to reach in huge pages. The runtime gives those to a large list only
// if its items are written, which takes all of its memory at once.
//
// A list that isn't written only takes memory for the pages that get used, except that the runtime
// may make one of under 32 MiB from memory that was freed, and then clears all of it. Asking for
// more would avoid that, but a task's memory limit counts all that's asked for.
fn is_written_up_front(size: Extent, replacing: read Region?) -> Bool {
  // Unless a region grows, its free space mustn't be written, beyond the one huge page that
  // rounding could take anyway.
  if replacing is some(earlier) and size <= earlier.size {
    used = earlier.size - earlier.free_space
    if size - used >= huge_page_size { return false }
  }

  automatic_huge_pages_limit < size <= up_front_limit
}

pub data Span { at: Int, size: Size }

pub fn Span.end(self) -> Int { @at + @size }

// The spans are aligned and inside the region, and no two overlap.
pub fn fit_in(spans: [Span], region_size: Extent) -> Bool {
  proved require every span in spans { is_span_size(span.size) }
  claim result == are_in_order(spans, region_size)

  var end = 0
  for i, span in spans {
    invariant are_in_order(spans[..i], end)

    if span.at < end or span.at % granule != 0 { return false }
    end = span.end()
  }

  end <= region_size
}

// Takes these spans from a new region. They're lowest first, and don't overlap. The longest free
// run becomes the gap, since that's the quickest kind to take from.
pub fn Region.take_spans(edit self, spans: [Span]) {
  proved require @is_blank(), are_in_order(spans, @size)
  claim @is_unmarked(old @size) and @has_spans(spans, 0, 0)

  below_gap = count_below_longest_run(spans, @size)
  for i in 0..below_gap {
    invariant @is_unmarked(old @size) and @has_spans(spans, i, spans.size)

    @raise_gap_above(spans[i])
  }

  for i in reverse below_gap..spans.size {
    invariant @is_unmarked(old @size) and @has_spans(spans, below_gap, i)

    @lower_gap_below(spans[i])
  }
}

fn count_below_longest_run(spans: [Span], region_size: Extent) -> Size {
  claim result <= spans.size

  var count: Size = 0, longest = 0, end = 0
  for i, span in spans {
    if span.at - end > longest { (count, longest) = (i, span.at - end) }
    end = span.end()
  }

  if region_size - end >= longest { spans.size } else { count }
}

// Takes a span from inside the gap. Any of the gap that's below it becomes a hole.
fn Region.raise_gap_above(edit self, span: Span) {
  proved require @is_unmarked(@size), @has_in_gap(span)
  claim @has_taken(old self, span)
    and @gap_start == span.at + span.size
    and @gap_end == old @gap_end

  below = @gap_start
  if below < span.at { _ = @take_from_gap(span.at - below) }
  _ = @take_from_gap(span.size)
  if below < span.at { @release(below) }
  proof marks_are_kept(old self, self)
}

// The same, but it's any of the gap that's above the span that becomes a hole.
fn Region.lower_gap_below(edit self, span: Span) {
  proved require @is_unmarked(@size), @has_in_gap(span)
  claim @has_taken(old self, span) and @gap_start == old @gap_start and @gap_end == span.at

  above = @gap_end - span.end()
  if above > 0 { _ = @take_from_gap_end(above) }
  _ = @take_from_gap_end(span.size)
  if above > 0 { @release(span.end()) }
  proof marks_are_kept(old self, self)
}

pub inline fn Region.load(self, at: Size) -> Extent {
  claim result == @word(at)

  @bytes.load_le32(at)
}

pub inline fn Region.store(edit self, at: Size, value: Extent) {
  store_word(edit @bytes, at, value)
}

inline fn store_word(edit bytes: [u8], at: Size, value: Extent) {
  claim word_at(bytes, at) == value
  claim same_words_except(bytes, old bytes, at, at)
  claim every other: Int {
    if not at <= other < at + 4 { byte_at(bytes, other) == byte_at(old bytes, other) }
  }

  bytes.store_le32(at, u32(value))
}

pub inline fn Region.span_size(self, span: Size) -> Extent {
  claim result == @word(span) - @word(span) % granule

  size_in(@load(span))
}

// The spans that are in use, lowest first. It steps over each free span, and no two of those touch,
// so its time follows the number that it finds and not the region's size.
pub fn Region.spans(self) -> List<Extent> {
  proved require @is_valid()
  claim @has_spans_below(result, @size)

  var spans = List<Extent>(), at: Extent = 0
  while at < @size {
    // The walk never lands inside a span, where a block's contents could pass for a tag.
    invariant at <= @size and @layout().is_boundary(at) and @has_spans_below(spans, at)

    proof look_ahead(self, at)
    if at == @gap_start and at < @gap_end {
      at = @gap_end
    } else {
      if @load(at) & is_hole == 0 { spans.push(at) }
      at += @span_size(at)
    }
  }

  spans
}

// Starts loading a span's mark, its two ends and its middle, which is all of a short span.
pub inline fn Region.prefetch(self, span: Extent, size: Size) {
  @bytes.prefetch(span)
  @bytes.prefetch(span + size / 2)
  @bytes.prefetch(span + size)
  @bytes.prefetch(@marks_at(span))
}

pub inline fn Region.is_marked(self, at: Extent) -> Bool {
  claim result == @has_mark(at)

  at < @size and at % granule == 0 and @bytes.load_le64(@marks_at(at)) & mark_of(at) != 0
}

pub inline fn Region.mark(edit self, span: Extent) {
  proved require span < @size, span % granule == 0
  claim @is_remarked(old self, span, true)

  at = @marks_at(span)
  @bytes.store_le64(at, @bytes.load_le64(at) | mark_of(span))
  proof one_mark_changes(old @bytes, @bytes, @size, span, true)
}

pub inline fn Region.unmark(edit self, span: Extent) {
  proved require span < @size, span % granule == 0
  claim @is_remarked(old self, span, false)

  at = @marks_at(span)
  @bytes.store_le64(at, @bytes.load_le64(at) & ~mark_of(span))
  proof one_mark_changes(old @bytes, @bytes, @size, span, false)
}

inline fn Region.marks_at(self, span: Extent) -> Size {
  @size + margin + span / bytes_per_mark_word * 8
}

inline fn mark_of(span: Extent) -> u64 { u64(1) << (span / granule % 64) }

inline fn size_in(tag: Extent) -> Extent {
  claim result == tag - tag % granule

  tag & ~(granule - 1)
}

// Takes a span from the low end of a free one. Returns none only if no free span is large enough.
// Holes are filled first, to keep the gap whole.
pub inline fn Region.reserve(edit self, size: Size) -> u32? {
  proved require @is_valid(), is_span_size(size)
  claim if result is some(span) { @has_gained(old self, span, size) }
  claim if result is none {
    identical(self, old self) and has_no_run_of(@taken, @size, size)
  }

  if size < small_limit {
    if @first_in_bin[size / granule] != @size { return u32(@take_exact_fit(size)) }
    has_larger_hole = (@filled_bins[0] >> (size / granule)) | @filled_words != 0
    if not has_larger_hole and size <= @gap_size() { return u32(@take_from_gap(size)) }
  }

  @reserve_by_search(size)
}

fn Region.reserve_by_search(edit self, size: Size) -> u32? {
  proved require @is_valid(), is_span_size(size)
  claim if result is some(span) { @has_gained(old self, span, size) }
  claim if result is none {
    identical(self, old self) and has_no_run_of(@taken, @size, size)
  }

  if size > @free_space {
    proof full_layout_has_no_run(@layout(), size)
    return none
  }

  if @find_bin(size) is some(bin) { return u32(@take_first(bin, size)) }
  if size <= @gap_size() { return u32(@take_from_gap(size)) }
  @reserve_any_hole(size)
}

inline fn Region.gap_size(self) -> Int { @gap_end - @gap_start }

inline fn Region.take_from_gap(edit self, size: Extent) -> Extent {
  proved require @is_valid(), is_span_size(size), size <= @gap_size()
  claim @has_gained(old self, result, size)
  claim result == old @gap_start and @gap_start == result + size and @gap_end == old @gap_end

  span = @gap_start
  proof {
    open_up(self)
    layouts.take_from_gap_is_valid(@layout(), span, size)
  }

  @gap_start += size
  @set_tag(span, size)
  @free_space -= size
  @taken = proof_only(@taken.set(span, size))
  proof change_is_valid(old self, self, span, span, span)
  span
}

// Like reserve, but from the high end of the gap if that has room. Short-lived spans that are taken
// this way don't get between long-lived ones, where they would leave holes.
pub inline fn Region.reserve_high(edit self, size: Size) -> u32? {
  proved require @is_valid(), is_span_size(size)
  claim if result is some(span) { @has_gained(old self, span, size) }
  claim if result is none {
    identical(self, old self) and has_no_run_of(@taken, @size, size)
  }

  if size > @gap_size() { return @reserve(size) }
  u32(@take_from_gap_end(size))
}

inline fn Region.take_from_gap_end(edit self, size: Extent) -> Extent {
  proved require @is_valid(), is_span_size(size), size <= @gap_size()
  claim @has_gained(old self, result, size)
  claim result == @gap_end == old @gap_end - size and @gap_start == old @gap_start

  span = @gap_end - size
  proof {
    open_up(self)
    layouts.take_high_is_valid(@layout(), size)
  }

  @gap_end = span
  @set_tag(span, size)
  @free_space -= size
  @taken = proof_only(@taken.set(span, size))
  proof change_is_valid(old self, self, span, span, span)
  span
}

pub inline fn Region.release(edit self, span: Extent) {
  proved require @is_valid(), @used(span) > 0
  claim @follows(old self) and identical(@taken, (old @taken).set(span, 0))
  claim @keeps_gap_unless_beside(old self, span)

  proof {
    open_up(self)
    look_around(self, -1, span)
    layouts.release_is_valid(@layout(), span)
  }

  tag = @load(span)
  size = size_in(tag)
  end = span + size
  next_tag = @load(end)
  proof {
    tag_has_flags(tag)
    tag_has_flags(next_tag)
  }

  prove size == @used(span)
  @free_space += size

  // Most spans are small, and have no hole beside them.
  if end == @gap_start and tag & follows_hole == 0 {
    @gap_start = span
  } else if (tag & (follows_hole | ~(small_limit - 1))) | (next_tag & is_hole) != 0 {
    @merge(span, tag)
    return
  } else if span == @gap_end {
    @gap_end = end
  } else {
    prove size < small_limit and tag == size and next_tag == @used(end) and @hole(end) == 0
    @set_tag(end, next_tag | follows_hole)
    @file_small(span, size)
  }

  @taken = proof_only(@taken.set(span, 0))
  prove identical(@layout(), (old self).layout().release(span))
  proof change_is_valid(old self, self, span, span, end)
}

// Joins a span that's being released to any free neighbors.
fn Region.merge(edit self, span: Extent, tag: Extent) {
  proved require @is_valid_except(span), @used(span) > 0, tag == tag_in(@layout(), span)
  proved require @free_space == @layout().free_space() + @used(span)
  claim @follows(old self) and identical(@taken, (old @taken).set(span, 0))
  claim @keeps_gap_unless_beside(old self, span)

  proof {
    look_around(self, span, span)
    layouts.release_is_valid(@layout(), span)
    tag_has_flags(tag)
  }

  spec released = @layout().release(span)
  var start: Extent = span, end: Extent = span + size_in(tag)
  prove end == span + @used(span)
  @taken = proof_only(@taken.set(span, 0))
  if tag & follows_hole != 0 {
    before = @load(span - 4)
    start -= before
    @unfile(start, before)
  }

  prove start == span - (old @holes).ends.get(span)
  if end == @gap_start {
    @gap_start = start
    prove identical(@layout(), released)
    proof change_is_valid(old self, self, span, start, end)
    return
  }

  next_tag = @load(end)
  prove next_tag == (old self).word(end)
  proof tag_has_flags(next_tag)
  precedes_hole = next_tag & is_hole != 0
  prove precedes_hole == ((old self).hole(end) > 0)
  if precedes_hole {
    @unfile(end, size_in(next_tag))
    end += size_in(next_tag)
  }

  prove @word(end) == (old self).used(end) + if precedes_hole { follows_hole } else { 0 }
  if start == @gap_end {
    @gap_end = end
    if precedes_hole { @leave_no_hole(end) }
  } else {
    if not precedes_hole { @set_tag(end, next_tag | follows_hole) }
    @file(start, end - start)
  }

  prove identical(@layout(), released)
  prove only_changed(@bytes, old self, span, start, end + 4)
  proof change_is_valid(old self, self, span, start, end)
}

// Makes a span at least this large without moving it, or returns false if what follows is in the
// way.
pub inline fn Region.extend(edit self, span: Extent, size: Size) -> Bool {
  proved require @is_valid(), @used(span) > 0, is_span_size(size)
  claim if result and size > (old self).used(span) {
    identical(@taken, (old @taken).set(span, size)) and @follows(old self)
  }

  claim if size <= (old self).used(span) { result }
  claim if not result or size <= (old self).used(span) { identical(self, old self) }

  proof look_around(self, -1, span)

  old_size = @span_size(span)
  if size <= old_size { return true }
  end = span + old_size
  proof tag_has_flags(@word(end))
  (end == @gap_start or @load(end) & is_hole != 0) and @take_following(span, end, size - old_size)
}

// Adds part of the gap or the hole that's at a span's end to the span, if there's enough of it.
fn Region.take_following(edit self, span: Extent, end: Extent, extra: Size) -> Bool {
  proved require @is_valid(), @used(span) > 0, end == span + @used(span), is_span_size(extra)
  proved require end == @gap_start or @hole(end) > 0
  claim if result {
    @follows(old self) and identical(@taken, (old @taken).set(span, end - span + extra))
  }

  claim if not result { identical(self, old self) }

  proof {
    open_up(self)
    look_around(self, -1, span)
  }

  if end == @gap_start {
    if @gap_end - end < extra { return false }
    proof layouts.take_from_gap_is_valid(@layout(), span, extra)
    @gap_start += extra
  } else {
    available = @span_size(end)
    if available < extra { return false }
    proof layouts.take_from_hole_is_valid(@layout(), span, end, extra)
    @unfile(end, available)
    @leave_hole(end + extra, available - extra)
  }

  @set_tag(span, @load(span) + extra)
  @free_space -= extra
  @taken = proof_only(@taken.set(span, end - span + extra))
  prove identical(@layout(), (old self).layout().take_low(span, end, extra))
  prove only_changed(@bytes, old self, span, end, end + (old self).hole(end) + 4)
  proof change_is_valid(old self, self, span, end, end + (old self).hole(end))
  true
}

// Releases all of a span that's beyond this size.
pub inline fn Region.trim(edit self, span: Extent, size: Size) {
  require granule <= size <= @span_size(span)
  proved require @is_valid(), @used(span) > 0, size % granule == 0
  claim @follows(old self)
  claim every at: Int {
    @used(at) == if at == span { size } else { (old self).used(at) }
  }

  proof open_up(self)

  excess = @span_size(span) - size
  if excess > 0 { @release_tail(span, span + size, excess) }
}

fn Region.release_tail(edit self, span: Extent, tail: Extent, size: Extent) {
  proved require @is_valid(), is_span_size(size), span < tail, tail + size == span + @used(span)
  claim @follows(old self)
  claim identical(@taken, (old @taken).set(span, tail - span).set(tail, size).set(tail, 0))
    and (old self).used(tail) == 0

  proof {
    look_around(self, -1, span)
    layouts.cut_is_valid(@layout(), span, tail - span)
  }

  @set_tag(span, @load(span) - size)
  @taken = proof_only(@layout().cut(span, tail - span).taken)
  @free_space += size
  proof cutting_keeps_tags(old self, self, span, tail)
  spec cut = self
  @merge(tail, size)
  proof cutting_keeps_bytes(old self, cut, self, span, tail)
}

// If a hole follows this span and isn't first in its bin, returns the one that's just ahead of it.
pub inline fn Region.hole_ahead_of_next(self, span: Extent) -> Extent? {
  proved require @is_valid(), @used(span) > 0
  claim if result is some(ahead) { @has_hole(ahead) }

  end = span + @span_size(span)
  proof {
    look_around(self, -1, span)
    tag_has_flags(@load(end))
    hole_is_sound(@bins(), end)
  }

  if end == @gap_start or @load(end) & is_hole == 0 { return none }
  if @first_in_bin[bin_of(@span_size(end))] == end { none } else { @load(end + previous_hole) }
}

// Extending a span and trimming it again leaves the hole that follows it first in its bin. This
// puts it back behind the one that was ahead of it, so later spans go where they would have.
pub fn Region.put_back_behind(edit self, ahead: Extent) {
  proved require @is_valid(), @starts_free_run(ahead)
  require ahead != @gap_start, ahead != @first_in_bin[bin_of(@span_size(ahead))]
  claim @follows(old self) and identical(@taken, old @taken)

  bin = bin_of(@span_size(ahead))
  proof {
    hole_is_sound(@bins(), ahead)
    hole_is_mapped(@bins(), ahead)
    first_is_sound(@bins(), bin)
  }

  hole = @pop(bin)
  spec size = (old self).hole(hole)

  @link_behind(ahead, hole, proof_only(size))
  proof refiling_is_valid(old self, self, hole)
}

inline fn Region.link_behind(edit self, ahead: Extent, hole: Extent, size: ProofOnly<Int>) {
  proved require @bins().are_sound(), fits(hole, size, @size), is_unused(@holes.starts, hole, size)
  proved require @word(hole) == size + is_hole, @word(hole + size - 4) == size
  proved require @hole(ahead) > 0, @bins().bin(ahead) == bin_for(size)
  claim @only_refiled(old self, (old @holes).add(hole, size), hole + 4, hole + granule)

  spec was = @bins()
  next = @load(ahead + next_hole)
  proof {
    hole_is_sound(was, ahead)
    hole_is_sound(was, next)
  }

  @store(hole + next_hole, next)
  @store(hole + previous_hole, ahead)
  @store(next + previous_hole, hole)
  @store(ahead + next_hole, hole)
  @holes = proof_only(@holes.add(hole, size))
  @ranks = proof_only(@ranks.insert(hole, @ranks.table.get(ahead) + 1))
  prove @bins().same_links_except(was, ahead, next)
  prove are_tagged(@bytes, @holes.starts, @size)
  proof linking_keeps_links(was, @bins(), ahead, hole, size)
}

inline fn bin_of(size: Extent) -> Bin {
  claim result == bin_for(size)

  bin_number(size)
}

// Each size under 1 KiB has its own bin, and above that there are 32 bins for each doubling.
inline fn bin_number(size: Extent) -> Bin {
  granules = size / granule
  if size < small_limit { return granules }
  shift = u64(granules | 32).bit_width() - 6
  shift * 32 + (granules >> shift)
}

// So any span in a higher bin is large enough, and none in a lower bin is.
pub proof fn bins_are_in_order(smaller: u32, larger: u32) {
  claim if smaller <= larger { bin_number(smaller) <= bin_number(larger) } by bits
}

// Finds a bin whose first hole is large enough. It takes constant time, but can miss a hole that's
// in the same bin as this size.
inline fn Region.find_bin(self, size: Extent) -> Bin? {
  proved require @bins().are_sound(), is_span_size(size)
  claim if result is some(bin) { @hole(@first_in_bin[bin]) >= size }
  claim if result is none { @bins().are_empty_above(bin_for(size)) }

  bin = bin_of(size)
  first = @first_in_bin[bin]

  if first != @size and @span_size(first) >= size { return bin }
  above = @filled_bin_above(bin)
  proof if above is some(found) { higher_bin_has_room(@bins(), found, size) }
  above
}

inline fn Region.filled_bin_above(self, bin: Bin) -> Bin? {
  proved require sums_up(@filled_words, @filled_bins)
  claim if result is some(above) { above > bin and has_bin(@filled_bins, above) }
  claim if result is none { @bins().are_empty_above(bin) }

  word = bin / 64
  bins = @filled_bins[word] & (~u64(1) <<% (bin % 64))
  if bins != 0 { return word * 64 + bins.trailing_zeros() }

  words = @filled_words & (~u64(1) <<% word)
  if words == 0 { return none }
  next_word = words.trailing_zeros()
  next_word * 64 + @filled_bins[next_word].trailing_zeros()
}

// Searches the whole of the size's own bin. Plain TLSF doesn't, and so can refuse the very span
// that was just released.
fn Region.reserve_any_hole(edit self, size: Extent) -> u32? {
  proved require @is_valid(),
    is_span_size(size),
    @gap_size() < size,
    @bins().are_empty_above(bin_for(size))
  claim if result is some(span) { @has_gained(old self, span, size) }
  claim if result is none {
    identical(self, old self) and has_no_run_of(@taken, @size, size)
  }

  var hole: Extent = @first_in_bin[bin_of(size)]
  spec var seen = table_of(false)

  while hole != @size {
    invariant identical(self, old self) and (hole == @size or @hole(hole) > 0)
    invariant @bins().are_too_small_until(hole, seen, size)

    proof hole_is_sound(@bins(), hole)
    available = @span_size(hole)
    if available >= size {
      @unfile(hole, available)
      @split(hole, available, size, proof_only(old self))
      return u32(hole)
    }

    spec seen = seen.set(hole, true)
    hole = @load(hole + next_hole)
  }

  proof {
    all_holes_are_too_small(@bins(), seen, size)
    full_layout_has_no_run(@layout(), size)
  }

  none
}

inline fn Region.take_exact_fit(edit self, size: Small) -> Extent {
  proved require @is_valid(), is_span_size(size), @first_in_bin[size / granule] != @size
  claim @has_gained(old self, result, size)

  spec first = @first_in_bin[size / granule]
  proof {
    open_up(self)
    first_is_sound(@bins(), size / granule)
    look_past(self, first)
  }

  prove @hole(first) == size
  proof layouts.take_from_hole_is_valid(@layout(), first, first, size)
  hole = @pop(size / granule)
  @prefetch(@first_in_bin[size / granule], size)
  @leave_no_hole(hole + size)
  @set_tag(hole, size)
  @free_space -= size
  @taken = proof_only(@taken.set(hole, size))
  prove identical(@layout(), (old self).layout().take_low(hole, hole, size))
  proof change_is_valid(old self, self, hole, hole, hole + size)
  hole
}

inline fn Region.take_first(edit self, bin: Bin, size: Extent) -> Extent {
  proved require @is_valid(), is_span_size(size), @hole(@first_in_bin[bin]) >= size
  claim @has_gained(old self, result, size)

  proof hole_is_sound(@bins(), @first_in_bin[bin])

  hole = @pop(bin)
  available = @span_size(hole)
  @prefetch(@first_in_bin[bin], size)
  @split(hole, available, size, proof_only(old self))
  hole
}

// Takes the low end of a hole that has left its bin.
inline fn Region.split(
  edit self,
  hole: Extent,
  available: Extent,
  size: Extent,
  before: ProofOnly<Region>,
) {
  proved require before.is_valid(), @has_unfiled(before, hole)
  proved require available == before.hole(hole), is_span_size(size), size <= available
  claim @has_gained(before, hole, size)

  proof {
    open_up(before)
    look_past(before, hole)
    layouts.take_from_hole_is_valid(before.layout(), hole, hole, size)
  }

  @set_tag(hole, size)
  @free_space -= size
  @leave_hole(hole + size, available - size)
  @taken = proof_only(@taken.set(hole, size))
  prove identical(@layout(), before.layout().take_low(hole, hole, size))
  prove only_changed(@bytes, before, hole, hole, hole + available + 4)
  proof change_is_valid(before, self, hole, hole, hole + available)
}

// Deals with what remains of a hole, which may be nothing, after its low end has been taken.
inline fn Region.leave_hole(edit self, at: Extent, size: Extent) {
  if size > 0 { @file(at, size) } else { @leave_no_hole(at) }
}

inline fn Region.leave_no_hole(edit self, at: Size) {
  proved require @can_tag(at), @word(at) % granule == follows_hole
  claim @only_refiled(old self, old @holes, at, at + 4)
    and @word(at) == (old self).word(at) - follows_hole

  @bytes[at] &= ~u8(follows_hole)
  proof {
    flag_is_cleared(old @bytes, @bytes, at)
    bins_ignore_other_bytes((old self).bins(), @bins(), at, at + 4)
  }
}

// Writes the tag of a span that isn't a hole, or of the margin.
inline fn Region.set_tag(edit self, at: Size, tag: Extent) {
  proved require @can_tag(at)
  claim @only_refiled(old self, old @holes, at, at + 4) and @word(at) == tag
  claim every other: Int {
    at <= other < at + 4 or @byte(other) == (old self).byte(other)
  }

  @store(at, tag)
  proof bins_ignore_other_bytes((old self).bins(), @bins(), at, at + 4)
}

// Marks a span as a hole, and puts it first in its bin.
inline fn Region.file(edit self, span: Extent, size: Extent) {
  proved require @can_file(span, size)
  claim @only_refiled(old self, (old @holes).add(span, size), span, span + size)

  if size < small_limit {
    @file_small(span, size)
  } else {
    bin = bin_of(size)
    @push(bin, span, size)
    fill_bin(edit @filled_bins, edit @filled_words, bin)
    prove are_mapped(@first_in_bin, @filled_bins, @size)
  }
}

inline fn Region.file_small(edit self, span: Extent, size: Small) {
  proved require @can_file(span, size)
  claim @only_refiled(old self, (old @holes).add(span, size), span, span + size)

  @push(size / granule, span, size)
  fill_small_bin(edit @filled_bins, size / granule, proof_only(@filled_words))
  prove are_mapped(@first_in_bin, @filled_bins, @size)
}

inline fn Region.push(edit self, bin: Bin, span: Extent, size: Extent) {
  proved require @can_file(span, size), bin == bin_for(size)
  claim @bins().have_holes() and identical(@holes, (old @holes).add(span, size))
  claim only_changed(@bytes, old self, -4, span, span + size)
  claim every other in 0..bin_count {
    @first_in_bin[other] == if other == bin { u32(span) } else { (old @first_in_bin)[other] }
  }

  spec was = @bins()
  next: Extent = @first_in_bin[bin]
  proof {
    first_is_sound(was, bin)
    hole_is_sound(was, next)
  }

  @first_in_bin[bin] = u32(span)
  @store(span + next_hole, next)
  prove size | is_hole == size + is_hole
  @store(span, size | is_hole)
  @store(span + size - 4, size)
  @store(next + previous_hole, span)
  @holes = proof_only(@holes.add(span, size))
  @ranks = proof_only(@ranks.insert(span, 0))
  prove @bins().same_links_except(was, -1, next)
  prove are_tagged(@bytes, @holes.starts, @size)
  proof pushing_keeps_links(was, @bins(), span, size)
}

inline fn Region.pop(edit self, bin: Bin) -> Extent {
  proved require @bins().are_sound(), @first_in_bin[bin] != @size
  claim result == (old @first_in_bin)[bin]
    and @has_unfiled(old self, result)
    and identical(@bytes, old @bytes)

  hole: Extent = @first_in_bin[bin]
  next = @load(hole + next_hole)
  @first_in_bin[bin] = u32(next)
  empty_bin_if(edit @filled_bins, edit @filled_words, bin, next == @size)
  @holes = proof_only(@holes.remove(hole))
  prove are_mapped(@first_in_bin, @filled_bins, @size)
  proof popping_keeps_links((old self).bins(), @bins(), bin)
  hole
}

inline fn Region.unfile(edit self, span: Extent, size: Extent) {
  proved require @bins().are_sound(), size == @hole(span), size > 0
  claim @has_unfiled(old self, span)

  bin = bin_of(size)
  if @first_in_bin[bin] == span { _ = @pop(bin) } else { @unlink(span) }
}

inline fn Region.unlink(edit self, span: Extent) {
  proved require @bins().are_sound(), @hole(span) > 0, span != @bins().first(@bins().bin(span))
  claim @has_unfiled(old self, span)

  spec was = @bins()
  previous = @load(span + previous_hole)
  next = @load(span + next_hole)
  proof {
    hole_is_sound(was, span)
    hole_is_sound(was, previous)
    hole_is_sound(was, next)
  }

  @store(next + previous_hole, previous)
  @store(previous + next_hole, next)
  @holes = proof_only(@holes.remove(span))
  prove @bins().same_links_except(was, previous, next)
  prove are_tagged(@bytes, @holes.starts, @size)
  proof unlinking_keeps_links(was, @bins(), span)
}

inline fn fill_small_bin(edit bitmap: [u64; bin_count / 64], bin: Bin, words: ProofOnly<u64>) {
  proved require bin < 64, sums_up(words, bitmap)
  claim sums_up(words, bitmap)
  claim every other in 0..bin_count {
    has_bin(bitmap, other) == (other == bin or has_bin(old bitmap, other))
  }

  bitmap[0] |= u64(1) << bin
}

inline fn fill_bin(edit bitmap: [u64; bin_count / 64], edit words: u64, bin: Bin) {
  proved require bin >= 64, sums_up(words, bitmap)
  claim sums_up(words, bitmap)
  claim every other in 0..bin_count {
    has_bin(bitmap, other) == (other == bin or has_bin(old bitmap, other))
  }

  bitmap[bin / 64] |= u64(1) << (bin % 64)
  words |= u64(1) << (bin / 64)
}

inline fn empty_bin_if(
  edit bitmap: [u64; bin_count / 64],
  edit words: u64,
  bin: Bin,
  is_empty: Bool,
) {
  proved require sums_up(words, bitmap), has_bin(bitmap, bin)
  claim sums_up(words, bitmap)
  claim every other in 0..bin_count {
    has_bin(bitmap, other) == if other == bin { not is_empty } else { has_bin(old bitmap, other) }
  }

  if bin < 64 {
    bitmap[0] ^= u64(is_empty) << bin
  } else if is_empty {
    bitmap[bin / 64] &= ~(u64(1) << (bin % 64))
    if bitmap[bin / 64] == 0 { words &= ~(u64(1) << (bin / 64)) }
  }
}
