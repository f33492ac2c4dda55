// Divides a region's bytes into spans, and knows nothing about blocks or savepoints.
//
// Free spans are kept in bins by size, with a bitmap of the bins that aren't empty, as in TLSF.
// Neighboring free spans are always merged. The bins' lists run through the free spans themselves,
// so releasing a span takes constant time and no memory.
//
// One free span, the gap, is in no bin and has no tag. It starts as the whole region, and taking
// from either end of it, or giving back, just moves that end. The other free spans are holes.

// Every span's offset and size is a multiple of this. It's also the smallest free span, so whatever
// is left after a split can stand alone, and a span is always exactly as large as was asked.
pub const granule = 16

// Offsets and sizes are stored in 32 bits.
pub const max_size = 0xffff_ffff
pub type Extent = Int where 0 <= it <= max_size

// Ends a list. It isn't a multiple of the granule, so no span can be there.
pub const nowhere = 0xffff_ffff

// A span begins with a 4-byte tag, which is its size plus these flags. The rest of a span that's in
// use belongs to whoever took it.
const is_hole = 1
const follows_hole = 2

// A hole has these links after its tag, and repeats its size in its last 4 bytes.
const next_hole = 4
const previous_hole = 8

const bin_count = 768
type Bin = Int where 0 <= it < bin_count

pub type Region {
  pub bytes: List<u8>,
  pub readonly free_space: Int = 0,
  // The gap may be empty. Even then, no hole touches it.
  gap_start: Extent,
  gap_end: Extent,
  first_in_bin: [u32; bin_count] = [nowhere; bin_count],
  // There's a bit for each bin that has a span, and then one for each of those words that isn't 0.
  filled_bins: [u64; bin_count / 64] = [0; bin_count / 64],
  filled_words: u64 = 0,
}

pub fn Region.new(size: Extent) -> Region {
  usable = size - size % granule
  Region { bytes: List.filled(usable, u8(0)), free_space: usable, gap_start: 0, gap_end: usable }
}

pub data Span { at: Int, size: Int }

// The spans that are in use, lowest first.
pub fn Region.spans(self) -> List<Span> {
  var found = List<Span>(), at = 0
  loop {
    if at == @gap_start { at = @gap_end }
    if at == @bytes.size { return found }
    if @hole_size_at(at) == 0 { found.push(Span { at, size: @span_size(at) }) }
    at += @span_size(at)
  }
}

// The run below each span, and then the one above them all. Its size is negative if they don't fit.
pub fn runs_between(spans: [Span], size: Int) -> List<Span> {
  ends = [0] + spans.map(span => span.at + span.size)
  starts = spans.map(span => span.at) + [size]
  List.filled_by(ends.size, i => Span { at: ends[i], size: starts[i] - ends[i] })
}

// Makes a region with these spans in use, lowest first. The longest run is the gap, and the holes
// that are nearest to it are filed last.
pub fn Region.with_spans(size: Extent, spans: [Span]) -> Region {
  var region = Region.new(size)
  runs = runs_between(spans, size)
  longest = runs.map(run => run.size).max()
  gap = if runs[spans.size].size == longest {
    spans.size
  } else {
    runs.find_where(run => run.size == longest) else panic("some run is the longest")
  }

  (region.gap_start, region.gap_end) = (runs[gap].at, runs[gap].at + runs[gap].size)
  region.free_space = runs.sum(run => run.size)
  for i, span in spans {
    region.store(span.at, span.size + if i != gap and runs[i].size > 0 { follows_hole } else { 0 })
  }

  for run in runs[..gap] + runs[gap + 1..].reversed() {
    if run.size > 0 { region.file(run.at, run.size) }
  }

  region
}

pub inline fn Region.load(self, at: Int) -> Extent { @bytes.load_le32(at) }
pub inline fn Region.store(edit self, at: Int, value: Int) { @bytes.store_le32(at, u32(value)) }

pub inline fn Region.span_size(self, span: Int) -> Extent { @load(span) & ~(granule - 1) }

// Takes a span from the low end of a free one. Returns none only if no free span is large enough.
// Holes are filled first, to keep the gap whole.
pub inline fn Region.reserve(edit self, size: Int) -> Extent? {
  if size > @free_space { return none }
  if @filled_words != 0 and @find_hole(size) is some(hole) { return @take_hole(hole, size) }
  if size > @gap_end - @gap_start { return @reserve_any_hole(size) }

  span = @gap_start
  @gap_start += size
  @store(span, size)
  @free_space -= size
  span
}

// Like reserve, but from the high end of the gap if that has room. Short-lived spans that are taken
// this way don't get between long-lived ones, where they would leave holes.
pub inline fn Region.reserve_high(edit self, size: Int) -> Extent? {
  if size > @gap_end - @gap_start { return @reserve_any_hole(size) }
  @gap_end -= size
  @store(@gap_end, size)
  @free_space -= size
  @gap_end
}

pub fn Region.release(edit self, span: Extent) {
  tag = @load(span)
  var start: Int = span, end: Int = span + (tag & ~(granule - 1))
  @free_space += end - start
  if tag & follows_hole != 0 {
    start -= @load(span - 4)
    @unfile(start, span - start)
  }

  if end == @gap_start {
    @gap_start = start
    return
  }

  after = @hole_size_at(end)
  if after > 0 {
    @unfile(end, after)
    end += after
  }

  if start == @gap_end {
    @gap_end = end
    if after > 0 { @leave_hole(end, 0) }
  } else {
    @file(start, end - start)
    if end < @bytes.size { @store(end, @load(end) | follows_hole) }
  }
}

// Makes a span at least this large without moving it, or returns false if what follows is in the
// way.
pub fn Region.extend(edit self, span: Int, size: Int) -> Bool {
  old_size = @span_size(span)
  if size <= old_size { return true }
  extra = size - old_size
  end = span + old_size
  if end == @gap_start {
    if @gap_end - end < extra { return false }
    @gap_start += extra
  } else {
    available = @hole_size_at(end)
    if available < extra { return false }
    @unfile(end, available)
    @leave_hole(end + extra, available - extra)
  }

  @store(span, @load(span) + extra)
  @free_space -= extra
  true
}

// Releases all of a span that's beyond this size.
pub fn Region.trim(edit self, span: Int, size: Int) {
  require granule <= size <= @span_size(span)

  excess = @span_size(span) - size
  if excess == 0 { return }
  @store(span, @load(span) - excess)
  @store(span + size, excess)
  @release(span + size)
}

// If a hole follows this span and isn't first in its bin, returns the one that's just ahead of it.
pub fn Region.hole_ahead_of_next(self, span: Int) -> Extent? {
  end = span + @span_size(span)
  if end == @gap_start or @hole_size_at(end) == 0 { return none }
  if @load(end + previous_hole) == nowhere { none } else { @load(end + previous_hole) }
}

// Makes the first hole in a bin come just after this one, by filing those up to it again.
pub fn Region.put_back_behind(edit self, ahead: Int) {
  first = @first_in_bin[bin_of(@span_size(ahead))]
  var hole = ahead
  while hole != first {
    previous = @load(hole + previous_hole)
    @unfile(hole, @span_size(hole))
    @file(hole, @span_size(hole))
    hole = previous
  }
}

// Each size under 1 KiB has its own bin, and above that there are 32 bins for each doubling.
inline fn bin_of(size: Extent) -> Bin {
  granules = size / granule
  shift = u64(granules | 32).bit_width() - 6
  shift * 32 + (granules >> shift)
}

// Takes constant time, but can miss a hole that's in the same bin as this size.
inline fn Region.find_hole(self, size: Extent) -> Extent? {
  bin = bin_of(size)
  first = @first_in_bin[bin]
  if first != nowhere and @span_size(first) >= size { return first }
  @first_in_bin[try @filled_bin_above(bin)]
}

// Searches the whole of the size's own bin if it has to. Plain TLSF doesn't, and so can refuse the
// very span that was just released.
fn Region.reserve_any_hole(edit self, size: Int) -> Extent? {
  if size > @free_space { return none }
  var hole: Extent = @find_hole(size) else @first_in_bin[bin_of(size)]
  while hole != nowhere {
    if @span_size(hole) >= size { return @take_hole(hole, size) }
    hole = @load(hole + next_hole)
  }

  none
}

fn Region.take_hole(edit self, hole: Extent, size: Extent) -> Extent {
  available = @span_size(hole)
  @unfile(hole, available)
  @leave_hole(hole + size, available - size)
  @store(hole, size)
  @free_space -= size
  hole
}

inline fn Region.filled_bin_above(self, bin: Bin) -> Bin? {
  word = bin / 64
  bins = @filled_bins[word] & (~u64(1) <<% (bin % 64))
  if bins != 0 { return word * 64 + bins.trailing_zeros() }

  words = @filled_words & (~u64(1) <<% word)
  if words == 0 { return none }
  next_word = words.trailing_zeros()
  next_word * 64 + @filled_bins[next_word].trailing_zeros()
}

// The size of the hole that starts here, or 0 if the span is in use or the region has ended.
inline fn Region.hole_size_at(self, at: Int) -> Extent {
  if at < @bytes.size and @load(at) & is_hole != 0 { @span_size(at) } else { 0 }
}

// Deals with what remains of a hole, which may be nothing, after its low end has been taken.
inline fn Region.leave_hole(edit self, at: Int, size: Int) {
  if size > 0 { @file(at, size) } else if at < @bytes.size { @store(at, @load(at) & ~follows_hole) }
}

// Marks a span as a hole, and puts it first in its bin.
inline fn Region.file(edit self, span: Int, size: Int) {
  bin = bin_of(size)
  next = @first_in_bin[bin]
  @store(span, size | is_hole)
  @store(span + next_hole, next)
  @store(span + previous_hole, nowhere)
  @store(span + size - 4, size)
  if next != nowhere { @store(Int(next) + previous_hole, span) }
  @first_in_bin[bin] = u32(span)
  @filled_bins[bin / 64] |= u64(1) << (bin % 64)
  @filled_words |= u64(1) << (bin / 64)
}

inline fn Region.unfile(edit self, span: Int, size: Int) {
  next = @load(span + next_hole)
  previous = @load(span + previous_hole)
  if next != nowhere { @store(next + previous_hole, previous) }
  if previous != nowhere {
    @store(previous + next_hole, next)
    return
  }

  bin = bin_of(size)
  @first_in_bin[bin] = u32(next)
  if next == nowhere {
    @filled_bins[bin / 64] &= ~(u64(1) << (bin % 64))
    if @filled_bins[bin / 64] == 0 { @filled_words &= ~(u64(1) << (bin / 64)) }
  }
}
