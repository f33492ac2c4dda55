import random

// The plain version: the spans in use, in order of offset. Whatever lies between them is free.
fn unused(spans: [Span], region_size: Int) -> List<Span> {
  var found = List<Span>(), at = 0
  for span in spans {
    expect span.at >= at
    if span.at > at { found.push(Span { at, size: span.at - at }) }
    at = span.at + span.size
  }

  expect at <= region_size
  if at < region_size { found.push(Span { at, size: region_size - at }) }
  found
}

// The holes are in the order that they'd be taken.
fn Region.free_spans(self) -> List<Span> {
  var found = List<Span>()
  for word in 0..bin_count / 64 {
    expect (@filled_words >> word & 1 == 1) == (word > 0 and @filled_bins[word] != 0)
  }

  for bin, first in @first_in_bin {
    expect (@filled_bins[bin / 64] >> (bin % 64) & 1 == 1) == (first != @size)
    var at: Int = first
    while at != @size {
      expect bin_of(@span_size(at)) == bin
      found.push(Span { at, size: @span_size(at) })
      at = @load(at + next_hole)
    }
  }

  if @gap_start < @gap_end {
    found.push(Span { at: @gap_start, size: @gap_end - @gap_start })
  }

  found
}

// Takes the steps of a resize that's refused for lack of room for its last record.
fn Region.extend_and_undo(edit self, span: Span, size: Int) {
  ahead = @hole_ahead_of_next(span.at)
  if size <= span.size or not @extend(span.at, size) { return }
  if @reserve_high(32) is some(record) { @release(record) }
  @trim(span.at, span.size)
  if ahead is some(hole) { @put_back_behind(hole) }
}

test "the free spans are exactly what lies between those in use" (seed: u32) {
  var rng = random.new(seed), region = Region.new(16_384), spans = List<Span>()
  for _ in 0..150 {
    before = unused(spans, 16_384)
    size = granule * (1 + rng.below(if rng.chance(0.5) { 4 } else { 140 }))
    if spans.is_empty() or rng.chance(0.5) {
      found = if rng.chance(0.5) { region.reserve(size) } else { region.reserve_high(size) }
      expect (found is not none) == before.any(free => free.size >= size)
      if found is some(at) {
        // The owner of a span may write anything after its tag.
        region.bytes[at + 4..at + size].fill(0xff)
        spans.push(Span { at, size })
        spans.sort_by(span => span.at)
      }
    } else if rng.chance(0.4) {
      edit span = spans[rng.below(spans.size)]
      if size < span.size {
        region.trim(span.at, size)
        span.size = size
      } else {
        room = before.first_where(free => free.at == span.at + span.size)?.size else 0
        fits = size <= span.size + room
        expect region.extend(span.at, size) == fits
        if fits { span.size = size }
      }

      region.bytes[span.at + 4..span.at + span.size].fill(0xff)
    } else {
      region.release(spans.remove(rng.below(spans.size)).at)
    }

    after = unused(spans, 16_384)
    expect region.free_spans().sorted_by(free => free.at) == after
    expect region.free_space == after.sum(free => free.size)
    expect region.spans().map(at => Int(at)) == spans.map(span => span.at)
    expect spans.all(span => region.span_size(span.at) == span.size)
  }
}

test "an extension that's undone leaves every hole where it was in line" (seed: u32) {
  var rng = random.new(seed), region = Region.new(32_768), spans = List<Span>()
  sizes = [16, 32, 48, 2048, 2064]
  while rng.choice(sizes) is some(size) and region.reserve(size) is some(at) {
    spans.push(Span { at, size })
  }

  rng.shuffle(edit spans)
  for span in spans.split_off(spans.size / 2) { region.release(span.at) }
  before = region.free_spans()
  for span in spans {
    region.extend_and_undo(span, span.size + sizes[rng.below(sizes.size)])
    expect region.free_spans() == before
  }
}

test "a span that fits is found behind a smaller one in its bin" {
  var region = Region.new(2048 + 16 + 2064 + 16)
  expect region.reserve(2048) == 0 and region.reserve(16) == 2048 and region.reserve(2064) == 2064
  expect region.reserve(16) == 4128
  region.release(2064)
  region.release(0)
  expect bin_of(2048) == bin_of(2064)
  expect region.reserve(2064) == 2064
}

test "a region that's smaller than a granule has no space" {
  var region = Region.new(each(0, 15))
  expect region.free_space == 0 and region.reserve(16) is none
}

test "a mark is only seen where it was set, and changes none of the region's bytes" {
  size = each(16, 1008, 1024, 1040, 2048)
  var region = Region.new(size)
  span = each(0, size - granule)
  region.mark(span)
  for at in 0..size + 2048 { expect region.is_marked(at) == (at == span) }
  expect not region.is_marked(max_size)
  expect region.bytes[..size + margin].all(byte => byte == 0)
  region.unmark(span)
  expect not region.is_marked(span)
}

test "a region that's made with some spans has the rest free, and its longest run as the gap" (
  seed: u32,
) {
  var rng = random.new(seed), spans = List<Span>(), end = 0
  runs = [0, 0, 16, 48, 2048]
  for _ in 0..rng.below(8) {
    span = Span { at: end + runs[rng.below(5)], size: granule * rng.between(1, 80) }
    spans.push(span)
    end = span.at + span.size
  }

  size = end + runs[rng.below(5)]
  var region = Region.new(size)
  region.take_spans(spans)
  free_runs = unused(spans, size)
  expect region.spans().map(at => Span { at, size: region.span_size(at) }) == spans
  expect region.free_spans().sorted_by(free => free.at) == free_runs
  expect free_runs.all(free => free.size <= region.gap_size())

  rng.shuffle(edit spans)
  for span in spans { region.release(span.at) }
  expect region.gap_size() == size == region.free_space
}

test "a new region is written up front only in the range of sizes where that pays" {
  for size in [(64 << 20) + 16, 512 << 20] { expect is_written_up_front(size, none) }
  for size in [0, 64 << 20, (512 << 20) + 16] { expect not is_written_up_front(size, none) }
}

test "a region that doesn't grow is written up front only if less than a huge page is free" {
  var earlier = Region.new(600 << 20)
  expect earlier.reserve(100 << 20) is not none
  expect is_written_up_front((102 << 20) - 16, earlier)
  for size in [102 << 20, 512 << 20] { expect not is_written_up_front(size, earlier) }

  smaller = Region.new(64 << 20)
  expect is_written_up_front((64 << 20) + 16, smaller)
}
