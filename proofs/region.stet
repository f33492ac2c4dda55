// Says what a valid region is, and has the lemmas that region.stet's proofs use.
part of region

pub spec fn byte_at(bytes: [u8], at: Int) -> Int {
  opaque

  claim 0 <= result <= 0xff

  if 0 <= at < bytes.size { bytes[at] } else { 0 }
}

pub spec fn word_at(bytes: [u8], at: Int) -> Int {
  opaque

  claim 0 <= result <= max_size

  byte_at(bytes, at)
    + 0x100 * byte_at(bytes, at + 1)
    + 0x1_0000 * byte_at(bytes, at + 2)
    + 0x100_0000 * byte_at(bytes, at + 3)
}

pub spec fn Region.byte(self, at: Int) -> Int { byte_at(@bytes, at) }
pub spec fn Region.word(self, at: Int) -> Int { word_at(@bytes, at) }

// The size of the span that starts here, or 0 if none that's in use does.
pub spec fn Region.used(self, at: Int) -> Int { @taken.get(at) }

spec fn Region.hole(self, at: Int) -> Int { @holes.starts.get(at) }

pub spec fn Region.has_hole(self, at: Int) -> Bool { @hole(at) > 0 }
pub spec fn Region.starts_free_run(self, at: Int) -> Bool { @has_hole(at) or at == @gap_start }

spec fn Region.layout(self) -> Layout {
  Layout { size: @size, gap_start: @gap_start, gap_end: @gap_end, taken: @taken, holes: @holes }
}

spec fn tag_in(layout: Layout, at: Int) -> Int {
  layout.used(at) + if layout.hole_before(at) > 0 { follows_hole } else { 0 }
}

// The margin has a tag too.
spec fn has_tags_except(bytes: [u8], layout: Layout, span: Int) -> Bool {
  opaque
  every at: Int {
    if at != span and (layout.used(at) > 0 or at == layout.size) {
      word_at(bytes, at) == tag_in(layout, at)
    }
  }
}

spec fn Region.is_valid_except(self, untagged: Int) -> Bool {
  @layout().is_valid() and @bins().are_sound() and has_tags_except(@bytes, @layout(), untagged)
}

pub spec fn Region.is_valid(self) -> Bool {
  opaque
  @is_valid_except(-1) and @free_space == @layout().free_space()
}

proof fn open_up(region: Region) {
  require region.is_valid()
  claim region.is_valid_except(-1) and region.free_space == region.layout().free_space()
}

// The marks are as they were, and so is each byte that a span's owner has both now and before.
pub spec fn keeps_bytes(
  after: [u8],
  taken: Sizes,
  before: [u8],
  taken_before: Sizes,
  size: Int,
) -> Bool {
  opaque
  (every at: Int {
    if at >= size + margin { byte_at(after, at) == byte_at(before, at) }
  })
    and every span: Int {
      every at: Int {
        if span + 4 <= at < span + min(taken.get(span), taken_before.get(span)) {
          byte_at(after, at) == byte_at(before, at)
        }
      }
    }
}

// This is a valid region whose owners have lost nothing, apart from any space that they gave up.
pub spec fn Region.follows(self, before: Region) -> Bool {
  @is_valid()
    and @size == before.size
    and keeps_bytes(@bytes, @taken, before.bytes, before.taken, @size)
}

pub spec fn Region.has_gained(self, before: Region, span: Int, size: Int) -> Bool {
  @follows(before) and before.used(span) == 0 and identical(@taken, before.taken.set(span, size))
}

pub spec fn has_no_run_of(taken: Sizes, region_size: Int, size: Int) -> Bool {
  opaque
  every at in 0..region_size - size + 1 { not is_unused(taken, at, size) }
}

pub spec fn is_span_size(size: Int) -> Bool { size > 0 and size % granule == 0 }

proof fn full_layout_has_no_run(layout: Layout, size: Int) {
  require layout.is_valid(), size > 0, layout.has_no_room_for(size)
  claim has_no_run_of(layout.taken, layout.size, size)

  prove every at in 0..layout.size - size + 1 { not is_unused(layout.taken, at, size) } by {
    layouts.no_room_is_hidden(layout, at, size, 0)
  }
}

// Whether this byte is in the first granule of a hole or in the margin, where the bins have links.
spec fn may_be_link(holes: Sizes, size: Int, at: Int) -> Bool {
  holes.get(granule_of(at)) > 0 or size <= at < size + margin
}

spec fn granule_of(at: Int) -> Int {
  opaque
  at - at % granule
}

// Nothing has changed but the bins' links, one tag, and the bytes in one range.
spec fn only_changed(after: [u8], before: Region, tag: Int, from: Int, to: Int) -> Bool {
  (every at: Int {
    if at % granule == 0 and at != tag and not from <= at < to {
      word_at(after, at) == before.word(at)
    }
  })
    and every at: Int {
      if not (may_be_link(before.holes.starts, before.size, at)
          or tag <= at < tag + 4
          or from <= at < to) {
        byte_at(after, at) == before.byte(at)
      }
    }
}

// The bins are sound, and nothing else has changed but the bytes in this range.
spec fn Region.only_refiled(self, before: Region, holes: Holes, from: Int, to: Int) -> Bool {
  @bins().are_sound()
    and @free_space == before.free_space
    and identical(@layout(), Layout { ..before.layout(), holes })
    and only_changed(@bytes, before, -4, from, to)
}

spec fn Region.has_unfiled(self, before: Region, hole: Int) -> Bool {
  @only_refiled(before, before.holes.remove(hole), 0, 0)
}

spec fn Region.can_tag(self, at: Int) -> Bool {
  @bins().are_sound() and at % granule == 0 and is_unused(@holes.starts, at, 4)
}

spec fn Region.can_file(self, span: Int, size: Int) -> Bool {
  @bins().are_sound() and fits(span, size, @size) and is_unused(@holes.starts, span, size)
}

// Every change to a region is to one span, and to a run of bytes that was free before it or is free
// after it. This does the rest of the proof of any such change.
proof fn change_is_valid(before: Region, after: Region, span: Int, from: Int, to: Int) {
  spec was = before.layout()
  spec now = after.layout()

  require was.is_valid(),
    has_tags_except(before.bytes, was, span),
    now.is_valid(),
    after.bins().are_sound()
  require after.size == before.size, after.free_space == now.free_space()
  require now.differs_only_at(was, span, from, to),
    only_changed(after.bytes, before, span, from, to + 4)
  require now.used(span) == 0 or after.word(span) == tag_in(now, span)
  require (now.used(to) == 0 and to != now.size) or after.word(to) == tag_in(now, to)

  claim after.follows(before)

  prove has_tags_except(after.bytes, now, -1) by { tags_are_kept(before, after, span, from, to) }
  bytes_are_kept(before, after, span, from, to)
}

proof fn tags_are_kept(before: Region, after: Region, span: Int, from: Int, to: Int) {
  spec was = before.layout()
  spec now = after.layout()

  require has_tags_except(before.bytes, was, span), now.is_aligned(), after.size == before.size
  require now.differs_only_at(was, span, from, to),
    only_changed(after.bytes, before, span, from, to + 4)
  require now.used(span) == 0 or after.word(span) == tag_in(now, span)
  require (now.used(to) == 0 and to != now.size) or after.word(to) == tag_in(now, to)

  claim has_tags_except(after.bytes, now, -1)
}

proof fn bytes_are_kept(before: Region, after: Region, span: Int, from: Int, to: Int) {
  spec was = before.layout()

  require was.is_aligned(), was.has_no_overlap(), after.size == before.size
  require after.layout().differs_only_at(was, span, from, to),
    only_changed(after.bytes, before, span, from, to + 4)

  claim keeps_bytes(after.bytes, after.taken, before.bytes, before.taken, after.size)
}

proof fn cutting_keeps_tags(before: Region, after: Region, span: Int, tail: Int) {
  require before.is_valid_except(-1),
    0 <= span < tail <= max_size,
    tail < span + before.used(span),
    span % granule == 0
  require identical(after.layout(), before.layout().cut(span, tail - span)),
    only_changed(after.bytes, before, -4, span, span + 4)
  require after.word(span) == tag_in(after.layout(), span)
  claim has_tags_except(after.bytes, after.layout(), tail)
}

proof fn cutting_keeps_bytes(before: Region, cut: Region, after: Region, span: Int, tail: Int) {
  require before.layout().is_valid(),
    0 <= span < tail <= max_size,
    tail < span + before.used(span),
    before.used(tail) == 0
  require identical(cut.layout(), before.layout().cut(span, tail - span))
  require every at: Int { span <= at < span + 4 or cut.byte(at) == before.byte(at) }
  require identical(after.taken, cut.taken.set(tail, 0)),
    keeps_bytes(after.bytes, after.taken, cut.bytes, cut.taken, before.size)
  claim keeps_bytes(after.bytes, after.taken, before.bytes, before.taken, before.size)
}

proof fn hole_can_be_refiled(layout: Layout, hole: Int) {
  spec others = layout.holes.remove(hole)
  spec after = Layout { ..layout, holes: others.add(hole, layout.hole(hole)) }

  require layout.is_valid(), 0 <= hole <= max_size, layout.hole(hole) > 0

  claim is_unused(others.starts, hole, layout.hole(hole))
  claim after.is_valid() and after.differs_only_at(layout, hole, hole, hole + granule)
}

proof fn refiling_is_valid(before: Region, after: Region, hole: Int) {
  spec holes = before.holes.remove(hole).add(hole, before.hole(hole))

  require before.is_valid(), 0 <= hole <= max_size, before.hole(hole) > 0
  require after.only_refiled(before, holes, hole + 4, hole + granule)

  claim after.follows(before)

  look_past(before, hole)
  hole_can_be_refiled(before.layout(), hole)
  prove after.used(hole + granule) == 0 and hole + granule != after.size
    or before.hole(hole) == granule
  change_is_valid(before, after, hole, hole, hole + granule)
}

// What's known of a span and its neighbors, in the bytes as well as the layout.
proof fn look_around(region: Region, untagged: Int, span: Int) {
  spec layout = region.layout()
  spec end = span + layout.used(span)
  spec after_hole = end + layout.hole(end)

  require region.is_valid_except(untagged),
    0 <= span <= max_size,
    layout.used(span) > 0,
    untagged == -1 or untagged == span

  claim layout.surrounds(span) and has_tags_except(region.bytes, layout, span)
  claim span == untagged or region.word(span) == tag_in(layout, span)
  claim layout.hole_before(span) == 0 or region.word(span - 4) == layout.hole_before(span)
  claim layout.hole(end) == 0 or region.word(end) == layout.hole(end) + is_hole
  claim (layout.used(after_hole) == 0 and after_hole != layout.size)
    or region.word(after_hole) == tag_in(layout, after_hole)

  layouts.span_is_surrounded(layout, span)
  hole_is_sound(region.bins(), end)
}

proof fn look_past(region: Region, hole: Int) {
  spec layout = region.layout()
  spec end = hole + layout.hole(hole)

  require region.is_valid(), 0 <= hole <= max_size, layout.hole(hole) > 0

  claim layout.surrounds_hole(hole) and has_tags_except(region.bytes, layout, hole)
  claim region.word(hole) == layout.hole(hole) + is_hole
    and region.word(end) == layout.used(end) + follows_hole

  open_up(region)
}

proof fn tag_has_flags(tag: Extent) {
  claim (tag & is_hole != 0) == (tag % 2 == 1) and (tag & follows_hole != 0) == (tag % 4 >= 2)
  claim if tag % 4 < 2 { tag | follows_hole == tag + follows_hole }
  claim (tag & (follows_hole | ~(small_limit - 1)) == 0) == (tag % 4 < 2 and tag < small_limit)
}

proof fn flag_is_cleared(before: [u8], after: [u8], at: Int) {
  require 0 <= at < before.size, word_at(before, at) % granule == follows_hole
  require after == before.with_item_at(at, before[at] & ~u8(follows_hole))
  claim word_at(after, at) == word_at(before, at) - follows_hole
  claim same_words_except(after, before, at, at)
  claim every other: Int {
    other == at or byte_at(after, other) == byte_at(before, other)
  }
}

// What the owner of a span needs to know.

pub proof fn span_is_in_region(region: Region, span: Int) {
  require region.is_valid(), 0 <= span <= max_size
  claim if region.used(span) > 0 {
    fits(span, region.used(span), region.size)
      and region.word(span) - region.word(span) % granule == region.used(span)
  }
}

pub proof fn spans_are_apart(region: Region) {
  require region.is_valid()
  claim every a: Int {
    if region.used(a) > 0 { fits(a, region.used(a), region.size) }
  }

  claim every a: Int {
    every b: Int {
      if a < b and region.used(a) > 0 and region.used(b) > 0 { a + region.used(a) <= b }
    }
  }

  claim region.free_space + region.taken.total() == region.size
}

// However the spans came to be where they are, they leave the same free runs between them.
pub proof fn free_run_is_kept(before: Region, after: Region, at: Extent) {
  require before.is_valid(), after.is_valid(), after.size == before.size, before.has_hole(at)
  require every span: Int { after.used(span) == before.used(span) }
  claim after.starts_free_run(at)

  layouts.hole_is_surrounded(before.layout(), at)
  layouts.hole_starts_at_a_boundary(before.layout(), after.layout(), at, 0)
}

pub spec fn Region.differs_only_in_bytes(self, before: Region) -> Bool {
  identical(@layout(), before.layout())
    and @free_space == before.free_space
    and identical(@bins(), Bins { ..before.bins(), bytes: @bytes })
}

// Nothing has changed but the bytes in this range.
pub spec fn Region.is_written(self, before: Region, from: Int, to: Int) -> Bool {
  @differs_only_in_bytes(before)
    and every at: Int { from <= at < to or @byte(at) == before.byte(at) }
}

pub proof fn words_are_kept(after: [u8], before: [u8], from: Int, to: Int) {
  require every at: Int { from <= at < to or byte_at(after, at) == byte_at(before, at) }
  claim every at in 0..1 << 40 {
    if at + 4 <= from or to <= at { word_at(after, at) == word_at(before, at) }
  }
}

pub proof fn writing_is_valid(before: Region, after: Region, span: Int, from: Int, to: Int) {
  require before.is_valid(), after.is_written(before, from, to), 0 <= span <= max_size, from <= to
  require span + 4 <= from and to <= span + before.used(span) or from >= before.size + margin
  claim after.is_valid()

  prove is_unused(before.holes.starts, from, to - from) by {
    owned_bytes_are_in_no_hole(before.layout(), span, from, to)
  }

  bins_ignore_other_bytes(before.bins(), after.bins(), from, to)
}

proof fn owned_bytes_are_in_no_hole(layout: Layout, span: Int, from: Int, to: Int) {
  require layout.is_aligned(), layout.has_no_overlap(), 0 <= span <= max_size, from <= to
  require span + 4 <= from and to <= span + layout.used(span) or from >= layout.size
  claim is_unused(layout.holes.starts, from, to - from)
}

// What making a region with some spans in use needs.

spec fn Region.keeps_gap_unless_beside(self, before: Region, span: Int) -> Bool {
  span + before.used(span) == before.gap_start
    or span == before.gap_end
    or @gap_start == before.gap_start and @gap_end == before.gap_end
}

// The spans are aligned and end by this limit, and each is below the next.
pub spec fn are_in_order(spans: [Span], limit: Int) -> Bool {
  every j in 0..spans.size {
    fits(spans[j].at, spans[j].size, limit)
      and every i in 0..j { spans[i].at + spans[i].size <= spans[j].at }
  }
}

pub spec fn Region.is_unmarked(self, size: Int) -> Bool {
  @is_valid() and @size == size and every at: Int { not @has_mark(at) }
}

// Nothing is in use or marked, so the gap is all of it.
pub spec fn Region.is_blank(self) -> Bool {
  @is_unmarked(@size) and identical(@taken, no_sizes()) and @gap_start == 0 and @gap_end == @size
}

spec fn Region.has_in_gap(self, span: Span) -> Bool {
  @gap_start <= span.at and fits(span.at, span.size, @gap_end)
}

spec fn Region.has_taken(self, before: Region, span: Span) -> Bool {
  @is_unmarked(before.size) and every at: Int {
    @used(at) == if at == span.at { span.size } else { before.used(at) }
  }
}

// Just these spans are in use, except that those in one range of the list are still in the gap.
pub spec fn Region.has_spans(self, spans: [Span], from: Int, to: Int) -> Bool {
  (every i in 0..spans.size {
    if from <= i < to { @has_in_gap(spans[i]) } else { @used(spans[i].at) == spans[i].size }
  })
    and every at: Int {
      if @used(at) > 0 {
        any span in spans { span.at == at }
      }
    }
}

// What a walk over the spans needs.

// These are all the spans in use that start below this offset, lowest first.
pub spec fn Region.has_spans_below(self, spans: [Extent], end: Int) -> Bool {
  (every span in spans { @used(span) > 0 and span < end })
    and (every at in 0..end {
      if @used(at) > 0 {
        any span in spans { span == at }
      }
    })
    and every j in 0..spans.size {
      every i in 0..j { spans[i] < spans[j] }
    }
}

proof fn look_ahead(region: Region, at: Extent) {
  spec is_gap = at == region.gap_start and at < region.gap_end
  spec next = if is_gap { region.gap_end } else { at + region.word(at) - region.word(at) % granule }

  require region.is_valid(), at < region.size, region.layout().is_boundary(at)

  claim at < next <= region.size and region.layout().is_boundary(next)
  claim (region.used(at) > 0) == (not is_gap and region.word(at) & is_hole == 0)
  claim every inside in at + 1..next { region.used(inside) == 0 }

  open_up(region)
  if region.hole(at) > 0 { look_past(region, at) }
  if region.used(at) > 0 { look_around(region, -1, at) }
}
