// Describes how a region is divided into spans, holes and the gap, without any bytes. Each way of
// changing that is proved to keep the spans apart, and to leave no byte out.

import ./tables { Sizes, no_sizes }

// Has each hole's size twice: by where it starts, and by where it ends.
pub spec data Holes { starts: Sizes, ends: Sizes }

pub spec fn no_holes() -> Holes { Holes { starts: no_sizes(), ends: no_sizes() } }

pub spec fn Holes.add(self, at: Int, size: Int) -> Holes {
  Holes { starts: @starts.set(at, size), ends: @ends.set(at + size, size) }
}

pub spec fn Holes.remove(self, at: Int) -> Holes {
  Holes { starts: @starts.set(at, 0), ends: @ends.set(at + @starts.get(at), 0) }
}

pub spec data Layout { size: Int, gap_start: Int, gap_end: Int, taken: Sizes, holes: Holes }

pub spec fn Layout.used(self, at: Int) -> Int { @taken.get(at) }
pub spec fn Layout.hole(self, at: Int) -> Int { @holes.starts.get(at) }
pub spec fn Layout.hole_before(self, at: Int) -> Int { @holes.ends.get(at) }
pub spec fn Layout.free_space(self) -> Int { @gap_end - @gap_start + @holes.starts.total() }

pub spec fn are_apart(a: Int, a_size: Int, b: Int, b_size: Int) -> Bool {
  a + a_size <= b or b + b_size <= a
}

pub spec fn fits(at: Int, size: Int, limit: Int) -> Bool {
  0 <= at and at % 16 == 0 and size > 0 and size % 16 == 0 and at + size <= limit
}

pub spec fn Layout.is_aligned(self) -> Bool {
  opaque
  0 <= @gap_start <= @gap_end <= @size <= 0xffff_ffff
    and @size % 16 == 0
    and @gap_start % 16 == 0
    and @gap_end % 16 == 0
    and (every at: Int {
      if @used(at) > 0 { fits(at, @used(at), @size) }
    })
    and (every at: Int {
      if @hole(at) > 0 { fits(at, @hole(at), @size) }
    })
}

pub spec fn Layout.has_no_overlap(self) -> Bool {
  opaque
  (every a: Int {
    every b: Int {
      if a < b and @used(a) > 0 and @used(b) > 0 { a + @used(a) <= b }
    }
  })
    and (every a: Int {
      every b: Int {
        if @used(a) > 0 and @hole(b) > 0 { are_apart(a, @used(a), b, @hole(b)) }
      }
    })
    and (every a: Int {
      if @used(a) > 0 { a + @used(a) <= @gap_start or @gap_end <= a }
    })
}

// Free spans don't even touch.
pub spec fn Layout.is_merged(self) -> Bool {
  opaque
  (every a: Int {
    every b: Int {
      if a < b and @hole(a) > 0 and @hole(b) > 0 { a + @hole(a) < b }
    }
  })
    and (every a: Int {
      if @hole(a) > 0 { a + @hole(a) < @gap_start or @gap_end < a }
    })
}

pub spec fn Layout.knows_hole_ends(self) -> Bool {
  opaque
  (every at: Int {
    if @hole(at) > 0 { @hole_before(at + @hole(at)) == @hole(at) }
  })
    and (every at: Int {
      if @hole_before(at) > 0 { @hole(at - @hole_before(at)) == @hole_before(at) }
    })
}

pub spec fn Layout.is_boundary(self, at: Int) -> Bool {
  @used(at) > 0 or @hole(at) > 0 or at == @gap_start or at == @size
}

// Wherever one span ends, another starts.
pub spec fn Layout.is_tiled(self) -> Bool {
  opaque
  @is_boundary(0)
    and (@used(@gap_end) > 0 or @gap_end == @size)
    and (every at: Int {
      if @hole_before(at) > 0 { @used(at) > 0 or at == @size }
    })
    and (every at: Int {
      if @used(at) > 0 { @is_boundary(at + @used(at)) }
    })
}

pub spec fn Layout.is_valid(self) -> Bool {
  @is_aligned()
    and @has_no_overlap()
    and @is_merged()
    and @knows_hole_ends()
    and @is_tiled()
    and @free_space() + @taken.total() == @size
}

// Only one span has changed, and a run of bytes that no span has both before and after.
pub spec fn Layout.differs_only_at(self, before: Layout, span: Int, from: Int, to: Int) -> Bool {
  opaque
  0 <= span < @size
    and span % 16 == 0
    and 0 <= from <= to <= @size
    and to % 16 == 0
    and (every at: Int {
      if at != span and (@used(at) > 0 or at == @size) {
        @used(at) == before.used(at)
          and are_apart(at, @used(at), span, 16)
          and (at + @used(at) <= from and at < from or at >= to)
          and (at == to or @hole_before(at) == before.hole_before(at))
          and not at < to < at + @used(at)
      }
    })
    and (min(@used(span), before.used(span)) == 0
      or span + min(@used(span), before.used(span)) <= from)
}

pub spec fn Layout.surrounds_hole(self, hole: Int) -> Bool {
  end = hole + @hole(hole)
  fits(hole, @hole(hole), @size)
    and @used(hole) == 0
    and @hole_before(hole) == 0
    and @hole_before(end) == @hole(hole)
    and @hole(end) == 0
    and (@used(end) > 0 or end == @size)
    and @used(end) % 16 == 0
    and (end < @gap_start or @gap_end < hole)
    and @gap_start <= @gap_end
    and is_unused(@holes.starts, end, 4)
}

pub proof fn hole_is_surrounded(layout: Layout, hole: Int) {
  require layout.is_valid(), 0 <= hole <= 0xffff_ffff, layout.hole(hole) > 0
  claim layout.surrounds_hole(hole)
}

pub spec fn Layout.surrounds(self, span: Int) -> Bool {
  start = span - @hole_before(span)
  end = span + @used(span)
  fits(span, @used(span), @size)
    and @is_boundary(end)
    and @hole(span) == 0
    and @hole_before(end) == 0
    and @used(end) % 16 == 0
    and @used(@size) == 0
    and (end <= @gap_start or @gap_end <= span)
    and @gap_start <= @gap_end <= @size <= 0xffff_ffff
    and (start == span or @hole(start) == span - start and @surrounds_hole(start))
    and (@hole(end) == 0 or @surrounds_hole(end))
    and is_unused(@holes.starts, span, 4)
    and (@hole(end) > 0 or is_unused(@holes.starts, end, 4))
}

pub proof fn span_is_surrounded(layout: Layout, span: Int) {
  require layout.is_valid(), 0 <= span <= 0xffff_ffff, layout.used(span) > 0
  claim layout.surrounds(span)

  if layout.hole_before(span) > 0 { hole_is_surrounded(layout, span - layout.hole_before(span)) }
  if layout.hole(span + layout.used(span)) > 0 {
    hole_is_surrounded(layout, span + layout.used(span))
  }
}

// Takes the low end of the gap or of a hole, which is at `at`, and makes it the end of `span`.
// That's a new span if it starts there too.
pub spec fn Layout.take_low(self, span: Int, at: Int, size: Int) -> Layout {
  taken = @taken.set(span, at - span + size)
  if at == @gap_start { return Layout { ..self, taken, gap_start: at + size } }
  holes = @holes.remove(at)
  left = @hole(at) - size
  Layout { ..self, taken, holes: if left > 0 { holes.add(at + size, left) } else { holes } }
}

pub proof fn take_from_gap_is_valid(layout: Layout, span: Int, size: Int) {
  require layout.is_valid(),
    0 <= span,
    span + layout.used(span) == layout.gap_start or span == layout.gap_start
  require 0 < size <= layout.gap_end - layout.gap_start, size % 16 == 0

  spec after = layout.take_low(span, layout.gap_start, size)
  claim after.is_valid() and after.differs_only_at(layout, span, layout.gap_start, layout.gap_start)
  claim is_unused(layout.holes.starts, span, 4) and fits(layout.gap_start, size, layout.size)
  claim layout.used(layout.gap_start) == 0 and layout.hole_before(layout.gap_start) == 0
}

pub proof fn take_from_hole_is_valid(layout: Layout, span: Int, at: Int, size: Int) {
  require layout.is_valid(),
    0 <= span <= 0xffff_ffff,
    0 <= at <= 0xffff_ffff,
    span + layout.used(span) == at or span == at
  require 0 < size <= layout.hole(at), size % 16 == 0

  spec after = layout.take_low(span, at, size)
  spec others = layout.holes.remove(at).starts
  claim after.is_valid() and after.differs_only_at(layout, span, at, at + layout.hole(at))
  claim is_unused(others, span, 4) and is_unused(after.holes.starts, span, 4)
  claim is_unused(
    others,
    at + size,
    if size < layout.hole(at) { layout.hole(at) - size } else { 4 },
  )
}

pub spec fn Layout.take_high(self, size: Int) -> Layout {
  Layout { ..self, taken: @taken.set(@gap_end - size, size), gap_end: @gap_end - size }
}

pub proof fn take_high_is_valid(layout: Layout, size: Int) {
  require layout.is_valid(), 0 < size <= layout.gap_end - layout.gap_start, size % 16 == 0

  spec span = layout.gap_end - size
  claim layout.take_high(size).is_valid()
    and layout.take_high(size).differs_only_at(layout, span, span, span)
  claim is_unused(layout.holes.starts, span, 4) and fits(span, size, layout.size)
  claim layout.used(span) == 0 and layout.hole_before(span) == 0
}

pub spec fn Layout.cut(self, span: Int, size: Int) -> Layout {
  Layout { ..self, taken: @taken.set(span, size).set(span + size, @used(span) - size) }
}

pub proof fn cut_is_valid(layout: Layout, span: Int, size: Int) {
  require layout.is_valid(), 0 <= span <= 0xffff_ffff, 0 < size < layout.used(span), size % 16 == 0
  claim layout.cut(span, size).is_valid()
  claim layout.used(span + size) == 0 and layout.hole_before(span + size) == 0
}

pub spec fn Layout.release(self, span: Int) -> Layout {
  taken = @taken.set(span, 0)
  start = span - @hole_before(span)
  next = span + @used(span)
  rest = if start < span { @holes.remove(start) } else { @holes }
  if next == @gap_start {
    return Layout { ..self, taken, holes: rest, gap_start: start }
  }

  end = next + @hole(next)
  holes = if end > next { rest.remove(next) } else { rest }
  if start == @gap_end { return Layout { ..self, taken, holes, gap_end: end } }
  Layout { ..self, taken, holes: holes.add(start, end - start) }
}

pub proof fn release_is_valid(layout: Layout, span: Int) {
  require layout.is_valid(), 0 <= span <= 0xffff_ffff, layout.used(span) > 0

  spec start = span - layout.hole_before(span)
  spec next = span + layout.used(span)
  spec end = next + layout.hole(next)
  spec rest = if start < span { layout.holes.remove(start) } else { layout.holes }
  spec others = if end > next { rest.remove(next).starts } else { rest.starts }
  claim layout.release(span).is_valid()
    and layout.release(span).differs_only_at(layout, span, start, end)
  claim is_unused(others, start, end - start) and is_unused(others, end, 4)
}

// None of these spans has any of these bytes.
pub spec fn is_unused(taken: Sizes, at: Int, size: Int) -> Bool {
  opaque
  every span: Int {
    if taken.get(span) > 0 { are_apart(span, taken.get(span), at, size) }
  }
}

pub spec fn Layout.has_no_room_for(self, size: Int) -> Bool {
  @gap_end - @gap_start < size and every at: Int { @hole(at) < size }
}

// Every run of unused bytes is inside one hole, or the gap. This walks to it from a boundary.
pub proof fn no_room_is_hidden(layout: Layout, at: Int, size: Int, from: Int) {
  require layout.is_valid(), layout.has_no_room_for(size), size > 0
  require 0 <= from <= at, at + size <= layout.size, layout.is_boundary(from)
  decreases at - from
  claim not is_unused(layout.taken, at, size)

  end = if layout.used(from) > 0 {
    from + layout.used(from)
  } else if layout.hole(from) > 0 {
    from + layout.hole(from)
  } else {
    layout.gap_end
  }

  if end <= at { no_room_is_hidden(layout, at, size, end) }
}

// A hole starts at 0 or where a span ends, so that's a boundary of any layout with the same spans.
pub proof fn hole_starts_at_a_boundary(layout: Layout, other: Layout, hole: Int, from: Int) {
  require layout.is_valid(), other.is_valid(), every at: Int { other.used(at) == layout.used(at) }
  require 0 <= from <= hole <= 0xffff_ffff, layout.hole(hole) > 0, layout.is_boundary(from)
  require from < hole or other.is_boundary(hole)
  decreases hole - from
  claim other.is_boundary(hole)

  end = if layout.used(from) > 0 {
    from + layout.used(from)
  } else if layout.hole(from) > 0 {
    from + layout.hole(from)
  } else {
    layout.gap_end
  }

  if from < hole { hole_starts_at_a_boundary(layout, other, hole, end) }
}
