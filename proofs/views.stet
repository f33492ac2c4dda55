// Describes a region as its spans' owners see it, so that later proofs needn't mention addresses.

import ../region as regions { Region, byte_at, margin, max_size, word_at }
import ./tables { Table, table_from }

// The fields that follow a span's tag. Each kind of span has its own use for the words.
pub spec data Head {
  word_4: Int,
  serial: Int,
  word_16: Int,
  word_20: Int,
  word_24: Int,
  word_28: Int,
}

pub spec fn is_field(field: Int) -> Bool { field is 4 | 16 | 20 | 24 | 28 }

pub spec fn Head.field(self, field: Int) -> Int {
  match field {
    4 => @word_4
    16 => @word_16
    20 => @word_20
    24 => @word_24
    else => @word_28
  }
}

pub spec fn Head.set(self, field: Int, value: Int) -> Head {
  Head {
    word_4: if field == 4 { value } else { @word_4 },
    serial: @serial,
    word_16: if field == 16 { value } else { @word_16 },
    word_20: if field == 20 { value } else { @word_20 },
    word_24: if field == 24 { value } else { @word_24 },
    word_28: if field == 28 { value } else { @word_28 },
  }
}

// These read the head of a block's home.
pub spec fn Head.size(self) -> Int { @word_16 }
pub spec fn Head.offset(self) -> Int { @word_20 }
pub spec fn Head.storage(self) -> Int { @word_20 - 32 }

pub spec fn Head.holding(self, offset: Int, size: Int) -> Head {
  Head { ..self, word_16: size, word_20: offset }
}

pub spec fn Head.footprint(self, home: Int) -> Int {
  space_for(@size()) + if @storage() == home { 0 } else { 32 }
}

pub spec fn rounded(size: Int) -> Int {
  opaque

  claim size <= result < size + 16 and result % 16 == 0

  (size + 15).floor_div(16) * 16
}

pub spec fn space_for(size: Int) -> Int { 32 + rounded(size) }

// What's at one offset. The size is 0 if no span that's in use starts there.
pub spec data View { size: Int, is_marked: Bool, head: Head, contents: List<u8> }

pub spec fn View.byte(self, at: Int) -> Int { byte_at(@contents, at) }

// It has as many of the other's bytes as fit, and then zeros.
pub spec fn View.has_contents_of(self, other: View, other_size: Int, size: Int) -> Bool {
  every at in 0..size {
    @byte(at) == if at < other_size { other.byte(at) } else { 0 }
  }
}

// A write's record has its bytes from the last two words of its head on.
pub spec fn saved_byte(low: Int, high: Int, rest: [u8], at: Int) -> Int {
  opaque
  if at < 4 {
    byte_of_word(low, at)
  } else if at < 8 {
    byte_of_word(high, at - 4)
  } else {
    byte_at(rest, at - 8)
  }
}

spec fn byte_of_word(word: Int, at: Int) -> Int {
  match at {
    0 => word % 0x100
    1 => word / 0x100 % 0x100
    2 => word / 0x1_0000 % 0x100
    else => word / 0x100_0000
  }
}

pub spec fn View.saved(self, at: Int) -> Int {
  saved_byte(@head.word_24, @head.word_28, @contents, at)
}

pub spec fn long_at(bytes: [u8], at: Int) -> Int {
  word_at(bytes, at) + (word_at(bytes, at + 4) << 32)
}

pub spec fn head_at(bytes: [u8], span: Int) -> Head {
  Head {
    word_4: word_at(bytes, span + 4),
    serial: long_at(bytes, span + 8),
    word_16: word_at(bytes, span + 16),
    word_20: word_at(bytes, span + 20),
    word_24: word_at(bytes, span + 24),
    word_28: word_at(bytes, span + 28),
  }
}

spec fn contents_at(bytes: [u8], span: Int, size: Int) -> List<u8> {
  opaque
  if 0 <= span and 32 <= size and span + size <= bytes.size {
    bytes[span + 32..span + size]
  } else {
    []
  }
}

pub spec fn no_view(is_marked: Bool) -> View {
  View { size: 0, is_marked, head: no_head(), contents: [] }
}

spec fn no_head() -> Head {
  Head { word_4: 0, serial: 0, word_16: 0, word_20: 0, word_24: 0, word_28: 0 }
}

spec fn view_at(region: Region, span: Int) -> View {
  size = region.used(span)
  View {
    size,
    is_marked: region.has_mark(span),
    head: if size >= 32 { head_at(region.bytes, span) } else { no_head() },
    contents: contents_at(region.bytes, span, size),
  }
}

pub spec fn views_of(region: Region) -> Table<View> {
  opaque
  table_from(range_list(0, region.size).map(span => view_at(region, span)), no_view(false))
}

pub proof fn views_are_at_spans(region: Region) {
  require region.is_valid()
  claim every span: Int { identical(views_of(region).get(span), view_at(region, span)) }
}

// Ties a span's view to the region's bytes.
pub proof fn read_view(region: Region, span: Int) {
  spec view = views_of(region).get(span)

  require region.is_valid(), 0 <= span <= max_size

  claim view.size == region.used(span) and view.is_marked == region.has_mark(span)
  claim if view.size > 0 {
    span % 16 == 0
      and view.size % 16 == 0
      and span + view.size <= region.size
      and region.word(span) - region.word(span) % 16 == view.size
  }

  claim if view.size >= 32 { identical(view.head, head_at(region.bytes, span)) }
  claim if view.size == 0 { identical(view, no_view(view.is_marked)) }

  views_are_at_spans(region)
  regions.span_is_in_region(region, span)
}

pub proof fn read_contents(region: Region, span: Int) {
  spec view = views_of(region).get(span)

  require region.is_valid(), 0 <= span <= max_size

  claim every at: Int {
    view.byte(at) == if 0 <= at < view.size - 32 { region.byte(span + 32 + at) } else { 0 }
  }

  views_are_at_spans(region)
  regions.span_is_in_region(region, span)
}

pub proof fn read_saved(region: Region, span: Int) {
  spec view = views_of(region).get(span)

  require region.is_valid(), 0 <= span <= max_size, view.size >= 32

  claim every at in 0..view.size - 24 { view.saved(at) == region.byte(span + 24 + at) }

  read_view(region, span)
  read_contents(region, span)
}

pub proof fn loading_a_long(bytes: [u8], at: Int) {
  claim if 0 <= at and at + 8 <= bytes.size { bytes.load_le64(at) == long_at(bytes, at) }
}

// The spans that are in use are inside the region, and don't overlap.
pub spec fn are_placed(views: Table<View>) -> Bool {
  opaque
  (every span: Int {
    views.get(span).size >= 0
      and (views.get(span).size == 0
        or 0 <= span and span % 16 == 0 and span + views.get(span).size <= max_size)
  })
    and every a: Int {
      every b: Int {
        if a < b and views.get(a).size > 0 and views.get(b).size > 0 { a + views.get(a).size <= b }
      }
    }
}

pub proof fn views_are_placed(region: Region) {
  require region.is_valid()
  claim are_placed(views_of(region))
  claim every span: Int {
    views_of(region).get(span).size == region.used(span)
      and views_of(region).get(span).is_marked == region.has_mark(span)
  }

  regions.spans_are_apart(region)
}

pub spec fn same_views_except(
  after: Table<View>,
  before: Table<View>,
  a: Int,
  b: Int,
  c: Int,
) -> Bool {
  every span: Int {
    span == a or span == b or span == c or identical(after.get(span), before.get(span))
  }
}

// The span has the head and the bytes that it had, as far as it reaches both now and before.
pub spec fn View.is_resized(self, before: View, size: Int) -> Bool {
  @size == size
    and @is_marked == before.is_marked
    and identical(@head, before.head)
    and every at in 0..min(size, before.size) - 32 { @byte(at) == before.byte(at) }
}

// Nothing about the span has changed but this part of its contents.
pub spec fn View.is_written(self, before: View, from: Int, to: Int) -> Bool {
  identical(self, View { ..before, contents: @contents })
    and every at in 0..@size - 32 { from <= at < to or @byte(at) == before.byte(at) }
}

// The block has been resized with nothing held back, either where it is or by moving to an annex.
pub spec fn is_resize(after: Table<View>, before: Table<View>, home: Int, size: Int) -> Bool {
  was = before.get(home).head
  from = was.storage()
  to = after.get(home).head.storage()
  same_views_except(after, before, home, from, to)
    and 0 <= to <= max_size
    and identical(after.get(home).head, was.holding(to + 32, size))
    and after.get(home).is_marked == before.get(home).is_marked
    and after.get(from).is_marked == before.get(from).is_marked
    and after.get(to).is_marked == before.get(to).is_marked
    and after.get(to).has_contents_of(before.get(from), was.size(), size)
    and after.get(to).size >= space_for(size)
    and (after.get(to).size == space_for(size)
      or to == from and before.get(to).size > space_for(was.size()))
    and (from == home
      or after.get(home).size == before.get(home).size
        and identical(after.get(home).contents, before.get(home).contents))
    and if to == from {
      to == home or identical(after.get(to).head, before.get(to).head)
    } else {
      before.get(to).size == 0 and after.get(from).size == if from == home { 32 } else { 0 }
    }
}

spec fn same_bytes(after: [u8], before: [u8], from: Int, to: Int) -> Bool {
  every at in from..to { byte_at(after, at) == byte_at(before, at) }
}

proof fn same_bytes_look_the_same(after: [u8], before: [u8], span: Int, size: Int) {
  require after.size == before.size,
    0 <= span <= max_size,
    32 <= size <= max_size,
    same_bytes(after, before, span + 4, span + size)
  claim identical(head_at(after, span), head_at(before, span))
  claim identical(contents_at(after, span, size), contents_at(before, span, size))
}

proof fn same_bytes_are_same_contents(after: [u8], before: [u8], span: Int, size: Int) {
  require after.size == before.size,
    0 <= span <= max_size,
    32 <= size <= max_size,
    same_bytes(after, before, span + 32, span + size)
  claim identical(contents_at(after, span, size), contents_at(before, span, size))
}

proof fn view_is_kept(before: Region, after: Region, span: Int) {
  require after.size == before.size,
    after.used(span) == before.used(span),
    after.has_mark(span) == before.has_mark(span)
  require before.used(span) == 0 or (0 <= span and span + before.used(span) <= max_size)
  require same_bytes(after.bytes, before.bytes, span + 4, span + before.used(span))
  claim identical(view_at(after, span), view_at(before, span))

  if before.used(span) >= 32 {
    same_bytes_look_the_same(after.bytes, before.bytes, span, before.used(span))
  }
}

// For any of the region's own calls, which take, release or resize one span.
pub proof fn after_region_call(before: Region, after: Region, span: Int) {
  spec was = views_of(before).get(span)
  spec now = views_of(after).get(span)

  require before.is_valid(), after.follows(before), 0 <= span <= max_size
  require every other: Int { other == span or after.used(other) == before.used(other) }

  claim same_views_except(views_of(after), views_of(before), span, span, span)
  claim now.size == after.used(span)
    and was.size == before.used(span)
    and now.is_marked == was.is_marked
  claim if now.size == 0 { identical(now, no_view(was.is_marked)) }
  claim if now.size == was.size { identical(now, was) }
  claim if now.size >= 32 and was.size >= 32 { now.is_resized(was, now.size) }

  prove every other: Int { after.has_mark(other) == before.has_mark(other) } by {
    regions.marks_are_kept(before, after)
  }

  prove every other: Int {
    if after.used(other) == before.used(other) {
      identical(views_of(after).get(other), views_of(before).get(other))
    }
  } by {
    view_is_kept(before, after, other)
  }

  read_view(before, span)
  read_view(after, span)
  if now.size >= 32 and was.size >= 32 {
    read_contents(before, span)
    read_contents(after, span)
  }
}

// For an owner's write to part of its span.
pub proof fn after_write(before: Region, after: Region, span: Int, from: Int, to: Int) {
  spec was = views_of(before).get(span)
  spec now = views_of(after).get(span)

  require before.is_valid(), after.is_written(before, span + from, span + to), 0 <= span <= max_size
  require 4 <= from <= to <= was.size, was.size >= 32

  claim after.is_valid() and same_views_except(views_of(after), views_of(before), span, span, span)
  claim now.size == was.size and now.is_marked == was.is_marked
  claim if from >= 8 { now.head.word_4 == was.head.word_4 }
  claim if from >= 16 or to <= 8 { now.head.serial == was.head.serial }
  claim if from >= 20 or to <= 16 { now.head.word_16 == was.head.word_16 }
  claim if from >= 24 or to <= 20 { now.head.word_20 == was.head.word_20 }
  claim if from >= 28 or to <= 24 { now.head.word_24 == was.head.word_24 }
  claim if from >= 32 or to <= 28 { now.head.word_28 == was.head.word_28 }
  claim if to <= 32 { identical(now.contents, was.contents) }
  claim identical(now.head, head_at(after.bytes, span))

  read_view(before, span)
  regions.writing_is_valid(before, after, span, span + from, span + to)
  read_view(after, span)
  prove every other: Int { after.has_mark(other) == before.has_mark(other) } by {
    regions.marks_are_kept(before, after)
  }

  prove every other: Int {
    if other != span {
      identical(views_of(after).get(other), views_of(before).get(other))
    }
  } by {
    views_are_at_spans(before)
    views_are_at_spans(after)
    regions.spans_are_apart(before)
    view_is_kept(before, after, other)
  }

  regions.words_are_kept(after.bytes, before.bytes, span + from, span + to)
  if to <= 32 {
    prove identical(now.contents, was.contents) by {
      same_bytes_are_same_contents(after.bytes, before.bytes, span, was.size)
    }
  }
}

// For a copy of all of a span but its tag, to a span of the same size in another region.
pub proof fn after_copy(source: Region, target: Region, from: Int, to: Int) {
  spec was = views_of(source).get(from)
  spec now = views_of(target).get(to)

  require source.is_valid(), target.is_valid(), 0 <= from <= max_size, 0 <= to <= max_size
  require now.size == was.size >= 32
  require every at in to + 4..to + was.size { target.byte(at) == source.byte(at - to + from) }

  claim identical(now.head, was.head) and identical(now.contents, was.contents)

  views_are_at_spans(source)
  views_are_at_spans(target)
  regions.span_is_in_region(target, to)
  copies_look_the_same(target.bytes, source.bytes, to, from, was.size)
}

proof fn copies_look_the_same(target: [u8], source: [u8], to: Int, from: Int, size: Int) {
  require 0 <= to <= max_size, 0 <= from <= max_size, 32 <= size <= max_size
  require to + size <= target.size, from + size <= source.size
  require every at in to + 4..to + size { byte_at(target, at) == byte_at(source, at - to + from) }
  claim identical(head_at(target, to), head_at(source, from))
  claim identical(contents_at(target, to, size), contents_at(source, from, size))
}

pub proof fn after_marking(before: Region, after: Region, span: Int, is_marked: Bool) {
  require before.is_valid(), after.is_remarked(before, span, is_marked), 0 <= span <= max_size
  claim after.is_valid() and same_views_except(views_of(after), views_of(before), span, span, span)
  claim identical(views_of(after).get(span), View { ..views_of(before).get(span), is_marked })

  regions.writing_is_valid(before, after, span, before.size + margin, 1 << 40)
  views_are_at_spans(before)
  views_are_at_spans(after)
  regions.spans_are_apart(before)
  prove every other: Int {
    if other != span { identical(view_at(after, other), view_at(before, other)) }
  } by {
    view_is_kept(before, after, other)
  }

  if before.used(span) >= 32 {
    same_bytes_look_the_same(after.bytes, before.bytes, span, before.used(span))
  }
}

// A block, as its handle finds it.
pub spec data Contents { serial: Int, offset: Int, bytes: List<Int> }

pub spec fn block_at(views: Table<View>, home: Int) -> Contents? {
  opaque
  head = views.get(home).head
  if not views.get(home).is_marked { return none }
  Contents {
    serial: head.serial,
    offset: head.offset(),
    bytes: first_bytes(views.get(head.storage()), head.size()),
  }
}

pub spec fn first_bytes(view: View, size: Int) -> List<Int> {
  opaque

  claim result.size == max(size, 0) and every at in 0..size { result[at] == view.byte(at) }

  range_list(0, max(size, 0)).map(at => view.byte(at))
}

pub spec fn keeps_block(after: Table<View>, before: Table<View>, home: Int) -> Bool {
  was = before.get(home).head
  now = after.get(home).head
  after.get(home).is_marked == before.get(home).is_marked
    and (not before.get(home).is_marked
      or now.serial == was.serial
        and now.size() == was.size()
        and now.offset() == was.offset()
        and every at in 0..was.size() {
          after.get(was.storage()).byte(at) == before.get(was.storage()).byte(at)
        })
}

pub spec fn same_blocks_except(after: Table<View>, before: Table<View>, home: Int) -> Bool {
  every other: Int {
    other == home or identical(block_at(after, other), block_at(before, other))
  }
}

pub proof fn blocks_are_kept(after: Table<View>, before: Table<View>, home: Int) {
  require every other: Int { other == home or keeps_block(after, before, other) }
  claim same_blocks_except(after, before, home)
}

// It's the same block, with as many of its bytes as fit, and then zeros.
pub spec fn has_new_size(after: Table<View>, before: Table<View>, home: Int, size: Int) -> Bool {
  was = before.get(home).head
  now = after.get(home).head
  after.get(home).is_marked
    and now.serial == was.serial
    and now.size() == size
    and after.get(now.storage()).has_contents_of(before.get(was.storage()), was.size(), size)
}

// The space that a block takes when nothing is held back for a rollback, or 0 if there's none here.
pub spec fn footprint_at(views: Table<View>, home: Int) -> Int {
  block = block_at(views, home) else return 0
  space_for(block.bytes.size) + if block.offset == home + 32 { 0 } else { 32 }
}

pub spec fn space_below(views: Table<View>, end: Int) -> Int {
  decreases max(end, 0)

  if end <= 0 { 0 } else { space_below(views, end - 1) + footprint_at(views, end - 1) }
}

// The sum of all the blocks' footprints.
pub spec fn space_of(views: Table<View>) -> Int {
  opaque
  space_below(views, max_size)
}

pub proof fn space_follows_blocks(after: Table<View>, before: Table<View>, home: Int) {
  require same_blocks_except(after, before, home)
  claim space_of(after) - space_of(before)
    == if 0 <= home < max_size { footprint_at(after, home) - footprint_at(before, home) } else { 0 }
}

pub proof fn no_blocks_take_no_space(views: Table<View>, end: Int) {
  require every home: Int { not views.get(home).is_marked }, 0 <= end <= max_size
  decreases end
  claim space_below(views, end) == 0

  if end > 0 { no_blocks_take_no_space(views, end - 1) }
}
