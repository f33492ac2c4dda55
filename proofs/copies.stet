// Says how the spans of one region have been copied to another.
part of blocks

// These are all the spans that are in use.
pub spec fn Blocks.has_only(self, spans: [Span]) -> Bool {
  (every span in spans { @view(span.at).size == span.size > 0 }) and every at: Int {
    if @view(at).size > 0 {
      any span in spans { span.at == at }
    }
  }
}

pub spec fn has_only_headed_spans(views: Table<View>) -> Bool {
  every span: Int {
    views.get(span).size == 0 or views.get(span).size >= header_size
  }
}

// The span that the moves take to this offset, or max_size if there's none.
pub spec fn comes_from(views: Table<View>, moves: Moves, at: Int) -> Int {
  opaque

  claim result == regions.max_size
    or 0 <= result < regions.max_size
      and views.get(result).size > 0
      and goes_to(moves, result) == at
  claim if result == regions.max_size {
    every span in 0..regions.max_size { views.get(span).size <= 0 or goes_to(moves, span) != at }
  }

  range_list(0, regions.max_size)
      .find_where(span => views.get(span).size > 0 and goes_to(moves, span) == at)
    else regions.max_size
}

// Each span has a place of its own where the moves take it, and there's nothing anywhere else.
pub spec fn are_moved(after: Table<View>, before: Table<View>, moves: Moves) -> Bool {
  (every span: Int {
    if before.get(span).size > 0 {
      0 <= span < regions.max_size
        and 0 <= goes_to(moves, span) < regions.max_size
        and comes_from(before, moves, goes_to(moves, span)) == span
        and after.get(goes_to(moves, span)).size == before.get(span).size
    }
  })
    and every at: Int {
      if comes_from(before, moves, at) == regions.max_size {
        identical(after.get(at), no_view(false))
      }
    }
}

// The first few spans have been copied, and nothing else is marked.
spec fn Blocks.has_copied(self, source: Blocks, moves: Moves, spans: [Span], count: Int) -> Bool {
  @is_valid()
    and are_moved(@views(), source.views(), moves)
    and (every i in 0..min(count, spans.size) {
      identical(@view(goes_to(moves, spans[i].at)), source.view(spans[i].at))
    })
    and every at: Int {
      if @view(at).is_marked { source.view(comes_from(source.views(), moves, at)).is_marked }
    }
}

proof fn places_are_ready(
  source: Blocks,
  target: Blocks,
  spans: [Span],
  placed: [Span],
  moves: Moves,
) {
  require source.is_valid(), source.has_only(spans), target.region.is_unmarked(target.region.size)
  require placed.size == spans.size, placed.all_distinct(span => span.at)
  require every i in 0..spans.size {
    placed[i].at == goes_to(moves, spans[i].at)
      and target.region.used(placed[i].at) == spans[i].size
  }

  require every at: Int {
    if target.region.used(at) > 0 {
      any span in placed { span.at == at }
    }
  }

  claim target.has_copied(source, moves, spans, 0)

  viewing.views_are_placed(source.region)
  viewing.views_are_placed(target.region)
  prove every at: Int {
    if target.view(at).size == 0 { identical(target.view(at), no_view(false)) }
  } by {
    viewing.views_are_at_spans(target.region)
  }
}

proof fn moving_takes_the_same_space(source: Blocks, target: Blocks, moves: Moves) {
  require source.is_valid(), target.is_valid(), are_moved(target.views(), source.views(), moves)
  claim target.region.size - target.region.free_space
    == source.region.size - source.region.free_space

  viewing.views_are_placed(source.region)
  viewing.views_are_placed(target.region)
  moved_sizes_add_up(
    source.views(),
    moves,
    source.region.taken,
    target.region.taken,
    regions.max_size,
  )
}

// These are the sizes of the spans that were below this offset, by where they were and where they
// are.
proof fn moved_sizes_add_up(views: Table<View>, moves: Moves, was: Sizes, now: Sizes, end: Int) {
  spec last = end - 1

  require 0 <= end <= regions.max_size
  require every span: Int {
    if was.get(span) > 0 {
      0 <= span < end and comes_from(views, moves, goes_to(moves, span)) == span
    }
  }

  require every at: Int { now.get(at) == was.get(comes_from(views, moves, at)) }
  decreases end

  claim now.total() == was.total()

  if was.get(last) > 0 {
    moved_sizes_add_up(views, moves, was.set(last, 0), now.set(goes_to(moves, last), 0), last)
  } else if end > 0 {
    moved_sizes_add_up(views, moves, was, now, last)
  }
}

// In the copy of each of these spans, one link has followed the moves. Nothing else has changed.
pub spec fn Blocks.has_redirected(
  self,
  before: Blocks,
  source: Blocks,
  moves: Moves,
  spans: [Extent],
  field: Int,
) -> Bool {
  @is_valid() and are_moved(@views(), source.views(), moves) and every span: Extent {
    was = before.view(goes_to(moves, span))
    head = was.head.set(field, goes_to(moves, source.head(span).field(field)))
    if source.view(span).size > 0 {
      identical(
        @view(goes_to(moves, span)),
        if spans.has(span) { View { ..was, head } } else { was },
      )
    }
  }
}
