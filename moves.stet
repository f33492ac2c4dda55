// Decides where the undo records go when a region changes its size. Nothing else may move.

import ./region { Extent, Span, are_in_order, max_size }

// Has the new offset of each span that moves, by its old one.
pub type Moves = Map<Int, Extent>

// Any other number stays as it is, including the one that ends a list.
pub fn destination(moves: Moves, span: Extent) -> Extent {
  claim result == goes_to(moves, span)

  moves.get(span) else span
}

pub spec fn goes_to(moves: Moves, span: Int) -> Int {
  opaque

  claim if 0 <= span <= max_size { 0 <= result <= max_size } else { result == span }

  if 0 <= span <= max_size { moves.get(span) else span } else { span }
}

pub spec fn only_moves(moves: Moves, records: Set<Extent>) -> Bool {
  every span: Extent { records.has(span) or goes_to(moves, span) == span }
}

// The spans are all that are in use, lowest first, and the records are those that may move. Returns
// none if it can't get them all inside the region.
pub fn plan_moves(spans: [Span], records: Set<Extent>, region_size: Extent) -> Moves? {
  claim if result is some(moves) { only_moves(moves, records) }
  claim if are_in_order(spans, region_size) { result is not none }

  slide_to_end(spans, records, region_size) else repack(spans, records, region_size)
}

pub proof fn larger_regions_have_room(
  spans: [Span],
  records: Set<Extent>,
  smaller: Extent,
  larger: Extent,
) {
  require smaller <= larger
  claim if plan_moves(spans, records, smaller) is not none {
    plan_moves(spans, records, larger) is not none
  }
}

// The records that are above every block go to the new end, so that they don't split the free space
// there. This always works if the region grows.
fn slide_to_end(spans: [Span], records: Set<Extent>, region_size: Extent) -> Moves? {
  claim if result is some(moves) { only_moves(moves, records) }
  claim if are_in_order(spans, region_size) { result is not none }

  var moves = Moves(), end = region_size
  for i, span in reverse spans {
    invariant if are_in_order(spans, region_size) and i > 0 { spans[i - 1].end() <= end }

    if not records.has(span.at) {
      return if span.end() <= end { moves } else { none }
    }

    end = try Extent.of(end - span.size)
    moves[span.at] = end
  }

  moves
}

// Puts each record in the shortest run that holds it, largest first. That can miss a tight
// arrangement, but no quick way finds them all.
fn repack(spans: [Span], records: Set<Extent>, region_size: Extent) -> Moves? {
  claim if result is some(moves) { only_moves(moves, records) }

  runs = try runs_between(spans.filter(span => not records.has(span.at)), region_size)

  // The records get smaller, so each run that becomes long enough is shorter than the others that
  // are. That keeps the best one last.
  var too_short = Heap.of(runs, is_longer), long_enough = List<Span>(), moves = Moves()
  for record in spans.filter(span => records.has(span.at)).sorted_by(span => -span.size) {
    while too_short.peek() is some(longest) and longest.size >= record.size {
      long_enough.push(longest)
      too_short.pop(is_longer)
    }

    run = try long_enough.pop()
    rest = Span { ..run, size: run.size - record.size }
    moves[record.at] = rest.end()
    too_short.push(rest, is_longer)
  }

  moves
}

fn is_longer(a: Span, b: Span) -> Bool { (a.size, a.at) > (b.size, b.at) }

// Returns none if the spans reach past the region's end.
fn runs_between(spans: [Span], region_size: Extent) -> List<Span>? {
  var runs = List<Span>(), end = 0
  for span in spans {
    if span.at > end { runs.push(Span { at: end, size: span.at - end }) }
    end = span.end()
  }

  runs.push(Span { at: end, size: try Size.of(region_size - end) })
  runs
}
