// Decides where the undo records go when a region changes its size. Nothing else may move.

import ./region { Extent, Span, are_in_order, max_size }

// Has the new offset of each span that moves, by its old one.
pub type Moves = Map<Int, Extent>

// Any other number stays as it is, including the one that ends a list.
pub fn destination(moves: Moves, span: Extent) -> Extent {
  claim result == goes_to(moves, span)

  moves.get(span) else span
}

pub spec fn goes_to(moves: Moves, span: Int) -> Int {
  opaque

  claim if 0 <= span <= max_size { 0 <= result <= max_size } else { result == span }

  if 0 <= span <= max_size { moves.get(span) else span } else { span }
}

pub spec fn only_moves(moves: Moves, records: Set<Extent>) -> Bool {
  every span: Extent { records.has(span) or goes_to(moves, span) == span }
}

// The spans are all that are in use, lowest first, and the records are those that may move. Returns
// none if it can't get them all inside the region.
pub fn plan_moves(spans: [Span], records: Set<Extent>, region_size: Extent) -> Moves? {
  claim if result is some(moves) { only_moves(moves, records) }
  claim if are_in_order(spans, region_size) { result is not none }

  if slide_to_end(spans, records, region_size, Moves()) is some(moves) { return moves }

  // No packing could help if a block is past the end, so that's refused before any sorting.
  blocks = spans.filter(span => not records.has(span.at))
  if blocks.last() is some(highest) and highest.end() > region_size { return none }
  (between, left) = fill_runs(spans, records, blocks)
  slide_to_end(blocks + left, records, region_size, between)
}

// The records that come after the last block go to the new end, so that they don't split the free
// space there. That's added to the moves so far. It always works if the region grows.
fn slide_to_end(
  spans: [Span],
  records: Set<Extent>,
  region_size: Extent,
  take moves: Moves,
) -> Moves? {
  proved require only_moves(moves, records)
  claim if result is some(all) { only_moves(all, records) }
  claim if are_in_order(spans, region_size) { result is not none }
  claim (result is not none) == (size_to_slide(spans, records, spans.size) <= region_size)

  var end = region_size
  for i, span in reverse spans {
    invariant if are_in_order(spans, region_size) and i > 0 { spans[i - 1].end() <= end }
    invariant size_to_slide(spans, records, spans.size)
      == size_to_slide(spans, records, i) + region_size - end

    if not records.has(span.at) {
      return if span.end() <= end { moves } else { none }
    }

    end = try Extent.of(end - span.size)
    moves[span.at] = end
  }

  moves
}

// Where the last block among this many spans ends, plus the sizes of the records after it.
spec fn size_to_slide(spans: [Span], records: Set<Extent>, count: Int) -> Int {
  claim result >= 0

  if count <= 0 or count > spans.size { return 0 }
  span = spans[count - 1]
  if records.has(span.at) {
    size_to_slide(spans, records, count - 1) + span.size
  } else {
    max(span.at + span.size, 0)
  }
}

// Puts each record in the shortest run below the highest block that holds it, largest first, and
// returns those that are left. That can miss a tight arrangement, but no quick way finds them all.
// It isn't told the region's size, so that a larger region can't lead it to a worse choice.
fn fill_runs(spans: [Span], records: Set<Extent>, blocks: [Span]) -> (Moves, List<Span>) {
  claim only_moves(result.0, records)

  // The records get smaller, so each run that becomes long enough is shorter than the others that
  // are. That keeps the best one last.
  var too_short = Heap.of(runs_below(blocks), is_longer), long_enough = List<Span>()
  var moves = Moves(), left = List<Span>()
  for record in spans.filter(span => records.has(span.at)).sorted_by(span => -span.size) {
    while too_short.peek() is some(longest) and longest.size >= record.size {
      long_enough.push(longest)
      too_short.pop(is_longer)
    }

    if long_enough.pop() is some(run) {
      rest = Span { ..run, size: run.size - record.size }
      moves[record.at] = rest.end()
      too_short.push(rest, is_longer)
    } else {
      left.push(record)
    }
  }

  (moves, left)
}

fn is_longer(a: Span, b: Span) -> Bool { (a.size, a.at) > (b.size, b.at) }

fn runs_below(spans: [Span]) -> List<Span> {
  var runs = List<Span>(), end = 0
  for span in spans {
    if span.at > end { runs.push(Span { at: end, size: span.at - end }) }
    end = span.end()
  }

  runs
}
