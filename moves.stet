// Decides where the undo records go when a region changes its size. Nothing else may move.

import ./region { Extent, Span }

// Has the new offset of each span that moves, by its old one.
pub type Moves = Map<Int, Extent>

// Any other number stays as it is, including the one that ends a list.
pub fn destination(moves: Moves, span: Extent) -> Extent { moves.get(span) else span }

// The spans are all that are in use, lowest first, and the records are those that may move. Returns
// none if it can't get them all inside the region.
pub fn plan_moves(spans: [Span], records: Set<Extent>, region_size: Extent) -> Moves? {
  slide_to_end(spans, records, region_size)
}

// The records that are above every block go to the new end, so that they don't split the free space
// there. This always works if the region grows.
fn slide_to_end(spans: [Span], records: Set<Extent>, region_size: Extent) -> Moves? {
  var moves = Moves(), end = region_size
  for span in reverse spans {
    if not records.has(span.at) {
      return if span.end() <= end { moves } else { none }
    }

    end = try Extent.of(end - span.size)
    moves[span.at] = end
  }

  moves
}
