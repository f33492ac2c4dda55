// Works out which of the region's bytes should be in use, from the costs that README.md gives. It
// has to be told where each block was put, and doesn't know where the undo records are.
import savepoints { Block }

// A depth is how many savepoints were open when a span was made, not counting any that have since
// been committed. So the span is older if more than that are open now.
data Span {
  block: Block,
  at: Int,
  size: Int,
  depth: Int,
  // What it shrinks to, once no rollback could need the rest.
  needed: Int,
  // The most contents that it has had. Any of those that it doesn't have now were cut off.
  longest: Int,
  is_home: Bool,
  is_freed: Bool = false,
}

// An undo record has the depth of the span that it's about.
data Record { size: Int, depth: Int }

pub type Space { spans: List<Span> = [], records: List<Record> = [], depth: Int = 0 }

pub fn Space.new() -> Space { Space {} }

pub fn Space.allocate(edit self, block: Block, offset: Int, size: Int) {
  @add_span(block, offset, size, is_home: true)
}

fn Space.add_span(edit self, block: Block, offset: Int, size: Int, is_home: Bool) {
  needed = 32 + size.round_up(16)
  at = offset - 32
  @spans.push(Span { block, at, size: needed, depth: @depth, needed, longest: size, is_home })
}

// The position of the span that has the block's contents.
fn Space.storage(self, block: Block) -> Int {
  @spans.find_last_where(span => span.block == block) else panic("the block exists")
}

// Says that the block is being changed, in a way that takes this much to undo if it's older.
pub fn Space.record(edit self, block: Block, size: Int) {
  depth = @spans[@storage(block)].depth
  if depth < @depth { @records.push(Record { size, depth }) }
}

pub fn Space.write(edit self, block: Block, size: Int) {
  if size > 0 { @record(block, (24 + size).round_up(16)) }
}

// How many cut-off bytes this resize would grow over.
pub fn Space.regrowth(self, block: Block, old_size: Int, size: Int) -> Int {
  min(size, @spans[@storage(block)].longest) - old_size
}

pub fn Space.resize(edit self, block: Block, offset: Int, size: Int) {
  @record(block, 32)
  edit storage = @spans[@storage(block)]
  if storage.at == offset - 32 {
    storage.needed = 32 + size.round_up(16)
    storage.size = max(storage.size, storage.needed)
    storage.longest = max(storage.longest, size)
  } else {
    storage.needed = if storage.is_home { 32 } else { 0 }
    @add_span(block, offset, size, is_home: false)
  }

  @settle()
}

pub fn Space.free(edit self, block: Block) {
  for edit span in @spans {
    if span.block == block { span.is_freed = true }
  }

  @settle()
}

pub fn Space.open(edit self) { @depth += 1 }

pub fn Space.commit(edit self, depth: Int) {
  @depth = depth
  for edit span in @spans { span.depth = min(span.depth, depth) }
  @records.retain(record => record.depth < depth)
  @settle()
}

// Gives up whatever isn't older, and isn't needed. A freed block goes all at once, with its home.
fn Space.settle(edit self) {
  depth = @depth
  gone = @spans.filter(span => span.is_home and span.is_freed and span.depth == depth)
  for edit span in @spans {
    if span.depth == depth { span.size = span.needed }
    span.longest = min(span.longest, span.size - 32)
  }

  @spans.retain(span => span.size > 0 and gone.all(home => home.block != span.block))
}

pub fn Space.record_sizes(self) -> List<Int> {
  @records.map(record => record.size) + List.filled(max(@depth - 1, 0), 32)
}

pub fn Space.undo_records(self) -> Int { @record_sizes().sum() }

pub fn Space.used(self) -> Int { @spans.sum(span => span.size) + @undo_records() }

// Where the highest span ends.
pub fn Space.reach(self) -> Int { @spans.map(span => span.at + span.size).max() else 0 }

// The sizes of the runs between the spans, where a negative one means that two overlap.
pub fn Space.runs_between(self, region_size: Int) -> List<Int> {
  var runs = List<Int>(), end = 0
  for (at, size) in @spans.map(span => (span.at, span.size)).sorted() {
    runs.push(at - end)
    end = at + size
  }

  runs + [region_size - end]
}

// Whether there's a place for each record, if it takes the shortest run below the highest span that
// holds it, the largest go first, and those that are left go above.
pub fn Space.packs_into(self, region_size: Int) -> Bool {
  var runs = @runs_between(region_size)
  var above = runs.remove(runs.size - 1)
  for size in reverse @record_sizes().sorted() {
    runs.sort()
    if edit runs.first_where(length => length >= size) is some(run) {
      run -= size
    } else {
      above -= size
    }
  }

  above >= 0
}
