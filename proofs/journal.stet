// The terms that journal.stet's claims use, and what savepoints.stet needs to know.
part of journal

pub spec fn Journal.is_valid(self, blocks: Blocks) -> Bool {
  blocks.is_valid() and @state(blocks).is_valid() and @state(blocks).is_tight()
}

// This also holds partway through a commit.
spec fn Journal.is_sound_but_for(self, blocks: Blocks, slack: Slack) -> Bool {
  blocks.is_valid()
    and @state(blocks).is_sound()
    and @state(blocks).is_tight_but_for(slack)
    and @ledger.limbo == nowhere
}

spec fn Journal.is_sound(self, blocks: Blocks) -> Bool { @is_sound_but_for(blocks, no_slack()) }

// A change to this block needs a record, and may be partway through a resize.
spec fn Journal.can_record(self, blocks: Blocks, home: Int, slack: Slack) -> Bool {
  @is_sound_but_for(blocks, slack)
    and @state(blocks).is_settled()
    and blocks.view(home).is_marked
    and @state(blocks).is_older(blocks.head(home).storage())
}

pub spec fn Journal.is_new(self) -> Bool {
  identical(@ledger, new_ledger())
    and identical(@frame, Frame {})
    and identical(@lists, Lists {})
    and @depth == 0
    and @live_space == 0
    and @newest_block == nowhere
    and @outermost_serial == 0
}

pub proof fn new_journal_is_valid(journal: Journal, blocks: Blocks) {
  require journal.is_new(),
    blocks.is_valid(),
    every span: Int { identical(blocks.view(span), no_view(false)) }
  claim journal.is_valid(blocks) and journal.has_true_counts(blocks)

  prove every span: Int { journal.ledger.role(span) is :loose }

  viewing.no_blocks_take_no_space(blocks.views(), nowhere)
}

// The open savepoints are numbered from 1, by their depths.
pub spec fn Journal.serial_at(self, depth: Int) -> Int { @ledger.levels.get(depth).frame.serial }
pub spec fn Journal.snapshot(self, depth: Int) -> Table<View> { @ledger.levels.get(depth).snapshot }

pub spec fn Journal.shares_savepoints(self, before: Journal, depth: Int) -> Bool {
  every level in 0..=depth {
    identical(@ledger.levels.get(level), before.ledger.levels.get(level))
  }
}

pub spec fn Journal.is_older_block(self, blocks: Blocks, home: Int) -> Bool {
  @state(blocks).is_older(home)
}

// The savepoints beyond this depth are gone, and every block is as it was.
spec fn Journal.has_closed(self, blocks: Blocks, before: State, depth: Int) -> Bool {
  @is_sound(blocks)
    and @depth == depth
    and identical(@ledger.levels, before.ledger.levels)
    and same_blocks_except(blocks.views(), before.views, nowhere)
}

// This many of the lists are back where they stood when the innermost savepoint was opened.
spec fn Journal.is_undoing(self, blocks: Blocks, before: Journal, count: Int) -> Bool {
  start = @frame.lists_at_start
  @is_valid(blocks)
    and @depth == before.depth > 0
    and identical(@ledger.levels, before.ledger.levels)
    and (count < 1 or @lists.written == start.written)
    and (count < 2 or @lists.resized == start.resized)
    and (count < 3 or @lists.freed == start.freed)
}

spec fn State.is_loose(self, span: Int) -> Bool {
  @role(span) is :loose and 0 <= span < nowhere and @size(span) >= 32
}

pub spec fn Journal.only_changed_block(
  self,
  blocks: Blocks,
  before: Journal,
  blocks_before: Blocks,
  home: Int,
) -> Bool {
  @is_valid(blocks)
    and @depth == before.depth
    and identical(@ledger.levels, before.ledger.levels)
    and blocks.last_serial >= blocks_before.last_serial
    and same_blocks_except(blocks.views(), blocks_before.views(), home)
}

// What any way of resizing a block promises. If it's granted, the block has its new size and no
// other has changed. If it's refused, no block has changed, and no serial or space is used up.
pub spec fn Journal.has_resized_if(
  self,
  is_granted: Bool,
  blocks: Blocks,
  before: Journal,
  blocks_before: Blocks,
  home: Int,
  size: Int,
) -> Bool {
  if is_granted {
    @only_changed_block(blocks, before, blocks_before, home)
      and viewing.has_new_size(blocks.views(), blocks_before.views(), home, size)
  } else {
    @only_changed_block(blocks, before, blocks_before, nowhere)
      and blocks.last_serial == blocks_before.last_serial
      and blocks.has_spans_of(blocks_before)
  }
}

pub spec fn Journal.only_added_records(
  self,
  blocks: Blocks,
  before: Journal,
  blocks_before: Blocks,
) -> Bool {
  @only_changed_block(blocks, before, blocks_before, nowhere) and every span: Int {
    if before.ledger.role(span) is not :loose {
      identical(blocks.view(span), blocks_before.view(span))
        and identical(@ledger.notes.get(span), before.ledger.notes.get(span))
    }
  }
}

// No rollback needs this part of the block to stay as it is.
pub spec fn Journal.can_write(self, blocks: Blocks, home: Int, from: Int, to: Int) -> Bool {
  @state(blocks).can_write(blocks.head(home).storage(), from, to)
}

// What a valid journal says of a block that a handle may reach.
pub proof fn look_at_block(journal: Journal, blocks: Blocks, home: u32) {
  require journal.is_valid(blocks)
  claim if blocks.view(home).is_marked {
    blocks.has_block(home)
      and blocks.head(home).size() >= 0
      and blocks.head(home).serial <= blocks.last_serial
  }

  look_at(journal.state(blocks), home)
}

pub proof fn look_at_blocks(journal: Journal, blocks: Blocks) {
  require journal.is_valid(blocks)
  claim every home: Int {
    if blocks.view(home).is_marked { blocks.has_span(home) }
  }
}

// This part of the region is in the block, and has been saved if it needs to be.
pub spec fn Journal.can_lend(self, blocks: Blocks, home: u32, offset: Int, size: Int) -> Bool {
  opaque
  at = offset - blocks.head(home).offset()
  @is_valid(blocks)
    and @has_true_counts(blocks)
    and blocks.view(home).is_marked
    and 0 <= at
    and 0 <= size
    and at + size <= blocks.head(home).size()
    and @can_write(blocks, home, at, at + size)
}

// This is all that holds between calls.
pub spec fn Journal.is_valid_with(self, blocks: Blocks) -> Bool {
  opaque
  @is_valid(blocks) and @has_true_counts(blocks)
}

// A borrower may store any bytes at all in what it's lent.
pub spec fn is_lent(after: Blocks, before: Blocks, offset: Int, size: Int) -> Bool {
  after.last_serial == before.last_serial
    and after.region.differs_only_in_bytes(before.region)
    and after.region.bytes.size == before.region.bytes.size
    and every at in 0..before.region.bytes.size {
      offset <= at < offset + size or after.region.bytes[at] == before.region.bytes[at]
    }
}

proof fn lending_is_valid(
  journal: Journal,
  before: Blocks,
  after: Blocks,
  home: u32,
  offset: Int,
  size: Int,
) {
  about journal.can_lend(before, home, offset, size), journal.is_valid_with(after)
  claim if journal.can_lend(before, home, offset, size) and is_lent(after, before, offset, size) {
    journal.is_valid_with(after)
  }

  if journal.can_lend(before, home, offset, size) and is_lent(after, before, offset, size) {
    after_lending(journal, before, after, home, offset, size)
  }
}

pub proof fn after_lending(
  journal: Journal,
  before: Blocks,
  after: Blocks,
  home: u32,
  offset: Int,
  size: Int,
) {
  spec storage = before.head(home).storage()
  spec start = offset - before.head(home).offset()

  require journal.can_lend(before, home, offset, size), is_lent(after, before, offset, size)

  claim journal.only_changed_block(after, journal, before, home)
  claim journal.has_true_counts(after)
  claim after.view(home).is_marked and identical(after.head(home), before.head(home))
  claim every at in 0..before.head(home).size() {
    after.view(storage).byte(at)
      == if start <= at < start + size {
        after.region.byte(storage + 32 + at)
      } else {
        before.view(storage).byte(at)
      }
  }

  look_at_block(journal, before, home)
  after_writing_contents(before, after, storage, start, start + size)
  writing_is_sound(journal.state(before), journal.state(after), home, start, start + size)
  counts_stay_true(journal, before, journal, after, home)
}

// The views of now, at depth 0, or else of a snapshot.
pub spec fn Journal.views_at(self, blocks: Blocks, depth: Int) -> Table<View> {
  if depth == 0 { blocks.views() } else { @snapshot(depth) }
}

// A block of now or of any snapshot is inside storage that's still its own, under the same serial.
pub proof fn blocks_are_apart(journal: Journal, blocks: Blocks, depth: Int, a: u32, b: u32) {
  spec was = journal.views_at(blocks, depth).get(a)
  spec now = blocks.view(b)

  require journal.is_valid(blocks), 0 <= depth <= journal.depth, was.is_marked, now.is_marked

  claim if a == b { was.head.serial == now.head.serial }
  claim a == b
    or was.head.offset() + was.head.size() <= now.head.offset()
    or now.head.offset() + now.head.size() <= was.head.offset()
  claim now.head.offset() % 16 == 0
    and 0 <= now.head.offset()
    and now.head.offset() + now.head.size() <= blocks.region.size

  state = journal.state(blocks)
  look_at(state, a)
  look_at(state, b)
  prove depth == 0 or state.holds_snapshot(depth)
  prove state.is_home(a)
    and state.belongs_to(was.head.storage(), a)
    and 0 <= was.head.size()
    and was.head.size() + 32 <= state.size(was.head.storage())
  viewing.views_are_placed(blocks.region)
  viewing.read_view(blocks.region, now.head.storage())
}

// A block is older exactly if the innermost savepoint's snapshot has it.
pub proof fn older_blocks_are_in_snapshot(journal: Journal, blocks: Blocks, home: u32) {
  require journal.is_valid(blocks), blocks.view(home).is_marked
  claim journal.is_older_block(blocks, home)
    == (journal.depth > 0 and journal.snapshot(journal.depth).get(home).is_marked)
  claim if journal.is_older_block(blocks, home) {
    journal.snapshot(journal.depth).get(home).head.serial == blocks.head(home).serial
  }

  state = journal.state(blocks)
  prove journal.depth == 0 or state.holds_snapshot(journal.depth)
}

pub proof fn serials_tell_depths(journal: Journal, blocks: Blocks) {
  require journal.is_valid(blocks)
  claim journal.depth >= 0 and every inner in 1..=journal.depth {
    journal.serial_at(inner) <= blocks.last_serial
      and every outer in 1..inner { journal.serial_at(outer) < journal.serial_at(inner) }
  }

  prove journal.state(blocks).has_levels()
}

pub proof fn open_up(journal: Journal, blocks: Blocks) {
  require journal.is_valid_with(blocks)
  claim journal.is_valid(blocks) and journal.has_true_counts(blocks) and journal.depth >= 0
}

// The savepoints are as they were, though their records may be elsewhere.
pub spec fn Journal.has_savepoints_of(self, before: Journal) -> Bool {
  @depth == before.depth and every level in 1..=@depth {
    @serial_at(level) == before.serial_at(level)
      and @live_space_at(level) == before.live_space_at(level)
      and identical(@snapshot(level), before.snapshot(level))
  }
}

pub spec fn Journal.home_of(self, blocks: Blocks, span: Int) -> Int { @state(blocks).home_of(span) }

// With no savepoint open, each span is a block's storage, or the home that it has moved from.
pub proof fn look_at_owner(journal: Journal, blocks: Blocks, span: Extent) {
  spec home = journal.home_of(blocks, span)
  spec head = blocks.head(home)

  require journal.is_valid(blocks), journal.depth == 0, blocks.view(span).size > 0

  claim 0 <= home < nowhere and blocks.view(home).is_marked
  claim if span == head.storage() {
    blocks.view(span).size == space_for(head.size())
  } else {
    span == home and blocks.view(span).size == 32
  }

  only_blocks_are_left(journal.state(blocks))
  look_at(journal.state(blocks), home)
}
