// Shows that no space is lost, and that the counts behind `held` are right.
part of journal

// The home of the block that this storage belongs to.
spec fn State.home_of(self, storage: Int) -> Int {
  if @role(storage) is :annex { @owner(storage) } else { storage }
}

// A record is about to be released, or a storage has a size that it's about to lose or to record.
// This is what their sizes count as until then.
spec data Slack { record: Int, storage: Int, size: Int }

spec fn no_slack() -> Slack { Slack { record: nowhere, storage: nowhere, size: 0 } }

// The storage has been extended to a new size, which no record has yet.
spec fn slack_for(storage: Int, size: Int, new_size: Int) -> Slack {
  if new_size == size { no_slack() } else { Slack { record: nowhere, storage, size } }
}

spec fn State.held(self, slack: Slack, span: Int) -> Int {
  if span == slack.record or span == nowhere {
    0
  } else if span == slack.storage {
    slack.size
  } else {
    @size(span)
  }
}

// A record from before this time says that the block was resized in place, in the storage with this
// stamp.
spec fn State.has_stretched(self, home: Int, stamp: Int, time: Int) -> Bool {
  any resize: Int {
    @is_in_place(resize)
      and @home(resize) == home
      and @stamp(resize) == stamp
      and @time(resize) < time
  }
}

// Every span is a block's, a record or an open savepoint's. Storage that a block has left is only
// kept for a record.
spec fn State.has_no_strays(self, slack: Slack) -> Bool {
  opaque
  every span: Int { @has_a_use(slack, span) }
}

spec fn State.has_a_use(self, slack: Slack, span: Int) -> Bool {
  home = @home_of(span)
  move = @ledger.last_resizes.get(span)
  match @role(span) {
    :loose => @held(slack, span) == 0
    :frame => 2 <= @owner(span) <= @depth and @level(@owner(span)).frame.outer == span
    :write | :resize => true
    :live | :freed | :annex => @is_home(home)
      and @belongs_to(span, home)
      and (span == @storage(home)
        or @held(slack, span) == (if span == home { 32 } else { 0 })
        or @is_move(move) and @home(move) == home and @old_storage(move) == span)
  }
}

// A block's storage is no larger than it needs, unless a record holds the rest. That was so before
// each resize too.
spec fn State.has_no_excess(self, slack: Slack) -> Bool {
  opaque
  (every home: Int { @fits_storage(slack, home) })
    and every resize: Int { @fitted_storage(slack, resize) }
}

spec fn State.is_exact(self, slack: Slack, home: Int) -> Bool {
  not @is_home(home) or @held(slack, @storage(home)) == space_for(@head(home).size())
}

spec fn State.fits_storage(self, slack: Slack, home: Int) -> Bool {
  @is_exact(slack, home) or @has_stretched(home, @stamp(@storage(home)), @ledger.clock)
}

spec fn State.extent_before(self, slack: Slack, resize: Int) -> Int {
  if @is_move(resize) { @held(slack, @old_storage(resize)) } else { @old_extent(resize) }
}

spec fn State.fitted_storage(self, slack: Slack, resize: Int) -> Bool {
  @role(resize) is not :resize
    or not @is_older(resize)
    or @extent_before(slack, resize) == space_for(@old_size(resize))
    or @has_stretched(@home(resize), @stamp(resize), @time(resize))
}

// At most one block has changed, and one record has been added or has left its list.
proof fn no_excess_is_gained(
  before: State,
  was: Slack,
  after: State,
  now: Slack,
  home: Int,
  record: Int,
) {
  require before.has_no_excess(was),
    after.ledger.clock >= before.ledger.clock,
    0 <= record <= nowhere
  require every resize: Int {
    (not before.is_in_place(resize)
        or after.has_same_record(before, resize)
        or not before.is_older(resize) and before.home(resize) == home)
      and (after.role(resize) is not :resize
        or not after.is_older(resize)
        or resize == record and after.has_noted_extent(before, was, now, record)
        or after.has_same_record(before, resize)
          and before.is_older(resize)
          and after.extent_before(now, resize) == before.extent_before(was, resize))
  }

  require every other: Int {
    other == home
      or not after.is_home(other)
      or before.is_home(other)
        and after.stamp(after.storage(other)) == before.stamp(before.storage(other))
        and after.head(other).size() == before.head(other).size()
        and after.held(now, after.storage(other)) == before.held(was, before.storage(other))
  }

  require after.is_exact(now, home)
    or after.is_in_place(record)
      and after.home(record) == home
      and after.stamp(record) == after.stamp(after.storage(home))
      and after.time(record) < after.ledger.clock
  claim after.has_no_excess(now)

  prove after.fitted_storage(now, record)
}

spec fn State.has_noted_extent(self, before: State, was: Slack, now: Slack, record: Int) -> Bool {
  storage = before.storage(@home(record))
  @has_noted_place(before, record)
    and @stamp(record) == before.stamp(storage)
    and before.is_older(storage)
    and @extent_before(now, record) == before.held(was, storage)
}

proof fn undoing_resize_leaves_no_excess(before: State, after: State) {
  spec record = before.lists.resized
  spec home = before.home(record)

  require after.has_undone_last_resize(before),
    before.has_no_excess(no_slack()),
    before.has_roles(),
    before.has_resizes()

  claim after.has_no_excess(no_slack())

  prove before.fitted_storage(no_slack(), record)
  prove every resize: Int {
    if before.role(resize) is :resize and resize != record { after.has_same_record(before, resize) }
  }

  prove after.fits_storage(no_slack(), home)
  prove every other: Int { other == home or after.fits_storage(no_slack(), other) }
  prove every resize: Int {
    if after.is_move(resize) {
      after.size(after.old_storage(resize)) == before.size(after.old_storage(resize))
    }
  }
}

spec fn State.is_tight_but_for(self, slack: Slack) -> Bool {
  @has_no_strays(slack) and @has_no_excess(slack)
}

spec fn State.is_tight(self) -> Bool { @is_tight_but_for(no_slack()) }

spec fn State.needed(self, home: Int, storage: Int) -> Int {
  if storage == @storage(home) {
    space_for(@head(home).size())
  } else if storage == home {
    32
  } else {
    0
  }
}

// What settling this entry gives up, once it has left its list.
spec fn State.slack_of(self, role: Role, entry: Int) -> Slack {
  home = @home(entry)
  storage = if @old_extent(entry) == moved { @old_storage(entry) } else { @storage(home) }
  match role {
    :resize => Slack { record: entry, storage, size: @needed(home, storage) }
    :write => Slack { ..no_slack(), record: entry }
    else => no_slack()
  }
}

// No span has changed its size or its use, except that a write's record may have come or gone.
proof fn tightness_is_kept(before: State, was: Slack, after: State, now: Slack) {
  require before.is_tight_but_for(was),
    before.has_roles(),
    before.has_resizes(),
    after.has_levels_of(before)
  require identical(after.ledger.last_resizes, before.ledger.last_resizes),
    every span: Int { after.keeps_use(before, was, now, span) }
  claim after.is_tight_but_for(now)

  prove after.has_no_strays(now)

  no_excess_is_gained(before, was, after, now, nowhere, nowhere)
}

spec fn State.keeps_use(self, before: State, was: Slack, now: Slack, span: Int) -> Bool {
  match before.role(span) {
    :loose | :write => @role(span) is :write
      or @role(span) is :loose
        and (@held(now, span) == 0
          or before.role(span) is :loose and @held(now, span) == before.held(was, span))
    :frame | :resize => @has_same_record(before, span)
    :annex => identical(@ledger.notes.get(span), before.ledger.notes.get(span))
      and @held(now, span) == before.held(was, span)
    :live | :freed => @is_home(span)
      and @stamp(span) == before.stamp(span)
      and @held(now, span) == before.held(was, span)
      and @storage(span) == before.storage(span)
      and @head(span).size() == before.head(span).size()
  }
}

proof fn allocating_is_tight(before: State, after: State, home: Int, size: Int) {
  require before.is_tight(),
    before.has_roles(),
    before.has_resizes(),
    after.has_allocated(before, home, size)
  require before.newest_block == nowhere or before.is_home(before.newest_block)
  claim after.is_tight()

  prove before.role(home) is :loose
  prove after.has_no_strays(no_slack())

  no_excess_is_gained(before, no_slack(), after, no_slack(), home, nowhere)
}

proof fn destroying_is_tight(before: State, after: State, home: Int) {
  require before.is_tight(),
    before.has_roles(),
    before.has_resizes(),
    before.has_settled(2),
    after.has_destroyed_block(before, home)
  claim after.is_tight()

  prove every resize: Int {
    if before.role(resize) is :resize {
      before.home(resize) != home and after.has_same_record(before, resize)
    }
  }

  prove after.has_no_strays(no_slack())

  no_excess_is_gained(before, no_slack(), after, no_slack(), nowhere, nowhere)
}

proof fn resizing_new_storage_is_tight(before: State, after: State, home: Int, size: Int) {
  spec from = before.storage(home)
  spec to = after.storage(home)

  require before.is_tight(),
    before.has_roles(),
    before.has_resizes(),
    before.is_settled(),
    before.is_home(home),
    not before.is_older(from)
  require is_resize(after.views, before.views, home, size),
    to < nowhere,
    to == from or before.role(to) is :loose
  require identical(after, State {
    ..before,
    views: after.views,
    ledger: before.ledger.resize(home, from, to),
    last_serial: after.last_serial,
  })

  claim after.is_tight()

  prove before.is_block(home) and before.fits_storage(no_slack(), home)
  prove before.is_exact(no_slack(), home)
  prove after.has_no_strays(no_slack())
  no_excess_is_gained(before, no_slack(), after, no_slack(), home, nowhere)
}

proof fn recording_is_tight(
  before: State,
  after: State,
  record: Int,
  home: Int,
  extent: Int,
  slack: Slack,
) {
  spec storage = before.storage(home)

  require slack.record == nowhere,
    slack.storage == nowhere or slack.storage == storage,
    before.held(slack, storage) == extent
  require before.is_tight_but_for(slack),
    before.has_roles(),
    before.has_resizes(),
    after.has_recorded(before, record, home, extent)
  require before.is_home(home), before.is_older(storage), extent >= 32

  claim after.is_tight()

  prove before.is_block(home) and before.role(record) is :loose
  prove after.has_no_strays(no_slack())
  no_excess_is_gained(before, slack, after, no_slack(), home, record)
}

proof fn setting_size_is_tight(before: State, after: State, record: Int, home: Int) {
  require before.is_tight(),
    before.has_roles(),
    before.has_resizes(),
    after.only_has_ledger(before, before.ledger)
  require before.is_in_place(record),
    before.home(record) == home,
    before.stamp(record) == before.stamp(before.storage(home))
  require after.storage(home) == before.storage(home),
    every span: Int {
      after.size(span) == before.size(span)
        and (span == home or identical(after.head(span), before.head(span)))
    }

  require every span: Int {
    before.role(span) is not :resize or identical(after.view(span), before.view(span))
  }

  claim after.is_tight()

  prove after.has_no_strays(no_slack())

  no_excess_is_gained(before, no_slack(), after, no_slack(), home, record)
}

proof fn moving_is_tight(before: State, after: State, record: Int, home: Int, annex: Int) {
  spec storage = before.storage(home)

  require before.is_tight(),
    before.has_roles(),
    before.has_resizes(),
    before.is_home(home),
    before.is_older(storage),
    after.depth == before.depth
  require after.has_resize_record(before, record, home, moved),
    after.same_views_except(before, record, home, annex)
  require after.is_new_span(before, annex),
    annex != record,
    after.size(annex) == space_for(after.head(home).size())
  require after.size(home) == before.size(home), after.storage(home) == annex
  require identical(
    after.ledger,
    before.ledger.add_record(record, :resize, storage).add_storage(annex, :annex, home),
  )

  claim after.is_tight()

  prove before.is_block(home) and before.role(record) is :loose and before.role(annex) is :loose
  prove after.has_no_strays(no_slack())
  no_excess_is_gained(before, no_slack(), after, no_slack(), home, record)
}

proof fn opening_is_tight(before: State, after: State) {
  require before.is_tight(),
    before.has_roles(),
    before.has_resizes(),
    before.is_settled(),
    before.has_times_in_order(),
    after.has_opened(before)
  claim after.is_tight()

  prove before.role(after.frame.outer) is :loose
  prove after.has_no_strays(no_slack())

  no_excess_is_gained(before, no_slack(), after, no_slack(), nowhere, nowhere)
}

proof fn popping_is_tight(before: State, after: State) {
  require before.is_tight(),
    before.has_roles(),
    before.has_resizes(),
    before.has_times_in_order(),
    after.has_popped(before)
  require before.depth > 0, identical(before.frame, before.level(before.depth).frame)
  require before.depth == 1
    or before.role(before.frame.outer) is :frame
      and before.owner(before.frame.outer) == before.depth
  claim after.is_tight()

  prove after.has_no_strays(no_slack())

  no_excess_is_gained(before, no_slack(), after, no_slack(), nowhere, nowhere)
}

proof fn undoing_resize_leaves_no_strays(before: State, after: State) {
  require after.has_undone_last_resize(before), before.has_no_strays(no_slack())
  claim after.has_no_strays(no_slack())

  prove every span: Int { after.has_a_use(no_slack(), span) } by {
    prove before.has_a_use(no_slack(), span)
  }
}

proof fn unlinking_resize_is_tight(before: State, after: State, last_kept: Int, entry: Int) {
  spec slack = after.slack_of(:resize, entry)

  require before.is_tight(),
    before.has_roles(),
    before.has_resizes(),
    before.leads_to(:resize, last_kept, entry)
  require not before.is_older(entry), after.has_unlinked(before, :resize, last_kept, entry)

  claim after.is_tight_but_for(slack)

  prove before.is_resize(entry)
    and before.is_block(before.home(entry))
    and identical(after.head(entry), before.head(entry))
  prove identical(slack, before.slack_of(:resize, entry))
  prove before.is_storage(slack.storage)
    and not before.is_older(slack.storage)
    and before.home_of(slack.storage) == before.home(entry)
  prove every span: Int { after.has_a_use(slack, span) } by {
    prove before.has_a_use(no_slack(), span)
  }

  no_excess_is_gained(
    before,
    no_slack(),
    after,
    slack,
    if before.is_move(entry) { nowhere } else { before.home(entry) },
    nowhere,
  )
}

proof fn vacating_is_tight(before: State, after: State, record: Int, annex: Int) {
  spec was = Slack { record, storage: annex, size: 0 }
  spec now = Slack { ..no_slack(), record }

  require before.is_tight_but_for(was),
    before.has_roles(),
    before.has_resizes(),
    before.role(record) is :loose
  require before.role(annex) is :annex,
    before.storage(before.owner(annex)) != annex,
    not before.is_older(annex)
  require after.only_has_ledger(before, before.ledger.remove(annex)),
    after.has_released(before, annex)

  claim after.is_tight_but_for(now)

  prove after.has_no_strays(now)
  no_excess_is_gained(before, was, after, now, nowhere, nowhere)
}

// With no savepoint open, the spans of the blocks below this offset add up to their footprints.
proof fn spans_add_up(state: State, sizes: Sizes, end: Int) {
  spec home = end - 1

  require state.is_valid(), state.is_tight(), state.depth == 0, 0 <= end <= nowhere
  require every span: Int {
    sizes.get(span)
      == if state.is_storage(span) and state.home_of(span) < end { state.size(span) } else { 0 }
  }

  decreases end

  claim sizes.total() == space_below(state.views, end)

  only_blocks_are_left(state)
  if end == 0 {
    tables.zeros_add_up_to_zero(sizes)
  } else {
    look_at(state, home)
    prove footprint_at(state.views, home)
      == if state.is_home(home) { state.head(home).footprint(home) } else { 0 }
    spans_add_up(
      state,
      if state.is_home(home) { sizes.set(state.storage(home), 0).set(home, 0) } else { sizes },
      home,
    )
  }
}

proof fn only_blocks_are_left(state: State) {
  require state.is_valid(), state.is_tight(), state.depth == 0
  claim every span: Int {
    home = state.home_of(span)
    if state.is_storage(span) {
      state.role(home) is :live
        and (span == home or span == state.storage(home))
        and state.size(span) == state.needed(home, span)
    } else {
      span == nowhere or state.size(span) == 0
    }
  }

  look_at_levels(state)
  prove every span: Int { not is_list(state.role(span)) }
}

pub proof fn no_space_is_lost(journal: Journal, blocks: Blocks) {
  require journal.is_valid(blocks), journal.depth == 0
  claim blocks.region.free_space + space_of(blocks.views()) == blocks.region.size

  only_blocks_are_left(journal.state(blocks))
  viewing.views_are_placed(blocks.region)
  spans_add_up(journal.state(blocks), blocks.region.taken, nowhere)
}

pub spec fn Journal.has_true_counts(self, blocks: Blocks) -> Bool {
  @live_space == space_of(blocks.views())
    and (@depth == 0 or @committed_space == space_of(@snapshot(1)))
    and every level in 1..=@depth { @live_space_at(level) == space_of(@snapshot(level)) }
}

pub spec fn Journal.live_space_at(self, depth: Int) -> Int {
  @ledger.levels.get(depth).frame.live_space_at_start
}

// For a call that changes at most one block, and opens no savepoint.
pub proof fn counts_stay_true(
  before: Journal,
  blocks_before: Blocks,
  after: Journal,
  blocks: Blocks,
  home: Int,
) {
  spec was = blocks_before.views()

  require before.has_true_counts(blocks_before),
    same_blocks_except(blocks.views(), was, home),
    0 <= home <= nowhere
  require after.live_space - before.live_space
    == if home == nowhere {
      0
    } else {
      footprint_at(blocks.views(), home) - footprint_at(was, home)
    }

  require 0 <= after.depth <= before.depth,
    after.shares_savepoints(before, after.depth),
    after.committed_space == before.committed_space

  claim after.has_true_counts(blocks)

  viewing.space_follows_blocks(blocks.views(), was, home)
}
