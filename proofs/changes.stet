// Shows that each step of a change to a block keeps the journal sound.
part of journal

spec fn State.same_views_except(self, before: State, a: Int, b: Int, c: Int) -> Bool {
  same_views_except(@views, before.views, a, b, c)
}

// Nothing has changed outside the region but the ledger.
spec fn State.only_has_ledger(self, before: State, ledger: Ledger) -> Bool {
  identical(self, State { ..before, views: @views, ledger })
}

spec fn State.is_new_span(self, before: State, span: Int) -> Bool {
  0 <= span < nowhere
    and before.size(span) == 0
    and @size(span) >= 32
    and @view(span).is_marked == before.view(span).is_marked
}

// The record is first on its list, and is about this storage.
spec fn State.has_new_record(self, before: State, record: Int, role: Role, storage: Int) -> Bool {
  @is_new_span(before, record)
    and @head(record).word_4 == before.lists.of(role)
    and @head(record).serial == before.head(storage).serial
    and @lists.only_has_new_first(before.lists, role, record)
    and @newest_changed == max(before.newest_changed, before.head(storage).serial)
}

spec fn State.has_saved(
  self,
  before: State,
  record: Int,
  storage: Int,
  from: Int,
  to: Int,
) -> Bool {
  @has_new_record(before, record, :write, storage)
    and @same_views_except(before, record, record, record)
    and identical(self, State {
      ..before,
      views: @views,
      ledger: before.ledger.add_record(record, :write, storage),
      lists: @lists,
      newest_changed: @newest_changed,
    })
    and @head(record).word_16 == storage + 32 + from
    and @head(record).word_20 == to - from
    and saved_field + to - from <= @size(record)
    and every at in 0..to - from {
      @view(record).saved(at) == before.view(storage).byte(from + at)
    }
}

proof fn recording_write_is_sound(
  before: State,
  after: State,
  record: Int,
  storage: Int,
  from: Int,
  to: Int,
  slack: Slack,
) {
  require before.is_valid(),
    before.is_storage(storage),
    before.is_older(storage),
    0 <= from <= to <= before.size(storage) - 32
  require after.has_saved(before, record, storage, from, to)
  claim after.is_valid()
  claim same_blocks_except(after.views, before.views, nowhere)
  claim if before.is_tight_but_for(slack) { after.is_tight_but_for(slack) }

  times_are_in_order(before)
  look_at(before, record)
  look_at(before, storage)
  prove after.has_roles()
  prove after.has_levels()
  prove after.has_serials()
  prove after.has_lists()
  prove after.has_starts()
  prove after.has_recent_blocks()
  prove after.has_writes()
  prove after.has_resizes()
  prove after.has_records_in_order()
  prove after.holds_snapshots()
  snapshots_can_be_restored(before, after, nowhere, record, nowhere, 0)
  viewing.blocks_are_kept(after.views, before.views, nowhere)
  if before.is_tight_but_for(slack) { tightness_is_kept(before, slack, after, slack) }
}

proof fn new_record_saves_its_bytes(state: State, write: Extent) {
  require state.role(write) is :write,
    state.opened(state.depth) <= state.time(write) < state.ledger.clock
  claim every at in state.start(write)..state.end(write) {
    state.is_saved_before(state.depth, state.owner(write), at, state.ledger.clock)
  }
}

// No rollback needs these bytes to stay as they are.
spec fn State.can_write(self, storage: Int, from: Int, to: Int) -> Bool {
  not @is_older(storage)
    or every at in from..to { @is_saved_before(@depth, storage, at, @ledger.clock) }
}

proof fn writing_is_sound(before: State, after: State, home: Int, from: Int, to: Int) {
  spec storage = before.storage(home)

  require before.is_valid(), before.is_home(home), before.can_write(storage, from, to)
  require after.only_has_ledger(before, before.ledger),
    after.same_views_except(before, storage, storage, storage)
  require after.view(storage).is_written(before.view(storage), from, to)

  claim after.is_valid()
  claim same_blocks_except(after.views, before.views, home)
  claim if before.is_tight() { after.is_tight() }

  times_are_in_order(before)
  look_at(before, home)
  look_at(before, storage)
  prove after.has_roles()
  prove after.has_levels()
  prove after.has_serials()
  prove after.has_lists()
  prove after.has_starts()
  prove after.has_recent_blocks()
  prove after.has_writes()
  prove after.has_resizes()
  prove after.has_records_in_order()
  prove after.holds_snapshots()
  snapshots_can_be_restored(before, after, nowhere, nowhere, storage, before.size(storage))
  viewing.blocks_are_kept(after.views, before.views, home)
  if before.is_tight() { tightness_is_kept(before, no_slack(), after, no_slack()) }
}

spec fn State.has_allocated(self, before: State, home: Int, size: Int) -> Bool {
  earlier = before.newest_block
  identical(self, State {
    ..before,
    views: @views,
    last_serial: before.last_serial + 1,
    ledger: before.ledger.add_storage(home, :live, home),
    newest_block: if @depth > 0 { home } else { earlier },
  })
    and 0 <= home < nowhere
    and before.size(home) == 0
    and @size(home) == space_for(size)
    and @view(home).is_marked
    and @head(home).serial == @last_serial
    and @head(home).size() == size
    and @storage(home) == home
    and @same_views_except(before, home, earlier, earlier)
    and (@depth == 0 or @head(home).word_24 == earlier)
    and identical(
      @view(earlier),
      if earlier == nowhere {
        before.view(earlier)
      } else {
        View { ..before.view(earlier), head: before.head(earlier).set(later_field, home) }
      },
    )
}

proof fn allocating_is_sound(before: State, after: State, home: Int, size: Int) {
  require before.is_valid(), size >= 0, after.has_allocated(before, home, size)
  claim after.is_valid()
  claim same_blocks_except(after.views, before.views, home)
  claim if before.is_tight() { after.is_tight() }

  times_are_in_order(before)
  look_at(before, home)
  look_at_levels(before)
  prove after.has_roles()
  prove after.has_levels()
  prove after.has_serials()
  prove after.has_lists()
  prove after.has_starts()
  prove after.has_recent_blocks()
  prove after.has_writes()
  prove after.has_resizes()
  prove after.has_records_in_order()
  prove after.holds_snapshots()
  snapshots_can_be_restored(before, after, nowhere, nowhere, nowhere, 0)
  if before.is_tight() { allocating_is_tight(before, after, home, size) }
}

proof fn hiding_is_sound(before: State, after: State, home: Int) {
  require before.is_valid(), before.role(home) is :live
  require after.only_has_ledger(before, before.ledger.hide(home)),
    after.same_views_except(before, home, home, home)
  require identical(after.view(home), View { ..before.view(home), is_marked: false })
  claim after.is_sound() and after.is_settled()
  claim same_blocks_except(after.views, before.views, home)
  claim if before.is_tight() { after.is_tight() }

  look_at(before, home)
  prove after.has_roles()
  prove after.has_levels()
  prove after.has_serials()
  prove after.has_lists()
  prove after.has_starts()
  prove after.has_recent_blocks()
  prove after.has_writes()
  prove after.has_resizes()
  prove after.holds_snapshots()
  snapshots_can_be_restored(before, after, nowhere, nowhere, nowhere, 0)
  if before.is_tight() { tightness_is_kept(before, no_slack(), after, no_slack()) }
}

spec fn State.has_postponed(self, before: State, home: Int) -> Bool {
  identical(self, State {
    ..before,
    views: @views,
    ledger: before.ledger.postpone(home),
    lists: @lists,
    newest_changed: @newest_changed,
  })
    and @lists.only_has_new_first(before.lists, :freed, home)
    and @same_views_except(before, home, home, home)
    and identical(@view(home), View {
      ..before.view(home),
      head: Head { ..before.head(home), word_4: before.lists.freed, word_28: @head(home).word_28 },
    })
    and if @head(home).serial < @outermost_serial {
      @newest_changed == before.newest_changed
    } else {
      @newest_changed == max(before.newest_changed, @head(home).serial)
        and @head(home).word_28 == before.head(home).word_28
    }
}

proof fn postponing_is_sound(before: State, after: State, home: Int) {
  require before.is_sound(),
    before.is_settled(),
    before.ledger.limbo == home,
    home != nowhere,
    before.is_older(home)
  require after.has_postponed(before, home)
  claim after.is_valid()
  claim same_blocks_except(after.views, before.views, nowhere)
  claim if before.is_tight() { after.is_tight() }

  times_are_in_order(before)
  look_at(before, home)
  look_at_levels(before)
  prove after.has_roles()
  prove after.has_levels()
  prove after.has_serials()
  prove after.has_lists()
  prove after.has_starts()
  prove after.has_recent_blocks()
  prove after.has_writes()
  prove after.has_resizes()
  prove after.has_records_in_order()
  prove after.holds_snapshots()
  snapshots_can_be_restored(before, after, nowhere, nowhere, nowhere, 0)
  if before.is_tight() { tightness_is_kept(before, no_slack(), after, no_slack()) }
}

// A recent block's neighbors on the list of those now lead to each other.
spec fn State.has_destroyed(self, before: State, home: Int) -> Bool {
  storage = before.storage(home)
  is_newest = before.depth == 0 or home == before.newest_block
  earlier = before.head(home).word_24
  later = before.head(home).word_28
  identical(self, State {
    ..before,
    views: @views,
    ledger: before.ledger.destroy(home, storage),
    newest_block: if before.depth > 0 and is_newest { earlier } else { before.newest_block },
  })
    and every span: Int {
      was = before.view(span)
      identical(
        @view(span),
        if span == home or span == storage {
          no_view(was.is_marked)
        } else if not is_newest and span == later {
          View { ..was, head: was.head.set(earlier_field, earlier) }
        } else if not is_newest and span == earlier and earlier != nowhere {
          View { ..was, head: was.head.set(later_field, later) }
        } else {
          was
        },
      )
    }
}

spec fn State.can_destroy(self, home: Int) -> Bool {
  @is_sound()
    and @has_settled(2)
    and @ledger.limbo == home
    and home != nowhere
    and not @is_older(home)
}

proof fn destroying_is_sound(before: State, after: State, home: Int) {
  require before.can_destroy(home), after.has_destroyed(before, home)
  claim after.is_sound() and (not before.is_settled() or after.is_settled())
  claim same_blocks_except(after.views, before.views, nowhere)
  claim if before.is_tight() { after.is_tight() }

  times_are_in_order(before)
  look_at(before, home)
  look_at_levels(before)
  if before.depth > 0 { look_at_neighbors(before, home) }
  look_at(before, before.storage(home))
  destroying_keeps_lists(before, after, home)
  destroying_keeps_records(before, after, home)
  destroying_keeps_recent_blocks(before, after, home)
  destroying_keeps_snapshots(before, after, home)
  prove after.has_roles()
  prove after.has_levels()
  prove after.has_serials()
  snapshots_can_be_restored(before, after, nowhere, nowhere, nowhere, 0)
  viewing.blocks_are_kept(after.views, before.views, nowhere)
  if before.is_tight() { destroying_is_tight(before, after, home) }
}

spec fn State.has_destroyed_block(self, before: State, home: Int) -> Bool {
  earlier = before.head(home).word_24
  later = before.head(home).word_28
  @has_destroyed(before, home)
    and before.has_times_in_order()
    and before.role(home) is :live
    and before.belongs_to(before.storage(home), home)
    and not before.is_older(home)
    and (before.depth == 0
      or home == before.newest_block
      or before.is_home(later) and (earlier == nowhere or before.is_home(earlier)))
}

proof fn destroying_keeps_lists(before: State, after: State, home: Int) {
  require after.has_destroyed_block(before, home), before.has_lists(), before.has_starts()
  claim after.has_lists() and after.has_starts() and (not before.is_settled() or after.is_settled())

  prove after.ledger.has_entries_of(before.ledger)
  prove after.has_lists()
}

proof fn destroying_keeps_records(before: State, after: State, home: Int) {
  require after.has_destroyed_block(before, home),
    before.has_writes(),
    before.has_resizes(),
    before.has_settled(2),
    before.has_roles()
  claim after.has_writes() and after.has_resizes()

  prove every span: Int {
    if before.role(span) is :write | :resize or after.role(span) is :write | :resize {
      identical(after.view(span), before.view(span))
        and before.is_older(span)
        and after.has_same_record(before, span)
    }
  }
}

proof fn destroying_keeps_recent_blocks(before: State, after: State, home: Int) {
  require after.has_destroyed_block(before, home),
    before.has_recent_blocks(),
    before.stamp(home) < before.ledger.clock
  require every span: Int {
    if before.is_home(span) { before.stamp(span) < before.ledger.clock }
  }

  claim after.has_recent_blocks()

  prove every span: Int {
    after.is_home(span) == (before.is_home(span) and span != home)
      and (not after.is_home(span) or after.stamp(span) == before.stamp(span))
  }

  prove after.is_newest_block(after.newest_block, after.ledger.clock)
  prove every span: Int {
    if after.is_recent(span) {
      after.is_newest_block(after.head(span).word_24, after.stamp(span))
    }
  }
}

proof fn destroying_keeps_snapshots(before: State, after: State, home: Int) {
  require after.has_destroyed_block(before, home), before.holds_snapshots()
  claim after.holds_snapshots()
}

spec fn Ledger.resize(self, home: Int, from: Int, to: Int) -> Ledger {
  if from == to { self } else { @vacate(home, from).add_storage(to, :annex, home) }
}

proof fn resizing_new_storage_is_sound(before: State, after: State, home: Int, size: Int) {
  spec from = before.storage(home)
  spec to = after.storage(home)

  require before.is_valid(),
    before.role(home) is :live,
    not before.is_older(from),
    size >= 0,
    to < nowhere
  require is_resize(after.views, before.views, home, size)
  require identical(after, State {
    ..before,
    views: after.views,
    ledger: before.ledger.resize(home, from, to),
    last_serial: after.last_serial,
  })

  require if to == from {
    after.last_serial == before.last_serial
  } else {
    after.head(to).serial == after.last_serial == before.last_serial + 1
  }

  claim after.is_valid()
  claim same_blocks_except(after.views, before.views, home)
  claim if before.is_tight() { after.is_tight() }

  times_are_in_order(before)
  look_at(before, home)
  look_at(before, from)
  if to != from { look_at(before, to) }
  prove after.has_roles()
  prove after.has_levels()
  prove after.has_serials()
  prove after.has_lists()
  prove after.has_starts()
  prove after.has_recent_blocks()
  prove after.has_writes()
  prove after.has_resizes()
  prove after.has_records_in_order()
  prove after.holds_snapshots()
  snapshots_can_be_restored(before, after, nowhere, nowhere, nowhere, 0)
  if before.is_tight() { resizing_new_storage_is_tight(before, after, home, size) }
}

// No record or snapshot needs more of the storage than this.
spec fn State.needs_only(self, storage: Int, extent: Int) -> Bool {
  opaque
  (every depth in 1..=@depth {
    @stamp(storage) >= @opened(depth) or @was(depth, storage).size <= extent
  })
    and (every write: Int {
      if @role(write) is :write and @owner(write) == storage { @end(write) <= extent - 32 }
    })
    and every resize: Int {
      if @is_in_place(resize) and @old_storage(resize) == storage { @old_extent(resize) <= extent }
    }
}

proof fn extending_is_sound(before: State, after: State, storage: Int) {
  spec slack = slack_for(storage, before.size(storage), after.size(storage))

  require before.is_valid(), before.is_storage(storage), after.size(storage) >= before.size(storage)
  require identical(after, State {
    ..before,
    views: after.views,
    newest_changed: after.newest_changed,
  }),
    after.newest_changed >= before.newest_changed
  require after.same_views_except(before, storage, storage, storage),
    after.view(storage).is_resized(before.view(storage), after.size(storage))

  claim after.is_valid() and after.needs_only(storage, before.size(storage))
  claim same_blocks_except(after.views, before.views, nowhere)
  claim if before.is_tight() { after.is_tight_but_for(slack) }

  look_at(before, storage)
  prove after.has_roles()
  prove after.has_levels()
  prove after.has_serials()
  prove after.has_lists()
  prove after.has_starts()
  prove after.has_recent_blocks()
  prove after.has_writes()
  prove after.has_resizes()
  prove after.has_records_in_order()
  prove after.holds_snapshots()
  prove after.is_settled()
  snapshots_can_be_restored(before, after, nowhere, nowhere, storage, before.size(storage))
  if before.is_tight() { tightness_is_kept(before, no_slack(), after, slack) }
}

spec fn State.has_resize_record(self, before: State, record: Int, home: Int, extent: Int) -> Bool {
  @has_new_record(before, record, :resize, before.storage(home))
    and @home(record) == home
    and @old_size(record) == before.head(home).size()
    and @old_storage(record) == before.storage(home)
    and @old_extent(record) == extent
}

spec fn State.has_recorded(self, before: State, record: Int, home: Int, extent: Int) -> Bool {
  @has_resize_record(before, record, home, extent)
    and @same_views_except(before, record, record, record)
    and identical(self, State {
      ..before,
      views: @views,
      ledger: before.ledger.add_record(record, :resize, before.storage(home)),
      lists: @lists,
      newest_changed: @newest_changed,
    })
}

proof fn recording_resize_is_sound(
  before: State,
  after: State,
  record: Int,
  home: Int,
  extent: Int,
) {
  spec storage = before.storage(home)
  spec slack = slack_for(storage, extent, before.size(storage))

  require before.is_valid(),
    before.role(home) is :live,
    before.is_older(storage),
    before.needs_only(storage, extent)
  require space_for(before.head(home).size()) <= extent <= before.size(storage), extent % 16 == 0
  require after.has_recorded(before, record, home, extent)

  claim after.is_valid()
  claim same_blocks_except(after.views, before.views, nowhere)
  claim if before.is_tight_but_for(slack) { after.is_tight() }

  times_are_in_order(before)
  look_at(before, home)
  look_at(before, storage)
  look_at(before, record)
  prove after.has_roles()
  prove after.has_levels()
  prove after.has_serials()
  prove after.has_lists()
  prove after.has_starts()
  prove after.has_recent_blocks()
  prove after.has_writes()
  prove after.has_resizes()
  prove after.has_records_in_order()
  prove after.holds_snapshots()
  snapshots_can_be_restored(before, after, record, nowhere, nowhere, 0)
  viewing.blocks_are_kept(after.views, before.views, nowhere)
  if before.is_tight_but_for(slack) {
    recording_is_tight(before, after, record, home, extent, slack)
  }
}

// This record was made in the innermost savepoint, for a resize of the block where it is.
spec fn State.can_resize_in_place(self, record: Int, home: Int, extent: Int) -> Bool {
  @is_in_place(record)
    and @home(record) == home
    and @old_storage(record) == @storage(home)
    and @old_extent(record) == extent
    and @time(record) >= @opened(@depth)
}

// Any record that was made is gone again. It may have raised newest_changed, which does no harm.
spec fn State.has_taken_back(self, before: State) -> Bool {
  identical(self, State { ..before, views: @views, newest_changed: @newest_changed })
    and @newest_changed >= before.newest_changed
    and every span: Int { identical(@view(span), before.view(span)) }
}

proof fn setting_size_is_sound(before: State, after: State, record: Int, home: Int, size: Int) {
  spec storage = before.storage(home)

  require before.is_valid(),
    before.role(home) is :live,
    0 <= size,
    space_for(size) <= before.size(storage)
  require before.is_in_place(record),
    before.home(record) == home,
    before.old_storage(record) == storage,
    before.time(record) >= before.opened(before.depth)
  require after.only_has_ledger(before, before.ledger),
    after.same_views_except(before, home, storage, storage)
  require identical(after.head(home), before.head(home).holding(storage + 32, size))
  require after.size(home) == before.size(home),
    after.view(home).is_marked == before.view(home).is_marked
  require storage == home
    or identical(after.view(home).contents, before.view(home).contents)
      and identical(after.view(storage), View {
        ..before.view(storage),
        contents: after.view(storage).contents,
      })

  require every at in 0..before.old_extent(record) - 32 {
    after.view(storage).byte(at) == before.view(storage).byte(at)
      or before.is_saved_before(before.depth, storage, at, before.ledger.clock)
  }

  claim after.is_valid()
  claim same_blocks_except(after.views, before.views, home)
  claim if before.is_tight() { after.is_tight() }

  times_are_in_order(before)
  look_at(before, home)
  look_at(before, storage)
  look_at(before, record)
  prove before.is_older(record)
  prove after.has_roles()
  prove after.has_levels()
  prove after.has_serials()
  prove after.has_lists()
  prove after.has_starts()
  prove after.has_recent_blocks()
  prove after.has_writes()
  prove after.has_resizes()
  prove after.has_records_in_order()
  prove after.holds_snapshots()
  snapshots_can_be_restored(before, after, record, nowhere, storage, before.old_extent(record))
  viewing.blocks_are_kept(after.views, before.views, home)
  if before.is_tight() { setting_size_is_tight(before, after, record, home) }
}

proof fn moving_is_sound(
  before: State,
  after: State,
  record: Int,
  home: Int,
  annex: Int,
  size: Int,
) {
  spec storage = before.storage(home)
  spec ledger = before.ledger.add_record(record, :resize, storage).add_storage(annex, :annex, home)

  require before.is_valid(),
    before.role(home) is :live,
    before.is_older(storage),
    size >= 0,
    annex != record
  require after.has_resize_record(before, record, home, moved),
    after.same_views_except(before, record, home, annex)
  require after.is_new_span(before, annex),
    after.size(annex) == space_for(size),
    after.head(annex).serial == after.last_serial
  require identical(after.view(home), View {
    ..before.view(home),
    head: before.head(home).holding(annex + 32, size),
  })

  require identical(after, State {
    ..before,
    views: after.views,
    ledger,
    lists: after.lists,
    newest_changed: after.newest_changed,
    last_serial: before.last_serial + 1,
  })

  claim after.is_valid()
  claim same_blocks_except(after.views, before.views, home)
  claim if before.is_tight() { after.is_tight() }

  times_are_in_order(before)
  look_at(before, home)
  look_at(before, storage)
  look_at(before, record)
  look_at(before, annex)
  prove after.has_roles()
  prove after.has_levels()
  prove after.has_serials()
  prove after.has_lists()
  prove after.has_starts()
  prove after.has_recent_blocks()
  prove after.has_writes()
  prove after.has_resizes()
  prove after.has_records_in_order()
  prove after.holds_snapshots()
  snapshots_can_be_restored(before, after, record, nowhere, nowhere, 0)
  if before.is_tight() { moving_is_tight(before, after, record, home, annex) }
}
