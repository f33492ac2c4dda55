// Shows that opening a savepoint, and each step of a rollback or a commit, keeps the journal sound.
part of journal

// Opening and closing

spec fn Ledger.open(self, depth: Int, frame: Frame, snapshot: Table<View>) -> Ledger {
  with_record = if depth == 1 { self } else { @add(frame.outer, :frame, depth, @clock) }
  Ledger { ..with_record, levels: @levels.set(depth, Level { frame, time: @clock, snapshot }) }
}

spec fn State.has_opened(self, before: State) -> Bool {
  record = @frame.outer
  identical(self, State {
    ..before,
    views: @views,
    last_serial: before.last_serial + 1,
    ledger: before.ledger.open(before.depth + 1, @frame, before.views),
    depth: before.depth + 1,
    frame: @frame,
    outermost_serial: if before.depth == 0 {
      before.last_serial + 1
    } else {
      before.outermost_serial
    },
  })
    and @depth <= 0x7fff_ffff_ffff_ffff
    and @frame.serial == @last_serial
    and identical(@frame.lists_at_start, before.lists)
    and if before.depth == 0 {
      record == nowhere and identical(@views, before.views)
    } else {
      @same_views_except(before, record, record, record)
        and @is_new_span(before, record)
        and @holds_frame(record, before.frame)
    }
}

proof fn opening_is_sound(before: State, after: State) {
  require before.is_valid(), after.has_opened(before)
  claim after.is_valid()
  claim same_blocks_except(after.views, before.views, nowhere)
  claim if before.is_tight() { after.is_tight() }

  times_are_in_order(before)
  look_at_levels(before)
  look_at(before, after.frame.outer)
  prove after.has_roles()
  prove after.has_levels()
  prove after.has_serials()
  prove after.has_lists()
  prove after.has_starts()
  prove after.has_recent_blocks()
  prove after.has_writes()
  prove after.has_resizes()
  prove after.holds_snapshots()
  prove every depth in 1..=after.depth { after.can_restore_places_at(depth) } by {
    places_outlast_frames(before, after, depth)
  }

  prove every depth in 1..=after.depth { after.can_restore_bytes_at(depth) } by {
    bytes_outlast_frames(before, after, depth)
  }

  if before.is_tight() { opening_is_tight(before, after) }
}

spec fn State.has_popped(self, before: State) -> Bool {
  record = before.frame.outer
  identical(self, State {
    ..before,
    views: @views,
    ledger: if before.depth == 1 { before.ledger } else { before.ledger.remove(record) },
    depth: before.depth - 1,
    frame: before.level(before.depth - 1).frame,
    outermost_serial: if before.depth == 1 { 0 } else { before.outermost_serial },
    newest_block: if before.depth == 1 { nowhere } else { before.newest_block },
  })
    and if before.depth == 1 {
      identical(@views, before.views)
    } else {
      @has_released(before, record)
    }
}

spec fn State.has_released(self, before: State, span: Int) -> Bool {
  @same_views_except(before, span, span, span)
    and identical(@view(span), no_view(before.view(span).is_marked))
}

proof fn popping_is_sound(before: State, after: State) {
  require before.is_sound(), before.depth > 0, after.has_popped(before)
  claim after.is_sound()
  claim after.is_settling(before.opened(before.depth), before.frame.lists_at_start)
  claim same_blocks_except(after.views, before.views, nowhere)
  claim if before.is_tight() { after.is_tight() }

  times_are_in_order(before)
  look_at_levels(before)
  prove after.has_roles()
  prove after.has_levels()
  prove after.has_serials()
  prove after.has_lists()
  prove after.has_starts()
  prove after.has_recent_blocks()
  prove after.has_writes()
  prove after.has_resizes()
  prove after.holds_snapshots()
  prove every depth in 1..=after.depth { after.can_restore_places_at(depth) } by {
    places_outlast_frames(before, after, depth)
  }

  prove every depth in 1..=after.depth { after.can_restore_bytes_at(depth) } by {
    bytes_outlast_frames(before, after, depth)
  }

  if before.is_tight() { popping_is_tight(before, after) }
}

// Rolling back

spec fn State.can_undo(self, role: Role) -> Bool {
  @is_valid() and @depth > 0 and @lists.of(role) != @frame.lists_at_start.of(role)
}

proof fn first_entry_is_since_opening(state: State, role: Role) {
  spec first = state.lists.of(role)

  require is_list(role), state.can_undo(role)

  claim state.role(first) == role
    and state.time(first) >= state.opened(state.depth)
    and state.is_older(first)
  claim every entry: Int {
    if state.role(entry) == role and entry != first { state.time(entry) < state.time(first) }
  }

  times_are_in_order(state)
}

proof fn list_is_as_it_stood(state: State, role: Role) {
  require is_list(role),
    state.is_sound(),
    state.depth > 0,
    state.lists.of(role) == state.frame.lists_at_start.of(role)
  claim every entry: Int {
    if state.role(entry) == role { state.time(entry) < state.opened(state.depth) }
  }
}

spec fn State.has_popped_entry(self, before: State, role: Role, ledger: Ledger) -> Bool {
  identical(self, State { ..before, views: @views, lists: @lists, ledger })
    and @lists.only_has_new_first(before.lists, role, before.head(before.lists.of(role)).word_4)
}

spec fn State.has_undone_write(self, before: State) -> Bool {
  record = before.lists.written
  storage = before.owner(record)
  start = before.start(record)
  @has_popped_entry(before, :write, before.ledger.remove(record))
    and @same_views_except(before, record, storage, storage)
    and identical(@view(record), no_view(before.view(record).is_marked))
    and @view(storage).is_written(before.view(storage), start, before.end(record))
    and every at in start..before.end(record) {
      @view(storage).byte(at) == before.view(record).saved(at - start)
    }
}

proof fn undoing_write_is_sound(before: State, after: State) {
  require before.can_undo(:write), after.has_undone_write(before)
  claim after.is_valid()
  claim if before.is_tight() { after.is_tight() }

  times_are_in_order(before)
  first_entry_is_since_opening(before, :write)
  look_at(before, before.lists.written)
  prove after.has_roles()
  prove after.has_levels()
  prove after.has_serials()
  prove after.has_lists()
  prove after.has_starts()
  prove after.has_recent_blocks()
  prove after.has_writes()
  prove after.has_resizes()
  prove after.has_records_in_order()
  prove after.holds_snapshots()
  places_can_be_restored(before, after, nowhere)
  prove every depth in 1..=after.depth { after.can_restore_bytes_at(depth) } by {
    undoing_write_restores_bytes(before, after, depth)
  }

  if before.is_tight() { tightness_is_kept(before, no_slack(), after, no_slack()) }
}

proof fn undoing_write_restores_bytes(before: State, after: State, depth: Int) {
  spec record = before.lists.written

  require before.has_times_in_order(), 1 <= depth <= before.depth, after.has_undone_write(before)
  require before.has_writes(), before.holds_snapshot(depth), before.can_restore_bytes_at(depth)
  require before.role(record) is :write,
    before.opened(before.depth) <= before.time(record) < before.ledger.clock
  require every entry: Int {
    if before.role(entry) is :write and entry != record { before.time(entry) < before.time(record) }
  }

  claim after.can_restore_bytes_at(depth)

  prove before.can_restore_write(depth, record)
  prove every span: Int { after.can_restore_storage(depth, span) }
}

spec fn State.has_undone_resize(self, before: State) -> Bool {
  record = before.lists.resized
  home = before.home(record)
  storage = before.storage(home)
  head = before.head(home).holding(before.head(record).word_24, before.old_size(record))
  ledger = if before.is_move(record) { before.ledger.remove(storage) } else { before.ledger }
  @has_popped_entry(before, :resize, ledger.remove(record))
    and @same_views_except(before, record, home, storage)
    and identical(@view(record), no_view(before.view(record).is_marked))
    and (storage == home or identical(@view(home), View { ..before.view(home), head }))
    and if before.is_move(record) {
      identical(@view(storage), no_view(before.view(storage).is_marked))
    } else {
      @view(storage).is_resized(
        if storage == home { View { ..before.view(home), head } } else { before.view(storage) },
        before.old_extent(record),
      )
    }
}

// What's known of the newest resize, once the writes since the savepoint have been undone.
spec fn State.is_last_resize(self, record: Int) -> Bool {
  home = @home(record)
  storage = @storage(home)
  @role(record) is :resize
    and @opened(@depth) <= @time(record) < @ledger.clock
    and @is_older(record)
    and @is_home(home)
    and @belongs_to(storage, home)
    and @belongs_to(@old_storage(record), home)
    and @stamp(@old_storage(record)) == @stamp(record)
    and if @is_move(record) {
      @role(storage) is :annex and @time(record) < @stamp(storage)
    } else {
      storage == @old_storage(record)
        and 32 <= @old_extent(record) <= @size(storage)
        and @old_extent(record) % 16 == 0
    }
}

proof fn look_at_last_resize(state: State) {
  require state.can_undo(:resize)
  claim state.is_last_resize(state.lists.resized)

  first_entry_is_since_opening(state, :resize)
  look_at(state, state.lists.resized)
}

proof fn undoing_resize_is_sound(before: State, after: State) {
  require before.can_undo(:resize),
    before.lists.written == before.frame.lists_at_start.written,
    after.has_undone_resize(before)
  claim after.is_valid()
  claim if before.is_tight() { after.is_tight() }

  times_are_in_order(before)
  first_entry_is_since_opening(before, :resize)
  look_at_last_resize(before)
  list_is_as_it_stood(before, :write)
  look_at(before, before.lists.resized)
  undoing_resize_keeps_writes(before, after)
  undoing_resize_keeps_resizes(before, after)
  undoing_resize_keeps_snapshots(before, after)
  prove after.has_roles()
  prove after.has_levels()
  prove after.has_serials()
  prove after.has_lists()
  prove after.has_starts()
  prove after.has_recent_blocks()
  prove after.has_records_in_order()
  bytes_can_be_restored(
    before,
    after,
    nowhere,
    before.storage(before.home(before.lists.resized)),
    before.old_extent(before.lists.resized),
  )
  prove every depth in 1..=after.depth { after.can_restore_places_at(depth) } by {
    undoing_resize_restores_places(before, after, depth)
  }

  if before.is_tight() {
    undoing_resize_leaves_no_strays(before, after)
    undoing_resize_leaves_no_excess(before, after)
  }
}

spec fn State.has_undone_last_resize(self, before: State) -> Bool {
  record = before.lists.resized
  @has_undone_resize(before)
    and before.has_times_in_order()
    and before.is_last_resize(record)
    and before.is_settled()
    and every entry: Int {
      if before.role(entry) is :resize and entry != record {
        before.time(entry) < before.time(record)
      }
    }
}

proof fn undoing_resize_keeps_writes(before: State, after: State) {
  require after.has_undone_last_resize(before), before.has_writes(), before.has_records_in_order()
  require every entry: Int {
    if before.role(entry) is :write { before.time(entry) < before.opened(before.depth) }
  }

  claim after.has_writes() and after.is_settled()

  prove after.is_settled()
}

proof fn undoing_resize_keeps_resizes(before: State, after: State) {
  require after.has_undone_last_resize(before),
    before.has_resizes(),
    before.has_records_in_order(),
    before.has_roles()
  claim after.has_resizes()

  prove every resize: Int {
    if after.role(resize) is :resize { after.is_resize(resize) }
  } by {
    undoing_resize_keeps_resize(before, after, resize)
  }
}

proof fn undoing_resize_keeps_resize(before: State, after: State, resize: Int) {
  spec record = before.lists.resized
  spec home = before.home(resize)

  require after.has_undone_last_resize(before),
    after.role(resize) is :resize,
    before.is_resize(resize),
    before.has_records_in_order()
  require before.belongs_to(before.storage(home), home), before.stamp(resize) < before.time(resize)

  claim after.is_resize(resize)

  prove before.role(resize) is :resize
    and before.is_older(resize)
    and identical(after.head(resize), before.head(resize))
  cases home == before.home(record), before.is_move(record)
}

proof fn undoing_resize_keeps_snapshots(before: State, after: State) {
  require after.has_undone_last_resize(before), before.holds_snapshots()
  claim after.holds_snapshots()
}

proof fn undoing_resize_restores_places(before: State, after: State, depth: Int) {
  spec record = before.lists.resized

  require before.has_times_in_order(), 1 <= depth <= before.depth, after.has_undone_resize(before)
  require before.holds_snapshot(depth),
    before.can_restore_places_at(depth),
    before.is_last_resize(record)
  require every entry: Int {
    if before.role(entry) is :resize and entry != record {
      before.time(entry) < before.time(record)
    }
  }

  claim after.can_restore_places_at(depth)

  prove before.can_restore_resize(depth, record)
  prove every home: Int { after.can_restore_place(depth, home) }
}

proof fn undoing_free_is_sound(before: State, after: State) {
  spec home = before.lists.freed

  require before.can_undo(:freed),
    after.has_popped_entry(before, :freed, before.ledger.revive(home))
  require after.same_views_except(before, home, home, home),
    identical(after.view(home), View { ..before.view(home), is_marked: true })

  claim after.is_valid()
  claim if before.is_tight() { after.is_tight() }

  times_are_in_order(before)
  first_entry_is_since_opening(before, :freed)
  look_at(before, home)
  prove after.has_roles()
  prove after.has_levels()
  prove after.has_serials()
  prove after.has_lists()
  prove after.has_starts()
  prove after.has_recent_blocks()
  prove after.has_writes()
  prove after.has_resizes()
  prove after.has_records_in_order()
  prove after.holds_snapshots()
  snapshots_can_be_restored(before, after, nowhere, nowhere, nowhere, 0)
  if before.is_tight() { tightness_is_kept(before, no_slack(), after, no_slack()) }
}

// Nothing that was done since the innermost savepoint is left.
spec fn State.is_rolled_back(self) -> Bool {
  @is_valid()
    and @depth > 0
    and identical(@lists, @frame.lists_at_start)
    and (@newest_block == nowhere or @is_older(@newest_block))
}

// This is the heart of it: a rollback brings back exactly the blocks of the snapshot.
proof fn rollback_matches_snapshot(state: State) {
  require state.is_rolled_back()
  claim same_blocks_except(state.views, state.level(state.depth).snapshot, nowhere)

  prove every home: Int {
    keeps_block(state.views, state.level(state.depth).snapshot, home)
  } by {
    block_matches_snapshot(state, home)
  }
}

proof fn block_matches_snapshot(state: State, home: Int) {
  spec depth = state.depth

  require state.is_rolled_back(), -0x8000_0000_0000_0000 <= home <= 0x7fff_ffff_ffff_ffff

  claim keeps_block(state.views, state.level(depth).snapshot, home)

  list_is_as_it_stood(state, :write)
  list_is_as_it_stood(state, :resize)
  look_at(state, home)
  prove state.holds_snapshot(depth)
    and state.can_restore_places_at(depth)
    and state.can_restore_bytes_at(depth)
  prove not state.is_home(home) or state.is_older(home)
  if state.view(home).is_marked {
    prove state.can_restore_place(depth, home)
    prove state.can_restore_storage(depth, state.storage(home))
  }
}

// Committing

// A savepoint that was opened at this time, when the lists stood here, has been closed.
spec fn State.is_settling(self, since: Int, start: Lists) -> Bool {
  opaque
  @opened(@depth) <= since <= @ledger.clock
    and @ledger.stood_at(start, since)
    and every entry: Int {
      if is_list(@role(entry)) and @time(entry) < since { @is_older(entry) }
    }
}

proof fn nothing_is_left_to_settle(state: State, since: Int) {
  require state.is_sound(), state.is_settling(since, state.lists)
  claim state.is_settled()
}

// This is why an inner commit may skip its records.
proof fn newest_changed_tells(state: State) {
  require state.is_sound(), state.depth > 0, state.newest_changed <= state.frame.serial
  claim state.is_settled()
}

proof fn lowering_newest_changed_is_sound(before: State, after: State) {
  require before.is_valid(),
    identical(after, State { ..before, newest_changed: before.frame.serial })
  claim after.is_valid()
  claim if before.is_tight() { after.is_tight() }

  look_at_levels(before)
  prove after.has_roles()
  prove after.has_levels()
  prove after.has_serials()
  prove after.has_starts()
  prove after.has_recent_blocks()
  prove after.has_writes()
  prove after.has_resizes()
  prove after.has_records_in_order()
  prove after.holds_snapshots()
  snapshots_can_be_restored(before, after, nowhere, nowhere, nowhere, 0)
  if before.is_tight() { tightness_is_kept(before, no_slack(), after, no_slack()) }
}

// The walk down this list has settled every entry that's newer than this one.
spec fn State.has_reached(self, role: Role, since: Int, last_kept: Int, entry: Int) -> Bool {
  opaque
  time = if last_kept == nowhere { @ledger.clock } else { @time(last_kept) }
  (last_kept == nowhere or @role(last_kept) == role and since <= time)
    and @ledger.is_newest(role, entry, time)
    and every other: Int {
      if @role(other) == role and @time(other) >= time { @is_older(other) }
    }
}

spec fn State.is_walking(
  self,
  role: Role,
  since: Int,
  start: Lists,
  last_kept: Int,
  entry: Int,
) -> Bool {
  @is_sound()
    and @ledger.limbo == nowhere
    and is_list(role)
    and @is_settling(since, start)
    and @has_settled(turn_of(role))
    and @has_reached(role, since, last_kept, entry)
}

// The entry comes just after the last one that was kept, or else is first.
spec fn State.leads_to(self, role: Role, last_kept: Int, entry: Int) -> Bool {
  @role(entry) == role
    and if last_kept == nowhere {
      @lists.of(role) == entry
    } else {
      @role(last_kept) == role and @head(last_kept).word_4 == entry and last_kept != entry
    }
}

proof fn walk_goes_on(
  state: State,
  role: Role,
  since: Int,
  start: Lists,
  last_kept: Int,
  entry: Int,
) {
  require state.is_walking(role, since, start, last_kept, entry), entry != start.of(role)
  claim state.leads_to(role, last_kept, entry)
  claim if state.is_older(entry) {
    state.has_reached(role, since, entry, state.head(entry).word_4)
  }

  prove state.role(entry) == role and state.time(entry) >= since
}

proof fn walk_ends(state: State, role: Role, since: Int, start: Lists, last_kept: Int) {
  require state.is_walking(role, since, start, last_kept, start.of(role))
  claim state.has_settled(turn_of(role) + 1)
}

// The lists have lost this entry, and nothing else.
spec fn Ledger.has_dropped(self, before: Ledger, entry: Int) -> Bool {
  identical(self, Ledger { ..before, notes: @notes, limbo: nowhere })
    and not is_list(@role(entry))
    and every other: Int {
      if other != entry and (is_list(@role(other)) or is_list(before.role(other))) {
        identical(@notes.get(other), before.notes.get(other))
      }
    }
}

proof fn walk_drops_entry(
  before: State,
  after: State,
  role: Role,
  since: Int,
  start: Lists,
  last_kept: Int,
  entry: Int,
) {
  require before.is_walking(role, since, start, last_kept, entry),
    before.leads_to(role, last_kept, entry),
    not before.is_older(entry)
  require after.is_sound(),
    after.depth == before.depth,
    after.ledger.has_dropped(before.ledger, entry)
  claim after.is_walking(role, since, start, last_kept, before.head(entry).word_4)

  prove before.time(entry) >= since
  prove after.is_settling(since, start)
  prove after.has_settled(turn_of(role))
  prove after.has_reached(role, since, last_kept, before.head(entry).word_4)
}

spec fn State.has_unlinked(self, before: State, role: Role, last_kept: Int, entry: Int) -> Bool {
  next = before.head(entry).word_4
  identical(self, State {
    ..before,
    views: @views,
    lists: @lists,
    ledger: before.ledger.unlist(entry),
  })
    and if last_kept == nowhere {
      @lists.only_has_new_first(before.lists, role, next) and identical(@views, before.views)
    } else {
      identical(@lists, before.lists)
        and @same_views_except(before, last_kept, last_kept, last_kept)
        and identical(@view(last_kept), View {
          ..before.view(last_kept),
          head: before.head(last_kept).set(next_field, next),
        })
    }
}

// No record needs this storage, which isn't older, to stay as it is.
spec fn State.can_settle_storage(self, storage: Int) -> Bool {
  opaque
  @has_settled(1)
    and not @is_older(storage)
    and every move: Int { not (@is_move(move) and @old_storage(move) == storage) }
}

spec fn State.can_settle_resize(self, record: Int) -> Bool {
  home = @home(record)
  storage = if @old_extent(record) == moved { @old_storage(record) } else { @storage(home) }
  @is_home(home)
    and @belongs_to(storage, home)
    and @can_settle_storage(storage)
    and (@old_extent(record) != moved or storage != @storage(home))
}

proof fn unlinking_is_sound(before: State, after: State, role: Role, last_kept: Int, entry: Int) {
  require before.is_sound(),
    before.ledger.limbo == nowhere,
    is_list(role),
    before.has_settled(turn_of(role))
  require before.leads_to(role, last_kept, entry),
    not before.is_older(entry),
    after.has_unlinked(before, role, last_kept, entry)
  claim after.is_sound() and after.has_settled(turn_of(role))
  claim if role is :resize { after.can_settle_resize(entry) }
  claim same_blocks_except(after.views, before.views, nowhere)
  claim if before.is_tight() { after.is_tight_but_for(after.slack_of(role, entry)) }

  times_are_in_order(before)
  look_at(before, entry)
  prove after.has_roles()
  prove after.has_levels()
  prove after.has_serials()
  prove after.has_lists()
  prove after.has_starts()
  prove after.has_recent_blocks()
  prove after.has_writes()
  prove after.has_resizes()
  prove after.holds_snapshots()
  snapshots_can_be_restored(before, after, nowhere, nowhere, nowhere, 0)
  if before.is_tight() {
    if role is :resize {
      unlinking_resize_is_tight(before, after, last_kept, entry)
    } else {
      tightness_is_kept(before, no_slack(), after, after.slack_of(role, entry))
    }
  }
}

proof fn releasing_is_sound(before: State, after: State, span: Int) {
  require before.is_sound(), before.role(span) is :loose, 0 <= span < nowhere
  require after.only_has_ledger(before, before.ledger), after.has_released(before, span)
  claim after.is_sound()
  claim same_blocks_except(after.views, before.views, nowhere)
  claim if before.is_tight_but_for(Slack { ..no_slack(), record: span }) { after.is_tight() }

  prove after.has_roles()
  prove after.has_levels()
  prove after.has_serials()
  prove after.has_recent_blocks()
  prove after.has_writes()
  prove after.has_resizes()
  prove after.holds_snapshots()

  snapshots_can_be_restored(before, after, nowhere, nowhere, nowhere, 0)
  if before.is_tight_but_for(Slack { ..no_slack(), record: span }) {
    tightness_is_kept(before, Slack { ..no_slack(), record: span }, after, no_slack())
  }
}

// The storage is trimmed to what its block needs, or released if it needs none of it.
proof fn settling_resize_is_sound(
  before: State,
  after: State,
  record: Int,
  home: Int,
  storage: Int,
) {
  spec size = before.needed(home, storage)
  spec was = Slack { record, storage, size }
  spec now = Slack { ..no_slack(), record }

  require before.role(record) is :loose,
    before.is_sound(),
    before.is_home(home),
    before.belongs_to(storage, home),
    before.can_settle_storage(storage)
  require after.only_has_ledger(
    before,
    if size == 0 { before.ledger.remove(storage) } else { before.ledger },
  )
  require after.same_views_except(before, storage, storage, storage)
  require if size == 0 {
    identical(after.view(storage), no_view(before.view(storage).is_marked))
  } else {
    after.view(storage).is_resized(before.view(storage), size)
  }

  claim after.is_sound()
  claim same_blocks_except(after.views, before.views, nowhere)
  claim if before.is_tight_but_for(was) { after.is_tight_but_for(now) }

  times_are_in_order(before)
  look_at(before, home)
  look_at(before, storage)
  prove after.has_roles()
  prove after.has_levels()
  prove after.has_serials()
  prove after.has_lists()
  prove after.has_starts()
  prove after.has_recent_blocks()
  prove after.has_writes()
  prove after.has_resizes()
  prove after.holds_snapshots()
  snapshots_can_be_restored(before, after, nowhere, nowhere, nowhere, 0)
  if before.is_tight_but_for(was) {
    if size == 0 {
      vacating_is_tight(before, after, record, storage)
    } else {
      tightness_is_kept(before, was, after, now)
    }
  }
}
