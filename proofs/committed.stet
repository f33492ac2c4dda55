// Shows that committed.stet reads the outermost savepoint's snapshot.
part of journal

pub spec fn Journal.committed_views(self, blocks: Blocks) -> Table<View> {
  if @depth == 0 { blocks.views() } else { @snapshot(1) }
}

spec fn State.committed(self) -> Table<View> {
  if @depth == 0 { @views } else { @level(1).snapshot }
}

spec fn State.must_undo(self, role: Role, entry: Int) -> Bool {
  @depth > 0 and @role(entry) == role and @undoes(entry, 1)
}

spec fn State.are_newest_first(self, entries: [Extent]) -> Bool {
  every j in 0..entries.size {
    every i in 0..j { @time(entries[i]) > @time(entries[j]) }
  }
}

// These are the entries that a rollback of everything would undo, from this time on.
spec fn State.are_to_undo(self, role: Role, entries: [Extent], since: Int) -> Bool {
  @are_newest_first(entries)
    and (every entry in entries { @must_undo(role, entry) and @time(entry) >= since })
    and every entry: Extent {
      if @must_undo(role, entry) and @time(entry) >= since { entries.has(entry) }
    }
}

// These are all of a list's entries that are about this subject, from this time on.
spec fn State.are_entries(
  self,
  role: Role,
  subject: Subject,
  entries: [Extent],
  since: Int,
) -> Bool {
  match subject {
    :committed_span => @are_to_undo(role, entries, since)
    :any_span => every entry: Extent {
      entries.has(entry) == (@role(entry) == role and @time(entry) >= since)
    }
  }
}

proof fn look_at_entry(state: State, entry: Extent) {
  spec role = state.role(entry)

  require state.is_valid(), is_list(role)

  claim state.size(entry) >= 32 and state.time(entry) > 0
  claim state.must_undo(role, entry) == (state.head(entry).serial < state.outermost_serial)
  claim state.ledger.is_newest(role, state.head(entry).word_4, state.time(entry))
  claim every other: Int {
    if state.role(other) == role and state.time(other) == state.time(entry) { other == entry }
  }
}

// Which blocks are committed.
proof fn look_at_committed_home(state: State, home: Int) {
  require state.is_valid(), -0x8000_0000_0000_0000 <= home <= 0x7fff_ffff_ffff_ffff

  claim state.committed().get(home).is_marked
    == (state.must_undo(:freed, home)
      or state.view(home).is_marked
        and (state.depth == 0 or state.head(home).serial < state.outermost_serial))
  claim if state.committed().get(home).is_marked or state.view(home).is_marked {
    0 <= home < nowhere and state.size(home) >= 32
  }

  prove state.depth == 0 or state.holds_snapshot(1)
}

spec fn State.is_first_resize(self, home: Int, resize: Extent?) -> Bool {
  (if resize is some(record) {
    @must_undo(:resize, record) and @home(record) == home
  } else {
    true
  })
    and every other: Extent {
      if @must_undo(:resize, other) and @home(other) == home {
        resize is some(record) and @time(record) <= @time(other)
      }
    }
}

proof fn look_at_committed_place(state: State, home: Extent, resize: Extent?) {
  spec was = state.committed().get(home)

  require state.is_valid(), was.is_marked, state.is_first_resize(home, resize)

  claim state.size(home) >= 32 and was.head.serial == state.head(home).serial
  claim if resize is some(record) {
    state.size(record) >= 32
      and state.old_size(record) == was.head.size()
      and state.old_storage(record) == was.head.storage()
  } else {
    state.head(home).size() == was.head.size() and state.storage(home) == was.head.storage()
  }

  if state.depth > 0 {
    prove state.holds_snapshot(1) and state.can_restore_places_at(1)
    prove state.can_restore_place(1, home)
    if resize is some(record) { prove state.can_restore_resize(1, record) }
  }
}

// A committed block's contents reach this far into this storage.
spec fn State.has_committed_bytes(self, storage: Int, size: Int) -> Bool {
  @is_storage(storage)
    and 32 + size <= @committed().get(storage).size <= @size(storage)
    and (@depth == 0 or @stamp(storage) < @opened(1))
}

proof fn look_at_committed_storage(state: State, place: Place) {
  require state.is_valid(), has_place(state.committed(), place)
  claim state.has_committed_bytes(place.offset - 32, place.size)

  prove state.depth == 0 or state.holds_snapshot(1)
}

spec fn State.are_writes_to(self, storage: Int, writes: [Extent]) -> Bool {
  @are_newest_first(writes)
    and (every write in writes { @must_undo(:write, write) and @owner(write) == storage })
    and every write: Extent {
      if @must_undo(:write, write) and @owner(write) == storage { writes.has(write) }
    }
}

// The group has just those of the writes that are to this storage.
spec fn State.are_owned_among(self, storage: Int, group: [Extent], writes: [Extent]) -> Bool {
  opaque
  @are_newest_first(group) and every write: Extent {
    group.has(write) == (writes.has(write) and @owner(write) == storage)
  }
}

proof fn one_more_is_owned(state: State, storage: Int, group: [Extent], writes: [Extent], i: Int) {
  require 0 <= i < writes.size,
    state.are_newest_first(writes),
    state.are_owned_among(storage, group, writes[..i])
  claim state.are_owned_among(
    storage,
    if storage == state.owner(writes[i]) { group + [writes[i]] } else { group },
    writes[..i + 1],
  )
}

// Each of these bytes is as it was committed, unless one of the writes that are left has saved it.
spec fn State.has_restored(self, storage: Int, bytes: [u8], writes: [Extent], done: Int) -> Bool {
  every at in 0..bytes.size {
    bytes[at] == @committed().get(storage).byte(at) or @is_saved_in(writes, done, at)
  }
}

spec fn State.is_saved_in(self, writes: [Extent], from: Int, at: Int) -> Bool {
  any i in max(from, 0)..writes.size { @start(writes[i]) <= at < @end(writes[i]) }
}

proof fn unsaved_bytes_are_committed(state: State, storage: Int, size: Int, writes: [Extent]) {
  require state.is_valid(),
    state.has_committed_bytes(storage, size),
    state.are_writes_to(storage, writes)
  claim every at in 0..size {
    state.view(storage).byte(at) == state.committed().get(storage).byte(at)
      or state.is_saved_in(writes, 0, at)
  }

  if state.depth > 0 {
    prove state.can_restore_bytes_at(1)
    prove state.can_restore_storage(1, storage)
    prove every write: Int {
      if state.role(write) is :write { state.is_write(write) }
    }
  }
}

proof fn first_saved_bytes_are_committed(
  state: State,
  storage: Int,
  size: Int,
  writes: [Extent],
  i: Int,
) {
  require 0 <= i < writes.size
  require state.is_valid(),
    state.has_committed_bytes(storage, size),
    state.are_writes_to(storage, writes)

  claim state.is_write(writes[i]) and state.size(writes[i]) >= 32
  claim every at in state.start(writes[i])..min(state.end(writes[i]), size) {
    state.view(writes[i]).saved(at - state.start(writes[i]))
        == state.committed().get(storage).byte(at)
      or state.is_saved_in(writes, i + 1, at)
  }

  prove state.can_restore_write(1, writes[i])
  prove every write: Int {
    if state.role(write) is :write { state.is_write(write) }
  }
}
