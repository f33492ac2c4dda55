// Shows which steps leave the records able to restore every snapshot.
part of journal

spec fn State.has_levels_of(self, before: State) -> Bool {
  @depth == before.depth
    and identical(@ledger.levels, before.ledger.levels)
    and @ledger.clock >= before.ledger.clock
}

// What most proofs need of has_levels.
spec fn State.has_times_in_order(self) -> Bool {
  0 <= @depth <= 0x7fff_ffff_ffff_ffff
    and @opened(0) == 0
    and every depth in 0..=@depth { 0 <= @opened(depth) <= @opened(@depth) <= @ledger.clock }
}

proof fn times_are_in_order(state: State) {
  require state.has_levels()
  claim state.has_times_in_order()
}

spec fn State.has_same_record(self, before: State, record: Int) -> Bool {
  identical(@ledger.notes.get(record), before.ledger.notes.get(record))
    and identical(@head(record), Head { ..before.head(record), word_4: @head(record).word_4 })
    and identical(@view(record).contents, before.view(record).contents)
}

// The older records of this kind are all still there, and none has been added but this one.
spec fn State.keeps_records(self, before: State, role: Role, added: Int) -> Bool {
  every record: Int {
    if before.role(record) == role and before.is_older(record)
        or @role(record) == role and record != added {
      @has_same_record(before, record)
    }
  }
}

// The record is the newest, and has the place and size that its block had.
spec fn State.has_noted_place(self, before: State, record: Int) -> Bool {
  home = @home(record)
  before.is_home(home)
    and @time(record) == before.ledger.clock
    and @old_size(record) == before.head(home).size()
    and @old_storage(record) == before.storage(home)
}

// A block with older storage may only be resized if this record is for it, in this savepoint.
spec fn State.keeps_places(self, before: State, record: Int) -> Bool {
  @has_levels_of(before)
    and @keeps_records(before, :resize, record)
    and (@role(record) is not :resize
      or @has_same_record(before, record)
      or @has_noted_place(before, record))
    and every home: Int {
      if before.is_home(home) and before.is_older(before.storage(home)) {
        @head(home).size() == before.head(home).size() and @storage(home) == before.storage(home)
          or @role(record) is :resize
            and @home(record) == home
            and @stamp(record) == before.stamp(before.storage(home))
            and @opened(@depth) <= @time(record) < @ledger.clock
      }
    }
}

proof fn places_can_be_restored(before: State, after: State, record: Int) {
  require before.has_times_in_order(),
    before.holds_snapshots(),
    before.can_restore_places(),
    after.keeps_places(before, record)
  claim after.can_restore_places()

  prove every depth in 1..=before.depth { after.can_restore_places_at(depth) } by {
    places_can_be_restored_at(before, after, record, depth)
  }
}

proof fn places_can_be_restored_at(before: State, after: State, record: Int, depth: Int) {
  require before.has_times_in_order(),
    1 <= depth <= before.depth,
    after.keeps_places(before, record)
  require before.holds_snapshot(depth), before.can_restore_places_at(depth)
  claim after.can_restore_places_at(depth)

  prove every home: Int { after.can_restore_place(depth, home) }
}

// The record is the newest, and has the bytes that its storage had.
spec fn State.has_noted_bytes(self, before: State, record: Int) -> Bool {
  storage = @owner(record)
  @time(record) == before.ledger.clock
    and before.is_storage(storage)
    and before.stamp(storage) == @stamp(record)
    and every at in @start(record)..@end(record) {
      @view(record).saved(at - @start(record)) == before.view(storage).byte(at)
    }
}

// The contents of older storage may only change where they've been saved, or past what any snapshot
// has. Only this one storage does.
spec fn State.keeps_bytes(self, before: State, record: Int, storage: Int, extent: Int) -> Bool {
  @has_levels_of(before)
    and @keeps_records(before, :write, record)
    and (@role(record) is not :write or @has_noted_bytes(before, record))
    and (every span: Int {
      if @is_storage(span) and @is_older(span) {
        before.is_storage(span)
          and @stamp(span) == before.stamp(span)
          and (span == storage or identical(@view(span).contents, before.view(span).contents))
      }
    })
    and (not (before.is_storage(storage) and before.is_older(storage))
      or (every depth in 1..=@depth {
        before.stamp(storage) >= @opened(depth) or @was(depth, storage).size <= extent
      })
        and every at in 0..extent - 32 {
          @view(storage).byte(at) == before.view(storage).byte(at)
            or before.is_saved_before(@depth, storage, at, before.ledger.clock)
        })
}

proof fn bytes_can_be_restored(
  before: State,
  after: State,
  record: Int,
  storage: Int,
  extent: Int,
) {
  require before.has_times_in_order(),
    before.has_writes(),
    before.can_restore_bytes(),
    after.keeps_bytes(before, record, storage, extent)
  claim after.can_restore_bytes()

  prove every depth in 1..=before.depth { after.can_restore_bytes_at(depth) } by {
    bytes_can_be_restored_at(before, after, record, storage, extent, depth)
  }
}

proof fn bytes_can_be_restored_at(
  before: State,
  after: State,
  record: Int,
  storage: Int,
  extent: Int,
  depth: Int,
) {
  require before.has_times_in_order(),
    1 <= depth <= before.depth,
    after.keeps_bytes(before, record, storage, extent)
  require before.has_writes(), before.can_restore_bytes_at(depth)
  claim after.can_restore_bytes_at(depth)

  prove every span: Int { after.can_restore_storage(depth, span) }
}

// A step that's neither a rollback's nor a savepoint's own, which may add a record and change one
// storage.
proof fn snapshots_can_be_restored(
  before: State,
  after: State,
  resize: Int,
  write: Int,
  storage: Int,
  extent: Int,
) {
  require before.is_sound(),
    after.keeps_places(before, resize),
    after.keeps_bytes(before, write, storage, extent)
  claim after.can_restore_places() and after.can_restore_bytes()

  places_can_be_restored(before, after, resize)
  bytes_can_be_restored(before, after, write, storage, extent)
}

// No storage or record has changed, and if a savepoint was opened, its snapshot is of now.
spec fn State.only_has_other_frames(self, before: State, depth: Int) -> Bool {
  @ledger.clock >= before.ledger.clock
    and (every span: Int {
      if @role(span) is not :loose | :frame or before.role(span) is not :loose | :frame {
        identical(@ledger.notes.get(span), before.ledger.notes.get(span))
          and identical(@view(span), before.view(span))
      }
    })
    and if depth <= before.depth {
      identical(@level(depth), before.level(depth))
    } else {
      @opened(depth) == before.ledger.clock and identical(@level(depth).snapshot, before.views)
    }
}

proof fn places_outlast_frames(before: State, after: State, depth: Int) {
  require before.has_roles(), depth >= 1, after.only_has_other_frames(before, depth)
  require depth > before.depth
    or before.can_restore_places_at(depth) and before.holds_snapshot(depth)
  claim after.can_restore_places_at(depth)
}

proof fn bytes_outlast_frames(before: State, after: State, depth: Int) {
  require before.has_roles(), depth >= 1, after.only_has_other_frames(before, depth)
  require depth > before.depth or before.can_restore_bytes_at(depth)
  claim after.can_restore_bytes_at(depth)
}
