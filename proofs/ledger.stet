// Says what a valid journal is, by way of a ledger that only proofs keep.
part of journal

// What a span is for. A home is live or freed. A span that has just been taken is loose.
spec type Role = loose | live | freed | annex | write | resize | frame

spec data Note {
  role: Role = :loose,
  // An annex's home, the storage that a write's record is about, or the depth that a frame's leads
  // from.
  owner: Int = 0,
  // When the storage was made, or for a record, the storage that it's about.
  stamp: Int = 0,
  // When it joined its list.
  time: Int = 0,
}

// A savepoint. Its snapshot is the whole region as it was just before it was opened.
spec data Level { frame: Frame, time: Int, snapshot: Table<View> }

// The level at depth 0 stands for having no savepoint. A block is in limbo from when it's hidden
// until it's destroyed, or joins the list of frees.
spec data Ledger {
  notes: Table<Note>,
  levels: Table<Level>,
  // The latest record of a resize, for each storage.
  last_resizes: Table<Int>,
  clock: Int,
  limbo: Int,
}

spec fn new_ledger() -> Ledger {
  Ledger {
    notes: table_of(Note {}),
    levels: table_of(Level { frame: Frame {}, time: 0, snapshot: table_of(no_view(false)) }),
    last_resizes: table_of(0),
    clock: 0,
    limbo: nowhere,
  }
}

spec fn Ledger.role(self, span: Int) -> Role {
  if 0 <= span < nowhere { @notes.get(span).role } else { :loose }
}

spec fn Ledger.stamp(self, span: Int) -> Int { @notes.get(span).stamp }
spec fn Ledger.time(self, span: Int) -> Int { @notes.get(span).time }

spec fn Ledger.add(self, span: Int, role: Role, owner: Int, stamp: Int) -> Ledger {
  Ledger {
    ..self,
    notes: @notes.set(span, Note { role, owner, stamp, time: @clock }),
    clock: @clock + 1,
  }
}

spec fn Ledger.add_storage(self, span: Int, role: Role, home: Int) -> Ledger {
  @add(span, role, home, @clock)
}

spec fn Ledger.add_record(self, span: Int, role: Role, storage: Int) -> Ledger {
  added = @add(span, role, storage, @stamp(storage))
  if role is :resize {
    Ledger { ..added, last_resizes: @last_resizes.set(storage, span) }
  } else {
    added
  }
}

spec fn Ledger.remove(self, span: Int) -> Ledger {
  Ledger { ..self, notes: @notes.set(span, Note {}) }
}

// Forgets a block's storage, unless that's its home.
spec fn Ledger.vacate(self, home: Int, storage: Int) -> Ledger {
  if storage == home { self } else { @remove(storage) }
}

spec fn Ledger.hide(self, home: Int) -> Ledger { Ledger { ..self, limbo: home } }

spec fn Ledger.postpone(self, home: Int) -> Ledger {
  @add(home, :freed, home, @stamp(home)).hide(nowhere)
}

spec fn Ledger.revive(self, home: Int) -> Ledger {
  Ledger { ..self, notes: @notes.set(home, Note { ..@notes.get(home), role: :live }) }
}

spec fn Ledger.destroy(self, home: Int, storage: Int) -> Ledger {
  @vacate(home, storage).remove(home).hide(nowhere)
}

spec fn Ledger.unlist(self, entry: Int) -> Ledger {
  if @role(entry) is :freed { @revive(entry).hide(entry) } else { @remove(entry) }
}

spec fn is_list(role: Role) -> Bool { role is :write | :resize | :freed }

spec fn role_of(change: Change) -> Role {
  match change {
    :write => :write
    :resize => :resize
    :free => :freed
  }
}

spec fn Lists.of(self, role: Role) -> Int {
  match role {
    :write => @written
    :resize => @resized
    else => @freed
  }
}

spec fn Lists.only_has_new_first(self, before: Lists, role: Role, first: Int) -> Bool {
  @written == (if role is :write { first } else { before.written })
    and @resized == (if role is :resize { first } else { before.resized })
    and @freed == (if role is :freed { first } else { before.freed })
}

// This is the newest of a list's entries from before this time, or nowhere if there's none.
spec fn Ledger.is_newest(self, role: Role, entry: Int, time: Int) -> Bool {
  (entry == nowhere or @role(entry) == role and @time(entry) < time) and every other: Int {
    if @role(other) == role and @time(other) < time {
      entry != nowhere and @time(other) <= @time(entry)
    }
  }
}

// All that the journal's rules read.
spec data State {
  views: Table<View>,
  last_serial: Int,
  ledger: Ledger,
  depth: Int,
  frame: Frame,
  lists: Lists,
  newest_block: Int,
  outermost_serial: Int,
  newest_changed: Int,
}

spec fn Journal.state(self, blocks: Blocks) -> State {
  State {
    views: blocks.views(),
    last_serial: blocks.last_serial,
    ledger: @ledger,
    depth: @depth,
    frame: @frame,
    lists: @lists,
    newest_block: @newest_block,
    outermost_serial: @outermost_serial,
    newest_changed: @newest_changed,
  }
}

spec fn State.view(self, span: Int) -> View { @views.get(span) }
spec fn State.head(self, span: Int) -> Head { @view(span).head }
spec fn State.size(self, span: Int) -> Int { @view(span).size }
spec fn State.storage(self, home: Int) -> Int { @head(home).storage() }
spec fn State.role(self, span: Int) -> Role { @ledger.role(span) }
spec fn State.owner(self, span: Int) -> Int { @ledger.notes.get(span).owner }
spec fn State.stamp(self, span: Int) -> Int { @ledger.stamp(span) }
spec fn State.time(self, span: Int) -> Int { @ledger.time(span) }
spec fn State.level(self, depth: Int) -> Level { @ledger.levels.get(depth) }
spec fn State.opened(self, depth: Int) -> Int { @level(depth).time }
spec fn State.was(self, depth: Int, span: Int) -> View { @level(depth).snapshot.get(span) }
spec fn State.is_older(self, span: Int) -> Bool { @stamp(span) < @opened(@depth) }
spec fn State.is_home(self, span: Int) -> Bool { @role(span) is :live | :freed }
spec fn State.is_storage(self, span: Int) -> Bool { @role(span) is :live | :freed | :annex }

spec fn State.belongs_to(self, storage: Int, home: Int) -> Bool {
  storage == home
    or @role(storage) is :annex and @owner(storage) == home and @stamp(home) < @stamp(storage)
}

spec fn State.has_roles(self) -> Bool {
  opaque
  (@ledger.limbo == nowhere or @role(@ledger.limbo) is :live)
    and (every span: Int {
      @view(span).is_marked == (@role(span) is :live and span != @ledger.limbo)
    })
    and (every span: Int {
      if @role(span) is not :loose { @size(span) >= 32 and 0 <= @stamp(span) < @ledger.clock }
    })
    and (every span: Int {
      if is_list(@role(span)) { @stamp(span) < @time(span) < @ledger.clock }
    })
    and every home: Int {
      if @is_home(home) { @is_block(home) }
    }
}

spec fn State.is_block(self, home: Int) -> Bool {
  @belongs_to(@storage(home), home)
    and 0 <= @head(home).size()
    and space_for(@head(home).size()) <= @size(@storage(home))
}

spec fn State.holds_frame(self, record: Int, frame: Frame) -> Bool {
  identical(@head(record), Head {
    word_4: frame.outer,
    serial: frame.serial,
    word_16: frame.lists_at_start.written,
    word_20: frame.lists_at_start.resized,
    word_24: frame.lists_at_start.freed,
    word_28: frame.live_space_at_start,
  })
}

spec fn State.has_levels(self) -> Bool {
  opaque
  0 <= @depth <= 0x7fff_ffff_ffff_ffff
    and @opened(0) == 0
    and identical(@level(0).frame, Frame {})
    and identical(@frame, @level(@depth).frame)
    and @outermost_serial == (if @depth == 0 { 0 } else { @level(1).frame.serial })
    and (@depth == 0 or @level(1).frame.outer == nowhere)
    and (every depth in 0..=@depth {
      0 <= @opened(depth) <= @ledger.clock and @level(depth).frame.serial <= @last_serial
    })
    and (every inner in 0..=@depth {
      every outer in 0..inner {
        @opened(outer) <= @opened(inner) and @level(outer).frame.serial < @level(inner).frame.serial
      }
    })
    and every depth in 2..=@depth {
      record = @level(depth).frame.outer
      @role(record) is :frame
        and @owner(record) == depth
        and @holds_frame(record, @level(depth - 1).frame)
    }
}

// Comparing serials tells what's older than a savepoint, and newest_changed misses no entry.
spec fn State.has_serials(self) -> Bool {
  opaque
  every span: Int {
    if @is_storage(span) or is_list(@role(span)) {
      serial = @head(span).serial
      serial <= @last_serial
        and (not is_list(@role(span))
          or @depth == 0
          or serial <= @newest_changed
          or serial < @outermost_serial)
        and every depth in 0..=@depth {
          if @stamp(span) < @opened(depth) {
            serial < @level(depth).frame.serial
          } else {
            serial > @level(depth).frame.serial
          }
        }
    }
  }
}

spec fn State.has_lists(self) -> Bool {
  opaque
  @ledger.is_newest(:write, @lists.written, @ledger.clock)
    and @ledger.is_newest(:resize, @lists.resized, @ledger.clock)
    and @ledger.is_newest(:freed, @lists.freed, @ledger.clock)
    and (every entry: Int {
      if is_list(@role(entry)) {
        @ledger.is_newest(@role(entry), @head(entry).word_4, @time(entry))
      }
    })
    and every a: Int {
      every b: Int {
        if is_list(@role(a)) and @role(b) == @role(a) and @time(a) == @time(b) { a == b }
      }
    }
}

spec fn Ledger.has_entries_of(self, before: Ledger) -> Bool {
  every entry: Int {
    if is_list(@role(entry)) or is_list(before.role(entry)) {
      identical(@notes.get(entry), before.notes.get(entry))
    }
  }
}

spec fn Ledger.stood_at(self, lists: Lists, time: Int) -> Bool {
  @is_newest(:write, lists.written, time)
    and @is_newest(:resize, lists.resized, time)
    and @is_newest(:freed, lists.freed, time)
}

// Each savepoint knows where the lists stood, and the entries that were there are about spans that
// are older than the enclosing one.
spec fn State.has_starts(self) -> Bool {
  opaque
  every depth in 1..=@depth {
    @ledger.stood_at(@level(depth).frame.lists_at_start, @opened(depth)) and every entry: Int {
      if is_list(@role(entry)) and @time(entry) < @opened(depth) {
        @stamp(entry) < @opened(depth - 1)
      }
    }
  }
}

spec fn State.is_recent(self, home: Int) -> Bool {
  @depth > 0 and @is_home(home) and @stamp(home) >= @opened(1)
}

spec fn State.is_newest_block(self, home: Int, time: Int) -> Bool {
  (home == nowhere or @is_recent(home) and @stamp(home) < time) and every other: Int {
    if @is_recent(other) and @stamp(other) < time {
      home != nowhere and @stamp(other) <= @stamp(home)
    }
  }
}

// Only these blocks use their last word as a link, so any other may use it as ahead_field.
spec fn State.has_recent_blocks(self) -> Bool {
  opaque
  @is_newest_block(@newest_block, @ledger.clock)
    and (every home: Int {
      if @is_recent(home) {
        earlier = @head(home).word_24
        later = @head(home).word_28
        @is_newest_block(earlier, @stamp(home))
          and (earlier == nowhere or @head(earlier).word_28 == home)
          and (home == @newest_block or @is_recent(later) and @head(later).word_24 == home)
      }
    })
    and every a: Int {
      every b: Int {
        if @is_home(a) and @is_home(b) and @stamp(a) == @stamp(b) { a == b }
      }
    }
}

// The part of its storage's contents that a write's record has.
spec fn State.start(self, write: Int) -> Int { @head(write).word_16 - @owner(write) - 32 }
spec fn State.end(self, write: Int) -> Int { @start(write) + @head(write).word_20 }

spec fn State.is_write(self, write: Int) -> Bool {
  @is_storage(@owner(write))
    and @stamp(@owner(write)) == @stamp(write)
    and 0 <= @start(write) <= @end(write) <= @size(@owner(write)) - 32
    and saved_field + @head(write).word_20 <= @size(write)
}

spec fn State.has_writes(self) -> Bool {
  opaque
  every write: Int {
    if @role(write) is :write { @is_write(write) }
  }
}

// These read a resize's record.
spec fn State.home(self, resize: Int) -> Int { @head(resize).word_16 }
spec fn State.old_size(self, resize: Int) -> Int { @head(resize).word_20 }
spec fn State.old_storage(self, resize: Int) -> Int { @head(resize).word_24 - 32 }
spec fn State.old_extent(self, resize: Int) -> Int { @head(resize).word_28 }

spec fn State.is_move(self, resize: Int) -> Bool {
  @role(resize) is :resize and @old_extent(resize) == moved
}

spec fn State.is_in_place(self, resize: Int) -> Bool {
  @role(resize) is :resize and @old_extent(resize) != moved
}

// Partway through a commit, a record that isn't older may have outlived its storage.
spec fn State.is_resize(self, resize: Int) -> Bool {
  home = @home(resize)
  storage = @old_storage(resize)
  has_storage = @belongs_to(storage, home)
    and @stamp(storage) == @stamp(resize)
    and space_for(@old_size(resize)) <= @size(storage)
  move = @ledger.last_resizes.get(storage)
  @is_home(home)
    and @stamp(home) <= @stamp(resize) <= @stamp(@storage(home))
    and @old_size(resize) >= 0
    and if @is_move(resize) {
      has_storage and @time(resize) < @stamp(@storage(home))
    } else {
      not @is_older(resize)
        or has_storage
          and space_for(@old_size(resize)) <= @old_extent(resize) <= @size(storage)
          and @old_extent(resize) % 16 == 0
          and (storage == @storage(home)
            or @is_move(move)
              and @home(move) == home
              and @old_storage(move) == storage
              and @time(resize) < @time(move))
    }
}

spec fn State.has_resizes(self) -> Bool {
  opaque
  every resize: Int {
    if @role(resize) is :resize { @is_resize(resize) }
  }
}

// Undoing a resize releases no space that an earlier record needs.
spec fn State.has_records_in_order(self) -> Bool {
  opaque
  (every a: Int {
    every b: Int {
      if @role(a) is :resize
          and @role(b) is :resize
          and @home(a) == @home(b)
          and @time(a) < @time(b) {
        @stamp(a) <= @stamp(b)
          and (not @is_move(a) or @time(a) < @stamp(b))
          and (@is_move(a)
            or @is_move(b)
            or @stamp(a) != @stamp(b)
            or @old_storage(a) != @old_storage(b)
            or @old_extent(a) <= @old_extent(b))
      }
    }
  })
    and every write: Int {
      every resize: Int {
        if @role(write) is :write
            and @is_in_place(resize)
            and @owner(write) == @old_storage(resize)
            and @stamp(write) == @stamp(resize)
            and @time(write) < @time(resize) {
          @end(write) <= @old_extent(resize) - 32
        }
      }
    }
}

// The record is about a span that this savepoint's snapshot has, and was made since then.
spec fn State.undoes(self, record: Int, depth: Int) -> Bool {
  @stamp(record) < @opened(depth) <= @time(record)
}

// Each block in a snapshot still has its home and all of its storage.
spec fn State.holds_snapshot(self, depth: Int) -> Bool {
  every span: Int {
    was = @was(depth, span)
    storage = was.head.storage()
    is_older = @stamp(span) < @opened(depth)
    was.is_marked
        == (is_older and (@role(span) is :live or @role(span) is :freed and @undoes(span, depth)))
      and (not was.is_marked
        or was.head.serial == @head(span).serial
          and @belongs_to(storage, span)
          and @stamp(storage) < @opened(depth)
          and 0 <= was.head.size()
          and space_for(was.head.size()) <= @was(depth, storage).size)
      and (not (@is_storage(span) and is_older) or was.size <= @size(span))
      and (not (@is_in_place(span) and @undoes(span, depth))
        or @was(depth, @old_storage(span)).size <= @old_extent(span))
  }
}

spec fn State.holds_snapshots(self) -> Bool {
  opaque
  every depth in 1..=@depth { @holds_snapshot(depth) }
}

spec fn State.is_resized_before(self, depth: Int, home: Int, time: Int) -> Bool {
  any resize: Int {
    @role(resize) is :resize
      and @home(resize) == home
      and @undoes(resize, depth)
      and @time(resize) < time
  }
}

// A block's place and size in a snapshot are in the first record since then, or else haven't
// changed.
spec fn State.can_restore_place(self, depth: Int, home: Int) -> Bool {
  was = @was(depth, home)
  not was.is_marked
    or @is_resized_before(depth, home, @ledger.clock)
    or @head(home).size() == was.head.size() and @storage(home) == was.head.storage()
}

spec fn State.can_restore_resize(self, depth: Int, resize: Int) -> Bool {
  was = @was(depth, @home(resize))
  not (@role(resize) is :resize and @undoes(resize, depth) and was.is_marked)
    or @is_resized_before(depth, @home(resize), @time(resize))
    or @old_size(resize) == was.head.size() and @old_storage(resize) == was.head.storage()
}

spec fn State.can_restore_places_at(self, depth: Int) -> Bool {
  opaque
  (every home: Int { @can_restore_place(depth, home) })
    and every resize: Int { @can_restore_resize(depth, resize) }
}

spec fn State.can_restore_places(self) -> Bool {
  opaque
  every depth in 1..=@depth { @can_restore_places_at(depth) }
}

spec fn State.is_saved_before(self, depth: Int, storage: Int, at: Int, time: Int) -> Bool {
  any write: Int {
    @role(write) is :write
      and @owner(write) == storage
      and @start(write) <= at < @end(write)
      and @opened(depth) <= @time(write) < time
  }
}

// The same goes for each byte of a snapshot's storage.
spec fn State.can_restore_storage(self, depth: Int, storage: Int) -> Bool {
  was = @was(depth, storage)
  not (@is_storage(storage) and @stamp(storage) < @opened(depth)) or every at in 0..was.size - 32 {
    @view(storage).byte(at) == was.byte(at) or @is_saved_before(depth, storage, at, @ledger.clock)
  }
}

spec fn State.can_restore_write(self, depth: Int, write: Int) -> Bool {
  was = @was(depth, @owner(write))
  not (@role(write) is :write and @undoes(write, depth))
    or every at in @start(write)..min(@end(write), was.size - 32) {
      @view(write).saved(at - @start(write)) == was.byte(at)
        or @is_saved_before(depth, @owner(write), at, @time(write))
    }
}

spec fn State.can_restore_bytes_at(self, depth: Int) -> Bool {
  opaque
  (every storage: Int { @can_restore_storage(depth, storage) })
    and every write: Int { @can_restore_write(depth, write) }
}

spec fn State.can_restore_bytes(self) -> Bool {
  opaque
  every depth in 1..=@depth { @can_restore_bytes_at(depth) }
}

// This holds even partway through a call, between one step and the next.
spec fn State.is_sound(self) -> Bool {
  @has_roles()
    and @has_levels()
    and @has_serials()
    and @has_lists()
    and @has_starts()
    and @has_recent_blocks()
    and @has_writes()
    and @has_resizes()
    and @has_records_in_order()
    and @holds_snapshots()
    and @can_restore_places()
    and @can_restore_bytes()
}

// A commit settles the lists in this order.
spec fn turn_of(role: Role) -> Int {
  match role {
    :write => 0
    :resize => 1
    :freed => 2
    else => 3
  }
}

// Every entry of this many of the lists is about an older span.
spec fn State.has_settled(self, count: Int) -> Bool {
  opaque
  every entry: Int {
    if turn_of(@role(entry)) < count { @is_older(entry) }
  }
}

spec fn State.is_settled(self) -> Bool { @has_settled(3) }

spec fn State.is_valid(self) -> Bool { @is_sound() and @is_settled() and @ledger.limbo == nowhere }

// Spells out what a sound journal says of one span.
proof fn look_at(state: State, span: Int) {
  require state.is_sound(), -0x8000_0000_0000_0000 <= span <= 0x7fff_ffff_ffff_ffff

  claim state.view(span).is_marked == (state.role(span) is :live and span != state.ledger.limbo)
  claim if state.role(span) is not :loose {
    state.size(span) >= 32 and 0 <= state.stamp(span) < state.ledger.clock
  }

  claim if is_list(state.role(span)) { state.stamp(span) < state.time(span) < state.ledger.clock }
  claim if state.is_storage(span) or is_list(state.role(span)) {
    state.head(span).serial <= state.last_serial
      and (state.head(span).serial < state.frame.serial) == state.is_older(span)
  }

  claim if state.is_home(span) { state.is_block(span) }
  claim if state.role(span) is :write { state.is_write(span) }
  claim if state.role(span) is :resize { state.is_resize(span) }
}

proof fn look_at_levels(state: State) {
  spec record = state.frame.outer

  require state.is_sound()

  claim state.depth >= 0
    and identical(state.frame, state.level(state.depth).frame)
    and identical(state.level(0).frame, Frame {})
  claim state.opened(0) == 0 and 0 <= state.opened(state.depth) <= state.ledger.clock
  claim state.outermost_serial <= state.frame.serial <= state.last_serial
    and (record == nowhere) == (state.depth <= 1)
  claim if state.depth > 1 {
    state.role(record) is :frame
      and state.size(record) >= 32
      and state.holds_frame(record, state.level(state.depth - 1).frame)
  }

  claim state.newest_block == nowhere
    or state.is_recent(state.newest_block) and state.size(state.newest_block) >= 32
  claim state.ledger.limbo == nowhere or state.role(state.ledger.limbo) is :live
}

proof fn look_at_level(state: State, depth: Int) {
  spec frame = state.level(depth).frame

  require state.is_sound(), 0 <= depth <= state.depth

  claim (frame.outer == nowhere) == (depth <= 1)
  claim if depth > 1 {
    state.size(frame.outer) >= 32 and state.holds_frame(frame.outer, state.level(depth - 1).frame)
  }

  claim every outer in 0..depth { state.level(outer).frame.serial < frame.serial }
}

proof fn look_at_neighbors(state: State, home: Int) {
  spec earlier = state.head(home).word_24
  spec later = state.head(home).word_28

  require state.is_sound(), state.depth > 0, state.is_home(home), not state.is_older(home)

  claim state.is_recent(home)
    and (earlier == nowhere
      or state.is_home(earlier) and state.size(earlier) >= 32 and earlier != home)
  claim if home != state.newest_block {
    state.is_home(later) and state.size(later) >= 32 and later != home and later != earlier
  }
}
