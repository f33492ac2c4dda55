// Shows that a journal stays valid when its records move, if every link to one follows it.
part of journal

spec fn State.is_record(self, span: Int) -> Bool { @role(span) is :write | :resize | :frame }

proof fn spans_have_roles(state: State) {
  require state.has_roles(), state.has_no_strays(no_slack()), viewing.are_placed(state.views)
  claim state.spans_have_roles()
}

spec fn State.spans_have_roles(self) -> Bool {
  every span: Int {
    if @role(span) is :loose { @size(span) == 0 } else { @size(span) >= 32 }
  }
}

// The savepoint at this depth has the only frame's record that leads from it.
proof fn look_at_frame(state: State, depth: Int) {
  spec record = state.level(depth).frame.outer

  require state.is_sound(), state.is_tight(), 0 <= depth <= state.depth

  claim (record == nowhere) == (depth <= 1)
  claim if depth > 1 {
    state.role(record) is :frame
      and state.owner(record) == depth
      and state.size(record) >= 32
      and state.head(record).word_4 == state.level(depth - 1).frame.outer
  }

  claim every other: Int {
    if state.role(other) is :frame {
      2 <= state.owner(other) <= state.depth and (state.owner(other) != depth or other == record)
    }
  }

  look_at_level(state, depth)
}

spec fn State.origin(self, moves: Moves, span: Int) -> Int { comes_from(@views, moves, span) }

spec fn Lists.follows(self, before: Lists, moves: Moves) -> Bool {
  @written == goes_to(moves, before.written)
    and @resized == goes_to(moves, before.resized)
    and @freed == before.freed
}

spec fn Frame.follows(self, before: Frame, moves: Moves) -> Bool {
  @serial == before.serial
    and @lists_at_start.follows(before.lists_at_start, moves)
    and @live_space_at_start == before.live_space_at_start
    and @outer == goes_to(moves, before.outer)
}

spec fn State.relocated_note(self, moves: Moves, span: Int) -> Note {
  if @origin(moves, span) == nowhere { Note {} } else { @ledger.notes.get(@origin(moves, span)) }
}

spec fn Ledger.follows(self, before: State, moves: Moves) -> Bool {
  @clock == before.ledger.clock
    and @limbo == before.ledger.limbo
    and (every span in 0..nowhere {
      identical(@notes.get(span), before.relocated_note(moves, span))
    })
    and (every span in 0..nowhere {
      @last_resizes.get(span) == goes_to(moves, before.ledger.last_resizes.get(span))
    })
    and every depth in 0..=before.depth {
      @levels.get(depth).frame.follows(before.level(depth).frame, moves)
        and @levels.get(depth).time == before.opened(depth)
        and identical(@levels.get(depth).snapshot, before.level(depth).snapshot)
    }
}

spec fn State.relocated_ledger(self, moves: Moves) -> Ledger {
  opaque

  claim result.follows(self, moves)

  spans = range_list(0, nowhere)
  levels = range_list(0, max(@depth, 0) + 1)
    .map(depth => Level { ..@level(depth), frame: @level(depth).frame.redirected(moves) })

  Ledger {
    ..@ledger,
    notes: tables.table_from(spans.map(span => @relocated_note(moves, span)), Note {}),
    levels: tables.table_from(levels, @level(0)),
    last_resizes: tables.table_from(
      spans.map(span => goes_to(moves, @ledger.last_resizes.get(span))),
      0,
    ),
  }
}

// A span's head, once its links to records have followed them.
spec fn State.relinked(self, moves: Moves, span: Int) -> Head {
  head = @head(span)
  is_frame = @role(span) is :frame
  Head {
    ..head,
    word_4: if @is_record(span) { goes_to(moves, head.word_4) } else { head.word_4 },
    word_16: if is_frame { goes_to(moves, head.word_16) } else { head.word_16 },
    word_20: if is_frame { goes_to(moves, head.word_20) } else { head.word_20 },
  }
}

spec fn State.has_fields_of(self, before: State, moves: Moves) -> Bool {
  identical(self, State { ..before, views: @views, ledger: @ledger, frame: @frame, lists: @lists })
    and @frame.follows(before.frame, moves)
    and @lists.follows(before.lists, moves)
}

// This is what the code does.
spec fn State.has_relocated(self, before: State, moves: Moves) -> Bool {
  @has_fields_of(before, moves)
    and @ledger.follows(before, moves)
    and are_moved(@views, before.views, moves)
    and (every span: Extent { before.is_record(span) or goes_to(moves, span) == span })
    and every span: Extent {
      if before.size(span) > 0 {
        identical(@view(goes_to(moves, span)), View {
          ..before.view(span),
          head: before.relinked(moves, span),
        })
      }
    }
}

spec fn State.is_copy(self, span: Int, before: State, origin: Int, moves: Moves) -> Bool {
  0 <= span < nowhere
    and 0 <= origin < nowhere
    and goes_to(moves, origin) == span
    and before.origin(moves, span) == origin
    and identical(@ledger.notes.get(span), before.ledger.notes.get(origin))
    and identical(@view(span), View { ..before.view(origin), head: before.relinked(moves, origin) })
    and (span == origin or before.is_record(origin))
}

// This is what each rule's proof needs: the states are alike, apart from the records' names.
spec fn State.mirrors(self, before: State, moves: Moves) -> Bool {
  @has_fields_of(before, moves)
    and @ledger.clock == before.ledger.clock
    and @ledger.limbo == before.ledger.limbo
    and goes_to(moves, nowhere) == nowhere
    and (every span: Int {
      if before.role(span) is not :loose { @is_copy(goes_to(moves, span), before, span, moves) }
    })
    and (every span: Int {
      if @role(span) is :loose {
        @size(span) == 0 and not @view(span).is_marked
      } else {
        @is_copy(span, before, before.origin(moves, span), moves)
      }
    })
    and (every span: Int {
      if before.is_storage(span) {
        @ledger.last_resizes.get(span) == goes_to(moves, before.ledger.last_resizes.get(span))
      }
    })
    and every depth in 0..=@depth {
      @level(depth).frame.follows(before.level(depth).frame, moves)
        and @opened(depth) == before.opened(depth)
        and identical(@level(depth).snapshot, before.level(depth).snapshot)
    }
}

proof fn relocating_is_sound(before: State, after: State, moves: Moves) {
  require before.is_valid(), before.is_tight(), before.spans_have_roles()
  require after.has_relocated(before, moves)
  claim after.is_valid() and after.is_tight()
  claim same_blocks_except(after.views, before.views, nowhere)

  relocating_mirrors(before, after, moves)
  mirror_has_roles(before, after, moves)
  mirror_has_levels(before, after, moves)
  mirror_has_serials(before, after, moves)
  mirror_has_lists(before, after, moves)
  mirror_has_starts(before, after, moves)
  mirror_has_recent_blocks(before, after, moves)
  mirror_has_records(before, after, moves)
  mirror_has_records_in_order(before, after, moves)
  mirror_has_no_strays(before, after, moves)
  mirror_has_no_excess(before, after, moves)
  prove every depth in 1..=after.depth { after.holds_snapshot(depth) } by {
    mirror_holds_snapshot(before, after, moves, depth)
  }

  prove every depth in 1..=after.depth { after.can_restore_places_at(depth) } by {
    mirror_can_restore_places(before, after, moves, depth)
  }

  prove every depth in 1..=after.depth { after.can_restore_bytes_at(depth) } by {
    mirror_can_restore_bytes(before, after, moves, depth)
  }
}

proof fn relocating_mirrors(before: State, after: State, moves: Moves) {
  require before.spans_have_roles(), after.has_relocated(before, moves)
  claim after.mirrors(before, moves)
}

proof fn mirror_has_roles(before: State, after: State, moves: Moves) {
  require after.mirrors(before, moves), before.has_roles()
  claim after.has_roles() and same_blocks_except(after.views, before.views, nowhere)

  prove every home: Int { keeps_block(after.views, before.views, home) }

  viewing.blocks_are_kept(after.views, before.views, nowhere)
}

proof fn mirror_has_levels(before: State, after: State, moves: Moves) {
  require after.mirrors(before, moves), before.has_levels()
  claim after.has_levels()
}

proof fn mirror_has_serials(before: State, after: State, moves: Moves) {
  require after.mirrors(before, moves), before.depth >= 0, before.has_serials(), before.is_settled()
  claim after.has_serials() and after.is_settled()
}

proof fn mirror_has_lists(before: State, after: State, moves: Moves) {
  require after.mirrors(before, moves), before.has_lists()
  claim after.has_lists()
}

proof fn mirror_has_starts(before: State, after: State, moves: Moves) {
  require after.mirrors(before, moves), before.has_starts()
  claim after.has_starts()
}

proof fn mirror_has_recent_blocks(before: State, after: State, moves: Moves) {
  require after.mirrors(before, moves), before.has_recent_blocks()
  claim after.has_recent_blocks()
}

proof fn mirror_has_records(before: State, after: State, moves: Moves) {
  require after.mirrors(before, moves), before.depth >= 0, before.has_roles()
  require before.has_writes(), before.has_resizes()
  claim after.has_writes() and after.has_resizes()

  prove every resize: Int {
    if after.role(resize) is :resize { after.is_resize(resize) }
  } by {
    mirror_is_resize(before, after, moves, resize, before.origin(moves, resize))
  }
}

proof fn mirror_is_resize(before: State, after: State, moves: Moves, resize: Int, origin: Int) {
  spec home = before.home(origin)

  require after.mirrors(before, moves), before.depth >= 0, before.has_roles()
  require after.is_copy(resize, before, origin, moves), before.role(origin) is :resize
  require before.is_resize(origin)

  claim after.is_resize(resize)

  prove after.is_copy(home, before, home, moves) and before.is_block(home)
  prove after.is_copy(before.storage(home), before, before.storage(home), moves)
}

proof fn mirror_has_records_in_order(before: State, after: State, moves: Moves) {
  require after.mirrors(before, moves), before.has_records_in_order()
  claim after.has_records_in_order()
}

proof fn mirror_has_no_strays(before: State, after: State, moves: Moves) {
  require after.mirrors(before, moves), before.has_no_strays(no_slack())
  claim after.has_no_strays(no_slack())

  prove every span: Int { after.has_a_use(no_slack(), span) } by {
    prove before.has_a_use(no_slack(), before.origin(moves, span))
  }
}

proof fn mirror_has_no_excess(before: State, after: State, moves: Moves) {
  require after.mirrors(before, moves), before.depth >= 0, before.has_roles(), before.has_resizes()
  require before.has_no_excess(no_slack())
  claim after.has_no_excess(no_slack())

  prove every home: Int { after.fits_storage(no_slack(), home) } by {
    prove before.fits_storage(no_slack(), home)
  }

  prove every resize: Int { after.fitted_storage(no_slack(), resize) } by {
    prove before.fitted_storage(no_slack(), before.origin(moves, resize))
  }
}

proof fn mirror_holds_snapshot(before: State, after: State, moves: Moves, depth: Int) {
  require after.mirrors(before, moves), 1 <= depth <= before.depth, before.holds_snapshot(depth)
  claim after.holds_snapshot(depth)
}

proof fn mirror_can_restore_places(before: State, after: State, moves: Moves, depth: Int) {
  require after.mirrors(before, moves), 1 <= depth <= before.depth, before.holds_snapshot(depth)
  require before.can_restore_places_at(depth)
  claim after.can_restore_places_at(depth)

  prove every home: Int { after.can_restore_place(depth, home) } by {
    prove before.can_restore_place(depth, home)
  }

  prove every resize: Int { after.can_restore_resize(depth, resize) } by {
    prove before.can_restore_resize(depth, before.origin(moves, resize))
  }
}

proof fn mirror_can_restore_bytes(before: State, after: State, moves: Moves, depth: Int) {
  require after.mirrors(before, moves), 1 <= depth <= before.depth
  require before.can_restore_bytes_at(depth)
  claim after.can_restore_bytes_at(depth)

  prove every storage: Int { after.can_restore_storage(depth, storage) } by {
    prove before.can_restore_storage(depth, storage)
  }

  prove every write: Int { after.can_restore_write(depth, write) } by {
    prove before.can_restore_write(depth, before.origin(moves, write))
  }
}
