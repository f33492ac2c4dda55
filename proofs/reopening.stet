// Shows that a region with nothing in it but blocks has a valid journal.
part of journal

spec fn home_stored_at(views: Table<View>, storage: Int) -> Int {
  opaque

  claim result == nowhere or 0 <= result < nowhere and is_stored_at(views, result, storage)
  claim if result == nowhere {
    every home in 0..nowhere { not is_stored_at(views, home, storage) }
  }

  range_list(0, nowhere).find_where(home => is_stored_at(views, home, storage)) else nowhere
}

// With no savepoint open, stamps only have to tell the homes apart, and put them before annexes.
spec fn reopened_note(views: Table<View>, span: Int) -> Note {
  home = home_stored_at(views, span)
  if views.get(span).is_marked {
    Note { role: :live, owner: span, stamp: span }
  } else if home != nowhere {
    Note { role: :annex, owner: home, stamp: nowhere }
  } else {
    Note {}
  }
}

spec fn reopened_notes(views: Table<View>) -> Table<Note> {
  opaque

  claim every span in 0..nowhere { identical(result.get(span), reopened_note(views, span)) }

  tables.table_from(range_list(0, nowhere).map(span => reopened_note(views, span)), Note {})
}

spec fn reopened_ledger(views: Table<View>) -> Ledger {
  Ledger { ..new_ledger(), notes: reopened_notes(views), clock: nowhere + 1 }
}

proof fn reopening_is_sound(state: State) {
  require has_only_blocks(state.views, state.last_serial),
    identical(state.ledger, reopened_ledger(state.views))
  require identical(state.frame, Frame {}), identical(state.lists, Lists {}), state.depth == 0
  require state.newest_block == nowhere, state.outermost_serial == 0, state.last_serial >= 0
  claim state.is_valid() and state.is_tight()

  prove every span: Int { state.role(span) is :loose | :live | :annex }
  prove state.has_roles()
  prove state.has_serials()
  prove state.has_recent_blocks()
  prove state.has_no_strays(no_slack())
}
