// The terms that blocks.stet's claims use.
part of blocks

pub spec fn Blocks.is_valid(self) -> Bool { @region.is_valid() }
pub spec fn Blocks.views(self) -> Table<View> { views_of(@region) }
pub spec fn Blocks.view(self, span: Int) -> View { @views().get(span) }
pub spec fn Blocks.head(self, span: Int) -> Head { @view(span).head }

pub spec fn Blocks.has_span(self, span: Int) -> Bool {
  @is_valid() and 0 <= span <= regions.max_size and @view(span).size >= header_size
}

// The span's contents reach this far.
pub spec fn Blocks.has_bytes(self, span: Int, from: Int, to: Int) -> Bool {
  @has_span(span) and 0 <= from <= to <= @view(span).size - header_size
}

pub spec fn Blocks.has_block(self, home: Int) -> Bool {
  @has_span(home) and @has_bytes(@head(home).storage(), 0, rounded(@head(home).size()))
}

pub spec fn Blocks.has_no_room_for(self, size: Int) -> Bool {
  regions.has_no_run_of(@region.taken, @region.size, size)
}

pub spec fn Blocks.only_changed(self, before: Blocks, a: Int, b: Int, c: Int) -> Bool {
  @is_valid() and same_views_except(@views(), before.views(), a, b, c)
}

pub spec fn Blocks.only_has_new_head(self, before: Blocks, span: Int, head: Head) -> Bool {
  @only_changed(before, span, span, span)
    and identical(@view(span), View { ..before.view(span), head })
}

pub spec fn Blocks.only_marked(self, before: Blocks, span: Int, is_marked: Bool) -> Bool {
  @only_changed(before, span, span, span)
    and identical(@view(span), View { ..before.view(span), is_marked })
}

pub spec fn Blocks.only_resized(self, before: Blocks, span: Int, size: Int) -> Bool {
  @only_changed(before, span, span, span) and @view(span).is_resized(before.view(span), size)
}

pub spec fn Blocks.only_written(self, before: Blocks, span: Int, from: Int, to: Int) -> Bool {
  @only_changed(before, span, span, span) and @view(span).is_written(before.view(span), from, to)
}

pub spec fn Blocks.has_gained(self, before: Blocks, span: Int, size: Int) -> Bool {
  @only_changed(before, span, span, span)
    and span % granule == 0
    and identical(before.view(span), no_view(before.view(span).is_marked))
    and @view(span).size == size
    and @view(span).is_marked == before.view(span).is_marked
}

pub spec fn Blocks.has_lost(self, before: Blocks, span: Int) -> Bool {
  identical(@view(span), no_view(before.view(span).is_marked))
}

pub spec fn Blocks.has_vacated(self, before: Blocks, home: Int, storage: Int) -> Bool {
  if storage == home {
    @view(home).is_resized(before.view(home), header_size)
  } else {
    @has_lost(before, storage)
  }
}

pub spec fn Blocks.has_created(self, before: Blocks, home: Int, size: Int) -> Bool {
  @only_changed(before, home, home, home)
    and home % granule == 0
    and before.view(home).size == 0
    and @view(home).size == space_for(size)
    and @view(home).is_marked
    and @head(home).serial == @last_serial == before.last_serial + 1
    and @head(home).size() == size
    and @head(home).storage() == home
    and every at in 0..size { @view(home).byte(at) == 0 }
}

pub spec fn Blocks.has_moved(self, before: Blocks, home: Int, annex: Int, size: Int) -> Bool {
  was = before.head(home)
  @only_changed(before, home, annex, annex)
    and identical(@view(home), View {
      ..before.view(home),
      head: was.holding(annex + header_size, size),
    })
    and @view(annex).size == before.view(annex).size
    and @view(annex).is_marked == before.view(annex).is_marked
    and @head(annex).serial == @last_serial == before.last_serial + 1
    and @view(annex).has_contents_of(before.view(was.storage()), was.size(), size)
}

pub spec fn Blocks.has_resized(self, before: Blocks, home: Int, size: Int) -> Bool {
  @is_valid()
    and viewing.is_resize(@views(), before.views(), home, size)
    and if @head(home).storage() == before.head(home).storage() {
      @last_serial == before.last_serial
    } else {
      @head(@head(home).storage()).serial == @last_serial == before.last_serial + 1
    }
}

pub proof fn after_writing_contents(before: Blocks, after: Blocks, span: Int, from: Int, to: Int) {
  require before.has_bytes(span, from, to),
    after.region.is_written(before.region, span + header_size + from, span + header_size + to)
  claim after.only_written(before, span, from, to)
  claim every at in from..to {
    after.view(span).byte(at) == after.region.byte(span + header_size + at)
  }

  viewing.after_write(before.region, after.region, span, header_size + from, header_size + to)
  viewing.read_contents(before.region, span)
  viewing.read_contents(after.region, span)
}

// The same parts of the region are in use.
pub spec fn Blocks.has_spans_of(self, before: Blocks) -> Bool {
  every span: Int { @view(span).size == before.view(span).size }
}

pub proof fn same_spans_leave_same_space(before: Blocks, after: Blocks) {
  require before.is_valid(), after.is_valid(), after.region.size == before.region.size
  require after.has_spans_of(before)
  claim after.region.free_space == before.region.free_space

  viewing.views_are_placed(before.region)
  viewing.views_are_placed(after.region)
  same_sizes_add_up_alike(before.region.taken, after.region.taken)
}

pub spec fn Extension.starts_from(self, blocks: Blocks) -> Bool {
  blocks.has_span(@span)
    and @old_size == blocks.view(@span).size
    and @old_size % granule == 0
    and if @hole_ahead is some(ahead) { blocks.region.has_hole(ahead) }
}

proof fn free_run_is_kept(before: Blocks, after: Blocks, at: Extent) {
  require before.is_valid(), after.is_valid(), after.region.size == before.region.size
  require before.region.has_hole(at), after.has_spans_of(before)
  claim after.region.starts_free_run(at)

  viewing.views_are_placed(before.region)
  viewing.views_are_placed(after.region)
  regions.free_run_is_kept(before.region, after.region, at)
}

proof fn views_are_apart(blocks: Blocks, a: Int, b: Int) {
  require blocks.has_span(a), blocks.has_span(b), a != b
  claim a + blocks.view(a).size <= b or b + blocks.view(b).size <= a

  viewing.views_are_placed(blocks.region)
}

// Nothing is in use where the block's home and storage were.
pub spec fn Blocks.has_released(self, before: Blocks, home: Int) -> Bool {
  storage = before.head(home).storage()
  @view(home).size == 0
    and @view(storage).size == 0
    and every span: Int { @view(span).size <= before.view(span).size }
}
