// Tables by offset, which only proofs use.

// Has a value for every number. Those below 0 are always blank.
pub spec type Table<T: Exact> { items: List<T>, blank: T }

pub spec fn table_of<T: Exact>(blank: T) -> Table<T> {
  opaque

  claim every at: Int { identical(result.get(at), blank) }

  Table { items: [], blank }
}

pub spec fn table_from<T: Exact>(items: List<T>, blank: T) -> Table<T> {
  opaque

  claim every at: Int {
    identical(result.get(at), if 0 <= at < items.size { items[at] } else { blank })
  }

  Table { items, blank }
}

pub spec fn Table.get<T: Exact>(self, at: Int) -> T {
  opaque

  if 0 <= at < @items.size { @items[at] } else { @blank }
}

pub spec fn Table.set<T: Exact>(self, at: Int, value: T) -> Table<T> {
  opaque

  claim every other: Int {
    identical(result.get(other), if other == at >= 0 { value } else { @get(other) })
  }

  if at < 0 { return self }
  if at < @items.size {
    return Table { ..self, items: @items.with_item_at(at, value) }
  }

  Table { ..self, items: @items + range_list(@items.size, at).map(_ => @blank) + [value] }
}

// Adds 1 to every value that's above this one.
pub spec fn raised_above(table: Table<Int>, limit: Int) -> Table<Int> {
  opaque

  claim every at: Int { result.get(at) == raise(table.get(at), limit) }

  Table { items: table.items.map(item => raise(item, limit)), blank: raise(table.blank, limit) }
}

pub spec fn raise(value: Int, limit: Int) -> Int {
  if value > limit { value + 1 } else { value }
}

// Has the size of the span that starts at each offset, or 0 if none does.
pub spec type Sizes { items: List<Int> }
  where items.size <= 1 << 62, every size in items { size >= 0 }

pub spec fn no_sizes() -> Sizes {
  opaque

  claim result.total() == 0 and every at: Int { result.get(at) == 0 }

  Sizes { items: [] }
}

pub spec fn Sizes.get(self, at: Int) -> Int {
  opaque

  claim 0 <= result <= @total()

  if 0 <= at < @items.size { @items[at] } else { 0 }
}

pub spec fn Sizes.total(self) -> Int {
  opaque

  @items.sum()
}

pub spec fn Sizes.set(self, at: Int, size: Int) -> Sizes {
  opaque

  claim if 0 <= at < 1 << 62 and size >= 0 { result.total() == @total() - @get(at) + size }
  claim if 0 <= at < 1 << 62 and size >= 0 {
    every other: Int {
      result.get(other) == if other == at { size } else { @get(other) }
    }
  }

  if at < 0 or at >= 1 << 62 or size < 0 { return self }
  if at < @items.size { return Sizes { items: @items.with_item_at(at, size) } }
  Sizes { items: @items + range_list(@items.size, at).map(_ => 0) + [size] }
}

pub proof fn zeros_add_up_to_zero(sizes: Sizes) {
  require every at: Int { sizes.get(at) == 0 }
  claim sizes.total() == 0
}

pub proof fn same_sizes_add_up_alike(a: Sizes, b: Sizes) {
  require every at: Int { a.get(at) == b.get(at) }
  claim a.total() == b.total()

  same_starts_add_up_alike(a, b, max(a.items.size, b.items.size))
}

proof fn same_starts_add_up_alike(a: Sizes, b: Sizes, count: Int) {
  require count >= 0, every at: Int { a.get(at) == b.get(at) }
  decreases count
  claim a.items[..min(count, a.items.size)].sum() == b.items[..min(count, b.items.size)].sum()

  if count > 0 {
    same_starts_add_up_alike(a, b, count - 1)
    prove a.get(count - 1) == b.get(count - 1)
  }
}
