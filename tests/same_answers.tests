// Makes the same calls on the package and on its plain version. They have to agree even on what
// model.tests leaves open: each handle and offset, the undo records' space, and what's refused.
import random { Rng }
import savepoints { Block, Problem, Savepoint, SavepointHeap, handle_size }
import ./plain/heap as plain

// A block is known here by its position in `blocks`, and a savepoint by its depth.
data Pair {
  fast: SavepointHeap,
  slow: plain.SavepointHeap,
  blocks: List<(Block, plain.Block)> = [],
  savepoints: List<(Savepoint, plain.Savepoint)> = [],
}

fn Pair.new(region_size: Int) -> Pair {
  Pair { fast: SavepointHeap.new(region_size), slow: plain.SavepointHeap.new(region_size) }
}

fn Pair.allocate(edit self, size: Int) -> Int? {
  slow = @slow.allocate(size) catch :out_of_space {
    expect @fast.allocate(size) fails :out_of_space
    return none
  }

  @blocks.push((@fast.allocate(size), slow))
  @compare_block(@blocks.size - 1)
  @blocks.size - 1
}

// Makes a call on each heap. Both have to grant it, or refuse it for the same reason.
fn Pair.call_both(
  edit self,
  fast_call: fn(edit SavepointHeap) fails Problem,
  slow_call: fn(edit plain.SavepointHeap) fails plain.Problem,
) {
  var fast = "done", slow = "done"
  fast_call(edit @fast) catch problem { fast = problem.name }
  slow_call(edit @slow) catch problem { slow = problem.name }
  expect fast == slow
  @compare_space()
}

// The same, for a call on a block. Each heap's call is given its own handle.
fn Pair.change_block(
  edit self,
  block: Int,
  fast_call: fn(edit SavepointHeap, Block) fails Problem,
  slow_call: fn(edit plain.SavepointHeap, plain.Block) fails plain.Problem,
) {
  (fast, slow) = @blocks[block]
  @call_both((edit heap) => fast_call(edit heap, fast), (edit heap) => slow_call(edit heap, slow))
  @compare_block(block)
}

fn Pair.write(edit self, block: Int, at: Int, bytes: [u8]) {
  @change_block(
    block,
    (edit fast, handle) => fast.write(handle, at, bytes),
    (edit slow, handle) => slow.write(handle, at, bytes),
  )
}

// Flips every bit, so that the result depends on which bytes were lent.
fn Pair.edit_bytes(edit self, block: Int, at: Int, size: Int) {
  @change_block(
    block,
    (edit fast, handle) => flip(edit fast.edit_bytes(handle, at, size)),
    (edit slow, handle) => flip(edit slow.edit_bytes(handle, at, size)),
  )
}

fn flip(edit bytes: [u8]) {
  for edit byte in bytes { byte = ~byte }
}

fn Pair.resize(edit self, block: Int, size: Int) {
  @change_block(
    block,
    (edit fast, handle) => fast.resize(handle, size),
    (edit slow, handle) => slow.resize(handle, size),
  )
}

fn Pair.free(edit self, block: Int) {
  @change_block(
    block,
    (edit fast, handle) => fast.free(handle),
    (edit slow, handle) => slow.free(handle),
  )
}

fn Pair.resize_region(edit self, size: Int) {
  @call_both((edit fast) => fast.resize_region(size), (edit slow) => slow.resize_region(size))
}

fn Pair.open(edit self) {
  slow = @slow.savepoint() catch :out_of_space {
    expect @fast.savepoint() fails :out_of_space
    return
  }

  @savepoints.push((@fast.savepoint(), slow))
  @compare_space()
}

// Does nothing if there's no savepoint at this depth, as when it was refused.
fn Pair.close(edit self, depth: Int, keep: Bool) {
  (fast, slow) = @savepoints.get(depth) else return
  if keep {
    @fast.commit(fast)
    @slow.commit(slow)
  } else {
    @fast.rollback(fast)
    @slow.rollback(slow)
  }

  @savepoints.truncate(depth)
  @compare_space()
}

data Abandoned {}

// The plain version has no `attempt`, so it opens and closes a savepoint by hand.
fn Pair.attempt(edit self, edit rng: Rng) {
  slow = @slow.savepoint() catch :out_of_space {
    expect @fast.attempt((edit _) => {}) fails :out_of_space
    return
  }

  // The work can only close the savepoints that it opens.
  outside = replace(edit @savepoints, [])
  keep = rng.chance(0.6)
  var fast = replace(edit @fast, SavepointHeap.new(0))
  fast.attempt((edit work) => {
    swap(edit work, edit @fast)
    for _ in 0..rng.below(8) { @make_any_call(edit rng) }
    swap(edit work, edit @fast)
    if not keep { fail Abandoned {} }
  }) catch Abandoned(_) {}

  if keep { @slow.commit(slow) } else { @slow.rollback(slow) }
  @fast = fast
  @savepoints = outside
  @compare_space()
}

fn Pair.size_of(self, block: Int) -> Int? {
  @slow.size_of(@blocks[block].1) catch :no_such_block { return none }
}

fn Pair.compare_block(self, block: Int) {
  (fast, slow) = @blocks[block]
  expect fast.to_bytes() == slow.to_bytes() and @fast.has(fast) == @slow.has(slow)
  if @slow.has(slow) {
    expect @fast.offset_of(fast) == @slow.offset_of(slow) and @fast.bytes(fast) == @slow.bytes(slow)
  }

  @compare_space()
}

fn Pair.compare_space(self) {
  fast = @fast.held()
  slow = @slow.held()
  expect @fast.free_space() == @slow.free_space() and @fast.depth() == @slow.depth()
  expect fast.freed_by_rollback == slow.freed_by_rollback
  expect fast.freed_by_commit == slow.freed_by_commit and fast.undo_records == slow.undo_records
}

fn Pair.compare_all(self) {
  for block in 0..@blocks.size { @compare_block(block) }
  expect @fast.list().map(block => block.to_bytes()) == @slow.list().map(block => block.to_bytes())
  expect @fast.save() == @slow.save()
}

// Usually picks a block that exists.
fn Pair.some_block(self, edit rng: Rng) -> Int? {
  if @blocks.is_empty() { return none }
  for _ in 0..10 {
    block = rng.below(@blocks.size)
    if @size_of(block) is not none { return block }
  }

  rng.below(@blocks.size)
}

fn Pair.make_any_call(edit self, edit rng: Rng) {
  size = rng.below([1, 20, 50, 50, 150, 150, 300, 3000][rng.below(8)])
  block = @some_block(edit rng) else {
    _ = @allocate(size)
    return
  }

  old_size = @size_of(block) else 0
  match rng.below(23) {
    0..=4 => { _ = @allocate(size) }
    5..=7 => @free(block)
    8..=9 => @open()
    10..=11 => {
      depth = if rng.chance(0.8) { @savepoints.size - 1 } else { rng.below(3) }
      @close(depth, keep: rng.chance(0.6))
    }
    12..=15 => {
      at = rng.below(old_size + 1)
      @write(block, at, rng.bytes(rng.below(old_size - at + 2)))
    }
    16..=17 => @resize(block, old_size + rng.between(-20, 40))
    18..=19 => @resize(block, size)
    20..=21 => {
      at = rng.below(old_size + 1)
      @edit_bytes(block, at, rng.between(-1, old_size - at + 1))
    }
    else => @attempt(edit rng)
  }
}

test "any calls get the same answers as from the plain version" (seed: u32) {
  var rng = random.new(seed)
  var pair = Pair.new(rng.below([500, 4000, 16_000, 100_000][rng.below(4)]))
  for _ in 0..20 {
    for _ in 0..30 { pair.make_any_call(edit rng) }
    pair.compare_all()
  }
}

test "calls get the same answers as from the plain version while the region changes size" (
  seed: u32,
) {
  var rng = random.new(seed), pair = Pair.new(4000)
  for _ in 0..40 {
    for _ in 0..rng.below(20) { pair.make_any_call(edit rng) }

    // Sizes near the end of the highest block leave the undo records short of room.
    ends = pair.fast.list().map(block => pair.fast.offset_of(block) + pair.fast.size_of(block))
    for _ in 0..2 {
      spare = if rng.chance(0.5) { 4000 } else { pair.fast.held().undo_records + 20 }
      pair.resize_region((ends.max() else 0) + rng.below(spare))
    }

    pair.compare_all()
  }
}

// Returns the record's blocks, with the one that links to the others last.
fn Pair.build_record(edit self, edit rng: Rng) -> List<Int> {
  record = @allocate(0) else return []
  var parts = List<Int>()
  for number in 0..rng.between(3, 8) {
    bytes = rng.bytes(rng.between(8, 127))
    field = @allocate(bytes.size) else break
    @write(field, 0, bytes)
    @resize(record, (number + 1) * handle_size)
    @write(record, number * handle_size, @blocks[field].0.to_bytes())
    parts.push(field)
  }

  parts.push(record)
  parts
}

// This is bench/importer.stet on a small scale, in a region that may run out.
test "an import gets the same answers as from the plain version" (seed: u32) {
  var rng = random.new(seed), slots = List.filled(20, List<Int>())
  var pair = Pair.new(rng.between(16_000, 40_000))
  index = pair.allocate(slots.size * handle_size) else panic("the region is empty")
  counter = pair.allocate(8) else panic("the region is nearly empty")
  for _ in 0..8 {
    before_batch = copy slots
    pair.open()
    for _ in 0..8 {
      pair.open()
      parts = pair.build_record(edit rng)
      slot = rng.below(slots.size)
      for part in slots[slot] { pair.free(part) }
      pair.write(index, slot * handle_size, rng.bytes(handle_size))
      pair.write(counter, 0, rng.bytes(8))
      keep = rng.chance(0.9)
      pair.close(1, keep)
      if keep { slots[slot] = parts }
    }

    keep = rng.chance(0.8)
    pair.close(0, keep)
    if not keep { slots = before_batch }
    pair.compare_all()
  }
}

test "a handle is stored as the plain version stored it" (bytes: [u8; handle_size]) {
  expect Block.from_bytes(bytes)?.to_bytes() == bytes
  expect plain.Block.from_bytes(bytes)?.to_bytes() == bytes
}
