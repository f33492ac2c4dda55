import random { Rng }
import ./test/helpers/heaps { store }

test "a block is all zeros, and takes a header and whole granules" {
  var heap = SavepointHeap.new(256)
  block = heap.allocate(17)
  expect heap.bytes(block) == List.filled(17, u8(0))
  expect heap.size_of(block) == 17 and heap.offset_of(block) == 32
  expect heap.free_space() == 256 - 64
  heap.free(block)
  expect heap.free_space() == 256
}

test "one block can fill the region, and an empty one can end it" {
  var heap = SavepointHeap.new(64)
  expect heap.allocate(33) fails :out_of_space
  heap.free(heap.allocate(32))
  _ = heap.allocate(0)
  expect heap.bytes(heap.allocate(0)).is_empty()
  expect heap.allocate(0) fails :out_of_space
}

test "an absurd size is refused" {
  var heap = SavepointHeap.new(256)
  expect heap.allocate(each(-1, Int.min_value())) fails :negative_size
  expect heap.allocate(each(0xffff_ffff, 1 << 32, Int.max_value())) fails :out_of_space
  expect heap.free_space() == 256
}

test "a freed block isn't mistaken for the one that takes its place" {
  var heap = SavepointHeap.new(48)
  first = heap.allocate(16)
  heap.free(first)
  second = heap.allocate(16)
  expect heap.free(first) fails :no_such_block
  expect heap.bytes(first) fails :no_such_block
  expect heap.has(second) and not heap.has(first)
}

test "a made-up handle finds nothing" (block: Block) {
  var heap = SavepointHeap.new(each(0, 100, 4096))
  expect heap.free(block) fails :no_such_block
}

test "an older block's space is held until its free is committed" {
  var heap = SavepointHeap.new(48)
  older = heap.allocate(16)
  first = heap.savepoint()
  heap.free(older)
  expect not heap.has(older)
  expect heap.allocate(0) fails :out_of_space
  heap.rollback(first)
  expect heap.has(older)

  second = heap.savepoint()
  heap.free(older)
  heap.commit(second)
  expect heap.allocate(16) succeeds
}

test "blocks that come and go in one savepoint leave nothing behind" {
  var heap = SavepointHeap.new(48)
  _ = heap.savepoint()
  for _ in 0..1000 { heap.free(heap.allocate(16)) }
  expect heap.free_space() == 48
}

test "an inner commit releases only what the outer savepoint created" {
  var heap = SavepointHeap.new(1024)
  oldest = heap.allocate(16)
  outer = heap.savepoint()
  older = heap.allocate(100)
  inner = heap.savepoint()
  heap.free(older)
  heap.free(oldest)
  heap.commit(inner)
  expect heap.free_space() == 1024 - 48
  heap.rollback(outer)
  expect heap.has(oldest) and not heap.has(older)
}

test "a closed savepoint isn't mistaken for one that's open" {
  var heap = SavepointHeap.new(1024)
  outer = heap.savepoint()
  closed = heap.savepoint()
  heap.commit(closed)
  inner = heap.savepoint()
  expect heap.rollback(closed) fails :savepoint_closed
  expect heap.depth() == 2
  heap.rollback(outer)
  expect heap.commit(inner) fails :savepoint_closed
  expect heap.commit(outer) fails :savepoint_closed
}

test "each savepoint gets back its own version of overlapping writes" {
  var heap = SavepointHeap.new(1024)
  block = store(edit heap, "aaaaaa")
  outer = heap.savepoint()
  heap.write(block, 0, "bbbb")
  inner = heap.savepoint()
  heap.write(block, 2, "cccc")
  heap.write(block, 3, "d")
  expect heap.bytes(block) == "bbcdcc".bytes
  heap.rollback(inner)
  expect heap.bytes(block) == "bbbbaa".bytes
  heap.rollback(outer)
  expect heap.bytes(block) == "aaaaaa".bytes
}

test "a change in place is rolled back too" {
  var heap = SavepointHeap.new(1024)
  block = heap.allocate(8)
  savepoint = heap.savepoint()
  edit counter = heap.edit_bytes(block, 4, 4)
  counter.store_le32(0, 7)
  expect heap.bytes(block).le32(4) == 7
  heap.rollback(savepoint)
  expect heap.bytes(block).le32(4) == 0
}

test "a write saves only the bytes that it changes, and is refused if it can't" {
  var heap = SavepointHeap.new(32 + 4096 + 32)
  block = heap.allocate(4096)
  savepoint = heap.savepoint()
  expect heap.write(block, 0, "123456789") fails :out_of_space
  heap.write(block, 100, "12345678")
  expect heap.free_space() == 0
  heap.rollback(savepoint)
  expect heap.bytes(block).all(byte => byte == 0)
}

test "a write to a new block needs no room" {
  var heap = SavepointHeap.new(48)
  _ = heap.savepoint()
  expect heap.write(heap.allocate(16), 0, "sixteen bytes...") succeeds
}

test "a write can't leave its block" {
  var heap = SavepointHeap.new(1024)
  block = heap.allocate(4)
  expect heap.write(
    block,
    each(-1, 3, 5, Int.max_value(), Int.min_value()),
    "ab",
  ) fails :out_of_bounds
  expect heap.edit_bytes(block, 1, each(-1, 4, Int.max_value())) fails :out_of_bounds
  expect heap.write(block, 4, "") succeeds
}

test "a rollback doesn't replay a write into space that has been reused" {
  var heap = SavepointHeap.new(1024)
  outer = heap.savepoint()
  gone = store(edit heap, List.filled(200, u8(0xff)))
  inner = heap.savepoint()
  heap.write(gone, 0, List.filled(200, u8(1)))
  heap.commit(inner)
  heap.free(gone)
  for _ in 0..5 { _ = heap.allocate(0) }
  heap.rollback(outer)
  expect heap.allocate(1024 - 32) succeeds
}

test "contents that imitate a header don't revive its handle" {
  var heap = SavepointHeap.new(96)
  first = heap.allocate(16)
  second = heap.allocate(16)
  image = copy heap.blocks.region.bytes[32..96]
  heap.free(first)
  heap.free(second)
  _ = store(edit heap, image)
  expect not heap.has(second)
}

test "a block grows in place if it can, even in a nested savepoint" {
  var heap = SavepointHeap.new(1024)
  block = store(edit heap, "abc")
  outer = heap.savepoint()
  _ = heap.savepoint()
  heap.resize(block, 500)
  expect heap.offset_of(block) == 32
  expect heap.bytes(block) == concat(["abc", List.filled(497, u8(0))])
  heap.rollback(outer)
  expect heap.bytes(block) == "abc".bytes and heap.free_space() == 1024 - 48
}

test "a block that moved keeps its handle, and a rollback puts it back" {
  var heap = SavepointHeap.new(1024)
  block = store(edit heap, "abc")
  _ = store(edit heap, "in the way")
  savepoint = heap.savepoint()
  heap.resize(block, 100)
  expect heap.offset_of(block) != 32 and heap.bytes(block).starts_with("abc")

  before = heap.free_space()
  heap.write(block, 0, "xyz")
  expect heap.free_space() == before
  heap.rollback(savepoint)
  expect heap.offset_of(block) == 32 and heap.bytes(block) == "abc".bytes
}

test "bytes that were cut off come back as zeros, until a rollback" {
  var heap = SavepointHeap.new(1024)
  block = store(edit heap, "a tail that spans two granules")
  savepoint = heap.savepoint()
  heap.resize(block, 1)
  size = each(2, 16, 30, 100)
  heap.resize(block, size)
  expect heap.bytes(block) == concat(["a", List.filled(size - 1, u8(0))])
  heap.rollback(savepoint)
  expect heap.bytes(block) == "a tail that spans two granules".bytes
}

test "growing back by a byte saves just that byte, after a shrink before the savepoint" {
  var heap = SavepointHeap.new(112)
  block = store(edit heap, "abcdefghijklmnop")
  heap.resize(block, 3)
  savepoint = heap.savepoint()
  expect heap.free_space() == 64
  heap.resize(block, 4)
  expect heap.bytes(block) == concat(["abc", [u8(0)]])
  heap.commit(savepoint)
  heap.resize(block, 16)
  expect heap.bytes(block) == concat(["abc", [u8(0); 13]])
}

test "growing back by a byte saves just that byte, after a shrink inside the savepoint" {
  var heap = SavepointHeap.new(144)
  block = store(edit heap, "abcdefghijklmnop")
  savepoint = heap.savepoint()
  heap.resize(block, 3)
  expect heap.free_space() == 64
  heap.resize(block, 4)
  expect heap.bytes(block) == concat(["abc", [u8(0)]])
  heap.rollback(savepoint)
  expect heap.bytes(block) == "abcdefghijklmnop".bytes and heap.free_space() == 96
}

// The block grows in two steps, and the space after it is full of an earlier block's bytes.
test "growing in place needs only the growth, 32 and a write of the cut-off bytes it grows over" (
  seed: u32,
) {
  var rng = random.new(seed)
  for _ in 0..20 {
    var heap = SavepointHeap.new(1024)
    heap.free(store(edit heap, "?".repeat(992)))
    longest = rng.below(50)
    block = store(edit heap, "x".repeat(longest))
    kept = rng.below(longest + 1)
    if rng.chance(0.5) { heap.resize(block, kept) }
    before = copy heap.bytes(block)
    savepoint = heap.savepoint()
    heap.resize(block, kept)
    for _ in 0..2 {
      old_size = heap.size_of(block)
      size = old_size + rng.between(1, 24)
      cut_off = min(size, longest) - old_size
      growth = size.round_up(16) - old_size.round_up(16)
      room = growth + 32 + if cut_off > 0 { (24 + cut_off).round_up(16) } else { 0 }

      // The region has just that much free, all of it after the block.
      var tight = copy heap
      tight.resize_region(1024 - heap.free_space() + room)
      expect tight.resize(block, size) succeeds

      free_space = heap.free_space()
      heap.resize(block, size)
      expect free_space - heap.free_space() <= room and heap.offset_of(block) == 32
      expect heap.bytes(block) == concat(["x".repeat(kept), List.filled(size - kept, u8(0))])
    }

    heap.rollback(savepoint)
    expect heap.bytes(block) == before
  }
}

test "an older block's tail is held until its shrinking is committed" {
  var heap = SavepointHeap.new(1024)
  block = heap.allocate(960)
  savepoint = heap.savepoint()
  heap.resize(block, 0)
  expect heap.allocate(0) fails :out_of_space
  heap.commit(savepoint)
  expect heap.free_space() == 1024 - 32
}

test "a resize with no room for its records changes nothing" {
  var heap = SavepointHeap.new(each(96, 112, 128, 144, 160))
  block = store(edit heap, "a tail that spans two granules")
  savepoint = heap.savepoint()
  heap.resize(block, 1)
  before = heap.free_space()
  expect heap.resize(block, 40) fails :out_of_space
  expect heap.resize(block, Int.max_value()) fails :out_of_space
  expect heap.resize(block, -1) fails :negative_size
  expect heap.bytes(block) == "a".bytes and heap.free_space() == before
  heap.rollback(savepoint)
  expect heap.bytes(block) == "a tail that spans two granules".bytes
}

test "a block that moved and was freed leaves room for another of its size" {
  var heap = SavepointHeap.new(32 + 32 + 96)
  _ = heap.savepoint()
  block = heap.allocate(0)
  _ = heap.allocate(0)
  heap.resize(block, 64)
  heap.free(block)
  expect heap.allocate(64) succeeds
}

test "held space is counted for each way that the work could end" {
  var heap = SavepointHeap.new(4096)
  kept = heap.allocate(16)
  freed = heap.allocate(96)
  savepoint = heap.savepoint()
  expect heap.held() == Held {}
  _ = heap.allocate(480)
  heap.write(kept, 0, "x")
  heap.free(freed)
  expect heap.held()
    == Held { freed_by_rollback: 512 + 32, freed_by_commit: 128 + 32, undo_records: 32 }
  heap.commit(savepoint)
  expect heap.held() == Held {}
}

test "an inner commit settles the resizes of blocks that the outer savepoint created" {
  var heap = SavepointHeap.new(4096)
  _ = heap.savepoint()
  block = heap.allocate(100)
  _ = heap.allocate(0)
  inner = heap.savepoint()
  heap.resize(block, 1)
  heap.resize(block, each(1, 100, 1000))
  heap.commit(inner)
  expect heap.held().freed_by_commit == 0
}

data Invalid {}

test "an attempt keeps its work only if it succeeds" {
  var heap = SavepointHeap.new(1024)
  block = heap.attempt((edit work) => store(edit work, "old"))
  expect heap.attempt((edit work) => {
    work.write(block, 0, "new")
    _ = work.savepoint()
    _ = store(edit work, "half a record")
    fail Invalid {}
  }) fails Invalid {}

  expect heap.attempt((edit work) => {
    work.free(block)
    work.allocate(5000)
  }) fails :out_of_space

  expect heap.bytes(block) == "old".bytes
  expect heap.depth() == 0 and heap.free_space() == 1024 - 48
}

test "a block can hold another's handle, and starts out with no link" {
  var heap = SavepointHeap.new(1024)
  parent = heap.allocate(handle_size)
  expect Block.from_bytes(heap.bytes(parent)) is some(link) and not heap.has(link)
  child = store(edit heap, "child")
  heap.write(parent, 0, child.to_bytes())
  expect Block.from_bytes(heap.bytes(parent)) == child
  expect Block.from_bytes(heap.bytes(child)) is none
}

test "a lent part is saved once, however often it's changed" {
  var heap = SavepointHeap.new(1024)
  block = heap.allocate(8)
  _ = heap.savepoint()
  edit part = heap.edit_bytes(block, 0, 8)
  for n in 0..8 { part[n] = 1 }
  expect heap.held().undo_records == 32
}

test "each problem has its own message" {
  expect Set.of(Problem.all.map(problem => "{problem}")).size == Problem.all.size
}

test "an attempt's lack of space can be caught, whether the work or its savepoint ran out" {
  var heap = SavepointHeap.new(each(0, 64)), was_caught = false
  _ = heap.savepoint()
  heap.attempt((edit work) => { _ = work.allocate(100) }) catch :out_of_space { was_caught = true }
  expect was_caught and heap.depth() == 1
}

test "an attempt fails if its work closes an outer savepoint, and what the work did stands" {
  var heap = SavepointHeap.new(1024)
  block = store(edit heap, "old")
  outer = heap.savepoint()
  expect heap.attempt((edit work) => {
    work.write(block, 0, "new")
    work.commit(outer)
    if each(false, true) { fail Invalid {} }
  }) fails :savepoint_closed

  expect heap.bytes(block) == "new".bytes and heap.depth() == 0
}

// The size of each free run, by its offset.
fn SavepointHeap.free_runs(self) -> Map<Int, Int> {
  var region = copy @blocks.region, granules = List<Int>()
  while region.reserve(16) is some(at) { granules.push(at) }

  var runs = Map<Int, Int>(), start = 0
  for at in granules.sorted() {
    if at != start + (runs.get(start) else 0) { start = at }
    runs.get_or_insert(start, 0) += 16
  }

  runs
}

// Tries every way to share the runs out.
fn can_hold(runs: Map<Int, Int>, needs: [Int]) -> Bool {
  need = needs.first() else return true
  runs.any((at, size) => {
    var rest = copy runs
    rest[at] = size - need
    size >= need and can_hold(rest, needs[1..])
  })
}

// Whether there's room for what README.md says that this resize needs, in place or for a move.
fn SavepointHeap.has_room_to_resize(self, block: Block, size: Int, is_older: Bool) -> Bool {
  (offset, old_size, rounded) = (@offset_of(block), @size_of(block), size.round_up(16))
  if size == old_size { return true }
  var runs = @free_runs(), records: List<Int> = if is_older { [32] } else { [] }
  if size > old_size and can_hold(runs, records + [rounded + 32]) { return true }

  end = offset - 32 + @blocks.region.span_size(offset - 32)
  if is_older and size > old_size {
    covered = @blocks.region.bytes[offset + old_size..min(offset + size, end)]
    if covered.find_last_where(byte => byte != 0) is some(last) {
      // Zeros in the last 16 bytes may be padding, which isn't saved.
      cut_off = max(last + 1, min(covered.size, end - 16 - offset - old_size))
      records.push((cut_off + 24).round_up(16))
    }
  }

  runs[end] = (runs.get(end) else 0) - max(offset + rounded - end, 0)
  runs[end] >= 0 and can_hold(runs, records)
}

// Fills most of a region with blocks that have no zeros, and frees some of them.
fn SavepointHeap.scatter_blocks(edit self, edit rng: Rng) -> List<Block> {
  var blocks = List<Block>()
  while @free_space() > 250 {
    size = rng.below(if rng.chance(0.6) { 20 } else { 150 })
    blocks.push(store(edit self, "x".repeat(size)))
  }

  rng.shuffle(edit blocks)
  for block in blocks.split_off(blocks.size - rng.below(blocks.size / 2 + 1)) { @free(block) }
  blocks
}

test "a resize is refused only if no choice of runs has room for it" (seed: u32) {
  var rng = random.new(seed), heap = SavepointHeap.new(rng.between(400, 1000))
  blocks = heap.scatter_blocks(edit rng)
  offsets = blocks.map(block => heap.offset_of(block))
  if rng.chance(0.9) { _ = heap.savepoint() }
  for _ in 0..12 {
    pick = rng.below(blocks.size)
    block = blocks[pick]
    is_older = heap.depth() > 0 and heap.offset_of(block) == offsets[pick]
    for size in rng.below(16)..200 by 16 {
      var trial = copy heap, was_refused = false
      trial.resize(block, size) catch :out_of_space { was_refused = true }
      expect was_refused == not heap.has_room_to_resize(block, size, is_older)
    }

    heap.resize(block, rng.below(if rng.chance(0.7) { 8 } else { 150 })) catch :out_of_space {}
  }
}
