import random
import savepoints { Block, Held, SavepointHeap }
import ../test/helpers/heaps { store }

// A fills the region, and is all 7s.
fn full_heap() -> (SavepointHeap, Block) {
  var heap = SavepointHeap.new(4096)
  a = store(edit heap, [u8(7); 4064])
  (heap, a)
}

fn expect_sevens(heap: SavepointHeap, a: Block) {
  expect heap.offset_of(a) == 32 and heap.bytes(a) == [u8(7); 4064]
}

test "a full region grows, and shrinks back as far as its blocks" {
  var (heap, a) = full_heap()
  expect heap.allocate(1) fails :out_of_space
  heap.resize_region(8200)
  expect heap.free_space() == 4096
  expect_sevens(heap, a)
  b = heap.allocate(4064)
  expect heap.list() == [a, b]

  heap.free(b)
  expect heap.resize_region(4095) fails :out_of_space
  expect heap.free_space() == 4096
  heap.resize_region(4096)
  expect heap.free_space() == 0
  expect_sevens(heap, a)
}

test "a batch goes on in a larger region, whose size outlasts a rollback and is saved" {
  var (heap, a) = full_heap()
  batch = heap.savepoint()
  expect heap.write(a, 0, "Bob") fails :out_of_space
  heap.resize_region(8192)
  expect heap.depth() == 1
  heap.write(a, 0, "Bob")
  _ = heap.allocate(100)
  expect heap.free_space() == 3920

  reopened = SavepointHeap.reopen(heap.save())
  heap.rollback(batch)
  for undone in [heap, reopened] {
    expect undone.list() == [a] and undone.free_space() == 4096
    expect_sevens(undone, a)
  }
}

test "a new size makes no difference to the space that a batch holds" {
  var heap = SavepointHeap.new(4096)
  a = store(edit heap, "Ann")
  batch = heap.savepoint()
  heap.write(a, 0, "Bob")
  b = heap.allocate(100)
  held = Held { freed_by_rollback: 176, freed_by_commit: 32, undo_records: 32 }
  expect heap.free_space() == 3872 and heap.held() == held

  heap.resize_region(8192)
  expect heap.free_space() == 7968 and heap.held() == held
  heap.commit(batch)
  expect heap.list() == [a, b] and heap.bytes(a) == "Bob".bytes and heap.free_space() == 8000
}

test "an empty region can have any size" {
  var heap = SavepointHeap.new(4096)
  heap.resize_region(8192)
  heap.free(heap.allocate(8160))
  heap.resize_region(15)
  expect heap.free_space() == 0
  expect heap.allocate(0) fails :out_of_space
  heap.resize_region(64)
  expect heap.allocate(32) succeeds
}

test "the added space joins the free space at the old end" {
  var heap = SavepointHeap.new(4096)
  (_, middle, last) = (heap.allocate(2000), heap.allocate(1968), heap.allocate(32))
  heap.free(last)
  heap.resize(middle, 1952)
  heap.resize_region(4096 + 16)
  expect heap.allocate(64) succeeds
}

test "a smaller size has to reach the home that a block has moved from" {
  var heap = SavepointHeap.new(4096)
  (low, moved, high) = (heap.allocate(200), heap.allocate(0), heap.allocate(0))
  heap.free(low)
  heap.resize(moved, 100)
  heap.free(high)
  expect heap.offset_of(moved) == 32
  expect heap.resize_region(271) fails :out_of_space
  heap.resize_region(272)
  expect heap.offset_of(moved) == 32 and heap.free_space() == 96
}

test "a smaller size is refused while a rollback could bring back what it would cut off" {
  var heap = SavepointHeap.new(4096)
  (low, _, high) = (heap.allocate(2000), heap.allocate(0), heap.allocate(1000))
  heap.write(high, 997, "end")
  heap.free(low)
  batch = heap.savepoint()
  if each(true, false) { heap.free(high) } else { heap.resize(high, 0) }
  expect heap.resize_region(3103) fails :out_of_space

  var committed = copy heap
  committed.commit(batch)
  expect committed.resize_region(2096) succeeds
  heap.rollback(batch)
  expect heap.bytes(high).ends_with("end")
}

test "the handle of a block that was past the end finds nothing, even once the region grows back" {
  var heap = SavepointHeap.new(4096)
  (filler, gone) = (heap.allocate(2016), heap.allocate(0))
  heap.free(gone)
  heap.resize_region(2048)
  expect not heap.has(gone)
  heap.resize_region(4096)
  later = heap.allocate(0)
  expect heap.offset_of(later) == 2080 and not heap.has(gone) and heap.list() == [filler, later]
}

// A postponed free has a hint about an earlier one, which may have been past the new end.
test "frees can be closed in a region that's smaller than earlier ones needed" {
  var heap = SavepointHeap.new(1 << 20)
  low = List.filled_by(40, _ => heap.allocate(0))
  high = List.filled_by(40, _ => heap.allocate(20_000))
  heap.attempt((edit work) => {
    for block in high { work.free(block) }
  })

  heap.resize_region(40 * 32)
  batch = heap.savepoint()
  for block in low { heap.free(block) }
  if each(true, false) { heap.commit(batch) } else { heap.rollback(batch) }
  expect heap.free_space() + 32 * heap.list().size == 40 * 32
}

test "the added space joins the free space of a batch, wherever its undo records were" {
  var heap = SavepointHeap.new(4096)
  a = heap.allocate(3)
  _ = heap.savepoint()
  heap.write(a, 0, "Bob")
  heap.resize_region(8192)
  expect heap.allocate(heap.free_space() - 32) succeeds
}

test "a region shrinks until it's full of blocks and undo records, and each savepoint still works" {
  var heap = SavepointHeap.new(4096)
  a = store(edit heap, "Ann")
  names = ["Ann", "Bo", "C", ""]
  savepoints = names[1..].map(name => {
    savepoint = heap.savepoint()
    heap.resize(a, name.size)
    heap.write(a, 0, name)
    savepoint
  })

  held = heap.held()
  size = 48 + held.undo_records
  expect heap.resize_region(size - 1) fails :out_of_space
  heap.resize_region(size)
  expect heap.free_space() == 0 and heap.held() == held and heap.depth() == 3
  expect SavepointHeap.reopen(heap.save()).bytes(a) == "Ann".bytes

  for level, savepoint in reverse savepoints {
    heap.rollback(savepoint)
    expect heap.bytes(a) == names[level].bytes
  }

  expect heap.free_space() == size - 48
}

// Leaves runs of these sizes, each below a block of 128 bytes, and then plenty of room. Returns the
// size that reaches the last block.
fn leave_runs(edit heap: SavepointHeap, sizes: [Int]) -> Int {
  pairs = sizes.map(size => (heap.allocate(size - 32), heap.allocate(128)))
  for (hole, _) in pairs { heap.free(hole) }
  sizes.sum(size => size + 160)
}

// Makes undo records of these sizes, by overwriting the first block with 7s.
fn make_records(edit heap: SavepointHeap, sizes: [Int]) {
  for size in sizes { heap.write(heap.list()[0], 0, List.filled(size - 24, u8(7))) }
}

test "undo records go between the blocks if there's no room above them" {
  (runs, records): (List<Int>, List<Int>) =
    each(([144], [48, 32, 64]), ([128, 96], [64, 96, 64]), ([64, 96, 32], [32, 48, 48, 64]))

  var heap = SavepointHeap.new(4096)
  reach = leave_runs(edit heap, runs)
  batch = heap.savepoint()
  make_records(edit heap, records)
  heap.resize_region(reach)
  expect heap.free_space() == 0 and heap.held().undo_records == records.sum()
  heap.rollback(batch)
  expect heap.bytes(heap.list()[0]) == [u8(0); 128] and heap.free_space() == runs.sum()
}

test "an undo record that's inside the new size makes way for a larger one" {
  var heap = SavepointHeap.new(4096)
  reach = leave_runs(edit heap, [64, 32])
  heap.resize_region(reach)
  batch = heap.savepoint()

  // While the short run is taken, the small record has to go in the long one.
  filler = heap.allocate(0)
  make_records(edit heap, [32])
  heap.free(filler)
  heap.resize_region(4096)
  make_records(edit heap, [64])

  expect heap.resize_region(reach) succeeds
  heap.rollback(batch)
  expect heap.bytes(heap.list()[0]) == [u8(0); 128] and heap.free_space() == 96
}

test "a smaller size is refused if no run has room for an undo record, until that's released" {
  var heap = SavepointHeap.new(4096)
  reach = leave_runs(edit heap, [48, 48])
  batch = heap.savepoint()
  make_records(edit heap, [64])
  expect heap.resize_region(reach + 63) fails :out_of_space
  expect heap.free_space() == 4096 - 320 - 64
  if each(true, false) { heap.commit(batch) } else { heap.resize_region(reach + 64) }
  expect heap.resize_region(reach + heap.held().undo_records) succeeds
}

test "a margin above the smallest size does no harm in a batch" {
  var heap = SavepointHeap.new(4096)
  blocks = [128, 96, 0, 208, 0].map(size => heap.allocate(size))
  heap.free(blocks[1])
  heap.free(blocks[3])
  batch = heap.savepoint()
  make_records(edit heap, [64, 80, 144, 64, 64, 64])
  expect heap.resize_region(704) fails :out_of_space
  for size in 720..=4096 by 16 { expect is_granted(heap, size) }

  heap.resize_region(736)
  expect heap.free_space() == 32
  heap.rollback(batch)
  expect heap.bytes(blocks[0]) == [u8(0); 128] and heap.free_space() == 512
}

fn is_granted(take heap: SavepointHeap, size: Int) -> Bool {
  heap.resize_region(size) catch :out_of_space { return false }
  true
}

test "if a size is granted, so is every larger one, and one run for all the records is enough" (
  seed: u32,
) {
  var rng = random.new(seed)
  for _ in 0..10 {
    var heap = SavepointHeap.new(4096)
    runs = List.filled_by(rng.between(1, 3), _ => 16 * rng.between(2, 16))
    records = List.filled_by(rng.between(1, 8), _ => 16 * rng.between(2, 9))
    reach = leave_runs(edit heap, runs)

    // With less room above the blocks, some records start out between them.
    if rng.chance(0.5) { heap.resize_region(reach + rng.below(records.sum())) }
    _ = heap.savepoint()
    make_records(edit heap, records) catch :out_of_space {}
    total = heap.held().undo_records

    var was_granted = false
    for size in reach - 16..=reach + total by 16 {
      has_one_run = size >= reach and (runs + [size - reach]).any(run => run >= total)
      if was_granted or has_one_run { expect is_granted(heap, size) }
      was_granted = is_granted(heap, size)
    }
  }
}

// README.md warns of this. Two 48s would fill the first run, and the rest the second.
test "a tight arrangement of undo records can be missed" {
  var heap = SavepointHeap.new(4096)
  reach = leave_runs(edit heap, [96, 112])
  _ = heap.savepoint()
  make_records(edit heap, [64, 48, 48, 48])
  expect heap.resize_region(reach) fails :out_of_space
  expect heap.resize_region(reach + 48) succeeds
}

test "any number that can't be a region's size is refused, and changes nothing" (distance: u32) {
  var (heap, a) = full_heap()
  if each(false, true) { _ = heap.savepoint() }
  before = copy heap
  below = each(-1 - Int(distance), Int.min_value() + distance)
  expect heap.resize_region(below) fails :negative_size
  above = each((4 << 30) + Int(distance), Int.max_value() - distance)
  expect heap.resize_region(above) fails :out_of_space
  expect heap.save() == before.save() and heap.depth() == before.depth() and heap.free_space() == 0
  expect_sevens(heap, a)
}
