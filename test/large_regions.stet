// Changes a region's size at sizes that the other tests can't reach.
import savepoints { Block, Problem, SavepointHeap }
import ./helpers/checks { check, peak_memory, timed }
import ./helpers/heaps { add_ten_blocks, store, store_number }

// This runs first, while the peak is still low.
fn free_space_is_not_copied() {
  var heap = SavepointHeap.new(3 << 30)
  blocks = add_ten_blocks(edit heap)
  batch = heap.savepoint()
  heap.write(blocks[3], 0, "x")

  before = peak_memory()
  timed(
    "growing ten blocks' region from 3 GiB to the most",
    1s,
    () => heap.resize_region(0xffff_ffff),
  )
  check(heap.free_space() == 0xffff_fff0 - 1440 - 32, "the added space is free")
  timed("shrinking it to fit", 1s, () => heap.resize_region(1440 + 32))
  check(peak_memory() - before < 16 << 20, "that takes little memory")
  heap.rollback(batch)
  check(heap.list() == blocks and heap.bytes(blocks[3])[0] == 0, "the write was undone")
}

fn refusal_of(edit heap: SavepointHeap, size: Int) -> Problem? {
  heap.resize_region(size) catch problem { return problem }
  none
}

fn a_batch_outlives_doubling_past_the_limit() {
  var heap = SavepointHeap.new(2 << 30)
  batch = heap.savepoint()
  a = store(edit heap, "Ann")
  check(refusal_of(edit heap, 4 << 30) == :out_of_space, "4 GiB is refused as out of space")
  check(refusal_of(edit heap, -1) == :negative_size, "-1 is refused as negative")
  check(heap.depth() == 1 and heap.free_space() == 2_147_483_600, "nothing has changed")
  heap.resize_region(4_294_967_295)
  check(heap.free_space() == 4_294_967_232, "the largest size is granted")
  heap.commit(batch)
  check(heap.bytes(a) == "Ann".bytes, "the batch was kept")
}

// Each block starts with its position.
fn fill(edit heap: SavepointHeap, count: Int) -> List<Block> {
  List.filled_by(count, i => store_number(edit heap, i))
}

fn a_million_blocks_get_more_room() {
  var heap = SavepointHeap.new(128 << 20)
  blocks = fill(edit heap, 1_000_000)
  timed("growing a million blocks' region", 3s, () => heap.resize_region(256 << 20))
  check(heap.list() == blocks, "the list is as it was")
  check(heap.free_space() == 172_435_456, "the added space is free")
  for i, block in blocks {
    check(heap.bytes(block).le32(0) == u32(i), "each has its contents")
  }
}

// Each of a million holes has room for one savepoint's three records.
fn three_million_records_fill_the_holes() {
  var heap = SavepointHeap.new(512 << 20)
  for i, block in fill(edit heap, 2_000_000) {
    if i % 2 == 0 { heap.free(block) }
  }

  blocks = heap.list()
  batch = heap.savepoint()
  for block in blocks {
    _ = heap.savepoint()
    heap.write(block, 0, "oops")
    heap.resize(block, 2)
  }

  timed("growing with three million records", 20s, () => heap.resize_region(1 << 30))
  timed("packing them into a million holes", 20s, () => heap.resize_region(192_000_000))
  check(heap.free_space() == 0, "the region is full")
  heap.rollback(batch)
  for i, block in blocks {
    check(heap.bytes(block).le32(0) == u32(2 * i + 1), "each change was undone")
  }

  check(heap.free_space() == 96_000_000, "no space was lost")
}

fn main() {
  free_space_is_not_copied()
  a_batch_outlives_doubling_past_the_limit()
  a_million_blocks_get_more_room()
  three_million_records_fill_the_holes()
}
