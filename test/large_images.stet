// Saves, reopens and lists at sizes that the other tests can't reach.
import savepoints { Block, SavepointHeap }
import ./helpers/checks { check, peak_memory, timed }
import ./helpers/heaps { add_ten_blocks, store_number }

// This runs first, while the peak is still low enough to show a MiB.
fn saving_ignores_the_size_of_the_region() {
  var heap = SavepointHeap.new(3 << 30)
  blocks = add_ten_blocks(edit heap)
  _ = heap.savepoint()
  heap.write(blocks[3], 0, "x")

  before = peak_memory()
  image = timed("saving ten blocks in 3 GiB", 100ms, () => heap.save())
  check(heap.list() == blocks, "the ten blocks are listed")
  check(peak_memory() - before < 1 << 20, "saving and listing take under a MiB")
  check(image.size == 32 + 10 * (20 + 100), "the image has just the ten blocks")
  check(SavepointHeap.reopen(image).bytes(blocks[3])[0] == 0, "the write wasn't saved")
}

// Each block starts with its position.
fn check_reopens(image: [u8], blocks: [Block]) {
  heap = timed("reopening a million blocks", 3s, () => SavepointHeap.reopen(image))
  check(timed("listing them", 3s, () => heap.list()) == blocks, "they're listed oldest first")
  for i, block in blocks {
    check(heap.bytes(block).le32(0) == u32(i), "each has its contents")
  }

  check(heap.free_space() == (256 << 20) - 96 * blocks.size, "the rest is free")
}

fn a_million_blocks_are_saved_in_any_order_and_with_any_changes() {
  // Making the blocks again in a scattered order leaves their ages unrelated to their offsets.
  var heap = SavepointHeap.new(256 << 20)
  first = List.filled_by(1_000_000, _ => heap.allocate(64))
  blocks = List.filled_by(first.size, i => {
    heap.free(first[i * 618_033 % first.size])
    store_number(edit heap, i)
  })

  check_reopens(timed("saving a million blocks", 3s, () => heap.save()), blocks)
  for i, block in blocks {
    _ = heap.savepoint()
    heap.write(block, 0, "oops")
    heap.resize(block, 2)
    if i % 2 == 0 { heap.free(block) }
  }

  check_reopens(timed("saving them from a million savepoints", 10s, () => heap.save()), blocks)
}

fn main() {
  saving_ignores_the_size_of_the_region()
  a_million_blocks_are_saved_in_any_order_and_with_any_changes()
}
