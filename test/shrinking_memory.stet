// Checks that a smaller region takes no memory for its free space, from 32 MiB up. It's a program
// of its own, since it goes by the peak.
import savepoints { SavepointHeap }
import ./helpers/checks { check, peak_memory }
import ./helpers/heaps { add_ten_blocks, ten_blocks }

fn most_of_a_gigabyte_is_handed_back() {
  var heap = SavepointHeap.new(1 << 30)
  blocks = add_ten_blocks(edit heap)
  for i, block in blocks { heap.write(block, 0, [u8(i); 100]) }
  heap.resize_region(512 << 20)
  for i, block in blocks {
    check(heap.bytes(block) == [u8(i); 100], "each block has its contents")
    check(heap.offset_of(block) == 32 + 144 * i, "each block has its offset")
  }

  check(heap.free_space() == 536_869_472, "the rest is free")
  check(peak_memory() <= 16 << 20, "ten blocks in 512 MiB take little memory")

  heap.resize_region(32 << 20)
  check(heap.free_space() == 33_552_992, "the rest is free")
  check(peak_memory() <= 16 << 20, "ten blocks in 32 MiB take little memory")
}

// It has ten blocks, and one of them has been written.
fn largest_heap(in_batch: Bool) -> SavepointHeap {
  var heap = ten_blocks(0xffff_ffff)
  if in_batch { _ = heap.savepoint() }
  heap.write(heap.list()[3], 0, "x")
  heap
}

// The runtime keeps a smaller region's memory, and would clear all of it to use it again.
fn freed_memory_is_not_cleared() {
  var heap = largest_heap(in_batch: false)
  smaller = SavepointHeap.new(31 << 20)
  check(smaller.free_space() == 31 << 20, "the smaller heap was made")
  drop(smaller)
  heap.resize_region(32 << 20)
  check(peak_memory() <= 16 << 20, "ten blocks in 32 MiB take little memory after a free")
}

// The sizes go down to 32 MiB, since the way that a region gets its memory may depend on its size,
// and on what was freed before it. Each is then asked for again.
fn no_smaller_size_takes_memory(in_batch: Bool, in_steps: Bool) {
  var heap = largest_heap(in_batch), size = 0xffff_ffff
  loop {
    if not in_steps { heap = largest_heap(in_batch) }
    for _ in 0..2 { heap.resize_region(size) }
    check(peak_memory() <= 16 << 20, "ten blocks in {size} bytes take little memory")
    if size == 32 << 20 { return }
    size = max(size - size / 8, 32 << 20)
  }
}

fn main() {
  most_of_a_gigabyte_is_handed_back()
  freed_memory_is_not_cleared()
  for in_batch in [false, true] {
    for in_steps in [false, true] { no_smaller_size_takes_memory(in_batch, in_steps) }
  }
}
