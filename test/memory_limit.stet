// Changes the size of regions in tasks that have a memory limit.
import random
import runtime
import savepoints { SavepointHeap }
import tasks
import ./helpers/checks { check }
import ./helpers/heaps { ten_blocks }

fn run_limited<E: Copy>(memory: Int, what: Str, work: concurrent fn() fails E) {
  tasks.isolated(limits: tasks.Limits { memory }, work) catch tasks.StopReport(report) {
    panic("{what}: {report}")
  }
}

fn a_heap_is_halved() {
  var heap = ten_blocks(8 << 20)
  blocks = heap.list()
  for i, block in blocks { heap.write(block, 0, [u8(i); 100]) }
  heap.resize_region(4 << 20)
  for i, block in blocks {
    check(heap.bytes(block) == [u8(i); 100], "each block has its contents")
    check(heap.offset_of(block) == 32 + 144 * i, "each block has its offset")
  }

  check(heap.free_space() == 4_192_864, "the rest is free")
}

fn a_heap_is_halved_in_a_batch() {
  var heap = ten_blocks(8 << 20)
  first = heap.list()[0]
  batch = heap.savepoint()
  heap.write(first, 0, "Bob")
  heap.resize_region(4 << 20)
  check(heap.free_space() == 4_192_832, "the undo record was kept")
  heap.rollback(batch)
  check(heap.bytes(first) == [u8(0); 100], "the write was undone")
  check(heap.free_space() == 4_192_864, "the rest is free")
}

fn a_heap_keeps_its_size() {
  var heap = ten_blocks(8 << 20)
  heap.resize_region(8 << 20)
  check(heap.free_space() == 8_387_168, "the rest is free")
}

fn ten_heaps_are_halved() {
  var heaps = List.filled_by(10, _ => ten_blocks(8 << 20))
  for edit heap in heaps { heap.resize_region(4 << 20) }
  check(heaps.all(heap => heap.free_space() == 4_192_864), "the rest of each is free")
}

fn ten_large_heaps_are_shrunk_in_turn() {
  heaps = List.filled_by(10, _ => {
    var heap = ten_blocks(48 << 20)
    heap.resize_region(4 << 20)
    heap
  })

  check(heaps.all(heap => heap.free_space() == 4_192_864), "the rest of each is free")
}

// How a region gets its memory may depend on how much of it is free.
type Contents = few_blocks | open_batch | nearly_full

// The contents fit in `room` bytes, which is at least 2 KiB.
fn heap_with(contents: Contents, size: Int, room: Int) -> SavepointHeap {
  var heap = ten_blocks(size)
  match contents {
    :few_blocks => {}
    :open_batch => {
      for block in heap.list()[..3] {
        _ = heap.savepoint()
        heap.write(block, 0, "Bob")
      }
    }
    :nearly_full => _ = heap.allocate(room - 2048)
  }

  heap
}

fn memory_left() -> Int {
  runtime.read(:memory_left) else panic("the task has a limit")
}

// Goes by what dropping the heap gives back. The task's total would be a few KiB out, since the
// runtime can go on counting small lists that were freed.
fn count_of(take heap: SavepointHeap) -> Int {
  free_space = heap.free_space()
  left = memory_left()
  drop(heap)
  count = memory_left() - left
  check(count > free_space, "a limit counts a heap's region")
  count
}

fn count_of_new_heap(size: Int) -> Int {
  tasks.isolated(limits: tasks.Limits { memory: 8 << 30 }, () => count_of(SavepointHeap.new(size)))
}

// The limit only has room for the two heaps, and for keeping track of a few blocks and records.
// Until the change, the heap counts as a new one, since no other call asks for memory.
fn check_change(contents: Contents, from: Int, to: Int, new_counts: Map<Int, Int>) {
  what = "going from {from} bytes to {to} with {contents}"
  run_limited(new_counts[from] + new_counts[to] + (32 << 10), what, () => {
    var heap = heap_with(contents, from, min(from, to))
    heap.resize_region(to)
    after = count_of(heap)
    check(after <= new_counts[to], "after {what}, it counts no more than a new heap")
    check(to > from or after <= new_counts[from], "after {what}, it counts no more than before")
  })
}

// The sizes include both sides of each one where a region may start to get its memory another way.
fn every_change_counts_as_a_new_heap() {
  var rng = random.new(1), sizes: List<Int> = [2048, 0xffff_ffff]
  for edge in [2 << 20, 32 << 20, 64 << 20, 512 << 20] {
    sizes.extend([edge - 16, edge, edge + 16])
  }

  for bits in 11..32 { sizes.push((1 << bits) + rng.below(1 << bits)) }
  sizes.sort()
  new_counts = Map.of(sizes, size => (size, count_of_new_heap(size)))

  for contents in Contents.all {
    for i, size in sizes {
      // Filling a larger one would only take longer.
      if contents is :nearly_full and size > 128 << 20 { break }

      larger = sizes[min(i + 1, sizes.size - 1)]
      any_larger = sizes[i + rng.below(sizes.size - i)]
      for from in [size, larger, any_larger] { check_change(contents, from, size, new_counts) }
      check_change(contents, size, larger, new_counts)
    }
  }
}

fn main() {
  run_limited(24 << 20, "halving a heap", () => a_heap_is_halved())
  run_limited(24 << 20, "halving a heap in a batch", () => a_heap_is_halved_in_a_batch())
  run_limited(24 << 20, "asking for the same size", () => a_heap_keeps_its_size())
  run_limited(128 << 20, "halving ten heaps", () => ten_heaps_are_halved())
  run_limited(128 << 20, "shrinking ten heaps in turn", () => ten_large_heaps_are_shrunk_in_turn())
  every_change_counts_as_a_new_heap()
}
