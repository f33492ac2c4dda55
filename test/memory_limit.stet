// Changes the size of regions in tasks that have a memory limit.
import savepoints { SavepointHeap }
import tasks

fn check(holds: Bool, what: Str) {
  if not holds { panic("it isn't true that {what}") }
}

fn run_limited<E: Copy>(memory: Int, what: Str, work: concurrent fn() fails E) {
  tasks.isolated(limits: tasks.Limits { memory }, work) catch tasks.StopReport(report) {
    panic("{what}: {report}")
  }
}

fn ten_blocks(size: Int) -> SavepointHeap {
  var heap = SavepointHeap.new(size)
  for _ in 0..10 { _ = heap.allocate(100) }
  heap
}

fn a_heap_is_halved() {
  var heap = ten_blocks(8 << 20)
  blocks = heap.list()
  for i, block in blocks { heap.write(block, 0, [u8(i); 100]) }
  heap.resize_region(4 << 20)
  for i, block in blocks {
    check(heap.bytes(block) == [u8(i); 100], "each block has its contents")
    check(heap.offset_of(block) == 32 + 144 * i, "each block has its offset")
  }

  check(heap.free_space() == 4_192_864, "the rest is free")
}

fn a_heap_is_halved_in_a_batch() {
  var heap = ten_blocks(8 << 20)
  first = heap.list()[0]
  batch = heap.savepoint()
  heap.write(first, 0, "Bob")
  heap.resize_region(4 << 20)
  check(heap.free_space() == 4_192_832, "the undo record was kept")
  heap.rollback(batch)
  check(heap.bytes(first) == [u8(0); 100], "the write was undone")
  check(heap.free_space() == 4_192_864, "the rest is free")
}

fn a_heap_keeps_its_size() {
  var heap = ten_blocks(8 << 20)
  heap.resize_region(8 << 20)
  check(heap.free_space() == 8_387_168, "the rest is free")
}

fn ten_heaps_are_halved() {
  var heaps = List.filled_by(10, _ => ten_blocks(8 << 20))
  for edit heap in heaps { heap.resize_region(4 << 20) }
  check(heaps.all(heap => heap.free_space() == 4_192_864), "the rest of each is free")
}

fn ten_large_heaps_are_shrunk_in_turn() {
  heaps = List.filled_by(10, _ => {
    var heap = ten_blocks(48 << 20)
    heap.resize_region(4 << 20)
    heap
  })

  check(heaps.all(heap => heap.free_space() == 4_192_864), "the rest of each is free")
}

fn main() {
  run_limited(24 << 20, "halving a heap", () => a_heap_is_halved())
  run_limited(24 << 20, "halving a heap in a batch", () => a_heap_is_halved_in_a_batch())
  run_limited(24 << 20, "asking for the same size", () => a_heap_keeps_its_size())
  run_limited(128 << 20, "halving ten heaps", () => ten_heaps_are_halved())
  run_limited(128 << 20, "shrinking ten heaps in turn", () => ten_large_heaps_are_shrunk_in_turn())
}
