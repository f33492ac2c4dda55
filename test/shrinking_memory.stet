// Checks that a smaller region takes no memory for its free space. It's a program of its own, since
// it goes by the peak.
import savepoints { SavepointHeap }
import unix

fn check(holds: Bool, what: Str) {
  if not holds { panic("it isn't true that {what}") }
}

fn peak_memory() -> Int {
  :ok(_, _, peak) = Process.resource_usage() else panic("the peak memory can't be read")
  peak
}

fn half_of_a_gigabyte_is_handed_back() {
  var heap = SavepointHeap.new(1 << 30)
  blocks = List.filled_by(10, _ => heap.allocate(100))
  for i, block in blocks { heap.write(block, 0, [u8(i); 100]) }
  heap.resize_region(512 << 20)
  for i, block in blocks {
    check(heap.bytes(block) == [u8(i); 100], "each block has its contents")
    check(heap.offset_of(block) == 32 + 144 * i, "each block has its offset")
  }

  check(heap.free_space() == 536_869_472, "the rest is free")
  check(peak_memory() <= 16 << 20, "ten blocks in 512 MiB take little memory")
}

fn main() { half_of_a_gigabyte_is_handed_back() }
