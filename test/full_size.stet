// Runs the package at sizes that the other tests can't reach. It needs about 4 GiB of memory.
import savepoints { Block, Savepoint, SavepointHeap }
import ./helpers/checks { check }
import ./helpers/heaps { store }

const largest_region = 0xffff_ffff

// The best of several runs, since the machine may be busy.
fn time_small_rollbacks(edit heap: SavepointHeap, block: Block) -> Duration {
  var best = 24h
  for _ in 0..20 {
    start = Clock.monotonic()
    for _ in 0..1000 {
      savepoint = heap.savepoint()
      heap.write(block, 0, "x")
      heap.resize(block, 1)
      heap.free(block)
      _ = heap.allocate(8)
      heap.rollback(savepoint)
    }

    best = min(best, Clock.monotonic() - start)
  }

  best
}

// A rollback that looked at every block, record or byte would be thousands of times slower.
fn rollback_time_ignores_the_rest_of_the_heap() {
  var small = SavepointHeap.new(1024)
  small_block = small.allocate(8)
  baseline = time_small_rollbacks(edit small, small_block)

  var large = SavepointHeap.new(1 << 30)
  huge_block = large.allocate(1 << 28)
  blocks = List.filled_by(2_000_000, _ => large.allocate(8))
  _ = large.savepoint()
  for block in blocks {
    large.write(block, 0, "x")
    large.free(block)
    _ = large.allocate(8)
  }

  crowded = time_small_rollbacks(edit large, huge_block)
  check(crowded < baseline * 30, "a rollback takes no longer in a large heap")
}

fn a_million_savepoints_close_at_once() {
  var heap = SavepointHeap.new(1 << 27)
  counter = heap.allocate(4)
  outermost = heap.savepoint()
  second = heap.savepoint()
  for depth in 1..=1_000_000 {
    _ = heap.savepoint()
    heap.write(counter, 0, u32(depth).le_bytes())
  }

  heap.commit(second)
  check(heap.bytes(counter).le32(0) == 1_000_000, "the commit kept the last write")
  heap.rollback(outermost)
  check(heap.bytes(counter).le32(0) == 0, "the rollback undid every write")
  check(heap.free_space() == (1 << 27) - 48, "no space was lost")
}

// This would take hours if each commit visited the records that were handed up to it.
fn a_million_savepoints_commit_one_by_one() {
  var heap = SavepointHeap.new(1 << 27), nest = List<Savepoint>()
  counter = heap.allocate(4)
  for depth in 1..=1_000_000 {
    nest.push(heap.savepoint())
    heap.write(counter, 0, u32(depth).le_bytes())
  }

  for savepoint in reverse nest { heap.commit(savepoint) }
  check(heap.bytes(counter).le32(0) == 1_000_000, "the commits kept the last write")
  check(heap.free_space() == (1 << 27) - 48, "no space was lost")
}

fn the_largest_region_works_to_its_last_byte() {
  var heap = SavepointHeap.new(largest_region)
  size = heap.free_space()
  filler = heap.allocate(size - 32 - 208)
  last = store(edit heap, "end")
  _ = heap.allocate(0)
  offset = heap.offset_of(last)

  savepoint = heap.savepoint()
  heap.write(filler, heap.size_of(filler) - 1, "x")
  heap.resize(last, 32)
  heap.free(filler)
  check(heap.free_space() == 0 and heap.offset_of(last) > offset, "the region is full")
  heap.rollback(savepoint)
  check(heap.offset_of(last) == offset and heap.bytes(last) == "end".bytes, "the move was undone")
  check(heap.bytes(filler).last() == 0, "the write was undone")

  heap.resize(filler, 0)
  check(heap.free_space() == size - 32 - 48 - 32, "no space was lost")
}

fn the_largest_region_reopens_to_its_last_byte() {
  var heap = SavepointHeap.new(0xffff_ffff)
  size = heap.free_space()
  (filler, block, empty) = (heap.allocate(size - 112), store(edit heap, "end"), heap.allocate(0))
  heap.free(filler)

  var reopened = SavepointHeap.reopen(heap.save())
  check(reopened.bytes(block) == "end".bytes, "the contents are back")
  check(reopened.offset_of(empty) == size, "the empty block ends the region")
  for listed in reopened.list() { reopened.free(listed) }
  check(reopened.free_space() == size, "no space was lost")
}

fn main() {
  rollback_time_ignores_the_rest_of_the_heap()
  a_million_savepoints_close_at_once()
  a_million_savepoints_commit_one_by_one()
  the_largest_region_works_to_its_last_byte()
  the_largest_region_reopens_to_its_last_byte()
}
