// Sets up the rollbacks whose work test/rollback_work.sh counts.
import savepoints { Savepoint, SavepointHeap }

// What a heap may have a lot of, without making a rollback any slower.
pub type Crowd = blocks | holes | large_block | outer_changes | outer_savepoints | freed_at_once

pub data Work { heap: SavepointHeap, savepoint: Savepoint }

// Returns a heap whose innermost savepoint has this many changes of each kind.
pub fn work_among(crowd: Crowd, crowd_size: Int, changes: Int) -> Work {
  var heap = SavepointHeap.new(512 * (crowd_size + changes))
  large = heap.allocate(if crowd is :large_block { 256 * crowd_size } else { 8 })
  targets = List.filled_by(changes, _ => heap.allocate(40))
  others = List.filled_by(crowd_size, _ => heap.allocate(8))
  if crowd is :holes {
    for at in 0..crowd_size by 2 { heap.free(others[at]) }
  }

  _ = heap.savepoint()
  for other in others {
    if crowd is :outer_savepoints { _ = heap.savepoint() }
    if crowd is :outer_changes {
      heap.write(other, 0, "x")
      heap.resize(other, 1)
      heap.free(other)
      _ = heap.allocate(8)
    }
  }

  savepoint = heap.savepoint()
  if crowd is :freed_at_once {
    for _ in 0..crowd_size { heap.free(heap.allocate(8)) }
  }

  heap.write(large, 0, "x")
  heap.resize(large, 1)
  heap.free(large)
  for target in targets {
    heap.write(target, 0, "x")
    heap.resize(target, 8)
    heap.resize(target, 100)
    heap.free(target)
    _ = heap.allocate(8)
  }

  Work { heap, savepoint }
}

// The rollback's work is the difference between calling this with true and with false.
pub fn run(crowd: Crowd, crowd_size: Int, changes: Int, rolls_back: Bool) -> Int {
  var work = work_among(crowd, crowd_size, changes)
  if rolls_back { work.heap.rollback(work.savepoint) }
  work.heap.depth()
}

test "each crowd has room for its changes" {
  crowd = each(Crowd.all)
  expect run(crowd, 10, 3, rolls_back: true) == run(crowd, 10, 3, rolls_back: false) - 1
}
