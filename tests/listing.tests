import savepoints { SavepointHeap }

test "an empty heap lists nothing" {
  expect SavepointHeap.new(each(0, 16, 4096)).list().is_empty()
}

test "blocks are listed oldest first, wherever they are" {
  var heap = SavepointHeap.new(4096)
  (gone, moved, kept) = (heap.allocate(16), heap.allocate(16), heap.allocate(16))
  heap.resize(moved, 200)
  heap.free(gone)
  newest = heap.allocate(16)
  expect heap.offset_of(newest) < heap.offset_of(kept) < heap.offset_of(moved)
  expect heap.list() == [moved, kept, newest]
}

test "a list has uncommitted blocks but no postponed frees, and a revived block keeps its place" {
  var heap = SavepointHeap.new(4096)
  (first, second) = (heap.allocate(1), heap.allocate(1))
  savepoint = heap.savepoint()
  heap.write(second, 0, "x")
  heap.free(first)
  third = heap.allocate(1)
  expect heap.list() == [second, third]
  heap.rollback(savepoint)
  expect heap.list() == [first, second]
}

test "a full region can be listed" {
  var heap = SavepointHeap.new(4096)
  block = heap.allocate(4064)
  _ = heap.savepoint()
  expect heap.list() == [block]
}
