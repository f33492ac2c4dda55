test "a block is all zeros, and takes a header and whole granules" {
  var heap = SavepointHeap.new(256)
  block = heap.allocate(17)
  expect heap.bytes(block) == List.filled(17, u8(0))
  expect heap.size_of(block) == 17 and heap.offset_of(block) == 32
  expect heap.free_space() == 256 - 64
  heap.free(block)
  expect heap.free_space() == 256
}

test "one block can fill the region, and an empty one can end it" {
  var heap = SavepointHeap.new(64)
  expect heap.allocate(33) fails :out_of_space
  heap.free(heap.allocate(32))
  _ = heap.allocate(0)
  expect heap.bytes(heap.allocate(0)).is_empty()
  expect heap.allocate(0) fails :out_of_space
}

test "an absurd size is refused" {
  var heap = SavepointHeap.new(256)
  expect heap.allocate(each(-1, Int.min_value())) fails :negative_size
  expect heap.allocate(each(0xffff_ffff, 1 << 32, Int.max_value())) fails :out_of_space
  expect heap.free_space() == 256
}

test "a freed block isn't mistaken for the one that takes its place" {
  var heap = SavepointHeap.new(48)
  first = heap.allocate(16)
  heap.free(first)
  second = heap.allocate(16)
  expect heap.free(first) fails :no_such_block
  expect heap.bytes(first) fails :no_such_block
  expect heap.has(second) and not heap.has(first)
}

test "a made-up handle finds nothing" (block: Block) {
  var heap = SavepointHeap.new(each(0, 100, 4096))
  expect heap.free(block) fails :no_such_block
}

test "an older block's space is held until its free is committed" {
  var heap = SavepointHeap.new(48)
  older = heap.allocate(16)
  first = heap.savepoint()
  heap.free(older)
  expect not heap.has(older)
  expect heap.allocate(0) fails :out_of_space
  heap.rollback(first)
  expect heap.has(older)

  second = heap.savepoint()
  heap.free(older)
  heap.commit(second)
  expect heap.allocate(16) succeeds
}

test "blocks that come and go in one savepoint leave nothing behind" {
  var heap = SavepointHeap.new(48)
  _ = heap.savepoint()
  for _ in 0..1000 { heap.free(heap.allocate(16)) }
  expect heap.free_space() == 48
}

test "an inner commit releases only what the outer savepoint created" {
  var heap = SavepointHeap.new(1024)
  oldest = heap.allocate(16)
  outer = heap.savepoint()
  older = heap.allocate(100)
  inner = heap.savepoint()
  heap.free(older)
  heap.free(oldest)
  heap.commit(inner)
  expect heap.free_space() == 1024 - 48
  heap.rollback(outer)
  expect heap.has(oldest) and not heap.has(older)
}

test "a closed savepoint isn't mistaken for one that's open" {
  var heap = SavepointHeap.new(1024)
  outer = heap.savepoint()
  closed = heap.savepoint()
  heap.commit(closed)
  inner = heap.savepoint()
  expect heap.rollback(closed) fails :savepoint_closed
  expect heap.depth() == 2
  heap.rollback(outer)
  expect heap.commit(inner) fails :savepoint_closed
  expect heap.commit(outer) fails :savepoint_closed
}
