// Short stories that cross several calls, with every number as a caller would see it.
import codec
import savepoints { Held, SavepointHeap }
import ../test/helpers/heaps { store }

const letters = "abcdefghijklmnop"

data Invalid {}

test "an older block that grows and is then freed holds the added space until the batch closes" {
  var heap = SavepointHeap.new(4096)
  a = store(edit heap, "Ann")
  batch = heap.savepoint()
  heap.resize(a, 3000)
  heap.free(a)
  expect heap.free_space() == 1024
  expect heap.held() == Held { freed_by_rollback: 3024, freed_by_commit: 3072, undo_records: 32 }
  expect heap.allocate(3000) fails :out_of_space

  var committed = copy heap
  heap.rollback(batch)
  expect heap.bytes(a) == "Ann".bytes and heap.free_space() == 4048
  committed.commit(batch)
  expect committed.list().is_empty() and committed.free_space() == 4096
}

test "a failed attempt undoes its write, but keeps the size that it gave the region" {
  var heap = SavepointHeap.new(4096)
  a = store(edit heap, "Ann")
  expect heap.attempt((edit work) => {
    work.resize_region(8192)
    work.write(a, 0, "Bob")
    fail Invalid {}
  }) fails Invalid {}

  expect heap.bytes(a) == "Ann".bytes and heap.depth() == 0 and heap.free_space() == 8144
}

test "cut-off bytes come back after growing over them twice, even in the smallest region" {
  var heap = SavepointHeap.new(4096)
  a = store(edit heap, letters)
  batch = heap.savepoint()
  for size in [3, 4, 5] { heap.resize(a, size) }
  expect heap.bytes(a) == concat(["abc", [u8(0); 2]])
  expect heap.held().undo_records == 160 and heap.free_space() == 3888
  expect heap.resize_region(207) fails :out_of_space
  heap.resize_region(208)
  expect heap.free_space() == 0

  reopened = SavepointHeap.reopen(heap.save())
  heap.rollback(batch)
  for undone in [reopened, heap] {
    expect undone.bytes(a) == letters.bytes and undone.free_space() == 160
  }
}

test "in a full region, only the changes that change nothing are granted to an older block" {
  var heap = SavepointHeap.new(48)
  a = store(edit heap, "Ann")
  _ = heap.savepoint()
  expect heap.write(a, 3, "") succeeds
  expect heap.resize(a, 3) succeeds
  expect heap.write(a, 0, "x") fails :out_of_space
  expect heap.resize(a, 2) fails :out_of_space
  expect heap.write(a, 3, "x") fails :out_of_bounds
  expect heap.bytes(a) == "Ann".bytes and heap.held() == Held {}
}

test "growing back is refused with room for just one of its two records, and granted with both" {
  var heap = SavepointHeap.new(128)
  a = store(edit heap, letters)
  batch = heap.savepoint()
  heap.resize(a, 3)
  expect heap.resize(a, 4) fails :out_of_space
  expect heap.bytes(a) == "abc".bytes and heap.held().undo_records == 32 and heap.free_space() == 48

  heap.resize_region(144)
  heap.resize(a, 4)
  expect heap.bytes(a) == concat(["abc", [u8(0)]])
  expect heap.held().undo_records == 96 and heap.free_space() == 0
  heap.rollback(batch)
  expect heap.bytes(a) == letters.bytes and heap.free_space() == 96
}

fn from_hex(digits: Str) -> List<u8> { codec.from_hex(digits) else panic("these are hex digits") }

test "an image of version 1 is saved again as version 2, and reopens in the smallest region" {
  body = "001000000100000001000000000000000000000001000000000000002000000003000000416e6e"
  image = from_hex("5356505401000000{body}98b011d9")
  saved_again = SavepointHeap.reopen(image).save()
  expect saved_again == from_hex("5356505402000000{body}3a6ad67c493ff3c4")
  expect image.size == 51 and saved_again.size == 55

  for either in [image, saved_again] {
    smallest = SavepointHeap.reopen(either, 48)
    [a] = smallest.list() else panic("it has one block")
    expect smallest.bytes(a) == "Ann".bytes and smallest.free_space() == 0
    expect SavepointHeap.reopen(either, 47) fails :out_of_space
  }
}

// README.md warns of this.
test "after going back to a checkpoint, a new block can have the handle of one made since" {
  var heap = SavepointHeap.new(4096)
  checkpoint = heap.save()
  stale = heap.allocate(3)
  heap = SavepointHeap.reopen(checkpoint)
  expect heap.allocate(3) == stale
}
