import codec
import savepoints { Block, SavepointHeap, handle_size }

// A holds "Ann", and B holds A's handle.
data Linked { heap: SavepointHeap, a: Block, b: Block }

fn linked() -> Linked {
  var heap = SavepointHeap.new(4096)
  a = store(edit heap, "Ann")
  b = store(edit heap, a.to_bytes())
  Linked { heap, a, b }
}

fn store(edit heap: SavepointHeap, bytes: [u8]) -> Block {
  block = heap.allocate(bytes.size)
  heap.write(block, 0, bytes)
  block
}

// This was made from README.md's description, without the package. Users have stored images like
// it, so it mustn't change.
fn linked_image() -> List<u8> {
  header = "53565054" + "01000000" + "00100000" + "02000000" + "0200000000000000"
  a = "00000000" + "0100000000000000" + "20000000" + "03000000"
  b = "30000000" + "0200000000000000" + "50000000" + "0c000000"
  contents = "416e6e" + "000000000100000000000000"
  codec.from_hex(header + a + b + contents + "0ee2124f") else panic("these are hex digits")
}

test "an image has the documented format" {
  expect linked().heap.save() == linked_image() and linked_image().size <= 143
}

test "an image has no contents that were cut off, freed or never committed" {
  var heap = SavepointHeap.new(4096)
  kept = store(edit heap, "keepSECRET")
  heap.resize(kept, 4)
  heap.free(store(edit heap, "SECRET"))
  _ = heap.savepoint()
  _ = store(edit heap, "SECRET")
  image = heap.save()
  expect image.contains("keep") and not image.contains("SECRET")
}

test "an image has no contents that were overwritten, or written since the savepoint" {
  var heap = SavepointHeap.new(4096)
  block = store(edit heap, "SECRET")
  heap.attempt((edit work) => work.write(block, 0, "public"))
  _ = heap.savepoint()
  heap.write(block, 0, "SECRET")
  _ = heap.savepoint()
  heap.resize(block, 40)
  heap.write(block, each(0, 3, 6, 30), "SECRET")
  image = heap.save()
  expect image.contains("public") and not image.contains("SEC") and image.size == 28 + 20 + 6
}
