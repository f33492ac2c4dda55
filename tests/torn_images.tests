// Overwriting a file can be interrupted, and leave it with part of one save and part of another.
import crc
import savepoints { SavepointHeap }

fn with_crc32(bytes: [u8]) -> List<u8> { concat([bytes, crc.crc32(0, bytes).le_bytes()]) }

fn image_holding(bytes: [u8]) -> List<u8> {
  var heap = SavepointHeap.new(4096)
  heap.write(heap.allocate(bytes.size), 0, bytes)
  heap.save()
}

// A and B swap their contents between two saves, and the tear falls between them.
fn expect_torn_swap_is_refused(full: [u8], empty: [u8]) {
  var heap = SavepointHeap.new(16_384)
  (a, _, b) = (heap.allocate(full.size), heap.allocate(8192), heap.allocate(full.size))
  heap.write(a, 0, full)
  heap.write(b, 0, empty)
  first = heap.save()
  heap.write(a, 0, empty)
  heap.write(b, 0, full)
  second = heap.save()

  expect SavepointHeap.reopen(concat([second[..4096], first[4096..]])) fails :bad_image
  (before, after) = (SavepointHeap.reopen(first), SavepointHeap.reopen(second))
  expect before.bytes(a) == full and before.bytes(b) == empty
  expect after.bytes(a) == empty and after.bytes(b) == full
}

test "a torn image is refused when its blocks end in their own CRC-32" {
  expect_torn_swap_is_refused(with_crc32("100"), with_crc32("000"))
}

test "a torn image is refused when its blocks hold images" {
  expect_torn_swap_is_refused(image_holding("100"), image_holding("000"))
}
