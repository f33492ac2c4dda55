// Overwriting a file can be interrupted, and leave it with part of one save and part of another.
import crc
import random { Rng }
import savepoints { SavepointHeap }
import xxh
import ./forgery { with_checksum }
import ../test/helpers/heaps { store }

fn with_crc32(bytes: [u8]) -> List<u8> { concat([bytes, crc.crc32(0, bytes).le_bytes()]) }

fn image_holding(bytes: [u8]) -> List<u8> {
  var heap = SavepointHeap.new(4096)
  _ = store(edit heap, bytes)
  heap.save()
}

// A and B swap their contents between two saves, and the tear falls between them.
fn expect_torn_swap_is_refused(full: [u8], empty: [u8]) {
  var heap = SavepointHeap.new(16_384)
  (a, _, b) = (store(edit heap, full), heap.allocate(8192), store(edit heap, empty))
  first = heap.save()
  heap.write(a, 0, empty)
  heap.write(b, 0, full)
  second = heap.save()

  expect SavepointHeap.reopen(concat([second[..4096], first[4096..]])) fails :bad_image
  (before, after) = (SavepointHeap.reopen(first), SavepointHeap.reopen(second))
  expect before.bytes(a) == full and before.bytes(b) == empty
  expect after.bytes(a) == empty and after.bytes(b) == full
}

test "a torn image is refused when its blocks end in their own CRC-32" {
  expect_torn_swap_is_refused(with_crc32("100"), with_crc32("000"))
}

test "a torn image is refused when its blocks hold images" {
  expect_torn_swap_is_refused(image_holding("100"), image_holding("000"))
}

const bzip2 = crc.HighCrc.of(0x04c1_1db7, 32)
const modbus = crc.Crc.of(0xa001)
const nvme = crc.Crc64.of(0x9a6c_9329_ac4b_c9b5)

// How a block's bytes are wrapped. An image carries whatever checksum the package itself uses.
type Wrapping = bare | crc16 | crc32 | crc32c | high_crc32 | crc64 | nvme_crc64 | xxh64 | image

fn Wrapping.around(self, bytes: [u8]) -> List<u8> {
  match self {
    :bare => copy bytes
    :crc16 => concat([bytes, u16(modbus.update_raw(0xffff, bytes)).le_bytes()])
    :crc32 => with_crc32(bytes)
    :crc32c => concat([bytes, crc.crc32c(0, bytes).le_bytes()])
    :high_crc32 => concat([bytes, (~bzip2.update_raw(0xffff_ffff, bytes)).be_bytes()])
    :crc64 => concat([bytes, crc.crc64(0, bytes).le_bytes()])
    :nvme_crc64 => concat([bytes, (~nvme.update_raw(~u64(0), bytes)).le_bytes()])
    :xxh64 => concat([bytes, xxh.xxh64(bytes).le_bytes()])
    :image => image_holding(bytes)
  }
}

// Saves a heap before and after some of its records change, which may also add a block.
fn two_saves(inner: Wrapping, outer: Wrapping, edit rng: Rng) -> (List<u8>, List<u8>) {
  size = rng.between(1, 40)
  records = List.filled_by(3, _ => outer.around(inner.around(rng.bytes(size))))
  var heap = SavepointHeap.new(4096)
  blocks = List.filled_by(rng.between(2, 5), _ => heap.allocate(records[0].size))
  for block in blocks { heap.write(block, 0, records[rng.below(3)]) }
  first = heap.save()
  for block in blocks { heap.write(block, 0, records[rng.below(3)]) }
  if rng.chance(0.2) { _ = heap.allocate(size) }
  (first, heap.save())
}

fn as_version_1(image: [u8]) -> List<u8> {
  var body = copy image[..image.size - 8]
  body[4] = 1
  with_checksum(body, 1)
}

test "a mix of two saves is refused unless it's all of one, whatever the blocks hold" (
  inner: Wrapping,
  outer: Wrapping,
  seed: u32,
) {
  var rng = random.new(seed)
  (first, second) = two_saves(inner, outer, edit rng)
  for at in 0..first.size {
    // A disk may also write a file's pieces out of order.
    end = rng.between(at, first.size)
    for mix in [
      concat([second[..at], first[at..]]),
      concat([first[..at], second[at..]]),
      concat([first[..at], second[at..end], first[end..]]),
    ] {
      if mix != first and mix != second { expect SavepointHeap.reopen(mix) fails :bad_image }
    }
  }
}

test "a tear between an image of version 1 and a later save is refused" (
  wrapping: Wrapping,
  seed: u32,
) {
  var rng = random.new(seed)
  (first, second) = two_saves(:bare, wrapping, edit rng)
  stored = as_version_1(first)
  for at in 0..stored.size {
    for mix in [concat([second[..at], stored[at..]]), concat([stored[..at], second[at..]])] {
      if mix != stored and mix != second { expect SavepointHeap.reopen(mix) fails :bad_image }
    }
  }
}
