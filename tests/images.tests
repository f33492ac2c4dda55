import codec
import savepoints { Block, Held, SavepointHeap }
import ./forgery { Entry, Forgery, with_checksum }
import ../test/helpers/heaps { store }

// A holds "Ann", and B holds A's handle.
data Linked { heap: SavepointHeap, a: Block, b: Block }

fn linked() -> Linked {
  var heap = SavepointHeap.new(4096)
  a = store(edit heap, "Ann")
  b = store(edit heap, a.to_bytes())
  Linked { heap, a, b }
}

// These were made from README.md's description, without the package. Users have stored images like
// them, so they mustn't change.
fn linked_image(version: u32) -> List<u8> {
  checksum = if version == 1 { "0ee2124f" } else { "e250c22c7e8ef7f0" }
  header = "53565054" + "0{version}000000" + "00100000" + "02000000" + "0200000000000000"
  a = "00000000" + "0100000000000000" + "20000000" + "03000000"
  b = "30000000" + "0200000000000000" + "50000000" + "0c000000"
  contents = "416e6e" + "000000000100000000000000"
  codec.from_hex(header + a + b + contents + checksum) else panic("these are hex digits")
}

test "an image has the documented format" {
  expect linked().heap.save() == linked_image(2)
    and linked_image(2).size == 32 + (20 + 3) + (20 + 12)
}

test "an image of version 1 reopens, and can be saved again" {
  hex = "5356505401000000001000000100000001000000000000000000000001000000000000002000000003000000"
  var image = codec.from_hex(hex + "416e6e98b011d9") else panic("these are hex digits")
  heap = SavepointHeap.reopen(image)
  [ann] = heap.list() else panic("it has one block")
  for reopened in [heap, SavepointHeap.reopen(heap.save())] {
    expect reopened.list() == [ann] and reopened.bytes(ann) == "Ann".bytes
    expect reopened.offset_of(ann) == 32 and reopened.free_space() == 4048
  }

  image[50] ^= 1
  expect_bad(image)
}

test "an image has no contents that were cut off, freed or never committed" {
  var heap = SavepointHeap.new(4096)
  kept = store(edit heap, "keepSECRET")
  heap.resize(kept, 4)
  heap.free(store(edit heap, "SECRET"))
  _ = heap.savepoint()
  _ = store(edit heap, "SECRET")
  image = heap.save()
  expect image.contains("keep") and not image.contains("SECRET")

  var reopened = SavepointHeap.reopen(image)
  expect reopened.list() == [kept]
  reopened.resize(kept, 10)
  expect reopened.bytes(kept) == concat(["keep", [u8(0); 6]])
}

test "an image has no contents that were overwritten, or written since the savepoint" {
  var heap = SavepointHeap.new(4096)
  block = store(edit heap, "SECRET")
  heap.attempt((edit work) => work.write(block, 0, "public"))
  _ = heap.savepoint()
  heap.write(block, 0, "SECRET")
  _ = heap.savepoint()
  heap.resize(block, 40)
  heap.write(block, each(0, 3, 6, 30), "SECRET")
  image = heap.save()
  expect image.contains("public") and not image.contains("SEC") and image.size == 32 + 20 + 6
}

fn expect_linked(heap: SavepointHeap, original: Linked) {
  expect heap.list() == [original.a, original.b]
  expect heap.offset_of(original.a) == 32 and heap.offset_of(original.b) == 80
  expect Block.from_bytes(heap.bytes(original.b)) is some(link) and heap.bytes(link) == "Ann".bytes
  expect heap.depth() == 0 and heap.held() == Held {} and heap.free_space() == 4000
}

test "a reopened heap has the same blocks, and their links work" {
  original = linked()
  expect_linked(original.heap, original)
  expect_linked(SavepointHeap.reopen(linked_image(each(1, 2))), original)
}

test "a checkpoint in a batch has none of the batch's work, and the batch goes on" {
  var original = linked()
  outer = original.heap.savepoint()
  original.heap.write(original.a, 0, "Bob")
  original.heap.free(original.b)
  inner = original.heap.savepoint()
  c = original.heap.allocate(100)
  original.heap.commit(inner)
  expect original.heap.list() == [original.a, c]

  var reopened = SavepointHeap.reopen(original.heap.save())
  expect_linked(reopened, original)
  original.heap.commit(outer)
  expect original.heap.bytes(original.a) == "Bob".bytes
  expect original.heap.list() == [original.a, c] and original.heap.free_space() == 3904

  // No handle from the batch reaches anything that's made in the reopened heap.
  (new_outer, _) = (reopened.savepoint(), reopened.savepoint())
  for _ in 0..20 { expect reopened.allocate(100) != c }
  expect not reopened.has(c)
  for savepoint in [outer, inner] {
    expect reopened.commit(savepoint) fails :savepoint_closed
    expect reopened.rollback(savepoint) fails :savepoint_closed
  }

  expect reopened.depth() == 2
  reopened.rollback(new_outer)
  expect_linked(reopened, original)
}

test "a committed move is saved, and uncommitted resizes aren't" {
  var heap = SavepointHeap.new(4096)
  (a, b) = (heap.allocate(16), heap.allocate(16))
  heap.resize(a, 200)
  heap.write(a, 0, [u8(7); 200])
  offsets = (heap.offset_of(a), heap.offset_of(b))
  expect offsets.0 > offsets.1
  _ = heap.savepoint()
  heap.resize(a, 5)
  heap.resize(b, 500)

  var reopened = SavepointHeap.reopen(heap.save())
  expect reopened.list() == [a, b] and (reopened.offset_of(a), reopened.offset_of(b)) == offsets
  expect reopened.bytes(a) == [u8(7); 200] and reopened.bytes(b) == [u8(0); 16]
  expect reopened.free_space() == 3776
  reopened.free(a)
  reopened.free(b)
  expect reopened.allocate(4064) succeeds
}

test "a full region can be saved, and reopened as a larger one" {
  var heap = SavepointHeap.new(4096)
  _ = heap.allocate(4064)
  _ = heap.savepoint()
  image = heap.save()
  var larger = SavepointHeap.reopen(image, 8200)
  expect larger.free_space() == 4096
  expect larger.allocate(4064) succeeds
  expect SavepointHeap.reopen(image, 4095) fails :out_of_space
}

test "an empty heap reopens with no region at all" {
  reopened = SavepointHeap.reopen(SavepointHeap.new(each(0, 4096)).save(), 0)
  expect reopened.list().is_empty() and reopened.free_space() == 0
}

test "a smaller region has to reach the header that a moved block left behind" {
  var heap = SavepointHeap.new(4096)
  (low, block, high) = (heap.allocate(96), heap.allocate(16), heap.allocate(0))
  heap.free(low)
  heap.resize(block, 48)
  heap.free(high)
  expect heap.offset_of(block) == 32
  expect SavepointHeap.reopen(heap.save(), 159) fails :out_of_space
  expect SavepointHeap.reopen(heap.save(), 160).free_space() == 48
}

fn expect_bad(image: [u8]) {
  expect SavepointHeap.reopen(image) fails :bad_image
  expect SavepointHeap.reopen(image, 0) fails :bad_image
  expect SavepointHeap.reopen(image, 8192) fails :bad_image
}

test "an image that's cut short, lengthened or changed is refused, whatever size is asked for" {
  image = linked_image(each(1, 2))
  expect_bad(image + [0])
  for at in 0..image.size {
    expect_bad(image[..at])
    for change in 1..=255 {
      var damaged = copy image
      damaged[at] ^= u8(change)
      expect_bad(damaged)
    }
  }
}

test "a correct checksum doesn't excuse a wrong length or an unknown version" {
  version: u32 = each(1, 2)
  var body = copy linked_image(version)[..79]
  expect with_checksum(body, version) == linked_image(version)
  for size in 0..body.size { expect_bad(with_checksum(body[..size], version)) }
  expect_bad(with_checksum(body + [0], version))

  // Each version has to have its own kind of checksum.
  body[4] = each(0, u8(3 - version), 3, 255)
  expect_bad(with_checksum(body, version))
}

// Its first block takes the bytes from 64 to 112.
fn forge_beside_one(entry: Entry, last_serial: u64 = 9) -> List<u8> {
  entries: List<Entry> = [Entry { home: 64, serial: 5, offset: 96, size: 1 }, entry]
  contents = List.filled(1 + Int(entry.size), u8(0xff))
  Forgery { region_size: 256, count: 2, last_serial, entries, contents }.image()
}

fn is_accepted(home: u32, serial: u64, offset: u32, size: u32) -> Bool {
  image = forge_beside_one(Entry { home, serial, offset, size })
  _ = SavepointHeap.reopen(image, 4096) catch :bad_image { return false }
  true
}

test is_accepted {
  // Blocks may touch each other and the ends of the region.
  0, 6, 32, 32         => true
  112, 9, 144, 112     => true
  224, 6, 256, 0       => true
  224, 6, 32, 32       => true
  // They may not overlap, or leave the region that they were saved from.
  0, 6, 32, 33         => false
  112, 6, 144, 113     => false
  64, 6, 96, 1         => false
  96, 6, 32, 0         => false
  240, 6, 32, 0        => false
  128, 6, 16, 0        => false
  128, 6, 176, 0       => false
  0xffff_ffe0, 6, 0, 0 => false
  // They have to be aligned.
  120, 6, 152, 0       => false
  120, 6, 32, 0        => false
  // Their serials have to go up, as far as the last one at most.
  128, 5, 160, 0       => false
  128, 4, 160, 0       => false
  128, 10, 160, 0      => false
}

test "a forged image can't make the handle of all zeros find a block" {
  entries: List<Entry> = [Entry { home: 0, serial: 0, offset: 32, size: 0 }]
  expect_bad(Forgery { region_size: 64, count: 1, last_serial: 1, entries, contents: [] }.image())
}

test "a forged image can't make a heap run out of serials" {
  entry = Entry { home: 0, serial: 6, offset: 32, size: 32 }
  expect_bad(forge_beside_one(entry, each(u64(1) << 63, u64.max_value() - 1, u64.max_value())))

  var heap = SavepointHeap.reopen(forge_beside_one(entry, (1 << 63) - 1))
  saved = heap.list()
  kept = heap.allocate(0)
  savepoint = heap.savepoint()
  abandoned = heap.allocate(0)
  expect heap.list() == saved + [kept, abandoned]
  heap.rollback(savepoint)
  expect heap.list() == saved + [kept]

  // README.md warns of this edge.
  expect_bad(heap.save())
}
