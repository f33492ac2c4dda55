// A refused call changes nothing, so it can't make a difference to any later answer either.
import random { Rng }
import savepoints { Block, Problem, Savepoint, SavepointHeap }
import ../test/helpers/heaps { store }

// Two heaps answer alike if they put the same blocks in the same places until they're full.
fn expect_same_future(take a: SavepointHeap, take b: SavepointHeap, size: Int) {
  expect a.free_space() == b.free_space() and a.held() == b.held() and a.depth() == b.depth()
  loop {
    block = a.allocate(size) catch :out_of_space { break }
    expect b.allocate(size) == block
  }

  expect b.allocate(size) fails :out_of_space
}

fn make_any_call(
  edit heap: SavepointHeap,
  edit rng: Rng,
  edit blocks: List<Block>,
  edit savepoints: List<Savepoint>,
) fails Problem {
  size = rng.below(if rng.chance(0.7) { 40 } else { 200 })
  block = rng.choice(blocks) else {
    blocks.push(heap.allocate(size))
    return
  }

  match rng.below(20) {
    0..=4 => blocks.push(heap.allocate(size))
    5..=6 => heap.free(block)
    7..=8 => savepoints.push(heap.savepoint())
    9 => if savepoints.pop() is some(savepoint) { heap.commit(savepoint) }
    10 => if savepoints.pop() is some(savepoint) { heap.rollback(savepoint) }
    11..=13 => heap.write(block, 0, List.filled(heap.size_of(block), u8(0xff)))
    else => heap.resize(block, size)
  }
}

test "a refused call makes no difference to later ones" (seed: u32) {
  var rng = random.new(seed), heap = SavepointHeap.new(rng.between(300, 1500))
  var blocks = List<Block>(), savepoints = List<Savepoint>()
  for _ in 0..400 {
    before = copy heap
    make_any_call(edit heap, edit rng, edit blocks, edit savepoints) catch _ {
      expect blocks.all(block => heap.has(block) and heap.bytes(block) == before.bytes(block))
      expect_same_future(heap, before, rng.below(40))
    }

    blocks.retain(block => heap.has(block))
  }
}

test "a refused size for the region makes no difference to later calls" (seed: u32) {
  var rng = random.new(seed), heap = SavepointHeap.new(1500)
  var blocks = List<Block>(), savepoints = List<Savepoint>()
  for _ in 0..200 {
    make_any_call(edit heap, edit rng, edit blocks, edit savepoints) catch _ {}
    blocks.retain(block => heap.has(block))
    before = copy heap
    heap.resize_region(rng.below(1500)) catch :out_of_space {
      expect heap.save() == before.save()
      expect_same_future(heap, before, rng.below(40))
    }
  }
}

test "a move with no room for its record uses up no handle" {
  var heap = SavepointHeap.new(32 + 32 + 48)
  block = heap.allocate(0)
  _ = heap.allocate(0)
  _ = heap.savepoint()
  before = copy heap
  expect heap.resize(block, 16) fails :out_of_space
  expect_same_future(heap, before, 0)
}

test "a refused resize leaves the hole that it would have grown into where it was in line" {
  // The shrink's record takes 32 bytes. If that's all there is, the next record goes in a hole.
  gap = each(32, 64)
  var heap = SavepointHeap.new(240 + 4 * (48 + 32) + gap), holes = List<Block>()
  block = store(edit heap, List.filled(208, u8(0xff)))
  for _ in 0..4 {
    holes.push(heap.allocate(16))
    _ = heap.allocate(0)
  }

  holes.swap(0, each(0..4))
  for hole in holes { heap.free(hole) }
  _ = heap.savepoint()
  heap.resize(block, 0)

  // There's room to grow, and to record that, but not to save the bytes that were cut off.
  before = copy heap
  expect heap.resize(block, 208 + each(16, 48)) fails :out_of_space
  expect_same_future(heap, before, 16)
}

test "a block grows back if there's a run for each of its two records" {
  // The shrink's record leaves a run of 128, and saving the cut-off bytes takes all of it.
  var heap = SavepointHeap.new(240 + 32 + 32 + 32 + 32 + 128)
  block = store(edit heap, List.filled(208, u8(0xff)))
  _ = heap.allocate(0)
  hole = heap.allocate(0)
  _ = heap.allocate(0)
  heap.free(hole)
  savepoint = heap.savepoint()
  heap.resize(block, 104)

  expect heap.resize(block, 208) succeeds
  expect heap.free_space() == 0 and heap.bytes(block)[104..].all(byte => byte == 0)
  heap.rollback(savepoint)
  expect heap.bytes(block) == List.filled(208, u8(0xff))
}

test "a block moves if growing where it is would leave no room for its records" {
  // The shrink's record leaves a run of 80, and there's one of 32 just after the block.
  var heap = SavepointHeap.new(64 + 32 + 32 + 32 + 80)
  block = store(edit heap, List.filled(32, u8(0xff)))
  hole = heap.allocate(0)
  _ = heap.allocate(0)
  heap.free(hole)
  savepoint = heap.savepoint()
  heap.resize(block, 0)

  expect heap.resize(block, 48) succeeds
  expect heap.free_space() == 0 and heap.bytes(block) == List.filled(48, u8(0))
  heap.rollback(savepoint)
  expect heap.offset_of(block) == 32 and heap.bytes(block) == List.filled(32, u8(0xff))
}
