// Puts blocks in heaps, for both the scripts and the .tests files.
import savepoints { Block, SavepointHeap }

// Makes a block that has just these bytes.
pub fn store(edit heap: SavepointHeap, bytes: [u8]) -> Block {
  block = heap.allocate(bytes.size)
  heap.write(block, 0, bytes)
  block
}

// Makes a block of 64 bytes that starts with this number.
pub fn store_number(edit heap: SavepointHeap, number: Int) -> Block {
  store(edit heap, concat([u32(number).le_bytes(), [u8(0); 60]]))
}

// Makes a heap with ten blocks of 100 zeros, which take its first 1,440 bytes.
pub fn ten_blocks(region_size: Int) -> SavepointHeap {
  var heap = SavepointHeap.new(region_size)
  _ = add_ten_blocks(edit heap)
  heap
}

pub fn add_ten_blocks(edit heap: SavepointHeap) -> List<Block> {
  List.filled_by(10, _ => heap.allocate(100))
}
