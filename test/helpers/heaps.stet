// Puts blocks in heaps, for both the scripts and the .tests files.
import savepoints { Block, SavepointHeap }

// Makes a heap with ten blocks of 100 zeros, which take its first 1,440 bytes.
pub fn ten_blocks(region_size: Int) -> SavepointHeap {
  var heap = SavepointHeap.new(region_size)
  _ = add_ten_blocks(edit heap)
  heap
}

pub fn add_ten_blocks(edit heap: SavepointHeap) -> List<Block> {
  List.filled_by(10, _ => heap.allocate(100))
}
