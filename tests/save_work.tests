// Sets up the save whose work test/save_work.sh counts.
import savepoints { SavepointHeap }
import ../test/helpers/heaps { add_ten_blocks }

// The work is the difference that `saves` makes.
pub fn save_ten_blocks(region_size: Int, saves: Bool) -> Int {
  var heap = SavepointHeap.new(region_size)
  hole = heap.allocate(region_size / 4)
  blocks = add_ten_blocks(edit heap)
  heap.free(hole)
  _ = heap.savepoint()
  heap.write(blocks[3], 0, "x")
  if saves { heap.save().size + heap.list().size } else { 0 }
}

expect save_ten_blocks(4096, true) == 1232 + 10
