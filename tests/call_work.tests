// Sets up the calls whose work test/call_work.sh counts.
import savepoints { SavepointHeap }

// The call's work is the difference between running this with true and with false.
pub fn run(hole_count: Int, makes_call: Bool) -> Bool {
  var heap = SavepointHeap.new(48 * hole_count)
  blocks = List.filled_by(hole_count, _ => heap.allocate(16))
  for block in blocks { heap.resize(block, 0) }
  _ = heap.savepoint()

  // The hole after the first block is last in its bin, and none has room for an undo record.
  if makes_call { heap.resize(blocks[0], 16) catch :out_of_space { return false } }
  true
}
