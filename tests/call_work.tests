// Sets up the calls whose work test/call_work.sh counts.
import savepoints { Block, Problem, Savepoint, SavepointHeap }

// Whether a call is granted or refused depends on the holes' size, and on the room beside them.
pub type Call =
  | allocate_small
  | allocate_large
  | free_older
  | free_new
  | write_small
  | write_large
  | shrink
  | grow
  | regrow
  | move_older
  | move_new
  | open
  | commit
  | held

data Scene { heap: SavepointHeap, older: Block, shrunk: Block, new: Block, savepoint: Savepoint }

// The holes that follow `older` and `shrunk` are the last in their bin.
fn scene(hole_count: Int, hole_size: Int, room: Int) -> Scene {
  var heap = SavepointHeap.new(2 * (240 + hole_size) + hole_count * (32 + hole_size) + 96 + room)
  blocks =
    List.filled_by(2 + hole_count, at => heap.allocate(hole_size + if at < 2 { 208 } else { 0 }))
  _ = heap.allocate(0)
  for block in blocks { heap.resize(block, heap.size_of(block) - hole_size) }
  heap.write(blocks[1], 0, "x".repeat(208))

  savepoint = heap.savepoint()
  heap.resize(blocks[1], 0)
  new = heap.allocate(0)
  Scene { heap, older: blocks[0], shrunk: blocks[1], new, savepoint }
}

fn Scene.make(edit self, call: Call) fails Problem {
  match call {
    :allocate_small => { _ = @heap.allocate(0) }
    :allocate_large => { _ = @heap.allocate(400) }
    :free_older => @heap.free(@older)
    :free_new => @heap.free(@new)
    :write_small => @heap.write(@older, 0, "x")
    :write_large => @heap.write(@older, 0, [u8(1); 208])
    :shrink => @heap.resize(@older, 0)
    :grow => @heap.resize(@older, 208 + 16)
    :regrow => @heap.resize(@shrunk, 208 + 16)
    :move_older => @heap.resize(@older, 400)
    :move_new => @heap.resize(@new, 400)
    :open => { _ = @heap.savepoint() }
    :commit => @heap.commit(@savepoint)
    :held => { _ = @heap.held() }
  }
}

// Returns false if the call is refused. Its work is the difference that `makes_call` makes.
pub fn run(call: Call, hole_size: Int, room: Int, hole_count: Int, makes_call: Bool) -> Bool {
  var made = scene(hole_count, hole_size, room)
  if makes_call {
    made.make(call) catch :out_of_space { return false }
  }

  true
}

test "the calls that need space are tried both with it and without" {
  call = each(Call.all)
  expect run(call, each(16, 48), 1024, 20, true)
  expect run(call, 16, 0, 20, true) == (call is :free_older | :free_new | :commit | :held)
}
