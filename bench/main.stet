// Times each kind of work, and shows that a rollback doesn't slow down as the heap grows.
import random
import savepoints { Block, SavepointHeap }

const rounds = 2_000_000

data Fixture { heap: SavepointHeap, blocks: List<Block> }

fn fixture(block_count: Size) -> Fixture {
  var heap = SavepointHeap.new(1 << 30), rng = random.new(1), blocks = List<Block>()
  for _ in 0..block_count { blocks.push(heap.allocate(8 + rng.below(248))) }
  Fixture { heap, blocks }
}

fn time(name: Str, block_count: Size, round: fn(edit Fixture, Int) fails savepoints.Problem) {
  var state = fixture(block_count), rng = random.new(2)
  picks = List.filled_by(rounds, _ => Int(rng.next() >> 32))
  start = Clock.monotonic()
  for pick in picks { round(edit state, pick) }
  nanoseconds = (Clock.monotonic() - start).float_seconds() * 1e9 / F64(rounds)
  Console.print("{nanoseconds.to_fixed(1).pad_start(7)} ns  {name}")
}

// Makes four blocks, and writes to each of them and to an older one.
fn build_record(edit state: Fixture, pick: Int) {
  for field in 0..4 {
    state.heap.write(state.heap.allocate(8 + (pick >> (field * 4) & 15)), 0, "contents")
  }

  state.heap.write(state.blocks[pick & 1023], 0, "contents")
}

fn main() {
  time("allocate", 0, (edit state, pick) => { _ = state.heap.allocate(pick & 63) })
  time("free a random block, and allocate another", 1024, (edit state, pick) => {
    state.heap.free(state.blocks[pick & 1023])
    state.blocks[pick & 1023] = state.heap.allocate(pick >> 10 & 255)
  })

  time("resize a random block", 1024, (edit state, pick) => {
    state.heap.resize(state.blocks[pick & 1023], pick >> 10 & 255)
  })

  time("build a record, and commit", 1024, (edit state, pick) => {
    savepoint = state.heap.savepoint()
    build_record(edit state, pick)
    state.heap.commit(savepoint)
  })

  for block_count in [1024, 4_000_000] {
    name = "build a record, and roll back, among {block_count.with_commas()} blocks"
    time(name, block_count, (edit state, pick) => {
      savepoint = state.heap.savepoint()
      build_record(edit state, pick)
      state.heap.rollback(savepoint)
    })
  }
}
