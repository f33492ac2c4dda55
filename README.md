# savepoints
An allocator for work that may have to be abandoned, such as importing a record that turns out to be invalid. Open a savepoint, allocate, resize, write and free, and then commit all of it or roll it back. Savepoints nest, and the blocks and the undo records share one region of fixed size.

Add it with `stet add DIR local/savepoints`, where DIR is this folder.

```stet
import local/savepoints { SavepointHeap }

fn main() {
  var heap = SavepointHeap.new(4096)
  name = heap.allocate(3)
  heap.write(name, 0, "Ann")

  savepoint = heap.savepoint()
  heap.resize(name, 5)
  heap.write(name, 1, "lice")
  _ = heap.allocate(100)
  Console.print("{heap.held().freed_by_rollback}")  // 208
  heap.rollback(savepoint)
  Console.print(heap.bytes(name).utf8_lossy())  // Ann

  // This commits if the closure returns, and rolls back if it fails.
  heap.attempt((edit work) => {
    work.free(name)
    _ = work.allocate(1_000_000)
  }) catch :out_of_space { Console.print("{heap.has(name)}") }  // true
}
```

demo/main.stet is a small importer. To try it, run `stet build demo/main.stet -o tmp/demo && tmp/demo`.

## Calls
A block is *older* if it was made before the innermost open savepoint. A call that's refused fails with a `Problem`, and changes nothing.

| Call | What it does | Space that it needs |
|-|-|-|
| `SavepointHeap.new(size)` | Makes a heap whose region is under 4 GiB. | Outside the region, 1/128 of its size and 4 KiB |
| `allocate(size)` | Makes a block of zeros, and returns its handle. | The size, plus 32 |
| `write(block, at, bytes)` | Overwrites part of a block. | For an older block, the bytes written, plus 24, on each call |
| `edit_bytes(block, at, size)` | Lends part of a block to change in place. | The same as a write |
| `resize(block, size)` | Keeps what fits, and adds zeros. The block may move, but its handle stays good. | The growth, or for a move, the new size plus 32. For an older block, 32 more, and a write's worth to grow back over bytes that were cut off |
| `free(block)` | Frees a block. An older block's space is held until no rollback could revive it. | None |
| `savepoint()` | Opens a savepoint. | None for the outermost, and 32 for any other |
| `commit(savepoint)`, `rollback(savepoint)` | Closes a savepoint, and any inside it. An enclosing savepoint can still undo what was committed. | None |
| `attempt(work)` | Runs a closure in a savepoint of its own. | The same as a savepoint |
| `held()` | Says how much a rollback of all open savepoints would free, how much a commit would, and how much of each is undo records. | |
| `bytes(block)`, `size_of(block)`, `offset_of(block)`, `has(block)`, `free_space()`, `depth()` | These only read. | |
| `block.to_bytes()`, `Block.from_bytes(bytes)` | Convert a handle to and from 12 bytes, so that blocks can link to each other. | |

Space is in bytes, and is rounded up to a multiple of 16. A block or an undo record needs one unbroken run of it.

## Speed
A rollback takes time in proportion to the changes that it undoes. A commit may visit the savepoint's undo records and postponed frees, including those that inner commits handed to it. An inner commit usually skips that if the enclosing savepoint needs them all. Other calls take constant time, apart from the bytes that they fill or copy, except that a nearly full region may search the holes of about the right size before it refuses a call.

`SavepointHeap.new` writes the whole of a region that's over 64 MiB and up to 512 MiB, so that it gets huge pages. That takes all of its memory at once, and about 0.1 s for 256 MiB. Other large regions take memory as they're used.

These times are from one shared machine, where the import's varied by a factor of two with the load. To run a benchmark, build it as you would the demo.

| Benchmark | Work | Time | Before tuning |
|-|-|-|-|
| bench/importer.stet | Import three million records into 256 MiB, with a peak of 258 MiB | 6 s | 13 s |
| bench/main.stet | Free a block and allocate another | 50 ns | 70 ns |
| bench/main.stet | Open a savepoint, make and write four blocks, write to an older one and roll it all back, among a thousand blocks | 90 ns | 100 ns |
| bench/main.stet | The same, among four million blocks | 110 ns | 120 ns |

About half of the import's time is spent waiting for memory, as it follows the links from an index slot to the old record and its fields.

## What's proved, and what's tested
These are proved:
- `allocate`, `write`, `resize`, `free`, `savepoint`, `commit` and `rollback` never ask the system for memory.
- A handle that's stored as bytes reads back the same.
- A larger size never maps to a lower bin of free space. The search through those bins is only tested.

The rules in NOTES.md are otherwise only tested:
- tests/model.tests makes random calls, often in a full region, beside a plain version that copies every block at each savepoint. After each call it compares offsets, sizes, contents, handles and held space, and it checks that no block is placed over one that a rollback could revive.
- tests/same_answers.tests makes random calls and small imports beside the untuned package, which is kept in tests/plain. Every handle, offset, byte, count of space and refusal has to be the same. test/importer.sh checks that the full import prints what it did with that version.
- region.tests checks that the free space is exactly what isn't in use, and that a request is refused only if no free run is large enough.
- test/full_size.stet tries the largest region and a million nested savepoints, and checks that millions of other blocks and records don't slow a rollback.

Handles, savepoints and ranges are checked on every call. A handle isn't tied to its heap, so one from another heap may find a block.
