# savepoints
This Stet package gives your program memory whose changes can be undone. It's for work that may have to be abandoned halfway, such as importing a record that turns out to be invalid.

You make a *heap*, and keep your data there in *blocks* of bytes, each of which you reach by its *handle*. Before a risky piece of work, you open a *savepoint*. You can then make, write, resize and free blocks as you like. At the end you either *commit*, which keeps all of that, or *roll back*, which puts everything as it was. Savepoints can be nested, and the work inside the outermost one is called a *batch*.

A heap has one area of memory, its *region*, whose size you choose and can change. The region holds both your blocks and the *undo records* that a rollback needs. You can also save the committed work as bytes, called an *image*, and reopen it later.

## Getting started
These commands make a program that uses the package, where DIR is the full path of this folder.

```sh
stet new importer tool empty
cd importer
stet add DIR local/savepoints
```

Put this in src/main.stet, and type `stet run`. The comment beside each print says what it prints.

```stet
import local/savepoints { SavepointHeap }

fn main() {
  // Make a heap of 4,096 bytes, and store a name in it.
  var heap = SavepointHeap.new(4096)
  name = heap.allocate(3)
  heap.write(name, 0, "Ann")

  // Change the name inside a savepoint, and then abandon that.
  savepoint = heap.savepoint()
  heap.resize(name, 5)
  heap.write(name, 1, "lice")
  Console.print(heap.bytes(name).utf8_lossy())  // Alice
  Console.print("{heap.held().freed_by_rollback} bytes are held")  // 64 bytes are held
  heap.rollback(savepoint)
  Console.print(heap.bytes(name).utf8_lossy())  // Ann

  // An attempt commits if its closure returns, and rolls back if it fails, as this one does.
  heap.attempt((edit work) => {
    work.free(name)
    _ = work.allocate(1_000_000)
  }) catch :out_of_space { Console.print("no room") }  // no room
  Console.print(heap.bytes(name).utf8_lossy())  // Ann
}
```

For a longer example, demo/main.stet imports some orders and skips a bad one. To try it, type `stet run demo/main.stet` in this folder.

## What's proved, and what's only tested
Stet's prover has checked these for any region and any order of calls, so long as each call returns and you use each handle with its own heap.
- **A rollback restores everything.** Each block has the offset, size and contents that it had when the savepoint was opened, and the blocks made since are gone. A commit changes no block. Both work even in a full region.
- **Each call does its job, and changes no other block.** A new block is all zeros, a write changes just its bytes, and a resize keeps what fits and adds zeros. A call that's refused changes no block, savepoint or free space.
- **No two blocks share a byte,** and no block has a byte of another that a rollback could bring back.
- **No space is lost.** With no savepoint open, each byte is free or is part of a block. A block that's made and freed in one savepoint leaves room at once for another of its size. Closing the outermost savepoint frees exactly what `held()` said that it would.
- **The handle of a block that's gone never finds another,** and a savepoint that has been closed is refused from then on.
- **If a saved image reopens, the new heap has exactly the committed work,** and no handle from before the save reaches anything else there. Any bytes that `reopen` accepts give a heap that keeps all of these rules.
- **Changing the region's size changes no block or savepoint,** and the free space changes by exactly as much as the region.

These things are only tested:
- No call panics or loops forever, and each takes the time and memory that this page says.
- A saved image does reopen, and a damaged one is refused.
- `attempt` commits or rolls back as it should. The calls that it makes are proved.
- Each refusal gives the right reason, and undo records take the space that this page says.

[The last section](#the-proofs-and-tests-in-detail) says exactly where the proofs stop.

## What to watch out for
A block is *older* if it was made before the innermost open savepoint.
- **After going back to a checkpoint, drop the handles that were made since the save.** A checkpoint is an image that you saved earlier. The heap that you reopen from it knows nothing of those handles, so its first new block can have the same handle as one of them.
- **The closure that you give to `attempt` mustn't close a savepoint from outside it.** If it does, what the closure did stays, and `attempt` fails with `savepoint_closed`, in place of any error of the closure's own.
- **Changing an older block takes space for undo records.** So in a full region, overwriting its bytes is refused, and so is shrinking it.
- **An older block that's freed holds its space until no rollback could bring it back.** If a block from before the batch grows and is then freed, it holds the added space too, until the batch closes.
- **Changing the region's size takes time for all that's in use, including uncommitted work.** So in a batch it can take far longer than saving and reopening.

## Calls
A call that's refused fails with a `Problem`, and changes nothing. With no savepoint open, every change takes effect at once.

| Call | What it does | Space that it needs |
|-|-|-|
| `SavepointHeap.new(size)` | Makes a heap whose region is under 4 GiB. | Outside the region, 1/128 of its size and 4 KiB |
| `resize_region(size)` | Gives the region a new size, at any time. | None in the region |
| `allocate(size)` | Makes a block of zeros, and returns its handle. | The size, plus 32 |
| `write(block, at, bytes)` | Overwrites part of a block. | For an older block, the bytes written, plus 24, on each call |
| `edit_bytes(block, at, size)` | Lends part of a block to change in place. | The same as a write |
| `resize(block, size)` | Keeps what fits, and adds zeros. The block may move, but its handle stays good. | The growth, or for a move, the new size plus 32. For an older block, 32 more, and at most a write of just the cut-off bytes that it grows back over, whether it shrank in this savepoint or before |
| `free(block)` | Frees a block. An older block's space is held until no rollback could revive it. | None |
| `savepoint()` | Opens a savepoint. | None for the outermost, and 32 for any other |
| `commit(savepoint)`, `rollback(savepoint)` | Closes a savepoint, and any inside it. An enclosing savepoint can still undo what was committed. | None |
| `attempt(work)` | Runs a closure in a savepoint of its own. | The same as a savepoint |
| `held()` | Says how much a rollback of all open savepoints would free, how much a commit would, and how much of each is undo records. | |
| `bytes(block)`, `size_of(block)`, `offset_of(block)`, `has(block)`, `free_space()`, `depth()` | These only read. | |
| `list()` | Returns the handle of each block that the heap has now, oldest first. That includes uncommitted blocks, but not those whose frees are postponed. | None |
| `save()` | Returns an image of the committed work. It's never refused, and changes nothing. | None |
| `SavepointHeap.reopen(image)`, `SavepointHeap.reopen(image, size)` | Makes a heap from an image, with no savepoint open. | Each block takes what it did before |
| `block.to_bytes()`, `Block.from_bytes(bytes)` | Convert a handle to and from 12 bytes, so that blocks can link to each other. | |

Space is in bytes, and is rounded up to a multiple of 16. A block or an undo record needs one unbroken run of it, and which run it gets is no promise. A resize is refused for lack of space only if there's room neither in place nor for a move.

A region's size is rounded down to a multiple of 16, and every offset is a multiple of 16. A block that has moved takes 32 more bytes for as long as it exists, unless the move is rolled back. The bytes that a block loses when it shrinks are called *cut off*.

## Changing the region's size
If a batch runs out of space, you can make the region larger and carry on.

```stet
import local/savepoints { SavepointHeap }

fn main() {
  var heap = SavepointHeap.new(4096)
  table = heap.allocate(4064)

  // The region is full, so there's no room for the write's undo record. The batch needn't be lost.
  batch = heap.savepoint()
  heap.write(table, 0, "Bob") catch :out_of_space {
    heap.resize_region(8192)
    heap.write(table, 0, "Bob")
  }

  heap.commit(batch)
  Console.print("{heap.free_space()}")  // 4096

  // The spare end can be handed back, but no more than that.
  heap.resize_region(4096)
  heap.resize_region(4095) catch :out_of_space { Console.print("refused") }  // refused
}
```

- A size of 4 GiB or more is refused with `out_of_space`, and a negative one with `negative_size`.
- The size is rounded as for `new`, and the free space changes by exactly as much as the region does. Each block keeps its handle, offset, size, contents and place in the list. Open savepoints stay open, and `held()` stays the same.
- The size lasts until you change it again. A rollback doesn't undo it, and a later image has it.
- The same size or a larger one is always granted, if it's under 4 GiB. The added space is free at once, and forms one run with any free space at the old end.
- Blocks never move. With no savepoint open, a smaller size is granted exactly when it reaches the end of all their space, as for `reopen`. Otherwise it's refused with `out_of_space`.
- In a batch, it also has to reach any space that's held for a block: a postponed free, or what an older block has shrunk or moved out of. And it needs room for the undo records, which are moved out of the way.
- If the records that are above the blocks still fit there, they just move with the end. Otherwise all of them are placed afresh, largest first: each takes the shortest run below the highest block that holds it, and those that are left have to fit above that block. So they always fit if one run between or above the blocks can hold them all. But a tight arrangement can be missed: records of 64, 48, 48 and 48 would fill runs of 96 and 112, and one of them is left over.
- If a size would be granted, so would every larger one under 4 GiB. So a margin never hurts, and you can search for the smallest.

## Saving and reopening
An image has what a rollback of the outermost open savepoint would leave, or everything if none is open. It has no freed, cut-off, overwritten or uncommitted contents. Storing it is up to you, since the package touches no files.

```stet
import local/savepoints { Block, SavepointHeap, handle_size }

fn main() {
  var heap = SavepointHeap.new(4096)
  index = heap.allocate(handle_size)
  name = heap.allocate(3)
  heap.write(name, 0, "Ann")
  heap.write(index, 0, name.to_bytes())

  // A checkpoint in the middle of a batch has none of that batch's work.
  batch = heap.savepoint()
  heap.write(name, 0, "Bob")
  image = heap.save()
  heap.commit(batch)
  Console.print("{image.size}")  // 87

  // A later run needs only the image. The index was made first, so it's first in the list.
  reopened = SavepointHeap.reopen(image, 8192)
  first = reopened.list()[0]
  link = Block.from_bytes(reopened.bytes(first)) else panic("the index holds a handle")
  Console.print(reopened.bytes(link).utf8_lossy())  // Ann
  Console.print("{reopened.free_space()}")  // 8096

  _ = SavepointHeap.reopen(image[..80]) catch :bad_image { Console.print("refused") }  // refused
}
```

- Each saved block has its old handle, offset, size, contents and place in the list. Any other block's handle from before the save never finds a block, and the savepoints from before it are closed. Handles that the original gives out after the save count as another heap's.
- The region has its old size, unless you give another, which is limited and rounded as for `new`. Blocks never move, so a size that doesn't reach the end of all their space is refused with `out_of_space`. That includes the 32 bytes that a moved block keeps where it was made.
- Bytes that break any rule of the format are refused with `bad_image`, whatever size you ask for, and before a region is made.
- An image from a stranger can't break the heap's rules, but its blocks may hold anything. A short one can also ask for a region of nearly 4 GiB, so give a size if that matters.
- Each block, move and savepoint takes a serial. An image shows how many have been taken, including by work that was freed or never committed, so two heaps with the same blocks may have different images.
- An image that says 2^63 or more serials have been taken is refused with `bad_image`. No real heap gets there in centuries. An image that's forged to be just under that limit gives a working heap, but once that heap reaches it, its own images are refused.

### The image's format
All numbers are unsigned and little-endian, and there's no padding. So an image takes 32 bytes, plus each block's size and 20.

| Bytes | What they hold |
|-|-|
| 4 | `SVPT`, in ASCII |
| 4 | The version, which is 2 |
| 4 | The region's size, which is a multiple of 16 |
| 4 | The number of blocks |
| 8 | The last serial that the heap gave to a block, a move or a savepoint, committed or not. It's under 2^63 |
| 20 for each block, oldest first | Its home (4), serial (8), offset (4) and size (4). The first 12 are its handle |
| The sum of those sizes | The blocks' contents, in the same order |
| 8 | The checksum of all the bytes before it |

The serials start above 0, each is above the one before, and none is above the last serial. A block takes the 32 bytes before its offset, and from there its size, rounded up to a multiple of 16. If its offset isn't its home plus 32, it has moved, and also takes the 32 bytes at its home. Homes and offsets are multiples of 16, all of that space is inside the region, and no byte is taken twice.

The checksum starts as a CRC-64 that's like xz's, low bit first and inverted before and after, but with a polynomial of its own: 0xd28554ff037f0c4f, or 0xf230fec0ff2aa14b with its bits reversed. That's then scrambled as in SplitMix64, in 64 bits: `n ^= n >> 30`, `n *= 0xbf58476d1ce4e5b9`, `n ^= n >> 27`, `n *= 0x94d049bb133111eb` and `n ^= n >> 31`.

Images of version 1 still reopen. They differ only in their checksum, which is 4 bytes: the CRC-32 of gzip and PNG.

### What damage is caught
- **Always:** an image that's cut short or lengthened, a change within any 8 bytes in a row before the checksum, and a change to just the checksum.
- **Left to chance:** any other accident, such as a file with part of one save and part of another. About one in 2^64 gets through, even if the blocks carry CRCs or hashes of their own, or are images themselves.
- **Not caught:** damage that's planned. The checksum has no secret, so someone who knows it can forge an image, or work out two contents for a block that it can't tell apart.
- **Version 1 is weaker.** Its CRC-32 always catches a change within 4 bytes in a row, but misses one that swaps a record that ends in its own CRC-32 for another. A file with the start of one version and the rest of the other is refused, but for about one in 2^32. One that keeps both ends of version 1 is only checked as version 1, so write your first new image to a new file.

## Speed
A rollback takes time in proportion to the changes that it undoes. Saving, reopening, listing and changing the region's size are covered below. Other calls take constant time, apart from the bytes that they fill or copy, with four exceptions:
- A commit may visit the savepoint's undo records and postponed frees, including those that inner commits handed to it. An inner commit usually skips that if the enclosing savepoint needs them all. But once one has had to visit them, so does each commit around it, so deep nesting can cost the depth times the records: 0.4 s for 10,000 levels with a record each, and 7 s for 40,000.
- A call that needs a run of over 1 KiB, when no free run is much larger than that, may search all the holes of about that size. That can happen in a region that's mostly free, and whether or not the call is refused. It takes about 20 ms for 100,000 holes.
- A resize of an older block may read all of the cut-off bytes that it would grow over, even if it's then refused.
- Refusing a closed savepoint steps through the open ones that are newer.

`SavepointHeap.new` writes the whole of a region that's over 64 MiB and up to 512 MiB, so that it gets huge pages. That takes all of its memory at once, and about 0.1 s for 256 MiB. Other large regions take memory as they're used.

`save`, `reopen` and `list` ask the system for memory. Saving and listing visit the blocks and the uncommitted changes, and sort the blocks, but the region's size makes no difference to them. Saving copies each block's contents once, straight into the image. Reopening sorts and copies the blocks, and makes a region as `new` does.

`resize_region` asks the system for memory too. It makes a new region, copies the blocks and undo records to it, and hands the old one back, so for a moment it has both. Even a small change does all of that, so grow in large steps, such as by doubling, up to the limit of 4 GiB less a byte. With no savepoint open, it takes about as long as saving and reopening. In a batch it also copies the uncommitted blocks and the undo records, which an image leaves out. With 2 GiB of uncommitted blocks, it took 1.3 s, against 1 ms to save and reopen.

After a change of size, a heap counts against a memory limit no more than a new heap of that size does, so making it smaller never makes it count for more. During the change it counts as the old heap and the new one together, plus lists of the blocks and undo records.

How much memory the new region takes from the system depends on its size:
- **The same size or smaller, and 32 MiB or more:** it takes none for its free space until that's used, apart from rounding to the system's pages, which may be 2 MiB. If it has 2 MiB or more free, it may get no huge pages, so scattered blocks can be slower to reach.
- **Under 32 MiB, or larger than before:** it takes its memory as a new heap's does, so it may take some for its free space.

These times are from one shared machine, where the import's varied by a factor of two with the load. To run a benchmark, type `stet build FILE -o tmp/bench && tmp/bench`.

| Benchmark | Work | Time | Before tuning |
|-|-|-|-|
| bench/importer.stet | Import three million records into 256 MiB, with a peak of 258 MiB | 6 s | 13 s |
| bench/main.stet | Free a block and allocate another | 50 ns | 70 ns |
| bench/main.stet | Open a savepoint, make and write four blocks, write to an older one and roll it all back, among a thousand blocks | 90 ns | 100 ns |
| bench/main.stet | The same, among four million blocks | 110 ns | 120 ns |
| test/large_images.stet | Save ten blocks from a region of 3 GiB | 20 us | |
| test/large_images.stet | Save a million blocks of 64 bytes, reopen them and list them | 0.2 s, 0.2 s and 0.07 s | |
| test/large_regions.stet | Grow the region of a million blocks of 64 bytes from 128 MiB to 256 MiB | 0.13 s | |
| test/large_regions.stet | Pack three million undo records into the holes between a million blocks | 3 s | |

About half of the import's time is spent waiting for memory, as it follows the links from an index slot to the old record and its fields.

## The proofs and tests in detail
The claims are in savepoints.stet, and promises.stet has their terms. Besides what's [listed above](#whats-proved-and-whats-only-tested), these are proved:
- A new heap has all of the size that you asked for, rounded down to a multiple of 16, and no rollback or commit changes the region's size.
- `allocate` refuses a valid size only if no unused run is large enough. `commit` and `rollback` are refused only if the savepoint isn't open, and they close each one inside it too.
- `has`, `bytes`, `size_of` and `offset_of` report what's really there. A list has each block's handle once, oldest first, and no others. A handle that's stored as bytes reads back the same.
- A refused call changes nothing at all, apart from what's said of `resize` below. Saving and listing can't change the heap, since they only get to read it.
- A reopened heap has no savepoint open, and its region has the old size, or the one that you gave, rounded down.
- After `resize_region`, the region has the size that you asked for, rounded down, and `held()` is the same. It never refuses the same size or a larger one under 4 GiB, and if it would grant a size, it would grant every larger one under 4 GiB, even in a batch. With no savepoint open, a smaller size is refused exactly when some block's space reaches past it.
- `allocate`, `write`, `resize`, `free`, `savepoint`, `commit` and `rollback` never ask the system for memory.

The proofs stop here:
- They're about calls that return. That no call panics or loops forever is only tested. Indexes and sums that aren't proved safe are checked at run time. A call that asks the system for memory, as `resize_region` does even to shrink, panics if there's none to be had.
- They're about a heap's own handles. Handles, savepoints and ranges are checked on every call, but nothing ties a handle to its heap, so one from another heap may find a block or close a savepoint.
- After a refused `resize`, it's only tested that `held().undo_records` is as it was, and that later blocks go where they would have.
- Which `Problem` a refusal gives is only tested, except for `bytes`, `size_of`, `offset_of` and a region's size that's outside the limits.
- `edit_bytes` is proved to find the right part without asking for memory, and whatever you store there leaves every rollback correct. That it lends the part that it found is only tested.
- `attempt` is only tested, though the calls that it makes are proved. A failed one is a rollback and not a refusal, so it keeps any new size that the closure gave the region.
- Which images `reopen` accepts is only tested: that a saved one is accepted, that a damaged or torn one is refused as a bad image, and that a smaller size is granted whenever it reaches the blocks. So are an image's size and its documented format, that it has nothing in it but what that lists, and the time and memory that saving, reopening and listing take.
- `resize_region` checks on every call that the undo records' new places are inside the region and overlap nothing, and would panic otherwise. Three things about it are only tested: the smallest size that it grants in a batch, that the added space forms one run, and its time and memory, including what it counts against a limit.
- These are only tested too: the time that a rollback takes, where each block is put, when resizing an older block is refused, and how much is held while savepoints are open (`undo_records`, and what closing an inner one frees).

`stet prove --thorough` checks the proofs, and `stet test --scripts` runs the tests. Those in tests/ run in Stet's sandbox, and test/ has the scripts that measure time, memory and work.

| Where | What it checks |
|-|-|
| tests/model.tests | Random calls agree with a model that copies every block at each savepoint, down to the byte of free space, through reopenings and changes of size. For cut-off bytes, the model only gives the most that saving them may cost. |
| tests/same_answers.tests | Every handle, offset, byte, count, refusal and image is the same as from a plain version of the package, which is in tests/plain. |
| tests/forgery.tests, images.tests and torn_images.tests | Images that are forged, cut short, changed at any byte or mixed from two saves are refused, unless they keep the format's rules. |
| tests/refusals.tests | A refused call makes no difference to later handles and offsets. |
| savepoints.tests and region.tests | A resize or a request for space is refused only if no choice of free runs has room, and growing in place needs no more than the table of calls says. |
| test/rollback_work.sh, call_work.sh and save_work.sh | The work of a call, counted without a clock, grows by at most a tenth in a far larger heap. A rollback's is in proportion to the changes. |
| test/full_size.stet, large_images.stet and large_regions.stet | The largest region, a million blocks and a million nested savepoints work, in good time. |
| test/shrinking_memory.stet and memory_limit.stet | A change of size takes no more memory than this page says, from the system or against a limit. |
| test/importer.sh and readme.sh | The full import prints what it did before the package was tuned, and this page's examples print what they say. |
