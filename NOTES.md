# Notes

## Open questions
- **What should happen when a forged image has all but used up the serials?** Each block, move and savepoint takes a 64-bit serial that's never reused, and an image says how many have been taken. One that says 2^63 or more is refused as a bad image, so that a reopened heap can't run out. No real heap gets there in centuries. But a forged image can say just under 2^63. Its heap works, and yet once that passes the limit, its own images are refused. Any limit has such an edge. With none, `allocate` and `savepoint` would have to be refused in an empty region, which breaks rule 4.

## Rules that must always hold
1. After a rollback, every block that I had when I opened the savepoint has its old offset, size and contents, and the blocks that I made since are gone.
2. A rollback never needs memory, so it works even in a full region. Its time depends on what I changed, and not on how much the heap holds.
3. No two blocks share a byte, and no space is reused while a rollback could bring its block back.
4. If I create and free a block in the same savepoint, I can use its space again at once.
5. No space is lost, and I get back exactly what the heap said my uncommitted work was holding.
6. A call that's refused changes nothing, and the handle of a block that's gone never reaches another block.
7. A reopened heap has exactly the work that was committed when I saved, with the same handles, offsets, sizes and contents, and saving changes nothing.
8. No handle from before the save ever reaches a different block or savepoint in the reopened heap.
9. Whatever bytes I reopen, I get a refusal or a heap that keeps every rule.

## Other rules
- `SavepointHeap.new` and `SavepointHeap.reopen` panic if the size that they're given is negative, or 4 GiB or more.
- A region's size is rounded down to a multiple of 16, and every offset is a multiple of 16. A block may have a size of 0.
- Where a new block or undo record goes is no promise, so long as the rules and the stated costs hold. A reopened heap may put them elsewhere than the original would.
- With no savepoint open, every change takes effect at once.
- A block that has moved takes 32 more bytes for as long as it exists, unless the move is rolled back. Shrinking never moves a block.
- Once an older block has moved, later writes and resizes in the same savepoint need no undo records.
- A refused call makes no difference to where later blocks go, or to their handles.
- Shrinking an older block needs an undo record, so it's refused in a full region.
- A handle of all zeros never finds a block.
- The closure given to `attempt` mustn't close a savepoint from outside it. If it does, `attempt` fails with `savepoint_closed`, and what the closure did stands.
- An image whose blocks overlap, or lie outside the region that it was saved from, is a bad image even if a larger size is asked for.
- An image shows how many serials have been taken, including by work that was freed or never committed. So two heaps with the same blocks may have different images.
