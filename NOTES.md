# Notes

## Rules that must always hold
1. After a rollback, every block that I had when I opened the savepoint has its old offset, size and contents, and the blocks that I made since are gone.
2. A rollback never needs memory, so it works even in a full region. Its time depends on what I changed, and not on how much the heap holds.
3. No two blocks share a byte, and no space is reused while a rollback could bring its block back.
4. If I create and free a block in the same savepoint, I can use its space again at once.
5. No space is lost, and I get back exactly what the heap said my uncommitted work was holding.
6. A call that's refused changes nothing, and the handle of a block that's gone never reaches another block.
7. A reopened heap has exactly the work that was committed when I saved, with the same handles, offsets, sizes and contents, and saving changes nothing.
8. No handle from before the save ever reaches a different block or savepoint in the reopened heap.
9. Whatever bytes I reopen, I get a refusal or a heap that keeps every rule.
10. Changing the region's size leaves every block with its handle, offset, size and contents.
11. When the region's size changes, the free space changes by exactly as much.
12. An image that's part one save and part another is refused, whatever my blocks hold, but for a chance of about one in four billion or less. README.md gives the two limits: contents that are built to beat the checksum, and images of version 1.
13. If a heap would grant a size for its region, it would grant every larger one under 4 GiB.
14. Once I've made a region smaller, my heap never counts for more against a memory limit than it did before.

## Other rules
- `SavepointHeap.new` and `SavepointHeap.reopen` panic if the size that they're given is negative, or 4 GiB or more.
- A region's size is rounded down to a multiple of 16, and every offset is a multiple of 16. A block may have a size of 0.
- Where a new block or undo record goes is no promise, so long as the rules and the stated costs hold. A reopened heap may put them elsewhere than the original would, and so may one after `resize_region`, even to the same size.
- Growing a region makes no free run shorter. The added space joins all the free space above the highest block, counting those that are held, even if undo records were in between.
- The runtime can go on counting a task's first small lists after they're freed, about 16 KiB in all. So the lists that `resize_region` works with can raise a task's total by that much, once, though the heap itself counts no more.
- With no savepoint open, every change takes effect at once.
- A block that has moved takes 32 more bytes for as long as it exists, unless the move is rolled back. Shrinking never moves a block.
- Once an older block has moved, later writes and resizes in the same savepoint need no undo records.
- A refused call makes no difference to where later blocks go, or to their handles.
- Shrinking an older block needs an undo record, so it's refused in a full region.
- A handle of all zeros never finds a block.
- The closure given to `attempt` mustn't close a savepoint from outside it. If it does, `attempt` fails with `savepoint_closed`, and what the closure did stands.
- An image whose blocks overlap, or lie outside the region that it was saved from, is a bad image even if a larger size is asked for.
- An image shows how many serials have been taken, including by work that was freed or never committed. So two heaps with the same blocks may have different images.
