# Notes

## Rules that must always hold
1. After a rollback, every block that I had when I opened the savepoint has its old offset, size and contents, and the blocks that I made since are gone.
2. A rollback never needs memory, so it works even in a full region. Its time depends on what I changed, and not on how much the heap holds.
3. No two blocks share a byte, and no space is reused while a rollback could bring its block back.
4. No space is lost. If I create and free a block in the same savepoint, I can use its space again at once, and I get back exactly what the heap said my uncommitted work was holding.
5. A call that's refused changes nothing, not even where later blocks go or what their handles are.
6. The handle of a block that's gone never reaches another block, and no handle from before a save ever reaches a different block or savepoint in the reopened heap.
7. A reopened heap has exactly the work that was committed when I saved, with the same handles, offsets, sizes and contents, and saving changes nothing.
8. Whatever bytes I reopen, I get a refusal or a heap that keeps every rule. An image that's part one save and part another is refused, whatever my blocks hold, but for a chance of about one in four billion or less. README.md gives the two limits: contents that are built to beat the checksum, and images of version 1.
9. Changing the region's size leaves every block with its handle, offset, size and contents, and changes the free space by exactly as much as the region.
10. If a heap would grant a size for its region, it would grant every larger one under 4 GiB.
11. Once I've made a region smaller, my heap never counts for more against a memory limit than it did before.

## Other rules
- `SavepointHeap.new` and `SavepointHeap.reopen` panic if the size that they're given is negative, or 4 GiB or more.
- A block may have a size of 0.
- A reopened heap may put new blocks and undo records elsewhere than the original would, and so may one after `resize_region`, even to the same size.
- Growing a region makes no free run shorter. The added space joins all the free space above the highest block, counting those that are held, even if undo records were in between.
- The runtime can go on counting a task's first small lists after they're freed, about 16 KiB in all. So the lists that `resize_region` works with can raise a task's total by that much, once, though the heap itself counts no more.
- Shrinking never moves a block.
- Once an older block has moved, later writes and resizes in the same savepoint need no undo records.
- A handle of all zeros never finds a block.
