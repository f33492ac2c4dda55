# Notes

## Open questions
- **Does a commit have to be fast at any depth?** The spec only limits a rollback's time. Committing nested savepoints one by one can take the depth times the records, which matters at thousands of levels. Avoiding that needs the records sorted by the age of their blocks, and so larger records and slower writes.
- **Is it better to search for a run, or to refuse at once?** The spec doesn't limit an allocation's time, and a freed block has to be reusable at once. So a call searches the holes of about its size when there's nothing larger. Without the search it would take constant time, but could be refused though a run fits. A tree for each size would give both, with more code.
- **Should a handle from another heap be refused?** It isn't, and two heaps that had the same calls give out the same handles, for blocks and for savepoints. To tell them apart, `new` would need an id from its caller, or access to random numbers.
- **May tuning change where blocks are put?** The spec doesn't say where they go, but that decides offsets, held space and which calls are refused. So it counts as an answer, and stays as it is in tests/plain. If it may change, taking undo records by `reserve` in place of `reserve_high` cut the import's peak from 258 MiB to 143 MiB in a trial. That was without huge pages, and so about a tenth slower than today.
- **What counts as "space that uncommitted work is holding"?** New blocks come back on a rollback, postponed frees come back on a commit, and undo records come back either way. So the heap reports both outcomes, and the undo records' share, for all the open savepoints together.
- **May a savepoint be closed while others are open inside it?** The spec doesn't say. As in SQL, they're committed or rolled back with it.
- **How large may a region be?** The spec gives no size. Offsets are stored in 32 bits to keep headers small, so a region has to be under 4 GiB.

## Rules that must always hold
1. After a rollback, every block that I had when I opened the savepoint has its old offset, size and contents, and the blocks that I made since are gone.
2. A rollback never needs memory, so it works even in a full region. Its time depends on what I changed, and not on how much the heap holds.
3. No two blocks share a byte, and no space is reused while a rollback could bring its block back.
4. If I create and free a block in the same savepoint, I can use its space again at once.
5. No space is lost, and I get back exactly what the heap said my uncommitted work was holding.
6. A call that's refused changes nothing, and the handle of a block that's gone never reaches another block.

## Other rules
- `SavepointHeap.new` panics if its size is negative, or 4 GiB or more.
- A region's size is rounded down to a multiple of 16, and every offset is a multiple of 16. A block may have a size of 0.
- With no savepoint open, every change takes effect at once.
- A block that has moved takes 32 more bytes for as long as it exists, unless the move is rolled back. Shrinking never moves a block.
- Once an older block has moved, later writes and resizes in the same savepoint need no undo records.
- A refused call makes no difference to where later blocks go, or to their handles.
- Shrinking an older block needs an undo record, so it's refused in a full region.
- A handle of all zeros never finds a block.
- The closure given to `attempt` mustn't close a savepoint from outside it. If it does, `attempt` fails with `savepoint_closed`, and what the closure did stands.
