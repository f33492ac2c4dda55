# Reviews

## 2027-01-07, at 7f91467
**No bug was found.** Nothing that was tried lost data or gave an answer that SPEC.md, README.md or NOTES.md rules out.

### What was tried
All of it was through a separate program that added the package as README.md says.
- Ten million random steps in 25,000 heaps, beside a model written for this review. They mixed the calls that change a heap with nested savepoints, saves, reopenings and new region sizes near each limit. About 690,000 asked for a smaller size in a batch. Contents, offsets, handles, lists, free space and `held()` agreed throughout, and the added space always formed one run with the old end.
- The largest region: filling it in a batch, an empty block at its very end, an image of exactly 4 GiB, and shrinking it to 48 bytes.
- An image built by hand from README.md's format, with a moved block and the last serial that's allowed.
- Memory and time. A shrink hands the old region back, and 20,000 changes of size leak nothing. Moving undo records of 32 bytes to 64 KiB took 1.4 s at most, for up to two million.

### Gaps for the owner to decide, worst first
README.md or NOTES.md already names or implies each of these.

1. **In a batch, a size can be refused though a smaller one is granted.** In a heap of 4,096 bytes, make blocks of 128, 96, 0, 208 and 0 bytes, and free the second and fourth. Open a savepoint, and call `edit_bytes` on the first for 40, 56, 120, 40, 40 and 40 bytes. From there, `resize_region(720)` is granted, but 736 and 752 are refused as out of space. The ticket grants all three, and no other rule is in the way, since everything fits in 720. This is NOTES.md's second open question, which doesn't mention that a larger size can do worse. A caller who searches for the smallest size can be misled. It didn't come up in the random steps.
2. **In a batch, a size is refused though the listed blocks lie within it.** Make A of 16 bytes and B of 3,000, open a savepoint and free B. The list is just A, which ends at 48, but 48 and 3,072 are refused. With A alone, growing it to 3,000 and back to 16 in a savepoint gets 3,088 refused. The ticket grants these, but its other rules can't all hold then, so refusing looks right. This is NOTES.md's first open question.
3. **Growing can end the program, and lose the batch that it was meant to keep.** README.md advises doubling, but doubling 2 GiB panics, as a size of 4 GiB does for `new`. The program also stops if the system has no memory for a second region, even for a shrink: going from 1 GiB to 900 MiB did, with 1.5 GiB of address space. Neither is a refusal that the caller can catch.
4. **Handing back the spare end can take more memory than keeping it.** Ten blocks of 100 bytes in 1 GiB had 0.5 MiB resident. After `resize_region(512 << 20)` they had 516 MiB. README.md says that a region of that size is written in full.
5. **In a batch, a new size can take far longer than saving and reopening,** which is the ticket's measure and README.md's. With 2 GiB of uncommitted blocks it took 1.3 s against 1 ms, since an image leaves them out. With two million small undo records it took five times as long, where README.md says about three. Growing a full heap to 600 MiB, a MiB at a time, took 89 s, which README.md warns of.

The owner has already settled two more, and both were within README.md's figures. Committing 40,000 nested savepoints one by one took 2.2 s, and a refusal that searched 100,000 holes took 1.4 ms.

## 2027-01-07, at 54361fc
**No bug was found.** The review above is mostly about `resize_region`, so this one looked at `attempt`, lent bytes, high offsets, the costs that README.md states, and images that are used as checkpoints.

### What was tried
Apart from running the demo and bench/main.stet, all of it was through a separate program that added the package as README.md says.
- Five million random steps beside a new model, with about 490,000 calls of `attempt`. Those nested, left savepoints open, and failed by choice or for lack of space. Four million steps were at the very top of a 4 GiB region or across the 2 GiB mark. The rest were in four copies of one heap, made in a batch and each given to a task. Contents, offsets and lists agreed throughout, each failed attempt restored the free space and `held()`, and no space was lost.
- About 7,000 calls with sizes and positions from the smallest Int to the largest, at three depths, on moved and unmoved blocks. Each refusal gave the right `Problem`, and left the image, the free space and `held()` as they were.
- An undo record of 2 GiB, and growing a block in place to nearly 4 GiB.
- Copying between blocks and within one, and changing a lent part in several ways. Each loan made one undo record, and nothing copied the heap by accident. The compiler refuses to keep a lent part across `savepoint()`, or a block's bytes across `free`.
- Times for saving, listing and reopening a million blocks whose ages ran against their offsets or were shuffled, for saving blocks spaced by powers of two, and for saving with eight million undo records on one block. None took over 1.5 s. Appending 200,000 handles to lists, as the demo does, took under 40 ms.
- An image inside a block, two images joined, an image with a second checksum, and one of all zeros. The first reopens, and the others are refused.

### Gaps for the owner to decide, worst first
1. **After going back to a checkpoint, a stale handle can reach a new block.** Save an empty heap, make B, and then replace the heap with `reopen(image)`. Make C, "Cyd". Now B's handle equals C's: it reads "Cyd", and freeing it frees C. README.md says that such a handle counts as another heap's, and those aren't refused. But this needs only one heap at a time, and the first new block collides. Going back by a rollback has no such risk.
2. **A torn image can be accepted if its blocks hold images.** Make blocks A, one of 8,192 bytes, and B. Store an image of a heap that holds "100" in A, and one of "000" in B, and save. Swap A's and B's contents by two writes, and save again. The second image's first 4,096 bytes and the rest of the first, as an interrupted overwrite of a file could leave, reopen with "000" in both. The heap was never in that state. The checksum is the one that README.md documents, but a CRC-32 can't tell apart two runs of one length that each end in their own CRC-32. A caller who replaces the file atomically is safe.
3. **An `attempt` that fails can keep its work, and hide its failure.** Open a savepoint, and in an `attempt`, write "half" to a block, commit that savepoint and fail with an error of your own. The write stays, and the caller doesn't get that error. NOTES.md forbids such a closure and gives this outcome, but README.md doesn't mention it.
4. **Freeing an older block holds space that no rollback could need.** In 4,096 bytes, make A of 16 bytes and another block of 0. Open a savepoint, grow A to 3,000, which moves it, and free it. A new block of 3,000 is refused, with 944 bytes free, though a rollback only needs A's first 48. If A is shrunk to 16 before the free, the new block fits. `held()` counts the space, and SPEC.md only promises reuse for a block that was made in the savepoint.
5. **Growing back over cut-off bytes can cost more than README.md suggests.** In 112 bytes, fill a block of 16 with text and shrink it to 3, with no savepoint open. Open one, and grow the block to 4. That's refused with 64 bytes free, which is 32 and a write of that one byte. It needs 80, and after saving and reopening just 32. README.md's "a write's worth" doesn't say that it's rounded up to the end of the 16 bytes, or that a shrink from before the savepoint counts.
6. **A refused `resize` can take time in proportion to the size.** In 1 GiB and 64 bytes, make a block of 1 GiB of zeros, open a savepoint and shrink it to 0. Each try at growing it back is refused after 0.5 s, against 0.6 ms for 1 MiB. It fills and copies nothing, and isn't one of README.md's three exceptions to constant time.
