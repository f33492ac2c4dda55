# Reviews

## 2027-01-07, at 7f91467
**No bug was found.** Nothing that was tried lost data or gave an answer that SPEC.md, README.md or NOTES.md rules out.

### What was tried
All of it was through a separate program that added the package as README.md says.
- Ten million random steps in 25,000 heaps, beside a model written for this review. They mixed the calls that change a heap with nested savepoints, saves, reopenings and new region sizes near each limit. About 690,000 asked for a smaller size in a batch. Contents, offsets, handles, lists, free space and `held()` agreed throughout, and the added space always formed one run with the old end.
- The largest region: filling it in a batch, an empty block at its very end, an image of exactly 4 GiB, and shrinking it to 48 bytes.
- An image built by hand from README.md's format, with a moved block and the last serial that's allowed.
- Memory and time. A shrink hands the old region back, and 20,000 changes of size leak nothing. Moving undo records of 32 bytes to 64 KiB took 1.4 s at most, for up to two million.

### Gaps for the owner to decide, worst first
README.md or NOTES.md already names or implies each of these.

1. **In a batch, a size can be refused though a smaller one is granted.** In a heap of 4,096 bytes, make blocks of 128, 96, 0, 208 and 0 bytes, and free the second and fourth. Open a savepoint, and call `edit_bytes` on the first for 40, 56, 120, 40, 40 and 40 bytes. From there, `resize_region(720)` is granted, but 736 and 752 are refused as out of space. The ticket grants all three, and no other rule is in the way, since everything fits in 720. This is NOTES.md's second open question, which doesn't mention that a larger size can do worse. A caller who searches for the smallest size can be misled. It didn't come up in the random steps.
2. **In a batch, a size is refused though the listed blocks lie within it.** Make A of 16 bytes and B of 3,000, open a savepoint and free B. The list is just A, which ends at 48, but 48 and 3,072 are refused. With A alone, growing it to 3,000 and back to 16 in a savepoint gets 3,088 refused. The ticket grants these, but its other rules can't all hold then, so refusing looks right. This is NOTES.md's first open question.
3. **Growing can end the program, and lose the batch that it was meant to keep.** README.md advises doubling, but doubling 2 GiB panics, as a size of 4 GiB does for `new`. The program also stops if the system has no memory for a second region, even for a shrink: going from 1 GiB to 900 MiB did, with 1.5 GiB of address space. Neither is a refusal that the caller can catch.
4. **Handing back the spare end can take more memory than keeping it.** Ten blocks of 100 bytes in 1 GiB had 0.5 MiB resident. After `resize_region(512 << 20)` they had 516 MiB. README.md says that a region of that size is written in full.
5. **In a batch, a new size can take far longer than saving and reopening,** which is the ticket's measure and README.md's. With 2 GiB of uncommitted blocks it took 1.3 s against 1 ms, since an image leaves them out. With two million small undo records it took five times as long, where README.md says about three. Growing a full heap to 600 MiB, a MiB at a time, took 89 s, which README.md warns of.

The owner has already settled two more, and both were within README.md's figures. Committing 40,000 nested savepoints one by one took 2.2 s, and a refusal that searched 100,000 holes took 1.4 ms.
