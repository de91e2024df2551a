# Notes

## Open questions about the spec
None.

## Rules that must always hold
1. An original is never discarded. It reads as I wrote it until I change or remove it.
2. Every emptied file keeps a complete route back to stored data, whatever I edit or remove.
3. Editing an input never changes what an existing export reads as.
4. I never get rebuilt contents whose length or checksum differs from the recorded one.
5. Under pressure, what goes first is what frees the most blocks for the least rebuilding work, counting inputs that would need rebuilding too.
6. Old blocks are kept for as long as a recipe needs them, and no longer.
7. A write is refused only if dropping everything that can be remade wouldn't make room, and a refused write changes nothing.
8. An original only loses its name when I remove it, rename it, or put another original in its place. No export ever takes it.
9. A refused rename changes nothing.

## Other rules
- The disk is in memory, and nothing is saved. One whose used blocks don't fit in memory stops the program.
- Names are any text, compared exactly. There are no folders.
- `write`, and a `rename` of an original, replace whatever had the name, even an original.
- `derive`, and a `rename` of a derived file, refuse a name that an original has, and the refusal names that original. That holds even if the file is emptied, or was made from that original. A `rename` of a missing file is refused as missing, whatever the new name.
- `write` always takes new blocks. Only `write_at` shares blocks with the old version.
- `write_at` refuses a derived file, and an offset past the end, so files have no holes.
- Every write and edit makes a new version, even if no byte changes. A rename doesn't.
- A version id doesn't keep its version alive: only a name or a recipe does.
- A version id from another file system isn't detected, and nor is one that was issued after the copy that the caller has gone back to. It names whichever version has that number here, if any does.
- A recipe with no inputs is accepted, and counts as a route to stored data.
- The checksum is CRC-64, since the routine is trusted.
- An old version of a derived file, kept for another recipe, can be emptied like any other. An old version of an original can't.
- Only contents take blocks. Names and recipes take none.
- The caller states each recipe's work, in a unit of their choice.
- Dropping goes by the ratio of blocks to work, one file at a time, until there's room. No drop is undone, even if a later one would have been enough by itself.
- The work that counts is a file's own and that of its emptied inputs, once each. What a drop adds to the work of files that are already emptied doesn't count.
- Where many files have the same emptied inputs, choosing what to drop takes time in proportion to the number of files. README.md gives the limits.
- In a tie for dropping, the file with more blocks goes first, and then the older. A recipe with no work goes before all others, and a file with no blocks is never chosen.
- A file that has just been derived or rebuilt is put on the disk, and others are dropped for it, even ones that cost more to remake. If that can't make room, nothing is dropped and it stays emptied, so `derive` and `open` never fail for lack of space.
- An input that's rebuilt along the way is kept only if there are free blocks for it, and then stays even if the call fails. Otherwise it's held in memory until its last use in that call.
- A rebuild runs each recipe once, after its inputs. That's oldest first, unless a depth-first order would hold less in memory on a full disk. Its memory has no limit.
- After a mismatch or a failed routine, the file stays emptied, with its recipe, and can be opened again.
