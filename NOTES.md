# Notes

## Open questions about the spec
- **Is the disk saved anywhere?** The spec speaks of simulated blocks, so the whole file system lives in memory.
- **What is "the most blocks for the least work"?** It's taken as a ratio. The contents with the most blocks per unit of work go first, one at a time, until there's room. That isn't always the cheapest set that would make just enough room: a write of 10 blocks can drop nine small files, and then a large one that would have done by itself. The alternative is to spare those that turn out not to be needed.
- **Whose work counts?** A file's own recipe, and once each the emptied inputs that it would have to rebuild. What a drop adds to the cost of files that are already empty isn't counted. Counting it would favor keeping a render that has many emptied previews.
- **Who measures work?** The caller states it in each recipe, in a unit of their choice.
- **May a cheap file push out a dear one?** A file that has just been derived or rebuilt is always put on the disk, so a preview with a work of 1 can empty a render with a work of 1,000,000. The alternative is to weigh the new file too, and rebuild it on every open if it loses.
- **Should a dear input be kept once it's rebuilt?** It's only kept in free blocks, so on a full disk each emptied preview that's opened runs the render again. The alternative is to drop cheaper files for it.
- **Should an id from another file system be refused?** An id is only a number, so it silently names whichever version has that number here. So does one that was issued before the caller went back to an earlier copy of the file system. To tell them apart, `new` would need randomness, or a label from the caller.
- **Is a recipe with no inputs a route to stored data?** It's accepted, as for a generated pattern. But if its routine reads something outside, such as a scanner, the only copy can be dropped. The alternative is to refuse such recipes.
- **Could anyone want to forge a checksum?** CRC-64 only catches accidents. If the routine isn't trusted, it should be a slower hash, such as SHA-256.

## Rules that must always hold
1. An original is never discarded. It reads as I wrote it until I change or remove it.
2. Every emptied file keeps a complete route back to stored data, whatever I edit or remove.
3. Editing an input never changes what an existing export reads as.
4. I never get rebuilt contents whose length or checksum differs from the recorded one.
5. Under pressure, what goes first is what frees the most blocks for the least rebuilding work, counting inputs that would need rebuilding too.
6. Old blocks are kept for as long as a recipe needs them, and no longer.
7. A write is refused only if dropping everything that can be remade wouldn't make room, and a refused write changes nothing.
8. An original only loses its name when I remove it, rename it, or put another original in its place. No export ever takes it.
9. A refused rename changes nothing.

## Other rules
- Names are any text, compared exactly. There are no folders.
- `write`, and a `rename` of an original, replace whatever had the name, even an original.
- `derive`, and a `rename` of a derived file, refuse a name that an original has, and the refusal names that original. That holds even if the file is emptied, or was made from that original. A `rename` of a missing file is refused as missing, whatever the new name.
- `write` always takes new blocks. Only `write_at` shares blocks with the old version.
- `write_at` refuses a derived file, and an offset past the end, so files have no holes.
- Every write and edit makes a new version, even if no byte changes. A rename doesn't.
- A version id doesn't keep its version alive: only a name or a recipe does.
- An old version of a derived file, kept for another recipe, can be emptied like any other. An old version of an original can't.
- Only contents take blocks. Names and recipes take none.
- Where many files have the same emptied inputs, choosing what to drop takes time in proportion to the number of files. README.md gives the limits.
- In a tie for dropping, the file with more blocks goes first, and then the older. A recipe with no work goes before all others, and a file with no blocks is never chosen.
- A file that has just been derived or rebuilt is put on the disk, and others are dropped for it, even ones that cost more to remake. If that can't make room, nothing is dropped and it stays emptied, so `derive` and `open` never fail for lack of space.
- An input that's rebuilt along the way is kept only if there are free blocks for it, and then stays even if the call fails. Otherwise it's held in memory until its last use in that call.
- A rebuild runs each recipe once, after its inputs. That's oldest first, unless a depth-first order would hold less in memory on a full disk.
- After a mismatch or a failed routine, the file stays emptied, with its recipe, and can be opened again.
