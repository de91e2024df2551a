# Notes

## Open questions about the spec
None.

## Rules that must always hold
1. An original is never discarded. It reads as I wrote it until I change or remove it.
2. Every emptied file keeps a complete route back to stored data, whatever I edit or remove.
3. Editing an input never changes what an existing export reads as.
4. I never get rebuilt contents whose length or checksum differs from the recorded one.
5. Under pressure, what goes first is what frees the most blocks for the least rebuilding work, counting inputs that would need rebuilding too.
6. Old blocks are kept for as long as a recipe needs them, and no longer, even after a failed refresh.
7. A write is refused only if dropping everything that can be remade wouldn't make room, and a refused write changes nothing.
8. An original only loses its name when I remove it, rename it, or put another original in its place. No export ever takes it.
9. A refused rename changes nothing.
10. After a refresh succeeds, every file that I named is up to date, and reads as if made afresh from today's inputs.
11. A refresh never changes an original, a file that's up to date, or a file that it didn't need for those I named.
12. A save that changes even one byte, or the length, is never skipped.
13. A save that's skipped changes nothing at all.
14. One refresh never runs a version's recipe twice, whether to remake or rebuild it, and every rebuilt input is checked before it's used.

## Other rules
- The disk is in memory, and nothing is saved. One whose used blocks don't fit in memory stops the program.
- Names are any text, compared exactly. There are no folders.
- `write`, and a `rename` of an original, replace whatever had the name, even an original.
- `derive`, and a `rename` of a derived file, refuse a name that an original has, and the refusal names that original. That holds even if the file is emptied, or was made from that original. A `rename` of a missing file is refused as missing, whatever the new name.
- A `write` that isn't skipped takes new blocks for all its bytes. Only `write_at` shares blocks with the old version.
- `write_at` refuses a derived file, and an offset past the end, so files have no holes.
- A write or an edit that would leave an original with exactly the bytes that it has now is skipped, even on a full disk, and returns the version that the file has. That includes an edit of no bytes, and writing no bytes over an original that has none.
- Only the file's current bytes count for skipping, and not an earlier version's or another file's. Deriving, refreshing and renaming are never skipped for having the same bytes.
- An edit of a derived file, of a missing one or past the end is refused even if it would change no byte.
- An edit that isn't skipped takes blocks for all that it touches, even those whose bytes stay the same.
- A small edit of a large file takes time for the edit's bytes and not the file's, whether it's skipped or not.
- A version id doesn't keep its version alive: only a name or a recipe does.
- A version id from another file system isn't detected, and nor is one that was issued after the copy that the caller has gone back to. It names whichever version has that number here, if any does.
- A recipe with no inputs is accepted, and counts as a route to stored data.
- A wrong rebuild is refused whatever CRCs the file carries, and wherever they are. The routine is trusted, so forgeries needn't be caught.
- An old version of a derived file, kept for another recipe, can be emptied like any other. An old version of an original can't.
- Only contents take blocks. Names and recipes take none.
- The caller states each recipe's work, in a unit of their choice.
- Dropping goes by the ratio of blocks to work, one file at a time, until there's room. No drop is undone, even if a later one would have been enough by itself.
- The work that counts is a file's own and that of its emptied inputs, once each. What a drop adds to the work of files that are already emptied doesn't count.
- Where many files have the same emptied inputs, choosing what to drop takes time in proportion to the number of files, over a whole refresh as in one write. README.md gives the limits.
- In a tie for dropping, the file with more blocks goes first, and then the older. A recipe with no work goes before all others, and a file with no blocks is never chosen.
- A file that has just been derived or rebuilt is put on the disk, and others are dropped for it, even ones that cost more to remake. If that can't make room, nothing is dropped and it stays emptied, so `derive` and `open` never fail for lack of space.
- An input that's rebuilt along the way is kept only if there are free blocks for it, and then stays even if the call fails. Otherwise it's held in memory until its last use in that call.
- A rebuild runs each recipe once, after its inputs. That's oldest first, unless a depth-first order would hold less in memory on a full disk. Its memory has no limit.
- After a mismatch or a failed routine, the file stays emptied, with its recipe, and can be opened again.
- Writing, editing or deriving under a name that's in use makes a new version of that file, unless the save is skipped. A rename makes none.
- A rename takes a file's old versions along, and those of the file that it replaces join them.
- A removed file's versions belong to no file, even if its name is used again.
- An input is a *step* if it belongs to no file, or to the same file as the version that's made from it. Any other input is *superseded* if it isn't its file's current version, even if the bytes are the same.
- A derived version is out of date if any input is superseded or is itself out of date. An original never is.
- Describing a file, with its version, size, state and recipe, takes no time for what its inputs were made from. Its rebuilding work is a call of its own.
- The reports change nothing and run no recipe.
- An old version is one that's kept but has no name. Its blocks are those that it has on the disk and that no newer version shares, so an emptied one has none. Older and newer go by when a version was made, whatever has been renamed since.
- A file is made from a version if its current version is, at any depth. No version is made from itself, and nothing is made from one that no longer exists.
- `refresh` takes its names in turn. For a file that's out of date, it first brings each input's file up to date, in the recipe's order, and then remakes the file from their current versions, with the same command and work.
- A step stays as it is unless it's out of date. Then it's remade with no name, and belongs where the old one did.
- Nothing is remade twice in one refresh, so files that shared a step share the new one.
- Each remaking follows `derive`'s rules for freeing blocks and dropping, so a full disk never refuses it. It rebuilds only the inputs that are neither stored nor held.
- Whatever a refresh still needs and isn't on the disk is held in memory until its last use in that call: an input that it rebuilt, a file that it remade, or one that it dropped. So it never rebuilds what was stored when it began. That memory has no limit, but a long chain holds only a few links, and nothing is held after the call.
- What's held takes no blocks, counts as emptied when choosing what to drop, and isn't put on the disk if blocks come free later.
- As in any call, a refresh may empty other files for room, or refill an input that it rebuilds. That doesn't count as changing them.
- A refresh is refused before anything runs or changes if a name is missing, and names the first such. Otherwise it's refused if a file would have to be brought up to date before itself, and names a file on that circle.
- If the routine fails or a rebuilt input mismatches, a refresh stops. Files already remade stay so, the others keep their versions, and a new step that nothing uses goes.
- The reports and a refresh's planning don't take time for every pair of files, or fail on a long chain. No other call is slowed by how many old versions a file has.
