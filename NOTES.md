# Notes
README.md explains the words that are used here, and gives the rules that aren't.

## Open questions about the spec
None.

## Rules that must always hold
1. An original is never discarded. It reads as I wrote it until I change or remove it, and only loses its name when I remove it, rename it, or put another original in its place.
2. Every emptied file keeps a complete route back to stored data, whatever I edit or remove.
3. Editing an input never changes what an existing export reads as.
4. Rebuilt contents are never returned, or given to a recipe, if their length or checksum differs from the recorded one.
5. Under pressure, what goes first is what frees the most blocks for the least rebuilding work, counting inputs that would need rebuilding too.
6. Old blocks are kept for as long as a recipe needs them, and no longer, even after a failed refresh.
7. A write is refused only if dropping everything that can be remade wouldn't make room.
8. A refused write, a refused rename and a skipped save change nothing at all.
9. A save that changes even one byte, or the length, is never skipped.
10. After a refresh succeeds, every file that I named is up to date, and reads as if made afresh from today's inputs.
11. A refresh never changes an original, a file that's up to date, or a file that it didn't need for those I named.
12. One refresh never runs a version's recipe twice, whether to remake or rebuild it.

## Other rules
**Names and versions**
- Names are any text, compared exactly. There are no folders.
- `write`, and a `rename` of an original, replace whatever had the name, even an original.
- When a derived file is refused an original's name, the refusal names that original. It's refused even if it's emptied, or was made from that original. A `rename` of a missing file is refused as missing, whatever the new name.
- A rename makes no version. It takes a file's old versions along, and those of the file that it replaces join them.
- A version id doesn't keep its version alive: only a name or a recipe does.
- Older and newer go by when a version was made, whatever has been renamed since.

**Saving**
- Only contents take blocks. Names and recipes take none.
- A `write` takes new blocks for all its bytes, and a `write_at` for all the blocks that it touches, even those whose bytes stay the same.
- `write_at` refuses a derived file, a missing one, and an offset past the end, even if it would change no byte. So files have no holes.
- Deriving and refreshing are never skipped for making the same bytes.

**Dropping and rebuilding**
- An old version of a derived file can be emptied like any other.
- A recipe with no work is dropped before all others, and a file with no blocks is never chosen. What a drop adds to the work of files that are already emptied doesn't count.
- Others are dropped for a file that has just been derived or rebuilt, even ones that cost more to remake.
- An input that's rebuilt along the way is put on the disk only if there are free blocks for it, and then stays even if the call fails.
- What's held in memory counts as emptied when choosing what to drop, and isn't put on the disk if blocks come free later.
- A rebuild runs its recipes oldest first, unless a depth-first order would hold less in memory on a full disk.
- After a mismatch or a failed routine, the file stays emptied, with its recipe, and can be opened again.

**Reports**
- The reports change nothing and run no recipe.
- A file is made from a version if its current version is. No version is made from itself, and nothing is made from one that no longer exists.
- The reports and a refresh's planning don't take time for every pair of files, or fail on a long chain. No other call is slowed by how many old versions a file has.

**Refreshing**
- `refresh` takes its names in turn, and brings each file's inputs up to date in the recipe's order.
- A remade step belongs where the old one did, and files that shared the old one share it. If the refresh fails, a new step that nothing uses goes.
- A refresh never rebuilds what was stored when it began.
- If several names are missing, the refusal names the first.
