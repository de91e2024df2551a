# Notes

## Open questions about the spec
- **Is the disk saved anywhere?** The spec speaks of simulated blocks, so the whole file system lives in memory.
- **What is "the most blocks for the least work"?** It's taken as a ratio. The contents with the most blocks per unit of work go first, one at a time, until there's room. That isn't always the cheapest set that would make just enough room.
- **Whose work counts?** A file's own recipe, and once each the emptied inputs that it would have to rebuild. What a drop adds to the cost of files that are already empty isn't counted.
- **Who measures work?** The caller states it in each recipe, in a unit of their choice.

## Rules that must always hold
1. An original is never discarded. It reads as I wrote it until I change or remove it.
2. Every emptied file keeps a complete route back to stored data, whatever I edit or remove.
3. Editing an input never changes what an existing export reads as.
4. I never get rebuilt contents whose length or checksum differs from the recorded one.
5. Under pressure, what goes first is what frees the most blocks for the least rebuilding work, counting inputs that would need rebuilding too.
6. Old blocks are kept for as long as a recipe needs them, and no longer.
7. A write is refused only if dropping everything that can be remade wouldn't make room, and a refused write changes nothing.
