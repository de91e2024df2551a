# Reviews

## 2027-01-09, at 1bbf00f
I called the package from another project, by `stet add`. I found two bugs, and no way to lose an original.

These all gave the right answers:
- 20,000 random histories of 250 calls against a model of my own, on disks of 0 to 39 blocks of 1 to 5 bytes. They had odd names, ties, skipped saves, renames over other files, circles, and routines that fail or give other bytes.
- The README's example, disks of 0 and 2^32 − 1 blocks, an edit past the 4 GiB mark of a file, an offset of 2^56, the largest work, and a routine that opens files in a second file system.
- Dropping, opening and refreshing a sheet of 100,000 inputs, and refreshing a chain of 40,000 on a full disk, each in half a second or less.

### Bugs, worst first
**1. On a full disk, one refresh rebuilds a shared input again for every file that uses it.**
- Input: a disk of 903 blocks of 4 bytes. Write "poster" and "logo", of one block each. Derive "render" from the poster (100 blocks, work 250), and 800 exports from the render and the logo (1 block each, work 5). Write a "scan" of 50 blocks, which empties the render. Write a new logo, and call `refresh(out_of_date(), run)`.
- Right: the render's recipe runs once. NOTES.md says that a rebuilt input which finds no free blocks is "held in memory until its last use in that call", and README.md called that proved. The README's limit on repeated rebuilding is only for new versions that don't fit at all, and here they all fit.
- Seen: it ran 800 times in that one call. With a render that takes 0.25 s, the refresh took 200 s. Without the scan it never runs. It also runs 800 times if the poster is what changed, or if the render is opened first. Refreshing 8,000 tiles of an emptied mosaic of 8,000 thumbnails ran 64,016,000 recipes, where 16,001 would do.
- The files come out right. The rule that each remaking follows `derive`'s rules can be read as allowing this, and tests/refresh_against_model.tests reads it so. I count it because a full disk is this package's ordinary state, and it costs minutes.

**2. A wrong rebuild is accepted if the file ends with its own CRC-64.**
- Input: write "poster" (`AAAAAAAA`). Derive "export" with a routine that returns `Mon `, the poster, and then a checksum of those 12 bytes, by `bytes.put_le64(crc.crc64(0, bytes))`. Empty it, and open it with the routine now stamping `Tue `.
- Right: `:mismatch`, as happens without that trailer. README.md says that if the routine gives other bytes, "a dropped file can't be opened until it does". A format that ends with its own checksum isn't a forgery.
- Seen: `open` returned `Tue AAAAAAAA` and its trailer, with no warning, and stored that as the same version. All three such files that I tried have the checksum `b66a73654282cac0`, so only their length is really checked.
- It takes both a routine that doesn't repeat itself and this very CRC, little-endian, at the file's end. SPEC.md's rule is met to the letter, since the checksums do match.

### For the owner to decide
Each of these follows the rules as they're written, but could hurt. The first four start from the ticket's poster, logo, render, web and thumb.
- **Should an editor that saves an export on closing cut it off from its original?** Write the render's own bytes over it, change the poster, and refresh all that's out of date. That succeeds and leaves nothing out of date, but web still shows the old poster, and the render can never be dropped. This is the open question in NOTES.md.
- **Should exports follow a name that's removed and written again?** Remove the poster and write a new one, as some editors do to save. Nothing is out of date, and web shows the old poster for good. The same happens after renaming the poster to a backup. README.md lists only the backup among its limits.
- **Should one circle stop a refresh of everything?** Derive "t1" from thumb and "t2" from "t1", remove "t1", and rename "t2" to thumb. That's just a two-stage touch-up, but it makes a circle. Now change the logo: `refresh(out_of_date(), run)` is refused, and web stays out of date too.
- **Should an unchanged save through a temporary name be skipped?** It puts all three exports out of date, as README.md says.
- **Should an edit take blocks for bytes that it doesn't change?** With 3 blocks available, a `write_at` of all 4 blocks of a file that a recipe names is refused as full, though only its last byte differs.
- **Should a version from an abandoned copy be refused?** After going back to an earlier copy, a recipe with such a version was silently given an unrelated file's bytes. You accepted this before.
- **Is dropping quick enough where files have different emptied inputs?** Dropping one of 8,000 tiles, each with its own emptied watermark, took 4.8 s. Dropping 20,000 frames of no work, each made from the two before, took 16 s. You accepted this before too.
