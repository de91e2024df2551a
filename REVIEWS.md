# Reviews
The bugs in both reviews have been fixed, and the owner has settled each question as the program has it.

## 2027-01-09, at 1bbf00f
I called the package from another project, by `stet add`. I found two bugs, and no way to lose an original.

These all gave the right answers:
- 20,000 random histories of 250 calls against a model of my own, on disks of 0 to 39 blocks of 1 to 5 bytes. They had odd names, ties, skipped saves, renames over other files, circles, and routines that fail or give other bytes.
- The README's example, disks of 0 and 2^32 − 1 blocks, an edit past the 4 GiB mark of a file, an offset of 2^56, the largest work, and a routine that opens files in a second file system.
- Dropping, opening and refreshing a sheet of 100,000 inputs, and refreshing a chain of 40,000 on a full disk, each in half a second or less.

### Bugs, worst first
**1. On a full disk, one refresh rebuilds a shared input again for every file that uses it.**
- Input: a disk of 903 blocks of 4 bytes. Write "poster" and "logo", of one block each. Derive "render" from the poster (100 blocks, work 250), and 800 exports from the render and the logo (1 block each, work 5). Write a "scan" of 50 blocks, which empties the render. Write a new logo, and call `refresh(out_of_date(), run)`.
- Right: the render's recipe runs once. NOTES.md says that a rebuilt input which finds no free blocks is "held in memory until its last use in that call", and README.md called that proved. The README's limit on repeated rebuilding is only for new versions that don't fit at all, and here they all fit.
- Seen: it ran 800 times in that one call. With a render that takes 0.25 s, the refresh took 200 s. Without the scan it never runs. It also runs 800 times if the poster is what changed, or if the render is opened first. Refreshing 8,000 tiles of an emptied mosaic of 8,000 thumbnails ran 64,016,000 recipes, where 16,001 would do.
- The files come out right. The rule that each remaking follows `derive`'s rules can be read as allowing this, and tests/refresh_against_model.tests reads it so. I count it because a full disk is this package's ordinary state, and it costs minutes.

**2. A wrong rebuild is accepted if the file ends with its own CRC-64.**
- Input: write "poster" (`AAAAAAAA`). Derive "export" with a routine that returns `Mon `, the poster, and then a checksum of those 12 bytes, by `bytes.put_le64(crc.crc64(0, bytes))`. Empty it, and open it with the routine now stamping `Tue `.
- Right: `:mismatch`, as happens without that trailer. README.md says that if the routine gives other bytes, "a dropped file can't be opened until it does". A format that ends with its own checksum isn't a forgery.
- Seen: `open` returned `Tue AAAAAAAA` and its trailer, with no warning, and stored that as the same version. All three such files that I tried have the checksum `b66a73654282cac0`, so only their length is really checked.
- It takes both a routine that doesn't repeat itself and this very CRC, little-endian, at the file's end. SPEC.md's rule is met to the letter, since the checksums do match.

### For the owner to decide
Each of these follows the rules as they're written, but could hurt. The first four start from the ticket's poster, logo, render, web and thumb.
- **Should an editor that saves an export on closing cut it off from its original?** Write the render's own bytes over it, change the poster, and refresh all that's out of date. That succeeds and leaves nothing out of date, but web still shows the old poster, and the render can never be dropped. This is the open question in NOTES.md.
- **Should exports follow a name that's removed and written again?** Remove the poster and write a new one, as some editors do to save. Nothing is out of date, and web shows the old poster for good. The same happens after renaming the poster to a backup. README.md lists only the backup among its limits.
- **Should one circle stop a refresh of everything?** Derive "t1" from thumb and "t2" from "t1", remove "t1", and rename "t2" to thumb. That's just a two-stage touch-up, but it makes a circle. Now change the logo: `refresh(out_of_date(), run)` is refused, and web stays out of date too.
- **Should an unchanged save through a temporary name be skipped?** It puts all three exports out of date, as README.md says.
- **Should an edit take blocks for bytes that it doesn't change?** With 3 blocks available, a `write_at` of all 4 blocks of a file that a recipe names is refused as full, though only its last byte differs.
- **Should a version from an abandoned copy be refused?** After going back to an earlier copy, a recipe with such a version was silently given an unrelated file's bytes. You accepted this before.
- **Is dropping quick enough where files have different emptied inputs?** Dropping one of 8,000 tiles, each with its own emptied watermark, took 4.8 s. Dropping 20,000 frames of no work, each made from the two before, took 16 s. You accepted this before too.

## 2027-01-09, at fa4c123
The code is the same as in the review above, so its two bugs stand. I looked where it didn't, from another project. I found two more bugs, both of time, and the second of its bugs is wider than it says. I found no way to lose an original.

These all gave the right answers:
- `stet release` of a program that imports the package, and of one whose routine opens files in a second file system.
- A refresh whose routine waits and is canceled partway. It left no new step behind, and a second refresh finished the job.
- 5,000,000 rounds of saving through a temporary name, refreshing and opening on a small disk, in the same 13 MiB as 100,000 rounds. Writing 2,100 MiB and reading it back took 2,112 MiB.
- Dropping all of a chain of 20,000, with equal, rising, falling, zero and random work, in 40 ms or less.

### Bugs, worst first
Files have one block of 4 bytes and work 1, unless it says otherwise, and the routine does next to nothing.

**1. Listing the files with their sizes takes minutes once they're emptied.**
- Input: on a disk of 100,001 blocks, write a "photo" and derive a chain of 100,000 files, each from the one before, as in case 8 of the refresh ticket. Write a "scan" of 100,000 blocks, which empties them all. Then call `info(name)?.size` for each name in `list()`.
- Right: well under a second, as it is before the scan (31 ms). `info` is the only call that gives a file's size or state without opening it, and the demo lists a disk in just this way. Emptied files are this package's ordinary state, and README.md's "Speed" names no cost for `info`.
- Seen: 340 s. It needs no long chain. With the 8,000 tiles, emptied mosaic and emptied thumbnails of case 5 of the watermark ticket, a listing took 2 s, and with 40,000 it took 82 s. The answers are right.

**2. A refresh that has to drop tiles takes time for every pair of tile and thumbnail.**
- Input: on a disk of 80,005 blocks, make case 5 of the watermark ticket with 40,000 thumbnails and 40,000 tiles, and empty the thumbnails, the mosaic and the watermark. Write a "logo", and derive and empty 40,000 exports of it, each with work 1,000,000. Write a new logo, fill the free blocks with a scan, and refresh the exports in one call.
- Right: about a second. NOTES.md says that where many files have the same emptied inputs, choosing what to drop "takes time in proportion to the number of files", and README.md that "within a call" they share one visit. From the same state, `make_room(40_000)` drops all the tiles in 18 ms.
- Seen: 111 s, and 3 s with 8,000 of each. Each recipe ran just once, so this isn't the repeated rebuilding of the review above. The exports have nothing to do with the mosaic.
- Likewise, refreshing bug 1's chain after a new photo took 146 s with 2 blocks available, and 2.5 s with 100. It too ran each recipe once.
- "Each remaking costs what `derive` would" can be read as allowing both. I count it because the watermark ticket asked for this very stall to go.

**3. The earlier review's bug 2 is wider: the CRC-64 needn't be at the file's end.**
- Input: write "poster" (`AAAAAAAA`). Derive a file with a routine that returns `MAGIC`, then `Mon `, then `put_le64(crc.crc64(0, "Mon "))`, and then the poster. Empty it, and open it with the routine now stamping `Tue `, with that stamp's CRC.
- Right: `:mismatch`, as happens when the stamp has no CRC after it.
- Seen: `open` returned the `Tue ` bytes with no warning. So did a file that starts with the stamp and its CRC. A header or a record that's followed by its own CRC-64 can change unnoticed, where README.md only warns of a file that ends with one.

### For the owner to decide
Each of these follows the rules as they're written, but could hurt. The first four start from the ticket's poster, logo, render, web and thumb.
- **Should reusing a scratch name change what an export shows?** Derive "tmp" from the poster and "a" from "tmp". Then derive "tmp" from the logo, for another job. Now "a" is out of date, and refreshing all that's out of date remakes it from the logo: `axAAAAAAAA` became `axLL`. Its old recipe is gone. README.md doesn't say to remove a scratch file between jobs.
- **Should an export be able to keep an old version on purpose?** A before-and-after sheet of the poster's old and new versions is out of date as soon as it's made. Refreshing everything made it show the new poster twice, and freed the last copy of the old one.
- **Should one failing recipe hold up all the others?** Change the poster, and have the routine always fail on `t`. Every `refresh(out_of_date(), run)` stops at thumb, so web is never remade, and the failure doesn't name the file.
- **Should files that share a step still share it when they're refreshed one at a time?** That's how a caller would get past a failing recipe. With 800 exports of a removed render, it left 800 copies of the render, and 2,397 fewer free blocks. The next refresh of them all, in one call, ran the render 800 times and not once.
- **Is dropping quick enough where work differs from file to file, as measured times do?** README.md says that a call may start its visits again, but gives no times. Take an emptied mosaic with 40,000 stored thumbnails and as many tiles. One write that empties them all took 57 ms with equal work, and 3.6 s with work from 1 to 1,000. With 80,000 of each, every thumbnail's work different, and tiles of 1 to 100 blocks, `make_room` took 54 s.
- **Is it quick enough to open emptied files one after another?** README.md gives the cost of one refill, which adds up. Opening an emptied chain of 100,000 frames in order, with room for a tenth of them, took 184 s, though each recipe ran once.
