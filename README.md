# remake

A Stet package: a file system that frees space by dropping the contents of files that can be made again, such as previews and exports. It keeps their names and recipes, and rebuilds them when they're opened. Its disk is simulated, in memory, and nothing is saved. A disk whose used blocks don't fit in memory stops the program.

Add it to a program with `stet add PATH_TO_THIS_FOLDER studio/remake`.

```stet
import studio/remake { FileSystem, Recipe }

// Your routine runs the recipes. It's given a command, and the contents of the recipe's inputs.
fn run(command: Str, inputs: [List<u8>]) -> List<u8> {
  if command == "shout" { inputs[0].upper_ascii() } else { inputs[0] }
}

fn main() {
  var files = FileSystem.new(4, block_size: 8)  // A disk of four blocks.
  motto = files.write("motto", "less")
  files.derive("banner", Recipe { command: "shout", inputs: [motto], work: 10 }, run)

  files.write("motto", "more")             // The old version stays, since the banner needs it.
  files.write("scan", "sixteen bytes...")  // This needs the banner's block, so that's emptied.
  Console.print(files.open("banner", run).utf8_lossy())  // This rebuilds it, and prints LESS.
}
```

**Your routine has to give the same bytes for the same command and inputs.** If it doesn't, a dropped file can't be opened until it does. So put all settings in the command, and save anything with a timestamp or randomness in it as an original. The routine may fail, and its failure is passed on to you.

**Only give a file system the versions that it returned.** One from another file system isn't detected, and may name an unrelated file. If you go back to an earlier copy of a file system, the same goes for a version that was issued after that copy was made.

| Call | What it does |
|-|-|
| `FileSystem.new(capacity, block_size)` | Makes an empty disk of up to 2^32 − 1 blocks, of 4,096 bytes by default. A block takes memory once it's first used. |
| `write(name, bytes)` | Saves an original, and returns its version. It's skipped if that original already has just those bytes. |
| `write_at(name, offset, bytes)` | Edits or extends an original, and returns its new version, which shares the untouched blocks with the old one. It's skipped if it would change no byte, nor the length. |
| `derive(name, recipe, run)` | Runs a recipe, records the length and checksum (XXH64) of what it makes, and returns the new file's version. |
| `open(name, run)` | Returns a file's contents, rebuilding it and its inputs if they were dropped. |
| `remove(name)`, `rename(name, new_name)` | Remove or rename a file. What other recipes need of it stays. To give an original's name to a derived file, by `rename` or `derive`, remove the original first. |
| `make_room(count)` | Drops contents until that many blocks are free, as the calls above do when they need to. |
| `drop_contents(name)` | Empties one derived file. |
| `list()`, `version(name)`, `info(name)` | Give the names, a file's version, and its size, state and recipe. |
| `rebuild_work(name)` | Gives the work of a file's recipe and of the emptied inputs that it would have to rebuild, or none for an original or a missing file. |
| `out_of_date()` | Gives the sorted names of the files that are out of date. |
| `old_versions()` | Lists the versions that are kept but have no name, oldest first. Each has its file's name if any, its state, and its blocks on the disk that no newer version shares. |
| `made_from(version)` | Gives the sorted names of the files that are made from a version, at any depth. |
| `refresh(names, run)` | Brings those files up to date, each after its inputs, and returns the names of the files that it remade, in order. |
| `free_blocks()`, `available_blocks()` | Count the blocks that are free now, and that would be with everything dropped. |

A recipe's `work` is your estimate of one run, in any unit, such as milliseconds. What's dropped first is what has the most blocks per unit of work, counting the emptied inputs that it would have to rebuild too. errors.stet lists the refusals, and NOTES.md has the finer rules.

demo/main.stet is a longer example: `stet build demo/main.stet -o tmp/demo && tmp/demo`.

## Saves that change nothing
A `write` or a `write_at` that would leave an original with exactly the bytes that it has now is skipped. It returns the version that the file already has, takes no block, drops nothing and puts nothing out of date, so it succeeds on a full disk too. Only the file's current bytes count, so going back to an earlier version's makes a new version. There are two limits:
- **A save through a temporary name is never skipped.** Writing "tmp" and renaming it over "poster" takes new blocks and puts the poster's exports out of date, even with the same bytes. Write to "poster" itself.
- **A write over a derived file is never skipped.** Even with the same bytes it makes that file an original, so that what you saved can't be dropped or refreshed, and puts what's made from it out of date.

## Keeping files up to date
An export goes on reading as it did when its inputs change, and keeps their old versions on the disk. `files.refresh(files.out_of_date(), run)` remakes all such exports from today's inputs, and the old versions go once nothing needs them.

Writing, editing or deriving under a name that's in use makes a new version of that file, unless the save is skipped. So does renaming another file over it, so you can save through a temporary name. A file is out of date if one of its inputs is no longer its file's current version, or is itself out of date. An input that belongs to a removed file, or to the same file as what's made from it, is a *step*. It never counts as replaced, and is remade with no name if it's out of date.

One refresh runs no version's recipe twice, even on a full disk. What it still needs and can't keep on the disk, it holds in memory until its last use. That takes no blocks, and nothing is held after the call, so give one call all your names.

If your routine fails or a rebuilt input mismatches, a refresh stops, and what it had remade stays so. These are its limits, and what to do instead:
- **Exports keep an original that you remove and write again.** The new one is another file, so they read as the old one and aren't out of date. Write over the original, or rename the new one over it, without removing it first.
- **Exports follow a file that's renamed as a backup.** If you rename "poster" to "poster.bak" and write a new "poster", the exports belong with the backup, and aren't out of date. Write the backup as a copy, and then write over the poster.
- **Exports follow a scratch name to its next job.** If you derive "print" from "tmp", and then reuse "tmp" for another job, a refresh remakes "print" from the second job's file. Remove "tmp" after each job, or give each job a name of its own.
- **A before-and-after sheet loses its "before".** A sheet of a poster's old and new versions is out of date at once, and refreshing it gives the new one twice. Before you change the poster, write a copy under another name, and make the sheet from that copy.
- **Circles can't be refreshed.** If you derive "render" again from "web", which was made from "render", each would have to be brought up to date before the other. They stay out of date, and a refresh that needs them is refused as `:circle`, before it remakes anything. Removing "web" doesn't help, since it stays as a step. Derive "render" from something else, or remove it.
- **A touch-up through two scratch names makes a circle.** That's deriving "t1" from "thumb" and "t2" from "t1", and renaming "t2" over "thumb", even if you remove "t1". Derive every stage under one scratch name, or under "thumb" itself.
- **One circle or failing recipe holds up a refresh of everything.** A circle stops the whole call, and a failing recipe all that comes after it. Leave that file, and those that are made from it, out of the names. A `:circle` names a file, but your routine's failure doesn't, so put the command in it.
- **Files that are refreshed in separate calls stop sharing a step.** Each call makes its own copy, which takes blocks and is remade separately from then on. Refresh them in one call, or keep the name of the file that they share.

## What's proved
These hold for every disk and block size, whatever bytes your routine returns, and if it fails.

**Your data**
- Opening an original always succeeds, and gives the bytes that you wrote, with each of your edits in its place.
- A `write` or a `write_at` is skipped just when it would leave an original's bytes and length as they are. Then it succeeds, returns the version that the file has, and changes nothing at all. Any other that succeeds makes a new version.
- A call only changes the files that you asked it to, or that a refresh needed. Every other file stays as it was, and so does each old version that's kept for a recipe: an original keeps its bytes, and a derived file its recipe, length and checksum. Emptying or refilling a derived file doesn't count as a change. No original is ever emptied.
- An original only loses its name when you remove it, rename it, or put another original in its place. No call gives that name to a derived file. `rename` is refused just when it would do that, or its file is missing.
- Every emptied file has a complete route back to stored data: each version that its recipe names still exists, and either has blocks on the disk that hold its bytes, or has such a route itself. A recipe with no inputs is its own route.
- `derive` records the length and checksum of what your routine made.
- Your routine is given just the versions that a recipe names, in order, however their files have been edited since. An original comes byte for byte, and a derived input with its recorded length and checksum.

**What's out of date**
- A version that's kept stays with its file, unless a rename takes it along or a removal leaves it with none.
- `out_of_date` lists just the files that are out of date, and `made_from` just those that are made from its version. `old_versions` lists just the versions that are kept with no name, each with the right file and number of blocks.
- After a refresh succeeds, every file that you named is up to date. One that was remade has its old command and work, and names today's inputs: each input file's current version, or the same step, remade first if that was out of date too.
- A refresh, even one that fails, only changes derived files that were out of date, and that you named or that had to be brought up to date before those. It returns just the names of the files that it changed.
- One refresh never runs a version's recipe twice, whether to remake or rebuild it, and even if it fails.
- A refresh checks rebuilt inputs and drops contents by the same rules as `derive`, and a full disk never refuses it.
- A refresh only fails if your routine fails, a rebuilt input mismatches, one of your names is missing, or they're all there and lead to a circle. In the last two cases nothing has run or changed, and the refusal names the missing file, or one on the circle.

**Space**
- A block is in use just when a needed version has it, even after a failed refresh. A version is needed while it has a name, or is an input of one that's needed.
- `available_blocks` is all of the disk but the blocks of needed originals.
- A `write` that isn't skipped is refused just when the originals that it would leave take too many blocks. `make_room` is refused just when it needs more blocks than are available, and so is a `write_at` that's valid and isn't skipped. A refused `write`, `write_at`, `rename`, `make_room` or `drop_contents` changes nothing at all.
- `derive` and `open` never fail for lack of space, and leave their file stored if any dropping could make it fit.
- Whatever is dropped for room has, at that moment, the most blocks per unit of work, counting each emptied input that it would have to rebuild once. A tie goes to the larger, and then the older.
- Contents are only dropped while a call is short of blocks, and only if dropping can give it enough, unless you ask by `drop_contents`. `remove` and `rename` drop none. A drop isn't undone if a later, larger one would have been enough by itself.
- A rebuilt input that finds too few free blocks is held in memory until its last use in that call, and no longer. So is whatever a refresh still needs and has dropped, or has remade with no room for it.

**Describing a file**
- `info` looks up no version but its file's own.
- `rebuild_work` gives the work that dropping goes by, and none just for an original or a missing file.

**Where the proofs stop**
- They're about calls that return or fail, and don't rule out a panic or an endless loop.
- Of a derived file's bytes they know the length and 64-bit checksum, and no more. So other bytes with the same length and checksum would be accepted, and a routine could forge those.
- They see your routine only through `call_routine` in store/running.stet, which is one line, and take the claims of Stet's own library as given.

The claims are in remake.stet, and on the types of the other modules. terms/ defines most of their words, and proofs/ has most of the lemmas. `stet doc FILE --code` prints a module without its proofs.

## What's checked on every call
- What your routine rebuilds, whether it's the file or one of its inputs, is compared with the recorded length and checksum. It's proved that nothing gets round that check: a derived file's blocks only ever hold bytes that match, and `open` returns no others. It's also proved that a mismatch is never a false alarm: what's compared is what your routine has just made from that version's own recipe.

## What's only tested
Most of these are compared with a plain model, over generated and long random histories.
- That a routine which repeats itself rebuilds an export to the very same bytes, and that `open` and `derive` run each recipe once.
- That other bytes get another checksum, whatever CRCs a file carries (tests/checksums.tests).
- That a refreshed file reads as your routine makes it from today's inputs, and the order of remaking. tests/refresh_against_model.tests also compares which recipes run, and what's on the disk.
- That a missing name or a circle is always refused before anything runs, and that a failed refresh keeps what it had remade.
- The limits of keeping files up to date, and what to do instead (tests/limits.tests).
- That the reports are in order and have no repeats, and an old version's state.
- That no call panics or hangs. tests/real_sizes.tests and test/large_disk.stet try real block sizes, a disk of 70,000 blocks, and a block that 300 versions share.
- Which rebuilt inputs stay on the disk.
- How long it takes to choose what to drop. tests/scale.tests puts 40,000 files behind the same emptied inputs, and tests/stalls.tests drops such files in a refresh.
- How long `info` takes. tests/stalls.tests describes 100,000 files whose inputs are emptied.
- That a skipped edit takes no time for the rest of its file. tests/skipping.tests edits each block of 64 MiB.
- How long the reports, a refresh and a rename take. tests/refresh_scale.tests has chains of 100,000 files, and a file with as many versions.
- How much a rebuild holds in memory at once. On a full disk, tests/memory.tests has a batch rebuilt one photo at a time, in whatever order its files were made. test/large_chain.stet refreshes 1,000 links of 1 MiB, which took 14 MiB when measured by hand.
- Which refusal you get and what it says, what `list` and `info` report, and the default block size.

## Speed
These are from bench/main.stet, on one core, with a routine that does next to nothing.

| Job | Time |
|-|-|
| Write 64 MiB to new blocks, read it, or rebuild and check it | 45 ms, 6 ms, 17 ms |
| Add or open one of 500,000 small files, on a full disk | 2 µs, 3 µs |
| Edit one block of a 64 MiB file, or skip that edit | 0.6 µs, 0.2 µs |
| Write over a 64 MiB file with the same bytes, a new first byte, or a new last byte | 5 ms, 6 ms, 11 ms |
| List 100,000 old versions, list as many files that are out of date, or refresh those | 25 ms, 25 ms, 220 ms |
| Describe each link of an emptied chain of 100,000, or refresh it with room for two | 9 ms, 220 ms |

These costs grow with the data:
- A write of the same length as the original, or an edit inside it, first compares its bytes with the file's, up to the first block that differs.
- The first edit after a recipe names a file copies its list of blocks.
- `rebuild_work` visits all the emptied inputs behind its file, afresh in each call. That takes 2 ms behind 40,000 of them, so asking it of 40,000 such files takes over a minute. `info` visits none.
- Weighing a file for dropping visits its emptied inputs, which takes 0.3 ms behind a chain of 10,000. Within a call, even a whole refresh, files with the same emptied inputs share that visit, in any order, with repeats, and whatever stored inputs they have besides. Behind a mosaic of 8,000 emptied thumbnails and an emptied watermark, dropping one of 8,000 tiles takes 3 ms.
- Files with two or more emptied inputs are weighed one by one if those inputs differ. That same drop takes 3 s if each tile has an emptied watermark of its own, and twice the files take four times as long.
- Dropping an input of an emptied file that the call has already visited makes it visit that file again, and the emptied ones made from it, if it has more to weigh behind them.
- Refilling an input makes the next drop visit what was made from it, which takes 14 ms for 100,000 previews. That adds up if refills and drops take turns, in a refresh or from call to call.
- On a full disk, a rebuild holds its inputs in memory, with no limit. It picks the best of three orders, which isn't always the best there is, and the routine gets all of a recipe's inputs at once.
- `out_of_date` and `old_versions` visit every version, and the second its blocks too. A refresh visits all that the named files are made from, even if it's up to date, so give it many names in one call.
- A refresh holds what it still needs in memory, with no limit. A long chain holds only a few links. But if it remakes 100 renders and then their exports, it holds each render that doesn't fit until its exports are done, so name the exports of one render together.
- Once as many versions or files have gone as are still kept, one call clears out the record of which file they belonged to. With 500,000 files, that takes 0.1 s in every 500,000 saves through a temporary name.
