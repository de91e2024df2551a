# remake

This Stet package is a file system for a disk that's mostly previews and other files that could be made again. When it runs short of space, it drops their contents, and keeps their names and how to make them. It rebuilds such a file when you open it.

The disk is simulated in memory, and nothing is saved. If the blocks in use don't fit in memory, the program stops.

## How to use it
There are two kinds of file. An *original* has bytes that you wrote, and is never dropped. A *derived file*, or *export*, is made by a *recipe*, which has a command and some inputs. You supply the *routine* that runs recipes. A derived file is *stored* while its contents are on the disk, and *emptied* once they've been dropped.

Each change to a file makes a new *version* of it. A recipe names exact versions, so an export reads the same after its inputs change, until you *refresh* it.

In your program's folder, run `stet add PATH_TO_THIS_FOLDER studio/remake`. Then save this as src/main.stet, and run `stet run`.

```stet
import studio/remake { FileSystem, Recipe }

// The routine is given a recipe's command, and the contents of its inputs.
fn run(command: Str, inputs: [List<u8>]) -> List<u8> {
  if command == "shout" { inputs[0].upper_ascii() } else { inputs[0] }
}

fn main() {
  var files = FileSystem.new(4, block_size: 8)  // A disk of four blocks.
  motto = files.write("motto", "less")
  files.derive("banner", Recipe { command: "shout", inputs: [motto], work: 10 }, run)

  files.write("motto", "more")             // The old version stays, since the banner needs it.
  files.write("scan", "sixteen bytes...")  // This needs the banner's block, so that's emptied.
  Console.print(files.open("banner", run).utf8_lossy())  // This rebuilds it, and prints LESS.

  files.refresh(["banner"], run)  // This remakes it from today's motto.
  Console.print(files.open("banner", run).utf8_lossy())  // This prints MORE.
}
```

A recipe's `work` is your estimate of one run, in any unit, such as milliseconds. The file that's dropped first has the most blocks per unit of work, counting once each emptied input that it would have to rebuild too. In a tie it's the larger, and then the older.

**Your routine has to give the same bytes for the same command and inputs.** If it doesn't, an emptied file can't be opened until it does. So put all settings in the command, and save anything with a timestamp or randomness in it as an original. The routine may fail, and its failure is passed on to you.

**Only give a file system the versions that it returned.** One from another file system isn't detected, and may name an unrelated file. If you go back to an earlier copy of a file system, the same goes for a version that was issued after that copy was made.

| Call | What it does |
|-|-|
| `FileSystem.new(capacity, block_size)` | Makes an empty disk of up to 2^32 − 1 blocks, of 4,096 bytes by default. A block takes memory once it's first used. |
| `write(name, bytes)` | Saves an original, and returns its version. |
| `write_at(name, offset, bytes)` | Edits or extends an original, and returns its new version, which shares the untouched blocks with the old one. |
| `derive(name, recipe, run)` | Runs a recipe, records the length and checksum (XXH64) of what it makes, and returns the new version. |
| `open(name, run)` | Returns a file's contents, rebuilding it and its inputs if they were emptied. |
| `refresh(names, run)` | Brings those files up to date, each after its inputs, and returns the names of the files that it remade, in order. |
| `remove(name)`, `rename(name, new_name)` | Remove or rename a file. What other recipes need of it stays. To give an original's name to a derived file, by `rename` or `derive`, remove the original first. |
| `make_room(count)`, `drop_contents(name)` | Drop contents until that many blocks are free, or empty one derived file. |
| `list()`, `version(name)`, `info(name)` | Give the names, a file's version, and its size, state and recipe. |
| `rebuild_work(name)` | Gives the work that dropping goes by, or none for an original or a missing file. |
| `out_of_date()`, `made_from(version)` | Give the sorted names of the files that are out of date, or that are made from a version at any depth. |
| `old_versions()` | Lists the versions that are kept but have no name, oldest first. Each has its file's name if any, its state, and its blocks on the disk that no newer version shares. |
| `free_blocks()`, `available_blocks()` | Count the blocks that are free now, and that would be with everything dropped. |

errors.stet lists the refusals, and NOTES.md has the finer rules. For a longer example, run `stet run demo/main.stet` in this folder.

## Saves that change nothing
A `write` or a `write_at` is skipped if it would leave an original with exactly the bytes that it has now. It returns the version that the file already has and changes nothing, so it succeeds on a full disk too. Going back to an earlier version's bytes makes a new version, and so do these two:
- **A save through a temporary name is never skipped.** Writing "tmp" and renaming it over "poster" takes new blocks and puts the poster's exports out of date, even with the same bytes. Write to "poster" itself.
- **A write over a derived file is never skipped.** Even with the same bytes, it makes that file an original, which can't be dropped or refreshed, and puts what's made from it out of date.

## Keeping files up to date
A file gets a new version when you write, edit or derive under its name, or rename another file over it. A derived file is *out of date* if one of its inputs is no longer its file's current version, or is itself out of date. An input that belongs to a removed file, or to the same file as what's made from it, is a *step*. A step never counts as replaced, and is remade with no name if it's out of date.

`files.refresh(files.out_of_date(), run)` remakes every such file from today's inputs, and the old versions go once nothing needs them. Give one call all your names, since it runs no version's recipe twice, even on a full disk. If your routine fails or an input is rebuilt wrongly, the refresh stops, and what it had remade stays so.

**The order of the names decides how much memory a refresh takes.** Whatever it still needs and can't keep on the disk, it holds in memory until its last use in that call, with no limit. A long chain holds only a few links. But if it remakes 100 renders and then their exports, it holds each render that doesn't fit until its exports are done. `out_of_date()` sorts by name, so on a full disk, reorder its list to put the exports of one render together.

These are the other limits, and what to do instead:
- **Exports keep an original that you remove and write again.** The new one is another file, so they read as the old one and aren't out of date. Write over the original, or rename the new one over it, without removing it first.
- **Exports follow a file that's renamed as a backup.** If you rename "poster" to "poster.bak" and write a new "poster", the exports belong with the backup, and aren't out of date. Write the backup as a copy, and then write over the poster.
- **Exports follow a temporary name to its next job.** If you derive "print" from "tmp", and then reuse "tmp" for another job, a refresh remakes "print" from the second job's file. Remove "tmp" after each job, or give each job a name of its own.
- **A before-and-after sheet loses its "before".** A sheet of a poster's old and new versions is out of date at once, and refreshing it gives the new one twice. Make the sheet from a copy of the old poster, written under another name.
- **Circles can't be refreshed.** If you derive "render" again from "web", which was made from "render", each would have to be brought up to date before the other. A refresh that needs them is refused as `:circle`. Removing "web" doesn't help, since it stays as a step. Derive "render" from something else, or remove it.
- **A touch-up through two temporary names makes a circle.** That's deriving "t1" from "thumb" and "t2" from "t1", and renaming "t2" over "thumb", even if you remove "t1". Derive every stage under one temporary name, or under "thumb" itself.
- **One circle or failing recipe holds up a refresh of everything.** A circle stops the whole call, and a failing recipe stops all that comes after it. Leave that file, and those that are made from it, out of the names. Your routine's failure doesn't name the file, so put the command in it.
- **Files that are refreshed in separate calls stop sharing a step.** Each call makes its own copy, which takes blocks and is remade separately from then on. Refresh them in one call, or keep the name of the file that they share.

## Time and memory
These times are from bench/main.stet, on one core, with a routine that does next to nothing.

| Job | Time |
|-|-|
| Write 64 MiB to new blocks, read it, or rebuild and check it | 45 ms, 6 ms, 17 ms |
| Add or open one of 500,000 small files, on a full disk | 2 µs, 3 µs |
| Edit one block of a 64 MiB file, or skip that edit | 0.6 µs, 0.2 µs |
| Write over a 64 MiB file with the same bytes, a new first byte, or a new last byte | 5 ms, 6 ms, 11 ms |
| List 100,000 old versions, list as many files that are out of date, or refresh those | 25 ms, 25 ms, 220 ms |
| Describe each link of an emptied chain of 100,000, or refresh it with room for two | 9 ms, 220 ms |

These costs grow with the data:
- **Saving.** An edit, or a write of the same length, first compares its bytes with the file's, up to the first block that differs. An edit takes no time for the rest of its file, except that the first one after a recipe names the file copies its list of blocks. Once as many versions or files have gone as are still kept, one call clears out their records. With 500,000 files, that takes 0.1 s in every 500,000 saves through a temporary name.
- **Rebuilding.** On a full disk, a rebuild holds its inputs in memory, with no limit, and the routine gets all of a recipe's inputs at once. It picks the best of three orders, which isn't always the best there is.
- **Choosing what to drop.** Weighing a file visits its emptied inputs, which takes 0.3 ms behind a chain of 10,000. Within a call, even a whole refresh, files with the same emptied inputs share that visit, however their recipes list them. So dropping one of 8,000 tiles, made from an emptied mosaic of 8,000 emptied thumbnails and an emptied watermark, takes 3 ms. There are three slow cases:
  - Files with two or more emptied inputs are weighed one by one if those differ. That same drop takes 3 s if each tile has a watermark of its own, and twice the files take four times as long.
  - Dropping an input of an emptied file that the call has visited may make it visit that file again, and the emptied ones made from it.
  - Refilling an input makes the next drop visit what was made from it, which takes 14 ms for 100,000 previews. That adds up if refills and drops take turns, in a refresh or from call to call.
- **Reports.** `rebuild_work` visits all the emptied inputs behind its file, in each call. That takes 2 ms behind 40,000 of them, so asking it of 40,000 such files takes over a minute. `out_of_date` and `old_versions` visit every version, and the second its blocks too.
- **Refreshing.** Each call visits all that the named files are made from, even if it's up to date.

## What's proved
These hold for every disk and block size, whatever bytes your routine returns, and if it fails.

**Your data is safe.**
- An original is never emptied. Opening it always succeeds, and gives the bytes that you wrote, with each of your edits in its place. It only loses its name when you remove it, rename it, or put another original in its place.
- A save is skipped just when it would leave an original's bytes as they are. Any other that succeeds makes a new version.
- A call only changes the files that you asked it to, or that a refresh needed, and never changes an old version. Emptying or refilling a derived file doesn't count as a change. A skipped save changes nothing at all, and nor does a refused `write`, `write_at`, `rename`, `make_room` or `drop_contents`.
- `rename` is refused just when its file is missing, or it would give an original's name to a derived file.
- Every emptied file has a complete route back to stored data: each version that its recipe names is on the disk, or has such a route itself. A recipe with no inputs is its own route.
- Your routine is given just the versions that a recipe names, in order, and `derive` records the length and checksum of what it makes.
- Whatever your routine rebuilds is checked against that record on every call. It's proved that nothing gets round the check, and that a mismatch is never a false alarm.

**A refresh does just what it should.**
- After it succeeds, every file that you named is up to date. One that was remade has its old command and work, and names today's inputs.
- Even if it fails, it only changes derived files that were out of date, and that you named or that had to be remade before those. It returns just the names of the files that it changed.
- It never runs a version's recipe twice, and it checks and drops by the same rules as `derive`.
- It only fails if your routine fails, a rebuilt input mismatches, a name is missing, or the names are all there and lead to a circle. In the last two cases nothing has run or changed, and the refusal names the missing file, or one on the circle.

**Space isn't wasted.**
- A block is in use just when a needed version has it, even after a failed refresh. A version is needed while it has a name, or is an input of one that's needed. `available_blocks` is all of the disk but the blocks of needed originals.
- A `write` that isn't skipped is refused just when the originals that it would leave take too many blocks. `make_room` is refused just when it needs more blocks than are available, and so is a `write_at` that's valid and isn't skipped.
- `derive` and `open` never fail for lack of space, and leave their file stored if any dropping could make it fit.
- Unless you ask by `drop_contents`, contents are only dropped while a call is short of blocks and dropping can give it enough. Each drop is the first at that moment, in the order that's given above. It isn't undone if a later, larger one would have been enough by itself.
- What a call still needs and can't keep on the disk is held in memory until its last use, and no longer.

**The reports are right.**
- `out_of_date`, `made_from` and `old_versions` list just what they should, and each old version has the right file and number of blocks. A version stays with its file, unless a rename takes it along or a removal leaves it with none.
- `rebuild_work` gives the right work, and `info` looks up no version but its file's own.

**The proofs have limits.**
- They're about calls that return or fail, and don't rule out a panic or an endless loop.
- Of a derived file's bytes they know only the length and the 64-bit checksum. Other bytes that match those would be accepted, and a routine could forge them.
- They see your routine only through `call_routine` in store/running.stet, which is one line, and take the claims of Stet's own library as given.

## What's only tested
Most of these are compared with a plain model, over generated and long random histories.
- A routine that repeats itself rebuilds the very same bytes, and other bytes get another checksum, whatever CRCs a file carries.
- `open` and `derive` run each recipe once, and the right rebuilt inputs stay on the disk.
- A refresh remakes files in the right order, and they read as your routine makes them from today's inputs. It always refuses a missing name or a circle before anything runs, and keeps what it had remade if it fails.
- The limits of keeping files up to date, and the ways round them, are as described (tests/limits.tests).
- The reports are in order and have no repeats. `list`, `info`, an old version's state, the default block size, and which refusal you get and what it says, are all right.
- No call panics or hangs, even with real block sizes, a disk of 70,000 blocks, or a block that 300 versions share.
- Calls take good time on 40,000 to 100,000 files (tests/speed_of_*.tests), and so do skipped edits of a large file.
- A rebuild holds little in memory at once (tests/memory.tests). test/large_chain.stet refreshes 1,000 links of 1 MiB, which took 14 MiB when measured by hand.

## Changing the package
Start at remake.stet, which has the public calls and their claims. Each module says at its top what it's for. terms/ defines most of the claims' words, proofs/ has most of the lemmas, and any_routine.stet makes the claims hold for any routine. `stet doc FILE --code` prints a module without its proofs. To check a change, run `stet prove --thorough` and `stet test --thorough --scripts`.
