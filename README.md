# remake

A Stet package: a file system that frees space by dropping the contents of files that can be made again, such as previews and exports. It keeps their names and recipes, and rebuilds them when they're opened. Its disk is simulated, in memory, and nothing is saved.

Add it to a program with `stet add PATH_TO_THIS_FOLDER studio/remake`.

```stet
import studio/remake { FileSystem, Recipe }

// Your routine runs the recipes. It's given a command, and the contents of the recipe's inputs.
fn run(command: Str, inputs: [List<u8>]) -> List<u8> {
  if command == "shout" { inputs[0].upper_ascii() } else { inputs[0] }
}

fn main() {
  var files = FileSystem.new(4, block_size: 8)  // A disk of four blocks.
  motto = files.write("motto", "less")
  files.derive("banner", Recipe { command: "shout", inputs: [motto], work: 10 }, run)

  files.write("motto", "more")             // The old version stays, since the banner needs it.
  files.write("scan", "sixteen bytes...")  // This needs the banner's block, so that's emptied.
  Console.print(files.open("banner", run).utf8_lossy())  // This rebuilds it, and prints LESS.
}
```

**Your routine has to give the same bytes for the same command and inputs.** If it doesn't, a dropped file can't be opened until it does. So put all settings in the command, and save anything with a timestamp or randomness in it as an original. The routine may fail, and its failure is passed on to you.

| Call | What it does |
|-|-|
| `FileSystem.new(capacity, block_size)` | Makes an empty disk of up to 2^32 − 1 blocks, of 4,096 bytes by default. A block takes memory once it's first used. |
| `write(name, bytes)` | Saves an original, and returns its version. |
| `write_at(name, offset, bytes)` | Edits or extends an original, and returns its new version, which shares the untouched blocks with the old one. |
| `derive(name, recipe, run)` | Runs a recipe, records the length and CRC-64 of what it makes, and returns the new file's version. |
| `open(name, run)` | Returns a file's contents, rebuilding it and its inputs if they were dropped. |
| `remove(name)`, `rename(name, new_name)` | Remove or rename a file. What other recipes need of it stays. |
| `make_room(count)` | Drops contents until that many blocks are free, as the calls above do when they need to. |
| `drop_contents(name)` | Empties one derived file. |
| `list()`, `version(name)`, `info(name)` | Give the names, a file's version, and its size, state, recipe and rebuilding work. |
| `free_blocks()`, `available_blocks()` | Count the blocks that are free now, and that would be with everything dropped. |

A recipe's `work` is your estimate of one run, in any unit, such as milliseconds. What's dropped first is what has the most blocks per unit of work, counting the emptied inputs that it would have to rebuild too. errors.stet lists the refusals, and NOTES.md has the finer rules.

demo/main.stet is a longer example: `stet build demo/main.stet -o tmp/demo && tmp/demo`.

## What's proved
These hold for calls that return or fail, whatever bytes your routine returns, and if it fails.
- Every emptied file has a complete route back to stored data: each version that its recipe names still exists, and is stored or has such a route itself. A recipe with no inputs is its own route.
- No call changes a file that it wasn't asked to change. An original keeps its length and the same blocks, and a derived file keeps its recipe, length and checksum. Opening, dropping and making room change none of those for any file, and `derive` never replaces an original.
- A `write`, `write_at`, `rename` or `make_room` that's refused changes nothing at all.

## What's checked on every call
- Opening an emptied file returns contents only if they have the recorded length and checksum. It's proved that `open` can't get round that check. Rebuilt inputs are checked in the same way, which is only tested. A CRC catches accidents, but not a routine that sets out to forge one.

## What's only tested
These are compared with a plain model, over generated and long random histories.
- The bytes in the blocks: that a file reads as it was written, and that an export rebuilds to the same bytes after its inputs are edited.
- Which contents are dropped, and that a write is refused only when there's no way to make room.
- That old blocks are freed once no recipe needs them.
- That a rebuild runs each recipe once, and that no call panics.

## Speed
These are from bench/main.stet, on one core, with a routine that does next to nothing.

| Job | Time |
|-|-|
| Write 64 MiB to new blocks, read it, or rebuild and check it | 45 ms, 6 ms, 17 ms |
| Add or open one of 500,000 small files, on a full disk | 2 µs, 3 µs |
| Edit one block of a 64 MiB file | 0.5 µs |

Three costs grow with the data. The first edit after a recipe names a file copies its list of blocks. Weighing a file for dropping visits its emptied inputs, which takes 0.5 ms behind a chain of 10,000. And refilling an input makes the next drop visit what was made from it, which takes 14 ms for 100,000 previews.
