// Times the package on large files, on many files, and on awkward shapes of recipes.
import random
import remake { FileSystem, Recipe, VersionId }

const block = 4096

// A command is the size to make. The routine does next to nothing, so the times are the package's.
fn run(command: Str, inputs: [List<u8>]) -> List<u8> {
  size = command.to_int() else panic("a command is a size")
  List.filled(size, inputs.first()?.first() else 0)
}

fn recipe(blocks: Int, input: VersionId, work: Int) -> Recipe {
  Recipe { command: "{blocks * block}", inputs: [input], work: u32(work) }
}

fn time<E>(label: Str, count: Int, step: fn(Int) fails E) {
  start = Clock.monotonic()
  for n in 0..count { step(n) }
  elapsed = Clock.monotonic() - start
  each = (F64(elapsed.micros()) / F64(count)).to_fixed(1)
  Console.print("{label}: {count.with_commas()} in {elapsed.ms()} ms, {each} us each")
}

fn large_files() {
  blocks = 16_384  // 64 MiB
  var files = FileSystem.new(u32(blocks * 16)), ids = List<VersionId>()
  bytes = List.filled(blocks * block, u8(7))
  time("write 64 MiB", 8, n => ids.push(files.write("photo {n}", bytes)))
  time("derive 64 MiB", 16, n => _ = files.derive("export {n}", recipe(blocks, ids[n % 8], 1), run))
  time("open 64 MiB", 8, n => _ = files.open("photo {n}", run))
  time("rebuild 64 MiB", 8, n => _ = files.open("export {n}", run))

  // Only a block's last byte changes, which is the slowest change to find.
  edited = bytes[..block - 1] + [8]
  time("edit 4 KiB of 64 MiB", blocks, n => _ = files.write_at("photo 0", n * block, edited))
  time("skip such an edit", blocks, n => _ = files.write_at("photo 0", n * block, edited))
}

// A write has to compare all of a file to skip it, or to find that just its last byte has changed.
fn saving_again() {
  blocks = 16_384  // 64 MiB
  var files = FileSystem.new(u32(blocks)), bytes = List.filled(blocks * block, u8(7))
  files.write("photo", bytes)
  time("skip a write of 64 MiB", 8, _ => _ = files.write("photo", bytes))
  for (place, at) in [("first", 0), ("last", bytes.size - 1)] {
    time("write 64 MiB with a new {place} byte", 8, _ => {
      bytes[at] += 1
      files.write("photo", bytes)
    })
  }
}

// Each photo has a render, and eight previews of that. The disk holds about a third of it all.
fn many_files() {
  photos = 50_000
  var files = FileSystem.new(u32(photos * 4)), rng = random.new(1), render: VersionId? = none
  bytes = List.filled(block, u8(7))
  time("add a file under pressure", photos * 10, n => {
    if n % 10 == 0 {
      files.write("{n}", bytes)
    } else if n % 10 == 1 {
      photo = files.version("{n - 1}") else panic("it was just written")
      render = files.derive("{n}", recipe(3, photo, 50 + rng.below(100)), run)
    } else {
      input = render else panic("it was just derived")
      files.derive("{n}", recipe(1, input, 1 + rng.below(40)), run)
    }
  })

  time("open one at random", photos * 10, _ => _ = files.open("{rng.below(photos * 10)}", run))
  time("remove one", photos * 10, n => files.remove("{n}"))
}

fn long_chain(capacity: u32) {
  links = 10_000
  var files = FileSystem.new(capacity)
  var last = files.write("photo", "x")
  time("extend a chain on {capacity} blocks", links, n => {
    last = files.derive("{n}", recipe(1, last, 1), run)
  })

  time("drop all of the chain", 1, _ => files.make_room(files.available_blocks()))
  time("rebuild all of the chain", 1, _ => _ = files.open("{links - 1}", run))
}

// One render, which keeps being dropped and rebuilt, has all the previews.
fn wide_fan() {
  previews = 100_000
  var files = FileSystem.new(u32(previews / 2)), rng = random.new(1)
  render = files.derive("render", recipe(4, files.write("photo", "x"), 5), run)
  time("add a preview of one render", previews, n => {
    files.derive("{n}", recipe(1, render, 1 + rng.below(40)), run)
  })

  time("open one of those at random", 10_000, _ => _ = files.open("{rng.below(previews)}", run))
  time("rebuild and drop the render", 100, _ => {
    files.drop_contents("render")
    files.make_room(files.free_blocks() + 1)
    _ = files.open("render", run)
    files.make_room(files.free_blocks() + 1)
  })
}

// The tiles are all cut from one mosaic, which is emptied along with its thumbnails. They take
// turns with the watermarks, which are emptied too.
fn tiled_mosaic(watermark_count: Size) {
  count = 8000
  var files = FileSystem.new(u32(2 * count + 2 + watermark_count))
  photo = files.write("photo", "x")
  thumbnails = List.filled_by(count, n => files.derive("thumbnail {n}", recipe(1, photo, 1), run))
  mosaic = files.derive("mosaic", Recipe { command: "1", inputs: thumbnails, work: 1 }, run)
  watermarks =
    List.filled_by(watermark_count, n => files.derive("watermark {n}", recipe(1, photo, 1), run))
  for n in 0..count {
    var inputs: List<VersionId> = [mosaic]
    if watermark_count > 0 { inputs.push(watermarks[n % watermark_count]) }
    files.derive("tile {n}", Recipe { command: "1", inputs, work: 5 }, run)
  }

  for name in files.list() {
    if name != "photo" and not name.starts_with("tile") { files.drop_contents(name) }
  }

  label = "drop one of the tiles, with {watermark_count.with_noun("watermark")}"
  time(label, 1, _ => files.make_room(files.free_blocks() + 1))
}

// The poster is saved through a temporary name, and each of its versions has a proof.
fn many_old_versions() {
  count = 100_000
  var files = FileSystem.new(u32(2 * count + 1)), out_of_date = List<Text>()
  time("save a poster and make its proof", count, n => {
    version = files.write("tmp", "x")
    files.rename("tmp", "poster")
    files.derive("proof {n}", recipe(1, version, 1), run)
  })

  time("list the old versions", 1, _ => _ = files.old_versions())
  time("list what's out of date", 1, _ => out_of_date = files.out_of_date())
  time("refresh all of that", 1, _ => _ = files.refresh(out_of_date, run))
}

// A scan leaves room for two links of the chain, so a refresh drops each one for the next.
fn chain_on_a_full_disk() {
  links = 100_000
  var files = FileSystem.new(u32(links + 1)), last = files.write("photo", "x")
  for n in 0..links { last = files.derive("{n}", recipe(1, last, 1), run) }
  files.write("scan", List.filled((links - 3) * block, u8(7)))
  time("describe a link of an emptied chain", links, n => _ = files.info("{n}"))
  time("weigh its middle link", 1, _ => _ = files.rebuild_work("{links / 2}"))
  files.write("photo", "y")
  time("refresh all of that chain", 1, _ => _ = files.refresh(["{links - 1}"], run))
}

fn main() {
  large_files()
  saving_again()
  many_files()
  long_chain(100)
  long_chain(2)
  wide_fan()
  for watermark_count in [0, 1, 8000] { tiled_mosaic(watermark_count) }
  many_old_versions()
  chain_on_a_full_disk()
}
