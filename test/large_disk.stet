// Takes a file of 70,000 blocks of the default size through saves, a rebuild and a refresh.
import remake { FileSystem, Recipe }

const block = 4096
const blocks = 70_000

data Wrong { what: Text }

fn check(is_right: Bool, what: Str) {
  if not is_right { fail Wrong { what } }
}

// Every four bytes hold their own position, so that no two blocks are alike.
fn scan() -> List<u8> {
  var bytes = List<u8>()
  for n in 0..blocks * block / 4 { bytes.put_le32(u32(n)) }
  bytes
}

// The preview has some of every block of its input.
fn preview(_command: Str, inputs: [List<u8>]) -> List<u8> {
  List.filled_by(inputs[0].size / 255, n => inputs[0][n * 255])
}

fn main() {
  var files = FileSystem.new(blocks + 400), bytes = scan()
  original = files.write("scan", bytes)
  files.derive("preview", Recipe { command: "", inputs: [original], work: 1 }, preview)
  expected = preview("", [bytes])

  check(files.write("scan", bytes) == original, "a write of the same bytes is skipped")
  check(files.write_at("scan", 1, bytes[1..]) == original, "an edit with the same bytes is skipped")

  offset = 69_000 * block - 2
  files.write_at("scan", offset, "edit")
  bytes[offset..offset + 4].copy_from("edit")
  check(files.available_blocks() == 398, "the edit takes two blocks")

  files.write("filler", List.filled(398 * block, u8(0)))
  check(files.info("preview")?.state == :emptied, "the preview makes way")
  check(files.open("scan", preview) == bytes, "the scan reads as it was edited")
  check(files.open("preview", preview) == expected, "the preview is of the old scan")

  check(files.out_of_date() == ["preview"], "the preview is out of date")
  check(files.made_from(original) == ["preview"], "the preview keeps the old scan")
  check(files.old_versions().map(kept => kept.blocks) == [2], "the old scan alone has two blocks")
  check(files.refresh(["preview"], preview) == ["preview"], "a full disk doesn't refuse a refresh")
  check(files.open("preview", preview) == preview("", [bytes]), "the preview is of the new scan")
  check(files.old_versions().is_empty() and files.free_blocks() == 2, "the old scan has gone")

  files.remove("preview")
  bytes[bytes.size - 1] ^= 1
  files.write("scan", bytes)
  check(files.open("scan", preview) == bytes, "a write that changes just the last byte is saved")

  for name in files.list() { files.remove(name) }
  check(files.free_blocks() == blocks + 400, "every block comes back")
}
