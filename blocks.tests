test "bytes take whole blocks, and read back at their own length" {
  (text, blocks) = each(("", 0), ("a", 1), ("abcd", 1), ("abcde", 2), ("abcdefghijkl", 3))
  var disk = Disk.new(3, 4)
  contents = disk.store(text)
  expect disk.read(contents) == text.bytes
  expect disk.free_blocks() == 3 - blocks
}

test "a reused block shows nothing of what it held" {
  var disk = Disk.new(2, 4)
  disk.release(disk.store("secret!!"))
  contents = disk.store("hello")
  expect disk.read(contents) == "hello".bytes
  expect disk.bytes.size == 8
}

test "contents have just their own bytes at an offset, and none of what's left in a block" {
  var disk = Disk.new(3, 3)
  disk.release(disk.store("abcabcabc"))
  text = "abcabcab".first_bytes(each(0, 6, 8))
  contents = disk.store(text)
  offset = each(0..=9)
  var bytes = copy "abcabcabc".bytes[offset..each(offset..=9)]
  expect disk.has_bytes_at(contents, offset, bytes) == (offset + bytes.size <= text.size)

  for at in 0..bytes.size {
    bytes[at] ^= 1
    expect not disk.has_bytes_at(contents, offset, bytes)
    bytes[at] ^= 1
  }
}

type Step = store(List<u8>) | release(u8)

test "storing and releasing leave other contents alone" (steps: List<Step>) {
  var disk = Disk.new(40, 3), held = List<(Contents, List<u8>)>()
  for step in steps {
    match step {
      :store(bytes) => if (bytes.size + 2) / 3 <= disk.free_blocks() {
        held.push((disk.store(bytes), bytes))
      }
      :release(pick) => if held.size > 0 { disk.release(held.remove(Int(pick) % held.size).0) }
    }

    for (contents, bytes) in held { expect disk.read(contents) == bytes }
    expect disk.free_blocks() == 40 - held.sum(((_, bytes)) => (bytes.size + 2) / 3)
  }
}
