// What's recorded of a derived file's contents, so that a rebuild can be checked against it.
import xxh

// The checksum is XXH64. It catches accidents, but not a forgery. A CRC wouldn't do, since it can't
// see a change to bytes that are followed by their own CRC, as they are in many formats.
pub data Fingerprint { size: Size, checksum: u64 }

pub fn Fingerprint.of(bytes: [u8]) -> Fingerprint {
  claim result.matches(bytes)

  Fingerprint { size: bytes.size, checksum: xxh.xxh64(bytes) }
}

Fingerprint is Shown {
  fn text(self) -> Text {
    "{@size.with_noun("byte", "bytes")} with checksum {@checksum.hex(16)}"
  }
}

pub spec fn Fingerprint.matches(self, bytes: [u8]) -> Bool {
  @size == bytes.size and @checksum == xxh.xxh64_spec(bytes, 0)
}
