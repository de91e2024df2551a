// What's recorded of a derived file's contents, so that a rebuild can be checked against it.
import crc

// The checksum is xz's CRC-64. It catches accidents, but not a forgery.
pub data Fingerprint { size: Size, checksum: u64 }

pub fn Fingerprint.of(bytes: [u8]) -> Fingerprint {
  claim result.matches(bytes)

  Fingerprint { size: bytes.size, checksum: crc.crc64(0, bytes) }
}

Fingerprint is Shown {
  fn text(self) -> Text {
    "{@size.with_noun("byte", "bytes")} with checksum {@checksum.hex(16)}"
  }
}

pub spec fn Fingerprint.matches(self, bytes: [u8]) -> Bool {
  @size == bytes.size and @checksum == crc.crc64_of(0, bytes)
}
