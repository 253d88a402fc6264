// Reads back what the program writes, with the library's decompressor and checksums.
import crc
import gzip

// The library reads only gzip's wrapping, whose trailer needs the bytes that are expected.
pub fn expect_zlib(stream: [u8], expected: [u8]) {
  expect stream[0] == 0x78 and stream.load_be16(0) % 31 == 0
  expect stream.load_be32(stream.size - 4) == gzip.adler32(expected)

  var wrapped: List<u8> = [0x1f, 0x8b, 8, 0, 0, 0, 0, 0, 0, 255]
  wrapped.extend(stream[2..stream.size - 4])
  wrapped.put_le32(crc.crc32(0, expected))
  wrapped.put_le32(u32(expected.size))
  expect gzip.decompress(wrapped) == expected
}

// Checks a PNG's framing, and returns the joined bodies of each kind of chunk.
pub fn chunks_of(file: [u8]) -> Map<Text, List<u8>> {
  expect file.load_be64(0) == 0x8950_4e47_0d0a_1a0a
  var chunks = Map<Text, List<u8>>(), at = 8
  while at < file.size {
    end = at + 8 + file.load_be32(at)
    expect file.load_be32(end) == crc.crc32(0, file[at + 4..end])
    chunks.get_or_insert(file[at + 4..at + 8].utf8_lossy(), []).extend(file[at + 8..end])
    at = end + 4
  }

  chunks
}
