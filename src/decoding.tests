// Reads back what the program writes, with the library's decompressor and checksums.
import crc
import gzip

// The library reads only gzip's wrapping, whose trailer needs the bytes that are expected.
pub fn expect_zlib(stream: [u8], expected: [u8]) {
  expect stream[0] == 0x78 and stream.load_be16(0) % 31 == 0
  expect stream.load_be32(stream.size - 4) == gzip.adler32(expected)

  var wrapped: List<u8> = [0x1f, 0x8b, 8, 0, 0, 0, 0, 0, 0, 255]
  wrapped.extend(stream[2..stream.size - 4])
  wrapped.put_le32(crc.crc32(0, expected))
  wrapped.put_le32(u32(expected.size))
  expect gzip.decompress(wrapped) == expected
}
