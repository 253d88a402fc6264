import ./decoding { expect_zlib }
import ./plain_deflate { Piece }

fn compress_bytes(input: [u8]) -> Piece {
  var changes = List<Change>(), encoded = rle.Encoded()
  rle.encode(input, edit changes)
  encoded.add(changes, input.size)
  var compressor = Compressor(), bytes = List<u8>()
  checksum = compressor.compress(encoded, edit bytes)
  piece = Piece { bytes, checksum }
  expect piece == plain_deflate.compress(input)
  piece
}

fn expect_round_trip(inputs: [List<u8>]) {
  var stream = copy header[..], checksum = Checksum {}
  for input in inputs {
    piece = compress_bytes(input)
    stream.extend(piece.bytes)
    checksum = checksum.followed_by(piece.checksum)
  }

  expect_zlib(stream + checksum.trailer(), inputs.flat_map(input => input))
}

type Input = List<u8> where it.size > 0

test "pieces read back as one stream" (inputs: List<Input>) {
  expect_round_trip(inputs.map(input => copy input[..]))
}

test "runs of every length read back" {
  expect_round_trip(List.filled_by(530, size => List.filled(size + 1, u8(255)) + [u8(size % 2)]))
  expect_round_trip([List.filled(1 << 22, u8(255))])
}

test "flat color takes about a thousandth of its size" {
  expect compress_bytes(List.filled(1 << 20, u8(7))).bytes.size < 1200
}

test "bytes whose best codes would be too long read back" {
  // Weights that double make the deepest tree. The zeros keep the bytes from forming runs.
  var input = List<u8>()
  for byte in 1..=18 {
    for _ in 0..1 << byte { input.extend([u8(byte), 0]) }
  }

  expect huffman.best_lengths(List.filled_by(18, byte => u32(1) << byte)).has(17)
  expect_round_trip([input])
}

test "runs of mixed lengths read back" (runs: List<(u8, u16, u8)>) {
  input = runs.flat_map(((byte, length, shift)) => List.filled(length >> (3 + shift % 13), byte))
  expect_round_trip([input + [u8(0)]])
}
