// Writes a zlib stream (RFC 1950 and 1951) in pieces that can be compressed on separate cores.
//
// A dot map is flat color broken by noise, so a search for earlier matches would find little. This
// only encodes repeats of the last byte, with a Huffman code that's fitted to each piece.
import ./huffman { Bits, no_bits }
import ./rle { Change, byte_of, position_of }

// A stream is this header, each piece's bytes, and the trailer of their joined checksums.
pub const header: [u8; 2] = [0x78, 0x01]

pub data Piece { bytes: List<u8>, checksum: Checksum }

// Up to this size, a piece's checksum and its symbols' weights can't overflow.
const max_piece_size = 1 << 22

// The two sums of Adler-32, without its starting 1, so that the pieces' checksums can be joined.
pub data Checksum { size: Int = 0, sum: Int = 0, sum_of_sums: Int = 0 }

const adler_modulus = 65_521

pub fn Checksum.followed_by(self, later: Checksum) -> Checksum {
  Checksum {
    size: (@size + later.size) % adler_modulus,
    sum: (@sum + later.sum) % adler_modulus,
    sum_of_sums: (@sum_of_sums + @sum * later.size + later.sum_of_sums) % adler_modulus,
  }
}

pub fn Checksum.trailer(self) -> List<u8> {
  adler = Checksum { sum: 1 }.followed_by(self)
  var bytes: List<u8> = [0x03, 0x00]  // An empty block that's marked as the last.
  bytes.put_be16(u16(adler.sum_of_sums))
  bytes.put_be16(u16(adler.sum))
  bytes
}

const min_repeat = 3
const max_repeat = 258
const end_of_block = 256
const symbol_count = 286

// A repeat's symbol, and the extra bits that follow its code (RFC 1951, section 3.2.5). Those end
// with the code for a distance of 1, which is a single 0.
data Repeat { symbol: u16, extra: Bits }

const repeats: List<Repeat> =
  List.filled_by(max_repeat + 1, length => repeat_of(max(length, min_repeat)))

fn repeat_of(length: Int) -> Repeat {
  if length == max_repeat {
    return Repeat { symbol: 285, extra: Bits { value: 0, count: 1 } }
  }

  excess = length - min_repeat
  count = max(u64(excess).bit_width() - 3, 0)
  Repeat {
    symbol: u16(257 + 4 * count + (excess >> count)),
    extra: Bits { value: u64(excess % (1 << count)), count: u8(count + 1) },
  }
}

// Each run of one byte is written in two parts, which are looked up in tables:
// - Its head is the byte, and then as many of the longest repeat as fit.
// - Its tail is one shorter repeat, or else the byte up to twice more.
// `bytes_used` is one more than the greatest byte.
type Runs {
  heads: List<u16>,
  tails: List<u16>,
  bytes_used: Size,
  longest_repeats: u32,
  checksum: Checksum,
}

// The last of a byte's heads stands for any that's longer, and has no bits in the table.
const heads_per_byte = 16
const first_literal_tail = max_repeat

pub fn compress(input: rle.Encoded) -> Piece {
  require 0 < input.size <= max_piece_size

  runs = split_runs(input)
  uses_by_symbol = count_symbols(runs)
  codes = huffman.codes_for(uses_by_symbol)

  // The header has half a byte for each symbol, and a repeat has up to six extra bits.
  var max_bits = 8 * symbol_count
  for symbol, count in uses_by_symbol { max_bits += Int(count) * (Int(codes[symbol].count) + 6) }
  var writer = BitWriter { bytes: List.filled(max_bits / 8, u8(0)) }
  write_block_header(codes, edit writer)
  write_runs(input, runs, codes, edit writer)
  writer.put(codes[end_of_block])
  Piece { bytes: writer.end_on_a_byte(), checksum: runs.checksum }
}

data Totals { greatest: u32 = 0, longest_repeats: u32 = 0, sum: u32 = 0, moment: u64 = 0 }

// Returns the head and the tail of the run from `start` up to `end`. The sums may not wrap at
// max_piece_size, and guards on them would keep the loop from being vectorized.
inline fn Totals.add_run(edit self, start: Change, end: u32) -> (u16, u16) {
  (byte, length) = (u32(byte_of(start)), end -% position_of(start))
  longest = (length -% 1) / max_repeat
  rest = (length -% 1) % max_repeat
  @greatest = max(@greatest, byte)
  @longest_repeats = @longest_repeats +% longest
  @sum = @sum +% byte *% length
  @moment = @moment +% u64(byte *% length) * u64(position_of(start) +% end -% 1)
  (
    u16(byte * heads_per_byte + min(longest, heads_per_byte - 1)),
    u16(if rest < min_repeat { first_literal_tail + byte * min_repeat + rest } else { rest }),
  )
}

simd fn split_runs(input: rle.Encoded) -> Runs {
  changes = input.changes[..]
  last = Size(changes.size - 1)
  var heads = List.filled(changes.size, u16(0)), tails = List.filled(changes.size, u16(0))
  var totals = Totals {}
  for at in 0..last {
    (heads[at], tails[at]) = totals.add_run(changes[at], position_of(changes[at + 1]))
  }

  (heads[last], tails[last]) = totals.add_run(changes[last], u32(input.size))

  // `moment` is twice the sum of each byte times its position.
  sum_of_sums = input.size * totals.sum - Int(totals.moment / 2)
  Runs {
    heads,
    tails,
    bytes_used: Int(totals.greatest) + 1,
    longest_repeats: totals.longest_repeats,
    checksum: Checksum { size: input.size, sum: totals.sum, sum_of_sums },
  }
}

simd fn count_symbols(runs: Runs) -> [u32; symbol_count] {
  var counts = [u32(0); symbol_count], tails = [u32(0); first_literal_tail + 256 * min_repeat]
  for at, head in runs.heads {
    counts[head / heads_per_byte] += 1
    tails[runs.tails[at]] += 1
  }

  for byte in 0..runs.bytes_used {
    first = first_literal_tail + byte * min_repeat
    counts[byte] += tails[first + 1] + 2 * tails[first + 2]
  }

  for length in min_repeat..max_repeat { counts[repeats[length].symbol] += tails[length] }
  counts[repeats[max_repeat].symbol] = runs.longest_repeats
  counts[end_of_block] = 1
  counts
}

// With the bits that are pending, this many fit in a word.
const max_bits_at_once = 56
const too_many_bits = Bits { value: 0, count: max_bits_at_once + 1 }

inline fn repeat_bits(codes: [Bits], length: Size) -> Bits {
  codes[repeats[length].symbol].then(repeats[length].extra)
}

inline fn head_table(codes: [Bits], bytes_used: Size) -> List<Bits> {
  longest = repeat_bits(codes, max_repeat)
  var heads = List.filled(bytes_used * heads_per_byte, too_many_bits)
  for byte in 0..bytes_used {
    var bits = codes[byte]
    for count in 0..heads_per_byte - 1 {
      heads[byte * heads_per_byte + count] = bits
      if bits.count + longest.count > max_bits_at_once { break }
      bits = bits.then(longest)
    }
  }

  heads
}

inline fn tail_table(codes: [Bits], bytes_used: Size) -> List<Bits> {
  var tails = List.filled(first_literal_tail + bytes_used * min_repeat, no_bits)
  for length in min_repeat..max_repeat { tails[length] = repeat_bits(codes, length) }
  for byte, code in codes[..bytes_used] {
    first = first_literal_tail + byte * min_repeat
    (tails[first + 1], tails[first + 2]) = (code, code.then(code))
  }

  tails
}

simd fn write_runs(input: rle.Encoded, runs: Runs, codes: [Bits], edit writer: BitWriter) {
  (heads, tails) = (head_table(codes, runs.bytes_used), tail_table(codes, runs.bytes_used))
  var at = 0
  loop {
    at += writer.put_short_runs(runs.heads[at..], runs.tails[at..], heads, tails)
    start = input.changes.get(at) else return
    end = if input.changes.get(at + 1) is some(next) { Int(position_of(next)) } else { input.size }
    writer.put(codes[byte_of(start)])
    writer.put_many(repeat_bits(codes, max_repeat), (end - position_of(start) - 1) / max_repeat)
    writer.put(tails[runs.tails[at]])
    at += 1
  }
}

// The code lengths are themselves written in a code. Here that's just four bits for each.
simd fn write_block_header(codes: [Bits], edit writer: BitWriter) {
  writer.put(Bits { value: 0b100, count: 3 })  // It has its own code, and isn't the last block.
  writer.put(Bits { value: symbol_count - 257, count: 5 })
  writer.put(Bits { value: 0, count: 5 })       // There's one distance code.
  writer.put(Bits { value: 19 - 4, count: 4 })  // All 19 of the lengths' symbols are listed.
  for place in 0..19 {
    writer.put(Bits { value: if place < 3 { 0 } else { 4 }, count: 3 })
  }

  for batch in codes.chunks(max_bits_at_once / 4) {
    var lengths: u64 = 0
    for code in batch { lengths = lengths * 16 + code.count }
    count = 4 * batch.size
    writer.put(Bits { value: lengths.reverse_bits() >> (64 - count), count: u8(count) })
  }

  writer.put(Bits { value: 0b1000, count: 4 })  // The distance code is one bit long.
}

// `bytes` has room for all that will be written, and a word more.
type BitWriter { bytes: List<u8>, cursor: Cursor = Cursor {} }

type PendingCount = u8 where it < 8
data Cursor { written: Size = 0, pending: u64 = 0, pending_count: PendingCount = 0 }

// Stores a whole word each time, and moves past the bytes that are complete.
inline fn Cursor.put(edit self, bits: Bits, edit bytes: [u8]) {
  require bits.count <= max_bits_at_once

  word = @pending | (bits.value <<% @pending_count)
  count = @pending_count + bits.count
  bytes.store_le64(@written, word)
  @written += count / 8
  (@pending, @pending_count) = (word >> (count & 56), count & 7)
}

inline fn BitWriter.put(edit self, bits: Bits) { @cursor.put(bits, edit @bytes) }

inline fn BitWriter.put_many(edit self, bits: Bits, count: Size) {
  three = bits.then(bits).then(bits)
  var cursor = @cursor
  for _ in 0..count / 3 { cursor.put(three, edit @bytes) }
  for _ in 0..count % 3 { cursor.put(bits, edit @bytes) }
  @cursor = cursor
}

// Writes runs until one has too many bits to write at once, and returns how many it wrote.
simd fn BitWriter.put_short_runs(
  edit self,
  heads: [u16],
  tails: [u16],
  head_bits: [Bits],
  tail_bits: [Bits],
) -> Size {
  require heads.size == tails.size

  edit bytes = @bytes[..]
  var cursor = @cursor, at: Size = 0
  while at < heads.size {
    (head, tail) = (head_bits[heads[at]], tail_bits[tails[at]])
    count = Int(head.count) + tail.count
    if count > max_bits_at_once { break }
    cursor.put(
      Bits { value: head.value | (tail.value <<% head.count), count: u8(count) },
      edit bytes,
    )
    at += 1
  }

  @cursor = cursor
  at
}

// Adds an empty stored block, whose padding lets the next piece start on a new byte.
fn BitWriter.end_on_a_byte(take self) -> List<u8> {
  @put(Bits { value: 0, count: 3 })
  @put(Bits { value: 0, count: (8 - @cursor.pending_count) % 8 })
  @put(Bits { value: 0xffff_0000, count: 32 })
  @bytes.truncate(@cursor.written)
  take @bytes
}
