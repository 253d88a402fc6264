// Writes a zlib stream (RFC 1950 and 1951) in pieces that can be compressed on separate cores.
//
// A dot map is flat color broken by noise, so a search for earlier matches would find little. This
// only encodes repeats of the last byte, with a Huffman code that's fitted to each piece.
import cpu/simd512
import ./huffman { Bits }
import ./rle { Change, byte_of, position_of }

// A stream is this header, each piece's bytes, and the trailer of their joined checksums.
pub const header: [u8; 2] = [0x78, 0x01]

// Up to this size, a piece's checksum and its symbols' weights can't overflow.
const max_piece_size = 1 << 22

// The two sums of Adler-32, without its starting 1, so that the pieces' checksums can be joined.
pub data Checksum { size: Int = 0, sum: Int = 0, sum_of_sums: Int = 0 }

const adler_modulus = 65_521

pub fn Checksum.followed_by(self, later: Checksum) -> Checksum {
  Checksum {
    size: (@size + later.size) % adler_modulus,
    sum: (@sum + later.sum) % adler_modulus,
    sum_of_sums: (@sum_of_sums + @sum * later.size + later.sum_of_sums) % adler_modulus,
  }
}

pub fn Checksum.trailer(self) -> List<u8> {
  adler = Checksum { sum: 1 }.followed_by(self)
  var bytes: List<u8> = [0x03, 0x00]  // An empty block that's marked as the last.
  bytes.put_be16(u16(adler.sum_of_sums))
  bytes.put_be16(u16(adler.sum))
  bytes
}

const min_repeat = 3
const max_repeat = 258
const end_of_block = 256
const symbol_count = 286

// The symbols after end_of_block each stand for the repeats from `least` up to `end`, and extra
// bits say which (RFC 1951, section 3.2.5). The longest repeat has the last symbol to itself.
data Repeats { least: u16, end: u16, extra_count: u8 }

const longest_symbol = symbol_count - 1
const repeat_symbols: List<Repeats> = List.filled_by(longest_symbol - end_of_block - 1, repeats_at)

fn repeats_at(place: Int) -> Repeats {
  count = max(place / 4 - 1, 0)
  least = min_repeat + ((place - 4 * count) << count)
  Repeats {
    least: u16(least),
    end: u16(min(least + (1 << count), max_repeat)),
    extra_count: u8(count),
  }
}

// A repeat ends with the code for a distance of 1.
const distance = Bits { value: 0, count: 1 }

// Each run of one byte is written in two parts, which are looked up in tables:
// - Its head is the byte, and then as many of the longest repeat as fit. The last of a byte's heads
//   stands for any that's longer, and isn't in the table.
// - Its tail is one shorter repeat, or else the byte up to twice more.
const heads_per_byte = 16
const head_count = 256 * heads_per_byte
const first_literal_tail = max_repeat
const tail_count = first_literal_tail + 256 * min_repeat

type Head = u16 where it < head_count
type Tail = u16 where it < tail_count

// Some bits at the top of a word, and their count in its low byte. So each takes one shift, one
// `or` and one sum to join to those before it.
type Entry = u64

// With the bits that are pending, this many fit in a word.
const max_bits_at_once = 56
const too_many_bits: Entry = max_bits_at_once + 1

inline fn entry_of(bits: Bits) -> Entry { bits.value.rotate_right(bits.count) | bits.count }

// It's all scratch space, which is kept from one piece to the next.
pub type Compressor {
  heads: List<Head> = [],
  tails: List<Tail> = [],
  head_entries: List<Entry> = List.filled(head_count, 0),
  tail_entries: List<Entry> = List.filled(tail_count, 0),
}

pub fn Compressor.new() -> Compressor { Compressor {} }

// Appends a piece of the stream to `out`, and returns its checksum.
pub simd fn Compressor.compress(edit self, input: rle.Encoded, edit out: List<u8>) -> Checksum {
  require 0 < input.size <= max_piece_size

  totals = @split_runs(input)
  bytes_used = Int(totals.greatest) + 1
  counts = count_symbols(@heads, @tails, bytes_used, u32(totals.longest_repeats))
  codes = huffman.codes_for(counts)
  @fill_tables(codes, bytes_used)

  // The header has half a byte for each symbol, and a repeat has up to six extra bits.
  var max_bits = 8 * symbol_count
  for byte in 0..bytes_used { max_bits += Int(counts[byte]) * codes[byte].count }
  for symbol in end_of_block..symbol_count {
    max_bits += Int(counts[symbol]) * (Int(codes[symbol].count) + 6)
  }

  start = out.size
  out.grow_by(max_bits / 8, 0)
  var writer = BitWriter { written: start }
  write_block_header(codes, edit writer, edit out)
  @write_runs(input, codes, edit writer, edit out)
  writer.put(codes[end_of_block], edit out)
  writer.end_on_a_byte(edit out)
  out.truncate(writer.written)

  sum_of_sums = input.size * Int(totals.sum) - Int(totals.moment / 2)
  Checksum { size: input.size, sum: Int(totals.sum), sum_of_sums }
}

// `moment` is twice the sum of each byte times its position.
data Totals { greatest: u32 = 0, longest_repeats: u64 = 0, sum: u64 = 0, moment: u64 = 0 }

// Returns the head and the tail of the run from `start` up to `end`.
inline fn Totals.add_run(edit self, start: Change, end: u32) -> (Head, Tail) {
  (byte, repeats) = (start & 255, end - (position_of(start) + 1))
  (length, longest, rest) = (repeats + 1, repeats / max_repeat, repeats % max_repeat)
  @greatest = max(@greatest, byte)
  @longest_repeats += longest
  @sum += byte * length
  @moment += u64(byte * length) * u64(2 * position_of(start) + repeats)
  (
    u16(byte * heads_per_byte + min(longest, heads_per_byte - 1)),
    u16(if rest < min_repeat { first_literal_tail + byte * min_repeat + rest } else { rest }),
  )
}

inline fn Compressor.split_runs(edit self, input: rle.Encoded) -> Totals {
  changes = input.changes[..]
  last = Size(changes.size - 1)
  @heads.grow_to(last, 0)
  @heads.truncate(last)
  @tails.grow_to(last, 0)
  @tails.truncate(last)
  var totals = split_inner_runs(changes[..last], changes[1..], edit @heads, edit @tails)
  (head, tail) = totals.add_run(changes[last], u32(input.size))
  @heads.push(head)
  @tails.push(tail)
  totals
}

simd fn split_inner_runs(
  starts: [Change],
  ends: [Change],
  edit heads: [Head],
  edit tails: [Tail],
) -> Totals {
  require ends.size == starts.size, heads.size == starts.size, tails.size == starts.size
  require starts.size <= max_piece_size

  simd512.enable()
  var totals = Totals {}
  for at, start in starts {
    (heads[at], tails[at]) = totals.add_run(start, position_of(ends[at]))
  }

  totals
}

// Runs are counted and written this many at a time.
const batch = 4

// Each place in a batch has its own counts of bytes, so that no sum waits for the one before.
simd fn count_symbols(
  heads: [Head],
  tails: [Tail],
  bytes_used: Size,
  longest_repeats: u32,
) -> [u32; symbol_count] {
  require heads.size == tails.size

  var by_byte = [[u32(0); 256]; batch], by_tail = [u32(0); tail_count], at: Size = 0
  while at + batch <= heads.size {
    for k in 0..batch {
      by_byte[k][heads[at + k] / heads_per_byte] += 1
      by_tail[tails[at + k]] += 1
    }

    at += batch
  }

  for head in heads[at..] { by_byte[0][head / heads_per_byte] += 1 }
  for tail in tails[at..] { by_tail[tail] += 1 }

  var counts = [u32(0); symbol_count]
  for byte in 0..bytes_used {
    first = first_literal_tail + byte * min_repeat
    counts[byte] = u32(by_byte.sum(row => row[byte])) + by_tail[first + 1] + 2 * by_tail[first + 2]
  }

  for place, repeats in repeat_symbols {
    counts[end_of_block + 1 + place] = u32(by_tail[repeats.least..repeats.end].sum())
  }

  counts[longest_symbol] = longest_repeats
  counts[end_of_block] = 1
  counts
}

inline fn Compressor.fill_tables(edit self, codes: [Bits], bytes_used: Size) {
  edit tails = @tail_entries[..tail_count]
  for place, repeats in repeat_symbols {
    extra = Bits { value: 0, count: repeats.extra_count }.then(distance)
    (least, step) =
      (entry_of(codes[end_of_block + 1 + place].then(extra)), u64(1).rotate_right(extra.count))
    var next = least
    for edit entry in tails[repeats.least..repeats.end] {
      entry = next
      next = next +% step
    }
  }

  longest = codes[longest_symbol].then(distance)
  for byte, code in codes[..bytes_used] {
    if code.count == 0 { continue }
    first = first_literal_tail + byte * min_repeat
    (tails[first + 1], tails[first + 2]) = (entry_of(code), entry_of(code.then(code)))

    edit heads = @head_entries.chunk(byte, heads_per_byte)
    heads.fill(too_many_bits)
    var bits = code
    for count in 0..heads_per_byte - 1 {
      heads[count] = entry_of(bits)
      if bits.count + longest.count > max_bits_at_once { break }
      bits = bits.then(longest)
    }
  }
}

simd fn Compressor.write_runs(
  self,
  input: rle.Encoded,
  codes: [Bits],
  edit shared_writer: BitWriter,
  edit out: [u8],
) {
  (heads, head_entries) = (@heads[..], @head_entries[..head_count])
  (tails, tail_entries) = (@tails[..heads.size], @tail_entries[..tail_count])
  var writer = shared_writer, at: Size = 0
  while at + batch <= heads.size {
    var word: u64 = 0, count = 0
    for k in 0..batch {
      (head, tail) = (head_entries[heads[at + k]], tail_entries[tails[at + k]])
      word = (((word >> (head & 63)) | head) >> (tail & 63)) | tail
      count += Int(u8.wrap(head +% tail))
    }

    if 0 < count <= max_bits_at_once {
      writer.put(Bits { value: word >> (64 - count), count: u8(count) }, edit out)
    } else {
      writer = @write_singly(input, at, at + batch, codes, writer, edit out)
    }

    at += batch
  }

  shared_writer = @write_singly(input, at, heads.size, codes, writer, edit out)
}

// Writes the runs first..end, however long they are, and returns the writer after them.
simd fn Compressor.write_singly(
  self,
  input: rle.Encoded,
  first: Size,
  end: Size,
  codes: [Bits],
  take writer: BitWriter,
  edit out: [u8],
) -> BitWriter {
  for at in first..end {
    head = @head_entries[@heads[at]]
    if head == too_many_bits {
      next = if input.changes.get(at + 1) is some(item) {
        Int(position_of(item))
      } else {
        input.size
      }

      count = (next - position_of(input.changes[at]) - 1) / max_repeat
      writer.put(codes[byte_of(input.changes[at])], edit out)
      writer.put_many(codes[longest_symbol].then(distance), count, edit out)
    } else {
      writer.put_entry(head, edit out)
    }

    writer.put_entry(@tail_entries[@tails[at]], edit out)
  }

  writer
}

// The code lengths are themselves written in a code. Here that's just four bits for each.
simd fn write_block_header(codes: [Bits], edit writer: BitWriter, edit out: [u8]) {
  // It has its own code, and isn't the last block.
  writer.put(Bits { value: 0b100, count: 3 }, edit out)
  writer.put(Bits { value: symbol_count - 257, count: 5 }, edit out)
  writer.put(Bits { value: 0, count: 5 }, edit out)  // There's one distance code.

  // All 19 of the lengths' symbols are listed.
  writer.put(Bits { value: 19 - 4, count: 4 }, edit out)
  for place in 0..19 {
    writer.put(Bits { value: if place < 3 { 0 } else { 4 }, count: 3 }, edit out)
  }

  for some_codes in codes.chunks(max_bits_at_once / 4) {
    var lengths: u64 = 0
    for code in some_codes { lengths = lengths * 16 + code.count }
    count = 4 * some_codes.size
    writer.put(Bits { value: lengths.reverse_bits() >> (64 - count), count: u8(count) }, edit out)
  }

  writer.put(Bits { value: 0b1000, count: 4 }, edit out)  // The distance code is one bit long.
}

type PendingCount = u8 where it < 8

// A place in some bytes, which have room for all that will be written and a word more.
data BitWriter { written: Size, pending: u64 = 0, pending_count: PendingCount = 0 }

// Stores a whole word each time, and moves past the bytes that are complete.
inline fn BitWriter.put(edit self, bits: Bits, edit out: [u8]) {
  require bits.count <= max_bits_at_once

  word = @pending | (bits.value << @pending_count)
  count = @pending_count + bits.count
  out.store_le64(@written, word)
  @written += count / 8
  (@pending, @pending_count) = (word >> (count & 56), count & 7)
}

inline fn BitWriter.put_entry(edit self, entry: Entry, edit out: [u8]) {
  count = u8.wrap(entry)
  @put(Bits { value: (entry ^ count).rotate_left(count), count }, edit out)
}

inline fn BitWriter.put_many(edit self, bits: Bits, count: Size, edit out: [u8]) {
  three = bits.then(bits).then(bits)
  for _ in 0..count / 3 { @put(three, edit out) }
  for _ in 0..count % 3 { @put(bits, edit out) }
}

// Adds an empty stored block, whose padding lets the next piece start on a new byte.
fn BitWriter.end_on_a_byte(edit self, edit out: [u8]) {
  @put(Bits { value: 0, count: 3 }, edit out)
  @put(Bits { value: 0, count: (8 - @pending_count) % 8 }, edit out)
  @put(Bits { value: 0xffff_0000, count: 32 }, edit out)
}
