// The plain compressor, which goes byte by byte. The fast one has to write the same bits.
import ./deflate { Checksum }

pub data Piece { bytes: List<u8>, checksum: Checksum }

const min_repeat = 3
const max_repeat = 258
const end_of_block = 256
const symbol_count = 286
const max_code_length = 15

// A token below 256 is that byte. The others repeat the last byte from 3 to 258 times.
const token_count = 512
type Token = u16 where it < token_count

// Bits to write, lowest first.
data Bits { value: u32, count: u8 }

pub fn compress(input: [u8]) -> Piece {
  require input.size > 0

  (tokens, checksum) = tokenize(input)
  var token_uses = [0; token_count], symbol_uses = List.filled(symbol_count, 0)
  for token in tokens { token_uses[token] += 1 }
  for token, count in token_uses { symbol_uses[symbol_of(token).0] += count }
  symbol_uses[end_of_block] = 1

  lengths = code_lengths(symbol_uses)
  codes = canonical_codes(lengths)
  token_codes = List.filled_by(token_count, token => {
    (symbol, extra) = symbol_of(token)
    code = codes[symbol]

    // A repeat ends with the code for a distance of 1, which is a single 0.
    distance_count: u8 = if token < 256 { 0 } else { 1 }
    Bits {
      value: code.value | (extra.value << code.count),
      count: code.count + extra.count + distance_count,
    }
  })

  var writer = BitWriter {}
  write_block_header(lengths, edit writer)
  for token in tokens { writer.put(token_codes[token]) }
  writer.put(codes[end_of_block])
  Piece { bytes: writer.end_on_a_byte(), checksum }
}

fn tokenize(input: [u8]) -> (List<Token>, Checksum) {
  var tokens = List<Token>(), sum = 0, sum_of_sums = 0, at = 0
  while at < input.size {
    byte = input[at]
    length = run_length(input[at..])
    at += length
    sum_of_sums += length * sum + length * (length + 1) / 2 * byte
    sum += length * byte

    tokens.push(byte)
    var left = length - 1
    while left >= min_repeat {
      repeat = min(left, max_repeat)
      tokens.push(u16(256 + repeat - min_repeat))
      left -= repeat
    }

    for _ in 0..left { tokens.push(byte) }
  }

  (tokens, Checksum { size: input.size, sum, sum_of_sums })
}

// Returns how many bytes at the start equal the first. It compares eight at a time.
inline fn run_length(bytes: [u8]) -> Size {
  repeated = u64(bytes[0]) * 0x0101_0101_0101_0101
  var length = 1
  while length + 8 <= bytes.size {
    difference = bytes.load_le64(length) ^ repeated
    if difference != 0 { return length + difference.trailing_zeros() / 8 }
    length += 8
  }

  while length < bytes.size and bytes[length] == bytes[0] { length += 1 }
  length
}

// Returns a token's symbol, and the extra bits that follow its code (RFC 1951, section 3.2.5).
fn symbol_of(token: Size) -> (Size, Bits) {
  no_bits = Bits { value: 0, count: 0 }
  if token < 256 { return (token, no_bits) }

  excess = token - 256
  if excess == max_repeat - min_repeat { return (285, no_bits) }
  count = max(u64(excess).bit_width() - 3, 0)
  (
    257 + 4 * count + (excess >> count),
    Bits { value: u32(excess % (1 << count)), count: u8(count) },
  )
}

// Flattens the weights until no code is too long, which is seldom needed.
fn code_lengths(take weights: List<Int>) -> List<Int> {
  loop {
    lengths = huffman_lengths(weights)
    if lengths.all(length => length <= max_code_length) { return lengths }
    for edit weight in weights { weight = weight.ceil_div(2) }
  }
}

// A symbol whose weight is 0 gets no code.
fn huffman_lengths(weights: [Int]) -> List<Int> {
  var parents: List<Size?> = weights.map(_ => none), trees = Heap<(Int, Size)>()
  for symbol, weight in weights {
    if weight > 0 { trees.push((weight, symbol), is_lighter) }
  }

  while trees.pop(is_lighter) is some(left) and trees.pop(is_lighter) is some(right) {
    parents[left.1] = parents.size
    parents[right.1] = parents.size
    trees.push((left.0 + right.0, parents.size), is_lighter)
    parents.push(none)
  }

  var depths = List.filled(parents.size, 0)
  for node in reverse 0..parents.size {
    if parents[node] is some(parent) { depths[node] = depths[parent] + 1 }
  }

  depths.truncate(weights.size)
  depths
}

fn is_lighter(a: (Int, Size), b: (Int, Size)) -> Bool { a < b }

// Numbers the codes as RFC 1951 does, in section 3.2.2.
fn canonical_codes(lengths: [Int]) -> List<Bits> {
  var codes = List.filled(lengths.size, Bits { value: 0, count: 0 }), next = 0
  for length in 1..=max_code_length {
    for symbol in 0..lengths.size {
      if lengths[symbol] != length { continue }
      codes[symbol] = highest_first(next, length)
      next += 1
    }

    next *= 2
  }

  codes
}

fn highest_first(code: Int, length: Int) -> Bits {
  var value = 0
  for bit in 0..length { value = value * 2 + ((code >> bit) & 1) }
  Bits { value: u32(value), count: u8(length) }
}

// The code lengths are themselves written in a code. Here that's just four bits for each.
fn write_block_header(lengths: [Int], edit writer: BitWriter) {
  writer.put(Bits { value: 0b100, count: 3 })  // It has its own code, and isn't the last block.
  writer.put(Bits { value: symbol_count - 257, count: 5 })
  writer.put(Bits { value: 0, count: 5 })       // There's one distance code.
  writer.put(Bits { value: 19 - 4, count: 4 })  // All 19 of the lengths' symbols are listed.
  for place in 0..19 {
    writer.put(Bits { value: if place < 3 { 0 } else { 4 }, count: 3 })
  }

  for length in lengths { writer.put(highest_first(length, 4)) }
  writer.put(highest_first(1, 4))  // The distance code is one bit long.
}

type BitWriter { bytes: List<u8> = [], pending: u64 = 0, pending_count: Int = 0 }

inline fn BitWriter.put(edit self, bits: Bits) {
  @pending |= u64(bits.value) << @pending_count
  @pending_count += bits.count
  if @pending_count >= 32 {
    @bytes.put_le32(u32.wrap(@pending))
    @pending >>= 32
    @pending_count -= 32
  }
}

// Adds an empty stored block, whose padding lets the next piece start on a new byte.
fn BitWriter.end_on_a_byte(take self) -> List<u8> {
  @put(Bits { value: 0, count: 3 })
  for shift in 0..@pending_count by 8 { @bytes.push(u8.wrap(@pending >> shift)) }
  @bytes.extend([0x00, 0x00, 0xff, 0xff])
  take @bytes
}
