// Reads a GeoJSON ring whose numbers have at most three digits and six decimals, in millionths.
//
// In `[-108.123456,37.654321],[-108.123499,37.654388]`, only the decimals change from one position
// to the next. So the text before each number's decimals is remembered, and if it comes again, it's
// matched as a whole and not parsed.
import masks
import ./digits
import ./json_cursor { Cursor, Unusual }
import ./scan { Points, lanes }

// The text from the end of one number to the next one's decimals, in two words whose `masks` say
// which bytes count. That number is `whole + sign * decimals`. The default matches nothing.
data Lead {
  words: [u64; 2] = [1, 1],
  masks: [u64; 2] = [0, 0],
  size: LeadSize = 0,
  whole: Whole = 0,
  sign: Sign = 1,
}

type LeadSize = Int where 0 <= it <= 16
type Whole = i32 where -999_000_000 <= it <= 999_000_000
type Sign = i32 where -1 <= it <= 1

// Scratch space for the decimals of some positions, by axis.
const max_alike = 256
type Decimals = [[u64; max_alike]; 2]

// `points` has the last ring that was read.
pub type RingReader {
  pub points: Points = Points {},
  leads: [Lead; 2] = [Lead {}, Lead {}],
  decimals: Decimals = [[0; max_alike]; 2],
}

pub fn RingReader.new() -> RingReader { RingReader {} }

// Passes over whatever follows a position's x and y, such as a height.
pub inline fn end_position(edit cursor: Cursor) {
  while cursor.accept(',') { cursor.skip_value() }
  cursor.pass(']')
}

pub simd fn RingReader.read(edit self, edit outer: Cursor) {
  @points.count = 0
  var last_end: Size? = none
  outer.each_item((edit cursor) => {
    @points.make_room(@points.count + 1)
    cursor.pass('[')
    @points.xs[@points.count] = read_number(edit cursor, last_end, edit @leads[0])
    x_end = cursor.at
    cursor.pass(',')
    @points.ys[@points.count] = read_number(edit cursor, x_end, edit @leads[1])
    @points.count += 1

    cursor.at = @read_alike(cursor.text, cursor.at)
    last_end = cursor.at
    end_position(edit cursor)
  })
}

// Reads a number, and remembers its lead if the last one in the ring ended at `last_end`. Like
// `read_alike`, it stops before an exponent or a digit too many, and the caller then fails.
inline fn read_number(edit cursor: Cursor, last_end: Size?, edit lead: Lead) -> i32 {
  sign: Sign = if cursor.accept('-') { -1 } else { 1 }
  if not cursor.byte().is_digit() { fail Unusual {} }
  var units: i32 = 0
  loop {
    units = units * 10 + (cursor.byte() - '0')
    cursor.at += 1
    if not (0 < units < 100 and cursor.byte().is_digit()) { break }
  }

  whole = Whole(sign * units * 1_000_000)
  if cursor.byte() != '.' { return whole }
  cursor.at += 1
  if last_end is some(start) and LeadSize.of(cursor.at - start) is some(size) {
    masks = [low_bytes(min(size, 8)), low_bytes(max(size - 8, 0))]
    words = [cursor.word_at(start) & masks[0], cursor.word_at(start + 8) & masks[1]]
    lead = Lead { words, masks, size, whole, sign }
  }

  (decimals, count) = find_decimals(cursor.word_at(cursor.at))
  if count == 0 { fail Unusual {} }
  cursor.at += count
  in_millionths(whole, sign, decimals)
}

inline fn low_bytes(count: Size) -> u64 { ((u64(1) <<% (4 * count)) <<% (4 * count)) -% 1 }

// Returns the values of up to six decimals, and how many there are.
inline fn find_decimals(text: u64) -> (u64, Size) {
  values = digits.values_of(text)
  count = (digits.non_digits(values) | (1 << 55)).trailing_zeros() / 8
  (values & low_bytes(count), count)
}

// Reads the low halves of the first six bytes.
inline fn in_millionths(whole: Whole, sign: Sign, decimals: u64) -> i32 {
  (high, low) = ((u32.wrap(decimals) <<% 16) & 0x0f0f_0000, u32.wrap(decimals >> 16) & 0x0f0f_0f0f)
  whole + sign * i32(digits.number_of_four(high) * 10_000 + digits.number_of_four(low))
}

// Reads positions from the end of one while they have the same leads, and returns the end of the
// last. It collects their decimals first, so that those can be turned into numbers in vectors.
simd fn RingReader.read_alike(edit self, text: [u8], start: Size) -> Size {
  [x_lead, y_lead] = @leads
  var at = start, count: Size = 0
  while count < max_alike and at + 64 <= text.size and x_lead.is_at(text, at) {
    (x, x_count) = find_decimals(text.load_le64(at + x_lead.size))
    x_end = at + x_lead.size + x_count
    if x_count == 0 or not y_lead.is_at(text, x_end) { break }
    (y, y_count) = find_decimals(text.load_le64(x_end + y_lead.size))
    if y_count == 0 { break }
    (@decimals[0][count], @decimals[1][count]) = (x, y)
    count += 1

    size = x_end + y_lead.size + y_count - at
    if x_count + y_count == 12 and size <= 32 {
      more = collect_copies(text[at..], x_lead.size, size, count, edit @decimals)
      count += more
      at += more * size
    }

    at += size
  }

  @points.make_room(@points.count + count)
  x_lead.convert(@decimals[0], count, edit @points.xs[@points.count..])
  y_lead.convert(@decimals[1], count, edit @points.ys[@points.count..])
  @points.count += count
  at
}

// The text begins with a position of `size` bytes whose numbers both have six decimals. This stores
// those of the next positions from `first` on, for as long as they differ from it in nothing else.
// Returns how many there are.
inline fn collect_copies(
  text: [u8],
  x_start: LeadSize,
  size: Size,
  first: Size,
  edit decimals: Decimals,
) -> Size {
  require 12 <= size <= 32, text.size >= 32

  // Each byte has to be from `least` up to `least + range`.
  var least = [u8(0); 32], range = [u8(0); 32]
  for k in 0..32 {
    is_decimal = (u8(k) -% u8(x_start) < 6) | (u8(k) -% u8(size - 6) < 6)
    least[k] = if is_decimal { '0' } else { text[k] }
    range[k] = if is_decimal { 9 } else if u8(k) < u8(size) { 0 } else { 255 }
  }

  var at = size, count = first
  while count < max_alike and at + 40 <= text.size {
    if masks.bitmask_x32(k => text[at + k] -% least[k] > range[k]) != 0 { break }
    decimals[0][count] = text.load_le64(at + x_start)
    decimals[1][count] = text.load_le64(at + size - 6)
    count += 1
    at += size
  }

  count - first
}

inline fn Lead.convert(self, decimals: [u64], count: Size, edit numbers: [i32]) {
  for at in 0..count by lanes {
    words = decimals[at..at + lanes]
    edit block = numbers[at..at + lanes]
    for k in 0..lanes { block[k] = in_millionths(@whole, @sign, words[k]) }
  }
}

inline fn Lead.is_at(self, text: [u8], at: Size) -> Bool {
  (text.load_le64(at) & @masks[0]) == @words[0]
    and (text.load_le64(at + 8) & @masks[1]) == @words[1]
}
