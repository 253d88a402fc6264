// Reads a GeoJSON ring whose numbers have at most three digits and six decimals, in millionths.
//
// In `[-108.123456,37.654321],[-108.123499,37.654388]`, only the decimals change from one position
// to the next. So the text before each number's decimals is remembered, and if it comes again, it's
// matched as a whole and not parsed.
import hint
import ./digits
import ./json_cursor { Cursor, Unusual }
import ./scan { Points }

// The text from the end of one number to the next one's decimals, in two words whose `masks` say
// which bytes count. That number is `whole + sign * decimals`. The default matches nothing.
data Lead {
  words: [u64; 2] = [1, 1],
  masks: [u64; 2] = [0, 0],
  size: LeadSize = 0,
  whole: i32 = 0,
  sign: i32 = 1,
}

type LeadSize = Int where 0 <= it <= 16

// `points` has the last ring that was read.
pub type RingReader { pub points: Points = Points {}, leads: [Lead; 2] = [Lead {}, Lead {}] }

pub fn RingReader.new() -> RingReader { RingReader {} }

// Passes over whatever follows a position's x and y, such as a height.
pub inline fn end_position(edit cursor: Cursor) {
  while cursor.accept(',') { cursor.skip_value() }
  cursor.pass(']')
}

pub simd fn RingReader.read(edit self, edit outer: Cursor) {
  @points.count = 0
  var last_end: Size? = none
  outer.each_item((edit cursor) => {
    @points.make_room(@points.count + 256)
    cursor.pass('[')
    @points.xs[@points.count] = read_number(edit cursor, last_end, edit @leads[0])
    x_end = cursor.at
    cursor.pass(',')
    @points.ys[@points.count] = read_number(edit cursor, x_end, edit @leads[1])
    @points.count += 1

    cursor.at = read_alike(cursor.text, cursor.at, @leads, edit @points)
    last_end = cursor.at
    end_position(edit cursor)
  })
}

// Reads a number, and remembers its lead if the last one in the ring ended at `last_end`. Like
// `read_alike`, it stops before an exponent or a digit too many, and the caller then fails.
inline fn read_number(edit cursor: Cursor, last_end: Size?, edit lead: Lead) -> i32 {
  sign: i32 = if cursor.accept('-') { -1 } else { 1 }
  if not cursor.byte().is_digit() { fail Unusual {} }
  var units: i32 = 0
  loop {
    units = units * 10 + (cursor.byte() - '0')
    cursor.at += 1
    if not (0 < units < 100 and cursor.byte().is_digit()) { break }
  }

  whole = sign * units * 1_000_000
  if cursor.byte() != '.' { return whole }
  cursor.at += 1
  if last_end is some(start) and LeadSize.of(cursor.at - start) is some(size) {
    masks = [low_bytes(min(size, 8)), low_bytes(max(size - 8, 0))]
    words = [cursor.word_at(start) & masks[0], cursor.word_at(start + 8) & masks[1]]
    lead = Lead { words, masks, size, whole, sign }
  }

  (decimals, count) = read_decimals(cursor.word_at(cursor.at))
  if count == 0 { fail Unusual {} }
  cursor.at += count
  whole + sign * decimals
}

inline fn low_bytes(count: Size) -> u64 { ((u64(1) <<% (4 * count)) <<% (4 * count)) -% 1 }

const six_bytes: u64 = 0xffff_ffff_ffff

// Returns up to six decimals in millionths, and how many there are. Six is the usual case, and has
// a branch of its own so that the processor can go on to the next number without waiting.
inline fn read_decimals(text: u64) -> (i32, Size) {
  var values = digits.values_of(text), count = 6
  stops = digits.non_digits(values) & six_bytes
  if stops != 0 {
    hint.cold_path()
    count = stops.trailing_zeros() / 8
    values &= low_bytes(count)
  }

  (i32.wrap(digits.number_of(values <<% 16)), count)
}

// Reads positions from the end of one, while they have the same leads and there's room for them.
// Returns the end of the last. A number is under a billion, so its sum doesn't wrap.
simd fn read_alike(text: [u8], start: Size, leads: [Lead; 2], edit points: Points) -> Size {
  [x_lead, y_lead] = leads
  edit xs = points.xs[..]
  edit ys = points.ys[..xs.size]
  var at = start, count = points.count
  while count < xs.size and at + 64 <= text.size {
    if not x_lead.is_at(text, at) { break }
    (x, x_count) = read_decimals(text.load_le64(at + x_lead.size))
    x_end = at + x_lead.size + x_count
    if x_count == 0 or not y_lead.is_at(text, x_end) { break }
    (y, y_count) = read_decimals(text.load_le64(x_end + y_lead.size))
    if y_count == 0 { break }
    xs[count] = x_lead.whole +% x_lead.sign *% x
    ys[count] = y_lead.whole +% y_lead.sign *% y
    count += 1
    at = x_end + y_lead.size + y_count
  }

  points.count = count
  at
}

inline fn Lead.is_at(self, text: [u8], at: Size) -> Bool {
  (text.load_le64(at) & @masks[0]) == @words[0]
    and (text.load_le64(at + 8) & @masks[1]) == @words[1]
}
