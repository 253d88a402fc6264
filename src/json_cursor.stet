// Steps through JSON text without building a document. It accepts only what std/json does, and
// fails on anything else, or anything rare, so that the caller can ask that library what's wrong.
import json
import masks
import ./digits
import ./names

pub data Unusual {}

// Both are far beyond a usual file's. The second bounds the search for a repeated name.
const max_depth = 32
const max_members = 2000

pub type Cursor { pub readonly text: [u8], is_partial: Bool, pub at: Size = 0, depth: Size = 0 }

// `is_partial` says that more text may follow this.
pub fn Cursor.new(text: [u8], is_partial: Bool) -> Cursor { Cursor { text, is_partial } }

// Moves to the start of a value, as if nothing were around it.
pub fn Cursor.restart(edit self, at: Size) { (@at, @depth) = (at, 0) }

// Whether a failure here could be just because the text stops short.
pub fn Cursor.may_lack_text(self) -> Bool { @is_partial and @at + 32 > @text.size }

// Returns the next byte, or 0 at the end.
pub inline fn Cursor.byte(self) -> u8 { @text.get(@at) else 0 }

pub inline fn Cursor.word_at(self, at: Size) -> u64 { digits.word_at(@text, at) }

const spaces = ascii_set(" \t\r\n")

// Like `byte`, but first passes over any spaces.
pub inline fn Cursor.peek(edit self) -> u8 {
  if @byte() <= ' ' { @skip_spaces() }
  @byte()
}

fn Cursor.skip_spaces(edit self) {
  while spaces.has(@byte()) { @at += 1 }
}

pub inline fn Cursor.accept(edit self, byte: u8) -> Bool {
  if @peek() != byte { return false }
  @at += 1
  true
}

pub inline fn Cursor.pass(edit self, byte: u8) {
  if not @accept(byte) { fail Unusual {} }
}

inline fn Cursor.each_until(edit self, closer: u8, visit: fn(edit Cursor) fails Unusual) {
  if @accept(closer) { return }
  if @depth >= max_depth { fail Unusual {} }
  @depth += 1
  loop {
    visit(edit self)
    if not @accept(',') { break }
  }

  @depth -= 1
  @pass(closer)
}

// `visit` has to pass over one item of the array.
pub inline fn Cursor.each_item(edit self, visit: fn(edit Cursor) fails Unusual) {
  @pass('[')
  @each_until(']', visit)
}

// The names in the last object of some kind. The next usually has the same, in the same order, and
// then they needn't be parsed or checked for a repeat.
pub type Layout { keys: List<Key> = [] }

pub fn Layout.new() -> Layout { Layout {} }

// The `size` bytes from before a name to after its colon. `text` has them if they fit, and
// otherwise `long_text` does. `unescaped` has the name if it's written with an escape.
data Key {
  text: [u8; 32] = [0; 32],
  long_text: List<u8>? = none,
  size: Size,
  name_start: Size,
  name_end: Size,
  unescaped: Text? = none,
  hash: u32 = 0,
}

// `visit` is given a member's name, and has to pass over its value.
pub inline fn Cursor.each_member(
  edit self,
  edit layout: Layout,
  visit: fn(edit Cursor, [u8]) fails Unusual,
) {
  @pass('{')
  text = @text
  var number: Size = 0
  @each_until('}', (edit cursor) => {
    start = cursor.at
    if not (layout.keys.get(number) is some(last) and last.begins(text[start..])) {
      layout.keys.truncate(number)
      cursor.add_key(edit layout)
    }

    key = layout.keys[number]
    cursor.at = start + key.size
    number += 1
    visit(edit cursor, key.name(text[start..]))
  })
}

inline fn Key.begins(self, text: [u8]) -> Bool {
  if @long_text is some(long) { return text.starts_with(long) }
  text.size >= 32 and masks.bitmask_x32(k => text[k] != @text[k]).trailing_zeros() >= @size
}

// The text begins with this key.
inline fn Key.name(self, text: [u8]) -> [u8] {
  if @unescaped is some(name) { name.bytes } else { text[@name_start..@name_end] }
}

simd fn Cursor.add_key(edit self, edit layout: Layout) {
  start = @at
  @pass('"')
  name_start = @at - start
  spelling = @end_string()
  name_end = @at - 1 - start
  @pass(':')

  written = @text[start..@at]
  var key = Key { size: written.size, name_start, name_end }
  if written.size <= 32 {
    key.text[..written.size].copy_from(written)
  } else {
    key.long_text = written
  }

  if spelling is :escaped {
    key.unescaped = unquoted(written[name_start - 1..name_end + 1])
  }

  key.hash = names.hash_of(key.name(written))
  if layout.keys.size >= max_members or layout.keys.any(other => other.hash == key.hash) {
    fail Unusual {}
  }

  layout.keys.push(key)
}

// Returns the text that a JSON string stands for.
pub fn unquoted(string: [u8]) -> Text {
  json.parse(string).root().text() catch _ { fail Unusual {} }
}

// Returns whether `attempt` succeeded, and moves back if it didn't. This fails too if more text
// might have helped.
pub inline fn Cursor.tries(edit self, attempt: fn(edit Cursor) fails Unusual) -> Bool {
  (at, depth) = (@at, @depth)
  attempt(edit self) catch e {
    if @may_lack_text() { fail e }
    (@at, @depth) = (at, depth)
    return false
  }

  true
}

type Spelling = literal | escaped

inline fn is_special(byte: u8) -> Bool { (byte == '"') | (byte == '\\') | (i8.wrap(byte) < 0x20) }

// Passes over the rest of a string, after its opening quote.
inline fn Cursor.end_string(edit self) -> Spelling {
  if @text.slice(@at, @at + 32) is some(block) {
    length = masks.bitmask_x32(k => is_special(block[k])).trailing_zeros()
    if block.get(length) == '"' {
      @at += length + 1
      return :literal
    }
  }

  @end_any_string()
}

fn Cursor.end_any_string(edit self) -> Spelling {
  start = @at
  var spelling = Spelling.literal
  while @byte() != '"' {
    if @byte() < ' ' { fail Unusual {} }
    if @byte() == '\\' { spelling = :escaped }
    @at += if @byte() == '\\' { 2 } else { 1 }
  }

  @at += 1
  quoted = @text[start - 1..@at]
  is_valid = if spelling is :escaped {
    json.find_error(quoted, false) is none
  } else {
    quoted.utf8() is not none
  }

  if not is_valid { fail Unusual {} }
  spelling
}

inline fn Cursor.skip_digits(edit self) {
  if not @byte().is_digit() { fail Unusual {} }
  while @byte().is_digit() { @at += digits.leading(@word_at(@at)).1 }
}

inline fn Cursor.skip_number(edit self) {
  if @byte() == '-' { @at += 1 }
  if @byte() == '0' { @at += 1 } else { @skip_digits() }
  if @byte() == '.' {
    @at += 1
    @skip_digits()
  }

  if @byte() is 'e' | 'E' {
    @at += 1
    if @byte() is '+' | '-' { @at += 1 }
    @skip_digits()
  }
}

pub fn Cursor.float(edit self) -> F64 {
  @skip_spaces()
  start = @at
  @skip_number()
  if @text[start..@at].to_float() is some(number) and number.is_finite() { return number }
  fail Unusual {}
}

pub inline fn Cursor.skip_value(edit self) {
  if @accept('"') {
    _ = @end_string()
  } else if @byte() is '0'..='9' | '-' {
    @skip_number()
  } else {
    @skip_other_value()
  }
}

simd fn Cursor.skip_other_value(edit self) fails Unusual {
  if @byte() == '[' { return @each_item((edit cursor) => cursor.skip_value()) }
  if @byte() == '{' {
    var layout = Layout()
    return @each_member(edit layout, (edit cursor, _) => cursor.skip_value())
  }

  word = ["null", "true", "false"].first_where(each => @text[@at..].starts_with(each))
    else fail Unusual {}
  @at += word.size
}

// Finds a value's end by counting brackets, so it has no limits. The caller has to check the value.
pub fn Cursor.skip_unchecked(edit self) {
  if @peek() is not '[' | '{' { return @skip_value() }
  var open = 0
  loop {
    byte = @text.get(@at) else fail Unusual {}
    @at += 1
    match byte {
      '"' => _ = @end_string()
      '[' | '{' => open += 1
      ']' | '}' => open -= 1
      else => {}
    }

    if open == 0 { return }
  }
}
