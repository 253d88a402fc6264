// Run-length encoding. A wall map is nearly all flat color, so it's painted and compressed as the
// places where its color changes, and most of its pixels are never written.
import masks

pub const max_size = (1 << 24) - 1

// A position times 256, plus the byte that's there and up to the next change. So changes compare
// as their positions do, and vectors can hold them.
pub type Change = u32

pub inline fn change(position: Int, byte: u8) -> Change { u32(position * 256 + byte) }
pub inline fn position_of(item: Change) -> u32 { item >> 8 }
pub inline fn byte_of(item: Change) -> u8 { u8.wrap(item) }

// The first change is at 0. Each other one is further on, and has another byte than the last.
pub type Encoded { pub readonly changes: List<Change> = [], pub readonly size: Size = 0 }
  where size <= max_size

pub fn Encoded.new() -> Encoded { Encoded {} }

pub fn Encoded.clear(edit self) {
  @changes.clear()
  @size = 0
}

// Appends `size` bytes, whose changes count from their own start.
pub simd fn Encoded.add(edit self, changes: [Change], size: Size) {
  require changes.size > 0, @size + size <= max_size

  is_same = @changes.last() is some(last) and byte_of(last) == byte_of(changes[0])
  offset = change(@size, 0)
  for item in changes[Int(is_same)..] { @changes.push(item + offset) }
  @size += size
}

// Appends the changes in these bytes.
pub simd fn encode(bytes: [u8], edit changes: List<Change>) {
  require 0 < bytes.size <= max_size

  changes.push(change(0, bytes[0]))
  var at: Size = 1
  while at + 64 <= bytes.size {
    var differences = masks.bitmask_x64(k => bytes[at + k] != bytes[at + k - 1])
    while differences != 0 {
      position = at + masks.first_set_bit(differences)
      changes.push(change(position, bytes[position]))
      differences = masks.clear_first_set_bit(differences)
    }

    at += 64
  }

  for position in at..bytes.size {
    if bytes[position] != bytes[position - 1] { changes.push(change(position, bytes[position])) }
  }
}

pub fn decode(changes: [Change], edit bytes: [u8]) {
  var end = bytes.size
  for item in reverse changes {
    bytes[position_of(item)..end].fill(byte_of(item))
    end = position_of(item)
  }
}
