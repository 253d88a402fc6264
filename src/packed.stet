// A list of numbers in which each takes only as many bytes as the greatest needs.

pub type Number = Int where 0 <= it < 1 << 56
type Width = Int where 1 <= it <= 7

// The bytes are padded, so that even the last number can be loaded as a word.
pub type Numbers { pub readonly size: Size = 0, width: Width = 1, bytes: List<u8> = [] }
  claim @size == 0 or (@size - 1) * @width + 8 <= @bytes.size

pub spec fn Numbers.list(self) -> [Int] {
  opaque

  claim result.size == @size and every number in result { number >= 0 }

  unpacked(@bytes, @width, @size)
}

spec fn unpacked(bytes: [u8], width: Width, count: Int) -> [Int] {
  require 0 <= count, count * width <= bytes.size

  range_list(0, count).map(index => little_endian(bytes[index * width..index * width + width]))
}

pub fn Numbers.new() -> Numbers {
  claim result.list() == []

  Numbers {}
}

pub inline fn Numbers.at(self, index: Size) -> Number {
  require index < @size
  claim never panics
  claim result == @list()[index]

  load(@bytes, index * @width, @width)
}

inline fn load(bytes: [u8], at: Size, width: Width) -> Number {
  claim at + width <= bytes.size and result == little_endian(bytes[at..at + width]) by {
    cases width
  }

  Int(bytes.load_le64(at) & ((u64(1) << (8 * width)) - 1))
}

inline fn store(edit bytes: [u8], at: Size, width: Width, number: Number) {
  proved require (number >> (8 * width)) == 0
  claim at + width <= bytes.size and bytes[..at] == (old bytes)[..at]
  claim little_endian(bytes[at..at + width]) == number

  bytes.store_le64(at, u64(number))
}

pub inline fn Numbers.push(edit self, number: Number) {
  claim @list() == (old self).list() + [number]

  if (number >> (8 * @width)) != 0 { self = @widened(u64(number).bit_width().ceil_div(8)) }
  at = @size * @width
  if @bytes.size < at + 8 { @bytes.grow_to(2 * at + 8, 0) }
  store(edit @bytes, at, @width, number)
  @size += 1
}

fn Numbers.widened(self, width: Width) -> Numbers {
  proved require width >= @width
  claim result.width == width and result.list() == @list()

  var bytes = List.filled(@size * width + 8, u8(0))
  for index in 0..@size {
    invariant unpacked(bytes, width, index) == @list()[..index]

    store(edit bytes, index * width, width, @at(index))
  }

  Numbers { size: @size, width, bytes }
}

pub fn joined(parts: [Numbers]) -> Numbers {
  claim result.list() == parts.flat_map(part => part.list())

  size = parts.sum(part => part.size)
  width = parts.map(part => part.width).max() else 1
  var bytes = List<u8>()
  bytes.reserve_exact(size * width + 8)
  for done, part in parts {
    invariant holds(bytes, width, parts[..done].flat_map(each => each.list()))
    invariant parts[..done].flat_map(each => each.list()).size
      == parts[..done].sum(each => each.size)

    spec (before, listed) = (bytes, parts[..done].flat_map(each => each.list()))
    if part.width == width {
      bytes.extend(part.unpadded())
    } else {
      bytes.extend(part.widened(width).unpadded())
    }

    prove bytes == before + bytes[before.size..]
    proof holds_join(before, bytes[before.size..], width, listed, part.list())
  }

  bytes.grow_by(8, 0)
  Numbers { size, width, bytes }
}

fn Numbers.unpadded(self) -> [u8] {
  claim holds(result, @width, @list())

  @bytes[..@size * @width]
}

// Whether the bytes are just these numbers, with no padding.
spec fn holds(bytes: [u8], width: Width, numbers: [Int]) -> Bool {
  bytes.size == numbers.size * width and unpacked(bytes, width, numbers.size) == numbers
}

proof fn holds_join(a: [u8], b: [u8], width: Width, in_a: [Int], in_b: [Int]) {
  require holds(a, width, in_a), holds(b, width, in_b)
  claim holds(a + b, width, in_a + in_b) by { cases width }
}
