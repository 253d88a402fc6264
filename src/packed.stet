// A list of numbers in which each takes only as many bytes as the greatest needs.

pub type Number = Int where 0 <= it < 1 << 56
type Width = Int where 1 <= it <= 7

// The bytes are padded, so that even the last number can be loaded as a word.
pub type Numbers { pub readonly size: Size = 0, width: Width = 1, bytes: List<u8> = [] }

pub fn Numbers.new() -> Numbers { Numbers {} }

pub inline fn Numbers.at(self, index: Size) -> Number {
  require index < @size

  Int(@bytes.load_le64(index * @width) & ((u64(1) << (8 * @width)) - 1))
}

pub inline fn Numbers.push(edit self, number: Number) {
  if (number >> (8 * @width)) != 0 { self = @widened(u64(number).bit_width().ceil_div(8)) }
  at = @size * @width
  if @bytes.size < at + 8 { @bytes.grow_to(2 * at + 8, 0) }
  @bytes.store_le64(at, u64(number))
  @size += 1
}

fn Numbers.widened(self, width: Width) -> Numbers {
  var bytes = List.filled(@size * width + 8, u8(0))
  for index in 0..@size { bytes.store_le64(index * width, u64(@at(index))) }
  Numbers { size: @size, width, bytes }
}

pub fn joined(parts: [Numbers]) -> Numbers {
  size = parts.sum(part => part.size)
  width = parts.map(part => part.width).max() else 1
  var bytes = List<u8>()
  bytes.reserve_exact(size * width + 8)
  for part in parts {
    if part.width == width {
      bytes.extend(part.bytes[..part.size * width])
    } else {
      bytes.extend(part.widened(width).bytes[..part.size * width])
    }
  }

  bytes.grow_by(8, 0)
  Numbers { size, width, bytes }
}
