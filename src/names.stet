// A list of names in one block of memory, and an index for finding them.
import parallel

pub type Names { bytes: List<u8> = [], starts: List<Size> = [0] }
  claim @starts.size > 0

pub fn Names.new() -> Names { Names {} }

pub fn Names.size(self) -> Size { @starts.size - 1 }

pub inline fn Names.at(self, number: Size) -> [u8] { @bytes[@starts[number]..@starts[number + 1]] }

pub inline fn Names.push(edit self, name: [u8]) {
  @bytes.extend(name)
  @starts.push(@bytes.size)
}

pub fn joined(parts: [Names]) -> Names {
  claim result.size() == parts.sum(part => part.size())

  var all = Names()
  all.bytes.reserve_exact(parts.sum(part => part.bytes.size))
  all.starts.reserve_exact(parts.sum(part => part.size()))
  for part in parts {
    offset = all.bytes.size
    for start in part.starts[1..] { all.starts.push(offset + start) }
    all.bytes.extend(part.bytes)
  }

  all
}

// A hash table with linear probing. A slot is 0 if it's empty. Otherwise its bits that are in
// `mask` are one more than a name's number, and the rest are from that name's hash.
pub type Index { slots: List<u32>, mask: u32 }

// Returns none if a name is repeated.
pub simd fn Index.of(names: Names) -> Index? {
  size = 1 << u64(names.size() + names.size() / 2).bit_width()
  var index = Index { slots: List.filled(size, u32(0)), mask: u32(size - 1) }
  hashes = parallel.filled_by(names.size(), number => hash_of(names.at(number)))
  for number, hash in hashes {
    if hashes.get(number + 8) is some(later) { index.slots.prefetch(later & index.mask) }
    slot = index.probe(hash, other => names.at(other) == names.at(number))
    if index.slots[slot] != 0 { return none }
    index.slots[slot] = (hash & ~index.mask) | u32(number + 1)
  }

  index
}

pub fn Index.find(self, names: Names, name: [u8]) -> Size? {
  entry = @slots[@probe(hash_of(name), other => names.at(other) == name)]
  Size.of(Int(entry & @mask) - 1)
}

// Returns the slot that has the name, or else the empty one where it belongs.
inline fn Index.probe(self, hash: u32, is_match: fn(Size) -> Bool) -> u32 {
  var slot = hash & @mask
  loop {
    entry = @slots[slot]
    if entry == 0 or ((entry ^ hash) <= @mask and is_match((entry & @mask) - 1)) { return slot }
    slot = (slot + 1) & @mask
  }
}

pub inline fn hash_of(name: [u8]) -> u32 {
  var hash = u64(name.size)
  for word in name.chunks(8) {
    mixed = hash ^ word.load_le64_padded() ^ 0x243f_6a88_85a3_08d3
    hash = (mixed *% 0x9e37_79b9_7f4a_7c15) ^ mixed.mul_high(0x9e37_79b9_7f4a_7c15)
  }

  u32.wrap(hash ^ (hash >> 32))
}
