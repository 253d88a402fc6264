// Fits a Huffman code to the symbols of one block of a deflate stream.

const max_code_length = 15

// Bits to write, lowest first.
pub data Bits { value: u64, count: u8 }

const no_bits = Bits { value: 0, count: 0 }

pub inline fn Bits.then(self, later: Bits) -> Bits {
  require Int(@count) + later.count < 64

  Bits { value: @value | (later.value << @count), count: @count + later.count }
}

// Returns each symbol's code. One that has no uses gets no bits, and two or more must have some.
pub simd fn codes_for(uses_by_symbol: [u32]) -> List<Bits> {
  var symbols = List<Size>(), weights = List<u32>()
  symbols.reserve(uses_by_symbol.size)
  weights.reserve(uses_by_symbol.size)
  for first in 0..uses_by_symbol.size by 16 {
    if uses_by_symbol.slice(first, first + 16) is some(block) and block == [u32(0); 16] { continue }
    for at, weight in uses_by_symbol[first..].first_items(16) {
      if weight == 0 { continue }
      symbols.push(first + at)
      weights.push(weight)
    }
  }

  // The codes are numbered as RFC 1951 does, in section 3.2.2.
  lengths = limited_lengths(weights)
  var of_length = [u32(0); max_code_length + 1], next = [u32(0); max_code_length + 1]
  for length in lengths { of_length[length] += 1 }
  for length in 1..=max_code_length {
    next[length] = 2 * (next[length - 1] + of_length[length - 1])
  }

  var codes = List.filled(uses_by_symbol.size, no_bits)
  for at, length in lengths {
    codes[symbols[at]] = Bits { value: next[length].reverse_bits() >> (32 - length), count: length }
    next[length] += 1
  }

  codes
}

// Flattens the weights until no code is too long, which is seldom needed.
fn limited_lengths(take weights: List<u32>) -> List<u8> {
  loop {
    lengths = best_lengths(weights)
    if lengths.all(length => length <= max_code_length) { return lengths }
    for edit weight in weights { weight = weight.ceil_div(2) }
  }
}

// The joined trees are made in order of weight, so with the leaves sorted, the lightest tree is
// always at the front of one of those two queues. In a tie it's the leaf.
pub simd fn best_lengths(weights: [u32]) -> List<u8> {
  require 2 <= weights.size <= 512

  // Node `count` ends the leaves, and the joined trees follow it.
  count = weights.size
  var nodes = [u32.max_value(); 1025], parents = [u16(0); 1025], depths = [u8(0); 1025]
  places = sorted_places(weights)
  for at, place in places { nodes[place] = weights[at] }

  var leaf = 0, tree = count + 1
  for parent in count + 1..2 * count {
    var weight: u32 = 0
    for _ in 0..2 {
      is_leaf = nodes[leaf] <= nodes[tree]
      weight += min(nodes[leaf], nodes[tree])
      parents[if is_leaf { leaf } else { tree }] = u16(parent)
      leaf += Int(is_leaf)
      tree += Int(not is_leaf)
    }

    nodes[parent] = weight
  }

  for node in reverse 0..2 * count - 1 { depths[node] = depths[parents[node]] + 1 }
  places.map(place => depths[place])
}

// Returns where a stable sort would put each weight. There are usually a few dozen, so counting
// the lighter ones in vectors is faster than sorting.
inline fn sorted_places(weights: [u32]) -> List<u32> {
  var keys = List.filled_by(weights.size, at => weights[at] * 512 + u32(at))
  keys.grow_to(weights.size.round_up(16), 0)
  var places = List<u32>()
  for first in 0..keys.size by 16 {
    block = keys[first..first + 16]
    var lighter = [u32(0); 16]
    for key in keys[..weights.size] {
      for k in 0..16 { lighter[k] += u32(Int(key < block[k])) }
    }

    places.extend(lighter)
  }

  places.truncate(weights.size)
  places
}
