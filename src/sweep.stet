// Finds what shows along one row of pixels, where pieces of many layers may overlap.
import masks
import ./scan { PackedRun, end_of, start_of }

// A PackedRun that has its layer in place of its y. Layer 0 is what's outside all the pieces.
pub type Piece = u64

pub inline fn piece_of(run: PackedRun, layer: u32) -> Piece { (u64(layer) << 32) | u32.wrap(run) }
pub inline fn layer_of(piece: Piece) -> u32 { u32(piece >> 32) }

// Sorts pieces by their starts. It's an insertion sort for as long as they're nearly in order, and
// finds the ones to move a vector at a time.
pub simd fn sort(edit pieces: [Piece]) {
  var moves_left = 16 * pieces.size, at: Size = 1
  while at < pieces.size {
    if pieces.slice(at - 1, at + 16) is some(block) {
      in_order =
        masks.bitmask_x16(k => (block[k] & 0xffff) > (block[k + 1] & 0xffff)).trailing_zeros()
      at += in_order
      if in_order == 16 { continue }
    }

    piece = pieces[at]
    var place = at
    while place > 0 and start_of(pieces[place - 1]) > start_of(piece) {
      pieces[place] = pieces[place - 1]
      place -= 1
    }

    pieces[place] = piece
    moves_left -= at - place
    if moves_left < 0 { return pieces.sort_by_int(other => start_of(other)) }
    at += 1
  }
}

// Where layers overlap, the one with the lesser depth shows, or else the lesser number.
pub data Layer { depth: Int, number: u32 }

inline fn is_above(a: Piece, b: Piece, layers: [Layer]) -> Bool {
  (upper, lower) = (layers[layer_of(a)], layers[layer_of(b)])
  upper.depth < lower.depth or (upper.depth == lower.depth and upper.number < lower.number)
}

// How much room `cross` needs in `shown`.
pub fn room_for(pieces: [Piece]) -> Size { 2 * pieces.size + 1 }

// Lists what shows from left to right, and returns how many pieces that is. Each shows from its
// start up to the next one's, and no layer is next to itself. The pieces are sorted by their
// starts.
//
// `hidden` is scratch space, for the pieces that have started and will show later. Each of those
// lies over the ones before it, and ends sooner.
pub simd fn cross(
  pieces: [Piece],
  layers: [Layer],
  width: u16,
  edit hidden: List<Piece>,
  edit shown: [Piece],
) -> Size {
  ground: Piece = u64(width) << 16
  hidden.clear()
  shown[0] = ground
  var top = ground, count: Size = 1, at: Size = 0
  loop {
    // Usually one district just ends where the next begins.
    if hidden.is_empty() {
      while at < pieces.size
          and start_of(pieces[at]) == end_of(top)
          and layer_of(pieces[at] ^ top) != 0 {
        top = pieces[at]
        shown[count] = top
        count += 1
        at += 1
      }
    }

    reached = if at < pieces.size { start_of(pieces[at]) } else { width - 1 }
    while end_of(top) <= reached {
      start = end_of(top)
      top = hidden.pop() else ground
      count = show(top, start, count, edit shown)
    }

    piece = pieces.get(at) else return count
    at += 1
    if top == ground or is_above(piece, top, layers) {
      count = show(piece, reached, count, edit shown)
      if end_of(top) <= end_of(piece) {
        while hidden.last() is some(last) and end_of(last) <= end_of(piece) { hidden.pop() }
      } else if top != ground {
        hidden.push(top)
      }

      top = piece
    } else if end_of(piece) > end_of(top) {
      if hidden.is_empty() { hidden.push(piece) } else { hide(piece, layers, edit hidden) }
    }
  }
}

// Adds a piece from `start` to the first `count` that are shown, and returns the new count.
inline fn show(piece: Piece, start: u16, count: Size, edit shown: [Piece]) -> Size {
  place = count - Int(start_of(shown[count - 1]) == start)
  shown[place] = (piece & ~u64(0xffff)) | start
  place + Int(place == 0 or layer_of(shown[place - 1] ^ piece) != 0)
}

fn hide(piece: Piece, layers: [Layer], edit hidden: List<Piece>) {
  place = hidden.partition_point(other => is_above(piece, other, layers))
  if hidden.get(place) is some(above) and end_of(above) >= end_of(piece) { return }
  outlasting = hidden[..place].partition_point(other => end_of(other) > end_of(piece))
  hidden.remove_range(outlasting, place)
  hidden.insert(outlasting, piece)
}
