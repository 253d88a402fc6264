// Finds what shows along one row of pixels, where pieces of many layers may overlap.

// The pixels of a row from start up to but not including end.
pub data Piece { start: u16, end: u16, layer: u32 }

// A layer shows from `start` up to the next one's. Layer 0 is what's outside all the pieces.
pub data Visible { start: u16, layer: u32 }

// Sorts pieces by their starts. It's fastest if they're nearly in order.
pub simd fn sort(edit pieces: [Piece]) {
  var moves_left = 16 * pieces.size, greatest: u16 = 0
  for at in 0..pieces.size {
    if pieces[at].start >= greatest {
      greatest = pieces[at].start
      continue
    }

    piece = pieces[at]
    var place = at
    while place > 0 and pieces[place - 1].start > piece.start {
      pieces[place] = pieces[place - 1]
      place -= 1
    }

    pieces[place] = piece
    moves_left -= at - place
    if moves_left < 0 { return pieces.sort_by_int(other => other.start) }
  }
}

// `hidden` has the pieces that have started and will show later. Each one lies over those before
// it, and ends sooner.
pub type Sweep { width: u16, hidden: List<Piece> = [], row: List<Visible> = [] }

pub fn Sweep.new(width: u16) -> Sweep { Sweep { width } }

// What the last row showed, from left to right. No layer is next to itself.
pub fn Sweep.shown(self) -> [Visible] { @row }

inline fn show(start: u16, layer: u32, edit row: List<Visible>) {
  if row.last() is some(last) and last.start == start { row.pop() }
  if not (row.last() is some(last) and last.layer == layer) { row.push(Visible { start, layer }) }
}

// The pieces are sorted by their starts, and `is_above` compares two layers.
pub inline fn Sweep.cross(edit self, pieces: [Piece], is_above: fn(u32, u32) -> Bool) {
  ground = Piece { start: 0, end: @width, layer: 0 }
  @row.clear()
  @hidden.clear()
  @row.push(Visible { start: 0, layer: 0 })
  var top = copy ground
  for piece in pieces {
    // Usually one district just ends where the next begins.
    if piece.start == top.end and piece.layer != top.layer and @hidden.is_empty() {
      @row.push(Visible { start: piece.start, layer: piece.layer })
      top = piece
      continue
    }

    while top.end <= piece.start { @uncover(edit top, ground) }
    if top.layer == 0 or is_above(piece.layer, top.layer) {
      show(piece.start, piece.layer, edit @row)
      if top.layer != 0 { @hidden.push(top) }
      while @hidden.last() is some(last) and last.end <= piece.end { @hidden.pop() }
      top = piece
    } else if piece.end > top.end {
      place = @hidden.partition_point(other => is_above(piece.layer, other.layer))
      if @hidden.get(place) is some(above) and above.end >= piece.end { continue }
      outlasting = @hidden[..place].partition_point(other => other.end > piece.end)
      @hidden.remove_range(outlasting, place)
      @hidden.insert(outlasting, piece)
    }
  }

  while top.end < @width { @uncover(edit top, ground) }
}

inline fn Sweep.uncover(edit self, edit top: Piece, ground: Piece) {
  start = top.end
  top = @hidden.pop() else ground
  show(start, top.layer, edit @row)
}
