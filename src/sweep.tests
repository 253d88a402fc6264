type Column = u16 where it < 40

fn piece(start: Int, end: Int, layer: Int) -> Piece {
  piece_of(u64(end * 65_536 + start), u32(layer))
}

test "each pixel shows the top one of any number of pieces" (drawn: List<(Column, Column, u8)>) {
  layers = List.filled_by(17, at => Layer { depth: -at / 2, number: u32(17 - at) })
  var pieces = drawn.map(((a, b, layer)) => piece(min(a, b), max(a, b) + 1, layer % 16 + 1))
  sort(edit pieces)
  var hidden = List<Piece>(), shown = List.filled(room_for(pieces), Piece(0))
  shown.truncate(cross(pieces, layers, 40, edit hidden, edit shown))

  var expected = List<(u16, u32)>()
  for x in 0..40 {
    layer = pieces
        .filter(each => start_of(each) <= x < end_of(each))
        .map(each => layer_of(each))
        .max()
      else 0
    if expected.last()?.1 != layer { expected.push((u16(x), layer)) }
  }

  expect shown.map(each => (start_of(each), layer_of(each))) == expected
}

test "pieces that are far out of order are sorted too" {
  pieces = List.filled_by(500, at => piece(at, 500, at))
  var backward = pieces.reversed()
  sort(edit backward)
  expect backward == pieces
}
