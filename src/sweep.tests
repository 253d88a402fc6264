type Column = u16 where it < 40

test "each pixel shows the top one of any number of pieces" (drawn: List<(Column, Column, u8)>) {
  var pieces = drawn.map(((a, b, layer)) => {
    Piece { start: min(a, b), end: max(a, b) + 1, layer: u32(layer % 16) + 1 }
  })

  sort(edit pieces)
  var sweeper = Sweep(40), expected = List<Visible>()
  sweeper.cross(pieces, (a, b) => a > b)
  for x in 0..40 {
    layer =
      pieces.filter(piece => piece.start <= x < piece.end).map(piece => piece.layer).max() else 0
    if expected.last()?.layer != layer { expected.push(Visible { start: u16(x), layer }) }
  }

  expect sweeper.shown() == expected
}

test "pieces that are far out of order are sorted too" {
  pieces = List.filled_by(500, at => Piece { start: u16(at), end: 500, layer: u32(at) })
  var backward = pieces.reversed()
  sort(edit backward)
  expect backward == pieces
}
