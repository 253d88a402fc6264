fn points_of(pairs: [(i32, i32)]) -> Points {
  var points = Points {
    xs: pairs.map(pair => pair.0),
    ys: pairs.map(pair => pair.1),
    count: pairs.size,
  }

  points.make_room(pairs.size)
  points
}

test "a packed shape has the points and the bounds that it was given" (
  walks: List<List<(i16, i16)>>,
) {
  var batch = Batch(), expected = Shape { rings: [] }, x: i32 = -108_000_000, y: i32 = 37_000_000
  var shape = batch.begin_packed()
  for walk in walks {
    pairs = walk.map(((dx, dy)) => {
      (x, y) = (x + dx, y + dy)
      (x, y)
    })

    var points = points_of(pairs)
    expect batch.add_ring(edit shape, edit points)
    if not pairs.is_empty() {
      expected.rings.push(pairs.map(pair => millionths(pair.0, pair.1)))
    }
  }

  batch.add_packed(0, shape)
  expect batch.entries.first().map(entry => batch.bounds_of(entry.form)) == bounds_of(expected)
  for entry in batch.entries { expect batch.unpack(entry.form) == expected }
}

test "a step that's just too long isn't packed" {
  var batch = Batch(), points = points_of([(0, 0), each((32_768, 0), (0, -32_769))])
  var shape = batch.begin_packed()
  mark = batch.mark()
  expect not batch.add_ring(edit shape, edit points)
  batch.roll_back(mark)
  expect batch == Batch()
}
