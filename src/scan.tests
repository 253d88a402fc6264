import ./plain { Corner, covers, pixels_of, pixels_where, polygon_of, rectangle, small_frame }

fn expect_plain_pixels(polygon: Polygon) {
  expect pixels_of(polygon.runs(small_frame))
    == pixels_where(small_frame, (x, y) => covers(polygon, x, y))
}

test "a hole splits the runs beside it" {
  polygon = Polygon { rings: rectangle(1, 1, 6, 4).rings + rectangle(2, 2, 4, 3).rings }
  expect polygon.runs(small_frame) == [
    Run { y: 1, start: 1, end: 6 },
    Run { y: 2, start: 1, end: 2 },
    Run { y: 2, start: 4, end: 6 },
    Run { y: 3, start: 1, end: 6 },
  ]
}

test "runs match a test of each pixel, where edges meet centers" (rings: List<List<Corner>>) {
  expect_plain_pixels(polygon_of(rings))
}

type Near = Int where -500 <= it <= 3500

test "runs match a test of each pixel, at any slope" (points: List<(Near, Near)>) {
  expect_plain_pixels(Polygon { rings: [points.map(((x, y)) => Point { x, y })] })
}

test "runs match a test of each pixel, however far off the corners are" (polygon: Polygon) {
  expect_plain_pixels(polygon)
}

test "the two sides of any border share the frame exactly" (border: List<Corner>) {
  (from, to) = (Corner { x: -6, y: -6 }, Corner { x: 30, y: 30 })
  upper = polygon_of([border + [to, Corner { x: 30, y: -6 }, from]])
  lower = polygon_of([border + [to, Corner { x: -6, y: 30 }, from]].map(ring => ring.reversed()))
  pixels = pixels_of(upper.runs(small_frame) + lower.runs(small_frame))
  expect pixels.sorted() == pixels_where(small_frame, (_, _) => true).sorted()
}

test "the largest polygon fills the largest frame" {
  far = max_coordinate / steps_per_pixel
  runs = rectangle(-far, -far, far, far).runs(Frame { width: max_side, height: max_side })
  expect area(runs) == max_side * max_side
}
