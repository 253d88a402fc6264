import random
import ./plain {
  Corner, covers, pixels_of, pixels_where, polygon_of, rectangle, runs_in, runs_of, small_frame,
}

fn expect_plain_pixels(polygon: Polygon) {
  expect pixels_of(runs_of(polygon, small_frame))
    == pixels_where(small_frame, (x, y) => covers(polygon, x, y))
}

test "a hole splits the runs beside it" {
  polygon = Polygon { rings: rectangle(1, 1, 6, 4).rings + rectangle(2, 2, 4, 3).rings }
  expect runs_of(polygon, small_frame) == [
    Run { y: 1, start: 1, end: 6 },
    Run { y: 2, start: 1, end: 2 },
    Run { y: 2, start: 4, end: 6 },
    Run { y: 3, start: 1, end: 6 },
  ]
}

test "runs match a test of each pixel, where edges meet centers" (rings: List<List<Corner>>) {
  expect_plain_pixels(polygon_of(rings))
}

type Near = Int where -500 <= it <= 3500

test "runs match a test of each pixel, at any slope" (points: List<(Near, Near)>) {
  expect_plain_pixels(Polygon { rings: [points.map(((x, y)) => Point { x, y })] })
}

test "runs match a test of each pixel, however far off the corners are" (polygon: Polygon) {
  expect_plain_pixels(polygon)
}

test "the two sides of any border share the frame exactly" (border: List<Corner>) {
  (from, to) = (Corner { x: -6, y: -6 }, Corner { x: 30, y: 30 })
  upper = polygon_of([border + [to, Corner { x: 30, y: -6 }, from]])
  lower = polygon_of([border + [to, Corner { x: -6, y: 30 }, from]].map(ring => ring.reversed()))
  pixels = pixels_of(runs_of(upper, small_frame) + runs_of(lower, small_frame))
  expect pixels.sorted() == pixels_where(small_frame, (_, _) => true).sorted()
}

test "the largest polygon fills the largest frame" {
  far = max_coordinate / steps_per_pixel
  runs = runs_of(rectangle(-far, -far, far, far), Frame { width: max_side, height: max_side })
  expect area(runs) == max_side * max_side
}

fn expect_same_as_any_ring(ring: List<Point>) {
  frame = Frame { width: max_side, height: max_side }
  var scanner = Scanner(frame)
  for at, point in ring { scanner.add_edge(point, ring[(at + 1) % ring.size]) }
  scanner.end_polygon()
  expect runs_in(scanner) == runs_of(Polygon { rings: [ring] }, frame)
}

test "an inner ring has the same runs as any other, in each corner of the frame" (seed: u32) {
  var rng = random.new(seed)
  side = max_side * steps_per_pixel
  for _ in 0..10 {
    (width, height) = ([700, 40_000, side][rng.below(3)], [300, 3000, 40_000][rng.below(3)])
    (left, top) = (rng.below(2) * (side - width), rng.below(2) * (side - height))
    grid = [1, half_pixel][rng.below(2)]
    expect_same_as_any_ring(List.filled_by(1 + rng.below(20), _ => Point {
      x: (left + rng.below(width + 1)) / grid * grid,
      y: (top + rng.below(height + 1)) / grid * grid,
    }))
  }
}

test "a short edge that meets a center, or misses it by the least it can, is exact" (seed: u32) {
  var rng = random.new(seed)
  (rise, run) = (rng.between(28_000, 30_600), rng.between(-250, 250))  // It stays in the frame.
  (x, y) = (32_000 * 256 + 128, 200 * 256 + 128)

  // With a `miss` of 1, the edge passes 1 / dy of a step from the center at (x, y).
  for miss in -1..=1 {
    top = Point { x: x - rise * run + miss, y: y - rise }
    expect_same_as_any_ring([top, Point { x: x + run, y: y + 1 }, Point { x: 0, y }])
  }
}
