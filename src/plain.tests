// Slow and obvious geometry, for the tests to compare with, and small shapes to try it on.
import ./land { Cover }
import ./outlines { Outlines }
import ./ranking { Key, Ranking, key_of }
import ./scan { Frame, Point, Polygon, Run, Scanner, end_of, start_of, y_of }

pub const small_frame = Frame { width: 12, height: 10 }

// These count half pixels, and reach past the small frame, so edges often meet pixels' centers.
pub type Halves = Int where -6 <= it <= 30
pub data Corner { x: Halves, y: Halves }

pub fn polygon_of(rings: [List<Corner>]) -> Polygon {
  Polygon { rings: rings.map(ring => ring.map(at => Point { x: at.x * 128, y: at.y * 128 })) }
}

pub fn rectangle(left: Int, top: Int, right: Int, bottom: Int) -> Polygon {
  corners = [(left, top), (right, top), (right, bottom), (left, bottom)]
  Polygon { rings: [corners.map(((x, y)) => Point { x: x * 256, y: y * 256 })] }
}

pub fn runs_of(polygon: Polygon, frame: Frame) -> List<Run> {
  var scanner = Scanner(frame)
  scanner.add_polygon(polygon)
  runs_in(scanner)
}

pub fn runs_in(scanner: Scanner) -> List<Run> {
  scanner.runs().map(run => Run { y: y_of(run), start: start_of(run), end: end_of(run) })
}

// Counts the edges that a ray crosses as it goes left from the pixel's center.
pub fn covers(polygon: Polygon, column: Int, row: Int) -> Bool {
  (x, y) = (column * 256 + 128, row * 256 + 128)
  var crossed = 0
  for ring in polygon.rings {
    for at, a in ring {
      b = ring[(at + 1) % ring.size]
      side = i128(x - a.x) * (b.y - a.y) - i128(y - a.y) * (b.x - a.x)
      if (a.y <= y < b.y and side >= 0) or (b.y <= y < a.y and side <= 0) { crossed += 1 }
    }
  }

  crossed % 2 == 1
}

// Returns (x, y) for each pixel that passes the test, by rows.
pub fn pixels_where(frame: Frame, passes: fn(Int, Int) -> Bool) -> List<(Int, Int)> {
  var pixels = List<(Int, Int)>()
  for y in 0..frame.height {
    for x in 0..frame.width {
      if passes(x, y) { pixels.push((x, y)) }
    }
  }

  pixels
}

pub fn pixels_of(runs: [Run]) -> List<(Int, Int)> {
  var pixels = List<(Int, Int)>()
  for run in runs {
    for x in Int(run.start)..Int(run.end) { pixels.push((x, Int(run.y))) }
  }

  pixels
}

// Its polygons have four corners each, and may cross themselves and each other.
pub data World {
  districts: [[[Corner; 4]; 2]; 3],
  lakes: [[Corner; 4]; 2],
  parks: [[Corner; 4]; 1],
}

fn polygons_of(shapes: [[Corner; 4]]) -> List<Polygon> {
  shapes.map(corners => polygon_of([copy corners[..]]))
}

pub fn World.outlines(self) -> Outlines {
  Outlines {
    frame: small_frame,
    districts: @districts.map(shapes => polygons_of(shapes)),
    lakes: polygons_of(@lakes),
    parks: polygons_of(@parks),
  }
}

pub fn cover_at(outlines: Outlines, x: Int, y: Int) -> Cover {
  if outlines.lakes.any(lake => covers(lake, x, y)) { return :lake }
  if outlines.parks.any(park => covers(park, x, y)) { return :park }

  var cover = Cover.outside, least_area = Int.max_value()
  for district, parts in outlines.districts {
    if not parts.any(part => covers(part, x, y)) { continue }
    area = pixels_where(outlines.frame, (i, j) => parts.any(part => covers(part, i, j))).size
    if area < least_area { (cover, least_area) = (:district(u32(district)), area) }
  }

  cover
}

pub fn key_at(ranking: Ranking, x: Int, y: Int) -> Key {
  var key: Key = 0
  ranking.each_tile(u16(y), u16(x), u16(x + 1), (_, ranks, tile) => key = key_of(ranks[0], tile))
  key
}

// Returns each point's distance from its nearest neighbor, where 1 is the spacing of a square grid
// with as many points in this area. For random points, the mean is 0.5 and the least is near 0.
pub fn spacings(points: [(Int, Int)], area: Int) -> List<F64> {
  points.map(((x, y)) => {
    var least = Int.max_value()
    for (i, j) in points {
      if (i, j) != (x, y) { least = min(least, (i - x) * (i - x) + (j - y) * (j - y)) }
    }

    (F64(least) * F64(points.size) / F64(area)).sqrt()
  })
}

pub fn mean(numbers: [F64]) -> F64 { numbers.sum() / F64(numbers.size) }
