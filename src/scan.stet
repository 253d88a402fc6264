// Scan converts polygons into runs of pixels.
//
// A pixel belongs to a polygon if its center is inside. A center that's exactly on an edge goes to
// the side that's to its right, or below it. All of the arithmetic is exact, so two polygons that
// share an edge have no pixel in common and no gap between them.

// Points are in fixed point, with this many steps to a pixel. y grows downward.
pub const steps_per_pixel = 256
const half_pixel = steps_per_pixel / 2

// A mask can reach far beyond the map. This limit keeps an edge's slope within an Int.
pub const max_coordinate = 1 << 52
pub const max_side = 65_535

pub type Coordinate = Int where -max_coordinate <= it <= max_coordinate
pub type Side = Int where 1 <= it <= max_side

pub data Point { x: Coordinate, y: Coordinate }
pub data Frame { width: Side, height: Side }

// A point is inside if an odd number of rings surround it, so a ring within another is a hole. Each
// ring's last point joins its first.
pub data Polygon { rings: List<List<Point>> }

// The pixels of row y, from start up to but not including end.
pub data Run { y: u16, start: u16, end: u16 } where start < end

pub fn Run.length(self) -> Size { @end - @start }

pub fn area(runs: [Run]) -> Size { runs.sum(run => run.length()) }

// An edge crosses row y, and x is the first pixel whose center isn't to its left.
data Crossing { y: u16, x: u16 }

// Returns the polygon's pixels that are in the frame, by rows, and from left to right in each.
pub fn Polygon.runs(self, frame: Frame) -> List<Run> {
  var crossings = List<Crossing>()
  for ring in @rings {
    var previous = ring.last() else continue
    for point in ring {
      add_crossings(previous, point, frame, edit crossings)
      previous = point
    }
  }

  crossings.sort_by_int(crossing => (Int(crossing.y) << 16) + crossing.x)

  // A closed ring crosses each row an even number of times, so no pair has two rows in it.
  var runs = List<Run>()
  for at in 0..crossings.size by 2 {
    (entry, exit) = (crossings[at], crossings[at + 1])
    if entry.x < exit.x { runs.push(Run { y: entry.y, start: entry.x, end: exit.x }) }
  }

  runs
}

fn first_center_from(coordinate: Int) -> Int { (coordinate - half_pixel).ceil_div(steps_per_pixel) }

// Walks down an edge as Bresenham's algorithm does, with no division inside the loop.
fn add_crossings(a: Point, b: Point, frame: Frame, edit crossings: List<Crossing>) {
  (top, bottom) = if a.y < b.y { (a, b) } else { (b, a) }
  first_row = max(first_center_from(top.y), 0)
  end_row = min(first_center_from(bottom.y), frame.height)
  if first_row >= end_row { return }

  // The edge meets each row's centers at exactly x - excess / dy, where 0 <= excess < dy.
  (dx, dy) = (bottom.x - top.x, bottom.y - top.y)
  lead = i128(first_row * steps_per_pixel + half_pixel - top.y) * dx
  var x = top.x - Int((-lead).floor_div(dy)), excess = Int((-lead).floor_mod(dy))
  x_step = (dx * steps_per_pixel).ceil_div(dy)
  excess_step = (-dx * steps_per_pixel).floor_mod(dy)

  for row in first_row..end_row {
    // A crossing beside the frame still counts, since it decides what's inside the frame.
    crossings.push(Crossing { y: u16(row), x: u16(first_center_from(x).clamp(0, frame.width)) })
    excess += excess_step
    carry = Int(excess >= dy)
    x += x_step - carry
    excess -= carry * dy
  }
}
