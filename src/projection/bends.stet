// Bends a ring's long edges. An edge is straight in longitude and latitude, so on the map a slanted
// one curves.
part of projection

// How far a drawn edge may be from its true curve, in steps. With the rounding of its points,
// that's under a tenth of a pixel.
const max_stray = F64(steps_per_pixel / 16)

// Over an angle h, the sine is within h * h / 8 of its chord.
fn Surface.max_rise(self, steps_per_unit: F64) -> F64 {
  :globe(stretch) = self else return F64.infinity()
  (8.0 * max_stray * stretch / steps_per_unit).sqrt().to_degrees()
}

fn Projection.points_of(self, ring: [Position], lap: u8) -> List<Point> {
  var points = List<Point>()
  points.reserve_exact(ring.size)
  for at, position in ring {
    points.push(@point_of(position, lap))
    next = ring.get(at + 1) else ring[0]
    if @is_curved(position, next) { @add_bends(position, next, lap, edit points) }
  }

  points
}

inline fn Projection.is_curved(self, a: Position, b: Position) -> Bool {
  (a.y - b.y).abs() > @max_rise and a.x != b.x
}

// Adds points between a and b, by halving the edge. They're the same from either end, so neighbors
// still meet exactly. A part that's clear of the frame stays straight, since a mask can be vast.
fn Projection.add_bends(self, a: Position, b: Position, lap: u8, edit points: List<Point>) {
  if @frame.is_clear_of(@point_of(a, lap), @point_of(b, lap)) { return }
  middle = Position { x: (a.x + b.x) / 2.0, y: (a.y + b.y) / 2.0 }
  if @is_curved(a, middle) { @add_bends(a, middle, lap, edit points) }
  points.push(@point_of(middle, lap))
  if @is_curved(middle, b) { @add_bends(middle, b, lap, edit points) }
}
