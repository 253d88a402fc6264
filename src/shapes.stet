// Holds many shapes compactly. Census files give positions to six decimals, and a border's points
// are close together, so most points are kept as a step of four bytes from the one before.
import ./bounds { Bounds, bounds_of }
import ./geojson { Position, Shape }
import ./scan { Points }

// These are in millionths of the file's unit. A ring's steps follow those of the one before it.
data Step { dx: i16, dy: i16 }
data Ring { x: i32, y: i32, steps_end: u32 }

// A division is correctly rounded, so this gives the same floats as reading the decimals would.
pub inline fn millionths(x: i32, y: i32) -> Position {
  Position { x: F64(x) / 1e6, y: F64(y) / 1e6 }
}

pub data Packed { first_ring: u32, rings_end: u32, west: i32, south: i32, east: i32, north: i32 }

// A shape that can't be packed is kept as it is, in `loose`. Either kind has at least one point.
pub type Form = packed(Packed) | loose(u32)

// `feature` counts from the first in the batch.
pub data Entry { feature: u32, form: Form }

// The shapes of some features that are next to each other in a file.
pub type Batch {
  pub readonly entries: List<Entry> = [],
  rings: List<Ring> = [],
  steps: List<Step> = [],
  loose: List<(Shape, Bounds)> = [],
}

pub fn Batch.new() -> Batch { Batch {} }

// To add a packed shape, pass this to `add_ring` for each ring, and then to `add_packed`.
pub fn Batch.begin_packed(self) -> Packed {
  (ring, least, most) = (u32(@rings.size), i32.min_value(), i32.max_value())
  Packed { first_ring: ring, rings_end: ring, west: most, south: most, east: least, north: least }
}

// Returns false if a step is too long to pack, and then the shape has to be rolled back. The points
// are within a billion of 0, so their differences don't wrap.
pub simd fn Batch.add_ring(edit self, edit shape: Packed, edit points: Points) -> Bool {
  if points.count == 0 { return true }
  points.pad_with(points.count - 1)
  edges = points.edges()
  (xs, ys) = (points.xs[..edges + 1], points.ys[..edges + 1])
  first = @steps.size
  @steps.grow_by(edges, Step { dx: 0, dy: 0 })
  edit steps = @steps[first..first + edges]
  var west = shape.west, south = shape.south, east = shape.east, north = shape.north
  var excess: u32 = 0
  for at in 0..edges {
    (dx, dy) = (xs[at + 1] - xs[at], ys[at + 1] - ys[at])
    steps[at] = Step { dx: i16.wrap(dx), dy: i16.wrap(dy) }
    excess |= u32.wrap(dx +% 0x8000) | u32.wrap(dy +% 0x8000)
    (west, east) = (min(west, xs[at]), max(east, xs[at]))
    (south, north) = (min(south, ys[at]), max(north, ys[at]))
  }

  @steps.truncate(first + points.count - 1)
  @rings.push(Ring { x: xs[0], y: ys[0], steps_end: u32(@steps.size) })
  shape = Packed {
    first_ring: shape.first_ring,
    rings_end: u32(@rings.size),
    west,
    south,
    east,
    north,
  }

  excess <= 0xffff
}

pub fn Batch.add_packed(edit self, feature: Size, shape: Packed) {
  if shape.first_ring == shape.rings_end { return }
  @entries.push(Entry { feature: u32(feature), form: :packed(shape) })
}

pub fn Batch.add_loose(edit self, feature: Size, take shape: Shape) {
  bounds = bounds_of(shape) else return
  @entries.push(Entry { feature: u32(feature), form: :loose(u32(@loose.size)) })
  @loose.push((shape, bounds))
}

pub fn Batch.reserve(edit self, points: Size) { @steps.reserve_exact(points) }

pub fn Batch.shrink_to_fit(edit self) {
  @entries.shrink_to_fit()
  @rings.shrink_to_fit()
  @steps.shrink_to_fit()
}

pub data Mark { entries: Size, rings: Size, steps: Size, loose: Size }

pub fn Batch.mark(self) -> Mark {
  Mark { entries: @entries.size, rings: @rings.size, steps: @steps.size, loose: @loose.size }
}

// Drops all that was added since the mark.
pub fn Batch.roll_back(edit self, mark: Mark) {
  @entries.truncate(mark.entries)
  @rings.truncate(mark.rings)
  @steps.truncate(mark.steps)
  @loose.truncate(mark.loose)
}

pub inline fn Batch.bounds_of(self, form: Form) -> Bounds {
  match form {
    :loose(number) => @loose[number].1
    :packed(shape) => Bounds {
      low: millionths(shape.west, shape.south),
      high: millionths(shape.east, shape.north),
    }
  }
}

// Unpacks a ring and closes it, in the way that a Scanner takes one.
pub inline fn Batch.unpack_ring(self, number: Size, edit points: Points) {
  ring = @rings[number]
  steps = @steps[(@rings.get(number - 1)?.steps_end else 0)..ring.steps_end]
  for line in 1..=3 { @steps.prefetch(Int(ring.steps_end) + 16 * line) }
  @rings.prefetch(number + 4)
  points.make_room(steps.size + 1)
  points.count = steps.size + 1
  edit xs = points.xs[..steps.size + 1]
  edit ys = points.ys[..steps.size + 1]
  var x = ring.x, y = ring.y
  (xs[0], ys[0]) = (x, y)
  for at, step in steps {
    (x, y) = (x + step.dx, y + step.dy)
    (xs[at + 1], ys[at + 1]) = (x, y)
  }

  points.pad_with(0)
}

pub fn Batch.unpack(self, form: Form) -> Shape {
  var points = Points {}
  match form {
    :loose(number) => @loose[number].0
    :packed(shape) => Shape {
      rings: List.filled_by(shape.rings_end - shape.first_ring, ring => {
        @unpack_ring(ring + shape.first_ring, edit points)
        List.filled_by(points.count, at => millionths(points.xs[at], points.ys[at]))
      }),
    }
  }
}
