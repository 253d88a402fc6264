// The least box around some positions, in the coordinates that a file writes.
import ./geojson { Position, Shape }

pub data Bounds { low: Position, high: Position }

pub fn Bounds.width(self) -> F64 { @high.x - @low.x }
pub fn Bounds.height(self) -> F64 { @high.y - @low.y }

pub fn Bounds.is_western(self) -> Bool { @high.x < 0.0 }

// Returns the bounds of both. `so_far` is none before anything has been joined.
pub inline fn Bounds.joined(self, so_far: Bounds?) -> Bounds {
  other = so_far else return self
  Bounds {
    low: Position { x: min(@low.x, other.low.x), y: min(@low.y, other.low.y) },
    high: Position { x: max(@high.x, other.high.x), y: max(@high.y, other.high.y) },
  }
}

pub fn Bounds.holds(self, other: Bounds) -> Bool {
  @low.x <= other.low.x
    and other.high.x <= @high.x
    and @low.y <= other.low.y
    and other.high.y <= @high.y
}

// Some files run past 180 degrees, to keep a state such as Alaska in one piece.
pub fn Bounds.is_on_earth(self) -> Bool {
  -360.0 <= @low.x and @high.x <= 360.0 and -90.0 <= @low.y and @high.y <= 90.0
}

// Returns none for a shape that has no points.
pub fn bounds_of(shape: Shape) -> Bounds? {
  var bounds: Bounds? = none
  for ring in shape.rings {
    for position in ring {
      bounds = Bounds { low: position, high: position }.joined(bounds)
    }
  }

  bounds
}
