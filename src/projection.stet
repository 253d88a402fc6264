// Fits the districts to the map, and turns the files' coordinates into the map's points.
//
// Degrees go through a cylindrical equal-area projection that's true to shape at the districts'
// middle latitude. So dots that are equally dense mean people who are, in the north or the south.
import ./geojson { Position, Shape }
import ./scan { Frame, Point, Polygon, max_coordinate, steps_per_pixel }

// The districts' longer side in pixels. With its margins, the largest still fits in a Frame.
pub type MapSize = Int where 16 <= it <= 60_000

pub type Units = degrees | planar

pub table Problem | message: Str {
  no_area         | "the districts have no area to map"
  not_degrees     | "a position isn't a longitude and a latitude. If it's projected, pass --planar"
  too_far         | "a polygon reaches too far beyond the map"
}

Problem is Shown {
  fn text(self) -> Text { @message }
}

// `stretch` is the cosine of the latitude at which shapes are true.
type Surface = plane | globe(stretch: F64)

pub type Projection {
  pub readonly frame: Frame,
  surface: Surface,
  corner: Position,  // The districts' top left, once they're flattened.
  steps_per_unit: F64,
  margin: Int,
  turns: List<F64>,  // What may be added to a shape's longitudes to bring it onto the map.
}

data Bounds { low: Position, high: Position }

fn Bounds.width(self) -> F64 { @high.x - @low.x }
fn Bounds.height(self) -> F64 { @high.y - @low.y }

fn including(bounds: Bounds?, at: Position) -> Bounds {
  Bounds { low, high } = bounds else return Bounds { low: at, high: at }
  Bounds {
    low: Position { x: min(low.x, at.x), y: min(low.y, at.y) },
    high: Position { x: max(high.x, at.x), y: max(high.y, at.y) },
  }
}

// Returns none for a shape that has no points.
fn bounds_of(shape: Shape, is_in_degrees: Bool) -> Bounds? {
  var bounds: Bounds? = none
  for ring in shape.rings {
    for position in ring {
      // Some files run past 180 degrees, to keep a state such as Alaska in one piece.
      is_on_earth = position.x.abs() <= 360.0 and position.y.abs() <= 90.0
      if is_in_degrees and not is_on_earth { fail Problem.not_degrees }
      bounds = including(bounds, position)
    }
  }

  bounds
}

fn turned(position: Position, turn: F64) -> Position {
  Position { x: position.x + turn, y: position.y }
}

// Returns the bounds of all the parts, once `western_turn` is added to those that lie west of 0.
fn union(parts: [Bounds], western_turn: F64) -> Bounds {
  var whole: Bounds? = none
  for part in parts {
    turn = if part.high.x < 0.0 { western_turn } else { 0.0 }
    whole = including(including(whole, turned(part.low, turn)), turned(part.high, turn))
  }

  whole else fail Problem.no_area
}

fn Surface.flatten(self, at: Position) -> Position {
  match self {
    :plane => at
    :globe(stretch) => Position {
      x: at.x.to_radians() * stretch,
      y: at.y.to_radians().sin() / stretch,
    }
  }
}

pub fn fit(districts: Map<Text, List<Shape>>, units: Units, size: MapSize) -> Projection {
  var parts = List<Bounds>()
  for _, shapes in districts {
    parts.append(shapes.filter_map(shape => bounds_of(shape, units is :degrees)))
  }

  var bounds = union(parts, 0.0), surface = Surface.plane, turns: List<F64> = [0.0]
  if units is :degrees {
    // Districts on both sides of the 180th meridian are joined there.
    joined = union(parts, 360.0)
    if joined.width() < 180.0 <= bounds.width() { bounds = joined }
    if bounds.width() < 180.0 { turns = [-360.0, 0.0, 360.0] }
    surface = :globe(((bounds.low.y + bounds.high.y) / 2.0).to_radians().cos())
  }

  flat = Bounds { low: surface.flatten(bounds.low), high: surface.flatten(bounds.high) }
  steps_per_unit = F64(size * steps_per_pixel) / max(flat.width(), flat.height())
  has_area = min(flat.width(), flat.height()) > 0.0 and 0.0 < steps_per_unit < F64.infinity()
  if not has_area { fail Problem.no_area }

  margin = size / 40 + 1
  frame = Frame {
    width: to_steps(flat.width() * steps_per_unit).ceil_div(steps_per_pixel) + 2 * margin,
    height: to_steps(flat.height() * steps_per_unit).ceil_div(steps_per_pixel) + 2 * margin,
  }

  corner = Position { x: flat.low.x, y: flat.high.y }
  Projection { frame, surface, corner, steps_per_unit, margin, turns }
}

fn to_steps(distance: F64) -> Int {
  distance.round().to_int(-max_coordinate, max_coordinate) else fail Problem.too_far
}

// Returns how many steps a position is to the right of the frame's top left, and below it.
fn Projection.locate(self, position: Position, turn: F64) -> (F64, F64) {
  flat = @surface.flatten(turned(position, turn))
  margin = F64(@margin * steps_per_pixel)
  (margin + (flat.x - @corner.x) * @steps_per_unit, margin + (@corner.y - flat.y) * @steps_per_unit)
}

fn Projection.shows(self, bounds: Bounds, turn: F64) -> Bool {
  (left, bottom) = @locate(bounds.low, turn)
  (right, top) = @locate(bounds.high, turn)
  right > 0.0
    and left < F64(@frame.width * steps_per_pixel)
    and bottom > 0.0
    and top < F64(@frame.height * steps_per_pixel)
}

// Leaves out the shapes whose bounds are off the map.
pub fn Projection.place(self, shapes: [Shape]) -> List<Polygon> {
  var polygons = List<Polygon>()
  for shape in shapes {
    bounds = bounds_of(shape, @surface is :globe(_)) else continue
    for turn in @turns {
      if not @shows(bounds, turn) { continue }
      rings = shape.rings.map(ring => ring.map(position => {
        (x, y) = @locate(position, turn)
        Point { x: to_steps(x), y: to_steps(y) }
      }))

      polygons.push(Polygon { rings })
    }
  }

  polygons
}
