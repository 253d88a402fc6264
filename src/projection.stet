// Turns the files' coordinates into the map's points. This file has the plain projection, and each
// part adds one job to it.
//
// Degrees go through a cylindrical equal-area projection that's true to shape at the districts'
// middle latitude. So dots that are equally dense mean people who are, in the north or the south.
part projection/fitting, projection/bends, projection/estimate, projection/inset_scale

import ./bounds { Bounds }
import ./geojson { Position, Shape }
import ./scan { Frame, Point, Points, Polygon, Rect, lanes, max_coordinate, steps_per_pixel }
import ./shapes { millionths }

// The districts' longer side in pixels. With its margins, the largest still fits in a Frame.
pub type MapSize = Int where 16 <= it <= 60_000

pub type Units = degrees | planar

pub table Problem | message: Str {
  no_area         | "the districts have no area to map"
  not_degrees     | "a position isn't a longitude and a latitude. If it's projected, pass --planar"
  too_far         | "a polygon reaches too far beyond the map"
}

Problem is Shown {
  fn text(self) -> Text { @message }
}

// `stretch` is the cosine of the latitude at which shapes are true.
type Surface = plane | globe(stretch: F64)

pub type Projection {
  pub readonly frame: Frame,
  surface: Surface,
  corner: Position,  // The districts' top left, once they're flattened.
  steps_per_unit: F64,
  margin: Int,
  is_wide: Bool,     // Whether the districts reach halfway around the globe.
  max_rise: F64,     // An edge whose y changes by no more than this can be drawn straight.
  scale_error: F64,  // The most that floats can have changed `steps_per_unit`, as a fraction of it.
}

// A *lap* of the globe may be added to a shape's longitudes, to bring it onto the map. Elsewhere a
// lap is given as its place in this list.
const laps = [0.0, -360.0, 360.0]

pub type Role = district | mask

// A wide map may have one place at both of its sides. A mask covers that place wherever it shows,
// but a district has its land only once.
inline fn Projection.lap_count(self, role: Role) -> u8 {
  if @surface is :plane or (@is_wide and role is :district) { 1 } else { u8(laps.size) }
}

inline fn Surface.flatten_x(self, x: F64) -> F64 {
  if self is :globe(stretch) { x.to_radians() * stretch } else { x }
}

inline fn Surface.flatten_y(self, y: F64) -> F64 {
  if self is :globe(stretch) { y.to_radians().sin() / stretch } else { y }
}

fn Surface.flatten(self, at: Position) -> Position {
  Position { x: @flatten_x(at.x), y: @flatten_y(at.y) }
}

// Returns how many steps an x is to the right of the frame's left side.
inline fn Projection.locate_x(self, x: F64, lap: u8) -> F64 {
  F64(@margin * steps_per_pixel) + (@surface.flatten_x(x + laps[lap]) - @corner.x) * @steps_per_unit
}

// Returns how many steps a y is below the frame's top.
inline fn Projection.locate_y(self, y: F64) -> F64 {
  F64(@margin * steps_per_pixel) + (@corner.y - @surface.flatten_y(y)) * @steps_per_unit
}

inline fn Projection.point_of(self, position: Position, lap: u8) -> Point {
  Point { x: to_steps(@locate_x(position.x, lap)), y: to_steps(@locate_y(position.y)) }
}

fn to_steps(distance: F64) -> Int {
  distance.round().to_int(-max_coordinate, max_coordinate) else fail Problem.too_far
}

pub fn Projection.polygon_of(self, shape: Shape, lap: u8) -> Polygon {
  Polygon { rings: shape.rings.map(ring => @points_of(ring, lap)) }
}

// In steps, this is several times what rounding can add up to, either in `point_of` or in
// `place_inner_ring`. A flattened position there is at most 13 on the globe, and 1,000 on a plane.
inline fn Projection.point_error(self) -> F64 {
  1e-6 + @steps_per_unit * if @surface is :globe(stretch) { 5e-14 / stretch } else { 5e-12 }
}

// Calls `visit` with each lap that brings these bounds onto the map, a row that isn't below their
// first, and whether they're then wholly in the frame.
pub inline fn Projection.each_showing(
  self,
  bounds: Bounds,
  role: Role,
  visit: fn(u8, u16, Bool) fails Problem,
) {
  if @surface is :globe(_) and not bounds.is_on_earth() { fail Problem.not_degrees }

  (width, height) = (F64(@frame.width * steps_per_pixel), F64(@frame.height * steps_per_pixel))
  (top, bottom) = (@locate_y(bounds.high.y), @locate_y(bounds.low.y))
  slack = 1.0 + @point_error()
  for lap in 0..@lap_count(role) {
    (left, right) = (@locate_x(bounds.low.x, lap), @locate_x(bounds.high.x, lap))
    if not (right > 0.0 and left < width and bottom > 0.0 and top < height) { continue }
    row = ((top - slack) / F64(steps_per_pixel)).to_int_clamped(0, @frame.height)
    is_inner = left > slack and right < width - slack and top > slack and bottom < height - slack
    visit(lap, u16(row), is_inner)
  }
}

// Returns the pixels that a box touches, as far as it's in the frame.
pub fn Projection.pixels_of(self, box: Bounds, lap: u8) -> Rect {
  // Beyond a pole, the sine would double back.
  pole = if @surface is :plane { F64.infinity() } else { 90.0 }
  (north, south) = (min(box.high.y, pole), max(box.low.y, -pole))
  pixel = F64(steps_per_pixel)
  Rect {
    left: (@locate_x(box.low.x, lap).round() / pixel).floor().to_int_clamped(0, @frame.width),
    top: (@locate_y(north).round() / pixel).floor().to_int_clamped(0, @frame.height),
    right: (@locate_x(box.high.x, lap).round() / pixel).ceil().to_int_clamped(0, @frame.width),
    bottom: (@locate_y(south).round() / pixel).ceil().to_int_clamped(0, @frame.height),
  }
}
