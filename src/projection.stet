// Fits the districts to the map, and turns the files' coordinates into the map's points.
//
// Degrees go through a cylindrical equal-area projection that's true to shape at the districts'
// middle latitude. So dots that are equally dense mean people who are, in the north or the south.
// An edge is straight in longitude and latitude, so on the map a slanted one curves.
import ./bounds { Bounds }
import ./geojson { Position, Shape }
import ./scan { Frame, Point, Points, Polygon, Rect, lanes, max_coordinate, steps_per_pixel }
import ./shapes { millionths }

// The districts' longer side in pixels. With its margins, the largest still fits in a Frame.
pub type MapSize = Int where 16 <= it <= 60_000

pub type Units = degrees | planar

pub table Problem | message: Str {
  no_area         | "the districts have no area to map"
  not_degrees     | "a position isn't a longitude and a latitude. If it's projected, pass --planar"
  too_far         | "a polygon reaches too far beyond the map"
}

Problem is Shown {
  fn text(self) -> Text { @message }
}

// `stretch` is the cosine of the latitude at which shapes are true.
type Surface = plane | globe(stretch: F64)

pub type Projection {
  pub readonly frame: Frame,
  surface: Surface,
  corner: Position,  // The districts' top left, once they're flattened.
  steps_per_unit: F64,
  doubt: F64,     // The most that rounding can have changed `steps_per_unit`, as a fraction of it.
  max_rise: F64,  // An edge whose y changes by no more than this can be drawn straight.
  margin: Int,
  is_wide: Bool,  // Whether the districts reach halfway around the globe.
}

// What may be added to a shape's longitudes to bring it onto the map.
const turns = [0.0, -360.0, 360.0]

pub type Role = district | mask

// A wide map may have one place at both of its sides. A mask covers that place wherever it shows,
// but a district has its land only once.
inline fn Projection.turn_count(self, role: Role) -> u8 {
  if @surface is :plane or (@is_wide and role is :district) { 1 } else { u8(turns.size) }
}

fn turned(position: Position, turn: F64) -> Position {
  Position { x: position.x + turn, y: position.y }
}

// Returns the bounds of all the parts, once `western_turn` is added to those that lie west of 0.
fn union(parts: [Bounds], western_turn: F64) -> Bounds {
  var whole: Bounds? = none
  for part in parts {
    turn = if part.is_western() { western_turn } else { 0.0 }
    moved = Bounds { low: turned(part.low, turn), high: turned(part.high, turn) }
    whole = moved.joined(whole)
  }

  whole else fail Problem.no_area
}

inline fn Surface.flatten_x(self, x: F64) -> F64 {
  if self is :globe(stretch) { x.to_radians() * stretch } else { x }
}

inline fn Surface.flatten_y(self, y: F64) -> F64 {
  if self is :globe(stretch) { y.to_radians().sin() / stretch } else { y }
}

fn Surface.flatten(self, at: Position) -> Position {
  Position { x: @flatten_x(at.x), y: @flatten_y(at.y) }
}

// How far a drawn edge may be from its true curve, in steps. With the rounding of its points,
// that's under a tenth of a pixel.
const max_stray = F64(steps_per_pixel / 16)

// Over an angle h, the sine is within h * h / 8 of its chord.
fn Surface.max_rise(self, steps_per_unit: F64) -> F64 {
  :globe(stretch) = self else return F64.infinity()
  (8.0 * max_stray * stretch / steps_per_unit).sqrt().to_degrees()
}

// A side is the difference of two floats, so its error goes by how far those are from 0. On the
// globe, they've been through angles of up to a full turn.
fn Surface.doubt(self, flat: Bounds) -> F64 {
  reach = match self {
    :plane => max(max(-flat.low.x, flat.high.x), max(-flat.low.y, flat.high.y))
    :globe(stretch) => 360.0.to_radians() / stretch
  }

  4.0 * F64.epsilon() * reach / max(flat.width(), flat.height())
}

// `parts` are the bounds of the districts' shapes.
pub fn fit(parts: [Bounds], units: Units, size: MapSize) -> Projection {
  if units is :degrees and not parts.all(part => part.is_on_earth()) { fail Problem.not_degrees }

  var bounds = union(parts, 0.0), surface = Surface.plane, is_wide = false
  if units is :degrees {
    // Districts on both sides of the 180th meridian are joined there.
    joined = union(parts, 360.0)
    if joined.width() < 180.0 <= bounds.width() { bounds = joined }
    is_wide = bounds.width() >= 180.0
    surface = :globe(((bounds.low.y + bounds.high.y) / 2.0).to_radians().cos())
  }

  flat = Bounds { low: surface.flatten(bounds.low), high: surface.flatten(bounds.high) }
  steps_per_unit = F64(size * steps_per_pixel) / max(flat.width(), flat.height())
  has_area = min(flat.width(), flat.height()) > 0.0 and 0.0 < steps_per_unit < F64.infinity()
  if not has_area { fail Problem.no_area }

  margin = size / 40 + 1
  frame = Frame {
    width: to_steps(flat.width() * steps_per_unit).ceil_div(steps_per_pixel) + 2 * margin,
    height: to_steps(flat.height() * steps_per_unit).ceil_div(steps_per_pixel) + 2 * margin,
  }

  corner = Position { x: flat.low.x, y: flat.high.y }
  (doubt, max_rise) = (surface.doubt(flat), surface.max_rise(steps_per_unit))
  Projection { frame, surface, corner, steps_per_unit, doubt, max_rise, margin, is_wide }
}

fn to_steps(distance: F64) -> Int {
  distance.round().to_int(-max_coordinate, max_coordinate) else fail Problem.too_far
}

// Returns how many steps an x is to the right of the frame's left side.
inline fn Projection.locate_x(self, x: F64, turn: u8) -> F64 {
  F64(@margin * steps_per_pixel)
    + (@surface.flatten_x(x + turns[turn]) - @corner.x) * @steps_per_unit
}

// Returns how many steps a y is below the frame's top.
inline fn Projection.locate_y(self, y: F64) -> F64 {
  F64(@margin * steps_per_pixel) + (@corner.y - @surface.flatten_y(y)) * @steps_per_unit
}

// In steps, this is several times what rounding can add up to, either in those two functions or in
// `place_inner_ring`. A flattened position there is at most 13 on the globe, and 1,000 on a plane.
inline fn Projection.tolerance(self) -> F64 {
  1e-6 + @steps_per_unit * if @surface is :globe(stretch) { 5e-14 / stretch } else { 5e-12 }
}

// Calls `visit` with each turn that brings these bounds onto the map, a row that isn't below their
// first, and whether they're then wholly in the frame.
pub inline fn Projection.each_showing(
  self,
  bounds: Bounds,
  role: Role,
  visit: fn(u8, u16, Bool) fails Problem,
) {
  if @surface is :globe(_) and not bounds.is_on_earth() { fail Problem.not_degrees }

  (width, height) = (F64(@frame.width * steps_per_pixel), F64(@frame.height * steps_per_pixel))
  (top, bottom) = (@locate_y(bounds.high.y), @locate_y(bounds.low.y))
  slack = 1.0 + @tolerance()
  for turn in 0..@turn_count(role) {
    (left, right) = (@locate_x(bounds.low.x, turn), @locate_x(bounds.high.x, turn))
    if not (right > 0.0 and left < width and bottom > 0.0 and top < height) { continue }
    row = ((top - slack) / F64(steps_per_pixel)).to_int_clamped(0, @frame.height)
    is_inner = left > slack and right < width - slack and top > slack and bottom < height - slack
    visit(turn, u16(row), is_inner)
  }
}

// Returns the pixels that a box touches, as far as it's in the frame.
pub fn Projection.pixels_of(self, box: Bounds, turn: u8) -> Rect {
  // Beyond a pole, the sine would turn back.
  pole = if @surface is :plane { F64.infinity() } else { 90.0 }
  (north, south) = (min(box.high.y, pole), max(box.low.y, -pole))
  pixel = F64(steps_per_pixel)
  Rect {
    left: (@locate_x(box.low.x, turn).round() / pixel).floor().to_int_clamped(0, @frame.width),
    top: (@locate_y(north).round() / pixel).floor().to_int_clamped(0, @frame.height),
    right: (@locate_x(box.high.x, turn).round() / pixel).ceil().to_int_clamped(0, @frame.width),
    bottom: (@locate_y(south).round() / pixel).ceil().to_int_clamped(0, @frame.height),
  }
}

// In tenths. Where floats barely tell a map's sides apart, a scale that's plainly under a half
// still goes down.
const max_doubt = 0.001

// The same land has the square of this times its area on the other, at any latitude. It's to the
// nearest tenth, and a half goes up even if the floats have fallen just short of it.
pub fn Projection.scale_against(self, other: Projection) -> F64 {
  tenths = @steps_per_unit / other.steps_per_unit * 10.0
  (tenths + min(tenths * (@doubt + other.doubt), max_doubt)).round() / 10.0
}

inline fn Projection.point_of(self, position: Position, turn: u8) -> Point {
  Point { x: to_steps(@locate_x(position.x, turn)), y: to_steps(@locate_y(position.y)) }
}

pub fn Projection.polygon_of(self, shape: Shape, turn: u8) -> Polygon {
  Polygon { rings: shape.rings.map(ring => @points_of(ring, turn)) }
}

fn Projection.points_of(self, ring: [Position], turn: u8) -> List<Point> {
  var points = List<Point>()
  points.reserve_exact(ring.size)
  for at, position in ring {
    points.push(@point_of(position, turn))
    next = ring.get(at + 1) else ring[0]
    if @is_curved(position, next) { @add_bends(position, next, turn, edit points) }
  }

  points
}

inline fn Projection.is_curved(self, a: Position, b: Position) -> Bool {
  (a.y - b.y).abs() > @max_rise and a.x != b.x
}

// Adds points between a and b, by halving the edge. They're the same from either end, so neighbors
// still meet exactly. A part that's clear of the frame stays straight, since a mask can be vast.
fn Projection.add_bends(self, a: Position, b: Position, turn: u8, edit points: List<Point>) {
  if @frame.is_clear_of(@point_of(a, turn), @point_of(b, turn)) { return }
  middle = Position { x: (a.x + b.x) / 2.0, y: (a.y + b.y) / 2.0 }
  if @is_curved(a, middle) { @add_bends(a, middle, turn, edit points) }
  points.push(@point_of(middle, turn))
  if @is_curved(middle, b) { @add_bends(middle, b, turn, edit points) }
}

// Gives the points of `points_of`, for a ring in millionths that's padded and wholly in the frame.
// It estimates them in vectors, and only works them out exactly if one might round the other way,
// or an edge might curve.
pub inline fn Projection.place_inner_ring(self, source: Points, turn: u8, edit placed: Points) {
  placed.make_room(source.count)
  placed.count = source.count
  (x_scale, x_offset) = (@surface.flatten_x(1e-6) * @steps_per_unit, @locate_x(0.0, turn))
  y_offset = F64(@margin * steps_per_pixel) + @corner.y * @steps_per_unit
  (size, limit) = (source.edges(), 0.5 - @tolerance())
  is_x_sure =
    round_all(source.xs[..size], limit, edit placed.xs[..size], x => x.mul_add(x_scale, x_offset))
  is_y_sure = if @surface is :globe(stretch) {
    y_scale = -@steps_per_unit / stretch
    round_all(source.ys[..size], limit, edit placed.ys[..size], y => {
      estimate_sine(y * 1e-6.to_radians()).mul_add(y_scale, y_offset)
    })
  } else {
    y_scale = -@steps_per_unit * 1e-6
    round_all(source.ys[..size], limit, edit placed.ys[..size], y => y.mul_add(y_scale, y_offset))
  }

  is_straight = F64(greatest_rise(source) + 1) * 1e-6 < @max_rise
  if not (is_x_sure and is_y_sure and is_straight) { @place_exactly(source, turn, edit placed) }
}

inline fn greatest_rise(ring: Points) -> u32 {
  var rises = [u32(0); lanes], greatest: u32 = 0
  for at in 0..ring.edges() by lanes {
    ys = ring.ys[at..at + lanes + 1]
    for k in 0..lanes { rises[k] = max(rises[k], (ys[k + 1] - ys[k]).abs()) }
  }

  for k in 0..lanes { greatest = max(greatest, rises[k]) }
  greatest
}

fn Projection.place_exactly(self, source: Points, turn: u8, edit placed: Points) {
  ring = List.filled_by(source.count, at => millionths(source.xs[at], source.ys[at]))
  placed.set(@points_of(ring, turn) catch _ { panic("the ring is in the frame") })
}

// Adding this to a float rounds it, and leaves the whole number in the low bits.
const rounding_bias = F64(3 << 51)

// Returns whether each estimate was within `limit` of the whole number that it was rounded to.
inline fn round_all(
  numbers: [i32],
  limit: F64,
  edit rounded: [i32],
  estimate: fn(F64) -> F64,
) -> Bool {
  require numbers.size == rounded.size

  var worst = [0.0; lanes]
  for at in 0..numbers.size by lanes {
    given = numbers[at..at + lanes]
    var estimates = [0.0; lanes], biased = [u64(0); lanes]
    for k in 0..lanes { estimates[k] = estimate(F64(given[k])) }
    for k in 0..lanes { biased[k] = (estimates[k] + rounding_bias).bits() }
    for k in 0..lanes {
      miss = (estimates[k] + rounding_bias - rounding_bias - estimates[k]).abs()
      worst[k] = if miss > worst[k] { miss } else { worst[k] }
    }

    edit block = rounded[at..at + lanes]
    for k in 0..lanes { block[k] = i32.wrap(biased[k]) }
  }

  var doubts: u32 = 0
  for k in 0..lanes {
    doubts |= if worst[k] < limit { 0 } else { u32(1) << k }
  }

  doubts == 0
}

// The sine's Taylor series, up to the 19th power. It's within 1e-15 for any latitude.
const sine_terms: [F64; 10] = taylor_terms()

fn taylor_terms() -> [F64; 10] {
  var terms = [1.0; 10]
  for k in 1..10 { terms[k] = -terms[k - 1] / F64(2 * k * (2 * k + 1)) }
  terms
}

inline fn estimate_sine(angle: F64) -> F64 {
  var sum = sine_terms[9]
  for k in reverse 0..9 { sum = sum.mul_add(angle * angle, sine_terms[k]) }
  sum * angle
}
