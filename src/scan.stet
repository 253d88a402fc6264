// Scan converts polygons into runs of pixels.
//
// A pixel belongs to a polygon if its center is inside. A center that's exactly on an edge goes to
// the side that's to its right, or below it. All of the arithmetic is exact, so two polygons that
// share an edge have no pixel in common and no gap between them.
import sorted/numbers

// Points are in fixed point, with this many steps to a pixel. y grows downward.
pub const steps_per_pixel = 256
const half_pixel = steps_per_pixel / 2

// A mask can reach far beyond the map. This limit keeps an edge's slope within an Int.
pub const max_coordinate = 1 << 52

// This leaves a u16 a few values to spare, beyond one for each pixel of a row.
pub const max_side = 65_532

pub type Coordinate = Int where -max_coordinate <= it <= max_coordinate
pub type Side = Int where 1 <= it <= max_side

pub data Point { x: Coordinate, y: Coordinate }
pub data Frame { width: Side, height: Side }

fn Frame.has(self, point: Point) -> Bool {
  0 <= point.x <= @width * steps_per_pixel and 0 <= point.y <= @height * steps_per_pixel
}

// A point is inside if an odd number of rings surround it, so a ring within another is a hole. Each
// ring's last point joins its first.
pub data Polygon { rings: List<List<Point>> }

// The pixels of row y, from start up to but not including end.
pub data Run { y: u16, start: u16, end: u16 } where start < end

pub fn Run.length(self) -> Size { @end - @start }

pub fn area(runs: [Run]) -> Size { runs.sum(run => run.length()) }

// A row times 65,536, plus one more than the first pixel whose center isn't to the left of an edge
// that crosses that row. So its low half is never 0.
type Crossing = u32

// A ring's edges are worked out this many at a time.
pub const lanes = 8

// The x and y of a ring's points, which are the first `count`. Vectors read on into padding.
pub data Points { xs: List<i32> = [], ys: List<i32> = [], count: Size = 0 }

pub inline fn Points.make_room(edit self, count: Size) {
  @xs.grow_to(count + lanes, 0)
  @ys.grow_to(count + lanes, 0)
}

fn Points.point(self, at: Size) -> Point { Point { x: @xs[at], y: @ys[at] } }

// Fills the padding with copies of one point. With the first, that closes the ring.
pub inline fn Points.pad_with(edit self, point: Size) {
  (x, y) = (@xs[point], @ys[point])
  @xs[@count..@count + lanes].copy_from([x; lanes])
  @ys[@count..@count + lanes].copy_from([y; lanes])
}

// This counts enough of the padding's empty edges to fill whole vectors.
pub inline fn Points.edges(self) -> Size { @count.round_up(lanes) }

// Is given a polygon's rings, and then adds its pixels that are in the frame to `runs`. Those go by
// rows, and from left to right in each.
pub type Scanner {
  pub readonly frame: Frame,
  pub runs: List<Run> = [],

  // The polygon's crossings so far are the first `count`, and are in rows top..bottom.
  crossings: List<Crossing> = [],
  count: Size = 0,
  top: Int = max_side,
  bottom: Int = 0,

  // The rest is scratch space, which is kept from one polygon to the next.
  source: Points = Points {},
  ring: Points = Points {},
  firsts: List<u64> = [],
  steps: List<u64> = [],
  heights: List<i32> = [],
  rows: List<u64> = [],
  overflow: List<Crossing> = [],
  columns: List<u16> = [],
}

pub fn Scanner.new(frame: Frame) -> Scanner { Scanner { frame } }

pub fn Scanner.add_polygon(edit self, polygon: Polygon) {
  for ring in polygon.rings {
    var previous = ring.last() else continue
    if ring.all(point => @frame.has(point)) {
      @add_inner_ring((_, edit points) => {
        points.make_room(ring.size)
        points.count = ring.size
        for at, point in ring {
          (points.xs[at], points.ys[at]) = (i32(point.x), i32(point.y))
        }
      })

      continue
    }

    for point in ring {
      @add_edge(previous, point)
      previous = point
    }
  }

  @end_polygon()
}

pub inline fn first_center_from(coordinate: Int) -> Int { (coordinate + half_pixel - 1) >> 8 }

inline fn Scanner.make_room(edit self, top: Int, bottom: Int, crossings: Int) {
  (@top, @bottom) = (min(@top, top), max(@bottom, bottom))
  if @crossings.size < @count + crossings { @crossings.grow_to(2 * (@count + crossings), 0) }
}

// Walks down an edge as Bresenham's algorithm does, with no division inside the loop.
fn Scanner.add_edge(edit self, a: Point, b: Point) {
  (top, bottom) = if a.y < b.y { (a, b) } else { (b, a) }
  first_row = max(first_center_from(top.y), 0)
  end_row = min(first_center_from(bottom.y), @frame.height)
  if first_row >= end_row { return }

  // The edge meets each row's centers at exactly x - excess / dy, where 0 <= excess < dy.
  (dx, dy) = (bottom.x - top.x, bottom.y - top.y)
  lead = i128(first_row * steps_per_pixel + half_pixel - top.y) * dx
  var x = top.x - Int((-lead).floor_div(dy)), excess = Int((-lead).floor_mod(dy))
  x_step = (dx * steps_per_pixel).ceil_div(dy)
  excess_step = (-dx * steps_per_pixel).floor_mod(dy)

  @make_room(first_row, end_row, end_row - first_row)
  for row in first_row..end_row {
    // A crossing beside the frame still counts, since it decides what's inside the frame.
    @crossings[@count] = u32(row * 65_536 + first_center_from(x).clamp(0, @frame.width) + 1)
    @count += 1
    excess += excess_step
    carry = Int(excess >= dy)
    x += x_step - carry
    excess -= carry * dy
  }
}

// A short edge is walked as a Crossing with 32 bits of fraction, which is as good as exact. Its dy
// is under 2^15, so it either meets a center or misses it by over 2^-23 of a pixel. Rounding adds
// up to less than 2^-25, and `nudge` is between the two.
const max_short_height = 120
const nudge = 1.0 / F64(1 << 24)

// Adding this to a float leaves it in the low bits, with 32 bits of fraction.
const fixed_point_bias = F64(3 << 19)

inline fn to_fixed_point(number: F64) -> u64 {
  (number + fixed_point_bias).bits() -% fixed_point_bias.bits()
}

// A faster way to add a ring that's wholly in the frame. `fill` is given some scratch space, and
// then the place for the ring's points, of which there's at least one.
pub inline fn Scanner.add_inner_ring(edit self, fill: fn(edit Points, edit Points)) {
  fill(edit @source, edit @ring)
  @walk_ring()
}

// Since the ring is in the frame, nothing here wraps, apart from a negative step.
simd fn Scanner.walk_ring(edit self) {
  @ring.pad_with(0)
  edges = @ring.edges()
  (xs, ys) = (@ring.xs[..edges + 1], @ring.ys[..edges + 1])
  if @heights.size < edges {
    @firsts.grow_to(edges, 0)
    @steps.grow_to(edges, 0)
    @heights.grow_to(edges, 0)
  }

  edit firsts = @firsts[..edges]
  edit steps = @steps[..edges]
  edit heights = @heights[..edges]
  var top = i32(max_side), bottom = i32(0), tallest = i32(0), total = 0
  for at in 0..edges {
    (x, y, next_y) = (xs[at], ys[at], ys[at + 1])
    first_row = (min(y, next_y) +% (half_pixel - 1)) >> 8
    end_row = (max(y, next_y) +% (half_pixel - 1)) >> 8
    slope = F64(xs[at + 1] -% x) / F64(next_y -% y)
    lead = slope * F64(first_row *% steps_per_pixel +% half_pixel -% y)
    column = (F64(x -% half_pixel) + lead) / F64(steps_per_pixel) + (2.0 - nudge)
    firsts[at] = to_fixed_point(column) +% (u64.wrap(first_row) <<% 48)
    steps[at] = to_fixed_point(slope) +% (1 << 48)
    heights[at] = end_row -% first_row
    (top, bottom) = (min(top, first_row), max(bottom, end_row))
    tallest = max(tallest, end_row -% first_row)
    total = total +% Int(end_row -% first_row)
  }

  @make_room(top, bottom, total + lanes)
  @count += walk_short_edges(
    @firsts[..edges],
    @steps[..edges],
    @heights[..edges],
    edit @crossings[@count..],
  )
  if tallest <= max_short_height { return }
  for at in 0..edges {
    if @heights[at] > max_short_height { @add_edge(@ring.point(at), @ring.point(at + 1)) }
  }
}

// Returns how many crossings there are. Each edge writes a whole vector of them, and the next
// writes over the excess, so the usual edge takes no branch that depends on its height.
inline fn walk_short_edges(
  firsts: [u64],
  steps: [u64],
  heights: [i32],
  edit crossings: [Crossing],
) -> Size {
  require firsts.size == heights.size, steps.size == heights.size

  var count: Size = 0
  for at, height in heights {
    if not (0 <= height <= max_short_height) { continue }
    walk_lanes(firsts[at], steps[at], edit crossings[count..count + lanes])
    for row in lanes..Int(height) by lanes {
      first = firsts[at] +% steps[at] *% u64(row)
      walk_lanes(first, steps[at], edit crossings[count + row..count + row + lanes])
    }

    count += height
  }

  count
}

inline fn walk_lanes(first: u64, step: u64, edit crossings: [Crossing]) {
  require crossings.size == lanes

  var precise = [u64(0); lanes]
  for k in 0..lanes { precise[k] = first +% step *% u64(k) }
  for k in 0..lanes { crossings[k] = u32(precise[k] >> 32) }
}

// A row seldom has over four crossings. So in place of a sort, each row shifts its crossings' low
// halves into one word, and only those that fall out of the top are sorted.
pub simd fn Scanner.end_polygon(edit self) {
  (top, height, count) = (@top, @bottom - @top, @count)
  (@top, @bottom, @count) = (max_side, 0, 0)
  if height <= 0 { return }

  @rows.grow_to(height, 0)
  @overflow.clear()
  shift_into_rows(@crossings[..count], u16(top), edit @rows, edit @overflow)
  if @overflow.size > 2 { numbers.sort_u32s(edit @overflow) }

  @runs.reserve(count / 2)
  var y = top, used = 0
  while y < top + height {
    y += add_simple_rows(edit @rows[y - top..height], u16(y), edit @runs)
    if y == top + height { break }
    word = replace(edit @rows[y - top], 0)
    @columns.clear()
    @columns.extend(sorted_quarters(word))
    while @overflow.get(used) is some(crossing) and (crossing >> 16) == y {
      @columns.push(u16.wrap(crossing))
      used += 1
    }

    // A closed ring crosses each row an even number of times.
    if @columns.size > 4 { @columns.sort() }
    for at in 0..@columns.size by 2 { add_run(u16(y), @columns[at], @columns[at + 1], edit @runs) }
    y += 1
  }
}

inline fn shift_into_rows(
  crossings: [Crossing],
  top: u16,
  edit rows: [u64],
  edit overflow: List<Crossing>,
) {
  for crossing in crossings {
    edit word = rows[Int(crossing >> 16) - top]
    if (word >> 48) != 0 { overflow.push((crossing & 0xffff_0000) | u32(word >> 48)) }
    word = (word <<% 16) | (crossing & 0xffff)
  }
}

// Empties rows until one has more than two crossings, and returns how many it did.
inline fn add_simple_rows(edit rows: [u64], top: u16, edit runs: List<Run>) -> Size {
  for at in 0..rows.size {
    word = u32.of(rows[at]) else return at
    rows[at] = 0
    (left, right) = in_order(u16.wrap(word), u16(word >> 16))
    add_run(u16(at + top), left, right, edit runs)
  }

  rows.size
}

inline fn add_run(y: u16, left: u16, right: u16, edit runs: List<Run>) {
  if left < right { runs.push(Run { y, start: left - 1, end: right - 1 }) }
}

inline fn in_order(a: u16, b: u16) -> (u16, u16) { (min(a, b), max(a, b)) }

inline fn sorted_quarters(word: u64) -> [u16; 4] {
  (a, b) = in_order(u16.wrap(word), u16.wrap(word >> 16))
  (c, d) = in_order(u16.wrap(word >> 32), u16.wrap(word >> 48))
  (second, third) = in_order(max(a, c), min(b, d))
  [min(a, c), second, third, max(b, d)]
}
