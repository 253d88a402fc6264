// Scan converts polygons into runs of pixels.
//
// A pixel belongs to a polygon if its center is inside. A center that's exactly on an edge goes to
// the side that's to its right, or below it. All of the arithmetic is exact, so two polygons that
// share an edge have no pixel in common and no gap between them.
import cpu/simd512
import sorted/numbers

// Points are in fixed point, with this many steps to a pixel. y grows downward.
pub const steps_per_pixel = 256
const half_pixel = steps_per_pixel / 2

// A mask can reach far beyond the map. This limit keeps an edge's slope within an Int.
pub const max_coordinate = 1 << 52

// This leaves a u16 a few values to spare, beyond one for each pixel of a row.
pub const max_side = 65_532

pub type Coordinate = Int where -max_coordinate <= it <= max_coordinate
pub type Side = Int where 1 <= it <= max_side

pub data Point { x: Coordinate, y: Coordinate }
pub data Frame { width: Side, height: Side }

// The pixels in the columns left..right of the rows top..bottom.
pub data Rect { left: Int, top: Int, right: Int, bottom: Int }

pub fn Rect.overlaps(self, other: Rect) -> Bool {
  @left < other.right and other.left < @right and @top < other.bottom and other.top < @bottom
}

pub fn Frame.at(self, left: Int, top: Int) -> Rect {
  Rect { left, top, right: left + @width, bottom: top + @height }
}

fn Frame.has(self, point: Point) -> Bool {
  0 <= point.x <= @width * steps_per_pixel and 0 <= point.y <= @height * steps_per_pixel
}

// Whether the two points are beyond the same side.
pub fn Frame.is_clear_of(self, a: Point, b: Point) -> Bool {
  max(a.x, b.x) < 0
    or max(a.y, b.y) < 0
    or min(a.x, b.x) > @width * steps_per_pixel
    or min(a.y, b.y) > @height * steps_per_pixel
}

// A point is inside if an odd number of rings surround it, so a ring within another is a hole. Each
// ring's last point joins its first.
pub data Polygon { rings: List<List<Point>> }

// The pixels of row y, from start up to but not including end.
pub data Run { y: u16, start: u16, end: u16 } where start < end

pub fn Run.length(self) -> Size { @end - @start }

pub fn area(runs: [Run]) -> Size { runs.sum(run => run.length()) }

// A Run in one word, so that vectors can hold it. From the bottom, it has 16 bits of start, 16 of
// end and then y.
pub type PackedRun = u64

pub inline fn start_of(run: PackedRun) -> u16 { u16.wrap(run) }
pub inline fn end_of(run: PackedRun) -> u16 { u16.wrap(run >> 16) }
pub inline fn y_of(run: PackedRun) -> u16 { u16.wrap(run >> 32) }

// A ring's edges are worked out this many at a time.
pub const lanes = 8

// The x and y of a ring's points, which are the first `count`. Vectors read on into padding.
pub data Points { xs: List<i32> = [], ys: List<i32> = [], count: Size = 0 }

pub inline fn Points.make_room(edit self, count: Size) {
  @xs.grow_to(count + lanes, 0)
  @ys.grow_to(count + lanes, 0)
}

// The ring has to be in a frame.
pub fn Points.set(edit self, ring: [Point]) {
  @make_room(ring.size)
  @count = ring.size
  for at, point in ring { (@xs[at], @ys[at]) = (i32(point.x), i32(point.y)) }
}

fn Points.point(self, at: Size) -> Point { Point { x: @xs[at], y: @ys[at] } }

// Fills the padding with copies of one point. With the first, that closes the ring.
pub inline fn Points.pad_with(edit self, point: Size) {
  (x, y) = (@xs[point], @ys[point])
  @xs[@count..@count + lanes].copy_from([x; lanes])
  @ys[@count..@count + lanes].copy_from([y; lanes])
}

// This counts enough of the padding's empty edges to fill whole vectors.
pub inline fn Points.edges(self) -> Size { @count.round_up(lanes) }

// Is given a polygon's rings, and then adds its pixels that are in the frame to its runs. Those go
// by rows, and from left to right in each.
//
// Where an edge crosses a row, its *crossing* is one more than the first pixel whose center isn't
// to its left, so it's never 0. A row seldom has over four. So in place of a sort, each row shifts
// its crossings into one word, and only those that fall out of the top go in `overflow`, after
// their row.
pub type Scanner {
  frame: Frame,
  first_row: Size,  // No polygon has a pixel above it, so `rows` start there.
  found: List<PackedRun>,
  count: Size = 0,

  // The polygon's crossings so far are in the rows top..bottom.
  rows: List<u64> = [],
  overflow: List<u32> = [],
  top: Int = max_side,
  bottom: Int = 0,

  // The rest is scratch space, which is kept from one polygon to the next.
  source: Points = Points {},
  ring: Points = Points {},
  edges: Edges = Edges {},
  crossings: List<u16> = [],
}

// The runs are written over what's in `buffer`.
pub fn Scanner.new(
  frame: Frame,
  first_row: Size = 0,
  take buffer: List<PackedRun> = [],
) -> Scanner {
  Scanner { frame, first_row, found: buffer }
}

pub fn Scanner.runs(self) -> edit [PackedRun] { @found[..@count] }

// Returns a list that begins with the runs.
pub fn Scanner.into_buffer(take self) -> List<PackedRun> { take @found }

pub fn Scanner.add_polygon(edit self, polygon: Polygon) {
  for ring in polygon.rings {
    var previous = ring.last() else continue
    if ring.all(point => @frame.has(point)) {
      @add_inner_ring((_, edit points) => points.set(ring))
      continue
    }

    for point in ring {
      @add_edge(previous, point)
      previous = point
    }
  }

  @end_polygon()
}

pub inline fn first_center_from(coordinate: Int) -> Int { (coordinate + half_pixel - 1) >> 8 }

inline fn Scanner.reach(edit self, top: Int, bottom: Int) {
  (@top, @bottom) = (min(@top, top), max(@bottom, bottom))
  @rows.grow_to(bottom - @first_row + lanes, 0)
}

// The crossing comes after its row, which is an index into `rows`.
inline fn shift_in(crossing: u32, edit rows: [u64], edit overflow: List<u32>) {
  word = rows[crossing >> 16]
  rows[crossing >> 16] = (word <<% 16) | (crossing & 0xffff)
  if word >= (1 << 48) { overflow.push((crossing & 0xffff_0000) | u32(word >> 48)) }
}

// Walks down an edge as Bresenham's algorithm does, with no division inside the loop.
fn Scanner.add_edge(edit self, a: Point, b: Point) {
  (top, bottom) = if a.y < b.y { (a, b) } else { (b, a) }
  first_row = max(first_center_from(top.y), 0)
  end_row = min(first_center_from(bottom.y), @frame.height)
  if first_row >= end_row { return }

  // The edge meets each row's centers at exactly x - excess / dy, where 0 <= excess < dy.
  (dx, dy) = (bottom.x - top.x, bottom.y - top.y)
  lead = i128(first_row * steps_per_pixel + half_pixel - top.y) * dx
  var x = top.x - Int((-lead).floor_div(dy)), excess = Int((-lead).floor_mod(dy))
  x_step = (dx * steps_per_pixel).ceil_div(dy)
  excess_step = (-dx * steps_per_pixel).floor_mod(dy)

  @reach(first_row, end_row)
  for row in first_row..end_row {
    // A crossing beside the frame still counts, since it decides what's inside the frame.
    column = first_center_from(x).clamp(0, @frame.width)
    shift_in(u32((row - @first_row) * 65_536 + column + 1), edit @rows, edit @overflow)
    excess += excess_step
    carry = Int(excess >= dy)
    x += x_step - carry
    excess -= carry * dy
  }
}

// A short edge is walked with 32 bits of fraction, which is as good as exact. Its dy is under 2^15,
// so it either meets a center or misses it by over 2^-23 of a pixel. Rounding adds up to less than
// 2^-25, and `nudge` is between the two.
const max_short_height = 120
const nudge = 1.0 / F64(1 << 24)

// Adding this to a float leaves it in the low bits, with 32 bits of fraction.
const fixed_point_bias = F64(3 << 19)

inline fn to_fixed_point(number: F64) -> u64 {
  (number + fixed_point_bias).bits() -% fixed_point_bias.bits()
}

// A faster way to add a ring that's wholly in the frame. `fill` is given some scratch space, and
// then the place for the ring's points, of which there's at least one.
pub inline fn Scanner.add_inner_ring(edit self, fill: fn(edit Points, edit Points)) {
  fill(edit @source, edit @ring)
  @walk_ring()
}

// Each edge's first crossing and the step to its next, in fixed point, and how many it has.
data Edges {
  firsts: List<u64> = [],
  steps: List<u64> = [],
  heights: List<u32> = [],
  crossings: List<u32> = [],
}

simd fn Scanner.walk_ring(edit self) {
  simd512.enable()
  @ring.pad_with(0)
  (top, bottom, tallest) = @edges.measure(@ring, i32(@first_row))
  @reach(top, bottom)
  count = @edges.walk_short(@ring.count)
  shift_into_rows(@edges.crossings[..count], edit @rows, edit @overflow)
  if tallest <= max_short_height { return }
  for at in 0..@ring.count {
    if @edges.heights[at] > max_short_height { @add_edge(@ring.point(at), @ring.point(at + 1)) }
  }
}

// Returns the ring's first row, its end row and its tallest edge's height. A level edge crosses no
// row, so any slope will do for it.
inline fn Edges.measure(edit self, ring: Points, first_row: i32) -> (i32, i32, i32) {
  size = ring.edges()
  if @heights.size < size {
    @firsts.grow_to(size, 0)
    @steps.grow_to(size, 0)
    @heights.grow_to(size, 0)
  }

  var top = [i32(max_side); lanes], bottom = [i32(0); lanes], tallest = [i32(0); lanes]
  var totals = [u64(0); lanes]
  for at in 0..size by lanes {
    (xs, ys) = (ring.xs[at..at + lanes + 1], ring.ys[at..at + lanes + 1])
    var first_rows = [i32(0); lanes], end_rows = [i32(0); lanes]
    var slopes = [0.0; lanes], columns = [0.0; lanes]
    for k in 0..lanes {
      first_rows[k] = (min(ys[k], ys[k + 1]) + (half_pixel - 1)) >> 8
      end_rows[k] = (max(ys[k], ys[k + 1]) + (half_pixel - 1)) >> 8
      (top[k], bottom[k]) = (min(top[k], first_rows[k]), max(bottom[k], end_rows[k]))
      tallest[k] = max(tallest[k], end_rows[k] - first_rows[k])
    }

    for k in 0..lanes {
      dy = ys[k + 1] - ys[k]
      slopes[k] = F64(xs[k + 1] - xs[k]) / F64(if dy == 0 { i32(1) } else { dy })
      lead = slopes[k] * F64(first_rows[k] * steps_per_pixel + half_pixel - ys[k])
      columns[k] = (F64(xs[k] - half_pixel) + lead) / F64(steps_per_pixel) + (2.0 - nudge)
    }

    edit firsts = @firsts[at..at + lanes]
    edit steps = @steps[at..at + lanes]
    edit heights = @heights[at..at + lanes]
    for k in 0..lanes {
      firsts[k] = to_fixed_point(columns[k]) +% (u64(u16(first_rows[k] - first_row)) << 48)
    }

    for k in 0..lanes { steps[k] = to_fixed_point(slopes[k]) +% (1 << 48) }
    for k in 0..lanes { heights[k] = u32(end_rows[k] - first_rows[k]) }
    for k in 0..lanes { totals[k] += u64(heights[k]) }
  }

  var total: u64 = 0
  for k in 0..lanes { total += totals[k] }
  @crossings.grow_to(Int(total) + lanes, 0)
  var least = top[0], greatest = bottom[0], height = tallest[0]
  for k in 0..lanes { least = min(least, top[k]) }
  for k in 0..lanes { greatest = max(greatest, bottom[k]) }
  for k in 0..lanes { height = max(height, tallest[k]) }
  (least, greatest, height)
}

// Lists the short edges' crossings, each after its row. An edge writes a whole vector of them, and
// the next writes over the excess, so the usual edge takes no branch that depends on its height.
simd fn Edges.walk_short(edit self, edges: Size) -> Size {
  (firsts, steps) = (@firsts[..edges], @steps[..edges])
  edit crossings = @crossings[..]
  var count: Size = 0
  for at, height in @heights[..edges] {
    if height > max_short_height { continue }
    (first, step) = (firsts[at], steps[at])
    var precise = [u64(0); lanes], written = count
    for k in 0..lanes { precise[k] = first +% step *% u64(k) }
    count += height
    loop {
      edit block = crossings[written..written + lanes]
      for k in 0..lanes { block[k] = u32(precise[k] >> 32) }
      written += lanes
      if written >= count { break }
      for k in 0..lanes { precise[k] = precise[k] +% step *% lanes }
    }
  }

  count
}

simd fn shift_into_rows(crossings: [u32], edit rows: [u64], edit overflow: List<u32>) {
  for crossing in crossings { shift_in(crossing, edit rows, edit overflow) }
}

pub simd fn Scanner.end_polygon(edit self) {
  (top, bottom) = (replace(edit @top, max_side), replace(edit @bottom, 0))
  if top >= bottom { return }
  if not @overflow.is_empty() { numbers.sort_u32s(edit @overflow) }

  most = @count + 2 * (bottom - top) + @overflow.size + lanes
  if @found.size < most { @found.grow_to(most + 1024, 0) }
  edit rows = @rows[top - @first_row..bottom - @first_row + lanes]
  edit found = @found[..]
  var at: Size = 0, count = @count, used = 0
  loop {
    simple = add_simple_rows(rows[at..], top + at, edit found[count..])
    at += simple
    count += simple
    if simple == lanes { continue }
    if top + at >= bottom { break }

    // A closed ring crosses each row an even number of times.
    loop {
      y = top + at
      crossings = sorted_quarters(rows[at])
      if @overflow.get(used) is some(next) and (next >> 16) == y - @first_row {
        used += merge_overflow(crossings, @overflow[used..], edit @crossings)
        for pair in 0..@crossings.size by 2 {
          add_run(y, @crossings[pair], @crossings[pair + 1], edit found, edit count)
        }
      } else {
        add_run(y, crossings[0], crossings[1], edit found, edit count)
        add_run(y, crossings[2], crossings[3], edit found, edit count)
      }

      at += 1
      if (rows[at] >> 32) == 0 { break }
    }
  }

  rows.fill(0)
  @overflow.clear()
  @count = count
}

// It wraps only for crossings of 0, and that run is never counted.
inline fn run_between(y: u64, left: u64, right: u64) -> PackedRun {
  ((y <<% 32) | (right <<% 16) | left) -% 0x1_0001
}

inline fn add_run(y: Int, left: u16, right: u16, edit runs: [PackedRun], edit count: Size) {
  runs[count] = run_between(u64(y), left, right)
  count += Int(left < right)
}

// Writes a vector of runs, and returns how many rows in a row have just that one.
inline fn add_simple_rows(rows: [u64], y: Int, edit runs: [PackedRun]) -> Size {
  require rows.size >= lanes, runs.size >= lanes

  var packed = [u64(0); lanes], words = [u64(0); lanes], others = u32(1) << lanes
  for k in 0..lanes { words[k] = rows[k] }
  for k in 0..lanes {
    (a, b) = (words[k] & 0xffff, words[k] >> 16)
    packed[k] = run_between(u64(k), min(a, b), max(a, b)) +% (u64(y) <<% 32)
  }

  for k in 0..lanes {
    (a, b) = (words[k] & 0xffff, words[k] >> 16)
    others |= if (a == b) | (b > 0xffff) { u32(1) << k } else { 0 }
  }

  for k in 0..lanes { runs[k] = packed[k] }
  others.trailing_zeros()
}

// Sorts a row's last crossings with its earlier ones, and returns how many of those it had.
fn merge_overflow(last: [u16; 4], overflow: [u32], edit all: List<u16>) -> Size {
  all.clear()
  all.extend(last)
  for item in overflow {
    if (item >> 16) != (overflow[0] >> 16) { break }
    all.push(u16.wrap(item))
  }

  // Both parts are sorted, so each of the first four only has to be carried through the rest.
  for first in reverse 0..4 {
    var carried = all[first]
    for at in first + 1..all.size { (all[at - 1], carried) = in_order(carried, all[at]) }
    all[all.size - 1] = carried
  }

  all.size - 4
}

inline fn in_order(a: u16, b: u16) -> (u16, u16) { (min(a, b), max(a, b)) }

inline fn sorted_quarters(word: u64) -> [u16; 4] {
  (a, b) = in_order(u16.wrap(word), u16.wrap(word >> 16))
  (c, d) = in_order(u16.wrap(word >> 32), u16.wrap(word >> 48))
  (second, third) = in_order(max(a, c), min(b, d))
  [min(a, c), second, third, max(b, d)]
}
