// Projects a packed ring quickly, in vectors, and gets the same points as the plain way.
part of projection

// Gives the points of `points_of`, for a ring in millionths that's padded and wholly in the frame.
// It estimates them in vectors, and only works them out exactly if one might round the other way,
// or an edge might curve.
pub inline fn Projection.place_inner_ring(self, source: Points, lap: u8, edit placed: Points) {
  placed.make_room(source.count)
  placed.count = source.count
  (x_scale, x_offset) = (@surface.flatten_x(1e-6) * @steps_per_unit, @locate_x(0.0, lap))
  y_offset = F64(@margin * steps_per_pixel) + @corner.y * @steps_per_unit
  (size, limit) = (source.edges(), 0.5 - @point_error())
  is_x_sure =
    round_all(source.xs[..size], limit, edit placed.xs[..size], x => x.mul_add(x_scale, x_offset))
  is_y_sure = if @surface is :globe(stretch) {
    y_scale = -@steps_per_unit / stretch
    round_all(source.ys[..size], limit, edit placed.ys[..size], y => {
      estimate_sine(y * 1e-6.to_radians()).mul_add(y_scale, y_offset)
    })
  } else {
    y_scale = -@steps_per_unit * 1e-6
    round_all(source.ys[..size], limit, edit placed.ys[..size], y => y.mul_add(y_scale, y_offset))
  }

  is_straight = F64(greatest_rise(source) + 1) * 1e-6 < @max_rise
  if not (is_x_sure and is_y_sure and is_straight) { @place_exactly(source, lap, edit placed) }
}

inline fn greatest_rise(ring: Points) -> u32 {
  var rises = [u32(0); lanes], greatest: u32 = 0
  for at in 0..ring.edges() by lanes {
    ys = ring.ys[at..at + lanes + 1]
    for k in 0..lanes { rises[k] = max(rises[k], (ys[k + 1] - ys[k]).abs()) }
  }

  for k in 0..lanes { greatest = max(greatest, rises[k]) }
  greatest
}

fn Projection.place_exactly(self, source: Points, lap: u8, edit placed: Points) {
  ring = List.filled_by(source.count, at => millionths(source.xs[at], source.ys[at]))
  placed.set(@points_of(ring, lap) catch _ { panic("the ring is in the frame") })
}

// Adding this to a float rounds it, and leaves the whole number in the low bits.
const rounding_bias = F64(3 << 51)

// Returns whether each estimate was within `limit` of the whole number that it was rounded to.
inline fn round_all(
  numbers: [i32],
  limit: F64,
  edit rounded: [i32],
  estimate: fn(F64) -> F64,
) -> Bool {
  require numbers.size == rounded.size

  var worst = [0.0; lanes]
  for at in 0..numbers.size by lanes {
    given = numbers[at..at + lanes]
    var estimates = [0.0; lanes], biased = [u64(0); lanes]
    for k in 0..lanes { estimates[k] = estimate(F64(given[k])) }
    for k in 0..lanes { biased[k] = (estimates[k] + rounding_bias).bits() }
    for k in 0..lanes {
      miss = (estimates[k] + rounding_bias - rounding_bias - estimates[k]).abs()
      worst[k] = if miss > worst[k] { miss } else { worst[k] }
    }

    edit block = rounded[at..at + lanes]
    for k in 0..lanes { block[k] = i32.wrap(biased[k]) }
  }

  var unsure_lanes: u32 = 0
  for k in 0..lanes {
    unsure_lanes |= if worst[k] < limit { 0 } else { u32(1) << k }
  }

  unsure_lanes == 0
}

// The sine's Taylor series, up to the 19th power. It's within 1e-15 for any latitude.
const sine_terms: [F64; 10] = taylor_terms()

fn taylor_terms() -> [F64; 10] {
  var terms = [1.0; 10]
  for k in 1..10 { terms[k] = -terms[k - 1] / F64(2 * k * (2 * k + 1)) }
  terms
}

inline fn estimate_sine(angle: F64) -> F64 {
  var sum = sine_terms[9]
  for k in reverse 0..9 { sum = sum.mul_add(angle * angle, sine_terms[k]) }
  sum * angle
}
