// Paints a strip's rows from a sorted list of its dots. That suits most of a usual map.
import masks
import ./dot_map { Sheet }
import ./dots { Dot, change_of, high_x_of, low_x_of, row_of }
import ./ranking { Ranking }
import ./rle { Change, byte_of, position_of }

// Changes are copied this many at a time.
const lanes = 16

pub type ListedDots {
  sorted: List<Change> = [],          // Each dot is a change to its color.
  row_starts: [u32; 257] = [0; 257],  // Where each row of the strip begins in `sorted`.
  unsorted: List<Dot> = [],
  changes: List<Change> = [],  // The row that was last painted is the first `count` of these.
  count: Size = 0,
}

pub fn ListedDots.new() -> ListedDots { ListedDots {} }

// Lists the dots of the strip that has this number.
pub fn ListedDots.enter_strip(edit self, sheet: Sheet, ranking: Ranking, number: Size) {
  sheet.dots.list_strip(ranking, sheet.land.strips[number], number, edit @unsorted)
  @sort()
}

// This is a radix sort, by the low byte of x, then its high byte, and then the row.
simd fn ListedDots.sort(edit self) {
  var by_low = [u32(0); 256], by_high = [u32(0); 256], by_row = [u32(0); 256]
  for dot in @unsorted {
    by_low[low_x_of(dot)] += 1
    by_high[high_x_of(dot)] += 1
    by_row[row_of(dot)] += 1
  }

  counts_to_starts(edit by_low)
  counts_to_starts(edit by_high)
  counts_to_starts(edit by_row)

  @sorted.grow_to(@unsorted.size, 0)
  edit sorted = @sorted[..@unsorted.size]
  edit spare = @unsorted[..]
  for dot in spare { sorted[next_place(edit by_low[low_x_of(dot)])] = dot }
  for dot in sorted { spare[next_place(edit by_high[high_x_of(dot)])] = dot }
  for dot in spare {
    sorted[next_place(edit by_row[row_of(dot)])] = change_of(dot)
  }

  // Each row's start has moved on to its end.
  @row_starts[1..].copy_from(by_row)
}

inline fn counts_to_starts(edit counts: [u32; 256]) {
  var total: u32 = 0
  for edit count in counts { total += replace(edit count, total) }
}

inline fn next_place(edit start: u32) -> u32 { replace(edit start, start + 1) }

// Paints a row, counting from the strip's top. Its ground is the first `ground_count` of `ground`,
// and the rest of that list is scratch space.
pub fn ListedDots.paint(
  edit self,
  row: Size,
  width: Size,
  edit ground: List<Change>,
  ground_count: Size,
) {
  ground.grow_to(ground_count + lanes, 0)
  ground[ground_count..ground_count + lanes].fill(Change.max_value())
  in_row = @sorted[@row_starts[row]..@row_starts[row + 1]]
  @changes.grow_to(ground_count + 2 * in_row.size + lanes, 0)
  @count = overlay(ground[..ground_count + lanes], in_row, edit @changes)
  if position_of(@changes[@count - 1]) == width { @count -= 1 }
}

pub fn ListedDots.row(self) -> [Change] { @changes[..@count] }

// Merges dots into the ground's changes, and returns how many changes that makes. The last may be
// just past the row. The ground ends with a vector of padding, and has none of the dots' colors.
simd fn overlay(ground: [Change], colored: [Change], edit changes: [Change]) -> Size {
  var used: Size = 0, count: Size = 0, beside_last = Change.max_value()
  for dot in colored {
    // The ground has at most two changes that the dot replaces: at it, and just after it.
    (at_dot, after_dot) = (dot & ~u32(255), (dot & ~u32(255)) + 256)
    while ground[used + lanes - 1] <= (after_dot | 255) {
      _ = copy_lanes(ground[used..], edit changes[count..])
      used += lanes - 2
      count += lanes - 2
    }

    block = copy_lanes(ground[used..], edit changes[count..])
    used += masks.bitmask_x16(k => block[k] <= (after_dot | 255)).count_ones()
    count += masks.bitmask_x16(k => block[k] < at_dot).count_ones()

    // A dot that's beside the last replaces the change back to the ground, or else it's the same
    // run.
    count -= Int((dot ^ beside_last) < 256)
    changes[count] = dot
    count += Int(dot != beside_last)
    changes[count] = after_dot | byte_of(ground[used - 1])
    count += 1
    beside_last = after_dot | byte_of(dot)
  }

  rest = ground[used..ground.size - lanes]
  changes[count..count + rest.size].copy_from(rest)
  count + rest.size
}

inline fn copy_lanes(from: [Change], edit to: [Change]) -> [Change; lanes] {
  require from.size >= lanes, to.size >= lanes

  var block = [Change(0); lanes]
  for k in 0..lanes { block[k] = from[k] }
  for k in 0..lanes { to[k] = block[k] }
  block
}
