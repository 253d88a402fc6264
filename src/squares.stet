// Enlarges a sheet's dots into squares, a row at a time.
//
// Room is counted for dots of one pixel, so a square may reach a lake, another district or another
// square. It's trimmed there, since a dot has to be on its own land and can't share a pixel. It's
// also trimmed at an inset's box and name, which it would hide.
import masks
import ./land { Span, Strip }
import ./palette { first_group_color }
import ./scan { Rect }

// The side of a dot's square, in pixels.
pub type DotSize = Int where 1 <= it <= 4

// A row as it's painted with dots of one pixel. A pixel's owner is the district whose usable land
// it is, or else `nobody`.
pub data Row { pixels: List<u8>, owners: List<u32> }

pub fn Row.new(width: Size) -> Row {
  Row { pixels: List.filled(width, u8(0)), owners: List.filled(width, nobody) }
}

const nobody = u32.max_value()

pub simd fn find_owners(strip: Strip, y: Size, edit owners: [u32]) {
  require strip.top <= y < strip.bottom()
  require strip.row(y)[0].start == 0, strip.row(y).last()?.start == owners.size
  claim every x, owner in owners { owner == owner_at(strip, x, y) }

  spans = strip.row(y)
  for at in 0..spans.size - 1 {
    invariant every x in 0..spans[at].start { owners[x] == owner_at(strip, x, y) }

    Span { start, label } = spans[at]
    owner = if strip.cover_of(label) is :district(district) { district } else { nobody }
    owners[start..spans[at + 1].start].fill(owner)
  }
}

spec fn owner_at(strip: Strip, x: Int, y: Int) -> u32 {
  if strip.cover_of(strip.label_at(x, y)) is :district(district) { district } else { nobody }
}

// The color of the dot that's this far left of pixel x of the first row, and this far above it, if
// there's one there and the two pixels have the same owner.
spec fn reaching(rows: [Row], x: Int, right: Int, down: Int) -> u8? {
  from = try rows.get(down)
  color = try from.pixels.get(x - right)
  is_own_land = from.owners.get(x - right) == rows[0].owners.get(x)
  if color >= first_group_color and is_own_land { color } else { none }
}

// How far right and down a square's other pixels are from its first. The nearest come first, so a
// smaller square's steps are the first of these.
const steps: [(Size, Size); 15] = [
  (1, 0),
  (0, 1),
  (1, 1),
  (2, 0),
  (0, 2),
  (2, 1),
  (1, 2),
  (2, 2),
  (3, 0),
  (0, 3),
  (3, 1),
  (1, 3),
  (3, 2),
  (2, 3),
  (3, 3),
]

// Paints the first of these rows with its squares. The others are those above it, going up. All the
// dots take each step together, so a pixel that several can reach goes to the nearest.
pub fn enlarge(rows: [Row], size: DotSize, edit pixels: [u8]) {
  require rows.size > 0
  require every row in rows {
    row.pixels.size == pixels.size and row.owners.size == pixels.size
  }

  // No dot loses its own pixel.
  claim every x, small in rows[0].pixels { small < first_group_color or pixels[x] == small }

  // A pixel changes only to the color of a dot whose square it's in, and whose land it is.
  claim every x, pixel in pixels {
    pixel == rows[0].pixels[x] or any right in 0..size {
      any down in 0..size { reaching(rows, x, right, down) == pixel }
    }
  }

  // No pixel of a square is left bare, if it's that dot's land.
  claim every x, pixel in pixels {
    every right in 0..size {
      every down in 0..size {
        reaching(rows, x, right, down) is none or pixel >= first_group_color
      }
    }
  }

  pixels.copy_from(rows[0].pixels)
  for done, (right, down) in steps[..size * size - 1] {
    invariant every x, pixel in pixels {
      pixel == rows[0].pixels[x]
        or any at in 0..done { reaching(rows, x, steps[at].0, steps[at].1) == pixel }
    }

    invariant every x, pixel in pixels {
      every at in 0..done {
        reaching(rows, x, steps[at].0, steps[at].1) is none or pixel >= first_group_color
      }
    }

    if down < rows.size { spread(rows[down], right, rows[0].owners, edit pixels) }
  }
}

// Takes the squares off the clearings, in row y. `small` is that row with dots of one pixel.
pub fn trim(small: [u8], y: Size, clearings: [Rect], edit pixels: [u8]) {
  require small.size == pixels.size
  claim every x, pixel in pixels {
    pixel == if is_in_any(clearings, x, y) { small[x] } else { (old pixels)[x] }
  }

  for Rect { left, top, right, bottom } in clearings {
    if top <= y < bottom { pixels[left..right].copy_from(small[left..right]) }
  }
}

spec fn is_in_any(all: [Rect], x: Int, y: Int) -> Bool {
  any rect in all { rect.left <= x < rect.right and rect.top <= y < rect.bottom }
}

// Most of a usual map has no dots, so it's passed over this many pixels at a time.
const lanes = 64

// Copies each dot of `from` to the pixel that's `right` further on, if that has the same owner and
// no dot yet.
simd fn spread(from: Row, right: Size, owners: [u32], edit pixels: [u8]) {
  require from.pixels.size == pixels.size, from.owners.size == pixels.size
  require owners.size == pixels.size
  claim has_spread(from, right, owners, pixels.size, old pixels, pixels)

  size = pixels.size - right
  for start in 0..size by lanes {
    if from.pixels.slice(start, start + lanes) is some(block)
        and masks.bitmask_x64(k => block[k] >= first_group_color) == 0 {
      continue
    }

    for x in start..min(start + lanes, size) {
      (dot, pixel) = (from.pixels[x], pixels[x + right])
      is_free = (pixel < first_group_color) & (owners[x + right] == from.owners[x])
      pixels[x + right] = if is_free & (dot >= first_group_color) { dot } else { pixel }
    }
  }
}

spec fn has_spread(
  from: Row,
  right: Int,
  owners: [u32],
  end: Int,
  before: [u8],
  after: [u8],
) -> Bool {
  after.size == before.size and every x, pixel in after {
    if x < end
        and before[x] < first_group_color
        and from.pixels.get(x - right) is some(dot)
        and dot >= first_group_color
        and from.owners.get(x - right) == owners.get(x) {
      pixel == dot
    } else {
      pixel == before[x]
    }
  }
}
