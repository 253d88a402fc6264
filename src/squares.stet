// Enlarges a sheet's dots into squares, a row at a time.
//
// Room is counted for dots of one pixel, so a square may reach a lake, another district or another
// square. It's trimmed there, since a dot has to be on its own land and can't share a pixel.
import masks
import ./land { Span, Strip }
import ./palette

// The side of a dot's square, in pixels.
pub type DotSize = Int where 1 <= it <= 4

// A row as it's painted with dots of one pixel. A pixel's owner is the district whose usable land
// it is, or else `nobody`.
pub data Row { pixels: List<u8>, owners: List<u32> }

pub fn Row.new(width: Size) -> Row {
  Row { pixels: List.filled(width, u8(0)), owners: List.filled(width, nobody) }
}

const nobody = u32.max_value()
const first_group_color = palette.group_index(0)

pub simd fn find_owners(strip: Strip, y: Size, edit owners: [u32]) {
  spans = strip.row(y)
  for at in 0..spans.size - 1 {
    Span { start, label } = spans[at]
    owner = if strip.cover_of(label) is :district(district) { district } else { nobody }
    owners[start..spans[at + 1].start].fill(owner)
  }
}

// How far right and down a square's other pixels are from its first. The nearest come first, so a
// smaller square's steps are the first of these.
const steps: [(Size, Size); 15] = [
  (1, 0),
  (0, 1),
  (1, 1),
  (2, 0),
  (0, 2),
  (2, 1),
  (1, 2),
  (2, 2),
  (3, 0),
  (0, 3),
  (3, 1),
  (1, 3),
  (3, 2),
  (2, 3),
  (3, 3),
]

// Paints the first of these rows with its squares. The others are those above it, going up. All the
// dots take each step together, so a pixel that several can reach goes to the nearest.
pub fn enlarge(rows: [Row], size: DotSize, edit pixels: [u8]) {
  pixels.copy_from(rows[0].pixels)
  for (right, down) in steps[..size * size - 1] {
    if down < rows.size { spread(rows[down], right, rows[0].owners, edit pixels) }
  }
}

// Most of a usual map has no dots, so it's passed over this many pixels at a time.
const lanes = 64

// Copies each dot of `from` to the pixel that's `right` further on, if that has the same owner and
// no dot yet.
simd fn spread(from: Row, right: Size, owners: [u32], edit pixels: [u8]) {
  size = pixels.size - right
  for start in 0..size by lanes {
    if from.pixels.slice(start, start + lanes) is some(block)
        and masks.bitmask_x64(k => block[k] >= first_group_color) == 0 {
      continue
    }

    for x in start..min(start + lanes, size) {
      (dot, pixel) = (from.pixels[x], pixels[x + right])
      is_free = (pixel < first_group_color) & (owners[x + right] == from.owners[x])
      pixels[x + right] = if is_free & (dot >= first_group_color) { dot } else { pixel }
    }
  }
}
