// Adds hatching, outlines and names to a row of the picture, around its dots.
import ./palette { Backdrop, first_group_color }
import ./scan { Rect }

// The palette has no color to spare, so these are the borders' and the legend's.
const hatch_color = Backdrop.border.index()
const ink_color = Backdrop.text.index()

// The stripes are so close that one crosses any land of two pixels by two.
const hatch_period = 3

spec fn has_same_dots(before: [u8], after: [u8]) -> Bool {
  before.size == after.size and every x, pixel in after {
    pixel == before[x] or max(pixel, before[x]) < first_group_color
  }
}

// `hatched` is in row y, and `ink` may be in any.
pub fn draw(y: Size, hatched: [Rect], ink: [Rect], edit pixels: [u8]) {
  // No dot is covered, and none is added.
  claim has_same_dots(old pixels, pixels)

  for run in hatched {
    first = (run.left + y).round_up(hatch_period) - y
    for x in first..run.right by hatch_period { mark(edit pixels[x], hatch_color) }
  }

  for stroke in ink {
    if not (stroke.top <= y < stroke.bottom) { continue }
    for x in stroke.left..stroke.right { mark(edit pixels[x], ink_color) }
  }
}

inline fn mark(edit pixel: u8, color: u8) {
  if pixel < first_group_color { pixel = color }
}
