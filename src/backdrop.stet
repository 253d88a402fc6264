// Paints what lies under a row's dots: land, masks and borders.
import ./land { Label, Span, first_district }
import ./palette { Backdrop }
import ./rle { Change, byte_of, change }

const land_color = Backdrop.land.index()
const border_color = Backdrop.border.index()

// By label, up to the first district's.
const label_colors = [
  Backdrop.background.index(),
  Backdrop.lake.index(),
  Backdrop.park.index(),
  land_color,
  land_color,
]

inline fn color_of(label: Label) -> u8 { label_colors[min(label, first_district)] }

inline fn is_border(a: Label, b: Label) -> Bool { (a != b) & is_unmasked(a) & is_unmasked(b) }
inline fn is_unmasked(label: Label) -> Bool { (label != land.lake) & (label != land.park) }

// How many changes have been written, and the last one's color. No backdrop has the first color.
data Pen { count: Size = 0, color: u8 = 255 }

inline fn Pen.put(edit self, x: Int, color: u8, edit changes: [Change]) {
  changes[@count] = change(x, color)
  @count += Int(color != @color)
  @color = color
}

// How much room these functions need. Each returns how many changes it wrote.
pub fn room_for(above: [Span], spans: [Span]) -> Size { 2 * spans.size + above.size }

pub fn without_borders(spans: [Span], edit changes: [Change]) -> Size {
  var pen = Pen {}
  for span in spans[..spans.size - 1] { pen.put(span.start, color_of(span.label), edit changes) }
  pen.count
}

// Marks each pixel that has a border along its left or its top. Each step paints as far as both
// rows keep their labels.
pub simd fn with_borders(above: [Span], spans: [Span], edit changes: [Change]) -> Size {
  var pen = Pen {}, upper: Size = 0, lower: Size = 0, left = spans[0].label
  while lower + 1 < spans.size {
    label = spans[lower].label
    x = Int(max(above[upper].start, spans[lower].start))
    end = min(above[upper + 1].start, spans[lower + 1].start)
    color = if is_border(above[upper].label, label) { border_color } else { color_of(label) }
    pen.put(x, if is_border(left, label) { border_color } else { color }, edit changes)
    pen.put(x + 1, if x + 1 < end { color } else { pen.color }, edit changes)

    if (pen.color == land_color) & (above[upper].label == label) {
      matched = paint_matching(above[upper + 1..], spans[lower + 1..], edit changes[pen.count..])
      upper += matched
      lower += matched
      pen.count += 2 * matched
    }

    left = spans[lower].label
    (upper_end, lower_end) = (above[upper + 1].start, spans[lower + 1].start)
    upper += Int(upper_end <= lower_end)
    lower += Int(lower_end <= upper_end)
  }

  pen.count
}

// Most of a row has the same districts as the one above, in the same order. Each of those is a
// border and then land. Returns how many there are before the rows differ.
inline fn paint_matching(above: [Span], spans: [Span], edit changes: [Change]) -> Size {
  limit = min(above.size, spans.size) - 1
  for at in 0..limit {
    (upper, lower) = (above[at], spans[at])
    land_start = max(Int(upper.start), Int(lower.start) + 1)
    if upper.label != lower.label or lower.label < first_district { return at }
    if land_start >= above[at + 1].start or land_start >= spans[at + 1].start { return at }
    changes[2 * at + 1] = change(land_start, land_color)
    changes[2 * at] = change(min(upper.start, lower.start), border_color)
  }

  limit
}
