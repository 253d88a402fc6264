// Paints what lies under a row's dots: land, masks and borders.
import ./land { Label, Span, first_district }
import ./palette { Backdrop }
import ./rle { Change, change }

const land_color = Backdrop.land.index()
const border_color = Backdrop.border.index()

// By label, up to the first district's.
const label_colors = [
  Backdrop.background.index(),
  Backdrop.lake.index(),
  Backdrop.park.index(),
  land_color,
  land_color,
]

inline fn color_of(label: Label) -> u8 { label_colors[min(label, first_district)] }

inline fn is_border(a: Label, b: Label) -> Bool { (a != b) & is_unmasked(a) & is_unmasked(b) }
inline fn is_unmasked(label: Label) -> Bool { (label != land.lake) & (label != land.park) }

// How many changes have been written, and the last one's color. No backdrop has the first color.
data Pen { count: Size = 0, color: u8 = 255 }

inline fn Pen.put(edit self, x: Int, color: u8, edit changes: [Change]) {
  changes[@count] = change(x, color)
  @count += Int(color != @color)
  @color = color
}

// How much room these functions need. Each returns how many changes it wrote.
pub fn room_for(above: [Span], spans: [Span]) -> Size { 2 * spans.size + above.size }

pub fn without_borders(spans: [Span], edit changes: [Change]) -> Size {
  var pen = Pen {}
  for span in spans[..spans.size - 1] { pen.put(span.start, color_of(span.label), edit changes) }
  pen.count
}

// Marks each pixel that has a border along its left or its top. Each step paints as far as both
// rows keep their labels.
pub simd fn with_borders(above: [Span], spans: [Span], edit changes: [Change]) -> Size {
  var pen = Pen {}, upper: Size = 0, lower: Size = 0, left = spans[0].label
  while lower + 1 < spans.size {
    label = spans[lower].label
    x = Int(max(above[upper].start, spans[lower].start))
    end = min(above[upper + 1].start, spans[lower + 1].start)
    color = if is_border(above[upper].label, label) { border_color } else { color_of(label) }
    pen.put(x, if is_border(left, label) { border_color } else { color }, edit changes)
    pen.put(x + 1, if x + 1 < end { color } else { pen.color }, edit changes)

    if above[upper].label == label and pen.color == color {
      matched = pen.paint_matching(above[upper..], spans[lower..], edit changes)
      upper += matched
      lower += matched
    }

    left = spans[lower].label
    (upper_end, lower_end) = (above[upper + 1].start, spans[lower + 1].start)
    upper += Int(upper_end <= lower_end)
    lower += Int(lower_end <= upper_end)
  }

  pen.count
}

// Most of a row has the same labels as the one above, in the same order. Given two spans that match
// and are painted, this paints the next ones that do, and returns how many those are.
simd fn Pen.paint_matching(
  edit self,
  above: [Span],
  spans: [Span],
  edit changes: [Change],
) -> Size {
  require above.size > 1, spans.size > 1

  limit = min(above.size, spans.size) - 1
  var count = @count, at: Size = 1, label = spans[0].label
  while at < limit and above[at].label == spans[at].label {
    (upper, lower) = (above[at], spans[at])
    inner_start = max(Int(upper.start), Int(lower.start) + 1)
    if inner_start >= above[at + 1].start or inner_start >= spans[at + 1].start { break }
    edit pair = changes[count..count + 2]
    if label >= first_district and lower.label >= first_district {
      pair[0] = change(min(upper.start, lower.start), border_color)
      pair[1] = change(inner_start, land_color)
      count += 2
    } else if is_unmasked(label) & is_unmasked(lower.label) {
      break
    } else {
      pair[0] = change(lower.start, color_of(lower.label))
      count += 1
    }

    label = lower.label
    at += 1
  }

  self = Pen { count, color: color_of(label) }
  at - 1
}
