// Lays out the picture above the legend: the main map with its boxes and their names, and then the
// insets in rows, each outlined and under its name.
import ./font { Glyph }
import ./insets { Inset, Mistake }
import ./legend
import ./scan { Frame, Rect }

const max_height = 65_000

// `places` has the pixels of each sheet, and `ink` has the strokes of the outlines and the names.
// `clearings` has the parts of the main map that a large dot may not spread to, since it would hide
// a box or its name.
pub type Page {
  pub readonly width: Int,
  pub readonly height: Int,
  pub readonly places: List<Rect>,
  pub readonly ink: List<Rect>,
  clearings: List<Rect>,
}
  claim are_apart(@places, @width, @height)

// Whether every sheet is wholly on the page, and none covers another.
spec fn are_apart(places: [Rect], width: Int, height: Int) -> Bool {
  every later, place in places {
    0 <= place.left
      and place.right <= width
      and 0 <= place.top
      and place.bottom <= height
      and every other in places[..later] { other.right <= place.left or other.bottom <= place.top }
  }
}

// These are in the font's pixels.
const gap = 6
const padding = 2

// A heading is as large as the legend's text only if its inset is this many of its pixels across.
const min_columns_under_heading = 160

pub fn Page.new(main: Frame, all: [Inset] = []) -> Page {
  claim if succeeds {
    result.places.size == all.size + 1
      and result.places[0] == main.at(0, 0)
      and (all.is_empty() or result.height <= max_height)
      and every at, inset in all {
        place = result.places[at + 1]
        place == inset.frame.at(place.left, place.top)
      }
  }

  stroke = main.width / 2000 + 1
  var width = max(main.width, legend.min_columns)
  for done, inset in all {
    invariant every earlier in all[..done] { earlier.frame.width + 2 * stroke <= width }

    width = max(width, inset.frame.width + 2 * stroke)
  }

  var ink = List<Rect>(), clearings = List<Rect>(), places = List.filled(1, main.at(0, 0))
  var height = max(mark_boxes(main, all, width, stroke, edit ink, edit clearings), main.height)
  var row_top = height, row_end = 0
  for done, inset in all {
    invariant places.size == done + 1 and places[0] == main.at(0, 0)
    invariant 0 <= row_top <= height and 0 <= row_end and (done == 0 or height <= max_height)
    invariant are_apart(places, width, height)
    invariant every place in places { place.bottom <= row_top or place.right <= row_end }
    invariant every at in 0..done {
      places[at + 1] == all[at].frame.at(places[at + 1].left, places[at + 1].top)
    }

    side = max(inset.frame.width, inset.frame.height)
    zoom = min(legend.zoom_for(width), max(side / min_columns_under_heading, 1))
    heading = Label(inset.name, zoom, width)
    cell_width = max(inset.frame.width + 2 * stroke, heading.width)
    var left = if row_end == 0 { 0 } else { row_end + gap * zoom }
    if left + cell_width > width { (left, row_top) = (0, height) }

    top = row_top + gap * zoom
    place = inset.frame.at(left + stroke, top + heading.height + stroke)
    (row_end, height) = (left + cell_width, max(height, place.bottom + stroke))
    if height > max_height { fail Mistake { inset: inset.name, problem: :too_tall } }

    heading.draw(left, top, edit ink)
    draw_outline(grown(place, stroke), stroke, edit ink)
    places.push(place)
  }

  on_map = clearings.filter(rect => rect.overlaps(main.at(0, 0))).map(rect => cropped(rect, main))
  Page { width, height, places, ink, clearings: on_map }
}

// Only the main map has boxes.
pub fn Page.clearings_on(self, sheet: Size) -> [Rect] {
  if sheet == 0 { @clearings } else { [] }
}

// Outlines and names each box. Returns the row below the lowest name, which may be below the map.
fn mark_boxes(
  main: Frame,
  all: [Inset],
  width: Int,
  stroke: Int,
  edit ink: List<Rect>,
  edit clearings: List<Rect>,
) -> Int {
  var names = List<Rect>()
  for inset in all {
    label = Label(inset.name, legend.zoom_for(main.width), width)
    for box in inset.boxes {
      outline = cropped(grown(box, stroke), main)
      name = place_name(label, outline, main, names)
      if name.bottom > max_height { fail Mistake { inset: inset.name, problem: :too_tall } }
      draw_outline(outline, stroke, edit ink)
      draw_outline(outline, stroke, edit clearings)
      first_stroke = ink.size
      label.draw(name.left, name.top, edit ink)
      if around(ink[first_stroke..]) is some(rect) { clearings.push(rect) }
      names.insert(names.partition_point(other => other.top <= name.top), name)
    }
  }

  names.map(name => name.bottom).max() else 0
}

// A name goes above its box, below it or inside it, if that's on the map and clear of the names in
// `taken`. Otherwise it goes further down. Those are in the order of their tops.
fn place_name(label: Label, box: Rect, main: Frame, taken: [Rect]) -> Rect {
  left = min(box.left, max(main.width - label.width, 0))
  for top in [box.top - label.height, box.bottom, box.top] {
    name = label.at(left, top)
    is_on_map = top >= 0 and name.bottom <= main.height
    if is_on_map and not taken.any(other => name.overlaps(other)) { return name }
  }

  var lowered = label.at(left, box.bottom)
  for other in taken {
    if lowered.overlaps(other) { lowered = label.at(left, other.bottom) }
  }

  lowered
}

// Returns the smallest rectangle around them, or none for a name that has no ink.
fn around(strokes: [Rect]) -> Rect? {
  Rect {
    left: try strokes.map(stroke => stroke.left).min(),
    top: try strokes.map(stroke => stroke.top).min(),
    right: try strokes.map(stroke => stroke.right).max(),
    bottom: try strokes.map(stroke => stroke.bottom).max(),
  }
}

fn grown(rect: Rect, reach: Int) -> Rect {
  Rect { left, top, right, bottom } = rect
  Rect { left: left - reach, top: top - reach, right: right + reach, bottom: bottom + reach }
}

fn cropped(rect: Rect, frame: Frame) -> Rect {
  Rect {
    left: max(rect.left, 0),
    top: max(rect.top, 0),
    right: min(rect.right, frame.width),
    bottom: min(rect.bottom, frame.height),
  }
}

// The strokes are just inside the rectangle.
fn draw_outline(rect: Rect, stroke: Int, edit ink: List<Rect>) {
  ink.push(Rect { ..rect, bottom: rect.top + stroke })
  ink.push(Rect { ..rect, top: rect.bottom - stroke })
  ink.push(Rect { ..rect, right: rect.left + stroke })
  ink.push(Rect { ..rect, left: rect.right - stroke })
}

// A name in the legend's font, whose pixels are `zoom` times as large.
type Label { lines: List<List<Glyph>>, zoom: Size, width: Size, height: Size }

fn Label.new(text: Str, zoom: Size, max_width: Int) -> Label {
  require zoom > 0

  lines = font.wrapped(text, (max_width / zoom - padding) / font.advance)
  columns = padding + font.advance * (lines.map(line => line.size).max() else 0)
  Label { lines, zoom, width: columns * zoom, height: lines.size * font.line_height * zoom }
}

fn Label.at(self, left: Int, top: Int) -> Rect {
  Rect { left, top, right: left + @width, bottom: top + @height }
}

fn Label.draw(self, left: Int, top: Int, edit ink: List<Rect>) {
  for number, glyphs in @lines {
    font.draw(glyphs, (column, row) => {
      x = left + (padding + column) * @zoom
      y = top + (padding + number * font.line_height + row) * @zoom
      ink.push(Rect { left: x, top: y, right: x + @zoom, bottom: y + @zoom })
    })
  }
}
