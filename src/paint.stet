// Paints the picture a row at a time: the map, with the legend below it.
import colors { Color }
import ./dot_map { DotMap }
import ./land { Cover, Strip }
import ./legend
import ./palette { Backdrop }
import ./png
import ./scan { Run }
import ./scatter

pub data Style { palette: List<Color>, has_borders: Bool }

pub fn write_png<E>(map: DotMap, style: Style, add: fn([u8]) fails E) {
  frame = map.land.frame
  panel = legend.draw(legend.lines(map), frame.width)
  layout = png.Layout {
    width: panel.width,
    height: frame.height + panel.height(),
    palette: style.palette,
  }

  png.write(layout, (y, edit pixels) => {
    if y < frame.height {
      paint_row(map, y, style.has_borders, edit pixels[..frame.width])
      pixels[frame.width..].fill(Backdrop.background.index())
    } else {
      panel.paint_row(y - frame.height, edit pixels)
    }
  }, add)
}

data Span { start: u16, end: u16, cover: Cover }

fn spans_of(strip: Strip, y: Int) -> List<Span> {
  row = strip.row(y)
  List.filled_by(row.size - 1, at => {
    Span { start: row[at].start, end: row[at + 1].start, cover: strip.cover_of(row[at].label) }
  })
}

// Dots go on last, so that a border never hides one.
fn paint_row(map: DotMap, y: Size, has_borders: Bool, edit pixels: [u8]) {
  require pixels.size == map.land.frame.width

  strip = map.land.strips[map.land.strip_at(y)]
  spans = spans_of(strip, y)
  for span in spans {
    pixels[span.start..span.end].fill(backdrop_of(span.cover).index())
  }

  if has_borders and y > 0 { paint_borders(spans_of(strip, y - 1), spans, edit pixels) }

  for span in spans {
    :district(district) = span.cover else continue
    run = Run { y: u16(y), start: span.start, end: span.end }
    if map.dots.ranks[district] == 0 { continue }
    (keys, groups) = map.dots.slots_of(district)
    for slot, last in reverse keys {
      band = scatter.Band { group: groups[slot], first: 0, last }
      band.paint(map.sieve.ranking, run, palette.group_index(band.group), edit pixels)
    }
  }
}

table backdrop_of(cover: Cover) -> Backdrop {
  :outside     => :background
  :lake        => :lake
  :park        => :park
  :district(_) => :land
}

fn is_border(a: Cover, b: Cover) -> Bool { a != b and not is_mask(a) and not is_mask(b) }
fn is_mask(cover: Cover) -> Bool { cover is :lake | :park }

// Marks each pixel that has a border along its left or its top.
fn paint_borders(above: [Span], spans: [Span], edit pixels: [u8]) {
  ink = Backdrop.border.index()
  for at in 1..spans.size {
    if is_border(spans[at - 1].cover, spans[at].cover) { pixels[spans[at].start] = ink }
  }

  var upper = 0, lower = 0, x = 0
  while x < pixels.size {
    end = min(above[upper].end, spans[lower].end)
    if is_border(above[upper].cover, spans[lower].cover) { pixels[x..end].fill(ink) }
    upper += Int(above[upper].end == end)
    lower += Int(spans[lower].end == end)
    x = end
  }
}
