// Paints the map a row at a time. Dots go on last, so that a border never hides one.
import ./dot_map { DotMap }
import ./land { Cover, Span }
import ./palette { Backdrop }
import ./scan { Run }

pub fn paint_row(map: DotMap, y: Size, has_borders: Bool, edit pixels: [u8]) {
  require pixels.size == map.land.frame.width

  spans = map.land.rows[y]
  for span in spans {
    pixels[span.start..span.end].fill(backdrop_of(span.cover).index())
  }

  if has_borders and y > 0 { paint_borders(map.land.rows[y - 1], spans, edit pixels) }

  for span in spans {
    :district(district) = span.cover else continue
    run = Run { y: u16(y), start: span.start, end: span.end }
    for band in map.districts[district].bands {
      band.paint(map.ranking, run, palette.group_index(band.group), edit pixels)
    }
  }
}

table backdrop_of(cover: Cover) -> Backdrop {
  :outside     => :background
  :lake        => :lake
  :park        => :park
  :district(_) => :land
}

fn is_border(a: Cover, b: Cover) -> Bool { a != b and not is_mask(a) and not is_mask(b) }
fn is_mask(cover: Cover) -> Bool { cover is :lake | :park }

// Marks each pixel that has a border along its left or its top.
fn paint_borders(above: [Span], spans: [Span], edit pixels: [u8]) {
  ink = Backdrop.border.index()
  for at in 1..spans.size {
    if is_border(spans[at - 1].cover, spans[at].cover) { pixels[spans[at].start] = ink }
  }

  var upper = 0, lower = 0, x = 0
  while x < pixels.size {
    end = min(above[upper].end, spans[lower].end)
    if is_border(above[upper].cover, spans[lower].cover) { pixels[x..end].fill(ink) }
    upper += Int(above[upper].end == end)
    lower += Int(spans[lower].end == end)
    x = end
  }
}
