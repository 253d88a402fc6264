// Paints the picture a row at a time, as its changes of color: the map, any insets, and the legend.
import colors { Color }
import ./backdrop
import ./dot_map { DotMap, Sheet }
import ./dots
import ./land { Span }
import ./legend { Panel }
import ./listed_dots { ListedDots }
import ./marks
import ./page { Page }
import ./palette { Backdrop }
import ./png
import ./ranking { Ranking }
import ./rle { Change }
import ./scan { Rect, Run }
import ./squares { DotSize }

pub data Style { palette: List<Color>, has_borders: Bool, dot_size: DotSize = 1 }

pub type Picture {
  pub readonly layout: png.Layout,
  map: read DotMap,
  page: read Page,
  panel: Panel,
  has_borders: Bool,
  dot_size: DotSize,
}

pub fn Picture.new(map: DotMap, page: Page, style: Style) -> Picture {
  require page.places.size == map.sheets.size
  require every number, place in page.places {
    place == map.sheets[number].land.frame.at(place.left, place.top)
  }

  panel = legend.draw(legend.lines(map), page.width)
  layout = png.Layout {
    width: panel.width,
    height: page.height + panel.height(),
    palette: style.palette,
  }

  Picture { layout, map, page, panel, has_borders: style.has_borders, dot_size: style.dot_size }
}

const background = Backdrop.background.index()

// Paints and compresses one of the layout's sections.
pub fn Picture.section(self, number: Size) -> png.Section {
  var encoder = png.Encoder(@layout, number)
  rows = Rect { left: 0, top: encoder.top, right: @page.width, bottom: encoder.bottom }
  ink = @page.ink.filter(stroke => stroke.overlaps(rows))
  var brushes = List<Brush>(), collage = Collage {}
  for sheet, place in @page.places {
    if not place.overlaps(rows) { continue }
    var brush = Brush { has_borders: @has_borders, dot_size: @dot_size, sheet }
    if sheet == 0 {
      brush.clearings = @page.clearings.filter(rect => rect.overlaps(rows))
    }

    brushes.push(brush)
  }

  for y in encoder.top..encoder.bottom {
    if y >= @page.height {
      encoder.add_row(@panel.row(y - @page.height), @panel.width, background)
    } else if @map.sheets.size == 1 {
      brushes[0].paint(@map, y)
      encoder.add_row(brushes[0].row(), @map.sheets[0].land.frame.width, background)
    } else {
      collage.paint(self, y, ink, edit brushes)
      encoder.add_row(collage.changes, @page.width, background)
    }
  }

  encoder.finish()
}

// Puts a row together, as pixels, from the sheets that it crosses and the marks on it. The row is
// left in `changes`, and the other lists are scratch space.
type Collage { changes: List<Change> = [], pixels: List<u8> = [], hatched: List<Rect> = [] }

fn Collage.paint(edit self, picture: Picture, y: Size, ink: [Rect], edit brushes: [Brush]) {
  @pixels.clear()
  @pixels.grow_to(picture.page.width, background)
  @hatched.clear()
  for edit brush in brushes {
    place = picture.page.places[brush.sheet]
    if not (place.top <= y < place.bottom) { continue }
    brush.paint(picture.map, y - place.top)
    rle.decode(brush.row(), edit @pixels[place.left..place.right])
    brush.each_hatched(picture.map, y - place.top, (start, end) => {
      @hatched.push(Rect {
        left: place.left + start,
        top: y,
        right: place.left + end,
        bottom: y + 1,
      })
    })
  }

  marks.draw(y, @hatched, ink, edit @pixels)
  @changes.clear()
  rle.encode(@pixels, edit @changes)
}

// Paints rows of a sheet from the top down. `listed` and `is_crowded` are for the
// strip that the last row was in. A row that was painted as pixels is the first `count` of
// `changes`. For large dots, `recent` has the rows just above `next_row`, going up. The other lists
// are scratch space.
type Brush {
  has_borders: Bool,
  dot_size: DotSize = 1,
  sheet: Size = 0,
  clearings: List<Rect> = [],
  strip: Size = 0,
  strip_bottom: Size = 0,
  listed: ListedDots = ListedDots(),
  is_crowded: Bool = false,
  changes: List<Change> = [],
  count: Size = 0,
  recent: List<squares.Row> = [],
  next_row: Size = 0,
  ground: List<Change> = [],
  pixels: List<u8> = [],
}

fn Brush.row(self) -> [Change] {
  if @dot_size == 1 and not @is_crowded { @listed.row() } else { @changes[..@count] }
}

fn Brush.paint(edit self, map: DotMap, y: Size) {
  if @dot_size == 1 { return @paint_small_dots(map, y) }

  // Squares reach down from earlier rows, even from those of another section.
  for row in max(@next_row, y + 1 - @dot_size)..=y { @add_recent(map, row) }
  @pixels.grow_to(map.sheets[@sheet].land.frame.width, 0)
  squares.enlarge(@recent, @dot_size, edit @pixels)
  squares.trim(@recent[0].pixels, y, @clearings, edit @pixels)
  @encode_pixels()
}

// Paints row y with small dots, and keeps it in place of the row that's now out of reach.
fn Brush.add_recent(edit self, map: DotMap, y: Size) {
  @paint_small_dots(map, y)
  surveyed = map.sheets[@sheet].land
  if @recent.size < @dot_size { @recent.push(squares.Row(surveyed.frame.width)) }
  @recent.rotate_right(1)
  rle.decode(if @is_crowded { @changes[..@count] } else { @listed.row() }, edit @recent[0].pixels)
  squares.find_owners(surveyed.strips[@strip], y, edit @recent[0].owners)
  @next_row = y + 1
}

fn Brush.encode_pixels(edit self) {
  @changes.clear()
  rle.encode(@pixels, edit @changes)
  @count = @changes.size
}

// Each dot is one pixel. They go on last, so that a border never hides one.
fn Brush.paint_small_dots(edit self, map: DotMap, y: Size) {
  sheet = map.sheets[@sheet]
  if y >= @strip_bottom { @enter_strip(map, sheet.land.strip_at(y)) }
  strip = sheet.land.strips[@strip]
  (above, spans) = (strip.row(y - 1), strip.row(y))
  @ground.grow_to(backdrop.room_for(above, spans), 0)
  ground_count = if @has_borders and y > 0 {
    backdrop.with_borders(above, spans, edit @ground)
  } else {
    backdrop.without_borders(spans, edit @ground)
  }

  if @is_crowded {
    @pixels.grow_to(sheet.land.frame.width, 0)
    rle.decode(@ground[..ground_count], edit @pixels)
    paint_every_pixel(sheet, map.ranking, @strip, u16(y), edit @pixels)
    @encode_pixels()
  } else {
    @listed.paint(y - strip.top, sheet.land.frame.width, edit @ground, ground_count)
  }
}

// Visits the land whose dots go on another sheet, in the row that was just painted.
fn Brush.each_hatched(self, map: DotMap, y: Size, visit: fn(u16, u16)) {
  strip = map.sheets[@sheet].land.strips[@strip]
  spans = strip.row(y)
  for at in 0..spans.size - 1 {
    :district(district) = strip.cover_of(spans[at].label) else continue
    if map.roster.row_at_home(@sheet, district) is none {
      visit(spans[at].start, spans[at + 1].start)
    }
  }
}

// Rough costs, in units of testing one pixel against one group's band.
const cost_of_a_dot = 100
const cost_of_a_span = 400

fn Brush.enter_strip(edit self, map: DotMap, number: Size) {
  sheet = map.sheets[@sheet]
  strip = sheet.land.strips[number]
  (@strip, @strip_bottom) = (number, strip.bottom())
  area = (strip.bottom() - strip.top) * sheet.land.frame.width
  cost_by_pixels = (area + cost_of_a_span * strip.spans.size) * (map.counts.groups.size + 1)
  @is_crowded = dots.expected_in(strip, sheet.dots.ranks) * cost_of_a_dot > cost_by_pixels
  if not @is_crowded { @listed.enter_strip(sheet, map.ranking, number) }
}

// Paints just the sheet's dots in row y, which is in this strip.
fn paint_every_pixel(sheet: Sheet, ranking: Ranking, number: Size, y: u16, edit pixels: [u8]) {
  require sheet.land.strips[number].top <= y < sheet.land.strips[number].bottom(),
    pixels.size <= scan.max_side
  claim every x, pixel in pixels {
    pixel == palette.color_with(sheet.dot_at(ranking, u16(x), y), (old pixels)[x])
  }

  strip = sheet.land.strips[number]
  spans = strip.row(y)
  for at in 0..spans.size - 1 {
    invariant every x, pixel in pixels {
      pixel == palette.color_with(
        if x < spans[at].start { sheet.dot_at(ranking, u16(x), y) } else { none },
        (old pixels)[x],
      )
    }

    Span { start, label } = spans[at]
    prove every x in Int(start)..spans[at + 1].start { land.label_in(spans, x) == label }
    :district(district) = strip.cover_of(label) else continue
    sheet.dots.paint_run(ranking, district, Run { y, start, end: spans[at + 1].start }, edit pixels)
  }
}
