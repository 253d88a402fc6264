// Paints the picture a row at a time, as its changes of color: the map, any insets, and the legend.
import colors { Color }
import ./dot_map { DotMap }
import ./large_dots { LargeDots }
import ./legend { Panel }
import ./marks
import ./page { Page }
import ./palette { Backdrop }
import ./png
import ./rle { Change }
import ./scan { Rect }
import ./small_dots { SmallDots }
import ./squares { DotSize }

pub data Style { palette: List<Color>, has_borders: Bool, dot_size: DotSize = 1 }

pub type Picture {
  pub readonly layout: png.Layout,
  map: read DotMap,
  page: read Page,
  panel: Panel,
  has_borders: Bool,
  dot_size: DotSize,
}

pub fn Picture.new(map: DotMap, page: Page, style: Style) -> Picture {
  require page.places.size == map.sheets.size
  require every number, place in page.places {
    place == map.sheets[number].land.frame.at(place.left, place.top)
  }

  panel = legend.draw(legend.lines(map), page.width)
  layout = png.Layout {
    width: panel.width,
    height: page.height + panel.height(),
    palette: style.palette,
  }

  Picture { layout, map, page, panel, has_borders: style.has_borders, dot_size: style.dot_size }
}

const background = Backdrop.background.index()

// Paints and compresses one of the layout's sections.
pub fn Picture.section(self, number: Size) -> png.Section {
  var encoder = png.Encoder(@layout, number)
  rows = Rect { left: 0, top: encoder.top, right: @page.width, bottom: encoder.bottom }
  ink = @page.ink.filter(stroke => stroke.overlaps(rows))
  var brushes = List<Brush>(), collage = Collage {}
  for sheet, place in @page.places {
    if not place.overlaps(rows) { continue }
    clearings = @page.clearings_on(sheet).filter(rect => rect.overlaps(rows))
    brushes.push(Brush(sheet, @has_borders, @dot_size, clearings))
  }

  for y in encoder.top..encoder.bottom {
    if y >= @page.height {
      encoder.add_row(@panel.row(y - @page.height), @panel.width, background)
    } else if @map.sheets.size == 1 {
      brushes[0].paint(@map, y)
      encoder.add_row(brushes[0].row(), @map.sheets[0].land.frame.width, background)
    } else {
      collage.paint(self, y, ink, edit brushes)
      encoder.add_row(collage.changes, @page.width, background)
    }
  }

  encoder.finish()
}

// Puts a row together, as pixels, from the sheets that it crosses and the marks on it. The row is
// left in `changes`, and the other lists are scratch space.
type Collage { changes: List<Change> = [], pixels: List<u8> = [], hatched: List<Rect> = [] }

fn Collage.paint(edit self, picture: Picture, y: Size, ink: [Rect], edit brushes: [Brush]) {
  @pixels.clear()
  @pixels.grow_to(picture.page.width, background)
  @hatched.clear()
  for edit brush in brushes {
    place = picture.page.places[brush.sheet()]
    if not (place.top <= y < place.bottom) { continue }
    brush.paint(picture.map, y - place.top)
    rle.decode(brush.row(), edit @pixels[place.left..place.right])
    brush.each_hatched(picture.map, y - place.top, (start, end) => {
      @hatched.push(Rect {
        left: place.left + start,
        top: y,
        right: place.left + end,
        bottom: y + 1,
      })
    })
  }

  marks.draw(y, @hatched, ink, edit @pixels)
  @changes.clear()
  rle.encode(@pixels, edit @changes)
}

// Paints one sheet's rows from the top down. `large` is none if each dot is one pixel.
type Brush { small: SmallDots, large: LargeDots? }

fn Brush.new(
  sheet: Size,
  has_borders: Bool,
  dot_size: DotSize = 1,
  take clearings: List<Rect> = [],
) -> Brush {
  Brush {
    small: SmallDots(sheet, has_borders),
    large: if dot_size == 1 { none } else { LargeDots(dot_size, clearings) },
  }
}

fn Brush.sheet(self) -> Size { @small.sheet }

fn Brush.paint(edit self, map: DotMap, y: Size) {
  if edit @large is some(large) { large.paint(edit @small, map, y) } else { @small.paint(map, y) }
}

// The row that was last painted.
fn Brush.row(self) -> [Change] {
  if @large is some(large) { large.row } else { @small.row() }
}

// Visits the land whose dots go on another sheet, in the row that was just painted.
fn Brush.each_hatched(self, map: DotMap, y: Size, visit: fn(u16, u16)) {
  strip = map.sheets[@sheet()].land.strips[@small.strip]
  spans = strip.row(y)
  for at in 0..spans.size - 1 {
    :district(district) = strip.cover_of(spans[at].label) else continue
    if map.roster.row_at_home(@sheet(), district) is none {
      visit(spans[at].start, spans[at + 1].start)
    }
  }
}
