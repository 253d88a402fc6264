// Paints the picture a row at a time, as its changes of color: the map, any insets, and the legend.
import colors { Color }
import masks
import ./backdrop
import ./dot_map { DotMap, Sheet }
import ./dots { Dot }
import ./land { Span }
import ./legend { Panel }
import ./marks
import ./page { Page }
import ./palette { Backdrop, first_group_color }
import ./png
import ./ranking { Ranking }
import ./rle { Change, byte_of, change, position_of }
import ./scan { Rect, Run }
import ./squares { DotSize }

pub data Style { palette: List<Color>, has_borders: Bool, dot_size: DotSize = 1 }

pub type Picture {
  pub readonly layout: png.Layout,
  map: read DotMap,
  page: read Page,
  panel: Panel,
  has_borders: Bool,
  dot_size: DotSize,
}

pub fn Picture.new(map: DotMap, page: Page, style: Style) -> Picture {
  require page.places.size == map.sheets.size
  require every number, place in page.places {
    place == map.sheets[number].land.frame.at(place.left, place.top)
  }

  panel = legend.draw(legend.lines(map), page.width)
  layout = png.Layout {
    width: panel.width,
    height: page.height + panel.height(),
    palette: style.palette,
  }

  Picture { layout, map, page, panel, has_borders: style.has_borders, dot_size: style.dot_size }
}

const background = Backdrop.background.index()

// Paints and compresses one of the layout's sections.
pub fn Picture.section(self, number: Size) -> png.Section {
  var encoder = png.Encoder(@layout, number)
  rows = Rect { left: 0, top: encoder.top, right: @page.width, bottom: encoder.bottom }
  ink = @page.ink.filter(stroke => stroke.overlaps(rows))
  var brushes = List<Brush>(), collage = Collage {}
  for sheet, place in @page.places {
    if not place.overlaps(rows) { continue }
    var brush = Brush { has_borders: @has_borders, dot_size: @dot_size, sheet }
    if sheet == 0 {
      brush.clearings = @page.clearings.filter(rect => rect.overlaps(rows))
    }

    brushes.push(brush)
  }

  for y in encoder.top..encoder.bottom {
    if y >= @page.height {
      encoder.add_row(@panel.row(y - @page.height), @panel.width, background)
    } else if @map.sheets.size == 1 {
      brushes[0].paint(@map, y)
      encoder.add_row(brushes[0].row(), @map.sheets[0].land.frame.width, background)
    } else {
      collage.paint(self, y, ink, edit brushes)
      encoder.add_row(collage.changes, @page.width, background)
    }
  }

  encoder.finish()
}

// Puts a row together, as pixels, from the sheets that it crosses and the marks on it. The row is
// left in `changes`, and the other lists are scratch space.
type Collage { changes: List<Change> = [], pixels: List<u8> = [], hatched: List<Rect> = [] }

fn Collage.paint(edit self, picture: Picture, y: Size, ink: [Rect], edit brushes: [Brush]) {
  @pixels.clear()
  @pixels.grow_to(picture.page.width, background)
  @hatched.clear()
  for edit brush in brushes {
    place = picture.page.places[brush.sheet]
    if not (place.top <= y < place.bottom) { continue }
    brush.paint(picture.map, y - place.top)
    rle.decode(brush.row(), edit @pixels[place.left..place.right])
    brush.each_hatched(picture.map, y - place.top, (start, end) => {
      @hatched.push(Rect {
        left: place.left + start,
        top: y,
        right: place.left + end,
        bottom: y + 1,
      })
    })
  }

  marks.draw(y, @hatched, ink, edit @pixels)
  @changes.clear()
  rle.encode(@pixels, edit @changes)
}

// Changes are copied this many at a time.
const lanes = 16

// Paints rows of a sheet from the top down. `dots`, their `row_starts` and `is_crowded` are for the
// strip that the last row was in. That row is the first `count` of `changes`. For large dots,
// `recent` has the rows just above `next_row`, going up. The other lists are scratch space.
type Brush {
  has_borders: Bool,
  dot_size: DotSize = 1,
  sheet: Size = 0,
  clearings: List<Rect> = [],
  strip: Size = 0,
  strip_bottom: Size = 0,
  dots: List<Change> = [],
  row_starts: [u32; 257] = [0; 257],
  is_crowded: Bool = false,
  changes: List<Change> = [],
  count: Size = 0,
  recent: List<squares.Row> = [],
  next_row: Size = 0,
  ground: List<Change> = [],
  unsorted: List<Dot> = [],
  pixels: List<u8> = [],
}

fn Brush.row(self) -> [Change] { @changes[..@count] }

fn Brush.paint(edit self, map: DotMap, y: Size) {
  if @dot_size == 1 { return @paint_small_dots(map, y) }

  // Squares reach down from earlier rows, even from those of another section.
  for row in max(@next_row, y + 1 - @dot_size)..=y { @add_recent(map, row) }
  @pixels.grow_to(map.sheets[@sheet].land.frame.width, 0)
  squares.enlarge(@recent, @dot_size, edit @pixels)
  squares.trim(@recent[0].pixels, y, @clearings, edit @pixels)
  @encode_pixels()
}

// Paints row y with small dots, and keeps it in place of the row that's now out of reach.
fn Brush.add_recent(edit self, map: DotMap, y: Size) {
  @paint_small_dots(map, y)
  surveyed = map.sheets[@sheet].land
  if @recent.size < @dot_size { @recent.push(squares.Row(surveyed.frame.width)) }
  @recent.rotate_right(1)
  rle.decode(@changes[..@count], edit @recent[0].pixels)
  squares.find_owners(surveyed.strips[@strip], y, edit @recent[0].owners)
  @next_row = y + 1
}

fn Brush.encode_pixels(edit self) {
  @changes.clear()
  rle.encode(@pixels, edit @changes)
  @count = @changes.size
}

// Each dot is one pixel. They go on last, so that a border never hides one.
fn Brush.paint_small_dots(edit self, map: DotMap, y: Size) {
  sheet = map.sheets[@sheet]
  if y >= @strip_bottom { @enter_strip(map, sheet.land.strip_at(y)) }
  strip = sheet.land.strips[@strip]
  (above, spans) = (strip.row(y - 1), strip.row(y))
  @ground.grow_to(backdrop.room_for(above, spans) + lanes, 0)
  ground_count = if @has_borders and y > 0 {
    backdrop.with_borders(above, spans, edit @ground)
  } else {
    backdrop.without_borders(spans, edit @ground)
  }

  if @is_crowded {
    @pixels.grow_to(sheet.land.frame.width, 0)
    rle.decode(@ground[..ground_count], edit @pixels)
    paint_every_pixel(sheet, map.ranking, @strip, u16(y), edit @pixels)
    @encode_pixels()
  } else {
    in_row = @dots[@row_starts[y - strip.top]..@row_starts[y - strip.top + 1]]
    @ground[ground_count..ground_count + lanes].fill(Change.max_value())
    @changes.grow_to(ground_count + 2 * in_row.size + lanes, 0)
    @count = overlay(@ground[..ground_count + lanes], in_row, edit @changes)
    if position_of(@changes[@count - 1]) == sheet.land.frame.width { @count -= 1 }
  }
}

// Visits the land whose dots go on another sheet, in the row that was just painted.
fn Brush.each_hatched(self, map: DotMap, y: Size, visit: fn(u16, u16)) {
  strip = map.sheets[@sheet].land.strips[@strip]
  spans = strip.row(y)
  for at in 0..spans.size - 1 {
    :district(district) = strip.cover_of(spans[at].label) else continue
    if map.roster.row_at_home(@sheet, district) is none {
      visit(spans[at].start, spans[at + 1].start)
    }
  }
}

// Rough costs, in units of testing one pixel against one group's band.
const cost_of_a_dot = 100
const cost_of_a_span = 400

fn Brush.enter_strip(edit self, map: DotMap, number: Size) {
  sheet = map.sheets[@sheet]
  strip = sheet.land.strips[number]
  (@strip, @strip_bottom) = (number, strip.bottom())
  area = (strip.bottom() - strip.top) * sheet.land.frame.width
  cost_by_pixels = (area + cost_of_a_span * strip.spans.size) * (map.counts.groups.size + 1)
  @is_crowded = dots.expected_in(strip, sheet.dots.ranks) * cost_of_a_dot > cost_by_pixels
  if not @is_crowded { @list_dots(map) }
}

// Sorts the strip's dots by the low byte of x, then the high byte, and then the row.
simd fn Brush.list_dots(edit self, map: DotMap) {
  sheet = map.sheets[@sheet]
  sheet.dots.list_strip(map.ranking, sheet.land.strips[@strip], @strip, edit @unsorted)
  @dots.grow_to(@unsorted.size, 0)
  var starts = [[u32(0); 256]; 3]
  for dot in @unsorted {
    for place in 0..3 {
      _ = count_one(edit starts[place][u8.wrap(dot >> (8 + 8 * place))])
    }
  }

  for edit row in starts {
    var total: u32 = 0
    for edit start in row { total += replace(edit start, total) }
  }

  edit sorted = @dots[..@unsorted.size]
  edit spare = @unsorted[..]
  for dot in spare { sorted[count_one(edit starts[0][u8.wrap(dot >> 8)])] = dot }
  for dot in sorted { spare[count_one(edit starts[1][u8.wrap(dot >> 16)])] = dot }
  for dot in spare {
    sorted[count_one(edit starts[2][dot >> 24])] = (dot & 0xff_ffff) + first_group_color
  }

  @row_starts[1..].copy_from(starts[2])
}

// Returns the count as it was.
inline fn count_one(edit count: u32) -> u32 { replace(edit count, count + 1) }

// Paints just the sheet's dots in row y, which is in this strip.
fn paint_every_pixel(sheet: Sheet, ranking: Ranking, number: Size, y: u16, edit pixels: [u8]) {
  require sheet.land.strips[number].top <= y < sheet.land.strips[number].bottom(),
    pixels.size <= scan.max_side
  claim every x, pixel in pixels {
    pixel == palette.color_with(sheet.dot_at(ranking, u16(x), y), (old pixels)[x])
  }

  strip = sheet.land.strips[number]
  spans = strip.row(y)
  for at in 0..spans.size - 1 {
    invariant every x, pixel in pixels {
      pixel == palette.color_with(
        if x < spans[at].start { sheet.dot_at(ranking, u16(x), y) } else { none },
        (old pixels)[x],
      )
    }

    Span { start, label } = spans[at]
    prove every x in Int(start)..spans[at + 1].start { land.label_in(spans, x) == label }
    :district(district) = strip.cover_of(label) else continue
    sheet.dots.paint_run(ranking, district, Run { y, start, end: spans[at + 1].start }, edit pixels)
  }
}

// Merges dots into the ground's changes, and returns how many changes that makes. The last may be
// just past the row. The ground ends with a vector of padding, and has none of the dots' colors.
simd fn overlay(ground: [Change], colored: [Change], edit changes: [Change]) -> Size {
  var used: Size = 0, count: Size = 0, beside_last = Change.max_value()
  for dot in colored {
    // The ground has at most two changes that the dot replaces: at it, and just after it.
    (at_dot, after_dot) = (dot & ~u32(255), (dot & ~u32(255)) + 256)
    while ground[used + lanes - 1] <= (after_dot | 255) {
      _ = copy_lanes(ground[used..], edit changes[count..])
      used += lanes - 2
      count += lanes - 2
    }

    block = copy_lanes(ground[used..], edit changes[count..])
    used += masks.bitmask_x16(k => block[k] <= (after_dot | 255)).count_ones()
    count += masks.bitmask_x16(k => block[k] < at_dot).count_ones()

    // A dot that's beside the last replaces the change back to the ground, or else it's the same
    // run.
    count -= Int((dot ^ beside_last) < 256)
    changes[count] = dot
    count += Int(dot != beside_last)
    changes[count] = after_dot | byte_of(ground[used - 1])
    count += 1
    beside_last = after_dot | byte_of(dot)
  }

  rest = ground[used..ground.size - lanes]
  changes[count..count + rest.size].copy_from(rest)
  count + rest.size
}

inline fn copy_lanes(from: [Change], edit to: [Change]) -> [Change; lanes] {
  require from.size >= lanes, to.size >= lanes

  var block = [Change(0); lanes]
  for k in 0..lanes { block[k] = from[k] }
  for k in 0..lanes { to[k] = block[k] }
  block
}
