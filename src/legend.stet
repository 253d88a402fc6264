// Words the legend, and draws it as a panel to go below the map.
import ./allotment { Landless }
import ./dot_map { DotMap }
import ./font
import ./palette { Backdrop }
import ./rle { Change }

// A line about a group has a swatch of its color.
pub data Line { text: Text, group: Size? = none }

pub fn lines(map: DotMap) -> List<Line> {
  var all: List<Line> = [Line { text: "1 dot = {people_text(map.scale.people_per_dot)}" }]
  if map.scale.raised_by is some(district) {
    name = map.counts.name(district)
    place = map.roster.inset_name(district).map(inset => " in inset {inset}") else ""
    all.push(Line {
      text: "Raised from {map.requested.with_commas()} because district {name} lacks room{place}.",
    })
  }

  if map.landless is some(landless) {
    all.push(Line { text: "Not shown: {landless_text(landless)} with no usable pixel." })
  }

  for group, name in map.counts.groups {
    people = map.ledger.people[group]
    dots = map.ledger.dots[group]
    all.push(Line { text: "{name}: {people_text(people)}, {dots.with_noun("dot")}", group })
  }

  for at, inset in map.roster.insets {
    rows = map.roster.rows_at_home(at + 1)
    dots = rows.sum(row => map.ledger.shares_by_row(row).sum())
    contents = "{dots.with_noun("dot")} in {rows.size.with_noun("district")}"
    scale = inset.scale.to_fixed(1)
    all.push(Line { text: "Inset {inset.name}: {contents}, at {scale} times the scale." })
  }

  all
}

fn people_text(count: Int) -> Text { count.with_noun("person", "people") }

pub fn landless_text(landless: Landless) -> Text {
  "{people_text(landless.people)} in {landless.districts.with_noun("district")}"
}

// These are in the font's pixels, which are enlarged to suit the map.
pub const min_columns = 240
const usual_columns = 640
const margin = 14
const swatch_side = 7
const swatch_indent = 12

pub fn zoom_for(width: Int) -> Size { max(width / usual_columns, 1) }

// It's kept at the font's own size, and `enlarged` has each row at `zoom` times its width.
pub type Panel {
  pub readonly width: Int,
  zoom: Int,
  rows: List<List<u8>>,
  enlarged: List<List<Change>> = [],
}

// The first line is the heading. The panel is wider than the map only if the map is very narrow.
pub fn draw(all: [Line], map_width: Int) -> Panel {
  width = max(map_width, min_columns)
  var panel = Panel { width, zoom: zoom_for(width), rows: [] }
  panel.add_rows(margin / 2)
  for at, line in all {
    panel.add_line(line, text_size: if at == 0 { 2 } else { 1 })
  }

  panel.add_rows(margin)
  panel.enlarged = panel.rows.map(row => enlarge(row, panel.zoom))
  panel
}

fn Panel.columns(self) -> Int { @width.ceil_div(@zoom) }

fn Panel.add_rows(edit self, count: Int) {
  @rows.grow_by(count, List.filled(@columns(), Backdrop.background.index()))
}

fn Panel.fill_square(edit self, left: Int, top: Int, side: Int, color: u8) {
  for y in top..top + side { @rows[y][left..left + side].fill(color) }
}

fn Panel.add_line(edit self, line: Line, text_size: Int) {
  first_row = @rows.size
  left = margin + if line.group is none { 0 } else { swatch_indent }
  for glyphs in font.wrapped(line.text, (@columns() - left - margin) / (font.advance * text_size)) {
    top = @rows.size
    @add_rows(font.line_height * text_size)
    font.draw(glyphs, (x, y) => {
      @fill_square(left + x * text_size, top + y * text_size, text_size, Backdrop.text.index())
    })
  }

  if line.group is some(group) {
    @fill_square(margin, first_row, swatch_side, palette.group_index(group))
  }
}

pub fn Panel.height(self) -> Int { @rows.size * @zoom }

pub fn Panel.row(self, y: Size) -> [Change] { @enlarged[y / @zoom] }

fn enlarge(row: [u8], zoom: Int) -> List<Change> {
  var changes = List<Change>()
  rle.encode(row, edit changes)
  changes.map(item => rle.change(rle.position_of(item) * zoom, rle.byte_of(item)))
}
