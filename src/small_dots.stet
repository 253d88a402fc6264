// Paints a sheet's rows from the top down, with dots of one pixel over the backdrop. Each strip
// goes to whichever of two painters should be quicker for it.
import ./backdrop
import ./crowded_rows { CrowdedRows }
import ./dot_map { DotMap }
import ./dots
import ./listed_dots { ListedDots }
import ./rle { Change }

// `strip`, `strip_bottom` and `is_crowded` are about the strip that the last row was in.
pub type SmallDots {
  pub readonly sheet: Size,
  has_borders: Bool,
  pub readonly strip: Size = 0,
  strip_bottom: Size = 0,
  is_crowded: Bool = false,
  ground: List<Change> = [],
  listed: ListedDots = ListedDots(),
  crowded: CrowdedRows = CrowdedRows(),
}

pub fn SmallDots.new(sheet: Size, has_borders: Bool) -> SmallDots {
  SmallDots { sheet, has_borders }
}

// The dots go on last, so that a border never hides one.
pub fn SmallDots.paint(edit self, map: DotMap, y: Size) {
  sheet = map.sheets[@sheet]
  if y >= @strip_bottom { @enter_strip(map, sheet.land.strip_at(y)) }
  strip = sheet.land.strips[@strip]
  (above, spans) = (strip.row(y - 1), strip.row(y))
  @ground.grow_to(backdrop.room_for(above, spans), 0)
  ground_count = if @has_borders and y > 0 {
    backdrop.with_borders(above, spans, edit @ground)
  } else {
    backdrop.without_borders(spans, edit @ground)
  }

  if @is_crowded {
    @crowded.paint(sheet, map.ranking, @strip, y, @ground[..ground_count])
  } else {
    @listed.paint(y - strip.top, sheet.land.frame.width, edit @ground, ground_count)
  }
}

// The row that was last painted.
pub fn SmallDots.row(self) -> [Change] {
  if @is_crowded { @crowded.row } else { @listed.row() }
}

// Rough costs, in units of testing one pixel against one group's band.
const cost_of_a_dot = 100
const cost_of_a_span = 400

fn SmallDots.enter_strip(edit self, map: DotMap, number: Size) {
  sheet = map.sheets[@sheet]
  strip = sheet.land.strips[number]
  (@strip, @strip_bottom) = (number, strip.bottom())
  area = (strip.bottom() - strip.top) * sheet.land.frame.width
  cost_by_pixels = (area + cost_of_a_span * strip.spans.size) * (map.counts.groups.size + 1)
  @is_crowded = dots.expected_in(strip, sheet.dots.ranks) * cost_of_a_dot > cost_by_pixels
  if not @is_crowded { @listed.enter_strip(sheet, map.ranking, number) }
}
