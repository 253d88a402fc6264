// Paints the picture a row at a time, as its changes of color: the map, with the legend below it.
import colors { Color }
import masks
import ./backdrop
import ./dot_map { DotMap }
import ./dots
import ./land { Strip, first_district }
import ./legend { Panel }
import ./palette { Backdrop }
import ./png
import ./ranking { key_of, tile_area, tile_side }
import ./rle { Change, byte_of, change, position_of }
import ./scan { Run }
import ./sieve { Catch, Mesh }

pub data Style { palette: List<Color>, has_borders: Bool }

pub type Picture {
  pub readonly layout: png.Layout,
  map: read DotMap,
  panel: Panel,
  has_borders: Bool,
}

pub fn Picture.new(map: DotMap, style: Style) -> Picture {
  frame = map.land.frame
  panel = legend.draw(legend.lines(map), frame.width)
  layout = png.Layout {
    width: panel.width,
    height: frame.height + panel.height(),
    palette: style.palette,
  }

  Picture { layout, map, panel, has_borders: style.has_borders }
}

// Paints and compresses one of the layout's sections.
pub fn Picture.section(self, number: Size) -> png.Section {
  var encoder = png.Encoder(@layout, number), brush = Brush { has_borders: @has_borders }
  frame = @map.land.frame
  for y in encoder.top..encoder.bottom {
    if y < frame.height {
      brush.paint(@map, y)
      encoder.add_row(brush.row(), frame.width, Backdrop.background.index())
    } else {
      encoder.add_row(@panel.row(y - frame.height), @panel.width, Backdrop.background.index())
    }
  }

  encoder.finish()
}

// Changes are copied this many at a time.
const lanes = 16

// Paints rows of the map from the top down. `meshes` and `is_crowded` are for the strip that the
// last row was in. That row is the first `count` of `changes`, and the other lists are scratch
// space.
type Brush {
  has_borders: Bool,
  strip: Size = 0,
  strip_bottom: Size = 0,
  meshes: List<Mesh> = [],
  is_crowded: Bool = false,
  changes: List<Change> = [],
  count: Size = 0,
  ground: List<Change> = [],
  caught: Catch = Catch(),
  dots: List<Change> = [],
  pixels: List<u8> = [],
}

fn Brush.row(self) -> [Change] { @changes[..@count] }

// Dots go on last, so that a border never hides one.
fn Brush.paint(edit self, map: DotMap, y: Size) {
  if y >= @strip_bottom { @enter_strip(map, map.land.strip_at(y)) }
  strip = map.land.strips[@strip]
  (above, spans) = (strip.row(y - 1), strip.row(y))
  @ground.grow_to(backdrop.room_for(above, spans) + lanes, 0)
  ground_count = if @has_borders and y > 0 {
    backdrop.with_borders(above, spans, edit @ground)
  } else {
    backdrop.without_borders(spans, edit @ground)
  }

  if @is_crowded {
    @pixels.grow_to(map.land.frame.width, 0)
    rle.decode(@ground[..ground_count], edit @pixels)
    paint_every_pixel(map, strip, y, edit @pixels)
    @changes.clear()
    rle.encode(@pixels, edit @changes)
    @count = @changes.size
  } else {
    map.sieve.sift(y, spans, @meshes, edit @caught)
    color_dots(map, strip, y, @caught, edit @dots)
    @ground[ground_count..ground_count + lanes].fill(Change.max_value())
    @changes.grow_to(ground_count + 2 * @dots.size + lanes, 0)
    @count = overlay(@ground[..ground_count + lanes], @dots, edit @changes)
    if position_of(@changes[@count - 1]) == map.land.frame.width { @count -= 1 }
  }
}

// Rough costs, in units of testing one pixel against one group's band.
const cost_of_a_dot = 100
const cost_of_a_span = 400

fn Brush.enter_strip(edit self, map: DotMap, number: Size) {
  strip = map.land.strips[number]
  (@strip, @strip_bottom) = (number, strip.bottom())
  @meshes = dots.meshes_for(strip, map.dots.ranks)

  var ranked_area = 0
  for at, parcel in strip.parcels {
    ranked_area += Int(parcel.room) * @meshes[first_district + at].ranks
  }

  area = (strip.bottom() - strip.top) * map.land.frame.width
  cost_by_pixels = (area + cost_of_a_span * strip.spans.size) * (map.counts.groups.size + 1)
  @is_crowded = ranked_area / tile_area * cost_of_a_dot > cost_by_pixels
}

fn paint_every_pixel(map: DotMap, strip: Strip, y: Size, edit pixels: [u8]) {
  spans = strip.row(y)
  for at, span in spans {
    :district(district) = strip.cover_of(span.label) else continue
    run = Run { y: u16(y), start: span.start, end: spans[at + 1].start }
    map.dots.each_band(district, band => {
      band.paint(map.sieve.ranking, run, palette.group_index(band.group), edit pixels)
    })
  }
}

// Lists each spot that has a dot, with its color.
simd fn color_dots(map: DotMap, strip: Strip, y: Size, caught: Catch, edit colored: List<Change>) {
  ranking = map.sieve.ranking
  (ranks, tile_ranks) = (ranking.ranks_in_row(y), ranking.tile_ranks_in_row(y))
  colored.clear()
  for spot in caught.found() {
    key = key_of(ranks[spot.x % tile_side], tile_ranks[spot.x / tile_side])
    group =
      map.dots.group_at(strip.parcels[spot.label - first_district].district, key) else continue
    colored.push(change(spot.x, palette.group_index(group)))
  }
}

// Merges dots into the ground's changes, and returns how many changes that makes. The last may be
// just past the row. The ground ends with a vector of padding, and has none of the dots' colors.
simd fn overlay(ground: [Change], colored: [Change], edit changes: [Change]) -> Size {
  var used: Size = 0, count: Size = 0
  for dot in colored {
    loop {
      block = ground[used..used + lanes]
      changes[count..count + lanes].copy_from(block)
      reached = masks.bitmask_x16(k => block[k] <= (dot | 255)).count_ones()
      used += reached
      count += reached
      if reached < lanes { break }
    }

    x = position_of(dot)
    count -= Int(position_of(changes[count - 1]) == x)
    changes[count] = dot
    count += Int(count == 0 or byte_of(changes[count - 1]) != byte_of(dot))
    used += Int(position_of(ground[used]) == x + 1)
    changes[count] = change(x + 1, byte_of(ground[used - 1]))
    count += 1
  }

  rest = ground[used..ground.size - lanes]
  changes[count..count + rest.size].copy_from(rest)
  count + rest.size
}
