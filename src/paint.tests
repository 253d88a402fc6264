import random
import ./allotment { PeoplePerDot }
import ./counts { Counts }
import ./decoding { chunks_of, expect_zlib }
import ./inputs { counts_of }
import ./insets { Inset }
import ./land { Cover, Land }
import ./outlines { Outlines, inset_of }
import ./plain { Corner, World, cover_at, pixels_of, pixels_where, rectangle, runs_of, small_frame }
import ./plain_allotment { by_row, plain_shares }
import ./ranking { Ranking }
import ./roster { Roster }
import ./scan { Frame, Point, Polygon }
import ./scatter
import ./sieve { Sieve }
import ./small_dots { rows_of }
import ./survey { Sizes }

fn plan_alone(surveyed: Land, people: Counts, requested: PeoplePerDot, sieve: Sieve) -> DotMap {
  dot_map.plan([surveyed], Roster(people.size()), by_row(people.size()), people, requested, sieve)
}

fn plain_backdrop(covers: [List<Cover>], x: Int, y: Int) -> Backdrop {
  here = covers[y][x]
  if here is :lake { return :lake }
  if here is :park { return :park }
  neighbors = [covers[max(y - 1, 0)][x], covers[y][max(x - 1, 0)]]
  if y > 0 and neighbors.any(other => other != here and other is not :lake | :park) {
    return :border
  }

  if here is :outside { :background } else { :land }
}

test "the backdrop matches a look at each pixel's neighbors" {
  sieve = Sieve(Ranking())
  nobody = counts_of(List.filled(3, List.filled(3, 0)))
  for seed in 0..400 {
    var rng = random.new(seed)
    outlines = random_world(edit rng).outlines()
    covers = List.filled_by(10, y => List.filled_by(12, x => cover_at(outlines, x, y)))
    expect rows_of(plan_alone(outlines.survey(), nobody, 1, sieve), true)
      == List.filled_by(10, y => List.filled_by(12, x => plain_backdrop(covers, x, y).index()))
  }
}

test "borders run between districts, but not around masks or over dots" {
  outlines = Outlines {
    frame: Frame { width: 10, height: 6 },
    districts: [[rectangle(1, 1, 6, 5)], [rectangle(6, 1, 9, 3)], [rectangle(6, 3, 9, 5)]],
    lakes: [rectangle(2, 2, 4, 3)],
    parks: [rectangle(4, 4, 5, 6)],
  }

  map = plan_alone(
    outlines.survey(),
    counts_of([[0, 0, 0], [0, 600, 0], [0, 0, 0]]),
    100,
    Sieve(Ranking()),
  )
  expect rows_of(map, true).map(row => row.map(pixel => " .+~^?abc"[pixel]).utf8_lossy()) == [
    "          ",
    " +++++bbb+",
    " +~~..bbb+",
    " +....++++",
    " +..^.+..+",
    " +++^++++ ",
  ]
  expect not rows_of(map, false).any(row => row.has(Backdrop.border.index()))
}

// Works from the rules in NOTES.md, on the painted pixels. `homes` has the sheet that each row's
// dots go on, and its district's number there.
fn expect_rules_hold(
  sheets: [Outlines],
  homes: [(Int, u32)],
  residents: [List<Int>],
  requested: Int,
  map: DotMap,
) {
  painted = List.filled_by(sheets.size, sheet => rows_of(map, true, sheet))
  lands = homes.map(((sheet, district)) => {
    pixels_where(small_frame, (x, y) => cover_at(sheets[sheet], x, y) == :district(district))
  })

  people =
    List.filled_by(3, at => if lands[at].is_empty() { List.filled(3, 0) } else { residents[at] })
  expect (map.landless?.people else 0) == residents.flatten().sum() - people.flatten().sum()

  var per_dot = requested
  while [0, 1, 2].any(at => people[at].sum() > lands[at].size * per_dot) { per_dot += 1 }
  expect map.scale.people_per_dot == per_dot

  shares = plain_shares(people, per_dot)
  for district, pixels in lands {
    rows = painted[homes[district].0]
    dots = [6, 7, 8].map(color => pixels.count(((x, y)) => rows[y][x] == color))
    expect dots == shares[district]
    expect (dots.sum() * per_dot - people[district].sum()).abs() < per_dot
    for group, count in dots {
      expect (count * per_dot - people[district][group]).abs() < per_dot
    }
  }

  // There are no dots anywhere else.
  expect painted.flatten().flatten().count(pixel => pixel >= 6) == shares.flatten().sum()
}

fn random_shape(edit rng: random.Rng) -> [Corner; 4] {
  var corners = [Corner { x: 0, y: 0 }; 4]
  for edit corner in corners {
    corner = Corner { x: rng.between(-6, 30), y: rng.between(-6, 30) }
  }

  corners
}

fn random_pair(edit rng: random.Rng) -> [[Corner; 4]; 2] {
  [random_shape(edit rng), random_shape(edit rng)]
}

fn random_world(edit rng: random.Rng) -> World {
  World {
    districts: [random_pair(edit rng), random_pair(edit rng), random_pair(edit rng)],
    lakes: random_pair(edit rng),
    parks: [random_shape(edit rng)],
  }
}

// The worlds come from seeds, so that they can share one ranking.
test "each district shows exactly its dots, on its own land, at the least scale that fits" {
  set_time_limit(120s)
  sieve = Sieve(Ranking())
  var raised = 0
  for seed in 0..1500 {
    var rng = random.new(seed)
    world = random_world(edit rng)
    people = List.filled_by(3, _ => List.filled_by(3, _ => rng.below(3) * rng.below(40)))
    requested = rng.between(1, 40)
    map = plan_alone(world.outlines().survey(), counts_of(people), requested, sieve)
    expect_rules_hold([world.outlines()], [(0, 0), (0, 1), (0, 2)], people, requested, map)
    raised += Int(map.scale.raised_by is not none)
  }

  expect 300 < raised < 1200  // Both kinds of map were tried.
}

// Paints as the program first did: each layer over the last, and each band over its land.
fn plain_rows(outlines: Outlines, map: DotMap) -> List<List<u8>> {
  frame = outlines.frame
  var layers = List.filled_by(outlines.districts.size, at => {
    (Cover.district(u32(at)), outlines.districts[at].flat_map(part => runs_of(part, frame)))
  })

  layers.sort_by_int(((_, runs)) => Set.of(pixels_of(runs)).size)
  for park in outlines.parks { layers.insert(0, (:park, runs_of(park, frame))) }
  for lake in outlines.lakes { layers.insert(0, (:lake, runs_of(lake, frame))) }
  var covers = List.filled(frame.height, List.filled(frame.width, Cover.outside))
  for (cover, runs) in reverse layers {
    for run in runs { covers[run.y][run.start..run.end].fill(cover) }
  }

  var rows = List.filled_by(frame.height, y => {
    List.filled_by(frame.width, x => plain_backdrop(covers, x, y).index())
  })

  for district in 0..outlines.districts.size {
    usable = map.sheets[0].land.usable(district)
    shares = map.ledger.shares_by_row(district)
    for band in scatter.choose_bands(map.ranking, usable, shares) {
      for run in usable {
        band.paint(map.ranking, run, palette.group_index(band.group), edit rows[run.y])
      }
    }
  }

  rows
}

// Its sides are multiples of 8, so it often ends just where a strip does.
fn random_part(edit rng: random.Rng, side: Int) -> Polygon {
  (left, top) = (8 * rng.below(36), 8 * rng.below(16))
  if rng.below(2) == 0 {
    return rectangle(left, top, left + side, top + 8 * rng.between(1, side / 8))
  }

  ring = List.filled_by(7, _ => Point {
    x: left * 256 + rng.below(side * 256),
    y: top * 256 + rng.below(side * 256),
  })

  Polygon { rings: [ring] }
}

test "a map of several strips and tiles, with few groups or many, matches the plain painter" {
  set_time_limit(120s)
  sieve = Sieve(Ranking())
  for seed in 0..24 {
    var rng = random.new(seed)
    outlines = Outlines {
      frame: Frame { width: 300, height: 140 },
      districts: List.filled_by(
        12,
        _ => List.filled_by(2, _ => random_part(edit rng, [16, 128][rng.below(2)])),
      ),
      lakes: List.filled_by(3, _ => random_part(edit rng, 24)),
      parks: List.filled_by(3, _ => random_part(edit rng, 24)),
    }

    surveyed = outlines.survey()
    groups = [1, 6, 8, 11][seed % 4]
    people = surveyed.room.map(room => {
      most = Int(room) / groups / [1, 10, 100][rng.below(3)]
      List.filled_by(groups, _ => rng.between(most / 2, most))
    })

    map = plan_alone(surveyed, counts_of(people), 1, sieve)
    expect rows_of(map, true) == plain_rows(outlines, map)
  }
}

test "thin strips, and rows that are strips by themselves, are painted as usual ones are" {
  sieve = Sieve(Ranking())
  for seed in 0..200 {
    var rng = random.new(seed)
    outlines = random_world(edit rng).outlines()
    people = counts_of(List.filled_by(3, _ => List.filled_by(3, _ => rng.below(10))))
    usual = rows_of(plan_alone(outlines.survey(), people, 1, sieve), true)
    for max_labels in [5, 6, 1 << 16] {
      surveyed = outlines.survey(Sizes { strip_height: 3, wave_strips: 2, max_labels })
      expect surveyed.strips.all(strip => {
        strip.bottom() == strip.top + 1 or land.first_district + strip.parcels.size <= max_labels
      })

      expect rows_of(plan_alone(surveyed, people, 1, sieve), true) == usual
    }
  }
}

// Draws one dot's square after another, over a map of small dots. Each takes the pixels of its own
// land that no earlier dot is nearer to.
fn plain_squares(small: [List<u8>], covers: [List<Cover>], size: DotSize) -> List<List<u8>> {
  var rows = copy small, nearest = Map<(Int, Int), Int>()
  frame = Frame { width: small[0].size, height: small.size }
  for (left, top) in pixels_where(frame, (x, y) => small[y][x] >= 6) {
    for y in top..min(top + size, frame.height) {
      for x in left..min(left + size, frame.width) {
        distance = (x - left).pow(2) + (y - top).pow(2)
        if covers[y][x] == covers[top][left] and distance <= (nearest.get((x, y)) else distance) {
          nearest[(x, y)] = distance
          rows[y][x] = small[top][left]
        }
      }
    }
  }

  rows
}

test "large dots match the plain painter, in thin strips and from any first row" {
  set_time_limit(120s)
  sieve = Sieve(Ranking())
  for seed in 0..240 {
    var rng = random.new(seed)
    outlines = random_world(edit rng).outlines()
    people = counts_of(List.filled_by(3, _ => List.filled_by(3, _ => rng.below(4))))
    surveyed = outlines.survey(Sizes { strip_height: rng.between(2, 12), wave_strips: 2 })
    map = plan_alone(surveyed, people, 1, sieve)
    (has_borders, dot_size) = (seed % 5 > 0, DotSize(seed % 4 + 1))
    covers = List.filled_by(10, y => List.filled_by(12, x => cover_at(outlines, x, y)))
    expected = plain_squares(rows_of(map, has_borders), covers, dot_size)
    for top in 0..10 {
      var brush = Brush(0, has_borders, dot_size), pixels = List.filled(12, u8(255))
      for y in top..10 {
        brush.paint(map, y)
        rle.decode(brush.row(), edit pixels)
        expect pixels == expected[y]
      }
    }
  }
}

test "the PNG has the map's rows, and then a legend that says the scale rose, and who isn't shown" {
  has_borders = each(false, true)
  outlines = Outlines {
    frame: Frame { width: 300, height: 70 },
    districts: [[rectangle(1, 1, 290, 69)], [rectangle(290, 1, 295, 3)], []],
  }

  people = counts_of([[90_000, 0, 4000], [0, 2000, 0], [3, 0, 4]])
  map = plan_alone(outlines.survey(), people, 100, Sieve(Ranking()))
  panel = legend.draw(
    [
      legend.Line { text: "1 dot = 200 people" },
      legend.Line { text: "Raised from 100 because district d1 lacks room." },
      legend.Line { text: "Not shown: 7 people in 1 district with no usable pixel." },
      legend.Line { text: "g0: 90,000 people, 450 dots", group: 0 },
      legend.Line { text: "g1: 2,000 people, 10 dots", group: 1 },
      legend.Line { text: "g2: 4,000 people, 20 dots", group: 2 },
    ],
    300,
  )

  var rows = rows_of(map, has_borders)
  for y in 0..panel.height() {
    var pixels = List.filled(300, u8(255))
    rle.decode(panel.row(y), edit pixels)
    rows.push(pixels)
  }

  page = Page(outlines.frame)
  picture = Picture(map, page, Style { palette: palette.choose(people.groups), has_borders })
  file = png.write(
    picture.layout,
    number => picture.section(number),
    List<u8>(),
    (edit all, bytes) => all.extend(bytes),
  )

  // Each row begins with its filter, which is none.
  expect_zlib(chunks_of(file)["IDAT"], rows.flat_map(row => concat([[0], row])))
}

test "a crowded district that ends just above a strip has no dots in it" {
  outlines = Outlines {
    frame: Frame { width: 40, height: 70 },
    districts: [[rectangle(0, 0, 40, 64)]],
  }

  map = plan_alone(outlines.survey(), counts_of([[2000, 0, 0]]), 1, Sieve(Ranking()))
  expect rows_of(map, true) == plain_rows(outlines, map)
}

// Each sheet has shapes of its own, so that a district's room differs from one to the next.
test "a district's room is judged where its dots go, and it has dots nowhere else" {
  sieve = Sieve(Ranking())
  for seed in 0..300 {
    var rng = random.new(seed)
    var sheets = List.filled(1, random_world(edit rng).outlines()), held = List<List<u32>>()
    for _ in 0..2 {
      rows = [u32(0), 1, 2].filter(_ => rng.below(2) == 0)
      var outlines = random_world(edit rng).outlines()
      outlines.districts.truncate(rows.size)
      sheets.push(outlines)
      held.push(rows)
    }

    homes = [u32(0), 1, 2].map(row => {
      at = held.find_last_where(rows => rows.has(row)) else return (0, row)
      (at + 1, u32(held[at].count(other => other < row)))
    })

    residents = List.filled_by(3, _ => List.filled_by(3, _ => rng.below(3) * rng.below(40)))
    roster = Roster(3, held.map(rows => inset_of("", rows)))
    surveyed = sheets.map(each => each.survey())
    map = dot_map.plan(surveyed, roster, by_row(3), counts_of(residents), 5, sieve)
    expect_rules_hold(sheets, homes, residents, 5, map)
  }
}

// The county is full, so its dots hide part of the outline.
test "an inset has its district's dots, and the main map has that land hatched and outlined" {
  whole = Outlines {
    frame: Frame { width: 14, height: 8 },
    districts: [[rectangle(1, 3, 5, 7)], [rectangle(5, 2, 11, 6)]],
    lakes: [rectangle(9, 5, 13, 8)],
  }

  town = Outlines { frame: Frame { width: 6, height: 3 }, districts: [[rectangle(1, 1, 5, 2)]] }
  boxes = List.filled(1, Rect { left: 5, top: 2, right: 11, bottom: 6 })
  inset = Inset { ..inset_of("'", [1], town.frame), boxes }
  people = counts_of([[16, 0, 0], [0, 4, 0]])
  map = dot_map.plan(
    [whole.survey(), town.survey()],
    Roster(2, [inset]),
    by_row(2),
    people,
    1,
    Sieve(Ranking()),
  )
  page = Page(whole.frame, [inset])
  picture = Picture(map, page, Style { palette: palette.choose(people.groups), has_borders: false })

  var collage = Collage {}, pixels = List.filled(page.width, u8(255))
  var brushes = [0, 1].map(sheet => Brush(sheet, has_borders: false))
  rows = List.filled_by(page.height, y => {
    collage.paint(picture, y, page.ink, edit brushes)
    rle.decode(collage.changes, edit pixels)
    pixels.map(pixel => " ./~^#abc"[pixel]).utf8_lossy()
  })

  expect rows[..8].map(row => row.trim_end()) == [
    "",
    "    ########",
    "    #../../#",
    " aaaa./../.#",
    " aaaa/../..#",
    " aaaa../.~~#~",
    " aaaa#######~",
    "         ~~~~",
  ]
  expect rows[page.height - 5..].map(row => row.trim_end())
    == ["########", "#      #", "# bbbb #", "#      #", "########"]
}
