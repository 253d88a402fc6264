import random
import ./geojson { Position, Shape }
import ./outlines { Outlines }
import ./scan { Points, Polygon }

// Each feature has one packed shape, within `spread` of one of the longitudes.
fn random_batch(edit rng: random.Rng, longitudes: [Int], spread: Int) -> Batch {
  var batch = Batch()
  for feature in 0..4 {
    x = longitudes[feature % longitudes.size] + rng.between(-spread, spread)
    y = 52_000_000 + rng.between(-spread, spread)
    var shape = batch.begin_packed()
    for _ in 0..rng.between(1, 2) {
      var points = Points { count: rng.between(3, 12) }
      points.xs = List.filled_by(points.count, _ => i32(x + rng.below(20_000)))
      points.ys = List.filled_by(points.count, _ => i32(y + rng.below(20_000)))
      points.make_room(points.count)
      expect batch.add_ring(edit shape, edit points)
    }

    batch.add_packed(feature, shape)
  }

  batch
}

// Projects every point exactly, and returns each shape's polygons.
fn plain_polygons(view: Projection, batch: Batch, role: Role) -> List<List<Polygon>> {
  batch.entries.map(entry => {
    var polygons = List<Polygon>()
    view.each_showing(batch.bounds_of(entry.form), role, (turn, _, _) => {
      polygons.push(view.polygon_of(batch.unpack(entry.form), turn))
    })

    polygons
  })
}

// The larger size takes more than one wave, so batches are freed along the way.
test "packed shapes make the same land as their exact polygons, even across the 180th meridian" {
  set_time_limit(120s)
  for seed in 0..24 {
    var rng = random.new(seed)
    units = if seed % 3 == 0 { Units.planar } else { Units.degrees }
    longitudes = if seed % 3 == 1 { [179_960_000, -179_980_000] } else { [-20_000, 0] }
    size = [100, 1500][seed % 2]
    [first, second] =
      List.filled_by(2, _ => random_batch(edit rng, longitudes, 20_000)) else panic("there are two")

    // A large file comes in several batches.
    lakes = List.filled_by(2, _ => random_batch(edit rng, longitudes, 60_000))
    parks = List.filled_by(2, _ => random_batch(edit rng, longitudes, 60_000))

    var placed = Atlas([first, second], [[0, 1, 2, 3], [4, 5, 6, 0]], 7, units, size)
    _ = placed.add_mask(lakes, :lake)
    _ = placed.add_mask(parks, :park)

    parts =
      [first, second].flat_map(batch => batch.entries.map(entry => batch.bounds_of(entry.form)))
    view = projection.fit(parts, units, size)
    var districts = plain_polygons(view, first, :district) + plain_polygons(view, second, :district)
    second_part = districts.remove(7)
    districts[0].append(second_part)
    outlines = Outlines {
      frame: view.frame,
      districts,
      lakes: lakes.flat_map(batch => plain_polygons(view, batch, :mask).flatten()),
      parks: parks.flat_map(batch => plain_polygons(view, batch, :mask).flatten()),
    }

    (found, expected) = (placed.survey(), outlines.survey())
    expect found.frame == expected.frame
    for district in 0..7 { expect found.usable(district) == expected.usable(district) }
  }
}

// Its sides are in the smallest packed units, and y grows downward.
fn batch_of_box(left: i32, top: i32, right: i32, bottom: i32) -> Batch {
  var batch = Batch()
  var shape = batch.begin_packed()
  var points = Points {
    xs: [left, right, right, left],
    ys: [-top, -top, -bottom, -bottom],
    count: 4,
  }

  points.make_room(4)
  expect batch.add_ring(edit shape, edit points)
  batch.add_packed(0, shape)
  batch
}

test "a lake that begins just where a wave ends isn't freed before it's scanned" {
  var placed = Atlas([batch_of_box(0, 0, 10, 1100)], [[0]], 1, :planar, 1100)
  for top in 990..1002 {
    _ = placed.add_mask([batch_of_box(0, i32(top), 4, i32(top + 1))], :lake)
  }

  expect placed.placements.any(placement => placement.top == 1024)
  expect placed.survey().room == [11_000 - 12 * 4]
}

// The longitudes from `west` to `east`, between one degree south and one north.
data Belt { west: Int, east: Int }

fn batch_of_belts(belts: [Belt]) -> Batch {
  var batch = Batch()
  for feature, Belt { west, east } in belts {
    corners: List<(Int, Int)> = [(west, -1), (east, -1), (east, 1), (west, 1)]
    ring = corners.map(((x, y)) => Position { x: F64(x), y: F64(y) })
    batch.add_loose(feature, Shape { rings: [ring] })
  }

  batch
}

// Names each whole degree of the belt in just one way, from 0 to 359.
fn Belt.degrees(self) -> List<Int> {
  List.filled_by(@east - @west, at => (@west + at).floor_mod(360))
}

fn random_belt(edit rng: random.Rng, width: Int) -> Belt {
  west = rng.between(-360, 360 - width)
  Belt { west, east: west + width }
}

// A degree is a pixel, so each has two of them.
test "a mask covers its place on Earth, however it's written and however wide the map" (seed: u32) {
  var rng = random.new(seed)
  for width in [rng.between(16, 178), 179, 180, rng.between(181, 359), 360] {
    district = random_belt(edit rng, width)
    masks = [1, 20, 100].map(mask_width => random_belt(edit rng, mask_width))
    var placed = Atlas([batch_of_belts([district])], [[0]], 1, :degrees, width)
    _ = placed.add_mask([batch_of_belts(masks)], Mask.all[seed % 2])

    masked = Set.of(masks.flat_map(mask => mask.degrees()))
    expect placed.survey().room[0] == 2 * district.degrees().count(degree => not masked.has(degree))
  }
}
