import random
import ./geojson { Position, Shape }
import ./outlines { Outlines }
import ./scan { Points, Polygon, Rect }

// Each feature has one packed shape, within `spread` of one of the longitudes.
fn random_batch(edit rng: random.Rng, longitudes: [Int], spread: Int) -> Batch {
  var batch = Batch()
  for feature in 0..4 {
    x = longitudes[feature % longitudes.size] + rng.between(-spread, spread)
    y = 52_000_000 + rng.between(-spread, spread)
    var shape = batch.begin_packed()
    for _ in 0..rng.between(1, 2) {
      var points = Points { count: rng.between(3, 12) }
      points.xs = List.filled_by(points.count, _ => i32(x + rng.below(20_000)))
      points.ys = List.filled_by(points.count, _ => i32(y + rng.below(20_000)))
      points.make_room(points.count)
      expect batch.add_ring(edit shape, edit points)
    }

    batch.add_packed(feature, shape)
  }

  batch
}

// Projects every point exactly, and returns each shape's polygons.
fn plain_polygons(view: Projection, batch: Batch, role: Role) -> List<List<Polygon>> {
  batch.entries.map(entry => {
    var polygons = List<Polygon>()
    view.each_showing(batch.bounds_of(entry.form), role, (lap, _, _) => {
      polygons.push(view.polygon_of(batch.unpack(entry.form), lap))
    })

    polygons
  })
}

// The larger size takes more than one wave, so batches are freed along the way.
test "packed shapes make the same land as their exact polygons, even across the 180th meridian" {
  set_time_limit(120s)
  for seed in 0..24 {
    var rng = random.new(seed)
    units = if seed % 3 == 0 { Units.planar } else { Units.degrees }
    longitudes = if seed % 3 == 1 { [179_960_000, -179_980_000] } else { [-20_000, 0] }
    size = [100, 1500][seed % 2]
    [first, second] =
      List.filled_by(2, _ => random_batch(edit rng, longitudes, 20_000)) else panic("there are two")

    // A large file comes in several batches.
    lakes = List.filled_by(2, _ => random_batch(edit rng, longitudes, 60_000))
    parks = List.filled_by(2, _ => random_batch(edit rng, longitudes, 60_000))

    var placed = Atlas([first, second], [[0, 1, 2, 3], [4, 5, 6, 0]], 7, units, size)
    _ = placed.add_mask(lakes, :lake)
    _ = placed.add_mask(parks, :park)

    parts =
      [first, second].flat_map(batch => batch.entries.map(entry => batch.bounds_of(entry.form)))
    view = projection.fit(parts, units, size)
    var districts = plain_polygons(view, first, :district) + plain_polygons(view, second, :district)
    second_part = districts.remove(7)
    districts[0].append(second_part)
    outlines = Outlines {
      frame: view.frame,
      districts,
      lakes: lakes.flat_map(batch => plain_polygons(view, batch, :mask).flatten()),
      parks: parks.flat_map(batch => plain_polygons(view, batch, :mask).flatten()),
    }

    (found, expected) = (placed.survey()[0], outlines.survey())
    expect found.frame == expected.frame
    for district in 0..7 { expect found.usable(district) == expected.usable(district) }
  }
}

// Its sides are in the smallest packed units, and y grows downward.
fn batch_of_box(left: i32, top: i32, right: i32, bottom: i32) -> Batch {
  var batch = Batch()
  var shape = batch.begin_packed()
  var points = Points {
    xs: [left, right, right, left],
    ys: [-top, -top, -bottom, -bottom],
    count: 4,
  }

  points.make_room(4)
  expect batch.add_ring(edit shape, edit points)
  batch.add_packed(0, shape)
  batch
}

test "a lake that begins just where a wave ends isn't freed before it's scanned" {
  var placed = Atlas([batch_of_box(0, 0, 10, 1100)], [[0]], 1, :planar, 1100)
  for top in 990..1002 {
    _ = placed.add_mask([batch_of_box(0, i32(top), 4, i32(top + 1))], :lake)
  }

  expect placed.charts[0].placements.any(placement => placement.top == 1024)
  expect placed.survey()[0].room == [11_000 - 12 * 4]
}

// The longitudes from `west` to `east`, between one degree south and one north.
data Belt { west: Int, east: Int }

fn batch_of_belts(belts: [Belt]) -> Batch {
  var batch = Batch()
  for feature, Belt { west, east } in belts {
    corners: List<(Int, Int)> = [(west, -1), (east, -1), (east, 1), (west, 1)]
    ring = corners.map(((x, y)) => Position { x: F64(x), y: F64(y) })
    batch.add_loose(feature, Shape { rings: [ring] })
  }

  batch
}

// Names each whole degree of the belt in just one way, from 0 to 359.
fn Belt.degrees(self) -> List<Int> {
  List.filled_by(@east - @west, at => (@west + at).floor_mod(360))
}

fn random_belt(edit rng: random.Rng, width: Int) -> Belt {
  west = rng.between(-360, 360 - width)
  Belt { west, east: west + width }
}

// A degree is a pixel, so each has two of them.
test "a mask covers its place on Earth, however it's written and however wide the map" (seed: u32) {
  var rng = random.new(seed)
  for width in [rng.between(16, 178), 179, 180, rng.between(181, 359), 360] {
    district = random_belt(edit rng, width)
    masks = [1, 20, 100].map(mask_width => random_belt(edit rng, mask_width))
    var placed = Atlas([batch_of_belts([district])], [[0]], 1, :degrees, width)
    _ = placed.add_mask([batch_of_belts(masks)], Mask.all[seed % 2])

    masked = Set.of(masks.flat_map(mask => mask.degrees()))
    expect placed.survey()[0].room[0]
      == 2 * district.degrees().count(degree => not masked.has(degree))
  }
}

fn box(west: F64, south: F64, east: F64, north: F64) -> Bounds {
  Bounds { low: Position { x: west, y: south }, high: Position { x: east, y: north } }
}

fn batch_of_boxes(boxes: [Bounds]) -> Batch {
  var batch = Batch()
  for feature, Bounds { low, high } in boxes {
    ring = [low, Position { x: high.x, y: low.y }, high, Position { x: low.x, y: high.y }]
    batch.add_loose(feature, Shape { rings: [ring] })
  }

  batch
}

fn city(box: Bounds, size: MapSize = 16) -> Request { Request { name: "City", box, size } }

// District 1 has two parts, district 3 has no positions, and district 4 is a line.
fn small_state() -> Atlas {
  boxes = [
    box(0.0, 0.0, 16.0, 8.0),
    box(2.0, 2.0, 4.0, 4.0),
    box(10.0, 2.0, 12.0, 4.0),
    box(4.0, 2.0, 6.0, 4.0),
    box(14.0, 1.0, 14.0, 2.0),
  ]

  Atlas([batch_of_boxes(boxes)], [[0, 1, 1, 2, 4]], 5, :planar, 16)
}

test "a box holds a district if every position of every part is inside it or on its edge" {
  var placed = small_state()
  expect placed.add_inset(city(box(2.0, 2.0, 12.0, 4.0))).rows == [1, 2]
  expect placed.add_inset(city(box(2.0, 2.0, 11.999999, 4.0))).rows == [2]
  expect placed.add_inset(city(box(-1e300, -1e300, 1e300, 1e300))).rows == [0, 1, 2, 4]

  for short in [box(4.1, 2.0, 6.0, 4.0), box(4.0, 2.1, 6.0, 4.0), box(4.0, 2.0, 6.0, 3.9)] {
    expect placed.add_inset(city(short)) fails Mistake { problem: :no_dots, .. }
  }

  expect placed.add_inset(city(box(13.0, 0.0, 15.0, 3.0))) fails Mistake { problem: :no_area, .. }
}

test "an inset is fitted to its districts, and its box is marked as far as it's in the frame" {
  var placed = small_state()
  expect placed.add_inset(city(box(3.5, 1.0, 99.0, 4.25), 20)) == Inset {
    name: "City",
    rows: [2, 4],
    frame: Frame { width: 22, height: 8 },
    scale: 2.0,
    boxes: [Rect { left: 4, top: 4, right: 18, bottom: 8 }],
  }
}

test "a box is in the file's longitudes, and is marked where its districts are drawn" {
  boxes = [box(170.0, -1.0, 180.0, 1.0), box(-180.0, -1.0, -170.0, 1.0)]
  var placed = Atlas([batch_of_boxes(boxes)], [[0, 1]], 2, :degrees, 20)
  (left, right) = (
    Rect { left: 0, top: 0, right: 11, bottom: 4 },
    Rect { left: 11, top: 0, right: 22, bottom: 4 },
  )
  expect placed.add_inset(city(box(-180.0, -200.0, 0.0, 200.0))).boxes == [right]
  expect placed.add_inset(city(box(-180.0, -90.0, 180.0, 90.0))).boxes == [left, right]
  expect placed.add_inset(city(box(180.0, -2.0, 191.0, 2.0))) fails Mistake {
    problem: :no_dots,
    ..,
  }
}

test "the same land has the scale's square times the area, far from the map's middle latitude" {
  boxes = [box(0.0, 0.0, 30.0, 50.0), box(0.0, 60.0, 10.0, 65.0)]
  var placed = Atlas([batch_of_boxes(boxes)], [[0, 1]], 2, :degrees, 3000)
  scale = placed.add_inset(city(boxes[1], 10_000)).scale
  lands = placed.survey()
  expect (F64(lands[1].room[0]) / F64(lands[0].room[1]) / (scale * scale) - 1.0).abs() < 0.01
}

fn masked_lands(take placed: Atlas, lakes: Batch, parks: Batch) -> List<Land> {
  _ = placed.add_mask([lakes], :lake)
  _ = placed.add_mask([parks], :park)
  placed.survey()
}

// The larger size takes more than one wave, so it would show a batch that's freed too soon.
test "an inset's land is that of a map of its districts alone, and the main map's is unchanged" {
  for seed in 0..12 {
    var rng = random.new(seed)
    units = if seed % 3 == 0 { Units.planar } else { Units.degrees }
    longitudes = if seed % 3 == 1 { [179_960_000, -179_980_000] } else { [-20_000, 0] }
    size = [100, 1500][seed % 2]
    [inner, lakes, parks] = List.filled_by(3, _ => random_batch(edit rng, longitudes, 20_000))
      else panic("there are three")
    around =
      batch_of_boxes([box(F64(longitudes[0]) / 1e6, 51.9, F64(longitudes[0]) / 1e6 + 0.01, 52.2)])

    whole = Atlas([around, inner], [[1], [3, 0, 2, 0]], 4, units, 300)
    var placed = whole
    expect placed.add_inset(city(box(-180.1, 51.95, 180.1, 52.1), size)).rows == [0, 2, 3]
    alone = Atlas([inner], [[2, 0, 1, 0]], 3, units, size)
    expect masked_lands(placed, lakes, parks)
      == masked_lands(whole, lakes, parks) + masked_lands(alone, lakes, parks)
  }
}
