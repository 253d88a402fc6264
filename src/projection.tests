import random
import ./bounds { bounds_of }
import ./plain { rectangle, runs_of }

fn box(west: F64, south: F64, east: F64, north: F64) -> Shape {
  corners = [(west, north), (east, north), (east, south), (west, south)]
  Shape { rings: [corners.map(((x, y)) => Position { x, y })] }
}

fn fitted(shapes: List<Shape>, units: Units, size: MapSize) -> Projection {
  fit(shapes.filter_map(bounds_of), units, size)
}

fn Projection.place(self, shapes: [Shape], role: Role = :mask) -> List<Polygon> {
  var polygons = List<Polygon>()
  for shape in shapes {
    bounds = bounds_of(shape) else continue
    @each_showing(bounds, role, (lap, _, _) => polygons.push(@polygon_of(shape, lap)))
  }

  polygons
}

fn Projection.area_of(self, shape: Shape) -> Int {
  @place([shape]).sum(polygon => scan.area(runs_of(polygon, @frame)))
}

test "the longer side has the size that was asked for, and north is up" {
  projection = fitted([box(100.0, 100.0, 110.0, 140.0)], :planar, 80)
  expect projection.frame == Frame { width: 26, height: 86 }
  expect projection.place([box(100.0, 130.0, 105.0, 140.0)]) == [rectangle(3, 3, 13, 23)]
}

test "a square degree at 60 north covers half the pixels of one at the equator" {
  (south, north) = (box(0.0, -0.5, 1.0, 0.5), box(0.0, 59.5, 1.0, 60.5))
  projection = fitted([south, north], :degrees, 60_000)
  expect (F64(projection.area_of(north)) / F64(projection.area_of(south)) - 0.5).abs() < 0.002
}

test "a state at 60 north keeps its shape" {
  frame = fitted([box(10.0, 59.5, 12.0, 60.5)], :degrees, 1000).frame
  expect frame.width == frame.height
}

test "a state that crosses the 180th meridian is drawn in one piece" {
  (west, east) = (box(170.0, 50.0, 180.0, 55.0), box(-180.0, 50.0, -170.0, 55.0))
  projection = fitted([west, east], :degrees, 1000)
  expect projection.frame == fitted([box(0.0, 50.0, 20.0, 55.0)], :degrees, 1000).frame
  expect projection.area_of(west) == projection.area_of(east) and projection.area_of(west) > 100_000
}

test "a mask may reach far beyond the map, or miss it" {
  projection = fitted([box(0.0, 0.0, 1.0, 1.0)], :planar, 20)
  expect projection.area_of(box(-1e9, -1e9, 1e9, 1e9)) == 22 * 22
  expect projection.place([box(1e200, 0.0, 1e300, 1.0)]) == []
  expect projection.place([box(0.0, 0.0, 1e300, 1.0)]) fails :too_far
}

fn ring_shape(corners: [(F64, F64)]) -> Shape {
  Shape { rings: [corners.map(((x, y)) => Position { x, y })] }
}

test "districts that share a curved edge have no pixel in common, and no gap" (size: MapSize) {
  whole = box(-120.0, 35.0, -114.6, 39.0)
  projection = fitted([whole], :degrees, size)
  east = ring_shape([(-120.0, 39.0), (-114.6, 35.0), (-114.6, 39.0)])
  west = ring_shape([(-114.6, 35.0), (-120.0, 39.0), (-120.0, 35.0)])
  expect projection.area_of(east) + projection.area_of(west) == projection.area_of(whole)
}

test "a vast mask gets bends only near the map" {
  projection = fitted([box(10.0, 50.0, 10.0001, 50.0001)], :degrees, 60_000)
  [polygon] = projection.place([ring_shape([(-20.0, 20.0), (40.0, 80.0), (40.0, 20.0)])])
    else panic("it's on the map once")
  expect 3 < polygon.rings[0].size < 100
}

test "what can't be mapped is refused" {
  expect fitted([], :planar, 20) fails :no_area
  expect fitted([box(1.0, 1.0, 1.0, 2.0)], each(Units.all), 20) fails :no_area
  expect fitted([box(0.0, 0.0, 500_000.0, 1.0)], :degrees, 20) fails :not_degrees
  expect fitted([box(30.0, -120.0, 40.0, -110.0)], :degrees, 20) fails :not_degrees
}

test "any districts are refused, or lie wholly in the frame" (
  shapes: List<Shape>,
  units: Units,
  size: MapSize,
) {
  projection = fitted(shapes, units, size) catch _ { return }
  polygons = projection.place(shapes, :district) catch _ { return }
  for point in polygons.flat_map(polygon => polygon.rings.flat_map(ring => ring)) {
    expect 0 < point.x < projection.frame.width * 256
      and 0 < point.y < projection.frame.height * 256
  }
}

test "the sine's estimate is close at every latitude" {
  for tenths in -900..=900 {
    angle = (F64(tenths) / 10.0).to_radians()
    expect (estimate_sine(angle) - angle.sin()).abs() < 1e-15
  }
}

// A side of 8,192 millionths in 16 pixels puts half of a plane's points exactly between two steps.
test "estimated points are the exact ones, at any place and scale" (seed: u32, units: Units) {
  var rng = random.new(seed)
  side = [2, 8192, 5_000_000, 179_000_000][rng.below(4)]
  (west, south) =
    (rng.between(-360_000_000, 360_000_000 - side), rng.between(-90_000_000, 90_000_000 - side))
  bounds = Bounds {
    low: millionths(i32(west), i32(south)),
    high: millionths(i32(west + side), i32(south + side)),
  }

  // No edge counts as curved, so that even the longest are estimated.
  view = Projection { ..fit([bounds], units, [16, 60_000][rng.below(2)]), max_rise: F64.infinity() }
  var source = Points { count: 16 }, placed = Points {}, showings = 0
  source.xs = List.filled_by(16, _ => i32(west + rng.below(side + 1)))
  source.ys = List.filled_by(16, _ => i32(south + rng.below(side + 1)))
  source.make_room(16)
  source.pad_with(0)
  view.each_showing(bounds, :district, (lap, top, _) => {
    showings += 1
    view.place_inner_ring(source, lap, edit placed)
    for at in 0..16 {
      point = view.point_of(millionths(source.xs[at], source.ys[at]), lap)
      expect point == Point { x: placed.xs[at], y: placed.ys[at] }
      expect top <= scan.first_center_from(point.y)
    }
  })

  expect showings == 1
}
