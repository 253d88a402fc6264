import ./outlines { Outlines }
import ./scan { Polygon }
import ./survey { Sizes }
import ./plain { World, cover_at, pixels_of, pixels_where, rectangle, small_frame }

fn room_in(outlines: Outlines) -> List<Size> { outlines.survey().room.map(room => Size(room)) }

fn Land.ends_and_covers(self, y: Size) -> List<(u16, Cover)> {
  strip = @strips[@strip_at(y)]
  spans = strip.row(y)
  expect spans[0].start == 0
  List.filled_by(spans.size - 1, at => (spans[at + 1].start, strip.cover_of(spans[at].label)))
}

fn is_strip(starts: [u16; 3], parcel: Parcel) -> Bool {
  labels = [outside, first_district, outside]
  row = List.filled_by(3, at => Span { start: starts[at], label: labels[at] })
  Strip(0, row + row, [0, 3, 6], [parcel]) is not none
}

test "a strip is refused if its spans are out of order, or stray from their parcel" {
  parcel = Parcel { district: 0, room: 3, left: 2, right: 5 }
  expect is_strip([0, 2, 5], parcel)
  expect not is_strip([0, 2, 2], parcel) and not is_strip([3, 2, 5], parcel)
  expect not is_strip([0, 1, 5], parcel) and not is_strip([0, 5, 6], parcel)
  expect not is_strip([0, 2, 5], Parcel { ..parcel, room: 0 })
}

test "masks that overlap each other don't cancel out" {
  outlines = Outlines {
    frame: small_frame,
    districts: [[rectangle(0, 0, 10, 1)]],
    lakes: [rectangle(2, 0, 5, 1), rectangle(3, 0, 6, 1)],
    parks: [rectangle(4, 0, 8, 1)],
  }

  expect outlines.survey().ends_and_covers(0)
    == [(2, :district(0)), (6, :lake), (8, :park), (10, :district(0)), (12, :outside)]
}

test "a city keeps its land inside a county, whichever comes first" {
  (county, city) = (rectangle(0, 0, 10, 10), rectangle(2, 2, 4, 4))
  expect room_in(Outlines { frame: small_frame, districts: [[county], [city]] }) == [96, 4]
  expect room_in(Outlines { frame: small_frame, districts: [[city], [county]] }) == [4, 96]
}

test "a district that's wholly under a lake has no land" {
  square = rectangle(1, 1, 4, 4)
  land = Outlines { frame: small_frame, districts: [[square]], lakes: [square] }.survey()
  expect land.room == [0] and land.usable(0) == []
}

test "of two overlapping districts of one size, the earlier has the overlap" {
  (left, right) = (rectangle(0, 0, 4, 1), rectangle(3, 0, 7, 1))
  expect room_in(Outlines { frame: small_frame, districts: [[right], [left]] }) == [4, 3]
}

test "a pixel counts once toward a district's size, however many of its parts cover it" {
  (county, city) = (rectangle(0, 0, 6, 5), rectangle(1, 1, 5, 5))
  expect room_in(Outlines { frame: small_frame, districts: [[county], [city, city]] }) == [14, 16]

  // These parts are in order of their rows and their ends. They add up to 10, and cover 7.
  parts = [rectangle(0, 0, 5, 1), rectangle(2, 0, 7, 1)]
  for (width, room) in [(6, [1, 6]), (7, [7, 0]), (8, [7, 1])] {
    districts: List<List<Polygon>> = [parts, [rectangle(0, 0, width, 1)]]
    expect room_in(Outlines { frame: small_frame, districts }) == room
  }
}

test "the survey matches a test of each pixel, however the work is divided" (world: World) {
  outlines = world.outlines()
  covers = List.filled_by(10, y => List.filled_by(12, x => cover_at(outlines, x, y)))
  small = Sizes { strip_height: 3, wave_strips: 2 }
  for sizes in [Sizes {}, small, Sizes { ..small, max_labels: 5 }] {
    land = outlines.survey(sizes)
    expect land.strips.last()?.bottom() == 10 and land.room.size == outlines.districts.size
    for y in 0..10 {
      var found = List<Cover>()
      for (end, cover) in land.ends_and_covers(y) {
        expect found.size < end and found.last() != cover
        found.grow_to(end, cover)
      }

      expect found == covers[y]
    }

    for district, room in land.room {
      pixels = pixels_where(small_frame, (x, y) => covers[y][x] == :district(u32(district)))
      expect pixels_of(land.usable(district)) == pixels and room == pixels.size
    }
  }
}
