import ./plain { World, cover_at, pixels_of, pixels_where, rectangle, small_frame }

fn room_in(outlines: Outlines) -> List<Size> {
  survey(outlines).usable.map(runs => scan.area(runs))
}

test "masks that overlap each other don't cancel out" {
  outlines = Outlines {
    frame: small_frame,
    districts: [[rectangle(0, 0, 10, 1)]],
    lakes: [rectangle(2, 0, 5, 1), rectangle(3, 0, 6, 1)],
    parks: [rectangle(4, 0, 8, 1)],
  }

  expect survey(outlines).rows[0].map(span => (span.end, span.cover))
    == [(2, :district(0)), (6, :lake), (8, :park), (10, :district(0)), (12, :outside)]
}

test "a city keeps its land inside a county, whichever comes first" {
  (county, city) = (rectangle(0, 0, 10, 10), rectangle(2, 2, 4, 4))
  expect room_in(Outlines { frame: small_frame, districts: [[county], [city]] }) == [96, 4]
  expect room_in(Outlines { frame: small_frame, districts: [[city], [county]] }) == [4, 96]
}

test "of two overlapping districts of one size, the earlier has the overlap" {
  (left, right) = (rectangle(0, 0, 4, 1), rectangle(3, 0, 7, 1))
  expect room_in(Outlines { frame: small_frame, districts: [[right], [left]] }) == [4, 3]
}

test "the survey matches a test of each pixel" (world: World) {
  outlines = world.outlines()
  land = survey(outlines)
  covers = List.filled_by(10, y => List.filled_by(12, x => cover_at(outlines, x, y)))
  expect land.rows.size == 10 and land.usable.size == outlines.districts.size
  for y, row in land.rows {
    var found = List<Cover>()
    for span in row {
      expect span.start == found.size and span.start < span.end and found.last() != span.cover
      found.grow_to(span.end, span.cover)
    }

    expect found == covers[y]
  }

  for district, runs in land.usable {
    expect pixels_of(runs)
      == pixels_where(small_frame, (x, y) => covers[y][x] == :district(u32(district)))
  }
}
