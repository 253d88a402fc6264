test "an inset has a name, a box and perhaps a size" {
  box = Bounds { low: Position { x: -88.6, y: 40.0 }, high: Position { x: -87.0, y: 1e3 } }
  expect read_requests(["Port Ann=-88.6,40,-87,1e3,60000", " a=b, c = -88.6, 40, -87, 1000"], 4001)
    == [
      Request { name: "Port Ann", box, size: 60_000 },
      Request { name: "a=b, c", box, size: 2000 },
    ]
}

test "an inset's size is by default half of the map's, and at least 16" {
  (map_size, size) = each((16, 16), (33, 16), (35, 17), (60_000, 30_000))
  expect read_requests(["City=0,0,1,1"], map_size)[0].size == size
}

fn expect_refused(numbers: [Text], problem: Problem) {
  for written in numbers {
    expect read_requests(["Town=0,0,1,1", "City={written}"], 100) fails Mistake {
      inset: "City",
      problem: found,
    } and found == problem
  }
}

test "a mistake in an inset's numbers names it" {
  expect_refused(["", "0,0,1", "0,0,1,1,16,16", "0,,1,1", "0,0,x,1"], :malformed)
  expect_refused(["nan,0,1,1", "0,0,inf,1", "0,0,1,1e999"], :malformed)
  expect_refused(["1,0,1,1", "2,0,1,1", "-0,0,0,1"], :west_not_below)
  expect_refused(["0,1,1,1", "0,2,1,1"], :south_not_below)
  expect_refused(
    ["15", "60001", "-16", "16.5", "", "9".repeat(30)].map(size => "0,0,1,1,{size}"),
    :bad_size,
  )
}

test "an inset needs a name of its own" {
  expect read_requests(["0,0,1,1"], 100) fails Mistake { inset: "0,0,1,1", problem: :malformed }
  expect read_requests([each("", " ", "\u{a0}") + "=0,0,1,1"], 100) fails Mistake {
    problem: :blank_name,
    ..,
  }

  expect read_requests(["City=0,0,1,1", "Town=0,0,1,1", "City =2,2,3,3"], 100) fails Mistake {
    inset: "City",
    problem: :repeated_name,
  }
}
