test "a district's dots are rounded to the nearest, and a half goes up" {
  expect [0, 49, 50, 149, 150].map(people => dots_for(people, 100)) == [0, 0, 1, 1, 2]
}

test "spare dots go to the groups with the most people left over" {
  expect share_dots([140, 270, 0, 90], 100) == [1, 3, 0, 1]
  expect share_dots([40, 40, 40], 100) == [1, 0, 0]
  expect share_dots([50, 50, 50, 50], 100) == [1, 1, 0, 0]
  expect share_dots([], 100) == []
  expect share_dots([max_people], 1) == [max_people]
}

test "a larger group never has fewer dots" (sizes: List<u16>, step: u8) {
  groups: List<People> = sizes.map(size => People(size))
  dots = share_dots(groups, Int(step) + 1)
  for a in 0..groups.size {
    for b in 0..groups.size {
      if groups[a] > groups[b] { expect dots[a] >= dots[b] }
    }
  }
}

test "a district that's exactly full doesn't raise the scale, and one more dot does" {
  expect choose_scale([Demand { people: 1049, room: 10 }], 100)
    == Scale { people_per_dot: 100, raised_by: none }
  expect choose_scale([Demand { people: 1050, room: 10 }], 100)
    == Scale { people_per_dot: 101, raised_by: 0 }
}

test "the most crowded district sets the scale" {
  demands = [2000, 9000, 3000].map(people => Demand { people, room: 10 })
  expect choose_scale(demands, 100) == Scale { people_per_dot: 858, raised_by: 1 }
}

test "a district with no room at all doesn't raise the scale, and is landless if anyone lives there" {
  demands = [0, 49, 0, 400].map(people => Demand { people, room: 0 })
  expect choose_scale(demands, 100) == Scale { people_per_dot: 100, raised_by: none }
  expect find_landless(demands) == Landless { people: 449, districts: 2, first: 1 }
  expect find_landless([demands[0], Demand { people: 400, room: 1 }]) is none
}
