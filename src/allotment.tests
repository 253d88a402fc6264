fn shared(rows: [List<People>]) -> List<List<Size>> {
  var owed = List.filled(rows[0].size, 0)
  rows.map(row => share_dots(row, 100, edit owed))
}

test "a lone group's dots so far are rounded to the nearest, and a half goes up" {
  expect shared([[0], [49], [1], [99], [1]]) == [[0], [0], [1], [0], [1]]
}

test "spare dots go to the groups that are owed the most, and in a tie to the earlier" {
  expect shared([[140, 270, 0, 90]]) == [[1, 3, 0, 1]]
  expect shared([[40, 40, 40]]) == [[1, 0, 0]]
  expect shared([[50, 50, 50, 50], [50, 50, 50, 50]]) == [[1, 1, 0, 0], [0, 0, 1, 1]]
  expect shared([[]]) == [[]]

  var owed = [0]
  expect share_dots([max_people], 1, edit owed) == [max_people]
}

test "a group is paid only where it has people left over" {
  expect shared([[50, 50, 50], [40, 0, 0], [0, 0, 100], [0, 0, 1]])
    == [[1, 1, 0], [0, 0, 0], [0, 0, 1], [0, 0, 1]]
}

test "a district that's a whole dot short gets it, even if no group is owed half" {
  expect shared([[234, 33, 33], [60, 10, 10], [0, 10, 10], [0, 0, 1]])
    == [[3, 0, 0], [0, 0, 0], [0, 1, 0], [0, 0, 1]]
}

test "with nothing owed, a larger group never has fewer dots" (sizes: List<u16>, step: u8) {
  groups: List<People> = sizes.map(size => People(size))
  var owed = List.filled(groups.size, 0)
  dots = share_dots(groups, Int(step) + 1, edit owed)
  for a in 0..groups.size {
    for b in 0..groups.size {
      if groups[a] > groups[b] { expect dots[a] >= dots[b] }
    }
  }
}

test "a district that's exactly full doesn't raise the scale, and one more person does" {
  expect choose_scale([Demand { people: 1000, room: 10 }], 100)
    == Scale { people_per_dot: 100, raised_by: none }
  expect choose_scale([Demand { people: 1001, room: 10 }], 100)
    == Scale { people_per_dot: 101, raised_by: 0 }
}

test "the most crowded district sets the scale" {
  demands = [2000, 9000, 3000].map(people => Demand { people, room: 10 })
  expect choose_scale(demands, 100) == Scale { people_per_dot: 900, raised_by: 1 }
}

test "a district with no room at all doesn't raise the scale, and is landless if anyone lives there" {
  demands = [0, 49, 0, 400].map(people => Demand { people, room: 0 })
  expect choose_scale(demands, 100) == Scale { people_per_dot: 100, raised_by: none }
  expect find_landless(demands) == Landless { people: 449, districts: 2, first: 1 }
  expect find_landless([demands[0], Demand { people: 400, room: 1 }]) is none
}
