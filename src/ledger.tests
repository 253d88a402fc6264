test "the groups' totals count every district" {
  rows = List.filled_by(200, at => "\n{at},{at % 4 * 10},10")
  allotted = allot(counts.read("id,a,b" + rows.join("")), List.filled(200, 4), 10)
  expect allotted.people == [3000, 2000] and allotted.dots == [300, 200]
}
