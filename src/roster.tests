import ./outlines { inset_of }

test "a district's dots go in the last inset that holds it, or else on the main map" {
  roster =
    Roster(5, [inset_of("Metro", [1, 2, 4]), inset_of("Core", [2]), inset_of("East", [3, 4])])
  expect [0, 1, 2, 3].map(sheet => roster.rows_at_home(sheet)) == [[0], [1], [2], [3, 4]]
  expect List.filled_by(5, row => roster.inset_name(row) else "")
    == ["", "Metro", "Core", "East", "East"]
  expect [0, 1, 2].map(district => roster.row_at_home(1, district)) == [1, none, none]
}
