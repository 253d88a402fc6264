test "each group has its items in order, and may be empty" {
  grouped = group([31, 10, 32, 11, 33], 5, 0, number => number / 10, number => number % 10)
  expect List.filled_by(grouped.size(), at => "{grouped.at(at)}")
    == ["[]", "[0, 1]", "[]", "[1, 2, 3]", "[]"]
}
