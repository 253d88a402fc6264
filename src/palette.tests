import ./counts { max_groups }

test "the most groups fill the palette, with no color used twice" {
  palette = choose(List.filled_by(max_groups, group => "g{group}"))
  expect palette.size == 256 and Set.of(palette.map(color => color.rgba)).size == 256
  expect palette[group_index(0)] == first_colors[0]
  expect Backdrop.all.all(part => palette[part.index()] == part.color)
}

test "a group's color can be chosen" {
  palette = choose(["a", "age>=65"], ["age>=65=#ff8000"])
  expect palette[group_index(0)..] == [first_colors[0], colors.rgb(255, 128, 0)]
}

test "a choice that's unclear, or that would hide a group, is refused" {
  expect choose(["a"], [each("red", "a=", "a=reddish", "a=transparent")]) fails :malformed(_)
  expect choose(["a"], ["b=red"]) fails :unknown_group("b")
  expect choose(["a", "b"], ["a=red", "b=#f00"]) fails :color_in_use("a")
  expect choose(["a"], ["a={Backdrop.land.color}"]) fails :color_in_use("a")
}
