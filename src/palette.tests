import ./counts { max_groups }

test "the most groups fill the palette, with no color used twice" {
  palette = choose(List.filled_by(max_groups, group => "g{group}"))
  expect palette.size == 256 and Set.of(palette.map(color => color.rgba)).size == 256
  expect palette[group_index(0)] == first_colors[0]
  expect Backdrop.all.all(part => palette[part.index()] == part.color)
}
