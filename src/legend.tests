import ./scan { Side }

fn Panel.count_of(self, color: u8) -> Int { @rows.sum(row => row.count(pixel => pixel == color)) }

test "no text is cut off or overdrawn, at any width" (name: Text, repeats: u8, map_width: Side) {
  text = "{name.repeat(repeats % 32)}: 5 dots"
  panel = draw([Line { text }, Line { text, group: 3 }], map_width)
  expect panel.width >= map_width
  expect panel.count_of(Backdrop.text.index()) == (4 + 1) * font.ink_in(text)
  expect panel.count_of(palette.group_index(3)) == 7 * 7
}

test "the legend grows with the map" {
  panel = draw([Line { text: "1 dot = 100 people" }, Line { text: "All", group: 0 }], 2002)
  expect panel.height() == 3 * panel.rows.size
  for y in 0..panel.height() {
    var pixels = List.filled(2002, u8(255))
    rle.decode(panel.row(y), edit pixels)
    expect pixels == List.filled_by(2002, x => panel.rows[y / 3][x / 3])
  }
}
