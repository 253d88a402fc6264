// Paints a sheet's rows from the top down, with dots that are grown from the small ones.
import ./dot_map { DotMap }
import ./rle { Change }
import ./scan { Rect }
import ./small_dots { SmallDots }
import ./squares { DotSize }

pub type LargeDots {
  size: DotSize,
  clearings: List<Rect>,           // No square spreads to these.
  recent: List<squares.Row> = [],  // The rows just above `next_row`, going up.
  next_row: Size = 0,
  pixels: List<u8> = [],
  pub readonly row: List<Change> = [],  // The one that was last painted.
}

pub fn LargeDots.new(size: DotSize, take clearings: List<Rect>) -> LargeDots {
  LargeDots { size, clearings }
}

pub fn LargeDots.paint(edit self, edit small: SmallDots, map: DotMap, y: Size) {
  // Squares reach down from earlier rows, even from those of another section.
  for row in max(@next_row, y + 1 - @size)..=y { @add_recent(edit small, map, row) }
  @pixels.grow_to(map.sheets[small.sheet].land.frame.width, 0)
  squares.enlarge(@recent, @size, edit @pixels)
  squares.trim(@recent[0].pixels, y, @clearings, edit @pixels)
  @row.clear()
  rle.encode(@pixels, edit @row)
}

// Paints row y with small dots, and keeps it in place of the row that's now out of reach.
fn LargeDots.add_recent(edit self, edit small: SmallDots, map: DotMap, y: Size) {
  small.paint(map, y)
  surveyed = map.sheets[small.sheet].land
  if @recent.size < @size { @recent.push(squares.Row(surveyed.frame.width)) }
  @recent.rotate_right(1)
  rle.decode(small.row(), edit @recent[0].pixels)
  squares.find_owners(surveyed.strips[small.strip], y, edit @recent[0].owners)
  @next_row = y + 1
}
