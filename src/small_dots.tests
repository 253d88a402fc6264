// Returns a sheet's pixels. Each row is painted both from a list of dots and pixel by pixel, which
// have to agree.
pub fn rows_of(map: DotMap, has_borders: Bool, sheet: Size = 0) -> List<List<u8>> {
  var small = SmallDots(sheet, has_borders)
  surveyed = map.sheets[sheet].land
  List.filled_by(surveyed.frame.height, y => {
    small.paint(map, y)
    changes = copy small.row()
    small.is_crowded = not small.is_crowded
    if y == surveyed.strips[small.strip].top {
      small.listed.enter_strip(map.sheets[sheet], map.ranking, small.strip)
    }

    small.paint(map, y)
    expect small.row() == changes

    var pixels = List.filled(surveyed.frame.width, u8(255))
    rle.decode(changes, edit pixels)
    pixels
  })
}
