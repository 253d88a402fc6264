test "hatching is diagonal, ink goes over it, and dots stay over both" {
  ink = [Rect { left: 6, top: 1, right: 10, bottom: 2 }]
  rows = List.filled_by(3, y => {
    var pixels: List<u8> = [1, 1, 1, 1, 1, 1, 1, 6, 1, 3, 255]
    draw(y, [Rect { left: 1, top: y, right: 9, bottom: y + 1 }], ink, edit pixels)
    pixels.map(pixel => " ./~^#a".get(pixel) else 'z').utf8_lossy()
  })

  expect rows == [".../../a.~z", "../../#a##z", "./../..a.~z"]
}
