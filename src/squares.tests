import ./outlines { Outlines }
import ./plain { rectangle }
import ./scan { Frame }

const signs = " ./~^#abc"

// Each character of `lands` names its pixel's owner.
fn enlarged(dots: [Text], lands: [Text], size: DotSize) -> List<Text> {
  var rows = List<Row>()
  List.filled_by(dots.size, y => {
    var pixels = dots[y].bytes.map(sign => u8(signs.find(sign) else panic("it's a sign")))
    rows.insert(0, Row { pixels, owners: lands[y].bytes.map(owner => u32(owner)) })
    enlarge(rows, size, edit pixels)
    pixels.map(pixel => signs[pixel]).utf8_lossy()
  })
}

test "a dot with room is a square whose top left is its own pixel, in any column" {
  (size, left) = (each(1, 2, 3, 4), each(0, 60, 62, 63, 64, 127, 130))
  line = "/".repeat(134)
  rows = List.filled_by(6, y => if y == 1 { line[..left] + "b" + line[left + 1..] } else { line })
  expect enlarged(rows, List.filled(6, line), size) == List.filled_by(6, y => {
    if 1 <= y <= size { line[..left] + "b".repeat(size) + line[left + size..] } else { line }
  })
}

test "a square stays off a lake and another district, and ends with its sheet" {
  lands: List<Text> = ["1~112222", "1~112222", "11222222"]
  expect enlarged(["a~....b.", ".~......", "........"], lands, 4)
    == ["a~aa..bb", "a~aa..bb", "aa....bb"]
  expect enlarged(["a", "."], ["1", "1"], 4) == ["a", "a"]
}

test "a pixel in two squares goes to the nearer dot, and in a tie to the lower" {
  lands: List<Text> = List.filled(4, "11111")
  expect enlarged(["abc..", ".....", ".....", "....."], lands, 2)
    == ["abcc.", "abcc.", ".....", "....."]
  expect enlarged([".a...", "b....", ".....", "....."], lands, 3)
    == [".aaa.", "bbaa.", "bbba.", "bbb.."]
}

test "a pixel's owner is its district, unless it's under a mask" {
  outlines = Outlines {
    frame: Frame { width: 8, height: 1 },
    districts: [[rectangle(4, 0, 8, 1)], [rectangle(1, 0, 4, 1)]],
    lakes: [rectangle(2, 0, 3, 1)],
    parks: [rectangle(5, 0, 6, 1)],
  }

  var owners = List.filled(8, u32(7))
  find_owners(outlines.survey().strips[0], 0, edit owners)
  expect owners == [nobody, 1, nobody, 1, 0, nobody, 0, 0]
}
