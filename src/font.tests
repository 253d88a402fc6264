fn drawn(glyphs: [Glyph]) -> List<Text> {
  var rows = List.filled(glyph_height, List.filled(glyphs.size * advance, u8('.')))
  draw(glyphs, (x, y) => rows[y][x] = '#')
  rows.map(row => row.utf8_lossy())
}

// How many pixels a text has, for the tests that check that none of them is lost.
pub fn ink_in(text: Str) -> Int {
  var ink = 0
  draw(glyphs_of(text), (_, _) => ink += 1)
  ink
}

test "glyphs are drawn side by side" {
  expect drawn(glyphs_of("1p")) == [
    "..#.........",
    ".##.........",
    "..#...####..",
    "..#...#...#.",
    "..#...#...#.",
    "..#...#...#.",
    ".###..####..",
    "......#.....",
    "......#.....",
  ]
}

test "every glyph but the space has ink" {
  for glyph in 0..96 {
    expect drawn([glyph]).any(row => row.has('#')) == (glyph > 0)
  }
}

test "text outside ASCII is drawn as nearly as it can be" {
  expect glyphs_of("Doña Ana, Hawaiʻi\t18–64") == glyphs_of("Dona Ana, Hawai'i 18-64")
  expect glyphs_of("日") == [missing]
}

test "a sign that the font lacks isn't drawn as its opposite, or as another number" {
  expect glyphs_of(each("≠", "=\u{338}")) == [missing]
  expect glyphs_of(each("10⁴", "10½")) == glyphs_of("10") + [missing]
}

test "every number and mathematical sign is drawn with its own meaning, or as boxes" {
  for code in 0..u32(0x11_0000) {
    character = Char.of(code) else continue
    kind = unicode.category(character)
    if kind is not :decimal_number | :other_number | :math_symbol { continue }
    glyphs = glyphs_of("{character}")
    expect glyphs_of(unicode.nfd("{character}")) == glyphs
    if glyphs.all(glyph => glyph == missing) { continue }

    shown = glyphs.map(glyph => u8(glyph + 32)).utf8_lossy()
    if kind is :math_symbol {
      expect shown == unicode.nfkc("{character}")
    } else {
      expect unicode.digit_value(character) is some(digit) and shown == "{digit}"
    }
  }
}

test "any text can be drawn" (text: Text) { expect drawn(glyphs_of(text)).size == glyph_height }
