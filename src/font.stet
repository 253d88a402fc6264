// A fixed-width bitmap font for the legend and the insets' names.
import unicode
import unicode/wrapping

const glyph_width = 5
const glyph_height = 9  // The last two rows are below the baseline.
pub const advance = glyph_width + 1
pub const line_height = 13

// Pictures of the ASCII characters from the space on, 16 across. The last is an empty box.
const sheet: Str = embed "font.txt"
const sheet_rows: List<Text> = sheet.lines().map(row => row)
const glyphs_across = 16

pub type Glyph = Int where 0 <= it < 96
const missing: Glyph = 95

// A letter is drawn without its accents, and a character that the font lacks as a box.
pub fn glyphs_of(text: Str) -> List<Glyph> {
  unicode.nfc(text)
    .char_list()
    .flat_map(parts_of)
    .filter(c => c.is_space() or unicode.char_width(c) > 0)
    .map(glyph_of)
}

const negating_stroke = "\u{338}"

// Leaves a character whole if its parts would be misread, as ≠ would be as =, or 10⁴ as 104.
fn parts_of(character: Char) -> List<Char> {
  parts = unicode.nfkd("{character}")
  if parts.contains(negating_stroke) or unicode.category(character) is :other_number {
    return [character]
  }

  parts.char_list()
}

fn glyph_of(character: Char) -> Glyph {
  plain: Char = match character {
    ' '..='~' => character
    '\u{2010}'..='\u{2015}' => '-'
    '\u{2018}' | '\u{2019}' | '\u{2bb}' => '\''
    '\u{201c}' | '\u{201d}' => '"'
    else => if character.is_space() { ' ' } else { return missing }
  }

  Int(plain) - 32
}

// Breaks the text at its spaces, and inside any word that's longer than a row.
pub fn wrapped(text: Str, max_glyphs: Int) -> List<List<Glyph>> {
  wrapping
    .at_spaces(text, F64(max_glyphs), word => F64(glyphs_of(word).size))
    .flat_map(row => glyphs_of(row).chunks(max_glyphs).map(glyphs => copy glyphs))
}

// Calls `plot` with the x and y of each pixel of ink, from the text's top left.
pub fn draw(glyphs: [Glyph], plot: fn(Int, Int)) {
  for place, glyph in glyphs {
    (left, top) = (glyph % glyphs_across * advance, glyph / glyphs_across * (glyph_height + 1))
    for y in 0..glyph_height {
      for x in 0..glyph_width {
        if sheet_rows[top + y][left + x] == '#' { plot(place * advance + x, y) }
      }
    }
  }
}
