// Paints rows by a visit to every pixel. That suits a strip that has too many dots to list.
import ./dot_map { Sheet }
import ./land { Span }
import ./palette
import ./ranking { Ranking }
import ./rle { Change }
import ./scan { Run }

// `row` is the one that was last painted.
pub type CrowdedRows { pub readonly row: List<Change> = [], pixels: List<u8> = [] }

pub fn CrowdedRows.new() -> CrowdedRows { CrowdedRows {} }

// Paints row y over its ground. It's in the strip that has this number.
pub fn CrowdedRows.paint(
  edit self,
  sheet: Sheet,
  ranking: Ranking,
  number: Size,
  y: Size,
  ground: [Change],
) {
  @pixels.grow_to(sheet.land.frame.width, 0)
  rle.decode(ground, edit @pixels)
  paint_every_pixel(sheet, ranking, number, u16(y), edit @pixels)
  @row.clear()
  rle.encode(@pixels, edit @row)
}

// Paints just the sheet's dots in row y, which is in this strip.
fn paint_every_pixel(sheet: Sheet, ranking: Ranking, number: Size, y: u16, edit pixels: [u8]) {
  require sheet.land.strips[number].top <= y < sheet.land.strips[number].bottom(),
    pixels.size <= scan.max_side
  claim every x, pixel in pixels {
    pixel == palette.color_with(sheet.dot_at(ranking, u16(x), y), (old pixels)[x])
  }

  strip = sheet.land.strips[number]
  spans = strip.row(y)
  for at in 0..spans.size - 1 {
    invariant every x, pixel in pixels {
      pixel == palette.color_with(
        if x < spans[at].start { sheet.dot_at(ranking, u16(x), y) } else { none },
        (old pixels)[x],
      )
    }

    Span { start, label } = spans[at]
    prove every x in Int(start)..spans[at + 1].start { land.label_in(spans, x) == label }
    :district(district) = strip.cover_of(label) else continue
    sheet.dots.paint_run(ranking, district, Run { y, start, end: spans[at + 1].start }, edit pixels)
  }
}
