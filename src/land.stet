// Decides what each pixel of the map is: a district's usable land, a lake, a park or none of them.
// The work is all done on runs, so its cost follows the length of the borders and not the area.
import parallel
import ./scan { Frame, Polygon, Run }

// A district may have several polygons, and any of these polygons may overlap.
pub data Outlines {
  frame: Frame,
  districts: List<List<Polygon>>,
  lakes: List<Polygon> = [],
  parks: List<Polygon> = [],
}

pub type Cover = outside | lake | park | district(u32)

// The pixels of a row from start up to but not including end.
pub data Span { start: u16, end: u16, cover: Cover }

// Two views of the same pixels. Each row's spans go from left to right and cover it exactly once,
// and `usable` has the same spans by district.
pub type Land {
  pub readonly frame: Frame,
  pub readonly rows: List<List<Span>>,
  pub readonly usable: List<List<Run>>,
}

data Layer { cover: Cover, runs: List<Run>, area: Size }

// One of a layer's runs. Where pieces overlap, the one with the least depth shows.
data Piece { span: Span, depth: u32 }

pub fn survey(outlines: Outlines) -> Land {
  frame = outlines.frame
  var pieces = List.filled(frame.height, List<Piece>())
  for depth, layer in layers_from_top(outlines) {
    for run in layer.runs {
      span = Span { start: run.start, end: run.end, cover: layer.cover }
      pieces[run.y].push(Piece { span, depth: u32(depth) })
    }
  }

  pieces.parallel_each((_, edit row) => row.sort_by_int(piece => piece.span.start))
  rows = parallel.map(pieces, row => visible_spans(row, u16(frame.width)))

  var usable = List.filled(outlines.districts.size, List<Run>())
  for y, row in rows {
    for span in row {
      if span.cover is :district(district) {
        usable[district].push(Run { y: u16(y), start: span.start, end: span.end })
      }
    }
  }

  Land { frame, rows, usable }
}

// Masks lie over districts, and a smaller district over a larger, so that an enclave keeps its
// land.
fn layers_from_top(outlines: Outlines) -> List<Layer> {
  frame = outlines.frame
  var districts = parallel.filled_by(outlines.districts.size, district => {
    Layer(
      :district(u32(district)),
      outlines.districts[district].flat_map(part => runs_of(part, frame)),
    )
  })

  districts.sort_by_int(layer => layer.area)

  var layers = parallel.map(outlines.lakes, lake => Layer(:lake, runs_of(lake, frame)))
  layers.append(parallel.map(outlines.parks, park => Layer(:park, runs_of(park, frame))))
  layers.append(districts)
  layers
}

fn runs_of(polygon: Polygon, frame: Frame) -> List<Run> {
  var scanner = scan.Scanner(frame)
  scanner.add_polygon(polygon)
  scanner.runs
}

fn Layer.new(cover: Cover, take runs: List<Run>) -> Layer {
  area = scan.area(runs)
  Layer { cover, runs, area }
}

fn is_above(a: Piece, b: Piece) -> Bool { a.depth < b.depth }

// Sweeps across a row whose pieces are sorted by their starts. A piece that has ended stays in the
// heap until it comes to the top.
fn visible_spans(pieces: [Piece], width: u16) -> List<Span> {
  var spans = List<Span>(), started = Heap<Piece>(), next = 0, x: u16 = 0
  while x < width {
    while pieces.get(next) is some(piece) and piece.span.start <= x {
      started.push(piece, is_above)
      next += 1
    }

    while started.peek() is some(top) and top.span.end <= x { started.pop(is_above) }

    shown = started.peek()?.span else Span { start: 0, end: width, cover: :outside }
    end = min(shown.end, pieces.get(next)?.span.start else width)
    if edit spans.last() is some(last) and last.cover == shown.cover {
      last.end = end
    } else {
      spans.push(Span { start: x, end, cover: shown.cover })
    }

    x = end
  }

  spans
}
