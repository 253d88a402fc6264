// Scan converts the districts and masks, and decides which of them has each pixel.
//
// It works down the map in waves. A wave scans the layers that begin in its rows, and then finishes
// its strips, so only a small part of the layers' runs is in memory at once.
import parallel
import ./land { Land, Parcel, Span, Strip, first_district }
import ./scan { Frame, Run, Scanner }
import ./sweep { Piece, Sweep, Visible }

// The layers are numbered: first the districts, then the lakes and then the parks. None has a pixel
// above its row in `tops`. A layer may have several polygons, and any of those may overlap.
pub data Layers { frame: Frame, districts: Size, lakes: Size, tops: List<u16> }

// These change only how the work is divided, and tests make them small.
pub data Sizes { strip_height: Size = 64, wave_strips: Size = 32, max_labels: Size = 1 << 16 }

const batches_per_wave = 32

// Where layers overlap, the one with the lesser depth shows, or else the earlier. Masks lie over
// districts, and a district's depth is its area, so that an enclave keeps its land.
data Layer { number: u32, depth: Int }

const lake_depth = -2
const park_depth = -1

inline fn Layer.is_above(self, other: Layer) -> Bool {
  @depth < other.depth or (@depth == other.depth and @number < other.number)
}

// Some layers' runs in one strip and the row above it. Each portion's runs follow the last one's.
data Cutting { portions: List<Portion> = [], runs: List<Run> = [] }
data Portion { layer: Layer, end: Size }

// `scan_layer` gives one layer's polygons to a scanner.
pub fn survey(
  layers: Layers,
  scan_layer: pure fn(Size, edit Scanner),
  sizes: Sizes = Sizes {},
) -> Land {
  frame = layers.frame
  wave_height = sizes.strip_height * sizes.wave_strips
  var waves = List.filled(frame.height.ceil_div(wave_height), List<u32>())
  for number, top in layers.tops {
    if top < frame.height { waves[Int(top) / wave_height].push(u32(number)) }
  }

  var pending = List.filled(frame.height.ceil_div(sizes.strip_height), List<Cutting>())
  var strips = List<List<Strip>>()
  for wave in waves {
    first = strips.size
    batches = wave.chunks(wave.size / batches_per_wave + 1).list()
    scanned = parallel.map(batches, batch => {
      var scanner = Scanner(frame), cuttings = List<Cutting>()
      for number in batch {
        scanner.runs.clear()
        scan_layer(number, edit scanner)
        layer = Layer { number, depth: layers.depth_of(number, scanner.runs) }
        cut(layer, edit scanner.runs, first, sizes.strip_height, edit cuttings)
      }

      cuttings
    })

    for cuttings in take scanned {
      for at, cutting in take cuttings {
        if first + at < pending.size { pending[first + at].push(cutting) }
      }
    }

    finished = parallel.filled_by(min(sizes.wave_strips, pending.size - first), at => {
      top = (first + at) * sizes.strip_height
      rows = gather(pending[first + at], top, min(top + sizes.strip_height, frame.height))
      rows.into_strips(u16(frame.width), sizes.max_labels)
    })

    for at in 0..finished.size { pending[first + at] = [] }
    strips.append(finished)
  }

  var all = List<Strip>()
  for some_strips in take strips { all.append(some_strips) }
  Land(frame, all, layers.districts)
}

fn Layers.depth_of(self, number: Size, runs: [Run]) -> Int {
  if number < @districts { return scan.area(runs) }
  if number < @districts + @lakes { lake_depth } else { park_depth }
}

// Adds a layer's runs to the cuttings of the strips from `first_strip` on.
fn cut(
  layer: Layer,
  edit runs: [Run],
  first_strip: Size,
  strip_height: Size,
  edit cuttings: List<Cutting>,
) {
  if not runs.is_sorted_by(run => run.y) { runs.sort_by_int(run => run.y) }
  if runs.is_empty() { return }

  last_strip = (Int(runs[runs.size - 1].y) + 1) / strip_height
  cuttings.grow_to(last_strip + 1 - first_strip, Cutting {})
  var end = 0
  for strip in Int(runs[0].y) / strip_height..=last_strip {
    var start = end
    while start > 0 and Int(runs[start - 1].y) + 1 == strip * strip_height { start -= 1 }
    end += runs[end..].partition_point(run => run.y < (strip + 1) * strip_height)
    if start == end { continue }
    edit cutting = cuttings[strip - first_strip]
    cutting.runs.extend(runs[start..end])
    cutting.portions.push(Portion { layer, end: cutting.runs.size })
  }
}

// The pieces of a strip and the row above it, by rows. Their layers are indexes into `layers`,
// which begins with one for each label that isn't a district's.
type Rows { top: Size, pieces: List<Piece>, ends: List<Size>, layers: List<Layer> }

data LayerRuns { layer: Layer, runs: [Run] }

simd fn gather(cuttings: [Cutting], top: Size, bottom: Size) -> Rows {
  var portions = List<LayerRuns>(), ends = List.filled(bottom - top + 1, Size(0))
  for cutting in cuttings {
    for run in cutting.runs { ends[run.y + 1 - top] += 1 }
    var start = 0
    for portion in cutting.portions {
      portions.push(LayerRuns { layer: portion.layer, runs: cutting.runs[start..portion.end] })
      start = portion.end
    }
  }

  // Each row's end begins at its start, and moves on as its pieces are filled in.
  var total = 0
  for edit end in ends { total += replace(edit end, total) }
  var pieces = List.filled(total, Piece { start: 0, end: 0, layer: 0 })
  var layers = [0, lake_depth, park_depth, 0].map(depth => Layer { number: 0, depth })

  // Taking the layers from left to right leaves each row nearly sorted.
  var order = List.filled_by(
    portions.size,
    at => (portions[at].runs[portions[at].runs.size / 2].start, u32(at)),
  )
  order.sort_by_int(((start, _)) => start)
  for (_, at) in order {
    LayerRuns { layer, runs } = portions[at]
    if layer.depth >= 0 { layers.push(layer) }
    index = if layer.depth >= 0 {
      u32(layers.size - 1)
    } else {
      u32(if layer.depth == lake_depth { land.lake } else { land.park })
    }

    for run in runs {
      edit end = ends[run.y + 1 - top]
      pieces[end] = Piece { start: run.start, end: run.end, layer: index }
      end += 1
    }
  }

  Rows { top, pieces, ends, layers }
}

inline fn Rows.sweep_each(edit self, width: u16, visit: fn([Visible])) {
  var sweeper = Sweep(width), start = 0
  layers = @layers[..]
  for end in @ends {
    sweep.sort(edit @pieces[start..end])
    sweeper.cross(@pieces[start..end], (a, b) => layers[a].is_above(layers[b]))
    visit(sweeper.shown())
    start = end
  }
}

// The layers' indexes serve as labels. If there are too many for that, each row is a strip by
// itself, since one row can't show more districts than there are labels.
simd fn Rows.into_strips(take self, width: u16, max_labels: Size) -> List<Strip> {
  districts = @layers[first_district..].map(layer => layer.number)
  if @layers.size <= max_labels {
    var strip = empty_strip(@top, districts)
    strip.spans.reserve(@pieces.size + @pieces.size / 8)
    @sweep_each(width, row => add_row(row, width, edit strip))
    strip.spans.shrink_to_fit()
    return [strip]
  }

  var rows = List<List<Visible>>()
  @sweep_each(width, row => rows.push(copy row))
  List.filled_by(rows.size - 1, at => lone_row(@top + at, rows[at], rows[at + 1], districts, width))
}

fn lone_row(y: Size, above: [Visible], row: [Visible], districts: [u32], width: u16) -> Strip {
  var labels = Map<u32, u32>()
  for label in 0..first_district { labels[u32(label)] = u32(label) }
  for item in row { _ = labels.get_or_insert(item.layer, u32(labels.size)) }

  shown = labels.keys()[first_district..].map(layer => districts[layer - first_district])
  var strip = empty_strip(y, shown)
  for items in [above, row] {
    labeled =
      items.map(item => Visible { ..item, layer: labels.get(item.layer) else u32(land.stranger) })
    add_row(labeled, width, edit strip)
  }

  strip
}

fn empty_strip(top: Size, districts: [u32]) -> Strip {
  parcels = districts.map(district => Parcel { district, room: 0, left: u16.max_value(), right: 0 })
  Strip { top, spans: [], row_starts: [0], parcels }
}

// The first row that's added is the one above the strip, so it doesn't count toward the parcels.
simd fn add_row(row: [Visible], width: u16, edit strip: Strip) {
  first = strip.spans.size
  strip.spans.grow_by(row.size + 1, Span { start: width, label: land.outside })
  edit spans = strip.spans[first..]
  for at, item in row {
    spans[at] = Span { start: item.start, label: u16(item.layer) }
  }

  if strip.row_starts.size > 1 {
    edit parcels = strip.parcels[..]
    for at in 0..row.size {
      edit parcel = parcels.get(Int(spans[at].label) - first_district) else continue
      (start, end) = (spans[at].start, spans[at + 1].start)
      parcel.room += end - start
      (parcel.left, parcel.right) = (min(parcel.left, start), max(parcel.right, end))
    }
  }

  strip.row_starts.push(u32(strip.spans.size))
}
