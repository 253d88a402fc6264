// Scan converts the districts and masks, and decides which of them has each pixel.
//
// It works down the map in waves. A wave scans the layers that begin in its rows, and then finishes
// its strips, so only a small part of the layers' runs is in memory at once.
import parallel
import ./land { Land, Parcel, Span, Strip, first_district }
import ./scan { Frame, PackedRun, Scanner, end_of, start_of, y_of }
import ./sweep { Layer, Piece, layer_of, piece_of }

// The layers are numbered: first the districts, then the lakes and then the parks. None has a pixel
// above its row in `tops`. A layer may have several polygons, and any of those may overlap.
pub data Layers { frame: Frame, districts: Size, lakes: Size, tops: List<u16> }

// These change only how the work is divided, and tests make them small.
pub data Sizes { strip_height: Size = 64, wave_strips: Size = 16, max_labels: Size = 1 << 16 }

const bundles_per_wave = 32

// Masks lie over districts, and a district's depth is its area, so that an enclave keeps its land.
const lake_depth = -2
const park_depth = -1

// Some layers' runs, and their portions in each strip from `first_strip` on. `row_counts` has the
// number of runs in each row from its top.
data Bundle {
  first_strip: Size,
  runs: List<PackedRun>,
  portions: List<List<Portion>> = [],
  row_counts: List<u32> = [],
}

// A layer's runs start..end are those in one strip and the row above it. They're in the columns
// left..right, and the middle one starts at `middle`.
data Portion { layer: Layer, start: Size, end: Size, left: u16, middle: u16, right: u16 }

// `scan_layer` gives one layer's polygons from the source to a scanner. After each wave, `release`
// is told a row, and every layer whose top is above that has been scanned.
pub fn survey<S: Any>(
  layers: Layers,
  edit source: S,
  scan_layer: pure fn(S, Size, edit Scanner),
  release: fn(edit S, Size),
  sizes: Sizes = Sizes {},
) -> Land {
  (frame, strip_height) = (layers.frame, sizes.strip_height)
  wave_height = strip_height * sizes.wave_strips
  var waves = List.filled(frame.height.ceil_div(wave_height), List<u32>())
  for number, top in layers.tops {
    if top < frame.height { waves[Int(top) / wave_height].push(u32(number)) }
  }

  // The wave's own bundles come last in `live`. Those before them are what earlier waves left over.
  var strips = List<Strip>(), live = List<Bundle>()
  var buffers = List.filled(bundles_per_wave, List<PackedRun>())
  for wave_number, wave in waves {
    first = wave_number * sizes.wave_strips
    end = min(first + sizes.wave_strips, frame.height.ceil_div(strip_height))
    groups = wave.chunks(wave.size / bundles_per_wave + 1).list()
    older = live.size
    for at in 0..groups.size {
      live.push(Bundle { first_strip: first, runs: buffers[at].take() })
    }

    live[older..].parallel_each((at, edit bundle) => {
      var scanner = Scanner(frame, first * strip_height, bundle.runs.take())
      for number in groups[at] {
        start = scanner.runs().size
        scan_layer(source, number, edit scanner)
        bundle.add_portions(layers, number, edit scanner.runs()[start..], start, strip_height)
      }

      bundle.runs = scanner.into_buffer()
    })

    release(edit source, end * strip_height)
    finished = parallel.filled_by(end - first, at => {
      gather(live, first + at, strip_height, frame).into_strips(u16(frame.width), sizes.max_labels)
    })

    for some_strips in take finished { strips.append(some_strips) }
    left_over = parallel.map(live[older..], bundle => bundle.remainder(end))
    for at, bundle in take live.split_off(older) { buffers[at] = bundle.runs }
    live.append(left_over)
    live.retain(bundle => bundle.first_strip + bundle.portions.size > end)
  }

  Land(frame, strips, layers.districts)
}

// Returns a copy that has only the runs for the strips from this one on.
fn Bundle.remainder(self, strip: Size) -> Bundle {
  skipped = min(strip - @first_strip, @portions.size)
  var runs = List<PackedRun>(), portions = List.filled(skipped, List<Portion>())
  runs.reserve_exact(
    @portions[skipped..].sum(all => all.sum(portion => portion.end - portion.start))
  )
  for all in @portions[skipped..] {
    portions.push(all.map(portion => {
      start = runs.size
      runs.extend(@runs[portion.start..portion.end])
      Portion { ..portion, start, end: runs.size }
    }))
  }

  Bundle { first_strip: @first_strip, runs, portions, row_counts: @row_counts }
}

// Cuts up one layer's runs, which start at `offset` among the bundle's.
simd fn Bundle.add_portions(
  edit self,
  layers: Layers,
  number: u32,
  edit runs: [PackedRun],
  offset: Size,
  strip_height: Size,
) {
  if runs.is_empty() { return }

  var area: u64 = 0, left = u32.max_value(), right: u32 = 0, disorder: u64 = 0
  for run in runs {
    (start, end) = (u32.wrap(run) & 0xffff, u32.wrap(run) >> 16)
    (area, left, right) = (area + u64(end - start), min(left, start), max(right, end))
  }

  // Only a layer of several polygons can have runs that are out of order, or that overlap.
  for at in 1..runs.size { disorder |= first_pixel(runs[at]) -% end_pixel(runs[at - 1]) }
  if (disorder >> 63) != 0 {
    runs.sort_by_int(run => Int(first_pixel(run)))
    area = area_covered(runs)
  }

  layer = Layer { depth: layers.depth_of(number, Int(area)), number }
  last_strip = (Int(y_of(runs[runs.size - 1])) + 1) / strip_height
  @portions.grow_to(last_strip + 1 - @first_strip, [])
  @row_counts.grow_to(@portions.size * strip_height, 0)
  edit counts = @row_counts[..]
  first_row = @first_strip * strip_height
  for run in runs {
    edit count = counts[Int(run >> 32) - first_row]
    count += 1
  }

  var end = 0
  for strip in Int(y_of(runs[0])) / strip_height..=last_strip {
    var start = end
    while start > 0 and Int(y_of(runs[start - 1])) + 1 == strip * strip_height { start -= 1 }
    bottom = (strip + 1) * strip_height
    end = if strip == last_strip {
      runs.size
    } else {
      end + runs[end..].partition_point(run => y_of(run) < bottom)
    }

    if start == end { continue }
    @portions[strip - @first_strip].push(Portion {
      layer,
      start: offset + start,
      end: offset + end,
      left: u16(left),
      middle: start_of(runs[(start + end) / 2]),
      right: u16(right),
    })
  }
}

// These number the pixels by rows.
inline fn first_pixel(run: PackedRun) -> u64 { (u64(y_of(run)) << 16) | start_of(run) }
inline fn end_pixel(run: PackedRun) -> u64 { (u64(y_of(run)) << 16) | end_of(run) }

// Counts each pixel once. The runs are in the order of their first pixels.
fn area_covered(runs: [PackedRun]) -> u64 {
  var area: u64 = 0, reached: u64 = 0
  for run in runs {
    start = max(reached, first_pixel(run))
    reached = max(reached, end_pixel(run))
    area += reached - start
  }

  area
}

fn Layers.depth_of(self, number: Size, area: Int) -> Int {
  if number < @districts { return area }
  if number < @districts + @lakes { lake_depth } else { park_depth }
}

// The pieces of a strip and the row above it, by rows. Their layers are indexes into `layers`,
// which has one for each label that isn't a district's, and then one for each parcel.
type Rows {
  top: Size,
  pieces: List<Piece>,
  ends: List<Int>,
  layers: List<Layer>,
  parcels: List<Parcel>,
}

simd fn gather(bundles: [Bundle], strip: Size, strip_height: Size, frame: Frame) -> Rows {
  require strip_height < 256

  top = strip * strip_height
  bottom = min(top + strip_height, frame.height)

  // A run's row is found from the low byte of its y.
  above = u8.wrap(top - 1)
  var all = List<(Portion, [PackedRun])>(), ends = [0; 256]
  all.reserve_exact(
    bundles.sum(bundle => bundle.portions.get(strip - bundle.first_strip)?.size else 0)
  )
  for bundle in bundles {
    for portion in bundle.portions.get(strip - bundle.first_strip) else continue {
      all.push((portion, bundle.runs[portion.start..portion.end]))
    }

    for row in 0..=bottom - top {
      ends[row] += bundle.row_counts.get(top - 1 + row - bundle.first_strip * strip_height) else 0
    }
  }

  // Each row's end begins at its start, and moves on as its pieces are filled in.
  var total = 0
  for edit end in ends { total += replace(edit end, total) }
  var pieces = List.filled(total, Piece(0)), parcels = List<Parcel>()
  var layers = [0, lake_depth, park_depth, 0].map(depth => Layer { depth, number: 0 })

  parcels.reserve_exact(all.size)
  layers.reserve_exact(all.size)

  // Taking the layers from left to right leaves each row nearly sorted.
  var order = List.filled_by(all.size, at => (all[at].0.middle, u32(at)))
  order.sort_by_int(((middle, _)) => middle)
  for place, (_, at) in order {
    if order.get(place + 3) is some((_, later)) {
      for line in 0..8 { all[later].1.prefetch(8 * line) }
    }

    (Portion { layer, left, right, .. }, runs) = all[at]
    var index = u32(if layer.depth == lake_depth { land.lake } else { land.park })
    if layer.depth >= 0 {
      index = u32(layers.size)
      layers.push(layer)
      parcels.push(Parcel { district: layer.number, room: 0, left, right })
    }

    for run in runs {
      edit end = ends[u8.wrap(y_of(run)) -% above]
      pieces[end] = piece_of(run, index)
      end += 1
    }
  }

  Rows { top, pieces, ends: copy ends[..bottom - top + 1], layers, parcels }
}

inline fn Rows.sweep_each(edit self, width: u16, visit: fn([Piece])) {
  var hidden = List<Piece>(), shown = List<Piece>(), start = 0
  for end in @ends {
    edit pieces = @pieces[start..end]
    sweep.sort(edit pieces)
    shown.grow_to(sweep.room_for(pieces), 0)
    count = sweep.cross(pieces, @layers, width, edit hidden, edit shown)
    visit(shown[..count])
    start = end
  }
}

// The layers' indexes serve as labels. If there are too many for that, each row is a strip by
// itself, since one row can't show more districts than there are labels.
simd fn Rows.into_strips(take self, width: u16, max_labels: Size) -> List<Strip> {
  if @layers.size <= max_labels {
    var builder = Builder(@top, @parcels.take())
    builder.spans.reserve_exact(@pieces.size + @pieces.size / 2 + 3 * @ends.size)
    @sweep_each(width, row => builder.add_row(row, width))
    return [builder.finish()]
  }

  var rows = List<List<Piece>>()
  @sweep_each(width, row => rows.push(copy row))
  List.filled_by(rows.size - 1, at => lone_row(@top + at, rows[at], rows[at + 1], @parcels, width))
}

fn lone_row(y: Size, above: [Piece], row: [Piece], parcels: [Parcel], width: u16) -> Strip {
  var labels = Map<u32, u32>()
  for label in 0..first_district { labels[u32(label)] = u32(label) }
  for piece in row { _ = labels.get_or_insert(layer_of(piece), u32(labels.size)) }

  var builder =
    Builder(y, labels.keys()[first_district..].map(layer => parcels[layer - first_district]))
  for pieces in [above, row] {
    builder.add_row(
      pieces.map(piece => piece_of(piece, labels.get(layer_of(piece)) else u32(land.stranger))),
      width,
    )
  }

  builder.finish()
}

// A strip's parts so far. `rooms` counts each label's pixels.
type Builder {
  top: Size,
  spans: List<Span> = [],
  row_starts: List<u32> = [0],
  parcels: List<Parcel>,
  rooms: List<u32>,
}

fn Builder.new(top: Size, take parcels: List<Parcel>) -> Builder {
  require first_district + parcels.size <= 1 << 16

  rooms = List.filled(first_district + parcels.size, u32(0))
  Builder { top, parcels, rooms }
}

// The pieces' layers are labels.
simd fn Builder.add_row(edit self, row: [Piece], width: u16) {
  first = @spans.size
  @spans.grow_by(row.size, Span { start: 0, label: 0 })
  edit spans = @spans[first..first + row.size]
  edit rooms = @rooms[..]
  var end = u32(width)
  for at, piece in reverse row {
    rooms[layer_of(piece)] += end - u32(start_of(piece))
    end = start_of(piece)
    spans[at] = Span { start: start_of(piece), label: u16(layer_of(piece)) }
  }

  // The first row is the one above the strip.
  if @row_starts.size == 1 { rooms.fill(0) }
  @spans.push(Span { start: width, label: land.outside })
  @row_starts.push(u32(@spans.size))
}

fn Builder.finish(take self) -> Strip {
  for at, edit parcel in @parcels { parcel.room = @rooms[first_district + at] }
  @spans.shrink_to_fit()
  @parcels.shrink_to_fit()
  Strip(@top, take @spans, take @row_starts, take @parcels)
    else panic("a sweep leaves its spans in order, and within their parcels")
}
