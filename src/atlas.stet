// Places the files' shapes on the main map and its insets, and gives them to the survey. A shape's
// points are only projected as it's scanned, so they're never all in memory in that form.
import parallel
import cpu/simd512
import ./bounds { Bounds }
import ./geojson { Position }
import ./insets { Inset, Mistake, Request }
import ./land { Land }
import ./projection { MapSize, Projection, Role, Units }
import ./scan { Frame, Scanner }
import ./shapes { Batch }
import ./survey { Layers }

// A shape where it shows on the map, with one of the projection's laps. It has no pixel above the
// row `top`, and if it `is_inner`, it's wholly in the frame.
data Placement { batch: u32, entry: u32, top: u16, lap: u8, is_inner: Bool }

// What's on the main map, or on one inset. The placements are in the order of their layers, and
// layer k's begin at starts[k].
type Chart {
  view: Projection,
  placements: List<Placement>,
  starts: List<u32>,
  districts: Size,
  lakes: Size = 0,
}

// The main map's chart is the first.
pub type Atlas { units: Units, batches: List<Batch>, charts: List<Chart> }

// `owners` has the district of each feature of each batch.
pub fn Atlas.new(
  take batches: List<Batch>,
  owners: [List<u32>],
  districts: Size,
  units: Units,
  size: MapSize,
) -> Atlas {
  view = projection.fit(parallel.map(batches, batch => extent_of(batch)).flatten(), units, size)
  placed = parallel.filled_by(batches.size, at => place(view, batches[at], at, :district))

  // Each start begins at its district's end, and moves back as the placements are filled in.
  var starts = List.filled(districts + 1, u32(0))
  for number, in_batch in placed {
    for (_, feature) in in_batch { starts[owners[number][feature]] += 1 }
  }

  for district in 0..districts { starts[district + 1] += starts[district] }
  blank = Placement { batch: 0, entry: 0, top: 0, lap: 0, is_inner: false }
  var placements = List.filled(starts[districts], blank)
  for number, in_batch in placed {
    for (placement, feature) in in_batch {
      edit start = starts[owners[number][feature]]
      start -= 1
      placements[start] = placement
    }
  }

  Atlas { units, batches, charts: [Chart { view, placements, starts, districts }] }
}

pub fn Atlas.frame(self) -> Frame { @charts[0].view.frame }

// Returns the furthest west and north of each district's positions, as the file writes them.
pub fn Atlas.corners(self) -> List<Position?> {
  whole = @charts[0]
  parallel.filled_by(whole.districts, district => {
    var bounds: Bounds? = none
    for part in whole.placements_of(district) { bounds = @bounds_of(part).joined(bounds) }

    bounds.map(all => Position { x: all.low.x, y: all.high.y })
  })
}

// Lays out the districts that the box holds, as a map of those alone would.
pub fn Atlas.add_inset(edit self, request: Request) -> Inset {
  require @charts[0].starts.size == @charts[0].districts + 1  // The masks come later.

  (name, whole) = (request.name, @charts[0])
  var rows = List<u32>()
  for district in 0..whole.districts {
    parts = whole.placements_of(district)
    if not parts.is_empty() and parts.all(part => request.box.holds(@bounds_of(part))) {
      rows.push(u32(district))
    }
  }

  if rows.is_empty() { fail Mistake { inset: name, problem: :no_dots } }
  held = rows.flat_map(district => whole.placements_of(district))
  view = projection.fit(held.map(part => @bounds_of(part)), @units, request.size) catch _ {
    fail Mistake { inset: name, problem: :no_area }  // The main map has checked the rest.
  }

  var chart = Chart { view, placements: [], starts: [0], districts: rows.size }
  for district in rows {
    for part in whole.placements_of(district) {
      place_shape(view, @batches[part.batch], part.batch, part.entry, :district, placement => {
        chart.placements.push(placement)
      })
    }

    chart.starts.push(u32(chart.placements.size))
  }

  laps = Set.of(held.map(part => part.lap)).keys().sorted()
  boxes = laps.map(lap => whole.view.pixels_of(request.box, lap))
  inset = Inset { name, rows, frame: view.frame, scale: view.scale_against(whole.view), boxes }
  @charts.push(chart)
  inset
}

fn Atlas.bounds_of(self, placement: Placement) -> Bounds {
  batch = @batches[placement.batch]
  batch.bounds_of(batch.entries[placement.entry].form)
}

// Returns the bounds of the shapes that lie west of 0, and of the others. A fit needs no more.
fn extent_of(batch: Batch) -> List<Bounds> {
  var sides: [Bounds?; 2] = [none, none]
  for entry in batch.entries {
    bounds = batch.bounds_of(entry.form)
    edit side = sides[Int(bounds.is_western())]
    side = bounds.joined(side)
  }

  sides.filter_map(side => side)
}

// Returns each placement with its feature, and leaves out the shapes whose bounds are off the map.
fn place(view: Projection, batch: Batch, number: Size, role: Role) -> List<(Placement, u32)> {
  var placements = List<(Placement, u32)>()
  placements.reserve_exact(batch.entries.size)
  for at, entry in batch.entries {
    place_shape(view, batch, number, at, role, placement => {
      placements.push((placement, entry.feature))
    })
  }

  placements
}

inline fn place_shape(
  view: Projection,
  batch: Batch,
  number: Size,
  entry: Size,
  role: Role,
  add: fn(Placement),
) {
  form = batch.entries[entry].form
  view.each_showing(batch.bounds_of(form), role, (lap, top, is_inner) => {
    // Only a shape that leaves the frame can fail, by reaching too far.
    if not is_inner { _ = view.polygon_of(batch.unpack(form), lap) }
    add(Placement { batch: u32(number), entry: u32(entry), top, lap, is_inner })
  })
}

pub type Mask = lake | park

// Returns whether any of the shapes is on the main map or an inset.
pub fn Atlas.add_mask(edit self, take batches: List<Batch>, mask: Mask) -> Bool {
  var is_shown = false
  for edit chart in @charts {
    if chart.add_mask(batches, @batches.size, mask) { is_shown = true }
  }

  @batches.append(batches)
  is_shown
}

// The batches are numbered from `first`.
fn Chart.add_mask(edit self, batches: [Batch], first: Size, mask: Mask) -> Bool {
  require mask is :park or @starts.size == @districts + @lakes + 1  // The lakes come first.

  view = @view
  placed =
    parallel.filled_by(batches.size, at => place(view, batches[at], first + at, :mask)).flatten()
  for (placement, _) in placed {
    @placements.push(placement)
    @starts.push(u32(@placements.size))
  }

  if mask is :lake { @lakes += placed.size }
  not placed.is_empty()
}

inline fn Chart.placements_of(self, layer: Size) -> [Placement] {
  @placements[@starts[layer]..@starts[layer + 1]]
}

// Returns the main map's land, and then each inset's.
pub fn Atlas.survey(take self) -> List<Land> {
  Atlas { batches: all, charts, .. } = take self
  var batches = all

  // The main map has every district, so it goes last, and only it frees the shapes.
  var lands = charts[1..].map(chart => chart.survey(edit batches, frees_batches: false))
  lands.insert(0, charts[0].survey(edit batches, frees_batches: true))
  lands
}

fn Chart.survey(self, edit batches: List<Batch>, frees_batches: Bool) -> Land {
  tops = List.filled_by(@starts.size - 1, layer => {
    var top = u16.max_value()
    for placement in @placements_of(layer) { top = min(top, placement.top) }
    top
  })

  // A batch is freed once the lowest of its layers has been scanned.
  var lowest = List.filled(batches.size, u16(0))
  for layer, top in tops {
    for placement in @placements_of(layer) {
      lowest[placement.batch] = max(lowest[placement.batch], top)
    }
  }

  survey.survey(
    Layers { frame: @view.frame, districts: @districts, lakes: @lakes, tops },
    edit batches,
    (source, layer, edit scanner) => {
      for placement in @placements_of(layer) {
        @scan(source[placement.batch], placement, edit scanner)
      }
    },
    (edit source, row) => {
      for at, top in lowest {
        if frees_batches and top < row { source[at] = Batch() }
      }
    },
  )
}

simd fn Chart.scan(self, batch: Batch, placement: Placement, edit scanner: Scanner) {
  simd512.enable()
  form = batch.entries[placement.entry].form
  batch.entries.prefetch(placement.entry + 2)  // The next layers are usually the next in the file.
  if placement.is_inner and form is :packed(shape) {
    for ring in shape.first_ring..shape.rings_end {
      scanner.add_inner_ring((edit source, edit placed) => {
        batch.unpack_ring(ring, edit source)
        @view.place_inner_ring(source, placement.lap, edit placed)
      })
    }

    scanner.end_polygon()
  } else {
    polygon = @view.polygon_of(batch.unpack(form), placement.lap) catch _ {
      panic("it was checked when it was placed")
    }

    scanner.add_polygon(polygon)
  }
}
