// Places the files' shapes on the map, and gives them to the survey. A shape's points are only
// projected as it's scanned, so they're never all in memory in that form.
import parallel
import cpu/simd512
import ./land { Land }
import ./projection { Bounds, MapSize, Projection, Role, Units }
import ./scan { Scanner }
import ./shapes { Batch }
import ./survey { Layers }

// A shape where it shows on the map, with one of the projection's turns. It has no pixel above the
// row `top`, and if it `is_inner`, it's wholly in the frame.
data Placement { batch: u32, entry: u32, top: u16, turn: u8, is_inner: Bool }

// The placements are in the order of their layers, and layer k's begin at starts[k].
pub type Atlas {
  view: Projection,
  batches: List<Batch>,
  placements: List<Placement>,
  starts: List<u32>,
  districts: Size,
  lakes: Size = 0,
}

// `owners` has the district of each feature of each batch.
pub fn Atlas.new(
  take batches: List<Batch>,
  owners: [List<u32>],
  districts: Size,
  units: Units,
  size: MapSize,
) -> Atlas {
  view = projection.fit(parallel.map(batches, batch => extent_of(batch)).flatten(), units, size)
  placed = parallel.filled_by(batches.size, at => place(view, batches[at], at, :district))

  // Each start begins at its district's end, and moves back as the placements are filled in.
  var starts = List.filled(districts + 1, u32(0))
  for number, in_batch in placed {
    for (_, feature) in in_batch { starts[owners[number][feature]] += 1 }
  }

  for district in 0..districts { starts[district + 1] += starts[district] }
  blank = Placement { batch: 0, entry: 0, top: 0, turn: 0, is_inner: false }
  var placements = List.filled(starts[districts], blank)
  for number, in_batch in placed {
    for (placement, feature) in in_batch {
      edit start = starts[owners[number][feature]]
      start -= 1
      placements[start] = placement
    }
  }

  Atlas { view, batches, placements, starts, districts }
}

// Returns the bounds of the shapes that lie west of 0, and of the others. A fit needs no more.
fn extent_of(batch: Batch) -> List<Bounds> {
  var sides: [Bounds?; 2] = [none, none]
  for entry in batch.entries {
    bounds = batch.bounds_of(entry.form)
    edit side = sides[Int(bounds.is_western())]
    side = bounds.joined(side else bounds)
  }

  sides.filter_map(side => side)
}

// Returns each placement with its feature, and leaves out the shapes whose bounds are off the map.
fn place(view: Projection, batch: Batch, number: Size, role: Role) -> List<(Placement, u32)> {
  var placements = List<(Placement, u32)>()
  placements.reserve_exact(batch.entries.size)
  for at, entry in batch.entries {
    view.each_showing(batch.bounds_of(entry.form), role, (turn, top, is_inner) => {
      // Only a shape that leaves the frame can fail, by reaching too far.
      if not is_inner { _ = view.polygon_of(batch.unpack(entry.form), turn) }
      placement = Placement { batch: u32(number), entry: u32(at), top, turn, is_inner }
      placements.push((placement, entry.feature))
    })
  }

  placements
}

pub type Mask = lake | park

// Returns whether any of the shapes is on the map.
pub fn Atlas.add_mask(edit self, take batches: List<Batch>, mask: Mask) -> Bool {
  require mask is :park or @starts.size == @districts + @lakes + 1  // The lakes come first.

  (view, first) = (@view, @batches.size)
  placed =
    parallel.filled_by(batches.size, at => place(view, batches[at], first + at, :mask)).flatten()
  @batches.append(batches)
  for (placement, _) in placed {
    @placements.push(placement)
    @starts.push(u32(@placements.size))
  }

  if mask is :lake { @lakes += placed.size }
  not placed.is_empty()
}

inline fn Atlas.placements_of(self, layer: Size) -> [Placement] {
  @placements[@starts[layer]..@starts[layer + 1]]
}

pub fn Atlas.survey(take self) -> Land {
  tops = List.filled_by(@starts.size - 1, layer => {
    var top = u16.max_value()
    for placement in @placements_of(layer) { top = min(top, placement.top) }
    top
  })

  // A batch is freed once the lowest of its layers has been scanned.
  var lowest = List.filled(@batches.size, u16(0))
  for layer, top in tops {
    for placement in @placements_of(layer) {
      lowest[placement.batch] = max(lowest[placement.batch], top)
    }
  }

  layers = Layers { frame: @view.frame, districts: @districts, lakes: @lakes, tops }
  survey.survey(layers, edit self, Atlas.scan_layer, (edit source, row) => {
    for at, top in lowest {
      if top < row { source.batches[at] = Batch() }
    }
  })
}

fn Atlas.scan_layer(self, layer: Size, edit scanner: Scanner) {
  for placement in @placements_of(layer) { @scan(placement, edit scanner) }
}

simd fn Atlas.scan(self, placement: Placement, edit scanner: Scanner) {
  simd512.enable()
  batch = @batches[placement.batch]
  form = batch.entries[placement.entry].form
  batch.entries.prefetch(placement.entry + 2)  // The next layers are usually the next in the file.
  if placement.is_inner and form is :packed(shape) {
    for ring in shape.first_ring..shape.rings_end {
      scanner.add_inner_ring((edit source, edit placed) => {
        batch.unpack_ring(ring, edit source)
        @view.place_inner_ring(source, placement.turn, edit placed)
      })
    }

    scanner.end_polygon()
  } else {
    polygon = @view.polygon_of(batch.unpack(form), placement.turn) catch _ {
      panic("it was checked when it was placed")
    }

    scanner.add_polygon(polygon)
  }
}
