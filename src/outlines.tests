// Districts and masks that are already on the map, for tests to survey.
import ./insets { Inset }
import ./land { Land }
import ./scan { Frame, Polygon }
import ./survey { Layers, Sizes }

// A district may have several polygons, and any of these polygons may overlap.
pub data Outlines {
  frame: Frame,
  districts: List<List<Polygon>>,
  lakes: List<Polygon> = [],
  parks: List<Polygon> = [],
}

pub fn Outlines.survey(self, sizes: Sizes = Sizes {}) -> Land {
  var all = @districts + (@lakes + @parks).map(mask => List.filled(1, mask))
  tops = all.map(polygons => {
    ys = polygons.flat_map(
      polygon => polygon.rings.flat_map(ring => ring.map(point => Int(point.y)))
    )
    u16(scan.first_center_from(ys.min() else 0).clamp(0, @frame.height))
  })

  layers = Layers { frame: @frame, districts: @districts.size, lakes: @lakes.size, tops }
  survey.survey(
    layers,
    edit all,
    (source, layer, edit scanner) => {
      for polygon in source[layer] { scanner.add_polygon(polygon) }
    },
    (edit _, _) => {},
    sizes,
  )
}

// An inset whose place on the main map doesn't matter.
pub fn inset_of(name: Str, rows: [u32], frame: Frame = Frame { width: 12, height: 10 }) -> Inset {
  Inset { name, rows, frame, scale: 2.0, boxes: [] }
}
