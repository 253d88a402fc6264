// Makes the program's inputs, for the tests.
//
// A *shape* is written as an inset's box is, as WEST,SOUTH,EAST,NORTH, or else as GeoJSON's list of
// rings. Several shapes have spaces between them.
import ./counts { Counts }

fn rings_of(shape: Str) -> Text {
  if shape.starts_with("[") { return shape }
  [west, south, east, north] = shape.split(',').list() else panic("a box has four sides")
  "[[[{west},{south}],[{east},{south}],[{east},{north}],[{west},{north}],[{west},{south}]]]"
}

pub fn polygon(shape: Str) -> Text { `{"type":"Polygon","coordinates":` + rings_of(shape) + "}" }

pub fn multi_polygon(shapes: Str) -> Text {
  `{"type":"MultiPolygon","coordinates":[` + shapes.words().map(rings_of).join(",") + "]}"
}

pub fn geometry_collection(shapes: Str) -> Text {
  `{"type":"GeometryCollection","geometries":[` + shapes.words().map(polygon).join(",") + "]}"
}

pub fn feature(name: Str, geometry: Str) -> Text {
  `{"type":"Feature","properties":{"name":"` + name + `"},"geometry":` + geometry + "}"
}

pub fn feature_collection(features: [Text]) -> Text {
  `{"type":"FeatureCollection","features":[` + features.join(",") + "]}"
}

// Each word is a feature, as NAME=SHAPE. NAME= alone has no geometry.
pub fn named_shapes(words: Str) -> Text {
  feature_collection(words.words().map(word => {
    (name, some(shape)) = word.cut('=') else panic("a shape has a name")
    feature(name, if shape.is_empty() { "null" } else { polygon(shape) })
  }))
}

// Each row has a district's people by group. The districts are named d0, d1 and so on, and the
// groups g0, g1 and so on.
pub fn counts_of(rows: [List<Int>]) -> Counts {
  var text = "id" + List.filled_by(rows[0].size, group => ",g{group}").join("")
  for district, row in rows {
    text.add("\nd{district}" + row.map(people => ",{people}").join(""))
  }

  counts.read(text)
}
