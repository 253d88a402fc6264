// Writes the text of input files, for the tests.
//
// A *shape* is written as an inset's box is, as WEST,SOUTH,EAST,NORTH, or else as GeoJSON's list of
// rings. Several shapes have spaces between them.

fn rings_of(shape: Str) -> Text {
  if shape.starts_with("[") { return shape }
  [west, south, east, north] = shape.split(',').list() else panic("a box has four sides")
  "[[[{west},{south}],[{east},{south}],[{east},{north}],[{west},{north}],[{west},{south}]]]"
}

pub fn polygon(shape: Str) -> Text { `{"type":"Polygon","coordinates":` + rings_of(shape) + "}" }

pub fn multi_polygon(shapes: Str) -> Text {
  `{"type":"MultiPolygon","coordinates":[` + shapes.words().map(rings_of).join(",") + "]}"
}

pub fn geometry_collection(shapes: Str) -> Text {
  `{"type":"GeometryCollection","geometries":[` + shapes.words().map(polygon).join(",") + "]}"
}

pub fn feature(name: Str, geometry: Str) -> Text {
  `{"type":"Feature","properties":{"name":"` + name + `"},"geometry":` + geometry + "}"
}

pub fn feature_collection(features: [Text]) -> Text {
  `{"type":"FeatureCollection","features":[` + features.join(",") + "]}"
}

// Each word is a feature, as NAME=SHAPE. NAME= alone has no geometry.
pub fn named_shapes(words: Str) -> Text {
  feature_collection(words.words().map(word => {
    (name, some(shape)) = word.cut('=') else panic("a shape has a name")
    feature(name, if shape.is_empty() { "null" } else { polygon(shape) })
  }))
}
