// Reads the polygons of GeoJSON files (RFC 7946).
import json { Node }

// Longitude and latitude in degrees, or easting and northing if the file is already projected.
pub data Position { x: F64, y: F64 }

// A polygon in the file's own coordinates.
pub data Shape { rings: List<List<Position>> }

// Returns each district's shapes, by the value of its features' `property`, in the file's order.
// Features that have the same value are parts of one district.
pub fn read_districts(source: [u8], property: Str) -> Map<Text, List<Shape>> {
  document = json.parse(source)
  var districts = Map<Text, List<Shape>>()
  for feature in document.at("features").items() {
    add_shapes(feature, edit districts.get_or_insert(name_of(feature, property), []))
  }

  districts
}

pub fn read_mask(source: [u8]) -> List<Shape> {
  var shapes = List<Shape>()
  add_shapes(json.parse(source).root(), edit shapes)
  shapes
}

// Whether this is valid JSON whose type is FeatureCollection. It doesn't look at the features.
pub fn is_collection(source: [u8]) -> Bool {
  (json.parse(source).at("type").text() == "FeatureCollection") catch _ { false }
}

fn name_of(feature: Node, property: Str) -> Text {
  var name = feature.at("properties").at(property)
  if property == "id" and not name.has_value() { name = feature.at("id") }
  if name.value() is :number(digits) { digits } else { name.text().trim() }
}

// The JSON parser's limit on nesting bounds this recursion.
fn add_shapes(node: Node, edit shapes: List<Shape>) {
  match node.at("type").text() {
    "FeatureCollection" => for feature in node.at("features").items() {
      add_shapes(feature, edit shapes)
    }
    "GeometryCollection" => for part in node.at("geometries").items() {
      add_shapes(part, edit shapes)
    }
    "Feature" => if node.at("geometry").value() is not :null {
      add_shapes(node.at("geometry"), edit shapes)
    }
    "MultiPolygon" => for rings in node.at("coordinates").items() { shapes.push(read_shape(rings)) }
    "Polygon" => shapes.push(read_shape(node.at("coordinates")))
    else => fail node.at("type").error("must be a Polygon or a MultiPolygon")
  }
}

fn read_shape(rings: Node) -> Shape {
  Shape { rings: rings.items().map(ring => ring.items().map(read_position)) }
}

fn read_position(numbers: Node) -> Position {
  Position { x: numbers.item(0).float(), y: numbers.item(1).float() }
}
