// Reads GeoJSON features straight into packed shapes. It's a fast path for geojson.stet: whatever
// it accepts, that reads the same.
import ./geojson { Position, Shape }
import ./json_cursor { Cursor, Layout, Unusual }
import ./names { Names }
import ./rings { RingReader }
import ./shapes { Batch }

// `names` has one for each feature, if they were asked for.
pub data Features { shapes: Batch = Batch(), names: Names = Names() }

// Adds all that the plain reader finds in a whole GeoJSON text.
pub fn Features.add_plainly(edit self, source: [u8], property: Text?) {
  if property is some(wanted) {
    for name, parts in geojson.read_districts(source, wanted) {
      for shape in parts { @shapes.add_loose(@names.size(), shape) }
      @names.push(name)
    }
  } else {
    for shape in geojson.read_mask(source) { @shapes.add_loose(0, shape) }
  }
}

// `property` is the one that names a district, or none for a mask.
pub type Reader {
  property: Text?,
  features: Features = Features {},
  rings: RingReader = RingReader(),
  feature_layout: Layout = Layout(),
  property_layout: Layout = Layout(),
  geometry_layout: Layout = Layout(),
}

// About the least that a position with six decimals takes.
const bytes_per_point = 22

// `size` is roughly how much text it will be given.
pub fn Reader.new(take property: Text?, size: Size = 0) -> Reader {
  var reader = Reader { property }
  reader.features.shapes.reserve(size / bytes_per_point)
  reader
}

pub fn Reader.finish(take self) -> Features {
  @features.shapes.shrink_to_fit()
  take @features
}

// Reads one feature. If that fails, none of it is kept.
pub fn Reader.read(edit self, edit cursor: Cursor) {
  mark = @features.shapes.mark()
  @read_feature(edit cursor) catch e {
    @features.shapes.roll_back(mark)
    fail e
  }
}

// Like `read`, but gives an unusual feature to the plain reader, so it fails only for a mistake.
pub fn Reader.read_any(edit self, edit outer: Cursor) {
  if outer.tries((edit cursor) => @read(edit cursor)) { return }
  start = outer.at
  outer.skip_unchecked()
  alone = concat([`{"type":"FeatureCollection","features":[`, outer.text[start..outer.at], "]}"])
  @features.add_plainly(alone, @property) catch _ { fail Unusual {} }
}

// Where a value is in the text. It's empty if the value is missing or null.
data Extent { start: Size = 0, end: Size = 0 }

inline fn skip_value(edit cursor: Cursor) -> Extent {
  is_null = cursor.peek() == 'n'
  start = cursor.at
  cursor.skip_value()
  Extent { start, end: if is_null { start } else { cursor.at } }
}

inline fn Extent.of(self, text: [u8]) -> [u8] { text[@start..@end] }

simd fn Reader.read_feature(edit self, edit outer: Cursor) {
  var kind = Extent {}, name = Extent {}, id = Extent {}, has_geometry = false
  var layout = replace(edit @feature_layout, Layout())
  outer.each_member(edit layout, (edit cursor, key) => {
    if key == "geometry".bytes {
      has_geometry = true
      if cursor.peek() == 'n' { cursor.skip_value() } else { @read_geometry(edit cursor) }
    } else if key == "properties".bytes and cursor.peek() != 'n' and @property is some(property) {
      name = find_member(edit cursor, edit @property_layout, property)
    } else {
      value = skip_value(edit cursor)
      if key == "type".bytes { kind = value }
      if key == "id".bytes { id = value }
    }
  })

  @feature_layout = layout
  if kind.of(outer.text) != `"Feature"`.bytes or not has_geometry { fail Unusual {} }
  if name.start == name.end and @property == "id" { name = id }
  if @property is not none { @add_name(name.of(outer.text)) }
}

simd fn find_member(edit outer: Cursor, edit layout: Layout, wanted: [u8]) -> Extent {
  var found = Extent {}
  outer.each_member(edit layout, (edit cursor, key) => {
    value = skip_value(edit cursor)
    if key == wanted { found = value }
  })

  found
}

fn Reader.add_name(edit self, value: [u8]) {
  match value {
    ['0'..='9' | '-', ..] => @features.names.push(value)
    ['"', ..] if not value.has('\\') => @features.names.push(value[1..value.size - 1].trim())
    else => @features.names.push(json_cursor.unquoted(value).trim())
  }
}

// What a geometry holds. Coordinates such as [] and [[]] suit `either` a Polygon or a MultiPolygon.
type Nesting = polygon | multi_polygon | either | collection

// The type may come last, so the coordinates are read by how they nest, and the two are compared.
simd fn Reader.read_geometry(edit self, edit outer: Cursor) fails Unusual {
  var kind = Extent {}, found: Nesting? = none
  var layout = replace(edit @geometry_layout, Layout())
  outer.each_member(edit layout, (edit cursor, key) => {
    if key == "coordinates".bytes or key == "geometries".bytes {
      if found is not none { fail Unusual {} }
      nesting: Nesting = if key == "geometries".bytes {
        :collection
      } else {
        nesting_of(edit cursor)
      }

      found = nesting
      match nesting {
        :polygon | :either => @read_shape(edit cursor)
        :multi_polygon => cursor.each_item((edit inner) => @read_shape(edit inner))
        :collection => cursor.each_item((edit inner) => @read_geometry(edit inner))
      }
    } else {
      value = skip_value(edit cursor)
      if key == "type".bytes { kind = value }
    }
  })

  @geometry_layout = layout
  if not (found is some(nesting) and nesting.suits(kind.of(outer.text))) { fail Unusual {} }
}

inline fn Nesting.suits(self, kind: [u8]) -> Bool {
  (self is :polygon | :either and kind == `"Polygon"`.bytes)
    or (self is :multi_polygon | :either and kind == `"MultiPolygon"`.bytes)
    or (self is :collection and kind == `"GeometryCollection"`.bytes)
}

// Looks ahead to the first list that's three deep. A Polygon's is a position, and a MultiPolygon's
// is a ring.
inline fn nesting_of(edit cursor: Cursor) -> Nesting {
  start = cursor.at
  cursor.pass('[')
  var depth = 1
  while 0 < depth < 3 {
    if cursor.accept('[') {
      depth += 1
    } else if cursor.accept(']') {
      depth -= 1
    } else {
      cursor.pass(',')
    }
  }

  is_ring = cursor.peek() is '[' | ']'
  cursor.at = start
  if depth == 0 { :either } else if is_ring { :multi_polygon } else { :polygon }
}

simd fn Reader.read_shape(edit self, edit outer: Cursor) {
  feature = @features.names.size()
  edit batch = @features.shapes
  mark = batch.mark()
  var shape = batch.begin_packed()
  is_packed = outer.tries((edit attempt) => attempt.each_item((edit cursor) => {
    @rings.read(edit cursor)
    if not batch.add_ring(edit shape, edit @rings.points) { fail Unusual {} }
  }))

  if is_packed { return batch.add_packed(feature, shape) }
  batch.roll_back(mark)
  batch.add_loose(feature, read_loose_shape(edit outer))
}

fn read_loose_shape(edit outer: Cursor) -> Shape {
  var shape = Shape { rings: [] }, ring = List<Position>()
  outer.each_item((edit cursor) => {
    ring.clear()
    cursor.each_item((edit inner) => {
      inner.pass('[')
      x = inner.float()
      inner.pass(',')
      ring.push(Position { x, y: inner.float() })
      rings.end_position(edit inner)
    })

    shape.rings.push(ring)
  })

  shape
}
