const triangle = `{"type":"Polygon","coordinates":[[[0,0],[2.5,0,99],[0,-1e1]]]}`

fn collection(features: [Text]) -> Text {
  `{"type":"FeatureCollection","features":[` + features.join(",") + "]}"
}

fn feature(members: Str, geometry: Str = triangle) -> Text {
  `{"type":"Feature",` + members + `,"geometry":` + geometry + "}"
}

test "a mask can be any kind of GeoJSON that holds polygons" {
  corners: List<(F64, F64)> = [(0.0, 0.0), (2.5, 0.0), (0.0, -10.0)]
  shape = Shape { rings: [corners.map(((x, y)) => Position { x, y })] }
  expect read_mask(triangle) == [shape]
  expect read_mask(collection([feature(`"id":1`), feature(`"id":2`, "null")])) == [shape]
  expect read_mask(`{"type":"GeometryCollection","geometries":[` + triangle + "]}") == [shape]
  expect read_mask(`{"type":"MultiPolygon","coordinates":[[[],[]],[[]]]}`)
      .map(part => part.rings.size)
    == [2, 1]
}

test "features with one name are one district, and a name may be a number" {
  names = [`"007"`, "7", `" 007"`]
  source = collection(names.map(name => feature(`"properties":{"GEOID":` + name + "}")))
  expect read_districts(source, "GEOID").map((name, parts) => "{name}:{parts.size}")
    == ["007:2", "7:1"]
  expect read_districts(collection([feature(`"id":"a"`)]), "id").keys() == ["a"]
}

test "a failure says where in the file it is" {
  expect read_districts(collection([feature(`"properties":{}`)]), "GEOID") fails json.Error {
    path: "features[0].properties.GEOID",
    ..,
  }

  expect read_districts(collection([feature(`"id":1`)]), "GEOID") fails json.Error {
    path: "features[0].properties",
    ..,
  }

  expect read_mask(`{"type":"Point","coordinates":[0,0]}`) fails json.Error { path: "type", .. }
  expect read_mask(`{"type":"Feature"}`) fails json.Error { .. }
  expect read_mask(triangle.replace("2.5", each(`"2.5"`, "1e999", "null"))) fails json.Error {
    path: "coordinates[0][1][0]",
    ..,
  }
}
