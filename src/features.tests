import ./samples { Author, Contents, contents_of, plain_contents }

const properties: List<Text?> = [none, "name", "id", "Año"]

// Returns none unless the text is one feature that the fast path accepts.
fn fast_read(text: [u8], property: Text?) -> Features? {
  var cursor = Cursor(text, is_partial: false), reader = Reader(property)
  reader.read(edit cursor) catch _ {
    expect reader.features == Features {}
    return none
  }

  if cursor.peek() == 0 and cursor.at == text.size { reader.features } else { none }
}

fn plain_read(feature: [u8], property: Text?) -> Contents {
  plain_contents(concat([`{"type":"FeatureCollection","features":[`, feature, "]}"]), property)
}

test "a feature in any style is read as the plain reader does" (seed: u32) {
  var author = Author(seed)
  text = author.feature()
  for property in properties {
    found = fast_read(text, property) else panic("it's valid")
    expect contents_of([found], property) == plain_read(text, property)
  }
}

test "a damaged feature is declined, or read as the plain reader does" (seed: u32) {
  var author = Author(seed)
  (text, property) = (author.feature(), properties[seed / 4 % 4])
  for _ in 0..40 {
    damaged = author.damaged(text)
    found = fast_read(damaged, property) else continue
    expect contents_of([found], property) == plain_read(damaged, property)
  }
}

test "a long ring is packed, as it crosses whole degrees and zero" {
  positions = List.filled_by(900, at => {
    "[{(F64(at * 2501) / 1e6 - 1.1).to_fixed(6)},{(F64(at * 777) / 1e6 + 9.7).to_fixed(6)}]"
  })

  geometry = `{"type":"Polygon","coordinates":[[` + positions.join(",") + "]]}"
  text = `{"type":"Feature","geometry":` + geometry + "}"
  found = fast_read(text, none) else panic("it's valid")
  expect found.shapes.entries[0].form is :packed(_)
  expect contents_of([found], none) == plain_read(text, none)
}

test "deep nesting is declined" {
  expect fast_read(`{"a":` + "[".repeat(100_000), none) is none
}
