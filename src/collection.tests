import ./samples { Author, contents_of, plain_contents }

const properties: List<Text?> = [none, "name", "id", "Año"]

data Division { piece: u16, window: u8 }

fn Division.sizes(self) -> Sizes {
  Sizes { piece: 40 + @piece % 2000, window: 16 + Int(@window) }
}

test "however a file is divided, it's read as the plain reader does" (
  seed: u32,
  division: Division,
) {
  var author = Author(seed, is_eccentric: seed % 3 > 0)
  (text, property) = (author.collection(), properties[seed / 4 % 4])
  parts = read_in_memory(text, property, division.sizes()) else panic("it's valid")
  expect contents_of(parts, property) == plain_contents(text, property)
  expect contents_of([read_any(text, property)], property) == plain_contents(text, property)
}

test "a damaged file is read as the plain reader does, and declined only if it has a mistake" (
  seed: u32,
  division: Division,
) {
  var author = Author(seed, is_eccentric: seed % 3 > 0)
  (text, property) = (author.collection(), properties[seed / 4 % 4])
  for _ in 0..5 {
    damaged = author.damaged(text)
    parts = read_in_memory(damaged, property, division.sizes()) else {
      if geojson.is_collection(damaged) { expect plain_contents(damaged, property) fails _ }
      continue
    }

    expect contents_of(parts, property) == plain_contents(damaged, property)
  }
}

test "what's around the features is checked" {
  opening = `{"type":"FeatureCollection","features":[{"type":"Feature","geometry":null}`
  expect read_in_memory("\u{feff}" + opening + "]}\n", none, Sizes {}) is not none
  closing = each("", "]", ",]}", "]}}", `],"features":[]}`, `],"a":tru}`)
  expect read_in_memory(opening + closing, none, Sizes {}) is none
  expect read_in_memory(opening.replace("Collection", "s") + "]}", none, Sizes {}) is none
}

const example: Str = embed "../example/districts.geojson"

test "the example is read in pieces" {
  parts =
    read_in_memory(example, "name", Sizes { piece: 5000, window: 2000 }) else panic("it's valid")
  expect parts.size == 10 and contents_of(parts, "name") == plain_contents(example, "name")
}

test "an escape in a property's name, or an empty MultiPolygon, doesn't stop the reading in pieces" {
  odd = each(
    `"properties":{"A\u00f1o":2020,"name":"a"},"geometry":null`,
    `"properties":{"name":"a"},"geometry":{"type":"MultiPolygon","coordinates":[]}`,
  )

  (before, some(after)) = example.cut_last(']') else panic("it has features")
  text = before + `,{"type":"Feature",` + odd + "}]" + after
  expect read_in_memory(text, "name", Sizes { piece: 5000, window: 2000 }) is some(parts)
    and contents_of(parts, "name") == plain_contents(text, "name")
}
