// Writes GeoJSON in many styles, and puts what the readers make of it in a form that tests compare.
import random
import ./features { Features }
import ./geojson { Shape }

// Each name with its shapes, leaving out the rings and shapes that have no points.
pub type Contents = List<(Text, List<Shape>)>

fn without_empty_rings(shape: Shape) -> Shape {
  Shape { rings: shape.rings.filter(ring => not ring.is_empty()) }
}

pub fn plain_contents(source: [u8], property: Text?) -> Contents {
  named = if property is some(name) {
    geojson.read_districts(source, name).into_list()
  } else {
    List.filled(1, (copy "", geojson.read_mask(source)))
  }

  named.map(((name, all)) => {
    trimmed = all.map(without_empty_rings)
    (name, trimmed.filter(shape => not shape.rings.is_empty()))
  })
}

pub fn contents_of(parts: [Features], property: Text?) -> Contents {
  var named = Map<Text, List<Shape>>()
  if property is none { named[""] = [] }
  for part in parts {
    for at in 0..part.names.size() { _ = named.get_or_insert(part.names.at(at).utf8_lossy(), []) }
    for entry in part.shapes.entries {
      name: Text = if property is none { "" } else { part.names.at(entry.feature).utf8_lossy() }
      named[name].push(without_empty_rings(part.shapes.unpack(entry.form)))
    }
  }

  named.into_list()
}

// One that `is_eccentric` also writes what's valid, but what no usual program would.
pub type Author { rng: random.Rng, space: Text, is_eccentric: Bool }

pub fn Author.new(seed: Int, is_eccentric: Bool = false) -> Author {
  Author { rng: random.new(seed), space: ["", "", " ", "\r\n\t    "][seed % 4], is_eccentric }
}

fn Author.one_of(edit self, choices: [Text]) -> Text { choices[@rng.below(choices.size)] }

fn Author.joined(self, items: [Text]) -> Text { @space + items.join(",{@space}") + @space }

// Now and then, some of the letters are escaped.
fn Author.quoted(edit self, word: Str) -> Text {
  if @rng.below(6) > 0 { return "\"{word}\"" }
  letters = word.char_list().map(letter => @one_of(["{letter}", "\\u{Int(letter).hex(4)}"]))
  "\"{letters.join("")}\""
}

fn Author.kind(edit self, name: Str) -> (Text, Text) {
  ("type", if @is_eccentric { @quoted(name) } else { "\"{name}\"" })
}

fn Author.object(edit self, take members: List<(Text, Text)>) -> Text {
  if @is_eccentric and @rng.below(12) == 0 { members.push(("extra", @outsized_value())) }
  @rng.shuffle(edit members)
  written = members.map(((name, value)) => @quoted(name) + ":{@space}{value}")
  "\{" + @joined(written) + "}"
}

fn Author.outsized_value(edit self) -> Text {
  match @rng.below(12) {
    0 => "\{" + List.filled_by(2100, at => "\"{at}\":0").join(",") + "}"
    1 => "\"" + "long ] ".repeat(10_000) + "\""
    else => `[{"}":`.repeat(20) + `"\"]"` + "}]".repeat(20)
  }
}

fn Author.number(edit self, stem: Str, is_odd: Bool) -> Text {
  if is_odd and @rng.below(8) == 0 {
    return @one_of(["0", "-0.0", "1000.5", "{stem}1e1", "{stem}12345", "7"])
  }

  stem + @rng.below(10_000).zero_pad(4).first_bytes(@rng.below(12))
}

fn Author.polygon(edit self) -> Text {
  (x, y) = (@one_of(["-108.12", "-0.00", "9.99"]), @one_of(["37.65", "-89.00", "0.50"]))
  (height, is_odd) = (@one_of(["", "", ",0"]), @rng.below(3) == 0)
  rings = List.filled_by(1 + @rng.below(2), _ => {
    positions = List.filled_by(@rng.below(9), _ => {
      numbers = [@number(x, is_odd), @number(y, is_odd) + height]
      "[{@joined(numbers)}]"
    })

    "[{@joined(positions)}]"
  })

  "[{@joined(rings)}]"
}

fn Author.geometry(edit self) -> Text {
  (kind, member, value): (Text, Text, Text) = match @rng.below(9) {
    0 => ("MultiPolygon", "coordinates", "[{@polygon()},[[]],{@polygon()}]")
    1 => ("MultiPolygon", "coordinates", "[{@empty_polygon()},{@polygon()}]")
    2 => ("MultiPolygon", "coordinates", "[{@empty_polygon().repeat(@rng.below(2))}]")
    3 => ("Polygon", "coordinates", @empty_polygon())
    4 => ("GeometryCollection", "geometries", "[{@geometry().repeat(min(@rng.below(4), 1))}]")
    else => ("Polygon", "coordinates", @polygon())
  }

  @object([@kind(kind), (member, value)])
}

fn Author.empty_polygon(edit self) -> Text {
  rings: List<Text> = List.filled_by(@rng.below(3), _ => "[{@space}]")
  "[{@joined(rings)}]"
}

// One of the properties looks like a feature itself, to mislead a search for where they start.
pub fn Author.feature(edit self) -> Text {
  name = @one_of([`"007"`, "7", "-1.50e3", `" 007 "`, `"Doña Ana"`, `"Do\u00f1a \"Ana\"\t"`])
  note = @one_of([
    `[1, true, false, null, {"a": {}}]`,
    `"},{\"type\":\"Feature\" and on past the width of a vector \ud83d"`,
    `[{"type":"Feature","id":1,"properties":{"name":"decoy"},"geometry":null}]`,
    "12345678901234567890",
  ])
  properties =
    @object([("name", name), ("note", note), ("Año", "2020"), ("id", @one_of(["null", "5"]))])
  geometry: Text = if @rng.below(8) == 0 { "null" } else { @geometry() }
  @object([@kind("Feature"), ("id", name), ("properties", properties), ("geometry", geometry)])
}

pub fn Author.collection(edit self) -> Text {
  all = List.filled_by(1 + @rng.below(8), _ => @feature())
  @object([@kind("FeatureCollection"), ("crs", `{"a":[]}`), ("features", "[{@joined(all)}]")])
}

// Replaces up to two bytes with something that means much in JSON, or that isn't UTF-8.
pub fn Author.damaged(edit self, text: Str) -> List<u8> {
  at = @rng.below(text.size - 1)
  choices: List<Text> =
    `0 9 - + . e e999 , : " \ [ ] { } n "id":1, "note":1, "type":1,`.split(' ').map(word => word)
  patch = @one_of(choices + ["", " ", "\n", "\u{0}", "\u{c}", "é"])
  kept = if patch == "é" { 1 } else { patch.size }
  concat([text.bytes[..at], patch.bytes[..kept], text.bytes[at + @rng.below(3)..]])
}
