// Insets, as the user asks for them and as they're laid out, and what can be wrong with one.
import unicode
import ./bounds { Bounds }
import ./geojson { Position }
import ./projection { MapSize }
import ./scan { Frame, Rect }

// The box is in the coordinates that the districts' file writes.
pub data Request { name: Text, box: Bounds, size: MapSize }

// `rows` has the row of the counts for each district that it holds, in order. `boxes` is where its
// box is on the main map, which is in two parts if the map is joined at the 180th meridian there.
// `scale` is already rounded to a tenth.
pub data Inset { name: Text, rows: List<u32>, frame: Frame, scale: F64, boxes: List<Rect> }

pub table Problem | message: Str {
  malformed       | "expected NAME=WEST,SOUTH,EAST,NORTH[,SIZE]"
  blank_name      | "its name is blank"
  repeated_name   | "another inset has that name"
  west_not_below  | "WEST has to be below EAST"
  south_not_below | "SOUTH has to be below NORTH"
  bad_size        | "SIZE has to be a whole number from 16 to 60,000"
  no_dots         | "no district's dots go there"
  no_area         | "its districts have no area to map"
  too_tall        | "it makes the picture over 65,000 pixels tall"
}

// `inset` is its name, or all that was written if it has none.
pub data Mistake { inset: Text, problem: Problem }

Mistake is Shown {
  fn text(self) -> Text { "--inset \"{@inset}\": {@problem.message}" }
}

pub fn read_requests(choices: [Text], map_size: MapSize) -> List<Request> {
  var requests = List<Request>(), seen = Set<Text>()
  for choice in choices {
    (written, some(numbers)) = choice.cut_last('=')
      else fail Mistake { inset: choice, problem: :malformed }
    name = unicode.trim(written)
    if name.is_empty() { fail Mistake { inset: choice, problem: :blank_name } }
    if seen.has(name) { fail Mistake { inset: name, problem: :repeated_name } }
    seen.add(name)
    request = read_request(name, numbers, max(map_size / 2, 16)) catch problem {
      fail Mistake { inset: name, problem }
    }

    requests.push(request)
  }

  requests
}

fn read_request(name: Str, numbers: Str, default_size: MapSize) -> Request {
  fields = numbers.split(',').map(field => field.trim())
  if not (4 <= fields.size <= 5) { fail Problem.malformed }
  box = Bounds {
    low: Position { x: read_side(fields[0]), y: read_side(fields[1]) },
    high: Position { x: read_side(fields[2]), y: read_side(fields[3]) },
  }

  if box.low.x >= box.high.x { fail Problem.west_not_below }
  if box.low.y >= box.high.y { fail Problem.south_not_below }
  digits = fields.get(4) else return Request { name, box, size: default_size }
  Request { name, box, size: read_size(digits) else fail Problem.bad_size }
}

fn read_side(field: Str) -> F64 { field.to_float() else fail Problem.malformed }
fn read_size(field: Str) -> MapSize? { MapSize.of(try field.to_int()) }
