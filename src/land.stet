// What each pixel of the map is: a district's usable land, a lake, a park or none of them. It's
// kept as spans, so its size follows the length of the borders and not the area.
import ./grouping { Grouped }
import ./scan { Frame, Run, max_side }

pub type Cover = outside | lake | park | district(u32)

// A short name for a Cover, which holds within one strip of rows.
pub type Label = u16

pub const outside: Label = 0
pub const lake: Label = 1
pub const park: Label = 2
pub const stranger: Label = 3  // A district that's only in the row above a strip may have this.
pub const first_district: Label = 4

// The pixels of a row from `start` up to the next span's.
pub data Span { start: u16, label: Label }

// A district's land in one strip, which is all within the columns left..right.
pub data Parcel { district: u32, room: u32, left: u16, right: u16 }

// The rows from `top` down, after a copy of the row above them, so that borders can be found from
// one strip. Row k of those has the spans from row_starts[k] up to row_starts[k + 1]. The parcels
// have the labels from first_district on.
pub type Strip {
  pub readonly top: Size,
  pub readonly spans: List<Span>,
  row_starts: List<u32>,
  pub readonly parcels: List<Parcel>,
}
  claim @row_starts.size > 2 and @top + @row_starts.size - 2 <= max_side
  claim first_district + @parcels.size <= 1 << 16
  claim every k in 1..@row_starts.size - 1 {
    @row_starts[k] < @row_starts[k + 1] <= @spans.size
      and is_sound(@spans[@row_starts[k]..@row_starts[k + 1]], @parcels)
  }

// Whether a row's spans are in order, and each parcel's are where it says that it has land.
pub spec fn is_sound(spans: [Span], parcels: [Parcel]) -> Bool {
  every at in 0..spans.size - 1 {
    Span { start, label } = spans[at]
    start < spans[at + 1].start
      and (label < first_district
        or (parcels.get(label - first_district) is some(parcel)
          and parcel.room > 0
          and parcel.left <= start < parcel.right))
  }
}

// The survey isn't proved, so all that the proofs of the dots take from it is checked here.
pub simd fn Strip.new(
  top: Size,
  take spans: List<Span>,
  take row_starts: List<u32>,
  take parcels: List<Parcel>,
) -> Strip? {
  require row_starts.size > 2, top + row_starts.size - 2 <= max_side
  require first_district + parcels.size <= 1 << 16

  columns = List.filled_by(first_district + parcels.size, label => {
    parcel = parcels.get(label - first_district) else return (u16(0), u16.max_value())
    (parcel.left, if parcel.room == 0 { 0 } else { parcel.right })
  })

  for k in 1..row_starts.size - 1 {
    invariant every j in 1..k {
      row_starts[j] < row_starts[j + 1] <= spans.size
        and is_sound(spans[row_starts[j]..row_starts[j + 1]], parcels)
    }

    row = spans[row_starts[k]..row_starts[k + 1]]
    if row.is_empty() { return none }
    for at in 0..row.size - 1 {
      invariant is_sound(row[..at + 1], parcels)

      Span { start, label } = row[at]
      (left, right) = columns[label]
      if start >= row[at + 1].start or start < left or start >= right { return none }
    }
  }

  Strip { top, spans, row_starts, parcels }
}

pub fn Strip.bottom(self) -> Size { @top + @row_starts.size - 2 }

// The spans go from left to right, and neighbors have different labels. The last one starts at the
// frame's width, and only marks the end.
pub inline fn Strip.row(self, y: Int) -> [Span] {
  @spans[@row_starts[y - @top + 1]..@row_starts[y - @top + 2]]
}

pub fn Strip.cover_of(self, label: Label) -> Cover {
  if label >= first_district { return :district(@parcels[label - first_district].district) }
  if label == lake { :lake } else if label == park { :park } else { :outside }
}

// Where one of a district's parcels is. A parcel that's wholly hidden has no place.
pub data Place { strip: u16, label: Label }

// `room` is each district's number of usable pixels, and `places` are grouped by district.
pub type Land {
  pub readonly frame: Frame,
  pub readonly strips: List<Strip>,
  pub readonly room: List<u32>,
  places: Grouped<Place>,
}

pub fn Land.new(frame: Frame, take strips: List<Strip>, districts: Size) -> Land {
  var room = List.filled(districts, u32(0)), owned = List<(u32, Place)>()
  owned.reserve_exact(strips.sum(strip => strip.parcels.size))
  for number, strip in strips {
    for at, parcel in strip.parcels {
      if parcel.room == 0 { continue }
      room[parcel.district] += parcel.room
      owned.push((parcel.district, Place { strip: u16(number), label: u16(at + first_district) }))
    }
  }

  blank = Place { strip: 0, label: 0 }
  places = grouping.group(owned, districts, blank, each => each.0, each => each.1)
  Land { frame, strips, room, places }
}

// Returns the number of the strip that has this row.
pub fn Land.strip_at(self, y: Size) -> Size { @strips.partition_point(strip => strip.top <= y) - 1 }

// They go from the top down.
pub inline fn Land.places_of(self, district: Size) -> [Place] { @places.at(district) }

// Visits the land that has this label in row y, from left to right.
pub inline fn Strip.each_run(self, label: Label, y: Size, visit: fn(Run)) {
  (spans, parcel) = (@row(y), @parcels[label - first_district])
  if parcel.room == 0 { return }
  var at = spans.partition_point(span => span.start < parcel.left)
  while spans[at].start < parcel.right {
    if spans[at].label == label {
      visit(Run { y: u16(y), start: spans[at].start, end: spans[at + 1].start })
    }

    at += 1
  }
}

// Returns a district's usable land, by rows.
pub fn Land.usable(self, district: Size) -> List<Run> {
  var runs = List<Run>()
  for place in @places_of(district) {
    strip = @strips[place.strip]
    for y in strip.top..strip.bottom() { strip.each_run(place.label, y, run => runs.push(run)) }
  }

  runs
}
