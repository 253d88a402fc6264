// What each pixel of the map is: a district's usable land, a lake, a park or none of them. It's
// kept as spans, so its size follows the length of the borders and not the area.
part proofs/land

import ./grouping { Grouped }
import ./scan { Frame, Run, max_side }

pub type Cover = outside | lake | park | district(u32)

// A short name for a Cover, which holds within one strip of rows.
pub type Label = u16

pub const outside: Label = 0
pub const lake: Label = 1
pub const park: Label = 2
pub const stranger: Label = 3  // A district that's only in the row above a strip may have this.
pub const first_district: Label = 4

// The pixels of a row from `start` up to the next span's.
pub data Span { start: u16, label: Label }

// A district's land in one strip, which is all within the columns left..right.
pub data Parcel { district: u32, room: u32, left: u16, right: u16 }

// The rows from `top` down, after a copy of the row above them, so that borders can be found from
// one strip. Row k of those has the spans from row_starts[k] up to row_starts[k + 1]. The parcels
// have the labels from first_district on.
pub type Strip {
  pub readonly top: Size,
  pub readonly spans: List<Span>,
  row_starts: List<u32>,
  pub readonly parcels: List<Parcel>,
}
  claim @row_starts.size > 2 and @top + @row_starts.size - 2 <= max_side
  claim first_district + @parcels.size <= 1 << 16
  claim @row_starts[0] <= @row_starts[1]
  claim every k in 1..@row_starts.size - 1 {
    @row_starts[k] < @row_starts[k + 1] <= @spans.size
      and is_sound(@spans[@row_starts[k]..@row_starts[k + 1]], @parcels)
  }

pub spec fn is_in_order(spans: [Span]) -> Bool {
  every later, span in spans {
    every earlier in 0..later { spans[earlier].start < span.start }
  }
}

// Whether a row's spans are in order, and each parcel's are where it says that it has land.
pub spec fn is_sound(spans: [Span], parcels: [Parcel]) -> Bool {
  every at in 0..spans.size - 1 {
    Span { start, label } = spans[at]
    start < spans[at + 1].start
      and (label < first_district
        or (parcels.get(label - first_district) is some(parcel)
          and parcel.room > 0
          and parcel.left <= start < parcel.right))
  }
}

// The survey isn't proved, so what the proofs of the dots need of a strip is checked here.
pub simd fn Strip.new(
  top: Size,
  take spans: List<Span>,
  take row_starts: List<u32>,
  take parcels: List<Parcel>,
) -> Strip? {
  require row_starts.size > 2, row_starts[0] <= row_starts[1]
  require top + row_starts.size - 2 <= max_side
  require first_district + parcels.size <= 1 << 16

  columns = List.filled_by(first_district + parcels.size, label => {
    parcel = parcels.get(label - first_district) else return (u16(0), u16.max_value())
    (parcel.left, if parcel.room == 0 { 0 } else { parcel.right })
  })

  for k in 1..row_starts.size - 1 {
    row = spans[row_starts[k]..row_starts[k + 1]]
    if row.is_empty() { return none }
    for at in 0..row.size - 1 {
      Span { start, label } = row[at]
      (left, right) = columns[label]
      if start >= row[at + 1].start or start < left or start >= right { return none }
    }
  }

  Strip { top, spans, row_starts, parcels }
}

pub fn Strip.bottom(self) -> Size { @top + @row_starts.size - 2 }

// The spans go from left to right, and neighbors have different labels. The last one starts at the
// frame's width, and only marks the end.
pub inline fn Strip.row(self, y: Int) -> [Span] {
  require @top - 1 <= y < @bottom()
  claim never panics
  claim if y >= @top { is_in_order(result) and is_sound(result, @parcels) }

  @spans[@row_starts[y - @top + 1]..@row_starts[y - @top + 2]]
}

pub spec fn label_in(spans: [Span], x: Int) -> Label {
  next = spans.find_where(span => span.start > x) else return outside
  if next == 0 { outside } else { spans[next - 1].label }
}

pub spec fn Strip.label_at(self, x: Int, y: Int) -> Label {
  claim result < first_district + @parcels.size
  claim if result >= first_district {
    @top <= y < @bottom() and @parcels[result - first_district].room > 0
  }

  if @top <= y < @bottom() { label_in(@row(y), x) } else { outside }
}

pub fn Strip.cover_of(self, label: Label) -> Cover {
  require label < first_district + @parcels.size
  claim never panics

  if label >= first_district { return :district(@parcels[label - first_district].district) }
  if label == lake { :lake } else if label == park { :park } else { :outside }
}

// Where one of a district's parcels is. A parcel that's wholly hidden has no place.
pub data Place { strip: u16, label: Label }

// `room` is each district's number of usable pixels, and `places` are grouped by district.
pub type Land {
  pub readonly frame: Frame,
  pub readonly strips: List<Strip>,
  pub readonly room: List<u32>,
  places: Grouped<Place>,
}
  claim every later, strip in @strips {
    every earlier in 0..later { @strips[earlier].bottom() <= strip.top }
  }

  claim @places.size() == @room.size and @strips.size <= 1 << 16
  claim every district in 0..@room.size {
    every place: Place {
      @places.at(district).count_of(place) == Int(owner_of(@strips, place) == district)
    }
  }

pub spec fn owner_of(strips: [Strip], place: Place) -> Int? {
  parcel = try (try strips.get(place.strip)).parcels.get(place.label - first_district)
  if parcel.room > 0 { Int(parcel.district) } else { none }
}

// What the survey found at a pixel. A district's usable land is the pixels that it covers.
pub spec fn Land.cover_at(self, x: Int, y: Int) -> Cover {
  strip = @strips.first_where(each => each.top <= y < each.bottom()) else return :outside
  strip.cover_of(strip.label_at(x, y))
}

pub spec fn Land.owns(self, district: Int, x: Int, y: Int) -> Bool {
  @cover_at(x, y) is :district(owner) and owner == district
}

pub fn Land.new(frame: Frame, take strips: List<Strip>, districts: Size) -> Land {
  require strips.size <= 1 << 16
  require every at in 1..strips.size { strips[at - 1].bottom() == strips[at].top }

  var room = List.filled(districts, u32(0)), owned = List<(u32, Place)>()
  owned.reserve_exact(strips.sum(strip => strip.parcels.size))
  for number, strip in strips {
    invariant lists_places(owned, strips, number, 0)

    for at, parcel in strip.parcels {
      invariant lists_places(owned, strips, number, at)

      if parcel.room == 0 { continue }
      room[parcel.district] += parcel.room
      owned.push((parcel.district, Place { strip: u16(number), label: u16(at + first_district) }))
    }
  }

  blank = Place { strip: 0, label: 0 }
  places = grouping.group(owned, districts, blank, each => each.0, each => each.1)
  prove every district in 0..districts {
    every place: Place {
      places.at(district).count_of(place)
        == owned.count(each => each.0 == district and each.1 == place)
    }
  }

  Land { frame, strips, room, places }
}

// Returns the number of the strip that has this row.
pub fn Land.strip_at(self, y: Size) -> Size { @strips.partition_point(strip => strip.top <= y) - 1 }

// They go from the top down.
pub inline fn Land.places_of(self, district: Size) -> [Place] {
  require district < @room.size
  claim never panics

  @places.at(district)
}

pub spec fn times_covered(runs: [Run], x: Int, y: Int) -> Int {
  runs.count(run => run.y == y and run.start <= x < run.end)
}

// Adds the land that has this label, by rows.
pub fn Strip.add_runs(self, label: Label, edit runs: List<Run>) {
  claim every x: u16 {
    every y: u16 {
      times_covered(runs, x, y) == times_covered(old runs, x, y) + Int(@label_at(x, y) == label)
    }
  }

  parcel = @parcels[label - first_district]
  if parcel.room == 0 { return }
  for y in @top..@bottom() {
    invariant every i: u16 {
      every j: u16 {
        times_covered(runs, i, j)
          == times_covered(old runs, i, j) + Int(j < y and @label_at(i, j) == label)
      }
    }

    add_row(@row(y), u16(y), label, parcel, edit runs)
  }
}

inline fn add_row(spans: [Span], y: u16, label: Label, parcel: Parcel, edit runs: List<Run>) {
  proved require is_in_order(spans) and label >= first_district
  proved require every at in 0..spans.size - 1 {
    if spans[at].label == label { parcel.left <= spans[at].start < parcel.right }
  }

  claim every i: u16 {
    every j: u16 {
      times_covered(runs, i, j)
        == times_covered(old runs, i, j) + Int(j == y and label_in(spans, i) == label)
    }
  }

  var at = spans.partition_point(span => span.start < parcel.left)
  while spans[at].start < parcel.right {
    invariant every i: u16 {
      every j: u16 {
        times_covered(runs, i, j)
          == times_covered(old runs, i, j)
            + Int(j == y and label_in(spans[..min(at + 1, spans.size)], i) == label)
      }
    }

    if spans[at].label == label {
      runs.push(Run { y, start: spans[at].start, end: spans[at + 1].start })
    }

    at += 1
  }
}

// Returns a district's usable land, by rows.
pub fn Land.usable(self, district: Size) -> List<Run> {
  claim every x: u16 {
    every y: u16 { times_covered(result, x, y) == Int(@owns(district, x, y)) }
  }

  var runs = List<Run>()
  places = @places_of(district)
  for done, place in places {
    invariant every x: u16 {
      every y: u16 {
        times_covered(runs, x, y) == places[..done].count(each => @has(each, x, y))
      }
    }

    @strips[place.strip].add_runs(place.label, edit runs)
  }

  prove every x: u16 {
    every y: u16 { times_covered(runs, x, y) == Int(@owns(district, x, y)) }
  } by {
    in_one_place(self, district, x, y)
  }

  runs
}
