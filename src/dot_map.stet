// Plans the whole map: the land, the one scale that suits every district, and each one's dots.
import csv
import parallel
import ./allotment { Demand, PeoplePerDot, Scale }
import ./counts { Counts, Residents }
import ./land { Land }
import ./outlines { Outlines }
import ./ranking { Ranking }
import ./scatter { Band }

// `residents` and `dots` are by group, and `room` is the number of usable pixels.
pub data District {
  name: Text,
  residents: Residents,
  room: Size,
  dots: List<Size>,
  bands: List<Band>,
}

pub type DotMap {
  pub readonly land: Land,
  pub readonly ranking: Ranking,
  pub readonly groups: List<Text>,
  pub readonly districts: List<District>,
  pub readonly requested: PeoplePerDot,
  pub readonly scale: Scale,
}

// The outlines and the counts list the districts in the same order.
pub fn plan(
  outlines: Outlines,
  counts: Counts,
  requested: PeoplePerDot,
  take ranking: Ranking,
) -> DotMap {
  require outlines.districts.size == counts.districts.size

  surveyed = outlines.survey()
  rows = counts.districts.entry_list()
  demands = List.filled_by(rows.size, district => {
    Demand { people: rows[district].value.sum(), room: surveyed.room[district] }
  })

  scale = allotment.choose_scale(demands, requested)
  districts = parallel.filled_by(rows.size, district => {
    (name, residents) = (rows[district].key, rows[district].value)
    dots = allotment.share_dots(residents, scale.people_per_dot)
    bands = scatter.choose_bands(ranking, surveyed.usable(district), dots)
    District { name, residents, room: demands[district].room, dots, bands }
  })

  DotMap { land: surveyed, ranking, groups: counts.groups, districts, requested, scale }
}

// Returns a CSV of each district's room and dots, so that the map can be checked against its data.
pub fn DotMap.allotment_table(self) -> Text {
  var writer = csv.Writer.for_people(',', line_ending: :lf)
  headings: List<Text> = ["district", "people", "usable pixels", "people per dot"]
  writer.write_row(headings + @groups.map(group => "{group} dots"))
  for district in @districts {
    writer.write_cell(district.name)
    numbers: List<Int> = [district.residents.sum(), district.room, @scale.people_per_dot]
    for number in numbers { writer.write_cell("{number}") }
    for dots in district.dots { writer.write_cell("{dots}") }
    writer.end_row()
  }

  writer.take_text()
}
