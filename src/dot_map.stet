// Plans the whole map: the land, the one scale that suits every district, and each one's dots.
import parallel
import ./allotment { Demand, PeoplePerDot, Scale }
import ./counts { Counts, Residents }
import ./land { Land, Outlines }
import ./ranking { Ranking }
import ./scan
import ./scatter { Band }

// `residents` and `dots` are by group, and `room` is the number of usable pixels.
pub data District {
  name: Text,
  residents: Residents,
  room: Size,
  dots: List<Size>,
  bands: List<Band>,
}

pub type DotMap {
  pub readonly land: Land,
  pub readonly ranking: Ranking,
  pub readonly groups: List<Text>,
  pub readonly districts: List<District>,
  pub readonly requested: PeoplePerDot,
  pub readonly scale: Scale,
}

// The outlines and the counts list the districts in the same order.
pub fn plan(
  outlines: Outlines,
  counts: Counts,
  requested: PeoplePerDot,
  take ranking: Ranking,
) -> DotMap {
  require outlines.districts.size == counts.districts.size

  surveyed = land.survey(outlines)
  rows = counts.districts.entry_list()
  demands = List.filled_by(rows.size, district => {
    Demand { people: rows[district].value.sum(), room: scan.area(surveyed.usable[district]) }
  })

  scale = allotment.choose_scale(demands, requested)
  districts = parallel.filled_by(rows.size, district => {
    (name, residents) = (rows[district].key, rows[district].value)
    dots = allotment.share_dots(residents, scale.people_per_dot)
    bands = scatter.choose_bands(ranking, surveyed.usable[district], dots)
    District { name, residents, room: demands[district].room, dots, bands }
  })

  DotMap { land: surveyed, ranking, groups: counts.groups, districts, requested, scale }
}
