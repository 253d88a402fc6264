// Plans the whole map: the land, the one scale that suits every district, and each one's dots.
import csv
import parallel
import ./allotment { Demand, PeoplePerDot, Scale }
import ./counts { Counts }
import ./dots { Dots }
import ./land { Land }
import ./ranking { Ranking }
import ./sieve { Sieve }

pub type DotMap {
  pub readonly land: Land,
  pub readonly ranking: Ranking,
  pub readonly counts: Counts,
  pub readonly dots: Dots,
  pub readonly requested: PeoplePerDot,
  pub readonly scale: Scale,
}

// The land and the counts list the districts in the same order.
pub fn plan(
  take surveyed: Land,
  take counts: Counts,
  requested: PeoplePerDot,
  sieve: Sieve,
) -> DotMap {
  require surveyed.room.size == counts.size()

  scale = allotment.choose_scale(demands_of(surveyed, counts), requested)
  chosen = dots.choose(sieve, surveyed, counts, scale.people_per_dot)
  DotMap { land: surveyed, ranking: sieve.ranking, counts, dots: chosen, requested, scale }
}

fn demands_of(surveyed: Land, counts: Counts) -> List<Demand> {
  parallel.filled_by(counts.size(), district => {
    Demand { people: counts.population(district), room: surveyed.room[district] }
  })
}

// Returns a CSV of each district's room and dots, so that the map can be checked against its data.
pub fn DotMap.allotment_table(self) -> Text {
  var writer = csv.Writer.for_people(',', line_ending: :lf)
  headings: List<Text> = ["district", "people", "usable pixels", "people per dot"]
  writer.write_row(headings + @counts.groups.map(group => "{group} dots"))
  for district, room in @land.room {
    writer.write_cell(@counts.name(district))
    numbers: List<Int> = [@counts.population(district), room, @scale.people_per_dot]
    for number in numbers { writer.write_cell("{number}") }
    shares = @counts.shares(district, @scale.people_per_dot)
    for share in shares { writer.write_cell("{share}") }
    writer.end_row()
  }

  writer.take_text()
}
