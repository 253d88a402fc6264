// Plans the whole map: the land, the one scale that suits every district, and each one's dots.
import csv
import parallel
import ./allotment { Demand, Landless, PeoplePerDot, Scale }
import ./counts { Counts }
import ./dots { Dots }
import ./land { Land }
import ./ledger { Ledger }
import ./ranking { Ranking, keys_name_pixels }
import ./sieve { Sieve }

pub type DotMap {
  pub readonly land: Land,
  pub readonly ranking: Ranking,
  pub readonly counts: Counts,
  pub readonly ledger: Ledger,
  pub readonly dots: Dots,
  pub readonly requested: PeoplePerDot,
  pub readonly scale: Scale,
  pub readonly landless: Landless?,  // These districts are left out.
}
  claim @land.room.size == @counts.size() == @ledger.districts == @dots.ranks.size
  claim @ledger.groups == @counts.groups.size

  // Each district has exactly its allotted dots, group by group, and all at the one scale.
  claim every district in 0..@counts.size() {
    @dots.are_exact(@ranking, @land, district, @ledger.shares(district))
  }

  // Those are less than a dot from its population, in all and for each group.
  claim @ledger.people_per_dot == @scale.people_per_dot
    and @ledger.accounts_for(@counts, @land.room)

  // Every resident is counted once, in a group's total or as not shown.
  claim @ledger.people.sum() + (@landless?.people else 0)
    == range_list(0, @counts.size()).sum(district => @counts.row(district).sum())

  // A map is said to have landless districts only if it does.
  claim if @landless?.first is some(district) {
    district < @counts.size() and @land.room[district] == 0 and @counts.population(district) > 0
  }

  // The people per dot rise only if a district lacks room, and no further than they must.
  claim match @scale.raised_by {
    none => @scale.people_per_dot == @requested
    some(district) => district < @land.room.size
      and @scale.people_per_dot > @requested
      and every lower: PeoplePerDot {
        if lower < @scale.people_per_dot {
          @counts.population(district) > lower * @land.room[district]
        }
      }
  }

  // The map is thinned only for a district that can then be shown.
  claim if @scale.raised_by is some(district) {
    @land.room.get(district) is some(room) and room > 0
  }

// The group whose dot is on this pixel, if it has one. So a pixel has at most one dot, which is
// from the district that owns it, and a lake or a park has none.
pub spec fn DotMap.dot_at(self, x: u16, y: u16) -> Int? {
  :district(district) = @land.cover_at(x, y) else return none
  @dots.group_at(district, @ranking.key_at(x, y))
}

// How many of the district's usable pixels have a dot of this group.
pub spec fn DotMap.count_dots(self, district: Size, group: Size) -> Int {
  dots.keys_of(@ranking, @land, district).count(key => {
    (x, y) = @ranking.pixel_of(key)
    @dot_at(x, y) == group
  })
}

// Whoever counts a district's dots gets its population to within a dot, and each group's too.
pub proof fn dots_stand_for_people(map: DotMap, district: Size) {
  require district < map.counts.size(), map.land.room[district] > 0

  (per_dot, groups) = (map.scale.people_per_dot, map.counts.groups.size)
  claim every group, people in map.counts.row(district) {
    (map.count_dots(district, group) * per_dot - people).abs() < per_dot
  }

  total = range_list(0, groups).sum(group => map.count_dots(district, group))
  claim (total * per_dot - map.counts.row(district).sum()).abs() < per_dot

  shares = map.ledger.shares(district)
  prove every group, share in shares { map.count_dots(district, group) == share } by {
    counted_by_keys(map, district, group)
  }

  // So the total is the ledger's, which is close to the population.
  prove total == shares.sum()
}

proof fn counted_by_keys(map: DotMap, district: Size, group: Size) {
  keys = dots.keys_of(map.ranking, map.land, district)
  claim map.count_dots(district, group)
    == keys.count(key => map.dots.group_at(district, key) == group)

  prove every key in keys {
    (x, y) = map.ranking.pixel_of(key)
    map.dot_at(x, y) == map.dots.group_at(district, key)
  } by {
    count_of_positive(keys, key)
    keys_name_pixels(map.ranking, map.ranking.pixel_of(key).0, map.ranking.pixel_of(key).1, key)
  }
}

proof fn shown_or_not(counts: Counts, room: [u32], demands: [Demand]) {
  require demands.size <= counts.size(), room.size == counts.size()
  require every district, demand in demands {
    demand.people == counts.row(district).sum() and demand.room == room[district]
  }

  all = range_list(0, demands.size)
  claim all.sum(district => ledger.shown(counts, room, district).sum())
      + demands.sum(demand => demand.not_shown())
    == all.sum(district => counts.row(district).sum())

  if demands.size > 0 { shown_or_not(counts, room, demands[..demands.size - 1]) }
}

// The land and the counts list the districts in the same order.
pub fn plan(
  take surveyed: Land,
  take counts: Counts,
  requested: PeoplePerDot,
  sieve: Sieve,
) -> DotMap {
  require surveyed.room.size == counts.size()
  claim identical(result.land, old surveyed) and identical(result.counts, old counts)
  claim result.requested == requested

  demands = demands_of(surveyed, counts)
  scale = allotment.choose_scale(demands, requested)
  landless = allotment.find_landless(demands)
  allotted = ledger.allot(counts, surveyed.room, scale.people_per_dot)
  chosen = dots.choose(sieve, surveyed, allotted)
  proof shown_or_not(counts, surveyed.room, demands)
  DotMap {
    land: surveyed,
    ranking: sieve.ranking,
    counts,
    ledger: allotted,
    dots: chosen,
    requested,
    scale,
    landless,
  }
}

fn demands_of(surveyed: Land, counts: Counts) -> List<Demand> {
  parallel.filled_by(counts.size(), district => {
    Demand { people: counts.population(district), room: surveyed.room[district] }
  })
}

// Returns a CSV of each district's room and dots, so that the map can be checked against its data.
pub fn DotMap.allotment_table(self) -> Text {
  var writer = csv.Writer.for_people(',', line_ending: :lf)
  headings: List<Text> = ["district", "people", "usable pixels", "people per dot"]
  writer.write_row(headings + @counts.groups.map(group => "{group} dots"))
  for district, room in @land.room {
    writer.write_cell(@counts.name(district))
    numbers: List<Int> = [@counts.population(district), room, @scale.people_per_dot]
    for number in numbers { writer.write_cell("{number}") }
    for share in @ledger.shares(district) { writer.write_cell("{share}") }
    writer.end_row()
  }

  writer.take_text()
}
