// Plans the whole picture: the land of the main map and of each inset, the one scale that suits
// every district, and each one's dots.
import csv
import parallel
import ./allotment { Demand, Landless, PeoplePerDot, Scale }
import ./counts { Counts }
import ./dots { Dots }
import ./land { Land }
import ./ledger { Ledger, Quota }
import ./order { Order }
import ./ranking { Ranking, keys_name_pixels }
import ./roster { Home, Roster }
import ./sieve { Sieve }

// The main map or an inset, with its own pixels and its own numbers for the districts.
pub data Sheet { land: Land, dots: Dots }

// Apart from the sheets, these number the districts by their rows.
pub type DotMap {
  pub readonly roster: Roster,
  pub readonly sheets: List<Sheet>,
  pub readonly ranking: Ranking,
  pub readonly counts: Counts,
  pub readonly room: List<u32>,
  pub readonly ledger: Ledger,
  pub readonly requested: PeoplePerDot,
  pub readonly scale: Scale,
  pub readonly landless: Landless?,  // These districts are left out.
}
  claim @room.size == @counts.size() == @ledger.districts == @roster.homes.size
  claim @ledger.groups == @counts.groups.size and @sheets.size == @roster.sheets()
  claim every number, sheet in @sheets { sheet.land.room.size == @roster.districts_on(number) }

  // A district's room is judged only where its dots go.
  claim every row, home in @roster.homes {
    @sheets.get(home.sheet) is some(sheet) and sheet.land.room.get(home.district) == @room.get(row)
  }

  // There it has exactly its allotted dots, group by group, and all at the one scale. On any other
  // sheet it has none.
  claim every number, sheet in @sheets {
    sheet.fills(@ranking, Quota { ledger: @ledger, roster: @roster, sheet: number })
  }

  // Those are less than a dot from its population, in all and for each group.
  claim @ledger.people_per_dot == @scale.people_per_dot and @ledger.accounts_for(@counts, @room)

  // Every resident is counted once, in a group's total or as not shown.
  claim @ledger.people.sum() + (@landless?.people else 0)
    == range_list(0, @counts.size()).sum(district => @counts.row(district).sum())

  // A map is said to have landless districts only if it does.
  claim if @landless?.first is some(district) {
    district < @counts.size() and @room[district] == 0 and @counts.population(district) > 0
  }

  // The people per dot rise only if a district lacks room, and no further than they must.
  claim match @scale.raised_by {
    none => @scale.people_per_dot == @requested
    some(district) => district < @room.size
      and @scale.people_per_dot > @requested
      and every lower: PeoplePerDot {
        if lower < @scale.people_per_dot { @counts.population(district) > lower * @room[district] }
      }
  }

  // The map is thinned only for a district that can then be shown.
  claim if @scale.raised_by is some(district) { @room.get(district) is some(room) and room > 0 }

spec fn Sheet.fills(self, ranking: Ranking, quota: Quota) -> Bool {
  @dots.ranks.size == quota.districts() and every district in 0..quota.districts() {
    @dots.are_exact(ranking, @land, district, quota.shares(district))
  }
}

// The group whose dot is on this pixel, if it has one. So a pixel has at most one dot, which is
// from the district that owns it, and a lake or a park has none.
pub spec fn Sheet.dot_at(self, ranking: Ranking, x: u16, y: u16) -> Int? {
  :district(district) = @land.cover_at(x, y) else return none
  @dots.group_at(district, ranking.key_at(x, y))
}

// How many of the district's usable pixels have a dot of this group.
pub spec fn Sheet.count_dots(self, ranking: Ranking, district: Size, group: Size) -> Int {
  dots.keys_of(ranking, @land, district).count(key => {
    (x, y) = ranking.pixel_of(key)
    @dot_at(ranking, x, y) == group
  })
}

// Whoever counts a district's dots gets its population to within a dot, and each group's too.
pub proof fn dots_stand_for_people(map: DotMap, row: Size) {
  require row < map.counts.size(), map.room[row] > 0

  (per_dot, groups) = (map.scale.people_per_dot, map.counts.groups.size)
  (sheet, district) = (map.sheets[map.roster.homes[row].sheet], map.roster.homes[row].district)
  claim every group, people in map.counts.row(row) {
    (sheet.count_dots(map.ranking, district, group) * per_dot - people).abs() < per_dot
  }

  total = range_list(0, groups).sum(group => sheet.count_dots(map.ranking, district, group))
  claim (total * per_dot - map.counts.row(row).sum()).abs() < per_dot

  shares = map.ledger.shares_by_row(row)
  prove sheet.dots.are_exact(map.ranking, sheet.land, district, shares)
  prove every group, share in shares {
    sheet.count_dots(map.ranking, district, group) == share
  } by {
    counted_by_keys(sheet, map.ranking, district, group)
  }

  // So the total is the ledger's, which is close to the population.
  prove total == shares.sum()
}

// A district's allotted dots are on one sheet, and no other land has any.
pub proof fn dots_appear_once(map: DotMap, place: Home, group: Size) {
  require place.sheet < map.sheets.size, place.district < map.roster.districts_on(place.sheet)
  require group < map.counts.groups.size

  sheet = map.sheets[place.sheet]
  found = sheet.count_dots(map.ranking, place.district, group)
  claim every row, home in map.roster.homes {
    if home == place { found == map.ledger.shares_by_row(row)[group] }
  }

  claim map.roster.homes.has(place) or found == 0

  quota = Quota { ledger: map.ledger, roster: map.roster, sheet: place.sheet }
  prove sheet.dots.are_exact(map.ranking, sheet.land, place.district, quota.shares(place.district))
  counted_by_keys(sheet, map.ranking, place.district, group)
}

proof fn counted_by_keys(sheet: Sheet, ranking: Ranking, district: Size, group: Size) {
  keys = dots.keys_of(ranking, sheet.land, district)
  claim sheet.count_dots(ranking, district, group)
    == keys.count(key => sheet.dots.group_at(district, key) == group)

  // Each key's pixel is the district's, so its dot is the one for that key.
  prove every key in keys {
    (x, y) = ranking.pixel_of(key)
    sheet.dot_at(ranking, x, y) == sheet.dots.group_at(district, key)
  } by {
    count_of_positive(keys, key)
    keys_name_pixels(ranking, ranking.pixel_of(key).0, ranking.pixel_of(key).1, key)
  }

  count_same(
    keys,
    key => {
      (x, y) = ranking.pixel_of(key)
      sheet.dot_at(ranking, x, y) == group
    },
    key => sheet.dots.group_at(district, key) == group,
  )
}

proof fn shown_or_not(counts: Counts, room: [u32], demands: [Demand]) {
  require demands.size <= counts.size(), room.size == counts.size()
  require every district, demand in demands {
    demand.people == counts.row(district).sum() and demand.room == room[district]
  }

  all = range_list(0, demands.size)
  claim all.sum(district => ledger.shown(counts, room, district).sum())
      + demands.sum(demand => demand.not_shown())
    == all.sum(district => counts.row(district).sum())

  if demands.size > 0 { shown_or_not(counts, room, demands[..demands.size - 1]) }
}

// There's a land for each of the roster's sheets.
pub fn plan(
  take lands: List<Land>,
  take roster: Roster,
  take order: Order,
  take counts: Counts,
  requested: PeoplePerDot,
  sieve: Sieve,
) -> DotMap {
  require roster.homes.size == counts.size(), lands.size == roster.sheets()
  require order.rows.size == counts.size()
  require every number, land in lands { land.room.size == roster.districts_on(number) }
  claim every number, land in old lands { identical(result.sheets[number].land, land) }
  claim identical(result.roster, old roster) and identical(result.counts, old counts)
  claim result.requested == requested

  room = roster.homes.map(home => lands[home.sheet].room[home.district])
  demands = demands_of(room, counts)
  scale = allotment.choose_scale(demands, requested)
  landless = allotment.find_landless(demands)
  allotted = ledger.allot(counts, room, order, scale.people_per_dot)
  sheets = fill_sheets(lands, allotted, roster, sieve)
  proof shown_or_not(counts, room, demands)
  DotMap {
    roster,
    sheets,
    ranking: sieve.ranking,
    counts,
    room,
    ledger: allotted,
    requested,
    scale,
    landless,
  }
}

fn demands_of(room: [u32], counts: Counts) -> List<Demand> {
  parallel.filled_by(counts.size(), row => Demand {
    people: counts.population(row),
    room: room[row],
  })
}

fn fill_sheets(
  take lands: List<Land>,
  ledger: Ledger,
  roster: Roster,
  sieve: Sieve,
) -> List<Sheet> {
  require roster.homes.size == ledger.districts, lands.size == roster.sheets()
  claim result.size == (old lands).size
  claim every number, sheet in result {
    identical(sheet.land, (old lands)[number])
      and sheet.fills(sieve.ranking, Quota { ledger, roster, sheet: number })
  }

  var sheets = List<Sheet>()
  for number, land in take lands {
    chosen = dots.choose(sieve, land, Quota { ledger, roster, sheet: number })
    sheets.push(Sheet { land, dots: chosen })
  }

  sheets
}

// Returns a CSV of each district's room and dots, so that the map can be checked against its data.
pub fn DotMap.allotment_table(self) -> Text {
  var writer = csv.Writer.for_people(',', line_ending: :lf)
  has_insets = not @roster.insets.is_empty()
  var headings: List<Text> = ["district", "people", "usable pixels", "people per dot"]
  headings.append(@counts.groups.map(group => "{group} dots"))
  if has_insets { headings.push("inset") }
  writer.write_row(headings)
  for district, room in @room {
    writer.write_cell(@counts.name(district))
    numbers: List<Int> = [@counts.population(district), room, @scale.people_per_dot]
    for number in numbers { writer.write_cell("{number}") }
    for share in @ledger.shares_by_row(district) { writer.write_cell("{share}") }
    if has_insets { writer.write_cell(@roster.inset_name(district) else "") }
    writer.end_row()
  }

  writer.take_text()
}
