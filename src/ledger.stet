// Allots every district its dots, in order of place. What a group is still owed is carried from
// each district to the next, so that rounding can't wear a small group away.
//
// A district's *row* is its line of the counts, and its *turn* is where it comes in that order.
// Everything that's public here goes by row.
part proofs/ledger

import ./allotment { People, PeoplePerDot, are_close, max_people }
import ./counts { Counts }
import ./order { Order }
import ./packed { Numbers }
import ./roster { Roster }

// `people`, `dots` and `owed` have a total for each group, and `cells_by_turn` has each district's
// dots by group.
pub type Ledger {
  pub readonly people_per_dot: PeoplePerDot,
  pub readonly districts: Size,
  pub readonly groups: Size,
  pub readonly people: List<Int>,
  pub readonly dots: List<Int>,
  owed: List<Int>,
  cells_by_turn: Numbers,
  order: Order,
}
  claim @cells_by_turn.size == @districts * @groups and @order.rows.size == @districts
  claim @people.size == @dots.size == @owed.size == @groups

  // A group's people are exactly its dots times the people per dot, plus what it's still owed.
  claim every group, people in @people { people == @dots[group] * @people_per_dot + @owed[group] }

  // A group's dots are those that it has in the districts.
  claim every group, dots in @dots {
    dots == range_list(0, @districts).sum(row => @entry_by_row(row).get(group) else 0)
  }

// A district's dots by group, as the claims name them.
pub spec fn Ledger.entry_by_row(self, row: Int) -> [Int] {
  stored_by_row(@cells_by_turn, @groups, @order, row)
}

spec fn stored_by_row(cells: Numbers, groups: Size, order: Order, row: Int) -> [Int] {
  turn = order.turns.get(row) else return []
  stored_by_turn(cells, groups, turn)
}

spec fn stored_by_turn(cells: Numbers, groups: Size, turn: Int) -> [Int] {
  is_stored = 0 <= turn and (turn + 1) * groups <= cells.size
  if is_stored { cells.list()[turn * groups..(turn + 1) * groups] } else { [] }
}

// The same dots, for the code.
pub inline fn Ledger.shares_by_row(self, row: Size) -> List<Size> {
  require row < @districts
  claim never panics
  claim result.size == @groups and result == @entry_by_row(row)

  first = Int(@order.turns[row]) * @groups
  List.filled_by(@groups, group => Size(@cells_by_turn.at(first + group)))
}

// The dots that go on one sheet, by its own numbers for the districts.
pub data Quota { ledger: read Ledger, roster: read Roster, sheet: Size }
  where sheet < roster.sheets(), roster.homes.size == ledger.districts

pub fn Quota.districts(self) -> Size { @roster.districts_on(@sheet) }

// A district's dots, by group. It has none here if they go on another sheet.
pub inline fn Quota.shares(self, district: Size) -> List<Size> {
  require district < @districts()
  claim never panics
  claim result.size == @ledger.groups

  row = @roster.row_at_home(@sheet, district) else return List.filled(@ledger.groups, 0)
  @ledger.shares_by_row(row)
}

// The residents that a district's dots stand for, by group.
pub spec fn shown(counts: Counts, room: [u32], row: Int) -> [Int] {
  has_land = 0 <= row < counts.size() and room.get(row) != 0
  if has_land { counts.row(row) } else { range_list(0, counts.groups.size).map(_ => 0) }
}

// Whether each district's dots are close to the residents that it shows, and the groups' totals
// count each of those once.
pub spec fn Ledger.accounts_for(self, counts: Counts, room: [u32]) -> Bool {
  (every row in 0..@districts {
    are_close(@entry_by_row(row), shown(counts, room, row), @people_per_dot)
  }) and counts_once(@people, counts, room, range_list(0, @districts))
}

spec fn counts_once(totals: [Int], counts: Counts, room: [u32], rows: [Int]) -> Bool {
  totals.sum() == rows.sum(row => shown(counts, room, row).sum())
    and every group, people in totals {
      people == rows.sum(row => shown(counts, room, row).get(group) else 0)
    }
}

// `room` has each district's usable pixels. One that has none is taken to have nobody in it.
pub fn allot(
  counts: Counts,
  room: [u32],
  take order: Order,
  people_per_dot: PeoplePerDot,
) -> Ledger {
  require room.size == counts.size(), order.rows.size == counts.size()
  claim result.districts == counts.size() and result.groups == counts.groups.size
  claim result.people_per_dot == people_per_dot and result.accounts_for(counts, room)

  (districts, groups) = (counts.size(), counts.groups.size)
  zeros = List.filled(groups, 0)
  var tally = Tally { people: zeros, dots: zeros, owed: zeros }
  for turn, row in order.rows {
    invariant tally.has_allotted(counts, room, order.rows[..turn], people_per_dot)

    var residents = counts.residents(row)
    if room[row] == 0 { residents.fill(0) }
    spec before = tally
    tally.add(residents, people_per_dot)
    proof one_more_turn(before, tally, counts, room, order.rows, turn, residents, people_per_dot)
  }

  proof same_by_rows(tally, counts, room, order, people_per_dot)
  Tally { people, dots, owed, cells_by_turn } = take tally
  Ledger { people_per_dot, districts, groups, people, dots, owed, cells_by_turn, order }
}

// A ledger's numbers so far, for the districts that have had their turns.
data Tally {
  people: List<Int>,
  dots: List<Int>,
  owed: List<Int>,
  cells_by_turn: Numbers = Numbers(),
}

fn Tally.add(edit self, residents: [People], people_per_dot: PeoplePerDot) {
  proved require residents.sum() <= max_people and @has_groups(residents.size)
  claim @follows(old self, residents, people_per_dot)

  shares = allotment.share_dots(residents, people_per_dot, edit @owed)
  for group, dots in shares {
    invariant @has_added(old self, residents[..group], shares[..group])

    @people[group] += residents[group]
    @dots[group] += dots
    @cells_by_turn.push(dots)
  }
}
