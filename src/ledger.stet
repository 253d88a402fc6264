// Allots every district its dots, in order of place. What a group is still owed is carried from
// each district to the next, so that rounding can't wear a small group away.
import ./allotment { People, PeoplePerDot, are_close, max_people }
import ./counts { Counts }
import ./order { Order }
import ./packed { Numbers }
import ./roster { Roster }

// `people`, `dots` and `owed` have a total for each group. `cells` has the dots of each district
// that has had its turn, in that order.
pub type Tally {
  pub readonly people_per_dot: PeoplePerDot,
  pub readonly districts: Size = 0,
  pub readonly groups: Size,
  pub readonly people: List<Int>,
  pub readonly dots: List<Int>,
  owed: List<Int>,
  cells: Numbers = Numbers(),
}
  claim @cells.size == @districts * @groups and @people.size == @dots.size == @owed.size == @groups

  // A group's people are exactly its dots times the people per dot, plus what it's still owed.
  claim every group, people in @people { people == @dots[group] * @people_per_dot + @owed[group] }

  claim every group, dots in @dots {
    dots == range_list(0, @districts).sum(turn => @entry(turn).get(group) else 0)
  }

pub spec fn Tally.entry(self, turn: Int) -> [Int] {
  if 0 <= turn < @districts { @cells.list().chunk(turn, @groups) } else { [] }
}

// A finished tally, in which the districts go by their rows.
pub type Ledger { pub readonly tally: Tally, order: Order }
  claim @tally.districts == @order.rows.size

  // A group's dots are those that it has in the districts.
  claim every group, dots in @tally.dots {
    dots == range_list(0, @tally.districts).sum(district => @row(district).get(group) else 0)
  }

pub spec fn Ledger.row(self, district: Int) -> [Int] { entry_of(@tally, @order, district) }

spec fn entry_of(tally: Tally, order: Order, district: Int) -> [Int] {
  turn = order.turns.get(district) else return []
  tally.entry(turn)
}

// A district's dots, by group.
pub inline fn Ledger.shares(self, district: Size) -> List<Size> {
  require district < @tally.districts
  claim never panics
  claim result.size == @tally.groups and result == @row(district)

  first = Int(@order.turns[district]) * @tally.groups
  List.filled_by(@tally.groups, group => Size(@tally.cells.at(first + group)))
}

// The dots that go on one sheet, by its own numbers for the districts.
pub data Quota { ledger: read Ledger, roster: read Roster, sheet: Size }
  where sheet < roster.sheets(), roster.homes.size == ledger.tally.districts

pub fn Quota.districts(self) -> Size { @roster.districts_on(@sheet) }

// A district's dots, by group. It has none here if they go on another sheet.
pub inline fn Quota.shares(self, district: Size) -> List<Size> {
  require district < @districts()
  claim never panics
  claim result.size == @ledger.tally.groups

  row = @roster.row_at_home(@sheet, district) else return List.filled(@ledger.tally.groups, 0)
  @ledger.shares(row)
}

// The residents that a district's dots stand for, by group.
pub spec fn shown(counts: Counts, room: [u32], district: Int) -> [Int] {
  has_land = 0 <= district < counts.size() and room.get(district) != 0
  if has_land { counts.row(district) } else { range_list(0, counts.groups.size).map(_ => 0) }
}

// Whether each district's dots are close to the residents that it shows, and the groups' totals
// count each of those once.
pub spec fn Ledger.accounts_for(self, counts: Counts, room: [u32]) -> Bool {
  all = range_list(0, @tally.districts)
  (every district in 0..@tally.districts {
    are_close(@row(district), shown(counts, room, district), @tally.people_per_dot)
  }) and @tally.counts_once(counts, room, all)
}

pub spec fn Tally.counts_once(self, counts: Counts, room: [u32], rows: [Int]) -> Bool {
  @people.sum() == rows.sum(district => shown(counts, room, district).sum())
    and every group, people in @people {
      people == rows.sum(district => shown(counts, room, district).get(group) else 0)
    }
}

// `room` has each district's usable pixels. One that has none is taken to have nobody in it.
pub fn allot(
  counts: Counts,
  room: [u32],
  take order: Order,
  people_per_dot: PeoplePerDot,
) -> Ledger {
  require room.size == counts.size(), order.rows.size == counts.size()
  claim result.tally.districts == counts.size() and result.tally.groups == counts.groups.size
  claim result.tally.people_per_dot == people_per_dot and result.accounts_for(counts, room)

  zeros = List.filled(counts.groups.size, 0)
  var tally = Tally { people_per_dot, groups: zeros.size, people: zeros, dots: zeros, owed: zeros }
  for turn, district in order.rows {
    invariant tally.districts == turn and tally.groups == counts.groups.size
    invariant tally.people_per_dot == people_per_dot
    invariant tally.counts_once(counts, room, order.rows[..turn])
    invariant every earlier in 0..turn {
      are_close(tally.entry(earlier), shown(counts, room, order.rows[earlier]), people_per_dot)
    }

    var residents = counts.residents(district)
    if room[district] == 0 { residents.fill(0) }
    prove residents == shown(counts, room, district)
    tally.add(residents)
  }

  // The totals are the same by rows as by turns.
  spec all = range_list(0, room.size)
  proof permutation_sum(order.rows, all, district => shown(counts, room, district).sum())
  prove every group, people in tally.people {
    people == all.sum(district => shown(counts, room, district).get(group) else 0)
  } by {
    permutation_sum(order.rows, all, district => shown(counts, room, district).get(group) else 0)
  }

  prove every group, dots in tally.dots {
    dots == all.sum(district => entry_of(tally, order, district).get(group) else 0)
  } by {
    permutation_sum(order.rows, all, district => entry_of(tally, order, district).get(group) else 0)
    prove order.rows.map(district => entry_of(tally, order, district).get(group) else 0)
      == all.map(turn => tally.entry(turn).get(group) else 0)
  }

  Ledger { tally, order }
}

fn Tally.add(edit self, residents: [People]) {
  proved require residents.sum() <= max_people
  claim @districts == old @districts + 1
    and are_close(@entry(old @districts), residents, @people_per_dot)
  claim every turn in 0..old @districts { @entry(turn) == (old self).entry(turn) }
  claim residents.size == @groups and @people.sum() == (old @people).sum() + residents.sum()
  claim every group, people in residents { @people[group] == (old @people)[group] + people }

  shares = allotment.share_dots(residents, @people_per_dot, edit @owed)
  for group, dots in shares {
    invariant @cells.list() == (old @cells).list() + shares[..group]
    invariant @people.sum() == (old @people).sum() + residents[..group].sum()
    invariant every each in 0..@groups {
      @people[each] == (old @people)[each] + (if each < group { residents[each] } else { 0 })
        and @dots[each] == (old @dots)[each] + (if each < group { shares[each] } else { 0 })
    }

    @people[group] += residents[group]
    @dots[group] += dots
    @cells.push(dots)
  }

  @districts += 1
  prove @entry(old @districts) == shares
  prove every turn in 0..old @districts { @entry(turn) == (old self).entry(turn) }

  // The earlier entries are unchanged, so they still add up to the old totals.
  spec earlier = range_list(0, old @districts)
  prove every group, dots in old @dots {
    dots == earlier.sum(turn => @entry(turn).get(group) else 0)
  } by {
    sum_same(
      earlier,
      turn => @entry(turn).get(group) else 0,
      turn => (old self).entry(turn).get(group) else 0,
    )
  }
}
