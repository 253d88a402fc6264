// Allots every district its dots, in the order of the rows. What a group is still owed is carried
// from each district to the next, so that rounding can't wear a small group away.
import ./allotment { People, PeoplePerDot, are_close, max_people }
import ./counts { Counts }
import ./packed { Numbers }
import ./roster { Roster }

// `people`, `dots` and `owed` have a total for each group. `cells` has each district's dots in
// turn.
pub type Ledger {
  pub readonly people_per_dot: PeoplePerDot,
  pub readonly districts: Size = 0,
  pub readonly groups: Size,
  pub readonly people: List<Int>,
  pub readonly dots: List<Int>,
  owed: List<Int>,
  cells: Numbers = Numbers(),
}
  claim @cells.size == @districts * @groups and @people.size == @dots.size == @owed.size == @groups

  // A group's people are exactly its dots times the people per dot, plus what it's still owed.
  claim every group, people in @people { people == @dots[group] * @people_per_dot + @owed[group] }

  // A group's dots are those that it has in the districts.
  claim every group, dots in @dots {
    dots == range_list(0, @districts).sum(district => @row(district).get(group) else 0)
  }

pub spec fn Ledger.row(self, district: Int) -> [Int] {
  if 0 <= district < @districts { @cells.list().chunk(district, @groups) } else { [] }
}

// A district's dots, by group.
pub inline fn Ledger.shares(self, district: Size) -> List<Size> {
  require district < @districts
  claim never panics
  claim result.size == @groups and result == @row(district)

  List.filled_by(@groups, group => Size(@cells.at(district * @groups + group)))
}

// The dots that go on one sheet, by its own numbers for the districts.
pub data Quota { ledger: read Ledger, roster: read Roster, sheet: Size }
  where sheet < roster.sheets(), roster.homes.size == ledger.districts

pub fn Quota.districts(self) -> Size { @roster.districts_on(@sheet) }

// A district's dots, by group. It has none here if they go on another sheet.
pub inline fn Quota.shares(self, district: Size) -> List<Size> {
  require district < @districts()
  claim never panics
  claim result.size == @ledger.groups

  row = @roster.row_at_home(@sheet, district) else return List.filled(@ledger.groups, 0)
  @ledger.shares(row)
}

// The residents that a district's dots stand for, by group.
pub spec fn shown(counts: Counts, room: [u32], district: Int) -> [Int] {
  has_land = 0 <= district < counts.size() and room.get(district) != 0
  if has_land { counts.row(district) } else { range_list(0, counts.groups.size).map(_ => 0) }
}

// Whether each district's dots are close to the residents that it shows, and the groups' totals
// count each of those once.
pub spec fn Ledger.accounts_for(self, counts: Counts, room: [u32]) -> Bool {
  all = range_list(0, @districts)
  (every district in 0..@districts {
    are_close(@row(district), shown(counts, room, district), @people_per_dot)
  })
    and @people.sum() == all.sum(district => shown(counts, room, district).sum())
    and every group, people in @people {
      people == all.sum(district => shown(counts, room, district).get(group) else 0)
    }
}

// `room` has each district's usable pixels. One that has none is taken to have nobody in it.
pub fn allot(counts: Counts, room: [u32], people_per_dot: PeoplePerDot) -> Ledger {
  require room.size == counts.size()
  claim result.districts == counts.size() and result.groups == counts.groups.size
  claim result.people_per_dot == people_per_dot and result.accounts_for(counts, room)

  zeros = List.filled(counts.groups.size, 0)
  var ledger = Ledger {
    people_per_dot,
    groups: zeros.size,
    people: zeros,
    dots: zeros,
    owed: zeros,
  }

  for district, pixels in room {
    invariant ledger.districts == district and ledger.groups == counts.groups.size
    invariant ledger.people_per_dot == people_per_dot and ledger.accounts_for(counts, room)

    var residents = counts.residents(district)
    if pixels == 0 { residents.fill(0) }
    prove residents == shown(counts, room, district)
    ledger.add(residents)
  }

  ledger
}

fn Ledger.add(edit self, residents: [People]) {
  proved require residents.sum() <= max_people
  claim @districts == old @districts + 1
    and are_close(@row(old @districts), residents, @people_per_dot)
  claim every district in 0..old @districts { @row(district) == (old self).row(district) }
  claim residents.size == @groups and @people.sum() == (old @people).sum() + residents.sum()
  claim every group, people in residents { @people[group] == (old @people)[group] + people }

  shares = allotment.share_dots(residents, @people_per_dot, edit @owed)
  for group, dots in shares {
    invariant @cells.list() == (old @cells).list() + shares[..group]
    invariant @people.sum() == (old @people).sum() + residents[..group].sum()
    invariant every each in 0..@groups {
      @people[each] == (old @people)[each] + (if each < group { residents[each] } else { 0 })
        and @dots[each] == (old @dots)[each] + (if each < group { shares[each] } else { 0 })
    }

    @people[group] += residents[group]
    @dots[group] += dots
    @cells.push(dots)
  }

  @districts += 1
  prove @row(old @districts) == shares
  prove every district in 0..old @districts { @row(district) == (old self).row(district) }

  // The earlier rows are unchanged, so they still add up to the old totals.
  spec earlier = range_list(0, old @districts)
  prove every group, dots in old @dots {
    dots == earlier.sum(district => @row(district).get(group) else 0)
  } by {
    sum_same(
      earlier,
      district => @row(district).get(group) else 0,
      district => (old self).row(district).get(group) else 0,
    )
  }
}
