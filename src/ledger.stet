// Allots every district its dots, in the order of the rows. What a group is still owed is carried
// from each district to the next, so that rounding can't wear a small group away.
import ./allotment { People, PeoplePerDot, are_close }
import ./counts { Counts }
import ./packed { Numbers }

// `people`, `dots` and `owed` have a total for each group. `cells` has each district's dots in
// turn.
pub type Ledger {
  pub readonly people_per_dot: PeoplePerDot,
  pub readonly districts: Size = 0,
  pub readonly groups: Size,
  pub readonly people: List<Int>,
  pub readonly dots: List<Int>,
  owed: List<Int>,
  cells: Numbers = Numbers(),
}
  claim @cells.size == @districts * @groups and @people.size == @dots.size == @owed.size == @groups

  // A group's people are exactly its dots times the people per dot, plus what it's still owed.
  claim every group, people in @people { people == @dots[group] * @people_per_dot + @owed[group] }

  // A group's dots are those that it has in the districts.
  claim every group, dots in @dots {
    dots == range_list(0, @districts).sum(district => @share(district, group))
  }

pub spec fn Ledger.share(self, district: Int, group: Int) -> Int {
  @cells.list().get(district * @groups + group) else 0
}

// A district's dots, by group.
pub inline fn Ledger.shares(self, district: Size) -> List<Size> {
  require district < @districts
  claim never panics
  claim result.size == @groups and every group, dots in result { dots == @share(district, group) }

  List.filled_by(@groups, group => Size(@cells.at(district * @groups + group)))
}

// The residents that a district's dots stand for, by group.
pub spec fn shown(counts: Counts, room: [u32], district: Int) -> [Int] {
  has_land = 0 <= district < counts.size() and room.get(district) != 0
  if has_land { counts.row(district) } else { range_list(0, counts.groups.size).map(_ => 0) }
}

// `room` has each district's usable pixels. One that has none is taken to have nobody in it.
pub fn allot(counts: Counts, room: [u32], people_per_dot: PeoplePerDot) -> Ledger {
  require room.size == counts.size()
  claim result.districts == counts.size() and result.groups == counts.groups.size
  claim every district in 0..counts.size() {
    are_close(result.shares(district), shown(counts, room, district), people_per_dot)
  }

  zeros = List.filled(counts.groups.size, 0)
  var ledger = Ledger {
    people_per_dot,
    groups: zeros.size,
    people: zeros,
    dots: zeros,
    owed: zeros,
  }

  for district, pixels in room {
    var residents = counts.residents(district)
    if pixels == 0 { residents.fill(0) }
    ledger.add(residents)
  }

  ledger
}

fn Ledger.add(edit self, residents: [People]) {
  shares = allotment.share_dots(residents, @people_per_dot, edit @owed)
  for group, dots in shares {
    @people[group] += residents[group]
    @dots[group] += dots
    @cells.push(dots)
  }

  @districts += 1
}
