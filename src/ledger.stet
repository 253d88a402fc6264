// Allots every district its dots, in the order of the rows, and keeps each group's totals.
import ./allotment { People, PeoplePerDot }
import ./counts { Counts }
import ./packed { Numbers }

// `people` and `dots` have a total for each group, and `cells` has each district's dots in turn.
pub type Ledger {
  pub readonly districts: Size,
  pub readonly groups: Size,
  pub readonly people: List<Int>,
  pub readonly dots: List<Int>,
  cells: Numbers,
}
  claim @cells.size == @districts * @groups and @people.size == @groups and @dots.size == @groups

pub spec fn Ledger.share(self, district: Int, group: Int) -> Int {
  @cells.list().get(district * @groups + group) else 0
}

// A district's dots, by group.
pub inline fn Ledger.shares(self, district: Size) -> List<Size> {
  require district < @districts
  claim never panics
  claim result.size == @groups and every group, dots in result { dots == @share(district, group) }

  List.filled_by(@groups, group => Size(@cells.at(district * @groups + group)))
}

// Whether the district's dots come to its population to the nearest dot, and no group's are off by
// a whole dot.
pub spec fn Ledger.is_fair(self, district: Size, residents: [Int], people_per_dot: Int) -> Bool {
  total = range_list(0, @groups).sum(group => @share(district, group))
  -people_per_dot < 2 * (total * people_per_dot - residents.sum()) <= people_per_dot
    and every group, people in residents {
      (@share(district, group) * people_per_dot - people).abs() < people_per_dot
    }
}

// The residents that a district's dots stand for, by group.
pub spec fn shown(counts: Counts, room: [u32], district: Int) -> [Int] {
  has_land = 0 <= district < counts.size() and room.get(district) != 0
  if has_land { counts.row(district) } else { range_list(0, counts.groups.size).map(_ => 0) }
}

// `room` has each district's usable pixels. One that has none is taken to have nobody in it.
pub fn allot(counts: Counts, room: [u32], people_per_dot: PeoplePerDot) -> Ledger {
  require room.size == counts.size()
  claim result.districts == counts.size() and result.groups == counts.groups.size
  claim every district in 0..counts.size() {
    result.is_fair(district, shown(counts, room, district), people_per_dot)
  }

  zeros = List.filled(counts.groups.size, 0)
  var ledger = Ledger {
    districts: 0,
    groups: zeros.size,
    people: zeros,
    dots: zeros,
    cells: Numbers(),
  }

  for district in 0..counts.size() {
    invariant ledger.districts == district and ledger.groups == counts.groups.size
    invariant every done in 0..district {
      ledger.is_fair(done, shown(counts, room, done), people_per_dot)
    }

    var residents = counts.residents(district)
    if room[district] == 0 { residents.fill(0) }
    ledger.add(residents, allotment.share_dots(residents, people_per_dot))
  }

  ledger
}

fn Ledger.add(edit self, residents: [People], shares: [Size]) {
  require residents.size == @groups, shares.size == @groups
  claim @groups == old @groups and @districts == old @districts + 1
  claim @cells.list() == (old self).cells.list() + shares.map(dots => Int(dots))

  for group, dots in shares {
    @people[group] += residents[group]
    @dots[group] += dots
    @cells.push(dots)
  }

  @districts += 1
}
