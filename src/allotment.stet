// Decides how many people a dot stands for, and how many dots each group of a district gets.

// Far more than live on Earth, and small enough that no sum here can overflow.
pub const max_people = 1_000_000_000_000

pub type People = Int where 0 <= it <= max_people
pub type PeoplePerDot = Int where 1 <= it <= 2 * max_people + 1

// A district's residents, and the number of usable pixels that their dots have to fit in.
pub data Demand { people: People, room: Size }

// No number of people per dot gives such a district room.
pub fn Demand.is_landless(self) -> Bool { @people > 0 and @room == 0 }

pub fn Demand.not_shown(self) -> People {
  if @room == 0 { @people } else { 0 }
}

// All the landless districts together. `first` is the one in the earliest row.
pub data Landless { people: Int, districts: Size, first: Size }

pub fn find_landless(demands: [Demand]) -> Landless? {
  claim (result?.people else 0) == demands.sum(demand => demand.not_shown())

  Landless {
    first: try demands.find_where(demand => demand.is_landless()),
    districts: demands.count(demand => demand.is_landless()),
    people: demands.sum(demand => demand.not_shown()),
  }
}

// `raised_by` is the district that needed the most people per dot, if any lacked room.
pub data Scale { people_per_dot: PeoplePerDot, raised_by: Size? }

spec fn fits(demand: Demand, people_per_dot: PeoplePerDot) -> Bool {
  demand.people <= demand.room * people_per_dot
}

fn least_that_fits(demand: Demand) -> PeoplePerDot {
  require demand.room > 0
  claim every other: PeoplePerDot { fits(demand, other) == (other >= result) }

  max(demand.people.ceil_div(demand.room), 1)
}

pub fn choose_scale(demands: [Demand], requested: PeoplePerDot) -> Scale {
  // Every district that has any land has room for its dots.
  claim every demand in demands { demand.room == 0 or fits(demand, result.people_per_dot) }

  // The number never falls, and never rises unreported.
  claim result.people_per_dot >= requested
  claim (result.raised_by is none) == (result.people_per_dot == requested)

  // The district that's blamed would lack room at any lower number.
  claim if result.raised_by is some(district) {
    district < demands.size and every lower: PeoplePerDot {
      if lower < result.people_per_dot { not fits(demands[district], lower) }
    }
  }

  // The map is thinned only for a district that can then be shown.
  claim if result.raised_by is some(district) {
    demands.get(district) is some(demand) and demand.room > 0
  }

  var scale = Scale { people_per_dot: requested, raised_by: none }
  for district, demand in demands {
    if demand.room == 0 { continue }
    needed = least_that_fits(demand)
    if needed > scale.people_per_dot {
      scale = Scale { people_per_dot: needed, raised_by: district }
    }
  }

  scale
}

// Whether the dots are less than a dot from the people, in all and for each group. So a group with
// nobody in it has none.
pub spec fn are_close(dots: [Int], groups: [Int], people_per_dot: Int) -> Bool {
  dots.size == groups.size
    and (dots.sum() * people_per_dot - groups.sum()).abs() < people_per_dot
    and every group, people in groups {
      (dots[group] * people_per_dot - people).abs() < people_per_dot
    }
}

// Returns the next district's dots, by group. `owed` has how many of each group's people so far
// have no dot, which is below zero if the group is ahead.
pub fn share_dots(groups: [People], people_per_dot: PeoplePerDot, edit owed: [Int]) -> List<Size> {
  require owed.size == groups.size
  require owed.all(people => -(1 << 60) < people < 1 << 60)  // So nothing here overflows.

  // Every caller proves this, so no table of counts can stop a run here.
  proved require groups.sum() <= max_people
  claim never panics
  claim terminates
  claim are_close(result, groups, people_per_dot)

  // Nobody is lost, or made up.
  claim every group, people in groups {
    (old owed)[group] + people == result[group] * people_per_dot + owed[group]
  }

  var dots = List.filled(groups.size, Size(0)), waiting = List<(Int, Size)>(), shortfall = 0
  waiting.reserve_exact(groups.size)
  for group, people in groups {
    invariant shortfall == groups[..group].sum() - dots.sum() * people_per_dot
    invariant waiting.all_distinct(each => each.1)
    invariant every (_, each) in waiting { each < group and groups[each] % people_per_dot > 0 }

    left_over = people % people_per_dot
    dots[group] = people / people_per_dot
    owed[group] += left_over
    shortfall += left_over
    if left_over > 0 { waiting.push((-owed[group], group)) }
  }

  waiting.sort()  // The most owed is first, and in a tie the earlier column.
  spec whole = dots
  for served, (_, group) in waiting {
    invariant every later in served..waiting.size {
      dots[waiting[later].1] == whole[waiting[later].1]
    }

    invariant every each, people in groups {
      (old owed)[each] + people == dots[each] * people_per_dot + owed[each]
        and (dots[each] * people_per_dot - people).abs() < people_per_dot
    }

    invariant shortfall == groups.sum() - dots.sum() * people_per_dot

    // Enough groups are still waiting to make up every whole dot.
    invariant -people_per_dot < shortfall < (waiting.size - served + 1) * people_per_dot

    if gets_spare(owed[group], shortfall, people_per_dot) {
      dots[group] += 1
      owed[group] -= people_per_dot
      shortfall -= people_per_dot
    }
  }

  dots
}

// `shortfall` is how many of the district's people its dots don't yet stand for.
fn gets_spare(owed: Int, shortfall: Int, people_per_dot: PeoplePerDot) -> Bool {
  shortfall >= people_per_dot or (shortfall > 0 and 2 * owed >= people_per_dot)
}
