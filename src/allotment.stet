// Decides how many people a dot stands for, and how many dots each group of a district gets.

// Far more than live on Earth, and small enough that no sum here can overflow.
pub const max_people = 1_000_000_000_000

pub type People = Int where 0 <= it <= max_people
pub type PeoplePerDot = Int where 1 <= it <= 2 * max_people + 1

// A district's residents, and the number of usable pixels that their dots have to fit in.
pub data Demand { people: People, room: Size }

// No number of people per dot gives such a district room.
pub fn Demand.is_landless(self) -> Bool { @people > 0 and @room == 0 }

// All the landless districts together. `first` is the one in the earliest row.
pub data Landless { people: Int, districts: Size, first: Size }

pub fn find_landless(demands: [Demand]) -> Landless? {
  Landless {
    first: try demands.find_where(demand => demand.is_landless()),
    districts: demands.count(demand => demand.is_landless()),
    people: demands.sum(demand => if demand.is_landless() { demand.people } else { 0 }),
  }
}

// `raised_by` is the district that needed the most people per dot, if any lacked room.
pub data Scale { people_per_dot: PeoplePerDot, raised_by: Size? }

// Rounds to the nearest whole dot, and half a dot up.
pub fn dots_for(people: People, people_per_dot: PeoplePerDot) -> People {
  claim -people_per_dot < 2 * (result * people_per_dot - people) <= people_per_dot

  (2 * people + people_per_dot) / (2 * people_per_dot)
}

spec fn fits(demand: Demand, people_per_dot: PeoplePerDot) -> Bool {
  dots_for(demand.people, people_per_dot) <= demand.room
}

fn least_that_fits(demand: Demand) -> PeoplePerDot {
  claim every other: PeoplePerDot { fits(demand, other) == (other >= result) }

  2 * demand.people / (2 * demand.room + 1) + 1
}

pub fn choose_scale(demands: [Demand], requested: PeoplePerDot) -> Scale {
  // Every district that has any land has room for its dots.
  claim every demand in demands { demand.room == 0 or fits(demand, result.people_per_dot) }

  // The number never falls, and never rises unreported.
  claim result.people_per_dot >= requested
  claim (result.raised_by is none) == (result.people_per_dot == requested)

  // The district that's blamed would lack room at any lower number.
  claim if result.raised_by is some(district) {
    district < demands.size and every lower: PeoplePerDot {
      if lower < result.people_per_dot { not fits(demands[district], lower) }
    }
  }

  // The map is thinned only for a district that can then be shown.
  claim if result.raised_by is some(district) {
    demands.get(district) is some(demand) and demand.room > 0
  }

  var scale = Scale { people_per_dot: requested, raised_by: none }
  for district, demand in demands {
    if demand.room == 0 { continue }
    needed = least_that_fits(demand)
    if needed > scale.people_per_dot {
      scale = Scale { people_per_dot: needed, raised_by: district }
    }
  }

  scale
}

// Shares a district's dots among its groups. Each gets its whole dots, and the rest go to the
// groups with the most people left over. In a tie, the earlier group comes first.
pub fn share_dots(groups: [People], people_per_dot: PeoplePerDot) -> List<Size> {
  require groups.sum() <= max_people
  proved require groups.sum() <= max_people
  claim never panics
  claim terminates
  claim result.size == groups.size
  claim result.sum() == dots_for(groups.sum(), people_per_dot)

  // No group is off by a whole dot, so one with nobody in it has none.
  claim every group, people in groups {
    -people_per_dot < people - result[group] * people_per_dot < people_per_dot
  }

  var dots = List<Size>(), left_over = List<Int>()
  for done, people in groups {
    invariant dots.size == done and left_over.size == done
    invariant adds_up(groups[..done], people_per_dot, dots, left_over) and left_over.sum() >= 0

    dots.push(people / people_per_dot)
    left_over.push(people % people_per_dot)
  }

  prove dots.sum() <= dots_for(groups.sum(), people_per_dot)
  for given in dots.sum()..dots_for(groups.sum(), people_per_dot) {
    invariant dots.sum() == given and adds_up(groups, people_per_dot, dots, left_over)

    group = left_over.find_max_by(people => people) else panic("a dot implies a group")

    // Some people still have no dot, so the spare never goes to a group that already had one.
    prove left_over.sum() > 0
    dots[group] += 1
    left_over[group] -= people_per_dot
  }

  dots
}

// Whether each group's people are its dots and a remainder of less than a dot, either way.
spec fn adds_up(groups: [People], people_per_dot: Int, dots: [Size], left_over: [Int]) -> Bool {
  dots.size == groups.size
    and left_over.size == groups.size
    and groups.sum() == dots.sum() * people_per_dot + left_over.sum()
    and every group, people in groups {
      people == dots[group] * people_per_dot + left_over[group]
        and -people_per_dot < left_over[group] < people_per_dot
    }
}
