import random
import ./inputs { counts_of }
import ./plain_allotment { by_row, plain_shares }

test "the groups' totals count every district" {
  rows: List<List<Int>> = List.filled_by(200, at => [at % 4 * 10, 10])
  allotted = allot(counts_of(rows), List.filled(200, 4), by_row(200), 10)
  expect allotted.people == [3000, 2000] and allotted.dots == [300, 200]
}

fn allot_rows(rows: [List<Int>], order: Order, per_dot: PeoplePerDot) -> Ledger {
  allot(counts_of(rows), List.filled(rows.size, u32.max_value()), order, per_dot)
}

// Districts from blocks to tracts, with common and rare groups, each of which is often absent.
fn census(edit rng: random.Rng, districts: Size) -> List<List<Int>> {
  size = [30.0, 1200.0, 4000.0][rng.below(3)]
  means = List.filled_by(rng.between(1, 12), _ => size * rng.float().powi(4))
  List.filled_by(districts, _ => means.map(mean => {
    people = F64(rng.below(3)) * 2.0 * mean * rng.float() + rng.float()
    people.floor().to_int() else panic("it's small")
  }))
}

test "on census-like counts, each group's total is off by less than two dots" {
  for seed in 0..120 {
    var rng = random.new(seed)
    rows = census(edit rng, [1, 30, 1000, 10_000][seed % 4])
    per_dot = [5, 100, 1000][seed % 3]
    for group, dots in allot_rows(rows, by_row(rows.size), per_dot).dots {
      expect (rows.sum(row => row[group]) - dots * per_dot).abs() < 2 * per_dot
    }
  }
}

test "with few groups or many, and with many ties, the dots are those of the plain rule" {
  for seed in 0..300 {
    var rng = random.new(seed)
    (groups, per_dot) = ([1, 2, 6, 40, 250][seed % 5], [1, 2, 3, 7, 100, 99_999][seed % 6])
    most = rng.between(1, 3 * per_dot)
    rows = List.filled_by(12, _ => List.filled_by(groups, _ => rng.between(0, most)))
    var shuffled = by_row(12).rows
    rng.shuffle(edit shuffled)
    allotted = allot_rows(rows, Order(shuffled), per_dot)
    for turn, dots in plain_shares(shuffled.map(row => rows[row]), per_dot) {
      expect allotted.shares_by_row(shuffled[turn]) == dots
    }
  }
}
