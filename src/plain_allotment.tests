// Allots dots slowly, by the words of README.md, for the tests to compare with.
import ./order { Order }

// For districts whose rows are already in order of place.
pub fn by_row(rows: Size) -> Order { Order(List.filled_by(rows, row => row)) }

// Returns each district's dots, by group. The rows are in order of place.
pub fn plain_shares(rows: [List<Int>], per_dot: Int) -> List<List<Int>> {
  var owed = List.filled(rows[0].size, 0)
  rows.map(row => {
    var dots = row.map(people => people / per_dot), waiting = List<Int>()
    for group, people in row {
      owed[group] += people % per_dot
      if people % per_dot != 0 { waiting.push(group) }
    }

    while waiting.find_min_by(group => (-owed[group], group)) is some(next) {
      group = waiting.remove(next)
      short = row.sum() - dots.sum() * per_dot
      if short >= per_dot or (short > 0 and F64(owed[group]) >= F64(per_dot) / 2.0) {
        dots[group] += 1
        owed[group] -= per_dot
      }
    }

    dots
  })
}
