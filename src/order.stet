// Puts the districts in order of place, so that a remainder is carried to one that's nearby.
import parallel
import sorted
import ./counts { Counts }
import ./geojson { Position }

// `rows` has the row that takes each turn, and `turns` has each row's turn.
pub type Order { pub readonly rows: List<Int>, pub readonly turns: List<u32> }
  // Every district has exactly one turn.
  claim is_permutation(@rows, range_list(0, @rows.size)) and @turns.size == @rows.size
  claim every row, turn in @turns { @rows.get(turn) == row }
  claim every turn, row in @rows { @turns.get(row) is some(found) and found == turn }

pub fn Order.new(take rows: List<Int>) -> Order {
  claim result.rows == old rows

  var turns = List.filled(rows.size, u32(0))
  for turn, row in rows { turns[row] = u32(turn) }
  for turn, row in rows {
    if turns[row] != turn { panic("no row is listed twice") }
  }

  // So the rows all differ, and there are enough of them that none is missing.
  proof pigeonhole_in_range(rows, row => row, 0, rows.size)
  prove every row, turn in turns { rows.get(turn) == row }
  prove every row in 0..rows.size { rows.count_of(row) == 1 }
  proof counts_in_range(rows.size)
  Order { rows, turns }
}

proof fn counts_in_range(end: Size) {
  claim every row: Int { range_list(0, end).count_of(row) == Int(0 <= row < end) }

  if end > 0 { counts_in_range(end - 1) }
}

data Corner { west: F64, north: F64, row: Size }

type Direction = eastward | southward

// `corners` has each row's northwest corner. A district with no position has none, and goes last.
// It has no land either, so its turn changes nothing.
pub fn by_place(corners: [Position?], counts: Counts) -> Order {
  var placed = List<Corner>(), unplaced = List<Int>()
  for row, corner in corners {
    match corner {
      some(at) => placed.push(Corner { west: at.x, north: at.y, row })
      none => unplaced.push(row)
    }
  }

  arrange(edit placed, :eastward, counts)
  Order(placed.map(corner => Int(corner.row)) + unplaced)
}

// A shorter list isn't worth sharing between cores.
const min_size_to_share = 4096

// Each half is arranged again, so only the middle has to be found, and nothing is sorted.
fn arrange(edit corners: [Corner], direction: Direction, counts: Counts) {
  if corners.size < 2 { return }
  middle = corners.size.ceil_div(2)
  sorted.select_nth(edit corners, middle, (a, b) => a.is_before(b, direction, counts))

  next: Direction = if direction is :eastward { :southward } else { :eastward }
  if corners.size < min_size_to_share {
    arrange(edit corners[..middle], next, counts)
    arrange(edit corners[middle..], next, counts)
  } else {
    parallel.parts(edit corners, [0, middle, corners.size], (_, edit half) => {
      arrange(edit half, next, counts)
    })
  }
}

inline fn Corner.is_before(self, other: Corner, direction: Direction, counts: Counts) -> Bool {
  if direction is :southward and @north != other.north { return @north > other.north }
  if @west != other.west { return @west < other.west }
  if @north != other.north { return @north > other.north }
  counts.is_named_before(@row, other.row)
}
