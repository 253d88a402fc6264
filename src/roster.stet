// Decides where each district's dots go.
//
// The picture is made of *sheets*. The main map is sheet 0, and the insets follow it. A sheet
// numbers just the districts that it shows, and each of those has a *row* of the counts.
import ./insets { Inset }

// The sheet that a district's dots go on, and its number there.
pub data Home { sheet: u32, district: u32 }

// There's a home for each row.
pub type Roster { pub readonly insets: List<Inset>, pub readonly homes: List<Home> }
  // A district's dots go on a sheet that shows it.
  claim every row, home in @homes { shows(@insets, row, home) }

  // No later inset holds it.
  claim every at, inset in @insets {
    every row in inset.rows { row < @homes.size and at + 1 <= @homes[row].sheet }
  }

spec fn shows(all: [Inset], row: Int, home: Home) -> Bool {
  if home.sheet == 0 { return home.district == row }
  all.get(home.sheet - 1) is some(inset) and inset.rows.get(home.district) == row
}

pub fn Roster.new(rows: Size, take all: List<Inset> = []) -> Roster {
  claim result.homes.size == rows and identical(result.insets, old all)

  var homes = List.filled_by(rows, row => Home { sheet: 0, district: u32(row) })
  for at, inset in all {
    for district, row in inset.rows {
      homes[row] = Home { sheet: u32(at + 1), district: u32(district) }
    }
  }

  Roster { insets: all, homes }
}

pub fn Roster.sheets(self) -> Size { @insets.size + 1 }

pub fn Roster.districts_on(self, sheet: Size) -> Size {
  require sheet < @sheets()

  if sheet == 0 { @homes.size } else { @insets[sheet - 1].rows.size }
}

// Returns the district's row if its dots go on this sheet. Otherwise it's hatched there.
pub inline fn Roster.row_at_home(self, sheet: Size, district: Size) -> Size? {
  require sheet < @sheets(), district < @districts_on(sheet)
  claim never panics

  row = if sheet == 0 { district } else { Size(@insets[sheet - 1].rows[district]) }
  home = @homes[row]
  if home.sheet == sheet and home.district == district { row } else { none }
}

// The rows of the districts whose dots go on this sheet.
pub fn Roster.rows_at_home(self, sheet: Size) -> List<Size> {
  var rows = List<Size>()
  for district in 0..@districts_on(sheet) {
    if @row_at_home(sheet, district) is some(row) { rows.push(row) }
  }

  rows
}

// The name of the inset that this row's dots go in, or none for the main map.
pub fn Roster.inset_name(self, row: Size) -> Str? {
  sheet = @homes[row].sheet
  if sheet == 0 { none } else { @insets[sheet - 1].name }
}
