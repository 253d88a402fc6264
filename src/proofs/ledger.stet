// Why a tally that's kept by turns gives a ledger that's right by rows.
part of ledger

spec fn Tally.has_groups(self, groups: Int) -> Bool {
  @people.size == @dots.size == @owed.size == groups
}

// Whether this is `before` with some people and dots added to its first groups, and to its cells.
spec fn Tally.has_added(self, before: Tally, residents: [Int], shares: [Int]) -> Bool {
  @has_groups(before.people.size)
    and before.has_groups(before.people.size)
    and @cells_by_turn.list() == before.cells_by_turn.list() + shares
    and @people.sum() == before.people.sum() + residents.sum()
    and every group in 0..@people.size {
      @people[group] == before.people[group] + (residents.get(group) else 0)
        and @dots[group] == before.dots[group] + (shares.get(group) else 0)
    }
}

// The cells that this has and `before` doesn't.
spec fn Tally.cells_since(self, before: Tally) -> [Int] {
  cells = @cells_by_turn.list()
  cells[min(before.cells_by_turn.size, cells.size)..]
}

// Whether this is `before` after one more district's turn.
spec fn Tally.follows(self, before: Tally, residents: [Int], people_per_dot: Int) -> Bool {
  shares = @cells_since(before)
  @has_groups(residents.size)
    and @has_added(before, residents, shares)
    and are_close(shares, residents, people_per_dot)
    and every group, people in residents {
      before.owed[group] + people == shares[group] * people_per_dot + @owed[group]
    }
}

// Whether just these rows have had their turns, in this order.
spec fn Tally.has_allotted(
  self,
  counts: Counts,
  room: [u32],
  rows: [Int],
  people_per_dot: Int,
) -> Bool {
  (cells, groups) = (@cells_by_turn, counts.groups.size)
  @has_groups(groups)
    and cells.size == rows.size * groups
    and counts_once(@people, counts, room, rows)
    and (every turn, row in rows {
      are_close(stored_by_turn(cells, groups, turn), shown(counts, room, row), people_per_dot)
    })
    and every group, dots in @dots {
      @people[group] == dots * people_per_dot + @owed[group]
        and dots == dots_in(cells, groups, rows.size, group)
    }
}

// A group's dots in the first turns.
spec fn dots_in(cells: Numbers, groups: Size, turns: Int, group: Int) -> Int {
  range_list(0, turns).sum(turn => stored_by_turn(cells, groups, turn).get(group) else 0)
}

proof fn one_more_entry(cells: Numbers, longer: Numbers, shares: [Int], groups: Size, turns: Size) {
  require cells.size == turns * groups, shares.size == groups
  require longer.list() == cells.list() + shares
  claim stored_by_turn(longer, groups, turns) == shares
  claim every turn in 0..turns {
    stored_by_turn(longer, groups, turn) == stored_by_turn(cells, groups, turn)
  }

  claim every group, share in shares {
    dots_in(longer, groups, turns + 1, group) == dots_in(cells, groups, turns, group) + share
  }

  prove every turn in 0..turns {
    stored_by_turn(longer, groups, turn) == stored_by_turn(cells, groups, turn)
  }

  // The earlier entries are unchanged, so they still add up to the old totals.
  prove every group in 0..groups {
    dots_in(longer, groups, turns, group) == dots_in(cells, groups, turns, group)
  }
}

proof fn one_more_turn(
  before: Tally,
  after: Tally,
  counts: Counts,
  room: [u32],
  rows: [Int],
  turn: Size,
  residents: [Int],
  people_per_dot: Int,
) {
  require turn < rows.size, residents == shown(counts, room, rows[turn])
  require before.has_allotted(counts, room, rows[..turn], people_per_dot)
  require after.follows(before, residents, people_per_dot)
  claim after.has_allotted(counts, room, rows[..turn + 1], people_per_dot)

  shares = after.cells_since(before)
  one_more_entry(before.cells_by_turn, after.cells_by_turn, shares, counts.groups.size, turn)
}

// Every row has one turn, so the totals are the same by rows as by turns.
proof fn same_by_rows(
  tally: Tally,
  counts: Counts,
  room: [u32],
  order: Order,
  people_per_dot: Int,
) {
  require tally.has_allotted(counts, room, order.rows, people_per_dot)

  (cells, groups) = (tally.cells_by_turn, counts.groups.size)
  all = range_list(0, order.rows.size)
  claim counts_once(tally.people, counts, room, all)
  claim every group, dots in tally.dots {
    dots == all.sum(row => stored_by_row(cells, groups, order, row).get(group) else 0)
  }

  prove every group, dots in tally.dots {
    dots == all.sum(row => stored_by_row(cells, groups, order, row).get(group) else 0)
  } by {
    dots_by_rows(cells, groups, order, group)
  }
}

proof fn dots_by_rows(cells: Numbers, groups: Size, order: Order, group: Int) {
  all = range_list(0, order.rows.size)
  claim dots_in(cells, groups, order.rows.size, group)
    == all.sum(row => stored_by_row(cells, groups, order, row).get(group) else 0)

  prove order.rows.map(row => stored_by_row(cells, groups, order, row).get(group) else 0)
    == all.map(turn => stored_by_turn(cells, groups, turn).get(group) else 0)
}
