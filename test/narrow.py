#!/usr/bin/env python3
"""Maps more districts in one strip of rows than a strip has labels for, and finds each one's dot."""
import program
from inputs import box, save_counts, save_rings
from picture import FIRST_GROUP, count_dots, margin_for, read_rows

COLUMNS, ROWS = 4200, 16  # Each district is two pixels wide and one tall.
SIZE = 2 * COLUMNS
MARGIN = margin_for(SIZE)
CELLS = {f"c{column}r{row}": (column, row) for row in range(ROWS) for column in range(COLUMNS)}
assert len(CELLS) > 1 << 16 and MARGIN // 64 == (MARGIN + ROWS) // 64


def group_of(column, row):
    return (column + row) % 3


def ring_of(column, row):
    return box(2 * column, -row, 2 * column + 2, -row - 1)


def residents_of(column, row):
    return [100 * (group == group_of(column, row)) for group in range(3)]


save_rings("districts", [(name, ring_of(*cell)) for name, cell in CELLS.items()], by_id=True)
save_counts(["id", *"ABC"], {name: residents_of(*cell) for name, cell in CELLS.items()})

legend = program.draw(f"--planar --size {SIZE}")
assert legend.splitlines() == ["1 dot = 100 people"] + [
    f"{name}: 2,240,000 people, 22,400 dots" for name in "ABC"
], legend

picture = read_rows()[:ROWS + 2 * MARGIN]
for column, row in CELLS.values():
    left = MARGIN + 2 * column
    pixels = picture[MARGIN + row][left:left + 2]
    assert pixels.count(FIRST_GROUP + group_of(column, row)) == 1, (column, row)
assert count_dots(picture) == len(CELLS)
