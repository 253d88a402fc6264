#!/usr/bin/env python3
"""Maps 8,000 districts with millions of dots, and counts every dot in the saved PNG."""
import random

import program
from inputs import save_counts, save_rings
from picture import FIRST_GROUP, TEXT, count_by_group, count_dots, margin_for, read_rows
from plain_squares import squares_on

COLUMNS, ROWS, SIDE, TOOTH = 100, 80, 80, 4
SIZE = COLUMNS * SIDE + 2 * TOOTH  # At this --size, a unit is a pixel.
MARGIN = margin_for(SIZE)
GROUPS = ["A", "B", "C", "D", "E"]
CELLS = [(column, row) for row in range(ROWS) for column in range(COLUMNS)]

# In a masked district, these rows are all lake or park.
MASKED_ROWS = range(20, 48)


def is_masked(column, row):
    return (column + 3 * row) % 7 == 0


def zigzag(y):
    """How far the districts' sides are shifted. At a row's center it's a whole pixel."""
    return int(2 * abs(y % (2 * TOOTH) - TOOTH))


def name_of(column, row):
    return f"c{column}r{row}"


def ring_of(column, row, rows):
    levels = range(row * SIDE + rows.start, row * SIDE + rows.stop + 1, TOOTH)
    left = [[column * SIDE + zigzag(y), -y] for y in levels]
    return left + [[x + SIDE, y] for x, y in reversed(left)]


def save_shapes(path, cells, rows):
    save_rings(path, [(name_of(*cell), ring_of(*cell, rows)) for cell in cells])


def usable_pixels(picture, column, row):
    parts = []
    for y in range(SIDE):
        if not (is_masked(column, row) and y in MASKED_ROWS):
            left = MARGIN + column * SIDE + zigzag(y + 0.5)
            parts.append(picture[MARGIN + row * SIDE + y][left:left + SIDE])
    return b"".join(parts)


def check_large_dots(options, small):
    """Looks at one column of districts, which crosses every part that a core paints by itself."""
    program.draw(f"{options} --dot-size 4")
    large, column = read_rows(), COLUMNS // 2
    for row in range(ROWS):
        land = {
            (MARGIN + column * SIDE + zigzag(y + 0.5) + x, MARGIN + row * SIDE + y)
            for y in range(SIDE) if not (is_masked(column, row) and y in MASKED_ROWS)
            for x in range(SIDE)
        }
        squares = squares_on(land, lambda x, y: small[y][x], 4)
        assert all(large[y][x] == squares.get((x, y), small[y][x]) for x, y in land), row


def check_map(residents, requested):
    """Returns the people per dot that the map has."""
    options = "--lakes lakes --parks parks --planar --table"
    options += f" --size {SIZE} --people-per-dot {requested}"
    table = [[int(cell) for cell in line[1:]] for line in program.table_in(program.draw(options))]
    picture = read_rows()
    lands = [usable_pixels(picture, *cell) for cell in CELLS]

    per_dot = requested
    while any(sum(people) > len(land) * per_dot for people, land in zip(residents, lands)):
        per_dot += 1

    total = 0
    assert len(table) == len(CELLS)
    for people, land, listed in zip(residents, lands, table):
        dots = count_by_group([land], len(GROUPS))
        assert abs(sum(dots) * per_dot - sum(people)) < per_dot
        assert all(abs(drawn * per_dot - count) < per_dot for drawn, count in zip(dots, people))
        assert listed == [sum(people), len(land), per_dot] + dots
        total += sum(dots)

    for people, dots in zip(zip(*residents), list(zip(*table))[3:]):
        assert abs(sum(dots) * per_dot - sum(people)) < 2 * per_dot  # That's a group's total.

    # No dot is anywhere else on the map, and the legend has text and each group's color.
    height = ROWS * SIDE + 2 * MARGIN
    assert count_dots(picture[:height]) == total > 3_000_000
    legend = b"".join(picture[height:])
    assert all(color in legend for color in range(TEXT, FIRST_GROUP + len(GROUPS)))
    check_large_dots(options, picture)
    return per_dot


def main():
    masked = [cell for cell in CELLS if is_masked(*cell)]
    save_shapes("districts", CELLS, range(SIDE))
    save_shapes("lakes", masked[::2], MASKED_ROWS)
    save_shapes("parks", masked[1::2], MASKED_ROWS)

    generator = random.Random(1)
    residents = [[int(40_000 * generator.random() ** 3) for _ in GROUPS] for _ in CELLS]
    names = [name_of(*cell) for cell in CELLS]
    save_counts(["name", *GROUPS], dict(zip(names, residents)), line_end="\r\n")

    assert check_map(residents, 1) > 1
    assert check_map(residents, 100) == 100


main()
