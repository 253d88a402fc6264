#!/usr/bin/env python3
"""Checks that large dots leave an inset's box and name on the main map as small ones do."""
import program
from inputs import box, closed, save_counts, save_rings
from picture import TEXT, read_rows

BOXES = {"A": (0, 0, 8, 8), "B": (8, 0, 16, 8), "City": (6, 3, 10, 5)}
NOBODY = {name: [0, 0] for name in BOXES}
CROWDS = {"A": [300_000, 200_000], "B": [200_000, 300_000], "City": [40_000, 10_000]}


def draw(residents, options):
    save_counts(["name", "X", "Y"], residents)
    program.draw(f"--planar --inset City=5,2,11,6 {options}")
    return read_rows()


def check(size, people_per_dot, dot_size):
    # With nobody on the map, all of the ink shows. The name is above the box.
    options = f"--size {size} --people-per-dot {people_per_dot}"
    blank = draw(NOBODY, options)[:size // 2]
    inked_rows = [y for y, row in enumerate(blank) if TEXT in row]
    ink = [(x, y) for y in inked_rows for x in range(size) if blank[y][x] == TEXT]
    box_top = min(y for y in inked_rows if bytes([TEXT]) * (size // 4) in blank[y])
    xs, ys = zip(*((x, y) for x, y in ink if y < box_top))
    name = [(x, y) for x in range(min(xs), max(xs) + 1) for y in range(min(ys), max(ys) + 1)]

    small, large = draw(CROWDS, options), draw(CROWDS, f"{options} --dot-size {dot_size}")
    changed = sum(large[y][x] != small[y][x] for x, y in set(ink + name))
    assert changed == 0, f"{changed} pixels of the box and its name changed"
    assert large[min(ys) - 1] != small[min(ys) - 1]


save_rings("districts", [(name, closed(box(*sides))) for name, sides in BOXES.items()])
check(320, 100, 3)
check(4000, 1, 4)  # Here the outline is thicker, and the name larger.
