#!/usr/bin/env python3
"""Counts each group's pixels above the legend, where every square has room and where none has."""
import program
from inputs import box, closed, save_counts, save_rings
from picture import count_by_group, each_row


def save_districts(**boxes):
    save_rings("districts", [(name, closed(box(*sides))) for name, sides in boxes.items()])


def draw(options, **residents):
    save_counts(["name", "X", "Y"], residents)
    program.draw(f"--planar {options}")


def colored(top, bottom):
    """Returns how many pixels in these rows have X's color, and how many have Y's."""
    return count_by_group(each_row(top, bottom), 2)


# With its margins, the main map is 90 pixels tall at --size 160, and 186 at 336.
save_districts(a=(0, 0, 8, 8), b=(8, 0, 16, 6), c=(8, 6, 16, 8))
usual = {"a": [500, 200], "b": [300, 0], "c": [0, 100]}
draw("--size 160 --dot-size 2", **usual)
assert colored(0, 90) == [32, 12]
draw("--size 336 --table --dot-size 4", a=[240, 130], b=[0, 0], c=[70, 60])
assert colored(0, 186) == [48, 32]
draw("--size 336 --no-borders --dot-size 3", **usual)
assert colored(0, 186) == [72, 27]
draw("--size 160 --dot-size 1", **usual)
assert colored(0, 90) == [8, 3]

# The inset is 102 pixels tall, and its gap, name and outline take 20 more.
draw("--size 336 --inset City=8,6,16,8,336 --dot-size 3", a=[300, 100], b=[200, 0], c=[200, 300])
assert colored(0, 308) == [63, 36]
assert colored(186, 308) == [18, 27]

# The largest map has a dot on every pixel of its land, so each is trimmed to its own.
save_districts(a=(0, 0, 1, 1))
draw("--size 60000 --dot-size 4", a=[996_923_000_000, 277_000_000])
assert colored(0, 63_000) == [3_599_000_000, 1_000_000]
