#!/usr/bin/env python3
"""Maps 8,000 districts with millions of dots, and counts every dot in the saved PNG."""
import csv
import json
import os
import random
import struct
import subprocess
import zlib

from plain_squares import squares_on

COLUMNS, ROWS, SIDE, TOOTH = 100, 80, 80, 4
SIZE = COLUMNS * SIDE + 2 * TOOTH  # At this --size, a unit is a pixel.
MARGIN = SIZE // 40 + 1
GROUPS = ["A", "B", "C", "D", "E"]
TEXT, FIRST_GROUP = 5, 6  # Places in the palette.
CELLS = [(column, row) for row in range(ROWS) for column in range(COLUMNS)]

# In a masked district, these rows are all lake or park.
MASKED_ROWS = range(20, 48)


def is_masked(column, row):
    return (column + 3 * row) % 7 == 0


def zigzag(y):
    """How far the districts' sides are shifted. At a row's center it's a whole pixel."""
    return int(2 * abs(y % (2 * TOOTH) - TOOTH))


def save_shapes(path, cells, rows):
    features = []
    for column, row in cells:
        levels = range(row * SIDE + rows.start, row * SIDE + rows.stop + 1, TOOTH)
        left = [[column * SIDE + zigzag(y), -y] for y in levels]
        ring = left + [[x + SIDE, y] for x, y in reversed(left)]
        features.append({
            "type": "Feature",
            "properties": {"name": f"c{column}r{row}"},
            "geometry": {"type": "Polygon", "coordinates": [ring]},
        })
    with open(path, "w") as file:
        file.write(json.dumps({"type": "FeatureCollection", "features": features}))


def read_png(path):
    with open(path, "rb") as file:
        data = file.read()
    width, height = struct.unpack(">II", data[16:24])
    at, stream = 8, []
    while at < len(data):
        size, kind = struct.unpack(">I4s", data[at:at + 8])
        if kind == b"IDAT":
            stream.append(data[at + 8:at + 8 + size])
        at += size + 12
    pixels = zlib.decompress(b"".join(stream))
    assert len(pixels) == (width + 1) * height
    return [pixels[y * (width + 1) + 1:(y + 1) * (width + 1)] for y in range(height)]


def usable_pixels(picture, column, row):
    parts = []
    for y in range(SIDE):
        if not (is_masked(column, row) and y in MASKED_ROWS):
            left = MARGIN + column * SIDE + zigzag(y + 0.5)
            parts.append(picture[MARGIN + row * SIDE + y][left:left + SIDE])
    return b"".join(parts)


def check_large_dots(options, small):
    """Looks at one column of districts, which crosses every part that a core paints by itself."""
    subprocess.check_output([os.environ["PROGRAM"]] + options + ["--dot-size", "4"])
    large, column = read_png("map.png"), COLUMNS // 2
    for row in range(ROWS):
        land = {
            (MARGIN + column * SIDE + zigzag(y + 0.5) + x, MARGIN + row * SIDE + y)
            for y in range(SIDE) if not (is_masked(column, row) and y in MASKED_ROWS)
            for x in range(SIDE)
        }
        squares = squares_on(land, lambda x, y: small[y][x], 4)
        assert all(large[y][x] == squares.get((x, y), small[y][x]) for x, y in land), row


def check_map(residents, requested):
    """Returns the people per dot that the map has."""
    command = "districts counts --lakes lakes --parks parks -o map.png --planar --table"
    options = f"{command} --size {SIZE} --people-per-dot {requested}".split()
    printed = subprocess.check_output([os.environ["PROGRAM"]] + options, text=True)
    table = [[int(cell) for cell in line[1:]] for line in csv.reader(printed.splitlines()[1:])]
    picture = read_png("map.png")
    lands = [usable_pixels(picture, *cell) for cell in CELLS]

    per_dot = requested
    while any(sum(people) > len(land) * per_dot for people, land in zip(residents, lands)):
        per_dot += 1

    total = 0
    assert len(table) == len(CELLS)
    for people, land, listed in zip(residents, lands, table):
        dots = [land.count(FIRST_GROUP + group) for group in range(len(GROUPS))]
        assert abs(sum(dots) * per_dot - sum(people)) < per_dot
        assert all(abs(drawn * per_dot - count) < per_dot for drawn, count in zip(dots, people))
        assert listed == [sum(people), len(land), per_dot] + dots
        total += sum(dots)

    for people, dots in zip(zip(*residents), list(zip(*table))[3:]):
        assert abs(sum(dots) * per_dot - sum(people)) < 2 * per_dot  # That's a group's total.

    # No dot is anywhere else on the map, and the legend has text and each group's color.
    height = ROWS * SIDE + 2 * MARGIN
    all_dots = b"".join(picture[:height]).translate(None, bytes(range(FIRST_GROUP)))
    assert len(all_dots) == total > 3_000_000
    legend = b"".join(picture[height:])
    assert all(color in legend for color in range(TEXT, FIRST_GROUP + len(GROUPS)))
    check_large_dots(options, picture)
    return per_dot


def main():
    masked = [cell for cell in CELLS if is_masked(*cell)]
    save_shapes("districts", CELLS, range(SIDE))
    save_shapes("lakes", masked[::2], MASKED_ROWS)
    save_shapes("parks", masked[1::2], MASKED_ROWS)

    generator = random.Random(1)
    residents = [[int(40_000 * generator.random() ** 3) for _ in GROUPS] for _ in CELLS]
    with open("counts", "w", newline="") as file:
        lines = [[f"c{column}r{row}"] + people for (column, row), people in zip(CELLS, residents)]
        csv.writer(file).writerows([["name"] + GROUPS] + lines)

    assert check_map(residents, 1) > 1
    assert check_map(residents, 100) == 100


main()
