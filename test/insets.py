#!/usr/bin/env python3
"""Draws random maps with insets, and checks each PNG, legend and table against a plain model.

The shapes are boxes with whole corners, and each inset enlarges them a whole number of times.
"""
import collections
import csv
import json
import os
import random
import struct
import subprocess
import zlib

from plain_squares import squares_on

LAND, BORDER, LAKE, TEXT, FIRST_GROUP = 1, 2, 3, 5, 6  # Places in the palette.
MAPS = 120


def random_box(generator, size, most):
    width, height = generator.randint(1, most), generator.randint(1, most)
    left, top = generator.randint(0, size - width), generator.randint(0, size - height)
    return left, top, left + width, top + height


def bounds_of(boxes):
    lefts, tops, rights, bottoms = zip(*boxes)
    return min(lefts), min(tops), max(rights), max(bottoms)


def save_boxes(path, named_boxes):
    features = []
    for name, (left, top, right, bottom) in named_boxes:
        ring = [[left, -top], [right, -top], [right, -bottom], [left, -bottom]]
        geometry = {"type": "Polygon", "coordinates": [ring]}
        features.append({"type": "Feature", "properties": {"name": name}, "geometry": geometry})
    with open(path, "w") as file:
        json.dump({"type": "FeatureCollection", "features": features}, file)


class Sheet:
    """A map of some districts alone, on which a unit is `zoom` pixels."""

    def __init__(self, name, box, districts, lakes, zoom):
        self.name, self.box, self.zoom = name, box, zoom
        self.left, self.top, right, bottom = bounds_of(sum(districts.values(), []))
        width, height = (right - self.left) * zoom, (bottom - self.top) * zoom
        self.size = max(width, height)
        self.margin = self.size // 40 + 1
        self.width, self.height = width + 2 * self.margin, height + 2 * self.margin
        self.lakes = self.pixels_of(lakes)
        covered = {row: self.pixels_of(boxes) for row, boxes in districts.items()}
        self.lands, taken = {}, set(self.lakes)
        for row in sorted(covered, key=lambda row: len(covered[row])):
            self.lands[row] = covered[row] - taken
            taken |= covered[row]

    def pixels_of(self, boxes):
        def span(low, high, start, limit):
            low, high = ((side - start) * self.zoom + self.margin for side in (low, high))
            return range(max(low, 0), min(high, limit))

        return {
            (x, y) for left, top, right, bottom in boxes
            for x in span(left, right, self.left, self.width)
            for y in span(top, bottom, self.top, self.height)
        }


def random_inset(generator, name, districts, lakes):
    """Its box often has a district's corners on its edges."""
    box = bounds_of(sum(generator.sample(list(districts.values()), generator.randint(1, 2)), []))
    held = {row: boxes for row, boxes in districts.items() if bounds_of(boxes + [box]) == box}
    side = max(box[2] - box[0], box[3] - box[1])
    return Sheet(name, box, held, lakes, generator.randint(-(-16 // side), 150 // side))


def run(options):
    done = subprocess.run([os.environ["PROGRAM"]] + options, capture_output=True, text=True)
    return done.returncode, done.stdout.splitlines(), done.stderr


def read_png():
    with open("map.png", "rb") as file:
        png = file.read()
    stride, at, stream = struct.unpack(">I", png[16:20])[0] + 1, 8, b""
    while at < len(png):
        length, kind = struct.unpack(">I4s", png[at:at + 8])
        if kind == b"IDAT":
            stream += png[at + 8:at + 8 + length]
        at += length + 12
    pixels = zlib.decompress(stream)
    return [pixels[at + 1:at + stride] for at in range(0, len(pixels), stride)]


def find_inset(picture, sheet, after):
    """Returns the corner inside the next outline that's of this size, in the order of reading."""
    edge = bytes([TEXT]) * (sheet.width + 2)
    for y in range(after[1] - 1, len(picture) - sheet.height - 1):
        x = picture[y].find(edge, after[0] if y == after[1] - 1 else 0)
        if x >= 0 and picture[y + sheet.height + 1][x:].startswith(edge):
            rows = picture[y:y + sheet.height + 1]
            if all(row[x] == row[x + sheet.width + 1] == TEXT for row in rows):
                return x + 1, y + 1
    raise AssertionError(f"{sheet.name} isn't in the picture")


def counted(number, noun):
    return f"{number:,} {noun}{'s' * (number != 1)}"


def check_picture(sheets, homes, shares, has_borders):
    """Returns each district's pixels in the picture, where its dots go."""
    picture, left, top, bottom, after = read_png(), 0, 0, 0, (0, sheets[0].height + 1)
    lands = []
    for sheet in sheets:
        if sheet.name:
            left, top = find_inset(picture, sheet, after)
            after = left + sheet.width + 1, top
        bottom = max(bottom, top + sheet.height)
        assert all(picture[top + y][left + x] in (LAKE, TEXT) for x, y in sheet.lakes)
        for row, land in sheet.lands.items():
            colors = collections.Counter(picture[top + y][left + x] for x, y in land)
            assert not (sheet.name and colors[TEXT])
            if homes[row] is sheet:
                assert [colors[FIRST_GROUP + at] for at in range(len(shares[row]))] == shares[row]
                assert has_borders or not colors[BORDER]
                lands.append({(left + x, top + y) for x, y in land})
            else:
                stripes = [(left + x, top + y) for x, y in land if (left + x + top + y) % 3 == 0]
                assert all(picture[y][x] in (BORDER, TEXT) for x, y in stripes)
                assert has_borders or colors[BORDER] <= len(stripes)

    dots = b"".join(picture[:bottom]).translate(None, bytes(range(FIRST_GROUP)))
    assert len(dots) == sum(map(sum, shares))

    # The outline is just outside the box, and only dots hide it.
    for sheet in sheets[1:]:
        assert all(picture[y][x] >= TEXT for x, y in outline_of(sheets[0], sheet.box))
    return lands


def outline_of(main, box):
    left, top, right, bottom = box
    return main.pixels_of([(left - 1, top - 1, right + 1, bottom + 1)]) - main.pixels_of([box])


def find_marks(sheets, options):
    """Returns the pixels of each box's outline, and of the smallest rectangle around its name.

    On a map of nobody, no dot hides the ink, so each name there looks like its inset's heading.
    """
    with open("nobody", "w") as file:
        print("name,g0", *(f"d{row},0" for row in sheets[0].lands), sep="\n", file=file)
    run(["nobody" if option == "counts" else option for option in options])
    picture, after, marks, end = read_png(), (0, sheets[0].height + 1), set(), None
    ink = {(x, y) for y, row in enumerate(picture) for x, color in enumerate(row) if color == TEXT}
    for sheet in sheets[1:]:
        left, top = find_inset(picture, sheet, after)
        after, end = (left + sheet.width + 1, top), end or top - 14
        columns = range(left, left + 6 * len(sheet.name))
        heading = sorted((x, y) for x in columns for y in range(top - 14, top - 1) if (x, y) in ink)
        shifts = [(x - heading[0][0], y - heading[0][1]) for x, y in ink if y < end]
        [(dx, dy)] = [by for by in shifts if all((x + by[0], y + by[1]) in ink for x, y in heading)]
        xs, ys = zip(*((x + dx, y + dy) for x, y in heading))
        marks |= {(x, y) for x in range(min(xs), max(xs) + 1) for y in range(min(ys), max(ys) + 1)}
        marks |= outline_of(sheets[0], sheet.box)
    return marks


def check_large_dots(options, lands, marks, dot_size):
    """Only squares are added, and none on the marks. The legend and what's printed are the same."""
    printed, small = run(options), read_png()
    expected = [bytearray(row) for row in small]
    for land in lands:
        for (x, y), color in squares_on(land, lambda x, y: small[y][x], dot_size).items():
            if (x, y) not in marks:
                expected[y][x] = color
    assert run(options + ["--dot-size", str(dot_size)]) == printed
    assert read_png() == expected


def check_map(seed):
    """Returns whether it was drawn, whether the people per dot rose and if anyone was left out."""
    generator = random.Random(seed)
    size = generator.choice([16, 70])

    # The first district's parts are in opposite corners, so that a unit is a pixel.
    districts = {0: [(0, 0, 1, 1), (size - 1, size - 1, size, size)]}
    for row in range(1, generator.randint(3, 9)):
        parts = generator.choice([1, 1, 2])
        districts[row] = [random_box(generator, size, size // 2) for _ in range(parts)]
    lakes = [random_box(generator, size, size // 2) for _ in range(2)]
    save_boxes("districts", [(f"d{row}", box) for row in districts for box in districts[row]])
    save_boxes("lakes", [("", box) for box in lakes])

    sheets = [Sheet("", None, districts, lakes, 1)]
    for name in ["X", "Port Ann", "C"][:generator.randint(1, 3)]:
        sheets.append(random_inset(generator, name, districts, lakes))
    homes = [[sheet for sheet in sheets if row in sheet.lands][-1] for row in districts]
    rooms = [len(home.lands[row]) for row, home in enumerate(homes)]

    groups, residents = generator.choice([1, 3, 250]), []
    for room in rooms:
        most = int((room or 50) * 100 * generator.choice([0.01, 0.3, 2.5]) / groups)
        residents.append([generator.randint(0, most) for _ in range(groups)])
    with open("counts", "w") as file:
        print("name", *(f"g{group}" for group in range(groups)), sep=",", file=file)
        for row, people in enumerate(residents):
            print(f"d{row}", *people, sep=",", file=file)

    has_borders = seed % 2 == 0
    plain = f"districts counts -o map.png --planar --size {size} --lakes lakes --omit-landless"
    plain = plain.split() + ["--no-borders"] * (not has_borders)
    options = list(plain)
    for sheet in sheets[1:]:
        left, top, right, bottom = sheet.box
        options += ["--inset", f"{sheet.name}={left},{-bottom},{right},{-top},{sheet.size}"]

    unused = [sheet.name for sheet in sheets[1:] if sheet not in homes]
    if unused:
        error = f'dotmap: --inset "{unused[0]}": no district\'s dots go there\n'
        assert run(options) == (2, [], error)
        return False, False, False

    per_dot = max([100] + [-(-sum(residents[at]) // rooms[at]) for at in districts if rooms[at]])
    table = list(csv.reader(run(options + ["--table"])[1][1:]))
    shares = [[int(cell) for cell in line[4:-1]] for line in table]
    assert [line[:4] + line[-1:] for line in table] == [
        [f"d{row}", str(sum(residents[row])), str(rooms[row]), str(per_dot), homes[row].name]
        for row in districts
    ]
    lands = check_picture(sheets, homes, shares, has_borders)
    marks = find_marks(sheets, options)
    check_large_dots(options + ["--table"] * (seed % 3 == 0), lands, marks, generator.randint(2, 4))

    code, legend, errors = run(options)
    assert (code, errors) == (0, "") and legend[0].startswith(f"1 dot = {per_dot:,} ")
    for sheet, line in zip(sheets[1:], legend[1 - len(sheets):]):
        rows = [row for row in districts if homes[row] is sheet]
        dots = counted(sum(sum(shares[row]) for row in rows), "dot")
        contents = f"{dots} in {counted(len(rows), 'district')}"
        assert line == f"Inset {sheet.name}: {contents}, at {sheet.zoom}.0 times the scale."

    # At a number that fits either way, the insets change no allotment.
    if all(rooms) and all(sheets[0].lands.values()):
        needs = [sum(residents[row]) // len(land) + 1 for row, land in sheets[0].lands.items()]
        roomy = ["--table", "--people-per-dot", str(max(needs + [per_dot]))]
        with_insets, without = (list(csv.reader(run(each + roomy)[1])) for each in (options, plain))
        assert [line[3:-1] for line in with_insets] == [line[3:] for line in without]
    return True, per_dot > 100, not all(rooms)


results = []
for seed in range(MAPS):
    try:
        results.append(check_map(seed))
    except AssertionError as failure:
        raise AssertionError(f"seed {seed}") from failure
for times in map(sum, zip(*results)):
    assert MAPS // 10 < times < MAPS * 9 // 10, times  # Each kind of map was tried.
