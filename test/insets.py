#!/usr/bin/env python3
"""Draws random maps with insets, and checks each PNG, legend and table against a plain model.

The shapes are boxes with whole corners, and each inset enlarges them a whole number of times.
"""
import collections
import random

import program
from inputs import save_boxes, save_numbered_counts
from picture import BORDER, FIRST_GROUP, LAKE, TEXT, count_dots, margin_for, read_rows
from plain_squares import squares_on
from program import counted

MAPS = 120


def random_box(generator, size, most):
    width, height = generator.randint(1, most), generator.randint(1, most)
    left, top = generator.randint(0, size - width), generator.randint(0, size - height)
    return left, top, left + width, top + height


def bounds_of(boxes):
    lefts, tops, rights, bottoms = zip(*boxes)
    return min(lefts), min(tops), max(rights), max(bottoms)


class Sheet:
    """A map of some districts alone, on which a unit is `zoom` pixels."""

    def __init__(self, name, box, districts, lakes, zoom):
        self.name, self.box, self.zoom = name, box, zoom
        self.left, self.top, right, bottom = bounds_of(sum(districts.values(), []))
        width, height = (right - self.left) * zoom, (bottom - self.top) * zoom
        self.size = max(width, height)
        self.margin = margin_for(self.size)
        self.width, self.height = width + 2 * self.margin, height + 2 * self.margin
        self.lakes = self.pixels_of(lakes)
        covered = {row: self.pixels_of(boxes) for row, boxes in districts.items()}
        self.lands, taken = {}, set(self.lakes)
        for row in sorted(covered, key=lambda row: len(covered[row])):
            self.lands[row] = covered[row] - taken
            taken |= covered[row]

    def pixels_of(self, boxes):
        def span(low, high, start, limit):
            low, high = ((side - start) * self.zoom + self.margin for side in (low, high))
            return range(max(low, 0), min(high, limit))

        return {
            (x, y) for left, top, right, bottom in boxes
            for x in span(left, right, self.left, self.width)
            for y in span(top, bottom, self.top, self.height)
        }


def random_inset(generator, name, districts, lakes):
    """Its box often has a district's corners on its edges."""
    box = bounds_of(sum(generator.sample(list(districts.values()), generator.randint(1, 2)), []))
    held = {row: boxes for row, boxes in districts.items() if bounds_of(boxes + [box]) == box}
    side = max(box[2] - box[0], box[3] - box[1])
    return Sheet(name, box, held, lakes, generator.randint(-(-16 // side), 150 // side))


def random_districts(generator, size):
    """The first district's parts are in opposite corners, so that a unit is a pixel."""
    districts = {0: [(0, 0, 1, 1), (size - 1, size - 1, size, size)]}
    for row in range(1, generator.randint(3, 9)):
        parts = generator.choice([1, 1, 2])
        districts[row] = [random_box(generator, size, size // 2) for _ in range(parts)]
    return districts


def random_residents(generator, room, groups):
    most = int((room or 50) * 100 * generator.choice([0.01, 0.3, 2.5]) / groups)
    return [generator.randint(0, most) for _ in range(groups)]


def inset_options(inset):
    left, top, right, bottom = inset.box
    return ["--inset", f"{inset.name}={left},{-bottom},{right},{-top},{inset.size}"]


class World:
    """A random map's inputs, which are saved as it's made, and where each district's dots go."""

    def __init__(self, seed):
        generator = random.Random(seed)
        size = generator.choice([16, 70])
        districts = random_districts(generator, size)
        lakes = [random_box(generator, size, size // 2) for _ in range(2)]
        save_boxes("districts", [(f"d{row}", box) for row in districts for box in districts[row]])
        save_boxes("lakes", [("", box) for box in lakes])

        names = ["X", "Port Ann", "C"][:generator.randint(1, 3)]
        self.main = Sheet("", None, districts, lakes, 1)
        self.insets = [random_inset(generator, name, districts, lakes) for name in names]
        sheets = [self.main] + self.insets
        self.homes = [[sheet for sheet in sheets if row in sheet.lands][-1] for row in districts]
        self.rooms = [len(home.lands[row]) for row, home in enumerate(self.homes)]

        groups = generator.choice([1, 3, 250])
        self.residents = [random_residents(generator, room, groups) for room in self.rooms]
        save_numbered_counts(self.residents)
        demands = zip(map(sum, self.residents), self.rooms)
        self.per_dot = max([100] + [-(-people // room) for people, room in demands if room])

        self.has_borders, self.dot_size = seed % 2 == 0, generator.randint(2, 4)
        self.without_insets = f"--planar --size {size} --lakes lakes --omit-landless".split()
        self.without_insets += ["--no-borders"] * (not self.has_borders)
        self.options = self.without_insets + sum(map(inset_options, self.insets), [])


def find_inset(picture, sheet, after):
    """Returns the corner inside the next outline that's of this size, in the order of reading."""
    edge = bytes([TEXT]) * (sheet.width + 2)
    for y in range(after[1] - 1, len(picture) - sheet.height - 1):
        x = picture[y].find(edge, after[0] if y == after[1] - 1 else 0)
        if x >= 0 and picture[y + sheet.height + 1][x:].startswith(edge):
            rows = picture[y:y + sheet.height + 1]
            if all(row[x] == row[x + sheet.width + 1] == TEXT for row in rows):
                return x + 1, y + 1
    raise AssertionError(f"{sheet.name} isn't in the picture")


def find_corners(picture, world):
    """Returns each sheet's top left pixel, starting with the main map's."""
    corners, after = {world.main: (0, 0)}, (0, world.main.height + 1)
    for inset in world.insets:
        corners[inset] = left, top = find_inset(picture, inset, after)
        after = left + inset.width + 1, top
    return corners


def moved(pixels, corner):
    return {(corner[0] + x, corner[1] + y) for x, y in pixels}


def outline_of(main, box):
    left, top, right, bottom = box
    return main.pixels_of([(left - 1, top - 1, right + 1, bottom + 1)]) - main.pixels_of([box])


def find_marks(world):
    """Returns the pixels of each box's outline, and of the smallest rectangle around its name.

    On a map of nobody, no dot hides the ink, so each name there looks like its inset's heading.
    """
    save_numbered_counts([[0] for _ in world.residents], "nobody")
    program.draw(world.options, counts="nobody")
    picture, marks = read_rows(), set()
    corners = find_corners(picture, world)
    end = corners[world.insets[0]][1] - 14  # The headings begin here.
    ink = {(x, y) for y, row in enumerate(picture) for x, color in enumerate(row) if color == TEXT}
    for inset in world.insets:
        left, top = corners[inset]
        columns = range(left, left + 6 * len(inset.name))
        heading = sorted((x, y) for x in columns for y in range(top - 14, top - 1) if (x, y) in ink)
        shifts = [(x - heading[0][0], y - heading[0][1]) for x, y in ink if y < end]
        [(dx, dy)] = [by for by in shifts if all((x + by[0], y + by[1]) in ink for x, y in heading)]
        xs, ys = zip(*((x + dx, y + dy) for x, y in heading))
        marks |= {(x, y) for x in range(min(xs), max(xs) + 1) for y in range(min(ys), max(ys) + 1)}
        marks |= outline_of(world.main, inset.box)
    return marks


def check_refused(world, inset):
    """An inset that no district's dots go in is a mistake."""
    error = f'dotmap: --inset "{inset.name}": no district\'s dots go there\n'
    assert program.run(world.options) == (2, "", error)


def check_table(world, table):
    """Rule 4: a district's room is judged where its dots go, and one number serves every sheet."""
    assert [line[:4] + line[-1:] for line in table] == [
        [f"d{row}", str(sum(people)), str(room), str(world.per_dot), home.name]
        for row, (people, room, home) in enumerate(zip(world.residents, world.rooms, world.homes))
    ]


def check_dots(world, shares, picture, corners):
    """Rule 1: a district shows its allotted dots on one sheet, and there are no others."""
    for row, home in enumerate(world.homes):
        land = moved(home.lands[row], corners[home])
        colors = collections.Counter(picture[y][x] for x, y in land)
        assert [colors[FIRST_GROUP + group] for group in range(len(shares[row]))] == shares[row]
        assert world.has_borders or not colors[BORDER]
    bottom = max(top + sheet.height for sheet, (_, top) in corners.items())
    assert count_dots(picture[:bottom]) == sum(map(sum, shares))


def check_hatching(world, picture, corners):
    """Rule 1: on any other sheet, its land is hatched."""
    for sheet, corner in corners.items():
        for land in (land for row, land in sheet.lands.items() if world.homes[row] is not sheet):
            pixels = moved(land, corner)
            stripes = [(x, y) for x, y in pixels if (x + y) % 3 == 0]
            assert all(picture[y][x] in (BORDER, TEXT) for x, y in stripes)
            in_hatch_color = sum(picture[y][x] == BORDER for x, y in pixels)
            assert world.has_borders or in_hatch_color <= len(stripes)


def check_lakes(picture, corners):
    """Rule 2: no dot is on a lake."""
    for sheet, corner in corners.items():
        assert all(picture[y][x] in (LAKE, TEXT) for x, y in moved(sheet.lakes, corner))


def check_ink(world, picture, corners):
    """An outline is just outside its box, where only dots hide it. No inset's land has any ink."""
    for inset in world.insets:
        assert all(picture[y][x] >= TEXT for x, y in outline_of(world.main, inset.box))
        for land in inset.lands.values():
            assert all(picture[y][x] != TEXT for x, y in moved(land, corners[inset]))


def check_large_dots(world, options, corners):
    """Rule 11: only squares are added, and none on the marks. What's printed is the same."""
    marks = find_marks(world)
    printed, small = program.run(options), read_rows()
    expected = [bytearray(row) for row in small]
    for row, home in enumerate(world.homes):
        land = moved(home.lands[row], corners[home])
        for (x, y), color in squares_on(land, lambda x, y: small[y][x], world.dot_size).items():
            if (x, y) not in marks:
                expected[y][x] = color
    assert program.run(options + ["--dot-size", str(world.dot_size)]) == printed
    assert read_rows() == expected


def check_legend(world, shares):
    """It begins with the people per dot, and ends with a line for each inset."""
    exit_code, legend, errors = program.run(world.options)
    assert (exit_code, errors) == (0, "") and legend.startswith(f"1 dot = {world.per_dot:,} ")
    for inset, line in zip(world.insets, legend.splitlines()[-len(world.insets):]):
        rows = [row for row, home in enumerate(world.homes) if home is inset]
        dots = counted(sum(sum(shares[row]) for row in rows), "dot", "dots")
        contents = f"{dots} in {counted(len(rows), 'district', 'districts')}"
        assert line == f"Inset {inset.name}: {contents}, at {inset.zoom}.0 times the scale."


def check_allotment_unchanged(world):
    """Rule 10: at a number that fits either way, the insets change no allotment."""
    needs = [sum(world.residents[row]) // len(land) + 1 for row, land in world.main.lands.items()]
    roomy = ["--table", "--people-per-dot", str(max(needs + [world.per_dot]))]
    with_insets, without = (
        [line.split(",") for line in program.draw(options + roomy).splitlines()]
        for options in (world.options, world.without_insets)
    )
    assert [line[3:-1] for line in with_insets] == [line[3:] for line in without]


def check_map(seed):
    """Returns whether it was drawn, whether the people per dot rose and if anyone was left out."""
    world = World(seed)
    unused = [inset for inset in world.insets if inset not in world.homes]
    if unused:
        check_refused(world, unused[0])
        return False, False, False

    table, picture = program.table_in(program.draw(world.options + ["--table"])), read_rows()
    shares = [[int(cell) for cell in line[4:-1]] for line in table]
    corners = find_corners(picture, world)
    check_table(world, table)
    check_dots(world, shares, picture, corners)
    check_hatching(world, picture, corners)
    check_lakes(picture, corners)
    check_ink(world, picture, corners)
    check_large_dots(world, world.options + ["--table"] * (seed % 3 == 0), corners)
    check_legend(world, shares)
    if all(world.rooms) and all(world.main.lands.values()):
        check_allotment_unchanged(world)
    return True, world.per_dot > 100, not all(world.rooms)


for times in map(sum, zip(*program.for_each_seed(MAPS, check_map))):
    assert MAPS // 10 < times < MAPS * 9 // 10, times  # Each kind of map was tried.
