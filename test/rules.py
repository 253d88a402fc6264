#!/usr/bin/env python3
"""Draws random maps, and checks each saved PNG against every rule but 6 of NOTES.md.

It shares nothing with the program. The shapes are boxes with whole corners, so that each one's
pixels are plain to see. They overlap freely, and the masks are spread over several files.
"""
import collections
import json
import os
import random
import struct
import subprocess
import zlib

from plain_allotment import shares_of
from plain_squares import squares_on

BORDER, LAKE, PARK, FIRST_GROUP = 2, 3, 4, 6  # Places in the palette.
MAPS = 150


def random_box(generator, size):
    width, height = (generator.randint(1, generator.choice([3, size // 4, size])) for _ in "xy")
    left, top = generator.randint(0, size - width), generator.randint(0, size - height)
    return left, top, left + width, top + height


def random_parts(generator, size):
    """Some districts list a part twice."""
    parts = [random_box(generator, size) for _ in range(generator.randint(1, 3))]
    return parts + parts[:generator.randint(0, 1)]


def pixels_of(boxes):
    return {
        (x, y) for left, top, right, bottom in boxes
        for x in range(left, right) for y in range(top, bottom)
    }


def save_boxes(path, named_boxes):
    features = []
    for name, (left, top, right, bottom) in named_boxes:
        ring = [[left, -top], [right, -top], [right, -bottom], [left, -bottom]]
        geometry = {"type": "Polygon", "coordinates": [ring]}
        features.append({"type": "Feature", "properties": {"name": name}, "geometry": geometry})
    with open(path, "w") as file:
        json.dump({"type": "FeatureCollection", "features": features}, file)


def save_masks(generator, size, kind):
    """Returns the options that name the files, and the pixels that they cover."""
    options, pixels = [], set()
    for number in range(generator.randint(0, 3)):
        boxes = [random_box(generator, size) for _ in range(2)]
        save_boxes(f"{kind}{number}", [("", box) for box in boxes])
        options += [f"--{kind}", f"{kind}{number}"]
        pixels |= pixels_of(boxes)
    return options, pixels


def colors_in(png, size):
    """Returns the color of each pixel above the legend, from the districts' top left corner."""
    width, at, stream = struct.unpack(">I", png[16:20])[0], 8, b""
    while at < len(png):
        length, kind = struct.unpack(">I4s", png[at:at + 8])
        if kind == b"IDAT":
            stream += png[at + 8:at + 8 + length]
        at += length + 12
    rows, margin = zlib.decompress(stream), size // 40 + 1
    return {
        (x - margin, y - margin): rows[y * (width + 1) + 1 + x]
        for y in range(size + 2 * margin) for x in range(width)
    }


def draw(options, cores):
    legend = subprocess.check_output(
        [os.environ["PROGRAM"]] + options,
        stderr=subprocess.DEVNULL, text=True, preexec_fn=lambda: os.sched_setaffinity(0, cores),
    )
    with open("map.png", "rb") as file:
        return legend.splitlines(), file.read()


def check_refused(options, problem):
    if os.path.exists("map.png"):
        os.remove("map.png")
    run = subprocess.run([os.environ["PROGRAM"]] + options, capture_output=True, text=True)
    error = f"dotmap: {problem}: try a larger --size, or --omit-landless\n"
    assert (run.returncode, run.stdout, run.stderr) == (1, "", error), run
    assert not os.path.exists("map.png")


def counted(number, one, many):
    return f"{number:,} {one if number == 1 else many}"


def check_map(seed):
    """Returns whether the people per dot rose, and whether any district was landless."""
    generator = random.Random(seed)
    size = generator.choice([16, 70, 300])  # The largest has several strips and tiles.

    # The first district's parts are in opposite corners, so that a unit is a pixel.
    districts = [[(0, 0, 1, 1), (size - 1, size - 1, size, size)]]
    districts += [random_parts(generator, size) for _ in range(generator.randint(1, 8))]
    districts += districts[1:3] * (seed % 3 == 1)  # A copy loses all its land to the earlier row.
    parts = [(f"d{number}", box) for number, boxes in enumerate(districts) for box in boxes]
    save_boxes("districts", generator.sample(parts, len(parts)))
    lake_options, lakes = save_masks(generator, size, "lakes")
    park_options, parks = save_masks(generator, size, "parks")

    covered, taken, lands = [pixels_of(boxes) for boxes in districts], lakes | parks, {}
    for district in sorted(range(len(districts)), key=lambda number: len(covered[number])):
        lands[district] = covered[district] - taken
        taken |= covered[district]

    requested, groups = generator.choice([1, 7, 100]), generator.choice([1, 3, 8, 9, 250])
    residents = []
    for district in range(len(districts)):
        room = len(lands[district]) or generator.choice([0, 100])
        most = int(room * requested * generator.choice([0.01, 0.3, 2.5]) / groups)
        residents.append([generator.randint(0, most) for _ in range(groups)])
    with open("counts", "w") as file:
        print("name", *(f"g{group}" for group in range(groups)), sep=",", file=file)
        for district, people in enumerate(residents):
            print(f"d{district}", *people, sep=",", file=file)

    options = f"districts counts -o map.png --planar --size {size} --people-per-dot {requested}"
    has_borders = seed % 3 > 0
    options = options.split() + lake_options + park_options + ["--no-borders"] * (not has_borders)
    landless = [at for at, people in enumerate(residents) if any(people) and not lands[at]]
    not_shown = []
    if landless:
        who = counted(sum(sum(residents[at]) for at in landless), "person", "people")
        who += " in " + counted(len(landless), "district", "districts")
        check_refused(options, f'no usable pixel for {who}, starting with "d{landless[0]}"')
        options.append("--omit-landless")
        not_shown = [f"Not shown: {who} with no usable pixel."]
        for at in landless:
            residents[at] = [0] * groups

    cores = os.sched_getaffinity(0)
    legend, png = draw(options, cores)
    assert (legend, png) == draw(options, [min(cores)]), seed

    per_dot = requested
    while any(sum(residents[at]) > len(land) * per_dot for at, land in lands.items()):
        per_dot += 1
    assert legend[0].startswith(f"1 dot = {per_dot} "), seed
    assert legend[1].startswith(f"Raised from {requested} ") == (per_dot > requested), seed
    assert legend[1 + (per_dot > requested):-groups] == not_shown, seed

    colors = colors_in(png, size)
    assert all(colors[pixel] == LAKE for pixel in lakes), seed
    assert all(colors[pixel] == PARK for pixel in parks - lakes), seed

    if (size - 1, size - 1) not in lakes | parks:
        assert (BORDER in colors.values()) == has_borders, seed

    names = [f"d{number}" for number in range(len(districts))]
    corners = {name: [(box[0], -box[1]) for box in boxes] for name, boxes in zip(names, districts)}
    shares = list(shares_of(dict(zip(names, residents)), corners, per_dot).values())
    for district, land in lands.items():
        shown = collections.Counter(colors[pixel] for pixel in land)
        assert [shown[FIRST_GROUP + group] for group in range(groups)] == shares[district], seed
    assert sum(color >= FIRST_GROUP for color in colors.values()) == sum(map(sum, shares)), seed

    for group, line in enumerate(legend[-groups:]):
        name, people, _, dots, _ = line.replace(",", "").split()
        totals = [sum(row[group] for row in table) for table in (residents, shares)]
        assert [name, int(people), int(dots)] == [f"g{group}:"] + totals, seed

    # Large dots add to the map only on their own districts' land.
    dot_size, expected = generator.randint(2, 4), dict(colors)
    for land in lands.values():
        expected.update(squares_on(land, lambda x, y: colors[x, y], dot_size))
    large_legend, png = draw(options + ["--dot-size", str(dot_size)], cores)
    assert (large_legend, colors_in(png, size)) == (legend, expected), seed
    return per_dot > requested, bool(landless)


for times in map(sum, zip(*(check_map(seed) for seed in range(MAPS)))):
    assert MAPS // 5 < times < MAPS * 4 // 5, times  # Each kind of map was tried.
