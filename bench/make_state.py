#!/usr/bin/env python3
"""Writes a made-up state's census files, to time the program on.

    bench/make_state.py PROGRAM FOLDER

The program is run once for each set of districts, so that nobody is housed where there's no room.
"""
import bisect
import collections
import csv
import json
import math
import os
import random
import subprocess
import sys

WEST, SOUTH, WIDTH, HEIGHT = -109.0, 37.0, 7.0, 4.6
SIZE, PEOPLE, PEOPLE_PER_DOT = 40_000, 20_000_000, 5
GROUPS = {"White": 55, "Hispanic": 20, "Black": 13, "Asian": 7, "Native": 1, "Other": 4}

rng = random.Random(1)
CITIES = [(rng.uniform(.1, .9), rng.uniform(.1, .9), .03 / rank ** .5) for rank in range(1, 41)]
CITY_WEIGHTS = [1 / rank for rank in range(1, 41)]


def home():
    """Returns where somebody lives, in the unit square. Three in four are in a city."""
    while rng.random() < .75:
        x, y, radius = rng.choices(CITIES, CITY_WEIGHTS)[0]
        radius *= rng.choice([.3, 1])
        x, y = rng.gauss(x, radius), rng.gauss(y, radius)
        if 0 < x < 1 and 0 < y < 1:
            return x, y
    return rng.random(), rng.random()


def divide(box, homes, count):
    """Cuts a box into this many, which have about as many homes each."""
    if count == 1:
        return [box]
    axis = int(box[3] - box[1] > box[2] - box[0])
    homes.sort(key=lambda at: at[axis])
    half = len(homes) * (count // 2) // count
    low, high = list(box), list(box)
    low[axis + 2] = high[axis] = (homes[half - 1][axis] + homes[half][axis]) / 2
    return divide(low, homes[:half], count // 2) + divide(high, homes[half:], count - count // 2)


def position(x, y):
    """Bends the square, so that no border is level, and writes the point in degrees."""
    x, y = x + .012 * math.sin(9 * y + 2 * x), y + .012 * math.sin(8 * x - 3 * y)
    return f"[{WEST + WIDTH * x:.6f},{SOUTH + HEIGHT * y:.6f}]"


def winding_line(a, b, mean_steps):
    steps = int(mean_steps + rng.random())
    drift = [0]
    for _ in range(steps):
        drift.append(drift[-1] + rng.gauss(0, .3 / steps))
    dx, dy = b[0] - a[0], b[1] - a[1]
    line = [position(*a)]
    for step in range(1, steps):
        along = step / steps
        aside = drift[step] - drift[-1] * along
        line.append(position(a[0] + dx * along - dy * aside, a[1] + dy * along + dx * aside))
    return line + [position(*b)]


def district_rings(count, points):
    """Neighbors share every point of their border, as they do in the census's files."""
    boxes = divide([0, 0, 1, 1], [home() for _ in range(4 * count)], count)
    on_column, on_row = collections.defaultdict(set), collections.defaultdict(set)
    for left, bottom, right, top in boxes:
        for x in left, right:
            on_column[x].update([bottom, top])
        for y in bottom, top:
            on_row[y].update([left, right])
    on_column = {x: sorted(ys) for x, ys in on_column.items()}
    on_row = {y: sorted(xs) for y, xs in on_row.items()}

    def between(line, low, high):
        return line[bisect.bisect_left(line, low):bisect.bisect_right(line, high)]

    unshared = {}
    for left, bottom, right, top in boxes:
        corners = [(x, bottom) for x in between(on_row[bottom], left, right)[:-1]]
        corners += [(right, y) for y in between(on_column[right], bottom, top)[:-1]]
        corners += [(x, top) for x in between(on_row[top], left, right)[:0:-1]]
        corners += [(left, y) for y in between(on_column[left], bottom, top)[:0:-1]]
        ring = []
        for a, b in zip(corners, corners[1:] + corners[:1]):
            line = unshared.pop((a, b), None)
            if line is None:
                line = winding_line(a, b, (points - 1) / 6)
                unshared[b, a] = line[::-1]
            ring += line[:-1]
        yield ring


def mask_rings(count, place, usual_radius):
    for _ in range(count):
        (x, y), radius = place(), usual_radius * rng.lognormvariate(0, .8)
        waves = [(lobes, rng.uniform(0, .4 / lobes), rng.uniform(0, 7)) for lobes in (2, 3, 5, 11)]
        points, ring = rng.randint(60, 98), []
        for point in range(points):
            angle = math.tau * point / points
            reach = radius * (1 + sum(size * math.sin(n * angle + at) for n, size, at in waves))
            ring.append(position(x + reach * math.cos(angle), y + reach * math.sin(angle)))
        yield ring


def geoid(number):
    return f"08{number // 5000:03}{number // 40:06}{1000 + number % 40}"


def save_rings(path, rings):
    with open(path, "w") as file:
        file.write('{"type":"FeatureCollection","features":[')
        for number, ring in enumerate(rings):
            name = geoid(number)
            properties = json.dumps({
                "STATEFP": "08", "COUNTYFP": name[2:5], "GEOID": name, "NAME": f"Block {name[11:]}",
                "ALAND": int(10 ** rng.uniform(3, 8)), "AWATER": rng.choice([0, 0, 0, number]),
            }, separators=(",", ":"))
            file.write(",\n" if number else "\n")
            file.write(f'{{"type":"Feature","properties":{properties},"geometry":')
            file.write(f'{{"type":"Polygon","coordinates":[[{",".join(ring + ring[:1])}]]}}}}')
        file.write("\n]}\n")


def save_counts(path, totals):
    with open(path, "w") as file:
        print("GEOID", *GROUPS, sep=",", file=file)
        for number, total in enumerate(totals):
            shares = [share * rng.expovariate(1) for share in GROUPS.values()]
            counts = [int(total * share / sum(shares)) for share in shares]
            print(geoid(number), *counts, sep=",", file=file)


def save_districts(program, name, count, points):
    save_rings(f"{name}.geojson", district_rings(count, points))
    save_counts(f"{name}.csv", [0] * count)
    options = f"{name}.geojson {name}.csv --lakes lakes.geojson --parks parks.geojson"
    options += f" --size {SIZE} -o map.png --table"
    table = subprocess.check_output([program] + options.split(), text=True).splitlines()
    rooms = [int(row["usable pixels"]) for row in csv.DictReader(table)]
    wanted = (PEOPLE / count * rng.gammavariate(3, 1 / 3) for _ in rooms)
    save_counts(f"{name}.csv", [min(n, room * PEOPLE_PER_DOT) for n, room in zip(wanted, rooms)])


def main():
    program = os.path.abspath(sys.argv[1])
    os.makedirs(sys.argv[2], exist_ok=True)
    os.chdir(sys.argv[2])
    save_rings("lakes.geojson", mask_rings(10_000, lambda: (rng.random(), rng.random()), .0006))
    save_rings("parks.geojson", mask_rings(5_000, home, .0003))
    save_districts(program, "groups", 10_000, 250)
    save_districts(program, "blocks", 300_000, 40)


main()
