#!/usr/bin/env python3
"""Checks that the allotment goes by where the districts are, however their rows are ordered."""
import random

import program
from inputs import box, save_counts, save_rings
from plain_allotment import shares_of

MAPS = 200

# By code points, these aren't in the order of numbers, of letters or of UTF-16.
NAMES = [a + b for a in ["9", "10", "Z", "a", "é", "\uff21", "\U0001d400"] for b in ["", *"0Bab"]]


def save_districts(generator, rings):
    features = [(name, ring) for name, parts in rings.items() for ring in parts or [None]]
    generator.shuffle(features)
    save_rings("districts", features, by_id=True)


def allot(generator, residents, options):
    """Shuffles the rows. Returns the districts' dots, those with no room and the people per dot."""
    names = generator.sample(list(residents), len(residents))
    save_counts(["id", *"WXYZ"], {name: residents[name] for name in names}, line_end="\r\n")
    table = program.table_in(program.draw(f"--table {options}"))
    assert [line[0] for line in table] == names
    shares = {line[0]: [int(cell) for cell in line[4:8]] for line in table}
    return shares, {line[0] for line in table if line[2] == "0"}, int(table[0][3])


def expected_shares(residents, rings, omitted, per_dot):
    shown = {name: [0] * 4 if name in omitted else people for name, people in residents.items()}
    return shares_of(shown, {name: sum(parts, []) for name, parts in rings.items()}, per_dot)


def random_rings(generator, longitudes):
    """Many corners tie, some at 0 and -0. A district may have no part, or several."""
    def part():
        side = generator.choice([1, 2, 3])
        west, north = generator.choice(longitudes), generator.choice([-2, -0.0, 0, 1.0000001, 4])
        return [[west, north], [west + side, north], [west + side, north - side]]

    names = generator.sample(NAMES, generator.randint(1, len(NAMES)))
    rings = {name: [part() for _ in range(generator.choice([0, 1, 1, 1, 2]))] for name in names}
    rings[names[0]].append(part())
    return rings


def check_small_map(seed):
    generator = random.Random(seed)
    longitudes = generator.choice([[-3, -0.0, 0, 0.5, 2, 5], [172, 175, 177, -180, -177, -174]])
    rings = random_rings(generator, longitudes)
    save_districts(generator, rings)
    residents = {
        name: [generator.choice([0, generator.randint(0, 150)]) for _ in "WXYZ"] for name in rings
    }
    options = "--size 300 --omit-landless" + " --planar" * (seed % 4 == 0)
    options += " --inset All=-180,-90,180,90,600" * (seed % 3 == 0)
    for _ in range(2):
        shares, omitted, per_dot = allot(generator, residents, options)
        assert shares == expected_shares(residents, rings, omitted, per_dot)


def check_town_and_country(seed, most_rural):
    """10,000 districts of a few people are west of as many large ones."""
    generator = random.Random(seed)
    rings, residents = {}, {}
    for x in range(200):
        for y in range(100):
            name = f"{x} {y}"
            rings[name] = [box(x, y, x + 1, y + 1)]
            people = generator.randint(1, most_rural) if x < 100 else generator.randint(200, 1000)
            groups = generator.choices(range(4), [12, 6, 4, 3], k=min(people, 20))
            residents[name] = [groups.count(group) * people // len(groups) for group in range(4)]
    save_districts(generator, rings)
    shares = allot(generator, residents, "--planar --size 1000")[0]

    # Whatever the rule is, a region's dots have to stand for its people.
    rural = [f"{x} {y}" for x in range(100) for y in range(100)]
    for group in range(4):
        people, dots = (sum(table[name][group] for name in rural) for table in (residents, shares))
        assert abs(dots * 100 - people) < 200, f"{dots} rural dots for {people} people"
    assert shares == allot(generator, residents, "--planar --size 1000")[0]
    assert shares == expected_shares(residents, rings, set(), 100)


check_town_and_country(1, 5)
check_town_and_country(2, 19)
program.for_each_seed(MAPS, check_small_map)
