"""A plain model of the allotment, in the words of README.md, for the other scripts."""
import collections


def halved(corners, is_from_west):
    """Returns the names in order of place. Each corner is (west, -north, name)."""
    if len(corners) < 2:
        return [name for _, _, name in corners]
    corners = sorted(corners, key=lambda at: at if is_from_west else (at[1], at[0], at[2]))
    middle = len(corners) - len(corners) // 2
    return halved(corners[:middle], not is_from_west) + halved(corners[middle:], not is_from_west)


def shares_of(residents, positions, per_dot):
    """Returns each district's dots, by group. All three dicts go by the districts' names."""
    corners = [
        (min(x for x, _ in points), -max(y for _, y in points), name)
        for name, points in positions.items() if points
    ]
    owed = collections.Counter()
    allotted = {name: [people // per_dot for people in row] for name, row in residents.items()}
    for name in halved(corners, True):
        groups, shares = residents[name], allotted[name]
        left_over = {at: people % per_dot for at, people in enumerate(groups) if people % per_dot}
        owed.update(left_over)
        for group in sorted(left_over, key=lambda at: (-owed[at], at)):
            short = sum(groups) - sum(shares) * per_dot
            if short >= per_dot or (short > 0 and owed[group] >= per_dot / 2):
                shares[group] += 1
                owed[group] -= per_dot
    return allotted
