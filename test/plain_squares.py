"""A plain model of --dot-size, for the other scripts."""
from picture import FIRST_GROUP


def squares_on(land, color_at, size):
    """Given a district's usable pixels on a map of small dots, returns the large dots' colors."""
    dots = [(x, y) for x, y in land if color_at(x, y) >= FIRST_GROUP]
    colors, nearest = {}, {}
    for left, top in sorted(dots, key=lambda dot: dot[1]):  # The lower dot wins a tie.
        for right in range(size):
            for down in range(size):
                pixel, distance = (left + right, top + down), right ** 2 + down ** 2
                if pixel in land and distance <= nearest.get(pixel, distance):
                    colors[pixel], nearest[pixel] = color_at(left, top), distance
    return colors
