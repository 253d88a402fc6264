"""Reads the saved PNG, for the other scripts. A pixel's color is its place in the palette."""
import math
import struct
import zlib

BACKGROUND, LAND, BORDER, LAKE, PARK, TEXT, FIRST_GROUP = range(7)


def margin_for(size):
    """Returns how many pixels surround the districts, at this --size."""
    return size // 40 + 1


def read_bytes():
    with open("map.png", "rb") as file:
        return file.read()


def each_row(top=0, bottom=math.inf):
    """Yields the rows one at a time, since the largest map's would take 4 GB."""
    png = read_bytes()
    width, height = struct.unpack(">II", png[16:24])
    stride = 1 + width  # Each row begins with its filter.
    inflater, at, pending, y = zlib.decompressobj(), 8, b"", 0
    while at < len(png):
        length, kind = struct.unpack(">I4s", png[at:at + 8])
        if kind == b"IDAT":
            pending += inflater.decompress(png[at + 8:at + 8 + length])
            end = len(pending) // stride * stride
            for start in range(0, end, stride):
                if top <= y < bottom:
                    yield pending[start + 1:start + stride]
                y += 1
            pending = pending[end:]
        at += length + 12
    assert inflater.eof and (y, pending) == (height, b"")


def read_rows():
    return list(each_row())


def count_dots(rows):
    """Returns how many pixels have any group's color."""
    return len(b"".join(rows).translate(None, bytes(range(FIRST_GROUP))))


def count_by_group(rows, groups):
    """Returns how many pixels have the color of each of the first `groups` groups."""
    counts = [0] * groups
    for row in rows:
        for group in range(groups):
            counts[group] += row.count(FIRST_GROUP + group)
    return counts
