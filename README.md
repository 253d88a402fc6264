# dotmap

Draws a population map on which each dot stands for the same number of residents. It takes
district outlines, counts by group, and masks for lakes and parks, and saves a PNG with a legend.

    stet build -o tmp/dotmap
    tmp/dotmap example/districts.geojson example/counts.csv -o tmp/map.png \
      --lakes example/lakes.geojson --parks example/parks.geojson

The example is a made-up state. Its legend is drawn below the map, and is also printed:

    1 dot = 100 people
    Services: 3,921,713 people, 39,219 dots
    Industry: 2,535,014 people, 25,351 dots
    Government: 971,539 people, 9,713 dots
    Farming: 1,825,577 people, 18,259 dots

A dot is one pixel. If any district has fewer usable pixels than dots, the people per dot rise for
the whole map. Add `--size 1000` to the command above, and the legend begins:

    1 dot = 349 people
    Raised from 100 because district Clayfield lacks room.

## Input
- **Districts** are a GeoJSON FeatureCollection of polygons, which may have holes and several parts.
- **Counts** are a CSV with a row for each district. The first column's heading is the GeoJSON
  property that names a district, such as `name` or `GEOID`. Each other column is a group.
- **Lakes and parks** are any GeoJSON of polygons, in the same coordinates as the districts.

| Option | What it does |
|-|-|
| `-o`, `--out FILE` | Where to save the PNG. It's replaced whole or not at all. |
| `--lakes FILE`, `--parks FILE` | Keeps dots off these. Each can be repeated. |
| `--people-per-dot N` | The number to use if there's room. It's 100 by default. |
| `--size N` | The districts' longer side, from 16 to 60,000 pixels. It's 2,000 by default. |
| `--planar` | Takes coordinates as already projected. Otherwise they're degrees, drawn equal-area. |
| `--color GROUP=COLOR` | Gives a group a CSS color, as in `--color Farming=gold`. It can be repeated. |
| `--no-borders` | Leaves out the districts' outlines, which suits very small districts. |
| `--table` | Prints a CSV of each district's usable pixels and dots, in place of the legend. |

It exits with 1 for a mistake in a file, 2 for a wrong option or a file that it can't read, and 3 if
it can't write its output.

## How it works
1. Polygons are scan converted into runs of pixels, in exact integers (src/scan.stet). A sweep of
   each row takes out the masks and gives each pixel to at most one district (src/land.stet).
2. The districts' room sets the people per dot, and so each group's dots (src/allotment.stet).
3. A repeating tile of blue noise gives every pixel of the map its own key, such that the lowest
   keys of any region are spread evenly over it (src/ranking.stet).
4. A radix selection finds, for each group, a range of keys that holds exactly its number of the
   district's pixels (src/scatter.stet). No point is ever guessed and tested.
5. Strips of the picture are painted from those ranges and compressed on all cores, so neither the
   dots nor the picture is ever in memory whole (src/paint.stet, src/png.stet, src/deflate.stet).

| On four cores | `--size` | Dots | Time | Memory |
|-|-:|-:|-:|-:|
| 8,000 districts | 8,008 | 4 million | 0.3 s | 58 MB |
| 8,000 districts | 60,000 | 400 million | 7 s | 184 MB |
| One full district | 60,000 | 3.6 billion | 15 s | 46 MB |

## How it's checked
**Proved,** for any populations and any amounts of room:
- At the chosen people per dot, every district's dots fit its room. The number is never below the
  one asked for. If it's above, a district is named that would lack room at any lower one.
- A district is allotted its population to the nearest dot. Its groups' shares add up to exactly
  that, and none is off by a whole dot.

**Checked on every run:** no district is asked for more dots than it has pixels, and each group's
range of keys begins after the one before it ends, so that two groups can't have the same key.

**Only tested:**
- Measuring the room, and placing and painting the dots. Tests compare these with slow versions that
  look at each pixel, and scripts count every dot in maps up to the largest size. So it's tested
  that each district shows exactly its dots, all on its own usable land, with no pixel shared.
- That dots are spread evenly, and that the same input gives the same map.
- Reading the files, the projection, the legend, and writing the PNG, even as the disk fails.
