import random
import ./plain { key_at, mean, pixels_of, rectangle, runs_of, spacings }
import ./scan { Frame }

// Paints each band by itself, and returns each group's pixels, so that an overlap would show.
fn painted(ranking: Ranking, usable: [Run], dots: [Size]) -> List<List<(Int, Int)>> {
  var groups = List.filled(dots.size, List<(Int, Int)>())
  for band in choose_bands(ranking, usable, dots) {
    for run in usable {
      var row = List.filled(Int(run.end) + 1, u8(0))
      band.paint(ranking, run, 1, edit row)
      for x, color in row {
        if color == 1 { groups[band.group].push((x, Int(run.y))) }
      }
    }
  }

  groups.map(pixels => pixels.sorted())
}

// Sorts every pixel, and deals them out to the groups from the smallest up.
fn dealt(ranking: Ranking, usable: [Run], dots: [Size]) -> List<List<(Int, Int)>> {
  var pixels = pixels_of(usable).map(((x, y)) => (key_at(ranking, x, y), (x, y)))
  pixels.sort()
  List.filled_by(dots.size, group => {
    var ahead = 0
    for other, count in dots {
      if (count, other) < (dots[group], group) { ahead += count }
    }

    pixels[ahead..ahead + dots[group]].map(pixel => pixel.1).sorted()
  })
}

test "each group gets exactly its dots, on the land, with no pixel shared" {
  ranking = Ranking()
  for seed in 0..400 {
    var rng = random.new(seed), usable = List<Run>(), y = 0
    for _ in 0..rng.below(8) {
      // Steps of a whole tile make pixels whose ranks tie.
      y += [1, 256, 7936][rng.below(3)]
      start = [0, 250, 64_900][rng.below(3)] + rng.below(10)
      end = start + 1 + rng.below([3, 600][rng.below(2)])
      usable.push(Run { y: u16(y), start: u16(start), end: u16(end) })
    }

    // Half of the districts are filled to the last pixel.
    var dots = List<Size>(), room = scan.area(usable)
    for _ in 0..rng.below(5) {
      dots.push(rng.below(min(room - dots.sum(), [3, room][rng.below(2)]) + 1))
    }

    if seed % 2 == 0 { dots.push(room - dots.sum()) }

    groups = painted(ranking, usable, dots)
    all = Set.of(groups.flat_map(pixels => pixels))
    expect groups.map(pixels => pixels.size) == dots
    expect all.size == dots.sum() and Set.of(pixels_of(usable)).has_all(all)
    expect groups == dealt(ranking, usable, dots)
  }
}

test "a small group is spread evenly among a large one" {
  usable = runs_of(rectangle(100, 100, 400, 400), Frame { width: 400, height: 400 })
  groups = painted(Ranking(), usable, [4000, 40, 400])
  for pixels in groups { expect mean(spacings(pixels, 300 * 300)) > 0.7 }
}
