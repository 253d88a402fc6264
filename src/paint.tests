import random
import ./allotment
import ./counts { Counts }
import ./land { Cover }
import ./outlines { Outlines }
import ./plain { Corner, World, cover_at, pixels_where, rectangle, small_frame }
import ./ranking { Ranking }
import ./scan { Frame }
import ./sieve { Sieve }

fn counts_of(districts: [List<Int>]) -> Counts {
  rows = List.filled_by(districts.size, at => "d{at},{districts[at].map(n => "{n}").join(",")}\n")
  counts.read("id,a,b,c\n" + rows.join(""))
}

// Paints each row both from the sieve and pixel by pixel, which have to agree.
fn rows_of(map: DotMap, has_borders: Bool) -> List<List<u8>> {
  var brush = Brush { has_borders }
  List.filled_by(map.land.frame.height, y => {
    brush.paint(map, y)
    changes = copy brush.row()
    brush.is_crowded = not brush.is_crowded
    brush.paint(map, y)
    expect brush.row() == changes

    var pixels = List.filled(map.land.frame.width, u8(255))
    rle.decode(changes, edit pixels)
    pixels
  })
}

fn plain_backdrop(covers: [List<Cover>], x: Int, y: Int) -> Backdrop {
  here = covers[y][x]
  if here is :lake { return :lake }
  if here is :park { return :park }
  neighbors = [covers[max(y - 1, 0)][x], covers[y][max(x - 1, 0)]]
  if y > 0 and neighbors.any(other => other != here and other is not :lake | :park) {
    return :border
  }

  if here is :outside { :background } else { :land }
}

test "the backdrop matches a look at each pixel's neighbors" {
  sieve = Frozen.of(Sieve(Ranking()))
  nobody = counts_of(List.filled(3, List.filled(3, 0)))
  for seed in 0..400 {
    var rng = random.new(seed)
    outlines = random_world(edit rng).outlines()
    covers = List.filled_by(10, y => List.filled_by(12, x => cover_at(outlines, x, y)))
    expect rows_of(dot_map.plan(outlines.survey(), nobody, 1, sieve), true)
      == List.filled_by(10, y => List.filled_by(12, x => plain_backdrop(covers, x, y).index()))
  }
}

test "borders run between districts, but not around masks or over dots" {
  outlines = Outlines {
    frame: Frame { width: 10, height: 6 },
    districts: [[rectangle(1, 1, 6, 5)], [rectangle(6, 1, 9, 3)], [rectangle(6, 3, 9, 5)]],
    lakes: [rectangle(2, 2, 4, 3)],
    parks: [rectangle(4, 4, 5, 6)],
  }

  map = dot_map.plan(
    outlines.survey(),
    counts_of([[0, 0, 0], [0, 600, 0], [0, 0, 0]]),
    100,
    Frozen.of(Sieve(Ranking())),
  )
  expect rows_of(map, true).map(row => row.map(pixel => " .+~^?abc"[pixel]).utf8_lossy()) == [
    "          ",
    " +++++bbb+",
    " +~~..bbb+",
    " +....++++",
    " +..^.+..+",
    " +++^++++ ",
  ]
  expect not rows_of(map, false).any(row => row.has(Backdrop.border.index()))
}

// Works from the rules in NOTES.md, on the painted pixels.
fn expect_rules_hold(outlines: Outlines, people: [List<Int>], map: DotMap) {
  rows = rows_of(map, true)
  lands = List.filled_by(people.size, district => {
    pixels_where(small_frame, (x, y) => cover_at(outlines, x, y) == :district(u32(district)))
  })

  var per_dot: Int = map.requested
  while [0, 1, 2].any(at => nearest(people[at].sum(), per_dot) > lands[at].size) { per_dot += 1 }
  expect map.scale.people_per_dot == per_dot

  for district, pixels in lands {
    dots = [6, 7, 8].map(color => pixels.count(((x, y)) => rows[y][x] == color))
    expect dots == allotment.share_dots(map.counts.residents(district), per_dot)
    expect dots.sum() == nearest(people[district].sum(), per_dot)
    for group, count in dots {
      expect (count * per_dot - people[district][group]).abs() < per_dot
    }
  }

  // There are no dots anywhere else.
  expect rows.sum(row => row.count(pixel => pixel >= 6))
    == people.sum(groups => nearest(groups.sum(), per_dot))
}

fn nearest(people: Int, per_dot: Int) -> Int {
  people / per_dot + Int(people % per_dot * 2 >= per_dot)
}

fn random_shape(edit rng: random.Rng) -> [Corner; 4] {
  var corners = [Corner { x: 0, y: 0 }; 4]
  for edit corner in corners {
    corner = Corner { x: rng.between(-6, 30), y: rng.between(-6, 30) }
  }

  corners
}

fn random_pair(edit rng: random.Rng) -> [[Corner; 4]; 2] {
  [random_shape(edit rng), random_shape(edit rng)]
}

fn random_world(edit rng: random.Rng) -> World {
  World {
    districts: [random_pair(edit rng), random_pair(edit rng), random_pair(edit rng)],
    lakes: random_pair(edit rng),
    parks: [random_shape(edit rng)],
  }
}

// The worlds come from seeds, so that they can share one ranking.
test "each district shows exactly its dots, on its own land, at the least scale that fits" {
  set_time_limit(120s)
  sieve = Frozen.of(Sieve(Ranking()))
  var raised = 0
  for seed in 0..1500 {
    var rng = random.new(seed)
    world = random_world(edit rng)
    people = List.filled_by(3, _ => List.filled_by(3, _ => rng.below(3) * rng.below(40)))
    map = dot_map.plan(world.outlines().survey(), counts_of(people), rng.between(1, 40), sieve)
    expect_rules_hold(world.outlines(), people, map)
    raised += Int(map.scale.raised_by is not none)
  }

  expect 300 < raised < 1200  // Both kinds of map were tried.
}
