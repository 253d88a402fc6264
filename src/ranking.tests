import ./blue_noise
import ./plain { key_at, mean, pixels_where, spacings }
import ./scan { Frame }

// Four tiles, so that the seams between them are tested too.
fn Ranking.pixels_ranked(self, passes: fn(Int) -> Bool) -> List<(Int, Int)> {
  pixels_where(Frame { width: 512, height: 512 }, (x, y) => passes(@tile[y % 256 * 256 + x % 256]))
}

fn expect_even(points: [(Int, Int)], area: Int) {
  distances = spacings(points, area)
  expect distances.all(distance => distance > 0.4)
  expect mean(distances) > 0.7
}

test "the tile has each rank once, and is the one that its maker gives" {
  tile = Ranking().tile
  expect tile.sorted() == List.filled_by(65_536, rank => u16(rank))
  expect tile == blue_noise.make_tile()
}

test "a tile that repeats a rank is refused" {
  var tile = Ranking().tile
  tile[65_535] = tile[0]
  expect Ranking.of(tile) is none
}

test "a run is visited once, and each key leads back to its own pixel" {
  ranking = Ranking()
  var cell_of = List.filled(65_536, 0)
  for cell, rank in ranking.tile { cell_of[rank] = cell }
  for (y, start, end) in [(0, 0, 256), (255, 255, 257), (256, 3, 9), (65_534, 100, 65_535)] {
    var x = start
    ranking.each_tile(u16(y), u16(start), u16(end), (first, ranks, tile_rank) => {
      expect first == x
      for rank in ranks {
        key = Int(key_of(rank, tile_rank))
        (cell, tile) = (cell_of[key / 65_536], cell_of[key % 65_536])
        expect (tile % 256 * 256 + cell % 256, tile / 256 * 256 + cell / 256) == (x, y)
        expect ranking.pixel_of(u32(key)) == (u16(x), u16(y))
        x += 1
      }
    })

    expect x == end
  }
}

test "sparse dots keep apart, and so do the last gaps" {
  ranking = Ranking()
  for count in [2, 5, 13, 30, 100, 300, 1000, 2500] {
    expect_even(ranking.pixels_ranked(rank => rank < count), 512 * 512)
  }

  for count in [300, 2500] {
    expect mean(spacings(ranking.pixels_ranked(rank => rank >= 65_536 - count), 512 * 512)) > 0.65
  }
}

test "at any density, each part of the tile has close to its share" {
  ranking = Ranking()
  for share in [4, 16, 64, 256, 512, 768, 1000] {
    var counts = List.filled(16 * 16, 0)
    for (x, y) in ranking.pixels_ranked(rank => rank < share * 64) {
      counts[(y + 11) / 32 % 16 * 16 + (x + 11) / 32 % 16] += 1
    }

    // Random dots would be off by about the square root on average, and this is the worst case.
    expect counts.all(count => (count - share).abs() <= min(share, 1024 - share).isqrt() + 1)
  }
}

test "dots that are fewer than one to a tile keep apart" {
  ranking = Ranking()
  first = ranking.tile.find(0) else panic("some cell is first")
  tiles = pixels_where(Frame { width: 64, height: 64 }, (x, y) => {
    key_at(ranking, x * 256 + first % 256, y * 256 + first / 256) < 1600
  })

  expect 90 <= tiles.size <= 110
  expect_even(tiles, 64 * 64)
}
