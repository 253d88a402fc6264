import random
import ./plain { key_at }

test "it finds just the pixels whose ranks are low enough, with any mesh" {
  sieve = Sieve(Ranking())
  var rng = random.new(1)
  for _ in 0..300 {
    meshes = List.filled_by(3, _ => {
      ranks = [rng.below(40), ranks_at(rng.below(levels)) + rng.between(-1, 1)][rng.below(2)]
      Mesh(u32(min(ranks, tile_area)))
    })

    y = rng.below(60_000)
    var spans = List<Span>(), expected = List<Spot>(), start = rng.below(60_000)
    for at in 0..6 {
      (label, end) = (u16(at % 3), start + 1 + rng.below([3, 700][rng.below(2)]))
      spans.push(Span { start: u16(start), label })
      for x in start..end {
        key = key_at(sieve.ranking, x, y)
        if (key >> 16) < meshes[label].ranks { expected.push(Spot { key, label }) }
      }

      start = end
    }

    spans.push(Span { start: u16(start), label: 0 })
    var caught = Catch()
    sieve.sift(u16(y), spans, meshes, edit caught)
    expect caught.found().sorted_by(spot => spot.key) == expected.sorted_by(spot => spot.key)
  }
}
