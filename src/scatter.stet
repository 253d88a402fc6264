// Chooses the pixels for a district's dots: the usable ones that come first in the ranking.
//
// No list of dots is ever made. Since no two pixels have the same key, a range of keys names an
// exact number of a district's pixels, and groups whose ranges don't overlap can't share a pixel.
import ./ranking { Key, Ranking, key_of }
import ./scan { Run }

// A group has a dot on each of the district's pixels whose key is from first to last, inclusive.
pub data Band { group: Size, first: Key, last: Key } where first <= last

// Returns a band for each group that has dots.
pub fn choose_bands(ranking: Ranking, usable: [Run], dots: [Size]) -> List<Band> {
  require dots.sum() <= scan.area(usable)

  // No key is in two bands.
  claim every later, band in result {
    every earlier in 0..later { result[earlier].last < band.first }
  }

  // A thin band from far down the ranking is about as clumpy as random dots. With the smallest
  // group first, each band is a large part of all the dots so far, and so is even by itself.
  groups = List
    .filled_by(dots.size, group => Size(group))
    .filter(group => dots[group] > 0)
    .sorted_by(group => dots[group])
  if groups.is_empty() { return [] }

  var positions = List<Size>(), total = 0
  for group in groups {
    total += dots[group]
    positions.push(total - 1)
  }

  var bands = List<Band>(), first = 0
  for at, last in keys_at(ranking, usable, positions) {
    bands.push(Band { group: groups[at], first: u32(first), last })
    first = Int(last) + 1
  }

  bands
}

// Returns the keys that would be at these rising positions if all of the runs' keys were sorted.
//
// This is a radix selection. One pass counts the keys in buckets, by their top bits. A second
// collects only the few buckets that the positions fall in, and just those keys are sorted.
fn keys_at(ranking: Ranking, runs: [Run], positions: [Size]) -> List<Key> {
  // Somewhat more buckets than the square root of the area keeps both them and the sort small.
  shift = 16 - min(u64(scan.area(runs)).bit_width() / 2 + 3, 16)
  var counts = List.filled(1 << (16 - shift), u32(0))
  for run in runs {
    ranking.each_tile(run.y, run.start, run.end, (_, ranks, _) => {
      for rank in ranks { counts[rank >> shift] += 1 }
    })
  }

  // `places` are the positions among just the keys that will be collected.
  var is_wanted = List.filled(counts.size, false), places = List<Size>()
  var bucket = 0, passed = 0, skipped = 0
  for position in positions {
    while passed + counts[bucket] <= position {
      passed += counts[bucket]
      if not is_wanted[bucket] { skipped += counts[bucket] }
      bucket += 1
    }

    is_wanted[bucket] = true
    places.push(position - skipped)
  }

  var keys = List<Key>()
  for run in runs {
    ranking.each_tile(run.y, run.start, run.end, (_, ranks, tile_rank) => {
      for rank in ranks {
        if is_wanted[rank >> shift] { keys.push(key_of(rank, tile_rank)) }
      }
    })
  }

  keys.sort_by_int(key => key)
  places.map(place => keys[place])
}

// Gives this color to the pixels of the run that are in the band, and leaves the rest of the row.
pub simd fn Band.paint(self, ranking: Ranking, run: Run, color: u8, edit row: [u8]) {
  ranking.each_tile(run.y, run.start, run.end, (x, ranks, tile_rank) => {
    edit pixels = row[x..x + ranks.size]
    for at, rank in ranks {
      key = key_of(rank, tile_rank)
      pixels[at] = if (@first <= key) & (key <= @last) { color } else { pixels[at] }
    }
  })
}
