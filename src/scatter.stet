// Chooses the pixels for a district's dots: the usable ones that come first in the ranking.
//
// No list of dots is ever made. Since no two pixels have the same key, a range of keys names an
// exact number of a district's pixels, and groups whose ranges don't overlap can't share a pixel.
part proofs/scatter

import ./ranking { Key, Ranking, key_of }
import ./scan { Run }

// A group has a dot on each of the district's pixels whose key is from first to last, inclusive.
pub data Band { group: Size, first: Key, last: Key } where first <= last

pub spec fn Band.has(self, key: Key) -> Bool { @first <= key <= @last }

pub spec fn keys_on(ranking: Ranking, runs: [Run]) -> [Key] {
  runs.flat_map(run => ranking.keys_along(run.y, run.start, run.end))
}

pub spec fn has_no_repeats(keys: [Key]) -> Bool {
  every key: Key { keys.count_of(key) <= 1 }
}

// Returns a band for each group that has dots.
pub fn choose_bands(ranking: Ranking, usable: [Run], dots: [Size]) -> List<Band> {
  require dots.sum() <= scan.area(usable)

  // No key is in two bands.
  claim every later, band in result {
    every earlier in 0..later { result[earlier].last < band.first }
  }

  // Each begins where the last ended.
  claim every at, band in result {
    band.first == if at == 0 { 0 } else { result[at - 1].last + 1 }
  }

  // A group that has dots has one band, with exactly that many of the usable pixels.
  claim every group, count in dots { result.count(band => band.group == group) == Int(count > 0) }
  claim every band in result { band.group < dots.size }
  spec all = keys_on(ranking, usable)
  claim if has_no_repeats(all) {
    every band in result { all.count(key => band.has(key)) == dots[band.group] }
  }

  groups = smallest_first(dots)
  if groups.is_empty() { return [] }

  var positions = List<Size>(), total = 0
  for done, group in groups {
    invariant positions.size == done
      and total == if done == 0 { 0 } else { positions[done - 1] + 1 }
    invariant every at in 0..done {
      positions[at] == dots[groups[at]] + if at == 0 { -1 } else { positions[at - 1] }
    }

    total += dots[group]
    positions.push(total - 1)
  }

  var bands = List<Band>(), first = 0
  for at, last in keys_at(ranking, usable, positions) {
    invariant bands.map(band => band.group) == groups[..at]
    invariant if has_no_repeats(all) {
      all.count(key => key < first) == (if at == 0 { 0 } else { positions[at - 1] + 1 })
        and every band in bands { all.count(key => band.has(key)) == dots[band.group] }
    }

    bands.push(Band { group: groups[at], first: u32(first), last })
    first = Int(last) + 1
  }

  bands
}

// A thin band from far down the ranking is about as clumpy as random dots. With the smallest group
// first, no band is thinner than one before it. Of many groups that are about one size, the last
// are still less even than the first.
fn smallest_first(dots: [Size]) -> List<Size> {
  claim every group in result { group < dots.size and dots[group] > 0 }
  claim every group, count in dots { result.count_of(group) == Int(count > 0) }

  List
    .filled_by(dots.size, group => Size(group))
    .filter(group => dots[group] > 0)
    .sorted_by(group => dots[group])
}

// A key's bucket is its rank without this many low bits.
type Shift = Int where 0 <= it <= 16

// Returns the keys that would be at these rising positions if all of the runs' keys were sorted.
//
// This is a radix selection. One pass counts the keys in buckets, by their top bits. A second
// collects only the few buckets that the positions fall in, and just those keys are sorted.
fn keys_at(ranking: Ranking, runs: [Run], positions: [Size]) -> List<Key> {
  proved require every at in 1..positions.size { positions[at - 1] <= positions[at] }
  claim result.size == positions.size
  spec all = keys_on(ranking, runs)
  claim if has_no_repeats(all) {
    every at, last in result { all.count(key => key <= last) == positions[at] + 1 }
  }

  // Somewhat more buckets than the square root of the area keeps both them and the sort small.
  shift = 16 - min(u64(scan.area(runs)).bit_width() / 2 + 3, 16)
  counts = count_buckets(ranking, runs, shift)

  // `places` are the positions among just the keys that will be collected.
  var is_wanted = List.filled(counts.size, false), places = List<Size>()
  var bucket = 0, passed = 0, skipped = 0
  spec var buckets = List<Int>()
  for done, position in positions {
    invariant passed == below(all, shift, bucket)
      and skipped == left_out(all, shift, is_wanted[..bucket])
    invariant passed <= if done == 0 { 0 } else { positions[done - 1] }
    invariant places.size == done and buckets.size == done
    invariant every at in 0..done {
      buckets[at] <= bucket
        and is_place(all, shift, is_wanted, positions[at], buckets[at], places[at])
    }

    while passed + counts[bucket] <= position {
      invariant 0 <= bucket <= counts.size and passed <= position
      invariant passed == below(all, shift, bucket)
        and skipped == left_out(all, shift, is_wanted[..bucket])

      passed += counts[bucket]
      if not is_wanted[bucket] { skipped += counts[bucket] }
      bucket += 1
    }

    is_wanted[bucket] = true
    places.push(position - skipped)
    spec buckets = buckets + [bucket]
  }

  var keys = collect(ranking, runs, shift, is_wanted)
  keys.sort_by_int(key => key)
  prove every at, place in places {
    if has_no_repeats(all) {
      place < keys.size and all.count(key => key <= keys[place]) == positions[at] + 1
    }
  } by {
    found_at_place(all, shift, is_wanted, keys, positions[at], buckets[at], place)
  }

  places.map(place => keys[place])
}

fn count_buckets(ranking: Ranking, runs: [Run], shift: Shift) -> List<u32> {
  claim result.size > 0 and tallies(result, keys_on(ranking, runs), shift)

  var counts = List.filled(1 << (16 - shift), u32(0))
  for done, run in runs {
    invariant tallies(counts, keys_on(ranking, runs[..done]), shift)

    spec var reached = run.start, seen = keys_on(ranking, runs[..done])
    ranking.each_tile(run.y, run.start, run.end, (x, ranks, tile_rank) => {
      invariant is_seen(ranking, runs[..done], run, reached, seen) and tallies(counts, seen, shift)

      prove x == reached
      for at, rank in ranks {
        invariant tallies(counts, seen + keys_of(ranks[..at], tile_rank), shift)

        counts[rank >> shift] += 1
      }

      spec reached = u16(x + ranks.size)
      spec seen = seen + keys_of(ranks, tile_rank)
    })

    prove seen == keys_on(ranking, runs[..done + 1])
  }

  counts
}

fn collect(ranking: Ranking, runs: [Run], shift: Shift, is_wanted: [Bool]) -> List<Key> {
  claim result == wanted(keys_on(ranking, runs), shift, is_wanted)

  var keys = List<Key>()
  for done, run in runs {
    invariant keys == wanted(keys_on(ranking, runs[..done]), shift, is_wanted)

    spec var reached = run.start, seen = keys_on(ranking, runs[..done])
    ranking.each_tile(run.y, run.start, run.end, (x, ranks, tile_rank) => {
      invariant is_seen(ranking, runs[..done], run, reached, seen)
        and keys == wanted(seen, shift, is_wanted)

      prove x == reached
      for at, rank in ranks {
        invariant keys == wanted(seen + keys_of(ranks[..at], tile_rank), shift, is_wanted)

        if is_wanted[rank >> shift] { keys.push(key_of(rank, tile_rank)) }
      }

      spec reached = u16(x + ranks.size)
      spec seen = seen + keys_of(ranks, tile_rank)
    })

    prove seen == keys_on(ranking, runs[..done + 1])
  }

  keys
}

// Gives this color to the pixels of the run that are in the band, and leaves the rest of the row.
pub simd fn Band.paint(self, ranking: Ranking, run: Run, color: u8, edit row: [u8]) {
  claim @has_painted(ranking, run, run.end, color, old row, row)

  spec var reached = run.start
  ranking.each_tile(run.y, run.start, run.end, (x, ranks, tile_rank) => {
    // The run is painted as far as it has been visited.
    invariant run.start <= reached <= run.end
      and @has_painted(ranking, run, reached, color, old row, row)

    prove x == reached
    edit pixels = row[x..x + ranks.size]
    for at, rank in ranks {
      key = key_of(rank, tile_rank)
      pixels[at] = if (@first <= key) & (key <= @last) { color } else { pixels[at] }
    }

    spec reached = u16(x + ranks.size)
  })
}

pub spec fn Band.has_painted(
  self,
  ranking: Ranking,
  run: Run,
  end: u16,
  color: u8,
  before: [u8],
  row: [u8],
) -> Bool {
  row.size == before.size and every x, pixel in row {
    pixel
      == if run.start <= x < end and @has(ranking.key_at(u16(x), run.y)) {
        color
      } else {
        before[x]
      }
  }
}
