// A district's slots, which say which of its pixels have whose dots. There's one for each group,
// and each has a group and a last key.
part proofs/slots

import sorted/numbers
import ./palette
import ./ranking { Key, Ranking }
import ./scan { Run }
import ./scatter { Band, count_up_to, has_no_repeats, keys_on }

// A pixel's dot belongs to the first slot whose key it doesn't exceed. With no such slot, it has
// no dot.
pub spec fn group_of(lasts: [Key], groups: [u8], key: Key) -> Int? {
  Int(try groups.get(try lasts.find_where(last => key <= last)))
}

// A slot's range of keys begins just after the one before it, so ranges that are in order are also
// apart.
pub spec fn are_in_order(lasts: [Key]) -> Bool {
  every later, last in lasts {
    every earlier in 0..later { lasts[earlier] <= last }
  }
}

// Whether each group has exactly its share of these keys, and there's no other group.
pub spec fn are_exact(lasts: [Key], groups: [u8], shares: [Size], keys: [Key]) -> Bool {
  (every group in groups { group < shares.size }) and every group, share in shares {
    keys.count(key => group_of(lasts, groups, key) == group) == share
  }
}

// Deals the lowest keys to the groups from the smallest up, as `scatter.choose_bands` does. The
// groups with no dots get the last slots, where they repeat the key before them.
pub simd fn deal(edit listed: [Key], shares: [Size], edit lasts: [Key], edit groups: [u8]) {
  require lasts.size == shares.size, groups.size == shares.size
  claim are_in_order(lasts) and every last in lasts { (old listed).has(last) }
  claim if has_no_repeats(old listed) { are_exact(lasts, groups, shares, old listed) }

  order_groups(shares, edit groups)
  numbers.sort_u32s(edit listed)
  var dealt = 0
  for slot, group in groups {
    invariant dealt == groups[..slot].sum(each => shares[each]) <= listed.size
    invariant every at in 0..slot {
      end = groups[..at + 1].sum(each => shares[each])
      0 < end <= dealt and lasts[at] == listed[end - 1]
    }

    invariant are_in_order(lasts[..slot])

    dealt += shares[group]
    lasts[slot] = listed[dealt - 1]
  }

  prove if has_no_repeats(old listed) { are_exact(lasts, groups, shares, old listed) } by {
    dealt_exactly(lasts, groups, shares, listed, old listed)
  }
}

inline fn order_groups(shares: [Size], edit groups: [u8]) {
  require groups.size == shares.size, shares.size <= 256
  claim every group in groups { group < shares.size }
  claim groups.all_distinct(group => group)
    and every group in 0..shares.size { groups.has(u8(group)) }

  for group, dots in shares {
    invariant every done in 0..group { groups[slot_for(shares, done)] == done }

    var slot = 0
    for other, others_dots in shares {
      invariant slot == range_list(0, other).count(each => is_ahead(shares, each, group))

      slot += Int(precedence_of(other, others_dots) < precedence_of(group, dots))
    }

    prove every done in 0..group { slot_for(shares, done) != slot } by {
      slots_differ(shares, done, group)
    }

    groups[slot] = u8(group)
  }

  proof no_slot_is_spare(shares)
}

// The group with the lower number comes first. No dots wraps around to the greatest.
inline fn precedence_of(group: Size, dots: Size) -> u64 { ((u64(dots) -% 1) <<% 8) | u64(group) }

// Fills the slots by a visit to every pixel. Those beyond the bands repeat the last.
pub fn deal_by_pixels(
  ranking: Ranking,
  usable: [Run],
  shares: [Size],
  edit lasts: [Key],
  edit groups: [u8],
) {
  require lasts.size == shares.size, groups.size == shares.size
  claim are_in_order(lasts)
  spec all = keys_on(ranking, usable)
  claim if has_no_repeats(all) { are_exact(lasts, groups, shares, all) }

  bands = scatter.choose_bands(ranking, usable, shares)
  for slot in 0..lasts.size {
    invariant every done in 0..slot {
      bands.size > 0 and has_band(lasts, groups, done, bands[min(done, bands.size - 1)])
    }

    band = bands[min(slot, bands.size - 1)]
    (lasts[slot], groups[slot]) = (band.last, u8(band.group))
  }

  prove if has_no_repeats(all) { are_exact(lasts, groups, shares, all) } by {
    prove every later, band in bands {
      every earlier in 0..later { bands[earlier].group != band.group }
    } by {
      if bands[earlier].group == band.group {
        count_of_repeated(bands.map(each => each.group), earlier, later)
      }
    }

    pigeonhole_in_range(bands, band => band.group, 0, shares.size)
    prove every slot, band in bands {
      all.count(key => is_in_range(lasts, slot, key)) == all.count(key => band.has(key))
    }

    ranges_are_exact(lasts, groups, shares, all, bands.size)
  }
}

// Paints the dots of a run of the district's land, and leaves the rest of the row.
pub inline fn paint(lasts: [Key], groups: [u8], ranking: Ranking, run: Run, edit row: [u8]) {
  proved require are_in_order(lasts)
  claim has_painted(lasts, groups, ranking, run, old row, row)

  var first = 0
  for slot, last in lasts {
    invariant first == if slot == 0 { 0 } else { lasts[slot - 1] + 1 }

    // The earlier slots' dots are all still there.
    invariant has_painted(lasts[..slot], groups, ranking, run, old row, row)

    if first <= last {
      band = Band { group: groups[slot], first: u32(first), last }
      band.paint(ranking, run, palette.group_index(band.group), edit row)
    }

    first = Int(last) + 1
  }
}

pub spec fn has_painted(
  lasts: [Key],
  groups: [u8],
  ranking: Ranking,
  run: Run,
  before: [u8],
  row: [u8],
) -> Bool {
  row.size == before.size and every x, pixel in row {
    dot = if run.start <= x < run.end {
      group_of(lasts, groups, ranking.key_at(u16(x), run.y))
    } else {
      none
    }

    pixel == palette.color_with(dot, before[x])
  }
}
