// Why the slots give each group exactly its share.
part of slots

spec fn is_ahead(shares: [Size], a: Int, b: Int) -> Bool {
  0 <= a < shares.size
    and 0 <= b < shares.size
    and a < 256
    and b < 256
    and precedence_of(a, shares[a]) < precedence_of(b, shares[b])
}

spec fn slot_for(shares: [Size], group: Int) -> Int {
  claim if 0 <= group < shares.size { 0 <= result < shares.size }

  range_list(0, shares.size).count(each => is_ahead(shares, each, group))
}

proof fn slots_differ(shares: [Size], a: Int, b: Int) {
  require 0 <= a < b < shares.size <= 256
  claim slot_for(shares, a) != slot_for(shares, b)

  prove is_ahead(shares, a, b) != is_ahead(shares, b, a)

  (first, second) = if is_ahead(shares, a, b) { (a, b) } else { (b, a) }
  all = range_list(0, shares.size)
  count_differs_at(
    all,
    first,
    each => each == first or is_ahead(shares, each, first),
    each => is_ahead(shares, each, first),
  )
  prove all.count(each => each == first or is_ahead(shares, each, first))
    <= slot_for(shares, second)
}

proof fn no_slot_is_spare(shares: [Size]) {
  require shares.size <= 256
  claim every slot in 0..shares.size {
    any group in 0..shares.size { slot_for(shares, group) == slot }
  }

  prove every b in 0..shares.size {
    every a in 0..b { slot_for(shares, a) != slot_for(shares, b) }
  } by {
    slots_differ(shares, a, b)
  }

  pigeonhole_in_range(range_list(0, shares.size), group => slot_for(shares, group), 0, shares.size)
}

pub spec fn is_in_range(lasts: [Key], slot: Int, key: Key) -> Bool {
  0 <= slot < lasts.size and key <= lasts[slot] and (slot == 0 or lasts[slot - 1] < key)
}

// It's enough that each group with dots has one of the first `used` slots, whose range holds its
// share, and that the other slots are empty.
proof fn ranges_are_exact(lasts: [Key], groups: [u8], shares: [Size], keys: [Key], used: Int) {
  require are_in_order(lasts), groups.size == lasts.size, 0 <= used <= lasts.size
  require every group in groups { group < shares.size }
  require groups[..used].all_distinct(group => group)
  require every group, share in shares {
    share == 0 or any each in groups[..used] { each == group }
  }

  require every slot in 0..used {
    keys.count(key => is_in_range(lasts, slot, key)) == shares[groups[slot]]
  }

  require every slot in used..lasts.size { slot > 0 and lasts[slot] == lasts[slot - 1] }
  claim are_exact(lasts, groups, shares, keys)

  prove every group, share in shares {
    keys.count(key => group_of(lasts, groups, key) == group) == share
  } by {
    if groups[..used].find_where(each => each == group) is some(slot) {
      prove every key in keys {
        (group_of(lasts, groups, key) == group) == is_in_range(lasts, slot, key)
      }
    }
  }
}

proof fn dealt_exactly(lasts: [Key], groups: [u8], shares: [Size], sorted: [Key], keys: [Key]) {
  require has_no_repeats(keys), is_permutation(sorted, keys)
  require every i in 1..sorted.size { sorted[i - 1] <= sorted[i] }
  require are_in_order(lasts), groups.size == lasts.size, shares.size <= 256
  require every group in groups { group < shares.size }
  require groups.all_distinct(group => group)
    and every group in 0..shares.size { groups.has(u8(group)) }
  require every slot, last in lasts {
    end = groups[..slot + 1].sum(each => shares[each])
    0 < end <= sorted.size and last == sorted[end - 1]
  }

  claim are_exact(lasts, groups, shares, keys)

  prove every slot, last in lasts {
    keys.count(key => key <= last) == groups[..slot + 1].sum(each => shares[each])
  } by {
    count_up_to(sorted, groups[..slot + 1].sum(each => shares[each]) - 1)
  }

  prove every slot, group in groups {
    keys.count(key => is_in_range(lasts, slot, key)) == shares[group]
  } by {
    if slot > 0 {
      prove keys.count(key => is_in_range(lasts, slot, key))
        == keys.count(key => key <= lasts[slot]) - keys.count(key => key <= lasts[slot - 1])
    }
  }

  ranges_are_exact(lasts, groups, shares, keys, lasts.size)
}

spec fn has_band(lasts: [Key], groups: [u8], slot: Int, band: Band) -> Bool {
  lasts.get(slot) == band.last and groups.get(slot) is some(group) and group == band.group
}
