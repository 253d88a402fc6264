// Why it's enough to deal out the keys that were listed, or those of the usable runs.
part of dots

// Whether the list has, for each parcel, just the keys of its land that are below its district's
// limit.
spec fn has_low_keys(ranking: Ranking, strip: Strip, limits: [u32], list: KeyList) -> Bool {
  list.size() == first_district + strip.parcels.size and every at, parcel in strip.parcels {
    every key: Key {
      (x, y) = ranking.pixel_of(key)
      is_low = (key >> 16) < (limits.get(parcel.district) else 0)
      list.at(first_district + at).count_of(key)
        == Int(is_low and strip.label_at(x, y) == first_district + at)
    }
  }
}

spec fn Chooser.is_low(self, district: Size, key: Key) -> Bool {
  is_owned(@ranking, @surveyed, district, key) and (key >> 16) < (@limits.get(district) else 0)
}

spec fn Chooser.has_chosen(self, district: Int, ranks: u32, lasts: [Key], groups: [u8]) -> Bool {
  opaque

  if not (0 <= district < @quota.districts()) { return false }
  shares = @quota.shares(district)
  if ranks == 0 {
    return every share in shares { share == 0 }
  }

  slots.are_in_order(lasts)
    and slots.are_exact(lasts, groups, shares, keys_of(@ranking, @surveyed, district))
}

// Whether a district has been chosen for each of the ranks, from `first` on.
spec fn Chooser.has_filled(self, first: Int, ranks: [u32], keys: [Key], groups: [u8]) -> Bool {
  size = @quota.ledger.groups
  ranks.size * size <= min(keys.size, groups.size) and every at, used in ranks {
    @has_chosen(first + at, used, keys.chunk(at, size), groups.chunk(at, size))
  }
}

// Every key that gets a dot is at most one of the low keys, so it's low too.
proof fn low_keys_suffice(
  chooser: Chooser,
  district: Size,
  low: [Key],
  shares: [Size],
  lasts: [Key],
  groups: [u8],
) {
  all = keys_of(chooser.ranking, chooser.surveyed, district)

  require every key: Key { low.count_of(key) == Int(chooser.is_low(district, key)) }
  require slots.are_exact(lasts, groups, shares, low), every last in lasts { low.has(last) }

  claim slots.are_exact(lasts, groups, shares, all)

  limit = chooser.limits.get(district) else 0
  kept = all.filter(key => (key >> 16) < limit)
  prove is_permutation(low, kept)
  prove every last in lasts { (last >> 16) < limit }
}

proof fn keys_along_once(ranking: Ranking, y: u16, start: u16, end: u16, key: Key) {
  (i, j) = (ranking.pixel_of(key).0, ranking.pixel_of(key).1)
  claim ranking.keys_along(y, start, end).count_of(key) == Int(j == y and start <= i < end)

  prove every x: u16 { (ranking.key_at(x, y) == key) == (x == i and y == j) }
}

proof fn keys_on_runs(ranking: Ranking, runs: [Run], key: Key) {
  (x, y) = (ranking.pixel_of(key).0, ranking.pixel_of(key).1)
  claim scatter.keys_on(ranking, runs).count_of(key) == land.times_covered(runs, x, y)

  if runs.last() is some(run) {
    keys_on_runs(ranking, runs[..runs.size - 1], key)
    keys_along_once(ranking, run.y, run.start, run.end, key)
  }
}

proof fn runs_have_all_keys(ranking: Ranking, surveyed: Land, district: Size, runs: [Run]) {
  require every x: u16 {
    every y: u16 {
      land.times_covered(runs, x, y) == Int(surveyed.owns(district, x, y))
    }
  }

  on_runs = scatter.keys_on(ranking, runs)
  claim scatter.has_no_repeats(on_runs)
    and is_permutation(on_runs, keys_of(ranking, surveyed, district))

  prove every key: Key {
    on_runs.count_of(key) == Int(is_owned(ranking, surveyed, district, key))
  } by {
    keys_on_runs(ranking, runs, key)
  }
}

proof fn grouped_by_label(spots: [Spot], label: u32, key: Key) {
  claim spots.filter(spot => spot.label == label).map(spot => spot.key).count_of(key)
    == spots.count_of(Spot { key, label })
}

proof fn filled_in_order(chooser: Chooser, ranks: [u32], keys: [Key], groups: [u8]) {
  require chooser.has_filled(0, ranks, keys, groups)
  claim every district, used in ranks {
    used == 0 or slots.are_in_order(keys.chunk(district, chooser.quota.ledger.groups))
  }
}

proof fn filled_exactly(chooser: Chooser, dots: Dots) {
  size = chooser.quota.ledger.groups

  require dots.ranks.size == chooser.quota.districts(), dots.group_count == size
  require chooser.has_filled(0, dots.ranks, dots.keys, dots.groups)

  claim every district in 0..dots.ranks.size {
    dots.are_exact(chooser.ranking, chooser.surveyed, district, chooser.quota.shares(district))
  }
}
