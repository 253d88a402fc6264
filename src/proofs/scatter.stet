// Why the radix selection finds the right keys.
part of scatter

spec fn keys_of(ranks: [u16], tile_rank: u16) -> [Key] {
  ranks.map(rank => key_of(rank, tile_rank))
}

// Whether `seen` has the keys of the runs that are done, and of this one up to `reached`.
spec fn is_seen(ranking: Ranking, done: [Run], run: Run, reached: u16, seen: [Key]) -> Bool {
  run.start <= reached <= run.end
    and seen == keys_on(ranking, done) + ranking.keys_along(run.y, run.start, reached)
}

spec fn bucket_of(key: Key, shift: Shift) -> Size { (key >> 16) >> shift }

// Whether each bucket's count is its number of these keys.
spec fn tallies(counts: [u32], keys: [Key], shift: Shift) -> Bool {
  every bucket, count in counts { count == keys.count(key => bucket_of(key, shift) == bucket) }
}

spec fn wanted(keys: [Key], shift: Shift, is_wanted: [Bool]) -> [Key] {
  keys.filter(key => is_wanted.get(bucket_of(key, shift)) == true)
}

// How many keys are in the buckets before this one.
spec fn below(keys: [Key], shift: Shift, bucket: Int) -> Int {
  keys.count(key => bucket_of(key, shift) < bucket)
}

// How many keys are in those of the first buckets that aren't wanted.
spec fn left_out(keys: [Key], shift: Shift, is_wanted: [Bool]) -> Int {
  keys.count(key => is_wanted.get(bucket_of(key, shift)) == false)
}

// Whether the position is in this bucket, which is wanted, and is at `place` among the wanted keys.
spec fn is_place(
  keys: [Key],
  shift: Shift,
  is_wanted: [Bool],
  position: Int,
  bucket: Int,
  place: Int,
) -> Bool {
  0 <= bucket < is_wanted.size
    and is_wanted[bucket]
    and below(keys, shift, bucket) <= position < below(keys, shift, bucket + 1)
    and place == position - left_out(keys, shift, is_wanted[..bucket])
}

// In a sorted list with no repeats, a key's position is the number of keys before it.
pub proof fn count_up_to(sorted: [Key], at: Int) {
  require has_no_repeats(sorted), 0 <= at < sorted.size
  require every i in 1..sorted.size { sorted[i - 1] <= sorted[i] }
  claim sorted.count(key => key <= sorted[at]) == at + 1

  prove every key in sorted[..at + 1] { key <= sorted[at] }
}

proof fn found_at_place(
  all: [Key],
  shift: Shift,
  is_wanted: [Bool],
  sorted: [Key],
  position: Int,
  bucket: Int,
  place: Int,
) {
  require has_no_repeats(all), is_place(all, shift, is_wanted, position, bucket, place)
  require is_permutation(sorted, wanted(all, shift, is_wanted))
  require every i in 1..sorted.size { sorted[i - 1] <= sorted[i] }
  claim 0 <= place < sorted.size and all.count(key => key <= sorted[place]) == position + 1

  kept = wanted(all, shift, is_wanted)
  skipped = left_out(all, shift, is_wanted[..bucket])
  prove below(kept, shift, bucket) == below(all, shift, bucket) - skipped
  prove below(kept, shift, bucket + 1) == below(all, shift, bucket + 1) - skipped
  prove below(sorted, shift, bucket) == below(kept, shift, bucket)
  prove below(sorted, shift, bucket + 1) == below(kept, shift, bucket + 1)
  count_up_to(sorted, place)
  found = sorted[place]
  prove every key: Key {
    if key <= found {
      bucket_of(key, shift) <= bucket_of(found, shift)
    } else {
      bucket_of(key, shift) >= bucket_of(found, shift)
    }
  }

  prove bucket_of(found, shift) >= bucket
  prove bucket_of(found, shift) <= bucket
  prove all.count(key => key <= found) == kept.count(key => key <= found) + skipped
}
