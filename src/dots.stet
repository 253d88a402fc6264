// Chooses every district's dots, as scatter.stet does for one, but without visiting every pixel.
//
// The ranking is so even that a district's dots all have ranks below a number that its density
// predicts. So the sieve lists just the keys below that, and they're sorted. A district goes to
// scatter.stet if its list turns out short, or would take too much memory.
part proofs/dots

import masks
import parallel
import ./grouping { Grouped }
import ./land { Land, Strip, first_district }
import ./ledger { Quota }
import ./palette
import ./ranking { Key, Ranking, key_of, tile_area }
import ./rle { Change }
import ./scan { Run }
import ./scatter
import ./sieve { Catch, Mesh, Sieve, Spot, passes }
import ./slots

// Each district has its slots in `keys` and `groups`. `ranks` is one more than the highest rank
// that has a dot, or 0 if the district has none. If it `is_listed`, the strips' `lists` have the
// keys of all its dots.
pub type Dots {
  pub readonly ranks: List<u32>,
  group_count: Size,
  keys: List<Key>,
  groups: List<u8>,
  is_listed: List<Bool>,
  lists: List<KeyList>,
}
  claim @keys.size == @ranks.size * @group_count and @groups.size == @keys.size

  // In every district, the groups' ranges of keys are in order and apart.
  claim every district, ranks in @ranks {
    ranks == 0 or slots.are_in_order(@keys.chunk(district, @group_count))
  }

// The group whose dot is on the district's pixel that has this key, if there's a dot there.
pub spec fn Dots.group_at(self, district: Int, key: Key) -> Int? {
  if (@ranks.get(district) else 0) == 0 { return none }
  size = @group_count
  slots.group_of(@keys.chunk(district, size), @groups.chunk(district, size), key)
}

// Whether each group has exactly its share of the district's usable pixels, and no other has any.
pub spec fn Dots.are_exact(
  self,
  ranking: Ranking,
  surveyed: Land,
  district: Size,
  shares: [Size],
) -> Bool {
  opaque

  keys = keys_of(ranking, surveyed, district)
  every group: Size {
    keys.count(key => @group_at(district, key) == group) == (shares.get(group) else 0)
  }
}

// Has a key for each of the district's usable pixels.
pub spec fn keys_of(ranking: Ranking, surveyed: Land, district: Size) -> [Key] {
  opaque

  claim every key: Key {
    result.count_of(key) == Int(is_owned(ranking, surveyed, district, key))
  }

  range_list(0, 1 << 32)
    .map(key => Key.wrap(key))
    .filter(key => is_owned(ranking, surveyed, district, key))
}

pub spec fn is_owned(ranking: Ranking, surveyed: Land, district: Size, key: Key) -> Bool {
  (x, y) = ranking.pixel_of(key)
  surveyed.owns(district, x, y)
}

inline fn Dots.slots_of(self, district: Size) -> ([Key], [u8]) {
  (@keys.chunk(district, @group_count), @groups.chunk(district, @group_count))
}

// Paints the dots of a run of the district's land, by a visit to each pixel.
pub inline fn Dots.paint_run(self, ranking: Ranking, district: Size, run: Run, edit row: [u8]) {
  claim every x, pixel in row {
    dot = if run.start <= x < run.end {
      @group_at(district, ranking.key_at(u16(x), run.y))
    } else {
      none
    }

    pixel == palette.color_with(dot, (old row)[x])
  }

  if @ranks[district] == 0 { return }
  (keys, groups) = @slots_of(district)
  slots.paint(keys, groups, ranking, run, edit row)
}

// A dot as one number. From the top, its bytes are its row within a strip, its x and its group.
pub type Dot = u32

inline fn pack_dot(row: u8, x: u16, group: u8) -> Dot { (u32(row) << 24) | (u32(x) << 8) | group }
pub inline fn row_of(dot: Dot) -> u8 { u8(dot >> 24) }
pub inline fn high_x_of(dot: Dot) -> u8 { u8.wrap(dot >> 16) }
pub inline fn low_x_of(dot: Dot) -> u8 { u8.wrap(dot >> 8) }

// Returns the change to the dot's color at its x. Without its row, a Dot is laid out as that is.
pub inline fn change_of(dot: Dot) -> Change { (dot & 0xff_ffff) + palette.first_group_color }

// Lists a strip's dots, in no particular order.
pub simd fn Dots.list_strip(
  self,
  ranking: Ranking,
  strip: Strip,
  number: Size,
  edit found: List<Dot>,
) {
  var unlisted = List<Key>()
  found.clear()
  for at, parcel in strip.parcels {
    if strip.parcels.get(at + 4) is some(later) {
      @keys.prefetch(later.district * @group_count)
      @groups.prefetch(later.district * @group_count)
    }

    label = u16(at + first_district)
    if @is_listed[parcel.district] {
      @add_dots(ranking, parcel.district, @lists[number].at(label), u16(strip.top), edit found)
    } else {
      list_by_pixels(ranking, strip, label, @ranks[parcel.district], edit unlisted)
      @add_dots(ranking, parcel.district, unlisted, u16(strip.top), edit found)
    }
  }
}

// This many slots are compared as one vector.
const lanes = 8

// Adds those of a district's keys that have dots. Their rows are within 256 of `top`.
simd fn Dots.add_dots(
  self,
  ranking: Ranking,
  district: u32,
  listed: [Key],
  top: u16,
  edit found: List<Dot>,
) {
  (lasts, groups) = @slots_of(district)
  first = found.size
  found.grow_by(listed.size, 0)
  edit added = found[first..first + listed.size]
  final = lasts.size - 1
  count = if lasts.size <= lanes and @keys[district * lasts.size..].slice(0, lanes) is some(block) {
    // The vector goes on into the next district's slots, so the search stops at this one's last.
    stop = u32(1) << final
    keep_dots(ranking, listed, lasts[final], top, edit added, key => {
      var reaching = stop
      for k in 0..lanes {
        reaching |= if key <= block[k] { u32(1) << k } else { 0 }
      }

      groups[reaching.trailing_zeros()]
    })
  } else {
    keep_dots(ranking, listed, lasts[final], top, edit added, key => {
      groups[lasts[..final].partition_point(last => last < key)]
    })
  }

  found.truncate(first + count)
}

inline fn keep_dots(
  ranking: Ranking,
  listed: [Key],
  last: Key,
  top: u16,
  edit kept: [Dot],
  group_of: fn(Key) -> u8,
) -> Size {
  var count: Size = 0
  for key in listed {
    (x, y) = ranking.pixel_of(key)
    kept[count] = pack_dot(u8.wrap(y -% top), x, group_of(key))
    count += Int(key <= last)
  }

  count
}

inline fn list_by_pixels(
  ranking: Ranking,
  strip: Strip,
  label: u16,
  limit: u32,
  edit keys: List<Key>,
) {
  keys.clear()
  highest = u16(limit - 1)
  var runs = List<Run>()
  strip.add_runs(label, edit runs)
  for run in runs {
    ranking.each_tile(run.y, run.start, run.end, (_, ranks, tile_rank) => {
      var at: Size = 0
      while ranks.slice(at, at + 64) is some(block) {
        var low = masks.bitmask_x64(k => block[k] <= highest)
        while low != 0 {
          keys.push(key_of(block[masks.first_set_bit(low)], tile_rank))
          low = masks.clear_first_set_bit(low)
        }

        at += 64
      }

      for rank in ranks[at..] {
        if rank <= highest { keys.push(key_of(rank, tile_rank)) }
      }
    })
  }
}

const districts_per_batch = 256

// The land and the quota list the districts in the same order.
pub fn choose(sieve: Sieve, surveyed: Land, quota: Quota) -> Dots {
  require surveyed.room.size == quota.districts()
  claim result.ranks.size == surveyed.room.size
  claim every district in 0..surveyed.room.size {
    result.are_exact(sieve.ranking, surveyed, district, quota.shares(district))
  }

  (count, group_count) = (surveyed.room.size, quota.ledger.groups)
  var ranks = parallel.filled_by(count, district => {
    total = quota.shares(district).sum()
    ranks_to_list(total, surveyed.room[district], surveyed.places_of(district).size)
  })

  lists = parallel.map(surveyed.strips, strip => list_keys(sieve, strip, ranks))
  chooser = Chooser { ranking: sieve.ranking, surveyed, quota, lists, limits: proof_only(ranks) }

  batch = min(count / 64 + 1, districts_per_batch)
  var keys = List.filled(count * group_count, Key(0))
  var groups = List.filled(keys.size, u8(0))
  var is_listed = List.filled(count, true)
  parallel.each_index(count.ceil_div(batch), k => {
    invariant chooser.has_filled(0, ranks[..min(k * batch, count)], keys, groups)

    chooser.fill_batch(
      k * batch,
      edit ranks.chunk_up_to(k, batch),
      edit is_listed.chunk_up_to(k, batch),
      edit keys.chunk_up_to(k, batch * group_count),
      edit groups.chunk_up_to(k, batch * group_count),
    )
  })

  spec used = chooser
  proof filled_in_order(used, ranks, keys, groups)
  chosen = Dots { ranks, group_count, keys, groups, is_listed, lists }
  proof filled_exactly(used, chosen)
  chosen
}

// What the dots are chosen from. Each strip's list has its keys that are below their districts'
// `limits`.
type Chooser {
  ranking: read Ranking,
  surveyed: read Land,
  quota: Quota,
  lists: [KeyList],
  limits: ProofOnly<List<u32>>,
}
  claim @quota.districts() == @surveyed.room.size == @limits.size
    and @lists.size == @surveyed.strips.size
  claim every number, strip in @surveyed.strips {
    has_low_keys(@ranking, strip, @limits, @lists[number])
  }

// Fills in the districts from `first` on.
fn Chooser.fill_batch(
  self,
  first: Size,
  edit ranks: [u32],
  edit is_listed: [Bool],
  edit keys: [Key],
  edit groups: [u8],
) {
  claim @has_filled(first, ranks, keys, groups)

  for district in first..first + ranks.size {
    for place in @surveyed.places_of(district) { @lists[place.strip].at(place.label).prefetch(0) }
  }

  size = @quota.ledger.groups
  var listed = List<Key>()
  for at in 0..ranks.size {
    invariant @has_filled(first, ranks[..at], keys, groups)

    shares = @quota.shares(first + at)
    (ranks[at], is_listed[at]) =
      @fill(first + at, shares, edit listed, edit keys.chunk(at, size), edit groups.chunk(at, size))
  }
}

// Fills one district's slots. Returns its `ranks`, and whether it `is_listed`.
inline fn Chooser.fill(
  self,
  district: Size,
  shares: [Size],
  edit listed: List<Key>,
  edit keys: [Key],
  edit groups: [u8],
) -> (u32, Bool) {
  proved require district < @quota.districts() and shares == @quota.shares(district)
  claim @has_chosen(district, result.0, keys, groups)

  if shares.sum() == 0 { return (0, true) }

  @gather(district, edit listed)
  is_listed = listed.size >= shares.sum()
  if is_listed {
    spec low = listed
    slots.deal(edit listed, shares, edit keys, edit groups)
    proof low_keys_suffice(self, district, low, shares, keys, groups)
  } else {
    usable = @surveyed.usable(district)
    proof runs_have_all_keys(@ranking, @surveyed, district, usable)
    slots.deal_by_pixels(@ranking, usable, shares, edit keys, edit groups)
  }

  ((keys[keys.size - 1] >> 16) + 1, is_listed)
}

// Lists a district's low keys, from all of its strips.
inline fn Chooser.gather(self, district: Size, edit listed: List<Key>) {
  proved require district < @quota.districts()
  claim every key: Key { listed.count_of(key) == Int(@is_low(district, key)) }

  listed.clear()
  places = @surveyed.places_of(district)
  for done, place in places {
    invariant every key: Key {
      (x, y) = @ranking.pixel_of(key)
      times = places[..done].count(each => @surveyed.has(each, x, y))
      listed.count_of(key) == if (key >> 16) < @limits[district] { times } else { 0 }
    }

    listed.extend(@lists[place.strip].at(place.label))
  }

  prove every key: Key { listed.count_of(key) == Int(@is_low(district, key)) } by {
    (x, y) = @ranking.pixel_of(key)
    land.in_one_place(@surveyed, district, x, y)
  }
}

// A district's keys are listed if it's within either of these.
const max_listed_per_parcel = 1024
const min_pixels_per_listed = 256

fn ranks_to_list(dots: Size, room: Size, parcels: Size) -> u32 {
  require dots <= room

  is_crowded = dots > max_listed_per_parcel * parcels and dots * min_pixels_per_listed > room
  if dots == 0 or is_crowded { return 0 }
  spare = dots.isqrt() + 3
  u32(min((dots + spare) * tile_area / room + 2, tile_area))
}

// Returns a mesh for each of the strip's labels, from each district's number of ranks.
fn meshes_for(strip: Strip, ranks: [u32]) -> List<Mesh> {
  claim result.size == first_district + strip.parcels.size
  claim every at, parcel in strip.parcels {
    ranks.get(parcel.district) == result[first_district + at].ranks
  }

  List.filled_by(first_district + strip.parcels.size, label => {
    Mesh(
      if label < first_district { 0 } else { ranks[strip.parcels[label - first_district].district] }
    )
  })
}

// Returns about how many of a strip's pixels are below their districts' numbers of ranks.
pub fn expected_in(strip: Strip, ranks: [u32]) -> Size {
  strip.parcels.sum(parcel => Int(parcel.room) * ranks[parcel.district]) / tile_area
}

// A strip's low keys, grouped by label.
type KeyList = Grouped<Key>

simd fn list_keys(sieve: Sieve, strip: Strip, ranks: [u32]) -> KeyList {
  claim has_low_keys(sieve.ranking, strip, ranks, result)

  meshes = meshes_for(strip, ranks)
  var caught = Catch(expected_in(strip, ranks) + strip.row(strip.top).size)
  for y in strip.top..strip.bottom() {
    invariant every spot: Spot {
      (i, j) = sieve.ranking.pixel_of(spot.key)
      if spot.label != land.outside {
        caught.found().count_of(spot) == Int(
          j < y and strip.label_at(i, j) == spot.label and passes(sieve.ranking, j, meshes, spot)
        )
      }
    }

    sieve.sift(u16(y), strip.row(y), meshes, edit caught)
  }

  list = grouping.group(caught.found(), meshes.size, Key(0), spot => spot.label, spot => spot.key)
  prove every label in 0..meshes.size {
    every key: Key {
      list.at(label).count_of(key) == caught.found().count_of(Spot { key, label: u32(label) })
    }
  } by {
    grouped_by_label(caught.found(), u32(label), key)
  }

  list
}
