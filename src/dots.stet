// Chooses every district's dots, as scatter.stet does for one, but without visiting every pixel.
//
// The ranking is so even that a district's dots all have ranks below a number that its density
// predicts. So the sieve lists just the keys below that, and they're sorted. A district goes to
// scatter.stet if its list turns out short, or would take too much memory.
import parallel
import sorted/numbers
import ./land { Land, Strip, first_district }
import ./ranking { Key, key_of, tile_area, tile_side }
import ./scatter { Band }
import ./sieve { Catch, Mesh, Sieve }

// A district has a slot for each group. A pixel has a dot if its key is at most the last slot's,
// and the dot belongs to the first slot whose key it doesn't exceed. `ranks` is one more than the
// highest rank that has a dot, or 0 if the district has none.
pub type Dots {
  pub readonly group_totals: List<Int>,
  pub readonly ranks: List<u32>,
  keys: List<Key>,
  groups: List<u8>,
}

inline fn Dots.slots_of(self, district: Size) -> ([Key], [u8]) {
  (@keys.chunk(district, @group_totals.size), @groups.chunk(district, @group_totals.size))
}

// `keys` ends with this much padding, so that a district's slots can be compared as one vector.
const lanes = 8

// Returns the group that has a dot on the pixel with this key, whose rank is below the district's
// `ranks`.
pub inline fn Dots.group_at(self, district: u32, key: Key) -> u8? {
  slots = @group_totals.size
  first = district * slots
  var slot = 0
  if slots <= lanes {
    block = @keys[first..first + lanes]
    var reaching = u32(1) << slots
    for k in 0..lanes {
      reaching |= if key <= block[k] { u32(1) << k } else { 0 }
    }

    slot = reaching.trailing_zeros()
  } else {
    slot = @keys[first..first + slots].partition_point(last => last < key)
  }

  if slot < slots { @groups[first + slot] } else { none }
}

pub inline fn Dots.each_band(self, district: Size, visit: fn(Band)) {
  if @ranks[district] == 0 { return }
  (keys, groups) = @slots_of(district)
  var first = 0
  for slot, last in keys {
    if first <= last { visit(Band { group: groups[slot], first: u32(first), last }) }
    first = Int(last) + 1
  }
}

const districts_per_batch = 256

// `total_for` gives a district's number of dots, and `shares_for` gives them by group.
pub fn choose(
  sieve: Sieve,
  surveyed: Land,
  group_count: Size,
  total_for: pure fn(Size) -> Size,
  shares_for: pure fn(Size) -> List<Size>,
) -> Dots {
  count = surveyed.room.size
  var ranks = parallel.filled_by(count, district => {
    ranks_to_list(total_for(district), surveyed.room[district], surveyed.places_of(district).size)
  })

  lists = parallel.map(surveyed.strips, strip => list_keys(sieve, strip, ranks))

  batch = min(count / 64 + 1, districts_per_batch)
  slots = batch * group_count
  var keys = List.filled(count * group_count + lanes, Key(0))
  var groups = List.filled(keys.size, u8(0))
  var totals = List.filled(count.ceil_div(batch), List<Int>())
  parallel.each_index(totals.size, k => {
    edit batch_keys = keys.chunk_up_to(k, slots)
    edit batch_groups = groups.chunk_up_to(k, slots)
    var listed = List<Key>(), sums = List.filled(group_count, 0)
    for at, edit ranks_used in ranks.chunk_up_to(k, batch) {
      district = k * batch + at
      shares = shares_for(district)
      for group, dots in shares { sums[group] += dots }
      if shares.sum() == 0 { continue }

      listed.clear()
      for place in surveyed.places_of(district) {
        listed.extend(lists[place.strip].of_label(place.label))
      }

      edit slot_keys = batch_keys.chunk(at, group_count)
      edit slot_groups = batch_groups.chunk(at, group_count)
      if listed.size >= shares.sum() {
        deal(edit listed, shares, edit slot_keys, edit slot_groups)
      } else {
        bands = scatter.choose_bands(sieve.ranking, surveyed.usable(district), shares)
        for slot in 0..group_count {
          band = bands[min(slot, bands.size - 1)]
          (slot_keys[slot], slot_groups[slot]) = (band.last, u8(band.group))
        }
      }

      ranks_used = (slot_keys[group_count - 1] >> 16) + 1
    }

    totals[k] = sums
  })

  group_totals = List.filled_by(group_count, group => totals.sum(sums => sums[group]))
  Dots { group_totals, ranks, keys, groups }
}

// A district's keys are listed if it's within either of these.
const max_listed_per_parcel = 1024
const min_pixels_per_listed = 256

fn ranks_to_list(dots: Size, room: Size, parcels: Size) -> u32 {
  require dots <= room

  is_crowded = dots > max_listed_per_parcel * parcels and dots * min_pixels_per_listed > room
  if dots == 0 or is_crowded { return 0 }
  spare = dots.isqrt() + 3
  u32(min((dots + spare) * tile_area / room + 2, tile_area))
}

// Returns a mesh for each of the strip's labels, from each district's number of ranks.
pub fn meshes_for(strip: Strip, ranks: [u32]) -> List<Mesh> {
  List.filled_by(first_district + strip.parcels.size, label => {
    Mesh(
      if label < first_district { 0 } else { ranks[strip.parcels[label - first_district].district] }
    )
  })
}

// A strip's low keys, grouped by label.
type KeyList { keys: List<Key>, starts: List<u32> }

inline fn KeyList.of_label(self, label: Size) -> [Key] { @keys[@starts[label]..@starts[label + 1]] }

simd fn list_keys(sieve: Sieve, strip: Strip, ranks: [u32]) -> KeyList {
  meshes = meshes_for(strip, ranks)
  var found = List<(Key, u16)>(), starts = List.filled(meshes.size + 1, u32(0)), caught = Catch()
  for y in strip.top..strip.bottom() {
    sieve.sift(y, strip.row(y), meshes, edit caught)
    (pixel_ranks, tile_ranks) = (sieve.ranking.ranks_in_row(y), sieve.ranking.tile_ranks_in_row(y))
    for spot in caught.found() {
      key = key_of(pixel_ranks[spot.x % tile_side], tile_ranks[spot.x / tile_side])
      found.push((key, spot.label))
      starts[spot.label] += 1
    }
  }

  // Each start begins at its label's end, and moves back as the keys are filled in.
  for label in 0..meshes.size { starts[label + 1] += starts[label] }
  var keys = List.filled(found.size, Key(0))
  for (key, label) in found {
    starts[label] -= 1
    keys[starts[label]] = key
  }

  KeyList { keys, starts }
}

// Deals the lowest keys to the groups from the smallest up, as `scatter.choose_bands` does. The
// groups with no dots get the last slots, where they repeat the key before them.
simd fn deal(edit listed: [Key], shares: [Size], edit keys: [Key], edit groups: [u8]) {
  require keys.size == shares.size, groups.size == shares.size

  for group, dots in shares {
    var slot = 0
    for other, others_dots in shares {
      slot += Int(turn_of(other, others_dots) < turn_of(group, dots))
    }

    groups[slot] = u8(group)
  }

  numbers.sort_u32s(edit listed)
  var dealt = 0
  for slot, group in groups {
    dealt += shares[group]
    keys[slot] = listed[dealt - 1]
  }
}

// No dots wraps around to the greatest number.
inline fn turn_of(group: Size, dots: Size) -> u64 { ((u64(dots) -% 1) <<% 8) | u64(group) }
