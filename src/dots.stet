// Chooses every district's dots, as scatter.stet does for one, but without visiting every pixel.
//
// The ranking is so even that a district's dots all have ranks below a number that its density
// predicts. So the sieve lists just the keys below that, and they're sorted. A district goes to
// scatter.stet if its list turns out short, or would take too much memory.
import masks
import parallel
import ./grouping { Grouped }
import ./land { Land, Strip, first_district }
import ./ranking { Key, Ranking, key_of, tile_area }
import ./scan { Run }
import ./scatter { Band }
import ./sieve { Catch, Mesh, Sieve }
import ./slots

// A district has a slot for each group. A pixel has a dot if its key is at most the last slot's,
// and the dot belongs to the first slot whose key it doesn't exceed. `ranks` is one more than the
// highest rank that has a dot, or 0 if the district has none. If it `is_listed`, the strips'
// `lists` have the keys of all its dots.
pub type Dots {
  pub readonly group_totals: List<Int>,
  pub readonly ranks: List<u32>,
  keys: List<Key>,
  groups: List<u8>,
  is_listed: List<Bool>,
  lists: List<KeyList>,
}

inline fn Dots.slots_of(self, district: Size) -> ([Key], [u8]) {
  (@keys.chunk(district, @group_totals.size), @groups.chunk(district, @group_totals.size))
}

pub inline fn Dots.each_band(self, district: Size, visit: fn(Band)) {
  if @ranks[district] == 0 { return }
  (keys, groups) = @slots_of(district)
  var first = 0
  for slot, last in keys {
    if first <= last { visit(Band { group: groups[slot], first: u32(first), last }) }
    first = Int(last) + 1
  }
}

// A dot as one number. From the top, its bytes are its row within a strip, its x and its group.
pub type Dot = u32

// Lists a strip's dots, in no particular order.
pub simd fn Dots.list_strip(
  self,
  ranking: Ranking,
  strip: Strip,
  number: Size,
  edit found: List<Dot>,
) {
  var unlisted = List<Key>()
  found.clear()
  for at, parcel in strip.parcels {
    if strip.parcels.get(at + 4) is some(later) {
      @keys.prefetch(later.district * @group_totals.size)
      @groups.prefetch(later.district * @group_totals.size)
    }

    label = u16(at + first_district)
    if @is_listed[parcel.district] {
      @add_dots(ranking, parcel.district, @lists[number].at(label), u16(strip.top), edit found)
    } else {
      list_by_pixels(ranking, strip, label, @ranks[parcel.district], edit unlisted)
      @add_dots(ranking, parcel.district, unlisted, u16(strip.top), edit found)
    }
  }
}

// This many slots are compared as one vector.
const lanes = 8

// Adds those of a district's keys that have dots. Their rows are within 256 of `top`.
simd fn Dots.add_dots(
  self,
  ranking: Ranking,
  district: u32,
  listed: [Key],
  top: u16,
  edit found: List<Dot>,
) {
  (lasts, groups) = @slots_of(district)
  first = found.size
  found.grow_by(listed.size, 0)
  edit added = found[first..first + listed.size]
  final = lasts.size - 1
  count = if lasts.size <= lanes and @keys[district * lasts.size..].slice(0, lanes) is some(block) {
    // The vector goes on into the next district's slots, so the search stops at this one's last.
    stop = u32(1) << final
    keep_dots(ranking, listed, lasts[final], top, edit added, key => {
      var reaching = stop
      for k in 0..lanes {
        reaching |= if key <= block[k] { u32(1) << k } else { 0 }
      }

      groups[reaching.trailing_zeros()]
    })
  } else {
    keep_dots(ranking, listed, lasts[final], top, edit added, key => {
      groups[lasts[..final].partition_point(last => last < key)]
    })
  }

  found.truncate(first + count)
}

inline fn keep_dots(
  ranking: Ranking,
  listed: [Key],
  last: Key,
  top: u16,
  edit kept: [Dot],
  group_of: fn(Key) -> u8,
) -> Size {
  var count: Size = 0
  for key in listed {
    (x, y) = ranking.pixel_of(key)
    kept[count] = (u32(u8.wrap(y -% top)) << 24) | (u32(x) << 8) | group_of(key)
    count += Int(key <= last)
  }

  count
}

inline fn list_by_pixels(
  ranking: Ranking,
  strip: Strip,
  label: u16,
  limit: u32,
  edit keys: List<Key>,
) {
  keys.clear()
  highest = u16(limit - 1)
  var runs = List<Run>()
  strip.add_runs(label, edit runs)
  for run in runs {
    ranking.each_tile(run.y, run.start, run.end, (_, ranks, tile_rank) => {
      var at: Size = 0
      while ranks.slice(at, at + 64) is some(block) {
        var low = masks.bitmask_x64(k => block[k] <= highest)
        while low != 0 {
          keys.push(key_of(block[masks.first_set_bit(low)], tile_rank))
          low = masks.clear_first_set_bit(low)
        }

        at += 64
      }

      for rank in ranks[at..] {
        if rank <= highest { keys.push(key_of(rank, tile_rank)) }
      }
    })
  }
}

const districts_per_batch = 256

// `total_for` gives a district's number of dots, and `shares_for` gives them by group.
pub fn choose(
  sieve: Sieve,
  surveyed: Land,
  group_count: Size,
  total_for: pure fn(Size) -> Size,
  shares_for: pure fn(Size) -> List<Size>,
) -> Dots {
  count = surveyed.room.size
  var ranks = parallel.filled_by(count, district => {
    ranks_to_list(total_for(district), surveyed.room[district], surveyed.places_of(district).size)
  })

  lists = parallel.map(surveyed.strips, strip => list_keys(sieve, strip, ranks))

  batch = min(count / 64 + 1, districts_per_batch)
  batch_slots = batch * group_count
  var keys = List.filled(count * group_count, Key(0))
  var groups = List.filled(keys.size, u8(0))
  var totals = List.filled(count.ceil_div(batch), List<Int>()), is_listed = List.filled(count, true)
  parallel.each_index(totals.size, k => {
    edit batch_keys = keys.chunk_up_to(k, batch_slots)
    edit batch_groups = groups.chunk_up_to(k, batch_slots)
    edit batch_is_listed = is_listed.chunk_up_to(k, batch)
    var listed = List<Key>(), sums = List.filled(group_count, 0)
    for district in k * batch..min((k + 1) * batch, count) {
      for place in surveyed.places_of(district) { lists[place.strip].at(place.label).prefetch(0) }
    }

    for at, edit ranks_used in ranks.chunk_up_to(k, batch) {
      district = k * batch + at
      shares = shares_for(district)
      for group, dots in shares { sums[group] += dots }
      if shares.sum() == 0 { continue }

      listed.clear()
      for place in surveyed.places_of(district) {
        listed.extend(lists[place.strip].at(place.label))
      }

      edit slot_keys = batch_keys.chunk(at, group_count)
      edit slot_groups = batch_groups.chunk(at, group_count)
      if listed.size >= shares.sum() {
        slots.deal(edit listed, shares, edit slot_keys, edit slot_groups)
      } else {
        batch_is_listed[at] = false
        slots.deal_by_pixels(
          sieve.ranking,
          surveyed.usable(district),
          shares,
          edit slot_keys,
          edit slot_groups,
        )
      }

      ranks_used = (slot_keys[group_count - 1] >> 16) + 1
    }

    totals[k] = sums
  })

  group_totals = List.filled_by(group_count, group => totals.sum(sums => sums[group]))
  Dots { group_totals, ranks, keys, groups, is_listed, lists }
}

// A district's keys are listed if it's within either of these.
const max_listed_per_parcel = 1024
const min_pixels_per_listed = 256

fn ranks_to_list(dots: Size, room: Size, parcels: Size) -> u32 {
  require dots <= room

  is_crowded = dots > max_listed_per_parcel * parcels and dots * min_pixels_per_listed > room
  if dots == 0 or is_crowded { return 0 }
  spare = dots.isqrt() + 3
  u32(min((dots + spare) * tile_area / room + 2, tile_area))
}

// Returns a mesh for each of the strip's labels, from each district's number of ranks.
fn meshes_for(strip: Strip, ranks: [u32]) -> List<Mesh> {
  List.filled_by(first_district + strip.parcels.size, label => {
    Mesh(
      if label < first_district { 0 } else { ranks[strip.parcels[label - first_district].district] }
    )
  })
}

// Returns about how many of a strip's pixels are below their districts' numbers of ranks.
pub fn expected_in(strip: Strip, ranks: [u32]) -> Size {
  strip.parcels.sum(parcel => Int(parcel.room) * ranks[parcel.district]) / tile_area
}

// A strip's low keys, grouped by label.
type KeyList = Grouped<Key>

simd fn list_keys(sieve: Sieve, strip: Strip, ranks: [u32]) -> KeyList {
  meshes = meshes_for(strip, ranks)
  var caught = Catch(expected_in(strip, ranks) + strip.row(strip.top).size)
  for y in strip.top..strip.bottom() { sieve.sift(u16(y), strip.row(y), meshes, edit caught) }
  grouping.group(caught.found(), meshes.size, Key(0), spot => spot.label, spot => spot.key)
}
