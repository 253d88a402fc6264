// Finds the pixels of a row whose ranks are low, and jumps over the rest.
part proofs/sieve

import ./land { Span, is_in_order, label_in }
import ./ranking { Key, Ranking, key_of, keys_name_pixels, tile_area, tile_side }

// Level 0 passes the ranks below 32. The later ones go on through 48, 64 and 96 to the whole tile.
const levels = 23

type Level = Int where 0 <= it < levels

fn ranks_at(level: Level) -> Int { (32 + level % 2 * 16) << (level / 2) }

// Passes the ranks below `ranks`. `offset` locates the lowest level that passes them all.
pub type Mesh { pub readonly ranks: u32, offset: u32 }
  where ranks <= tile_area, offset <= (levels - 1) * tile_side
  claim @offset % tile_side == 0 and @ranks <= ranks_at(@offset / tile_side)

pub inline fn Mesh.new(ranks: u32) -> Mesh {
  claim result.ranks == ranks

  highest = u64(max(ranks, 32) - 1)
  octave = highest.bit_width() - 5
  level = 2 * octave + Int(highest >> (octave + 3)) - 3
  Mesh { ranks, offset: u32(level * tile_side) }
}

// For one row of the tile, `gaps` says how far it is from each column to the next that each level
// passes, going on into the next tile.
type TileRow { lowest_rank: u16 = 0, gaps: [u8; levels * tile_side] = [0; levels * tile_side] }

pub type Sieve { pub readonly ranking: Ranking, rows: List<TileRow> }
  claim @rows.size == tile_side
  claim every y, row in @rows { row.skips_nothing(@ranking.ranks_in_row(y)) }

pub fn Sieve.new(take ranking: Ranking) -> Sieve {
  var rows = List.filled(tile_side, TileRow {})
  rows.parallel_each((y, edit row) => row.measure(ranking.ranks_in_row(y)))
  Sieve { ranking, rows }
}

fn TileRow.measure(edit self, ranks: [u16]) {
  require ranks.size == tile_side
  proved require every gap in @gaps { gap == 0 }
  claim @skips_nothing(ranks)

  @lowest_rank = ranks.min() else panic("a row has ranks")
  for level in 0..levels {
    invariant every done in 0..level {
      are_safe(@gaps.chunk(done, tile_side), ranks, ranks_at(done), 0)
    }

    invariant every at in level * tile_side..levels * tile_side { @gaps[at] == 0 }

    limit = ranks_at(level)
    var next = tile_side + (ranks.find_where(rank => rank < limit) else continue)
    edit gaps = @gaps.chunk(level, tile_side)
    for column in reverse 0..tile_side {
      invariant every x in column..next { ranks[x % tile_side] >= limit }

      next = if ranks[column] < limit { column } else { next }
      gaps[column] = u8(next - column)
    }
  }
}

pub data Spot { key: Key, label: u32 }

// What's left of a span, from its next pixel that may pass.
data Lead { x: u16, end: u16, label: u32 }

// The first `count` spots have been found, and `leads` is scratch space.
pub type Catch { spots: List<Spot> = [], count: Size = 0, leads: List<Lead> = [] }
  claim @count <= @spots.size

pub fn Catch.new(expected: Size = 0) -> Catch {
  Catch { spots: List.filled(expected + expected / 8, Spot { key: 0, label: 0 }) }
}

pub inline fn Catch.found(self) -> [Spot] { @spots[..@count] }

// Whether the spot is in row y, and passes its label's mesh.
pub spec fn passes(ranking: Ranking, y: Size, meshes: [Mesh], spot: Spot) -> Bool {
  ranking.pixel_of(spot.key).1 == y
    and meshes.get(spot.label) is some(mesh)
    and (spot.key >> 16) < mesh.ranks
}

// Adds each pixel of row y that passes its label's mesh, in no particular order.
pub simd fn Sieve.sift(self, y: u16, spans: [Span], meshes: [Mesh], edit caught: Catch) {
  proved require is_in_order(spans)
  claim every spot: Spot {
    if spot.label != land.outside {
      is_there = label_in(spans, @ranking.pixel_of(spot.key).0) == spot.label
      caught.found().count_of(spot)
        == (old caught).found().count_of(spot) + Int(is_there and passes(@ranking, y, meshes, spot))
    }
  }

  for at in 0..levels * tile_side by cache_line {
    @rows[(Int(y) + 1) % tile_side].gaps.prefetch(at)
  }

  caught.leads.grow_to(spans.size, Lead { x: 0, end: 0, label: 0 })
  var lead_count = @find_leads(y, spans, meshes, edit caught.leads)
  spec first_leads = caught.leads[..lead_count]
  while lead_count > 0 {
    invariant every spot: Spot {
      caught.found().count_of(spot) + owed(@ranking, y, meshes, caught.leads[..lead_count], spot)
        == (old caught).found().count_of(spot) + owed(@ranking, y, meshes, first_leads, spot)
    }

    spec before = caught.found()
    if caught.spots.size < caught.count + lead_count {
      caught.spots.grow_by(lead_count + 1024, Spot { key: 0, label: 0 })
    }

    edit spots = caught.spots[caught.count..caught.count + lead_count]
    (found, left) = @follow(y, meshes, edit caught.leads[..lead_count], edit spots)
    spec added = spots[..found]
    caught.count += found
    prove caught.found() == before + added
    lead_count = left
  }
}

const cache_line = 64

// Whether a pixel passes can't be predicted. So this and `follow` store every item, and count only
// the ones that they keep. An x that wraps is never kept.
simd fn Sieve.find_leads(self, y: u16, spans: [Span], meshes: [Mesh], edit leads: [Lead]) -> Size {
  require leads.size >= spans.size
  proved require is_in_order(spans)
  claim result <= leads.size and are_open(leads[..result])
  claim lead_to_all(@ranking, y, meshes, leads[..result], spans)

  row = @rows[y % tile_side]
  var count: Size = 0
  for at in 0..spans.size - 1 {
    // The leads will find each pixel that passes, in the spans so far.
    invariant lead_to_all(@ranking, y, meshes, leads[..count], spans[..min(at + 1, spans.size)])

    (Span { start, label }, end) = (spans[at], spans[at + 1].start)
    mesh = meshes[label]
    gap = Int(row.gaps[mesh.offset + start % tile_side])
    x = if row.lowest_rank < mesh.ranks { start + gap } else { Int(end) }
    proof jump_is_safe(self, y, meshes, label, start)
    leads[count] = Lead { x: u16.wrap(x), end, label }
    count += Int(u64(x) < u64(end))
  }

  count
}

// Tests each lead's first pixel, and moves it on. Returns how many passed, and how many leads
// remain.
simd fn Sieve.follow(
  self,
  y: u16,
  meshes: [Mesh],
  edit leads: [Lead],
  edit spots: [Spot],
) -> (Size, Size) {
  require spots.size == leads.size
  proved require are_open(leads)
  claim result.0 <= spots.size and result.1 <= leads.size and are_open(leads[..result.1])
  claim every spot: Spot {
    spots[..result.0].count_of(spot) + owed(@ranking, y, meshes, leads[..result.1], spot)
      == owed(@ranking, y, meshes, old leads, spot)
  }

  row = @rows[y % tile_side]
  (ranks, tile_ranks) = (@ranking.ranks_in_row(y), @ranking.tile_ranks_in_row(y))
  var found: Size = 0, left: Size = 0
  for at in 0..leads.size {
    invariant found <= at
      and left <= at
      and leads[at..] == (old leads)[at..]
      and are_open(leads[..left])
    invariant every spot: Spot {
      spots[..found].count_of(spot) + owed(@ranking, y, meshes, leads[..left], spot)
        == owed(@ranking, y, meshes, (old leads)[..at], spot)
    }

    Lead { x, end, label } = leads[at]
    spec (lead, spots_before, leads_before) = (leads[at], spots[..found], leads[..left])
    (mesh, rank) = (meshes[label], ranks[x % tile_side])
    spots[found] = Spot { key: key_of(rank, tile_ranks[x / tile_side]), label }
    found += Int(rank < mesh.ranks)
    next = Int(x) + 1 + row.gaps[mesh.offset + (Int(x) + 1) % tile_side]
    leads[left] = Lead { x: u16.wrap(next), end, label }
    left += Int(u64(next) < u64(end))
    prove spots[..found] == spots_before + spot_at(self, y, meshes, lead)
    prove leads[..left] == leads_before + moved_on(self, y, meshes, lead)
    proof step_loses_nothing(self, y, meshes, lead)
  }

  (found, left)
}
