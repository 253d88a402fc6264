// Finds the pixels of a row whose ranks are low, and jumps over the rest.
import ./land { Span }
import ./ranking { Key, Ranking, key_of, tile_area, tile_side }

// Level 0 passes the ranks below 32. The later ones go on through 48, 64 and 96 to the whole tile.
const levels = 23

fn ranks_at(level: Int) -> Int { (32 + level % 2 * 16) << (level / 2) }

// Passes the ranks below `ranks`. `offset` locates the lowest level that passes them all.
pub type Mesh { pub readonly ranks: u32, offset: u32 }
  where ranks <= tile_area, offset <= (levels - 1) * tile_side

pub inline fn Mesh.new(ranks: u32) -> Mesh {
  highest = u64(max(ranks, 32) - 1)
  octave = highest.bit_width() - 5
  level = 2 * octave + Int(highest >> (octave + 3)) - 3
  Mesh { ranks, offset: u32(level * tile_side) }
}

// For one row of the tile, `gaps` says how far it is from each column to the next that each level
// passes, going on into the next tile.
type TileRow { lowest_rank: u16 = 0, gaps: [u8; levels * tile_side] = [0; levels * tile_side] }

pub type Sieve { pub readonly ranking: Ranking, rows: List<TileRow> }

pub fn Sieve.new(take ranking: Ranking) -> Sieve {
  var rows = List.filled(tile_side, TileRow {})
  rows.parallel_each((y, edit row) => row.measure(ranking.ranks_in_row(y)))
  Sieve { ranking, rows }
}

fn TileRow.measure(edit self, ranks: [u16]) {
  require ranks.size == tile_side

  @lowest_rank = ranks.min() else panic("a row has ranks")
  for level in 0..levels {
    limit = ranks_at(level)
    var next = tile_side + (ranks.find_where(rank => rank < limit) else continue)
    edit gaps = @gaps.chunk(level, tile_side)
    for column in reverse 0..tile_side {
      next = if ranks[column] < limit { column } else { next }
      gaps[column] = u8(next - column)
    }
  }
}

pub data Spot { key: Key, label: u32 }

// What's left of a span, from its next pixel that may pass.
data Lead { x: u16, end: u16, label: u32 }

// The first `count` spots have been found, and `leads` is scratch space.
pub type Catch { spots: List<Spot> = [], count: Size = 0, leads: List<Lead> = [] }

pub fn Catch.new(expected: Size = 0) -> Catch {
  Catch { spots: List.filled(expected + expected / 8, Spot { key: 0, label: 0 }) }
}

pub inline fn Catch.found(self) -> [Spot] { @spots[..@count] }

// Adds each pixel of row y that passes its label's mesh, in no particular order.
pub simd fn Sieve.sift(self, y: Size, spans: [Span], meshes: [Mesh], edit caught: Catch) {
  row = @rows[y % tile_side]
  for at in 0..levels * tile_side by cache_line { @rows[(y + 1) % tile_side].gaps.prefetch(at) }

  caught.leads.grow_to(spans.size, Lead { x: 0, end: 0, label: 0 })
  var lead_count = row.find_leads(spans, meshes, edit caught.leads)
  (ranks, tile_ranks) = (@ranking.ranks_in_row(y), @ranking.tile_ranks_in_row(y))
  while lead_count > 0 {
    if caught.spots.size < caught.count + lead_count {
      caught.spots.grow_by(lead_count + 1024, Spot { key: 0, label: 0 })
    }

    edit spots = caught.spots[caught.count..caught.count + lead_count]
    (found, left) =
      row.follow(ranks, tile_ranks, meshes, edit caught.leads[..lead_count], edit spots)
    caught.count += found
    lead_count = left
  }
}

const cache_line = 64

// Whether a pixel passes can't be predicted. So this and `follow` store every item, and count only
// the ones that they keep. An x that wraps is never kept.
simd fn TileRow.find_leads(self, spans: [Span], meshes: [Mesh], edit leads: [Lead]) -> Size {
  require leads.size >= spans.size

  var count: Size = 0
  for at in 0..spans.size - 1 {
    (Span { start, label }, end) = (spans[at], spans[at + 1].start)
    mesh = meshes[label]
    gap = Int(@gaps[mesh.offset + start % tile_side])
    x = if @lowest_rank < mesh.ranks { start + gap } else { Int(end) }
    leads[count] = Lead { x: u16.wrap(x), end, label }
    count += Int(u64(x) < u64(end))
  }

  count
}

// Tests each lead's first pixel, and moves it on. Returns how many passed, and how many leads
// remain.
simd fn TileRow.follow(
  self,
  ranks: [u16],
  tile_ranks: [u16],
  meshes: [Mesh],
  edit leads: [Lead],
  edit spots: [Spot],
) -> (Size, Size) {
  require ranks.size == tile_side, tile_ranks.size == tile_side, spots.size == leads.size

  var found: Size = 0, left: Size = 0
  for at in 0..leads.size {
    Lead { x, end, label } = leads[at]
    (mesh, rank) = (meshes[label], ranks[x % tile_side])
    spots[found] = Spot { key: key_of(rank, tile_ranks[x / tile_side]), label }
    found += Int(rank < mesh.ranks)
    next = Int(x) + 1 + @gaps[mesh.offset + (Int(x) + 1) % tile_side]
    leads[left] = Lead { x: u16.wrap(next), end, label }
    left += Int(u64(next) < u64(end))
  }

  (found, left)
}
