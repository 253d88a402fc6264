// Finds the pixels of a row whose ranks are low, and jumps over the rest.
import ./land { Label, Span }
import ./ranking { Ranking, tile_area, tile_side }

// Level 0 passes the ranks below 32. The later ones go on through 48, 64 and 96 to the whole tile.
const levels = 23

fn ranks_at(level: Int) -> Int { (32 + level % 2 * 16) << (level / 2) }

// Passes the ranks below `ranks`. `offset` locates the lowest level that passes them all.
pub type Mesh { pub readonly ranks: u32, offset: u32 }
  where ranks <= tile_area, offset <= (levels - 1) * tile_side

pub inline fn Mesh.new(ranks: u32) -> Mesh {
  highest = u64(max(ranks, 32) - 1)
  octave = highest.bit_width() - 5
  level = 2 * octave + Int(highest >> (octave + 3)) - 3
  Mesh { ranks, offset: u32(level * tile_side) }
}

// For one row of the tile, `gaps` says how far it is from each column to the next that each level
// passes, going on into the next tile.
type TileRow { lowest_rank: u16 = 0, gaps: [u8; levels * tile_side] = [0; levels * tile_side] }

pub type Sieve { pub readonly ranking: Ranking, rows: List<TileRow> }

pub fn Sieve.new(take ranking: Ranking) -> Sieve {
  var rows = List.filled(tile_side, TileRow {})
  rows.parallel_each((y, edit row) => row.measure(ranking.ranks_in_row(y)))
  Sieve { ranking, rows }
}

fn TileRow.measure(edit self, ranks: [u16]) {
  require ranks.size == tile_side

  @lowest_rank = ranks.min() else panic("a row has ranks")
  for level in 0..levels {
    limit = ranks_at(level)
    var next = tile_side + (ranks.find_where(rank => rank < limit) else continue)
    edit gaps = @gaps.chunk(level, tile_side)
    for column in reverse 0..tile_side {
      next = if ranks[column] < limit { column } else { next }
      gaps[column] = u8(next - column)
    }
  }
}

pub data Spot { x: u16, label: Label }

// The part of a span from its first pixel that may pass.
data Lead { x: u16, end: u16, label: Label }

// The spots that were last found, and room to find more.
pub type Catch { leads: List<Lead> = [], spots: List<Spot> = [], count: Size = 0 }

pub fn Catch.new() -> Catch { Catch {} }

pub inline fn Catch.found(self) -> [Spot] { @spots[..@count] }

// Finds each pixel of row y that passes its label's mesh, from left to right. Whether one passes
// can't be predicted, so both loops store every item, and only count the ones that do.
pub simd fn Sieve.sift(self, y: Size, spans: [Span], meshes: [Mesh], edit caught: Catch) {
  row = @rows[y % tile_side]
  ranks = @ranking.ranks_in_row(y)
  caught.leads.grow_to(spans.size, Lead { x: 0, end: 0, label: 0 })
  edit leads = caught.leads[..spans.size]
  var lead_count: Size = 0
  for at in 0..spans.size - 1 {
    (Span { start, label }, end) = (spans[at], spans[at + 1].start)
    mesh = meshes[label]
    x = Int(start) + row.gaps[mesh.offset + start % tile_side]
    leads[lead_count] = Lead { x: u16(min(x, end)), end, label }
    lead_count += Int((x < end) & (row.lowest_rank < mesh.ranks))
  }

  var count: Size = 0
  for lead in leads[..lead_count] {
    mesh = meshes[lead.label]
    gaps = row.gaps[mesh.offset..mesh.offset + tile_side]
    caught.spots.grow_to(count + lead.end - lead.x, Spot { x: 0, label: 0 })
    edit spots = caught.spots[..]
    var x: Size = lead.x
    while x < lead.end {
      spots[count] = Spot { x: u16(x), label: lead.label }
      count += Int(ranks[x % tile_side] < mesh.ranks)
      x += 1 + Int(gaps[(x + 1) % tile_side])
    }
  }

  caught.count = count
}
