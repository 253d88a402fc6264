// Puts all of a map's pixels in one order, such that the first n pixels of a region are spread
// evenly over it, whatever n is, so long as it's wider than the gaps between them.
//
// The order comes from one tile of blue noise, which is repeated across the map.

pub const tile_side = 256
pub const tile_area = tile_side * tile_side

// The tile holds each of the ranks 0 to 65,535 once, by rows. `cells` says where each one is.
pub type Ranking { tile: List<u16>, cells: List<u16> }
  where tile.size == tile_area, cells.size == tile_area
  claim every cell in 0..tile_area { @cells[@tile[cell]] == cell and @tile[@cells[cell]] == cell }

// It's written by blue_noise.stet.
const saved_tile: [u8] = embed "blue_noise.bin"

// It's a constant, so a tile that repeats a rank stops the build.
const saved_ranking =
  Ranking.of(saved_tile.load_le16s(rank => rank)) else panic("the tile has each rank once")

pub fn Ranking.new() -> Ranking { saved_ranking }

fn Ranking.of(take tile: List<u16>) -> Ranking? {
  require tile.size == tile_area

  var cells = List.filled(tile_area, u16(0))
  for cell, rank in tile { cells[rank] = u16(cell) }
  for cell in 0..tile_area {
    if cells[tile[cell]] != cell or tile[cells[cell]] != cell { return none }
  }

  Ranking { tile, cells }
}

// A pixel's place in the order. No two pixels have the same key.
//
// The high half is its rank within its tile. The low half breaks ties between tiles, and is the
// tile's own rank when each tile is taken as one pixel. So even dots that are fewer than one to a
// tile are spread evenly.
pub type Key = u32

pub inline fn key_of(rank: u16, tile_rank: u16) -> Key { (u32(rank) << 16) | tile_rank }

pub spec fn Ranking.key_at(self, x: u16, y: u16) -> Key {
  opaque

  key_of(
    @tile[Int(y) % tile_side * tile_side + x % tile_side],
    @tile[Int(y) / tile_side * tile_side + x / tile_side],
  )
}

// The keys of the pixels start..end of row y.
pub spec fn Ranking.keys_along(self, y: u16, start: u16, end: u16) -> [Key] {
  range_list(start, end).map(x => @key_at(u16.wrap(x), y))
}

// Each pixel has its own key, and each key has a pixel. So to count keys is to count pixels.
pub proof fn keys_name_pixels(ranking: Ranking, x: u16, y: u16, key: Key) {
  claim (ranking.key_at(x, y) == key) == (ranking.pixel_of(key) == (x, y))
}

// Returns the x and y of the pixel that has this key.
pub inline fn Ranking.pixel_of(self, key: Key) -> (u16, u16) {
  (cell, tile) = (@cells[key >> 16], @cells[key & 0xffff])
  (tile % tile_side * tile_side + cell % tile_side, tile / tile_side * tile_side + cell / tile_side)
}

// Returns the ranks of the map's row y, which repeat from tile to tile.
pub inline fn Ranking.ranks_in_row(self, y: Size) -> [u16] { @tile.chunk(y % tile_side, tile_side) }

// Returns the own rank of each tile that the map's row y passes through.
pub inline fn Ranking.tile_ranks_in_row(self, y: Size) -> [u16] { @ranks_in_row(y / tile_side) }

// Cuts the pixels start..end of row y where they pass from tile to tile. Calls `visit` with each
// part's first column, its pixels' ranks and its tile's rank.
pub inline fn Ranking.each_tile(self, y: u16, start: u16, end: u16, visit: fn(Size, [u16], u16)) {
  row = Int(y) % tile_side * tile_side
  var x: Size = start
  while x < end {
    column = x % tile_side
    length = min(tile_side - column, end - x)
    tile_rank = @tile[Int(y) / tile_side * tile_side + x / tile_side]
    prove @tile[row + column..row + column + length].map(rank => key_of(rank, tile_rank))
      == @keys_along(y, u16(x), u16(x + length))
    visit(x, @tile[row + column..row + column + length], tile_rank)
    x += length
  }
}
