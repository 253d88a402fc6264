// Makes the ranking's tile of blue noise. That takes longer than drawing most maps, so the command
// embeds the result. After a change here, save it again:
//
//     stet run src/blue_noise.stet > tmp/tile && mv tmp/tile src/blue_noise.bin
import io
import random
import ./ranking { tile_area, tile_side }

fn main() {
  var bytes = List<u8>()
  bytes.put_le16s(make_tile(), rank => rank)
  io.write_stdout(bytes)
}

// Gives each rank in turn to the cell that the earlier ones crowd least, as Ulichney's
// void-and-cluster method does. That method has one fixed reach, which suits halftones, but most of
// a dot map is far sparser. So here the reach is fitted again as the tile fills.
pub fn make_tile() -> List<u16> {
  var tile = List.filled(tile_area, u16(0)), is_ranked = List.filled(tile_area, false)
  var ranked = 0, rng = random.new(100)
  while ranked < tile_area {
    // Past half full, the eye sees the gaps, so it's their spacing that counts.
    minority = max(min(ranked, tile_area - ranked), 4)
    var field = Field(is_ranked, reach: (2 * tile_area / minority).isqrt() + 2, rng: edit rng)
    stage_end = end_of_stage(ranked)
    for rank in ranked..stage_end {
      cell = field.take_emptiest()
      tile[cell] = u16(rank)
      is_ranked[cell] = true
    }

    ranked = stage_end
  }

  tile
}

// One reach serves until the dots have doubled, or a quarter of the gaps are left.
fn end_of_stage(ranked: Size) -> Size { min(2 * ranked + 4, tile_area - (tile_area - ranked) / 4) }

// How much a ranked cell adds to the crowding where it stands.
const peak_crowding = 1 << 24

// With no noise, the dots would fall into a square grid.
const max_noise = peak_crowding / 16

// Added to a ranked cell's crowding, so that it's never the emptiest again.
const taken = 1 << 40

// The search for the emptiest cell goes by blocks of this many cells.
const block_size = 32

// A cell's score is its crowding times tile_area plus its index, so the least score names the
// emptiest cell. `least` has a score from each block. Scores only grow, so one that's out of date
// is still a lower bound for its block, and can wait until it comes to the top.
type Field { scores: List<Int>, least: Heap<Int>, kernel: List<Weight> }

data Weight { dx: i32, dy: i32, crowding: i32 }

fn is_less(a: Int, b: Int) -> Bool { a < b }

fn Field.new(is_ranked: [Bool], reach: Int, edit rng: random.Rng) -> Field {
  var field = Field {
    scores: List.filled_by(tile_area, cell => rng.below(max_noise) * tile_area + cell),
    least: Heap(),
    kernel: kernel_of(reach),
  }

  // A full tile is equally crowded all over, so taking away the gaps is as good as adding the
  // ranked cells. This does whichever has fewer.
  is_mostly_ranked = is_ranked.count(each => each) > tile_area / 2
  for cell in 0..tile_area {
    if is_ranked[cell] { field.scores[cell] += taken * tile_area }
    if is_ranked[cell] != is_mostly_ranked {
      field.spread(cell, if is_ranked[cell] { 1 } else { -1 })
    }
  }

  for cell in 0..tile_area by block_size { field.least.push(field.least_near(cell), is_less) }
  field
}

// The weights come to a sharp peak, since under a bell's flat top two dots could sit side by side.
fn kernel_of(reach: Int) -> List<Weight> {
  var kernel = List<Weight>()
  for dy in -reach..=reach {
    for dx in -reach..=reach {
      nearness = 1.0 - F64(dx * dx + dy * dy).sqrt() / F64(reach)
      if nearness <= 0.0 { continue }
      crowding = (nearness * nearness * nearness * F64(peak_crowding)).to_int()
        else panic("nearness is at most 1")
      kernel.push(Weight { dx: i32(dx), dy: i32(dy), crowding: i32(crowding) })
    }
  }

  kernel
}

// Crowding wraps around the tile's edges, so that tiles meet without a seam.
fn Field.spread(edit self, cell: Size, sign: Int) {
  for weight in @kernel {
    x = (cell % tile_side + weight.dx).floor_mod(tile_side)
    y = (cell / tile_side + weight.dy).floor_mod(tile_side)
    @scores[y * tile_side + x] += sign * weight.crowding * tile_area
  }
}

// Returns the least score in this cell's block.
fn Field.least_near(self, cell: Size) -> Int {
  first = cell - cell % block_size
  @scores[first..first + block_size].min() else panic("a block has cells")
}

fn Field.take_emptiest(edit self) -> Size {
  loop {
    score = @least.peek() else panic("each block has a score in the heap")
    cell = score.floor_mod(tile_area)
    if @scores[cell] == score {
      @scores[cell] += taken * tile_area
      @spread(cell, 1)
      return cell
    }

    @least.replace_first(@least_near(cell), is_less)
  }
}
