// Why the sieve finds each pixel that passes, and finds it once.
part of sieve

// Whether the gaps from this column on jump over no rank that's below the limit.
spec fn are_safe(gaps: [u8], ranks: [u16], limit: Int, from: Int) -> Bool {
  ranks.size == tile_side and from >= 0 and every column in from..gaps.size {
    every x in column..column + gaps[column] { ranks[x % tile_side] >= limit }
  }
}

spec fn TileRow.skips_nothing(self, ranks: [u16]) -> Bool {
  (every rank in ranks { @lowest_rank <= rank }) and every level in 0..levels {
    are_safe(@gaps.chunk(level, tile_side), ranks, ranks_at(level), 0)
  }
}

spec fn are_open(leads: [Lead]) -> Bool {
  every lead in leads { lead.x < lead.end }
}

// How many times these leads will find the spot.
spec fn owed(ranking: Ranking, y: u16, meshes: [Mesh], leads: [Lead], spot: Spot) -> Int {
  x = ranking.pixel_of(spot.key).0
  if passes(ranking, y, meshes, spot) {
    leads.count(lead => lead.label == spot.label and lead.x <= x < lead.end)
  } else {
    0
  }
}

spec fn lead_to_all(
  ranking: Ranking,
  y: u16,
  meshes: [Mesh],
  leads: [Lead],
  spans: [Span],
) -> Bool {
  every spot: Spot {
    if spot.label != land.outside {
      is_there = label_in(spans, ranking.pixel_of(spot.key).0) == spot.label
      owed(ranking, y, meshes, leads, spot) == Int(is_there and passes(ranking, y, meshes, spot))
    }
  }
}

spec fn Sieve.jump(self, y: u16, mesh: Mesh, from: Size) -> Int {
  from + @rows[y % tile_side].gaps[mesh.offset + from % tile_side]
}

proof fn jump_is_safe(sieve: Sieve, y: u16, meshes: [Mesh], label: Size, from: Size) {
  require label < meshes.size
  claim every spot: Spot {
    if spot.label == label and passes(sieve.ranking, y, meshes, spot) {
      sieve.rows[y % tile_side].lowest_rank < meshes[label].ranks
        and not (from <= sieve.ranking.pixel_of(spot.key).0 < sieve.jump(y, meshes[label], from))
    }
  } by {
    x = sieve.ranking.pixel_of(spot.key).0
    ranks = sieve.ranking.ranks_in_row(y)
    level = meshes[label].offset / tile_side
    prove ranks[(from % tile_side + x - from).floor_mod(tile_side)] < ranks_at(level)
  }
}

// The lead's first pixel, if it passes.
spec fn spot_at(sieve: Sieve, y: u16, meshes: [Mesh], lead: Lead) -> [Spot] {
  require lead.label < meshes.size

  key = sieve.ranking.key_at(lead.x, y)
  if (key >> 16) < meshes[lead.label].ranks { [Spot { key, label: lead.label }] } else { [] }
}

// What's left of the lead after that pixel, if anything is.
spec fn moved_on(sieve: Sieve, y: u16, meshes: [Mesh], lead: Lead) -> [Lead] {
  require lead.label < meshes.size

  next = sieve.jump(y, meshes[lead.label], Int(lead.x) + 1)
  if next < lead.end { [Lead { ..lead, x: u16(next) }] } else { [] }
}

proof fn step_loses_nothing(sieve: Sieve, y: u16, meshes: [Mesh], lead: Lead) {
  require lead.label < meshes.size, lead.x < lead.end
  claim every spot: Spot {
    spot_at(sieve, y, meshes, lead).count_of(spot)
        + owed(sieve.ranking, y, meshes, moved_on(sieve, y, meshes, lead), spot)
      == owed(sieve.ranking, y, meshes, [lead], spot)
  } by {
    keys_name_pixels(sieve.ranking, lead.x, y, spot.key)
    jump_is_safe(sieve, y, meshes, lead.label, Int(lead.x) + 1)
  }
}
