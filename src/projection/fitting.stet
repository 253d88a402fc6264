// Chooses the projection that fits the districts to a map of a given size.
part of projection

// `parts` are the bounds of the districts' shapes.
pub fn fit(parts: [Bounds], units: Units, size: MapSize) -> Projection {
  if units is :degrees and not parts.all(part => part.is_on_earth()) { fail Problem.not_degrees }

  var bounds = union(parts, 0.0), surface = Surface.plane, is_wide = false
  if units is :degrees {
    // Districts on both sides of the 180th meridian are joined there.
    joined = union(parts, 360.0)
    if joined.width() < 180.0 <= bounds.width() { bounds = joined }
    is_wide = bounds.width() >= 180.0
    surface = :globe(((bounds.low.y + bounds.high.y) / 2.0).to_radians().cos())
  }

  flat = Bounds { low: surface.flatten(bounds.low), high: surface.flatten(bounds.high) }
  steps_per_unit = F64(size * steps_per_pixel) / max(flat.width(), flat.height())
  has_area = min(flat.width(), flat.height()) > 0.0 and 0.0 < steps_per_unit < F64.infinity()
  if not has_area { fail Problem.no_area }

  margin = size / 40 + 1
  frame = Frame {
    width: to_steps(flat.width() * steps_per_unit).ceil_div(steps_per_pixel) + 2 * margin,
    height: to_steps(flat.height() * steps_per_unit).ceil_div(steps_per_pixel) + 2 * margin,
  }

  Projection {
    frame,
    surface,
    corner: Position { x: flat.low.x, y: flat.high.y },
    steps_per_unit,
    margin,
    is_wide,
    max_rise: surface.max_rise(steps_per_unit),
    scale_error: surface.scale_error(flat),
  }
}

// Returns the bounds of all the parts, once `western_lap` is added to those that lie west of 0.
fn union(parts: [Bounds], western_lap: F64) -> Bounds {
  var whole: Bounds? = none
  for part in parts {
    lap = if part.is_western() { western_lap } else { 0.0 }
    moved = Bounds { low: moved_east(part.low, lap), high: moved_east(part.high, lap) }
    whole = moved.joined(whole)
  }

  whole else fail Problem.no_area
}

fn moved_east(position: Position, degrees: F64) -> Position {
  Position { x: position.x + degrees, y: position.y }
}
