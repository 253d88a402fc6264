// Works out an inset's scale to the nearest tenth, with its floats' error in mind.
part of projection

// The most that a scale is nudged up before it's rounded, in tenths. So where floats barely tell a
// map's sides apart, a scale that's plainly under a half still goes down.
const max_nudge = 0.001

// The same land has the square of this times its area on the other, at any latitude. It's to the
// nearest tenth, and a half goes up even if the floats have fallen just short of it.
pub fn Projection.scale_against(self, other: Projection) -> F64 {
  tenths = @steps_per_unit / other.steps_per_unit * 10.0
  nudge = min(tenths * (@scale_error + other.scale_error), max_nudge)
  (tenths + nudge).round() / 10.0
}

// A side is the difference of two floats, so its error goes by how far those are from 0. On the
// globe, they've been through angles of up to a full circle.
fn Surface.scale_error(self, flat: Bounds) -> F64 {
  reach = match self {
    :plane => max(max(-flat.low.x, flat.high.x), max(-flat.low.y, flat.high.y))
    :globe(stretch) => 360.0.to_radians() / stretch
  }

  4.0 * F64.epsilon() * reach / max(flat.width(), flat.height())
}
