// Chooses a ring for each row of the font, so that no stroke of bent words falls between two.
import ./font { Row, capital_height }
import ./rig { Micrometers }
import ./rings { Ring }

// Words over the hub have their tops outward, and words under it have them toward the hub.
pub type Side = over | under

// Each row of a capital needs a ring of its own.
pub const fewest_rings = capital_height + 1

pub type Problem = reversed | too_few_rings(count: Int, inner: Micrometers, outer: Micrometers)

// `inner` and `outer` are the positions, among the rings, of the two that capitals run between.
pub type Rows { lamp_rings: [Ring], pub readonly side: Side, inner: Size, outer: Size }
  where inner + capital_height <= outer < lamp_rings.size

// The rings go from the hub outward.
pub fn between(lamp_rings: [Ring], side: Side, inner: Micrometers, outer: Micrometers) -> Rows {
  require lamp_rings.size > 0

  if inner > outer { fail Problem.reversed }
  (first, last) = (nearest(lamp_rings, inner), nearest(lamp_rings, outer))
  count = last - first + 1
  if count < fewest_rings {
    fail Problem.too_few_rings(count, lamp_rings[first].radius, lamp_rings[last].radius)
  }

  Rows { lamp_rings, side, inner: first, outer: last }
}

// Returns the position of the nearest ring, or of the outer one on a tie.
fn nearest(lamp_rings: [Ring], radius: Micrometers) -> Size {
  require lamp_rings.size > 0

  above = lamp_rings.partition_point(ring => ring.radius < radius)
  if above == 0 { return 0 }
  if above == lamp_rings.size { return above - 1 }
  is_nearer_below = radius - lamp_rings[above - 1].radius < lamp_rings[above].radius - radius
  if is_nearer_below { above - 1 } else { above }
}

pub fn Rows.inner_radius(self) -> Micrometers { @lamp_rings[@inner].radius }
pub fn Rows.outer_radius(self) -> Micrometers { @lamp_rings[@outer].radius }

// Returns none for a row of a tail that would hang beyond the last ring.
pub fn Rows.radius(self, row: Row) -> Micrometers? {
  steps = (row * (@outer - @inner) + capital_height / 2).floor_div(capital_height)
  position = match @side {
    :over => @inner + steps
    :under => @outer - steps
  }

  @lamp_rings.get(position)?.radius
}
