// Chooses a ring for each row of the font, so that no stroke of bent words falls between two.
import ./font { Row, capital_height }
import ./rig { Micrometers, are_rising }
import ./rings { Ring, radii_of }

// Words over the hub have their tops outward, and words under it have them toward the hub.
pub type Side = over | under

// Each row of a capital needs a ring of its own.
pub const fewest_rings = capital_height + 1

// The radii here are those of rings.
pub type Problem =
  | reversed
  | too_few_rings(count: Int, inner: Micrometers, outer: Micrometers)
  | too_close(inner: Micrometers, outer: Micrometers)

// Capitals run between the rings at the positions `first` and `last`, counting from the hub.
pub type Rows { lamp_rings: [Ring], pub readonly side: Side, first: Size, last: Size }
  where first + capital_height <= last < lamp_rings.size

// Whether no ring is nearer to the wanted radius than the chosen one, or as near and further out.
spec fn is_nearest(lamp_rings: [Ring], wanted: Int, chosen: Int) -> Bool {
  every ring in lamp_rings {
    (apart, least) = ((ring.radius - wanted).abs(), (chosen - wanted).abs())
    apart > least or (apart == least and ring.radius <= chosen)
  }
}

// Whether two rows are on rings that are at least a quarter of a lamp's width apart.
spec fn Rows.are_far_enough(self, lower: Row, higher: Row, lamp_width: Int) -> Bool {
  @radius(lower) is some(low)
    and @radius(higher) is some(high)
    and 4 * (high - low).abs() >= lamp_width
}

// Whether that's so for every two of the capitals' seven rows.
spec fn Rows.are_all_far_enough(self, lamp_width: Int) -> Bool {
  every higher in 1..7 {
    every lower in 0..higher { @are_far_enough(lower, higher, lamp_width) }
  }
}

// Whether there are seven rings or more from the one nearest `inner` to the one nearest `outer`,
// and the rows on them are far enough apart.
spec fn can_hold_capitals(
  lamp_rings: [Ring],
  lamp_width: Int,
  side: Side,
  inner: Micrometers,
  outer: Micrometers,
) -> Bool {
  require lamp_rings.size > 0 and are_rising(radii_of(lamp_rings))

  (first, last) = (nearest(lamp_rings, inner), nearest(lamp_rings, outer))
  last - first + 1 >= 7 and Rows { lamp_rings, side, first, last }.are_all_far_enough(lamp_width)
}

// `inner` and `outer` are the radii that were asked for, and each moves to the nearest ring.
pub fn between(
  lamp_rings: [Ring],
  lamp_width: Micrometers,
  side: Side,
  inner: Micrometers,
  outer: Micrometers,
) -> Rows {
  proved require lamp_rings.size > 0 and are_rising(radii_of(lamp_rings))

  claim fails
    == (inner > outer or not can_hold_capitals(lamp_rings, lamp_width, side, inner, outer))

  claim if succeeds {
    identical(result.lamp_rings, lamp_rings)
      and result.side == side
      and is_nearest(lamp_rings, inner, result.inner_radius())
      and is_nearest(lamp_rings, outer, result.outer_radius())
  }

  claim if succeeds { result.are_all_far_enough(lamp_width) }

  if inner > outer { fail Problem.reversed }
  (first, last) = (nearest(lamp_rings, inner), nearest(lamp_rings, outer))
  count = last - first + 1
  if count < fewest_rings {
    fail Problem.too_few_rings(count, lamp_rings[first].radius, lamp_rings[last].radius)
  }

  font_rows = Rows { lamp_rings, side, first, last }
  font_rows.refuse_close_rows(lamp_width)
  font_rows
}

// Rows on rings that nearly coincide would run together, so that a B looks like an O.
fn Rows.refuse_close_rows(self, lamp_width: Micrometers) {
  proved require are_rising(radii_of(@lamp_rings))

  claim fails == not @are_all_far_enough(lamp_width)

  for row in 0..capital_height {
    invariant every higher in 1..row + 1 {
      every lower in 0..higher { @are_far_enough(lower, higher, lamp_width) }
    }

    (some(one), some(next)) =
      (@radius(row), @radius(row + 1)) else panic("only a tail can lack a ring")
    if 4 * (next - one).abs() < lamp_width {
      fail Problem.too_close(min(one, next), max(one, next))
    }

    // The rows below this one are further still from the next.
    proof rows_are_in_order(self, row, row + 1)
    prove every lower in 0..row { @are_far_enough(lower, row + 1, lamp_width) } by {
      rows_are_in_order(self, lower, row)
    }
  }
}

// Returns the position of the nearest ring, or of the outer one on a tie.
fn nearest(lamp_rings: [Ring], radius: Micrometers) -> Size {
  proved require lamp_rings.size > 0 and are_rising(radii_of(lamp_rings))

  claim result < lamp_rings.size and is_nearest(lamp_rings, radius, lamp_rings[result].radius)

  above = lamp_rings.partition_point(ring => ring.radius < radius)
  if above == 0 { return 0 }
  if above == lamp_rings.size { return above - 1 }
  is_nearer_below = radius - lamp_rings[above - 1].radius < lamp_rings[above].radius - radius
  if is_nearer_below { above - 1 } else { above }
}

pub fn Rows.inner_radius(self) -> Micrometers { @lamp_rings[@first].radius }
pub fn Rows.outer_radius(self) -> Micrometers { @lamp_rings[@last].radius }

pub spec fn Rows.has_ring(self, radius: Int) -> Bool {
  any ring in @lamp_rings { ring.radius == radius }
}

// Returns none for a row of a tail that would hang beyond the last ring.
pub fn Rows.radius(self, row: Row) -> Micrometers? {
  claim if result is some(radius) { @has_ring(radius) } else { row < 0 }
  claim if row == 0 {
    result == if @side is :over { @inner_radius() } else { @outer_radius() }
  }

  claim if row == 6 {
    result == if @side is :over { @outer_radius() } else { @inner_radius() }
  }

  steps = (row * (@last - @first) + capital_height / 2).floor_div(capital_height)
  position = match @side {
    :over => @first + steps
    :under => @last - steps
  }

  @lamp_rings.get(position)?.radius
}

// No two rows share a ring or change places, so no stroke collapses or turns over.
pub proof fn rows_are_in_order(font_rows: Rows, lower: Row, higher: Row) {
  require lower < higher, are_rising(radii_of(font_rows.lamp_rings))

  claim if font_rows.radius(lower) is some(low) and font_rows.radius(higher) is some(high) {
    if font_rows.side is :over { low < high } else { low > high }
  }
}
