// The arithmetic behind the claim about the tilt.
part of controller

// Two things that move steadily are furthest apart at one end, but for rounding.
proof fn drift_is_between_ends(
  lead: Int,
  distance: Int,
  expected: Int,
  whole: Int,
  turn: Int,
  now: Int,
  end: Int,
  most: Int,
) {
  require distance >= 0, whole >= 0, expected >= 1, turn >= 1, 0 <= now <= end
  require lead.abs() <= most, (lead + distance * end / expected - whole * end / turn).abs() <= most

  claim (lead + distance * now / expected - whole * now / turn).abs() <= most + 1

  // Multiplying by both divisors leaves nothing to round.
  (scale, rate) = (expected * turn, distance * turn - whole * expected)
  (drift_now, drift_end) =
    (distance * now / expected - whole * now / turn, distance * end / expected - whole * end / turn)
  rounding_is_small(distance * now, expected, whole * now, turn)
  rounding_is_small(distance * end, expected, whole * end, turn)
  prove min(0, rate * end) <= rate * now <= max(0, rate * end)
  prove (min(0, drift_end) - 2) * scale < drift_now * scale < (max(0, drift_end) + 2) * scale
}

proof fn rounding_is_small(a: Int, b: Int, c: Int, d: Int) {
  require a >= 0, c >= 0, b >= 1, d >= 1

  claim ((a / b - c / d) * (b * d) - (a * d - c * b)).abs() < b * d
}
