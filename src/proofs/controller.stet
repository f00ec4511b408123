// The arithmetic behind the claim about the tilt.
part of controller

// Two things that move steadily are furthest apart at one end, but for rounding.
proof fn drift_is_between_ends(
  lead: Int,
  distance: Int,
  expected: Int,
  whole: Int,
  turn: Int,
  now: Int,
  end: Int,
  most: Int,
) {
  require distance >= 0, whole >= 0, expected >= 1, turn >= 1, 0 <= now <= end
  require lead.abs() <= most, (lead + distance * end / expected - whole * end / turn).abs() <= most

  claim (lead + distance * now / expected - whole * now / turn).abs() <= most + 1

  // Multiplying by both divisors leaves nothing to round.
  (scale, rate) = (expected * turn, distance * turn - whole * expected)
  (drift_now, drift_end) =
    (distance * now / expected - whole * now / turn, distance * end / expected - whole * end / turn)
  rounding_is_small(distance * now, expected, whole * now, turn)
  rounding_is_small(distance * end, expected, whole * end, turn)
  prove (drift_now * scale - rate * now).abs() < scale
  prove (drift_end * scale - rate * end).abs() < scale
  prove min(0, rate * end) <= rate * now <= max(0, rate * end)
  prove (min(0, drift_end) - 2) * scale < drift_now * scale < (max(0, drift_end) + 2) * scale
  prove min(0, drift_end) - 2 < drift_now < max(0, drift_end) + 2
}

proof fn rounding_is_small(a: Int, b: Int, c: Int, d: Int) {
  require a >= 0, c >= 0, b >= 1, d >= 1

  claim ((a / b - c / d) * (b * d) - (a * d - c * b)).abs() < b * d

  prove 0 <= a % b * d < b * d and 0 <= c % d * b < b * d
}

proof fn close_steps_are_close_slots(shown: Int, arm: Int, slots: Int, most: Int) {
  require slots >= 1,
    0 <= arm.floor_div(steps_per_slot) < slots,
    0 <= most,
    (shown - arm).abs() <= most + 1

  claim (
    slots_apart(
      shown.floor_div(steps_per_slot).floor_mod(slots),
      arm.floor_div(steps_per_slot),
      slots,
    ) - 1
  ) * steps_per_slot <= min(most, slots * steps_per_slot / 2)

  (played, upright) = (shown.floor_div(steps_per_slot), arm.floor_div(steps_per_slot))
  laps = played.floor_div(slots)
  prove played.floor_mod(slots) == played - laps * slots
  prove laps == 0 or laps * slots >= slots or laps * slots <= -slots
  prove slots_apart(played.floor_mod(slots), upright, slots) <= (played - upright).abs()
}

proof fn angle_covers_steps(steps: Int, slots: Int) {
  require slots >= 1, steps >= 0

  claim steps * full_turn
    <= (steps * full_turn).ceil_div(slots * steps_per_slot) * slots * steps_per_slot
}
