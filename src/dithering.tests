type FewSlots = Int where 1 <= it <= 24

test "a turn uses evenly spaced thresholds, once each" (slots: FewSlots, ring_index: u16) {
  dither = Dither.new(slots, ring_index)
  ranks = List.filled_by(slots, place => Int(dither.threshold(place)) * slots / full_light)
  expect ranks.sorted() == List.filled_by(slots, rank => rank)
}

test "with many slots, the thresholds are still evenly spaced" {
  slots = each(720, 30_030, 32_768, 65_521, 65_535)
  dither = Dither.new(slots, each(0, 65_534))
  for rank, threshold in List.filled_by(slots, place => dither.threshold(place)).sorted() {
    expect (F64(threshold) - (F64(rank) + 0.5) / F64(slots) * F64(full_light)).abs() < 1.0
  }
}

// Starts with every place rounded up, and takes them away from the lowest threshold to the highest.
fn expect_always_spread(slots: SlotCount, ring_index: Int) {
  dither = Dither.new(slots, ring_index)
  var step_to = List.filled(slots, 1), step_from = List.filled(slots, 1), longest = 1
  order = List.filled_by(slots, place => place).sorted_by(place => dither.rank(place))
  for gone, place in order {
    expect longest * (slots - gone) <= 4 * slots
    (before, after) = (place - step_to[place], place + step_from[place])
    step_from[before.floor_mod(slots)] = after - before
    step_to[after.floor_mod(slots)] = after - before
    longest = max(longest, after - before)
  }
}

test "however many slots are rounded up, they're spread around the ring" {
  for slots in 1..=1100 { expect_always_spread(slots, slots % 7) }
  for slots in [2048, 4096, 8192, 42_264, 65_535] { expect_always_spread(slots, 65_534) }
}

test "a spread pattern is found for every number of slots" {
  for slots in 1..=arcs.max_slots { expect Dither.new(slots, 0).is_spread() }
}
