// The percentage of each slot that an arc covers.
fn percentages(slot_count: SlotCount, start_degrees: Int, length_degrees: Int) -> List<Int> {
  var slots = List.filled(slot_count, 0)
  fill(edit slots, Arc { start: start_degrees * degree, length: length_degrees * degree }, 100)
  slots.map(sum => sum / slot_width)
}

test percentages {
  4, 90, 90   => [0, 100, 0, 0]
  4, 45, 90   => [50, 50, 0, 0]
  4, 100, 9   => [0, 10, 0, 0]
  4, 100, 0   => [0, 0, 0, 0]
  4, 270, 90  => [0, 0, 0, 100]
  4, 270, 180 => [100, 0, 0, 100]
  4, 351, 18  => [10, 0, 0, 10]
  4, 45, 351  => [90, 100, 100, 100]
  4, 45, 360  => [100, 100, 100, 100]
  1, 270, 180 => [50]
}

type FewSlots = Int where 1 <= it <= 50

test "two arcs that make up a turn fill every slot exactly once" (arc: Arc, count: FewSlots) {
  var slots = List.filled(count, 0)
  rest = Arc { start: normalize(arc.start + arc.length), length: full_turn - arc.length }
  fill(edit slots, arc, 1)
  fill(edit slots, rest, 1)
  expect slots.all(sum => sum == slot_width)
}
