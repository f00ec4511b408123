// Lemmas about what a lamp passes in each slot, and about opposite arms.
part of raster

// The code moves each run into the lamp's travel, and the claims move each slot into the picture.
// Both give the same overlap.
proof fn travel_matches_window(sweep: Sweep, slot: Int, slots: SlotCount, run: Run) {
  require 0 <= slot < slots, run.end() <= full_turn

  claim arcs.covered(slot, slots, sweep.travel_over(run.arc))
    == part_within(sweep.window(slot, slots), slots, run)

  arc = sweep.travel_over(run.arc)
  (lamp, from, length) = (sweep.start * slots, run.arc.start * slots, run.arc.length * slots)
  prove (arc.start + arc.length) * slots == arc.start * slots + length
  if sweep.direction is :clockwise {
    prove arc.start == run.arc.start - sweep.start
      or arc.start == run.arc.start - sweep.start + full_turn
  } else {
    gap = sweep.start - run.arc.start - run.arc.length
    prove arc.start == gap or arc.start == gap + full_turn
  }
}

// Runs that are apart can't cover any part of a window twice.
proof fn light_is_bounded(window: Int, slots: SlotCount, runs: [Run], channel: Channel) {
  require 0 <= window < slots * slot_width, picture.are_apart(runs)

  claim 0 <= light_within(window, slots, runs, channel) <= full_light * slot_width

  light_so_far(window, slots, runs, channel, runs.size, full_turn)
}

proof fn light_so_far(
  window: Int,
  slots: SlotCount,
  runs: [Run],
  channel: Channel,
  count: Int,
  angle: Int,
) {
  require 0 <= window < slots * slot_width, picture.are_apart(runs), 0 <= count <= runs.size
  require 0 <= angle, count == 0 or runs[count - 1].end() <= angle
  decreases count

  claim 0
    <= light_within(window, slots, runs[..count], channel)
    <= full_light * part_before(window, slots, angle)

  if count > 0 {
    run = runs[count - 1]
    light_so_far(window, slots, runs, channel, count - 1, run.arc.start)
  }
}

// The next three say what `arms_match` does, at the stages before the cells are arranged by slot.
spec fn sweeps_match(one: [Cell], other: [Cell]) -> Bool {
  one.size == other.size and every slot in 0..one.size {
    if one.size % 2 == 0 { one[slot] == other[half_a_turn_after(slot, one.size)] }
  }
}

spec fn ring_matches(lamps: [Lamp], positions: [Size], sweeps: [List<Cell>], slots: Int) -> Bool {
  sweeps.size == positions.size
    and (every cells in sweeps { cells.size == slots })
    and (every position in positions { position < lamps.size })
    and every a, one in positions {
      every b, other in positions {
        if are_opposite(lamps[one], lamps[other]) { sweeps_match(sweeps[a], sweeps[b]) }
      }
    }
}

spec fn lamps_match(lamps: [Lamp], by_lamp: [List<Cell>]) -> Bool {
  by_lamp.size == lamps.size and every a, one in lamps {
    every b, other in lamps {
      if are_opposite(one, other) { sweeps_match(by_lamp[a], by_lamp[b]) }
    }
  }
}

proof fn opposite_cells_match(
  one: Sweep,
  other: Sweep,
  ones: [Cell],
  others: [Cell],
  runs: [Run],
  share: Share,
  dither: Dither,
) {
  require one.direction == other.direction
  require are_cells_of(ones, one, runs, share, dither),
    are_cells_of(others, other, runs, share, dither)

  claim if (one.start - other.start).abs() == half_turn { sweeps_match(ones, others) }

  slots = dither.slots
  if (one.start - other.start).abs() == half_turn and slots % 2 == 0 {
    prove every slot in 0..slots { ones[slot] == others[half_a_turn_after(slot, slots)] } by {
      later = half_a_turn_after(slot, slots)
      opposite_windows_match(one, other, slot, slots)
      prove ones[slot].color.light(:red) == others[later].color.light(:red)
      prove ones[slot].color.light(:green) == others[later].color.light(:green)
      prove ones[slot].color.light(:blue) == others[later].color.light(:blue)
    }
  }
}

proof fn opposite_windows_match(one: Sweep, other: Sweep, slot: Int, slots: SlotCount) {
  require one.direction == other.direction, (one.start - other.start).abs() == half_turn
  require slots % 2 == 0, 0 <= slot < slots

  claim one.window(slot, slots) == other.window(half_a_turn_after(slot, slots), slots)

  prove 0 <= one.start * slots < slots * slot_width
    and 0 <= other.start * slots < slots * slot_width
}
