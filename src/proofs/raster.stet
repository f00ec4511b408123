// Lemmas about what a lamp passes in each slot.
part of raster

// The code moves each run into the lamp's travel, and the claims move each slot into the picture.
// Both give the same overlap.
proof fn travel_matches_window(sweep: Sweep, slot: Int, slots: SlotCount, run: Run) {
  require 0 <= slot < slots, run.end() <= full_turn

  claim arcs.covered(slot, slots, sweep.travel_over(run.arc))
    == part_within(sweep.window(slot, slots), slots, run)

  arc = sweep.travel_over(run.arc)
  (lamp, from, length) = (sweep.start * slots, run.arc.start * slots, run.arc.length * slots)
  turn = slots * slot_width
  prove 0 <= lamp < turn and 0 <= from < turn and 0 <= length and from + length <= turn
  prove run.end() * slots == from + length
  prove (arc.start + arc.length) * slots == arc.start * slots + length
  prove 0 <= arc.start * slots < turn
  if sweep.direction is :clockwise {
    prove arc.start == run.arc.start - sweep.start
      or arc.start == run.arc.start - sweep.start + full_turn
    prove arc.start * slots == from - lamp or arc.start * slots == from - lamp + turn
  } else {
    gap = sweep.start - run.arc.start - run.arc.length
    prove arc.start == gap or arc.start == gap + full_turn
    prove arc.start * slots == lamp - from - length
      or arc.start * slots == lamp - from - length + turn
  }
}

// Runs that are apart can't cover any part of a window twice.
proof fn light_is_bounded(window: Int, slots: SlotCount, runs: [Run], channel: Channel) {
  require 0 <= window < slots * slot_width, picture.are_apart(runs)

  claim 0 <= light_within(window, slots, runs, channel) <= full_light * slot_width

  light_so_far(window, slots, runs, channel, runs.size, full_turn)
}

proof fn light_so_far(
  window: Int,
  slots: SlotCount,
  runs: [Run],
  channel: Channel,
  count: Int,
  angle: Int,
) {
  require 0 <= window < slots * slot_width, picture.are_apart(runs), 0 <= count <= runs.size
  require 0 <= angle, count == 0 or runs[count - 1].end() <= angle
  decreases count

  claim 0
    <= light_within(window, slots, runs[..count], channel)
    <= full_light * part_before(window, slots, angle)

  if count > 0 {
    run = runs[count - 1]
    light_so_far(window, slots, runs, channel, count - 1, run.arc.start)
    prove run.arc.start * slots <= run.end() * slots <= angle * slots
    part = part_within(window, slots, run)
    prove part >= 0
    prove 0 <= run.color.light(channel) * part <= full_light * part
    prove light_within(window, slots, runs[..count], channel)
      == light_within(window, slots, runs[..count - 1], channel) + run.color.light(channel) * part
  }
}
