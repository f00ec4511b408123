// Works out how much light each lamp should give in each slot.
part proofs/raster

import parallel
import ./arcs { Angle, Arc, SlotCount, full_turn, half_turn, slot_width }
import ./color { Channel, Color, Light, full_light }
import ./picture { Picture, Run }
import ./rig { Direction, Rig }
import ./rings { Ring, Share }

pub type Threshold = u16 where it < full_light

// One lamp in one slot. Its light will seldom be a whole level, and the threshold, which is a
// fraction of a level, is added before rounding down.
pub data Cell { color: Color, threshold: Threshold }

// Returns a list for each slot, with a cell for each lamp.
pub fn render(hardware: Rig, lamp_rings: [Ring], image: Picture) -> List<List<Cell>> {
  claim result.size == hardware.slots
  claim every slot in result { slot.size == hardware.lamps.size }

  by_ring = parallel.filled_by(lamp_rings.size, index => {
    ring = lamp_rings[index]
    runs = image.runs(ring.radius)
    ring.lamps.map(lamp => {
      path = Sweep { start: hardware.lamps[lamp].angle, direction: hardware.direction }
      sweep_cells(runs, path, ring.share, Dither.new(hardware.slots, index))
    })
  })

  var by_lamp = List.filled(hardware.lamps.size, List<Cell>())
  for index, sweeps in take by_ring {
    for at, cells in take sweeps { by_lamp[lamp_rings[index].lamps[at]] = cells }
  }

  parallel.filled_by(hardware.slots, slot => by_lamp.map(cells => cells[slot]))
}

// A lamp's way around its ring, from one pulse to the next.
pub data Sweep { start: Angle, direction: Direction }

// Which millionth of a degree of the picture the lamp is passing, once it has traveled this far.
spec fn Sweep.position(self, travel: Int) -> Int {
  if @direction is :clockwise { @start + travel } else { @start - travel - 1 }
}

// Returns the part of the lamp's travel during which it's on an arc of the picture.
fn Sweep.travel_over(self, arc: Arc) -> Arc {
  claim every travel in 0..full_turn { result.has(travel) == arc.has(@position(travel)) }

  start = match @direction {
    :clockwise => arc.start - @start
    :counterclockwise => @start - arc.start - arc.length
  }

  Arc { start: arcs.normalize(start), length: arc.length }
}

// A lamp on the opposite arm paints the same arc, exactly half a turn later.
pub proof fn opposite_arms_agree(one: Sweep, other: Sweep, arc: Arc) {
  require one.direction == other.direction, (one.start - other.start).abs() == half_turn

  claim other.travel_over(arc).length == one.travel_over(arc).length
  claim (other.travel_over(arc).start - one.travel_over(arc).start).abs() == half_turn
}

// Where the stretch of the picture that a lamp passes in one slot begins. As in arcs.stet, the
// angle is multiplied by the number of slots, so the stretch is `slot_width` long.
spec fn Sweep.window(self, slot: Int, slots: Int) -> Int {
  turn = slots * slot_width
  from = @start * slots + slot_width * if @direction is :clockwise { slot } else { -slot - 1 }
  if from < 0 { from + turn } else if from >= turn { from - turn } else { from }
}

// How much of a window lies between the starting angle and another. The window may cross the
// starting angle.
spec fn part_before(window: Int, slots: Int, angle: Int) -> Int {
  beyond = max(window + slot_width - slots * slot_width, 0)
  min(max(angle * slots - window, 0), slot_width) + min(angle * slots, beyond)
}

spec fn part_within(window: Int, slots: Int, run: Run) -> Int {
  part_before(window, slots, run.end()) - part_before(window, slots, run.arc.start)
}

// Each run's light, times how much of the window it covers.
spec fn light_within(window: Int, slots: Int, runs: [Run], channel: Channel) -> Int {
  runs.sum(run => run.color.light(channel) * part_within(window, slots, run))
}

// Returns one color's light in each slot, times `slot_width`.
fn sweep_light(runs: [Run], sweep: Sweep, slots: SlotCount, channel: Channel) -> List<Int> {
  proved require picture.are_apart(runs)

  claim result.size == slots
  claim every slot in 0..slots {
    result[slot] == light_within(sweep.window(slot, slots), slots, runs, channel)
  }

  // With all the runs added, no slot has more than one slot's light.
  claim every slot in 0..slots { 0 <= result[slot] <= full_light * slot_width } by {
    light_is_bounded(sweep.window(slot, slots), slots, runs, channel)
  }

  var sums = List.filled(slots, 0)
  for at, run in runs {
    invariant sums.size == slots
    invariant every slot in 0..slots {
      sums[slot] == light_within(sweep.window(slot, slots), slots, runs[..at], channel)
    }

    arc = sweep.travel_over(run.arc)
    prove every slot in 0..slots {
      arcs.covered(slot, slots, arc) == part_within(sweep.window(slot, slots), slots, run)
    } by {
      travel_matches_window(sweep, slot, slots, run)
    }

    arcs.fill(edit sums, arc, run.color.light(channel))
  }

  sums
}

fn sweep_cells(runs: [Run], sweep: Sweep, share: Share, dither: Dither) -> List<Cell> {
  proved require picture.are_apart(runs)

  slots = dither.slots
  red = sweep_light(runs, sweep, slots, :red)
  green = sweep_light(runs, sweep, slots, :green)
  blue = sweep_light(runs, sweep, slots, :blue)

  // Thresholds go by the place in the picture, so that all the lamps on a ring round alike.
  first_place = sweep.start * slots / full_turn
  List.filled_by(slots, slot => {
    place = if sweep.direction is :clockwise { first_place + slot } else { first_place - slot - 1 }
    shown = Color {
      red: dimmed(red[slot], share),
      green: dimmed(green[slot], share),
      blue: dimmed(blue[slot], share),
    }

    Cell { color: shown, threshold: dither.threshold(place) }
  })
}

fn dimmed(filled: Int, share: Share) -> Light {
  light = F64(filled / slot_width) * share
  Light((light + 0.5).to_int() else panic("a share is from 0 to 1"))
}

// Near the hub, or with few bits, a lamp needs less than one level, so it's lit in some of the
// slots. One turn uses each of `slots` evenly spaced thresholds once. So the ring's total is right,
// and the pattern joins up at the starting angle.
type Dither { slots: SlotCount, stride: u16, offset: u16 }

fn Dither.new(slots: SlotCount, ring_index: Int) -> Dither {
  // Steps of the golden ratio put neighbors' thresholds far apart.
  var stride = slots * 618 / 1000
  while stride.gcd(slots) != 1 { stride += 1 }

  // If every ring rounded up in the same slot, there would be spokes, and peaks in the current.
  offset = ring_index * 414_214 % 1_000_000 * slots / 1_000_000
  Dither { slots, stride: u16(stride), offset: u16(offset) }
}

fn Dither.threshold(self, place: Int) -> Threshold {
  rank = (place * @stride + @offset).floor_mod(@slots)
  Threshold((2 * rank + 1) * full_light / (2 * @slots))
}
