// Works out how much light each lamp should give in each slot.
part proofs/raster

import parallel
import ./arcs { Angle, Arc, SlotCount, full_turn, half_turn, slot_width }
import ./color { Channel, Color, Light, full_light }
import ./dithering { Dither, Threshold }
import ./picture { Picture, Run }
import ./rig { Direction, Lamp, Rig }
import ./rings { Ring, Share }

// One lamp in one slot. Its light will seldom be a whole level, and the threshold decides which way
// it's rounded.
pub data Cell { color: Color, threshold: Threshold }

const unlit = Cell { color: Color { red: 0, green: 0, blue: 0 }, threshold: 0 }

// Whether two lamps both work, and are at one radius on opposite arms.
pub spec fn are_opposite(one: Lamp, other: Lamp) -> Bool {
  not one.is_dead
    and not other.is_dead
    and one.radius == other.radius
    and (one.angle - other.angle).abs() == half_turn
}

pub spec fn half_a_turn_after(slot: Int, slots: Int) -> Int {
  if 2 * slot < slots { slot + slots / 2 } else { slot - slots / 2 }
}

// Whether lamps on opposite arms are given the same thing, half a turn apart. With an odd number of
// slots this says nothing, since no slot begins half a turn after another.
pub spec fn arms_match<T: Exact>(lamps: [Lamp], slots: [List<T>]) -> Bool {
  (every slot in slots { slot.size == lamps.size }) and every a, one in lamps {
    every b, other in lamps {
      if slots.size % 2 == 0 and are_opposite(one, other) {
        every slot in 0..slots.size {
          identical(slots[slot][a], slots[half_a_turn_after(slot, slots.size)][b])
        }
      }
    }
  }
}

pub spec fn dead_are_unlit(lamps: [Lamp], slots: [List<Cell>]) -> Bool {
  every slot in slots {
    slot.size == lamps.size and every at, lamp in lamps {
      if lamp.is_dead { slot[at] == unlit }
    }
  }
}

// Whether these cells show what a lamp of the rig passes on a ring, dimmed by the ring's share.
pub spec fn is_painted(
  cells: [Cell],
  hardware: Rig,
  lamp: Size,
  ring: Ring,
  index: Int,
  image: Picture,
) -> Bool {
  lamp < hardware.lamps.size
    and are_cells_of(
      cells,
      Sweep { start: hardware.lamps[lamp].angle, direction: hardware.direction },
      image.runs(ring.radius),
      ring.share,
      Dither.new(hardware.slots, index),
    )
}

// Returns a list for each slot, with a cell for each lamp.
pub fn render(hardware: Rig, lamp_rings: [Ring], image: Picture) -> List<List<Cell>> {
  proved require every ring in lamp_rings { rings.is_whole(hardware.lamps, ring.lamps) }

  claim result.size == hardware.slots
  claim every slot in result { slot.size == hardware.lamps.size }
  claim arms_match(hardware.lamps, result)
  claim dead_are_unlit(hardware.lamps, result)

  // Each working lamp's place in the wiring order has what that lamp paints on its own ring.
  claim every lamp in 0..hardware.lamps.size {
    hardware.lamps[lamp].is_dead or any index, ring in lamp_rings {
      ring.lamps.has(Size(lamp))
        and is_painted(result.map(cells => cells[lamp]), hardware, Size(lamp), ring, index, image)
    }
  }

  by_ring = parallel.filled_by(lamp_rings.size, index => {
    ring_cells(hardware, lamp_rings[index], index, image)
  })

  by_slot(hardware, in_wiring_order(hardware, lamp_rings, by_ring))
}

// Returns a list for each of the ring's lamps, with a cell for each slot.
fn ring_cells(hardware: Rig, ring: Ring, index: Int, image: Picture) -> List<List<Cell>> {
  claim ring_matches(hardware.lamps, ring.lamps, result, hardware.slots)
  claim every at, lamp in ring.lamps { is_painted(result[at], hardware, lamp, ring, index, image) }

  runs = image.runs(ring.radius)
  dither = Dither.new(hardware.slots, index)
  sweeps = ring.lamps.map(lamp => sweep_cells(runs, Sweep.of(hardware, lamp), ring.share, dither))
  prove every a, one in ring.lamps {
    every b, other in ring.lamps {
      if are_opposite(hardware.lamps[one], hardware.lamps[other]) {
        sweeps_match(sweeps[a], sweeps[b])
      }
    }
  } by {
    opposite_cells_match(
      Sweep.of(hardware, one),
      Sweep.of(hardware, other),
      sweeps[a],
      sweeps[b],
      runs,
      ring.share,
      dither,
    )
  }

  sweeps
}

// Returns a list of cells for each lamp.
fn in_wiring_order(
  hardware: Rig,
  lamp_rings: [Ring],
  take by_ring: List<List<List<Cell>>>,
) -> List<List<Cell>> {
  proved require every ring in lamp_rings { rings.is_whole(hardware.lamps, ring.lamps) }
  proved require by_ring.size == lamp_rings.size
  proved require every at, ring in lamp_rings {
    ring_matches(hardware.lamps, ring.lamps, by_ring[at], hardware.slots)
  }

  claim lamps_match(hardware.lamps, result)
  claim every cells in result { cells.size <= hardware.slots }
  claim every lamp, cells in result {
    if hardware.lamps[lamp].is_dead { cells == List.filled(hardware.slots, unlit) }
  }

  claim every lamp, cells in result {
    hardware.lamps[lamp].is_dead or cells.is_empty() or any index, ring in lamp_rings {
      any at, position in ring.lamps { position == lamp and cells == (old by_ring)[index][at] }
    }
  }

  var by_lamp = hardware.lamps.map(lamp => {
    if lamp.is_dead { List.filled(hardware.slots, unlit) } else { List<Cell>() }
  })

  for index, sweeps in take by_ring { put_ring(edit by_lamp, lamp_rings[index].lamps, sweeps) }

  by_lamp
}

fn put_ring(edit by_lamp: [List<Cell>], positions: [Size], take sweeps: List<List<Cell>>) {
  proved require sweeps.size == positions.size

  claim every lamp, cells in by_lamp {
    if positions.has(lamp) {
      any at in 0..positions.size { positions[at] == lamp and cells == (old sweeps)[at] }
    } else {
      cells == (old by_lamp)[lamp]
    }
  }

  for at, cells in take sweeps { by_lamp[positions[at]] = cells }
}

fn by_slot(hardware: Rig, by_lamp: [List<Cell>]) -> List<List<Cell>> {
  proved require lamps_match(hardware.lamps, by_lamp)
  proved require every cells in by_lamp { cells.size <= hardware.slots }

  claim result.size == hardware.slots
  claim arms_match(hardware.lamps, result)
  claim every lamp, cells in by_lamp { result.map(slot => slot[lamp]) == cells }

  parallel.filled_by(hardware.slots, slot => by_lamp.map(cells => cells[slot]))
}

// A lamp's way around its ring, from one pulse to the next.
pub data Sweep { start: Angle, direction: Direction }

fn Sweep.of(hardware: Rig, lamp: Size) -> Sweep {
  Sweep { start: hardware.lamps[lamp].angle, direction: hardware.direction }
}

// Which millionth of a degree of the picture the lamp is passing, once it has traveled this far.
spec fn Sweep.position(self, travel: Int) -> Int {
  if @direction is :clockwise { @start + travel } else { @start - travel - 1 }
}

// Returns the part of the lamp's travel during which it's on an arc of the picture.
fn Sweep.travel_over(self, arc: Arc) -> Arc {
  claim every travel in 0..full_turn { result.has(travel) == arc.has(@position(travel)) }

  start = match @direction {
    :clockwise => arc.start - @start
    :counterclockwise => @start - arc.start - arc.length
  }

  Arc { start: arcs.normalize(start), length: arc.length }
}

// Where the stretch of the picture that a lamp passes in one slot begins. As in arcs.stet, the
// angle is multiplied by the number of slots, so the stretch is `slot_width` long.
spec fn Sweep.window(self, slot: Int, slots: Int) -> Int {
  turn = slots * slot_width
  from = @start * slots + slot_width * if @direction is :clockwise { slot } else { -slot - 1 }
  if from < 0 { from + turn } else if from >= turn { from - turn } else { from }
}

// How much of a window lies between the starting angle and another. The window may cross the
// starting angle.
spec fn part_before(window: Int, slots: Int, angle: Int) -> Int {
  beyond = max(window + slot_width - slots * slot_width, 0)
  min(max(angle * slots - window, 0), slot_width) + min(angle * slots, beyond)
}

spec fn part_within(window: Int, slots: Int, run: Run) -> Int {
  part_before(window, slots, run.end()) - part_before(window, slots, run.arc.start)
}

// Each run's light, times how much of the window it covers.
spec fn light_within(window: Int, slots: Int, runs: [Run], channel: Channel) -> Int {
  runs.sum(run => run.color.light(channel) * part_within(window, slots, run))
}

// Returns one color's light in each slot, times `slot_width`.
fn sweep_light(runs: [Run], sweep: Sweep, slots: SlotCount, channel: Channel) -> List<Int> {
  proved require picture.are_apart(runs)

  claim result.size == slots
  claim every slot in 0..slots {
    result[slot] == light_within(sweep.window(slot, slots), slots, runs, channel)
  }

  // With all the runs added, no slot has more than one slot's light.
  claim every slot in 0..slots { 0 <= result[slot] <= full_light * slot_width } by {
    light_is_bounded(sweep.window(slot, slots), slots, runs, channel)
  }

  var sums = List.filled(slots, 0)
  for at, run in runs {
    // Each slot has the light of the runs so far.
    invariant every slot in 0..slots {
      sums[slot] == light_within(sweep.window(slot, slots), slots, runs[..at], channel)
    }

    arc = sweep.travel_over(run.arc)
    prove every slot in 0..slots {
      arcs.covered(slot, slots, arc) == part_within(sweep.window(slot, slots), slots, run)
    } by {
      travel_matches_window(sweep, slot, slots, run)
    }

    arcs.fill(edit sums, arc, run.color.light(channel))
  }

  sums
}

spec fn are_cells_of(
  cells: [Cell],
  sweep: Sweep,
  runs: [Run],
  share: Share,
  dither: Dither,
) -> Bool {
  cells.size == dither.slots and every slot, cell in cells {
    is_cell_of(cell, sweep.window(slot, cells.size), runs, share, dither)
  }
}

// A cell depends on the stretch of the picture that it shows, and not on which lamp shows it.
spec fn is_cell_of(cell: Cell, window: Int, runs: [Run], share: Share, dither: Dither) -> Bool {
  0 <= window < dither.slots * slot_width
    and cell.threshold == dither.threshold(window / slot_width)
    and every channel: Channel {
      filled = light_within(window, dither.slots, runs, channel)
      0 <= filled <= full_light * slot_width and cell.color.light(channel) == dimmed(filled, share)
    }
}

fn sweep_cells(runs: [Run], sweep: Sweep, share: Share, dither: Dither) -> List<Cell> {
  proved require picture.are_apart(runs)

  claim are_cells_of(result, sweep, runs, share, dither)

  slots = dither.slots
  red = sweep_light(runs, sweep, slots, :red)
  green = sweep_light(runs, sweep, slots, :green)
  blue = sweep_light(runs, sweep, slots, :blue)

  // Thresholds go by the place in the picture, so that all the lamps on a ring round alike.
  first_place = sweep.start * slots / full_turn
  List.filled_by(slots, slot => {
    place = if sweep.direction is :clockwise { first_place + slot } else { first_place - slot - 1 }
    shown = Color {
      red: dimmed(red[slot], share),
      green: dimmed(green[slot], share),
      blue: dimmed(blue[slot], share),
    }

    Cell { color: shown, threshold: dither.threshold(place.floor_mod(slots)) }
  })
}

fn dimmed(filled: Int, share: Share) -> Light {
  require 0 <= filled <= full_light * slot_width

  claim never panics
  claim (F64(result) - F64(filled / slot_width) * share).abs() <= 0.500001

  light = F64(filled / slot_width) * share
  Light((light + 0.5).to_int() else panic("a share is from 0 to 1"))
}
