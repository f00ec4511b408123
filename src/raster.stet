// Works out how much light each lamp should give in each slot.
import parallel
import ./arcs { Angle, Arc, SlotCount, full_turn, half_turn }
import ./color { Color, Light, full_light }
import ./picture { Picture, Run }
import ./rig { Direction, Rig }
import ./rings { Ring, Share }

pub type Threshold = u16 where it < full_light

// One lamp in one slot. Its light will seldom be a whole level, and the threshold, which is a
// fraction of a level, is added before rounding down.
pub data Cell { color: Color, threshold: Threshold }

// Returns a list for each slot, with a cell for each lamp.
pub fn render(hardware: Rig, lamp_rings: [Ring], image: Picture) -> List<List<Cell>> {
  claim result.size == hardware.slots
  claim every slot in result { slot.size == hardware.lamps.size }

  by_ring = parallel.filled_by(lamp_rings.size, index => {
    ring = lamp_rings[index]
    runs = image.runs(ring.radius)
    ring.lamps.map(lamp => {
      path = Sweep { start: hardware.lamps[lamp].angle, direction: hardware.direction }
      sweep_cells(runs, path, ring.share, Dither.new(hardware.slots, index))
    })
  })

  var by_lamp = List.filled(hardware.lamps.size, List<Cell>())
  for index, sweeps in take by_ring {
    for at, cells in take sweeps { by_lamp[lamp_rings[index].lamps[at]] = cells }
  }

  parallel.filled_by(hardware.slots, slot => by_lamp.map(cells => cells[slot]))
}

// A lamp's way around its ring, from one pulse to the next.
pub data Sweep { start: Angle, direction: Direction }

// Which millionth of a degree of the picture the lamp is passing, once it has traveled this far.
spec fn Sweep.position(self, travel: Int) -> Int {
  if @direction is :clockwise { @start + travel } else { @start - travel - 1 }
}

// Returns the part of the lamp's travel during which it's on an arc of the picture.
fn Sweep.travel_over(self, arc: Arc) -> Arc {
  claim every travel in 0..full_turn { result.has(travel) == arc.has(@position(travel)) }

  start = match @direction {
    :clockwise => arc.start - @start
    :counterclockwise => @start - arc.start - arc.length
  }

  Arc { start: arcs.normalize(start), length: arc.length }
}

// A lamp on the opposite arm paints the same arc, exactly half a turn later.
pub proof fn opposite_arms_agree(one: Sweep, other: Sweep, arc: Arc) {
  require one.direction == other.direction, (one.start - other.start).abs() == half_turn

  claim other.travel_over(arc).length == one.travel_over(arc).length
  claim (other.travel_over(arc).start - one.travel_over(arc).start).abs() == half_turn
}

fn sweep_cells(runs: [Run], sweep: Sweep, share: Share, dither: Dither) -> List<Cell> {
  slots = dither.slots
  var red = List.filled(slots, 0), green = List.filled(slots, 0), blue = List.filled(slots, 0)
  for run in runs {
    arc = sweep.travel_over(run.arc)
    arcs.fill(edit red, arc, run.color.red)
    arcs.fill(edit green, arc, run.color.green)
    arcs.fill(edit blue, arc, run.color.blue)
  }

  // Thresholds go by the place in the picture, so that all the lamps on a ring round alike.
  first_place = sweep.start * slots / full_turn
  List.filled_by(slots, slot => {
    place = if sweep.direction is :clockwise { first_place + slot } else { first_place - slot - 1 }
    shown = Color {
      red: dimmed(red[slot], share),
      green: dimmed(green[slot], share),
      blue: dimmed(blue[slot], share),
    }

    Cell { color: shown, threshold: dither.threshold(place) }
  })
}

fn dimmed(filled: Int, share: Share) -> Light {
  light = F64(filled / arcs.slot_width) * share
  Light((light + 0.5).to_int() else panic("a share is from 0 to 1"))
}

// Near the hub, or with few bits, a lamp needs less than one level, so it's lit in some of the
// slots. One turn uses each of `slots` evenly spaced thresholds once. So the ring's total is right,
// and the pattern joins up at the starting angle.
type Dither { slots: SlotCount, stride: u16, offset: u16 }

fn Dither.new(slots: SlotCount, ring_index: Int) -> Dither {
  // Steps of the golden ratio put neighbors' thresholds far apart.
  var stride = slots * 618 / 1000
  while stride.gcd(slots) != 1 { stride += 1 }

  // If every ring rounded up in the same slot, there would be spokes, and peaks in the current.
  offset = ring_index * 414_214 % 1_000_000 * slots / 1_000_000
  Dither { slots, stride: u16(stride), offset: u16(offset) }
}

fn Dither.threshold(self, place: Int) -> Threshold {
  rank = (place * @stride + @offset).floor_mod(@slots)
  Threshold((2 * rank + 1) * full_light / (2 * @slots))
}
