// Turns amounts of light into the levels that lamps are set to, within the current limit.
//
// One gain dims the whole picture. Dimming only the heavy slots would leave dark wedges in it.
import parallel
import ./color { Light, full_light }
import ./dithering { Threshold }
import ./raster { Cell }
import ./rig { Rig }

pub data Levels { red: u8, green: u8, blue: u8 }

// The level that full light is given, in 256ths of a level.
pub type Gain = u16 where it <= 255 * 256

pub data Dimmed { gain: Gain, slots: List<List<Levels>> }

pub fn full_gain(hardware: Rig) -> Gain {
  // Full light gets the highest level that the bits can hold.
  claim result == ((1 << hardware.bits) - 1) * 256

  Gain(hardware.top_level() * 256)
}

// A slot's current is every lamp's idle current, plus a part of the channel current for each level.
// Both sides are multiplied by the top level, so that nothing is rounded.
spec fn draws_at_most(hardware: Rig, slot: [Levels], microamps: Int) -> Bool {
  supply = hardware.supply
  top = (1 << hardware.bits) - 1
  lit = slot.sum(lamp => Int(lamp.red) + Int(lamp.green) + Int(lamp.blue))
  hardware.lamps.size * supply.idle * top + lit * supply.channel <= microamps * top
}

pub spec fn is_within_limit(hardware: Rig, slot: [Levels]) -> Bool {
  draws_at_most(hardware, slot, hardware.supply.limit)
}

// A level with too many bits would spill into its neighbor's when they're packed.
pub spec fn fits_bits(hardware: Rig, slot: [Levels]) -> Bool {
  every lamp in slot {
    max(lamp.red, max(lamp.green, lamp.blue)) < 1 << hardware.bits
  }
}

pub spec fn dead_are_dark(hardware: Rig, slot: [Levels]) -> Bool {
  slot.size == hardware.lamps.size and every at, lamp in slot {
    if hardware.lamps[at].is_dead { lamp.red == 0 and lamp.green == 0 and lamp.blue == 0 }
  }
}

// A level is less than one level from being in proportion to its light.
spec fn is_in_proportion(level: Int, light: Int, gain: Int) -> Bool {
  (level * 256 * full_light - light * gain).abs() < 256 * full_light
}

spec fn shows(lamp: Levels, cell: Cell, gain: Gain) -> Bool {
  is_in_proportion(lamp.red, cell.color.red, gain)
    and is_in_proportion(lamp.green, cell.color.green, gain)
    and is_in_proportion(lamp.blue, cell.color.blue, gain)
}

pub fn dim(hardware: Rig, slots: [List<Cell>]) -> Dimmed {
  claim every slot in result.slots { is_within_limit(hardware, slot) }
  claim every slot in result.slots { fits_bits(hardware, slot) }
  claim if raster.arms_match(hardware.lamps, slots) {
    raster.arms_match(hardware.lamps, result.slots)
  }

  claim if raster.dead_are_unlit(hardware.lamps, slots) {
    every slot in result.slots { dead_are_dark(hardware, slot) }
  }

  // Every slot is the picture's, at one gain, and any more gain would put some slot over the limit.
  claim result.slots.size == slots.size
  claim every at, cells in slots { result.slots[at] == slot_levels(cells, result.gain) }
  claim every at, cells in slots {
    every lamp, cell in cells { shows(result.slots[at][lamp], cell, result.gain) }
  }

  claim result.gain <= full_gain(hardware)
  claim if result.gain < full_gain(hardware) {
    any cells in slots {
      not is_within_limit(hardware, slot_levels(cells, Gain(result.gain + 1)))
    }
  }

  gain = highest_gain(slots, full_gain(hardware), level_budget(hardware))
  Dimmed { gain, slots: parallel.map(slots, cells => slot_levels(cells, gain)) }
}

// How many levels the lamps may have between them in one slot.
fn level_budget(hardware: Rig) -> Size {
  supply = hardware.supply
  (supply.limit - hardware.lamps.size * supply.idle) * hardware.top_level() / supply.channel
}

// Lowering the gain never adds to a slot's load, so the slots that have been passed still fit, and
// most slots are added up just once.
fn highest_gain(slots: [List<Cell>], most: Gain, budget: Size) -> Gain {
  claim result <= most
  claim every cells in slots { load(cells, result) <= budget }
  claim if result < most {
    any cells in slots { load(cells, Gain(result + 1)) > budget }
  }

  var gain = most
  for at, cells in slots {
    invariant every passed in slots[..at] { load(passed, gain) <= budget }

    if load(cells, gain) > budget {
      lower = lower_gain(cells, gain, budget)
      prove every passed in slots[..at] { load(passed, lower) <= budget } by {
        load_rises_with_gain(passed, lower, gain)
      }

      gain = lower
    }
  }

  gain
}

proof fn load_rises_with_gain(cells: [Cell], low: Gain, high: Gain) {
  require low <= high

  claim load(cells, low) <= load(cells, high)
}

fn lower_gain(cells: [Cell], too_high: Gain, budget: Size) -> Gain {
  proved require load(cells, too_high) > budget

  claim result < too_high
  claim load(cells, result) <= budget < load(cells, Gain(result + 1))

  var low: Gain = 0, high = too_high
  while high - low > 1 {
    middle = low + (high - low) / 2
    if load(cells, middle) <= budget { low = middle } else { high = middle }
  }

  low
}

fn load(cells: [Cell], gain: Gain) -> Int { cells.sum(cell => levels(cell, gain).total()) }

fn Levels.total(self) -> Int { Int(@red) + Int(@green) + Int(@blue) }

fn slot_levels(cells: [Cell], gain: Gain) -> List<Levels> { cells.map(cell => levels(cell, gain)) }

fn levels(cell: Cell, gain: Gain) -> Levels {
  Levels {
    red: level(cell.color.red, cell.threshold, gain),
    green: level(cell.color.green, cell.threshold, gain),
    blue: level(cell.color.blue, cell.threshold, gain),
  }
}

fn level(light: Light, threshold: Threshold, gain: Gain) -> u8 {
  // Black is always dark, and no level is too large for the lamp's bits.
  claim if light == 0 or gain == 0 { result == 0 }
  claim Int(result) * 256 < Int(gain) + 256
  claim is_in_proportion(result, light, gain)

  u8((u32(light) * u32(gain) + u32(threshold) * 256) / (256 * full_light))
}

// The current of the heaviest slot, rounded up.
pub fn peak_microamps(hardware: Rig, slots: [List<Levels>]) -> Int {
  claim if every slot in slots { is_within_limit(hardware, slot) } {
    result <= hardware.supply.limit
  }

  claim every slot in slots { draws_at_most(hardware, slot, result) }

  var most = 0
  for slot in slots { most = max(most, slot.sum(lamp => lamp.total())) }
  lit = (most * hardware.supply.channel).ceil_div(hardware.top_level())
  hardware.lamps.size * hardware.supply.idle + lit
}
