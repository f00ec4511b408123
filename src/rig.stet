// The hardware: where the lamps are, what they draw, and how fast they may turn.
import ./arcs { Angle, SlotCount }
import ./source { Line, Mistake }

// The slot table's header has 16 bits for this count.
pub const max_lamps = 65_535

// These are far beyond any real rig, and keep the arithmetic within 64 bits.
pub const max_micrometers = 100_000_000
const max_microamps = 1_000_000_000
const max_rpm = 1_000_000

pub const microseconds_per_minute = 60_000_000

// The controller's clock counts microseconds, and needs room to play slots early when it's behind.
pub const min_slot_microseconds = 2

pub type Micrometers = Int where 0 <= it <= max_micrometers
pub type Microamps = Int where 0 <= it <= max_microamps
pub type Rpm = Int where 1 <= it <= max_rpm
pub type Bits = Int where 1 <= it <= 8

pub type Direction = clockwise | counterclockwise

// `angle` is where the lamp is when the sensor gives its pulse. A dead lamp gives no light, but it
// still passes data down the strip and draws its idle current.
pub data Lamp { radius: Micrometers, angle: Angle, is_dead: Bool = false }

// `channel` is what one color of one lamp draws at its top level, and `idle` what a dark lamp
// draws.
pub data Supply { channel: Microamps, idle: Microamps, limit: Microamps } where channel > 0

pub data Speeds { slowest: Rpm, fastest: Rpm }

pub data Rig {
  lamps: List<Lamp>,  // in the order that they're wired
  lamp_width: Micrometers,
  slots: SlotCount,
  bits: Bits,  // for each color of each lamp
  direction: Direction,
  supply: Supply,
  speeds: Speeds,
}
  where 1 <= lamps.size <= max_lamps,
    lamps.any(lamp => not lamp.is_dead),
    lamp_width > 0,
    lamps.size * supply.idle <= supply.limit,
    slots * min_slot_microseconds <= speeds.shortest_turn()

pub fn Rig.top_level(self) -> Int { (1 << @bits) - 1 }

// The lengths in microseconds of the shortest and longest turns that are allowed.
pub fn Speeds.shortest_turn(self) -> Int { microseconds_per_minute.ceil_div(@fastest) }
pub fn Speeds.longest_turn(self) -> Int { microseconds_per_minute / @slowest }

pub fn millimeters(length: Micrometers) -> F64 { F64(length) / 1000.0 }

// Whether these radii go from the hub outward, with no two the same.
pub spec fn are_rising(radii: [Micrometers]) -> Bool {
  every at in 1..radii.size { radii[at - 1] < radii[at] }
}

// One number of a `dead` line. `place` counts from 1, and its lamp may be on a later line.
type DeadLamp { place: Int, line: Int }

// A rig file, as far as it has been read.
type Draft {
  lamps: List<Lamp> = [],
  dead: List<DeadLamp> = [],
  lamp_width: Micrometers? = none,
  slots: SlotCount? = none,
  bits: Bits? = none,
  direction: Direction? = none,
  channel: Microamps? = none,
  idle: Microamps? = none,
  limit: Microamps? = none,
  speeds: Speeds? = none,
  lines: Map<Text, Int> = Map(),  // where each setting was given
}

pub fn parse(text: Str) -> Rig {
  var draft = Draft {}
  source.each_line(text, (edit line) => {
    keyword = line.word("a setting")
    if keyword is not "arm" | "strip" | "dead" and draft.lines.has(keyword) {
      fail line.mistake("'{keyword}' was already given")
    }

    draft.read_setting(keyword, edit line)
    draft.lines[keyword] = line.number
  })

  draft.finish()
}

fn Draft.read_setting(edit self, keyword: Str, edit line: Line) {
  match keyword {
    "slots" => @slots = line.whole("a number of slots", 1, arcs.max_slots)
    "bits" => @bits = line.whole("a number of bits", 1, 8)
    "turns" => @direction = line.parsed("clockwise or counterclockwise", Direction.from_name)
    "lamp-width" => @lamp_width = line.thousandths("a width in mm", 1, max_micrometers)
    "channel-current" => @channel = line.thousandths("a current in mA", 1, max_microamps)
    "idle-current" => @idle = line.thousandths("a current in mA", 0, max_microamps)
    "current-limit" => @limit = line.thousandths("a current in mA", 0, max_microamps)
    "speed" => {
      slowest = line.whole("the lowest speed in rpm", 1, max_rpm)
      @speeds = Speeds {
        slowest,
        fastest: line.whole("the highest speed in rpm", slowest, max_rpm),
      }
    }
    "arm" => {
      angle = read_angle(edit line)
      loop {
        radius = line.thousandths("a radius in mm", 0, max_micrometers)
        @add_lamp(line, radius, angle)
        if line.is_at_end() { break }
      }
    }
    "strip" => {
      angle = read_angle(edit line)
      first = line.thousandths("the first radius in mm", 0, max_micrometers)
      pitch = line.thousandths("a pitch in mm", -max_micrometers, max_micrometers)
      for index in 0..line.whole("a number of lamps", 1, max_lamps) {
        @add_lamp(line, first + index * pitch, angle)
      }
    }
    "dead" => loop {
      @dead.push(DeadLamp { place: read_place(edit line), line: line.number })
      if line.is_at_end() { break }
    }
    else => fail line.mistake("'{keyword}' isn't a setting of a rig")
  }
}

pub fn read_angle(edit line: Line) -> Angle {
  arcs.normalize(line.thousandths("an angle in degrees", -360_000, 360_000) * (arcs.degree / 1000))
}

fn read_place(edit line: Line) -> Int {
  line.parsed("a lamp's place, a whole number from 1 to the number of lamps", word => {
    place = try word.to_int()
    if place >= 1 { place } else { none }
  })
}

// A strip may pass through the hub, and its lamps from there on are on the opposite arm.
fn Draft.add_lamp(edit self, line: Line, position: Int, angle: Angle) {
  if @lamps.size == max_lamps { fail line.mistake("a table holds at most {max_lamps} lamps") }
  radius = Micrometers.of(position.abs())
    else fail line.mistake("the strip reaches beyond {max_micrometers / 1000} mm")
  side = if position < 0 { arcs.normalize(angle + arcs.half_turn) } else { angle }
  @lamps.push(Lamp { radius, angle: side })
}

fn Draft.finish(self) -> Rig {
  if @lamps.is_empty() {
    fail Mistake { line: none, message: "there are no lamps: add an 'arm' or a 'strip'" }
  }

  lamps = mark_dead(@lamps, @dead)
  slots = @slots else fail missing("slots")
  lamp_width = @lamp_width else fail missing("lamp-width")
  speeds = @speeds else fail missing("speed")
  supply = Supply {
    channel: @channel else fail missing("channel-current"),
    idle: @idle else 0,
    limit: @limit else fail missing("current-limit"),
  }

  if @lamps.size * supply.idle > supply.limit {
    dark = source.show_thousandths(@lamps.size * supply.idle)
    fail @mistake_in(
      "idle-current",
      "the lamps draw {dark} mA even when dark, which is over the limit",
    )
  }

  if speeds.shortest_turn() > speeds.longest_turn() {
    fail @mistake_in("speed", "the range of speeds is too narrow to measure in microseconds")
  }

  if slots * min_slot_microseconds > speeds.shortest_turn() {
    fail @mistake_in(
      "slots",
      "at {speeds.fastest} rpm, a slot would be under {min_slot_microseconds} microseconds",
    )
  }

  direction = @direction else :clockwise
  Rig { lamps, lamp_width, slots, bits: @bits else 8, direction, supply, speeds }
}

fn mark_dead(take lamps: List<Lamp>, dead: [DeadLamp]) -> List<Lamp> {
  var working = lamps.size
  for named in dead {
    if named.place > lamps.size {
      message = "there's no lamp {named.place}, since the rig has only {lamps.size}"
      fail Mistake { line: named.line, message }
    }

    edit lamp = lamps[named.place - 1]
    if lamp.is_dead { continue }
    lamp.is_dead = true
    working -= 1
    if working == 0 {
      fail Mistake { line: named.line, message: "no lamp is left working" }
    }
  }

  lamps
}

fn Draft.mistake_in(self, keyword: Str, message: Str) -> Mistake {
  line = @lines.get(keyword) else panic("a setting that's at fault was given")
  Mistake { line, message }
}

fn missing(keyword: Str) -> Mistake {
  Mistake { line: none, message: "the setting '{keyword}' is missing" }
}
