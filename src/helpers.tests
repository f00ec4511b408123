// What the tests of several modules share.
import ./drawing
import ./power { Dimmed }
import ./raster { Cell }
import ./rig { Rig }
import ./rings { Ring }

// What a test's rig has unless it says otherwise. These allow turns of 20,000 to 100,000
// microseconds, and 33 white lamps before any are dimmed.
const usual_settings = """
  lamp-width 2
  slots 360
  speed 600 3000
  channel-current 20
  current-limit 2000
  """

// Returns a rig file that has these lines, and then each of the settings that they leave out.
pub fn rig_text(lines: Str, settings: Str) -> Text {
  given = lines.lines().map(line => line.cut(' ').0)
  left_out = settings.lines().filter(setting => not given.has(setting.cut(' ').0))
  "{lines}\n{left_out.join("\n")}\n"
}

pub fn rig_with(lines: Str) -> Rig { rig.parse(rig_text(lines, usual_settings)) }

pub fn rings_with(lines: Str) -> List<Ring> { rings.of(rig_with(lines)) }

// The next three take a picture's text through the stages that main does.
pub fn cells_on(hardware: Rig, lamp_rings: [Ring], picture_text: Str) -> List<List<Cell>> {
  raster.render(hardware, lamp_rings, drawing.parse(picture_text, hardware, lamp_rings).picture)
}

pub fn cells_of(hardware: Rig, picture_text: Str) -> List<List<Cell>> {
  cells_on(hardware, rings.of(hardware), picture_text)
}

pub fn dimmed_of(hardware: Rig, picture_text: Str) -> Dimmed {
  power.dim(hardware, cells_of(hardware, picture_text))
}

// A picture of the quarter of the disk from 0 to 90 degrees.
pub const top_right = "polygon 0 0 0 50 50 50 50 0"

// Expects each of these slots, in order, to be followed by the next within four times an even step.
pub fn expect_spread(chosen: [Int], slots: Int) {
  for at, slot in chosen {
    next = chosen.get(at + 1) else chosen[0] + slots
    expect (next - slot) * chosen.size <= 4 * slots
  }
}
