// Words the summary that a run prints.
import ./arcs { Extent, degree }
import ./drawing { Placement }
import ./motor { Turn }
import ./power { Dimmed }
import ./rig { Rig }
import ./source { show_thousandths }

// Each line ends with a newline. `table_size` is in bytes.
pub fn of(
  hardware: Rig,
  dimmed: Dimmed,
  table_size: Int,
  turns: [Turn],
  words: [Placement],
) -> Text {
  table_line(hardware, table_size)
    + current_line(hardware, dimmed)
    + motor_line(turns)
    + words.map(words_line).join("")
}

fn table_line(hardware: Rig, table_size: Int) -> Text {
  slots = hardware.slots.with_noun("slot", "slots")
  lamps = hardware.lamps.size.with_noun("lamp", "lamps")
  dead = hardware.lamps.count(lamp => lamp.is_dead)
  dead_note = if dead > 0 { " ({dead.with_commas()} dead)" } else { "" }
  "table:   {slots} of {lamps}{dead_note}, in {table_size.with_commas()} bytes\n"
}

fn current_line(hardware: Rig, dimmed: Dimmed) -> Text {
  peak = show_thousandths(power.peak_microamps(hardware, dimmed.slots))
  limit = show_thousandths(hardware.supply.limit)

  // This rounds down, so it's 100 only if the limit dimmed nothing.
  percent = 100 * Int(dimmed.gain) / Int(power.full_gain(hardware))
  "current: at most {peak} of {limit} mA, at {percent}% brightness\n"
}

fn motor_line(turns: [Turn]) -> Text {
  tilts = turns.filter_map(turn => turn.tilt())
  lit = "lit in {tilts.size.with_commas()} of {turns.size.with_noun("turn", "turns")}"
  if tilts.max_by(tilt => tilt) is some(worst) {
    "motor:   {lit}, and within {worst.to_fixed(1)} degrees of upright\n"
  } else {
    "motor:   {lit}, since no turn follows one at an allowed speed\n"
  }
}

fn words_line(words: Placement) -> Text {
  span = "from {show_thousandths(words.inner)} to {show_thousandths(words.outer)} mm"
  "words:   line {words.line} is on the rings {span}, and takes {show_tenths(words.extent)} degrees\n"
}

// Shows an angle to the nearest tenth of a degree. Half a tenth rounds up.
fn show_tenths(angle: Extent) -> Text {
  tenths = (10 * angle + degree / 2) / degree
  "{tenths / 10}.{tenths % 10}"
}

test show_tenths {
  0           => "0.0"
  20_049_999  => "20.0"
  20_050_000  => "20.1"
  359_950_000 => "360.0"
}
