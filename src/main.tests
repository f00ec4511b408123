// These tests run the real main on a simulated machine.
import server/scenarios { CommandResult, read_file, read_file_bytes, run_command, write_file }
import ./controller

const rig_text = """
  slots 4
  bits 8
  turns clockwise
  speed 600 1800  # rpm
  lamp-width 10
  channel-current 20
  idle-current 0.5
  current-limit 100
  arm 0 40
  strip 180 20 5 1
  """

// Only the red quarter is within the lamps' reach.
const picture_text = """
  color ff0000
  polygon 0 0 0 90 90 90 90 0
  circle 0 70 5
  line 2 -60 -60 60 -60
  text 1.5 0 80 10 "a \\"b\\""
  """

const arguments = "rig picture timings --table out --preview view --size 8"

fn with_tool(scene: fn()) {
  files = [("rig", rig_text), ("picture", picture_text), ("timings", "50000 50000\n50500")]
  scenarios.run(main, autostart: false, files: files.map(x => (x.0, x.1.bytes)), scene)
}

fn refusal(exit_code: u8, message: Str) -> CommandResult {
  CommandResult { exit_code, stderr: "spinarm: {message}\n" }
}

test "a whole run" with scenarios {
  with_tool(() => {
    summary = """
      table:   4 slots of 2 lamps, in 44 bytes
      current: at most 21 of 100 mA, at 100% brightness
      motor:   lit in 2 of 3 turns, and within 3.6 degrees of upright

      """
    expect run_command(arguments) == CommandResult { stdout: summary }

    // The inner lamp is half as bright, and reaches the red quarter half a turn later.
    packed = read_file_bytes("out") else panic("there's no table")
    expect packed[20..].chunks(6).map(slot => copy slot)
      == [[255, 0, 0, 0, 0, 0], [0, 0, 0, 0, 0, 0], [0, 0, 0, 127, 0, 0], [0, 0, 0, 0, 0, 0]]
    expect read_file_bytes("view") is some(file) and file.be32(16) == 8 and file.be32(20) == 8
  })
}

test "a motor that's never at an allowed speed" with scenarios {
  with_tool(() => {
    write_file("timings", "33333 100001 50000")
    expect run_command(arguments).stdout.lines()[2]
      == "motor:   lit in 0 of 3 turns, since no turn follows one at an allowed speed"
  })
}

test "a mistake is reported with its file and line, and the old table is kept" with scenarios {
  with_tool(() => {
    write_file("out", "old")
    write_file("picture", "\ncircle 1 2")
    expect run_command(arguments)
      == refusal(1, "picture:2: expected a radius, above 0 and up to 100000 mm, but the line ended")
    write_file("rig", "arm 0 1")
    expect run_command(arguments) == refusal(1, "rig: the setting 'slots' is missing")
    expect read_file("out") == "old"
  })
}

test "files that can't be read or written" with scenarios {
  with_tool(() => {
    expect run_command(arguments.replace("rig", "x")) == refusal(2, "x: no such file or folder")
    expect run_command(arguments.replace("out", "x/out"))
      == refusal(3, "x/out: no such file or folder")
  })
}

test "an input is never overwritten" with scenarios {
  with_tool(() => {
    expect run_command(arguments.replace("out", "./rig"))
      == refusal(2, "writing ./rig would overwrite rig")
    expect read_file("rig") == rig_text
  })
}

test "the preview never overwrites an input or the table" with scenarios {
  with_tool(() => {
    expect run_command(arguments.replace(" view", " timings"))
      == refusal(2, "writing timings would overwrite timings")
    expect read_file_bytes("out") is none
    expect run_command(arguments.replace(" view", " ./out"))
      == refusal(2, "writing ./out would overwrite out")
    expect read_file_bytes("out") is some(file) and file.starts_with("SPN1")
  })
}

test "each frame needs a turn" with scenarios {
  with_tool(() => {
    expect run_command("{arguments} --frames 3").exit_code == 0
    expect read_file_bytes("view") is some(file) and file.be32(16) == 16
    expect run_command("{arguments} --frames 4")
      == refusal(2, "--frames can't be more than the number of turns, which is 3")
    expect run_command("{arguments} --frames 0").exit_code == 2
  })
}

test "if the disk fails, each output is the old one or the whole new one" with scenarios {
  with_tool(() => {
    expect run_command(arguments).exit_code == 0
    (table, view) = (read_file_bytes("out"), read_file_bytes("view"))
    write_file("out", "old")
    write_file("view", "old")

    scenarios.set_disk_fault(:error_after(each(0..6)), optional: true, checks_next_run: false)
    exit_code = run_command(arguments).exit_code
    is_new = (read_file_bytes("out") == table, read_file_bytes("view") == view)
    expect is_new.0 or read_file("out") == "old"
    expect is_new.1 or read_file("view") == "old"
    expect is_new.0 or not is_new.1
    expect exit_code == 3 or (exit_code == 0 and is_new == (true, true))
  })
}

// The rig below allows turns of 500 to 2,000 microseconds.
type TurnTime = Int where 400 <= it <= 2600
type Jolts = List<(TurnTime, Int)> where 1 <= it.size <= 5

// Watches the slot that shows in every microsecond. Returns the number of turns that were lit, and
// the most slots that lay between one that showed and the arm.
fn watch(hardware: Rig, times: [Int]) -> (Int, Int) {
  var firmware = controller.Controller.new(hardware), lit_turns = 0, worst = 0
  for time in times {
    var is_lit = false
    for elapsed in 0..time {
      slot = firmware.slot_at(elapsed) else continue
      apart = (slot - elapsed * hardware.slots / time).abs()
      worst = max(worst, min(apart, hardware.slots - apart))
      is_lit = true
    }

    lit_turns += Int(is_lit)
    firmware = firmware.after_turn(time)
  }

  (lit_turns, worst)
}

test "the summary's tilt is that of the slots that really show" (jolts: Jolts) with scenarios {
  with_tool(() => {
    // Each jolt is followed by two turns that differ only a little, so that small tilts are tried.
    times = jolts.flat_map(((time, drift)) => [time, time + drift % 40, time + 2 * (drift % 40)])
    text = rig_text.replace("slots 4", "slots 240").replace("600 1800", "30000 120000")
    write_file("rig", text)
    write_file("timings", times.map(time => "{time}").join(" "))
    words = run_command(arguments).stdout.lines()[2].words().list()

    (lit_turns, worst) = watch(rig.parse(text), times)
    expect words[3].to_int() == lit_turns
    if lit_turns > 0 {
      // A slot is 1.5 degrees. The tilt is rounded to a tenth, and is taken at the pulse, which is
      // a microsecond after the last that was watched. That adds under a slot.
      degrees = words[9].to_float() else panic("there's no tilt")
      expect -1.55 <= degrees - 1.5 * F64(worst) <= 3.05
    }
  })
}

test "a mistake on any line of any input is reported there, and nothing is written" with scenarios {
  with_tool(() => {
    name = each("rig", "picture", "timings")
    lines = (read_file(name) else panic("it's an input")).lines().map(line => copy line.bytes)
    at = each(0..lines.size + 1)

    // The last is a comment with a degree sign, as an editor that doesn't use UTF-8 would save it.
    mistake = each(copy "oops".bytes, copy `"open`.bytes, concat(["# 90", [u8(0xb0)]]))
    before = lines[..at] + [copy "".bytes, copy "  # a comment".bytes]
    write_file(name, (before + [mistake] + lines[at..]).join(each("\n", "\r\n").bytes))

    result = run_command(arguments)
    expect result.exit_code == 1 and result.stderr.starts_with("spinarm: {name}:{at + 3}: ")
    expect read_file_bytes("out") is none and read_file_bytes("view") is none
  })
}

const nine_lamps = """
  strip 0 70 7 9
  lamp-width 5
  slots 360
  speed 900 1800
  channel-current 20
  current-limit 2000
  """

fn run_words(hardware: Str, words: Str) -> CommandResult {
  write_file("rig", hardware)
  write_file("picture", words)
  write_file("timings", "50000 50000 50000 50000\n")
  run_command(arguments)
}

test "words over and under the hub" with scenarios {
  with_tool(() => {
    words = """
      over 4 0 360 84 126 "L"
      under 4 180 360 84 126 "L"
      """
    summary = """
      table:   360 slots of 9 lamps, in 9,740 bytes
      current: at most 350.118 of 2000 mA, at 100% brightness
      motor:   lit in 3 of 4 turns, and within 0.0 degrees of upright
      words:   line 1 is on the rings from 84 to 126 mm, and takes 25.1 degrees
      words:   line 2 is on the rings from 84 to 126 mm, and takes 25.1 degrees

      """
    expect run_words(nine_lamps, words) == CommandResult { stdout: summary }

    // A slot is a degree, so each L lights the slots that 8.73 degrees to each side reach into.
    slots = (read_file_bytes("out") else panic("there's no table"))[20..].chunks(27)
      .map(slot => copy slot)
    for slot, levels in slots {
      for lamp in 0..9 {
        is_over = lamp >= 2 and (351 <= slot <= 353 or (lamp == 2 and (slot > 353 or slot <= 8)))
        is_under = lamp >= 2 and (186 <= slot <= 188 or (lamp == 8 and 171 <= slot < 186))
        expect (levels[3 * lamp] > 0) == (is_over or is_under)
      }
    }
  })
}

test "narrowed words on opposite arms, turning the other way" with scenarios {
  with_tool(() => {
    hardware = """
      strip 0 20 16.7 12
      strip 180 20 16.7 12
      lamp-width 5
      slots 360
      turns counterclockwise
      speed 900 1800
      channel-current 20
      idle-current 1
      current-limit 150
      """
    words = """
      # Both are narrowed, and the first fills the turn.
      color ff8000
      over 6 -30 360 100 500 "Happy Birthday "
      color 00ffff
      under 8 180 90.5 0 120 "JO"
      """
    summary = """
      table:   360 slots of 24 lamps, in 25,940 bytes
      current: at most 149.961 of 150 mA, at 52% brightness
      motor:   lit in 3 of 4 turns, and within 0.0 degrees of upright
      words:   line 3 is on the rings from 103.5 to 203.7 mm, and takes 360.0 degrees
      words:   line 5 is on the rings from 20 to 120.2 mm, and takes 90.5 degrees

      """
    expect run_words(hardware, words) == CommandResult { stdout: summary }
  })
}

test "words with tails, on the rings of two arms and across the starting angle" with scenarios {
  with_tool(() => {
    hardware = """
      strip 0 50 10 8
      strip 180 55 10 8
      lamp-width 5
      slots 720
      speed 900 1800
      channel-current 20
      current-limit 2000
      """
    words = """
      over 3 350 180 67.5 112.5 "Egg"
      """
    summary = """
      table:   720 slots of 16 lamps, in 34,580 bytes
      current: at most 228.236 of 2000 mA, at 100% brightness
      motor:   lit in 3 of 4 turns, and within 0.0 degrees of upright
      words:   line 1 is on the rings from 70 to 115 mm, and takes 89.2 degrees

      """
    expect run_words(hardware, words) == CommandResult { stdout: summary }
  })
}

test "hidden words are still in the summary" with scenarios {
  with_tool(() => {
    words = """
      over 4 90 120 70 112 "HI"
      color 000000
      circle 0 0 200
      """
    summary = """
      table:   360 slots of 9 lamps, in 9,740 bytes
      current: at most 0 of 2000 mA, at 100% brightness
      motor:   lit in 3 of 4 turns, and within 0.0 degrees of upright
      words:   line 1 is on the rings from 70 to 112 mm, and takes 49.1 degrees

      """
    expect run_words(nine_lamps, words) == CommandResult { stdout: summary }
  })
}

test "half a tenth of a degree of room rounds up" with scenarios {
  with_tool(() => {
    (room, shown) =
      each(("20.049", "20.0"), ("20.05", "20.1"), ("20.25", "20.3"), ("19.95", "20.0"))
    expect run_words(nine_lamps, "over 4 0 {room} 84 126 L").stdout.ends_with(" {shown} degrees\n")
  })
}

test "words that can't be set are a mistake on their line, and nothing is written" with scenarios {
  with_tool(() => {
    (words, line) = each(
      ("circle 0 0 75\nover 4 0 360 87.5 126 \"HI\"\n", 2),
      ("under 4 180 170 77 119 \"Q,\"\nunder 4 0 170 77 119 \"jog\"\n", 2),
      ("over 4 0 80 84 126 \"HELLO WORLD\"\n", 1),
      ("over 4 0 180 84 126 \"A\"\n\nunder 4 180 180 84 126 \"\"\n", 3),
    )

    result = run_words(nine_lamps, words)
    expect result.exit_code == 1 and result.stdout == ""
    expect result.stderr.starts_with("spinarm: picture:{line}: ")
    expect read_file_bytes("out") is none and read_file_bytes("view") is none
  })
}

// The rig is these lines and then the settings that they leave out.
fn run_disk(lamps: Str, limit: Int, ink: Str = "ffffff") -> CommandResult {
  settings = "lamp-width 5\nslots 360\nspeed 900 1800\nchannel-current 20\nidle-current 1"
  run_words("{lamps}\n{settings}\ncurrent-limit {limit}\n", "color {ink}\ncircle 0 0 200\n")
}

fn steady_run(table_line: Str, current_line: Str) -> CommandResult {
  motor_line = "lit in 3 of 4 turns, and within 0.0 degrees of upright"
  CommandResult {
    stdout: "table:   {table_line}\ncurrent: {current_line}\nmotor:   {motor_line}\n",
  }
}

// For each lamp in the saved table, the levels that its three colors ever have.
fn levels_used(lamps: Int) -> List<List<u8>> {
  slots = (read_file_bytes("out") else panic("there's no table"))[20..].chunks(3 * lamps)
    .map(slot => copy slot)
  List.filled_by(lamps, lamp => {
    Set.of(slots.flat_map(slot => copy slot[3 * lamp..3 * lamp + 3])).keys().sorted()
  })
}

test "a dead lamp is dark, and draws only its idle current" with scenarios {
  with_tool(() => {
    expect run_disk("arm 0 25 50 100\ndead 2", 80) == steady_run(
      "360 slots of 3 lamps (1 dead), in 3,260 bytes",
      "at most 78.059 of 80 mA, at 100% brightness",
    )
    expect levels_used(3) == [[63, 64], [0], [255]]
  })
}

test "when the outermost lamp dies, the next runs at full" with scenarios {
  with_tool(() => {
    expect run_disk("arm 0 25 50 100\ndead 3", 500) == steady_run(
      "360 slots of 3 lamps (1 dead), in 3,260 bytes",
      "at most 93.118 of 500 mA, at 100% brightness",
    )
    expect levels_used(3) == [[127, 128], [255], [0]]
  })
}

test "dead lamps that are named early and twice, on a strip through the hub" with scenarios {
  with_tool(() => {
    expect run_disk("dead 3 1\nstrip 0 85 -50 4\ndead 3  # again", 500, "ff0000") == steady_run(
      "360 slots of 4 lamps (2 dead), in 4,340 bytes",
      "at most 34.824 of 500 mA, at 100% brightness",
    )
    expect levels_used(4) == [[0], [0, 137, 138], [0], [0, 255]]
  })
}

test "the last working lamp is dimmed to what the dead ones leave of the limit" with scenarios {
  with_tool(() => {
    expect run_disk("arm 0 25 50 100\ndead 1 2", 33) == steady_run(
      "360 slots of 3 lamps (2 dead), in 3,260 bytes",
      "at most 32.883 of 33 mA, at 49% brightness",
    )
  })
}

test "a mistake in a 'dead' line is reported there, and nothing is written" with scenarios {
  with_tool(() => {
    (lamps, line) = each(
      ("arm 0 25 50\ndead 3\ndead 4\narm 180 100", 3),
      ("arm 0 25 50 100\ndead 0", 2),
      ("arm 0 25 50 100\ndead 1 3\ndead 2\ndead 1", 3),
      ("arm 0 25 50 100\ndead", 2),
    )

    result = run_disk(lamps, 500)
    expect result.exit_code == 1 and result.stdout == ""
    expect result.stderr.starts_with("spinarm: rig:{line}: ")
    expect read_file_bytes("out") is none and read_file_bytes("view") is none
  })
}

test "bent words are set on the rings that still have a working lamp" with scenarios {
  with_tool(() => {
    // The third lamp is at 84 mm. Without it that's a tie between 77 and 91, which goes outward.
    words = "over 4 0 360 84 126 L"
    refused = run_words("{nine_lamps}\ndead 3", words)
    expect refused.exit_code == 1 and refused.stderr.contains("only 6 from 91 to 126 mm")

    moved = run_words("{nine_lamps}\ndead 3", words.replace("84", "83"))
    expect moved.stdout.contains("on the rings from 77 to 126 mm")
    expect levels_used(9).map(levels => levels.size > 1)
      == [false, true, false, true, true, true, true, true, true]

    with_twin = run_words("{nine_lamps}\narm 180 84\ndead 3", words)
    expect with_twin.stdout.contains("on the rings from 84 to 126 mm")
  })
}

// The rig is these lines and then the settings that they leave out.
fn run_picture(lines: Str, picture: Str) -> CommandResult {
  run_words("{lines}\nspeed 900 1800\nchannel-current 20\ncurrent-limit 2000\n", picture)
}

// One lamp's red level in each slot of a saved table that has 8 bits.
fn reds(lamp: Int, lamps: Int) -> List<u8> {
  (read_file_bytes("out") else panic("there's no table"))[20..].chunks(3 * lamps)
    .map(slot => slot[3 * lamp])
}

// These two corners are on the one lamp's ring, and differ only in their last digits.
const one_ring = "arm 0 126\nlamp-width 7\nslots 360"
const first_corner = "49.63668060845986 115.81105274615953"
const last_corner = "49.63668060845984 115.81105274615955"

test "an outline that ends almost where it began gains no arc" with scenarios {
  with_tool(() => {
    expect run_picture(one_ring, "polygon {first_corner}  0 0  100 0  {last_corner}") == steady_run(
      "360 slots of 1 lamp, in 1,100 bytes",
      "at most 0 of 2000 mA, at 100% brightness",
    )
  })
}

test "an outline that ends almost where it began loses no arc" with scenarios {
  with_tool(() => {
    picture = """
      polygon {first_corner}  0 200  200 200  200 0  100 0  {last_corner}
      color 000000
      polygon 0 0  200 240  200 -50
      """
    expect run_picture(one_ring, picture) == steady_run(
      "360 slots of 1 lamp, in 1,100 bytes",
      "at most 60 of 2000 mA, at 100% brightness",
    )
    for slot, red in reds(0, 1) {
      if slot != 23 and slot != 39 {
        expect red == if 24 <= slot <= 38 { 255 } else { 0 }
      }
    }
  })
}

fn dead_in_strip(pitch: Str) -> Text { "strip 0 50 {pitch} 40\ndead 15\nlamp-width 5\nslots 360" }

test "the lamps beside a dead one take over its band, when they only just meet" with scenarios {
  with_tool(() => {
    rig_lines = "{dead_in_strip("2.5")}\narm 0 200"
    expect run_picture(rig_lines, "circle 0 0 83\ncolor 000000\ncircle 0 0 81") == steady_run(
      "360 slots of 41 lamps (1 dead), in 44,300 bytes",
      "at most 18.824 of 2000 mA, at 100% brightness",
    )
    expect levels_used(41)[13] == [79, 80]
  })
}

test "the lamps beside a dead one take what they can reach, when they don't meet" with scenarios {
  with_tool(() => {
    rig_lines = "{dead_in_strip("3.5")}\narm 0 200"
    expect run_picture(rig_lines, "circle 0 0 104\ncolor 000000\ncircle 0 0 97") == steady_run(
      "360 slots of 41 lamps (1 dead), in 44,300 bytes",
      "at most 26.118 of 2000 mA, at 100% brightness",
    )
    expect levels_used(41)[15] == [110, 111]
  })
}

test "a white disk has no gray ring beside a dead lamp" with scenarios {
  with_tool(() => {
    // Their bands are 81.25 to 85 and 85 to 88.75 mm. The outermost lamp's, 146.25 to 148.85 mm, is
    // at 255.
    rig_lines = "{dead_in_strip("2.5")}\nspeed 900 1800\nchannel-current 20\ncurrent-limit 2400"
    expect run_words(rig_lines, "circle 0 0 200").stdout.contains("at 100% brightness")
    expect levels_used(40)[13..16] == [[207, 208], [0], [216, 217]]
  })
}

test "bent words are refused if their rows would run together" with scenarios {
  with_tool(() => {
    words = """
      over 3 180 160 70 112 "BEES"
      over 3 0 160 70 91 "BEES"
      """
    result = run_picture("strip 0 49 7 12\nstrip 180 49.1 7 12\nlamp-width 7\nslots 360", words)
    expect result == refusal(
      1,
      "picture:2: the rings at 70 and 70.1 mm are too close for two rows, which need a quarter of lamp-width between them: move the inner and outer radii further apart, or space the lamps further apart",
    )
    expect read_file_bytes("out") is none and read_file_bytes("view") is none
  })
}

test "rows may be exactly a quarter of a lamp's width apart" with scenarios {
  with_tool(() => {
    words = """
      under 1 180 360 100 112 "HI"
      color 000000
      circle 0 0 200
      """
    summary = """
      table:   360 slots of 7 lamps, in 7,580 bytes
      current: at most 0 of 2000 mA, at 100% brightness
      motor:   lit in 3 of 4 turns, and within 0.0 degrees of upright
      words:   line 1 is on the rings from 100 to 112 mm, and takes 11.9 degrees

      """
    lines = "strip 0 100 2 7\nslots 360\nlamp-width"
    expect run_picture("{lines} 8", words) == CommandResult { stdout: summary }
    expect run_picture("{lines} 8.001", words).exit_code == 1
  })
}

test "a dim ring's light is spread all the way around it" with scenarios {
  with_tool(() => {
    slots = each(1000, 512, 1024, 2048)
    result =
      run_picture("arm 0 100\nlamp-width 5\nslots {slots}\nbits 1", "color 202020\ncircle 0 0 200")
    expect result == steady_run(
      "{slots.with_commas()} slots of 1 lamp, in {(20 + slots).with_commas()} bytes",
      "at most 60 of 2000 mA, at 100% brightness",
    )

    // Each slot is one byte. This gray has 473 32,768ths of white's light.
    packed = (read_file_bytes("out") else panic("there's no table"))[20..]
    lit = List.filled_by(slots, slot => slot).filter(slot => packed[slot] != 0)
    expect lit.size - slots * 473 / 32_768 is 0 | 1
    for at, slot in lit {
      next = lit.get(at + 1) else lit[0] + slots
      expect (next - slot) * lit.size <= 4 * slots
    }
  })
}

test "throwing both outputs away leaves just the summary" with scenarios {
  with_tool(() => {
    expected =
      steady_run("360 slots of 1 lamp, in 1,100 bytes", "at most 60 of 2000 mA, at 100% brightness")
    expect run_picture("arm 0 100\nlamp-width 5\nslots 360", "circle 0 0 200") == expected
    expect run_command("rig picture timings --table /dev/null --preview /dev/null") == expected
  })
}
