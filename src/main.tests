// These tests run the real main on a simulated machine.
import server/scenarios { CommandResult, read_file, read_file_bytes, run_command, write_file }
import ./controller
import ./helpers { expect_spread, rig_text }

const small_rig = """
  slots 4
  bits 8
  turns clockwise
  speed 600 1800  # rpm
  lamp-width 10
  channel-current 20
  idle-current 0.5
  current-limit 100
  arm 0 40
  strip 180 20 5 1
  """

// Only the red quarter is within the lamps' reach.
const small_picture = """
  color ff0000
  polygon 0 0 0 90 90 90 90 0
  circle 0 70 5
  line 2 -60 -60 60 -60
  text 1.5 0 80 10 "a \\"b\\""
  """

const arguments = "rig picture timings --table out --preview view --size 8"

fn with_tool(scene: fn()) {
  files = [("rig", small_rig), ("picture", small_picture), ("timings", "50000 50000\n50500")]
  scenarios.run(main, autostart: false, files: files.map(x => (x.0, x.1.bytes)), scene)
}

const usual_settings = """
  lamp-width 5
  slots 360
  speed 900 1800
  channel-current 20
  current-limit 2000
  """

const white_disk = "circle 0 0 200"
const steady_timings = "50000 50000 50000 50000\n"

// Runs on a rig of these lines and the usual settings that they leave out.
fn run_on(rig_lines: Str, picture: Str, timings: Str = steady_timings) -> CommandResult {
  write_file("rig", rig_text(rig_lines, usual_settings))
  write_file("picture", picture)
  write_file("timings", timings)
  run_command(arguments)
}

const steady_motor = "lit in 3 of 4 turns, and within 0.0 degrees of upright"

// What a run that succeeds gives, from the lines of its summary.
fn success(
  table: Str,
  current: Str,
  motor: Str = steady_motor,
  words: [Str] = [],
) -> CommandResult {
  words_lines = words.map(line => "words:   {line}\n").join("")
  CommandResult { stdout: "table:   {table}\ncurrent: {current}\nmotor:   {motor}\n{words_lines}" }
}

fn refusal(exit_code: u8, message: Str) -> CommandResult {
  CommandResult { exit_code, stderr: "spinarm: {message}\n" }
}

fn expect_nothing_written() {
  expect read_file_bytes("out") is none and read_file_bytes("view") is none
}

// Expects a mistake in a file, at a place such as "rig:3", to have stopped the run.
fn expect_mistake_at(place: Str, result: CommandResult) {
  expect result.exit_code == 1 and result.stdout == ""
  expect result.stderr.starts_with("spinarm: {place}: ")
  expect_nothing_written()
}

// The bytes of each slot in the saved table. With 8 bits, that's each lamp's red, green and blue.
fn saved_slots(lamps: Int, bits: Int = 8) -> List<List<u8>> {
  table = read_file_bytes("out") else panic("there's no table")
  table[20..].chunks((3 * lamps * bits).ceil_div(8)).map(slot => copy slot)
}

// For each lamp in the saved table, the levels that its three colors ever have.
fn levels_used(lamps: Int) -> List<List<u8>> {
  slots = saved_slots(lamps)
  List.filled_by(lamps, lamp => {
    Set.of(slots.flat_map(slot => copy slot[3 * lamp..3 * lamp + 3])).keys().sorted()
  })
}

// ---- Shapes ----

test "a whole run" with scenarios {
  with_tool(() => {
    expect run_command(arguments) == success(
      "4 slots of 2 lamps, in 44 bytes",
      "at most 21 of 100 mA, at 100% brightness",
      motor: "lit in 2 of 3 turns, and within 3.6 degrees of upright",
    )

    // The inner lamp is half as bright, and reaches the red quarter half a turn later.
    expect saved_slots(2)
      == [[255, 0, 0, 0, 0, 0], [0, 0, 0, 0, 0, 0], [0, 0, 0, 127, 0, 0], [0, 0, 0, 0, 0, 0]]
    expect read_file_bytes("view") is some(file) and file.be32(16) == 8 and file.be32(20) == 8
  })
}

test "a line and straight text are each painted in their own color" with scenarios {
  with_tool(() => {
    picture = """
      color ff0000
      line 10 0 0 0 -40
      color 00ffff
      text 10 15 0 60 "|"
      """
    expect run_on("arm 0 20\nslots 12", picture)
      == success("12 slots of 1 lamp, in 56 bytes", "at most 40 of 2000 mA, at 100% brightness")
    slots = saved_slots(1)
    expect slots[1..5].all(levels => levels == [0, 255, 255])
    expect slots[5..7].all(levels => levels is [123 | 124, 0, 0])
    expect (slots[..1] + slots[7..]).all(levels => levels == [0, 0, 0])
  })
}

test "a star that crosses itself is filled in the middle" with scenarios {
  with_tool(() => {
    star = "polygon 0 70  41 -57  -67 22  67 22  -41 -57"
    timings = "70000 40000 40000\n44000 44000 44000\n"
    expect run_on("arm 90 10\nbits 3\nturns counterclockwise", star, timings) == success(
      "360 slots of 1 lamp, in 740 bytes",
      "at most 60 of 2000 mA, at 100% brightness",
      motor: "lit in 4 of 6 turns, and within 36.0 degrees of upright",
    )

    // All three levels are 7, which sets nine bits.
    expect saved_slots(1, bits: 3) == List.filled(360, [0xff, 0x01])
  })
}

// These two corners are on the one lamp's ring, and differ only in their last digits.
const one_ring = "arm 0 126\nlamp-width 7"
const first_corner = "49.63668060845986 115.81105274615953"
const last_corner = "49.63668060845984 115.81105274615955"

test "an outline that ends almost where it began gains no arc" with scenarios {
  with_tool(() => {
    expect run_on(one_ring, "polygon {first_corner}  0 0  100 0  {last_corner}")
      == success("360 slots of 1 lamp, in 1,100 bytes", "at most 0 of 2000 mA, at 100% brightness")
  })
}

test "an outline that ends almost where it began loses no arc" with scenarios {
  with_tool(() => {
    picture = """
      polygon {first_corner}  0 200  200 200  200 0  100 0  {last_corner}
      color 000000
      polygon 0 0  200 240  200 -50
      """
    expect run_on(one_ring, picture)
      == success("360 slots of 1 lamp, in 1,100 bytes", "at most 60 of 2000 mA, at 100% brightness")
    for slot, levels in saved_slots(1) {
      if slot != 23 and slot != 39 {
        expect levels[0] == if 24 <= slot <= 38 { 255 } else { 0 }
      }
    }
  })
}

test "a dim ring's light is spread all the way around it" with scenarios {
  with_tool(() => {
    slots = each(1000, 512, 1024, 2048)
    result = run_on("arm 0 100\nslots {slots}\nbits 1", "color 202020\n{white_disk}")
    expect result == success(
      "{slots.with_commas()} slots of 1 lamp, in {(20 + slots).with_commas()} bytes",
      "at most 60 of 2000 mA, at 100% brightness",
    )

    // Each slot is one byte. This gray has 473 32,768ths of white's light.
    saved = saved_slots(1, bits: 1)
    lit = List.filled_by(slots, slot => slot).filter(slot => saved[slot] != [0])
    expect lit.size - slots * 473 / 32_768 is 0 | 1
    expect_spread(lit, slots)
  })
}

// ---- The motor ----

test "a motor that's never at an allowed speed" with scenarios {
  with_tool(() => {
    write_file("timings", "33333 100001 50000")
    expect run_command(arguments).stdout.lines()[2]
      == "motor:   lit in 0 of 3 turns, since no turn follows one at an allowed speed"
  })
}

test "turns that are just outside the allowed speeds light nothing" with scenarios {
  with_tool(() => {
    expect run_on("arm 0 100", white_disk, "33333 66667 50000\n") == success(
      "360 slots of 1 lamp, in 1,100 bytes",
      "at most 60 of 2000 mA, at 100% brightness",
      motor: "lit in 0 of 3 turns, since no turn follows one at an allowed speed",
    )
  })
}

// The rig below allows turns of 500 to 2,000 microseconds.
type TurnTime = Int where 400 <= it <= 2600
type Jolts = List<(TurnTime, Int)> where 1 <= it.size <= 5

// Watches the slot that shows in every microsecond. Returns the number of turns that were lit, and
// the most slots that lay between one that showed and the arm.
fn watch(hardware: Rig, times: [Int]) -> (Int, Int) {
  var firmware = controller.Controller.new(hardware), lit_turns = 0, worst = 0
  for time in times {
    var is_lit = false
    for elapsed in 0..time {
      slot = firmware.slot_at(elapsed) else continue
      apart = (slot - elapsed * hardware.slots / time).abs()
      worst = max(worst, min(apart, hardware.slots - apart))
      is_lit = true
    }

    lit_turns += Int(is_lit)
    firmware = firmware.after_turn(time)
  }

  (lit_turns, worst)
}

test "the summary's tilt is that of the slots that really show" (jolts: Jolts) with scenarios {
  with_tool(() => {
    // Each jolt is followed by two turns that differ only a little, so that small tilts are tried.
    times = jolts.flat_map(((time, drift)) => [time, time + drift % 40, time + 2 * (drift % 40)])
    text = small_rig.replace("slots 4", "slots 240").replace("600 1800", "30000 120000")
    write_file("rig", text)
    write_file("timings", times.map(time => "{time}").join(" "))
    words = run_command(arguments).stdout.lines()[2].words().list()

    (lit_turns, worst) = watch(rig.parse(text), times)
    expect words[3].to_int() == lit_turns
    if lit_turns > 0 {
      // A slot is 1.5 degrees. The tilt is rounded to a tenth, and is taken at the pulse, which is
      // a microsecond after the last that was watched. That adds under a slot.
      degrees = words[9].to_float() else panic("there's no tilt")
      expect -1.55 <= degrees - 1.5 * F64(worst) <= 3.05
    }
  })
}

test "each frame needs a turn" with scenarios {
  with_tool(() => {
    expect run_command("{arguments} --frames 4")
      == refusal(2, "--frames can't be more than the number of turns, which is 3")
    expect run_command("{arguments} --frames 0").exit_code == 2
    expect_nothing_written()
    expect run_command("{arguments} --frames 3").exit_code == 0
    expect read_file_bytes("view") is some(file) and file.be32(16) == 16
  })
}

// ---- Dead lamps ----

// Each of these lamps draws 1 mA when it's dark.
fn with_supply(lamps: Str, limit: Int) -> Text { "{lamps}\nidle-current 1\ncurrent-limit {limit}" }

test "a dead lamp is dark, and draws only its idle current" with scenarios {
  with_tool(() => {
    expect run_on(with_supply("arm 0 25 50 100\ndead 2", 80), white_disk) == success(
      "360 slots of 3 lamps (1 dead), in 3,260 bytes",
      "at most 78.059 of 80 mA, at 100% brightness",
    )
    expect levels_used(3) == [[63, 64], [0], [255]]
  })
}

test "when the outermost lamp dies, the next runs at full" with scenarios {
  with_tool(() => {
    expect run_on(with_supply("arm 0 25 50 100\ndead 3", 500), white_disk) == success(
      "360 slots of 3 lamps (1 dead), in 3,260 bytes",
      "at most 93.118 of 500 mA, at 100% brightness",
    )
    expect levels_used(3) == [[127, 128], [255], [0]]
  })
}

test "dead lamps that are named early and twice, on a strip through the hub" with scenarios {
  with_tool(() => {
    lamps = "dead 3 1\nstrip 0 85 -50 4\ndead 3  # again"
    expect run_on(with_supply(lamps, 500), "color ff0000\n{white_disk}") == success(
      "360 slots of 4 lamps (2 dead), in 4,340 bytes",
      "at most 34.824 of 500 mA, at 100% brightness",
    )
    expect levels_used(4) == [[0], [0, 137, 138], [0], [0, 255]]
  })
}

test "the last working lamp is dimmed to what the dead ones leave of the limit" with scenarios {
  with_tool(() => {
    expect run_on(with_supply("arm 0 25 50 100\ndead 1 2", 33), white_disk) == success(
      "360 slots of 3 lamps (2 dead), in 3,260 bytes",
      "at most 32.883 of 33 mA, at 49% brightness",
    )
  })
}

fn dead_in_strip(pitch: Str) -> Text { "strip 0 50 {pitch} 40\ndead 15" }

test "the lamps beside a dead one take over its band, when they only just meet" with scenarios {
  with_tool(() => {
    rig_lines = "{dead_in_strip("2.5")}\narm 0 200"
    expect run_on(rig_lines, "circle 0 0 83\ncolor 000000\ncircle 0 0 81") == success(
      "360 slots of 41 lamps (1 dead), in 44,300 bytes",
      "at most 18.824 of 2000 mA, at 100% brightness",
    )
    expect levels_used(41)[13] == [79, 80]
  })
}

test "the lamps beside a dead one take what they can reach, when they don't meet" with scenarios {
  with_tool(() => {
    rig_lines = "{dead_in_strip("3.5")}\narm 0 200"
    expect run_on(rig_lines, "circle 0 0 104\ncolor 000000\ncircle 0 0 97") == success(
      "360 slots of 41 lamps (1 dead), in 44,300 bytes",
      "at most 26.118 of 2000 mA, at 100% brightness",
    )
    expect levels_used(41)[15] == [110, 111]
  })
}

test "a strip's outermost band sets the scale for those beside a dead lamp" with scenarios {
  with_tool(() => {
    expect run_on(dead_in_strip("2.5"), "circle 0 0 83\ncolor 000000\ncircle 0 0 81") == success(
      "360 slots of 40 lamps (1 dead), in 43,220 bytes",
      "at most 48.942 of 2000 mA, at 100% brightness",
    )
    expect levels_used(40)[13] == [207, 208]
  })
}

test "a white disk has no gray ring beside a dead lamp" with scenarios {
  with_tool(() => {
    // Their bands are 81.25 to 85 and 85 to 88.75 mm. The outermost lamp's, 146.25 to 148.85 mm, is
    // at 255.
    rig_lines = "{dead_in_strip("2.5")}\ncurrent-limit 2400"
    expect run_on(rig_lines, white_disk).stdout.contains("at 100% brightness")
    expect levels_used(40)[13..16] == [[207, 208], [0], [216, 217]]
  })
}

test "a mistake in a 'dead' line is reported there, and nothing is written" with scenarios {
  with_tool(() => {
    (lamps, line) = each(
      ("arm 0 25 50\ndead 3\ndead 4\narm 180 100", 3),
      ("arm 0 25 50 100\ndead 0", 2),
      ("arm 0 25 50 100\ndead 1 3\ndead 2\ndead 1", 3),
      ("arm 0 25 50 100\ndead", 2),
    )

    expect_mistake_at("rig:{line}", run_on(with_supply(lamps, 500), white_disk))
  })
}

test "a rig is refused if its dead lamps' idle current puts it over the limit" with scenarios {
  with_tool(() => {
    expect_mistake_at("rig:3", run_on("arm 0 25 50 100\ndead 2\nidle-current 700", white_disk))
  })
}

// ---- Bent words ----

const nine_lamps = "strip 0 70 7 9"

test "words over and under the hub" with scenarios {
  with_tool(() => {
    words = """
      over 4 0 360 84 126 "L"
      under 4 180 360 84 126 "L"
      """
    expect run_on(nine_lamps, words)
      == success(
        "360 slots of 9 lamps, in 9,740 bytes",
        "at most 350.118 of 2000 mA, at 100% brightness",
        words: [
          "line 1 is on the rings from 84 to 126 mm, and takes 25.1 degrees",
          "line 2 is on the rings from 84 to 126 mm, and takes 25.1 degrees",
        ],
      )

    // A slot is a degree, so each L lights the slots that 8.73 degrees to each side reach into.
    for slot, levels in saved_slots(9) {
      for lamp in 0..9 {
        is_over = lamp >= 2 and (351 <= slot <= 353 or (lamp == 2 and (slot > 353 or slot <= 8)))
        is_under = lamp >= 2 and (186 <= slot <= 188 or (lamp == 8 and 171 <= slot < 186))
        expect (levels[3 * lamp] > 0) == (is_over or is_under)
      }
    }
  })
}

test "narrowed words on opposite arms, turning the other way" with scenarios {
  with_tool(() => {
    hardware = """
      strip 0 20 16.7 12
      strip 180 20 16.7 12
      turns counterclockwise
      idle-current 1
      current-limit 150
      """
    words = """
      # Both are narrowed, and the first fills the turn.
      color ff8000
      over 6 -30 360 100 500 "Happy Birthday "
      color 00ffff
      under 8 180 90.5 0 120 "JO"
      """
    expect run_on(hardware, words)
      == success(
        "360 slots of 24 lamps, in 25,940 bytes",
        "at most 149.961 of 150 mA, at 52% brightness",
        words: [
          "line 3 is on the rings from 103.5 to 203.7 mm, and takes 360.0 degrees",
          "line 5 is on the rings from 20 to 120.2 mm, and takes 90.5 degrees",
        ],
      )
  })
}

test "words with tails, on the rings of two arms and across the starting angle" with scenarios {
  with_tool(() => {
    hardware = "strip 0 50 10 8\nstrip 180 55 10 8\nslots 720"
    words = """
      over 3 350 180 67.5 112.5 "Egg"
      """
    expect run_on(hardware, words)
      == success(
        "720 slots of 16 lamps, in 34,580 bytes",
        "at most 228.236 of 2000 mA, at 100% brightness",
        words: ["line 1 is on the rings from 70 to 115 mm, and takes 89.2 degrees"],
      )
  })
}

test "hidden words are still in the summary" with scenarios {
  with_tool(() => {
    words = """
      over 4 90 120 70 112 "HI"
      color 000000
      circle 0 0 200
      """
    expect run_on(nine_lamps, words)
      == success(
        "360 slots of 9 lamps, in 9,740 bytes",
        "at most 0 of 2000 mA, at 100% brightness",
        words: ["line 1 is on the rings from 70 to 112 mm, and takes 49.1 degrees"],
      )
  })
}

test "half a tenth of a degree of room rounds up" with scenarios {
  with_tool(() => {
    (room, shown) =
      each(("20.049", "20.0"), ("20.05", "20.1"), ("20.25", "20.3"), ("19.95", "20.0"))
    expect run_on(nine_lamps, "over 4 0 {room} 84 126 L").stdout.ends_with(" {shown} degrees\n")
  })
}

test "bent words are set on the rings that still have a working lamp" with scenarios {
  with_tool(() => {
    // The third lamp is at 84 mm. Without it that's a tie between 77 and 91, which goes outward.
    words = "over 4 0 360 84 126 L"
    refused = run_on("{nine_lamps}\ndead 3", words)
    expect refused.exit_code == 1 and refused.stderr.contains("only 6 from 91 to 126 mm")

    moved = run_on("{nine_lamps}\ndead 3", words.replace("84", "83"))
    expect moved.stdout.contains("on the rings from 77 to 126 mm")
    expect levels_used(9).map(levels => levels.size > 1)
      == [false, true, false, true, true, true, true, true, true]

    with_twin = run_on("{nine_lamps}\narm 180 84\ndead 3", words)
    expect with_twin.stdout.contains("on the rings from 84 to 126 mm")
  })
}

test "words that a dead lamp has moved take the angle of their new height" with scenarios {
  with_tool(() => {
    words = "over 4 0 360 83 126 \"L\"\ncolor 000000\ncircle 0 0 200"
    expect run_on("{nine_lamps}\ndead 3", words)
      == success(
        "360 slots of 9 lamps (1 dead), in 9,740 bytes",
        "at most 0 of 2000 mA, at 100% brightness",
        words: ["line 1 is on the rings from 77 to 126 mm, and takes 29.9 degrees"],
      )
  })
}

test "rows may be exactly a quarter of a lamp's width apart" with scenarios {
  with_tool(() => {
    words = """
      under 1 180 360 100 112 "HI"
      color 000000
      circle 0 0 200
      """
    lines = "strip 0 100 2 7\nlamp-width"
    expect run_on("{lines} 8", words)
      == success(
        "360 slots of 7 lamps, in 7,580 bytes",
        "at most 0 of 2000 mA, at 100% brightness",
        words: ["line 1 is on the rings from 100 to 112 mm, and takes 11.9 degrees"],
      )
    expect run_on("{lines} 8.001", words).exit_code == 1
  })
}

test "bent words are refused if their rows would run together" with scenarios {
  with_tool(() => {
    words = """
      over 3 180 160 70 112 "BEES"
      over 3 0 160 70 91 "BEES"
      """
    result = run_on("strip 0 49 7 12\nstrip 180 49.1 7 12\nlamp-width 7", words)
    expect result == refusal(
      1,
      "picture:2: the rings at 70 and 70.1 mm are too close for two rows, which need a quarter of lamp-width between them: move the inner and outer radii further apart, or space the lamps further apart",
    )
    expect_nothing_written()
  })
}

test "words that can't be set are a mistake on their line, and nothing is written" with scenarios {
  with_tool(() => {
    (words, line) = each(
      ("circle 0 0 75\nover 4 0 360 87.5 126 \"HI\"\n", 2),
      ("under 4 180 170 77 119 \"Q,\"\nunder 4 0 170 77 119 \"jog\"\n", 2),
      ("over 4 0 80 84 126 \"HELLO WORLD\"\n", 1),
      ("over 4 0 180 84 126 \"A\"\n\nunder 4 180 180 84 126 \"\"\n", 3),
    )

    expect_mistake_at("picture:{line}", run_on(nine_lamps, words))
  })
}

// ---- Mistakes in the inputs ----

test "a mistake is reported with its file and line, and the old table is kept" with scenarios {
  with_tool(() => {
    write_file("out", "old")
    write_file("picture", "\ncircle 1 2")
    expect run_command(arguments)
      == refusal(1, "picture:2: expected a radius, above 0 and up to 100000 mm, but the line ended")
    write_file("rig", "arm 0 1")
    expect run_command(arguments) == refusal(1, "rig: the setting 'slots' is missing")
    expect read_file("out") == "old"
  })
}

test "a mistake on any line of any input is reported there, and nothing is written" with scenarios {
  with_tool(() => {
    name = each("rig", "picture", "timings")
    lines = (read_file(name) else panic("it's an input")).lines().map(line => copy line.bytes)
    at = each(0..lines.size + 1)

    // The last is a comment with a degree sign, as an editor that doesn't use UTF-8 would save it.
    mistake = each(copy "oops".bytes, copy `"open`.bytes, concat(["# 90", [u8(0xb0)]]))
    before = lines[..at] + [copy "".bytes, copy "  # a comment".bytes]
    write_file(name, (before + [mistake] + lines[at..]).join(each("\n", "\r\n").bytes))

    expect_mistake_at("{name}:{at + 3}", run_command(arguments))
  })
}

// ---- Files ----

test "files that can't be read or written" with scenarios {
  with_tool(() => {
    expect run_command(arguments.replace("rig", "x")) == refusal(2, "x: no such file or folder")
    expect run_command(arguments.replace("out", "x/out"))
      == refusal(3, "x/out: no such file or folder")
  })
}

test "an input is never overwritten" with scenarios {
  with_tool(() => {
    expect run_command(arguments.replace("out", "./rig"))
      == refusal(2, "writing ./rig would overwrite rig")
    expect read_file("rig") == small_rig
  })
}

test "the preview never overwrites an input or the table" with scenarios {
  with_tool(() => {
    expect run_command(arguments.replace(" view", " timings"))
      == refusal(2, "writing timings would overwrite timings")
    expect run_command(arguments.replace(" view", " ./picture"))
      == refusal(2, "writing ./picture would overwrite picture")
    expect read_file("picture") == small_picture
    expect_nothing_written()
    expect run_command(arguments.replace(" view", " ./out"))
      == refusal(2, "writing ./out would overwrite out")
    expect read_file_bytes("out") is some(file) and file.starts_with("SPN1")
  })
}

test "throwing both outputs away leaves just the summary" with scenarios {
  with_tool(() => {
    expected =
      success("360 slots of 1 lamp, in 1,100 bytes", "at most 60 of 2000 mA, at 100% brightness")
    expect run_on("arm 0 100", white_disk) == expected
    expect run_command("rig picture timings --table /dev/null --preview /dev/null") == expected
  })
}

test "if the disk fails, each output is the old one or the whole new one" with scenarios {
  with_tool(() => {
    expect run_command(arguments).exit_code == 0
    (table, view) = (read_file_bytes("out"), read_file_bytes("view"))
    write_file("out", "old")
    write_file("view", "old")

    scenarios.set_disk_fault(:error_after(each(0..6)), optional: true, checks_next_run: false)
    exit_code = run_command(arguments).exit_code
    is_new = (read_file_bytes("out") == table, read_file_bytes("view") == view)
    expect is_new.0 or read_file("out") == "old"
    expect is_new.1 or read_file("view") == "old"
    expect is_new.0 or not is_new.1
    expect exit_code == 3 or (exit_code == 0 and is_new == (true, true))
  })
}
