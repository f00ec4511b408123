import math { tau }
import ./helpers { rig_with }

test "reading timings" {
  expect parse("# warming up\n3 2\n\n1") == [3, 2, 1]
  expect parse("# nothing") fails Mistake { line: none, message: "there are no turns" }
  expect parse("5\n{each("0", "-5", "1.5", "99999999999999999999")}") fails Mistake {
    line: some(2),
    ..,
  }
}

// The rig allows turns of 20,000 to 100,000 microseconds.
fn turns_of(times: [TurnTime]) -> List<Turn> {
  simulate(rig_with("arm 0 1\nslots 360\nspeed 600 3000"), times)
}

fn tilts(times: [TurnTime]) -> List<Text> {
  turns_of(times).map(turn => turn.tilt().map(degrees => degrees.to_fixed(0)) else "dark")
}

test "a jolt tilts the picture for two turns" {
  expect tilts([40_000, 40_000, 44_000, 44_000, 44_000]) == ["dark", "0", "36", "36", "0"]
}

test "a stall" {
  times: List<TurnTime> = [40_000, Int.max_value(), 40_000, 40_000]
  expect tilts(times) == ["dark", "180", "dark", "0"]
  expect turns_of(times).map(turn => turn.slot_at(0.999)) == [none, none, none, 359]
}

test "a motor that wanders by 10% over 100 turns tilts the picture by under half a degree" {
  times = List.filled_by(300, turn => {
    TurnTime((40_000.0 + 4000.0 * (tau * F64(turn) / 100.0).cos()).to_int() else panic("finite"))
  })

  for turn in turns_of(times)[1..] { expect turn.tilt() is some(degrees) and degrees < 0.5 }
}

type Change = Int where -400 <= it <= 400
type Changes = List<Change> where it.size <= 40

// A trend that suddenly reverses puts the guess out by two changes, and nothing carries over.
test "however a motor wanders, the tilt is at most about twice a turn's change" (changes: Changes) {
  var times: List<TurnTime> = [40_000]
  for change in changes { times.push(times[times.size - 1] + change) }
  largest = changes.map(change => change.abs()).max() else 0
  limit = 360.0 * 2.1 * F64(largest) / F64(times.min() else 1)
  for turn in turns_of(times)[1..] { expect turn.tilt() is some(degrees) and degrees <= limit }
}

table Ending | characters: Str {
  unix       | "\n"
  windows    | "\r\n"
  old_mac    | "\r"
  doubled    | "\r\r\n"
}

test "however its lines end, a file is read in full or refused" (
  lines: List<(TurnTime?, Bool, Ending)>,
) {
  var text = "1\n", times: List<TurnTime> = [1]
  for (time, has_comment, ending) in lines {
    if time is some(number) {
      text.add("{number} ")
      times.push(number)
    }

    text.add("{if has_comment { "# a note" } else { "" }}{ending.characters}")
  }

  found = parse(text) catch _ {
    expect lines.any(line => line.2 is :old_mac | :doubled)
    return
  }

  expect found == times
}
