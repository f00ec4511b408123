// Runs the controller against a list of turn times. Within each turn, the arm's speed is steady.
import ./arcs
import ./controller { Controller, TurnTime }
import ./rig { Rig }
import ./source { Mistake }

// `controller` is as the pulse at the start of the turn left it.
pub data Turn { time: TurnTime, controller: Controller }

// Reads a timings file, which has the length of each turn in microseconds.
pub fn parse(text: Str) -> List<TurnTime> {
  var times = List<TurnTime>()
  source.each_line(text, (edit line) => {
    while not line.is_at_end() {
      times.push(line.parsed("a turn's time, in whole microseconds above 0", parse_time))
    }
  })

  if times.is_empty() { fail Mistake { line: none, message: "there are no turns" } }
  times
}

fn parse_time(word: Str) -> TurnTime? { TurnTime.of(try word.to_int()) }

pub fn simulate(hardware: Rig, times: [TurnTime]) -> List<Turn> {
  claim result.size == times.size
  claim every at, turn in result {
    turn.time == times[at]
      and turn.controller.speeds == hardware.speeds
      and turn.controller.last_turn == times.get(at - 1)
  }

  // The controller gets every pulse, so its claims about one turn after another apply.
  claim every at in 1..result.size {
    result[at].controller == result[at - 1].controller.after_turn(times[at - 1])
  }

  var turns = List<Turn>(), current = Controller.new(hardware)
  for time in times {
    turns.push(Turn { time, controller: current })
    current = current.after_turn(time)
  }

  turns
}

// Returns the slot that's showing when the arm has made this part of the turn, from 0 to below 1.
pub fn Turn.slot_at(self, part: F64) -> Size? {
  @controller.slot_at((part * F64(@time)).to_int() else panic("it's less than the turn's time"))
}

// Returns the most that the picture is out of upright during this turn, in degrees, or none if the
// whole turn is dark.
pub fn Turn.tilt(self) -> F64? { F64(try @controller.tilt(@time)) / F64(arcs.degree) }
