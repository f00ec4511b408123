import ./helpers { rig_with }

// It allows turns of 500 to 2,000 microseconds.
fn after_turns(turns: [Int]) -> Controller {
  var controller = Controller.new(rig_with("arm 0 1\nslots 100\nspeed 30000 120000"))
  for turn in turns { controller = controller.after_turn(turn) }
  controller
}

// How far the table has been played, in turns. It's 0 at a pulse if the picture is upright.
fn Controller.turns_played(self, elapsed: Elapsed) -> F64? {
  F64(try @position(elapsed)) / F64(@steps_per_turn())
}

fn slot_after(turns: [Int], elapsed: Elapsed) -> Size? { after_turns(turns).slot_at(elapsed) }

test "the lamps are dark unless the speed is known and allowed" {
  expect slot_after([], 0) is none
  expect slot_after([1000, 499], 0) is none and slot_after([1000, 500], 0) is not none
  expect slot_after([1000, 2001], 0) is none and slot_after([1000, 2000], 0) is not none
  expect slot_after([1000, Int.max_value()], 0) is none
  expect slot_after([1000, 1000, 2001, 800], 400) == 50
}

test "an arm that stalls goes dark without waiting for a pulse" {
  expect slot_after([1000], 2000) is not none
  expect slot_after([1000], each(2001, Int.max_value())) is none
}

test "a late pulse is made up for over the next turn" {
  expect slot_after([1000, 1100], 0) == 10
  expect slot_after([1000, 1100], 550) == 55
  expect slot_after([1000, 1100, 1100], 0) == 0
  expect slot_after([1000, 900], 0) == 90
}

test "a motor that steadily speeds up or slows down is followed exactly" {
  change = each(-50, 50)
  controller = after_turns(List.filled_by(6, turn => 1000 + turn * change))
  expect controller.turns_played(0) == 0.0 and controller.turns_played(1000 + 6 * change) == 1.0
}

test "a jittery sensor isn't taken for a trend" {
  expect after_turns([1010, 990, 1010, 990, 1010]).turns_played(1010) == 1.0
}

type Allowed = Int where 500 <= it <= 2000
type AllowedTurns = List<Allowed> where it.size <= 8

test "the slots are played in order, however the speed jumps about" (turns: AllowedTurns) {
  var controller = after_turns([1000]), showing = 0
  for turn in turns {
    for elapsed in 0..turn {
      slot = controller.slot_at(elapsed) else panic("the speed is allowed")
      expect slot == showing or slot == (showing + 1) % 100
      showing = slot
    }

    controller = controller.after_turn(turn)
  }
}
