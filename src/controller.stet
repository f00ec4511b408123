// Chooses the slot to show at each moment, as the arm's firmware would. All that it knows of the
// motor is one pulse a turn. Times are in microseconds.
//
// It never jumps to slot 0 at a pulse, since that would skip or repeat slots whenever the speed
// changed. It carries on from where it is, at a pace that will end the table just as the next pulse
// is due.
part proofs/controller

import ./arcs { Extent, SlotCount, full_turn }
import ./rig { Rig, Speeds, microseconds_per_minute }

pub type TurnTime = Int where it >= 1
pub type Elapsed = Int where it >= 0

// Positions in the table are counted in these parts of a slot.
const steps_per_slot = 1 << 16

type AllowedTime = Int where 1 <= it <= microseconds_per_minute

pub type Controller {
  pub readonly slots: SlotCount,
  pub readonly speeds: Speeds,
  pub readonly last_turn: TurnTime? = none,
  plan: Plan? = none,
}
  claim @slots * rig.min_slot_microseconds <= @speeds.shortest_turn()
  claim (@plan is not none) == (@last_turn is some(turn) and is_in_range(@speeds, turn))
  claim if @plan is some(plan) {
    2 * plan.lead.abs() <= @slots * steps_per_slot and plan.expected >= @speeds.shortest_turn()
  }

// How to play the turn that has just begun.
type Plan {
  lead: Int,              // the position at the pulse, which is negative if the table is behind
  expected: AllowedTime,  // how long the turn should take
  change: Int,            // how much longer the last turn took than the one before it
}

// The speed in rpm is a minute divided by the turn's time.
pub spec fn is_in_range(speeds: Speeds, turn: Int) -> Bool {
  speeds.slowest * turn <= microseconds_per_minute <= speeds.fastest * turn
}

pub fn Controller.new(hardware: Rig) -> Controller {
  claim result.last_turn is none and result.slots == hardware.slots
  claim result.speeds == hardware.speeds

  Controller { slots: hardware.slots, speeds: hardware.speeds }
}

// Returns the slot to show this long after the last pulse, or none if the lamps are dark.
pub fn Controller.slot_at(self, elapsed: Elapsed) -> Size? {
  // They're lit exactly when the last turn's speed was allowed, and this one isn't already too
  // slow.
  claim (result is not none)
    == (@last_turn is some(turn)
      and is_in_range(@speeds, turn)
      and @speeds.slowest * elapsed <= microseconds_per_minute)
  claim if result is some(slot) { slot < @slots }

  (try @position(elapsed)).floor_div(steps_per_slot).floor_mod(@slots)
}

// Returns the most that the picture is out of upright during a turn of this length, or none if the
// whole turn is dark. The table and the arm both move steadily, so it's at one end of the lit part.
pub fn Controller.tilt(self, turn: TurnTime) -> Extent? {
  claim (result is none) == (@slot_at(0) is none)

  at_start = try @steps_ahead(0, turn)
  at_end = try @steps_ahead(min(turn, @speeds.longest_turn()), turn)
  steps = min(max(at_start.abs(), at_end.abs()), @steps_per_turn() / 2)
  (steps * full_turn).ceil_div(@steps_per_turn())
}

// How far the table is ahead of the arm.
fn Controller.steps_ahead(self, elapsed: Elapsed, turn: TurnTime) -> Int? {
  (try @position(elapsed)) - @steps_per_turn() * elapsed / turn
}

fn Controller.position(self, elapsed: Elapsed) -> Int? {
  plan = try @plan
  if elapsed > @speeds.longest_turn() { return none }
  plan.lead + (@steps_per_turn() - plan.lead) * elapsed / plan.expected
}

fn Controller.steps_per_turn(self) -> Int { @slots * steps_per_slot }

// Returns the controller as it is after a pulse that ends a turn of this length.
pub fn Controller.after_turn(self, turn: TurnTime) -> Controller {
  claim result.last_turn == turn and result.slots == @slots and result.speeds == @speeds

  Controller { slots: @slots, speeds: @speeds, last_turn: turn, plan: @next_plan(turn) }
}

fn Controller.next_plan(self, turn: TurnTime) -> Plan? {
  (shortest, longest) = (@speeds.shortest_turn(), @speeds.longest_turn())
  if turn < shortest or turn > longest { return none }

  // After a spell in the dark, there's nothing to carry on from.
  (some(plan), some(previous), some(reached)) = (@plan, @last_turn, @position(turn))
    else return Plan { lead: 0, expected: turn, change: 0 }

  half = @steps_per_turn() / 2
  change = turn - previous

  // A turn outside the range would put the lamps out, so there's no use in planning for one.
  expected = (turn + trend(plan.change, change)).clamp(shortest, longest)
  Plan { lead: (reached + half).floor_mod(2 * half) - half, expected, change }
}

// Only a change that two turns agree on is expected to go on. So a motor that's speeding up or
// slowing down is followed, but a single jolt or a jittery sensor isn't magnified.
fn trend(earlier: Int, later: Int) -> Int {
  if earlier > 0 and later > 0 { return min(earlier, later) }
  if earlier < 0 and later < 0 { return max(earlier, later) }
  0
}

// However early or late a pulse comes, it doesn't change the slot that's showing.
pub proof fn pulse_makes_no_jump(controller: Controller, turn: TurnTime) {
  require controller.slot_at(turn) is not none, is_in_range(controller.speeds, turn)

  claim controller.after_turn(turn).slot_at(0) == controller.slot_at(turn)
}

// From one microsecond to the next, the table stays on its slot or moves to the next one.
pub proof fn no_slot_is_skipped(controller: Controller, now: Elapsed, next: Elapsed) {
  require next == now + 1

  claim if controller.slot_at(now) is some(slot) and controller.slot_at(next) is some(following) {
    following == slot or following == (slot + 1) % controller.slots
  }

  if controller.plan is some(plan) and next <= controller.speeds.longest_turn() {
    distance = controller.steps_per_turn() - plan.lead
    small_step(distance, plan.expected, now)
    from = plan.lead + distance * now / plan.expected
    to = plan.lead + distance * next / plan.expected
    prove controller.position(now) == from and controller.position(next) == to
    prove from <= to <= from + steps_per_slot
    counts_around(from.floor_div(steps_per_slot), controller.slots)
  }
}

proof fn small_step(distance: Int, time: Int, now: Int) {
  require time >= 1, now >= 0, 0 <= distance <= steps_per_slot * time

  claim distance * now / time <= distance * (now + 1) / time
  claim distance * (now + 1) / time <= distance * now / time + steps_per_slot
}

proof fn counts_around(slot: Int, slots: Int) {
  require slots >= 1

  claim (slot + 1).floor_mod(slots) == (slot.floor_mod(slots) + 1) % slots
}

// Whatever came before, three turns at one allowed speed leave each slot exactly in its place.
pub proof fn comes_upright(controller: Controller, turn: TurnTime, elapsed: Elapsed) {
  require is_in_range(controller.speeds, turn), elapsed < turn

  claim controller.after_turn(turn).after_turn(turn).after_turn(turn).slot_at(elapsed) is some(slot)
    and slot == elapsed * controller.slots / turn

  // The second turn gives the right pace, and that brings the third pulse to the end of the table.
  second = controller.after_turn(turn).after_turn(turn)
  prove second.plan is some(plan) and plan.expected == turn
  prove second.position(turn) == second.steps_per_turn()
  third = second.after_turn(turn)
  prove third.plan is some(plan) and plan.expected == turn and plan.lead == 0
  whole_slots(controller.slots, elapsed, turn)
}

proof fn whole_slots(slots: Int, elapsed: Int, turn: Int) {
  require slots >= 1, 0 <= elapsed < turn

  claim (slots * steps_per_slot * elapsed / turn).floor_div(steps_per_slot)
    == elapsed * slots / turn
  claim 0 <= elapsed * slots / turn < slots
}

spec fn slots_apart(one: Int, other: Int, slots: Int) -> Int {
  min((one - other).abs(), slots - (one - other).abs())
}

// At no moment is the slot that's showing further from the arm's place than the tilt says, give or
// take the one slot that rounding can add.
pub proof fn tilt_covers_every_moment(controller: Controller, turn: TurnTime, elapsed: Elapsed) {
  require elapsed < turn

  claim if controller.slot_at(elapsed) is some(slot) {
    controller.tilt(turn) is some(angle)
      and (slots_apart(slot, elapsed * controller.slots / turn, controller.slots) - 1) * full_turn
        <= angle * controller.slots
  }

  if controller.plan is some(plan) and elapsed <= controller.speeds.longest_turn() {
    (slots, whole) = (controller.slots, controller.steps_per_turn())
    lit = min(turn, controller.speeds.longest_turn())
    at_end = plan.lead + (whole - plan.lead) * lit / plan.expected - whole * lit / turn
    most = max(plan.lead.abs(), at_end.abs())
    drift_is_between_ends(
      plan.lead,
      whole - plan.lead,
      plan.expected,
      whole,
      turn,
      elapsed,
      lit,
      most,
    )
    whole_slots(slots, elapsed, turn)
  }
}
