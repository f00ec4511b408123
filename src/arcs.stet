// Angles, arcs, and how an arc falls into the slots of a turn.
//
// Angles are whole millionths of a degree, clockwise from straight up as the viewer sees it. With
// whole numbers, two arcs that meet leave nothing between them and share nothing.

pub const degree = 1_000_000
pub const full_turn = 360 * degree
pub const half_turn = 180 * degree

// The slot table's header has 16 bits for this count.
pub const max_slots = 65_535

pub type SlotCount = Int where 1 <= it <= max_slots
pub type Angle = Int where 0 <= it < full_turn
pub type Extent = Int where 0 <= it <= full_turn

// An arc runs clockwise from its start, and may cross the starting angle.
pub data Arc { start: Angle, length: Extent }

// A span never crosses the starting angle. It includes its start, but not its end.
pub data Span { start: Extent, end: Extent } where start <= end

pub fn normalize(angle: Int) -> Angle { angle.floor_mod(full_turn) }

pub spec fn Arc.has(self, angle: Int) -> Bool { (angle - @start).floor_mod(full_turn) < @length }
pub spec fn Span.has(self, angle: Int) -> Bool { @start <= angle < @end }

// Returns the parts before and after the starting angle. The second is empty if it isn't crossed.
pub fn Arc.split(self) -> (Span, Span) {
  claim every angle in 0..full_turn { @has(angle) == (result.0.has(angle) or result.1.has(angle)) }
  claim every angle in 0..full_turn { not (result.0.has(angle) and result.1.has(angle)) }

  end = @start + @length
  (
    Span { start: @start, end: min(end, full_turn) },
    Span { start: 0, end: max(end - full_turn, 0) },
  )
}

// Slots seldom begin on a whole angle, so the rest of this file multiplies every angle by the
// number of slots. Each slot is then exactly this wide, and nothing is rounded.
pub const slot_width = full_turn

// How much of a slot lies between two multiplied angles.
pub spec fn overlap(slot: Int, from: Int, to: Int) -> Int {
  max(min(to, (slot + 1) * slot_width) - max(from, slot * slot_width), 0)
}

// How much of a slot an arc covers, on its way up to the starting angle and after it.
pub spec fn covered(slot: Int, slots: Int, arc: Arc) -> Int {
  from = arc.start * slots
  to = (arc.start + arc.length) * slots
  overlap(slot, from, to) + overlap(slot + slots, from, to)
}

// Adds to each slot the arc's light, times how much of the slot the arc covers.
pub fn fill(edit slots: [Int], arc: Arc, light: u16) {
  require 1 <= slots.size <= max_slots

  claim every slot in 0..slots.size {
    slots[slot] == (old slots)[slot] + light * covered(slot, slots.size, arc)
  }

  // Wherever the arc lies, none of its light is lost, and no slot gets more than one slot's worth.
  claim slots.sum() == (old slots).sum() + light * (arc.length * slots.size)
  claim every slot in 0..slots.size { slots[slot] <= (old slots)[slot] + light * slot_width }

  (before, after) = arc.split()
  fill_between(edit slots, before.start * slots.size, before.end * slots.size, light)
  fill_between(edit slots, after.start * slots.size, after.end * slots.size, light)
}

fn fill_between(edit slots: [Int], from: Int, to: Int, light: u16) {
  require slots.size <= max_slots, 0 <= from <= to <= slots.size * slot_width

  claim every slot in 0..slots.size {
    slots[slot] == (old slots)[slot] + light * overlap(slot, from, to)
  }

  claim slots.sum() == (old slots).sum() + light * (to - from)

  for slot in from / slot_width..to.ceil_div(slot_width) {
    invariant slots.sum()
      == (old slots).sum() + light * (min(to, max(from, slot * slot_width)) - from)

    inside = min(to, (slot + 1) * slot_width) - max(from, slot * slot_width)
    slots[slot] += light * inside
  }
}
